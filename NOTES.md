# Notes

## Open questions
- **Could the fleet have had a third size between two calls?** We say no, since an average from around
  an unexpected change is "of the old size or the new". But if 10 servers are raised to the
  recommended 15 and report 45%, and then 3 are lost, it asks for 9 where 12 are needed. The
  alternative is to allow for the recommended size too, which would hold back more changes.
- **Which units does a loss take, while some are starting?** We say those that are starting, as in any
  other fall. But if 10 are ready and 5 are starting, and 3 of the ready ones are lost, an average
  over the other 7 is read as being over at least 10, and can order too many. The alternative is to
  take an unexpected fall from the ready units, which would delay some rises.

## Rules that must always hold
"Current" means the current capacity, after it has been clamped to the bounds.

1. I'm never told to run less than my minimum or more than my maximum.
2. While a required measurement is missing or stale, I'm never told to run less than the current
   capacity, but I can still be told to run more.
3. No recommendation is further from the current capacity than its step limit.
4. I'm never scaled down below the highest demand within the scale-down window.
5. The hungriest metric sets the demand, and I get it unless a bound, a window, a step limit or
   missing data holds it back.
6. I never order capacity again for load that what's still starting will cover.
7. Whenever between two calls an unexpected change came, an average from that time never cuts me
   below what its load needs, and never orders a unit that its load doesn't need.
8. While I have a scale-down window, I'm never scaled down below the previous call's demand, however
   long ago that was.
9. If my load stays low and I have all my data, the window lets go in the end, however seldom I call.

## Other rules
- If the clamp makes the whole change, the reason is that bound, even while data is missing.
- If two metrics are equally hungry, the decision names the one that's listed first.
- A demand that's exactly one window old is still within it. A window of 0 holds nothing back.
- A window holds a change back, and never starts one.
- The first call can scale up at once, whatever the scale-up window.
- Time in which no call is made counts towards a window, and a pause brings back only the last call's
  demand. So it doesn't bring back the current capacity that a new state counted as.
- A clock that's set back makes no pause.
- If the clock is set back, whatever was remembered from after the new time counts as happening now.
  An average that's dated no later than that could be of any size that the fleet has had from its
  date until just after the clock changed, so it only asks for what would be right for them all.
- A state may be used with a different policy. A longer window, `max_age` or `startup_delay` doesn't
  bring back what was forgotten, and nor does a clock that's set back.
- When a fleet shrinks, the units that are still starting are taken to go first.
- An average counts as being over at least one unit, so one above 0 starts an empty fleet.
- An average from within `max_clock_skew` after a change may be from before it, so it only asks for
  what would be right either way.
- Apart from `max_clock_skew`, an average that's dated exactly at a call is of the size that the call
  saw. If an unexpected change came between two calls at that same moment, it could be of either size.
