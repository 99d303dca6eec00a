# Notes

## Open questions
None.

## Rules that must always hold
"Current" means the capacity that the caller passes, right or wrong, after it has been clamped to
the bounds. The "floor" is the highest capacity of any entry of the schedule that's in force. A call
is "blind" if a required metric has no usable measurement, or no metric has one. Time is what the
calls and the measurements' dates say. So if the clock jumps forward, or goes back by no more than
the time between two calls, the rules on windows, starting units and averages can fail in real time.

1. I'm never told to run less than my minimum or more than my maximum.
2. A blind call never tells me to run less than the current capacity, whatever my fallback, but it can
   still tell me to run more.
3. No recommendation is further from the current capacity than its step limit.
4. While I have a scale-down window, I'm never scaled down below the highest demand within it, or
   below the previous call's demand, however long ago that was.
5. If my load stays low and I have all my data, that window lets go in the end, however seldom I call.
6. The scale-up window only holds me back for a call that wasn't blind and needed no more, whichever
   size its averages were of.
7. The hungriest metric sets the demand, and I get it unless a bound, a window, a step limit or
   missing data holds it back, or the floor or a blind call's fallback is higher.
8. Above the floor and a blind call's fallback, I never order capacity again for load that what's
   still starting will cover.
9. Whenever between two calls an unexpected change came, an average from that time never cuts me
   below what its load needs, and never orders a unit above the floor and a blind call's fallback
   that its load doesn't need. This has two limits: the average is taken to be of the old size or the
   new, and a loss is taken to be of the starting units first.
10. A schedule only ever raises an answer to the floor, and only my maximum or my scale-up step limit
    stops it short.
11. No entry comes into force after a call and before its `next_scheduled`.
12. A fallback only ever raises a blind call's answer to it, and only my scale-up step limit stops it
    short. It isn't a demand, so it changes neither `demand`, `missing` and `scheduled` nor what the
    call adds to the windows.
13. A program that uses the package can be released by following README.md.

## Other rules
- The fallback wins a tie for the reason, even if the floor or the maximum gives the same number, or
  the step limit is 0.
- If two metrics are equally hungry, the decision names the one that's listed first.
- A demand that's exactly one window old is still within it. A window of 0 holds nothing back.
- A window holds a change back, and never starts one.
- A state that an older version saved may hold a blind or doubtful demand in the scale-up window.
  Nothing marks it as one, so it still holds back a rise until it leaves the window.
- The first call can scale up at once, whatever the scale-up window.
- Time in which no call is made counts towards a window, and a pause brings back only the last call's
  demand. So it doesn't bring back the current capacity that a new state counted as.
- If a call is dated before the last one, the clock was set back. That makes no pause, and whatever
  was remembered from after that call's time counts as happening then. An average that's dated no
  later than that could be of any size that the fleet has had from its date until just after that
  call, so it only asks for what would be right for them all.
- A state may be used with a different policy. A longer window, `max_age` or `startup_delay` doesn't
  bring back what was forgotten, and nor does a clock that's set back.
- An average counts as being over at least one unit, so one above 0 starts an empty fleet.
- An average from within `max_clock_skew` after a change may be from before it, so it only asks for
  what would be right either way.
- Apart from `max_clock_skew`, an average that's dated exactly at a call is of the size that the call
  saw. If an unexpected change came between two calls at that same moment, it could be of either size.
- An unknown time zone is refused even if no entry is weekly. Its name is case-sensitive.
- An entry with a capacity of 0 is named in `scheduled` like any other.
- If the clocks skip both the start and the end of a weekly entry, it's in force just for its
  `startup_delay` and `lead` before the jump. It counts for `next_scheduled` even if those are 0.
- A weekly entry only has starts and ends in the years 0 to 9999.
