# Notes

## Open questions
None.

## Rules that must always hold
"Current" means the capacity that the caller passes, right or wrong, after it has been clamped to
the bounds. The "floor" is the highest capacity of any entry of the schedule that's in force. A call
is "blind" if a required metric has no usable measurement, or no metric has one. Time is what the
calls and the measurements' dates say. So if the clock jumps forward, or goes back by no more than
the time between two calls, the rules on windows, starting units and averages can fail in real time.

1. I'm never told to run less than my minimum or more than my maximum.
2. A blind call never tells me to run less than the current capacity, whatever my fallback, but it
   can still tell me to run more.
3. No recommendation is further from the current capacity than its step limit.
4. While I have a scale-down window, I'm never scaled down below the highest demand within it, or
   below the previous call's demand, however long ago that was.
5. If my load stays low and I have all my data, that window lets go in the end, however seldom I
   call.
6. The scale-up window only holds me back for a call that wasn't blind and needed no more, whichever
   size its averages were of.
7. The hungriest metric sets the demand, and I get it unless a bound, a window, a step limit or
   missing data holds it back, or the floor or a blind call's fallback is higher.
8. Above the floor and a blind call's fallback, I never order capacity again for load that what's
   still starting will cover.
9. Whenever between two calls an unexpected change came, an average from that time never cuts me
   below what its load needs, and never orders a unit above the floor and a blind call's fallback
   that its load doesn't need. This has two limits: the average is taken to be of the old size or
   the new, and a loss is taken to be of the starting units first.
10. I'm never told to run less than the floor, unless my maximum or my scale-up step limit prevents
    it. A schedule never lowers an answer, or raises one above the floor.
11. No entry comes into force after a call and before its `next_scheduled`.
12. A blind call never leaves me below my fallback, unless my scale-up step limit prevents reaching
    it. The fallback changes no other call's answer, and isn't a demand, so it changes neither
    `demand`, `missing` and `scheduled` nor what a call adds to the windows.
13. A program that uses the package can be released by following README.md.

## Other rules
### The reason
- A clamp that makes the whole change gives its bound, even while data is missing.
- Otherwise a blind call that ends at the fallback gives `:fallback`, and one that ends below it
  gives `:up_step`, even if the floor or the maximum gives the same number, or the step limit is 0.
- Otherwise, if the schedule raised the answer and reached the floor, it's `:scheduled`.
- Among limits that give the same number, `:missing_data` comes first, then a bound, then a window,
  and then a step limit.
- If two metrics are equally hungry, or two entries equally high, the first listed is named.

### Windows
- A demand that's exactly one window old is still within it. A window of 0 holds nothing back.
- A window holds a change back, and never starts one.
- The scale-down window remembers a blind call's demand if that's above the current capacity.
- What a call "could have asked for" is its demand with each average read as being over the largest
  size that it could be of. So after 80 servers drop to 50, a 60% that may be from before the loss
  asks for no change, but lets the next call go back to 80.
- The scale-up window holds back a blind call's rise like any other, but never a first call's.
- A state that an older version saved may hold a blind or doubtful demand in the scale-up window.
  Nothing marks it as one, so it still holds back a rise until it leaves the window.
- Time in which no call is made counts towards a window. A "pause" is a gap that's longer than the
  later call's `down_window`. That call takes what the last one counted as its demand to have been
  made again, for a whole window. It brings back nothing else, such as what a new state counted as.

### Averages and starting units
- An average is over the fleet's real size, even outside the bounds, and over at least one unit. So
  one above 0 starts an empty fleet.
- Units may start early, so a rise counts only those that are sure to be ready, and a fall counts
  all.
- Units that an unexpected change adds count as starting until `startup_delay` after the call that
  first saw them. A schedule's or a fallback's units start like any others.
- An average from between the calls around an unexpected change, or from within `max_clock_skew`
  after any change, only asks for what would be right for both sizes.
- Apart from `max_clock_skew`, an average that's dated exactly at a call is of the size that the
  call saw. If an unexpected change came between two calls at that same moment, it could be of
  either size.

### Changes of clock or policy
- If a call is dated before the last one, the clock was set back. That makes no pause, and whatever
  was remembered from after that call's time counts as happening then. An average that's dated no
  later than that could be of any size that the fleet has had from its date until just after that
  call, so it only asks for what would be right for them all.
- A state may be used with a different policy. A longer window, `max_age` or `startup_delay` doesn't
  bring back what was forgotten, and nor does a clock that's set back.

### The schedule and the settings
- An entry with a capacity of 0 is named in `scheduled` like any other.
- Each start of a weekly entry counts for `next_scheduled`, even while the entry is in force.
- A local time that the clocks skip means the moment of the jump. If they skip both the start and
  the end of a weekly entry, it's in force just for its `startup_delay` and `lead` before the jump.
  It counts for `next_scheduled` even if those are 0.
- A weekly entry only has starts and ends in the years 0 to 9999.
- An unknown time zone is refused even if no entry is weekly. Its name is case-sensitive.
- An error about a metric or an entry gives its position in the list, counted from 0.
