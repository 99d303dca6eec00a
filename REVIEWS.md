# Reviews

## 2027-01-06, at 45b5065
One bug, in shipping a program that uses the package. No recommendation broke a written rule.

### Bug: a program that calls `decide` can't be released
- **Input.** Run `stet new app tool`, and remove its sample rules and tests. Run
  `stet add PATH/TO/autoscale ops/autoscale`, put either of README.md's examples in src/main.stet,
  and run `stet check --fix` and `stet release`.
- **Right answer.** It builds out/main. SPEC.md asks for "a package that other programs import", and
  a release is how a program ships.
- **What happened.** "FAILED: 5 errors. Nothing was built." The errors are at autoscale.stet:428 and
  456, and rules/tracking.stet:126, 127 and 128. Each says "unproved: This call may not satisfy a
  `require` clause, and `must not panic` covers it. This is in package `ops/autoscale`. Its author
  needs to fix it."
- **How far it goes,** with stet 20270105-b000e3838. It fails with a variant, Text or Int as the key,
  after `stet prove deps`, with either `must` line in the caller, and with the package as it was at
  6f7a638. The caller's `stet run`, `build`, `test` and `prove` pass, and a caller that only uses
  `Policy.new` is released. The package's own `stet release` passes too, so nothing here warns of it.
  I didn't establish whether the package or the toolchain is at fault.

### For the owner to decide
These follow the rules as written, or fall where they say nothing, but could hurt a user. I ran each.
The settings are the defaults unless given. A total is `:per_unit(100)`, and an average's target is 60%.

1. **Partial data can delay a rise after an outage.** There are 5 units, an `up_window` of 10 minutes
   and an optional queue, `:per_unit(10)`. A blind call sees only a queue of 60, and gives 6. A minute
   later the required total is back at 8,000, which needs 80, but the fleet stays at 6 for the rest of
   the window. With a *shorter* queue of 50, it gets 80 at once.
2. **An average over a period orders twice.** 10 servers at 90% are raised to 15. Under the same load,
   a five-minute mean reads 84% a minute later, and that orders 21. Nothing warned of this before.
3. **A flaky monitor makes the fallback flap.** With a fallback of 40 and a steady total of 500, data
   on every other call gives 40, 5, 40, 5, and the 35 units are cut before they've started.
4. **A flaky monitor stops every fall.** If one call in five has no data, at a call a minute, 80 units
   stay all day for a load that needs 1.
5. **With an average, the windows do come to remember the fallback or the floor.** While those units
   start, the average asks for no change, and that's a demand for all of them. With a 3-minute delay
   and a steady need of 5, one blind call keeps 40 units for 9 minutes. A one-minute entry of 80 keeps
   them for over 4 minutes after its end.
6. **A restart that loses the state orders again.** 10 ready servers at 90%, with 5 starting, get 23.
   So does a raise to 15 that's made late, after an average of the old 10 was taken.
7. **Step limits are for each call.** With `:units(5)`, four calls at one moment take 5 to 25.
8. **A pause empties the scale-up window.** With a window of 5 minutes and no call for 6, one spike
   takes 5 to 90.
9. **A cut and a second call at the same moment,** as with a coarse clock. 20 servers at 30% are cut to
   10, with no scale-down window. Their 60%, dated at that moment, is read as over 20, and gives 20.

These are already in README.md or NOTES.md, and behave as described there: a third size between two
calls (9 where 12 are needed, though the default window holds that cut), a loss of ready units while
others start (17 for 12), an average that's dated early or kept across a clock change, an idle fleet
with `min: 0`, and a blind fleet that's above the fallback.

### What I tried
All of it was through a separate program that imports the package.
- 300,000 calls on simulated fleets, against a model written for this review and the fleets' true
  load. They mixed totals and averages, late and missing data, outside resizes, pauses, once entries,
  the fallback and saved states. No capacity or reason differed.
- 175,000 calls at the edges of weekly entries, in every zone and in six years from 2011 to 9000,
  against Python's zoneinfo. They differed only in 15 zones whose rules differ between its tzdata
  (2025b) and Stet's (2026f).
- The largest values, capacities, leads and dates, odd zone names, and saved states that were empty or
  cut short.
- Speed: 1,000 metrics with 100,000 measurements took 0.7 s, and 10,000 weekly entries 0.1 s. With
  day-long windows and a demand that falls every second, a call averaged 0.5 ms.

## 2027-01-06, again, at f715318
No new bug. This review looked where the one above didn't.

**The bug above is still there,** with the same five errors. There's a way round it: copy
autoscale.stet and rules/ into the program's src/autoscale/, and write `import ./autoscale/autoscale`.
README.md's first example is then released, with the claims and `must not panic` proved, and prints
"run 15". So the same source passes as a program's own, and fails only as an added package.

### For the owner to decide
These go on from the nine above, with the same settings. I ran each, and the worst are first.

10. **After a loss, one old average delays the replacement for a whole scale-up window.** There are 80
    servers at 60%, an `up_window` of 10 minutes, and a call every minute. 30 are lost, and the next
    call has an average from just before that. It could be of either size, so it asks for no change,
    and the window remembers that as a demand for 50. The fleet stays at 50, at 96%, for 11 minutes,
    though the load needed 80 all along. With *no* measurement in that call, it gets 80 a minute later.
11. **One wrong `current` can empty the fleet.** 80 servers are at 60%, and the caller's inventory
    wrongly says 0 for one call. The answer is 1, `:minimum`, despite the scale-down window, and a
    caller that sets the fleet to that cuts 79. A blind call with a `current` of -1 gives 1 too, though
    -1 in a measurement is taken to mean "unknown".
12. **Servers that are replaced between two calls are ordered again.** There are 10 at 55%, and a
    3-minute delay. The cloud replaces 4, so `current` stays 10, and the other 6 report 92%. That orders
    16, for a load that needs 10. A caller has no way to say how many are starting.
13. **A clock that's set back by less than the time between calls isn't noticed.** 20 servers at 30%
    are cut to 10 at 10:00:00, and then the clock goes back 30 seconds. Their 60%, taken after that and
    dated 09:59:50, gives 20 at 10:00:30. The caller followed README.md's advice. NOTES.md's rule on
    such averages only holds if a call's time is earlier than the last one's, which it doesn't say.
14. **A clock that jumps forward counts as time that has passed.** 10 servers at 90% are raised to 15,
    with a 3-minute delay. After a jump of 5 minutes, the next call orders 23. A jump of an hour lets
    50 fall to 5 two real minutes after a demand for 50. README.md only warns of setting it back.
15. **A raise by hand is undone at the next call.** 10 units are on target, and an operator raises them
    to 50 for a load that's coming. The next call gives 10, while all 40 are still starting, since the
    scale-down window remembers only demands. A once entry is the way to do that.
16. **A newer "unknown" doesn't stop a fall.** Given a required total of 500 from a minute ago, and a
    -1 from now, the call isn't blind, and cuts 50 to 5.
17. **Readings of single servers aren't averaged.** Given 95%, 95% and 6% under one key, a millisecond
    apart, only the last counts, and 10 servers are cut to 1 if there's no scale-down window.
18. **A rounded average can order one unit too many.** A load of 600 on 9 servers reads 66.666667%, and
    gives 11 where 10 are enough.

### What I tried
- 320,000 calls by a separate program, on fleets with a known true load and an average as the metric.
  The clock was set back past the last call some 38,000 times, the bounds, target and other limits
  changed during a run, fleets were resized from outside, and the state went through JSON at every
  call. No rise ordered more than the measured load needed, no fall went below that or below a demand
  within the window in real time, and `starting` was never too low.
- Keys that are a Bool, a float, an optional, a tuple, a record, a variant with a value, a List and a Map.
- Saving a state at both ends of a Moment's range, around the years 0 and 10000, and with calls a
  microsecond apart, and carrying on from a state in the first saved format.
- Eight tasks sharing one policy, which left the same states as running them in turn.
- The package's 168 tests as JavaScript and as Wasm, which pass, and the demo.
