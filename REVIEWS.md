# Reviews

## 2027-01-06, at 45b5065
One bug, in shipping a program that uses the package. No recommendation broke a written rule.

### Bug: a program that calls `decide` can't be released
- **Input.** Run `stet new app tool`, and remove its sample rules and tests. Run
  `stet add PATH/TO/autoscale ops/autoscale`, put either of README.md's examples in src/main.stet,
  and run `stet check --fix` and `stet release`.
- **Right answer.** It builds out/main. SPEC.md asks for "a package that other programs import", and
  a release is how a program ships.
- **What happened.** "FAILED: 5 errors. Nothing was built." The errors are at autoscale.stet:428 and
  456, and rules/tracking.stet:126, 127 and 128. Each says "unproved: This call may not satisfy a
  `require` clause, and `must not panic` covers it. This is in package `ops/autoscale`. Its author
  needs to fix it."
- **How far it goes,** with stet 20270105-b000e3838. It fails with a variant, Text or Int as the key,
  after `stet prove deps`, with either `must` line in the caller, and with the package as it was at
  6f7a638. The caller's `stet run`, `build`, `test` and `prove` pass, and a caller that only uses
  `Policy.new` is released. The package's own `stet release` passes too, so nothing here warns of it.
  I didn't establish whether the package or the toolchain is at fault.

### For the owner to decide
These follow the rules as written, or fall where they say nothing, but could hurt a user. I ran each.
The settings are the defaults unless given. A total is `:per_unit(100)`, and an average's target is 60%.

1. **Partial data can delay a rise after an outage.** There are 5 units, an `up_window` of 10 minutes
   and an optional queue, `:per_unit(10)`. A blind call sees only a queue of 60, and gives 6. A minute
   later the required total is back at 8,000, which needs 80, but the fleet stays at 6 for the rest of
   the window. With a *shorter* queue of 50, it gets 80 at once.
2. **An average over a period orders twice.** 10 servers at 90% are raised to 15. Under the same load,
   a five-minute mean reads 84% a minute later, and that orders 21. Nothing warned of this before.
3. **A flaky monitor makes the fallback flap.** With a fallback of 40 and a steady total of 500, data
   on every other call gives 40, 5, 40, 5, and the 35 units are cut before they've started.
4. **A flaky monitor stops every fall.** If one call in five has no data, at a call a minute, 80 units
   stay all day for a load that needs 1.
5. **With an average, the windows do come to remember the fallback or the floor.** While those units
   start, the average asks for no change, and that's a demand for all of them. With a 3-minute delay
   and a steady need of 5, one blind call keeps 40 units for 9 minutes. A one-minute entry of 80 keeps
   them for over 4 minutes after its end.
6. **A restart that loses the state orders again.** 10 ready servers at 90%, with 5 starting, get 23.
   So does a raise to 15 that's made late, after an average of the old 10 was taken.
7. **Step limits are for each call.** With `:units(5)`, four calls at one moment take 5 to 25.
8. **A pause empties the scale-up window.** With a window of 5 minutes and no call for 6, one spike
   takes 5 to 90.
9. **A cut and a second call at the same moment,** as with a coarse clock. 20 servers at 30% are cut to
   10, with no scale-down window. Their 60%, dated at that moment, is read as over 20, and gives 20.

These are already in README.md or NOTES.md, and behave as described there: a third size between two
calls (9 where 12 are needed, though the default window holds that cut), a loss of ready units while
others start (17 for 12), an average that's dated early or kept across a clock change, an idle fleet
with `min: 0`, and a blind fleet that's above the fallback.

### What I tried
All of it was through a separate program that imports the package.
- 300,000 calls on simulated fleets, against a model written for this review and the fleets' true
  load. They mixed totals and averages, late and missing data, outside resizes, pauses, once entries,
  the fallback and saved states. No capacity or reason differed.
- 175,000 calls at the edges of weekly entries, in every zone and in six years from 2011 to 9000,
  against Python's zoneinfo. They differed only in 15 zones whose rules differ between its tzdata
  (2025b) and Stet's (2026f).
- The largest values, capacities, leads and dates, odd zone names, and saved states that were empty or
  cut short.
- Speed: 1,000 metrics with 100,000 measurements took 0.7 s, and 10,000 weekly entries 0.1 s. With
  day-long windows and a demand that falls every second, a call averaged 0.5 ms.
