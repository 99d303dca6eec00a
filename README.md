# autoscale
How much capacity should be running now? Give this package timestamped measurements, the current
capacity and the time. It returns a recommendation, its reason and the state for the next call. It
reads no clock and starts nothing, so it can size a server fleet or a call centre's shift.

Add it to your program with `stet add PATH/TO/autoscale ops/autoscale`, and ship that with
`stet release`. To try an example, run `stet new app tool empty`, add the package in app/, and put
the example in src/main.stet. Its release is out/main.

```stet
import ops/autoscale { Measurement, Metric, Policy, Settings, State }

type Signal = cpu | queue

fn main() {
  policy = Policy.new(Settings<Signal> {
    min: 2,
    max: 50,
    metrics: [
      Metric { key: :cpu, target: :average(60) },
      Metric { key: :queue, target: :per_unit(100), is_required: false },
    ],
    startup_delay: 3m,
    up_step: :percent(100, at_least: 4),
  })

  var state = State.new()

  // Do this every minute or so.
  now = Clock.now()
  cpu = Measurement<Signal> { key: :cpu, value: 90, at: now }
  decision = policy.decide(state, [cpu], current: 10, now: now)
  state = decision.state
  Console.print("run {decision.capacity}: {decision.reason}")  // run 15: the demand is higher
}
```

To have your own code's guards proved, write `must only panic explicitly`. Don't put `must not panic`
on a module that calls `decide`: your release doesn't use this package's proof that it can't panic,
and rejects the call.

demo/main.stet takes a simulated fleet through a burst of traffic and a monitoring outage.

## How it decides
1. **The current capacity is clamped** to `min` and `max`, and every change is measured from there.
2. **Each metric takes its newest usable measurement,** and the highest if several tie. One that's
   stale, negative or from the future isn't usable, and one with an unknown key is ignored.
   Measurements aren't remembered, so pass the latest that you have on every call.
3. **Each metric asks for the capacity that meets its target,** rounded up, or for no change if it's
   within the tolerance. The hungriest sets the demand.
4. **Capacity can't fall** if the call is *blind*, which means that a required metric has no usable
   measurement, or that no metric has one.
5. **The bounds, the windows and the step limits** hold the change back. `reason` says which decided.
6. **The schedule raises the answer to its floor,** as far as `max` and `up_step` allow.
7. **A blind call raises it to the `fallback`,** if you gave one, as far as `up_step` allows.

The scale-down window remembers each call's demand. The scale-up window remembers the most that the
call *could have asked for,* which is its demand with each average read as being over the largest size
that it could be of. So after 80 servers drop to 50, a 60% that may be from before the loss asks for
no change, but lets the next call go back to 80. The same goes while units are starting.

A blind call is *held for missing data,* unless the remaining metrics ask for more than the current
capacity. If they do, the scale-down window remembers that demand like any other. The real one may be
higher, so no blind call adds to the scale-up window, though what earlier calls left there still holds
back its own rise. A new state, or a held call, counts as a demand for the current capacity. So nothing
falls below that for a whole `down_window` after a restart that loses the state, or after a held call.

A *pause* is a gap between two calls that's longer than the later one's `down_window`. The first call
after it takes what the last call counted as its demand to have been made again now, so that holds
back a fall for a whole window too. A program that calls less often than its window scales down one
call late.

## A fallback
If monitoring fails at night, you're held at the night's capacity however high the morning's load
climbs. To avoid that, give the settings a size that gets you through an ordinary day, such as
`fallback: 40`. A blind call then recommends it, with the reason `:fallback`, whatever the scale-up
window. If `up_step` stops it short, the reason is `:up_step`. Its units count as starting like any
others.

**It never lowers an answer.** If the remaining metrics or the schedule get more, their answer and
reason stand. A fleet that's already above the fallback is held where it is, with `:missing_data`.

The fallback isn't a demand, and neither window remembers it. So one blind call orders it, and the
next call can cut it again if the data is back. To ride out a short gap, keep passing your latest
measurements, with a `max_age` that covers it. A held call does count as a demand for all of the
current capacity, even if the fallback put the fleet there, so after a longer outage the units stay
for a whole `down_window`.

## A schedule
To have capacity ready for a load that you know is coming, list it in `schedule`. This shop opens
from Monday to Friday, except on Christmas Eve.

```stet
import ops/autoscale { Entry, Metric, Policy, Settings, State, Weekly }
import time { Date, TimeOfDay }

type Signal = requests

fn main() {
  opening_hours = Weekly {
    days: [:monday, :tuesday, :wednesday, :thursday, :friday],
    from: TimeOfDay { hour: 9, minute: 0, second: 0, ms: 0 },
    until: TimeOfDay { hour: 17, minute: 0, second: 0, ms: 0 },
    except_on: Set.of([Date { year: 2027, month: 12, day: 24 }]),
  }

  policy = Policy.new(Settings<Signal> {
    min: 1,
    max: 100,
    metrics: [Metric { key: :requests, target: :per_unit(100) }],
    startup_delay: 3m,
    up_step: :units(30),
    time_zone: "America/New_York",
    schedule: [Entry { name: "day", capacity: 80, when: :weekly(opening_hours), lead: 2m }],
  })

  decision = policy.decide(State.new(), [], current: 5, now: Clock.now())
  if decision.next_scheduled is some(at) { Console.print("call again by {at}") }
}
```

An entry is *in force* from `startup_delay` plus its `lead` before each start, up to but not
including the end. The *floor* is the highest capacity of any entry in force. The tolerance, the
scale-up window and missing data don't hold back a rise to it, and its units count as starting like
any others.

**`lead` gives a step limit time to climb.** At 30 units a call, going from 5 units to 80 takes
three calls. With a call every minute, the shop's lead of 2 minutes gives 35 at 08:55, 65 at 08:56
and 80 at 08:57, so they've all started by 09:00. `next_scheduled` only gives the first of those
times, so keep calling at your usual pace too.

The floor isn't a demand, and neither window remembers it, so capacity can fall as soon as an entry
ends. Missing data still holds that fall, and a new state or a held call still counts as a demand
for all of the current capacity.

A local time that the clocks skip means the moment of the jump. One that comes twice means the first
for a start, and the second for an end. The zones' rules are built in from Stet's `tzdata`, so if
your country changes its clocks' rules, rebuild with a newer copy.

## `current` is trusted
**One wrong `current` can empty your fleet.** Every rule is measured from it, so neither the
scale-down window, a step limit nor missing data protects units that it leaves out. If 80 servers are
at 60% and your inventory says 0 for one call, you're told to run `min`. **-1 doesn't mean "unknown"
here,** as it does in a measurement. It means an empty fleet, even in a blind call.

**If you don't know it, skip the call.** Leave the fleet as it is, and keep the state for the next
call. Never pass 0 or -1 in its place, and treat a failed or partial inventory as not knowing. If you
find that a call's `current` was wrong, discard its decision, and go on from the state that you passed it.

## Capacity that's starting
`current` is everything that you've ordered, **including what's still starting.** When it has changed
to what the last call recommended, the package takes that to have happened just after that call, and
any new units to carry no load for `startup_delay`. So act on a recommendation promptly, or not at
all.

Any other change, such as a resize by hand or a loss of servers, is *unexpected*, and may have come
at any moment since the last call. An average that's dated between the two calls, or within
`max_clock_skew` after the later one, only asks for what would be right for both the old size and
the new. Units that the change adds count as starting until `startup_delay` after the call that first
saw them.

That rule has two limits:
- **An average is of the old size or the new,** and never a third. If 10 servers are raised to the
  recommended 15 and report 45%, and then 3 are lost before the next call, a target of 60% asks for
  9 where 12 are needed.
- **A loss takes the starting units first.** If 10 are ready and 5 are starting, and 3 of the ready
  ones are lost, an average over the other 7 is read as being over at least 10, and can order too
  many.

An average is multiplied by the fleet's size when it was measured, even if that was outside the
bounds. Ten servers at 90%, with a target of 60%, ask for 15, and still ask for 15 while the other
five start. Since units may start early, a rise counts only those that are ready, and a fall counts
them all. A new state takes everything to be ready. If you can measure a total, prefer it, since it
needs none of these assumptions, and can be measured when there's no capacity at all.

## Take care with averages
- **Date each one no earlier than it was taken.** Its date is trusted, apart from `max_clock_skew`.
  One that's taken just after a cut from 10 to 5, but dated before it, is read as being over 10
  units, and can undo the cut.
- **With `min: 0` and only averages, an idle fleet can fall to 0 and stay there,** since nothing is
  left to report a load. To avoid that, set `min` to 1 or more, or add a `:per_unit` metric that's
  measured outside the fleet, such as the length of its queue. A fallback is no cure: the silence
  makes the call blind, so an idle fleet would go back and forth between 0 and the fallback.

## Take care with the clock
The package only knows the times that you pass it, so prefer a clock that's corrected gradually.
- **A clock that's set back is only noticed if a call is dated before the last one.** A change that's
  no more than the time between your calls can't be seen. If 20 servers are cut to 10 and the clock
  goes back 30 seconds, their 60% may be dated before the cut, and orders 20 again. So after such a
  change, only pass averages that are dated later than your last call before it.
- **A jump forward is never noticed.** It counts as time that has passed, so units seem to have started
  and both windows let go early. With a 3-minute `startup_delay`, a jump of 5 minutes takes 10 servers
  at 90% to 15, and then 23. So after one, make no call until `startup_delay` has really passed, and
  both windows too if you rely on them.
- **When your clock is set back by any amount, drop the measurements that you took before that.**
  Otherwise one counts as new when its date comes round again, which can order the same units twice.

## Settings
`Policy.new` fails with a `SettingsError` if the bounds cross, there's no metric, a key is repeated,
a target isn't above 0, a duration is negative, or a number is outside the range given here. It also
fails if the time zone is unknown, an entry's name is repeated, a once entry doesn't end after it
starts, or a weekly one has no weekday. An error about a metric or an entry gives its position in
the list, counted from 0.

| Setting | Default | Meaning |
|-|-|-|
| `min`, `max` | | The bounds, in whole units from 0 up. |
| `metrics` | | What to track. |
| `tolerance_percent` | 10 | A load this close to its target asks for no change. From 0 to 99. |
| `startup_delay` | `0s` | How long new capacity takes before it carries load. |
| `up_window` | `0s` | Capacity rises no higher than what each call within this long could have asked for, unless that call was blind. |
| `down_window` | `5m` | Capacity falls no lower than the highest demand within this long. |
| `up_step`, `down_step` | `:unlimited` | The largest change in one call. `:units(0)` turns a direction off. `:percent(p, at_least: n)` allows p% of the current capacity, rounded down, or n units if that's more. n must be 1 or more. |
| `max_clock_skew` | `5s` | How far in the future a measurement may be dated. |
| `schedule` | `[]` | The entries that say what capacity to have ready, and when. |
| `time_zone` | `"UTC"` | The IANA name of the zone that weekly entries are in. |
| `fallback` | `none` | The least to run in a blind call. From `min` to `max`. |

| Metric | Default | Meaning |
|-|-|-|
| `key` | | A value of your own type, such as a variant or a Text. |
| `target` | | `:per_unit(100)` for a total, such as requests a second, of which each unit should carry 100. `:average(60)` for an average over the units, such as CPU use. |
| `is_required` | `true` | Whether capacity has to wait for this metric before it falls. |
| `max_age` | `2m` | A measurement that's older than this is stale. |

| Entry | Default | Meaning |
|-|-|-|
| `name` | | A Text that no other entry has. |
| `capacity` | | The least to run, in whole units from 0 up. It may be outside the bounds. |
| `when` | | `:once(Period { from, until })` between two Moments, or `:weekly(Weekly { days, from, until })` between two local times of day. A weekly `until` that isn't later than `from` is on the next day. `except_on` is an optional Set of local dates on which it doesn't start. |
| `lead` | `0s` | How much earlier than `startup_delay` before each start it comes into force. |

Values and targets are `Amount`s, which are exact decimals with six places, up to about 9 trillion.
Convert with `Amount(n)`, or `Amount.from_float(x, :half_even)`, which returns none for a NaN.

## The decision
| Field | Meaning |
|-|-|
| `capacity` | How much should be running in all. |
| `reason` | `:on_target`, `:scale_up` or `:scale_down` if the demand was met. Otherwise `:missing_data`, `:minimum`, `:maximum`, `:up_window`, `:down_window`, `:up_step` or `:down_step`. If the schedule raised the answer, it's `:scheduled` when the floor was reached, and otherwise `:maximum` or `:up_step`, with `:maximum` in a tie. In a blind call, an answer that's at the fallback has `:fallback` instead, and one below it has `:up_step`. A clamp that makes the whole change always gives its bound. It prints as a phrase. |
| `demand` | The hungriest `metric` and the `capacity` that it asked for, or none if nothing was measured. |
| `missing` | The required metrics that had no usable measurement. |
| `starting` | How much of `current`, as you passed it, is still starting. |
| `scheduled` | The `name` and `capacity` of the entry that sets the floor, even if the load needs more. In a tie it's the first listed, and with no entry in force it's none. |
| `next_scheduled` | The earliest moment after this call at which an entry comes into force, or none. Each start of a weekly entry counts. |
| `state` | Pass it to the next call. To keep it across restarts, use `json.encode` and `json.decode<State>`. It only reaches back as far as the windows, `max_age` and `startup_delay` need, so it doesn't grow with time. |

## What's proved
These hold for any settings that are accepted, and any state, measurements and time. Every rise and
fall is measured from the current capacity *after it's clamped.* So lowering `max` cuts a fleet at
once, whatever the windows, the step limit or missing data. They take `current` on trust, and measure
all time by `now`, so they say nothing of a change of the clock that the calls don't show.

The claims are on `Policy.decide`, in the terms of rules/terms.stet and rules/schedule_terms.stet,
and are checked with Int, Text and a variant as the key. Those that take several calls are in
proved.stet, with Text as the key.

What's proved about an average takes these on trust. If one fails, the load can be misread either way.
- The average is of one moment. A five-minute mean that spans a resize isn't.
- Its date is right, or ahead by no more than `max_clock_skew`.
- The fleet changes at most once between two calls. If that's to the recommended size, it's just
  after the first call.
- Units start within `startup_delay`, and those still starting are the first to go.
- Before a state's first call, the fleet had the same size, and nothing was starting. So a restart
  that loses the state can order the same units again.

Where a rule compares a call with and without a schedule or a fallback, both start from the same
state and current capacity. Later calls see the added units, so their demands can differ. An average
usually asks to keep those units while they start, and the scale-down window remembers that.

**Limits**
- The recommendation is within the bounds, and no call's change exceeds its step limit.
- While a required metric has no usable measurement, or no metric has one, it's never below the
  current capacity. `missing` lists exactly the required metrics that have none.
- Settings are refused exactly in the cases above, and `decide` never panics. Which zone a name
  stands for, if any, is only tested.

**The demand**
- There's a demand exactly when some metric has a usable measurement. It's the most that any metric
  asks for, with the tolerance and rounding above, and it names a metric that asks for that much.
  An average is read against the sizes that the state says the fleet could have had. That it doesn't
  allow for too many, which would hold a change back, is only tested.
- No change goes past the demand, except to rise as far as the floor or a blind call's fallback.
- Only a bound, a step limit or a call within the window stops a rise short of the demand. A fall
  can also be stopped by the floor, missing data, a new state or the last demand before a pause.
- A fall never leaves a metric's newest usable measurement over its target. For an average, that holds
  even if every unit that had been ordered was carrying load. An optional metric with no usable
  measurement doesn't stop a fall.

**The schedule**
- While an entry is in force, only the maximum or the scale-up step limit keeps the recommendation
  below its capacity.
- A call never recommends less than it would without the schedule, and if it recommends more, that's
  no more than the capacity of an entry in force.
- `scheduled` is exactly the highest entry in force, and the first listed in a tie.
- `next_scheduled` is exactly the next moment at which an entry comes into force, so whatever is in
  force before then already was at the call.
- In the years 1 to 9998, if the zone's clocks show a local time, a start is the first moment that
  they do, and an end is the last. That a time which they skip means the jump is only tested.

**The fallback**
- Only the scale-up step limit keeps a blind call's recommendation below the fallback.
- A call that isn't blind recommends the same capacity as it would with no fallback. A blind call
  never recommends less, and if it recommends more, that's no more than the fallback.
- Unless the clamp made the whole change, the reason is `:fallback` exactly when a blind call
  recommends the fallback, and it's `:up_step` whenever one recommends less. That any other answer
  keeps the reason that it would have with no fallback is only tested.
- The demand's capacity, `missing`, `scheduled` and what a call leaves in the windows are the same as
  they would be with no fallback.

**Windows,** even if the policy changes or a call is dated before the last one
- No fall goes below an earlier call's demand, until a call finds that it has left the scale-down
  window. A new state or a call that's held for missing data counts as a demand for the current
  capacity.
- Unless the window is 0, no fall goes below the previous call's demand, however long ago that was.
  After a pause, that demand holds for a whole window from the call that ends it.
- Except to reach the floor or a blind call's fallback, no rise goes above the most that an earlier
  call could have asked for, until a call finds that it has left the scale-up window. A blind call
  doesn't count.
- The scale-up window only holds a rise back for a call within it that wasn't blind, and that needed
  no more even if each average was of the largest size that the state allows for. That's proved of what
  `decide` adds to the window, and not of what a saved state already holds.
- Both let go, however seldom you call. Say that after some call, no call is blind, and the demand
  stays in a range. Once that call has left the window, only a bound, a step limit or the floor keeps
  the capacity out of the range. If a pause comes right after that call, the scale-down window counts
  from the end of the pause.

**Capacity that's starting**
- The state records each call's `current`, without clamping it to the bounds, for the time since the
  call before. It keeps that for as long as a usable measurement could depend on it under that policy.
- Above the floor and a blind call's fallback, a rise only orders units that some metric needs even
  if nothing that may still be starting was carrying load.
- So nothing is ordered twice. If every usable measurement is from while an order was starting, and
  the order covers that load, a call adds nothing, except to reach the floor or the fallback. That's
  proved for one policy and a clock that doesn't go back, where the call that made the order came
  later than the one before it.

**Unexpected changes**
- The state records each one, with both sizes and the time between the two calls, and keeps it for
  as long as a usable measurement could depend on it. It records no other change as unexpected.
- An average from that time could be of either size. Whichever it was, no call cuts below what its
  load needs. Above the floor and the fallback, it never orders a unit that its load doesn't need,
  and nor does an average from while the added units count as starting. That's proved if the two
  calls are at different moments, the policy stays the same from the second on, and the clock doesn't
  go back.

## What's only tested
- Against a slow model, also with calls at one moment, a clock that's set back and a policy that
  changes: the reason (apart from the fallback's), which of two equally hungry metrics is named,
  `starting`, and exactly which of the fleet's sizes an average could be of.
- Against a slow model of the calendar: weekly entries on the days when clocks change. Against every
  zone's changes from 1970 to 2039: that a skipped time means the jump.
- With a simulated fleet that follows the recommendations and has no schedule, where units start
  early and measurements come late or are dated ahead: that a steady load settles, and that no
  change overshoots, even when the bounds move past the fleet, it's resized from outside, or a
  fallback's units are still starting. In all those runs, that `:up_window` is only given if a true
  load within the window needed no more.
- By examples: the defaults, which day each weekday stands for, which error a refusal gives, the
  printed phrases, that a steady load adds nothing to the state, saving the state, and the answers to
  a wrong `current` or a clock that jumps.
- By scripts: that both examples above are released and run, and so is a program with an Int, a Text,
  a variant and a record as its keys.

A saved state is checked at run time. `json.decode<State>` refuses one that has a capacity out of
range, or whose fleet sizes aren't in order of time.
