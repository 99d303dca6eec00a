# autoscale
This Stet package tells you how much capacity should be running now. You give it timestamped
measurements of the load, the current capacity and the time. It returns a recommendation, its reason
and the state for the next call. It reads no clock and starts nothing, so it can size a server fleet
or a call centre's shift.

## Using it
These commands make a program, and add the package to it.

```sh
stet new app tool empty
cd app
stet add PATH/TO/autoscale ops/autoscale
```

Put this in src/main.stet, and run it with `stet run`. To ship it, `stet release` builds out/main.

```stet
import ops/autoscale { Measurement, Metric, Policy, Settings, State }

type Signal = cpu | queue

fn main() {
  policy = Policy.new(Settings<Signal> {
    min: 2,
    max: 50,
    metrics: [
      Metric { key: :cpu, target: :average(60) },
      Metric { key: :queue, target: :per_unit(100), is_required: false },
    ],
    startup_delay: 3m,
    up_step: :percent(100, at_least: 4),
  })

  var state = State.new()

  // Do this every minute or so.
  now = Clock.now()
  cpu = Measurement<Signal> { key: :cpu, value: 90, at: now }
  decision = policy.decide(state, [cpu], current: 10, now: now)
  state = decision.state
  Console.print("run {decision.capacity}: {decision.reason}")  // run 15: the demand is higher
}
```

Ten servers at 90% need to be 15 to meet a target of 60%. In a real program, resize the fleet to
`decision.capacity` at once, and pass `decision.state` to the next call. `current` is everything
that you've ordered, **including what's still starting.** Read the [warnings](#warnings) before you
let it size a real fleet.

To see the demo, run `stet run demo/main.stet` in this package's folder. It takes a simulated fleet
through a burst of traffic and a monitoring outage, and prints each minute's recommendation.

## How it decides
1. **The current capacity is clamped** to `min` and `max`, and every change is measured from there.
2. **Each metric takes its newest usable measurement,** and the highest if several tie. One that's
   stale, negative or from the future isn't usable, and one with an unknown key is ignored.
3. **Each metric asks for the capacity that meets its target,** rounded up, or for no change if it's
   within the tolerance. The hungriest sets the *demand*. An average is multiplied by the fleet's
   size when it was measured, so units that are still starting aren't ordered again.
4. **Capacity can't fall in a *blind* call,** which is one where a required metric has no usable
   measurement, or no metric has one. It's *held*, unless the remaining metrics ask for more.
5. **The bounds, the windows and the step limits** hold the change back. The scale-down window
   counts a new state, or a held call, as a demand for the current capacity.
6. **A schedule or a fallback can raise the answer,** as far as `max` and `up_step` allow. They
   aren't demands, so the windows neither hold them back nor remember them.

[NOTES.md](NOTES.md) has the finer rules, such as those for ties and for long gaps between calls.

## A fallback
If monitoring fails at night, you're held at the night's capacity however high the morning's load
climbs. To avoid that, give the settings a size that gets you through an ordinary day, such as
`fallback: 40`. A blind call then rises to that, as far as `up_step` allows, and never cuts a larger
fleet.

## A schedule
To have capacity ready for a load that you know is coming, list it in `schedule`. This shop opens
from Monday to Friday, except on Christmas Eve.

```stet
import ops/autoscale { Entry, Metric, Policy, Settings, State, Weekly }
import time { Date, TimeOfDay }

type Signal = requests

fn main() {
  opening_hours = Weekly {
    days: [:monday, :tuesday, :wednesday, :thursday, :friday],
    from: TimeOfDay { hour: 9, minute: 0, second: 0, ms: 0 },
    until: TimeOfDay { hour: 17, minute: 0, second: 0, ms: 0 },
    except_on: Set.of([Date { year: 2027, month: 12, day: 24 }]),
  }

  policy = Policy.new(Settings<Signal> {
    min: 1,
    max: 100,
    metrics: [Metric { key: :requests, target: :per_unit(100) }],
    startup_delay: 3m,
    up_step: :units(30),
    time_zone: "America/New_York",
    schedule: [Entry { name: "day", capacity: 80, when: :weekly(opening_hours), lead: 2m }],
  })

  decision = policy.decide(State.new(), [], current: 5, now: Clock.now())
  if decision.next_scheduled is some(at) { Console.print("call again by {at}") }
}
```

An entry is *in force* from `startup_delay` plus its `lead` before each start, up to but not
including the end. The *floor* is the highest capacity of any entry in force, and capacity can fall
as soon as that ends. The lead gives a step limit time to climb. With a call every minute, the shop
gets 35 at 08:55, 65 at 08:56 and 80 at 08:57, so they've all started by 09:00.

## Warnings
### The current capacity
- **One wrong `current` can empty your fleet.** No window, step limit or missing data protects units
  that it leaves out. If 80 servers are busy and you pass 0, you're told to run `min`. The same goes
  for -1, which doesn't mean "unknown" here, even in a blind call.
- **If you don't know it, skip the call,** and keep the fleet and the state as they are. Treat a
  failed or partial inventory as not knowing. If you find that a call's `current` was wrong, discard
  its decision, and go on from the state that you passed it.
- **Act on a recommendation promptly, or not at all.** If you follow it, that's taken to have
  happened just after the call. Any other change is *unexpected*, and may have come at any time
  since then.
- **A raise by hand can be undone at the next call.** If you raise 10 units to 50 and the load still
  needs 10, you're told to run 10. To keep the 50, add a once entry that's in force by that call.
- **Lowering `max` cuts a fleet at once,** whatever the windows, the step limit or missing data.
- **A step limit is for each call.** With `:units(5)`, four calls at one moment can add 20.

### Measurements and missing data
- **Measurements aren't remembered,** so pass the latest that you have on every call.
- **Readings of single servers under one key aren't averaged.** Only the newest counts, so 95%, 95%
  and then 6% can cut 10 servers to 1. Work out the fleet's average or total yourself.
- **A -1 doesn't cancel an older measurement,** which can still cause a fall until it's stale.
- **A held call keeps the capacity that it had for a whole `down_window`,** as does a restart that
  loses the state. So a monitor that fails once in every window stops every fall.
- **One blind call orders the fallback, and the next can cut it again** if the data is back. After a
  longer outage, those units stay for a whole `down_window`. To ride out a short gap, keep passing
  your latest measurements, with a `max_age` that covers it.

### Averages
If you can measure a total, prefer it. It has none of these problems, and can be measured when
there's no capacity at all.
- **A mean over a period that spans a resize can order again.** After 10 servers at 90% are raised
  to 15, a five-minute mean of the same load reads 84%, and orders 21. Pass an average of one
  moment.
- **Date each one no earlier than it was taken,** and no more than `max_clock_skew` later. One
  that's taken just after a cut from 10 to 5, but dated before it, can undo the cut.
- **Servers that are replaced between two calls don't count as starting,** since `current` stays the
  same. If 4 of 10 are replaced and the other 6 report 92%, you're told to run 16.
- **Units have to start within `startup_delay`.** A new state takes them all to be ready, and to
  have always been there. So a slow start, or a restart that loses the state, can order the same
  units again.
- **The fleet is taken to change at most once between two calls.** If 10 servers are raised to the
  recommended 15 and report 45%, and then 3 are lost, a target of 60% asks for 9 where 12 are
  needed.
- **A loss is taken to be of the starting units first.** If 10 are ready and 5 are starting, and 3
  ready ones are lost, an average over the other 7 is read as being over at least 10, and can order
  too many.
- **Rounding one up can order an extra unit.** Nine servers at 66.666667% ask for 11, and not 10.
- **A schedule's or a fallback's units can stay after it ends.** While they start, an average
  usually asks to keep them, and the scale-down window remembers that.
- **With `min: 0` and only averages, an idle fleet can fall to 0 and stay there,** since nothing is
  left to report a load. Set `min` to 1 or more, or add a total that's measured outside the fleet,
  such as its queue. A fallback is no cure, since the fleet would go back and forth between it and
  0.

### Time
The package only knows the times that you pass it, so prefer a clock that's corrected gradually.
- **A clock that's set back is only noticed if a call is dated before the last one.** If 20 servers
  are cut to 10 and the clock goes back 30 seconds, their 60% may be dated before the cut, and
  orders 20 again. After such a change, only pass averages that are dated later than your last call
  before it.
- **When the clock is set back by any amount, drop the measurements that you took before that.**
  Otherwise one counts as new when its date comes round again, and can order the same units twice.
- **A jump forward is never noticed,** so units seem to have started, and both windows let go early.
  After one, make no call until `startup_delay` has really passed, and any window that you rely on.
- **If you call less often than `down_window`, each fall comes one call late.**
- **Keep calling at your usual pace with a schedule.** `next_scheduled` only gives the first call
  that a step limit needs.
- **The time zones' rules are built in** from Stet's `tzdata`, so rebuild if your country changes
  them.

### Releasing your program
Don't put `must not panic` on a module that calls `decide`. Your release doesn't use this package's
proof that it can't panic, and rejects the call. To have your own guards proved, write
`must only panic explicitly`.

## Settings
| Setting | Default | Meaning |
|-|-|-|
| `min`, `max` | | The bounds, in whole units from 0 up. |
| `metrics` | | What to track. |
| `tolerance_percent` | 10 | A load this close to its target asks for no change. From 0 to 99. |
| `startup_delay` | `0s` | How long new capacity takes before it carries load. |
| `up_window` | `0s` | Capacity rises no higher than what each call within this long could have asked for, unless that call was blind. |
| `down_window` | `5m` | Capacity falls no lower than the highest demand within this long. |
| `up_step`, `down_step` | `:unlimited` | The largest change in one call. `:units(0)` turns a direction off. `:percent(p, at_least: n)` allows p% of the current capacity, rounded down, or n units if that's more. n must be 1 or more. |
| `max_clock_skew` | `5s` | How far in the future a measurement may be dated. |
| `schedule` | `[]` | The entries that say what capacity to have ready, and when. |
| `time_zone` | `"UTC"` | The IANA name of the zone that weekly entries are in. |
| `fallback` | `none` | The least to run in a blind call. From `min` to `max`. |

| Metric | Default | Meaning |
|-|-|-|
| `key` | | A value of your own type, such as a variant or a Text. |
| `target` | | `:per_unit(100)` for a total, such as requests a second, of which each unit should carry 100. `:average(60)` for an average over the units, such as CPU use. |
| `is_required` | `true` | Whether capacity has to wait for this metric before it falls. |
| `max_age` | `2m` | A measurement that's older than this is stale. |

| Entry | Default | Meaning |
|-|-|-|
| `name` | | A Text that no other entry has. |
| `capacity` | | The least to run, in whole units from 0 up. It may be outside the bounds. |
| `when` | | `:once(Period { from, until })` between two Moments, or `:weekly(Weekly { days, from, until })` between two local times of day. A weekly `until` that isn't later than `from` is on the next day. `except_on` is an optional Set of local dates on which it doesn't start. |
| `lead` | `0s` | How much earlier than `startup_delay` before each start it comes into force. |

`Policy.new` fails with a `SettingsError` if the bounds cross, there's no metric, a key or an
entry's name is repeated, a target isn't above 0, a duration is negative, a number is outside its
range above, the zone is unknown, a once entry doesn't end after it starts, or a weekly one has no
weekday.

Values and targets are `Amount`s, which are exact decimals with six places, up to about 9 trillion.
Convert with `Amount(n)`, or `Amount.from_float(x, :half_even)`, which returns none for a NaN.

## The decision
| Field | Meaning |
|-|-|
| `capacity` | How much should be running in all. |
| `reason` | What decided, which prints as a phrase. It's `:on_target`, `:scale_up` or `:scale_down` if the demand was met. Otherwise it's `:missing_data`, `:minimum`, `:maximum`, `:up_window`, `:down_window`, `:up_step`, `:down_step`, `:scheduled` or `:fallback`. |
| `demand` | The hungriest `metric` and the `capacity` that it asked for, or none if nothing was measured. |
| `missing` | The required metrics that had no usable measurement. |
| `starting` | How much of `current`, as you passed it, is still starting. |
| `scheduled` | The `name` and `capacity` of the entry that sets the floor, even if the load needs more, or none. |
| `next_scheduled` | The earliest moment after this call at which an entry comes into force, or none. |
| `state` | Pass it to the next call. It doesn't grow with time. To keep it across restarts, use `json.encode` and `json.decode<State>`, which refuses a capacity that's out of range, or fleet sizes that are out of order. |

## What's proved
These hold for any accepted settings, state, measurements and time. They take `current`, the clock
and each average on trust, as the warnings say, and measure every change from the clamped capacity.
The claims on `Policy.decide` are checked with Int, Text and a variant as the key. Those about
several calls are in proved.stet, with Text as the key.

- **Limits.** The recommendation is within the bounds, and no change exceeds its step limit. A blind
  call never cuts. `decide` never panics, and settings are refused exactly in the cases above.
- **The demand** is exactly the most that any metric asks for, and `missing` is exact too. No change
  goes past the demand, except to rise to the floor or a blind call's fallback. Only a bound, a step
  limit or a window stops a change short of it, or for a fall, the floor or missing data.
- **No fall overloads the fleet.** It leaves each metric's newest usable measurement at or under its
  target, even if every unit that had been ordered was carrying load. An optional metric that has no
  such measurement doesn't stop a fall.
- **The scale-down window.** No fall goes below a demand until a call finds that it has left the
  window. Unless that's 0, none goes below the previous call's demand either, however long ago that
  was.
- **The scale-up window.** Each call that isn't blind adds the most that it could have asked for,
  and nothing else is added. Until that leaves, a rise only passes it for the floor or a blind
  call's fallback.
- **Both windows let go,** however seldom you call. If no call is blind and the demand stays in a
  range, then in the end only a bound, a step limit or the floor keeps the capacity out of that
  range.
- **Nothing is ordered twice.** Above the floor and a blind call's fallback, a call adds nothing for
  a load that a starting order covers, if every usable measurement is from while that was starting.
- **An unexpected change is allowed for.** Whether an average from that time was of the old size
  or the new, no call cuts below what its load needs, or orders more than that, except to reach the
  floor or a blind call's fallback. This and the last rule are proved for one policy and a clock
  that doesn't go back, where the call that made the order, or saw the change, came later than the
  one before it.
- **The schedule.** Only the maximum or the step limit keeps a call below the floor. From the same
  state, a schedule never lowers an answer, or raises one above the floor. `scheduled` and
  `next_scheduled` are exact. In the years 1 to 9998, if the zone's clocks show a local time, a
  start is the first moment that they do, and an end is the last.
- **The fallback.** Only the step limit keeps a blind call below it. From the same state, it never
  lowers an answer, raises one above itself or changes the capacity of a call that isn't blind. Nor
  does it change the demand's capacity, `missing`, `scheduled` or the windows. Unless the clamp made
  the whole change, the reason is `:fallback` exactly when a blind call ends there, and `:up_step`
  below it.

## What's only tested
- A slow model checks the other reasons, `starting`, which of two equally hungry metrics is named,
  and that an average isn't read against more sizes than it could be of. Its runs include calls at
  one moment, a clock that's set back and a policy that changes.
- A slow calendar checks weekly entries on the days when clocks change. Every zone's changes from
  1970 to 2039 check that a skipped time means the jump.
- A simulated fleet with no schedule checks that a steady load settles, that no change overshoots,
  and that `:up_window` is only given if a true load within the window needed no more. Its units
  start early, its measurements come late, and it's resized from outside.
- Examples check the defaults, the weekdays, which zone a name stands for, which error a refusal
  gives, the printed phrases, and saving the state and its size. They also pin the answers to a
  wrong `current`, a clock that jumps, a mean over a period, single or replaced servers and a raise
  by hand.
- Scripts release and run both examples above, and a program with four kinds of key.

To check all of it, run `stet prove --thorough`, and then `stet test --thorough --scripts`.
