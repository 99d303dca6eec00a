// What a blind call recommends if there's a fallback, and how that meets the other rules.
import autoscale { Amount, Entry, Reason, Scheduled, Settings }
import ./helpers {
  Caller, Signal, answer, by_cpu, by_requests, decide, hours, measured, noon, older_state,
  optional_queue, utc,
}

fn with_fallback() -> Settings<Signal> {
  Settings { ..by_requests(), startup_delay: 3m, fallback: 40 }
}

// London's clocks match UTC in winter. So it takes a summer date like this one to show that the
// default zone is UTC, and not Europe/London.
fn july_monday(clock: Str) -> Moment { utc(clock, "2027-07-19") }

test "the fallback is ordered as soon as the data is stale, and its units count as starting" {
  var caller = Caller.new(with_fallback(), 5)
  ten = july_monday("10:00")
  last_heard = [measured(:requests, 500, ten)]
  expect answer(caller.ask(ten, last_heard)) == (5, :on_target)
  expect answer(caller.ask(ten + 2m, last_heard)) == (5, :on_target)

  stale = caller.ask(ten + 2m + 1s, last_heard)
  expect answer(stale) == (40, :fallback)
  expect stale.demand is none and stale.missing == [:requests]

  waiting = caller.ask(july_monday("10:03"), [])
  expect answer(waiting) == (40, :fallback) and waiting.starting == 35
}

test "a held call counts as a demand for the units that the fallback put there" {
  var caller = Caller.new(with_fallback(), 5)
  for clock in ["10:00", "10:01"] { expect caller.ask(july_monday(clock), []).capacity == 40 }
  for minute in 2..=6 {
    expect answer(caller.sees(july_monday("10:00") + minute * 1m, 500)) == (40, :down_window)
  }

  expect answer(caller.sees(july_monday("10:07"), 500)) == (5, :scale_down)
}

test "the fallback isn't a demand, so the next call with data can cut it" {
  var caller = Caller.new(with_fallback(), 5)
  expect caller.ask(july_monday("10:00"), []).capacity == 40
  expect answer(caller.sees(july_monday(each("10:01", "11:00")), 500)) == (5, :scale_down)
}

test "the step limit holds the fallback back, and the scale-up window doesn't" {
  var caller = Caller.new(Settings { ..with_fallback(), up_step: :units(15), up_window: 10m }, 5)
  expect caller.sees(july_monday("10:00"), 500).capacity == 5
  expect answer(caller.ask(july_monday("10:01"), [])) == (20, :up_step)
  expect answer(caller.ask(july_monday("10:02"), [])) == (35, :up_step)
  expect answer(caller.ask(july_monday("10:03"), [])) == (40, :fallback)
}

test "a step limit of 0 is the reason for staying below the fallback" {
  expect answer(decide(Settings { ..with_fallback(), up_step: :units(0) }, 5, [])) == (5, :up_step)
}

test "a fallback that's reached is the reason, even if it's right at both limits" {
  expect answer(decide(Settings { ..with_fallback(), max: 40, up_step: :units(35) }, 5, []))
    == (40, :fallback)
}

fn two_metrics() -> Settings<Signal> {
  Settings { ..with_fallback(), metrics: by_requests().metrics + [optional_queue()] }
}

fn all_optional() -> Settings<Signal> {
  Settings { ..with_fallback(), metrics: [optional_queue()] }
}

test "a call that only lacks an optional metric isn't blind" {
  expect answer(decide(two_metrics(), 5, [measured(:requests, 500)])) == (5, :on_target)
}

test "a call with no data at all is blind, even if every metric is optional" {
  decision = decide(all_optional(), 5, [])
  expect answer(decision) == (40, :fallback) and decision.missing.is_empty()
}

test "the remaining metrics only decide if they get more than the fallback" {
  low = decide(two_metrics(), 5, [measured(:queue, 200)])
  expect answer(low) == (40, :fallback) and low.demand?.capacity == 20
  expect answer(decide(two_metrics(), 5, [measured(:queue, 400)])) == (40, :fallback)
  expect answer(decide(two_metrics(), 5, [measured(:queue, 600)])) == (60, :scale_up)
}

test "the fallback is compared with what the scale-up window lets the remaining metrics have" {
  (earlier, expected) = each((500, (40, Reason.fallback)), (5000, (50, Reason.up_window)))
  var caller = Caller.new(Settings { ..two_metrics(), up_window: 10m }, 5)
  _ = caller.sees(noon, Amount(earlier))
  expect answer(caller.ask(noon + 1m, [measured(:queue, 600, noon + 1m)])) == expected
}

test "a blind call doesn't cut a fleet that's above the fallback" {
  settings = Settings { ..each(with_fallback(), all_optional()), down_window: 0s }
  expect answer(decide(settings, 41, [])) == (41, :missing_data)
}

test "at the fallback, a clamp gives its own reason only if it makes the whole change" {
  expect answer(decide(Settings { ..with_fallback(), max: 40 }, 120, [])) == (40, :maximum)
  expect answer(decide(Settings { ..with_fallback(), min: 40 }, 5, [])) == (40, :minimum)
  expect answer(decide(with_fallback(), 0, [])) == (40, :fallback)
}

fn with_mondays(capacity: Size) -> Settings<Signal> {
  entry = Entry { name: "day", capacity, when: :weekly(hours([:monday], "09:00", "17:00")) }
  Settings { ..with_fallback(), schedule: [entry] }
}

test "the schedule only decides if it gets more than the fallback" {
  floor: Size = each(30, 40, 80)
  var caller = Caller.new(with_mondays(floor), 5)
  expect answer(caller.ask(july_monday("08:56"), [])) == (40, :fallback)

  opening = caller.ask(july_monday("08:57"), [])
  expect answer(opening) == if floor == 80 { (80, :scheduled) } else { (40, :fallback) }
  expect opening.scheduled == Scheduled { name: "day", capacity: floor }
}

test "the step limit is the reason for stopping short of the fallback, even right at the floor" {
  var caller = Caller.new(Settings { ..with_mondays(20), up_step: :units(15) }, 5)
  expect answer(caller.ask(july_monday("09:00"), [])) == (20, :up_step)
}

test "an average allows for the fallback's units while they start" {
  var caller = Caller.new(Settings { ..with_fallback(), metrics: by_cpu().metrics }, 5)
  expect caller.ask(july_monday("10:00"), []).capacity == 40
  if each(false, true) { caller.restart() }

  waiting = caller.sees(july_monday("10:02"), 100)
  expect answer(waiting) == (40, :on_target) and waiting.starting == 35
  expect answer(caller.sees(july_monday("10:04"), 72)) == (48, :scale_up)
}

test "there's no fallback unless one is given" {
  settings = Settings { ..by_requests(), startup_delay: 3m }
  expect answer(decide(settings, 5, [])) == (5, :missing_data)
}

test "a state that was saved before there were fallbacks works with one" {
  var caller = Caller.new(Settings { ..with_fallback(), fallback: 60 }, 50)
  caller.state = older_state()
  expect answer(caller.ask(noon + 1m, [])) == (60, :fallback)
  expect answer(caller.sees(noon + 2m, 500)) == (50, :down_window)
}
