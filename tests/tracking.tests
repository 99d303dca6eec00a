import autoscale { Amount, Demand, Measurement, Metric, Policy, Reason, Settings, State }
import ./helpers { Signal, decide, measured, noon, plain, under, with_queue }

test "the capacity follows the load" {
  expect under(plain(), 10, 100) == (10, :on_target)
  expect under(plain(), 10, 250) == (25, :scale_up)
  expect under(plain(), 10, 40) == (4, :scale_down)
}

test "demand is rounded up, and an exact multiple isn't" {
  expect under(plain(), 10, 40.000001) == (5, :scale_down)
  expect under(
    Settings { ..plain(), metrics: [Metric { key: :requests, target: :per_unit(0.7) }] },
    2,
    4.9,
  ) == (7, :scale_up)
}

test "a load within the tolerance changes nothing" {
  settings = Settings { ..plain(), tolerance_percent: 10 }
  expect under(settings, 50, each(450, 550)) == (50, :on_target)
  expect under(settings, 50, 550.000001) == (56, :scale_up)
  expect under(settings, 50, 449.999999) == (45, :scale_down)
}

test "the hungriest metric sets the demand" {
  decision = decide(with_queue(), 10, [measured(:requests, 40), measured(:queue, 60)])
  expect decision.capacity == 12
    and decision.demand == Demand<Signal> { metric: :queue, capacity: 12 }
}

test "a tie goes to the metric that's listed first" {
  decision = decide(with_queue(), 10, [measured(:queue, 60), measured(:requests, 120)])
  expect decision.demand == Demand<Signal> { metric: :requests, capacity: 12 }
}

test "the newest measurement counts, and in a tie the highest, in any order" {
  all = [measured(:requests, 900, noon - 1s), measured(:requests, 50), measured(:requests, 70)]
  expect decide(plain(), 10, all).capacity == 7
  expect decide(plain(), 10, all.reversed()).capacity == 7
}

test "a measurement that no metric names is ignored" {
  expect decide(plain(), 10, [measured(:requests, 100), measured(:cpu, 900)]).capacity == 10
}

test "the demand is held within the bounds" {
  expect under(plain(), 10, 0) == (2, :minimum)
  expect under(plain(), 10, 5000) == (100, :maximum)
}

test "a capacity outside the bounds is clamped first" {
  expect under(plain(), each(101, Int.max_value()), 1000) == (100, :maximum)
  expect under(plain(), each(1, -1, Int.min_value()), 20) == (2, :minimum)
  expect under(plain(), 500, 900) == (90, :scale_down)
}

test "a fleet can shrink to nothing and start again" {
  settings = Settings { ..plain(), min: 0, tolerance_percent: 99 }
  expect under(settings, 3, 0) == (0, :scale_down)
  expect under(settings, 0, 0.000001) == (1, :scale_up)
}

test "the largest load asks for the maximum" {
  metrics = [Metric<Signal> { key: :requests, target: :per_unit(0.000001) }]
  expect under(Settings { ..plain(), metrics }, 10, Amount.units(Int.max_value()))
    == (100, :maximum)
}

test "a float converts to an Amount, unless it isn't a number" {
  load = Amount.from_float(0.1 * 3.0 * 100.0, :half_even) else panic("that's finite")
  expect under(plain(), 10, load) == (3, :scale_down)
  expect Amount.from_float(0.0 / 0.0, :half_even) is none
}

test "text can name a metric" {
  policy = Policy.new(Settings<Text> {
    min: 1,
    max: 9,
    metrics: [Metric { key: "jobs", target: :per_unit(2) }],
  })

  decision = policy.decide(State.new(), [Measurement { key: "jobs", value: 7, at: noon }], 1, noon)
  expect decision.demand == Demand { metric: "jobs", capacity: 4 }
}

test "each reason prints as a phrase" {
  expect Reason.all.map(reason => "{reason.name}: {reason}") == [
    "on_target: the capacity matches the demand",
    "scale_up: the demand is higher",
    "scale_down: the demand is lower",
    "missing_data: held because data is missing or stale",
    "minimum: held up by the minimum",
    "maximum: held down by the maximum",
    "up_window: held down by a lower demand within the scale-up window",
    "down_window: held up by a higher demand within the scale-down window",
    "up_step: held down by the scale-up step limit",
    "down_step: held up by the scale-down step limit",
    "scheduled: held up by the schedule",
    "fallback: at the fallback because data is missing or stale",
  ]
}
