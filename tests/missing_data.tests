import autoscale { Metric, Settings }
import ./helpers { Signal, answer, by_requests, decide, measured, noon, plain, with_queue }

test "capacity doesn't fall while a required metric is missing" {
  decision = decide(with_queue(), 10, [measured(:requests, each(0, 30, 100))])
  expect answer(decision) == (10, :missing_data)
  expect decision.missing == [:queue]
}

test "capacity still rises while a required metric is missing" {
  decision = decide(with_queue(), 10, [measured(:requests, 300)])
  expect answer(decision) == (30, :scale_up)
  expect decision.missing == [:queue]
}

test "a measurement is stale once it's older than max_age" {
  expect answer(decide(plain(), 10, [measured(:requests, 30, noon - 2m)])) == (3, :scale_down)
  stale = measured(:requests, each(30, 300), noon - 2m - 1us)
  expect answer(decide(plain(), 10, [stale])) == (10, :missing_data)
}

test "a measurement may be ahead of the clock by the allowed skew" {
  expect answer(decide(plain(), 10, [measured(:requests, 30, noon + 5s)])) == (3, :scale_down)
  expect answer(decide(plain(), 10, [measured(:requests, 30, noon + 5s + 1us)]))
    == (10, :missing_data)
}

test "a measurement from the far future doesn't hide a real one" {
  expect decide(plain(), 10, [
    measured(:requests, 0, noon + 9000h),
    measured(:requests, 300),
  ]).capacity == 30
}

test "a negative value isn't taken for an idle fleet" {
  expect answer(decide(plain(), 10, [measured(:requests, -1)])) == (10, :missing_data)
}

test "an optional metric counts when it's there, and isn't waited for" {
  queue = Metric<Signal> { key: :queue, target: :per_unit(5), is_required: false }
  settings = Settings { ..plain(), metrics: plain().metrics + [queue] }
  expect decide(settings, 10, [measured(:requests, 30), measured(:queue, 40)]).capacity == 8

  decision = decide(settings, 10, [measured(:requests, 30)])
  expect answer(decision) == (3, :scale_down) and decision.missing.is_empty()
}

test "with no data at all nothing changes, even if every metric is optional" {
  settings = Settings {
    ..plain(),
    metrics: [Metric { key: :queue, target: :per_unit(5), is_required: false }],
  }

  decision = decide(settings, 10, [])
  expect answer(decision) == (10, :missing_data) and decision.demand is none
}

test "the bounds apply even while data is missing" {
  expect answer(decide(plain(), 500, [])) == (100, :maximum)
  expect answer(decide(plain(), 0, [])) == (2, :minimum)
}

test "a negative value doesn't hide an older measurement, until that's stale" {
  settings = Settings { ..by_requests(), down_window: 0s }
  unknown = measured(:requests, -1)
  decision = decide(settings, 50, [measured(:requests, 500, noon - 1m), unknown])
  expect answer(decision) == (5, :scale_down) and decision.missing.is_empty()
  expect answer(decide(settings, 50, [measured(:requests, 500, noon - 3m), unknown]))
    == (50, :missing_data)
}
