// Each default that README.md promises, seen through what a policy decides.
import autoscale { Metric, Settings }
import ./helpers { Caller, Signal, answer, decide, measured, noon, under }

fn defaults() -> Settings<Signal> {
  Settings { min: 2, max: 1000, metrics: [Metric { key: :requests, target: :per_unit(10) }] }
}

test "the tolerance is 10 percent" {
  expect under(defaults(), 50, each(450, 550)) == (50, :on_target)
  expect under(defaults(), 50, 550.000001) == (56, :scale_up)
  expect decide(defaults(), 50, [measured(:requests, 449.999999)]).demand?.capacity == 45
}

test "the scale-down window is five minutes, and then a fall has no step limit" {
  var caller = Caller.new(defaults(), 1000)
  expect answer(caller.sees(noon, 10_000)) == (1000, :on_target)
  expect answer(caller.sees(noon + 5m, 20)) == (1000, :down_window)
  expect answer(caller.sees(noon + 5m + 1us, 20)) == (2, :scale_down)
}

test "a rise has no window and no step limit, and nothing takes time to start" {
  var caller = Caller.new(defaults(), 2)
  expect answer(caller.sees(noon, 20)) == (2, :on_target)
  expect answer(caller.sees(noon, 10_000)) == (1000, :scale_up)
  expect caller.ask(noon, []).starting == 0
}

test "a metric is required, and its measurement is usable from 5s ahead to 2m old" {
  expect answer(decide(defaults(), 10, [measured(:requests, 300, noon + each(5s, -2m))]))
    == (30, :scale_up)
  expect decide(defaults(), 10, [
    measured(:requests, 300, noon + each(5s + 1us, -2m - 1us)),
  ]).missing == [:requests]
}
