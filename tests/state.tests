import autoscale { Amount, Metric, Settings, State }
import json
import ./helpers { Caller, Signal, measured, plain }

fn with_history() -> Settings<Signal> {
  Settings {
    ..plain(),
    metrics: [Metric { key: :cpu, target: :average(60) }],
    startup_delay: 3m,
    up_window: 1m,
    down_window: 5m,
  }
}

test "a state that's saved between calls gives the same answers" (calls: List<(u32, u8)>) {
  var kept = Caller.new(with_history(), 10), saved = Caller.new(with_history(), 10), after = 0s
  for (wait, percent) in calls {
    after += wait * 1us
    saved.state = json.decode<State>(json.encode(saved.state))
    expect json.encode(saved.state) == json.encode(kept.state)

    measurements = [measured(:cpu, Amount(percent), after)]
    expect saved.ask(after, measurements).capacity == kept.ask(after, measurements).capacity
  }
}

test "a saved state keeps its format" {
  text = `{"peaks":{"samples":[{"at":"2027-01-15T12:00:00.000001Z","demand":15}]},`
    + `"troughs":{"samples":[{"at":"2027-01-15T12:00:00.000001Z","demand":15}]},`
    + `"fleet":{"spans":[{"until":"2027-01-15T12:00:00.000001Z","capacity":10}]}}`

  var caller = Caller.new(with_history(), 10)
  _ = caller.ask(1us, [measured(:cpu, 90)])
  expect json.encode(caller.state) == text
}

test "a damaged state is refused" {
  text = `{"peaks":{"samples":[{"at":"2027-01-15T12:00:00Z","demand":-1}]},"troughs":{},"fleet":{}}`
  expect json.decode<State>(text) fails json.Error { path: "peaks.samples[0].demand", .. }
}

test "the state doesn't grow with time" {
  var caller = Caller.new(with_history(), 10)
  for minute in 0..2000 {
    _ = caller.ask(minute * 1m, [measured(:cpu, Amount(minute * 7 % 110), minute * 1m)])
    expect json.encode(caller.state).size < 1000
  }
}
