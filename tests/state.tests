import autoscale { Amount, Settings, State }
import json
import ./helpers { Caller, Signal, by_cpu, noon, plain }

fn with_history() -> Settings<Signal> {
  Settings {
    ..plain(),
    metrics: by_cpu().metrics,
    startup_delay: 3m,
    up_window: 1m,
    down_window: 5m,
  }
}

test "a state that's saved between calls gives the same answers" (calls: List<(u32, u8)>) {
  var kept = Caller.new(with_history(), 10), saved = Caller.new(with_history(), 10), now = noon
  for (wait, percent) in calls {
    now += wait * 1us
    saved.state = json.decode<State>(json.encode(saved.state))
    expect json.encode(saved.state) == json.encode(kept.state)

    expect saved.sees(now, Amount(percent)).capacity == kept.sees(now, Amount(percent)).capacity
  }
}

test "a saved state keeps its format" {
  text = `{"peaks":{"samples":[{"at":"2027-01-15T12:00:00.000001Z","demand":15}]},`
    + `"troughs":{"samples":[{"at":"2027-01-15T12:00:00.000001Z","demand":15}]},`
    + `"fleet":{"spans":[{"until":"2027-01-15T12:00:00.000001Z","capacity":10}],"resizes":[]},`
    + `"recommended":15}`

  var caller = Caller.new(with_history(), 10)
  _ = caller.sees(noon + 1us, 90, dated: noon)
  expect json.encode(caller.state) == text
}

test "a saved state says when the clock was set back" {
  var caller = Caller.new(with_history(), 10)
  _ = caller.ask(noon + 1h, [])
  _ = caller.ask(noon, [])
  text = json.encode(caller.state)
  expect text.ends_with(
    `"capacity":10}],"resizes":[],"set_back_to":"2027-01-15T12:00:00.000Z"},"recommended":10}`
  )
  expect json.encode(json.decode<State>(text)) == text
}

test "a saved state says when an unexpected change may have come, for as long as that matters" {
  var caller = Caller.new(with_history(), 10)
  _ = caller.ask(noon, [])
  caller.capacity = 20
  _ = caller.ask(noon + 1m, [])
  expect json.encode(caller.state).contains(
    `"resizes":[{"earliest":"2027-01-15T12:00:00.000001Z","latest":"2027-01-15T12:00:59.999999Z",`
      + `"seen":"2027-01-15T12:01:00.000Z","smaller":10,"larger":20}]`
  )

  _ = caller.ask(noon + 7m, [])
  expect json.encode(caller.state).contains(`"resizes":[]`)
}

test "a damaged state is refused" {
  text = `{"peaks":{"samples":[{"at":"2027-01-15T12:00:00Z","demand":-1}]},"troughs":{},"fleet":{}}`
  expect json.decode<State>(text) fails json.Error { path: "peaks.samples[0].demand", .. }
}

test "a state whose fleet sizes are out of order is refused" {
  text = `{"peaks":{},"troughs":{},"fleet":{"spans":[`
    + `{"until":"2027-01-15T12:00:01Z","capacity":5},{"until":"2027-01-15T12:00:00Z","capacity":9}]}}`
  expect json.decode<State>(text) fails json.Error { path: "fleet", .. }
}

test "the state doesn't grow with time" {
  var caller = Caller.new(with_history(), 10)
  for minute in 0..2000 {
    _ = caller.sees(noon + minute * 1m, Amount(minute * 7 % 110))
    expect json.encode(caller.state).size < 1000
  }
}

// The number of demands and fleet sizes that a state holds.
fn entries(state: State) -> Int {
  saved = json.encode(state)
  saved.count(`"at"`) + saved.count(`"until"`)
}

test "a steady load adds nothing to the state, however often it's seen" {
  (measures, wait) = each((true, 1s), (true, 0s), (true, -1s), (false, 1s))
  var caller = Caller.new(with_history(), 10)
  for call in 0..100 {
    now = noon + wait * call
    _ = if measures { caller.sees(now, 60) } else { caller.ask(now, []) }

    // It holds a peak and the fleet's size, and a dip if there was data.
    expect entries(caller.state) == if measures { 3 } else { 2 }
  }
}

test "once a burst is over, the state is as small as it was before" {
  var caller = Caller.new(with_history(), 10)
  for second in 0..1000 {
    percent = if second < 200 { 300 - second } else { 60 }
    _ = caller.sees(noon + second * 1s, Amount(percent))
  }

  expect entries(caller.state) == 3
}
