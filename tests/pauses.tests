// Gaps between calls that are longer than the scale-down window.
import autoscale { Amount, Decision, Policy, Settings }
import ./helpers { Caller, Signal, answer, by_requests, measured, older_state }

// Makes a call, with and without a restart before it.
fn call(edit caller: Caller, after: Duration, requests: Amount) -> Decision<Signal> {
  if each(false, true) { caller.restart() }
  caller.ask(after, [measured(:requests, requests, after)])
}

// A caller whose first call needed all of its 50 units.
fn busy(settings: Settings<Signal> = by_requests()) -> Caller {
  var caller = Caller.new(settings, 50)
  expect caller.sees(0s, 5000) == (50, :on_target)
  caller
}

test "after a pause, the last demand holds for a whole window, as does a call without data" {
  var caller = Caller.new(by_requests(), 50)
  measures = each(true, false)
  expect caller.ask(0s, if measures { [measured(:requests, 5000)] } else { [] }).capacity == 50
  for after in [900s, 960s, 1200s] {
    decision = call(edit caller, after, 100)
    expect answer(decision) == (50, :down_window) and decision.demand?.capacity == 1
  }

  expect answer(call(edit caller, each(1200s + 1us, 1260s), 100)) == (1, :scale_down)
}

test "a program that seldom calls scales down one call later, and up at once" {
  var caller = busy()
  expect answer(call(edit caller, 900s, 500)) == (50, :down_window)
  expect call(edit caller, 1800s, 500).capacity == 5
  expect call(edit caller, 2700s, 8000).capacity == 80
}

test "a gap of exactly one window is no pause" {
  (gap, wanted) = each((300s, 1), (300s + 1us, 50))
  var caller = busy()
  expect answer(call(edit caller, gap, 100)) == (50, :down_window)
  expect call(edit caller, 360s, 100).capacity == wanted
}

test "a pause brings back no earlier demand" {
  var caller = busy()
  expect answer(call(edit caller, 60s, 2000)) == (50, :down_window)
  expect answer(call(edit caller, 900s, 100)) == (20, :down_window)
}

test "the later call's window says what a pause is, and one of 0 holds nothing back" {
  (before, after, wanted) = each((0s, 5m, 50), (1h, 5m, 50), (5m, 15m, 1), (5m, 0s, 1))
  var caller = busy(Settings { ..by_requests(), down_window: before })
  caller.policy = Policy.new(Settings { ..by_requests(), down_window: after })
  expect call(edit caller, 900s, 100).capacity == if after == 0s { 1 } else { 50 }
  expect call(edit caller, 960s, 100).capacity == wanted
}

test "a pause still uses up the scale-up window" {
  var caller = busy(Settings { ..by_requests(), up_window: 2m })
  expect answer(call(edit caller, 900s, 8000)) == (80, :scale_up)
}

test "a state that was saved without a recommendation holds after a pause too" {
  var caller = Caller { ..Caller.new(by_requests(), 50), state: older_state() }
  expect answer(call(edit caller, 15m, 100)) == (50, :down_window)
}
