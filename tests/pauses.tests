// Gaps between calls that are longer than the scale-down window.
import autoscale { Policy, Settings }
import ./helpers { Caller, Signal, answer, by_requests, measured, noon, older_state }

// A caller whose first call needed all of its 50 units.
fn busy(settings: Settings<Signal> = by_requests()) -> Caller {
  var caller = Caller.restarting(settings, 50)
  expect answer(caller.sees(noon, 5000)) == (50, :on_target)
  caller
}

test "after a pause, the last demand holds for a whole window, as does a call without data" {
  var caller = Caller.restarting(by_requests(), 50)
  measures = each(true, false)
  expect caller.ask(noon, if measures { [measured(:requests, 5000)] } else { [] }).capacity == 50
  for after in [900s, 960s, 1200s] {
    decision = caller.sees(noon + after, 100)
    expect answer(decision) == (50, :down_window) and decision.demand?.capacity == 1
  }

  expect answer(caller.sees(noon + each(1200s + 1us, 1260s), 100)) == (1, :scale_down)
}

test "a program that seldom calls scales down one call later, and up at once" {
  var caller = busy()
  expect answer(caller.sees(noon + 900s, 500)) == (50, :down_window)
  expect caller.sees(noon + 1800s, 500).capacity == 5
  expect caller.sees(noon + 2700s, 8000).capacity == 80
}

test "a gap of exactly one window is no pause" {
  (gap, wanted) = each((300s, 1), (300s + 1us, 50))
  var caller = busy()
  expect answer(caller.sees(noon + gap, 100)) == (50, :down_window)
  expect caller.sees(noon + 360s, 100).capacity == wanted
}

test "a pause brings back no earlier demand" {
  var caller = busy()
  expect answer(caller.sees(noon + 60s, 2000)) == (50, :down_window)
  expect answer(caller.sees(noon + 900s, 100)) == (20, :down_window)
}

test "the later call's window says what a pause is, and one of 0 holds nothing back" {
  (before, after, wanted) = each((0s, 5m, 50), (1h, 5m, 50), (5m, 15m, 1), (5m, 0s, 1))
  var caller = busy(Settings { ..by_requests(), down_window: before })
  caller.policy = Policy.new(Settings { ..by_requests(), down_window: after })
  expect caller.sees(noon + 900s, 100).capacity == if after == 0s { 1 } else { 50 }
  expect caller.sees(noon + 960s, 100).capacity == wanted
}

test "a pause still uses up the scale-up window" {
  var caller = busy(Settings { ..by_requests(), up_window: 2m })
  expect answer(caller.sees(noon + 900s, 8000)) == (80, :scale_up)
}

test "a state that was saved without a recommendation holds after a pause too" {
  var caller = Caller { ..Caller.restarting(by_requests(), 50), state: older_state() }
  expect answer(caller.sees(noon + 15m, 100)) == (50, :down_window)
}
