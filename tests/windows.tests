import autoscale { Policy, Settings }
import ./helpers { Caller, answer, by_requests, noon, plain, utc }

fn slow_to_fall(capacity: Int) -> Caller {
  Caller.new(Settings { ..plain(), down_window: 5m }, capacity)
}

fn slow_to_rise(capacity: Int) -> Caller {
  Caller.new(Settings { ..plain(), up_window: 2m }, capacity)
}

test "capacity falls only as each peak leaves the window" {
  var caller = slow_to_fall(10)
  expect answer(caller.sees(noon, 300)) == (30, :scale_up)
  expect answer(caller.sees(noon + 1m, 200)) == (30, :down_window)
  expect answer(caller.sees(noon + 5m, 50)) == (30, :down_window)
  expect answer(caller.sees(noon + 5m + 1us, 50)) == (20, :down_window)
  expect answer(caller.sees(noon + 7m, 50)) == (5, :scale_down)
}

test "a peak that was never reached stops a fall, but doesn't cause a rise" {
  var caller = Caller.new(Settings { ..plain(), down_window: 5m, up_step: :units(2) }, 10)
  expect answer(caller.sees(noon, 900)) == (12, :up_step)
  expect answer(caller.sees(noon + 1m, 50)) == (12, :down_window)
}

test "a rise has to last for the scale-up window" {
  var caller = slow_to_rise(10)
  expect answer(caller.sees(noon, 100)) == (10, :on_target)
  expect answer(caller.sees(noon + 1m, 200)) == (10, :up_window)
  expect answer(caller.sees(noon + 2m, 500)) == (10, :up_window)
  expect answer(caller.sees(noon + 3m, 500)) == (20, :up_window)
  expect answer(caller.sees(noon + 4m, 500)) == (50, :scale_up)
}

test "a dip stops a rise, but doesn't cause a fall" {
  var caller = Caller.new(Settings { ..plain(), up_window: 2m, down_window: 5m }, 10)
  expect answer(caller.sees(noon, 30)) == (10, :down_window)
  expect answer(caller.sees(noon + 1m, 500)) == (10, :up_window)
}

test "a new state waits a whole window before it scales down" {
  var caller = slow_to_fall(10)
  expect answer(caller.sees(noon, 30)) == (10, :down_window)
  expect answer(caller.sees(noon + 5m, 30)) == (10, :down_window)
  expect answer(caller.sees(noon + 6m, 30)) == (3, :scale_down)
}

test "after an outage, one low measurement doesn't scale down" {
  var caller = slow_to_fall(10)
  for minute in 0..=60 {
    expect answer(caller.ask(noon + minute * 1m, [])) == (10, :missing_data)
  }

  expect answer(caller.sees(noon + 61m, 0)) == (10, :down_window)
  expect answer(caller.sees(noon + 66m, 30)) == (3, :scale_down)
}

test "lost measurements don't delay a rise" {
  var caller = slow_to_rise(10)
  _ = caller.sees(noon, 100)
  _ = caller.sees(noon + 1m, 500)
  _ = caller.ask(noon + 2m, [])
  expect answer(caller.sees(noon + 3m, 500)) == (50, :scale_up)
}

test "windows of zero hold nothing back, even within one moment" {
  var caller = Caller.new(plain(), 10)
  expect answer(caller.sees(noon, 30)) == (3, :scale_down)
  expect answer(caller.sees(noon, 300)) == (30, :scale_up)
  expect answer(caller.sees(noon, 30)) == (3, :scale_down)
}

test "a lower maximum overrides a remembered peak" {
  var caller = slow_to_fall(10)
  _ = caller.sees(noon, 900)
  caller.policy = Policy.new(Settings { ..caller.policy.settings, max: 20 })
  expect answer(caller.sees(noon + 1m, 50)) == (20, :maximum)
}

test "nothing falls while every scale-down window has a call without data" {
  var caller = Caller.new(by_requests(), 80)
  for minute in 0..=20 {
    now = utc("10:00") + minute * 1m
    if minute is 0 | 5 | 10 | 15 {
      expect answer(caller.ask(now, [])) == (80, :missing_data)
    } else {
      expect answer(caller.sees(now, 100)) == (80, :down_window)
    }
  }

  expect answer(caller.sees(utc("10:21"), 100)) == (1, :scale_down)
}
