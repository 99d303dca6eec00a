// A caller's clock that's set back, or jumps forward. zones.tests has the changes of local time.
import autoscale { Amount, Settings }
import ./helpers { Caller, answer, by_cpu, noon, order, plain, slow_to_start }

test "a clock that's set back neither ends a window nor freezes it" {
  var caller = Caller.new(Settings { ..plain(), down_window: 5m }, 10)
  expect answer(caller.sees(noon + 9000h, 300)) == (30, :scale_up)
  expect answer(caller.sees(noon, 50)) == (30, :down_window)
  expect answer(caller.sees(noon + 5m, 50)) == (30, :down_window)
  expect answer(caller.sees(noon + 6m, 50)) == (5, :scale_down)
}

test "a clock that's set back neither ends a start-up nor freezes it" {
  var caller = Caller.new(slow_to_start(), 10)
  expect order(caller.sees(noon + 9000h, 90)) == (15, 0)
  expect order(caller.sees(noon, 90)) == (15, 5)
  expect order(caller.sees(noon + 3m - 1us, 90)) == (15, 5)
  expect order(caller.sees(noon + 3m, 90)) == (23, 0)
}

test "after the clock is set back, an average isn't taken to be of a size that the fleet has left" {
  (percent, wanted) = each((Amount(90), 15), (Amount(30), 5))
  var caller = Caller.new(Settings { ..slow_to_start(), startup_delay: 0s }, 10)
  expect order(caller.sees(noon + 1h, percent)) == (wanted, 0)
  expect order(caller.sees(noon + 1h + 1m, 60)) == (wanted, 0)

  // The fleet is on target. The same measurement is passed until it's stale.
  taken = each(0s, -30s)
  for after in [0s, 1s, 1m] {
    expect caller.sees(noon + after, 60, dated: noon + taken).capacity == wanted
  }

  expect order(caller.sees(noon + 2m, 120)) == (wanted * 2, 0)
}

test "after the clock is set back, an average from before a change isn't read as of the new size" {
  (percent, wanted) = each((Amount(90), 15), (Amount(30), 5))
  var caller = Caller.new(Settings { ..slow_to_start(), startup_delay: 0s }, 10)
  for after in [1m, 70s, 30s, 40s] {
    expect caller.sees(noon + after, percent, dated: noon).capacity == wanted
  }
}

test "the size before a resize still counts if the clock is set back to between the two calls" {
  var caller = Caller.restarting(Settings { ..by_cpu(), down_window: 0s, max_clock_skew: 0s }, 20)
  expect answer(caller.sees(noon, 60)) == (20, :on_target)
  caller.capacity = 10
  expect caller.sees(noon + 60s, 45, dated: noon + 30s).capacity == 10
  expect caller.sees(noon + each(30s, 40s), 45, dated: noon + 30s).capacity == 10
}

test "a clock that's set back is only noticed if a call is dated before the last one" {
  (next_call, wanted) = each((30s, 20), (0s, 20), (-1s, 10))
  var caller = Caller.new(Settings { ..by_cpu(), down_window: 0s }, 20)
  expect answer(caller.sees(noon, 30)) == (10, :scale_down)

  // This is of the 10 servers, but the clock has gone back, so it's dated before the cut.
  expect caller.sees(noon + next_call, 60, dated: noon - 10s).capacity == wanted
}

test "if the clock goes back a little, an average dated after the last call doesn't undo a cut" {
  var caller = Caller.new(Settings { ..by_cpu(), down_window: 0s }, 20)
  expect answer(caller.sees(noon, 30)) == (10, :scale_down)
  expect caller.sees(noon + 30s, 60, dated: noon + each(1us, 30s)).capacity == 10
}

test "a clock's jump forward counts as time in which units have started" {
  (jump, wanted) = each((0m, 15), (5m, 23))
  var caller = Caller.new(Settings { ..by_cpu(), startup_delay: 3m }, 10)
  expect answer(caller.sees(noon, 90)) == (15, :scale_up)
  expect caller.sees(noon + 1m + jump, 90).capacity == wanted
}
