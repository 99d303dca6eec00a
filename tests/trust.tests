// What the package can't check, with the answers that README.md warns of and the ways round them.
import autoscale { Settings }
import ./helpers { Caller, answer, by_cpu, measured, noon }

fn steady_at_80() -> Caller {
  var caller = Caller.new(by_cpu(), 80)
  expect caller.sees_cpu(0m, 60) == (80, :on_target)
  caller
}

test "a current of 0 or less is believed, whatever the scale-down window or missing data" {
  var caller = steady_at_80()
  caller.capacity = each(0, -1)
  decision = caller.at(noon + 1m, if each(false, true) { 60 } else { none })
  expect answer(decision) == (1, :minimum)
}

test "a fleet isn't cut by calls that are skipped while its size is unknown" {
  var caller = steady_at_80()
  expect caller.sees_cpu(each(2m, 1h), 6) == (80, :down_window)
}

test "a clock that's set back is only noticed if a call is dated before the last one" {
  (next_call, wanted) = each((30s, 20), (0s, 20), (-1s, 10))
  var caller = Caller.new(Settings { ..by_cpu(), down_window: 0s }, 20)
  expect caller.sees_cpu(0s, 30) == (10, :scale_down)

  // This is of the 10 servers, but the clock has gone back, so it's dated before the cut.
  expect caller.ask(next_call, [measured(:cpu, 60, -10s)]).capacity == wanted
}

test "an average that's dated after the last call doesn't undo the cut" {
  var caller = Caller.new(Settings { ..by_cpu(), down_window: 0s }, 20)
  expect caller.sees_cpu(0s, 30) == (10, :scale_down)
  expect caller.ask(30s, [measured(:cpu, 60, each(1us, 30s))]).capacity == 10
}

test "a jump forward counts as time in which units have started" {
  (jump, wanted) = each((0m, 15), (5m, 23))
  var caller = Caller.new(Settings { ..by_cpu(), startup_delay: 3m }, 10)
  expect caller.sees_cpu(0m, 90) == (15, :scale_up)
  expect caller.sees_cpu(1m + jump, 90).0 == wanted
}
