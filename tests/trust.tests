// What the package can't check, with the answers that README.md warns of and the ways round them.
import autoscale { Settings }
import ./helpers { Caller, answer, by_cpu, noon }

fn steady_at_80() -> Caller {
  var caller = Caller.new(by_cpu(), 80)
  expect answer(caller.sees(noon, 60)) == (80, :on_target)
  caller
}

test "a current of 0 or less is believed, whatever the scale-down window or missing data" {
  var caller = steady_at_80()
  caller.capacity = each(0, -1)
  decision = if each(false, true) { caller.sees(noon + 1m, 60) } else { caller.ask(noon + 1m, []) }
  expect answer(decision) == (1, :minimum)
}

test "a fleet isn't cut by calls that are skipped while its size is unknown" {
  var caller = steady_at_80()
  expect answer(caller.sees(noon + each(2m, 1h), 6)) == (80, :down_window)
}

test "a clock that's set back is only noticed if a call is dated before the last one" {
  (next_call, wanted) = each((30s, 20), (0s, 20), (-1s, 10))
  var caller = Caller.new(Settings { ..by_cpu(), down_window: 0s }, 20)
  expect answer(caller.sees(noon, 30)) == (10, :scale_down)

  // This is of the 10 servers, but the clock has gone back, so it's dated before the cut.
  expect caller.sees(noon + next_call, 60, dated: noon - 10s).capacity == wanted
}

test "if the clock goes back a little, an average dated after the last call doesn't undo a cut" {
  var caller = Caller.new(Settings { ..by_cpu(), down_window: 0s }, 20)
  expect answer(caller.sees(noon, 30)) == (10, :scale_down)
  expect caller.sees(noon + 30s, 60, dated: noon + each(1us, 30s)).capacity == 10
}

test "a clock's jump forward counts as time in which units have started" {
  (jump, wanted) = each((0m, 15), (5m, 23))
  var caller = Caller.new(Settings { ..by_cpu(), startup_delay: 3m }, 10)
  expect answer(caller.sees(noon, 90)) == (15, :scale_up)
  expect caller.sees(noon + 1m + jump, 90).capacity == wanted
}
