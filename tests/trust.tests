// What the package can't check, with the answers that README.md warns of and the ways round them.
import ./helpers { Caller, answer, by_cpu, noon }

fn steady_at_80() -> Caller {
  var caller = Caller.new(by_cpu(), 80)
  expect answer(caller.sees(noon, 60)) == (80, :on_target)
  caller
}

test "a current of 0 or less is believed, whatever the scale-down window or missing data" {
  var caller = steady_at_80()
  caller.capacity = each(0, -1)
  decision = if each(false, true) { caller.sees(noon + 1m, 60) } else { caller.ask(noon + 1m, []) }
  expect answer(decision) == (1, :minimum)
}

test "a fleet isn't cut by calls that are skipped while its size is unknown" {
  var caller = steady_at_80()
  expect answer(caller.sees(noon + each(2m, 1h), 6)) == (80, :down_window)
}
