// What the package can't check, with the answers that README.md warns of and the ways round them.
import autoscale { Metric, Settings }
import ./helpers { Caller, Signal, answer, measured, noon }

fn by_cpu() -> Settings<Signal> {
  Settings { min: 1, max: 100, metrics: [Metric { key: :cpu, target: :average(60) }] }
}

fn steady_at_80() -> Caller {
  var caller = Caller.new(by_cpu(), 80)
  expect caller.sees_cpu(0m, 60) == (80, :on_target)
  caller
}

test "a current of 0 or less is believed, whatever the scale-down window or missing data" {
  var caller = steady_at_80()
  caller.capacity = each(0, -1)
  decision = caller.at(noon + 1m, if each(false, true) { 60 } else { none })
  expect answer(decision) == (1, :minimum)
}

test "a fleet isn't cut by calls that are skipped while its size is unknown" {
  var caller = steady_at_80()
  expect caller.sees_cpu(each(2m, 1h), 6) == (80, :down_window)
}
