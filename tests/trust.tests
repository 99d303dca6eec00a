// What the package can't check, with the answers that README.md warns of and the ways round them.
import autoscale { Amount, Decision, Entry, Reason, Settings }
import ./helpers { Caller, Signal, answer, by_cpu, by_requests, decide, measured, noon, once, utc }

fn steady_at_80() -> Caller {
  var caller = Caller.new(by_cpu(), 80)
  expect answer(caller.sees(noon, 60)) == (80, :on_target)
  caller
}

test "a current of 0 or less is believed, whatever the scale-down window or missing data" {
  var caller = steady_at_80()
  caller.capacity = each(0, -1)
  decision = if each(false, true) { caller.sees(noon + 1m, 60) } else { caller.ask(noon + 1m, []) }
  expect answer(decision) == (1, :minimum)
}

test "a fleet isn't cut by calls that are skipped while its size is unknown" {
  var caller = steady_at_80()
  expect answer(caller.sees(noon + each(2m, 1h), 6)) == (80, :down_window)
}

test "a mean over a period that spans a resize orders again" {
  var caller = Caller.new(by_cpu(), 10)
  expect caller.sees(utc("10:00"), 90).capacity == 15

  // The load is the same. This is the mean of four minutes at 90% and one at 60%.
  expect answer(caller.sees(utc("10:01"), 84)) == (21, :scale_up)
}

test "readings of single servers under one key aren't averaged, and only the newest counts" {
  (oldest, newest, expected) = each((95, 6, (1, Reason.scale_down)), (6, 95, (16, Reason.scale_up)))
  readings = [
    measured(:cpu, Amount(oldest), noon - 2ms),
    measured(:cpu, 95, noon - 1ms),
    measured(:cpu, Amount(newest), noon),
  ]

  expect answer(decide(Settings { ..by_cpu(), down_window: 0s }, 10, readings)) == expected
}

test "servers that are replaced between two calls don't count as starting" {
  var caller = Caller.new(Settings { ..by_cpu(), startup_delay: 3m }, 10)
  expect answer(caller.sees(utc("10:00"), 55)) == (10, :on_target)

  // Four are replaced, and the other six carry the same load.
  decision = caller.sees(utc("10:01"), 92)
  expect answer(decision) == (16, :scale_up) and decision.starting == 0
}

// The decision after 10 units that were on target are raised to 50.
fn after_raise_by_hand(schedule: List<Entry>) -> Decision<Signal> {
  var caller = Caller.new(Settings { ..by_requests(), startup_delay: 3m, schedule }, 10)
  expect caller.sees(utc("10:00"), 1000).capacity == 10
  caller.capacity = 50
  caller.sees(utc("10:01"), 1000)
}

test "a raise by hand is undone at the next call, while its units are still starting" {
  decision = after_raise_by_hand([])
  expect answer(decision) == (10, :scale_down) and decision.starting == 40
}

test "a once entry keeps a raise by hand" {
  expect answer(after_raise_by_hand([once("sale", 50, "10:04", "11:00")])) == (50, :scheduled)
}
