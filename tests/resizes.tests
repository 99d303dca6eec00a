// Changes to the fleet that the package didn't recommend.
import autoscale { Amount, Decision, Settings }
import ./helpers { Caller, Signal, answer, by_cpu, measured, older_state }

fn no_window() -> Settings<Signal> { Settings { ..by_cpu(), down_window: 0s } }

// Makes a call, with and without a restart before it.
fn call(
  edit caller: Caller,
  after: Duration,
  current: Int,
  percent: Amount,
  dated: Duration? = none,
) -> Decision<Signal> {
  if each(false, true) { caller.restart() }
  caller.capacity = current
  caller.ask(after, [measured(:cpu, percent, dated else after)])
}

// A caller whose first call found it on target.
fn steady(current: Int, settings: Settings<Signal> = no_window()) -> Caller {
  var caller = Caller.new(settings, current)
  expect answer(caller.ask(0s, [measured(:cpu, 60)])) == (current, :on_target)
  caller
}

test "an average that may be from before a loss doesn't cut what's left" {
  var caller = steady(20)
  expect answer(call(edit caller, 60s, 10, 45, dated: 30s)) == (10, :on_target)
  expect call(edit caller, 120s, 10, 90).capacity == 15
}

test "one that may be from before a rise by hand orders no more, even if it's passed again" {
  var caller = steady(10)
  expect answer(call(edit caller, 60s, 20, 90, dated: 30s)) == (20, :on_target)
  expect answer(call(edit caller, 120s, 20, 90, dated: 30s)) == (20, :on_target)
  expect call(edit caller, 180s, 20, 45).capacity == 15
}

test "a change that's right for both sizes is made" {
  (percent, wanted) = each((Amount(90), 15), (Amount(15), 5))
  var caller = steady(20)
  expect call(edit caller, 60s, 10, percent, dated: 30s).capacity == wanted
}

test "an average that's dated at either call is of the size that the call saw" {
  (dated, wanted) = each((0s, 15), (1us, 20), (60s - 1us, 20), (60s, 30))
  var caller = steady(10, Settings { ..no_window(), max_clock_skew: 0s })
  expect call(edit caller, 60s, 20, 90, dated: dated).capacity == wanted
}

test "one from within the clock skew after the later call may be of either size" {
  (dated, wanted) = each((60s, 20), (65s - 1us, 20), (65s, 30))
  var caller = steady(10)
  expect call(edit caller, 60s, 20, 90, dated: dated).capacity == wanted
}

test "so may one from a moment that both calls share" {
  var caller = steady(10, Settings { ..no_window(), max_clock_skew: 0s })
  expect call(edit caller, 0s, 20, each(60, 90)).capacity == 20
}

test "the old size counts however long ago the call before was" {
  var caller = steady(20)
  expect call(edit caller, 9000h, 10, 45, dated: 9000h - 30s).capacity == 10
}

test "it still counts if the clock is set back to between the two calls" {
  var caller = steady(20, Settings { ..no_window(), max_clock_skew: 0s })
  expect call(edit caller, 60s, 10, 45, dated: 30s).capacity == 10
  expect call(edit caller, each(30s, 40s), 10, 45, dated: 30s).capacity == 10
}

fn order(decision: Decision<Signal>) -> (Int, Int) { (decision.capacity, decision.starting) }

test "units that are added by hand start from the call that first saw them" {
  var caller = steady(10, Settings { ..no_window(), startup_delay: 3m })
  expect order(call(edit caller, 60s, 20, 90, dated: 30s)) == (20, 10)
  expect order(call(edit caller, each(200s, 240s - 1us), 20, 90)) == (20, 10)
  expect order(call(edit caller, 240s, 20, 60)) == (20, 0)
}

test "a recommended change is dated to the call that recommended it" {
  var caller = Caller.new(no_window(), 10)
  expect call(edit caller, 0s, 10, 90).capacity == 15
  expect call(edit caller, 60s, 15, 80, dated: 30s).capacity == 20
}

test "a recommendation that's only partly followed is an unexpected change" {
  var caller = Caller.new(no_window(), 10)
  expect call(edit caller, 0s, 10, 90).capacity == 15
  expect call(edit caller, 60s, 12, 90, dated: 30s).capacity == 15
}

test "a state that was saved without a recommendation expects no change" {
  (current, wanted) = each((50, 38), (25, 25))
  var caller = Caller { ..Caller.new(no_window(), 50), state: older_state() }
  expect call(edit caller, 60s, current, 45, dated: 30s).capacity == wanted
}
