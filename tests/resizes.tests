// Changes to the fleet that the package didn't recommend.
import autoscale { Amount, Settings }
import ./helpers { Caller, Signal, answer, by_cpu, noon, older_state, order }

fn no_window() -> Settings<Signal> { Settings { ..by_cpu(), down_window: 0s } }

// A caller whose first call found it on target.
fn steady(current: Int, settings: Settings<Signal> = no_window()) -> Caller {
  var caller = Caller.restarting(settings, current)
  expect answer(caller.sees(noon, 60)) == (current, :on_target)
  caller
}

test "an average that may be from before a loss doesn't cut what's left" {
  var caller = steady(20)
  caller.capacity = 10
  expect answer(caller.sees(noon + 60s, 45, dated: noon + 30s)) == (10, :on_target)
  expect caller.sees(noon + 120s, 90).capacity == 15
}

test "an average that may be from before a raise by hand orders no more, even if repeated" {
  var caller = steady(10)
  caller.capacity = 20
  expect answer(caller.sees(noon + 60s, 90, dated: noon + 30s)) == (20, :on_target)
  expect answer(caller.sees(noon + 120s, 90, dated: noon + 30s)) == (20, :on_target)
  expect caller.sees(noon + 180s, 45).capacity == 15
}

test "after a resize, a change that's right for both sizes is made" {
  (percent, wanted) = each((Amount(90), 15), (Amount(15), 5))
  var caller = steady(20)
  caller.capacity = 10
  expect caller.sees(noon + 60s, percent, dated: noon + 30s).capacity == wanted
}

test "an average that's dated at the call before or after a resize is of the size that it saw" {
  (dated, wanted) = each((0s, 15), (1us, 20), (60s - 1us, 20), (60s, 30))
  var caller = steady(10, Settings { ..no_window(), max_clock_skew: 0s })
  caller.capacity = 20
  expect caller.sees(noon + 60s, 90, dated: noon + dated).capacity == wanted
}

test "an average from within the clock skew after a resize was seen may be of either size" {
  (dated, wanted) = each((60s, 20), (65s - 1us, 20), (65s, 30))
  var caller = steady(10)
  caller.capacity = 20
  expect caller.sees(noon + 60s, 90, dated: noon + dated).capacity == wanted
}

test "an average may be of either size if the calls around a resize share its moment" {
  var caller = steady(10, Settings { ..no_window(), max_clock_skew: 0s })
  caller.capacity = 20
  expect caller.sees(noon, each(60, 90)).capacity == 20
}

test "the size before a resize counts however long ago the last call was" {
  var caller = steady(20)
  caller.capacity = 10
  expect caller.sees(noon + 9000h, 45, dated: noon + 9000h - 30s).capacity == 10
}

test "units that are added by hand start from the call that first saw them" {
  var caller = steady(10, Settings { ..no_window(), startup_delay: 3m })
  caller.capacity = 20
  expect order(caller.sees(noon + 60s, 90, dated: noon + 30s)) == (20, 10)
  expect order(caller.sees(noon + each(200s, 240s - 1us), 90)) == (20, 10)
  expect order(caller.sees(noon + 240s, 60)) == (20, 0)
}

test "a recommended change is dated to the call that recommended it" {
  var caller = Caller.restarting(no_window(), 10)
  expect caller.sees(noon, 90).capacity == 15
  expect caller.sees(noon + 60s, 80, dated: noon + 30s).capacity == 20
}

test "a recommendation that's only partly followed is an unexpected change" {
  var caller = Caller.restarting(no_window(), 10)
  expect caller.sees(noon, 90).capacity == 15
  caller.capacity = 12
  expect caller.sees(noon + 60s, 90, dated: noon + 30s).capacity == 15
}

test "a state that was saved without a recommendation expects no change" {
  (current, wanted) = each((50, 38), (25, 25))
  var caller = Caller { ..Caller.restarting(no_window(), 50), state: older_state() }
  caller.capacity = current
  expect caller.sees(noon + 60s, 45, dated: noon + 30s).capacity == wanted
}
