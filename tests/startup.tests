import autoscale { Amount, Settings }
import ./helpers { Caller, answer, decide, measured, noon, order, plain, slow_to_start }

test "an average scales the capacity in proportion" {
  expect answer(decide(slow_to_start(), 10, [measured(:cpu, 90)])) == (15, :scale_up)
  expect answer(decide(slow_to_start(), 10, [measured(:cpu, 31)])) == (6, :scale_down)
}

test "capacity that's starting isn't ordered again" {
  var caller = Caller.new(slow_to_start(), 10)
  expect order(caller.sees(noon, 90)) == (15, 0)
  expect order(caller.sees(noon + 1m, 90)) == (15, 5)
  expect order(caller.sees(noon + 3m - 1us, 90)) == (15, 5)
  expect order(caller.sees(noon + 3m, 90)) == (23, 0)
}

test "more load during start-up orders just the difference, which starts in its own time" {
  var caller = Caller.new(slow_to_start(), 10)
  expect order(caller.sees(noon, 90)) == (15, 0)
  expect order(caller.sees(noon + 1m, 102)) == (17, 5)
  expect order(caller.sees(noon + 2m, 102)) == (17, 7)
  expect order(caller.sees(noon + 3m, 68)) == (17, 2)
  expect order(caller.sees(noon + 4m, 60)) == (17, 0)
}

test "a total counts what's starting too" {
  var caller = Caller.new(Settings { ..plain(), startup_delay: 3m }, 10)
  expect answer(caller.sees(noon, 150)) == (15, :scale_up)
  expect answer(caller.sees(noon + 1m, 150)) == (15, :on_target)
}

test "capacity that starts early isn't taken away again" {
  var caller = Caller.new(slow_to_start(), 10)
  expect order(caller.sees(noon, 90)) == (15, 0)
  expect order(caller.sees(noon + 1m, 60)) == (15, 5)
}

test "an order is cut if the load goes away" {
  var caller = Caller.new(slow_to_start(), 10)
  expect order(caller.sees(noon, 90)) == (15, 0)
  expect order(caller.sees(noon + 1m, 48)) == (12, 5)
  expect order(caller.sees(noon + 2m, 72)) == (12, 2)
}

test "a measurement that's passed again doesn't scale again" {
  (percent, wanted) = each((Amount(90), 15), (Amount(30), 5))
  var caller = Caller.new(Settings { ..slow_to_start(), startup_delay: each(0s, 30s) }, 10)
  for after in [0s, 0s, 1m, 2m] {
    expect caller.sees(noon + after, percent, dated: noon).capacity == wanted
  }
}

test "a measurement from a clock that's ahead doesn't scale again when it's passed again" {
  (percent, wanted) = each((Amount(90), 15), (Amount(30), 5))
  var caller = Caller.new(Settings { ..slow_to_start(), startup_delay: 0s, max_clock_skew: 5s }, 10)
  for after in [0s, 1s, 1m] {
    expect caller.sees(noon + after, percent, dated: noon + 5s).capacity == wanted
  }
}

test "a recommendation that wasn't followed isn't counted as starting" {
  var caller = Caller.new(slow_to_start(), 10)
  expect order(caller.sees(noon, 90)) == (15, 0)
  caller.capacity = 10
  expect order(caller.sees(noon + 1m, 90)) == (15, 0)
}

test "an average over more than the maximum isn't taken for a smaller load" {
  // 20 servers at 30% are 10 at 60%.
  settings = Settings { ..slow_to_start(), max: 10 }
  expect answer(decide(settings, 20, [measured(:cpu, 30)])) == (10, :maximum)
  expect answer(decide(settings, 20, [measured(:cpu, 24)])) == (8, :scale_down)
}

test "an average over less than the minimum isn't taken for a larger load" {
  // 2 servers at 90% are 3 at 60%.
  expect answer(decide(Settings { ..slow_to_start(), min: 50 }, 2, [measured(:cpu, 90)]))
    == (50, :minimum)
}

test "the units that make up the minimum have to start too" {
  var caller = Caller.new(Settings { ..slow_to_start(), min: 10 }, 2)
  expect order(caller.sees(noon, 60)) == (10, 0)
  expect order(caller.sees(noon + 1m, 90)) == (10, 8)
  expect order(caller.sees(noon + 3m - 1us, 90)) == (10, 8)
  expect order(caller.sees(noon + 3m, 90)) == (15, 0)
}

test "an average can start an empty fleet" {
  expect decide(Settings { ..slow_to_start(), min: 0 }, 0, [measured(:cpu, 90)]).capacity == 2
}
