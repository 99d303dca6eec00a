// A demand that may have been too low mustn't hold back a later rise.
import autoscale { Amount, Metric, Settings }
import ./helpers { Caller, Signal, answer, by_cpu, by_requests, measured, noon, optional_queue }

fn slow_to_rise() -> Settings<Signal> { Settings { ..by_cpu(), up_window: 10m } }

// 30 of 80 servers are lost, and the next call has an average that may be from before that.
fn after_loss(percent: Amount) -> Caller {
  var caller = Caller.new(slow_to_rise(), 80)
  expect caller.sees(noon, 60).capacity == 80

  caller.capacity = 50
  decision = caller.sees(noon + 1m, percent, dated: noon + 30s)
  expect answer(decision) == (50, :on_target) and decision.demand?.capacity == 50
  if each(false, true) { caller.restart() }
  caller
}

test "after a loss, an old average doesn't delay the replacement" {
  var caller = after_loss(60)
  expect answer(caller.sees(noon + 2m, 96)) == (80, :scale_up)
}

test "after a loss, an old average limits a rise to what the old size needed, with the tolerance" {
  (percent, limit) = each((Amount(45), 60), (Amount(40), 50))
  var caller = after_loss(percent)
  decision = caller.sees(noon + 2m, 96)
  expect answer(decision) == (limit, :up_window) and decision.demand?.capacity == 80
}

test "an average from while units start doesn't delay the next rise" {
  var caller = Caller.new(Settings { ..by_cpu(), up_window: 2m, startup_delay: 3m }, 10)
  expect answer(caller.sees(noon, 90)) == (15, :scale_up)
  for minute in 1..=3 {
    expect answer(caller.sees(noon + minute * 1m, 90)) == (15, :on_target)
  }

  expect answer(caller.sees(noon + 4m, 90)) == (23, :scale_up)
}

test "an average of doubtful size doesn't delay a rise, even if it isn't the hungriest metric" {
  total = Metric<Signal> { key: :requests, target: :per_unit(100), is_required: false }
  var caller = Caller.new(Settings { ..slow_to_rise(), metrics: [total] + by_cpu().metrics }, 80)
  _ = caller.ask(noon, [measured(:cpu, 60)])

  caller.capacity = 50
  decision =
    caller.ask(noon + 1m, [measured(:requests, 6000, noon + 1m), measured(:cpu, 60, noon + 30s)])
  expect answer(decision) == (60, :scale_up) and decision.demand?.metric == :requests
  expect answer(caller.ask(noon + 2m, [measured(:cpu, 80, noon + 2m)])) == (80, :scale_up)
}

// 5 units, with a required total and an optional queue.
fn with_optional_queue() -> Caller {
  Caller.new(Settings { ..slow_to_rise(), metrics: by_requests().metrics + [optional_queue()] }, 5)
}

test "a blind call's partial demand doesn't delay a rise, whether or not the data is back" {
  (key, value, wanted) = each((Signal.requests, Amount(8000), 80), (Signal.queue, Amount(900), 90))
  var caller = with_optional_queue()
  expect answer(caller.ask(noon, [measured(:queue, 60)])) == (6, :scale_up)
  expect answer(caller.ask(noon + 1m, [measured(key, value, noon + 1m)])) == (wanted, :scale_up)
}

test "an earlier call still holds back a blind one, which doesn't make the wait longer" {
  var caller = with_optional_queue()
  expect answer(caller.sees(noon, 500)) == (5, :on_target)
  decision = caller.ask(noon + 1m, [measured(:queue, 60, noon + 1m)])
  expect answer(decision) == (5, :up_window) and decision.demand?.capacity == 6
  for minute in 2..=10 {
    expect answer(caller.sees(noon + minute * 1m, 8000)) == (5, :up_window)
  }

  expect answer(caller.sees(noon + 11m, 8000)) == (80, :scale_up)
}

test "the scale-down window still remembers a blind call's demand" {
  var caller = with_optional_queue()
  expect answer(caller.ask(noon, [measured(:queue, 600)])) == (60, :scale_up)
  for minute in 1..=5 {
    expect answer(caller.sees(noon + minute * 1m, 500)) == (60, :down_window)
  }

  expect answer(caller.sees(noon + 6m, 500)) == (5, :scale_down)
}
