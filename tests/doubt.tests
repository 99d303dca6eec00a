// A demand that may have been too low mustn't hold back a later rise.
import autoscale { Amount, Metric, Settings }
import ./helpers { Caller, Signal, answer, measured }

fn by_cpu() -> Settings<Signal> {
  Settings {
    min: 1,
    max: 100,
    metrics: [Metric { key: :cpu, target: :average(60) }],
    up_window: 10m,
  }
}

// 30 of 80 servers are lost, and the next call has an average that may be from before that.
fn after_loss(percent: Amount) -> Caller {
  var caller = Caller.new(by_cpu(), 80)
  expect caller.ask(0s, [measured(:cpu, 60)]).capacity == 80

  caller.capacity = 50
  decision = caller.ask(1m, [measured(:cpu, percent, 30s)])
  expect answer(decision) == (50, :on_target) and decision.demand?.capacity == 50
  if each(false, true) { caller.restart() }
  caller
}

test "after a loss, an old average doesn't delay the replacement" {
  var caller = after_loss(60)
  expect answer(caller.ask(2m, [measured(:cpu, 96, 2m)])) == (80, :scale_up)
}

test "it does limit it to what the old size needed, with the usual tolerance" {
  (percent, limit) = each((Amount(45), 60), (Amount(40), 50))
  var caller = after_loss(percent)
  decision = caller.ask(2m, [measured(:cpu, 96, 2m)])
  expect answer(decision) == (limit, :up_window) and decision.demand?.capacity == 80
}

test "an average from while units start doesn't delay the next rise" {
  var caller = Caller.new(Settings { ..by_cpu(), up_window: 2m, startup_delay: 3m }, 10)
  expect caller.sees_cpu(0m, 90) == (15, :scale_up)
  for minute in 1..=3 { expect caller.sees_cpu(minute * 1m, 90) == (15, :on_target) }
  expect caller.sees_cpu(4m, 90) == (23, :scale_up)
}

test "nor does one that isn't the hungriest metric" {
  total = Metric<Signal> { key: :requests, target: :per_unit(100), is_required: false }
  var caller = Caller.new(Settings { ..by_cpu(), metrics: [total] + by_cpu().metrics }, 80)
  _ = caller.sees_cpu(0m, 60)

  caller.capacity = 50
  decision = caller.ask(1m, [measured(:requests, 6000, 1m), measured(:cpu, 60, 30s)])
  expect answer(decision) == (60, :scale_up) and decision.demand?.metric == :requests
  expect caller.sees_cpu(2m, 80) == (80, :scale_up)
}
