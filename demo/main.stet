// Sizes a simulated server fleet through a burst of traffic, and then a monitoring outage.
import autoscale { Amount, Measurement, Metric, Policy, Settings, State }

type Signal = cpu | queue

// Each minute's traffic, in percent of one server's CPU.
const traffic = [
  240, 240, 390, 390, 540, 540, 540, 540, 540, 170, 170, 170, 170, 170, 170, 170, 170, 170, 170,
  170,
]

const startup_minutes = 2

fn measure(minute: Int, serving: Int, now: Moment) -> List<Measurement<Signal>> {
  overflow = max(traffic[minute] - serving * 100, 0)
  queue = Measurement<Signal> { key: :queue, value: Amount(overflow), at: now }
  if minute is 11..=12 { return [queue] }  // The CPU monitor is down.

  percent = Amount(traffic[minute] - overflow).div(serving, :half_even)
  [queue, Measurement { key: :cpu, value: percent, at: now }]
}

fn main() {
  policy = Policy.new(Settings<Signal> {
    min: 2,
    max: 20,
    metrics: [
      Metric { key: :cpu, target: :average(60) },
      Metric { key: :queue, target: :per_unit(50), is_required: false },
    ],
    startup_delay: startup_minutes * 1m,
    down_window: 3m,
    up_step: :percent(100, at_least: 4),
    down_step: :units(2),
    max_clock_skew: 0s,
  })

  var state = State.new(), capacity = 4
  var orders = List.filled(startup_minutes, capacity)
  Console.print("minute  traffic  serving  starting  recommended")
  for minute, load in traffic {
    now = Moment.epoch() + minute * 1m
    serving = orders.last_items(startup_minutes).min() else capacity

    decision = policy.decide(state, measure(minute, serving, now), capacity, now)
    state = decision.state
    capacity = decision.capacity
    orders.push(capacity)

    row = [(minute, 6), (load, 9), (serving, 9), (decision.starting, 10), (capacity, 13)]
    cells = row.map(((number, width)) => "{number}".pad_start(width))
    Console.print("{cells.join("")}  {decision.reason}")
  }
}
