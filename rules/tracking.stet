// Target tracking: turns measurements into the capacity that they ask for.
import ./settings { Amount, Metric, Settings }

pub data Measurement<K: Owned> { key: K, value: Amount, at: Moment }

// The capacity that a metric asks for, before any bound, window or step limit.
pub data Demand<K: Owned> { metric: K, capacity: Size }

// Returns the demand of the hungriest metric, and in a tie, of the one that's listed first.
pub fn hungriest<K: Owned + Equal + Copy>(
  settings: Settings<K>,
  measurements: [Measurement<K>],
  current: Size,
) -> Demand<K>? {
  var best: Demand<K>? = none
  for metric in settings.metrics {
    measurement = newest(metric, measurements) else continue
    capacity = track(measurement.value, metric.target, current, settings.tolerance_percent)
    if best is some(demand) and demand.capacity >= capacity { continue }
    best = Demand { metric: metric.key, capacity }
  }

  best
}

// Of two measurements from the same moment, the higher one wins, so their order never matters.
fn newest<K: Owned + Equal + Copy>(
  metric: Metric<K>,
  measurements: [Measurement<K>],
) -> Measurement<K>? {
  var best: Measurement<K>? = none
  for measurement in measurements {
    if measurement.key != metric.key or measurement.value < 0 { continue }
    if best is some(other) and not supersedes(measurement, other) { continue }
    best = measurement
  }

  best
}

fn supersedes<K: Owned>(a: Measurement<K>, b: Measurement<K>) -> Bool {
  a.at > b.at or (a.at == b.at and a.value > b.value)
}

fn track(value: Amount, target: Amount, current: Size, tolerance_percent: Int) -> Size {
  load = i128(value.units)
  planned = i128(target.units) * current
  if (load - planned).abs() * 100 <= planned * tolerance_percent { return current }
  capacity_for(load, target)
}

// Rounds up, so that no unit is left over its target. A load that needs more than the largest Size
// asks for that, which no maximum can exceed.
fn capacity_for(load: i128, target: Amount) -> Size {
  require load >= 0 and target > 0

  needed = load.div_round(target.units, :ceiling) else never
  Size(min(needed, Size.largest()))
}
