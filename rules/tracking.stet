// Target tracking: turns measurements into the capacity that they ask for.
import ./settings { Amount, Metric, Settings }

pub data Measurement<K: Owned> { key: K, value: Amount, at: Moment }

// The capacity that a metric asks for, before any bound, window or step limit.
pub data Demand<K: Owned> { metric: K, capacity: Size }

pub data Survey<K: Owned> {
  // In a tie, this is the metric that's listed first.
  hungriest: Demand<K>? = none,
  // The required metrics that have no usable measurement.
  missing: List<K> = [],
}

// Whether the real demand could be higher than what was measured.
pub fn Survey.is_incomplete(self) -> Bool { @hungriest is none or not @missing.is_empty() }

pub fn survey<K: Owned + Equal + Copy>(
  settings: Settings<K>,
  measurements: [Measurement<K>],
  current: Size,
  now: Moment,
) -> Survey<K> {
  var found = Survey<K> {}
  for metric in settings.metrics {
    measurement = newest(metric, measurements, now, settings.max_clock_skew) else {
      if metric.is_required { found.missing.push(metric.key) }
      continue
    }

    capacity = track(measurement.value, metric.target, current, settings.tolerance_percent)
    if found.hungriest is some(demand) and demand.capacity >= capacity { continue }
    found.hungriest = Demand { metric: metric.key, capacity }
  }

  found
}

fn newest<K: Owned + Equal + Copy>(
  metric: Metric<K>,
  measurements: [Measurement<K>],
  now: Moment,
  max_clock_skew: Duration,
) -> Measurement<K>? {
  var best: Measurement<K>? = none
  for measurement in measurements {
    // Monitoring systems report "unknown" as -1, which mustn't be taken for an idle fleet.
    if measurement.key != metric.key or measurement.value < 0 { continue }
    if now - measurement.at > metric.max_age or measurement.at - now > max_clock_skew { continue }
    if best is some(other) and not supersedes(measurement, other) { continue }
    best = measurement
  }

  best
}

// Of two measurements from the same moment, the higher one wins, so their order never matters.
fn supersedes<K: Owned>(a: Measurement<K>, b: Measurement<K>) -> Bool {
  a.at > b.at or (a.at == b.at and a.value > b.value)
}

fn track(value: Amount, target: Amount, current: Size, tolerance_percent: Int) -> Size {
  load = i128(value.units)
  planned = i128(target.units) * current
  if (load - planned).abs() * 100 <= planned * tolerance_percent { return current }
  capacity_for(load, target)
}

// Rounds up, so that no unit is left over its target. A load that needs more than the largest Size
// asks for that, which no maximum can exceed.
fn capacity_for(load: i128, target: Amount) -> Size {
  require load >= 0 and target > 0

  needed = load.div_round(target.units, :ceiling) else never
  Size(min(needed, Size.largest()))
}
