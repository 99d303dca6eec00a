// Target tracking: turns measurements into the capacity that they ask for.
import ./fleet { Fleet, Headcount }
import ./settings { Amount, Metric, Settings, Target }
import ./terms {
  asks_for, calls_for, carries, could_ask_for, is_blind, is_chosen, is_hungriest, is_measured,
  is_usable, is_valid, missing_keys, needs_all, needs_no_more,
}

pub data Measurement<K: Owned> { key: K, value: Amount, at: Moment }

// What one call has to go by, apart from its state.
pub data Inputs<K: Owned> {
  settings: read Settings<K>,
  measurements: [Measurement<K>],
  // This has already been clamped to the bounds.
  current: Size,
  now: Moment,
}

// The capacity that a metric asks for, before any bound, window or step limit.
pub data Demand<K: Owned> { metric: K, capacity: Size }

pub data Survey<K: Owned> {
  // In a tie, this is the metric that's listed first.
  hungriest: Demand<K>? = none,
  // The most that any metric could have asked for. It needn't be the hungriest one.
  could_ask_for: Size = 0,
  // The required metrics that have no usable measurement.
  missing: List<K> = [],
}

// Whether a required metric has no usable measurement, or no metric has one. The real demand could
// then be higher than what was measured.
pub fn Survey.is_blind(self) -> Bool { @hungriest is none or not @missing.is_empty() }

pub fn survey<K: Owned + Equal + Copy>(inputs: Inputs<K>, fleet: Fleet) -> Survey<K> {
  spec metrics = inputs.settings.metrics

  proved require is_valid(inputs.settings) and not fleet.spans.is_empty()

  claim result.is_blind() == is_blind(inputs)
  claim result.missing == missing_keys(inputs, metrics)
  claim is_hungriest(inputs, fleet, metrics, result.hungriest)
  claim result.asks() <= result.could_ask_for
  claim every capacity: Size {
    (result.could_ask_for <= capacity) == needs_no_more(inputs, fleet, capacity)
  }

  claim if result.asks() < inputs.current {
    every metric in metrics { carries(inputs, fleet, metric, result.asks()) }
  }

  claim if result.asks() > inputs.current {
    any metric in metrics { needs_all(inputs, fleet, metric, result.asks()) }
  }

  var found = Survey<K> {}
  for at, metric in inputs.settings.metrics {
    // The survey is right for the metrics so far.
    invariant is_hungriest(inputs, fleet, metrics[..at], found.hungriest)
    invariant found.missing == missing_keys(inputs, metrics[..at])
    invariant if found.asks() < inputs.current {
      every earlier in metrics[..at] { carries(inputs, fleet, earlier, found.asks()) }
    }

    request = request_of(inputs, fleet, metric) else {
      if metric.is_required { found.missing.push(metric.key) }
      continue
    }

    found.could_ask_for = max(found.could_ask_for, request.could_ask_for)
    if found.hungriest is some(demand) and demand.capacity >= request.capacity { continue }
    found.hungriest = Demand { metric: metric.key, capacity: request.capacity }
  }

  found
}

spec fn Survey.asks(self) -> Int { @hungriest?.capacity else 0 }

// What one metric asks for, and what it would if an average were over the most units that it could
// be.
data Request { capacity: Size, could_ask_for: Size }

// Returns none if the metric has no usable measurement.
fn request_of<K: Owned + Equal + Copy>(
  inputs: Inputs<K>,
  fleet: Fleet,
  metric: Metric<K>,
) -> Request? {
  proved require is_valid(inputs.settings) and metric.target.amount() > 0
  proved require not fleet.spans.is_empty()

  claim (result is not none) == is_measured(inputs, metric)
  claim if result?.capacity is some(capacity) and capacity < inputs.current {
    carries(inputs, fleet, metric, capacity)
  }

  claim if result?.capacity is some(capacity) and capacity > inputs.current {
    needs_all(inputs, fleet, metric, capacity)
  }

  claim if result is some(request) {
    (any measurement in inputs.measurements { is_chosen(inputs, measurement, metric) })
      and every measurement in inputs.measurements {
        if is_chosen(inputs, measurement, metric) {
          request.capacity == asks_for(inputs, fleet, measurement, metric)
            and request.could_ask_for == could_ask_for(inputs, fleet, measurement, metric)
        }
      }
  }

  Inputs { settings, current, now, .. } = inputs
  measurement = try newest(inputs, metric)

  // If its clock is ahead, a measurement may be from before a change that it's dated after.
  earliest = measurement.at - settings.max_clock_skew
  headcount = fleet.headcount(earliest, min(measurement.at, now), settings.startup_delay)
  load = load_of(measurement.value, metric.target, headcount)
  heaviest = Load { least: load.most, most: load.most }
  Request {
    capacity: track(load, metric.target.amount(), current, settings.tolerance_percent),
    could_ask_for: track(heaviest, metric.target.amount(), current, settings.tolerance_percent),
  }
}

fn newest<K: Owned + Equal + Copy>(inputs: Inputs<K>, metric: Metric<K>) -> Measurement<K>? {
  claim (result is not none) == is_measured(inputs, metric)
  claim if result is some(found) {
    is_usable(inputs, found, metric) and inputs.measurements.has(found)
  }

  claim every other in inputs.measurements {
    if is_usable(inputs, other, metric) { result is some(found) and not supersedes(other, found) }
  }

  Inputs { settings, measurements, now, .. } = inputs
  max_clock_skew = settings.max_clock_skew
  var best: Measurement<K>? = none
  for measurement in measurements {
    // Monitoring systems report "unknown" as -1, which mustn't be taken for an idle fleet.
    if measurement.key != metric.key or measurement.value < 0 { continue }
    if now - measurement.at > metric.max_age or measurement.at - now > max_clock_skew { continue }
    if best is some(other) and not supersedes(measurement, other) { continue }
    best = measurement
  }

  best
}

// Of two measurements from the same moment, the higher one wins, so their order never matters.
fn supersedes<K: Owned>(a: Measurement<K>, b: Measurement<K>) -> Bool {
  a.at > b.at or (a.at == b.at and a.value > b.value)
}

// The whole fleet's load is somewhere in this range, counted in an Amount's smallest units.
data Load { least: LoadUnits, most: LoadUnits }

// The largest Amount times the largest Size.
type LoadUnits = i128 where 0 <= it <= 1 << 119

fn load_of(value: Amount, target: Target, headcount: Headcount) -> Load {
  proved require value >= 0

  units = i128(value.units)
  match target {
    :per_unit(_) => Load { least: units, most: units }
    // An average is over at least one unit, or nothing would have reported it.
    :average(_) => Load {
      least: units * max(headcount.fewest, 1),
      most: units * max(headcount.most, 1),
    }
  }
}

// Asks for a change only if every load in the range calls for it.
fn track(load: Load, target: Amount, current: Size, tolerance_percent: Int) -> Size {
  proved require target > 0 and 0 <= tolerance_percent < 100
  proved require load.least <= load.most

  spec low = calls_for(load.least, target.units, current, tolerance_percent)
  spec high = calls_for(load.most, target.units, current, tolerance_percent)

  claim result == min(max(current, low), high)
  claim if result < current { load.most <= target.units * result }
  claim if result > current { load.least > target.units * (result - 1) }

  planned = i128(target.units) * current
  if load.least * 100 > planned * (100 + tolerance_percent) {
    return capacity_for(load.least, target)
  }

  if load.most * 100 < planned * (100 - tolerance_percent) {
    return capacity_for(load.most, target)
  }

  current
}

// Rounds up, so that no unit is left over its target. A load that needs more than the largest Size
// asks for that, which no maximum can exceed.
fn capacity_for(load: LoadUnits, target: Amount) -> Size {
  require target > 0

  needed = load.div_round(target.units, :ceiling) else never
  Size(min(needed, Size.largest()))
}
