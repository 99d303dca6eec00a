// The terms that the package's claims use. They're written from the spec, and call none of the code
// that they judge.
import ./fleet { Fleet }
import ./fleet_terms { fewest_serving, most_serving }
import ./settings { Metric, Settings }
import ./steps { StepLimit }
import ./tracking { Demand, Measurement }

pub spec fn is_valid<K: Owned + Equal>(settings: Settings<K>) -> Bool {
  metrics = settings.metrics
  settings.min <= settings.max
    and (if settings.fallback is some(fallback) { settings.min <= fallback <= settings.max })
    and 0 <= settings.tolerance_percent < 100
    and settings.startup_delay >= 0s
    and settings.max_clock_skew >= 0s
    and settings.up_window >= 0s
    and settings.down_window >= 0s
    and settings.up_step is not :percent(_, 0)
    and settings.down_step is not :percent(_, 0)
    and metrics.size > 0
    and (every metric in metrics { target_units(metric) > 0 and metric.max_age >= 0s })
    and every i in 0..metrics.size {
      every j in 0..i { metrics[i].key != metrics[j].key }
    }
}

pub spec fn target_units<K: Owned>(metric: Metric<K>) -> Int {
  match metric.target {
    :per_unit(amount) | :average(amount) => amount.units
  }
}

pub spec fn within_bounds<K: Owned>(settings: Settings<K>, capacity: Int) -> Int {
  min(max(capacity, settings.min), settings.max)
}

// How many units a caller has, whatever the bounds. A number that no fleet could have is taken to
// mean the nearest that one could.
pub spec fn real_size(current: Int) -> Int { min(max(current, 0), Size.largest()) }

pub spec fn is_usable<K: Owned + Equal>(
  measurement: Measurement<K>,
  metric: Metric<K>,
  now: Moment,
  max_clock_skew: Duration,
) -> Bool {
  age = now.micros() - measurement.at.micros()
  measurement.key == metric.key
    and measurement.value >= 0
    and -max_clock_skew.micros() <= age <= metric.max_age.micros()
}

pub spec fn is_measured<K: Owned + Equal>(
  metric: Metric<K>,
  measurements: [Measurement<K>],
  now: Moment,
  max_clock_skew: Duration,
) -> Bool {
  any measurement in measurements { is_usable(measurement, metric, now, max_clock_skew) }
}

pub spec fn is_unmeasured<K: Owned + Equal>(
  metrics: [Metric<K>],
  measurements: [Measurement<K>],
  now: Moment,
  max_clock_skew: Duration,
) -> Bool {
  every metric in metrics { not is_measured(metric, measurements, now, max_clock_skew) }
}

pub spec fn is_newest<K: Owned + Equal>(
  measurement: Measurement<K>,
  metric: Metric<K>,
  measurements: [Measurement<K>],
  now: Moment,
  max_clock_skew: Duration,
) -> Bool {
  is_usable(measurement, metric, now, max_clock_skew) and every other in measurements {
    if is_usable(other, metric, now, max_clock_skew) { other.at <= measurement.at }
  }
}

// Whether this is the measurement that a metric goes by: its newest, and the highest in a tie.
pub spec fn is_chosen<K: Owned + Equal>(
  measurement: Measurement<K>,
  metric: Metric<K>,
  measurements: [Measurement<K>],
  now: Moment,
  max_clock_skew: Duration,
) -> Bool {
  is_newest(measurement, metric, measurements, now, max_clock_skew)
    and every other in measurements {
      if is_usable(other, metric, now, max_clock_skew) and other.at == measurement.at {
        other.value <= measurement.value
      }
    }
}

// The capacity that a total load calls for. One within the tolerance calls for no change.
pub spec fn calls_for(load: Int, target: Int, current: Int, tolerance_percent: Int) -> Int {
  planned = target * current
  if target <= 0 or (load - planned).abs() * 100 <= planned * tolerance_percent { return current }
  min(load.ceil_div(target), Size.largest())
}

// The capacity that one measurement asks for. An average could be over any number of units in a
// range, and asks for the smallest change that any of them calls for.
pub spec fn asks_for<K: Owned>(
  measurement: Measurement<K>,
  metric: Metric<K>,
  settings: Settings<K>,
  fleet: Fleet,
  current: Int,
  now: Moment,
) -> Int {
  value = measurement.value.units
  target = target_units(metric)
  tolerance = settings.tolerance_percent
  if metric.target is :per_unit(_) { return calls_for(value, target, current, tolerance) }

  earliest = measurement.at - settings.max_clock_skew
  latest = min(measurement.at, now)
  fewest = fewest_serving(fleet, earliest, latest, settings.startup_delay)
  most = most_serving(fleet, earliest, latest)
  low = calls_for(value * max(fewest, 1), target, current, tolerance)
  high = calls_for(value * max(most, 1), target, current, tolerance)
  min(max(current, low), high)
}

// Whether one of these metrics asks for this demand under its name, and none asks for more. There's
// no demand only if none of them was measured.
pub spec fn is_hungriest<K: Owned + Equal>(
  hungriest: Demand<K>?,
  metrics: [Metric<K>],
  measurements: [Measurement<K>],
  settings: Settings<K>,
  fleet: Fleet,
  current: Int,
  now: Moment,
) -> Bool {
  skew = settings.max_clock_skew
  demand = hungriest
    else return every metric in metrics { not is_measured(metric, measurements, now, skew) }

  is_asked_for = any metric in metrics {
    metric.key == demand.metric and any measurement in measurements {
      is_chosen(measurement, metric, measurements, now, skew)
        and asks_for(measurement, metric, settings, fleet, current, now) == demand.capacity
    }
  }

  is_asked_for and every metric in metrics {
    every measurement in measurements {
      if is_chosen(measurement, metric, measurements, now, skew) {
        asks_for(measurement, metric, settings, fleet, current, now) <= demand.capacity
      }
    }
  }
}

// The capacity that one measurement calls for if an average is over the most units that it could
// be.
pub spec fn could_ask_for<K: Owned>(
  measurement: Measurement<K>,
  metric: Metric<K>,
  settings: Settings<K>,
  fleet: Fleet,
  current: Int,
  now: Moment,
) -> Int {
  most = most_serving(fleet, measurement.at - settings.max_clock_skew, min(measurement.at, now))
  load = load_on(most, measurement, metric)
  calls_for(load, target_units(metric), current, settings.tolerance_percent)
}

// Whether none of these metrics needed more than this capacity, whichever size an average was of.
pub spec fn needs_no_more<K: Owned + Equal>(
  capacity: Int,
  metrics: [Metric<K>],
  measurements: [Measurement<K>],
  settings: Settings<K>,
  fleet: Fleet,
  current: Int,
  now: Moment,
) -> Bool {
  every metric in metrics {
    every measurement in measurements {
      if is_chosen(measurement, metric, measurements, now, settings.max_clock_skew) {
        could_ask_for(measurement, metric, settings, fleet, current, now) <= capacity
      }
    }
  }
}

// Whether this capacity keeps a total's newest measurement at or under its target.
pub spec fn carries<K: Owned + Equal>(
  capacity: Int,
  metric: Metric<K>,
  measurements: [Measurement<K>],
  now: Moment,
  max_clock_skew: Duration,
) -> Bool {
  every measurement in measurements {
    if metric.target is :per_unit(_)
        and is_newest(measurement, metric, measurements, now, max_clock_skew) {
      measurement.value.units <= target_units(metric) * capacity
    }
  }
}

// The whole fleet's load, if this many units were carrying it when the measurement was taken.
pub spec fn load_on<K: Owned>(units: Int, measurement: Measurement<K>, metric: Metric<K>) -> Int {
  measurement.value.units * (if metric.target is :average(_) { max(units, 1) } else { 1 })
}

// Whether this capacity keeps an average at or under its target, even if all that had been ordered
// was carrying load when it was measured, and whenever a resize came.
pub spec fn carries_average<K: Owned + Equal>(
  capacity: Int,
  metric: Metric<K>,
  measurements: [Measurement<K>],
  fleet: Fleet,
  now: Moment,
  max_clock_skew: Duration,
) -> Bool {
  every measurement in measurements {
    if metric.target is :average(_)
        and is_newest(measurement, metric, measurements, now, max_clock_skew) {
      most = most_serving(fleet, measurement.at - max_clock_skew, min(measurement.at, now))
      load_on(most, measurement, metric) <= target_units(metric) * capacity
    }
  }
}

// Whether a metric needs the last unit of this capacity, even if nothing that could still have been
// starting was carrying load when it was measured, and whenever a resize came.
pub spec fn needs_all<K: Owned + Equal>(
  capacity: Int,
  metric: Metric<K>,
  measurements: [Measurement<K>],
  settings: Settings<K>,
  fleet: Fleet,
  now: Moment,
) -> Bool {
  any measurement in measurements {
    earliest = measurement.at - settings.max_clock_skew
    fewest = fewest_serving(fleet, earliest, min(measurement.at, now), settings.startup_delay)
    is_newest(measurement, metric, measurements, now, settings.max_clock_skew)
      and load_on(fewest, measurement, metric) > target_units(metric) * (capacity - 1)
  }
}

// Whether a usable measurement could depend on how large the fleet was at this moment.
pub spec fn still_matters<K: Owned>(at: Moment, settings: Settings<K>, now: Moment) -> Bool {
  any metric in settings.metrics {
    now.micros() - at.micros()
      <= metric.max_age.micros()
        + settings.max_clock_skew.micros()
        + settings.startup_delay.micros()
  }
}

pub spec fn lacks_required_data<K: Owned + Equal>(
  settings: Settings<K>,
  measurements: [Measurement<K>],
  now: Moment,
) -> Bool {
  any metric in settings.metrics {
    metric.is_required and not is_measured(metric, measurements, now, settings.max_clock_skew)
  }
}

pub spec fn is_blind_call<K: Owned + Equal>(
  settings: Settings<K>,
  measurements: [Measurement<K>],
  now: Moment,
) -> Bool {
  lacks_required_data(settings, measurements, now)
    or is_unmeasured(settings.metrics, measurements, now, settings.max_clock_skew)
}

pub spec fn permits(limit: StepLimit, from: Int, change: Int) -> Bool {
  match limit {
    :unlimited => true
    :units(units) => change <= units
    :percent(percent, at_least) => change <= at_least or change * 100 <= from * percent
  }
}

// A window of 0 is turned off. If the clock was set back, `since` may be later than now.
pub spec fn is_within(window: Duration, since: Moment, now: Moment) -> Bool {
  window > 0s and now.micros() - since.micros() <= window.micros()
}
