// The terms that the package's claims use. They're written from the spec, and call none of the code
// that they judge.
import ./settings { Metric, Settings }
import ./steps { StepLimit }
import ./tracking { Measurement }

pub spec fn is_valid<K: Owned + Equal>(settings: Settings<K>) -> Bool {
  metrics = settings.metrics
  settings.min <= settings.max
    and 0 <= settings.tolerance_percent < 100
    and settings.startup_delay >= 0s
    and settings.max_clock_skew >= 0s
    and settings.up_window >= 0s
    and settings.down_window >= 0s
    and settings.up_step is not :percent(_, 0)
    and settings.down_step is not :percent(_, 0)
    and metrics.size > 0
    and (every metric in metrics { target_units(metric) > 0 and metric.max_age >= 0s })
    and every i in 0..metrics.size {
      every j in 0..i { metrics[i].key != metrics[j].key }
    }
}

pub spec fn target_units<K: Owned>(metric: Metric<K>) -> Int {
  match metric.target {
    :per_unit(amount) | :average(amount) => amount.units
  }
}

pub spec fn within_bounds<K: Owned>(settings: Settings<K>, capacity: Int) -> Int {
  min(max(capacity, settings.min), settings.max)
}

pub spec fn is_usable<K: Owned + Equal>(
  measurement: Measurement<K>,
  metric: Metric<K>,
  now: Moment,
  max_clock_skew: Duration,
) -> Bool {
  age = now.micros() - measurement.at.micros()
  measurement.key == metric.key
    and measurement.value >= 0
    and -max_clock_skew.micros() <= age <= metric.max_age.micros()
}

pub spec fn is_measured<K: Owned + Equal>(
  metric: Metric<K>,
  measurements: [Measurement<K>],
  now: Moment,
  max_clock_skew: Duration,
) -> Bool {
  any measurement in measurements { is_usable(measurement, metric, now, max_clock_skew) }
}

pub spec fn is_newest<K: Owned + Equal>(
  measurement: Measurement<K>,
  metric: Metric<K>,
  measurements: [Measurement<K>],
  now: Moment,
  max_clock_skew: Duration,
) -> Bool {
  is_usable(measurement, metric, now, max_clock_skew) and every other in measurements {
    if is_usable(other, metric, now, max_clock_skew) { other.at <= measurement.at }
  }
}

// Whether this capacity keeps a total's newest measurement at or under its target.
pub spec fn carries<K: Owned + Equal>(
  capacity: Int,
  metric: Metric<K>,
  measurements: [Measurement<K>],
  now: Moment,
  max_clock_skew: Duration,
) -> Bool {
  every measurement in measurements {
    if metric.target is :per_unit(_)
        and is_newest(measurement, metric, measurements, now, max_clock_skew) {
      measurement.value.units <= target_units(metric) * capacity
    }
  }
}

pub spec fn lacks_required_data<K: Owned + Equal>(
  settings: Settings<K>,
  measurements: [Measurement<K>],
  now: Moment,
) -> Bool {
  any metric in settings.metrics {
    metric.is_required and not is_measured(metric, measurements, now, settings.max_clock_skew)
  }
}

pub spec fn permits(limit: StepLimit, from: Int, change: Int) -> Bool {
  match limit {
    :unlimited => true
    :units(units) => change <= units
    :percent(percent, at_least) => change <= at_least or change * 100 <= from * percent
  }
}

// A window of 0 is turned off.
pub spec fn is_within(window: Duration, since: Moment, now: Moment) -> Bool {
  window > 0s and 0 <= now.micros() - since.micros() <= window.micros()
}
