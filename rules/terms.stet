// The terms that the package's claims use. They're written from the spec, and call none of the code
// that they judge.
import ./fleet { Fleet }
import ./fleet_terms { fewest_serving, most_serving }
import ./settings { Metric, Settings }
import ./steps { StepLimit }
import ./tracking { Demand, Inputs, Measurement }

pub spec fn is_valid<K: Owned + Equal>(settings: Settings<K>) -> Bool {
  metrics = settings.metrics
  settings.min <= settings.max
    and (if settings.fallback is some(fallback) { settings.min <= fallback <= settings.max })
    and 0 <= settings.tolerance_percent < 100
    and settings.startup_delay >= 0s
    and settings.max_clock_skew >= 0s
    and settings.up_window >= 0s
    and settings.down_window >= 0s
    and settings.up_step is not :percent(_, 0)
    and settings.down_step is not :percent(_, 0)
    and metrics.size > 0
    and (every metric in metrics { target_units(metric) > 0 and metric.max_age >= 0s })
    and every i in 0..metrics.size {
      every j in 0..i { metrics[i].key != metrics[j].key }
    }
}

pub spec fn target_units<K: Owned>(metric: Metric<K>) -> Int {
  match metric.target {
    :per_unit(amount) | :average(amount) => amount.units
  }
}

// The inputs of a call that passes these, with its current capacity clamped to the bounds.
pub spec fn inputs_of<K: Owned>(
  settings: Settings<K>,
  measurements: [Measurement<K>],
  current: Int,
  now: Moment,
) -> Inputs<K> {
  Inputs { settings, measurements, current: min(max(current, settings.min), settings.max), now }
}

// How many units a caller has, whatever the bounds. A number that no fleet could have is taken to
// mean the nearest that one could.
pub spec fn real_size(current: Int) -> Int { min(max(current, 0), Size.largest()) }

pub spec fn is_usable<K: Owned + Equal>(
  inputs: Inputs<K>,
  measurement: Measurement<K>,
  metric: Metric<K>,
) -> Bool {
  age = inputs.now.micros() - measurement.at.micros()
  measurement.key == metric.key
    and measurement.value >= 0
    and -inputs.settings.max_clock_skew.micros() <= age <= metric.max_age.micros()
}

pub spec fn is_measured<K: Owned + Equal>(inputs: Inputs<K>, metric: Metric<K>) -> Bool {
  any measurement in inputs.measurements { is_usable(inputs, measurement, metric) }
}

spec fn is_unmeasured<K: Owned + Equal>(inputs: Inputs<K>, metrics: [Metric<K>]) -> Bool {
  every metric in metrics { not is_measured(inputs, metric) }
}

spec fn is_missing<K: Owned + Equal>(inputs: Inputs<K>, metric: Metric<K>) -> Bool {
  metric.is_required and not is_measured(inputs, metric)
}

pub spec fn missing_keys<K: Owned + Equal + Copy>(inputs: Inputs<K>, metrics: [Metric<K>]) -> [K] {
  metrics.filter(metric => is_missing(inputs, metric)).map(metric => metric.key)
}

pub spec fn is_blind<K: Owned + Equal>(inputs: Inputs<K>) -> Bool {
  metrics = inputs.settings.metrics
  (any metric in metrics { is_missing(inputs, metric) }) or is_unmeasured(inputs, metrics)
}

pub spec fn is_newest<K: Owned + Equal>(
  inputs: Inputs<K>,
  measurement: Measurement<K>,
  metric: Metric<K>,
) -> Bool {
  is_usable(inputs, measurement, metric) and every other in inputs.measurements {
    if is_usable(inputs, other, metric) { other.at <= measurement.at }
  }
}

// Whether this is the measurement that a metric goes by: its newest, and the highest in a tie.
pub spec fn is_chosen<K: Owned + Equal>(
  inputs: Inputs<K>,
  measurement: Measurement<K>,
  metric: Metric<K>,
) -> Bool {
  is_newest(inputs, measurement, metric) and every other in inputs.measurements {
    if is_usable(inputs, other, metric) and other.at == measurement.at {
      other.value <= measurement.value
    }
  }
}

// The whole fleet's load, if this many units were carrying it when the measurement was taken.
pub spec fn load_on<K: Owned>(units: Int, measurement: Measurement<K>, metric: Metric<K>) -> Int {
  measurement.value.units * (if metric.target is :average(_) { max(units, 1) } else { 1 })
}

// The load if nothing that could still have been starting was carrying any, whenever a resize came.
spec fn lightest_load<K: Owned>(
  inputs: Inputs<K>,
  fleet: Fleet,
  measurement: Measurement<K>,
  metric: Metric<K>,
) -> Int {
  earliest = measurement.at - inputs.settings.max_clock_skew
  latest = min(measurement.at, inputs.now)
  load_on(
    fewest_serving(fleet, earliest, latest, inputs.settings.startup_delay),
    measurement,
    metric,
  )
}

// The load if all that had been ordered was carrying some, whenever a resize came.
spec fn heaviest_load<K: Owned>(
  inputs: Inputs<K>,
  fleet: Fleet,
  measurement: Measurement<K>,
  metric: Metric<K>,
) -> Int {
  earliest = measurement.at - inputs.settings.max_clock_skew
  latest = min(measurement.at, inputs.now)
  load_on(most_serving(fleet, earliest, latest), measurement, metric)
}

// The capacity that a total load calls for. One within the tolerance calls for no change.
pub spec fn calls_for(load: Int, target: Int, current: Int, tolerance_percent: Int) -> Int {
  planned = target * current
  if target <= 0 or (load - planned).abs() * 100 <= planned * tolerance_percent { return current }
  min(load.ceil_div(target), Size.largest())
}

// The capacity that one measurement asks for. An average could be over any number of units in a
// range, and asks for the smallest change that any of them calls for.
pub spec fn asks_for<K: Owned>(
  inputs: Inputs<K>,
  fleet: Fleet,
  measurement: Measurement<K>,
  metric: Metric<K>,
) -> Int {
  load = lightest_load(inputs, fleet, measurement, metric)
  low = calls_for(load, target_units(metric), inputs.current, inputs.settings.tolerance_percent)
  min(max(inputs.current, low), could_ask_for(inputs, fleet, measurement, metric))
}

// The capacity that it calls for if an average is over the most units that it could be.
pub spec fn could_ask_for<K: Owned>(
  inputs: Inputs<K>,
  fleet: Fleet,
  measurement: Measurement<K>,
  metric: Metric<K>,
) -> Int {
  load = heaviest_load(inputs, fleet, measurement, metric)
  calls_for(load, target_units(metric), inputs.current, inputs.settings.tolerance_percent)
}

// Whether one of these metrics asks for this demand under its name, and none asks for more. There's
// no demand only if none of them was measured.
pub spec fn is_hungriest<K: Owned + Equal>(
  inputs: Inputs<K>,
  fleet: Fleet,
  metrics: [Metric<K>],
  hungriest: Demand<K>?,
) -> Bool {
  demand = hungriest else return is_unmeasured(inputs, metrics)

  is_asked_for = any metric in metrics {
    metric.key == demand.metric and any measurement in inputs.measurements {
      is_chosen(inputs, measurement, metric)
        and asks_for(inputs, fleet, measurement, metric) == demand.capacity
    }
  }

  is_asked_for and every metric in metrics {
    every measurement in inputs.measurements {
      if is_chosen(inputs, measurement, metric) {
        asks_for(inputs, fleet, measurement, metric) <= demand.capacity
      }
    }
  }
}

// Whether no metric needed more than this capacity, whichever size an average was of.
pub spec fn needs_no_more<K: Owned + Equal>(
  inputs: Inputs<K>,
  fleet: Fleet,
  capacity: Int,
) -> Bool {
  every metric in inputs.settings.metrics {
    every measurement in inputs.measurements {
      if is_chosen(inputs, measurement, metric) {
        could_ask_for(inputs, fleet, measurement, metric) <= capacity
      }
    }
  }
}

// Whether this capacity keeps a metric at or under its target, even with the heaviest load.
pub spec fn carries<K: Owned + Equal>(
  inputs: Inputs<K>,
  fleet: Fleet,
  metric: Metric<K>,
  capacity: Int,
) -> Bool {
  every measurement in inputs.measurements {
    if is_newest(inputs, measurement, metric) {
      heaviest_load(inputs, fleet, measurement, metric) <= target_units(metric) * capacity
    }
  }
}

// Whether a metric needs the last unit of this capacity, even with the lightest load.
pub spec fn needs_all<K: Owned + Equal>(
  inputs: Inputs<K>,
  fleet: Fleet,
  metric: Metric<K>,
  capacity: Int,
) -> Bool {
  any measurement in inputs.measurements {
    is_newest(inputs, measurement, metric)
      and lightest_load(inputs, fleet, measurement, metric) > target_units(metric) * (capacity - 1)
  }
}

// Whether a usable measurement could depend on how large the fleet was at this moment.
pub spec fn still_matters<K: Owned>(at: Moment, settings: Settings<K>, now: Moment) -> Bool {
  any metric in settings.metrics {
    now.micros() - at.micros()
      <= metric.max_age.micros()
        + settings.max_clock_skew.micros()
        + settings.startup_delay.micros()
  }
}

pub spec fn permits(limit: StepLimit, from: Int, change: Int) -> Bool {
  match limit {
    :unlimited => true
    :units(units) => change <= units
    :percent(percent, at_least) => change <= at_least or change * 100 <= from * percent
  }
}

// Whether the step limit would let a call recommend one unit more than this capacity.
pub spec fn allows_one_more<K: Owned>(inputs: Inputs<K>, capacity: Int) -> Bool {
  permits(inputs.settings.up_step, inputs.current, capacity + 1 - inputs.current)
}

// Whether it would let it recommend one less.
pub spec fn allows_one_less<K: Owned>(inputs: Inputs<K>, capacity: Int) -> Bool {
  permits(inputs.settings.down_step, inputs.current, inputs.current - (capacity - 1))
}

// A window of 0 is turned off. If the clock was set back, `since` may be later than now.
pub spec fn is_within(window: Duration, since: Moment, now: Moment) -> Bool {
  window > 0s and now.micros() - since.micros() <= window.micros()
}
