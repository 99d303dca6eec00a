// Says how much capacity should be running now, given measurements of the load.

pub module

import ./rules/limits
import ./rules/settings as config
import ./rules/steps
import ./rules/tracking

pub type Amount = config.Amount
pub type Demand<K: Owned> = tracking.Demand<K>
pub type Measurement<K: Owned> = tracking.Measurement<K>
pub type Metric<K: Owned> = config.Metric<K>
pub type Reason = limits.Reason
pub type Settings<K: Owned> = config.Settings<K>
pub type SettingsError = config.SettingsError
pub type StepLimit = steps.StepLimit

// Settings that have been checked. K is the type that names the metrics.
pub type Policy<K: Owned> { pub readonly settings: Settings<K> }

pub fn Policy.new<K: Owned + Equal>(take settings: Settings<K>) -> Policy<K> fails SettingsError {
  if settings.problem() is some(problem) { fail problem }
  Policy { settings }
}

pub data Decision<K: Owned> {
  // How much should be running. This is the whole amount, and not a change to it.
  capacity: Size,
  reason: Reason,
  // What the hungriest metric asked for, or none if no metric had a usable measurement.
  demand: Demand<K>?,
  // The required metrics that had no usable measurement.
  missing: List<K>,
}

// Recommends a capacity. The measurements may be in any order, and each metric uses its newest
// usable one.
pub fn Policy.decide<K: Owned + Equal + Copy>(
  self,
  measurements: [Measurement<K>],
  current: Int,
  now: Moment,
) -> Decision<K> {
  clamped: Size = current.clamp(@settings.min, @settings.max)
  survey = tracking.survey(@settings, measurements, clamped, now)
  var proposal = limits.restrain(@settings, limits.Situation {
    current: clamped,
    demand: survey.hungriest?.capacity else clamped,
    is_data_missing: survey.is_incomplete(),
  })

  // If the clamp made the whole change, then the bound is the reason for it.
  if proposal.capacity == clamped and clamped != current {
    proposal.reason = if current < clamped { :minimum } else { :maximum }
  }

  Decision {
    capacity: proposal.capacity,
    reason: proposal.reason,
    demand: survey.hungriest,
    missing: survey.missing,
  }
}
