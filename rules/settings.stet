// What a user configures, and which settings are refused.
import ./schedule { Entry }
import ./schedule_terms { is_valid_schedule }
import ./steps { StepLimit }

// A measured value or a target, in whatever unit the metric has. It's a Decimal so that a load
// which is an exact multiple of its target never rounds up to one unit too many.
pub type Amount = Decimal(6)

pub type Target =
  // The metric is a total for the whole fleet, such as requests a second, and one unit should carry
  // this much of it.
  | per_unit(Amount)
  // The metric is an average over the units that have started, such as CPU use, and should be this.
  | average(Amount)

pub fn Target.amount(self) -> Amount {
  match self {
    :per_unit(amount) | :average(amount) => amount
  }
}

pub data Metric<K: Owned> {
  key: K,
  target: Target,
  // While a required metric has no usable measurement, capacity never falls. An optional one is
  // just left out.
  is_required: Bool = true,
  // A measurement that's older than this is stale.
  max_age: Duration = 2m,
}

pub data Settings<K: Owned> {
  min: Size,
  max: Size,
  metrics: List<Metric<K>>,
  // A load within this percentage of its target asks for no change.
  tolerance_percent: Int = 10,
  // How long new capacity takes before it carries any load.
  startup_delay: Duration = 0s,
  // Capacity rises no higher than what each call within this long could have asked for, unless that
  // call was blind.
  up_window: Duration = 0s,
  // Capacity falls no lower than the highest demand within this long.
  down_window: Duration = 5m,
  up_step: StepLimit = :unlimited,
  down_step: StepLimit = :unlimited,
  // How far a measurement's clock may be ahead of the caller's. One that's dated any later isn't
  // used, since it would hide every real measurement and never go stale.
  max_clock_skew: Duration = 5s,
  // Capacity to have ready at known times, whatever the load.
  schedule: List<Entry> = [],
  // The IANA name of the zone that the weekly entries are in, such as "America/New_York".
  time_zone: Text = "UTC",
  // The least to run in a blind call, which is one where a required metric has no usable
  // measurement, or no metric has one.
  fallback: Size? = none,
}

// A case that holds a number gives a position in `Settings.metrics` or `Settings.schedule`, counted
// from 0.
pub type SettingsError =
  | min_above_max
  | no_metrics
  | duplicate_metric(Size)
  | target_not_positive(Size)
  | negative_max_age(Size)
  | tolerance_out_of_range
  | negative_startup_delay
  | negative_window
  | negative_clock_skew
  | step_can_stall
  | unknown_time_zone
  | duplicate_entry(Size)
  | negative_lead(Size)
  | end_not_after_start(Size)
  | no_weekday(Size)
  | fallback_out_of_range

pub SettingsError is Shown {
  fn text(self) -> Text {
    match self {
      :min_above_max => "min is above max"
      :no_metrics => "there must be at least one metric"
      :duplicate_metric(at) => "metrics[{at}] has the same key as an earlier metric"
      :target_not_positive(at) => "the target of metrics[{at}] must be above 0"
      :negative_max_age(at) => "the max_age of metrics[{at}] can't be negative"
      :tolerance_out_of_range => "tolerance_percent must be from 0 to 99"
      :negative_startup_delay => "startup_delay can't be negative"
      :negative_window => "up_window and down_window can't be negative"
      :negative_clock_skew => "max_clock_skew can't be negative"
      :step_can_stall => "a step limit in percent must allow at least 1 unit"
      :unknown_time_zone => "time_zone must be an IANA name, such as America/New_York"
      :duplicate_entry(at) => "schedule[{at}] has the same name as an earlier entry"
      :negative_lead(at) => "the lead of schedule[{at}] can't be negative"
      :end_not_after_start(at) => "schedule[{at}] must end after it starts"
      :no_weekday(at) => "schedule[{at}] must have at least one weekday"
      :fallback_out_of_range => "fallback must be from min to max"
    }
  }
}

// Returns the first reason to refuse these settings, if there is one, apart from their time zone.
pub fn Settings.problem<K: Owned + Equal>(self) -> SettingsError? {
  if @min > @max { return :min_above_max }
  if @metrics.is_empty() { return :no_metrics }
  if @startup_delay < 0s { return :negative_startup_delay }
  if @up_window < 0s or @down_window < 0s { return :negative_window }
  if @max_clock_skew < 0s { return :negative_clock_skew }
  if @up_step.can_stall() or @down_step.can_stall() { return :step_can_stall }
  if @fallback is some(size) and not (@min <= size <= @max) { return :fallback_out_of_range }

  // At 100%, even an idle fleet would be on target, and so would never shrink.
  if not (0 <= @tolerance_percent < 100) { return :tolerance_out_of_range }

  for at, metric in @metrics {
    if metric.target.amount() <= 0 { return :target_not_positive(at) }
    if metric.max_age < 0s { return :negative_max_age(at) }
    if @metrics[..at].any(earlier => earlier.key == metric.key) { return :duplicate_metric(at) }
  }

  schedule_problem(@schedule)
}

fn schedule_problem(schedule: [Entry]) -> SettingsError? {
  claim (result is none) == is_valid_schedule(schedule)

  var names = Set<Text>()
  for at, entry in schedule {
    invariant every name: Text {
      names.has(name) == any i in 0..at { schedule[i].name == name }
    }

    if names.has(entry.name) { return :duplicate_entry(at) }
    names.add(entry.name)
    if entry.lead < 0s { return :negative_lead(at) }
    match entry.when {
      :once(period) => if period.until <= period.from { return :end_not_after_start(at) }
      :weekly(weekly) => if weekly.days.is_empty() { return :no_weekday(at) }
    }
  }

  none
}

// How far back the fleet's size matters: to a start-up delay before the oldest usable measurement.
pub fn Settings.lookback(self) -> Duration {
  claim every metric in @metrics { result >= metric.max_age + @max_clock_skew + @startup_delay }

  var oldest = 0s
  for metric in @metrics { oldest = max(oldest, metric.max_age) }
  oldest + @max_clock_skew + @startup_delay
}
