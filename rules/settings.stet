// What a user configures, and which settings are refused.

// A measured value or a target, in whatever unit the metric has. It's a Decimal so that a load
// which is an exact multiple of its target never rounds up to one unit too many.
pub type Amount = Decimal(6)

pub data Metric<K: Owned> {
  key: K,
  // How much of the load one unit of capacity should carry.
  target: Amount,
}

pub data Settings<K: Owned> {
  min: Size,
  max: Size,
  metrics: List<Metric<K>>,
  // A load within this percentage of its target asks for no change.
  tolerance_percent: Int = 10,
}

// A case that holds a number gives the metric's position in `Settings.metrics`, counted from 0.
pub type SettingsError =
  | min_above_max
  | no_metrics
  | duplicate_metric(Size)
  | target_not_positive(Size)
  | tolerance_out_of_range

pub SettingsError is Shown {
  fn text(self) -> Text {
    match self {
      :min_above_max => "min is above max"
      :no_metrics => "there must be at least one metric"
      :duplicate_metric(at) => "metrics[{at}] has the same key as an earlier metric"
      :target_not_positive(at) => "the target of metrics[{at}] must be above 0"
      :tolerance_out_of_range => "tolerance_percent must be from 0 to 99"
    }
  }
}

// Returns the first reason to refuse these settings, if there is one.
pub fn Settings.problem<K: Owned + Equal>(self) -> SettingsError? {
  if @min > @max { return :min_above_max }
  if @metrics.is_empty() { return :no_metrics }

  // At 100%, even an idle fleet would be on target, and so would never shrink.
  if not (0 <= @tolerance_percent < 100) { return :tolerance_out_of_range }

  for at, metric in @metrics {
    if metric.target <= 0 { return :target_not_positive(at) }
    if @metrics[..at].any(earlier => earlier.key == metric.key) { return :duplicate_metric(at) }
  }

  none
}
