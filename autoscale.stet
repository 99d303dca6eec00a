// Says how much capacity should be running now, given measurements of the load.

pub module

import ./rules/settings as config

pub type Amount = config.Amount
pub type Metric<K: Owned> = config.Metric<K>
pub type Settings<K: Owned> = config.Settings<K>
pub type SettingsError = config.SettingsError

// Settings that have been checked. K is the type that names the metrics.
pub type Policy<K: Owned> { pub readonly settings: Settings<K> }

pub fn Policy.new<K: Owned + Equal>(take settings: Settings<K>) -> Policy<K> fails SettingsError {
  if settings.problem() is some(problem) { fail problem }
  Policy { settings }
}
