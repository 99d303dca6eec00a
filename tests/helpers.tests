import autoscale { Metric, Settings }

pub type Signal = requests | queue | cpu

// From 2 to 100 servers, which each take 10 requests a second. Each test turns on what it's about.
pub fn plain() -> Settings<Signal> {
  Settings {
    min: 2,
    max: 100,
    metrics: [Metric { key: :requests, target: 10 }],
    tolerance_percent: 0,
  }
}
