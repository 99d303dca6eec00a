// The demands of recent calls, for a stabilisation window.

pub data Sample { at: Moment, demand: Size }

// A window is used either for its highest demand or for its lowest. It drops each sample that a
// newer one beats, so it never holds the same demand twice, and a steady load takes one sample. The
// last sample is always the latest.
pub data Window { samples: List<Sample> = [] }

// Whether this holds a demand at least this high, from this time or later.
pub spec fn Window.covers(self, since: Moment, demand: Int) -> Bool {
  any sample in @samples { sample.at >= since and sample.demand >= demand }
}

// Whether this holds a demand at least this low, from this time or later.
pub spec fn Window.dips_to(self, since: Moment, demand: Int) -> Bool {
  any sample in @samples { sample.at >= since and sample.demand <= demand }
}

// Forgets the samples that are more than `span` old. A span of 0 forgets them all.
pub fn Window.advance(edit self, now: Moment, span: Duration) {
  // If the clock was set back, a sample from "the future" gets one more span from now. Dropping it
  // could scale down too soon, and leaving it would freeze the capacity until the clock caught up.
  @samples = @samples
    .filter(sample => span > 0s and now - sample.at <= span)
    .map(sample => Sample { at: min(sample.at, now), demand: sample.demand })
}

pub fn Window.add_peak(edit self, now: Moment, demand: Size) {
  @samples.retain(sample => sample.demand > demand)
  @samples.push(Sample { at: now, demand })
}

pub fn Window.add_trough(edit self, now: Moment, demand: Size) {
  @samples.retain(sample => sample.demand < demand)
  @samples.push(Sample { at: now, demand })
}

pub fn Window.highest(self) -> Size? { @samples.max_by(sample => sample.demand)?.demand }

pub fn Window.lowest(self) -> Size? { @samples.min_by(sample => sample.demand)?.demand }
