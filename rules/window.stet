// What recent calls left in a stabilisation window. The scale-down window holds peaks, which are
// their demands. The scale-up window holds dips, which are the most that they could have asked for.
import json { Json }

pub data Sample { at: Moment, capacity: Size }

// Saved states use this name for both kinds.
pub Sample is Json { capacity as "demand" }

// A window holds either peaks or dips. It drops each sample that a newer one beats, so it never
// holds the same capacity twice, and a steady load takes one sample. The last is always the latest.
pub data Window { samples: List<Sample> = [] }

// Whether this holds a peak at least this high, from this time or later.
pub spec fn Window.has_peak(self, since: Moment, capacity: Int) -> Bool {
  any sample in @samples { sample.at >= since and sample.capacity >= capacity }
}

// Whether this holds a dip at least this low, from this time or later.
pub spec fn Window.has_dip(self, since: Moment, capacity: Int) -> Bool {
  any sample in @samples { sample.at >= since and sample.capacity <= capacity }
}

// Forgets the samples that are more than `span` old. A span of 0 forgets them all.
pub fn Window.advance(edit self, now: Moment, span: Duration) {
  // If the clock was set back, a sample from "the future" gets one more span from now. Dropping it
  // could scale down too soon, and leaving it would freeze the capacity until the clock caught up.
  @samples = @samples
    .filter(sample => span > 0s and now - sample.at <= span)
    .map(sample => Sample { at: min(sample.at, now), capacity: sample.capacity })
}

pub fn Window.add_peak(edit self, now: Moment, capacity: Size) {
  @samples.retain(sample => sample.capacity > capacity)
  @samples.push(Sample { at: now, capacity })
}

pub fn Window.add_dip(edit self, now: Moment, capacity: Size) {
  // The new sample stands in for any that it drops, and nothing else is gained.
  claim every since: Moment {
    every dip: Int {
      if since <= now {
        @has_dip(since, dip) == ((old self).has_dip(since, dip) or capacity <= dip)
      } else if @has_dip(since, dip) {
        (old self).has_dip(since, dip)
      }
    }
  }

  @samples.retain(sample => sample.capacity < capacity)
  @samples.push(Sample { at: now, capacity })
}

pub fn Window.highest(self) -> Size? { @samples.max_by(sample => sample.capacity)?.capacity }

pub fn Window.lowest(self) -> Size? { @samples.min_by(sample => sample.capacity)?.capacity }
