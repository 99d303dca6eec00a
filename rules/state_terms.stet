// The terms that let a claim look inside a Policy or a State, whose fields are private.
part of autoscale

pub spec fn Policy.is_in_force(self, entry: Entry, now: Moment) -> Bool {
  is_in_force(entry, @zone, @settings.startup_delay, now)
}

// This holds of any two policies that `Policy.new` made with the same `time_zone`.
pub spec fn Policy.has_zone_of(self, other: Policy<K>) -> Bool { identical(@zone, other.zone) }

// Whether the call that left this state needed no more than this capacity, whichever size its
// averages were of.
pub spec fn Policy.needs_no_more(
  self,
  capacity: Int,
  measurements: [Measurement<K>],
  state: State,
  current: Int,
  now: Moment,
) -> Bool {
  needs_no_more(inputs_of(@settings, measurements, current, now), state.fleet, capacity)
}

pub spec fn State.is_new(self) -> Bool { @peaks.samples.is_empty() }

// Whether a demand at least this high is remembered, from this time or later.
pub spec fn State.remembers(self, since: Moment, demand: Int) -> Bool {
  @peaks.has_peak(since, demand)
}

// Whether the scale-up window remembers a call, from this time or later, that could have asked for
// no more than this.
pub spec fn State.remembers_dip(self, since: Moment, capacity: Int) -> Bool {
  @dips.has_dip(since, capacity)
}

// Whether the latest call came at this moment, and counted as this demand.
pub spec fn State.last_demanded(self, at: Moment, demand: Int) -> Bool {
  @peaks.samples.last() is some(last) and last.at == at and last.capacity == demand
}

// Whether a call at this time ends a pause, which brings back a demand at least this high.
pub spec fn State.renews(self, window: Duration, now: Moment, demand: Int) -> Bool {
  @peaks.samples.last() is some(last) and 0s < window < now - last.at and last.capacity >= demand
}

// Whether the latest call came at this moment or after it.
pub spec fn State.has_seen(self, at: Moment) -> Bool { fleet_terms.has_seen(@fleet, at) }

// How many units had been ordered at this moment.
pub spec fn State.size_at(self, at: Moment) -> Int { fleet_terms.size_at(@fleet, at) }

// Whether the latest call came at this moment, with this many units.
pub spec fn State.last_saw(self, at: Moment, size: Int) -> Bool {
  @fleet.spans.last() is some(last) and last.until == at and last.capacity == size
}

// Whether the latest call recommended this capacity.
pub spec fn State.expects(self, capacity: Int) -> Bool {
  @recommended is some(recommended) and recommended == capacity
}

// Whether an unexpected change is remembered, as having come between calls at these times.
pub spec fn State.was_resized(self, after: Moment, seen: Moment, from: Int, to: Int) -> Bool {
  any resize in @fleet.resizes { fleet_terms.is_between(resize, after, seen, from, to) }
}

// Whether two states have recorded the same history of the fleet.
pub spec fn State.has_fleet_of(self, other: State) -> Bool { identical(@fleet, other.fleet) }

// Whether their windows hold the same peaks and dips.
pub spec fn State.has_windows_of(self, other: State) -> Bool {
  identical(@peaks, other.peaks) and identical(@dips, other.dips)
}
