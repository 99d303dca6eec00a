// Says how much capacity should be running now, given measurements of the load.

pub module

// A user's release checks the generic code again for their key type, and rejects a guard there
// whose proof needs our claims. So what that code calls has a `proved require` in place of a
// `require`.
must not panic

import json { Json }
import zone { Zone }
import ./rules/clocks { zone_named }
import ./rules/fleet { Fleet }
import ./rules/fleet_terms
import ./rules/limits
import ./rules/schedule
import ./rules/schedule_terms { is_floor, is_in_force, is_next, is_valid_schedule }
import ./rules/settings as config
import ./rules/steps
import ./rules/terms {
  allows_one_less, allows_one_more, carries, inputs_of, is_blind, is_hungriest, is_valid, is_within,
  missing_keys, needs_all, needs_no_more, permits, real_size, still_matters,
}
import ./rules/tracking { Inputs }
import ./rules/window { Window }

part rules/state_terms

pub type Amount = config.Amount
pub type Demand<K: Owned> = tracking.Demand<K>
pub type Entry = schedule.Entry
pub type Measurement<K: Owned> = tracking.Measurement<K>
pub type Metric<K: Owned> = config.Metric<K>
pub type Period = schedule.Period
pub type Reason = limits.Reason
pub type Scheduled = schedule.Scheduled
pub type Settings<K: Owned> = config.Settings<K>
pub type SettingsError = config.SettingsError
pub type StepLimit = steps.StepLimit
pub type Target = config.Target
pub type Weekday = schedule.Weekday
pub type Weekly = schedule.Weekly
pub type When = schedule.When

// Settings that have been checked. K is the type that names the metrics.
pub type Policy<K: Owned + Equal> { pub readonly settings: Settings<K>, zone: Zone }
  claim is_valid(@settings) and is_valid_schedule(@settings.schedule)

// The zone follows from its name in the settings.
pub Policy<K: Owned + Equal> is Equal {
  fn equals(self, other: Policy<K>) -> Bool { @settings == other.settings }
}

pub fn Policy.new(take settings: Settings<K>) -> Policy<K> fails SettingsError {
  spec named = zone_named(old settings.time_zone)

  claim succeeds
    == (is_valid(old settings) and is_valid_schedule(old settings.schedule) and named is not none)
  claim if succeeds { identical(result.settings, old settings) }
  claim if succeeds { named is some(zone) and identical(result.zone, zone) }

  if settings.problem() is some(problem) { fail problem }
  zone = zone_named(settings.time_zone) else fail :unknown_time_zone
  Policy { settings, zone }
}

// What one call leaves for the next. Keep one for each fleet.
pub type State {
  // The scale-down window, and the scale-up one.
  peaks: Window,
  dips: Window,
  fleet: Fleet,
  // What the latest call recommended. A state that was saved without it expects no change.
  recommended: Size? = none,
}

// A program that exits between calls can save its state. The format has its own name for the dips.
pub State is Json { dips as "troughs" }

pub fn State.new() -> State {
  claim result.is_new() and every at: Moment { not result.has_seen(at) }

  State { peaks: Window {}, dips: Window {}, fleet: Fleet.new() }
}

// Nothing is known of the time before the first call, or of a pause in the calls. So that a restart
// can't cut the scale-down window short, the first is taken to have needed all of the current
// capacity, and the second as much as the last call did.
fn State.unseen_demand(self, clamped: Size, now: Moment, down_window: Duration) -> Size? {
  last = @peaks.samples.last() else return clamped
  if now - last.at > down_window { last.capacity } else { none }
}

// Brings both windows up to the present.
fn State.advance_windows<K: Owned>(edit self, settings: Settings<K>, clamped: Size, now: Moment) {
  spec down = settings.down_window
  spec up = settings.up_window

  claim if (old self).is_new() and down > 0s { @remembers(now, clamped) }
  claim every demand: Int {
    if (old self).renews(down, now, demand) { @remembers(now, demand) }
  }

  // They keep what's still within them.
  claim every since: Moment {
    every demand: Int {
      if (old self).remembers(since, demand) and is_within(down, since, now) {
        @remembers(min(since, now), demand)
      }
    }
  }

  claim every since: Moment {
    every dip: Int {
      if (old self).remembers_dip(since, dip) and is_within(up, since, now) {
        @remembers_dip(min(since, now), dip)
      }
    }
  }

  // They hold nothing else.
  claim every sample in @peaks.samples {
    sample.at <= now
      and is_within(down, sample.at, now)
      and ((old self).remembers(sample.at, sample.capacity)
        or ((old self).is_new() and sample.capacity == clamped)
        or (old self).renews(down, now, sample.capacity))
  }

  claim every sample in @dips.samples {
    sample.at <= now
      and is_within(up, sample.at, now)
      and (old self).remembers_dip(sample.at, sample.capacity)
  }

  if @unseen_demand(clamped, now, settings.down_window) is some(demand) {
    @peaks.add_peak(now, demand)
  }

  @peaks.advance(now, settings.down_window)
  @dips.advance(now, settings.up_window)
}

fn State.advance_fleet(edit self, current: Int, now: Moment, memory: Duration) {
  is_recommended = @recommended is some(capacity) and capacity == current

  // An average is over the units that were really there, whatever the bounds allow.
  @fleet.advance(now, current.clamp(0, Size.largest()), is_recommended, memory)
}

fn State.remember(edit self, situation: limits.Situation, could_ask_for: Size, now: Moment) {
  if situation.is_blind {
    // The real demand is unknown. It delays a fall once the data is back, but never a rise, since
    // an overloaded fleet is the likeliest to lose measurements.
    @peaks.add_peak(now, max(situation.demand, situation.current))
  } else {
    @peaks.add_peak(now, situation.demand)

    // A demand may be low just because an average's size is in doubt, and that mustn't delay a
    // rise.
    @dips.add_dip(now, could_ask_for)
  }
}

pub data Decision<K: Owned> {
  // How much should be running. This is the whole amount, and not a change to it.
  capacity: Size,
  reason: Reason,
  // What the hungriest metric asked for, or none if no metric had a usable measurement.
  demand: Demand<K>?,
  // The required metrics that had no usable measurement.
  missing: List<K>,
  // How much of `current`, as it was passed, is still starting.
  starting: Size,
  // The entry that sets the floor, even if the load needs more, or none if no entry is in force.
  scheduled: Scheduled?,
  // The earliest moment after this call at which an entry comes into force, if any will.
  next_scheduled: Moment?,
  // Pass this to the next call.
  state: State,
}

// Recommends a capacity. The measurements may be in any order, and each metric uses its newest
// usable one. `current` is all the capacity that has been ordered, including what's still starting.
// It's trusted, and -1 means an empty fleet, so skip the call if you don't know it.
pub fn Policy.decide<K: Owned + Equal + Copy>(
  self,
  take state: State,
  measurements: [Measurement<K>],
  current: Int,
  now: Moment,
) -> Decision<K> {
  spec inputs = inputs_of(@settings, measurements, current, now)
  spec from = inputs.current

  claim @settings.min <= result.capacity <= @settings.max
  claim if is_blind(inputs) { result.capacity >= from }
  claim permits(@settings.up_step, from, result.capacity - from)
  claim permits(@settings.down_step, from, from - result.capacity)

  // The floor and the next entry depend only on the settings and the time.
  spec floor = result.scheduled?.capacity else 0
  claim is_floor(result.scheduled, @settings.schedule, @zone, @settings.startup_delay, now)
  claim is_next(result.next_scheduled, @settings.schedule, @zone, @settings.startup_delay, now)

  // Only the maximum or the step limit keeps the capacity below the floor.
  claim result.capacity >= min(floor, @settings.max) or not allows_one_more(inputs, result.capacity)

  // Only the step limit keeps a blind call below the fallback.
  spec fallback = if is_blind(inputs) { @settings.fallback else 0 } else { 0 }
  claim result.capacity >= fallback or not allows_one_more(inputs, result.capacity)

  // The reason says whether it got there, unless the clamp made the whole change.
  spec is_only_clamped = result.capacity == from and from != current
  claim (result.reason is :fallback)
    == (is_blind(inputs) and @settings.fallback == result.capacity and not is_only_clamped)
  claim if result.capacity < fallback and not is_only_clamped { result.reason is :up_step }

  // The most that may be recommended without a load that needs it.
  spec allowed = max(from, max(floor, fallback))

  // The demand is exactly what the hungriest metric asks for.
  claim is_hungriest(inputs, result.state.fleet, @settings.metrics, result.demand)
  claim result.missing == missing_keys(inputs, @settings.metrics)

  // Scaling down never overloads what's left.
  claim if result.capacity < from {
    every metric in @settings.metrics {
      carries(inputs, result.state.fleet, metric, result.capacity)
    }
  }

  // Above the floor and a blind call's fallback, scaling up never orders a unit for load that
  // what's still starting will cover.
  claim if result.capacity > allowed {
    any metric in @settings.metrics {
      needs_all(inputs, result.state.fleet, metric, result.capacity)
    }
  }

  // Those rest on the fleet's history. It keeps what it had for as long as that matters, and gives
  // the time since the last call the size that the caller says it has, even outside the bounds.
  claim every at: Moment { result.state.has_seen(at) == (at <= now) }
  claim every at: Moment {
    if at <= now and still_matters(at, @settings, now) {
      result.state.size_at(at)
        == if (old state).has_seen(at) { (old state).size_at(at) } else { real_size(current) }
    }
  }

  // It also records a change that the last call didn't recommend, and keeps it while it matters.
  claim result.state.last_saw(now, real_size(current)) and result.state.expects(result.capacity)
  claim if (old state).fleet.spans.last() is some(last)
      and last.capacity != real_size(current)
      and not (old state).expects(current) {
    result.state.was_resized(last.until, now, last.capacity, real_size(current))
  }

  claim every resize in (old state).fleet.resizes {
    if max(resize.earliest, resize.latest) <= resize.seen <= now
        and still_matters(resize.seen, @settings, now) {
      result.state.fleet.resizes.has(resize)
    }
  }

  // No other change is put in doubt.
  claim every resize in result.state.fleet.resizes {
    (any earlier in (old state).fleet.resizes { resize == earlier.no_later_than(now) })
      or (not (old state).expects(current)
        and fleet_terms.changes_by((old state).fleet, resize, now, real_size(current)))
  }

  // Nothing is ordered beyond the highest of the demand, the floor and a blind call's fallback.
  // Only a bound, a step limit or a demand within the window keeps the capacity from reaching the
  // demand, or on the way down, the floor, missing data, a new state or the last demand before a
  // pause.
  claim result.capacity <= max(allowed, result.demand?.capacity else from)
  claim if result.demand is some(demand) {
    result.capacity >= min(demand.capacity, @settings.max)
      or not allows_one_more(inputs, result.capacity)
      or (@settings.up_window > 0s
        and (old state).remembers_dip(now - @settings.up_window, result.capacity))
  }

  claim if result.demand is some(demand) {
    result.capacity <= max(demand.capacity, @settings.min)
      or result.capacity <= floor
      or not allows_one_less(inputs, result.capacity)
      or is_blind(inputs)
      or (old state).renews(@settings.down_window, now, result.capacity)
      or (@settings.down_window > 0s
        and ((old state).is_new()
          or (old state).remembers(now - @settings.down_window, result.capacity)))
  }

  // No fall goes below this call's demand, now or for as long as it's in the window.
  claim if result.demand is some(demand) {
    result.capacity >= min(from, demand.capacity) and result.state.remembers(now, demand.capacity)
  }

  // Nor below the current capacity, if the state is new or the call was held for missing data.
  claim if is_blind(inputs) or ((old state).is_new() and @settings.down_window > 0s) {
    result.capacity >= from and result.state.remembers(now, from)
  }

  claim every since: Moment {
    every demand: Int {
      if (old state).remembers(since, demand) and is_within(@settings.down_window, since, now) {
        result.capacity >= min(from, demand) and result.state.remembers(min(since, now), demand)
      }
    }
  }

  // The first call after a pause takes the last demand before it as made again.
  spec asked = result.demand?.capacity else from
  claim result.state.last_demanded(now, if is_blind(inputs) { max(asked, from) } else { asked })
  claim every demand: Int {
    if (old state).renews(@settings.down_window, now, demand) {
      result.capacity >= min(from, demand) and result.state.remembers(now, demand)
    }
  }

  // Likewise the most that a call could have asked for limits any rise above the floor and a blind
  // call's fallback, unless it was blind.
  claim every capacity: Size {
    if not is_blind(inputs) and @needs_no_more(capacity, measurements, result.state, current, now) {
      result.state.remembers_dip(now, capacity)
    }
  }

  claim every since: Moment {
    every dip: Int {
      if (old state).remembers_dip(since, dip) and is_within(@settings.up_window, since, now) {
        result.capacity <= max(allowed, dip) and result.state.remembers_dip(min(since, now), dip)
      }
    }
  }

  // The windows gain nothing else, so each lets go when its time is up.
  claim not result.state.is_new()
  claim every since: Moment {
    every demand: Int {
      if result.state.remembers(since, demand) and not (old state).remembers(since, demand) {
        demand <= (result.demand?.capacity else from)
          or (demand <= from and (is_blind(inputs) or (old state).is_new()))
          or (old state).renews(@settings.down_window, now, demand)
      }
    }
  }

  claim every since: Moment {
    every dip: Int {
      if result.state.remembers_dip(since, dip) and not (old state).remembers_dip(since, dip) {
        not is_blind(inputs)
          and asked <= dip
          and @needs_no_more(dip, measurements, result.state, current, now)
      }
    }
  }

  // Nor do they hold anything from the future.
  claim every since: Moment {
    every capacity: Int {
      if result.state.remembers(since, capacity) or result.state.remembers_dip(since, capacity) {
        since <= now
      }
    }
  }

  // `clamp` has a `require`, which a user's release couldn't prove.
  clamped: Size = min(max(current, @settings.min), @settings.max)
  state.advance_windows(@settings, clamped, now)
  state.advance_fleet(current, now, @settings.lookback())
  survey = tracking.survey(
    Inputs { settings: @settings, measurements, current: clamped, now },
    state.fleet,
  )
  scheduled = schedule.floor(@settings.schedule, @zone, @settings.startup_delay, now)
  situation = limits.Situation {
    current: clamped,
    unclamped: current,
    demand: survey.hungriest?.capacity else clamped,
    is_blind: survey.is_blind(),
    recent_dip: state.dips.lowest(),
    recent_peak: state.peaks.highest(),
    floor: scheduled?.capacity else 0,
  }

  state.remember(situation, survey.could_ask_for, now)
  limits.Recommendation { capacity, reason } = limits.restrain(@settings, situation)
  state.recommended = capacity
  Decision {
    capacity,
    reason,
    demand: survey.hungriest,
    missing: survey.missing,
    starting: state.fleet.starting(now, @settings.startup_delay),
    scheduled,
    next_scheduled: schedule.next(@settings.schedule, @zone, @settings.startup_delay, now),
    state,
  }
}
