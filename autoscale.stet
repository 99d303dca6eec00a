// Says how much capacity should be running now, given measurements of the load.

pub module

// A user's release checks the generic code again for their key type, and rejects a guard there
// whose proof needs our claims. So what that code calls has a `proved require` in place of a
// `require`.
must not panic

import json { Json }
import zone { Zone }
import ./rules/clocks { zone_named }
import ./rules/fleet { Fleet }
import ./rules/fleet_terms
import ./rules/limits
import ./rules/schedule
import ./rules/schedule_terms { is_floor, is_in_force, is_next, is_valid_schedule }
import ./rules/settings as config
import ./rules/steps
import ./rules/terms {
  allows_one_less, allows_one_more, carries, inputs_of, is_blind, is_hungriest, is_valid, is_within,
  missing_keys, needs_all, needs_no_more, permits, real_size, still_matters,
}
import ./rules/tracking { Inputs }
import ./rules/window { Window }

part rules/decision_terms, rules/state_terms

pub type Amount = config.Amount
pub type Demand<K: Owned> = tracking.Demand<K>
pub type Entry = schedule.Entry
pub type Measurement<K: Owned> = tracking.Measurement<K>
pub type Metric<K: Owned> = config.Metric<K>
pub type Period = schedule.Period
pub type Reason = limits.Reason
pub type Scheduled = schedule.Scheduled
pub type Settings<K: Owned> = config.Settings<K>
pub type SettingsError = config.SettingsError
pub type StepLimit = steps.StepLimit
pub type Target = config.Target
pub type Weekday = schedule.Weekday
pub type Weekly = schedule.Weekly
pub type When = schedule.When

// Settings that have been checked. K is the type that names the metrics.
pub type Policy<K: Owned + Equal> { pub readonly settings: Settings<K>, zone: Zone }
  claim is_valid(@settings) and is_valid_schedule(@settings.schedule)

// The zone follows from its name in the settings.
pub Policy<K: Owned + Equal> is Equal {
  fn equals(self, other: Policy<K>) -> Bool { @settings == other.settings }
}

pub fn Policy.new(take settings: Settings<K>) -> Policy<K> fails SettingsError {
  spec named = zone_named(old settings.time_zone)

  claim succeeds
    == (is_valid(old settings) and is_valid_schedule(old settings.schedule) and named is not none)
  claim if succeeds { identical(result.settings, old settings) }
  claim if succeeds { named is some(zone) and identical(result.zone, zone) }

  if settings.problem() is some(problem) { fail problem }
  zone = zone_named(settings.time_zone) else fail :unknown_time_zone
  Policy { settings, zone }
}

// What one call leaves for the next. Keep one for each fleet.
pub type State {
  // The scale-down window, and the scale-up one.
  peaks: Window,
  dips: Window,
  fleet: Fleet,
  // What the latest call recommended. A state that was saved without it expects no change.
  recommended: Size? = none,
}

// A program that exits between calls can save its state. The format has its own name for the dips.
pub State is Json { dips as "troughs" }

pub fn State.new() -> State {
  claim result.is_new() and every at: Moment { not result.has_seen(at) }

  State { peaks: Window {}, dips: Window {}, fleet: Fleet.new() }
}

// Nothing is known of the time before the first call, or of a pause in the calls. So that a restart
// can't cut the scale-down window short, the first is taken to have needed all of the current
// capacity, and the second as much as the last call did.
fn State.unseen_demand(self, clamped: Size, now: Moment, down_window: Duration) -> Size? {
  last = @peaks.samples.last() else return clamped
  if now - last.at > down_window { last.capacity } else { none }
}

// Brings both windows up to the present.
fn State.advance_windows<K: Owned>(edit self, settings: Settings<K>, clamped: Size, now: Moment) {
  spec down = settings.down_window
  spec up = settings.up_window

  claim if (old self).is_new() and down > 0s { @remembers(now, clamped) }
  claim every demand: Int {
    if (old self).renews(down, now, demand) { @remembers(now, demand) }
  }

  // They keep what's still within them.
  claim every since: Moment {
    every demand: Int {
      if (old self).remembers(since, demand) and is_within(down, since, now) {
        @remembers(min(since, now), demand)
      }
    }
  }

  claim every since: Moment {
    every dip: Int {
      if (old self).remembers_dip(since, dip) and is_within(up, since, now) {
        @remembers_dip(min(since, now), dip)
      }
    }
  }

  // They hold nothing else.
  claim every sample in @peaks.samples {
    sample.at <= now
      and is_within(down, sample.at, now)
      and ((old self).remembers(sample.at, sample.capacity)
        or ((old self).is_new() and sample.capacity == clamped)
        or (old self).renews(down, now, sample.capacity))
  }

  claim every sample in @dips.samples {
    sample.at <= now
      and is_within(up, sample.at, now)
      and (old self).remembers_dip(sample.at, sample.capacity)
  }

  if @unseen_demand(clamped, now, settings.down_window) is some(demand) {
    @peaks.add_peak(now, demand)
  }

  @peaks.advance(now, settings.down_window)
  @dips.advance(now, settings.up_window)
}

fn State.advance_fleet(edit self, current: Int, now: Moment, memory: Duration) {
  is_recommended = @recommended is some(capacity) and capacity == current

  // An average is over the units that were really there, whatever the bounds allow.
  @fleet.advance(now, current.clamp(0, Size.largest()), is_recommended, memory)
}

fn State.remember(edit self, situation: limits.Situation, could_ask_for: Size, now: Moment) {
  if situation.is_blind {
    // The real demand is unknown. It delays a fall once the data is back, but never a rise, since
    // an overloaded fleet is the likeliest to lose measurements.
    @peaks.add_peak(now, max(situation.demand, situation.current))
  } else {
    @peaks.add_peak(now, situation.demand)

    // A demand may be low just because an average's size is in doubt, and that mustn't delay a
    // rise.
    @dips.add_dip(now, could_ask_for)
  }
}

pub data Decision<K: Owned> {
  // How much should be running. This is the whole amount, and not a change to it.
  capacity: Size,
  reason: Reason,
  // What the hungriest metric asked for, or none if no metric had a usable measurement.
  demand: Demand<K>?,
  // The required metrics that had no usable measurement.
  missing: List<K>,
  // How much of `current`, as it was passed, is still starting.
  starting: Size,
  // The entry that sets the floor, even if the load needs more, or none if no entry is in force.
  scheduled: Scheduled?,
  // The earliest moment after this call at which an entry comes into force, if any will.
  next_scheduled: Moment?,
  // Pass this to the next call.
  state: State,
}

// Recommends a capacity. The measurements may be in any order, and each metric uses its newest
// usable one. `current` is all the capacity that has been ordered, including what's still starting.
// It's trusted, and -1 means an empty fleet, so skip the call if you don't know it.
pub fn Policy.decide<K: Owned + Equal + Copy>(
  self,
  take state: State,
  measurements: [Measurement<K>],
  current: Int,
  now: Moment,
) -> Decision<K> {
  spec inputs = inputs_of(@settings, measurements, current, now)
  spec from = inputs.current

  // These are SPEC.md's four rules. First, the recommendation is within the bounds.
  claim @settings.min <= result.capacity <= @settings.max

  // Second, capacity never falls while required data is missing.
  claim if is_blind(inputs) { result.capacity >= from }

  // Third, no change exceeds its step limit.
  claim permits(@settings.up_step, from, result.capacity - from)
  claim permits(@settings.down_step, from, from - result.capacity)

  // Fourth, no fall goes below a demand within the window, whether this call's or an earlier one's.
  claim if result.demand is some(demand) { result.capacity >= min(from, demand.capacity) }
  claim every since: Moment {
    every demand: Int {
      if (old state).remembers(since, demand) and is_within(@settings.down_window, since, now) {
        result.capacity >= min(from, demand)
      }
    }
  }

  // The rest are spelled out in rules/decision_terms.stet.
  spec outcome = Outcome {
    inputs,
    zone: @zone,
    unclamped: current,
    before: old state,
    decision: result,
  }

  // The demand.
  claim outcome.reports_the_demand()
  claim outcome.never_overloads()
  claim outcome.never_overorders()
  claim outcome.rises_to_the_demand()
  claim outcome.falls_to_the_demand()

  // The scale-down window.
  claim outcome.adds_its_peak()
  claim outcome.keeps_peaks()
  claim outcome.holds_a_new_state()
  claim outcome.holds_after_a_pause()
  claim outcome.adds_no_other_peak()

  // The scale-up window.
  claim outcome.adds_its_dip()
  claim outcome.keeps_dips()
  claim outcome.waits_for_dips()
  claim outcome.adds_no_other_dip()

  // The schedule and the fallback.
  claim outcome.reports_the_schedule()
  claim outcome.reaches_the_floor()
  claim outcome.reaches_the_fallback()
  claim outcome.reports_the_fallback()

  // The fleet's history.
  claim outcome.records_the_call()
  claim outcome.keeps_sizes()
  claim outcome.adds_its_resize()
  claim outcome.keeps_resizes()
  claim outcome.adds_no_other_resize()

  // `clamp` has a `require`, which a user's release couldn't prove.
  clamped: Size = min(max(current, @settings.min), @settings.max)
  state.advance_windows(@settings, clamped, now)
  state.advance_fleet(current, now, @settings.lookback())
  given = Inputs { settings: @settings, measurements, current: clamped, now }
  survey = tracking.survey(given, state.fleet)
  scheduled = schedule.floor(@settings.schedule, @zone, @settings.startup_delay, now)
  situation = limits.Situation {
    current: clamped,
    unclamped: current,
    demand: survey.hungriest?.capacity else clamped,
    is_blind: survey.is_blind(),
    recent_dip: state.dips.lowest(),
    recent_peak: state.peaks.highest(),
    floor: scheduled?.capacity else 0,
  }

  state.remember(situation, survey.could_ask_for, now)
  limits.Recommendation { capacity, reason } = limits.restrain(@settings, situation)
  state.recommended = capacity
  Decision {
    capacity,
    reason,
    demand: survey.hungriest,
    missing: survey.missing,
    starting: state.fleet.starting(now, @settings.startup_delay),
    scheduled,
    next_scheduled: schedule.next(@settings.schedule, @zone, @settings.startup_delay, now),
    state,
  }
}
