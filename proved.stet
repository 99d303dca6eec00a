// Laws about several calls. This file is only here for its proofs, and users can't import it.
// Each function makes some calls in turn, from any state, and returns true if they kept its law.
import ./autoscale { Decision, Measurement, Policy, Settings, State }
import ./rules/terms {
  allows_one_less, allows_one_more, inputs_of, is_blind, is_newest, is_usable, is_within, load_on,
  real_size, still_matters, target_units,
}
import ./rules/tracking { Inputs }

// Each call has its own policy, and may come at any time, even before the one that it follows.
pub data Call {
  policy: Policy<Text>,
  measurements: List<Measurement<Text>>,
  current: Int,
  now: Moment,
}

fn Call.make(self, take state: State) -> Decision<Text> {
  @policy.decide(state, @measurements, @current, @now)
}

fn Call.clamped(self) -> Int { @current.clamp(@policy.settings.min, @policy.settings.max) }

fn floor_of(decision: Decision<Text>) -> Int { decision.scheduled?.capacity else 0 }

spec fn Call.inputs(self) -> Inputs<Text> {
  inputs_of(@policy.settings, @measurements, @current, @now)
}

spec fn Call.is_blind(self) -> Bool { is_blind(@inputs()) }

// The most that a call may recommend without a load that needs it: its current capacity, the floor,
// or if it's blind, the fallback.
spec fn Call.allowed(self, decision: Decision<Text>) -> Int {
  fallback = if @is_blind() { @policy.settings.fallback else 0 } else { 0 }
  max(@clamped(), max(floor_of(decision), fallback))
}

spec fn Call.needs_no_more(self, capacity: Int, decision: Decision<Text>) -> Bool {
  @policy.needs_no_more(capacity, @measurements, decision.state, @current, @now)
}

// Whether something that happened at `since` is out of a window. One of 0 is turned off.
fn has_left(window: Duration, since: Moment, now: Moment) -> Bool {
  window == 0s or now - since > window
}

// No call scales down below the first one's demand, until that has left the scale-down window. It
// can't have left by the next call, however late, unless the window is 0. After a pause, the window
// is measured from that call, and if the clock is set back, from the earliest time. A call that was
// held for missing data counts as a demand for its current capacity.
pub fn keeps_demand(start: State, first: Call, later: [Call]) -> ProofOnly<Bool> {
  claim result

  opening = first.make(start)
  asked = opening.demand?.capacity else first.clamped()
  spec demand = if first.is_blind() { max(asked, first.clamped()) } else { asked }
  var state = opening.state, since = first.now
  spec var is_kept = true
  for at, call in later {
    invariant is_kept and state.remembers(since, demand)
    invariant if at == 0 { state.last_demanded(first.now, demand) }

    window = call.policy.settings.down_window
    if at == 0 and call.now - first.now > window { since = call.now }
    if has_left(window, since, call.now) { break }
    prove state.remembers(since, demand)
      or (since == call.now and state.renews(window, call.now, demand))
    decision = call.make(state)
    spec is_kept = is_kept and decision.capacity >= min(call.clamped(), demand)
    state = decision.state
    since = min(since, call.now)
  }

  proof_only(is_kept)
}

// If the first call needed no more than `enough`, whichever size its averages were of, then no call
// scales up above that until it has left the scale-up window, except to the floor or a blind call's
// fallback. A blind call doesn't count, since its real demand is unknown.
pub fn waits_to_rise(start: State, first: Call, later: [Call], enough: Size) -> ProofOnly<Bool> {
  claim result

  opening = first.make(start)
  spec is_limit = not first.is_blind() and first.needs_no_more(enough, opening)
  var state = opening.state, since = first.now
  spec var is_kept = true
  for call in later {
    invariant if is_limit { is_kept and state.remembers_dip(since, enough) }

    if has_left(call.policy.settings.up_window, since, call.now) { break }
    decision = call.make(state)
    spec is_kept = is_kept and decision.capacity <= max(call.allowed(decision), enough)
    state = decision.state
    since = min(since, call.now)
  }

  proof_only(is_kept or not is_limit)
}

// Both windows let go. Say that the first call comes before `since`, and that each later one isn't
// blind, and has a demand from `low` to `high`. Then once a direction's window no
// longer reaches back before `since`, only a bound, a step limit or the floor keeps the capacity
// out of that range. If a pause follows the first call, the scale-down window has to pass the call
// that ends it too. No later pause delays it, so it lets go however seldom the calls come.
pub fn lets_go(
  start: State,
  first: Call,
  later: [Call],
  since: Moment,
  low: Size,
  high: Size,
) -> ProofOnly<Bool> {
  proved require first.now < since
  proved require every call in later { not call.is_blind() }

  claim result

  var state = first.make(start).state
  spec var is_kept = true
  spec var resumed = first.now
  for at, call in later {
    invariant is_kept and not state.is_new()
    invariant not state.remembers_dip(since, low - 1) and (at > 0 or resumed == first.now)
    invariant every moment: Moment {
      every demand: Int {
        if state.remembers(moment, demand) and demand > high { moment < since or moment <= resumed }
      }
    }

    invariant every window: Duration {
      every now: Moment {
        if state.renews(window, now, high + 1) { at == 0 and now - first.now > window }
      }
    }

    spec ends_pause = at == 0 and 0s < call.policy.settings.down_window < call.now - first.now
    spec resumed = if ends_pause { call.now } else { resumed }
    decision = call.make(state)
    if decision.demand is some(demand) and not (low <= demand.capacity <= high) { break }

    spec settings = call.policy.settings
    spec has_fallen = decision.capacity <= max(high, settings.min)
      or decision.capacity <= floor_of(decision)
      or not allows_one_less(call.inputs(), decision.capacity)
    spec has_risen = decision.capacity >= min(low, settings.max)
      or not allows_one_more(call.inputs(), decision.capacity)
    spec is_kept = is_kept
      and (has_fallen
        or call.now - since < settings.down_window
        or is_within(settings.down_window, resumed, call.now))
      and (has_risen or call.now - since < settings.up_window)
    state = decision.state
  }

  proof_only(is_kept)
}

// The scale-up window only holds the fleet back for a call that wasn't blind, and that
// needed no more. Say that the first call comes before `since`, and that each later one was blind,
// or could have needed more than `held`. Then once the window no longer reaches back before
// `since`, only the maximum or the step limit stops a rise at `held` or below, short of the demand.
pub fn waits_only_for_cause(
  start: State,
  first: Call,
  later: [Call],
  since: Moment,
  held: Size,
) -> ProofOnly<Bool> {
  proved require first.now < since

  claim result

  var state = first.make(start).state
  spec var is_kept = true, has_cause = false
  for call in later {
    invariant is_kept and (has_cause or not state.remembers_dip(since, held))

    decision = call.make(state)
    spec settings = call.policy.settings
    spec is_held = decision.capacity <= held
      and decision.capacity < min(decision.demand?.capacity else 0, settings.max)
      and allows_one_more(call.inputs(), decision.capacity)
    spec is_kept = is_kept and (not is_held or has_cause or call.now - since < settings.up_window)
    spec has_cause = has_cause or (not call.is_blind() and call.needs_no_more(held, decision))
    state = decision.state
  }

  proof_only(is_kept)
}

// Whether the capacity that a call has covers the load, where each measurement was taken before
// anything that was ordered after the first call had to have started.
spec fn Call.is_covered(self, first: Call) -> Bool {
  settings = @policy.settings
  every metric in settings.metrics {
    every measurement in @measurements {
      if is_usable(@inputs(), measurement, metric) {
        elapsed = measurement.at - first.now
        (elapsed == 0s or 0s < elapsed < settings.startup_delay)
          and load_on(first.current, measurement, metric) <= target_units(metric) * @clamped()
      }
    }
  }
}

// Nothing is ordered twice. Whatever was ordered after the first call, no later call adds to it for
// a load that it will cover, except to reach the floor or a blind call's fallback. The calls here
// share a policy, and the clock doesn't go back.
pub fn never_reorders(start: State, first: Call, later: [Call]) -> ProofOnly<Bool> {
  proved require not start.has_seen(first.now)
  proved require every call in later { identical(call.policy, first.policy) }

  claim result

  var state = first.make(start).state, latest = first.now
  spec var is_kept = true
  for call in later {
    invariant is_kept and first.now <= latest and state.has_seen(first.now)
    invariant if still_matters(first.now, first.policy.settings, latest) {
      state.size_at(first.now) == real_size(first.current)
    }

    if call.now < latest { break }
    decision = call.make(state)
    spec allowed = call.allowed(decision)
    spec is_kept = is_kept and (decision.capacity <= allowed or not call.is_covered(first))
    state = decision.state
    latest = call.now
  }

  proof_only(is_kept)
}

// Whether this capacity carries the load of each newest measurement that may have been taken
// between two calls, if this many units were reporting it.
spec fn Call.carries(self, capacity: Int, units: Int, first: Call, second: Call) -> Bool {
  settings = @policy.settings
  every metric in settings.metrics {
    every measurement in @measurements {
      if is_newest(@inputs(), measurement, metric)
          and first.now < measurement.at
          and measurement.at - second.now < settings.max_clock_skew {
        load_on(real_size(units), measurement, metric) <= target_units(metric) * capacity
      }
    }
  }
}

// Whether some newest measurement needs the last unit of this capacity, if this many units were
// reporting it, or else is from before two calls or from after what the second saw had started.
spec fn Call.needs(self, capacity: Int, units: Int, first: Call, second: Call) -> Bool {
  settings = @policy.settings
  any metric in settings.metrics {
    any measurement in @measurements {
      is_newest(@inputs(), measurement, metric)
        and (measurement.at <= first.now
          or measurement.at - second.now >= settings.max_clock_skew + settings.startup_delay
          or load_on(real_size(units), measurement, metric) > target_units(metric) * (capacity - 1))
    }
  }
}

// An unexpected change may have come at any moment between the first call and the next. Whichever
// size an average from that time was of, no call cuts below what its load needs, or orders a unit
// above the floor and a blind call's fallback that its load doesn't need. The later calls share a
// policy, and the clock doesn't go back.
pub fn suits_either_size(start: State, first: Call, later: [Call], units: Int) -> ProofOnly<Bool> {
  proved require later.size > 0 and first.now < later[0].now
  proved require units == first.current or units == later[0].current
  proved require every call in later { identical(call.policy, later[0].policy) }

  claim result

  opening = first.make(start)
  second = later[0]
  spec recommended = opening.capacity
  spec old_size = real_size(first.current)
  spec new_size = real_size(second.current)
  spec is_unexpected = new_size != old_size and second.current != recommended

  var state = opening.state, latest = second.now
  spec var is_kept = true
  for at, call in later {
    invariant second.now <= latest and (is_kept or not is_unexpected)
    invariant if at == 0 {
      state.last_saw(first.now, old_size) and state.expects(recommended)
    } else if is_unexpected and still_matters(second.now, second.policy.settings, latest) {
      state.was_resized(first.now, second.now, old_size, new_size)
    }

    if call.now < latest { break }
    decision = call.make(state)
    capacity = decision.capacity
    spec is_enough = capacity >= call.clamped() or call.carries(capacity, units, first, second)
    spec is_needed =
      capacity <= call.allowed(decision) or call.needs(capacity, units, first, second)

    // The resize is remembered for as long as a measurement from its time is usable, and so bounds
    // both a fall and a rise.
    prove if is_unexpected and still_matters(second.now, call.policy.settings, call.now) {
      decision.state.was_resized(first.now, second.now, old_size, new_size)
    }

    prove if is_unexpected { is_enough }
    prove if is_unexpected { is_needed }

    spec is_kept = is_kept and is_enough and is_needed
    state = decision.state
    latest = call.now
  }

  proof_only(is_kept or not is_unexpected)
}

// While an entry is in force, only the maximum or the step limit keeps a call below its capacity.
pub fn meets_schedule(start: State, call: Call) -> ProofOnly<Bool> {
  claim result

  capacity = call.make(start).capacity
  spec settings = call.policy.settings
  proof_only(
    every entry in settings.schedule {
      if call.policy.is_in_force(entry, call.now) and capacity < entry.capacity {
        capacity == settings.max or not allows_one_more(call.inputs(), capacity)
      }
    }
  )
}

// A schedule never lowers an answer, and raises one no higher than an entry that's in force.
pub fn only_raises(start: State, call: Call, bare: Policy<Text>) -> ProofOnly<Bool> {
  proved require identical(bare.settings, Settings { ..call.policy.settings, schedule: [] })

  claim result

  scheduled = call.make(start)
  unscheduled = bare.decide(start, call.measurements, call.current, call.now)

  // Both calls see the same fleet, and so find the same demand.
  prove bare.settings.lookback() == call.policy.settings.lookback()
  prove scheduled.state.has_fleet_of(unscheduled.state)
  prove scheduled.demand?.capacity == unscheduled.demand?.capacity
  prove scheduled.capacity >= unscheduled.capacity

  spec is_raised = any entry in call.policy.settings.schedule {
    call.policy.is_in_force(entry, call.now)
      and unscheduled.capacity < scheduled.capacity <= entry.capacity
  }

  proof_only(scheduled.capacity == unscheduled.capacity or is_raised)
}

// A program can sleep until `next_scheduled`, since whatever is in force before then already was.
pub fn can_wait(start: State, call: Call, later: Moment) -> ProofOnly<Bool> {
  claim result

  next = call.make(start).next_scheduled
  spec is_asleep = call.now <= later and if next is some(at) { later < at }
  proof_only(
    every entry in call.policy.settings.schedule {
      if is_asleep and call.policy.is_in_force(entry, later) {
        call.policy.is_in_force(entry, call.now)
      }
    }
  )
}

// A blind call never leaves the fleet below the fallback, unless the step limit prevents reaching
// it, and never cuts a fleet that's above it.
pub fn meets_fallback(start: State, call: Call) -> ProofOnly<Bool> {
  claim result

  capacity = call.make(start).capacity
  spec settings = call.policy.settings
  proof_only(
    if call.is_blind() and settings.fallback is some(fallback) {
      capacity >= call.clamped()
        and (capacity >= fallback or not allows_one_more(call.inputs(), capacity))
    }
  )
}

// A fallback only changes the capacity of a blind call that wouldn't get more without it. It never
// lowers that, or raises it above the fallback. Even then, it isn't a demand.
pub fn only_when_blind(start: State, call: Call, bare: Policy<Text>) -> ProofOnly<Bool> {
  proved require identical(bare.settings, Settings { ..call.policy.settings, fallback: none })
  proved require bare.has_zone_of(call.policy)

  claim result

  backed = call.make(start)
  plain = bare.decide(start, call.measurements, call.current, call.now)

  // Both calls see the same fleet, and so find the same demand.
  prove bare.settings.lookback() == call.policy.settings.lookback()
  prove backed.state.has_fleet_of(plain.state)
  prove backed.demand?.capacity == plain.demand?.capacity
  prove backed.scheduled == plain.scheduled
  prove backed.state.has_windows_of(plain.state)

  spec has_fallen_back = call.is_blind()
    and call.policy.settings.fallback is some(fallback)
    and plain.capacity <= backed.capacity <= fallback
  spec is_no_demand = backed.demand?.capacity == plain.demand?.capacity
    and backed.missing == plain.missing
    and backed.scheduled == plain.scheduled
    and backed.state.has_windows_of(plain.state)

  proof_only((backed.capacity == plain.capacity or has_fallen_back) and is_no_demand)
}
