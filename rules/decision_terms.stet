// What `Policy.decide` claims beyond SPEC.md's four rules, in the order that it lists them.
part of autoscale

// One call of `decide`: what it was given, and what it returned.
spec data Outcome<K: Owned + Equal + Copy> {
  inputs: Inputs<K>,
  zone: Zone,
  // The current capacity as the caller passed it.
  unclamped: Int,
  before: State,
  decision: Decision<K>,
}

spec fn Outcome.capacity(self) -> Int { @decision.capacity }

spec fn Outcome.after(self) -> State { @decision.state }

// The demand, or with no data at all, the current capacity.
spec fn Outcome.asked(self) -> Int { @decision.demand?.capacity else @inputs.current }

spec fn Outcome.floor(self) -> Int { @decision.scheduled?.capacity else 0 }

// This is 0 unless the call is blind.
spec fn Outcome.fallback(self) -> Int {
  if is_blind(@inputs) { @inputs.settings.fallback else 0 } else { 0 }
}

// The most that may be recommended without a load that needs it.
spec fn Outcome.allowed(self) -> Int { max(@inputs.current, max(@floor(), @fallback())) }

// --- The demand ---

// The demand is exactly what the hungriest metric asks for, and `missing` is exact too.
spec fn Outcome.reports_the_demand(self) -> Bool {
  metrics = @inputs.settings.metrics
  is_hungriest(@inputs, @after().fleet, metrics, @decision.demand)
    and @decision.missing == missing_keys(@inputs, metrics)
}

// A fall never overloads what's left.
spec fn Outcome.never_overloads(self) -> Bool {
  if @capacity() < @inputs.current {
    every metric in @inputs.settings.metrics {
      carries(@inputs, @after().fleet, metric, @capacity())
    }
  }
}

// Above the floor and a blind call's fallback, a rise never goes past the demand, or orders a unit
// for load that what's still starting will cover.
spec fn Outcome.never_overorders(self) -> Bool {
  if @capacity() > @allowed() {
    @capacity() <= @asked() and any metric in @inputs.settings.metrics {
      needs_all(@inputs, @after().fleet, metric, @capacity())
    }
  }
}

// Only the maximum, the step limit or a dip within the window keeps the capacity below the demand.
spec fn Outcome.rises_to_the_demand(self) -> Bool {
  Inputs { settings, now, .. } = @inputs
  if @decision.demand is some(demand) {
    @capacity() >= min(demand.capacity, settings.max)
      or not allows_one_more(@inputs, @capacity())
      or (settings.up_window > 0s and @before.remembers_dip(now - settings.up_window, @capacity()))
  }
}

// Only the minimum, the floor, the step limit, missing data, the last demand before a pause, a new
// state or a peak within the window keeps it above the demand.
spec fn Outcome.falls_to_the_demand(self) -> Bool {
  Inputs { settings, now, .. } = @inputs
  if @decision.demand is some(demand) {
    @capacity() <= max(demand.capacity, settings.min)
      or @capacity() <= @floor()
      or not allows_one_less(@inputs, @capacity())
      or is_blind(@inputs)
      or @before.renews(settings.down_window, now, @capacity())
      or (settings.down_window > 0s
        and (@before.is_new() or @before.remembers(now - settings.down_window, @capacity())))
  }
}

// --- The scale-down window ---

// The call's demand becomes the latest peak. A blind call counts as a demand for the current
// capacity, if that's more.
spec fn Outcome.adds_its_peak(self) -> Bool {
  peak = if is_blind(@inputs) { max(@asked(), @inputs.current) } else { @asked() }
  @after().last_demanded(@inputs.now, peak)
    and @after().remembers(@inputs.now, peak)
    and not @after().is_new()
}

// Each earlier peak stays for as long as it's within the window.
spec fn Outcome.keeps_peaks(self) -> Bool {
  Inputs { settings, now, .. } = @inputs
  every since: Moment {
    every demand: Int {
      if @before.remembers(since, demand) and is_within(settings.down_window, since, now) {
        @after().remembers(min(since, now), demand)
      }
    }
  }
}

// A new state counts as a demand for the current capacity.
spec fn Outcome.holds_a_new_state(self) -> Bool {
  Inputs { settings, current, now, .. } = @inputs
  if @before.is_new() and settings.down_window > 0s {
    @capacity() >= current and @after().remembers(now, current)
  }
}

// The first call after a pause takes the last demand before it as made again.
spec fn Outcome.holds_after_a_pause(self) -> Bool {
  Inputs { settings, current, now, .. } = @inputs
  every demand: Int {
    if @before.renews(settings.down_window, now, demand) {
      @capacity() >= min(current, demand) and @after().remembers(now, demand)
    }
  }
}

// The window gains nothing else, and holds nothing from the future, so it lets go in time.
spec fn Outcome.adds_no_other_peak(self) -> Bool {
  Inputs { settings, current, now, .. } = @inputs
  every since: Moment {
    every demand: Int {
      if @after().remembers(since, demand) {
        since <= now
          and (@before.remembers(since, demand)
            or demand <= @asked()
            or (demand <= current and (is_blind(@inputs) or @before.is_new()))
            or @before.renews(settings.down_window, now, demand))
      }
    }
  }
}

// --- The scale-up window ---

// The most that the call could have asked for becomes a dip, unless the call is blind.
spec fn Outcome.adds_its_dip(self) -> Bool {
  every dip: Size {
    if not is_blind(@inputs) and needs_no_more(@inputs, @after().fleet, dip) {
      @after().remembers_dip(@inputs.now, dip)
    }
  }
}

// Each earlier dip stays for as long as it's within the window.
spec fn Outcome.keeps_dips(self) -> Bool {
  Inputs { settings, now, .. } = @inputs
  every since: Moment {
    every dip: Int {
      if @before.remembers_dip(since, dip) and is_within(settings.up_window, since, now) {
        @after().remembers_dip(min(since, now), dip)
      }
    }
  }
}

// Until it leaves, it limits any rise above the floor and a blind call's fallback.
spec fn Outcome.waits_for_dips(self) -> Bool {
  Inputs { settings, now, .. } = @inputs
  every since: Moment {
    every dip: Int {
      if @before.remembers_dip(since, dip) and is_within(settings.up_window, since, now) {
        @capacity() <= max(@allowed(), dip)
      }
    }
  }
}

// The window gains nothing else, and holds nothing from the future, so it lets go in time.
spec fn Outcome.adds_no_other_dip(self) -> Bool {
  every since: Moment {
    every dip: Int {
      if @after().remembers_dip(since, dip) {
        since <= @inputs.now
          and (@before.remembers_dip(since, dip)
            or (not is_blind(@inputs)
              and @asked() <= dip
              and needs_no_more(@inputs, @after().fleet, dip)))
      }
    }
  }
}

// --- The schedule and the fallback ---

// The floor and the next entry depend only on the settings and the time.
spec fn Outcome.reports_the_schedule(self) -> Bool {
  Inputs { settings, now, .. } = @inputs
  is_floor(@decision.scheduled, settings.schedule, @zone, settings.startup_delay, now)
    and is_next(@decision.next_scheduled, settings.schedule, @zone, settings.startup_delay, now)
}

// Only the maximum or the step limit keeps the capacity below the floor.
spec fn Outcome.reaches_the_floor(self) -> Bool {
  @capacity() >= min(@floor(), @inputs.settings.max) or not allows_one_more(@inputs, @capacity())
}

// Only the step limit keeps a blind call below the fallback.
spec fn Outcome.reaches_the_fallback(self) -> Bool {
  @capacity() >= @fallback() or not allows_one_more(@inputs, @capacity())
}

// The reason says whether it got there, unless the clamp made the whole change.
spec fn Outcome.reports_the_fallback(self) -> Bool {
  is_only_clamped = @capacity() == @inputs.current and @inputs.current != @unclamped
  is_reached = is_blind(@inputs) and @inputs.settings.fallback == @decision.capacity
  (@decision.reason is :fallback) == (is_reached and not is_only_clamped)
    and if @capacity() < @fallback() and not is_only_clamped { @decision.reason is :up_step }
}

// --- The fleet's history, which an average is read against ---

// The size that the caller says the fleet has, even outside the bounds.
spec fn Outcome.size(self) -> Int { real_size(@unclamped) }

// The state records this call, and what it recommended.
spec fn Outcome.records_the_call(self) -> Bool {
  @after().last_saw(@inputs.now, @size())
    and @after().expects(@capacity())
    and every at: Moment { @after().has_seen(at) == (at <= @inputs.now) }
}

// It keeps each earlier size for as long as that matters, and gives the time since the last call
// the size that this one saw.
spec fn Outcome.keeps_sizes(self) -> Bool {
  Inputs { settings, now, .. } = @inputs
  every at: Moment {
    if at <= now and still_matters(at, settings, now) {
      @after().size_at(at) == if @before.has_seen(at) { @before.size_at(at) } else { @size() }
    }
  }
}

// It records a change that the last call didn't recommend.
spec fn Outcome.adds_its_resize(self) -> Bool {
  if @before.fleet.spans.last() is some(last)
      and last.capacity != @size()
      and not @before.expects(@unclamped) {
    @after().was_resized(last.until, @inputs.now, last.capacity, @size())
  }
}

// It keeps each earlier one for as long as that matters.
spec fn Outcome.keeps_resizes(self) -> Bool {
  Inputs { settings, now, .. } = @inputs
  every resize in @before.fleet.resizes {
    if max(resize.earliest, resize.latest) <= resize.seen <= now
        and still_matters(resize.seen, settings, now) {
      @after().fleet.resizes.has(resize)
    }
  }
}

// No other change is put in doubt.
spec fn Outcome.adds_no_other_resize(self) -> Bool {
  every resize in @after().fleet.resizes {
    (any earlier in @before.fleet.resizes { resize == earlier.no_later_than(@inputs.now) })
      or (not @before.expects(@unclamped)
        and fleet_terms.changes_by(@before.fleet, resize, @inputs.now, @size()))
  }
}
