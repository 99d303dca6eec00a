// Holds the demand within the limits, and says which of them decided.
import ./settings { Settings }

// What decided the recommended capacity. `choose_reason` says which is given if several could be.
pub table Reason | description: Str {
  on_target      | "the capacity matches the demand"
  scale_up       | "the demand is higher"
  scale_down     | "the demand is lower"
  missing_data   | "held because data is missing or stale"
  minimum        | "held up by the minimum"
  maximum        | "held down by the maximum"
  up_window      | "held down by a lower demand within the scale-up window"
  down_window    | "held up by a higher demand within the scale-down window"
  up_step        | "held down by the scale-up step limit"
  down_step      | "held up by the scale-down step limit"
  scheduled      | "held up by the schedule"
  fallback       | "at the fallback because data is missing or stale"
}

pub Reason is Shown {
  fn text(self) -> Text { @description }
}

pub data Situation {
  // This has already been clamped to the bounds.
  current: Size,
  // The current capacity as the caller passed it.
  unclamped: Int,
  demand: Size,
  is_blind: Bool,
  // These come from earlier calls, and are none if the window is empty.
  recent_dip: Size?,
  recent_peak: Size?,
  // What the schedule asks for, or 0 if no entry is in force.
  floor: Size,
}

// Whether the call is blind, and what data there is doesn't ask for more capacity.
fn Situation.is_held(self) -> Bool { @is_blind and @demand <= @current }

// A window only holds a change back, and never starts one, so each allows the current capacity.
fn Situation.up_window_limit(self) -> Size { max(@recent_dip else Size.largest(), @current) }

fn Situation.down_window_limit(self) -> Size { min(@recent_peak else 0, @current) }

pub data Recommendation { capacity: Size, reason: Reason }

pub fn restrain<K: Owned>(settings: Settings<K>, situation: Situation) -> Recommendation {
  Situation { current, demand, floor, .. } = situation

  // Nothing gets past a bound or a step limit.
  highest = min(settings.max, settings.up_step.highest_from(current))
  lowest = max(settings.min, settings.down_step.lowest_from(current))

  // Missing data and the windows hold the load back too.
  for_load = if situation.is_held() {
    current
  } else if demand > current {
    min(demand, min(highest, situation.up_window_limit()))
  } else {
    max(demand, max(lowest, situation.down_window_limit()))
  }

  // They don't hold back the floor or the fallback, neither of which ever lowers an answer.
  fallback = if situation.is_blind { settings.fallback } else { none }
  capacity = max(for_load, min(max(floor, fallback else 0), highest))
  Recommendation {
    capacity,
    reason: choose_reason(settings, situation, fallback, for_load, capacity),
  }
}

// This is the whole order of the reasons, and the first that fits is given. `fallback` is none
// unless the call is blind, and `for_load` is the capacity without the floor and the fallback.
fn choose_reason<K: Owned>(
  settings: Settings<K>,
  situation: Situation,
  fallback: Size?,
  for_load: Size,
  capacity: Size,
) -> Reason {
  Situation { current, unclamped, demand, floor, .. } = situation

  // The clamp made the whole change.
  if capacity == current and unclamped < current { return :minimum }
  if capacity == current and unclamped > current { return :maximum }

  // Nothing got more than the fallback. That's within the bounds, so only a step can fall short.
  if fallback is some(size) and capacity <= size {
    return if capacity == size { :fallback } else { :up_step }
  }

  // The floor got more than the load did.
  if capacity > for_load {
    if capacity == floor { return :scheduled }
    return if capacity == settings.max { :maximum } else { :up_step }
  }

  if situation.is_held() { return :missing_data }

  // A rise was held back.
  if capacity < demand {
    if capacity == settings.max { return :maximum }
    return if capacity == situation.up_window_limit() { :up_window } else { :up_step }
  }

  // A fall was held back.
  if capacity > demand {
    if capacity == settings.min { return :minimum }
    return if capacity == situation.down_window_limit() { :down_window } else { :down_step }
  }

  // The demand was met.
  if demand > current { :scale_up } else if demand < current { :scale_down } else { :on_target }
}
