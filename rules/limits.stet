// Holds the demand back by each limit in turn, and keeps track of which one decided.
import ./settings { Settings }

// What decided the recommended capacity. If several limits give the same number, it's the one
// that's listed first here, except that a floor which is reached is `scheduled`, and a blind call
// gives `fallback` at the fallback and `up_step` below it.
pub table Reason | description: Str {
  on_target      | "the capacity matches the demand"
  scale_up       | "the demand is higher"
  scale_down     | "the demand is lower"
  missing_data   | "held because data is missing or stale"
  minimum        | "held up by the minimum"
  maximum        | "held down by the maximum"
  up_window      | "held down by a lower demand within the scale-up window"
  down_window    | "held up by a higher demand within the scale-down window"
  up_step        | "held down by the scale-up step limit"
  down_step      | "held up by the scale-down step limit"
  scheduled      | "held up by the schedule"
  fallback       | "at the fallback because data is missing or stale"
}

pub Reason is Shown {
  fn text(self) -> Text { @description }
}

pub data Proposal { capacity: Size, reason: Reason }

fn Proposal.at_least(edit self, least: Size, reason: Reason) {
  if @capacity < least { self = Proposal { capacity: least, reason } }
}

fn Proposal.at_most(edit self, most: Size, reason: Reason) {
  if @capacity > most { self = Proposal { capacity: most, reason } }
}

pub data Situation {
  // This has already been clamped to the bounds.
  current: Size,
  demand: Size,
  is_blind: Bool,
  // These come from earlier calls, and are none if the window is empty.
  recent_dip: Size?,
  recent_peak: Size?,
  // What the schedule asks for, or 0 if no entry is in force.
  floor: Size,
}

// Whether the call is blind, and what data there is doesn't ask for more capacity.
fn Situation.is_held(self) -> Bool { @is_blind and @demand <= @current }

pub fn restrain<K: Owned>(settings: Settings<K>, situation: Situation) -> Proposal {
  Situation { current, demand, .. } = situation
  var proposal = Proposal { capacity: demand, reason: direction(current, demand) }
  if situation.is_held() {
    proposal = Proposal { capacity: current, reason: :missing_data }
  }

  proposal.at_least(settings.min, :minimum)
  proposal.at_most(settings.max, :maximum)

  // A window only holds a change back, and never starts one.
  if situation.recent_dip is some(dip) { proposal.at_most(max(dip, current), :up_window) }
  if situation.recent_peak is some(peak) { proposal.at_least(min(peak, current), :down_window) }

  highest = settings.up_step.highest_from(current)
  proposal.at_most(highest, :up_step)
  proposal.at_least(settings.down_step.lowest_from(current), :down_step)

  // The schedule comes after those, since only the maximum and the step limit can hold it back.
  var scheduled = Proposal { capacity: situation.floor, reason: :scheduled }
  scheduled.at_most(settings.max, :maximum)
  scheduled.at_most(highest, :up_step)
  proposal.at_least(scheduled.capacity, scheduled.reason)

  // The fallback is within the bounds, so only the step limit can hold it back. It never lowers an
  // answer, but it does win a tie.
  if situation.is_blind and settings.fallback is some(capacity) {
    var fallback = Proposal { capacity, reason: :fallback }
    fallback.at_most(highest, :up_step)
    if fallback.capacity >= proposal.capacity { proposal = fallback }
  }

  proposal
}

fn direction(current: Size, demand: Size) -> Reason {
  if demand > current { :scale_up } else if demand < current { :scale_down } else { :on_target }
}
