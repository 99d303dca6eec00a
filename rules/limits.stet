// Holds the demand back by each limit in turn, and keeps track of which one decided.
import ./settings { Settings }

// What decided the recommended capacity. If several limits give the same number, it's the one
// that's listed first here.
pub table Reason | description: Str {
  on_target      | "the capacity matches the demand"
  scale_up       | "the demand is higher"
  scale_down     | "the demand is lower"
  missing_data   | "held because data is missing or stale"
  minimum        | "held up by the minimum"
  maximum        | "held down by the maximum"
  up_step        | "held down by the scale-up step limit"
  down_step      | "held up by the scale-down step limit"
}

pub Reason is Shown {
  fn text(self) -> Text { @description }
}

pub data Proposal { capacity: Size, reason: Reason }

fn Proposal.at_least(edit self, floor: Size, reason: Reason) {
  if @capacity < floor { self = Proposal { capacity: floor, reason } }
}

fn Proposal.at_most(edit self, ceiling: Size, reason: Reason) {
  if @capacity > ceiling { self = Proposal { capacity: ceiling, reason } }
}

pub data Situation {
  // This has already been clamped to the bounds.
  current: Size,
  demand: Size,
  is_data_missing: Bool,
}

pub fn restrain<K: Owned>(settings: Settings<K>, situation: Situation) -> Proposal {
  Situation { current, demand, .. } = situation
  var proposal = Proposal { capacity: demand, reason: direction(current, demand) }
  if situation.is_data_missing and demand <= current {
    proposal = Proposal { capacity: current, reason: :missing_data }
  }

  proposal.at_least(settings.min, :minimum)
  proposal.at_most(settings.max, :maximum)
  proposal.at_most(settings.up_step.highest_from(current), :up_step)
  proposal.at_least(settings.down_step.lowest_from(current), :down_step)
  proposal
}

fn direction(current: Size, demand: Size) -> Reason {
  if demand > current { :scale_up } else if demand < current { :scale_down } else { :on_target }
}
