// Laws about several calls. This file is only here for its proofs, and users can't import it.
import ./autoscale { Measurement, Policy, State }
import ./rules/terms { is_within }

pub data Call { measurements: List<Measurement<Text>>, current: Int, now: Moment }

// Makes the calls in turn, from any state. The later ones may come at any times within the window
// of the first, in any order. Returns true if none of them scaled down below the first one's
// demand.
pub fn keeps_demand(policy: Policy<Text>, start: State, first: Call, later: [Call]) -> Bool {
  proved require every call in later { is_within(policy.settings.down_window, first.now, call.now) }

  claim result

  opening = policy.decide(start, first.measurements, first.current, first.now)
  demand = opening.demand else return true
  var state = opening.state
  for call in later {
    invariant state.remembers(first.now, demand.capacity)

    decision = policy.decide(state, call.measurements, call.current, call.now)
    current = call.current.clamp(policy.settings.min, policy.settings.max)
    if decision.capacity < current and decision.capacity < demand.capacity { return false }
    state = decision.state
  }

  true
}
