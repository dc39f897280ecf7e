// Finds one post's best plan, by searching with each relief who covers it.
part proofs/post_plan

import ./attempt { Attempt }
import ./dates { Day }
import ./plan { Limits, Plan, is_available }
import ./search { Proposal, is_acceptable, propose }
import ./team { Team }

spec fn uses_one_relief(proposal: Plan) -> Bool {
  every one in proposal.turns {
    every another in proposal.turns {
      if one.who is :relief(_) and another.who is :relief(_) { one.who == another.who }
    }
  }
}

pub spec fn is_allowed(team: Team, proposal: Plan, limits: Limits, start: Day) -> Bool {
  proposal.start == start and uses_one_relief(proposal) and is_acceptable(team, proposal, limits)
}

pub spec fn has_no_plan(team: Team, limits: Limits, start: Day) -> Bool {
  every other: Plan { not is_allowed(team, other, limits, start) }
}

// An attempt with a relief includes the plans that don't use them.
pub fn best_plan(team: Team, limits: Limits, start: Day) -> Plan? {
  claim if result is some(best) {
    is_allowed(team, best, limits, start)
  } else {
    has_no_plan(team, limits, start)
  }

  reliefs = team.covering()
  proof tries_everyone(team, limits, start, reliefs)
  if reliefs.is_empty() { return propose(Attempt { team, limits, start })?.plan }

  var best: Proposal? = none
  for at, relief in reliefs {
    invariant if best is some(found) {
      is_allowed(team, found.plan, limits, start)
    } else {
      every tried in reliefs[..at] { is_fruitless(team, limits, start, tried) }
    }

    proposal = propose(Attempt { team, limits, start, relief }) else continue
    if best is some(earlier) and earlier.cost <= proposal.cost { continue }
    best = proposal
  }

  best?.plan
}
