// Why searching with one relief at a time misses no plan.
part of post_plan

spec fn is_fruitless(team: Team, limits: Limits, start: Day, relief: Size?) -> Bool {
  if relief is some(at) and at >= team.reliefs.size { return true }
  every other: Plan {
    if Attempt { team, limits, start, relief }.includes(other) {
      not is_acceptable(team, other, limits)
    }
  }
}

proof fn tries_plan(team: Team, limits: Limits, start: Day, reliefs: [Size], other: Plan) {
  require every relief: Size { reliefs.has(relief) == team.is_covered_by(relief) }
  require is_allowed(team, other, limits, start)
  claim if reliefs.size == 0 {
    not is_fruitless(team, limits, start, none)
  } else {
    any relief in reliefs { not is_fruitless(team, limits, start, relief) }
  }

  if other.turns.find_where(turn => turn.who is :relief(_)) is some(at)
      and other.turns[at].who is :relief(relief) {
    plan.turn_is_allowed(team, other, limits, at)
    prove is_available(team, limits, start, other.turns[at].who, other.turns[at].lands - 1)
  } else if reliefs.size > 0 {
    // A plan with no relief is in every attempt.
    prove reliefs.has(reliefs[0])
  }
}

// Each plan that's allowed is in one of the attempts.
proof fn tries_everyone(team: Team, limits: Limits, start: Day, reliefs: [Size]) {
  require every relief: Size { reliefs.has(relief) == team.is_covered_by(relief) }

  spec all_fail = if reliefs.size == 0 {
    is_fruitless(team, limits, start, none)
  } else {
    every relief in reliefs { is_fruitless(team, limits, start, relief) }
  }

  claim if all_fail { has_no_plan(team, limits, start) }

  if not all_fail { return }
  prove every other: Plan { not is_allowed(team, other, limits, start) } by {
    if is_allowed(team, other, limits, start) { tries_plan(team, limits, start, reliefs, other) }
  }
}
