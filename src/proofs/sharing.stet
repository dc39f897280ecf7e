// Why the plans are safe together, and why a post that gets none has none.
part of sharing

spec fn is_fruitless(team: Team, limits: Limits, start: Day, relief: Size?) -> Bool {
  if relief is some(at) and at >= team.reliefs.size { return true }
  every other: Plan {
    if Attempt { team, limits, start, relief }.includes(other) {
      not is_acceptable(team, other, limits)
    }
  }
}

proof fn tries_plan(team: Team, limits: Limits, start: Day, reliefs: [Size], other: Plan) {
  require every relief: Size { reliefs.has(relief) == team.is_covered_by(relief) }
  require is_allowed(team, other, limits, start)
  claim if reliefs.size == 0 {
    not is_fruitless(team, limits, start, none)
  } else {
    any relief in reliefs { not is_fruitless(team, limits, start, relief) }
  }

  if other.turns.find_where(turn => turn.who is :relief(_)) is some(at)
      and other.turns[at].who is :relief(relief) {
    plan.turn_is_allowed(team, other, limits, at)
    prove is_available(team, limits, start, other.turns[at].who, other.turns[at].lands - 1)
  } else if reliefs.size > 0 {
    // A plan with no relief is in every attempt.
    prove reliefs.has(reliefs[0])
  }
}

// Each plan that's allowed is in one of the attempts.
proof fn tries_everyone(team: Team, limits: Limits, start: Day, reliefs: [Size]) {
  require every relief: Size { reliefs.has(relief) == team.is_covered_by(relief) }

  spec all_fail = if reliefs.size == 0 {
    is_fruitless(team, limits, start, none)
  } else {
    every relief in reliefs { is_fruitless(team, limits, start, relief) }
  }

  claim if all_fail { has_no_plan(team, limits, start) }

  if not all_fail { return }
  prove every other: Plan { not is_allowed(team, other, limits, start) } by {
    if is_allowed(team, other, limits, start) { tries_plan(team, limits, start, reliefs, other) }
  }
}

// `tight` leaves the reliefs no more room than `loose` does.
spec fn is_tighter(tight: Limits, loose: Limits) -> Bool {
  tight.longest == loose.longest
    and tight.least_ashore == loose.least_ashore
    and tight.flight_days == loose.flight_days
    and every turn in loose.elsewhere { tight.elsewhere.has(turn) }
}

proof fn loosens(team: Team, proposal: Plan, tight: Limits, loose: Limits) {
  require is_tighter(tight, loose)
  claim if is_acceptable(team, proposal, tight) { is_acceptable(team, proposal, loose) }
  claim every day: Int {
    if plan.fills_date(team, proposal, tight, day) { plan.fills_date(team, proposal, loose, day) }
  }
}

// Turns that are fixed later can't give a post the plan that it lacked.
proof fn stays_right(crew: Crew, post: Size, outcome: Outcome, was: [Turn], now: [Turn]) {
  require is_right(crew, post, outcome, was) and every turn in was { now.has(turn) }
  claim is_right(crew, post, outcome, now)

  if outcome is :planned(_) { return }
  team = team_of(crew, post)
  start = crew.period.end
  limits = limits_of(crew, was)
  tight = limits_of(crew, now)
  prove every other: Plan { not is_allowed(team, other, tight, start) } by {
    loosens(team, other, tight, limits)
  }
}

// From `start` on, a relief's turns in the two plans have the least time ashore between them.
spec fn are_apart(one: Outcome, another: Outcome, least_ashore: Int, start: Int) -> Bool {
  :planned(here) = one else return true
  :planned(there) = another else return true
  every a in here.turns {
    every b in there.turns { leaves_room(a, b, least_ashore, start) }
  }
}

spec fn leaves_room(a: Turn, b: Turn, least_ashore: Int, start: Int) -> Bool {
  a.who is not :relief(_)
    or a.who != b.who
    or a.lands + least_ashore <= max(b.boarded, start)
    or b.lands + least_ashore <= max(a.boarded, start)
}

spec fn is_fixed(outcome: Outcome, fixed: [Turn], start: Int) -> Bool {
  :planned(proposal) = outcome else return true
  every turn in proposal.turns {
    max(turn.boarded, start) < turn.lands and (turn.who is not :relief(_) or fixed.has(turn))
  }
}

// What's known once the posts in `done` have chosen.
spec fn is_sound(crew: Crew, outcomes: [Outcome], fixed: [Turn], done: [Size]) -> Bool {
  outcomes.size == crew.posts.size
    and are_planned(fixed, outcomes)
    and every post in 0..crew.posts.size {
      if done.has(post) {
        is_right(crew, post, outcomes[post], fixed)
      } else {
        outcomes[post] is :no_way_back
      }
    }
    and every outcome in outcomes { is_fixed(outcome, fixed, crew.period.end) }
    and every post, one in outcomes {
      every other, another in outcomes {
        post == other or are_apart(one, another, crew.agreement.least_ashore, crew.period.end)
      }
    }
}

// Every post has chosen.
spec fn is_finished(crew: Crew, outcomes: [Outcome], fixed: [Turn]) -> Bool {
  any order: List<Size> {
    has_each_post(crew, order) and is_sound(crew, outcomes, fixed, order)
  }
}

proof fn leaves_room_for(team: Team, proposal: Plan, limits: Limits, at: Int, other: Turn) {
  require is_acceptable(team, proposal, limits) and 0 <= at < proposal.turns.size
  require max(other.boarded, proposal.start) < other.lands
  require other.who is not :relief(_) or limits.elsewhere.has(other)
  claim leaves_room(proposal.turns[at], other, limits.least_ashore, proposal.start)

  turn = proposal.turns[at]
  plan.turn_is_allowed(team, proposal, limits, at)

  // This is the turn's nearest date to the other's boarding.
  nearest = min(max(max(turn.boarded, proposal.start), other.boarded), turn.lands - 1)
  prove is_available(team, limits, proposal.start, turn.who, nearest)
}

proof fn stays_apart(team: Team, proposal: Plan, limits: Limits, earlier: Outcome) {
  require is_acceptable(team, proposal, limits)
    and is_fixed(earlier, limits.elsewhere, proposal.start)
  claim are_apart(:planned(proposal), earlier, limits.least_ashore, proposal.start)
  claim are_apart(earlier, :planned(proposal), limits.least_ashore, proposal.start)

  if earlier is :planned(there) {
    prove every at in 0..proposal.turns.size {
      every other in there.turns {
        leaves_room(proposal.turns[at], other, limits.least_ashore, proposal.start)
      }
    } by {
      leaves_room_for(team, proposal, limits, at, other)
    }
  }
}

proof fn stays_sound(
  crew: Crew,
  outcomes: [Outcome],
  fixed: [Turn],
  done: [Size],
  post: Size,
  outcome: Outcome,
) {
  require is_sound(crew, outcomes, fixed, done) and post < crew.posts.size and not done.has(post)

  spec team = team_of(crew, post)
  spec start = crew.period.end
  spec limits = limits_of(crew, fixed)

  require if outcome is :planned(proposal) {
    is_allowed(team, proposal, limits, start)
  } else {
    is_right(crew, post, outcome, fixed)
  }

  spec now = outcomes.with_item_at(post, outcome)
  spec more = fixed + relief_turns(outcome)

  require more.size <= Size.max_items()

  claim is_sound(crew, now, more, done + [post])

  if outcome is :planned(proposal) {
    loosens(team, proposal, limits, limits_of(crew, []))
    prove every at, turn in proposal.turns { max(turn.boarded, start) < turn.lands }

    prove every earlier in outcomes {
      are_apart(outcome, earlier, limits.least_ashore, start)
        and are_apart(earlier, outcome, limits.least_ashore, start)
    } by {
      stays_apart(team, proposal, limits, earlier)
    }
  }

  prove every each in now { is_fixed(each, more, start) }
  prove every each in 0..crew.posts.size {
    if each == post or done.has(each) { is_right(crew, each, now[each], more) }
  } by {
    stays_right(crew, each, now[each], fixed, more)
  }
}

// The plans are still those that were chosen, and each post before `next` has its reason.
spec fn is_explained(
  crew: Crew,
  chosen: [Outcome],
  outcomes: [Outcome],
  fixed: [Turn],
  next: Int,
) -> Bool {
  limits = limits_of(crew, fixed)
  outcomes.size == crew.posts.size
    and chosen.size == crew.posts.size
    and every post, outcome in outcomes {
      if post >= next or chosen[post] is :planned(_) {
        outcome == chosen[post]
      } else {
        is_true_reason(team_of(crew, post), limits, crew.period.end, outcome)
          and is_in_time(team_of(crew, post), limits, crew.period.end, outcome)
          and asks_rightly(team_of(crew, post), limits, crew.period.end, outcome)
      }
    }
}

proof fn shows_explained(crew: Crew, chosen: [Outcome], outcomes: [Outcome], fixed: [Turn]) {
  require is_finished(crew, chosen, fixed)
  require is_explained(crew, chosen, outcomes, fixed, crew.posts.size)
  claim is_finished(crew, outcomes, fixed)
}

proof fn shows_pair_apart(crew: Crew, outcomes: [Outcome], post: Size, other: Size, relief: Size) {
  require outcomes.size == crew.posts.size and post < outcomes.size and other < outcomes.size
  require is_right(crew, post, outcomes[post], []) or outcomes[post] is not :planned(_)
  require is_right(crew, other, outcomes[other], []) or outcomes[other] is not :planned(_)
  require post == other
    or are_apart(outcomes[post], outcomes[other], crew.agreement.least_ashore, crew.period.end)
  claim keeps_apart(crew, outcomes, post, other, relief)
}

proof fn shows_apart(crew: Crew, outcomes: [Outcome], fixed: [Turn]) {
  require is_finished(crew, outcomes, fixed)
  claim every post: Size, other: Size, relief: Size {
    keeps_apart(crew, outcomes, post, other, relief)
  } by {
    if post < outcomes.size and other < outcomes.size {
      shows_pair_apart(crew, outcomes, post, other, relief)
    }
  }
}
