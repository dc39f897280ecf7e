// Why the plans are safe together, and why a post that gets none has none.
part of sharing

// `tight` leaves the reliefs no more room than `loose` does.
spec fn is_tighter(tight: Limits, loose: Limits) -> Bool {
  tight.longest == loose.longest
    and tight.least_ashore == loose.least_ashore
    and tight.flight_days == loose.flight_days
    and every turn in loose.elsewhere { tight.elsewhere.has(turn) }
}

proof fn loosens(team: Team, proposal: Plan, tight: Limits, loose: Limits) {
  require is_tighter(tight, loose)
  claim if is_acceptable(team, proposal, tight) { is_acceptable(team, proposal, loose) }
  claim every day: Int {
    if plan.fills_date(team, proposal, tight, day) { plan.fills_date(team, proposal, loose, day) }
  }
}

// Turns that are fixed later can't give a post the plan that it lacked.
proof fn stays_right(crew: Crew, post: Size, choice: Plan?, was: [Turn], now: [Turn]) {
  require is_right(crew, post, choice, was) and every turn in was { now.has(turn) }
  claim is_right(crew, post, choice, now)

  if choice is not none { return }
  team = team_of(crew, post)
  start = crew.period.end
  limits = limits_of(crew, was)
  tight = limits_of(crew, now)
  prove every other: Plan { not is_allowed(team, other, tight, start) } by {
    loosens(team, other, tight, limits)
  }
}

// From `start` on, a relief's turns in the two plans have the least time ashore between them.
spec fn are_apart(one: Plan?, another: Plan?, least_ashore: Int, start: Int) -> Bool {
  some(here) = one else return true
  some(there) = another else return true
  every a in here.turns {
    every b in there.turns { leaves_room(a, b, least_ashore, start) }
  }
}

spec fn leaves_room(a: Turn, b: Turn, least_ashore: Int, start: Int) -> Bool {
  a.who is not :relief(_)
    or a.who != b.who
    or a.lands + least_ashore <= max(b.boarded, start)
    or b.lands + least_ashore <= max(a.boarded, start)
}

spec fn is_fixed(choice: Plan?, fixed: [Turn], start: Int) -> Bool {
  some(proposal) = choice else return true
  every turn in proposal.turns {
    max(turn.boarded, start) < turn.lands and (turn.who is not :relief(_) or fixed.has(turn))
  }
}

// What's known once the posts in `done` have chosen.
spec fn is_sound(crew: Crew, plans: [Plan?], fixed: [Turn], done: [Size]) -> Bool {
  plans.size == crew.posts.size
    and are_planned(fixed, plans)
    and every post in 0..crew.posts.size {
      if done.has(post) { is_right(crew, post, plans[post], fixed) } else { plans[post] is none }
    }
    and every choice in plans { is_fixed(choice, fixed, crew.period.end) }
    and every post, one in plans {
      every other, another in plans {
        post == other or are_apart(one, another, crew.agreement.least_ashore, crew.period.end)
      }
    }
}

// Every post has chosen.
spec fn is_finished(crew: Crew, plans: [Plan?], fixed: [Turn]) -> Bool {
  any order: List<Size> {
    has_each_post(crew, order) and is_sound(crew, plans, fixed, order)
  }
}

proof fn leaves_room_for(team: Team, proposal: Plan, limits: Limits, at: Int, other: Turn) {
  require is_acceptable(team, proposal, limits) and 0 <= at < proposal.turns.size
  require max(other.boarded, proposal.start) < other.lands
  require other.who is not :relief(_) or limits.elsewhere.has(other)
  claim leaves_room(proposal.turns[at], other, limits.least_ashore, proposal.start)

  turn = proposal.turns[at]
  plan.turn_is_allowed(team, proposal, limits, at)

  // This is the turn's nearest date to the other's boarding.
  nearest = min(max(max(turn.boarded, proposal.start), other.boarded), turn.lands - 1)
  prove is_available(team, limits, proposal.start, turn.who, nearest)
}

proof fn stays_apart(team: Team, proposal: Plan, limits: Limits, earlier: Plan?) {
  require is_acceptable(team, proposal, limits)
    and is_fixed(earlier, limits.elsewhere, proposal.start)
  claim are_apart(some(proposal), earlier, limits.least_ashore, proposal.start)
  claim are_apart(earlier, some(proposal), limits.least_ashore, proposal.start)

  if earlier is some(there) {
    prove every at in 0..proposal.turns.size {
      every other in there.turns {
        leaves_room(proposal.turns[at], other, limits.least_ashore, proposal.start)
      }
    } by {
      leaves_room_for(team, proposal, limits, at, other)
    }
  }
}

proof fn stays_sound(
  crew: Crew,
  plans: [Plan?],
  fixed: [Turn],
  done: [Size],
  post: Size,
  choice: Plan?,
) {
  require is_sound(crew, plans, fixed, done) and post < crew.posts.size and not done.has(post)

  spec team = team_of(crew, post)
  spec start = crew.period.end
  spec limits = limits_of(crew, fixed)

  require if choice is some(proposal) {
    is_allowed(team, proposal, limits, start)
  } else {
    is_right(crew, post, choice, fixed)
  }

  spec now = plans.with_item_at(post, choice)
  spec more = fixed + relief_turns(choice)

  require more.size <= Size.max_items()

  claim is_sound(crew, now, more, done + [post])

  if choice is some(proposal) {
    prove every at, turn in proposal.turns { max(turn.boarded, start) < turn.lands }

    prove every earlier in plans {
      are_apart(choice, earlier, limits.least_ashore, start)
        and are_apart(earlier, choice, limits.least_ashore, start)
    } by {
      stays_apart(team, proposal, limits, earlier)
    }
  }

  prove every each in now { is_fixed(each, more, start) }
  prove every each in 0..crew.posts.size {
    if each == post or done.has(each) { is_right(crew, each, now[each], more) }
  } by {
    stays_right(crew, each, now[each], fixed, more)
  }
}

// Each answer has the plan that its post chose, or else the reason why there's none.
spec fn are_answers_to(crew: Crew, answers: [Answer], plans: [Plan?], fixed: [Turn]) -> Bool {
  answers.size <= plans.size and plans.size == crew.posts.size and every post, each in answers {
    match plans[post] {
      some(proposal) => each.outcome == :planned(proposal)
      none => is_explained(crew, post, each, fixed)
    }
  }
}

proof fn shows_pair_apart(crew: Crew, plans: [Plan?], post: Size, other: Size, relief: Size) {
  require plans.size == crew.posts.size and post < plans.size and other < plans.size
  require is_right(crew, post, plans[post], []) or plans[post] is none
  require is_right(crew, other, plans[other], []) or plans[other] is none
  require post == other
    or are_apart(plans[post], plans[other], crew.agreement.least_ashore, crew.period.end)
  claim keeps_apart(crew, plans, post, other, relief)
}

proof fn shows_apart(crew: Crew, plans: [Plan?], fixed: [Turn]) {
  require is_finished(crew, plans, fixed)
  claim every post: Size, other: Size, relief: Size {
    keeps_apart(crew, plans, post, other, relief)
  } by {
    if post < plans.size and other < plans.size {
      shows_pair_apart(crew, plans, post, other, relief)
    }
  }
}
