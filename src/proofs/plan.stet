// Why a well-formed plan is safe, and why its list of handovers matches it.
part of plan

// During one person's turn, they're aboard and everyone else is ashore.
proof fn during_turn(team: Team, plan: Plan, at: Int, who: Who, day: Int) {
  require is_well_formed(team, plan) and 0 <= at < plan.turns.size
  require day >= plan.start and plan.turns[at].boarded <= day < plan.turns[at].lands
  claim day < plan.back_on_cycle
  claim is_aboard(team, plan, who, day) == (who == plan.turns[at].who)

  turns = plan.turns
  prove every earlier in 0..at { turns[earlier].lands <= day }
  prove every later in at + 1..turns.size { turns[later].boarded > day }
}

// Someone who is aboard in a turn was ashore on the day before it.
proof fn ashore_before_turn(team: Team, plan: Plan, at: Int) {
  require is_well_formed(team, plan) and 0 <= at < plan.turns.size
  claim not is_aboard(team, plan, plan.turns[at].who, plan.turns[at].boarded - 1)

  turn = plan.turns[at]
  if at > 0 { during_turn(team, plan, at - 1, turn.who, turn.boarded - 1) }
}

// So was someone who is aboard in the cycle, even in its first stay.
proof fn ashore_before_stay(team: Team, plan: Plan, side: Side, day: Int) {
  spec cycle = team.post.rotation
  spec boarded = day - rotation.phase(cycle, side, day)

  require is_well_formed(team, plan)
  require day >= plan.back_on_cycle and rotation.is_due(cycle, side, day)

  claim not is_aboard(team, plan, Who.of(side), boarded - 1)

  rotation.stay_is_whole(cycle, side, day, due_side(team, plan.back_on_cycle), plan.back_on_cycle)
  rotation.takes_turns(cycle, boarded - 1)
  rotation.takes_turns(cycle, plan.back_on_cycle)
  if boarded == plan.back_on_cycle and plan.turns.size > 0 {
    during_turn(team, plan, plan.turns.size - 1, Who.of(side), boarded - 1)
  }
}

proof fn stay_is_short(team: Team, plan: Plan, longest: Int, who: Who, day: Int) {
  require is_well_formed(team, plan) and has_short_turns(team, plan, longest) and day >= plan.start
  claim has_day_ashore(team, plan, who, day - longest, day)

  if not is_aboard(team, plan, who, day) { return }
  if day >= plan.back_on_cycle {
    rotation.takes_turns(team.post.rotation, day)
    ashore_before_stay(team, plan, due_side(team, day), day)
  } else if plan.turns.find_where(turn => turn.who == who and turn.boarded <= day < turn.lands)
      is some(at) {
    ashore_before_turn(team, plan, at)
  }
}

pub proof fn keeps_post_and_stays(team: Team, plan: Plan, longest: Int) {
  require is_well_formed(team, plan) and has_short_turns(team, plan, longest)
  claim fills_the_post(team, plan)
  claim keeps_stays_within(team, plan, longest)

  prove every who: Who, day: Int {
    if day >= plan.start { has_day_ashore(team, plan, who, day - longest, day) }
  } by {
    if day >= plan.start { stay_is_short(team, plan, longest, who, day) }
  }
}

// What a safe plan's turn is like, for the proof that the search misses none.
pub proof fn turn_is_allowed(team: Team, plan: Plan, longest: Int, at: Int) {
  require is_well_formed(team, plan) and 0 <= at < plan.turns.size and longest >= 0
  require keeps_stays_within(team, plan, longest) and keeps_training(team, plan)

  spec turn = plan.turns[at]
  claim plan.start < turn.lands <= min(turn.boarded + longest, plan.back_on_cycle)
  claim every day in max(turn.boarded, plan.start)..turn.lands { not team.trains(turn.who, day) }

  lands_in_plan(team, plan, at)

  prove has_day_ashore(team, plan, turn.who, turn.lands - 1 - longest, turn.lands - 1)
}

spec fn ends_turn(handover: Handover, turn: Turn, next: Who) -> Bool {
  handover.day == turn.lands
    and handover.boards == next
    and handover.lands is some(leaving)
    and leaving.who == turn.who
    and leaving.days_aboard == turn.lands - turn.boarded
}

proof fn lands_in_plan(team: Team, plan: Plan, at: Int) {
  require is_well_formed(team, plan) and 0 <= at < plan.turns.size
  claim plan.start < plan.turns[at].lands <= plan.back_on_cycle

  if at > 0 { lands_in_plan(team, plan, at - 1) }
}

// When a turn ends, its person changes places with the next.
proof fn swap_after_turn(team: Team, plan: Plan, at: Int, who: Who) {
  require is_well_formed(team, plan) and 0 <= at < plan.turns.size

  spec turn = plan.turns[at]
  claim is_aboard(team, plan, who, turn.lands - 1) == (who == turn.who)
  claim is_aboard(team, plan, who, turn.lands) == (who == taker(team, plan, at + 1))

  during_turn(team, plan, at, who, turn.lands - 1)
  if at + 1 < plan.turns.size { during_turn(team, plan, at + 1, who, turn.lands) }
}

proof fn aboard_for_turn(team: Team, plan: Plan, at: Int, day: Int) {
  require is_well_formed(team, plan) and 0 <= at < plan.turns.size
  require plan.turns[at].boarded <= day < plan.turns[at].lands
  claim is_aboard(team, plan, plan.turns[at].who, day)
}

proof fn end_is_accurate(team: Team, plan: Plan, at: Int, handover: Handover) {
  require is_well_formed(team, plan) and 0 <= at < plan.turns.size
  require ends_turn(handover, plan.turns[at], taker(team, plan, at + 1))
  claim is_accurate(team, plan, handover) and plan.start < handover.day <= plan.back_on_cycle

  turn = plan.turns[at]
  swap_after_turn(team, plan, at, turn.who)
  swap_after_turn(team, plan, at, taker(team, plan, at + 1))
  ashore_before_turn(team, plan, at)
  aboard_for_turn(team, plan, at, turn.boarded)
  prove every day in turn.boarded..turn.lands { is_aboard(team, plan, turn.who, day) }
}

// The last day whose handovers are listed, once this many turns have ended.
spec fn listed_through(plan: Plan, ended: Int) -> Int {
  if 0 < ended <= plan.turns.size { plan.turns[ended - 1].lands } else { plan.start }
}

// Nobody moves during a turn, so the handover at its end is the next to be listed.
proof fn lists_turn(team: Team, plan: Plan, at: Int, listed: [Handover], handover: Handover) {
  require is_well_formed(team, plan) and 0 <= at < plan.turns.size
  require lists_dates(team, plan, listed, listed_through(plan, at))
  require ends_turn(handover, plan.turns[at], taker(team, plan, at + 1))
  claim lists_dates(team, plan, listed + [handover], listed_through(plan, at + 1))

  end_is_accurate(team, plan, at, handover)
  if at > 0 { lands_in_plan(team, plan, at - 1) }
  prove every who: Who {
    every day in listed_through(plan, at) + 1..=handover.day {
      lists_moves(team, plan, listed + [handover], who, day)
    }
  } by {
    during_turn(team, plan, at, who, day - 1)
    if day < handover.day {
      during_turn(team, plan, at, who, day)
    } else {
      swap_after_turn(team, plan, at, who)
    }
  }
}
