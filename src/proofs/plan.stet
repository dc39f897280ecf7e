// Why a well-formed plan is safe.
part of plan

// During one person's turn, they're aboard and everyone else is ashore.
proof fn during_turn(team: Team, plan: Plan, at: Int, who: Who, day: Int) {
  require is_well_formed(team, plan) and 0 <= at < plan.turns.size
  require day >= plan.start and plan.turns[at].boarded <= day < plan.turns[at].lands
  claim day < plan.back_on_cycle
  claim is_aboard(team, plan, who, day) == (who == plan.turns[at].who)

  turns = plan.turns
  prove every earlier in 0..at { turns[earlier].lands <= day }
  prove every later in at + 1..turns.size { turns[later].boarded > day }
}

// Someone who is aboard in a turn was ashore on the day before it.
proof fn ashore_before_turn(team: Team, plan: Plan, at: Int) {
  require is_well_formed(team, plan) and 0 <= at < plan.turns.size
  claim not is_aboard(team, plan, plan.turns[at].who, plan.turns[at].boarded - 1)

  turn = plan.turns[at]
  if at > 0 { during_turn(team, plan, at - 1, turn.who, turn.boarded - 1) }
}

// So was someone who is aboard in the cycle, even in its first stay.
proof fn ashore_before_stay(team: Team, plan: Plan, side: Side, day: Int) {
  spec cycle = team.post.rotation
  spec boarded = day - rotation.phase(cycle, side, day)

  require is_well_formed(team, plan)
  require day >= plan.back_on_cycle and rotation.is_due(cycle, side, day)

  claim not is_aboard(team, plan, Who.of(side), boarded - 1)

  rotation.stay_is_whole(cycle, side, day, due_side(team, plan.back_on_cycle), plan.back_on_cycle)
  if boarded == plan.back_on_cycle and plan.turns.size > 0 {
    lands_in_plan(team, plan, plan.turns.size - 1)
    during_turn(team, plan, plan.turns.size - 1, Who.of(side), boarded - 1)
  }
}

proof fn stay_is_short(team: Team, plan: Plan, longest: Int, who: Who, day: Int) {
  require is_well_formed(team, plan) and day >= plan.start
  require team.post.rotation.first_days <= longest and team.post.rotation.second_days <= longest
  require every turn in plan.turns { turn.lands <= turn.boarded + longest }
  claim has_day_ashore(team, plan, who, day - longest, day)

  if not is_aboard(team, plan, who, day) { return }
  if day >= plan.back_on_cycle {
    ashore_before_stay(team, plan, due_side(team, day), day)
  } else if plan.turns.find_where(turn => turn.who == who and turn.boarded <= day < turn.lands)
      is some(at) {
    ashore_before_turn(team, plan, at)
  }
}

proof fn date_is_filled(team: Team, plan: Plan, day: Int) {
  require is_well_formed(team, plan) and day >= plan.start
  claim has_one_aboard(team, plan, day)

  if day >= plan.back_on_cycle { return }

  if plan.turns.find_where(turn => turn.boarded <= day < turn.lands) is some(at) {
    prove every who: Who {
      is_aboard(team, plan, who, day) == (who == plan.turns[at].who)
    } by {
      during_turn(team, plan, at, who, day)
    }
  }
}

// Someone whom the earlier turns leave ashore from `since` is ashore until this turn begins.
pub proof fn stays_ashore(team: Team, plan: Plan, at: Int, who: Who, since: Int, day: Int) {
  require is_well_formed(team, plan) and 0 <= at <= plan.turns.size
  require is_ashore_since(team, plan.start, plan.turns, at, who, since)
  require since <= day < listed_through(plan, at)
  claim not is_aboard(team, plan, who, day)

  if day < plan.start { return }
  prove every later in at..plan.turns.size { plan.turns[later].boarded > day }
}

proof fn boards_rested(team: Team, plan: Plan, limits: Limits, who: Who, day: Int) {
  require is_well_formed(team, plan) and has_safe_turns(team, limits, plan.start, plan.turns)
  require has_safe_cycle(team, plan, limits)
  require day >= plan.start and boards_on(team, plan, who, day)
  claim has_rested(team, plan, limits.least_ashore, who, day)

  back = plan.back_on_cycle
  since = day - limits.least_ashore
  if day > back {
    rotation.takes_turns(team.post.rotation, day - 1)
    rotation.rest_is_whole(team.post.rotation, due_side(team, day), day, due_side(team, back), back)
  } else if day == back {
    // The turns leave whoever rejoins the cycle ashore for long enough.
    prove every earlier in since..day { not is_aboard(team, plan, who, earlier) }
  } else if plan.turns.find_where(turn => turn.who == who and turn.boarded <= day < turn.lands)
      is some(at) {
    if at > 0 { lands_in_plan(team, plan, at - 1) }
    prove every earlier in since..day { not is_aboard(team, plan, who, earlier) } by {
      stays_ashore(team, plan, at, who, since, earlier)
    }
  }
}

// People only move on the first date, at the end of a turn, or at a normal handover.
proof fn moves_by_flight(team: Team, plan: Plan, limits: Limits, day: Int) {
  require is_well_formed(team, plan) and has_safe_turns(team, limits, plan.start, plan.turns)
  require has_safe_cycle(team, plan, limits) and day >= plan.start
  claim can_fly(team, plan, limits, day)

  if has_flight(limits.flight_days, day) { return }
  if day > plan.back_on_cycle {
    rotation.stays_due(team.post.rotation, day)
  } else if plan.turns.find_where(turn => turn.boarded <= day < turn.lands) is some(at) {
    prove every who: Who {
      not boards_on(team, plan, who, day) and not lands_on(team, plan, who, day)
    } by {
      during_turn(team, plan, at, who, day)
    }
  }
}

pub proof fn shows_safe(team: Team, plan: Plan, limits: Limits) {
  require is_well_formed(team, plan) and has_safe_turns(team, limits, plan.start, plan.turns)
  require has_safe_cycle(team, plan, limits)
  claim is_safe(team, plan, limits)

  prove every day: Int {
    if day >= plan.start { has_one_aboard(team, plan, day) }
  } by {
    date_is_filled(team, plan, day)
  }

  prove every who: Who, day: Int {
    if day >= plan.start { has_day_ashore(team, plan, who, day - limits.longest, day) }
  } by {
    if day >= plan.start { stay_is_short(team, plan, limits.longest, who, day) }
  }

  prove every who: Who, day: Int {
    if day >= plan.start and boards_on(team, plan, who, day) {
      has_rested(team, plan, limits.least_ashore, who, day)
    }
  } by {
    if day >= plan.start and boards_on(team, plan, who, day) {
      boards_rested(team, plan, limits, who, day)
    }
  }

  prove every day: Int {
    if day >= plan.start { can_fly(team, plan, limits, day) }
  } by {
    moves_by_flight(team, plan, limits, day)
  }
}

// What a safe plan's turn is like, for the proof that the search misses none.
pub proof fn turn_is_allowed(team: Team, plan: Plan, limits: Limits, at: Int) {
  require is_well_formed(team, plan) and is_safe(team, plan, limits) and 0 <= at < plan.turns.size

  spec turn = plan.turns[at]
  claim plan.start < turn.lands <= min(turn.boarded + limits.longest, plan.back_on_cycle)
  claim every day in max(turn.boarded, plan.start)..turn.lands {
    not is_barred(team, limits, plan.start, turn.who, day)
  }

  claim is_aboard(team, plan, turn.who, turn.lands - 1)
    and has_flight(limits.flight_days, turn.lands)
  claim has_rested(team, plan, limits.least_ashore, taker(team, plan, at + 1), turn.lands)

  lands_in_plan(team, plan, at)
  prove every day in turn.boarded..turn.lands { is_aboard(team, plan, turn.who, day) }

  prove has_day_ashore(team, plan, turn.who, turn.lands - 1 - limits.longest, turn.lands - 1)
  swap_after_turn(team, plan, at, taker(team, plan, at + 1))
}

// Only the person with the first turn is aboard on the first date.
pub proof fn opens_alone(team: Team, plan: Plan, who: Who) {
  require is_well_formed(team, plan)
  claim is_aboard(team, plan, who, plan.start) == (who == taker(team, plan, 0))

  if plan.turns.size > 0 { during_turn(team, plan, 0, who, plan.start) }
}

proof fn lands_in_plan(team: Team, plan: Plan, at: Int) {
  require is_well_formed(team, plan) and 0 <= at < plan.turns.size
  claim plan.start < plan.turns[at].lands <= plan.back_on_cycle

  if at > 0 { lands_in_plan(team, plan, at - 1) }
}

// When a turn ends, its person changes places with the next.
proof fn swap_after_turn(team: Team, plan: Plan, at: Int, who: Who) {
  require is_well_formed(team, plan) and 0 <= at < plan.turns.size

  spec turn = plan.turns[at]
  claim is_aboard(team, plan, who, turn.lands - 1) == (who == turn.who)
  claim is_aboard(team, plan, who, turn.lands) == (who == taker(team, plan, at + 1))

  during_turn(team, plan, at, who, turn.lands - 1)
  if at + 1 < plan.turns.size { during_turn(team, plan, at + 1, who, turn.lands) }
}

// The last day whose handovers are listed, once this many turns have ended.
spec fn listed_through(plan: Plan, ended: Int) -> Int {
  if 0 < ended <= plan.turns.size { plan.turns[ended - 1].lands } else { plan.start }
}
