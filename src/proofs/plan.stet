// Why a well-formed plan is safe, and why its list of handovers matches it.
part of plan

// During one person's turn, they're aboard and the other is ashore.
proof fn during_turn(post: Post, plan: Plan, at: Int, side: Side, day: Int) {
  require is_well_formed(post, plan) and 0 <= at < plan.turns.size
  require day >= plan.start and plan.turns[at].boarded <= day < plan.turns[at].lands
  claim day < plan.back_on_cycle
  claim is_aboard(post, plan, side, day) == (side == plan.turns[at].side)

  turns = plan.turns
  prove every earlier in 0..at { turns[earlier].lands <= day }
  prove every later in at + 1..turns.size { turns[later].boarded > day }
}

// Someone who is aboard in a turn was ashore on the day before it.
proof fn ashore_before_turn(post: Post, plan: Plan, at: Int) {
  require is_well_formed(post, plan) and 0 <= at < plan.turns.size
  claim not is_aboard(post, plan, plan.turns[at].side, plan.turns[at].boarded - 1)

  turn = plan.turns[at]
  if at > 0 { during_turn(post, plan, at - 1, turn.side, turn.boarded - 1) }
}

// So was someone who is aboard in the cycle, even in its first stay.
proof fn ashore_before_stay(post: Post, plan: Plan, side: Side, day: Int) {
  require is_well_formed(post, plan)
  require day >= plan.back_on_cycle and rotation.is_due(post.rotation, side, day)
  claim not is_aboard(post, plan, side, day - rotation.phase(post.rotation, side, day) - 1)

  boarded = day - rotation.phase(post.rotation, side, day)
  rotation.stay_is_whole(post.rotation, side, day, next_in_cycle(post, plan), plan.back_on_cycle)
  if boarded == plan.back_on_cycle and plan.turns.size > 0 {
    during_turn(post, plan, plan.turns.size - 1, side, boarded - 1)
  }
}

proof fn stay_is_short(post: Post, plan: Plan, longest: Int, side: Side, day: Int) {
  require is_well_formed(post, plan) and has_short_turns(post, plan, longest) and day >= plan.start
  claim has_day_ashore(post, plan, side, day - longest, day)

  if not is_aboard(post, plan, side, day) { return }
  if day >= plan.back_on_cycle {
    ashore_before_stay(post, plan, side, day)
  } else if plan.turns.find_where(turn => turn.side == side and turn.boarded <= day < turn.lands)
      is some(at) {
    ashore_before_turn(post, plan, at)
  }
}

pub proof fn is_safe(post: Post, plan: Plan, longest: Int) {
  require is_well_formed(post, plan) and has_short_turns(post, plan, longest)
  claim fills_the_post(post, plan)
  claim keeps_stays_within(post, plan, longest)

  prove every side: Side, day: Int {
    if day >= plan.start { has_day_ashore(post, plan, side, day - longest, day) }
  } by {
    if day >= plan.start { stay_is_short(post, plan, longest, side, day) }
  }
}

// What a safe plan's turn is like, for the proof that the search misses none.
pub proof fn turn_is_allowed(post: Post, plan: Plan, longest: Int, at: Int) {
  require is_well_formed(post, plan) and 0 <= at < plan.turns.size and longest >= 0
  require keeps_stays_within(post, plan, longest) and keeps_training(post, plan)

  spec turn = plan.turns[at]
  claim plan.start < turn.lands <= min(turn.boarded + longest, plan.back_on_cycle)
  claim every day in max(turn.boarded, plan.start)..turn.lands {
    not covers(post.person(turn.side).training, day)
  }

  lands_in_plan(post, plan, at)

  prove has_day_ashore(post, plan, turn.side, turn.lands - 1 - longest, turn.lands - 1)
}

spec fn ends_turn(handover: Handover, turn: Turn) -> Bool {
  handover.day == turn.lands
    and handover.boards is some(relief)
    and relief != turn.side
    and handover.lands is some(leaving)
    and leaving.side == turn.side
    and leaving.days_aboard == turn.lands - turn.boarded
}

proof fn lands_in_plan(post: Post, plan: Plan, at: Int) {
  require is_well_formed(post, plan) and 0 <= at < plan.turns.size
  claim plan.start < plan.turns[at].lands <= plan.back_on_cycle

  if at > 0 { lands_in_plan(post, plan, at - 1) }
}

// When a turn ends, the two change places.
proof fn swap_after_turn(post: Post, plan: Plan, at: Int, side: Side) {
  require is_well_formed(post, plan) and 0 <= at < plan.turns.size

  spec turn = plan.turns[at]
  claim is_aboard(post, plan, side, turn.lands - 1) == (side == turn.side)
  claim is_aboard(post, plan, side, turn.lands) == (side != turn.side)

  during_turn(post, plan, at, side, turn.lands - 1)
  if at + 1 < plan.turns.size {
    during_turn(post, plan, at + 1, side, turn.lands)
  } else {
    rotation.takes_turns(post.rotation, turn.lands)
  }
}

proof fn aboard_for_turn(post: Post, plan: Plan, at: Int, day: Int) {
  require is_well_formed(post, plan) and 0 <= at < plan.turns.size
  require plan.turns[at].boarded <= day < plan.turns[at].lands
  claim is_aboard(post, plan, plan.turns[at].side, day)
}

proof fn end_is_accurate(post: Post, plan: Plan, at: Int, handover: Handover) {
  require is_well_formed(post, plan) and 0 <= at < plan.turns.size
  require ends_turn(handover, plan.turns[at])
  claim is_accurate(post, plan, handover) and plan.start < handover.day <= plan.back_on_cycle

  turn = plan.turns[at]
  swap_after_turn(post, plan, at, :first)
  swap_after_turn(post, plan, at, :second)
  ashore_before_turn(post, plan, at)
  aboard_for_turn(post, plan, at, turn.boarded)
  prove every day in turn.boarded..turn.lands { is_aboard(post, plan, turn.side, day) }
}

// After the first date, people only move when a turn ends.
proof fn moves_at_ends(post: Post, plan: Plan, side: Side, day: Int) {
  require is_well_formed(post, plan) and plan.start < day <= plan.back_on_cycle
  require is_aboard(post, plan, side, day) != is_aboard(post, plan, side, day - 1)
  claim any turn in plan.turns { turn.lands == day }
}

// The list has the opening, if anyone moves then, and the end of each turn.
proof fn lists_turns(post: Post, plan: Plan, opening: Handover, handovers: [Handover]) {
  spec skipped = if opening.boards is none and opening.lands is none { 0 } else { 1 }

  require is_well_formed(post, plan)
  require opening.day == plan.start and is_accurate(post, plan, opening)
  require handovers.size == skipped + plan.turns.size and (skipped == 0 or handovers[0] == opening)
  require every at, turn in plan.turns { ends_turn(handovers[skipped + at], turn) }

  claim lists_the_plan(post, plan, handovers)

  prove every at in skipped..handovers.size {
    is_accurate(post, plan, handovers[at])
      and plan.start < handovers[at].day <= plan.back_on_cycle
      and ends_turn(handovers[at], plan.turns[at - skipped])
  } by {
    end_is_accurate(post, plan, at - skipped, handovers[at])
  }

  prove every side: Side {
    every day in plan.start + 1..=plan.back_on_cycle {
      if is_aboard(post, plan, side, day) != is_aboard(post, plan, side, day - 1) {
        any handover in handovers { handover.day == day }
      }
    }
  } by {
    moves_at_ends(post, plan, side, day)
  }
}
