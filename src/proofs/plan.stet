// Why a well-formed plan is safe.
part of plan

// During one person's turn, they're aboard and the other is ashore.
proof fn during_turn(post: Post, plan: Plan, at: Int, side: Side, day: Int) {
  require is_well_formed(post, plan) and 0 <= at < plan.turns.size
  require day >= plan.start and plan.turns[at].boarded <= day < plan.turns[at].lands
  claim day < plan.back_on_cycle
  claim is_aboard(post, plan, side, day) == (side == plan.turns[at].side)

  turns = plan.turns
  prove every earlier in 0..at { turns[earlier].lands <= day }
  prove every later in at + 1..turns.size { turns[later].boarded > day }
}

// Someone who is aboard in a turn was ashore on the day before it.
proof fn ashore_before_turn(post: Post, plan: Plan, at: Int) {
  require is_well_formed(post, plan) and 0 <= at < plan.turns.size
  claim not is_aboard(post, plan, plan.turns[at].side, plan.turns[at].boarded - 1)

  turn = plan.turns[at]
  if at > 0 { during_turn(post, plan, at - 1, turn.side, turn.boarded - 1) }
}

// So was someone who is aboard in the cycle, even in its first stay.
proof fn ashore_before_stay(post: Post, plan: Plan, side: Side, day: Int) {
  require is_well_formed(post, plan)
  require day >= plan.back_on_cycle and rotation.is_due(post.rotation, side, day)
  claim not is_aboard(post, plan, side, day - rotation.phase(post.rotation, side, day) - 1)

  boarded = day - rotation.phase(post.rotation, side, day)
  rotation.stay_is_whole(post.rotation, side, day, next_in_cycle(post, plan), plan.back_on_cycle)
  if boarded == plan.back_on_cycle and plan.turns.size > 0 {
    during_turn(post, plan, plan.turns.size - 1, side, boarded - 1)
  }
}

proof fn stay_is_short(post: Post, plan: Plan, longest: Int, side: Side, day: Int) {
  require is_well_formed(post, plan) and has_short_turns(post, plan, longest) and day >= plan.start
  claim has_day_ashore(post, plan, side, day - longest, day)

  if not is_aboard(post, plan, side, day) { return }
  if day >= plan.back_on_cycle {
    ashore_before_stay(post, plan, side, day)
  } else if plan.turns.find_where(turn => turn.side == side and turn.boarded <= day < turn.lands)
      is some(at) {
    ashore_before_turn(post, plan, at)
  }
}

proof fn one_is_aboard(post: Post, plan: Plan, day: Int) {
  require is_well_formed(post, plan) and day >= plan.start
  claim is_aboard(post, plan, :first, day) != is_aboard(post, plan, :second, day)

  if day >= plan.back_on_cycle {
    rotation.takes_turns(post.rotation, day)
  } else if plan.turns.find_where(turn => day < turn.lands) is some(at) {
    during_turn(post, plan, at, :first, day)
    during_turn(post, plan, at, :second, day)
  }
}

pub proof fn is_safe(post: Post, plan: Plan, longest: Int) {
  require is_well_formed(post, plan) and has_short_turns(post, plan, longest)
  claim fills_the_post(post, plan)
  claim keeps_stays_within(post, plan, longest)

  prove every day: Int {
    if day >= plan.start {
      is_aboard(post, plan, :first, day) != is_aboard(post, plan, :second, day)
    }
  } by {
    if day >= plan.start { one_is_aboard(post, plan, day) }
  }

  prove every side: Side, day: Int {
    if day >= plan.start { has_day_ashore(post, plan, side, day - longest, day) }
  } by {
    if day >= plan.start { stay_is_short(post, plan, longest, side, day) }
  }
}
