// Why a well-formed plan's list of handovers matches it.
part of plan

// This handover lands someone on the first date, after the stay that the records give them.
spec fn ends_records(team: Team, start: Day, handover: Handover, who: Who) -> Bool {
  handover.day == start
    and handover.lands is some(leaving)
    and leaving.who == who
    and is_real_boarding(team, who, start - leaving.days_aboard, start)
}

proof fn lists_opening(
  team: Team,
  plan: Plan,
  boards: Who?,
  leaving: [Who],
  handovers: [Handover],
) {
  spec opener = taker(team, plan, 0)
  spec start = plan.start

  require is_well_formed(team, plan) and is_in_order(leaving)
  require boards == if is_in_post(team, plan, opener, start - 1) { none } else { some(opener) }
  require every who: Who {
    leaving.has(who) == (who != opener and team.was_in_post(who, start - 1))
  }

  require handovers.size == if leaving.size == 0 and boards is not none { 1 } else { leaving.size }
  require every at, handover in handovers {
    handover.day == start and handover.boards == if at == 0 { boards } else { none }
  }

  require every at, who in leaving { ends_records(team, start, handovers[at], who) }
  require leaving.size > 0 or handovers.size == 0 or handovers[0].lands is none

  claim lists_dates(team, plan, handovers, start)

  prove every who: Who { is_aboard(team, plan, who, start) == (who == opener) } by {
    opens_alone(team, plan, who)
  }

  prove every who: Who { lists_moves(team, plan, handovers, who, start) }
}

spec fn ends_turn(handover: Handover, turn: Turn, next: Who) -> Bool {
  handover.day == turn.lands
    and handover.boards == next
    and handover.lands is some(leaving)
    and leaving.who == turn.who
    and leaving.days_aboard == turn.lands - turn.boarded
}

proof fn aboard_for_turn(team: Team, plan: Plan, at: Int, day: Int) {
  require is_well_formed(team, plan) and 0 <= at < plan.turns.size
  require plan.turns[at].boarded <= day < plan.turns[at].lands
  claim is_aboard(team, plan, plan.turns[at].who, day)
}

proof fn end_is_accurate(team: Team, plan: Plan, at: Int, handover: Handover) {
  require is_well_formed(team, plan) and 0 <= at < plan.turns.size
  require ends_turn(handover, plan.turns[at], taker(team, plan, at + 1))
  claim is_accurate(team, plan, handover) and plan.start < handover.day <= plan.back_on_cycle

  turn = plan.turns[at]
  swap_after_turn(team, plan, at, turn.who)
  swap_after_turn(team, plan, at, taker(team, plan, at + 1))
  ashore_before_turn(team, plan, at)
  aboard_for_turn(team, plan, at, turn.boarded)
  prove every day in turn.boarded..turn.lands { is_aboard(team, plan, turn.who, day) }
}

// Nobody moves during a turn, so the handover at its end is the next to be listed.
proof fn lists_turn(team: Team, plan: Plan, at: Int, listed: [Handover], handover: Handover) {
  require is_well_formed(team, plan) and 0 <= at < plan.turns.size
  require lists_dates(team, plan, listed, listed_through(plan, at))
  require ends_turn(handover, plan.turns[at], taker(team, plan, at + 1))
  claim lists_dates(team, plan, listed + [handover], listed_through(plan, at + 1))

  end_is_accurate(team, plan, at, handover)
  prove every who: Who {
    every day in listed_through(plan, at) + 1..=handover.day {
      lists_moves(team, plan, listed + [handover], who, day)
    }
  } by {
    during_turn(team, plan, at, who, day - 1)
    if day < handover.day {
      during_turn(team, plan, at, who, day)
    } else {
      swap_after_turn(team, plan, at, who)
    }
  }
}
