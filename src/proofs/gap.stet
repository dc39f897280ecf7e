// Why a gap is real: any plan that fills a date stands no better than one of the search's
// standings.
part of gap

// `next` follows from a handover on `day`, and leaves the third at least as rested as `standing`
// would.
spec fn takes_over(standing: Standing, next: Standing, boards: Role, day: Int) -> Bool {
  waits = Int(third(standing.aboard, boards))
  next.aboard == boards
    and next.boarded == day
    and next.landed[Int(standing.aboard)] == day
    and next.landed[waits] <= standing.landed[waits]
}

spec fn has_handovers(
  attempt: Attempt,
  was: [Standing],
  now: [Standing],
  lands: Role,
  boards: Role,
  day: Day,
) -> Bool {
  if not has_flight(attempt.limits.flight_days, day) { return true }
  lands == boards or not attempt.has(lands) or not attempt.has(boards) or every standing in was {
    if standing.aboard == lands and standing.has_rested(boards, day, attempt.limits.least_ashore) {
      any next in now { takes_over(standing, next, boards, day) }
    }
  }
}

// On `day`, the plan has the same person aboard for at least as long, and nobody more rested.
spec fn describes(attempt: Attempt, standing: Standing, other: Plan, day: Int) -> Bool {
  attempt.has(standing.aboard)
    and standing.boarded <= day
    and every since in standing.boarded..=day {
      is_aboard(attempt.team, other, attempt.who(standing.aboard), since)
    }
    and every role: Role { attempt.rests_as_well(standing, other, role, day) }
}

spec fn covers_plan(attempt: Attempt, standings: [Standing], other: Plan, day: Int) -> Bool {
  any standing in standings { describes(attempt, standing, other, day) }
}

spec fn covers_plans(attempt: Attempt, standings: [Standing], day: Int) -> Bool {
  every other: Plan {
    if attempt.includes(other) and fills_until(attempt, other, day + 1) {
      covers_plan(attempt, standings, other, day)
    }
  }
}

spec fn has_post(attempt: Attempt, other: Plan, role: Role, day: Int) -> Bool {
  attempt.has(role) and is_aboard(attempt.team, other, attempt.who(role), day)
}

proof fn covers_opening(attempt: Attempt, standings: [Standing], other: Plan, role: Role) {
  require attempt.includes(other) and fills_date(attempt.team, other, attempt.limits, other.start)
  require if attempt.opening(role) is some(opening) { standings.has(opening) }
  claim if has_post(attempt, other, role, other.start) {
    covers_plan(attempt, standings, other, other.start)
  }

  // The plan opens in one of the ways that the search begins with.
  if has_post(attempt, other, role, other.start) { has_opening(attempt, other, role) }
}

proof fn covers_openings(attempt: Attempt, standings: [Standing]) {
  require every role: Role {
    if attempt.opening(role) is some(opening) { standings.has(opening) }
  }

  claim covers_plans(attempt, standings, attempt.start)

  prove every other: Plan {
    if attempt.includes(other) and fills_until(attempt, other, attempt.start + 1) {
      covers_plan(attempt, standings, other, attempt.start)
    }
  } by {
    // One of the three has the first date.
    covers_opening(attempt, standings, other, :first)
    covers_opening(attempt, standings, other, :second)  // It may be the other of the pair.
    covers_opening(attempt, standings, other, :relief)  // Or it may be the relief.
  }
}

spec fn outdoes(better: Standing, standing: Standing, day: Day, least_ashore: StayLength) -> Bool {
  better.aboard == standing.aboard
    and better.boarded >= standing.boarded
    and is_fresh(better, day, least_ashore)
}

proof fn covers_best(attempt: Attempt, all: [Standing], best: [Standing], day: Day) {
  spec least = attempt.limits.least_ashore

  require covers_plans(attempt, all, day)
  require every standing in all {
    best.has(standing) or any other in best { outdoes(other, standing, day, least) }
  }

  claim covers_plans(attempt, best, day)
}

spec fn is_fit(attempt: Attempt, standing: Standing, day: Int) -> Bool {
  attempt.has(standing.aboard)
    and day - standing.boarded < attempt.limits.longest
    and not plan.is_barred(
      attempt.team,
      attempt.limits,
      attempt.start,
      attempt.who(standing.aboard),
      day,
    )
}

proof fn covers_fit(attempt: Attempt, all: [Standing], fit: [Standing], day: Int) {
  require covers_plans(attempt, all, day) and day >= attempt.start
  require every standing in all {
    if is_fit(attempt, standing, day) { fit.has(standing) }
  }

  claim covers_plans(attempt, fit, day)
}

// Whoever has the post on the next day has either stayed on, or boarded after enough time ashore.
proof fn covers_role(
  attempt: Attempt,
  was: [Standing],
  now: [Standing],
  other: Plan,
  standing: Standing,
  role: Role,
  day: Day,
) {
  require day <= dates.last_day and was.has(standing) and now.has(standing)
  require describes(attempt, standing, other, day) and day >= other.start
  require has_handovers(attempt, was, now, standing.aboard, role, day + 1)
  require fills_date(attempt.team, other, attempt.limits, day)
  require fills_date(attempt.team, other, attempt.limits, day + 1)
  claim if has_post(attempt, other, role, day + 1) { covers_plan(attempt, now, other, day + 1) }

  if not has_post(attempt, other, role, day + 1) { return }
  if role == standing.aboard { return }
  prove is_aboard(attempt.team, other, attempt.who(standing.aboard), day)
}

proof fn covers_next(attempt: Attempt, was: [Standing], now: [Standing], day: Day) {
  require covers_plans(attempt, was, day) and attempt.start <= day <= dates.last_day
  require every standing in was { now.has(standing) }
  require every lands: Role, boards: Role {
    has_handovers(attempt, was, now, lands, boards, day + 1)
  }

  claim covers_plans(attempt, now, day + 1)

  prove every other: Plan {
    if attempt.includes(other) and fills_until(attempt, other, day + 2) {
      covers_plan(attempt, now, other, day + 1)
    }
  } by {
    if was.first_where(each => describes(attempt, each, other, day)) is some(standing) {
      covers_role(attempt, was, now, other, standing, :first, day)
      covers_role(attempt, was, now, other, standing, :second, day)
      covers_role(attempt, was, now, other, standing, :relief, day)
    }
  }
}
