// Why no gap is earlier than the one that's found: some plan leads to each of the search's
// standings. That plan is built a day at a time.
part of gap

// The plan fills the dates before `day`, and says nothing of later ones.
spec fn stops_at(attempt: Attempt, other: Plan, day: Int) -> Bool {
  attempt.includes(other)
    and other.back_on_cycle == day
    and other.turns.size == day - attempt.start
    and every turn in other.turns { turn.lands <= day }
    and fills_until(attempt, other, day)
}

spec fn is_ashore(attempt: Attempt, other: Plan, role: Role, since: Int, day: Int) -> Bool {
  not attempt.has(role) or every earlier in since..day {
    not is_aboard(attempt.team, other, attempt.who(role), earlier)
  }
}

// As `day` begins, the plan leaves everyone at least as well off as the standing says.
spec fn leads_to(attempt: Attempt, other: Plan, standing: Standing, day: Int) -> Bool {
  if not attempt.has(standing.aboard) { return false }
  who = attempt.who(standing.aboard)
  stops_at(attempt, other, day)
    and standing.boarded <= day
    and not is_aboard(attempt.team, other, who, standing.boarded - 1)
    and (if standing.boarded < day {
      is_in_post(attempt.team, other, who, day - 1)
    } else {
      has_rested(attempt.team, other, attempt.limits.least_ashore, who, day)
    })
    and (has_flight(attempt.limits.flight_days, day) or every each: Who {
      is_in_post(attempt.team, other, each, day - 1) == (each == who)
    })
    and every role: Role {
      role == standing.aboard or is_ashore(attempt, other, role, standing.landed[Int(role)], day)
    }
}

spec fn reaches(attempt: Attempt, standing: Standing, day: Int) -> Bool {
  any other: Plan { leads_to(attempt, other, standing, day) }
}

spec fn reaches_all(attempt: Attempt, standings: [Standing], day: Int) -> Bool {
  every standing in standings { reaches(attempt, standing, day) }
}

// `next` follows from a handover on `day`, and leaves the third just as rested as `standing` does.
spec fn comes_from(standing: Standing, next: Standing, day: Day, least_ashore: StayLength) -> Bool {
  waits = Int(third(standing.aboard, next.aboard))
  next.aboard != standing.aboard
    and standing.has_rested(next.aboard, day, least_ashore)
    and next.boarded == day
    and next.landed[Int(standing.aboard)] == day
    and next.landed[waits] == standing.landed[waits]
}

spec fn all_come_from(attempt: Attempt, was: [Standing], now: [Standing], day: Day) -> Bool {
  every next in now {
    was.has(next)
      or (attempt.has(next.aboard)
        and has_flight(attempt.limits.flight_days, day)
        and any standing in was { comes_from(standing, next, day, attempt.limits.least_ashore) })
  }
}

proof fn reaches_openings(attempt: Attempt, standings: [Standing]) {
  require every standing in standings { attempt.opening(standing.aboard) == standing }
  claim can_reach(attempt, attempt.start) and reaches_all(attempt, standings, attempt.start)

  empty = Plan { start: attempt.start, turns: [], back_on_cycle: attempt.start }
  prove stops_at(attempt, empty, attempt.start)
  prove every standing in standings { leads_to(attempt, empty, standing, attempt.start) }
}

// Whoever has the post can be given one more day, if they're fit for it.
proof fn stays_on(attempt: Attempt, other: Plan, standing: Standing, day: Day) {
  require leads_to(attempt, other, standing, day) and is_fit(attempt, standing, day)
  require day <= dates.last_day
  claim reaches(attempt, standing, day + 1)

  team = attempt.team
  aboard = attempt.who(standing.aboard)
  turns = other.turns + [Turn { who: aboard, boarded: day, lands: day + 1 }]
  longer = Plan { start: other.start, turns, back_on_cycle: day + 1 }
  prove every who: Who, earlier: Int {
    if earlier < day {
      is_aboard(team, longer, who, earlier) == is_aboard(team, other, who, earlier)
    }
  }

  // The new day is theirs alone and breaks no rule, and no rule looks ahead from an earlier one.
  prove every who: Who { is_aboard(team, longer, who, day) == (who == aboard) }
  prove fills_date(team, longer, attempt.limits, day)
  prove every earlier in other.start..day { fills_date(team, longer, attempt.limits, earlier) } by {
    prove fills_date(team, other, attempt.limits, earlier)
  }
}

proof fn reaches_next(attempt: Attempt, was: [Standing], now: [Standing], day: Day) {
  require was.size > 0 and day <= dates.last_day and reaches_all(attempt, was, day)
  require every standing in was { is_fit(attempt, standing, day) }
  require all_come_from(attempt, was, now, day + 1)
  claim can_reach(attempt, day + 1) and reaches_all(attempt, now, day + 1)

  prove every standing in was { reaches(attempt, standing, day + 1) } by {
    prove every other: Plan {
      if leads_to(attempt, other, standing, day) { reaches(attempt, standing, day + 1) }
    } by {
      if leads_to(attempt, other, standing, day) { stays_on(attempt, other, standing, day) }
    }
  }
}
