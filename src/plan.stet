// What a proposed return to the cycle is, and what it means for one to be safe.
part handover, proofs/handover, proofs/plan

import ./crew { Post, Relief }
import ./dates { Day }
import ./flights { FlightDays, has_flight, has_flight_in }
import ./rotation { Side, StayLength }
import ./team { Team, Who, is_in_order, rank }

// One proposed stay. The first may already be under way, and then `boarded` is its real date.
pub data Turn { who: Who, boarded: Day, lands: Day }

// The turns fill the post from `start`, which is the first date with no records. From the handover
// on `back_on_cycle`, the rotation takes over. Anyone in the post who doesn't have the first turn
// lands on `start`.
pub data Plan { start: Day, turns: List<Turn>, back_on_cycle: Day }

// What a plan has to keep to. `elsewhere` has the reliefs' turns in other posts' plans.
pub data Limits {
  longest: StayLength,
  least_ashore: StayLength = 1,
  elsewhere: [Turn] = [],
  flight_days: read FlightDays = flights.every_day,
}

pub spec fn due_side(team: Team, day: Int) -> Side {
  if rotation.is_due(team.post.rotation, :first, day) { :first } else { :second }
}

pub spec fn due_on(team: Team, day: Int) -> Who { Who.of(due_side(team, day)) }

pub spec fn taker(team: Team, plan: Plan, at: Int) -> Who {
  if 0 <= at < plan.turns.size { plan.turns[at].who } else { due_on(team, plan.back_on_cycle) }
}

// Says whether someone is aboard on any date at all, if the plan is followed. Before its start,
// that's in any post.
pub spec fn is_aboard(team: Team, plan: Plan, who: Who, day: Int) -> Bool {
  if day < plan.start { return team.was_aboard(who, day) }
  if day >= plan.back_on_cycle { return who == due_on(team, day) }
  any turn in plan.turns { turn.who == who and turn.boarded <= day < turn.lands }
}

// Before the start the records decide this, and from then on the plan does.
pub spec fn is_in_post(team: Team, plan: Plan, who: Who, day: Int) -> Bool {
  if day < plan.start { team.was_in_post(who, day) } else { is_aboard(team, plan, who, day) }
}

// These two are for dates from the start on.
pub spec fn boards_on(team: Team, plan: Plan, who: Who, day: Int) -> Bool {
  is_aboard(team, plan, who, day) and not is_in_post(team, plan, who, day - 1)
}

pub spec fn lands_on(team: Team, plan: Plan, who: Who, day: Int) -> Bool {
  is_in_post(team, plan, who, day - 1) and not is_aboard(team, plan, who, day)
}

pub spec fn has_one_aboard(team: Team, plan: Plan, day: Int) -> Bool {
  any who: Who {
    is_aboard(team, plan, who, day)
      and every other: Who { other == who or not is_aboard(team, plan, other, day) }
  }
}

// Exactly one person is in the post on each date from the start on.
pub spec fn fills_the_post(team: Team, plan: Plan) -> Bool {
  every day: Int {
    if day >= plan.start { has_one_aboard(team, plan, day) }
  }
}

pub spec fn has_day_ashore(team: Team, plan: Plan, who: Who, from: Int, through: Int) -> Bool {
  any day in from..=through { not is_aboard(team, plan, who, day) }
}

// No date from the start on is someone's day aboard number `longest + 1`, or a later one.
pub spec fn keeps_stays_within(team: Team, plan: Plan, longest: Int) -> Bool {
  every who: Who, day: Int {
    if day >= plan.start { has_day_ashore(team, plan, who, day - longest, day) }
  }
}

// From the start on, nobody is aboard on a date when they have training.
pub spec fn keeps_training(team: Team, plan: Plan) -> Bool {
  every who: Who, day: Int {
    if day >= plan.start and team.trains(who, day) { not is_aboard(team, plan, who, day) }
  }
}

// This person has been ashore for the least time as `day` begins.
pub spec fn has_rested(team: Team, plan: Plan, least_ashore: Int, who: Who, day: Int) -> Bool {
  every earlier in day - least_ashore..day { not is_aboard(team, plan, who, earlier) }
}

// A relief can only have a post that they cover, and only on a date that leaves the least time
// ashore on both sides of each of their turns elsewhere, and after a stay that's under way
// elsewhere at `start`. That time ashore has to begin with a flight.
pub spec fn is_available(team: Team, limits: Limits, start: Int, who: Who, day: Int) -> Bool {
  :relief(at) = who else return true
  least = limits.least_ashore
  is_elsewhere = team.was_aboard(who, start - 1) and not team.was_in_post(who, start - 1)
  team.is_covered_by(at)
    and (not is_elsewhere or has_flight_in(limits.flight_days, start, day - least))
    and every turn in limits.elsewhere {
      turn.who != who
        or has_flight_in(limits.flight_days, day + 1, turn.boarded - least)
        or turn.lands + least <= day
    }
}

pub spec fn is_barred(team: Team, limits: Limits, start: Int, who: Who, day: Int) -> Bool {
  team.trains(who, day) or not is_available(team, limits, start, who, day)
}

// From the start on, nobody boards before they've had the least time ashore.
pub spec fn keeps_time_ashore(team: Team, plan: Plan, least_ashore: Int) -> Bool {
  every who: Who, day: Int {
    if day >= plan.start and boards_on(team, plan, who, day) {
      has_rested(team, plan, least_ashore, who, day)
    }
  }
}

// From the start on, no relief is in the post unless they're available.
pub spec fn keeps_other_plans(team: Team, plan: Plan, limits: Limits) -> Bool {
  every who: Who, day: Int {
    if day >= plan.start and is_aboard(team, plan, who, day) {
      is_available(team, limits, plan.start, who, day)
    }
  }
}

// If anyone boards or lands on this date, there's a flight.
pub spec fn can_fly(team: Team, plan: Plan, limits: Limits, day: Int) -> Bool {
  has_flight(limits.flight_days, day) or every who: Who {
    not boards_on(team, plan, who, day) and not lands_on(team, plan, who, day)
  }
}

// From the start on, nobody boards or lands on a day with no flight.
pub spec fn keeps_flight_days(team: Team, plan: Plan, limits: Limits) -> Bool {
  every day: Int {
    if day >= plan.start { can_fly(team, plan, limits, day) }
  }
}

pub spec fn is_safe(team: Team, plan: Plan, limits: Limits) -> Bool {
  fills_the_post(team, plan)
    and keeps_stays_within(team, plan, limits.longest)
    and keeps_training(team, plan)
    and keeps_time_ashore(team, plan, limits.least_ashore)
    and keeps_other_plans(team, plan, limits)
    and keeps_flight_days(team, plan, limits)
}

// One person is in the post on this date, and that breaks no rule.
pub spec fn fills_date(team: Team, plan: Plan, limits: Limits, day: Int) -> Bool {
  has_one_aboard(team, plan, day) and can_fly(team, plan, limits, day) and every who: Who {
    if is_aboard(team, plan, who, day) {
      has_day_ashore(team, plan, who, day - limits.longest, day)
        and not is_barred(team, limits, plan.start, who, day)
        and if boards_on(team, plan, who, day) {
          has_rested(team, plan, limits.least_ashore, who, day)
        }
    }
  }
}

// Someone who is aboard on `start` has been since `boarded`, and no longer. If they were already
// aboard, it was in this post.
pub spec fn is_real_boarding(team: Team, who: Who, boarded: Int, start: Int) -> Bool {
  boarded <= start
    and (boarded == start or team.was_in_post(who, start - 1))
    and not team.was_aboard(who, boarded - 1)
    and every day in boarded..start { team.was_aboard(who, day) }
}

// People take turns from `start` with no gap. The next turn is `who`'s, who boarded or will board
// on `boarded`.
pub spec fn alternate(team: Team, start: Int, turns: [Turn], who: Who, boarded: Int) -> Bool {
  if turns.size == 0 { return is_real_boarding(team, who, boarded, start) }

  first = turns[0]
  last = turns[turns.size - 1]
  is_real_boarding(team, first.who, first.boarded, start)
    and start < first.lands
    and last.who != who
    and last.lands == boarded
    and every turn in turns { turn.boarded < turn.lands }
    and every at in 1..turns.size {
      turns[at].boarded == turns[at - 1].lands and turns[at].who != turns[at - 1].who
    }
}

// The turns alternate, and end with one of the pair boarding on their normal date.
pub spec fn is_well_formed(team: Team, plan: Plan) -> Bool {
  back = plan.back_on_cycle
  alternate(team, plan.start, plan.turns, due_on(team, back), back)
    and back >= plan.start
    and rotation.phase(team.post.rotation, due_side(team, back), back) == 0
}

// Neither the records nor the first `count` turns have this person aboard from `since` on.
pub spec fn is_ashore_since(
  team: Team,
  start: Int,
  turns: [Turn],
  count: Int,
  who: Who,
  since: Int,
) -> Bool {
  every day in since..start { not team.was_aboard(who, day) }
    and every at, turn in turns { at >= count or turn.who != who or turn.lands <= since }
}

// There's a flight on the first date, or else this person is already in the post alone.
pub spec fn can_open(team: Team, limits: Limits, start: Int, opener: Who) -> Bool {
  has_flight(limits.flight_days, start)
    or every who: Who { team.was_in_post(who, start - 1) == (who == opener) }
}

// No turn is too long, has a date that's barred to its person, begins too soon after a landing, or
// ends on a day with no flight.
pub spec fn has_safe_turns(team: Team, limits: Limits, start: Int, turns: [Turn]) -> Bool {
  every turn in turns { turn.lands <= turn.boarded + limits.longest }
    and every turn in turns { has_flight(limits.flight_days, turn.lands) }
    and (turns.size == 0 or can_open(team, limits, start, turns[0].who))
    and every turn in turns {
      every day in max(turn.boarded, start)..turn.lands {
        not is_barred(team, limits, start, turn.who, day)
      }
    }
    and every at, turn in turns {
      turn.boarded < start
        or is_ashore_since(team, start, turns, at, turn.who, turn.boarded - limits.least_ashore)
    }
}

// The same is true of the cycle that follows.
pub spec fn has_safe_cycle(team: Team, plan: Plan, limits: Limits) -> Bool {
  Plan { start, turns, back_on_cycle } = plan
  since = back_on_cycle - limits.least_ashore
  team.post.rotation.keeps_to(limits.longest, limits.least_ashore)
    and rotation.has_flights(team.post.rotation, limits.flight_days)
    and is_ashore_since(team, start, turns, turns.size, due_on(team, back_on_cycle), since)
    and every day: Int {
      day < back_on_cycle or not team.trains(due_on(team, day), day)
    }
}
