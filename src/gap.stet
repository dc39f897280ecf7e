// Finds the first date on which a post can't be filled, which is the usual reason for having no
// plan.
part proofs/gap, proofs/reach

import ./attempt { Attempt, Landed, Role, Standing, has_opening, role_of, third }
import ./dates { Day, Span }
import ./flights { flies_on, has_flight, week }
import ./plan { Plan, Turn, fills_date, has_rested, is_aboard, is_in_post }
import ./rotation { StayLength }
import ./team { Who }

pub spec fn fills_until(attempt: Attempt, other: Plan, until: Int) -> Bool {
  every day in other.start..until { fills_date(attempt.team, other, attempt.limits, day) }
}

// No turns by these people, in whatever order, fill each date from the start through `day`.
pub spec fn is_gap(attempt: Attempt, day: Int) -> Bool {
  every other: Plan {
    if attempt.includes(other) { not fills_until(attempt, other, day + 1) }
  }
}

// Some turns by these people fill each date from the start up to `day`.
pub spec fn can_reach(attempt: Attempt, day: Int) -> Bool {
  any other: Plan { attempt.includes(other) and fills_until(attempt, other, day) }
}

// Returns the best way for one role to relieve another on `day`. They only differ in how long the
// third has been ashore.
fn best_handover(
  standings: [Standing],
  lands: Role,
  boards: Role,
  day: Day,
  least_ashore: StayLength,
) -> Standing? {
  claim every standing in standings {
    if standing.aboard == lands and standing.has_rested(boards, day, least_ashore) {
      result is some(best) and takes_over(standing, best, boards, day)
    }
  }

  claim if result is some(best) and lands != boards {
    best.aboard == boards
      and any standing in standings { comes_from(standing, best, day, least_ashore) }
  }

  waits = Int(third(lands, boards))
  var best: Landed? = none
  for standing in standings {
    if standing.aboard != lands or not standing.has_rested(boards, day, least_ashore) { continue }
    best = min(best else standing.landed[waits], standing.landed[waits])
  }

  var landed: [Landed; 3] = [day, day, day]
  landed[waits] = try best
  Standing { aboard: boards, boarded: day, landed }
}

// Adds the ways to stand that begin with a handover on `day`.
fn add_handovers(attempt: Attempt, edit standings: List<Standing>, day: Day) {
  claim every standing in old standings { standings.has(standing) }
  claim every lands: Role, boards: Role {
    has_handovers(attempt, old standings, standings, lands, boards, day)
  }

  claim all_come_from(attempt, old standings, standings, day)

  if not flies_on(attempt.limits.flight_days, day) { return }

  before = standings.size
  least = attempt.limits.least_ashore
  for at, lands in Role.all {
    for nth, boards in Role.all {
      invariant every done: Role, next: Role {
        if Int(done) < at or (done == lands and Int(next) < nth) {
          has_handovers(attempt, old standings, standings, done, next, day)
        }
      }

      if lands == boards or not attempt.has(lands) or not attempt.has(boards) { continue }
      standings.push(best_handover(standings[..before], lands, boards, day, least) else continue)
    }
  }
}

fn is_fresh(standing: Standing, day: Day, least_ashore: StayLength) -> Bool {
  standing.boarded <= day
    and Role.all.all(
      role => role == standing.aboard or standing.has_rested(role, day, least_ashore)
    )
}

// Once the others have all rested, an earlier boarding by the same person can't do any better. So
// the list grows with the least time ashore, and not with the longest stay.
fn drop_outdone(edit standings: List<Standing>, day: Day, least_ashore: StayLength) {
  claim every standing in old standings {
    standings.has(standing)
      or any other in standings { outdoes(other, standing, day, least_ashore) }
  }

  claim every standing in standings { (old standings).has(standing) }

  var latest: [Day; 3] = [dates.first_day, dates.first_day, dates.first_day]
  for standing in standings {
    invariant every role: Role {
      latest[Int(role)] == dates.first_day or any other in standings {
        other.aboard == role
          and other.boarded == latest[Int(role)]
          and is_fresh(other, day, least_ashore)
      }
    }

    if not is_fresh(standing, day, least_ashore) { continue }
    latest[Int(standing.aboard)] = max(latest[Int(standing.aboard)], standing.boarded)
  }

  standings.retain(each => each.boarded >= latest[Int(each.aboard)])
}

// Returns the first date from the start up to `end` that no choice of handovers can fill, because
// each person would be in training, past the longest stay, too soon ashore, needed in another post
// or without a flight.
pub fn gap_before(attempt: Attempt, end: Day) -> Day? {
  require attempt.start <= end
  claim if result is some(gap) { attempt.start <= gap < end and is_gap(attempt, gap) }
  claim can_reach(attempt, result else end)
  claim (result is none) == can_reach(attempt, end)

  start = attempt.start
  longest = attempt.limits.longest
  window = Span { start, end }
  is_barred = Role.all.map(role => attempt.barred_days(role, window))

  var standings = Role.all.filter_map(role => attempt.opening(role))
  proof covers_openings(attempt, standings)
  proof reaches_openings(attempt, standings)
  for day in start..window.end {
    // Any plan that fills this date does no better than one of the standings.
    invariant covers_plans(attempt, standings, day)

    // And some plan does fill the dates so far, and leads to each of them.
    invariant can_reach(attempt, day) and reaches_all(attempt, standings, day)

    spec all = standings
    drop_outdone(edit standings, day, attempt.limits.least_ashore)
    proof covers_best(attempt, all, standings, day)

    spec best = standings
    standings.retain(
      each => day - each.boarded < longest and not is_barred[Int(each.aboard)][day - start]
    )

    proof covers_fit(attempt, best, standings, day)
    if standings.is_empty() { return day }

    spec fit = standings
    add_handovers(attempt, edit standings, day + 1)
    proof covers_next(attempt, fit, standings, day)
    proof reaches_next(attempt, fit, standings, day)
  }

  none
}

// Returns the first date that can't be filled, however distant.
pub fn first_gap(attempt: Attempt) -> Day? {
  claim if result is some(gap) {
    attempt.start <= gap <= dates.last_day and is_gap(attempt, gap)
  }

  claim if result is some(gap) { can_reach(attempt, gap) }

  start = attempt.start
  post = attempt.team.post

  // After their last training, the pair can repeat for ever what they did between two handovers on
  // one weekday. Any eight handovers have two such, and by then a relief is no longer needed.
  trained = (post.first.training + post.second.training).map(course => course.end).max() else start
  end = min(max(trained, start) + (week + 1) * attempt.limits.longest + 1, dates.last_day + 1)
  gap_before(attempt, end)
}
