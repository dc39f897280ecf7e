// Says why a post has no plan: which date can't be filled, what it lacks and whom that counts on.
import ./answer { Answer, Outcome, Reliance }
import ./attempt { Attempt }
import ./dates { Day }
import ./flights { has_flight_in, next_flight }
import ./gap { can_reach, first_gap, gap_before, is_gap }
import ./plan { Limits }
import ./team { Team }

// The pair can fill each date through this one, alone or with one relief who covers the post.
spec fn can_be_filled(team: Team, limits: Limits, start: Day, day: Int) -> Bool {
  can_reach(Attempt { team, limits, start }, day + 1) or any relief in 0..team.reliefs.size {
    team.is_covered_by(relief) and can_reach(Attempt { team, limits, start, relief }, day + 1)
  }
}

// A date is only named if it can't be reached, by the pair if no relief covers the post, and
// otherwise with any relief who does.
spec fn is_true_reason(team: Team, limits: Limits, start: Day, outcome: Outcome) -> Bool {
  is_covered = any relief in 0..team.reliefs.size { team.is_covered_by(relief) }
  match outcome {
    :planned(_) => false
    :needs_special_flight(day) => not can_be_filled(team, limits, start, day)
    :needs_third_person(day) => not is_covered and is_gap(Attempt { team, limits, start }, day)
    :needs_another_relief(day) => is_covered and every relief in 0..team.reliefs.size {
      if team.is_covered_by(relief) { is_gap(Attempt { team, limits, start, relief }, day) }
    }
    :no_way_back => true
  }
}

// Every date before the one that's named can be filled, by the pair with at most one relief.
spec fn is_in_time(team: Team, limits: Limits, start: Day, outcome: Outcome) -> Bool {
  match outcome {
    :needs_special_flight(day) => can_be_filled(team, limits, start, day - 1)
    :needs_third_person(day) => can_reach(Attempt { team, limits, start }, day)
    :needs_another_relief(day) => any relief in 0..team.reliefs.size {
      team.is_covered_by(relief) and can_reach(Attempt { team, limits, start, relief }, day)
    }
    :planned(_) | :no_way_back => true
  }
}

// The date is before the first flight, and special flights alone would fill it.
spec fn only_lacks_flight(team: Team, limits: Limits, start: Day, day: Int) -> Bool {
  not has_flight_in(limits.flight_days, start, day)
    and can_be_filled(team, Limits { ..limits, flight_days: flights.every_day }, start, day)
}

// Nobody is sent to find a person when it's a flight that's missing, or the other way around.
spec fn asks_rightly(team: Team, limits: Limits, start: Day, outcome: Outcome) -> Bool {
  match outcome {
    :needs_special_flight(day) => only_lacks_flight(team, limits, start, day)
    :needs_third_person(day) | :needs_another_relief(day) =>
      not only_lacks_flight(team, limits, start, day)
    :planned(_) | :no_way_back => true
  }
}

// The date is the pair's first gap. The relief can fill each date before `day`, and no earlier one
// in the file can.
spec fn is_relied_on(team: Team, limits: Limits, start: Day, day: Day, reliance: Reliance) -> Bool {
  Reliance { relief, pair_gap } = reliance
  pair = Attempt { team, limits, start }
  pair_gap < day
    and is_gap(pair, pair_gap)
    and can_reach(pair, pair_gap)
    and team.is_covered_by(relief)
    and can_reach(Attempt { team, limits, start, relief }, day)
    and every other in 0..relief {
      if team.is_covered_by(other) {
        not can_reach(Attempt { team, limits, start, relief: other }, day)
      }
    }
}

// A relief is named exactly when the post needs another, and the pair can't reach its date alone.
spec fn has_right_reliance(team: Team, limits: Limits, start: Day, answer: Answer) -> Bool {
  :needs_another_relief(day) = answer.outcome else return answer.reliance is none
  match answer.reliance {
    some(reliance) => is_relied_on(team, limits, start, day, reliance)
    none => can_reach(Attempt { team, limits, start }, day)
  }
}

// All that has to be true of what a post with no plan is told.
pub spec fn is_right_reason(team: Team, limits: Limits, start: Day, answer: Answer) -> Bool {
  is_true_reason(team, limits, start, answer.outcome)
    and is_in_time(team, limits, start, answer.outcome)
    and asks_rightly(team, limits, start, answer.outcome)
    and has_right_reliance(team, limits, start, answer)
}

fn needs_special_flight(team: Team, limits: Limits, start: Day, day: Day) -> Bool {
  require start <= day <= dates.last_day
  claim result == only_lacks_flight(team, limits, start, day)

  if next_flight(limits.flight_days, start) <= day { return false }
  daily = Limits { ..limits, flight_days: flights.every_day }
  gap_before(Attempt { team, limits: daily, start }, day + 1) is none
    or team.covering()
      .any(relief => gap_before(Attempt { team, limits: daily, start, relief }, day + 1) is none)
}

// With this relief the post can be filled up to `day`. None of the first `count` reliefs can fill
// that date too, and none who's earlier in the file gets as far.
spec fn lasts_longest(
  team: Team,
  limits: Limits,
  start: Day,
  relief: Size,
  day: Day,
  count: Int,
) -> Bool {
  team.is_covered_by(relief)
    and start <= day <= dates.last_day
    and can_reach(Attempt { team, limits, start, relief }, day)
    and every other in 0..min(count, team.reliefs.size) {
      if team.is_covered_by(other) {
        is_gap(Attempt { team, limits, start, relief: other }, day)
          and (other >= relief
            or not can_reach(Attempt { team, limits, start, relief: other }, day))
      }
    }
}

// Returns the relief who lasts longest and their first gap, or just the pair's gap if no relief
// covers the post. Returns none if every date can be filled.
fn latest_gap(team: Team, limits: Limits, start: Day) -> (Size?, Day)? {
  var best: (Size, Day)? = none
  for relief in 0..team.reliefs.size {
    invariant match best {
      some((found, day)) =>
        found < relief and lasts_longest(team, limits, start, found, day, relief)
      none => every other in 0..relief { not team.is_covered_by(other) }
    }

    if not team.is_covered_by(relief) { continue }
    day = try first_gap(Attempt { team, limits, start, relief })
    if best is some((_, latest)) and latest >= day { continue }
    best = (relief, day)
  }

  if best is some((relief, day)) { return (relief, day) }
  (none, try first_gap(Attempt { team, limits, start }))
}

pub fn why_no_plan(team: Team, limits: Limits, start: Day) -> Answer {
  claim is_right_reason(team, limits, start, result)

  (lasting, day) = latest_gap(team, limits, start) else return Answer { outcome: :no_way_back }
  if needs_special_flight(team, limits, start, day) {
    return Answer { outcome: :needs_special_flight(day) }
  }

  relief = lasting else return Answer { outcome: :needs_third_person(day) }
  reliance =
    gap_before(Attempt { team, limits, start }, day).map(pair_gap => Reliance { relief, pair_gap })
  Answer { outcome: :needs_another_relief(day), reliance }
}
