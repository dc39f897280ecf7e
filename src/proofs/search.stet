// What the proofs know about the search.
part of search

spec fn is_clear_from(post: Post, from: Int) -> Bool {
  every side: Side, day: Int {
    if day >= from { not cycle_meets_training(post, side, day) }
  }
}

// From that day on, the rotation has this person ashore for all of these courses.
spec fn misses(rotation: Rotation, side: Side, courses: [Span], from: Int) -> Bool {
  every course in courses {
    every day in max(course.start, from)..course.end { not is_due(rotation, side, day) }
  }
}

spec fn Search.bars(self, role: Role, day: Int) -> Bool {
  @is_barred.get(Int(role)) is some(marks) and marks.get(day - @window.start) == true
}

// The search has this attempt's rotation, limits and barred days.
spec fn Search.is_about(self, attempt: Attempt) -> Bool {
  @rotation == attempt.team.post.rotation
    and @limits == attempt.limits
    and @columns == Columns(attempt)
    and @window.start == attempt.start
    and is_clear_from(attempt.team.post, @rejoins_from)
    and every role: Role {
      if attempt.has(role) {
        every day in @window.start..@window.end {
          @bars(role, day)
            == plan.is_barred(attempt.team, attempt.limits, attempt.start, attempt.who(role), day)
        }
      }
    }
}

// Things can stand like this as `day` begins.
spec fn Search.is_possible(self, standing: Standing, day: Int) -> Bool {
  @window.start <= day < @window.end
    and standing.boarded <= day
    and standing.has_landed_by(day)
    and (standing.aboard != :relief or @columns.has_relief)
}

spec fn Search.has_cost(self, column: Int, day: Int) -> Bool {
  @cost_of_boarding.get(column) is some(costs)
    and costs.get(day - @window.start) is some(cost)
    and cost is not none
}

// Whoever is aboard can stay from `day` until `lands`.
spec fn Search.can_stay(self, standing: Standing, day: Int, lands: Int) -> Bool {
  lands <= standing.boarded + @limits.longest
    and every aboard in day..lands { not @bars(standing.aboard, aboard) }
}

// This role can take over on `day`, and has a way on from there.
spec fn Search.can_hand_over(self, standing: Standing, boards: Role, day: Day) -> Bool {
  standing.has_landed_by(day - 1)
    and @can_relieve(standing, boards)
    and standing.has_rested(boards, day, @limits.least_ashore)
    and @has_cost(@columns.of_handover(standing, boards, day), day)
}

spec fn Search.has_step(self, standing: Standing, day: Day) -> Bool {
  any lands in day + 1..@window.end {
    @can_stay(standing, day, lands) and any boards: Role { @can_hand_over(standing, boards, lands) }
  }
}

spec fn Search.has_way_on(self, standing: Standing, day: Day) -> Bool {
  if standing.boarded < day { return @has_step(standing, day) }
  has_flight(@limits.flight_days, day)
    and (@can_rejoin(standing.aboard, day) or @has_step(standing, day))
}

spec fn Search.can_open(self, attempt: Attempt, role: Role) -> Bool {
  attempt.opening(role) is some(opening) and @has_way_on(opening, attempt.start)
}

spec fn Search.has_tables(self) -> Bool {
  @is_barred.size == 3
    and @cost_of_boarding.size == @columns.count()
    and every marks in @is_barred { marks.size == @window.end - @window.start }
    and every costs in @cost_of_boarding { costs.size == @window.end - @window.start }
}

// A boarding has a cost exactly if there's a way on from it.
spec fn Search.is_solved(self, column: Int, day: Day) -> Bool {
  0 <= column < @columns.count()
    and @has_cost(column, day) == @has_way_on(@columns.standing_after(column, day), day)
}

spec fn Search.is_solved_from(self, from: Int) -> Bool {
  every column in 0..@columns.count() {
    every day in max(from, @window.start)..@window.end { @is_solved(column, day) }
  }
}

// A day's costs only depend on those of later days, so filling them in leaves the later ones right.
proof fn solves_day(was: Search, now: Search, day: Day) {
  require now == Search { ..was, cost_of_boarding: now.cost_of_boarding }
  require every column: Int {
    every later in day + 1..was.window.end {
      now.has_cost(column, later) == was.has_cost(column, later)
    }
  }

  claim every standing: Standing {
    every from in day..was.window.end {
      now.has_way_on(standing, from) == was.has_way_on(standing, from)
    }
  }
}

spec fn Search.is_complete(self, attempt: Attempt) -> Bool {
  post = attempt.team.post
  clear = @rejoins_from
  @is_about(attempt)
    and @has_tables()
    and @is_solved_from(attempt.start)
    and clear >= attempt.start
    and (clear == attempt.start or any side: Side { cycle_meets_training(post, side, clear - 1) })
    and @window.end == min(clear + days_to_search(post), dates.last_day + 1)
}

// A handover that has a cost leads to a standing with a way on, and no other does.
proof fn has_way_after(
  search: Search,
  attempt: Attempt,
  standing: Standing,
  boards: Role,
  day: Day,
) {
  require search.is_complete(attempt) and attempt.start <= day < search.window.end
  require standing.has_landed_by(day - 1) and search.can_relieve(standing, boards)
  require attempt.has(standing.aboard)

  spec column = search.columns.of_handover(standing, boards, day)
  spec next = search.columns.after_handover(standing, boards, day)
  claim search.has_cost(column, day) == search.has_way_on(next, day)
  claim search.is_possible(next, day)
}

// The turns are safe, and nobody is less rested after them than the standing says.
spec fn leads_to(attempt: Attempt, turns: [Turn], standing: Standing) -> Bool {
  Attempt { team, limits, start, .. } = attempt
  attempt.has(standing.aboard)
    and every turn in turns { attempt.is_role(turn.who, role_of(turn.who)) }
    and alternate(team, start, turns, attempt.who(standing.aboard), standing.boarded)
    and (turns.size == 0 or standing.boarded > start)
    and has_safe_turns(team, limits, start, turns)
    and (turns.size > 0 or plan.can_open(team, limits, start, attempt.who(standing.aboard)))
    and (standing.boarded < start
      or has_been_ashore(attempt, turns, standing.aboard, standing.boarded - limits.least_ashore))
    and every turn in turns { turn.lands <= standing.boarded }
    and every role: Role {
      role == standing.aboard or has_been_ashore(attempt, turns, role, standing.landed[Int(role)])
    }
}

spec fn has_been_ashore(attempt: Attempt, turns: [Turn], role: Role, since: Int) -> Bool {
  not attempt.has(role)
    or is_ashore_since(attempt.team, attempt.start, turns, turns.size, attempt.who(role), since)
}

proof fn steps_safely(
  attempt: Attempt,
  turns: [Turn],
  standing: Standing,
  turn: Turn,
  next: Standing,
) {
  spec waits = third(standing.aboard, next.aboard)
  spec from = max(standing.boarded, attempt.start)

  require leads_to(attempt, turns, standing)
    and attempt.has(next.aboard)
    and next.aboard != standing.aboard
  require turn.who == attempt.who(standing.aboard) and turn.boarded == standing.boarded
  require turn.lands == next.boarded and from < turn.lands <= turn.boarded + attempt.limits.longest
  require every day in from..turn.lands {
    not plan.is_barred(attempt.team, attempt.limits, attempt.start, turn.who, day)
  }

  require has_flight(attempt.limits.flight_days, turn.lands)
  require standing.has_rested(next.aboard, turn.lands, attempt.limits.least_ashore)
  require next.landed[Int(standing.aboard)] == turn.lands
    and next.landed[Int(waits)] >= standing.landed[Int(waits)]

  claim leads_to(attempt, turns + [turn], next)
}

proof fn ends_safely(search: Search, attempt: Attempt, proposal: Plan, standing: Standing) {
  spec team = attempt.team
  spec limits = attempt.limits
  spec start = attempt.start

  require search.is_complete(attempt)
    and team.post.rotation.keeps_to(limits.longest, limits.least_ashore)
    and rotation.has_flights(team.post.rotation, limits.flight_days)
  require leads_to(attempt, proposal.turns, standing) and proposal.start == start
  require proposal.back_on_cycle == standing.boarded
    and start <= standing.boarded < search.window.end
  require search.can_rejoin(standing.aboard, standing.boarded)

  claim attempt.includes(proposal) and is_acceptable(team, proposal, limits)

  // Whoever is next by the turns is next by the cycle too.
  rotation.takes_turns(team.post.rotation, standing.boarded)
  prove every day: Int {
    day < standing.boarded or not team.trains(plan.due_on(team, day), day)
  } by {
    rotation.takes_turns(team.post.rotation, day)
  }

  plan.shows_safe(team, proposal, limits)
}

// An acceptable plan returns to the cycle on a date that the search allows.
proof fn ends_in_window(search: Search, attempt: Attempt, other: Plan) {
  require search.is_complete(attempt) and other.start == attempt.start
  require is_acceptable(attempt.team, other, attempt.limits)
  claim search.rejoins_from <= other.back_on_cycle < search.window.end

  last = search.rejoins_from - 1
  rotation.takes_turns(search.rotation, last)
  if last >= other.back_on_cycle {
    prove not attempt.team.trains(plan.due_on(attempt.team, last), last)
  }
}

// The standing is for this turn of the plan, or for its return to the cycle.
spec fn stands_for(attempt: Attempt, standing: Standing, other: Plan, at: Int) -> Bool {
  attempt.is_role(plan.taker(attempt.team, other, at), standing.aboard)
    and standing.boarded
      == (if 0 <= at < other.turns.size { other.turns[at].boarded } else { other.back_on_cycle })
    and every role: Role {
      attempt.rests_as_well(standing, other, role, max(standing.boarded, other.start))
    }
}

// The search has a way on from each turn of an acceptable plan.
proof fn finds_turn(search: Search, attempt: Attempt, other: Plan, at: Int, standing: Standing) {
  spec day = max(standing.boarded, other.start)

  require search.is_complete(attempt) and attempt.includes(other)
  require is_acceptable(attempt.team, other, attempt.limits) and 0 <= at <= other.turns.size
  require stands_for(attempt, standing, other, at) and standing.has_landed_by(day)
  require standing.boarded < day or has_flight(attempt.limits.flight_days, day)
  decreases other.turns.size - at

  claim search.has_way_on(standing, day)

  ends_in_window(search, attempt, other)
  if at == other.turns.size { return }

  lands = other.turns[at].lands
  boards = role_of(plan.taker(attempt.team, other, at + 1))
  plan.turn_is_allowed(attempt.team, other, attempt.limits, at)
  prove day < lands and search.can_relieve(standing, boards)
  prove attempt.who(boards) == plan.taker(attempt.team, other, at + 1)

  next = search.columns.after_handover(standing, boards, lands)
  prove attempt.rests_as_well(next, other, standing.aboard, lands)
  finds_turn(search, attempt, other, at + 1, next)
  has_way_after(search, attempt, standing, boards, lands)
  prove search.can_stay(standing, day, lands)
}

proof fn finds_plan(search: Search, attempt: Attempt, other: Plan) {
  require search.is_complete(attempt) and attempt.includes(other)
  require is_acceptable(attempt.team, other, attempt.limits)
  claim search.can_open(attempt, role_of(plan.taker(attempt.team, other, 0)))

  opener = plan.taker(attempt.team, other, 0)
  plan.opens_alone(attempt.team, other, opener)
  has_opening(attempt, other, role_of(opener))
  if attempt.opening(role_of(opener)) is some(opening) {
    finds_turn(search, attempt, other, 0, opening)
  }
}

proof fn misses_none(search: Search, attempt: Attempt) {
  require search.is_complete(attempt)
  claim every other: Plan {
    if attempt.includes(other) and is_acceptable(attempt.team, other, attempt.limits) {
      any role: Role { search.can_open(attempt, role) }
    }
  } by {
    finds_plan(search, attempt, other)
  }
}
