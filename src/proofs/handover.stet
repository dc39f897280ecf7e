// What the proofs know about the search.
part of handover

spec fn is_clear_from(post: Post, from: Int) -> Bool {
  every side: Side, day: Int {
    if day >= from { not cycle_meets_training(post, side, day) }
  }
}

// From that day on, the rotation has this person ashore for all of these courses.
spec fn misses(rotation: Rotation, side: Side, courses: [Span], from: Int) -> Bool {
  every course in courses {
    every day in max(course.start, from)..course.end { not is_due(rotation, side, day) }
  }
}

spec fn Search.bars(self, role: Role, day: Int) -> Bool {
  @is_barred.get(Int(role)) is some(marks) and marks.get(day - @window.start) == true
}

// The search has this attempt's rotation, limits and barred days.
spec fn Search.is_about(self, attempt: Attempt) -> Bool {
  @rotation == attempt.team.post.rotation
    and @longest == attempt.limits.longest
    and @least_ashore == attempt.limits.least_ashore
    and @columns == Columns(attempt)
    and @window.start == attempt.start
    and is_clear_from(attempt.team.post, @rejoins_from)
    and every role: Role {
      if attempt.has(role) {
        every day in @window.start..@window.end {
          @bars(role, day) == plan.is_barred(attempt.team, attempt.limits, attempt.who(role), day)
        }
      }
    }
}

// Things can stand like this as `day` begins.
spec fn Search.is_possible(self, standing: Standing, day: Int) -> Bool {
  @window.start <= day < @window.end
    and standing.boarded <= day
    and standing.has_landed_by(day)
    and (standing.aboard != :relief or @columns.has_relief)
}

spec fn Search.has_cost(self, column: Int, day: Int) -> Bool {
  @cost_of_boarding.get(column) is some(costs)
    and costs.get(day - @window.start) is some(cost)
    and cost is not none
}

// Whoever is aboard can stay from `day` until `lands`.
spec fn Search.can_stay(self, standing: Standing, day: Int, lands: Int) -> Bool {
  lands <= standing.boarded + @longest
    and every aboard in day..lands { not @bars(standing.aboard, aboard) }
}

// This role can take over on `day`, and has a way on from there.
spec fn Search.can_hand_over(self, standing: Standing, boards: Role, day: Day) -> Bool {
  standing.has_landed_by(day - 1)
    and @can_relieve(standing, boards)
    and standing.has_rested(boards, day, @least_ashore)
    and @has_cost(@columns.of_handover(standing, boards, day), day)
}

spec fn Search.has_step(self, standing: Standing, day: Day) -> Bool {
  any lands in day + 1..@window.end {
    @can_stay(standing, day, lands) and any boards: Role { @can_hand_over(standing, boards, lands) }
  }
}

spec fn Search.has_way_on(self, standing: Standing, day: Day) -> Bool {
  (standing.boarded == day and @can_rejoin(standing.aboard, day)) or @has_step(standing, day)
}

spec fn Search.can_open(self, attempt: Attempt, role: Role) -> Bool {
  attempt.opening(role) is some(opening) and @has_way_on(opening, attempt.start)
}

spec fn Search.has_tables(self) -> Bool {
  @is_barred.size == 3
    and @cost_of_boarding.size == @columns.count()
    and every marks in @is_barred { marks.size == @window.end - @window.start }
    and every costs in @cost_of_boarding { costs.size == @window.end - @window.start }
}

// A boarding has a cost exactly if there's a way on from it.
spec fn Search.is_solved(self, column: Int, day: Day) -> Bool {
  0 <= column < @columns.count()
    and @has_cost(column, day) == @has_way_on(@columns.standing_after(column, day), day)
}

spec fn Search.is_solved_from(self, from: Int) -> Bool {
  every column in 0..@columns.count() {
    every day in max(from, @window.start)..@window.end { @is_solved(column, day) }
  }
}

// A day's costs only depend on those of later days, so filling them in leaves the later ones right.
proof fn solves_day(was: Search, now: Search, day: Day) {
  require now == Search { ..was, cost_of_boarding: now.cost_of_boarding }
  require every column: Int {
    every later in day + 1..was.window.end {
      now.has_cost(column, later) == was.has_cost(column, later)
    }
  }

  claim every standing: Standing {
    every from in day..was.window.end {
      now.has_way_on(standing, from) == was.has_way_on(standing, from)
    }
  }
}

spec fn Search.is_complete(self, attempt: Attempt) -> Bool {
  post = attempt.team.post
  clear = @rejoins_from
  @is_about(attempt)
    and @has_tables()
    and @is_solved_from(attempt.start)
    and clear >= attempt.start
    and (clear == attempt.start or any side: Side { cycle_meets_training(post, side, clear - 1) })
    and @window.end == min(clear + days_to_search(post), dates.last_day + 1)
}
