// What the proofs know about the search.
part of handover

spec fn side_of(turn: Turn) -> Side {
  if turn.who == :first { :first } else { :second }
}

spec fn is_clear_from(post: Post, from: Int) -> Bool {
  every side: Side, day: Int {
    if day >= from { not cycle_meets_training(post, side, day) }
  }
}

// From that day on, the rotation has this person ashore for all of these courses.
spec fn misses(rotation: Rotation, side: Side, courses: [Span], from: Int) -> Bool {
  every course in courses {
    every day in max(course.start, from)..course.end { not is_due(rotation, side, day) }
  }
}

spec fn has_no_training(post: Post, side: Side, from: Int, until: Int) -> Bool {
  every day in from..until { not covers(post.person(side).training, day) }
}

spec fn Search.trains_on(self, side: Side, day: Int) -> Bool {
  @is_training.get(Int(side)) is some(marks) and marks.get(day - @window.start) == true
}

// The search has this post's rotation and training.
spec fn Search.is_about(self, post: Post) -> Bool {
  @rotation == post.rotation and is_clear_from(post, @rejoins_from) and every side: Side {
    every day in @window.start..@window.end {
      @trains_on(side, day) == covers(post.person(side).training, day)
    }
  }
}

spec fn Search.has_cost(self, side: Side, day: Int) -> Bool {
  @cost_after_boarding.get(Int(side)) is some(costs)
    and costs.get(day - @window.start) is some(cost)
    and cost is not none
}

// This person can stay from `day` until `lands`, and their relief has a way on from there.
spec fn Search.can_land(self, side: Side, day: Int, lands: Int) -> Bool {
  @has_cost(side.opposite(), lands) and every aboard in day..lands { not @trains_on(side, aboard) }
}

spec fn Search.has_landing(self, side: Side, boarded: Int, day: Int) -> Bool {
  any lands in day + 1..min(boarded + @longest + 1, @window.end) { @can_land(side, day, lands) }
}

spec fn Search.has_way_on(self, side: Side, boarded: Int, day: Int) -> Bool {
  (boarded == day and day >= @rejoins_from and phase(@rotation, side, day) == 0)
    or @has_landing(side, boarded, day)
}

spec fn Search.can_open(self, post: Post, side: Side) -> Bool {
  @has_way_on(side, dates.run_start(post.person(side).stays, @window.start), @window.start)
}

spec fn Search.has_tables(self) -> Bool {
  @is_training.size == 2
    and @cost_after_boarding.size == 2
    and every marks in @is_training { marks.size == @window.end - @window.start }
    and every costs in @cost_after_boarding { costs.size == @window.end - @window.start }
}

// From that day on, a boarding has a cost exactly if there's a way on from it.
spec fn Search.is_solved_from(self, from: Int) -> Bool {
  every side: Side {
    every day in from..@window.end { @has_cost(side, day) == @has_way_on(side, day, day) }
  }
}

// A day's costs only depend on those of later days, so filling them in leaves the later ones right.
proof fn solves_day(was: Search, now: Search, day: Int) {
  require now.rotation == was.rotation and now.longest == was.longest and now.window == was.window
  require now.rejoins_from == was.rejoins_from and now.is_training == was.is_training
  require every side: Side {
    every later in day + 1..was.window.end {
      now.has_cost(side, later) == was.has_cost(side, later)
    }
  }

  claim every side: Side {
    every from in day..was.window.end {
      now.has_way_on(side, from, from) == was.has_way_on(side, from, from)
    }
  }
}

spec fn Search.is_complete(self, post: Post, longest: Int, start: Int) -> Bool {
  clear = @rejoins_from
  @is_about(post)
    and @longest == longest
    and @window.start == start
    and @has_tables()
    and @is_solved_from(start)
    and clear >= start
    and (clear == start or any side: Side { cycle_meets_training(post, side, clear - 1) })
    and @window.end == min(clear + days_to_search(post), dates.last_day + 1)
}

proof fn keeps_bookings(search: Search, post: Post, proposal: Plan) {
  require search.is_complete(post, search.longest, proposal.start)
  require search.rejoins_from <= proposal.back_on_cycle < search.window.end
  require every turn in proposal.turns {
    has_no_training(post, side_of(turn), max(turn.boarded, proposal.start), turn.lands)
  }

  claim keeps_training(Team { post }, proposal)
  claim ends_in_time(post, proposal)
}

// The search has a way on from each turn of an acceptable plan.
proof fn finds_turn(search: Search, post: Post, other: Plan, at: Int) {
  require search.is_complete(post, search.longest, other.start)
  require is_acceptable(post, other, search.longest) and 0 <= at < other.turns.size
  decreases other.turns.size - at

  spec turn = other.turns[at]
  claim search.has_landing(side_of(turn), turn.boarded, max(turn.boarded, other.start))

  plan.turn_is_allowed(Team { post }, other, search.longest, at)
  if at + 1 < other.turns.size { finds_turn(search, post, other, at + 1) }
  prove search.has_way_on(side_of(turn).opposite(), turn.lands, turn.lands)
  prove search.can_land(side_of(turn), max(turn.boarded, other.start), turn.lands)
}

proof fn finds_plan(search: Search, post: Post, other: Plan) {
  require search.is_complete(post, search.longest, other.start)
  require is_acceptable(post, other, search.longest)
  claim search.can_open(post, :first) or search.can_open(post, :second)

  if other.turns.size > 0 { finds_turn(search, post, other, 0) }
}
