// Proposes the handover dates that return a pair to its normal cycle, with one relief or none.
//
// The search works back from the end of a window, and finds the cheapest way on from each possible
// handover. Those costs only rank the choices. Safety comes from the dates and people that
// `best_step` chooses among, so the costs can be changed without touching the proof.
part proofs/search

import ./attempt { Attempt, Role, Standing, has_opening, role_of, third }
import ./columns { Columns }
import ./crew { Post }
import ./dates { Day, Span, covers }
import ./flights { flies_on, has_flight }
import ./plan {
  Limits, Plan, Turn, alternate, has_safe_turns, is_ashore_since, is_safe, is_well_formed,
}
import ./rotation { Rotation, Side, is_due }
import ./team { Team }

// A slip of any size can be taken up in three cycles. The other five leave room to do it gently.
const cycles_to_search = 8

// Plans are compared by these totals, in this order. The search keeps a great many, so they're
// small. A plan that spanned the whole calendar would still fit.
pub type Cost {
  short_rest: i32 = 0,  // Days by which the pair get less than half their normal time ashore.
  upset: i32 = 0,       // `change`, the relief's days, and rest that's lost to land a relief.
  drift: i32 = 0,       // Days between each of the pair's boardings and their nearest normal one.
  relief_boardings: i32 = 0,
  change: i32 = 0,  // Days by which the pair's stays are longer or shorter than normal.
}

pub Cost is Ordered

fn Cost.plus(self, other: Cost) -> Cost {
  Cost {
    short_rest: @short_rest + other.short_rest,
    upset: @upset + other.upset,
    drift: @drift + other.drift,
    relief_boardings: @relief_boardings + other.relief_boardings,
    change: @change + other.change,
  }
}

// The cost of boarding after this many days ashore. If a relief lands, each day that's lost counts
// as much as the relief's day that it saves.
fn rest_cost(rotation: Rotation, role: Role, days_ashore: Int, relief_lands: Bool) -> Cost {
  normal = role.normal_rest(rotation)
  Cost {
    short_rest: i32(max(normal.ceil_div(2) - days_ashore, 0)),
    upset: if relief_lands { i32(max(normal - days_ashore, 0)) } else { 0 },
  }
}

fn boarding_cost(rotation: Rotation, role: Role, day: Day) -> Cost {
  side = role.side() else return Cost { relief_boardings: 1 }
  late = rotation.days_into_cycle(side, day)
  Cost { drift: i32(min(late, rotation.cycle_days() - late)) }
}

// The plan has the part of the stay that begins on `from`.
fn stay_cost(rotation: Rotation, role: Role, boarded: Day, from: Day, lands: Day) -> Cost {
  side = role.side() else return Cost { upset: i32(lands - from) }
  change = i32((lands - boarded - rotation.normal_stay(side)).abs())
  Cost { upset: change, change }
}

spec fn cycle_meets_training(post: Post, side: Side, day: Int) -> Bool {
  is_due(post.rotation, side, day) and covers(post.person(side).training, day)
}

// Returns the first day from which the rotation has nobody aboard during their training.
fn clear_of_training(post: Post, start: Day) -> Day {
  claim result >= start and is_clear_from(post, result)
  claim result == start or any side: Side { cycle_meets_training(post, side, result - 1) }

  var clear: Day = start
  for at, side in Side.all {
    invariant every done in Side.all[..at] {
      misses(post.rotation, done, post.person(done).training, clear)
    }

    spec before = clear
    for nth, course in post.person(side).training {
      invariant clear >= before
        and misses(post.rotation, side, post.person(side).training[..nth], clear)

      for day in reverse max(course.start, clear)..course.end {
        if not post.rotation.is_due_aboard(side, day) { continue }
        clear = day + 1
        break
      }
    }
  }

  clear
}

// A handover, with the cost of the stay that it ends and of all that follows.
type Step { day: Day, boards: Role, cost: Cost }

type Search {
  rotation: Rotation,
  limits: Limits,
  window: Span,
  rejoins_from: Day,
  columns: Columns,
  // These have an item for each day of the window, in a list for each role or column.
  is_barred: List<List<Bool>>,
  cost_of_boarding: List<List<Cost?>>,  // It's none if that boarding leads nowhere safe.
}

fn Search.can_rejoin(self, role: Role, day: Day) -> Bool {
  day >= @rejoins_from and role.side() is some(side) and @rotation.days_into_cycle(side, day) == 0
}

fn Search.can_relieve(self, standing: Standing, role: Role) -> Bool {
  role != standing.aboard and (role != :relief or @columns.has_relief)
}

// Returns the last date on which someone can land who has to be aboard from `day` on. It's `day`
// itself if they can't stay at all.
fn Search.latest_landing(self, standing: Standing, day: Day) -> Day {
  proved require @has_tables() and @is_possible(standing, day)
  claim day <= result < @window.end
  claim every lands in day + 1..@window.end { (lands <= result) == @can_stay(standing, day, lands) }

  is_barred = @is_barred[Int(standing.aboard)]
  limit = min(standing.boarded + @limits.longest, @window.end - 1)
  var lands: Day = day
  while lands < limit and not is_barred[lands - @window.start] { lands += 1 }
  lands
}

// Chooses the date, after `day` and no later than `latest`, on which to hand over to `boards`.
fn Search.best_date(self, standing: Standing, day: Day, latest: Day, boards: Role) -> Step? {
  proved require @has_tables() and @is_possible(standing, day) and latest < @window.end
  proved require @can_relieve(standing, boards)
  claim if result is some(step) {
    step.boards == boards
      and day < step.day <= latest
      and @can_hand_over(standing, boards, step.day)
  } else {
    every lands in day + 1..=latest { not @can_hand_over(standing, boards, lands) }
  }

  Standing { aboard, boarded, landed } = standing
  normal = aboard.side().map(side => @rotation.normal_stay(side)) else 0
  var best: Step? = none
  for lands in max(day + 1, landed[Int(boards)] + @limits.least_ashore)..latest + 1 {
    column = @columns.of_handover(standing, boards, lands)
    later = @cost_of_boarding[column][lands - @window.start] else continue
    stay = stay_cost(@rotation, aboard, boarded, day, lands)
    rest = rest_cost(@rotation, boards, lands - landed[Int(boards)], aboard == :relief)
    cost = later.plus(stay).plus(rest)

    // In a tie, the later date gives more time ashore.
    if best is some(earlier) and earlier.cost < cost {
      // Once a stay is past its normal length, each further day only costs more.
      if lands - boarded > normal and earlier.cost < stay { break }
      continue
    }

    best = Step { day: lands, boards, cost }
  }

  best
}

// Chooses when to land someone who has to be aboard from `day` on, and who takes over.
fn Search.best_step(self, standing: Standing, day: Day) -> Step? {
  proved require @has_tables() and @is_possible(standing, day)
  claim (result is not none) == @has_step(standing, day)
  claim if result is some(step) {
    day < step.day < @window.end
      and @can_stay(standing, day, step.day)
      and @can_hand_over(standing, step.boards, step.day)
  }

  latest = @latest_landing(standing, day)
  var best: Step? = none
  for boards in Role.all {
    if not @can_relieve(standing, boards) { continue }
    step = @best_date(standing, day, latest, boards) else continue

    // A tie goes to the later date, and then to the earlier role.
    if best is some(other) and (other.cost, -other.day) <= (step.cost, -step.day) { continue }
    best = step
  }

  best
}

// Returns the cost of the best way on for someone who has to be aboard from `day`. If they board on
// that day, it has all of that boarding's cost but its `rest_cost`.
fn Search.cost_from(self, standing: Standing, day: Day) -> Cost? {
  proved require @has_tables() and @is_possible(standing, day)
  claim (result is not none) == @has_way_on(standing, day)

  if standing.boarded < day { return @best_step(standing, day)?.cost }
  if not flies_on(@limits.flight_days, day) { return none }
  if @can_rejoin(standing.aboard, day) { return Cost {} }
  (try @best_step(standing, day)).cost.plus(boarding_cost(@rotation, standing.aboard, day))
}

fn Search.new(attempt: Attempt) -> Search {
  claim result.is_complete(attempt)

  start = attempt.start
  rotation = attempt.team.post.rotation
  rejoins_from = clear_of_training(attempt.team.post, start)
  end = min(rejoins_from + cycles_to_search * rotation.cycle_days(), dates.last_day + 1)
  window = Span { start, end }
  columns = Columns(attempt)
  var search = Search {
    rotation,
    limits: attempt.limits,
    window,
    rejoins_from,
    columns,
    is_barred: Role.all.map(role => attempt.barred_days(role, window)),
    cost_of_boarding: List.filled(columns.count(), List<Cost?>.filled(window.size(), none)),
  }

  for day in reverse start..end {
    invariant search.has_tables() and search.is_solved_from(day)

    for column in 0..columns.count() {
      invariant search.has_tables() and search.is_solved_from(day + 1)
      invariant every done in 0..column { search.is_solved(done, day) }

      spec was = search
      search.cost_of_boarding[column][day - start] =
        search.cost_from(columns.standing_after(column, day), day)
      proof solves_day(was, search, day)
    }
  }

  search
}

// Returns the cost of the best plan that opens like this.
fn Search.opening_cost(self, attempt: Attempt, opening: Standing) -> Cost? {
  proved require @has_tables() and @is_possible(opening, @window.start)
  claim (result is not none) == @has_way_on(opening, @window.start)

  team = attempt.team
  start = @window.start
  var cost = try @cost_from(opening, start)
  for role in Role.all {
    side = role.side() else continue
    boarded = dates.run_start(team.post.person(side).stays, start)
    if role == opening.aboard and boarded == start {
      // Every relief in the post lands, whether or not they're the one who's being tried.
      relief_lands =
        team.everyone().any(who => who is :relief(_) and team.is_in_post(who, start - 1))
      cost = cost.plus(rest_cost(@rotation, role, start - opening.landed[Int(role)], relief_lands))
    } else if role != opening.aboard and boarded < start {
      cost = cost.plus(stay_cost(@rotation, role, boarded, start, start))
    }
  }

  cost
}

// In a tie, the earlier role opens.
fn Search.best_opening(self, attempt: Attempt) -> (Standing, Cost)? {
  proved require @is_complete(attempt) and attempt.start <= dates.last_day
  claim if result is some((opening, _)) {
    attempt.opening(opening.aboard) == opening and @has_way_on(opening, attempt.start)
  } else {
    every role: Role { not @can_open(attempt, role) }
  }

  var best: (Standing, Cost)? = none
  for at, role in Role.all {
    invariant if best is none {
      every done: Role { Int(done) >= at or not @can_open(attempt, done) }
    }

    opening = attempt.opening(role) else continue
    cost = @opening_cost(attempt, opening) else continue
    if best is some((_, least)) and least <= cost { continue }
    best = (opening, cost)
  }

  best
}

spec fn days_to_search(post: Post) -> Int {
  8 * (post.rotation.first_days + post.rotation.second_days)
}

// A plan has to end within eight cycles of its start, or of a training date that meets a normal
// stay.
spec fn ends_in_time(post: Post, proposal: Plan) -> Bool {
  earliest = proposal.back_on_cycle - days_to_search(post)
  proposal.back_on_cycle <= dates.last_day
    and (earliest < proposal.start or any side: Side {
      any day in earliest..proposal.back_on_cycle { cycle_meets_training(post, side, day) }
    })
}

pub spec fn is_acceptable(team: Team, proposal: Plan, limits: Limits) -> Bool {
  is_well_formed(team, proposal)
    and is_safe(team, proposal, limits)
    and ends_in_time(team.post, proposal)
}

pub data Proposal { plan: Plan, cost: Cost }

// Plans from the attempt's start, which is the first date with no records. Returns none if there's
// no safe way back within the window, or none before the calendar ends.
pub fn propose(attempt: Attempt) -> Proposal? {
  require attempt.team.post.rotation.keeps_to(attempt.limits.longest, attempt.limits.least_ashore)
  require attempt.team.post.rotation.missing_flight(attempt.limits.flight_days) is none
  claim if result is some(found) {
    attempt.includes(found.plan) and is_acceptable(attempt.team, found.plan, attempt.limits)
  }

  claim if result is none {
    every other: Plan {
      if attempt.includes(other) { not is_acceptable(attempt.team, other, attempt.limits) }
    }
  }

  claim terminates
  claim never panics except [Cost.plus]

  start = attempt.start
  if start > dates.last_day { return none }
  search = Search(attempt)
  proof misses_none(search, attempt)

  (opening, cost) = try search.best_opening(attempt)
  var standing = opening, turns = List<Turn>()
  while standing.boarded < start or not search.can_rejoin(standing.aboard, standing.boarded) {
    invariant search.is_possible(standing, max(standing.boarded, start))
    invariant search.has_way_on(standing, max(standing.boarded, start))
    invariant leads_to(attempt, turns, standing)
    decreases search.window.end - standing.boarded

    step = search.best_step(standing, max(standing.boarded, start))
      else panic("a boarding with a cost has a next step")
    turn = Turn { who: attempt.who(standing.aboard), boarded: standing.boarded, lands: step.day }
    next = search.columns.after_handover(standing, step.boards, step.day)
    proof has_way_after(search, attempt, standing, step.boards, step.day)
    proof steps_safely(attempt, turns, standing, turn, next)
    turns.push(turn)
    standing = next
  }

  proposal = Plan { start, turns, back_on_cycle: standing.boarded }
  proof ends_safely(search, attempt, proposal, standing)
  Proposal { plan: proposal, cost }
}
