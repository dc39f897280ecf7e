// Proposes the handover dates that return a pair to its normal cycle.
//
// The search works back from the end of a window, and finds the cheapest way on from each possible
// boarding. Those costs only rank the choices. Safety comes from the range of dates that
// `best_landing` chooses among, so the costs can be changed without touching the proof.
part proofs/handover

import ./crew { Post }
import ./dates { Day, Span, covers }
import ./plan {
  Plan, Turn, alternate, fills_the_post, is_well_formed, keeps_stays_within, keeps_training,
}
import ./rotation { Rotation, Side, StayLength, is_due, phase }
import ./team { Team, Who }

// A slip of any size can be taken up in three cycles. The other five leave room to do it gently.
const cycles_to_search = 8

// Plans are compared by these totals, in this order.
type Cost {
  short_rest: Int = 0,  // Days by which someone gets less than half their normal time ashore.
  change: Int = 0,  // Days by which stays are longer or shorter than normal.
  drift: Int = 0,  // Days between each handover and the nearest normal one in the same direction.
}

Cost is Ordered

fn Cost.plus(self, other: Cost) -> Cost {
  Cost {
    short_rest: @short_rest + other.short_rest,
    change: @change + other.change,
    drift: @drift + other.drift,
  }
}

fn least_rest(rotation: Rotation, side: Side) -> Int {
  rotation.normal_stay(side.opposite()).ceil_div(2)
}

// `landed` is when this person last came ashore, if they've ever been aboard.
fn boarding_cost(rotation: Rotation, side: Side, day: Day, landed: Day?) -> Cost {
  late = rotation.days_into_cycle(side, day)
  Cost {
    short_rest: if landed is some(since) {
      max(least_rest(rotation, side) - (day - since), 0)
    } else {
      0
    },
    drift: min(late, rotation.cycle_days() - late),
  }
}

fn stay_cost(rotation: Rotation, side: Side, days: Int) -> Cost {
  Cost { change: (days - rotation.normal_stay(side)).abs() }
}

spec fn cycle_meets_training(post: Post, side: Side, day: Int) -> Bool {
  is_due(post.rotation, side, day) and covers(post.person(side).training, day)
}

// Returns the first day from which the rotation has nobody aboard during their training.
fn clear_of_training(post: Post, start: Day) -> Day {
  claim result >= start and is_clear_from(post, result)
  claim result == start or any side: Side { cycle_meets_training(post, side, result - 1) }

  var clear: Day = start
  for at, side in Side.all {
    invariant every done in Side.all[..at] {
      misses(post.rotation, done, post.person(done).training, clear)
    }

    spec before = clear
    for nth, course in post.person(side).training {
      invariant clear >= before
        and misses(post.rotation, side, post.person(side).training[..nth], clear)

      for day in reverse max(course.start, clear)..course.end {
        if not post.rotation.is_due_aboard(side, day) { continue }
        clear = day + 1
        break
      }
    }
  }

  clear
}

type Landing { day: Day, cost: Cost }

type Search {
  rotation: Rotation,
  longest: StayLength,
  window: Span,
  rejoins_from: Day,
  // These have a list for each side, with an item for each day of the window.
  is_training: List<List<Bool>>,
  cost_after_boarding: List<List<Cost?>>,  // It's none if that boarding leads nowhere safe.
}

fn Search.can_rejoin(self, side: Side, day: Day) -> Bool {
  day >= @rejoins_from and @rotation.days_into_cycle(side, day) == 0
}

// Chooses when to land someone who boarded on `boarded` and has to be aboard from `day` on. Their
// opposite number came ashore on `relief_landed`.
fn Search.best_landing(self, side: Side, boarded: Day, day: Day, relief_landed: Day?) -> Landing? {
  proved require @has_tables() and day >= @window.start
  claim (result is not none) == @has_landing(side, boarded, day)
  claim if result is some(landing) {
    day < landing.day < min(boarded + @longest + 1, @window.end)
      and @can_land(side, day, landing.day)
  }

  relief = side.opposite()
  var best: Landing? = none
  for lands in day + 1..min(boarded + @longest + 1, @window.end) {
    if @is_training[Int(side)][lands - 1 - @window.start] { break }
    later = @cost_after_boarding[Int(relief)][lands - @window.start] else continue
    cost = later
      .plus(stay_cost(@rotation, side, lands - boarded))
      .plus(boarding_cost(@rotation, relief, lands, relief_landed))

    // In a tie, the later date gives the relief more time ashore.
    if best is some(earlier) and earlier.cost < cost { continue }
    best = Landing { day: lands, cost }
  }

  best
}

// Returns the cost of the best way on for someone who has to be aboard from `day`.
fn Search.cost_from(self, side: Side, boarded: Day, day: Day, relief_landed: Day?) -> Cost? {
  proved require @has_tables() and day >= @window.start
  claim (result is not none) == @has_way_on(side, boarded, day)

  if boarded == day and @can_rejoin(side, day) { return Cost {} }
  @best_landing(side, boarded, day, relief_landed)?.cost
}

fn Search.new(post: Post, longest: StayLength, start: Day) -> Search {
  claim result.is_complete(post, longest, start)

  rejoins_from = clear_of_training(post, start)
  end = min(rejoins_from + cycles_to_search * post.rotation.cycle_days(), dates.last_day + 1)
  window = Span { start, end }
  var search = Search {
    rotation: post.rotation,
    longest,
    window,
    rejoins_from,
    is_training: Side.all.map(side => dates.mark(post.person(side).training, window)),
    cost_after_boarding: List.filled(2, List<Cost?>.filled(window.size(), none)),
  }

  for day in reverse start..end {
    invariant search.has_tables() and search.is_solved_from(day)

    for at, side in Side.all {
      invariant search.has_tables() and search.is_solved_from(day + 1)
      invariant every done in Side.all[..at] {
        search.has_cost(done, day) == search.has_way_on(done, day, day)
      }

      spec was = search
      search.cost_after_boarding[Int(side)][day - start] = search.cost_from(side, day, day, day)
      proof solves_day(was, search, day)
    }
  }

  search
}

// Returns the cost of the best plan in which this person has the post on the first day.
fn Search.opening_cost(self, post: Post, side: Side) -> Cost? {
  proved require @has_tables()
  claim (result is not none) == @can_open(post, side)

  start = @window.start
  other = side.opposite()
  boarded = dates.run_start(post.person(side).stays, start)
  other_boarded = dates.run_start(post.person(other).stays, start)

  var cost = try @cost_from(side, boarded, start, post.person(other).last_landing(start))
  if boarded == start {
    cost = cost.plus(boarding_cost(@rotation, side, start, post.person(side).last_landing(start)))
  }

  if other_boarded < start {
    cost = cost.plus(stay_cost(@rotation, other, start - other_boarded))
  }

  cost
}

fn Search.best_opening(self, post: Post) -> Side? {
  proved require @has_tables()
  claim if result is some(side) {
    @can_open(post, side)
  } else {
    every side: Side { not @can_open(post, side) }
  }

  second = @opening_cost(post, :second)
  first = @opening_cost(post, :first) else return second.map(_ => Side.second)
  if second is some(cost) and cost < first { :second } else { :first }
}

spec fn days_to_search(post: Post) -> Int {
  8 * (post.rotation.first_days + post.rotation.second_days)
}

// A plan has to end within eight cycles of its start, or of a training date that meets a normal
// stay.
spec fn ends_in_time(post: Post, proposal: Plan) -> Bool {
  earliest = proposal.back_on_cycle - days_to_search(post)
  proposal.back_on_cycle <= dates.last_day
    and (earliest < proposal.start or any side: Side {
      any day in earliest..proposal.back_on_cycle { cycle_meets_training(post, side, day) }
    })
}

pub spec fn is_acceptable(post: Post, proposal: Plan, longest: Int) -> Bool {
  is_well_formed(Team { post }, proposal)
    and fills_the_post(Team { post }, proposal)
    and keeps_stays_within(Team { post }, proposal, longest)
    and keeps_training(Team { post }, proposal)
    and ends_in_time(post, proposal)
}

// Plans from `start`, which is the first date with no records. Returns none if there's no safe way
// back within the window, or none before the calendar ends.
pub fn propose(post: Post, longest: StayLength, start: Day) -> Plan? {
  require post.rotation.first_days <= longest and post.rotation.second_days <= longest
  claim if result is some(proposal) {
    proposal.start == start and is_acceptable(post, proposal, longest)
  }

  claim if result is none {
    every other: Plan {
      if other.start == start { not is_acceptable(post, other, longest) }
    }
  }

  claim terminates
  claim never panics except [Cost.plus]

  if start > dates.last_day { return none }
  search = Search(post, longest, start)
  prove every other: Plan {
    if other.start == start and is_acceptable(post, other, longest) {
      search.can_open(post, :first) or search.can_open(post, :second)
    }
  } by {
    finds_plan(search, post, other)
  }

  var side = try search.best_opening(post)
  var boarded = dates.run_start(post.person(side).stays, start)
  var relief_landed = post.person(side.opposite()).last_landing(start)
  var turns = List<Turn>()
  while boarded < start or not search.can_rejoin(side, boarded) {
    invariant alternate(Team { post }, start, turns, Who.of(side), boarded)

    // No turn is too long, or meets its person's training.
    invariant every turn in turns { turn.lands <= turn.boarded + longest }
    invariant every turn in turns {
      has_no_training(post, side_of(turn), max(turn.boarded, start), turn.lands)
    }

    invariant search.has_way_on(side, boarded, max(boarded, start))

    landing = search.best_landing(side, boarded, max(boarded, start), relief_landed)
      else panic("a boarding with a cost has a landing")
    turns.push(Turn { who: Who.of(side), boarded, lands: landing.day })
    side = side.opposite()
    boarded = landing.day
    relief_landed = landing.day
  }

  proposal = Plan { start, turns, back_on_cycle: boarded }

  // Whoever is next by the turns is next by the cycle too.
  prove plan.due_on(Team { post }, boarded) == Who.of(side) by {
    rotation.takes_turns(post.rotation, boarded)
  }

  proof plan.is_safe(Team { post }, proposal, longest)

  // The search's window and its marks for training give the rest.
  proof keeps_bookings(search, post, proposal)
  proposal
}
