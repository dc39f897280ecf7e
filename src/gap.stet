// Finds the first date on which a post can't be filled, which is the usual reason for having no
// plan.
import ./attempt { Attempt, Landed, Role, Standing, third }
import ./dates { Day, Span }
import ./plan { Plan }
import ./rotation { StayLength }

pub spec fn fills_until(attempt: Attempt, other: Plan, until: Int) -> Bool {
  every day in other.start..until { plan.fills_date(attempt.team, other, attempt.limits, day) }
}

// No turns by these people, in whatever order, fill each date from the start through `day`.
pub spec fn is_gap(attempt: Attempt, day: Int) -> Bool {
  every other: Plan {
    if attempt.includes(other) { not fills_until(attempt, other, day + 1) }
  }
}

// Returns the best way for one role to relieve another on `day`. They only differ in how long the
// third has been ashore.
fn best_handover(
  standings: [Standing],
  lands: Role,
  boards: Role,
  day: Day,
  least_ashore: StayLength,
) -> Standing? {
  waits = Int(third(lands, boards))
  var best: Landed? = none
  for standing in standings {
    if standing.aboard != lands or not standing.has_rested(boards, day, least_ashore) { continue }
    best = min(best else standing.landed[waits], standing.landed[waits])
  }

  var landed: [Landed; 3] = [day, day, day]
  landed[waits] = try best
  Standing { aboard: boards, boarded: day, landed }
}

// Adds the ways to stand that begin with a handover on `day`.
fn add_handovers(attempt: Attempt, edit standings: List<Standing>, day: Day) {
  before = standings.size
  least = attempt.limits.least_ashore
  for lands in Role.all {
    for boards in Role.all {
      if lands == boards or not attempt.has(lands) or not attempt.has(boards) { continue }
      standings.push(best_handover(standings[..before], lands, boards, day, least) else continue)
    }
  }
}

// Returns the first date from the start on that no choice of handovers can fill, because each
// person would be in training, past the longest stay, too soon ashore or needed in another post.
pub fn first_gap(attempt: Attempt) -> Day? {
  claim if result is some(gap) { gap >= attempt.start and is_gap(attempt, gap) }

  start = attempt.start
  longest = attempt.limits.longest
  post = attempt.team.post

  // Within two stays of their last training one of the pair has to board, and from then on those
  // two can take turns for ever.
  trained = (post.first.training + post.second.training).map(course => course.end).max() else start
  window = Span { start, end: min(max(trained, start) + 2 * longest + 1, dates.last_day + 1) }
  is_barred = Role.all.map(role => attempt.barred_days(role, window))

  var standings = Role.all.filter_map(role => attempt.opening(role))
  for day in start..window.end {
    standings.retain(
      each => day - each.boarded < longest and not is_barred[Int(each.aboard)][day - start]
    )
    if standings.is_empty() { return day }
    add_handovers(attempt, edit standings, day + 1)
  }

  none
}
