// Plans every post, and shares the reliefs among them.
part proofs/sharing

import ./attempt { Attempt }
import ./crew { Crew }
import ./dates { Day }
import ./flights { has_flight_in, next_flight }
import ./gap { can_reach, fills_until, first_gap, gap_before, is_gap }
import ./handover { Proposal, is_acceptable, propose }
import ./plan { Limits, Plan, Turn, boards_on, has_rested, is_aboard, is_available }
import ./team { Team, Who }

// The date is the first that can't be filled, given all the other posts' plans. With reliefs, it's
// that of the one who lasts longest.
pub type Outcome =
  | planned(Plan)
  | needs_special_flight(Day)  // It's before the first flight, and daily flights would fill it.
  | needs_third_person(Day)
  | needs_another_relief(Day)
  | no_way_back

// Returns the reliefs who cover the post, in order.
fn covering(team: Team) -> List<Size> {
  claim every relief: Size { result.has(relief) == team.is_covered_by(relief) }

  var found = List<Size>()
  for relief in 0..team.reliefs.size {
    if team.is_covered_by(relief) { found.push(relief) }
  }

  found
}

spec fn uses_one_relief(proposal: Plan) -> Bool {
  every one in proposal.turns {
    every another in proposal.turns {
      if one.who is :relief(_) and another.who is :relief(_) { one.who == another.who }
    }
  }
}

spec fn is_allowed(team: Team, proposal: Plan, limits: Limits, start: Day) -> Bool {
  proposal.start == start and uses_one_relief(proposal) and is_acceptable(team, proposal, limits)
}

spec fn has_no_plan(team: Team, limits: Limits, start: Day) -> Bool {
  every other: Plan { not is_allowed(team, other, limits, start) }
}

// An attempt with a relief includes the plans that don't use them.
fn best_plan(team: Team, limits: Limits, start: Day) -> Plan? {
  claim if result is some(best) {
    is_allowed(team, best, limits, start)
  } else {
    has_no_plan(team, limits, start)
  }

  reliefs = covering(team)
  proof tries_everyone(team, limits, start, reliefs)
  if reliefs.is_empty() { return propose(Attempt { team, limits, start })?.plan }

  var best: Proposal? = none
  for at, relief in reliefs {
    invariant if best is some(found) {
      is_allowed(team, found.plan, limits, start)
    } else {
      every tried in reliefs[..at] { is_fruitless(team, limits, start, tried) }
    }

    proposal = propose(Attempt { team, limits, start, relief }) else continue
    if best is some(earlier) and earlier.cost <= proposal.cost { continue }
    best = proposal
  }

  best?.plan
}

// The pair can fill each date through this one, alone or with one relief who covers the post.
spec fn can_be_filled(team: Team, limits: Limits, start: Day, day: Int) -> Bool {
  can_reach(Attempt { team, limits, start }, day + 1) or any relief in 0..team.reliefs.size {
    team.is_covered_by(relief) and can_reach(Attempt { team, limits, start, relief }, day + 1)
  }
}

// A date is only named if it can't be reached, by the pair if no relief covers the post, and
// otherwise with any relief who does.
spec fn is_true_reason(team: Team, limits: Limits, start: Day, outcome: Outcome) -> Bool {
  is_covered = any relief in 0..team.reliefs.size { team.is_covered_by(relief) }
  match outcome {
    :planned(_) => false
    :needs_special_flight(day) => not can_be_filled(team, limits, start, day)
    :needs_third_person(day) => not is_covered and is_gap(Attempt { team, limits, start }, day)
    :needs_another_relief(day) => is_covered and every relief in 0..team.reliefs.size {
      if team.is_covered_by(relief) { is_gap(Attempt { team, limits, start, relief }, day) }
    }
    :no_way_back => true
  }
}

// Every date before the one that's named can be filled, by the pair with at most one relief.
spec fn is_in_time(team: Team, limits: Limits, start: Day, outcome: Outcome) -> Bool {
  match outcome {
    :needs_special_flight(day) => can_be_filled(team, limits, start, day - 1)
    :needs_third_person(day) => can_reach(Attempt { team, limits, start }, day)
    :needs_another_relief(day) => any relief in 0..team.reliefs.size {
      team.is_covered_by(relief) and can_reach(Attempt { team, limits, start, relief }, day)
    }
    :planned(_) | :no_way_back => true
  }
}

// The date is before the first flight, and special flights alone would fill it.
spec fn only_lacks_flight(team: Team, limits: Limits, start: Day, day: Int) -> Bool {
  not has_flight_in(limits.flight_days, start, day)
    and can_be_filled(team, Limits { ..limits, flight_days: flights.every_day }, start, day)
}

// Nobody is sent to find a person when it's a flight that's missing, or the other way around.
spec fn asks_rightly(team: Team, limits: Limits, start: Day, outcome: Outcome) -> Bool {
  match outcome {
    :needs_special_flight(day) => only_lacks_flight(team, limits, start, day)
    :needs_third_person(day) | :needs_another_relief(day) =>
      not only_lacks_flight(team, limits, start, day)
    :planned(_) | :no_way_back => true
  }
}

fn needs_special_flight(team: Team, limits: Limits, start: Day, day: Day) -> Bool {
  require start <= day <= dates.last_day
  claim result == only_lacks_flight(team, limits, start, day)

  if next_flight(limits.flight_days, start) <= day { return false }
  daily = Limits { ..limits, flight_days: flights.every_day }
  gap_before(Attempt { team, limits: daily, start }, day + 1) is none
    or covering(team)
      .any(relief => gap_before(Attempt { team, limits: daily, start, relief }, day + 1) is none)
}

fn why_no_plan(team: Team, limits: Limits, start: Day) -> Outcome {
  claim is_true_reason(team, limits, start, result) and is_in_time(team, limits, start, result)
  claim asks_rightly(team, limits, start, result)

  reliefs = covering(team)
  if reliefs.is_empty() {
    day = first_gap(Attempt { team, limits, start }) else return :no_way_back
    if needs_special_flight(team, limits, start, day) { return :needs_special_flight(day) }
    return :needs_third_person(day)
  }

  var latest = start
  for at, relief in reliefs {
    invariant every tried in reliefs[..at] {
      tried < team.reliefs.size and is_gap(Attempt { team, limits, start, relief: tried }, latest)
    }

    invariant if at == 0 {
      latest == start
    } else {
      is_in_time(team, limits, start, :needs_another_relief(latest))
    }

    latest =
      max(latest, first_gap(Attempt { team, limits, start, relief }) else return :no_way_back)
  }

  if needs_special_flight(team, limits, start, latest) { return :needs_special_flight(latest) }
  :needs_another_relief(latest)
}

fn relief_turns(outcome: Outcome) -> List<Turn> {
  claim every turn: Turn {
    result.has(turn)
      == (outcome is :planned(proposal) and proposal.turns.has(turn) and turn.who is :relief(_))
  }

  :planned(proposal) = outcome else return []
  proposal.turns.filter(turn => turn.who is :relief(_))
}

fn team_of(crew: Crew, post: Size) -> Team {
  Team { post: crew.posts[post], reliefs: crew.reliefs }
}

fn limits_of(crew: Crew, elsewhere: [Turn]) -> Limits {
  // Other claims rely on this to give the agreement's limits.
  claim result.longest == crew.agreement.longest_stay
  claim result.least_ashore == crew.agreement.least_ashore and result.elsewhere == elsewhere
  claim result.flight_days == crew.flight_days

  Limits {
    longest: crew.agreement.longest_stay,
    least_ashore: crew.agreement.least_ashore,
    elsewhere,
    flight_days: crew.flight_days,
  }
}

spec fn has_each_post(crew: Crew, order: [Size]) -> Bool {
  every post: Size {
    order.count_of(post) == if post < crew.posts.size { 1 } else { 0 }
  }
}

// Posts whose pair has no plan alone choose first. It makes no difference when a post that no
// relief covers chooses, so that one isn't searched twice.
fn choosing_order(crew: Crew) -> List<Size> {
  claim has_each_post(crew, result)

  var in_need = List<Size>(), others = List<Size>()
  for post in 0..crew.posts.size {
    team = team_of(crew, post)
    alone = Attempt { team, limits: limits_of(crew, []), start: crew.period.end }
    if not covering(team).is_empty() and propose(alone) is none {
      in_need.push(post)
    } else {
      others.push(post)
    }
  }

  in_need + others
}

// What the posts chose, and the reliefs' turns in those plans. A post with no plan has
// `:no_way_back`, until its reason is looked for.
type Round { outcomes: List<Outcome>, fixed: List<Turn> }

fn count_plans(outcomes: [Outcome]) -> Int { outcomes.count(outcome => outcome is :planned(_)) }

// Lets each post in turn take its best plan, around those that are already made.
fn choose(crew: Crew, order: [Size]) -> Round {
  proved require has_each_post(crew, order)
  claim is_finished(crew, result.outcomes, result.fixed)

  start = crew.period.end
  var outcomes = List.filled(crew.posts.size, Outcome.no_way_back), fixed = List<Turn>()
  for at, post in order {
    // The plans so far are safe together, and `fixed` has just their reliefs' turns.
    invariant is_sound(crew, outcomes, fixed, order[..at])

    best = best_plan(team_of(crew, post), limits_of(crew, fixed), start)
    outcome: Outcome = if best is some(found) { :planned(found) } else { :no_way_back }
    spec was_fixed = fixed
    fixed.append(relief_turns(outcome))
    proof stays_sound(crew, outcomes, was_fixed, order[..at], post, outcome)
    outcomes[post] = outcome
  }

  Round { outcomes, fixed }
}

// Moves the posts that a relief covers, but that got no plan, to the front.
fn second_order(crew: Crew, order: [Size], outcomes: [Outcome]) -> List<Size> {
  proved require has_each_post(crew, order) and outcomes.size == crew.posts.size
  claim has_each_post(crew, result)

  var left_out = List<Size>()
  for post, outcome in outcomes {
    invariant every each: Size {
      left_out.count_of(each) <= if each < post { 1 } else { 0 }
    }

    if outcome is not :planned(_) and not covering(team_of(crew, post)).is_empty() {
      left_out.push(post)
    }
  }

  left_out + order.filter(post => not left_out.has(post))
}

// A second round only replaces the first if more posts get plans. In the same order it would only
// repeat it.
fn best_round(crew: Crew) -> Round {
  claim is_finished(crew, result.outcomes, result.fixed)
  claim count_plans(result.outcomes) >= count_plans(choose(crew, choosing_order(crew)).outcomes)

  order = choosing_order(crew)
  first = choose(crew, order)
  reordered = second_order(crew, order, first.outcomes)
  if reordered == order { return first }
  second = choose(crew, reordered)
  if count_plans(second.outcomes) > count_plans(first.outcomes) { second } else { first }
}

// If both posts have plans, this relief doesn't board in one without the least time ashore since
// the other, and is never in both at once.
spec fn keeps_apart(
  crew: Crew,
  outcomes: [Outcome],
  post: Size,
  other: Size,
  relief: Size,
) -> Bool {
  if post >= crew.posts.size or other >= crew.posts.size { return true }
  some(:planned(here)) = outcomes.get(post) else return true
  some(:planned(there)) = outcomes.get(other) else return true
  who = Who.relief(relief)
  every day: Int {
    if day >= crew.period.end and is_aboard(team_of(crew, post), here, who, day) {
      (post == other or not is_aboard(team_of(crew, other), there, who, day))
        and if boards_on(team_of(crew, post), here, who, day) {
          has_rested(team_of(crew, other), there, crew.agreement.least_ashore, who, day)
        }
    }
  }
}

// A plan is safe by itself. A post only goes without one if none would leave room for these turns.
spec fn is_right(crew: Crew, post: Size, outcome: Outcome, elsewhere: [Turn]) -> Bool {
  if post >= crew.posts.size { return false }
  team = team_of(crew, post)
  start = crew.period.end
  if outcome is :planned(proposal) {
    return is_allowed(team, proposal, limits_of(crew, []), start)
  }

  limits = limits_of(crew, elsewhere)
  has_no_plan(team, limits, start) and is_true_reason(team, limits, start, outcome)
}

spec fn are_planned(turns: [Turn], outcomes: [Outcome]) -> Bool {
  every turn in turns {
    any outcome in outcomes { outcome is :planned(proposal) and proposal.turns.has(turn) }
  }
}

spec fn has_relief_turns(turns: [Turn], outcome: Outcome) -> Bool {
  :planned(proposal) = outcome else return true
  every turn in proposal.turns { turn.who is not :relief(_) or turns.has(turn) }
}

// Returns an outcome for each post, in the crew's order. The plans begin on the day after the
// period.
pub fn plan_crew(crew: Crew) -> List<Outcome> {
  require crew.posts.all(
    post => post.rotation.keeps_to(crew.agreement.longest_stay, crew.agreement.least_ashore)
  )
  require crew.posts.all(post => post.rotation.missing_flight(crew.flight_days) is none)

  claim result.size == crew.posts.size
  claim every post: Size, other: Size, relief: Size {
    keeps_apart(crew, result, post, other, relief)
  }

  // No fewer posts get plans than if they had chosen just once.
  claim count_plans(result) >= count_plans(choose(crew, choosing_order(crew)).outcomes)

  // Each outcome is true with the reliefs' turns in all the plans, whichever post chose first.
  claim any turns: List<Turn> {
    are_planned(turns, result) and every post, outcome in result {
      has_relief_turns(turns, outcome)
        and is_right(crew, post, outcome, turns)
        and is_in_time(team_of(crew, post), limits_of(crew, turns), crew.period.end, outcome)
        and asks_rightly(team_of(crew, post), limits_of(crew, turns), crew.period.end, outcome)
    }
  }

  start = crew.period.end
  var Round { outcomes, fixed } = best_round(crew)

  // A later plan can bring a post's gap forward, so none is looked for until all have chosen.
  limits = limits_of(crew, fixed)
  spec chosen = outcomes
  for post in 0..crew.posts.size {
    // No plan changes, and each post so far that has none has its reason.
    invariant is_explained(crew, chosen, outcomes, fixed, post)

    if outcomes[post] is :planned(_) { continue }
    outcomes[post] = why_no_plan(team_of(crew, post), limits, start)
  }

  proof shows_explained(crew, chosen, outcomes, fixed)
  proof shows_apart(crew, outcomes, fixed)
  prove every post, outcome in outcomes {
    has_relief_turns(fixed, outcome)
      and is_right(crew, post, outcome, fixed)
      and is_in_time(team_of(crew, post), limits, start, outcome)
      and asks_rightly(team_of(crew, post), limits, start, outcome)
  }

  outcomes
}

// The relief whom a named date counts on, and the earlier date that the pair can't fill alone.
pub data Reliance { relief: Size, pair_gap: Day }

// The date is the pair's first gap. The relief can fill each date before `day`, and no earlier one
// in the file can.
spec fn is_relied_on(team: Team, limits: Limits, start: Day, day: Day, reliance: Reliance) -> Bool {
  Reliance { relief, pair_gap } = reliance
  pair = Attempt { team, limits, start }
  pair_gap < day
    and is_gap(pair, pair_gap)
    and can_reach(pair, pair_gap)
    and team.is_covered_by(relief)
    and can_reach(Attempt { team, limits, start, relief }, day)
    and every other in 0..relief {
      if team.is_covered_by(other) {
        not can_reach(Attempt { team, limits, start, relief: other }, day)
      }
    }
}

fn reliance_before(team: Team, limits: Limits, start: Day, day: Day) -> Reliance? {
  require start <= day
  claim (result is none) == can_reach(Attempt { team, limits, start }, day)
  claim if result is some(reliance) { is_relied_on(team, limits, start, day, reliance) }

  pair_gap = try gap_before(Attempt { team, limits, start }, day)
  for relief in 0..team.reliefs.size {
    if team.is_covered_by(relief)
        and gap_before(Attempt { team, limits, start, relief }, day) is none {
      return Reliance { relief, pair_gap }
    }
  }

  panic("some relief lasts until the date that's named")
}

// Says whom this post's date counts on, if anyone. The outcomes have to be those of `plan_crew`.
pub fn reliance_of(crew: Crew, outcomes: [Outcome], post: Size) -> Reliance? {
  :needs_another_relief(day) = outcomes[post] else return none
  fixed = outcomes.flat_map(outcome => relief_turns(outcome))
  reliance_before(team_of(crew, post), limits_of(crew, fixed), crew.period.end, day)
}
