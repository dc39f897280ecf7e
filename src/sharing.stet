// Shares the reliefs among the posts, by letting them choose their plans in one round or two.
part proofs/sharing

import ./answer { Answer }
import ./attempt { Attempt }
import ./crew { Crew }
import ./no_plan { is_right_reason, why_no_plan }
import ./plan { Limits, Plan, Turn, boards_on, has_rested, is_aboard, is_available }
import ./post_plan { best_plan, has_no_plan, is_allowed }
import ./search { is_acceptable, propose }
import ./team { Team, Who, team_of }

fn relief_turns(choice: Plan?) -> List<Turn> {
  claim every turn: Turn {
    result.has(turn)
      == (choice is some(proposal) and proposal.turns.has(turn) and turn.who is :relief(_))
  }

  some(proposal) = choice else return []
  proposal.turns.filter(turn => turn.who is :relief(_))
}

fn limits_of(crew: Crew, elsewhere: [Turn]) -> Limits {
  // Other claims rely on this to give the agreement's limits.
  claim result.longest == crew.agreement.longest_stay
  claim result.least_ashore == crew.agreement.least_ashore and result.elsewhere == elsewhere
  claim result.flight_days == crew.flight_days

  Limits {
    longest: crew.agreement.longest_stay,
    least_ashore: crew.agreement.least_ashore,
    elsewhere,
    flight_days: crew.flight_days,
  }
}

spec fn has_each_post(crew: Crew, order: [Size]) -> Bool {
  every post: Size {
    order.count_of(post) == if post < crew.posts.size { 1 } else { 0 }
  }
}

// Posts whose pair has no plan alone choose first. It makes no difference when a post that no
// relief covers chooses, so that one isn't searched twice.
fn choosing_order(crew: Crew) -> List<Size> {
  claim has_each_post(crew, result)

  var in_need = List<Size>(), others = List<Size>()
  for post in 0..crew.posts.size {
    team = team_of(crew, post)
    alone = Attempt { team, limits: limits_of(crew, []), start: crew.period.end }
    if not team.covering().is_empty() and propose(alone) is none {
      in_need.push(post)
    } else {
      others.push(post)
    }
  }

  in_need + others
}

// Each post's plan, if it got one, and the reliefs' turns in those plans.
type Round { plans: List<Plan?>, fixed: List<Turn> }

fn Round.count_plans(self) -> Int { @plans.count(choice => choice is not none) }

// Lets each post in turn take its best plan, around those that are already made.
fn choose(crew: Crew, order: [Size]) -> Round {
  proved require has_each_post(crew, order)
  claim is_finished(crew, result.plans, result.fixed)

  start = crew.period.end
  var plans = List<Plan?>.filled(crew.posts.size, none), fixed = List<Turn>()
  for at, post in order {
    // The plans so far are safe together, and `fixed` has just their reliefs' turns.
    invariant is_sound(crew, plans, fixed, order[..at])

    choice = best_plan(team_of(crew, post), limits_of(crew, fixed), start)
    spec was_fixed = fixed
    fixed.append(relief_turns(choice))
    proof stays_sound(crew, plans, was_fixed, order[..at], post, choice)
    plans[post] = choice
  }

  Round { plans, fixed }
}

// Moves the posts that a relief covers, but that got no plan, to the front.
fn second_order(crew: Crew, order: [Size], plans: [Plan?]) -> List<Size> {
  proved require has_each_post(crew, order) and plans.size == crew.posts.size
  claim has_each_post(crew, result)

  var left_out = List<Size>()
  for post, choice in plans {
    invariant every each: Size {
      left_out.count_of(each) <= if each < post { 1 } else { 0 }
    }

    if choice is none and not team_of(crew, post).covering().is_empty() { left_out.push(post) }
  }

  left_out + order.filter(post => not left_out.has(post))
}

// A second round only replaces the first if more posts get plans. In the same order it would only
// repeat it.
fn best_round(crew: Crew) -> Round {
  claim is_finished(crew, result.plans, result.fixed)
  claim result.count_plans() >= choose(crew, choosing_order(crew)).count_plans()

  order = choosing_order(crew)
  first = choose(crew, order)
  reordered = second_order(crew, order, first.plans)
  if reordered == order { return first }
  second = choose(crew, reordered)
  if second.count_plans() > first.count_plans() { second } else { first }
}

// If both posts have plans, this relief doesn't board in one without the least time ashore since
// the other, and is never in both at once.
spec fn keeps_apart(crew: Crew, plans: [Plan?], post: Size, other: Size, relief: Size) -> Bool {
  if post >= crew.posts.size or other >= crew.posts.size { return true }
  some(some(here)) = plans.get(post) else return true
  some(some(there)) = plans.get(other) else return true
  who = Who.relief(relief)
  every day: Int {
    if day >= crew.period.end and is_aboard(team_of(crew, post), here, who, day) {
      (post == other or not is_aboard(team_of(crew, other), there, who, day))
        and if boards_on(team_of(crew, post), here, who, day) {
          has_rested(team_of(crew, other), there, crew.agreement.least_ashore, who, day)
        }
    }
  }
}

// A plan is safe by itself. A post only goes without one if none would leave room for these turns.
spec fn is_right(crew: Crew, post: Size, choice: Plan?, elsewhere: [Turn]) -> Bool {
  if post >= crew.posts.size { return false }
  team = team_of(crew, post)
  start = crew.period.end
  if choice is some(proposal) {
    return is_allowed(team, proposal, limits_of(crew, []), start)
  }

  has_no_plan(team, limits_of(crew, elsewhere), start)
}

// The answer says why the post has no plan that leaves room for these turns.
spec fn is_explained(crew: Crew, post: Size, answer: Answer, elsewhere: [Turn]) -> Bool {
  post < crew.posts.size
    and is_right_reason(team_of(crew, post), limits_of(crew, elsewhere), crew.period.end, answer)
}

spec fn are_planned(turns: [Turn], plans: [Plan?]) -> Bool {
  every turn in turns {
    any choice in plans { choice is some(proposal) and proposal.turns.has(turn) }
  }
}

spec fn has_relief_turns(turns: [Turn], choice: Plan?) -> Bool {
  some(proposal) = choice else return true
  every turn in proposal.turns { turn.who is not :relief(_) or turns.has(turn) }
}

spec fn plans_in(answers: [Answer]) -> [Plan?] {
  answers.map(each => if each.outcome is :planned(proposal) { some(proposal) } else { none })
}

// Returns an answer for each post, in the crew's order. The plans begin on the day after the
// period.
pub fn plan_crew(crew: Crew) -> List<Answer> {
  require crew.posts.all(
    post => post.rotation.keeps_to(crew.agreement.longest_stay, crew.agreement.least_ashore)
  )
  require crew.posts.all(post => post.rotation.missing_flight(crew.flight_days) is none)

  claim result.size == crew.posts.size
  claim every post: Size, other: Size, relief: Size {
    keeps_apart(crew, plans_in(result), post, other, relief)
  }

  // No fewer posts get plans than if they had chosen just once.
  claim plans_in(result).count(choice => choice is not none)
    >= choose(crew, choosing_order(crew)).count_plans()

  // Each answer is true with the reliefs' turns in all the plans, whichever post chose first.
  claim any turns: List<Turn> {
    are_planned(turns, plans_in(result)) and every post, choice in plans_in(result) {
      has_relief_turns(turns, choice)
        and is_right(crew, post, choice, turns)
        and if choice is none { is_explained(crew, post, result[post], turns) }
    }
  }

  Round { plans, fixed } = best_round(crew)

  // A later plan can bring a post's gap forward, so none is looked for until all have chosen.
  limits = limits_of(crew, fixed)
  var answers = List<Answer>()
  for post, choice in plans {
    invariant answers.size == post and are_answers_to(crew, answers, plans, fixed)

    answers.push(match choice {
      some(proposal) => Answer { outcome: :planned(proposal) }
      none => why_no_plan(team_of(crew, post), limits, crew.period.end)
    })
  }

  prove plans_in(answers) == plans
  proof shows_apart(crew, plans, fixed)
  answers
}
