// Plans every post, and shares the reliefs among them.
import ./attempt { Attempt }
import ./crew { Crew }
import ./dates { Day }
import ./gap { first_gap }
import ./handover { Proposal, propose }
import ./plan { Limits, Plan, Turn }
import ./team { Team }

// The date is the first that can't be filled. With reliefs, it's that of the one who lasts longest.
pub type Outcome = planned(Plan) | needs_third_person(Day) | needs_another_relief(Day) | no_way_back

// Returns the reliefs who cover the post, in order.
fn covering(team: Team) -> List<Size> {
  var found = List<Size>()
  for relief in 0..team.reliefs.size {
    if team.is_covered_by(relief) { found.push(relief) }
  }

  found
}

// An attempt with a relief includes the plans that don't use them.
fn best_plan(team: Team, limits: Limits, start: Day) -> Plan? {
  reliefs = covering(team)
  if reliefs.is_empty() { return propose(Attempt { team, limits, start })?.plan }

  var best: Proposal? = none
  for relief in reliefs {
    proposal = propose(Attempt { team, limits, start, relief }) else continue
    if best is some(earlier) and earlier.cost <= proposal.cost { continue }
    best = proposal
  }

  best?.plan
}

fn why_no_plan(team: Team, limits: Limits, start: Day) -> Outcome {
  reliefs = covering(team)
  if reliefs.is_empty() {
    return :needs_third_person(first_gap(Attempt { team, limits, start }) else return :no_way_back)
  }

  var latest = start
  for relief in reliefs {
    latest =
      max(latest, first_gap(Attempt { team, limits, start, relief }) else return :no_way_back)
  }

  :needs_another_relief(latest)
}

fn team_of(crew: Crew, post: Size) -> Team {
  Team { post: crew.posts[post], reliefs: crew.reliefs }
}

fn limits_of(crew: Crew, elsewhere: [Turn]) -> Limits {
  Limits {
    longest: crew.agreement.longest_stay,
    least_ashore: crew.agreement.least_ashore,
    elsewhere,
  }
}

// Posts whose pair has no plan alone choose first. It makes no difference when a post that no
// relief covers chooses, so that one isn't searched twice.
fn choosing_order(crew: Crew) -> List<Size> {
  var in_need = List<Size>(), others = List<Size>()
  for post in 0..crew.posts.size {
    team = team_of(crew, post)
    alone = Attempt { team, limits: limits_of(crew, []), start: crew.period.end }
    if not covering(team).is_empty() and propose(alone) is none {
      in_need.push(post)
    } else {
      others.push(post)
    }
  }

  in_need + others
}

// Returns an outcome for each post, in the crew's order. The plans begin on the day after the
// period.
pub fn plan_crew(crew: Crew) -> List<Outcome> {
  require crew.posts.all(
    post => post.rotation.keeps_to(crew.agreement.longest_stay, crew.agreement.least_ashore)
  )

  start = crew.period.end
  var outcomes = List.filled(crew.posts.size, Outcome.no_way_back), fixed = List<Turn>()
  for post in choosing_order(crew) {
    team = team_of(crew, post)
    limits = limits_of(crew, fixed)
    outcomes[post] = if best_plan(team, limits, start) is some(best) {
      :planned(best)
    } else {
      why_no_plan(team, limits, start)
    }

    if outcomes[post] is :planned(best) {
      fixed.append(best.turns.filter(turn => turn.who is :relief(_)))
    }
  }

  outcomes
}
