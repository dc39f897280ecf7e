// Lists a plan's boardings and landings. It's a part of plan.stet so that the list can be a method.
part of plan

pub data Departure { who: Who, days_aboard: Int }

// On a plan's first date, someone may board an empty post, or land from one that several were
// filling. Each who lands then has a handover of their own, and only the first says who boards.
pub data Handover { day: Day, boards: Who?, lands: Departure? }

// Returns who has this turn. The one after the last is the cycle's.
fn Plan.takes_turn(self, team: Team, at: Size) -> Who {
  claim result == taker(team, self, at)

  if at < @turns.size { return @turns[at].who }
  if team.post.rotation.is_due_aboard(:first, @back_on_cycle) { :first } else { :second }
}

// Returns who boards and lands on the first date, which may be nobody.
fn Plan.opening(self, team: Team) -> List<Handover> {
  claim if is_well_formed(team, self) { lists_dates(team, self, result, @start) }

  opener = @takes_turn(team, 0)
  boards: Who? = if team.is_in_post(opener, @start - 1) { none } else { opener }
  leaving = team.everyone().filter(who => who != opener and team.is_in_post(who, @start - 1))
  var handovers = List<Handover>()
  for at, who in leaving {
    invariant handovers.size == at
    invariant every done in 0..at { ends_records(team, @start, handovers[done], leaving[done]) }

    lands = Departure { who, days_aboard: @start - dates.run_start(team.person(who).stays, @start) }
    handovers.push(Handover { day: @start, boards: if at == 0 { boards } else { none }, lands })
  }

  if leaving.is_empty() and boards is not none {
    handovers.push(Handover { day: @start, boards, lands: none })
  }

  proof if is_well_formed(team, self) { lists_opening(team, self, boards, leaving, handovers) }
  handovers
}

// Lists the boardings and landings, up to and including the one that's back on the cycle. The
// reliefs have to be those that the plan was made with.
pub fn Plan.handovers(self, post: Post, reliefs: [Relief] = []) -> List<Handover> {
  claim if is_well_formed(Team { post, reliefs }, self) {
    lists_dates(Team { post, reliefs }, self, result, @back_on_cycle)
  }

  team = Team { post, reliefs }
  var handovers = @opening(team)
  for at, turn in @turns {
    // The list is complete up to this turn's boarding.
    invariant if is_well_formed(team, self) {
      lists_dates(team, self, handovers, listed_through(self, at))
    }

    lands = Departure { who: turn.who, days_aboard: turn.lands - turn.boarded }
    handover = Handover { day: turn.lands, boards: @takes_turn(team, at + 1), lands }
    proof if is_well_formed(team, self) { lists_turn(team, self, at, handovers, handover) }
    handovers.push(handover)
  }

  handovers
}

// Someone who lands on `day` has been aboard for exactly the days that are given.
spec fn counts_stay(team: Team, plan: Plan, leaving: Departure, day: Int) -> Bool {
  boarded = day - leaving.days_aboard
  boarded < day
    and not is_aboard(team, plan, leaving.who, boarded - 1)
    and every since in boarded..day { is_aboard(team, plan, leaving.who, since) }
}

// The handover names someone, and only those who do board or land on its date.
spec fn is_accurate(team: Team, plan: Plan, handover: Handover) -> Bool {
  Handover { day, boards, lands } = handover
  (boards is not none or lands is not none)
    and (if boards is some(who) { boards_on(team, plan, who, day) })
    and if lands is some(leaving) {
      lands_on(team, plan, leaving.who, day) and counts_stay(team, plan, leaving, day)
    }
}

// A date only has a second handover for someone else who lands, and who is later in the reports.
spec fn follows(earlier: Handover, later: Handover) -> Bool {
  if earlier.day != later.day { return earlier.day < later.day }
  later.boards is none
    and earlier.lands is some(one)
    and later.lands is some(another)
    and rank(one.who) < rank(another.who)
}

spec fn lists_moves(team: Team, plan: Plan, handovers: [Handover], who: Who, day: Int) -> Bool {
  (if boards_on(team, plan, who, day) {
    any handover in handovers { handover.day == day and handover.boards == who }
  })
    and if lands_on(team, plan, who, day) {
      any handover in handovers { handover.day == day and handover.lands?.who == who }
    }
}

// Each boarding and landing from the start through `last` is listed once, in order, and nothing
// else is.
spec fn lists_dates(team: Team, plan: Plan, handovers: [Handover], last: Int) -> Bool {
  every handover in handovers {
    plan.start <= handover.day <= last and is_accurate(team, plan, handover)
  }
    and every at in 1..handovers.size { follows(handovers[at - 1], handovers[at]) }
    and every who: Who {
      every day in plan.start..=last { lists_moves(team, plan, handovers, who, day) }
    }
}
