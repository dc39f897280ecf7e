// What a proposed return to the cycle is, and what it means for one to be safe.
part proofs/plan

import ./crew { Post }
import ./dates { Day, covers }
import ./rotation { Rotation, Side }

// One proposed stay. The first may already be under way, and then `boarded` is its real date.
pub data Turn { side: Side, boarded: Day, lands: Day }

// The turns fill the post from `start`, which is the first date with no records. From the handover
// on `back_on_cycle`, the rotation takes over. Anyone aboard who doesn't have the first turn lands
// on `start`.
pub data Plan { start: Day, turns: List<Turn>, back_on_cycle: Day }

pub data Departure { side: Side, days_aboard: Int }

// On a plan's first date, someone may board an empty post, or land from one that both were filling.
pub data Handover { day: Day, boards: Side?, lands: Departure? }

// Returns who boards and lands on the first date, which may be nobody.
fn Plan.opening(self, post: Post) -> Handover {
  claim result.day == @start
  claim if is_well_formed(post, self) { is_accurate(post, self, result) }

  proof if is_well_formed(post, self) and @turns.size > 0 {
    during_turn(post, self, 0, :first, @start)
    during_turn(post, self, 0, :second, @start)
  }

  opener = @turns.first()?.side
    else if post.rotation.is_due_aboard(:first, @start) { Side.first } else { Side.second }
  other = opener.opposite()
  other_days = @start - dates.run_start(post.person(other).stays, @start)
  Handover {
    day: @start,
    boards: if dates.run_start(post.person(opener).stays, @start) == @start {
      opener
    } else {
      none
    },
    lands: if other_days > 0 { Departure { side: other, days_aboard: other_days } } else { none },
  }
}

// Lists the boardings and landings, up to and including the one that's back on the cycle.
pub fn Plan.handovers(self, post: Post) -> List<Handover> {
  claim if is_well_formed(post, self) { lists_the_plan(post, self, result) }

  opening = @opening(post)
  var handovers = List<Handover>()
  if opening.boards is not none or opening.lands is not none { handovers.push(opening) }
  for turn in @turns {
    lands = Departure { side: turn.side, days_aboard: turn.lands - turn.boarded }
    handovers.push(Handover { day: turn.lands, boards: turn.side.opposite(), lands })
  }

  proof if is_well_formed(post, self) { lists_turns(post, self, opening, handovers) }
  handovers
}

// Says whether someone is aboard on any date at all, if the plan is followed.
pub spec fn is_aboard(post: Post, plan: Plan, side: Side, day: Int) -> Bool {
  if day < plan.start { return covers(post.person(side).stays, day) }
  if day >= plan.back_on_cycle { return rotation.is_due(post.rotation, side, day) }
  any turn in plan.turns { turn.side == side and turn.boarded <= day < turn.lands }
}

pub spec fn boards_on(post: Post, plan: Plan, side: Side, day: Int) -> Bool {
  is_aboard(post, plan, side, day) and not is_aboard(post, plan, side, day - 1)
}

pub spec fn lands_on(post: Post, plan: Plan, side: Side, day: Int) -> Bool {
  is_aboard(post, plan, side, day - 1) and not is_aboard(post, plan, side, day)
}

// Someone who lands on `day` has been aboard for exactly the days that are given.
pub spec fn counts_stay(post: Post, plan: Plan, leaving: Departure, day: Int) -> Bool {
  boarded = day - leaving.days_aboard
  boarded < day
    and boards_on(post, plan, leaving.side, boarded)
    and every since in boarded..day { is_aboard(post, plan, leaving.side, since) }
}

// The handover names whoever boards or lands on its date, and nobody else.
pub spec fn is_accurate(post: Post, plan: Plan, handover: Handover) -> Bool {
  Handover { day, boards, lands } = handover
  every side: Side { (boards == side) == boards_on(post, plan, side, day) }
    and every side: Side { (lands?.side == side) == lands_on(post, plan, side, day) }
    and if lands is some(leaving) { counts_stay(post, plan, leaving, day) } else { true }
}

// Until the cycle takes over, each date on which someone boards or lands is listed once, in order,
// and no other date is.
pub spec fn lists_the_plan(post: Post, plan: Plan, handovers: [Handover]) -> Bool {
  every handover in handovers {
    plan.start <= handover.day <= plan.back_on_cycle
      and (handover.boards is not none or handover.lands is not none)
      and is_accurate(post, plan, handover)
  }
    and every at in 1..handovers.size { handovers[at - 1].day < handovers[at].day }
    and every side: Side {
      every day in plan.start..=plan.back_on_cycle {
        if boards_on(post, plan, side, day) or lands_on(post, plan, side, day) {
          any handover in handovers { handover.day == day }
        }
      }
    }
}

// Exactly one of the two is aboard on each date from the start on.
pub spec fn fills_the_post(post: Post, plan: Plan) -> Bool {
  every day: Int {
    if day >= plan.start {
      is_aboard(post, plan, :first, day) != is_aboard(post, plan, :second, day)
    }
  }
}

pub spec fn has_day_ashore(post: Post, plan: Plan, side: Side, from: Int, through: Int) -> Bool {
  any day in from..=through { not is_aboard(post, plan, side, day) }
}

// No date from the start on is someone's day aboard number `longest + 1`, or a later one.
pub spec fn keeps_stays_within(post: Post, plan: Plan, longest: Int) -> Bool {
  every side: Side, day: Int {
    if day >= plan.start { has_day_ashore(post, plan, side, day - longest, day) }
  }
}

// From the start on, nobody is aboard on a date when they have training.
pub spec fn keeps_training(post: Post, plan: Plan) -> Bool {
  every side: Side, day: Int {
    if day >= plan.start and covers(post.person(side).training, day) {
      not is_aboard(post, plan, side, day)
    }
  }
}

// Someone is aboard on this date who is within the longest stay, and has no training.
pub spec fn fills_date(post: Post, plan: Plan, longest: Int, day: Int) -> Bool {
  any side: Side {
    is_aboard(post, plan, side, day)
      and has_day_ashore(post, plan, side, day - longest, day)
      and not covers(post.person(side).training, day)
  }
}

// Someone who is aboard on `start` has been since `boarded`, and no longer.
pub spec fn is_real_boarding(post: Post, side: Side, boarded: Int, start: Int) -> Bool {
  boarded <= start
    and not covers(post.person(side).stays, boarded - 1)
    and every day in boarded..start { covers(post.person(side).stays, day) }
}

// The two take turns from `start` with no gap. The next turn is `side`'s, who boarded or will board
// on `boarded`.
pub spec fn alternate(post: Post, start: Int, turns: [Turn], side: Side, boarded: Int) -> Bool {
  if turns.size == 0 { return is_real_boarding(post, side, boarded, start) }

  first = turns[0]
  last = turns[turns.size - 1]
  is_real_boarding(post, first.side, first.boarded, start)
    and start < first.lands
    and last.side != side
    and last.lands == boarded
    and every turn in turns { turn.boarded < turn.lands }
    and every at in 1..turns.size {
      turns[at].boarded == turns[at - 1].lands and turns[at].side != turns[at - 1].side
    }
}

pub spec fn next_in_cycle(post: Post, plan: Plan) -> Side {
  if rotation.is_due(post.rotation, :first, plan.back_on_cycle) { :first } else { :second }
}

// The turns alternate, and end with a normal handover.
pub spec fn is_well_formed(post: Post, plan: Plan) -> Bool {
  next = next_in_cycle(post, plan)
  alternate(post, plan.start, plan.turns, next, plan.back_on_cycle)
    and plan.back_on_cycle >= plan.start
    and rotation.phase(post.rotation, next, plan.back_on_cycle) == 0
}

pub spec fn has_short_turns(post: Post, plan: Plan, longest: Int) -> Bool {
  post.rotation.first_days <= longest
    and post.rotation.second_days <= longest
    and every turn in plan.turns { turn.lands <= turn.boarded + longest }
}
