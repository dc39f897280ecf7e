// What a proposed return to the cycle is, and the proof that one of the right shape is safe.
import ./crew { Post }
import ./dates { Day, covers }
import ./rotation { Rotation, Side }

// One proposed stay. The first may already be under way, and then `boarded` is its real date.
pub data Turn { side: Side, boarded: Day, lands: Day }

// The turns fill the post from `start`, which is the first date with no records. From the handover
// on `back_on_cycle`, the rotation takes over. Anyone aboard who doesn't have the first turn lands
// on `start`.
pub data Plan { start: Day, turns: List<Turn>, back_on_cycle: Day }

pub data Departure { side: Side, days_aboard: Int }

// On a plan's first date, someone may board an empty post, or land from one that both were filling.
pub data Handover { day: Day, boards: Side?, lands: Departure? }

// Lists the boardings and landings, up to and including the one that's back on the cycle.
pub fn Plan.handovers(self, post: Post) -> List<Handover> {
  opener = @turns.first()?.side
    else if post.rotation.is_due_aboard(:first, @start) { Side.first } else { Side.second }
  other = opener.opposite()
  other_days = @start - dates.run_start(post.person(other).stays, @start)
  opening = Handover {
    day: @start,
    boards: if dates.run_start(post.person(opener).stays, @start) == @start {
      opener
    } else {
      none
    },
    lands: if other_days > 0 { Departure { side: other, days_aboard: other_days } } else { none },
  }

  var handovers = List<Handover>()
  if opening.boards is not none or opening.lands is not none { handovers.push(opening) }
  for turn in @turns {
    lands = Departure { side: turn.side, days_aboard: turn.lands - turn.boarded }
    handovers.push(Handover { day: turn.lands, boards: turn.side.opposite(), lands })
  }

  handovers
}

// Says whether someone is aboard on any date at all, if the plan is followed.
pub spec fn is_aboard(post: Post, plan: Plan, side: Side, day: Int) -> Bool {
  if day < plan.start { return covers(post.person(side).stays, day) }
  if day >= plan.back_on_cycle { return rotation.is_due(post.rotation, side, day) }
  any turn in plan.turns { turn.side == side and turn.boarded <= day < turn.lands }
}

pub spec fn fills_the_post(post: Post, plan: Plan) -> Bool {
  every day: Int {
    if day >= plan.start {
      is_aboard(post, plan, :first, day) or is_aboard(post, plan, :second, day)
    }
  }
}

pub spec fn has_day_ashore(post: Post, plan: Plan, side: Side, from: Int, through: Int) -> Bool {
  any day in from..=through { not is_aboard(post, plan, side, day) }
}

// No date from the start on is someone's day aboard number `longest + 1`, or a later one.
pub spec fn keeps_stays_within(post: Post, plan: Plan, longest: Int) -> Bool {
  every side: Side, day: Int {
    if day >= plan.start { has_day_ashore(post, plan, side, day - longest, day) }
  }
}

// The two take turns from `start` with no gap, and none is too long. The next turn is `side`'s, who
// boarded or will board on `boarded`.
pub spec fn alternate(
  post: Post,
  start: Int,
  turns: [Turn],
  longest: Int,
  side: Side,
  boarded: Int,
) -> Bool {
  if turns.size == 0 {
    return boarded <= start and not covers(post.person(side).stays, boarded - 1)
  }

  first = turns[0]
  last = turns[turns.size - 1]
  first.boarded <= start < first.lands
    and not covers(post.person(first.side).stays, first.boarded - 1)
    and last.side != side
    and last.lands == boarded
    and every turn in turns { turn.boarded < turn.lands <= turn.boarded + longest }
    and every at in 1..turns.size {
      turns[at].boarded == turns[at - 1].lands and turns[at].side != turns[at - 1].side
    }
}

// The turns alternate, and end on a date when the rotation has `side` board.
pub spec fn rejoins(post: Post, plan: Plan, longest: Int, side: Side) -> Bool {
  alternate(post, plan.start, plan.turns, longest, side, plan.back_on_cycle)
    and plan.back_on_cycle >= plan.start
    and rotation.phase(post.rotation, side, plan.back_on_cycle) == 0
    and post.rotation.first_days <= longest
    and post.rotation.second_days <= longest
}

proof fn in_order(turns: [Turn], earlier: Int, later: Int) {
  require 0 <= earlier < later < turns.size
  require every turn in turns { turn.boarded < turn.lands }
  require every at in 1..turns.size { turns[at].boarded == turns[at - 1].lands }
  claim turns[earlier].lands <= turns[later].boarded

  if earlier < later - 1 { in_order(turns, earlier, later - 1) }
}

// During one person's turn, the other is ashore.
proof fn other_is_ashore(
  post: Post,
  plan: Plan,
  longest: Int,
  next: Side,
  at: Int,
  side: Side,
  day: Int,
) {
  require rejoins(post, plan, longest, next) and 0 <= at < plan.turns.size
  require plan.turns[at].side != side and day >= plan.start
  require plan.turns[at].boarded <= day < plan.turns[at].lands
  claim not is_aboard(post, plan, side, day)

  turns = plan.turns
  prove every earlier in 0..at { turns[earlier].lands <= day }
  prove every later in at + 1..turns.size { turns[later].boarded > day }
}

// Someone who is aboard in a turn was ashore on the day before it.
proof fn turn_is_short(post: Post, plan: Plan, longest: Int, next: Side, at: Int, day: Int) {
  require rejoins(post, plan, longest, next) and 0 <= at < plan.turns.size
  require plan.turns[at].boarded <= day < plan.turns[at].lands
  claim has_day_ashore(post, plan, plan.turns[at].side, day - longest, day)

  turn = plan.turns[at]
  if at > 0 {
    other_is_ashore(post, plan, longest, next, at - 1, turn.side, turn.boarded - 1)
  }

  // This is the day ashore. For the first turn, `alternate` says so.
  prove not is_aboard(post, plan, turn.side, turn.boarded - 1)
}

// So was someone who is aboard in the cycle, even in its first stay.
proof fn cycle_is_short(post: Post, plan: Plan, longest: Int, next: Side, side: Side, day: Int) {
  require rejoins(post, plan, longest, next)
  require day >= plan.back_on_cycle and rotation.is_due(post.rotation, side, day)
  claim has_day_ashore(post, plan, side, day - longest, day)

  boarded = day - rotation.phase(post.rotation, side, day)
  rotation.stay_is_whole(post.rotation, side, day, next, plan.back_on_cycle)
  if boarded == plan.back_on_cycle and plan.turns.size > 0 {
    last = plan.turns.size - 1
    if last > 0 { in_order(plan.turns, 0, last) }
  }

  // The day before this stay is in the cycle, in the other's last turn, or in the records.
  prove not is_aboard(post, plan, side, boarded - 1)
}

proof fn stay_is_short(post: Post, plan: Plan, longest: Int, next: Side, side: Side, day: Int) {
  require rejoins(post, plan, longest, next) and day >= plan.start
  claim has_day_ashore(post, plan, side, day - longest, day)

  if not is_aboard(post, plan, side, day) { return }
  if day >= plan.back_on_cycle {
    cycle_is_short(post, plan, longest, next, side, day)
  } else if plan.turns.find_where(turn => turn.side == side and turn.boarded <= day < turn.lands)
      is some(at) {
    turn_is_short(post, plan, longest, next, at, day)
  }
}

pub proof fn is_safe(post: Post, plan: Plan, longest: Int, next: Side) {
  require rejoins(post, plan, longest, next)
  claim fills_the_post(post, plan)
  claim keeps_stays_within(post, plan, longest)

  prove every side: Side, day: Int {
    if day >= plan.start { has_day_ashore(post, plan, side, day - longest, day) }
  } by {
    if day >= plan.start { stay_is_short(post, plan, longest, next, side, day) }
  }
}
