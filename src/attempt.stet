// One try at filling a post, with its pair and at most one relief. The search for a plan and the
// search for a date that can't be filled both begin from this.
import ./dates { Day, Span }
import ./flights { flies_on, last_flight, next_flight }
import ./plan {
  Limits, Plan, boards_on, can_fly, can_open, has_one_aboard, has_rested, is_aboard, is_barred,
  is_real_boarding,
}
import ./rotation { Rotation, Side, StayLength }
import ./team { Team, Who }

// The three who can have turns, in the order in which ties prefer them.
pub type Role = first | second | relief

pub fn Role.side(self) -> Side? {
  match self {
    :first => :first
    :second => :second
    :relief => none
  }
}

// A relief has no normal time ashore to fall short of.
pub fn Role.normal_rest(self, rotation: Rotation) -> Int {
  side = @side() else return 0
  rotation.normal_stay(side.opposite())
}

// Returns the one who is neither of two different roles.
pub fn third(one: Role, another: Role) -> Role {
  claim result != one and result != another

  if one != :relief and another != :relief { return :relief }
  if one != :first and another != :first { :first } else { :second }
}

// No rule looks further back than this for someone's last landing.
const long_ago = 366

pub type Landed = Int where dates.first_day - long_ago <= it <= dates.last_day + 1

// Who has the post and since when, and when each role last came ashore.
pub data Standing { aboard: Role, boarded: Day, landed: [Landed; 3] }

pub spec fn Standing.has_landed_by(self, day: Int) -> Bool {
  @landed[0] <= day and @landed[1] <= day and @landed[2] <= day
}

pub fn Standing.has_rested(self, role: Role, day: Day, least_ashore: StayLength) -> Bool {
  day - @landed[Int(role)] >= least_ashore
}

// The relief is given by their position in the team's list.
pub data Attempt { team: Team, limits: Limits, start: Day, relief: Size? = none }
  where relief is none or (relief is some(at) and at < team.reliefs.size)

pub fn Attempt.has(self, role: Role) -> Bool { role != :relief or @relief is not none }

pub fn Attempt.who(self, role: Role) -> Who {
  require @has(role)
  claim @is_role(result, role)

  if role.side() is some(side) { return Who.of(side) }
  :relief(@relief else panic("there's a relief"))
}

pub spec fn Attempt.is_role(self, who: Who, role: Role) -> Bool {
  match who {
    :first => role == :first
    :second => role == :second
    :relief(at) => role == :relief and @relief == at
  }
}

pub spec fn role_of(who: Who) -> Role {
  match who {
    :first => :first
    :second => :second
    :relief(_) => :relief
  }
}

// The plan has the same start, and gives no turn to any other relief.
pub spec fn Attempt.includes(self, plan: Plan) -> Bool {
  plan.start == @start and every turn in plan.turns { @is_role(turn.who, role_of(turn.who)) }
}

// Says, for each day of the window, whether this role can't have the post.
pub fn Attempt.barred_days(self, role: Role, window: Span) -> List<Bool> {
  claim result.size == window.end - window.start
  claim if @has(role) {
    every at, mark in result {
      mark == is_barred(@team, @limits, @start, @who(role), window.start + at)
    }
  }

  if not @has(role) { return List.filled(window.size(), true) }
  who = @who(role)
  var marks = dates.mark(@team.person(who).training, window)
  :relief(relief) = who else return marks
  if not @team.is_covered_by(relief) { return List.filled(window.size(), true) }

  // A relief who's aboard in another post can't begin to rest until there's a flight.
  least = @limits.least_ashore
  if @last_landing(role) == @start and not @team.is_in_post(who, @start - 1) {
    rested = next_flight(@limits.flight_days, @start) + least
    for day in window.start..min(rested, window.end) { marks[day - window.start] = true }
  }

  for turn in @limits.elsewhere {
    if turn.who != who { continue }
    lands_by = last_flight(@limits.flight_days, turn.boarded - least)
    for day in max(lands_by, window.start)..min(turn.lands + least, window.end) {
      marks[day - window.start] = true
    }
  }

  marks
}

pub spec fn Attempt.is_last_landing(self, role: Role, landed: Int) -> Bool {
  @has(role)
    and (landed <= @start - long_ago or @team.was_aboard(@who(role), landed - 1))
    and every day in landed..@start { not @team.was_aboard(@who(role), day) }
}

// Anyone who's aboard counts as landing on the first date.
fn Attempt.last_landing(self, role: Role) -> Landed {
  claim result <= @start and if @has(role) { @is_last_landing(role, result) }

  if not @has(role) { return @start - long_ago }
  @team.person(@who(role)).last_landing(@start) else (@start - long_ago)
}

// Returns how things stand if this role is kept on, or boards on the first date. Returns none if
// they're aboard in another post or haven't had the least time ashore, or if someone would have to
// board or land with no flight.
pub fn Attempt.opening(self, role: Role) -> Standing? {
  claim if result is some(standing) {
    standing.aboard == role
      and @has(role)
      and is_real_boarding(@team, @who(role), standing.boarded, @start)
      and (standing.boarded < @start or standing.has_rested(role, @start, @limits.least_ashore))
      and standing.has_landed_by(@start)
      and can_open(@team, @limits, @start, @who(role))
      and every each: Role {
        if @has(each) { @is_last_landing(each, standing.landed[Int(each)]) }
      }
  }

  claim if result is none and @has(role) and can_open(@team, @limits, @start, @who(role)) {
    not @team.was_in_post(@who(role), @start - 1)
      and any day in @start - @limits.least_ashore..@start { @team.was_aboard(@who(role), day) }
  }

  if not @has(role) { return none }
  who = @who(role)
  is_in_post = @team.is_in_post(who, @start - 1)
  if not flies_on(@limits.flight_days, @start)
      and (not is_in_post or @team.has_other_in_post(who, @start - 1)) {
    return none
  }

  standing = Standing {
    aboard: role,
    boarded: dates.run_start(@team.person(who).stays, @start),
    landed: [@last_landing(:first), @last_landing(:second), @last_landing(:relief)],
  }

  may_open = if standing.boarded < @start {
    is_in_post
  } else {
    standing.has_rested(role, @start, @limits.least_ashore)
  }

  if may_open { standing } else { none }
}

// As `day` begins, this role has had the least time ashore by the standing, or no more by the plan.
pub spec fn Attempt.rests_as_well(
  self,
  standing: Standing,
  plan: Plan,
  role: Role,
  day: Int,
) -> Bool {
  landed = standing.landed[Int(role)]
  not @has(role)
    or role == standing.aboard
    or landed + @limits.least_ashore <= day
    or any earlier in landed - 1..day { is_aboard(@team, plan, @who(role), earlier) }
}

// No plan that keeps the least time ashore and the flight days opens in a way that `opening` rules
// out.
pub proof fn has_opening(attempt: Attempt, plan: Plan, role: Role) {
  require attempt.includes(plan) and attempt.has(role)

  spec who = attempt.who(role)

  require is_aboard(attempt.team, plan, who, plan.start)
  require has_one_aboard(attempt.team, plan, plan.start)
  require can_fly(attempt.team, plan, attempt.limits, plan.start)
  require if boards_on(attempt.team, plan, who, plan.start) {
    has_rested(attempt.team, plan, attempt.limits.least_ashore, who, plan.start)
  }

  claim attempt.opening(role) is some(standing)
    and every each: Role { attempt.rests_as_well(standing, plan, each, plan.start) }
}
