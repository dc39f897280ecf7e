// One try at filling a post, with its pair and at most one relief. The search for a plan and the
// search for a date that can't be filled both begin from this.
import ./dates { Day, Span }
import ./plan { Limits, Plan, is_aboard, is_barred }
import ./rotation { Side, StayLength }
import ./team { Team, Who }

// The three who can have turns, in the order in which ties prefer them.
pub type Role = first | second | relief

pub fn Role.side(self) -> Side? {
  match self {
    :first => :first
    :second => :second
    :relief => none
  }
}

// Returns the one who is neither of two different roles.
pub fn third(one: Role, another: Role) -> Role {
  claim result != one and result != another

  if one != :relief and another != :relief { return :relief }
  if one != :first and another != :first { :first } else { :second }
}

// No rule looks further back than this for someone's last landing.
const long_ago = 366

pub type Landed = Int where dates.first_day - long_ago <= it <= dates.last_day + 1

// Who has the post and since when, and when each role last came ashore.
pub data Standing { aboard: Role, boarded: Day, landed: [Landed; 3] }

pub spec fn Standing.has_landed_by(self, day: Int) -> Bool {
  @landed[0] <= day and @landed[1] <= day and @landed[2] <= day
}

pub fn Standing.has_rested(self, role: Role, day: Day, least_ashore: StayLength) -> Bool {
  day - @landed[Int(role)] >= least_ashore
}

// The relief is given by their position in the team's list.
pub data Attempt { team: Team, limits: Limits, start: Day, relief: Size? = none }
  where relief is none or (relief is some(at) and at < team.reliefs.size)

pub fn Attempt.has(self, role: Role) -> Bool { role != :relief or @relief is not none }

pub fn Attempt.who(self, role: Role) -> Who {
  require @has(role)
  claim @is_role(result, role)

  if role.side() is some(side) { return Who.of(side) }
  :relief(@relief else panic("there's a relief"))
}

pub spec fn Attempt.is_role(self, who: Who, role: Role) -> Bool {
  match who {
    :first => role == :first
    :second => role == :second
    :relief(at) => role == :relief and @relief == at
  }
}

pub spec fn role_of(who: Who) -> Role {
  match who {
    :first => :first
    :second => :second
    :relief(_) => :relief
  }
}

// The plan has the same start, and gives no turn to any other relief.
pub spec fn Attempt.includes(self, plan: Plan) -> Bool {
  plan.start == @start and every turn in plan.turns { @is_role(turn.who, role_of(turn.who)) }
}

// Says, for each day of the window, whether this role can't have the post.
pub fn Attempt.barred_days(self, role: Role, window: Span) -> List<Bool> {
  claim result.size == window.end - window.start
  claim if @has(role) {
    every at, mark in result {
      mark == is_barred(@team, @limits, @who(role), window.start + at)
    }
  }

  if not @has(role) { return List.filled(window.size(), true) }
  who = @who(role)
  var marks = dates.mark(@team.person(who).training, window)
  :relief(relief) = who else return marks
  if not @team.is_covered_by(relief) { return List.filled(window.size(), true) }

  least = @limits.least_ashore
  for turn in @limits.elsewhere {
    if turn.who != who { continue }
    for day in max(turn.boarded - least, window.start)..min(turn.lands + least, window.end) {
      marks[day - window.start] = true
    }
  }

  marks
}

// Anyone who's aboard counts as landing on the first date.
fn Attempt.last_landing(self, role: Role) -> Landed {
  if not @has(role) { return @start - long_ago }
  @team.person(@who(role)).last_landing(@start) else (@start - long_ago)
}

// Returns how things stand if this role is kept on, or boards on the first date. Returns none if
// they're aboard in another post, or haven't had the least time ashore.
pub fn Attempt.opening(self, role: Role) -> Standing? {
  if not @has(role) { return none }
  who = @who(role)
  standing = Standing {
    aboard: role,
    boarded: dates.run_start(@team.person(who).stays, @start),
    landed: [@last_landing(:first), @last_landing(:second), @last_landing(:relief)],
  }

  may_open = if standing.boarded < @start {
    @team.is_here(who)
  } else {
    standing.has_rested(role, @start, @limits.least_ashore)
  }

  if may_open { standing } else { none }
}
