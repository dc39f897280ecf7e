// Counts the shore leave that offshore workers earn and lose, and proposes the handovers that
// return each pair to its cycle.
//
// This is all that other programs can use. Each name is defined, with its claims, in src/.
pub module

import time
import ./src/answer
import ./src/attempt { Attempt }
import ./src/calendar
import ./src/causes
import ./src/crew
import ./src/crew_file
import ./src/dates
import ./src/flights
import ./src/gap
import ./src/leave
import ./src/plan
import ./src/rotation as rotations { Place }
import ./src/search
import ./src/sharing
import ./src/statement as statements
import ./src/team

pub type Day = dates.Day
pub type Span = dates.Span
pub type Days = leave.Days

// What the coordinator supplies.
pub type Crew = crew.Crew
pub type Agreement = crew.Agreement
pub type LeaveRate = crew.LeaveRate
pub type Post = crew.Post
pub type Person = crew.Person
pub type Relief = crew.Relief
pub type EarlierCut = crew.EarlierCut
pub type Payout = crew.Payout
pub type Amount = crew.Amount
pub type Rotation = rotations.Rotation
pub type Side = rotations.Side
pub type StayLength = rotations.StayLength
pub type FlightDays = flights.FlightDays
pub type Weekday = flights.Weekday

// What's said of one person's leave.
pub type Statement = statements.Statement
pub type Entry = statements.Entry
pub type Kind = calendar.Kind
pub type Account = leave.Account
pub type Cut = leave.Cut
pub type Causes = causes.Causes

// What's proposed for one post.
pub type Outcome = answer.Outcome
pub type Plan = plan.Plan
pub type Who = team.Who
pub type Turn = plan.Turn
pub type Handover = plan.Handover
pub type Departure = plan.Departure

// Why `read_crew` or `draw_up` refused the records.
pub type Invalid = crew_file.Invalid
pub type BadPayout = statements.BadPayout
pub type BadCut = crew.BadCut

pub fn day_of(date: time.Date) -> Day { dates.day_of(date) }

// A span that includes 9999-12-31 ends on a day that has no date.
pub fn date_of(day: Day) -> time.Date {
  require day <= dates.last_day

  dates.date_of(day)
}

// Reads the JSON of a crew file.
pub fn read_crew(source: [u8]) -> Crew fails Invalid { crew_file.read(source) }

// Classifies each of one person's dates in the period, and keeps their leave account.
pub fn draw_up(agreement: Agreement, period: Span, post: Post, side: Side) -> Statement
    fails BadPayout | BadCut {
  statements.draw_up(agreement, period, post.person(side), Place { rotation: post.rotation, side })
}

// Says why leave was cut short. The cut has to be one of the statement's.
pub fn explain(cut: Cut, statement: Statement, rotation: Rotation, side: Side) -> Causes {
  causes.explain(cut, statement, Place { rotation, side })
}

// These two do the same for a relief, who is never held, recalled or out of turn.
pub fn draw_up_relief(agreement: Agreement, period: Span, relief: Relief) -> Statement
    fails BadPayout | BadCut {
  statements.draw_up(agreement, period, relief.person, none)
}

pub fn explain_relief(cut: Cut, statement: Statement) -> Causes {
  causes.explain(cut, statement, none)
}

// Plans every post from the day after the period, with the reliefs shared among them. The outcomes
// are in the order of the posts.
pub fn plan_crew(given: Crew) -> List<Outcome> {
  require given.posts.all(
    post => post.rotation.keeps_to(given.agreement.longest_stay, given.agreement.least_ashore)
  )
  require given.posts.all(post => post.rotation.missing_flight(given.flight_days) is none)

  sharing.plan_crew(given).map(each => each.outcome)
}

// Returns the person whom a turn or a handover names. The reliefs are the crew's.
pub fn person_of(who: Who, post: Post, reliefs: [Relief] = []) -> read Person {
  team.Team { post, reliefs }.person(who)
}

// Plans a return to the cycle by the pair alone, from `start`, which is the first date with no
// records. Returns none if there's no safe one in time.
pub fn propose(
  post: Post,
  longest: StayLength,
  start: Day,
  least_ashore: StayLength = 1,
  flight_days: FlightDays = flights.every_day,
) -> Plan? {
  require post.rotation.keeps_to(longest, least_ashore)
  require post.rotation.missing_flight(flight_days) is none

  limits = plan.Limits { longest, least_ashore, flight_days }
  search.propose(Attempt { team: team.Team { post }, limits, start })?.plan
}

// Returns the first date from `start` on that neither of the two can fill.
pub fn first_gap(
  post: Post,
  longest: StayLength,
  start: Day,
  least_ashore: StayLength = 1,
  flight_days: FlightDays = flights.every_day,
) -> Day? {
  limits = plan.Limits { longest, least_ashore, flight_days }
  gap.first_gap(Attempt { team: team.Team { post }, limits, start })
}
