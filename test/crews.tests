// Lets tests write a crew file, and run the command on it.
//
// These records have the file's own fields, and one that's none is left out of it. They're kept
// apart from the reader's, so that renaming a field there fails the tests.
import json { Json }
import server/scenarios { CommandResult, run_command }
import /src/leave { Days }
import /src/main { with_tool }

pub data Crew {
  agreement: Agreement = Agreement {},
  flight_days: List<Text>? = none,
  from: Text = "2027-01-04",
  through: Text,
  posts: List<Post>,
  reliefs: List<Person>? = none,
}

pub data Agreement {
  leave_per_day_aboard: Days = 1,
  longest_stay: Int = 21,
  make_up_days: Int? = none,
  least_ashore: Int? = none,
}

pub data Post { name: Text, rotation: Rotation = Rotation {}, first: Person, second: Person }

// 2027-01-04 is a Monday.
pub data Rotation { first_boards: Text = "2027-01-04", first_days: Int = 14, second_days: Int = 14 }

// Only a relief has `covers`, and a `post` for each stay.
pub data Person {
  name: Text,
  covers: List<Text>? = none,
  brought_forward: Days? = none,
  cut_short: List<Cut>? = none,
  stays: List<Stay>? = none,
  standby: List<Dates>? = none,
  training: List<Dates>? = none,
  payouts: List<Payout>? = none,
}

pub data Cut { boarded: Text, days: Days, payable_from: Text? = none }
pub data Stay { boarded: Text, landed: Text?, post: Text? }
pub data Dates { from: Text, through: Text? }
pub data Payout { date: Text, days: Days }

Crew is Json

pub fn stay(boarded: Str, landed: Str? = none, post: Str? = none) -> Stay {
  Stay { boarded, landed, post }
}

pub fn dates(from: Str, through: Str? = none) -> Dates { Dates { from, through } }

// The default rotation's first two stays, and the first again with no landing.
pub const first_stay = stay("2027-01-04", "2027-01-18")
pub const second_stay = stay("2027-01-18")
pub const never_landed = stay("2027-01-04")

pub const weekdays: List<Text> = ["Monday", "Tuesday", "Wednesday", "Thursday", "Friday"]

// A post whose first person has done their first stay, and handed over on time.
pub fn on_cycle(name: Str, first: Str, second: Str) -> Post {
  Post {
    name,
    first: Person { name: first, stays: [first_stay] },
    second: Person { name: second, stays: [second_stay] },
  }
}

// A post whose first person is on their first stay, and whose pair have the same courses.
pub fn both_away(name: Str, first: Str, second: Str, training: List<Dates>) -> Post {
  Post {
    name,
    first: Person { name: first, stays: [never_landed], training },
    second: Person { name: second, training },
  }
}

// This has to be called inside `with_tool`.
pub fn run(command: Str, crew: Crew) -> CommandResult {
  run_command("{command} -", input: json.encode(crew))
}

pub fn expect_report(command: Str, crew: Crew, expected: Str) {
  with_tool(() => {
    expect run(command, crew) == CommandResult { stdout: expected }
  })
}
