import ./samples { Vessel }

// In January 1970, a date's day number is one less than its day of the month.
const valid = `
  {
    "agreement": {"leave_per_day_aboard": 1.5, "longest_stay": 15, "make_up_days": 30},
    "from": "1970-01-02", "through": "1970-01-20",
    "posts": [{
      "name": "Cook",
      "rotation": {"first_boards": "1970-01-01", "first_days": 7, "second_days": 14},
      "first": {
        "name": "Ana", "brought_forward": 2,
        "stays": [{"boarded": "1970-01-18"}, {"boarded": "1970-01-01", "landed": "1970-01-08"}],
        "standby": [{"from": "1970-01-17"}],
        "training": [{"from": "1970-01-10", "through": "1970-01-12"}],
        "payouts": [{"date": "1970-01-19", "days": 0.5}],
        "cut_short": [{"boarded": "1969-12-31", "days": 3, "payable_from": "1970-02-01"},
                      {"boarded": "1969-12-04", "days": 1.25}]
      },
      "second": {"name": "Bruno"}
    }]
  }
  `

// Returns the message for a valid file with one change, or "accepted".
fn refusal(before: Str, after: Str, file: Str = valid) -> Text {
  _ = read(file.replace(before, after)) catch e { return e.message }
  "accepted"
}

test "reads every field" {
  ana = Person {
    name: "Ana",
    brought_forward: 2,
    cut_short: [
      EarlierCut { boarded: -1, days: 3, payable_from: 31 },
      EarlierCut { boarded: -28, days: 1.25 },
    ],
    stays: [Span { start: 0, end: 7 }, Span { start: 17, end: 20 }],
    standby: [Span { start: 16, end: 17 }],
    training: [Span { start: 9, end: 12 }],
    payouts: [Payout { day: 18, days: 0.5 }],
  }

  rotation = Rotation { first_boards: 0, first_days: 7, second_days: 14 }
  expect read(valid) == Crew {
    agreement: Agreement { leave_per_day_aboard: 1.5, longest_stay: 15, make_up_days: 30 },
    period: Span { start: 1, end: 20 },
    posts: [Post { name: "Cook", rotation, first: ana, second: Person { name: "Bruno" } }],
  }
}

test "an agreement gives no days to make leave up unless it says so" {
  agreement = read(valid.replace(`, "make_up_days": 30`, "")).agreement
  expect agreement.make_up_days == 0
  expect agreement == Agreement { leave_per_day_aboard: 1.5, longest_stay: 15 }
}

test "the least time ashore is 1 to 366 days, and no more than a rotation gives" {
  before = `"make_up_days": 30`
  expect read(valid).agreement.least_ashore == 1
  expect read(valid.replace(before, `"least_ashore": 7`)).agreement.least_ashore == 7
  expect refusal(before, "\"least_ashore\": {each(8, 366)}").starts_with("Cook: the rotation gives")
  expect refusal(before, "\"least_ashore\": {each(0, 367)}").contains("agreement.least_ashore")
}

test "recorded stays may break the least time ashore" {
  file = valid.replace(`"make_up_days": 30`, `"least_ashore": 7`).replace("01-08", "01-17")
  expect read(file) succeeds
}

// The valid file's normal handovers are on Thursdays.
fn flights_refusal(flight_days: Str) -> Text {
  refusal(`"posts"`, "\"flight_days\": {flight_days}, \"posts\"")
}

test "reads the flight days in any order, and has a flight every day without them" {
  file = valid.replace(`"posts"`, `"flight_days": ["Sunday", "Thursday", "Monday"], "posts"`)
  expect read(file).flight_days == [:sunday, :thursday, :monday]
  expect read(valid).flight_days.size == 7
}

test "refuses flight days that are empty, repeated or anything but weekdays' names" {
  expect flights_refusal(each("[]", "null", `"Thursday"`, "\{}")).contains("flight_days")

  other = each(
    `"Thursday"`,
    `"monday"`,
    `"MONDAY"`,
    `"Mon"`,
    `"Monday "`,
    `""`,
    "1",
    "null",
    `["Monday"]`,
    `{"Monday": null}`,
    `{"Monday": []}`,
    `{"Monday": {}}`,
  )
  expect flights_refusal("[\"Thursday\", {other}]").contains("flight_days")
}

test "refuses a normal handover with no flight, but not a recorded one" {
  expect flights_refusal(`["Wednesday", "Friday"]`)
    == "Cook: the rotation has a handover on a Thursday, which has no flight"

  // Ana boarded on a Sunday.
  expect flights_refusal(`["Thursday"]`) == "accepted"
}

test "refuses stays that can't have happened" {
  expect refusal("01-08", "01-01") == "Ana: the stay from 1970-01-01 has to land on a later date"
  expect refusal("01-08", "01-19") == "Ana: boards on 1970-01-18, but hasn't landed"
  expect refusal(`, "landed": "1970-01-08"`, "") == "Ana: boards on 1970-01-18, but hasn't landed"
  expect refusal("01-08", "01-21")
    == "Ana: the stay from 1970-01-01 has a boarding or landing after the period"
  expect refusal("01-18", "01-21")
    == "Ana: the stay from 1970-01-21 has a boarding or landing after the period"
}

test "accepts a boarding on a landing date or the last date, and training after the period" {
  expect refusal("01-08", "01-18") == "accepted"
  expect refusal("01-18", "01-20") == "accepted"
  expect refusal("1970-01-12", "9999-12-31") == "accepted"
}

test "refuses dates that run backward, a rotation that's too long and a repeated name" {
  expect refusal("01-12", "01-09")
    == "Ana's training: the dates from 1970-01-10 through 1970-01-09 run backward"
  expect refusal("01-20", "01-01")
    == "the period: the dates from 1970-01-02 through 1970-01-01 run backward"
  expect refusal("14}", "16}") == "Cook: the rotation exceeds the longest stay of 15 days"
  expect refusal("Bruno", "ANA") == "ANA is listed twice"
}

test "refuses an earlier cut that can't be true" {
  cut = "Ana: the leave that was cut short on"
  expect refusal("1969-12-04", "1970-01-02") == "{cut} 1970-01-02 isn't from before the period"
  expect refusal("1.25", "0") == "{cut} 1969-12-04 has no days"
  expect refusal("1970-02-01", "1969-12-30") == "{cut} 1969-12-31 is payable before that boarding"
  expect refusal("12-04", "12-31") == "{cut} 1969-12-31 is listed twice"

  expect refusal("1.25", each("-1", "0.001", "1000000000.01")).contains("first.cut_short[1].days")
  expect refusal("02-01", "02-30").contains("first.cut_short[0].payable_from")
}

test "accepts an earlier cut at each of its limits" {
  expect refusal("1969-12-04", "1970-01-01") == "accepted"
  expect refusal("1.25", each("0.01", "1000000000")) == "accepted"
  expect refusal("1970-02-01", each("1969-12-31", "10027-01-30")) == "accepted"
}

test "a character that can't be seen doesn't make a name, or a second person" {
  expect refusal("Bruno", "Ana\u{200b}") == "Ana\u{200b} is listed twice"
  expect refusal("Bruno", "\u{ad}").contains("can't be blank")

  pasted = valid.replace("Ana", "Ana Silva").replace("Bruno", "Ana\u{a0}Silva")
  expect read(pasted) fails Invalid { message: "Ana\u{a0}Silva is listed twice" }
}

test "says which field is wrong" {
  expect refusal("standby", "stand_by").contains(`"posts[0].first": line 10: stand_by`)
  expect refusal("01-17", "02-30").contains("posts[0].first.standby[0].from")
  expect refusal("Bruno", " ").contains("posts[0].second.name")
  expect refusal("0.5", "-0.5").contains("posts[0].first.payouts[0].days")
  expect refusal("1.5", "1.333").contains("agreement.leave_per_day_aboard")
}

const with_relief = valid.replace(
  `"posts"`,
  `
    "reliefs": [{
      "name": "Rui", "covers": [" COOK"], "brought_forward": 1,
      "stays": [{"post": "cook", "boarded": "1970-01-15"},
                {"post": "Cook", "boarded": "1970-01-09", "landed": "1970-01-11"}],
      "standby": [{"from": "1970-01-14"}], "training": [{"from": "1970-01-13"}],
      "payouts": [{"date": "1970-01-16", "days": 2}],
      "cut_short": [{"boarded": "1969-12-30", "days": 4}]
    }],
    "posts"
    `,
)

test "reads every field of a relief, and spells each post as the post does" {
  person = Person {
    name: "Rui",
    brought_forward: 1,
    cut_short: [EarlierCut { boarded: -2, days: 4 }],
    stays: [Span { start: 8, end: 10 }, Span { start: 14, end: 20 }],
    standby: [Span { start: 13, end: 14 }],
    training: [Span { start: 12, end: 13 }],
    payouts: [Payout { day: 15, days: 2 }],
  }

  expect read(with_relief).reliefs == [Relief { person, covers: ["Cook"], aboard_in: "Cook" }]

  landed = with_relief.replace(`"1970-01-15"`, `"1970-01-15", "landed": "1970-01-20"`)
  expect read(landed).reliefs[0].aboard_in == none
  expect read(with_relief.replace(`"covers": [" COOK"],`, "")).reliefs[0].covers == []
}

test "refuses a relief who names no post, or several" {
  expect refusal(" COOK", "Chef", with_relief) == `Rui: no post is named "Chef"`
  expect refusal(`"post": "Cook"`, `"post": ""`, with_relief) == `Rui: no post is named ""`
  expect refusal(`"post": "Cook", `, "", with_relief).contains("reliefs[0].stays[1]")

  second_cook = `
    [{"name": "cook", "first": {"name": "Bia"}, "second": {"name": "Caio"},
      "rotation": {"first_boards": "1970-01-01", "first_days": 7, "second_days": 7}},
     {"name": "Cook",
    `
  expect refusal("[\{\n    \"name\": \"Cook\",", second_cook, with_relief)
    == `Rui: several posts are named " COOK"`
}

test "a relief is refused for what anyone else would be" {
  expect refusal("Rui", "bruno", with_relief) == "bruno is listed twice"
  expect refusal(`"reliefs": [`, `"reliefs": [{"name": "RUI"}, `, with_relief)
    == "Rui is listed twice"
  expect refusal("01-11", "01-16", with_relief) == "Rui: boards on 1970-01-15, but hasn't landed"
  expect refusal("12-30", "12-32", with_relief).contains("reliefs[0].cut_short[0].boarded")
  expect refusal(`"days": 4`, `"days": 0`, with_relief)
    == "Rui: the leave that was cut short on 1969-12-30 has no days"
}

test "good records are accepted, and read just as they were written" (vessel: Vessel) {
  written = vessel.crew()
  expect read(samples.file_of(written)) == written
}

// No reader would take two of these for one person.
table Someone | name_in_full: Str {
  joao        | "João da Silva"
  joaquim     | "Joaquim da Silva"
  ana         | "Ana Maria"
  one         | "Anamaria"
  jose        | "José Conceição"
  plain       | "Jose Conceição"
}

// What typing or pasting can leave between two words, and what it can leave anywhere.
const spaces: List<Text> = [" ", "  ", "\u{a0}", "\u{202f}", "\u{3000}", " \u{200b} "]
const unseen: List<Text> = ["", "\u{ad}", "\u{200b}", "\u{200e}", "\u{2060}", "\u{feff}"]

type Pick = Int where 0 <= it <= 5

type Spelling {
  is_upper: Bool,
  is_decomposed: Bool,
  is_padded: Bool,
  space: Pick,
  mark: Pick,
  at: u8,
}

type Seat { someone: Someone, spelling: Spelling }
type Roster = List<(Seat, Seat)> where it.size <= 3

fn Spelling.of(self, name: Str) -> Text {
  cased = if @is_upper { unicode.upper(name) } else { "{name}" }
  letters = (if @is_decomposed { unicode.nfd(cased) } else { cased }).char_list()
  var written = if @is_padded { "{spaces[@space]}" } else { "" }
  for at, letter in letters {
    if letter == ' ' { written.add(spaces[@space]) } else { written.push_char(letter) }
    if at == Int(@at) % letters.size { written.add(unseen[@mark]) }
  }

  written
}

fn Seat.person(self) -> Person { Person { name: @spelling.of(@someone.name_in_full) } }

test "a file is refused exactly if someone is in it twice, in any spelling" (roster: Roster) {
  rotation = Rotation { first_boards: 0, first_days: 7, second_days: 7 }
  written = Crew {
    agreement: Agreement { leave_per_day_aboard: 1, longest_stay: 7 },
    period: Span { start: -1, end: 0 },
    posts: roster.map(((first, second)) => Post {
      name: "Cook",
      rotation,
      first: first.person(),
      second: second.person(),
    }),
  }

  var people = Set<Someone>()
  for (first, second) in roster { people.extend([first.someone, second.someone]) }
  if people.size == 2 * roster.size {
    expect read(samples.file_of(written)) == written
  } else {
    expect read(samples.file_of(written)) fails Invalid { .. }
  }
}
