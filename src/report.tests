import time
import ./judge { has_day }
import ./samples { Vessel }

expect describe(Causes {}) == "too little time ashore"
expect describe(Causes { boarded_early: 2, standby: 1 }) == "boarded early 2, standby 1"
expect number(0) == "0" and number(0.5) == "0.5" and number(100) == "100"

fn cells(line: Str) -> List<Text> {
  line.split_text("  ").filter(cell => not cell.is_blank()).map(cell => "{cell.trim()}")
}

fn day_in(cell: Str) -> Day { dates.day_of(time.Date.read(cell) else panic("it's a date")) }

// Books the helicopters that these rows ask for, and returns whether the person is aboard on each
// date from day 0 through `last`.
fn fly(person: crew.Person, rows: [List<Text>], last: Day) -> List<Bool> {
  var days_aboard = 0, aboard = List<Bool>()
  while has_day(person.stays, -1 - days_aboard) { days_aboard += 1 }
  for day in 0..=last {
    var is_aboard = days_aboard > 0
    if rows.first_where(row => day_in(row[0]) == day) is some(row) {
      if row[1] == person.name {
        expect not is_aboard
        is_aboard = true
      }

      if row[2] == person.name {
        expect days_aboard > 0 and row[3] == "{days_aboard}"
        is_aboard = false
      }
    }

    aboard.push(is_aboard)
    days_aboard = if is_aboard { days_aboard + 1 } else { 0 }
  }

  aboard
}

fn expect_printed_plan(post: Post, longest: StayLength, lines: [Str]) {
  outlook = judge.try_everything(post, longest)
  if outlook.first_gap is some(gap) {
    expect lines
      == ["{post.name}: needs a third person, since neither can be aboard on {date_of(gap)}"]
    return
  }

  if outlook.gentlest is none {
    expect lines == ["{post.name}: no safe way back to the cycle was found"]
    return
  }

  back = day_in(lines[0].trim_prefix("{post.name}: on its normal cycle from "))
  expect cells(lines[1]) == ["Date", "Boards", "Lands", "After days aboard"]
  rows = lines[2..].map(line => cells(line))
  for at, row in rows {
    expect row.size == 4 and 0 <= day_in(row[0]) <= back and (at == 0 or rows[at - 1][0] < row[0])
    expect row[1..3].all(name => name == "-" or name == post.first.name or name == post.second.name)
    expect row[1] != row[2] and (row[2] == "-") == (row[3] == "-")
  }

  // The last row is a normal handover, and from then on the two follow their rotation.
  flown = Side.all.map(side => fly(post.person(side), rows, back))
  expect rows.last() is some(row) and day_in(row[0]) == back
  expect Side.all.any(side => flown[Int(side)][back] and judge.is_due_to_board(post, side, back))
  score = judge.follow(
    post,
    longest,
    back,
    (side, day) => flown[Int(side)].get(day) else judge.is_due(post, side, day),
  )
  expect score == outlook.gentlest
}

test "flying the printed handovers is safe, and as gentle as can be" (vessel: Vessel) {
  set_time_limit(120s)
  given = vessel.crew()
  sections = plans(given).split_text("\n\n").map(section => "{section}")
  expect sections.size == given.posts.size
  for at, post in given.posts {
    expect_printed_plan(post, given.agreement.longest_stay, sections[at].lines())
  }
}
