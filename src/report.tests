import time
import ./crew { Post }
import ./crew_file
import ./judge { has_day }
import ./samples { Vessel }
import ./worlds { Fleet, Rivalry, Shortage, Timetable }

expect describe(Causes {}) == "too little time ashore"
expect describe(Causes { boarded_early: 2, standby: 1 }) == "boarded early 2, standby 1"
expect number(0) == "0" and number(0.5) == "0.5" and number(100) == "100"

fn cells(line: Str) -> List<Text> {
  line.split_text("  ").filter(cell => not cell.is_blank()).map(cell => "{cell.trim()}")
}

fn day_in(cell: Str) -> Day { dates.day_of(time.Date.read(cell) else panic("it's a date")) }

// One printed handover. A cell that has just a dash is none.
data Row { post: Text, day: Day, boards: Text?, lands: Text?, days_aboard: Text? }

// What's printed for one post. One with no plan has only prose.
data Section { prose: List<Text>, rows: List<Row> = [] }

fn unless_dash(cell: Str) -> Text? {
  if cell == "-" { none } else { cell }
}

fn read_row(given: Crew, post: Post, line: Str) -> Row {
  [date, boards, lands, days_aboard] = cells(line) else panic("a row has four cells")
  people = given.reliefs.map(relief => relief.person) + [post.first, post.second]
  expect [boards, lands].all(name => name == "-" or people.any(person => person.name == name))
  expect boards != lands and (lands == "-") == (days_aboard == "-")
  Row {
    post: post.name,
    day: day_in(date),
    boards: unless_dash(boards),
    lands: unless_dash(lands),
    days_aboard: unless_dash(days_aboard),
  }
}

fn read_section(given: Crew, post: Post, text: Str) -> Section {
  lines = text.lines().map(line => "{line}")
  if not lines[0].contains(": on its normal cycle from ") { return Section { prose: lines } }

  expect cells(lines[1]) == ["Date", "Boards", "Lands", "After days aboard"]
  rows = lines[2..].map(line => read_row(given, post, line))
  expect rows[0].day >= 0 and rows.map(row => row.day).is_sorted()

  // Only the first date can have more rows than one, and those are just landings.
  for at in 1..rows.size {
    expect if rows[at].boards is none { rows[at].day == 0 } else { rows[at - 1].day < rows[at].day }
  }

  Section { prose: [lines[0]], rows }
}

// Reads back what `plan` prints for each post, and checks its form.
fn printed_plans(given: Crew) -> List<Section> {
  printed = plans(given)
  texts = printed.split_text("\n\n").list()
  expect texts.size == given.posts.size
  List.filled_by(texts.size, at => read_section(given, given.posts[at], texts[at]))
}

// Returns the lines for a post that the judge gives no plan.
fn expected_advice(given: Crew, post: Post, verdict: judge.Verdict) -> List<Text> {
  if verdict.gaps.has(none) {
    return ["{post.name}: no safe way back to the cycle was found"]
  }

  day = verdict.gaps.filter_map(gap => gap).max() else panic("there's a gap")
  date = date_of(day)
  if judge.flight_from(given.flight_days, 0) > day
      and verdict.daily_gaps.any(gap => gap is none or (gap is some(later) and later > day)) {
    return ["{post.name}: needs a special flight by {date}"]
  }

  reliefs = given.reliefs.filter(relief => relief.covers.has(post.name))
  var lines: List<Text> = if not reliefs.is_empty() {
    ["{post.name}: needs another relief, since nobody can be aboard on {date}"]
  } else {
    ["{post.name}: needs a third person, since neither can be aboard on {date}"]
  }

  if not judge.has_flight(given.flight_days, day) {
    var line: Text = "There is no flight before that."
    for earlier in 0..day {
      if not judge.has_flight(given.flight_days, earlier) { continue }
      line = "The last flight before that is on {date_of(earlier)}."
    }

    lines.push(line)
  }

  if verdict.pair_gap is some(sooner) and sooner < day {
    name = reliefs[verdict.gaps.find(day) else panic("it's some relief's")].person.name
    lines.push(
      "This counts on {name}, and no other relief, as the pair alone can't fill {date_of(sooner)}."
    )
  }

  lines
}

// Returns the lines that the judge's verdict calls for, with each handover's date and who boards.
fn expected_lines(given: Crew, post: Post, verdict: judge.Verdict) -> List<Text> {
  way = verdict.way else return expected_advice(given, post, verdict)
  var lines: List<Text> = ["{post.name}: on its normal cycle from {date_of(way.picture.size - 1)}"]
  for day, letter in way.picture.bytes {
    person = match letter {
      'A' => post.first
      'B' => post.second
      'R' => given.reliefs[verdict.relief else panic("there's a relief")].person
      else => continue
    }

    if day > 0 or not has_day(person.stays, -1) { lines.push("{date_of(day)} {person.name}") }
  }

  lines
}

fn expect_the_judges_lines(given: Crew) {
  sections = printed_plans(given)
  for at, verdict in judge.share_out(given) {
    boardings =
      sections[at].rows.filter_map(row => row.boards.map(name => "{date_of(row.day)} {name}"))
    expect sections[at].prose + boardings == expected_lines(given, given.posts[at], verdict)
  }
}

// Follows one person through the rows of every post that has a plan, and counts them in `filled`,
// which is by post and date.
fn fly(
  given: Crew,
  person: Person,
  last_post: Str,
  rows: [Row],
  edit filled: Map<(Text, Int), Int>,
) {
  // The days aboard or ashore in a row. No rule looks further back than the least time ashore.
  least_ashore = given.agreement.least_ashore
  var aboard = 0, ashore = 0
  while has_day(person.stays, -1 - aboard) { aboard += 1 }
  while ashore < least_ashore and not has_day(person.stays, -1 - ashore) { ashore += 1 }

  // Someone who's aboard in a post with no plan counts as landing on the first flight.
  var post: Text? = if aboard > 0 and rows.any(row => row.post == last_post) {
    last_post
  } else {
    none
  }

  if aboard > 0 and post is none { ashore = -judge.flight_from(given.flight_days, 0) }

  for day in 0..=(rows.map(row => row.day).max() else 0) {
    for row in rows.filter(each => each.day == day and each.lands == person.name) {
      expect post == row.post and row.days_aboard == "{aboard}"
      post = none
    }

    for row in rows.filter(each => each.day == day and each.boards == person.name) {
      expect post == none and ashore >= least_ashore
      post = row.post
    }

    // Once a post is back on its cycle, its rows say no more about its pair.
    if post is some(name) and rows.any(row => row.post == name and row.day >= day) {
      filled.increment((name, day))
      (aboard, ashore) = (aboard + 1, 0)
      expect aboard <= given.agreement.longest_stay and not has_day(person.training, day)
    } else {
      (aboard, ashore) = (0, ashore + 1)
    }
  }
}

fn expect_no_harm(given: Crew) {
  rows = printed_plans(given).flat_map(section => section.rows)
  var filled = Map<(Text, Int), Int>()
  for post in given.posts {
    for side in Side.all { fly(given, post.person(side), post.name, rows, edit filled) }
  }

  for relief in given.reliefs {
    fly(given, relief.person, relief.aboard_in else "", rows, edit filled)
    expect rows.all(row => row.boards != relief.person.name or relief.covers.has(row.post))
  }

  for row in rows {
    expect judge.has_flight(given.flight_days, row.day)
    for day in 0..=row.day { expect filled.get((row.post, day)) == 1 }
  }
}

test "flying the printed handovers is safe, and as gentle as can be" (vessel: Vessel) {
  set_time_limit(120s)
  pairs = Crew { ..vessel.crew(), reliefs: [] }
  expect_the_judges_lines(pairs)
  expect_no_harm(pairs)
}

test "each post gets the plan or the message that the judge gives it in its turn" (fleet: Fleet) {
  set_time_limit(120s)
  expect_the_judges_lines(fleet.crew())
}

test "a post with no plan is told its first gap, given all the printed plans" (shortage: Shortage) {
  set_time_limit(120s)
  expect_the_judges_lines(shortage.crew())
}

test "posts that compete for reliefs get the better of two rounds" (rivalry: Rivalry) {
  set_time_limit(120s)
  expect_the_judges_lines(rivalry.crew())
  expect_no_harm(rivalry.crew())
}

test "with flight days, each post gets what the judge gives it" (
  fleet: Fleet,
  timetable: Timetable,
) {
  set_time_limit(120s)
  expect_the_judges_lines(timetable.crew(fleet.crew()))
}

test "with flight days, a post with no plan is told its first gap" (
  shortage: Shortage,
  timetable: Timetable,
) {
  set_time_limit(120s)
  expect_the_judges_lines(timetable.crew(shortage.crew()))
}

test "flying all the printed plans together harms nobody, and fills each post once" (fleet: Fleet) {
  set_time_limit(120s)
  expect_no_harm(fleet.crew())
}

test "with flight days, that still harms nobody, and every row has a flight" (
  fleet: Fleet,
  timetable: Timetable,
) {
  set_time_limit(120s)
  expect_no_harm(timetable.crew(fleet.crew()))
}

fn days_in(cell: Str) -> Days { Days.read(cell) else panic("it's a number") }

// Everyone whom the reports should list, in order.
fn everyone(given: Crew) -> List<Member> {
  var listed = List<Member>()
  for post in given.posts {
    listed.push(Member { person: post.first, post: post.name, place: post.place(:first) })
    listed.push(Member { person: post.second, post: post.name, place: post.place(:second) })
  }

  listed + given.reliefs.map(each => Member { person: each.person, post: "relief", place: none })
}

test "the printed calendar has each person's dates once, and its balance adds up" (vessel: Vessel) {
  given = vessel.crew()
  printed = calendar(given)
  var rows = Deque<List<Text>>()
  for line in printed.lines()[1..] { rows.push_back(cells(line)) }
  for member in everyone(given) {
    person = member.person
    entries = statement.draw_up(given.agreement, given.period, person, member.place).entries
    var day = given.period.start
    var balance = person.brought_forward + person.cut_short.sum(cut => cut.days)
    while day < given.period.end {
      row = rows.pop_front() else panic("every date is listed")
      [name, from, through, kind, days, earned, taken, paid, left] =
        row else panic("a row has nine cells")
      run = entries.filter(entry => day <= entry.day <= day_in(through))
      expect name == person.name and day_in(from) == day and days == "{day_in(through) + 1 - day}"
      expect days == "{run.size}" and run.all(entry => entry.kind.name == kind.replace(" ", "_"))
      expect days_in(earned) == run.sum(entry => entry.earned)
      expect days_in(taken) == run.sum(entry => entry.taken)
      expect days_in(paid)
        == person.payouts
          .filter(payout => day <= payout.day <= day_in(through))
          .sum(payout => payout.days)

      balance += days_in(earned) - days_in(taken) - days_in(paid)
      expect days_in(left) == balance
      day = day_in(through) + 1
    }
  }

  expect rows.is_empty()
}

// Counts back from the boarding that made the cut to the one before, or to the period's start.
fn reasons(member: Member, entries: [Entry], boarded: Day) -> Text {
  if member.person.cut_short.any(cut => cut.boarded == boarded) { return "brought forward" }
  var kinds = List<Text>(), was_aboard = false
  for entry in reverse entries.filter(each => each.day < boarded) {
    is_aboard = has_day(member.person.stays, entry.day)
    if was_aboard and not is_aboard { break }
    was_aboard = is_aboard
    kinds.push(entry.kind.name)
  }

  var early = 0
  while member.place is some(place)
      and not judge.is_due(place.rotation, place.side, boarded + early) {
    early += 1
  }

  describe(Causes {
    held_aboard: kinds.count(kind => kind == "held_aboard"),
    boarded_early: kinds.count(kind => kind == "recalled"),
    training: kinds.count(kind => kind == "training"),
    standby: kinds.count(kind => kind == "standby"),
    recalled_early: early,
  })
}

// Walks back to the start of the normal stay, and on to the next one.
fn deadline_of(given: Crew, member: Member, boarded: Day) -> Int {
  if member.person.cut_short.first_where(cut => cut.boarded == boarded) is some(cut) {
    return cut.payable_from else given.period.start - 1
  }

  Place { rotation, side } = member.place else return boarded + given.agreement.make_up_days
  var is_out_of_turn = not judge.is_due(rotation, side, boarded), earlier = boarded - 1
  while not is_out_of_turn and judge.is_due(rotation, side, earlier) {
    is_out_of_turn = has_day(member.person.stays, earlier)
    earlier -= 1
  }

  var next_turn = boarded + 1
  while not judge.is_due_to_board(rotation, side, next_turn) { next_turn += 1 }
  max(boarded + given.agreement.make_up_days, if is_out_of_turn { next_turn } else { boarded })
}

// Splits what `owed` prints into its figures, and its list of stays if it has one.
fn parts_of(report: Str) -> (Str, Str?) {
  report.cut_text("\nStays to check for a missing landing\n")
}

test "the printed balances and cuts are the account's, on the period's last date" (vessel: Vessel) {
  given = vessel.crew()
  var balances = List<List<Text>>(), cuts = List<List<Text>>()
  for member in everyone(given) {
    name = member.person.name
    drawn_up = statement.draw_up(given.agreement, given.period, member.person, member.place)
    account = drawn_up.account
    var to_make_up = Days(0), payable = Days(0)
    for cut in account.cuts {
      left = cut.days - cut.made_up - cut.paid
      deadline = deadline_of(given, member, cut.boarded)
      is_payable = deadline < given.period.end
      if is_payable { payable += left } else { to_make_up += left }
      standing = if left == 0 {
        "settled"
      } else if is_payable {
        "payable"
      } else {
        "payable from {date_of(deadline)}"
      }

      var row: List<Text> = [name, "{date_of(cut.boarded)}"]
      for amount in [cut.days, cut.made_up, cut.paid, left] { row.push(number(amount)) }
      cuts.push(row + [standing, reasons(member, drawn_up.entries, cut.boarded)])
    }

    total = account.in_hand + to_make_up + payable
    var row: List<Text> = [name, member.post]
    for amount in [
      account.earned,
      account.taken,
      account.paid,
      total,
      account.in_hand,
      to_make_up,
      payable,
    ] {
      row.push(number(amount))
    }

    balances.push(row)
  }

  report = owed(given)
  lines = parts_of(report).0.lines()
  expect lines[0] == "Leave from {date_of(given.period.start)} through 1969-12-31"
  expect lines[2..2 + balances.size].map(line => cells(line)) == balances
  if cuts.is_empty() {
    expect lines[2 + balances.size..] == ["", "No leave was cut short."]
  } else {
    expect lines[5 + balances.size..].map(line => cells(line)) == cuts
  }
}

// Counts back through each person's days aboard, and looks for anyone else in their post.
fn expect_stays_to_check(given: Crew) {
  var people = List<(Person, Text?)>(), rows = List<List<Text>>()
  for post in given.posts {
    people.extend([(post.first, post.name), (post.second, post.name)])
  }

  for relief in given.reliefs { people.push((relief.person, relief.aboard_in)) }
  people.retain(((person, _)) => has_day(person.stays, -1))
  for (person, post) in people {
    var days = 0, why = List<Text>()
    while has_day(person.stays, -1 - days) { days += 1 }
    if days > given.agreement.longest_stay { why.push("past the longest stay") }
    if people.count(other => other.1 == post) > 1 { why.push("post shared") }
    if why.is_empty() { continue }
    rows.push([person.name, "{date_of(-days)}", "{days}", why.join(", ")])
  }

  header: List<Text> = ["Name", "Boarded", "Days aboard", "Why"]
  report = owed(given)
  expect parts_of(report).1.map(list => list.lines().map(line => cells(line)))
    == if rows.is_empty() { none } else { some([header] + rows) }
}

test "owed lists just those who are still aboard for too long, or in a shared post" (
  vessel: Vessel,
  fleet: Fleet,
) {
  expect_stays_to_check(vessel.crew())

  // These have stays that touch, and that began before the period.
  expect_stays_to_check(fleet.crew())
}

test "an amount is printed exactly" (amount: crew.Amount) {
  expect days_in(number(amount)) == amount
}

// One person's rows in the balances and the cuts that `owed` prints.
data Printed { balance: List<Text>, cuts: List<List<Text>> }

fn printed_for(name: Str, report: Str) -> Printed {
  rows =
    parts_of(report).0.lines().filter(line => line.starts_with("{name} ")).map(line => cells(line))
  Printed { balance: rows[0], cuts: copy rows[1..] }
}

fn Printed.unsettled(self) -> List<List<Text>> { @cuts.filter(row => row[6] != "settled") }

// What's owed and its three parts, and then each unsettled cut's date, days owed and status.
fn Printed.standing(self) -> (List<Text>, List<(Text, Text, Text)>) {
  (copy @balance[5..], @unsettled().map(row => (row[1], row[5], row[6])))
}

// Copies a row of the cuts into an entry for the file.
fn cut_in(row: [Text]) -> crew.EarlierCut {
  payable_from = row[6].strip_prefix("payable from ").map(date => Int(day_in(date)))
  crew.EarlierCut { boarded: day_in(row[1]), days: days_in(row[5]), payable_from }
}

fn owed_before(given: Crew, day: Day) -> Text {
  var earlier = Crew { ..given, period: dates.Span { start: given.period.start, end: day } }
  for edit post in earlier.posts {
    post.first.payouts.retain(payout => payout.day < day)
    post.second.payouts.retain(payout => payout.day < day)
  }

  for edit relief in earlier.reliefs { relief.person.payouts.retain(payout => payout.day < day) }
  owed(earlier)
}

fn carry_forward(edit person: Person, from: Day, report: Str) {
  person.payouts.retain(payout => payout.day >= from)
  printed = printed_for(person.name, report)
  person.brought_forward = days_in(printed.balance[6])
  person.cut_short = printed.unsettled().reversed().map(row => cut_in(row))
}

// Starts a new period as the coordinator would, by copying from the report into the file.
fn carried_forward(given: Crew, from: Day, report: Str) -> Crew {
  var later = Crew { ..given, period: dates.Span { start: from, end: given.period.end } }
  for edit post in later.posts {
    carry_forward(edit post.first, from, report)
    carry_forward(edit post.second, from, report)
  }

  for edit relief in later.reliefs { carry_forward(edit relief.person, from, report) }
  crew_file.read(samples.file_of(later))
}

test "starting a new period on any date changes nobody's leave" (vessel: Vessel, offset: u8) {
  given = vessel.crew()
  from = given.period.start + Int(offset) % given.period.size()
  closing = owed_before(given, from)
  later = carried_forward(given, from, closing)
  for at, member in members(given) {
    expect statement_of(later, members(later)[at]).entries
      == statement_of(given, member).entries.filter(entry => entry.day >= from)

    name = member.person.name
    (was, now) = (printed_for(name, closing), printed_for(name, owed(later)))
    expect now.standing() == printed_for(name, owed(given)).standing()

    // Each cut is listed again, and none of one that was payable has been made up.
    for nth, cut in was.unsettled() {
      row = now.cuts[nth]
      expect row[1] == cut[1] and row[2] == cut[5] and row[7] == "brought forward"
      expect cut[6] != "payable" or row[3] == "0"
    }

    [earned, taken, paid, left] =
      now.balance[2..6].map(cell => days_in(cell)) else panic("there are four")
    expect earned == taken + paid + left
  }
}
