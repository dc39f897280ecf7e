// The command's reports, as text for people to read.
import printf
import unicode
import ./answer { Answer, Reliance }
import ./causes { Causes }
import ./crew { BadCut, Crew, Person }
import ./dates { Day, date_of }
import ./flights
import ./leave { Account, Cut, Days }
import ./open_stays { OpenStay }
import ./plan { Handover, Plan }
import ./rotation { Place, Side }
import ./sharing
import ./statement { BadPayout, Entry, Statement }
import ./team { Team, team_of }

// A payout or an earlier cut that contradicts the other records.
pub data Refused { message: Text }

fn number(days: Days) -> Text { days.text().without_trailing_zeros() }

// Someone who has a leave account, and what's printed as their post.
type Member { person: read Person, post: Str, place: Place? }

// Lists the pairs, and then the reliefs.
fn members(crew: Crew) -> List<Member> {
  var listed = List<Member>()
  for post in crew.posts {
    for side in Side.all {
      listed.push(Member { person: post.person(side), post: post.name, place: post.place(side) })
    }
  }

  for relief in crew.reliefs {
    listed.push(Member { person: relief.person, post: "relief", place: none })
  }

  listed
}

fn statement_of(crew: Crew, member: Member) -> Statement {
  statement.draw_up(crew.agreement, crew.period, member.person, member.place) catch problem {
    reason = match problem {
      BadCut(cut) => "{cut}"
      BadPayout(:outside_period(day)) => "the payout on {date_of(day)} is outside the period"
      BadPayout(:more_than_owed(day, owed)) =>
        "more was paid out on {date_of(day)} than the {number(owed)} days that were owed"
    }

    fail Refused { message: "{member.person.name}: {reason}" }
  }
}

// The entries are consecutive dates of one kind.
fn calendar_row(name: Str, entries: [Entry]) -> List<Text> {
  first = entries[0]
  last = entries[entries.size - 1]
  [
    name,
    "{date_of(first.day)}",
    "{date_of(last.day)}",
    first.kind.name.replace("_", " "),
    "{entries.size}",
    number(entries.sum(entry => entry.earned)),
    number(entries.sum(entry => entry.taken)),
    number(entries.sum(entry => entry.paid)),
    number(last.owed),
  ]
}

// Lists every date of every person, with one line for each run of dates of the same kind.
pub fn calendar(crew: Crew) -> Text {
  var rows: List<List<Text>> = [
    ["Name", "From", "Through", "Kind", "Days", "Earned", "Taken", "Paid", "Owed"],
  ]
  for member in members(crew) {
    drawn_up = statement_of(crew, member)
    for run in drawn_up.entries.chunks_by(entry => entry.kind) {
      rows.push(calendar_row(member.person.name, run))
    }
  }

  unicode.format_table(rows, [:left, :left, :left, :left, :right, :right, :right, :right, :right])
}

fn describe(why: Causes) -> Text {
  if why.brought_forward { return "brought forward" }
  counts: List<(Text, Int)> = [
    ("boarded early", why.boarded_early),
    ("held aboard", why.held_aboard),
    ("training", why.training),
    ("standby", why.standby),
    ("recalled early", why.recalled_early),
  ]
  named = counts.filter(((_, days)) => days > 0).map(((cause, days)) => "{cause} {days}")
  if named.is_empty() { "too little time ashore" } else { named.join(", ") }
}

fn status(cut: Cut, today: Day) -> Text {
  if cut.owed() == 0 { return "settled" }
  if cut.is_payable(today) { return "payable" }
  "payable from {dates.deadline_text(cut.payable_from)}"
}

fn balance_row(name: Str, post: Str, account: Account, today: Day) -> List<Text> {
  payable = account.payable(today)
  [
    name,
    post,
    number(account.earned),
    number(account.taken),
    number(account.paid),
    number(account.owed()),
    number(account.in_hand),
    number(account.owed() - account.in_hand - payable),
    number(payable),
  ]
}

fn cut_row(name: Str, cut: Cut, why: Causes, today: Day) -> List<Text> {
  [
    name,
    "{date_of(cut.boarded)}",
    number(cut.days),
    number(cut.made_up),
    number(cut.paid),
    number(cut.owed()),
    status(cut, today),
    describe(why),
  ]
}

fn open_stay_row(stay: OpenStay, end: Day) -> List<Text> {
  var why = List<Text>()
  if stay.is_too_long { why.push("past the longest stay") }
  if stay.is_shared { why.push("post shared") }
  [stay.name, "{date_of(stay.boarded)}", "{end - stay.boarded}", why.join(", ")]
}

fn stays_to_check(crew: Crew) -> Text {
  var rows: List<List<Text>> = [["Name", "Boarded", "Days aboard", "Why"]]
  for stay in open_stays.to_check(crew) { rows.push(open_stay_row(stay, crew.period.end)) }
  if rows.size == 1 { return "" }
  "\nStays to check for a missing landing\n" + unicode.format_table(rows, [:left, :left, :right])
}

// Gives each person's balance at the end of the period, then each leave that was cut short, and
// then any stays that may be missing a landing.
pub fn owed(crew: Crew) -> Text {
  today = crew.period.end - 1
  var balances: List<List<Text>> = [
    ["Name", "Post", "Earned", "Taken", "Paid", "Owed", "In hand", "To make up", "Payable"],
  ]
  var cuts: List<List<Text>> = [
    ["Name", "Boarded", "Days", "Made up", "Paid", "Owed", "Status", "Why"],
  ]
  for member in members(crew) {
    name = member.person.name
    drawn_up = statement_of(crew, member)
    balances.push(balance_row(name, member.post, drawn_up.account, today))
    for cut in drawn_up.account.cuts {
      cuts.push(cut_row(name, cut, causes.explain(cut, drawn_up, member.place), today))
    }
  }

  text = "Leave from {date_of(crew.period.start)} through {date_of(today)}\n"
    + unicode.format_table(balances, [
      :left,
      :left,
      :right,
      :right,
      :right,
      :right,
      :right,
      :right,
      :right,
    ])
  if cuts.size == 1 {
    return text + "\nNo leave was cut short.\n" + stays_to_check(crew)
  }

  text
    + "\nLeave that was cut short\n"
    + unicode.format_table(cuts, [:left, :left, :right, :right, :right, :right])
    + stays_to_check(crew)
}

fn handover_row(team: Team, change: Handover) -> List<Text> {
  [
    "{date_of(change.day)}",
    if change.boards is some(who) { team.person(who).name } else { "-" },
    if change.lands is some(leaving) { team.person(leaving.who).name } else { "-" },
    if change.lands is some(leaving) { "{leaving.days_aboard}" } else { "-" },
  ]
}

fn describe_plan(team: Team, proposal: Plan) -> Text {
  var rows: List<List<Text>> = [["Date", "Boards", "Lands", "After days aboard"]]
  for change in proposal.handovers(team.post, team.reliefs) {
    rows.push(handover_row(team, change))
  }

  "on its normal cycle from {date_of(proposal.back_on_cycle)}\n"
    + unicode.format_table(rows, [:left, :left, :left, :right])
}

// Says when someone would have to fly out to be aboard on `gap`, if they can't on that day.
fn describe_last_flight(crew: Crew, gap: Day) -> Text {
  flight = flights.last_flight(crew.flight_days, gap)
  if flight == gap { return "" }
  if flight < crew.period.end { return "There is no flight before that.\n" }
  "The last flight before that is on {date_of(flight)}.\n"
}

fn describe_reliance(crew: Crew, reliance: Reliance?) -> Text {
  Reliance { relief, pair_gap } = reliance else return ""
  name = printf.replace_control_chars(crew.reliefs[relief].person.name)
  "This counts on {name}, and no other relief, as the pair alone can't fill {date_of(pair_gap)}.\n"
}

fn describe_answer(crew: Crew, team: Team, answer: Answer) -> Text {
  match answer.outcome {
    :planned(proposal) => describe_plan(team, proposal)
    :needs_special_flight(gap) => "needs a special flight by {date_of(gap)}\n"
    :needs_third_person(gap) =>
      "needs a third person, since neither can be aboard on {date_of(gap)}\n"
        + describe_last_flight(crew, gap)
    :needs_another_relief(gap) =>
      "needs another relief, since nobody can be aboard on {date_of(gap)}\n"
        + describe_last_flight(crew, gap)
        + describe_reliance(crew, answer.reliance)
    :no_way_back => "no safe way back to the cycle was found\n"
  }
}

// Proposes each post's handovers, beginning on the day after the period.
pub fn plans(crew: Crew) -> Text {
  var sections = List<Text>()
  for at, answer in sharing.plan_crew(crew) {
    team = team_of(crew, at)
    name = printf.replace_control_chars(team.post.name)
    sections.push("{name}: {describe_answer(crew, team, answer)}")
  }

  sections.join("\n")
}
