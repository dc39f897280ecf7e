// Generates posts and crews of a real size, whose records end just before day 0.
import ./crew { Agreement, Crew, EarlierCut, Payout, Person, Post }
import ./dates { Span, date_of }
import ./leave
import ./rotation { Rotation, Side, StayLength }
import ./statement

type Days = Int where 1 <= it <= 35
type Slack = Int where 0 <= it <= 7
type Course = Int where 1 <= it <= 10
type Offset = Int where -60 <= it <= 150

type Hundredths = Int where 0 <= it <= 2000
type Recent = Int where 1 <= it <= 150

type Stay { days: Days, then_ashore: Days }
type Stays = List<Stay> where it.size <= 4
type Booking { from: Offset, days: Course }
type Bookings = List<Booking> where it.size <= 3
type Payment { days_ago: Recent, amount: Hundredths }
type Payments = List<Payment> where it.size <= 4

// It was cut short this many days before the period, and could then be made up for `grace` days.
type OldCut { days_before: Recent, amount: Hundredths, grace: Grace? }
type OldCuts = List<OldCut> where it.size <= 3

// Leaves out those that a file can't have, which are any with no days or a repeated date.
fn cuts_before(start: dates.Day, drawn: OldCuts) -> List<EarlierCut> {
  var cuts = List<EarlierCut>()
  for cut in drawn {
    boarded = start - cut.days_before
    if cut.amount == 0 or cuts.any(other => other.boarded == boarded) { continue }
    payable_from = cut.grace.map(grace => boarded + grace)
    cuts.push(EarlierCut { boarded, days: leave.Days.units(cut.amount), payable_from })
  }

  cuts
}

// The latest stay is first, and is still under way if `is_aboard`.
type Worker {
  is_aboard: Bool,
  stays: Stays,
  training: Bookings,
  standby: Bookings,
  brought_forward: Hundredths,
  cut_short: OldCuts,
  payments: Payments,
}

pub type Sample {
  normal: (Days, Days),
  slack: Slack,
  first_boards: Offset,
  workers: (Worker, Worker),
}

fn spans_of(bookings: [Booking]) -> List<Span> {
  bookings.map(booking => Span { start: booking.from, end: booking.from + booking.days })
}

fn Worker.person(self, name: Str) -> Person {
  var stays = List<Span>(), day = 0
  for at, stay in @stays {
    if at > 0 or not @is_aboard { day -= stay.then_ashore }
    stays.insert(0, Span { start: day - stay.days, end: day })
    day -= stay.days
  }

  Person {
    name,
    brought_forward: leave.Days.units(@brought_forward),
    stays,
    training: spans_of(@training),
    standby: spans_of(@standby),
  }
}

pub fn Sample.longest(self) -> StayLength { max(@normal.0, @normal.1) + @slack }

pub fn Sample.post(self, name: Str = "Cook") -> Post {
  Post {
    name,
    rotation: Rotation {
      first_boards: @first_boards,
      first_days: @normal.0,
      second_days: @normal.1,
    },
    first: @workers.0.person("{name}-1"),
    second: @workers.1.person("{name}-2"),
  }
}

type Samples = List<Sample> where 1 <= it.size <= 3
type Rate = Int where 0 <= it <= 200
type Grace = Int where 0 <= it <= 90

pub type Vessel { posts: Samples, rate: Rate, make_up_days: Grace, period_days: Recent }

// Adds those of the payments that are inside the period, and were owed.
fn pay(edit post: Post, side: Side, payments: [Payment], agreement: Agreement, period: Span) {
  for payment in payments {
    var tried = copy post
    edit person = if side == :first { tried.first } else { tried.second }
    person.payouts.push(Payout { day: -payment.days_ago, days: leave.Days.units(payment.amount) })
    _ = statement.draw_up(agreement, period, tried.person(side), tried.place(side)) catch _ {
      continue
    }

    post = tried
  }
}

// No name has a space in it.
pub fn Vessel.crew(self) -> Crew {
  agreement = Agreement {
    leave_per_day_aboard: leave.Days.units(@rate),
    longest_stay: @posts.map(sample => sample.longest()).max() else panic("there's a post"),
    make_up_days: @make_up_days,
  }

  var crew = Crew { agreement, period: Span { start: -@period_days, end: 0 }, posts: [] }
  for at, sample in @posts {
    var post = sample.post("Post{at}")
    post.first.cut_short = cuts_before(crew.period.start, sample.workers.0.cut_short)
    post.second.cut_short = cuts_before(crew.period.start, sample.workers.1.cut_short)
    pay(edit post, :first, sample.workers.0.payments, agreement, crew.period)
    pay(edit post, :second, sample.workers.1.payments, agreement, crew.period)
    crew.posts.push(post)
  }

  crew
}

fn quoted(day: Int) -> Text { "\"{date_of(day)}\"" }

fn dates_json(spans: [Span]) -> Text {
  spans
    .map(span => `{"from": ` + quoted(span.start) + `, "through": ` + quoted(span.end - 1) + "}")
    .join(", ")
}

fn stay_json(stay: Span) -> Text {
  landed = if stay.end == 0 { "" } else { `, "landed": ` + quoted(stay.end) }
  `{"boarded": ` + quoted(stay.start) + landed + "}"
}

fn cut_json(cut: EarlierCut) -> Text {
  deadline = cut.payable_from.map(day => `, "payable_from": ` + quoted(day)) else ""
  "\{\"boarded\": {quoted(cut.boarded)}, \"days\": {cut.days}{deadline}}"
}

fn person_json(person: Person) -> Text {
  payouts = person.payouts.map(each => "\{\"date\": {quoted(each.day)}, \"days\": {each.days}}")
  """
    \{"name": "{person.name}", "brought_forward": {person.brought_forward},
     "cut_short": [{person.cut_short.map(cut => cut_json(cut)).join(", ")}],
     "stays": [{person.stays.reversed().map(stay => stay_json(stay)).join(", ")}],
     "standby": [{dates_json(person.standby)}], "training": [{dates_json(person.training)}],
     "payouts": [{payouts.join(", ")}]}
    """
}

fn post_json(post: Post) -> Text {
  Rotation { first_boards, first_days, second_days } = post.rotation
  """
    \{"name": "{post.name}",
     "rotation": \{"first_boards": {quoted(first_boards)},
                  "first_days": {first_days}, "second_days": {second_days}},
     "first": {person_json(post.first)}, "second": {person_json(post.second)}}
    """
}

// Writes a generated crew as the coordinator would, with the latest stay first.
pub fn file_of(crew: Crew) -> Text {
  Agreement { leave_per_day_aboard, longest_stay, make_up_days } = crew.agreement
  """
    \{"agreement": \{"leave_per_day_aboard": {leave_per_day_aboard},
                   "longest_stay": {longest_stay}, "make_up_days": {make_up_days}},
     "from": {quoted(crew.period.start)}, "through": {quoted(crew.period.end - 1)},
     "posts": [{crew.posts.map(post => post_json(post)).join(", ")}]}
    """
}
