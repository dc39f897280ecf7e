// Generates posts and crews of a real size, whose records end just before day 0.
import ./crew { Agreement, Crew, EarlierCut, Payout, Person, Post, Relief }
import ./dates { Span, date_of }
import ./leave
import ./rotation { Place, Rotation, StayLength }
import ./statement

type Days = Int where 1 <= it <= 35
type Slack = Int where 0 <= it <= 7
type Course = Int where 1 <= it <= 10
type Offset = Int where -60 <= it <= 150

type Hundredths = Int where 0 <= it <= 2000
type Recent = Int where 1 <= it <= 150

type Stay { days: Days, then_ashore: Days }
type Stays = List<Stay> where it.size <= 4
type Booking { from: Offset, days: Course }
type Bookings = List<Booking> where it.size <= 3
type Payment { days_ago: Recent, amount: Hundredths }
type Payments = List<Payment> where it.size <= 4

// It was cut short this many days before the period, and could then be made up for `grace` days.
type OldCut { days_before: Recent, amount: Hundredths, grace: Grace? }
type OldCuts = List<OldCut> where it.size <= 3

// Leaves out those that a file can't have, which are any with no days or a repeated date.
fn cuts_before(start: dates.Day, drawn: OldCuts) -> List<EarlierCut> {
  var cuts = List<EarlierCut>()
  for cut in drawn {
    boarded = start - cut.days_before
    if cut.amount == 0 or cuts.any(other => other.boarded == boarded) { continue }
    payable_from = cut.grace.map(grace => boarded + grace)
    cuts.push(EarlierCut { boarded, days: leave.Days.units(cut.amount), payable_from })
  }

  cuts
}

// The latest stay is first, and is still under way if `is_aboard`.
type Worker {
  is_aboard: Bool,
  stays: Stays,
  training: Bookings,
  standby: Bookings,
  brought_forward: Hundredths,
  cut_short: OldCuts,
  payments: Payments,
}

pub type Sample {
  normal: (Days, Days),
  slack: Slack,
  first_boards: Offset,
  workers: (Worker, Worker),
}

fn spans_of(bookings: [Booking]) -> List<Span> {
  bookings.map(booking => Span { start: booking.from, end: booking.from + booking.days })
}

fn Worker.person(self, name: Str) -> Person {
  var stays = List<Span>(), day = 0
  for at, stay in @stays {
    if at > 0 or not @is_aboard { day -= stay.then_ashore }
    stays.insert(0, Span { start: day - stay.days, end: day })
    day -= stay.days
  }

  Person {
    name,
    brought_forward: leave.Days.units(@brought_forward),
    stays,
    training: spans_of(@training),
    standby: spans_of(@standby),
  }
}

pub fn Sample.longest(self) -> StayLength { max(@normal.0, @normal.1) + @slack }

pub fn Sample.post(self, name: Str = "Cook") -> Post {
  Post {
    name,
    rotation: Rotation {
      first_boards: @first_boards,
      first_days: @normal.0,
      second_days: @normal.1,
    },
    first: @workers.0.person("{name}-1"),
    second: @workers.1.person("{name}-2"),
  }
}

type Samples = List<Sample> where 1 <= it.size <= 3
type Rate = Int where 0 <= it <= 200
type Grace = Int where 0 <= it <= 90

// They cover the posts whose bits are set, and their last stay is in the one that `post` picks.
type Spare { worker: Worker, covers: u8, post: u8 }
type Spares = List<Spare> where it.size <= 2

pub type Vessel {
  posts: Samples,
  reliefs: Spares,
  rate: Rate,
  make_up_days: Grace,
  period_days: Recent,
}

// Adds the earlier cuts, and those of the payments that are inside the period and were owed.
fn Worker.add_leave(self, edit person: Person, place: Place?, agreement: Agreement, period: Span) {
  person.cut_short = cuts_before(period.start, @cut_short)
  for payment in @payments {
    var tried = copy person
    tried.payouts.push(Payout { day: -payment.days_ago, days: leave.Days.units(payment.amount) })
    _ = statement.draw_up(agreement, period, tried, place) catch _ { continue }
    person = tried
  }
}

fn Spare.relief(self, name: Str, posts: [Post]) -> Relief {
  var relief = Relief { person: @worker.person(name) }
  for at, post in posts {
    if ((Int(@covers) >> at) & 1) == 1 { relief.covers.push(post.name) }
  }

  if relief.person.last_landing(0) == 0 { relief.aboard_in = posts[Int(@post) % posts.size].name }
  relief
}

// No name has a space in it.
pub fn Vessel.crew(self) -> Crew {
  agreement = Agreement {
    leave_per_day_aboard: leave.Days.units(@rate),
    longest_stay: @posts.map(sample => sample.longest()).max() else panic("there's a post"),
    make_up_days: @make_up_days,
  }

  var crew = Crew { agreement, period: Span { start: -@period_days, end: 0 }, posts: [] }
  for at, sample in @posts {
    var post = sample.post("Post{at}")
    sample.workers.0.add_leave(edit post.first, post.place(:first), agreement, crew.period)
    sample.workers.1.add_leave(edit post.second, post.place(:second), agreement, crew.period)
    crew.posts.push(post)
  }

  for at, spare in @reliefs {
    var relief = spare.relief("Relief{at}", crew.posts)
    spare.worker.add_leave(edit relief.person, none, agreement, crew.period)
    crew.reliefs.push(relief)
  }

  crew
}

fn quoted(day: Int) -> Text { "\"{date_of(day)}\"" }

fn dates_json(spans: [Span]) -> Text {
  spans
    .map(span => `{"from": ` + quoted(span.start) + `, "through": ` + quoted(span.end - 1) + "}")
    .join(", ")
}

fn stay_json(stay: Span, more_fields: Str) -> Text {
  landed = if stay.end == 0 { "" } else { `, "landed": ` + quoted(stay.end) }
  `{"boarded": ` + quoted(stay.start) + landed + more_fields + "}"
}

fn cut_json(cut: EarlierCut) -> Text {
  deadline = cut.payable_from.map(day => `, "payable_from": ` + quoted(day)) else ""
  "\{\"boarded\": {quoted(cut.boarded)}, \"days\": {cut.days}{deadline}}"
}

fn person_json(person: Person, more_fields: Str = "", stay_fields: Str = "") -> Text {
  payouts = person.payouts.map(each => "\{\"date\": {quoted(each.day)}, \"days\": {each.days}}")
  """
    \{"name": "{person.name}", "brought_forward": {person.brought_forward}{more_fields},
     "cut_short": [{person.cut_short.map(cut => cut_json(cut)).join(", ")}],
     "stays": [{person.stays.reversed().map(stay => stay_json(stay, stay_fields)).join(", ")}],
     "standby": [{dates_json(person.standby)}], "training": [{dates_json(person.training)}],
     "payouts": [{payouts.join(", ")}]}
    """
}

fn relief_json(relief: Relief, posts: [Post]) -> Text {
  covers = relief.covers.map(post => "\"{post}\"").join(", ")
  post = relief.aboard_in else posts[0].name
  person_json(relief.person, ", \"covers\": [{covers}]", ", \"post\": \"{post}\"")
}

fn post_json(post: Post) -> Text {
  Rotation { first_boards, first_days, second_days } = post.rotation
  """
    \{"name": "{post.name}",
     "rotation": \{"first_boards": {quoted(first_boards)},
                  "first_days": {first_days}, "second_days": {second_days}},
     "first": {person_json(post.first)}, "second": {person_json(post.second)}}
    """
}

// Writes a generated crew as the coordinator would, with the latest stay first.
pub fn file_of(crew: Crew) -> Text {
  Agreement { leave_per_day_aboard, longest_stay, make_up_days, least_ashore } = crew.agreement
  """
    \{"agreement": \{"leave_per_day_aboard": {leave_per_day_aboard}, "least_ashore": {least_ashore},
                   "longest_stay": {longest_stay}, "make_up_days": {make_up_days}},
     "from": {quoted(crew.period.start)}, "through": {quoted(crew.period.end - 1)},
     "flight_days": [{crew.flight_days.map(weekday => "\"{weekday.title}\"").join(", ")}],
     "posts": [{crew.posts.map(post => post_json(post)).join(", ")}],
     "reliefs": [{crew.reliefs.map(relief => relief_json(relief, crew.posts)).join(", ")}]}
    """
}
