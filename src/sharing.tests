import ./crew { Agreement, Person, Post, Relief }
import ./dates { Day, Span }
import ./flights { FlightDays, Weekday }
import ./judge
import ./rotation { Rotation, Side }
import ./worlds { pair, span }

// The records end with day 4, and Ana has been aboard since day 0. Both of the pair have
// the courses, so only a relief can fill those dates.
fn post(name: Str, courses: List<Span>) -> Post {
  var made = Post { ..pair([span(0, 5)], []), name }
  made.first.training = courses
  made.second.training = courses
  made
}

fn relief(stays: List<Span> = [], training: List<Span> = []) -> Relief {
  person = Person { name: "Rui", stays, training }
  Relief { person, covers: ["Cook", "Medic"], aboard_in: "Medic" }
}

// Gives each post's relief turns, or its outcome if it has no plan.
fn shared(
  posts: List<Post>,
  reliefs: List<Relief>,
  flight_days: FlightDays = flights.every_day,
) -> List<Text> {
  agreement = Agreement { leave_per_day_aboard: 1, longest_stay: 14, least_ashore: 5 }
  crew = Crew { agreement, period: span(0, 5), posts, reliefs, flight_days }
  plan_crew(crew).map(answer => match answer.outcome {
    :planned(found) => found.turns
      .filter(turn => turn.who is :relief(_))
      .map(turn => "{turn.boarded}-{turn.lands}")
      .join(" ")
    :needs_special_flight(day) => "special flight by {day}"
    :needs_third_person(day) => "third person on {day}"
    :needs_another_relief(day) => "another relief on {day}"
    :no_way_back => "no way back"
  })
}

test "of two posts that need the one relief at once, the first gets them" {
  posts: List<Post> = [post("Cook", [span(14, 28)]), post("Medic", [span(14, 28)])]
  expect shared(posts, [relief()]) == ["14-28", "another relief on 14"]
  expect shared(posts, [relief(), relief()]) == ["14-28", "14-28"]
}

test "a distant clash in the first post frees its relief for the second" {
  clash = span(300, 301)
  posts: List<Post> = [post("Cook", [span(14, 28), clash]), post("Medic", [span(14, 28)])]
  expect shared(posts, [relief(training: [clash])]) == ["another relief on 14", "14-28"]
}

test "a post fits its relief's stays before, between and after those already planned" {
  cook = post("Cook", [span(42, 56), span(98, 112)])
  medic = post("Medic", [span(14, 28), span(70, 84), span(126, 140)])
  expect shared([cook, medic], [relief()]) == ["42-56 98-112", "14-28 70-84 126-140"]
}

test "the date that's named is the one for the relief who lasts longest" {
  cook = post("Cook", [span(14, 60)])
  busy = relief(training: [span(20, 21)])
  expect shared([cook], [busy]) == ["another relief on 20"]
  expect shared([cook], [busy, relief(), busy]) == ["another relief on 28"]
}

test "a relief who's aboard elsewhere lands on the first date, unless they're already kept on" {
  cook = post("Cook", [span(14, 28)])
  var medic = Post { ..pair([], []), name: "Medic" }
  medic.first.training = [span(0, 14)]
  medic.second.training = [span(0, 14)]
  aboard = relief(stays: [span(0, 5)])
  expect shared([medic, cook], [aboard]) == ["0-14", "another relief on 14"]

  // Now the medic's post can only keep them until five days before the cook's needs them.
  expect shared([cook, medic], [aboard]) == ["14-28", "another relief on 9"]
}

test "a relief who's aboard elsewhere only begins to rest once a flight has landed them" {
  // The first date is a Tuesday, and day 11 is the next Monday.
  cook = post("Cook", [span(11, 14)])
  medic = Post { ..pair([], []), name: "Medic" }
  aboard = relief(stays: [span(0, 5)])
  expect shared([cook, medic], [aboard], [:monday, :wednesday, :thursday]) == ["11-14", "0-6"]
  expect shared([cook, medic], [aboard], [:monday, :thursday]) == ["another relief on 11", "0-14"]

  // That's so even if their own post gets no plan.
  stranded = Relief { ..aboard, covers: ["Cook"] }
  expect shared([cook, medic], [stranded], [:monday, :thursday])
    == ["another relief on 11", "special flight by 5"]
}

test "a relief doesn't fill a date if no flight would land them in time for their next stay" {
  // Rui has to land by Saturday, day 9, to board as the cook on day 14.
  cook = post("Cook", [span(14, 28)])
  medic = Post {
    ..post("Medic", [span(0, 14)]),
    first: Person { name: "Ana", training: [span(0, 14)] },
  }

  aboard = relief(stays: [span(0, 5)])
  expect shared([cook, medic], [aboard], [:thursday, :saturday]) == ["14-28", "another relief on 9"]
  expect shared([cook, medic], [aboard], [:thursday, :sunday]) == ["14-28", "another relief on 7"]
}

test "a special flight is only asked for if someone who's free could take it" {
  // The first date is a Tuesday, and both of each pair have a course the next day.
  posts: List<Post> = [post("Cook", [span(6, 7)]), post("Medic", [span(6, 7)])]
  flight_days: FlightDays = [:monday, :thursday]
  expect shared(posts, [], flight_days) == ["third person on 6", "third person on 6"]
  rui = Relief { ..relief(), covers: ["Cook"] }
  expect shared(posts, [rui], flight_days) == ["special flight by 6", "third person on 6"]

  // No flight frees a relief whom the medic's plan keeps on.
  medic = Post { ..posts[1], first: Person { name: "Ana", training: [span(6, 7)] } }
  expect shared([posts[0], medic], [relief(stays: [span(0, 5)])], flight_days)
    == ["another relief on 6", "0-14"]
}

type Days = Int where 1 <= it <= 28
type Slack = Int where 0 <= it <= 40
type Few = Int where 0 <= it <= 3

// A pair who have kept to their cycle. One of them then misses some whole stays in a row.
type Absence {
  normal: (Days, Days),
  days_into_cycle: Slack,
  stays_recorded: Few,  // Besides the latest.
  away: Side,
  stays_first: Few,
  more_stays_missed: Few,
}

fn Absence.rotation(self) -> Rotation {
  Rotation { first_boards: -@days_into_cycle, first_days: @normal.0, second_days: @normal.1 }
}

// Lists this person's normal stays that begin from `from` up to `until`.
fn normal_stays(rotation: Rotation, side: Side, from: Day, until: Day) -> List<Span> {
  var stays = List<Span>()
  for day in from..until {
    if not judge.is_due_to_board(rotation, side, day) { continue }
    stays.push(span(day, day + rotation.normal_stay(side)))
  }

  stays
}

fn Absence.missed(self) -> List<Span> {
  coming = normal_stays(@rotation(), @away, 0, 8 * @rotation().cycle_days())
  copy coming[@stays_first..@stays_first + @more_stays_missed + 1]
}

fn Absence.post(self) -> Post {
  rotation = @rotation()
  past = Side.all.flat_map(side => normal_stays(rotation, side, -2 * rotation.cycle_days(), 0))
  recorded = past
    .sorted_by(stay => -stay.start)[..@stays_recorded + 1]
    .map(stay => span(stay.start, min(stay.end, 0)))
  var made = pair(
    recorded.filter(stay => judge.is_due(rotation, :first, stay.start)),
    recorded.filter(stay => judge.is_due(rotation, :second, stay.start)),
  )

  made.rotation = rotation
  missed = @missed()
  edit absent = if @away == :first { made.first } else { made.second }
  absent.training = [span(missed[0].start, missed[missed.size - 1].end)]
  made
}

// The reliefs do the stays that are missed, and the other of the pair does just their own.
fn expect_normal_dates(
  absence: Absence,
  agreement: Agreement,
  reliefs: List<Relief>,
  flight_days: FlightDays = flights.every_day,
) {
  cook = absence.post()
  missed = absence.missed()
  answers = plan_crew(Crew { agreement, period: span(-1, 0), posts: [cook], reliefs, flight_days })
  [:planned(found)] = answers.map(answer => answer.outcome) else panic("there's a plan")
  me = absence.away.opposite()
  expect found.back_on_cycle == missed[missed.size - 1].end
  for day in 0..found.back_on_cycle {
    turn =
      found.turns.first_where(each => each.boarded <= day < each.lands) else panic("it's filled")
    expect (turn.who == Who.of(me)) == judge.is_due(cook.rotation, me, day)
    expect (turn.who is :relief(_)) == judge.has_day(missed, day)
  }
}

test "on the usual rotations, I keep my normal dates while my opposite number is away" {
  set_time_limit(120s)
  absence = Absence {
    normal: each((7, 7), (14, 14), (21, 21), (14, 21)),
    days_into_cycle: 3,
    stays_recorded: 1,
    away: each(Side.all),
    stays_first: 0,
    more_stays_missed: each(0, 2),
  }

  agreement = Agreement {
    leave_per_day_aboard: 1,
    longest_stay: absence.normal.1 + 1,
    least_ashore: 5,
  }

  expect_normal_dates(absence, agreement, [relief()])
}

test "on any rotation, I keep my normal dates if a relief is free for the missed stays" (
  absence: Absence,
  slack: Slack,
  least_ashore: Days,
  is_busy_between: Bool,
  rival_course: (Slack, Days)?,
) {
  set_time_limit(120s)
  agreement = Agreement {
    leave_per_day_aboard: 1,
    longest_stay: max(absence.normal.0, absence.normal.1) + slack,
    least_ashore: min(least_ashore, min(absence.normal.0, absence.normal.1)),
  }

  // The free relief may have courses between those stays, and be listed after one who isn't free.
  missed = absence.missed()
  between = missed.map(stay => span(stay.end, stay.start + absence.rotation().cycle_days()))
  var reliefs: List<Relief> = [relief(training: if is_busy_between { between } else { [] })]
  if rival_course is some((after, days)) {
    from = missed[0].start + after
    reliefs.insert(0, relief(training: [span(from, from + days)]))
  }

  expect_normal_dates(absence, agreement, reliefs)
}

test "I keep my normal dates whichever other days have flights" (absence: Absence, extra: Weekday) {
  set_time_limit(120s)
  (first_days, second_days) = absence.normal
  weekly = Absence { ..absence, normal: (first_days, second_days.round_up(7) - first_days % 7) }
  boards = -absence.days_into_cycle
  weekdays = Set.of([flights.weekday_of(boards), flights.weekday_of(boards + first_days), extra])
  agreement = Agreement { leave_per_day_aboard: 1, longest_stay: 28 }
  expect_normal_dates(weekly, agreement, [relief()], weekdays.keys())
}
