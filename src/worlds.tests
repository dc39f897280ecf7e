// Generates small posts and reliefs, whose plans start on day 0.
import ./attempt { Attempt }
import ./crew { Agreement, Crew, Person, Post, Relief }
import ./dates { Span }
import ./flights { FlightDays, Weekday }
import ./judge { Case }
import ./plan { Limits, Turn }
import ./rotation { Rotation, StayLength }
import ./team { Team }

type Short = Int where 1 <= it <= 4
type Near = Int where 0 <= it <= 11
type Slack = Int where 0 <= it <= 2
type Run { distance: Near, days: Short }
type Runs = List<Run> where it.size <= 2
type Worker { stays: Runs, training: Runs }

fn Run.before_start(self) -> Span {
  Span { start: -(@distance / 3) - @days, end: -(@distance / 3) }
}

fn Run.near_start(self) -> Span { Span { start: @distance - 2, end: @distance - 2 + @days } }

fn Worker.person(self, name: Str) -> Person {
  Person {
    name,
    stays: @stays.map(run => run.before_start()),
    training: @training.map(run => run.near_start()),
  }
}

pub type World {
  normal: (Short, Short),
  slack: Slack,
  first_boards: Near,
  workers: (Worker, Worker),
}

pub fn World.longest(self) -> StayLength { max(@normal.0, @normal.1) + @slack }

pub fn World.post(self, name: Str = "Cook") -> Post {
  Post {
    name,
    rotation: Rotation {
      first_boards: @first_boards,
      first_days: @normal.0,
      second_days: @normal.1,
    },
    first: @workers.0.person("{name}-1"),
    second: @workers.1.person("{name}-2"),
  }
}

pub fn World.case(self) -> Case { Case { post: @post(), longest: @longest() } }

// A relief, who may have stays planned in other posts.
type Helper { worker: Worker, is_here: Bool, planned: Runs }

// A world with a least time ashore, and perhaps a relief, or another who has to land.
pub type Wider { world: World, least_ashore: Short, helper: Helper?, has_other_relief: Bool }

pub fn Wider.case(self) -> Case {
  post = @world.post()
  Case {
    post,
    longest: @world.longest(),
    least_ashore: min(@least_ashore, min(@world.normal.0, @world.normal.1)),
    relief: @helper.map(helper => Relief {
      person: helper.worker.person("Rui"),
      covers: [post.name],
      aboard_in: if helper.is_here { post.name } else { "Medic" },
    }),
    planned: @helper.map(helper => helper.planned.map(run => run.near_start())) else [],
    has_other_relief: @has_other_relief,
  }
}

// A relief who covers all the posts but the one that `skips` picks, if there's such a post.
type Spare { worker: Worker, skips: Short, last_post: Near }
type Spares = List<Spare> where it.size <= 2
type Worlds = List<World> where 1 <= it.size <= 3

pub type Fleet { worlds: Worlds, spares: Spares, least_ashore: Short }

pub fn Fleet.crew(self) -> Crew {
  var agreement = Agreement {
    leave_per_day_aboard: 1,
    longest_stay: 1,
    least_ashore: @least_ashore,
  }

  var posts = List<Post>(), reliefs = List<Relief>()
  for at, world in @worlds {
    agreement.longest_stay = max(agreement.longest_stay, world.longest())
    agreement.least_ashore = min(agreement.least_ashore, min(world.normal.0, world.normal.1))
    posts.push(world.post("Post{at}"))
  }

  for at, spare in @spares {
    reliefs.push(Relief {
      person: spare.worker.person("Relief{at}"),
      covers: posts.map(post => post.name).filter(name => name != "Post{4 - spare.skips}"),
      aboard_in: posts[spare.last_post % posts.size].name,
    })
  }

  Crew { agreement, period: Span { start: -1, end: 0 }, posts, reliefs }
}

// Two posts that compete for their reliefs. The cook's pair are both away for longer than a relief
// can stay, and at about the same time the medic's are both away for one day.
pub type Shortage {
  normal: (Short, Short),
  least_ashore: Short,
  cook_empties: Near,
  medic_empties: Short,
  is_aboard_as_cook: Bool,
  is_cook_first: Bool,
  has_two_reliefs: Bool,
}

fn Shortage.post(self, name: Str, course: Span) -> Post {
  Post {
    name,
    rotation: Rotation { first_boards: 0, first_days: @normal.0, second_days: @normal.1 },
    first: Person { name: "{name}-1", training: [course] },
    second: Person { name: "{name}-2", training: [course] },
  }
}

pub fn Shortage.crew(self) -> Crew {
  agreement = Agreement {
    leave_per_day_aboard: 1,
    longest_stay: 6,
    least_ashore: min(@least_ashore, min(@normal.0, @normal.1)),
  }

  cook = @post("Cook", span(@cook_empties, @cook_empties + 7))
  day = @cook_empties + @medic_empties
  medic = @post("Medic", span(day, day + 1))
  rui = Person { name: "Rui", stays: if @is_aboard_as_cook { [span(-1, 0)] } else { [] } }
  var reliefs: List<Relief> = [Relief { person: rui, covers: ["Cook", "Medic"], aboard_in: "Cook" }]
  if @has_two_reliefs {
    leo = Person { name: "Leo", training: [span(@cook_empties + 2, @cook_empties + 3)] }
    reliefs.push(Relief { person: leo, covers: ["Cook"] })
  }

  posts: List<Post> = if @is_cook_first { [cook, medic] } else { [medic, cook] }
  Crew { agreement, period: span(-1, 0), posts, reliefs }
}

// One or both of a pair are away for a day or two.
type Outing { after: Slack, is_two_days: Bool, is_first_alone: Bool }

// Four posts want a relief at about the same time, and three reliefs each cover some of them. So
// the order of choosing often decides who gets a plan.
pub type Rivalry { outings: [Outing; 4], covers: [[Bool; 4]; 3] }

pub fn Rivalry.crew(self) -> Crew {
  var posts = List<Post>(), reliefs = List<Relief>()
  for at, outing in @outings {
    course = span(outing.after, outing.after + if outing.is_two_days { 2 } else { 1 })
    posts.push(Post {
      name: "Post{at}",
      rotation: Rotation { first_boards: 0, first_days: 2, second_days: 2 },
      first: Person { name: "Post{at}-1", training: [course] },
      second: Person {
        name: "Post{at}-2",
        training: if outing.is_first_alone { [] } else { [course] },
      },
    })
  }

  for at, marks in @covers {
    var relief = Relief { person: Person { name: "Relief{at}" } }
    for nth, post in posts {
      if marks[nth] { relief.covers.push(post.name) }
    }

    reliefs.push(relief)
  }

  agreement = Agreement { leave_per_day_aboard: 1, longest_stay: 3, least_ashore: 2 }
  Crew { agreement, period: span(-1, 0), posts, reliefs }
}

type Stretch = Int where 0 <= it <= 6
type Extras = List<Weekday> where it.size <= 3

// Fits a world to a helicopter that doesn't fly every day. Its posts get a rotation of one or two
// weeks, with flights for its handovers and on a few other weekdays.
pub type Timetable {
  first_boards: Stretch,
  first_days: Short,
  stretch: Stretch,
  slack: Slack,
  least_ashore: Stretch,
  extras: Extras,
  is_manned: Bool,  // Few plans could otherwise begin on a day with no flight.
}

fn Timetable.rotation(self) -> Rotation {
  first_days = @first_days + @stretch
  cycle_days = if first_days < 7 { 7 } else { 14 }
  Rotation { first_boards: @first_boards, first_days, second_days: cycle_days - first_days }
}

fn Timetable.flight_days(self) -> FlightDays {
  Rotation { first_boards, first_days, .. } = @rotation()
  var weekdays = copy @extras
  for day in [first_boards, first_boards + first_days] { weekdays.push(flights.weekday_of(day)) }
  Set.of(weekdays).keys()
}

fn Timetable.agreement(self) -> Agreement {
  Rotation { first_days, second_days, .. } = @rotation()
  Agreement {
    leave_per_day_aboard: 1,
    longest_stay: max(first_days, second_days) + @slack,
    least_ashore: max(min(first_days, second_days) - @least_ashore, 1),
  }
}

fn Timetable.post(self, post: Post, has_relief_aboard: Bool) -> Post {
  var fitted = Post { ..post, rotation: @rotation() }
  if not @is_manned { return fitted }

  fitted.first.stays.retain(stay => stay.end < 0)
  fitted.second.stays.retain(stay => stay.end < 0)
  if not has_relief_aboard { fitted.first.stays.push(span(-1, 0)) }
  fitted
}

fn is_in(relief: Relief, post: Post) -> Bool {
  relief.aboard_in == post.name and judge.has_day(relief.person.stays, -1)
}

pub fn Timetable.case(self, case: Case) -> Case {
  has_relief_aboard = case.relief is some(relief) and is_in(relief, case.post)
  Case {
    ..case,
    post: @post(case.post, has_relief_aboard),
    longest: @agreement().longest_stay,
    least_ashore: @agreement().least_ashore,
    has_other_relief: case.has_other_relief and not @is_manned,
    flight_days: @flight_days(),
  }
}

pub fn Timetable.crew(self, crew: Crew) -> Crew {
  posts = crew.posts.map(post => @post(post, crew.reliefs.any(relief => is_in(relief, post))))
  Crew { ..crew, agreement: @agreement(), posts, flight_days: @flight_days() }
}

// Puts the judge's case to the real code.
pub fn with_attempt<T: Owned>(case: Case, start: dates.Day, use: fn(Attempt) -> T) -> T {
  var reliefs: List<Relief> = if case.relief is some(relief) { [relief] } else { [] }
  if case.has_other_relief {
    person = Person { name: "Leo", stays: [span(start - 1, start)] }
    reliefs.push(Relief { person, aboard_in: case.post.name })
  }

  elsewhere =
    case.planned.map(stay => Turn { who: :relief(0), boarded: stay.start, lands: stay.end })
  use(Attempt {
    team: Team { post: case.post, reliefs },
    limits: Limits {
      longest: case.longest,
      least_ashore: case.least_ashore,
      elsewhere,
      flight_days: case.flight_days,
    },
    start,
    relief: case.relief.map(_ => Size(0)),
  })
}

// The first person is due aboard on days 0 to 13, and the second on days 14 to 27.
pub fn pair(first: List<Span>, second: List<Span>) -> Post {
  Post {
    name: "Cook",
    rotation: Rotation { first_boards: 0, first_days: 14, second_days: 14 },
    first: Person { name: "Ana", stays: first },
    second: Person { name: "Bruno", stays: second },
  }
}

// That pair's normal handovers are on Thursdays, and day 4 is a Monday.
pub fn twice_weekly(case: Case) -> Case { Case { ..case, flight_days: [:monday, :thursday] } }

pub fn span(start: dates.Day, end: dates.Day) -> Span { Span { start, end } }
