// Does each job in SPEC.md as another program would, with only the names that the library shows.
import days_owed {
  Agreement, BadCut, BadPayout, Causes, Crew, Day, EarlierCut, Payout, Person, Post, Relief,
  Rotation, Span,
}
import time { Date }

const agreement = Agreement { leave_per_day_aboard: 1, longest_stay: 15 }

fn january(day: Int) -> Day {
  days_owed.day_of(Date.read("2027-01-{day.zero_pad(2)}") else panic("it's a date"))
}

fn span(start: Int, end: Int) -> Span { Span { start: january(start), end: january(end) } }

// Ana's helicopter on the 8th is a day late, and she's back aboard on the 15th.
fn cook() -> Post {
  Post {
    name: "Cook",
    rotation: Rotation { first_boards: january(1), first_days: 7, second_days: 7 },
    first: Person { name: "Ana", stays: [span(1, 9), span(15, 17)] },
    second: Person { name: "Bruno", stays: [span(9, 15)], standby: [span(8, 9)] },
  }
}

test "a caller can classify dates, and find the leave that's cut short and payable" {
  post = cook()
  statement = days_owed.draw_up(agreement, span(1, 17), post, :first)
  expect statement.entries[6..9].map(entry => entry.kind) == [:aboard, :held_aboard, :leave]
  expect statement.account.owed() == 4 and statement.account.payable(january(16)) == 2

  [cut] = statement.account.cuts else panic("one leave was cut short")
  expect "{days_owed.date_of(cut.boarded)}" == "2027-01-15" and cut.owed() == 2
  expect days_owed.explain(cut, statement, post.rotation, :first) == Causes { held_aboard: 1 }
  expect days_owed.draw_up(agreement, span(1, 17), post, :second).entries[7].kind == :standby
}

test "a caller can carry an account into a new period" {
  var post = cook()
  patient = Agreement { ..agreement, make_up_days: 10 }
  closing = days_owed.draw_up(patient, span(1, 17), post, :first).account
  post.first.brought_forward = closing.in_hand
  post.first.cut_short = closing.cuts.map(cut => EarlierCut {
    boarded: cut.boarded,
    days: cut.owed(),
    payable_from: cut.payable_from,
  })

  statement = days_owed.draw_up(agreement, span(17, 20), post, :first)
  [cut] = statement.account.cuts else panic("one cut was carried forward")
  expect cut.made_up == 1 and cut.owed() == 1 and cut.payable_from == january(25)
  expect days_owed.explain(cut, statement, post.rotation, :first)
    == Causes { brought_forward: true }

  // The old period would count that leave twice.
  expect days_owed.draw_up(agreement, span(1, 17), post, :first) fails BadCut.not_before_period(_)
}

test "a caller can keep a relief's leave" {
  rui = Person { name: "Rui", stays: [span(1, 9), span(12, 13)], standby: [span(11, 12)] }
  statement = days_owed.draw_up_relief(agreement, span(1, 17), Relief { person: rui })
  expect statement.entries[7..12].map(entry => entry.kind)
    == [:aboard, :leave, :leave, :standby, :aboard]

  [cut] = statement.account.cuts else panic("one leave was cut short")
  expect cut.owed() == 6 and cut.payable_from == january(12)
  expect days_owed.explain_relief(cut, statement) == Causes { standby: 1 }
}

test "a caller can get handover dates, or the date that nobody can fill" {
  var post = cook()
  plan = days_owed.propose(post, 15, january(17)) else panic("there's a plan")
  expect plan.handovers(post).map(change => (change.day, change.boards))
    == [(january(22), some(:second))]
  expect days_owed.first_gap(post, 15, january(17)) == none

  post.second.training = [span(17, 31)]
  expect days_owed.propose(post, 15, january(17)) == none
  expect days_owed.first_gap(post, 15, january(17)) == january(30)
}

test "a caller can give the pair a least time ashore" {
  // Bruno landed on the 15th, and is due back on the 22nd.
  var post = cook()
  post.first.training = [span(19, 22)]
  expect days_owed.propose(post, 15, january(17), least_ashore: 4) is not none
  expect days_owed.propose(post, 15, january(17), least_ashore: 5) == none
  expect days_owed.first_gap(post, 15, january(17), least_ashore: 5) == january(19)
}

test "a caller can plan a whole crew, with its reliefs" {
  var post = cook()
  post.first.training = [span(19, 22)]
  var crew = Crew {
    agreement: Agreement { ..agreement, least_ashore: 5 },
    period: span(1, 17),
    posts: [post],
  }

  expect days_owed.plan_crew(crew) == [:needs_third_person(january(19))]

  crew.reliefs = [Relief { person: Person { name: "Rui" }, covers: ["Cook"] }]
  [:planned(plan)] = days_owed.plan_crew(crew) else panic("there's a plan")
  handovers = plan.handovers(post, crew.reliefs)
  expect handovers.map(change => (change.day, change.boards))
    == [(january(19), some(:relief(0))), (january(22), some(:second))]
  expect days_owed.person_of(plan.turns[1].who, post, crew.reliefs).name == "Rui"

  crew.reliefs[0].person.training = [span(19, 20)]
  expect days_owed.plan_crew(crew) == [:needs_another_relief(january(19))]
}

test "a caller can give the flight days, for a pair or a crew" {
  // Bruno is due on Friday the 22nd, but isn't free until Saturday.
  var post = cook()
  post.second.training = [span(17, 23)]
  flight_days: days_owed.FlightDays = [:monday, :friday]
  plan =
    days_owed.propose(post, 15, january(17), flight_days: flight_days) else panic("there's a plan")
  expect plan.turns[0].lands == january(25)
  expect days_owed.propose(post, 15, january(17))?.turns[0].lands == january(23)

  crew = Crew { agreement, period: span(1, 17), posts: [post], flight_days }
  expect days_owed.plan_crew(crew) == [:planned(plan)]

  expect days_owed.first_gap(post, 9, january(17)) == none
  expect days_owed.first_gap(post, 9, january(17), flight_days: flight_days) == january(24)
}

test "a caller can tell a missing flight from a missing person" {
  // Ana has a course on Sunday the 17th, which has no flight.
  var post = cook()
  post.first.training = [span(17, 18)]
  var crew = Crew { agreement, period: span(1, 17), posts: [post], flight_days: [:monday, :friday] }
  expect days_owed.plan_crew(crew) == [:needs_special_flight(january(17))]

  crew.posts[0].second.training = [span(17, 18)]
  expect days_owed.plan_crew(crew) == [:needs_third_person(january(17))]
}

test "a caller can tell why records were refused" {
  expect days_owed.read_crew("[]") fails days_owed.Invalid { .. }

  var post = cook()
  post.first.payouts = [Payout { day: january(3), days: 4 }]
  period = span(1, 17)
  expect days_owed.draw_up(agreement, period, post, :first) fails BadPayout.more_than_owed(_, 3)
}
