import ./crew { Person, Post, Relief }
import ./judge { Case }
import ./worlds { Timetable, Wider, pair, span, twice_weekly, with_attempt }

fn gap_in(case: Case, start: Day) -> Day? { with_attempt(case, start, each => first_gap(each)) }

fn alone(post: Post) -> Case { Case { post, longest: 15 } }

test "finds the first date that neither can fill" {
  expect gap_in(alone(pair([span(0, 15)], [span(0, 15)])), 15) == 15
  var post = pair([span(0, 5)], [])
  expect gap_in(alone(post), 5) == none
  post.second.training = [span(3, 16)]
  expect gap_in(alone(post), 5) == 15
  post.second.training = [span(100, 115)]
  expect gap_in(alone(post), 5) == none
  post.second.training = [span(100, 116)]
  expect gap_in(alone(post), 5) == 115
}

test "the least time ashore can leave a gap with no training at all" {
  // Ana has to land on day 15, and Bruno landed on day 12.
  post = pair([span(0, 13)], [span(10, 12)])
  expect gap_in(Case { ..alone(post), least_ashore: 3 }, 13) == none
  expect gap_in(Case { ..alone(post), least_ashore: 4 }, 13) == 15
}

test "a relief fills in for as long as their other stays allow" {
  var post = pair([span(0, 5)], [])
  post.first.training = [span(10, 40)]
  post.second.training = [span(0, 40)]
  case = Case {
    ..alone(post),
    least_ashore: 3,
    relief: Relief { person: Person { name: "Rui" }, covers: ["Cook"] },
  }

  expect gap_in(case, 5) == 25
  expect gap_in(Case { ..case, planned: [span(20, 22)] }, 5) == 17
  expect gap_in(Case { ..case, planned: [span(5, 8)] }, 5) == 10
}

test "with a relief and a least time ashore, no gap is earlier or later" (wider: Wider) {
  expect gap_in(wider.case(), 0) == judge.try_everything(wider.case()).first_gap
}

test "someone who has no flight out can't fill a date" {
  // Bruno is free from Friday, and Ana's last day is that Friday.
  var post = pair([span(1, 5)], [])
  post.second.training = [span(5, 15)]
  expect gap_in(alone(post), 5) == none
  expect gap_in(twice_weekly(alone(post)), 5) == 16
}

test "a first date with no flight is a gap, unless one person is in the post and can stay" {
  expect gap_in(twice_weekly(alone(pair([span(0, 5)], []))), 5) == none
  expect gap_in(twice_weekly(alone(pair([], []))), 5) == 5
  expect gap_in(twice_weekly(alone(pair([span(0, 5)], [span(4, 5)]))), 5) == 5
  expect gap_in(twice_weekly(alone(pair([span(0, 15)], []))), 15) == 15
}

test "with no training, it can take many stays to meet a day with no flight" {
  // Every stay lasts three days, so the seventh handover is the first on a Thursday.
  case = Case {
    post: pair([span(0, 1)], []),
    longest: 3,
    least_ashore: 3,
    flight_days: [:friday, :saturday, :sunday, :monday, :tuesday, :wednesday],
  }

  expect gap_in(case, 1) == 21
}

test "with flight days, no gap is earlier or later" (wider: Wider, timetable: Timetable) {
  set_time_limit(120s)
  case = timetable.case(wider.case())
  expect gap_in(case, 0) == judge.try_everything(case).first_gap
}
