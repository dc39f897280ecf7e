fn span(start: Day, end: Day) -> Span { Span { start, end } }

// The first person is due aboard on days 0 to 13, and the second on days 14 to 27.
fn pair(first: List<Span>, second: List<Span>) -> Post {
  Post {
    name: "Cook",
    rotation: Rotation { first_boards: 0, first_days: 14, second_days: 14 },
    first: Person { name: "Ana", stays: first },
    second: Person { name: "Bruno", stays: second },
  }
}

fn proposed(post: Post, start: Day, longest: StayLength = 15) -> Text {
  proposal = propose(post, longest, start) else return "none"
  turns = proposal.turns.map(turn => "{post.person(turn.side).name} {turn.boarded}-{turn.lands}, ")
  "{turns.join("")}cycle {proposal.back_on_cycle}"
}

test "a pair that's on its cycle stays on it" {
  expect proposed(pair([span(0, 5)], []), 5) == "Ana 0-14, cycle 14"
  expect proposed(pair([span(0, 14)], []), 14) == "cycle 14"
}

test "a late handover shortens the next stay" {
  expect proposed(pair([span(0, 16)], [span(16, 20)]), 20) == "Bruno 16-28, cycle 28"
}

test "a very late handover is spread out, so that the relief gets half their time ashore" {
  expect proposed(pair([span(0, 24)], [span(24, 25)]), 25) == "Bruno 24-31, Ana 31-42, cycle 42"
}

test "an early recall is taken up as fast as the longest stay allows" {
  post = pair([span(0, 11)], [span(11, 12)])
  expect proposed(post, 12) == "Bruno 11-26, Ana 26-41, Bruno 41-56, cycle 56"
  expect proposed(post, 12, longest: 21) == "Bruno 11-28, cycle 28"
}

test "when stays can't be any longer, they're shortened to reach an earlier cycle" {
  expect proposed(pair([span(-2, 3)], []), 3, longest: 14).ends_with("cycle 28")
}

test "someone who is at or past the limit lands at once" {
  expect proposed(pair([span(0, 15)], []), 15) == "Bruno 15-28, cycle 28"
  expect proposed(pair([span(0, 17)], []), 17) == "Bruno 17-28, cycle 28"
}

test "landing and boarding on one date doesn't restart the count" {
  expect proposed(pair([span(-5, 0), span(0, 10)], []), 10).starts_with("Bruno 10-25")
}

test "an empty post is filled at once, and a doubled one is left to one person" {
  expect proposed(pair([span(0, 14)], []), 16) == "Bruno 16-28, cycle 28"
  expect proposed(pair([span(0, 15)], [span(14, 15)]), 15) == "Bruno 14-28, cycle 28"
  expect proposed(pair([span(0, 15)], [span(0, 15)]), 15) == "none"
}

test "booked training is planned around, even in a later cycle" {
  var post = pair([span(0, 5)], [])
  post.second.training = [span(42, 43)]
  expect proposed(post, 5) == "Ana 0-14, Bruno 14-28, Ana 28-43, Bruno 43-56, cycle 56"
  post.first.training = [span(42, 43)]
  expect proposed(post, 5) == "none"
}

test "there's no plan past the end of the calendar" {
  expect proposed(pair([], []), dates.last_day + 1) == "none"
  expect proposed(pair([span(dates.last_day - 1, dates.last_day)], []), dates.last_day) == "none"
}
