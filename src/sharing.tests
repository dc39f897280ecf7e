import ./crew { Agreement, Person, Post, Relief }
import ./dates { Span }
import ./worlds { pair, span }

// The records end with day 4, and Ana has been aboard since day 0. Both of the pair have
// the courses, so only a relief can fill those dates.
fn post(name: Str, courses: List<Span>) -> Post {
  var made = Post { ..pair([span(0, 5)], []), name }
  made.first.training = courses
  made.second.training = courses
  made
}

fn relief(stays: List<Span> = [], training: List<Span> = []) -> Relief {
  person = Person { name: "Rui", stays, training }
  Relief { person, covers: ["Cook", "Medic"], aboard_in: "Medic" }
}

// Gives each post's relief turns, or its outcome if it has no plan.
fn shared(posts: List<Post>, reliefs: List<Relief>) -> List<Text> {
  agreement = Agreement { leave_per_day_aboard: 1, longest_stay: 14, least_ashore: 5 }
  plan_crew(Crew { agreement, period: span(0, 5), posts, reliefs }).map(outcome => match outcome {
    :planned(found) => found.turns
      .filter(turn => turn.who is :relief(_))
      .map(turn => "{turn.boarded}-{turn.lands}")
      .join(" ")
    :needs_third_person(day) => "third person on {day}"
    :needs_another_relief(day) => "another relief on {day}"
    :no_way_back => "no way back"
  })
}

test "of two posts that need the one relief at once, the first gets them" {
  posts: List<Post> = [post("Cook", [span(14, 28)]), post("Medic", [span(14, 28)])]
  expect shared(posts, [relief()]) == ["14-28", "another relief on 14"]
  expect shared(posts, [relief(), relief()]) == ["14-28", "14-28"]
}

test "a post fits its relief's stays before, between and after those already planned" {
  cook = post("Cook", [span(42, 56), span(98, 112)])
  medic = post("Medic", [span(14, 28), span(70, 84), span(126, 140)])
  expect shared([cook, medic], [relief()]) == ["42-56 98-112", "14-28 70-84 126-140"]
}

test "the date that's named is the one for the relief who lasts longest" {
  cook = post("Cook", [span(14, 60)])
  busy = relief(training: [span(20, 21)])
  expect shared([cook], [busy]) == ["another relief on 20"]
  expect shared([cook], [busy, relief(), busy]) == ["another relief on 28"]
}

test "a relief who's aboard elsewhere lands on the first date, unless they're already kept on" {
  cook = post("Cook", [span(14, 28)])
  var medic = Post { ..pair([], []), name: "Medic" }
  medic.first.training = [span(0, 14)]
  medic.second.training = [span(0, 14)]
  aboard = relief(stays: [span(0, 5)])
  expect shared([medic, cook], [aboard]) == ["0-14", "another relief on 14"]

  // Now the medic's post can only keep them until five days before the cook's needs them.
  expect shared([cook, medic], [aboard]) == ["14-28", "another relief on 9"]
}
