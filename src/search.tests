import ./crew { Person, Relief }
import ./gap
import ./judge { Case, Score, has_day }
import ./rotation { StayLength }
import ./samples { Sample }
import ./team { Who }
import ./worlds { Timetable, Wider, World, pair, span, twice_weekly, with_attempt }

fn plan_for(case: Case, start: Day) -> Plan? {
  with_attempt(case, start, each => propose(each)?.plan)
}

fn describe(case: Case, start: Day) -> Text {
  proposal = plan_for(case, start) else return "none"
  turns = proposal.turns.map(turn => {
    name = if turn.who is :relief(_) {
      "Rui"
    } else {
      Team { post: case.post }.person(turn.who).name
    }

    "{name} {turn.boarded}-{turn.lands}, "
  })

  "{turns.join("")}cycle {proposal.back_on_cycle}"
}

fn proposed(post: Post, start: Day, longest: StayLength = 15) -> Text {
  describe(Case { post, longest }, start)
}

test "a pair that's on its cycle stays on it" {
  expect proposed(pair([span(0, 5)], []), 5) == "Ana 0-14, cycle 14"
  expect proposed(pair([span(0, 14)], []), 14) == "cycle 14"
}

test "a late handover shortens the next stay" {
  expect proposed(pair([span(0, 16)], [span(16, 20)]), 20) == "Bruno 16-28, cycle 28"
}

test "a very late handover is spread out, so that the one who was held gets half their rest" {
  expect proposed(pair([span(0, 24)], [span(24, 25)]), 25) == "Bruno 24-31, Ana 31-42, cycle 42"
}

test "half of an odd time ashore is rounded up" {
  var post = pair([span(0, 12)], [span(12, 13)])
  post.rotation = Rotation { first_boards: 0, first_days: 7, second_days: 7 }
  expect proposed(post, 13, longest: 8) == "Bruno 12-16, Ana 16-21, cycle 21"
}

test "an early recall is taken up as fast as the longest stay allows" {
  post = pair([span(0, 11)], [span(11, 12)])
  expect proposed(post, 12) == "Bruno 11-26, Ana 26-41, Bruno 41-56, cycle 56"
  expect proposed(post, 12, longest: 21) == "Bruno 11-28, cycle 28"
}

test "when stays can't be any longer, they're shortened to reach an earlier cycle" {
  expect proposed(pair([span(-2, 3)], []), 3, longest: 14).ends_with("cycle 28")
}

test "someone who is at or past the limit lands at once" {
  expect proposed(pair([span(0, 15)], []), 15) == "Bruno 15-28, cycle 28"
  expect proposed(pair([span(0, 17)], []), 17) == "Bruno 17-28, cycle 28"
}

test "landing and boarding on one date doesn't restart the count" {
  expect proposed(pair([span(-5, 0), span(0, 10)], []), 10).starts_with("Bruno 10-25")
}

test "an empty post is filled at once, and a doubled one is left to one person" {
  expect proposed(pair([span(0, 14)], []), 16) == "Bruno 16-28, cycle 28"
  expect proposed(pair([span(0, 15)], [span(14, 15)]), 15) == "Bruno 14-28, cycle 28"
  expect proposed(pair([span(0, 15)], [span(0, 15)]), 15) == "none"
}

test "booked training is planned around, even in a later cycle" {
  var post = pair([span(0, 5)], [])
  post.second.training = [span(42, 43)]
  expect proposed(post, 5) == "Ana 0-14, Bruno 14-28, Ana 28-43, Bruno 43-56, cycle 56"
  post.first.training = [span(42, 43)]
  expect proposed(post, 5) == "none"
}

test "there's no plan past the end of the calendar" {
  expect proposed(pair([], []), dates.last_day + 1) == "none"
  expect proposed(pair([span(dates.last_day - 1, dates.last_day)], []), dates.last_day) == "none"
}

test "of two plans that change stays as much, the one nearer the normal dates is taken" {
  // Bruno is 3 days late. Shortening Ana's next stay would change as much, but later.
  expect proposed(pair([span(0, 17)], [span(17, 18)]), 18) == "Bruno 17-28, cycle 28"

  // Bruno is 2 days early, and only one can be made good in each stay.
  expect proposed(pair([span(0, 12)], [span(12, 13)]), 13) == "Bruno 12-27, Ana 27-42, cycle 42"
}

test "a tie goes to the later handover, and an empty post to the first person" {
  // Ana 14-21 and Bruno 21-28 would be just as gentle.
  expect proposed(pair([span(14, 15)], [span(0, 14)]), 15, longest: 21)
    == "Ana 14-35, Bruno 35-56, cycle 56"

  // So would Bruno 7-28.
  expect proposed(pair([], []), 7, longest: 21) == "Ana 7-14, cycle 14"
}

test "nobody boards before they've had the least time ashore" {
  // Bruno landed on day 12, and his turn begins on day 14.
  case = Case { post: pair([span(0, 13)], [span(10, 12)]), longest: 15, least_ashore: 3 }
  expect describe(case, 13) == "Ana 0-15, Bruno 15-28, cycle 28"
  expect describe(Case { ..case, least_ashore: 4 }, 13) == "none"
}

fn with_rui(post: Post, stays: List<Span> = []) -> Case {
  relief = Relief { person: Person { name: "Rui", stays }, covers: ["Cook"], aboard_in: "Cook" }
  Case { post, longest: 15, least_ashore: 3, relief }
}

test "a relief does a stay that's missed, and hands over to whoever is due" {
  var post = pair([span(0, 5)], [])
  post.second.training = [span(14, 28)]
  expect describe(with_rui(post), 5) == "Ana 0-14, Rui 14-28, cycle 28"
}

test "a relief isn't used when the pair are as well off alone" {
  expect describe(with_rui(pair([span(0, 5)], [])), 5) == "Ana 0-14, cycle 14"
}

test "a relief who's aboard is kept on, but not past the longest stay" {
  var post = pair([], [])
  post.first.training = [span(0, 14)]
  expect describe(with_rui(post, [span(0, 5)]), 5) == "Rui 0-14, cycle 14"
  expect describe(with_rui(post, [span(-4, 5)]), 5).starts_with("Rui -4-11, Bruno 11-")
}

test "with no flight on the first date, a plan can only keep on someone who's there alone" {
  kept_on = twice_weekly(Case { post: pair([span(0, 15)], []), longest: 18 })
  expect describe(kept_on, 15) == "Ana 0-18, Bruno 18-28, cycle 28"
  expect describe(Case { ..kept_on, longest: 17 }, 15) == "none"

  empty = Case { ..kept_on, post: pair([span(0, 14)], []) }
  expect describe(empty, 15) == "none"
  expect describe(empty, 18) == "Bruno 18-28, cycle 28"

  doubled = Case { ..kept_on, post: pair([span(0, 15)], [span(14, 15)]) }
  expect describe(doubled, 15) == "none"
  expect describe(Case { ..kept_on, has_other_relief: true }, 15) == "none"
  expect describe(twice_weekly(with_rui(pair([], []), [span(0, 5)])), 5) == "Rui 0-14, cycle 14"
}

// The rest of these tests are on generated posts.

fn is_aboard(post: Post, proposal: Plan, who: Who, day: Int) -> Bool {
  if day < 0 { return has_day(Team { post }.person(who).stays, day) }
  if day < proposal.back_on_cycle {
    return proposal.turns.any(turn => turn.who == who and turn.boarded <= day < turn.lands)
  }

  Side.all.any(side => Who.of(side) == who and judge.is_due(post.rotation, side, day))
}

fn follow(case: Case, proposal: Plan) -> Score? {
  judge.follow(case, proposal.back_on_cycle, (who, day) => is_aboard(case.post, proposal, who, day))
}

// Draws a plan as the judge does.
fn picture_of(post: Post, proposal: Plan) -> Text {
  var picture = ""
  for turn in proposal.turns {
    picture.add(judge.letter_of(turn.who) + "-".repeat(turn.lands - max(turn.boarded, 0) - 1))
  }

  picture + if judge.is_due(post.rotation, :first, proposal.back_on_cycle) { "A" } else { "B" }
}

// The plan is the judge's, even in a tie, and so is the first gap.
fn expect_the_judges_plan(case: Case) {
  outlook = judge.try_everything(case)
  proposal = plan_for(case, 0)
  expect proposal.map(each => picture_of(case.post, each)) == outlook.gentlest?.picture
  expect with_attempt(case, 0, each => gap.first_gap(each)) == outlook.first_gap

  if proposal is some(found) {
    expect follow(case, found) == outlook.gentlest?.score
  } else if case.least_ashore == 1 and case.flight_days == flights.every_day {
    // Eight cycles are then always enough, but stays of just one day can never get back in step.
    expect outlook.first_gap is not none or case.longest == 1
  }
}

test "in a small world, no plan is gentler and no gap is earlier" (world: World) {
  expect_the_judges_plan(world.case())
}

test "on stays of up to five weeks, no plan is gentler and no gap is earlier" (sample: Sample) {
  set_time_limit(120s)
  expect_the_judges_plan(Case { post: sample.post(), longest: sample.longest() })
}

test "with a relief and a least time ashore, the plan is the best, even in a tie" (wider: Wider) {
  set_time_limit(120s)
  expect_the_judges_plan(wider.case())
}

test "with flight days, the plan is the best of those that keep to them" (
  wider: Wider,
  timetable: Timetable,
) {
  set_time_limit(120s)
  expect_the_judges_plan(timetable.case(wider.case()))
}

type Rest = Int where 1 <= it <= 14
type Soon = Int where 0 <= it <= 40

test "on 14 and 14, the plan with a relief is the best" (
  least_ashore: Rest,
  late: Rest,
  done: Rest,
  courses: [(Soon, Rest); 3],
) {
  set_time_limit(120s)
  var post = pair([span(-done - 14 - late, -done)], [span(-done, 0)])
  post.rotation.first_boards = -done - 14 - late
  [first, second, own] =
    courses.map(((from, days)) => span(from, from + days)) else panic("there are three")
  post.first.training = [first]
  post.second.training = [second]
  relief = Relief { person: Person { name: "Rui", training: [own] }, covers: ["Cook"] }
  expect_the_judges_plan(Case { post, longest: 15, least_ashore, relief })
}

test "carrying out the listed handovers follows the plan" (world: World) {
  post = world.post()
  proposal = plan_for(world.case(), 0) else return
  handovers = proposal.handovers(post)
  for side in Side.all {
    var is_there = false, run = 0
    for day in -8..=proposal.back_on_cycle {
      if day < 0 { is_there = has_day(post.person(side).stays, day) }
      for change in handovers.filter(each => each.day == day) {
        if change.lands is some(leaving) and leaving.who == Who.of(side) {
          expect is_there and leaving.days_aboard == run
          is_there = false
        }

        if change.boards == Who.of(side) {
          expect not is_there
          is_there = true
        }
      }

      expect is_there == is_aboard(post, proposal, Who.of(side), day)
      run = if is_there { run + 1 } else { 0 }
    }
  }
}

test "no plan of up to three turns is gentler than the one proposed" (world: World) {
  best = plan_for(world.case(), 0)
    .map(proposal => follow(world.case(), proposal) else panic("it's safe"))
  for opener in Side.all {
    for code in 0..7 * 7 * 7 {
      var turns = List<Turn>(), side = opener, day = 0
      for days in [code % 7, code / 7 % 7, code / 49].filter(each => each > 0) {
        turns.push(Turn { who: Who.of(side), boarded: day, lands: day + days })
        day += days
        side = side.opposite()
      }

      if world.post().rotation.days_into_cycle(side, day) != 0 { continue }
      other = follow(world.case(), Plan { start: 0, turns, back_on_cycle: day }) else continue
      expect best is some(cost) and cost <= other
    }
  }
}
