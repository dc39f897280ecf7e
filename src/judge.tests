// Judges a plan that starts on day 0 by the rules in NOTES.md, a day at a time. It shares no code
// with the search.
import ./crew { Crew, Post, Relief }
import ./dates { Span }
import ./flights { FlightDays }
import ./rotation { Rotation, Side }
import ./team { Who }

// A post, with at most one relief who covers it. `planned` has that relief's stays in other posts.
pub data Case {
  post: Post,
  longest: Int,
  least_ashore: Int = 1,
  relief: Relief? = none,
  planned: List<Span> = [],
  has_other_relief: Bool = false,  // Some other relief is in the post, and lands on day 0.
  flight_days: FlightDays = flights.every_day,
}

// The things that make a plan less gentle, the most important first.
pub data Score {
  short_rest: Int = 0,
  upset: Int = 0,
  drift: Int = 0,
  relief_boardings: Int = 0,
  change: Int = 0,
}

pub Score is Ordered

pub fn has_day(spans: [Span], day: Int) -> Bool { spans.any(each => each.start <= day < each.end) }

pub fn has_flight(flight_days: FlightDays, day: Int) -> Bool {
  number = dates.date_of(day).weekday()
  flight_days.any(weekday => Int(weekday) + 1 == number)
}

pub fn flight_from(flight_days: FlightDays, day: Int) -> Int {
  if has_flight(flight_days, day) { day } else { flight_from(flight_days, day + 1) }
}

fn cycle_days(rotation: Rotation) -> Int { rotation.first_days + rotation.second_days }

pub fn is_due(rotation: Rotation, side: Side, day: Int) -> Bool {
  into_cycle = (day - rotation.first_boards).floor_mod(cycle_days(rotation))
  (into_cycle < rotation.first_days) == (side == :first)
}

pub fn is_due_to_board(rotation: Rotation, side: Side, day: Int) -> Bool {
  is_due(rotation, side, day) and not is_due(rotation, side, day - 1)
}

fn days_off_cycle(rotation: Rotation, side: Side, day: Int) -> Int {
  var off = 0
  while not is_due_to_board(rotation, side, day - off)
      and not is_due_to_board(rotation, side, day + off) {
    off += 1
  }

  off
}

// The days that one person has been aboard or ashore in a row. One of the two is always 0.
data Streak { aboard: Int = 0, ashore: Int }

// No rule tells this many days ashore from more.
fn Case.plenty(self) -> Int { max(@post.rotation.first_days, @post.rotation.second_days) }

fn Streak.next(self, is_aboard: Bool, plenty: Int) -> Streak {
  if is_aboard {
    Streak { aboard: @aboard + 1, ashore: 0 }
  } else {
    Streak { ashore: min(@ashore + 1, plenty) }
  }
}

// Where the three stand as a date begins.
data Trio { first: Streak, second: Streak, relief: Streak }

fn Trio.of(self, who: Who) -> Streak {
  match who {
    :first => @first
    :second => @second
    :relief(_) => @relief
  }
}

fn Trio.next(self, case: Case, aboard: Who) -> Trio {
  Trio {
    first: @first.next(aboard == :first, case.plenty()),
    second: @second.next(aboard == :second, case.plenty()),
    relief: @relief.next(aboard is :relief(_), case.least_ashore),
  }
}

fn Case.recorded_streak(self, stays: [Span]) -> Streak {
  var streak = Streak { ashore: @plenty() }
  for day in (stays.map(stay => stay.start).min() else 0)..0 {
    streak = streak.next(has_day(stays, day), @plenty())
  }

  streak
}

fn Case.recorded(self) -> Trio {
  var relief = @recorded_streak(@relief.map(each => each.person.stays) else [])

  // One who's aboard in another post lands on the first flight.
  if @relief?.aboard_in != @post.name and relief.aboard > 0 {
    relief = Streak { ashore: -flight_from(@flight_days, 0) }
  }

  Trio {
    first: @recorded_streak(@post.first.stays),
    second: @recorded_streak(@post.second.stays),
    relief,
  }
}

fn Case.is_free(self, who: Who, day: Int) -> Bool {
  if who == :first { return not has_day(@post.first.training, day) }
  if who == :second { return not has_day(@post.second.training, day) }
  relief = @relief else return false
  lands = flight_from(@flight_days, day + 1)
  not has_day(relief.person.training, day)
    and @planned.all(stay => stay.start - lands >= @least_ashore or day - stay.end >= @least_ashore)
}

// Someone has to board or land, if this person is to have the post alone.
fn Trio.needs_flight(self, case: Case, who: Who, day: Int) -> Bool {
  everyone.any(each => (@of(each).aboard > 0) != (each == who))
    or (day == 0 and case.has_other_relief)
}

fn Trio.may_take(self, case: Case, who: Who, day: Int) -> Bool {
  streak = @of(who)
  streak.aboard < case.longest
    and (streak.aboard > 0 or streak.ashore >= case.least_ashore)
    and case.is_free(who, day)
    and (not @needs_flight(case, who, day) or has_flight(case.flight_days, day))
}

// Adds what it costs for this person to have the post on `day`, and the others to be ashore.
fn Score.after(self, case: Case, trio: Trio, who: Who, day: Int) -> Score {
  rotation = case.post.rotation
  relief_lands =
    (trio.relief.aboard > 0 and who is not :relief(_)) or (day == 0 and case.has_other_relief)
  var score = self
  for (side, each, aboard, ashore) in [
    (Side.first, Who.first, rotation.first_days, rotation.second_days),
    (Side.second, Who.second, rotation.second_days, rotation.first_days),
  ] {
    streak = trio.of(each)
    if each == who and streak.aboard == 0 {
      score.short_rest += max((ashore + 1) / 2 - streak.ashore, 0)
      if relief_lands { score.upset += max(ashore - streak.ashore, 0) }
      score.drift += days_off_cycle(rotation, side, day)
    } else if each != who and streak.aboard > 0 {
      score.change += (streak.aboard - aboard).abs()
      score.upset += (streak.aboard - aboard).abs()
    }
  }

  if who is :relief(_) {
    score.upset += 1
    if trio.relief.aboard == 0 { score.relief_boardings += 1 }
  }

  score
}

fn end_of_training(post: Post) -> Int {
  (post.first.training + post.second.training).map(course => max(course.end, 0)).max() else 0
}

// Here the case's relief is always number 0.
const everyone: List<Who> = [:first, :second, :relief(0)]

// Follows a plan until well into the cycle. Returns none if it breaks a rule.
pub fn follow(case: Case, back_on_cycle: Int, is_aboard: fn(Who, Int) -> Bool) -> Score? {
  rotation = case.post.rotation
  var trio = case.recorded(), score = Score {}
  for day in 0..max(back_on_cycle + 20, end_of_training(case.post)) + 2 * cycle_days(rotation) {
    [who] = everyone.filter(each => is_aboard(each, day)) else return none
    if not trio.may_take(case, who, day) { return none }
    score = score.after(case, trio, who, day)
    trio = trio.next(case, who)
  }

  score
}

// The first date from which the cycle has nobody aboard during their training.
fn cycle_is_clear_from(post: Post) -> Int {
  for day in reverse 0..end_of_training(post) {
    if Side.all.any(
      side => is_due(post.rotation, side, day) and has_day(post.person(side).training, day)
    ) {
      return day + 1
    }
  }

  0
}

// The picture has a letter for each date through the return to the cycle. It's A, B or R for
// whoever opens or boards, and a dash otherwise, so of two tied plans the one that sorts first is
// preferred.
pub data Way { score: Score = Score {}, picture: Text = "" }

pub Way is Ordered

pub fn letter_of(who: Who) -> Str {
  match who {
    :first => "A"
    :second => "B"
    :relief(_) => "R"
  }
}

pub data Outlook { gentlest: Way? = none, first_gap: Int? = none }

// With days that have no flight, a gap can be many stays after anyone's last booking.
fn Case.looks_until(self) -> Int {
  if @flight_days.size == 7 { return end_of_training(@post) + 4 * @longest }
  booked = (@relief.map(relief => relief.person.training) else []) + @planned
  max(end_of_training(@post), booked.map(each => each.end).max() else 0) + 12 * @longest
}

// Tries each person on every date, and keeps the gentlest way to each place where they can stand.
// It goes forward by days, where the search goes backward by stays.
pub fn try_everything(case: Case) -> Outlook {
  rotation = case.post.rotation
  clear = cycle_is_clear_from(case.post)
  deadline = clear + 8 * cycle_days(rotation)
  var reached = Map.of_pairs([(case.recorded(), Way {})]), gentlest: Way? = none
  for day in 0..max(deadline, case.looks_until()) {
    var next = Map<Trio, Way>()
    for trio, so_far in reached {
      for who in everyone.filter(each => trio.may_take(case, each, day)) {
        boards = trio.of(who).aboard == 0
        way = Way {
          score: so_far.score.after(case, trio, who, day),
          picture: so_far.picture + if boards or day == 0 { letter_of(who) } else { "-" },
        }

        edit best = next.get_or_insert(trio.next(case, who), way)
        if way < best { best = way }

        is_normal =
          Side.all.any(side => Who.of(side) == who and is_due_to_board(rotation, side, day))
        if boards and is_normal and clear <= day < deadline {
          if gentlest is some(other) and other <= way { continue }
          gentlest = way
        }
      }
    }

    if next.is_empty() { return Outlook { first_gap: day } }
    reached = next
  }

  Outlook { gentlest }
}

// What a post should be told. With a plan, `relief` is the one who has its picture's R.
pub data Verdict {
  way: Way? = none,
  relief: Size? = none,
  gaps: List<Int?> = [],
  daily_gaps: List<Int?> = [],  // What `gaps` would be with a flight every day.
  pair_gap: Int? = none,
}

// The stays that a picture gives its relief.
fn relief_stays(picture: Str) -> List<Span> {
  var stays = List<Span>()
  for day, letter in picture.bytes {
    if letter != 'R' { continue }
    stays.push(Span { start: day, end: picture.skip(day + 1, "-") })
  }

  stays
}

// Counts the reliefs who are in the post as the records end.
fn count_in_post(reliefs: [Relief], post: Post) -> Int {
  reliefs.count(relief => relief.aboard_in == post.name and has_day(relief.person.stays, -1))
}

// Puts one post to the judge, with one of the crew's reliefs or none.
fn case_of(crew: Crew, post: Post, relief: Relief? = none, planned: List<Span> = []) -> Case {
  own = relief.map(each => count_in_post([each], post)) else 0
  Case {
    post,
    longest: crew.agreement.longest_stay,
    least_ashore: crew.agreement.least_ashore,
    relief,
    planned,
    has_other_relief: count_in_post(crew.reliefs, post) > own,
    flight_days: crew.flight_days,
  }
}

// Gives the first gap with each relief who covers the post, or just the pair's if there are none.
fn gaps_of(crew: Crew, post: Post, planned: [List<Span>]) -> List<Int?> {
  var cases = List<Case>()
  for at, relief in crew.reliefs {
    if relief.covers.has(post.name) { cases.push(case_of(crew, post, relief, planned[at])) }
  }

  if cases.is_empty() { cases.push(case_of(crew, post)) }
  cases.map(case => try_everything(case).first_gap)
}

// Lets each post choose in turn, and gives each relief's planned stays too.
fn choose_in(crew: Crew, order: [Int], alone: [Outlook]) -> (List<Verdict>, List<List<Span>>) {
  var verdicts =
    alone.map(outlook => Verdict { way: outlook.gentlest, pair_gap: outlook.first_gap })
  var planned = List.filled(crew.reliefs.size, List<Span>())
  for post in order {
    edit verdict = verdicts[post]
    for at, relief in crew.reliefs {
      if not relief.covers.has(crew.posts[post].name) { continue }
      way = try_everything(case_of(crew, crew.posts[post], relief, planned[at])).gentlest
        else continue
      if verdict.way is some(best) and best.score <= way.score { continue }
      verdict.way = way
      verdict.relief = at
    }

    if verdict.way is some(way) and verdict.relief is some(at) {
      planned[at].append(relief_stays(way.picture))
    }
  }

  (verdicts, planned)
}

// Keeps the better of two rounds. For a post with no plan, the gaps take all the plans as fixed.
pub fn share_out(crew: Crew) -> List<Verdict> {
  alone = crew.posts.map(post => try_everything(case_of(crew, post)))
  order = List
    .filled_by(crew.posts.size, post => Int(post))
    .sorted_by(post => alone[post].gentlest is not none)
  var (verdicts, planned) = choose_in(crew, order, alone)

  second_order = order.sorted_by(post => {
    is_covered = crew.reliefs.any(relief => relief.covers.has(crew.posts[post].name))
    if is_covered and verdicts[post].way is none { post } else { crew.posts.size }
  })

  (again, replanned) = choose_in(crew, second_order, alone)
  if again.count(each => each.way is none) < verdicts.count(each => each.way is none) {
    (verdicts, planned) = (again, replanned)
  }

  for post, edit verdict in verdicts {
    if verdict.way is not none { continue }
    verdict.gaps = gaps_of(crew, crew.posts[post], planned)
    daily = Crew { ..crew, flight_days: flights.every_day }
    verdict.daily_gaps = gaps_of(daily, crew.posts[post], planned)
  }

  verdicts
}
