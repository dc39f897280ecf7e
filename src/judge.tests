// Judges a plan that starts on day 0 by the rules in NOTES.md, a day at a time. It shares no code
// with the search.
import ./crew { Post }
import ./dates { Span }
import ./rotation { Rotation, Side }

// The three things that make a plan less gentle, the most important first.
pub data Score { short_rest: Int = 0, change: Int = 0, drift: Int = 0 }

pub Score is Ordered

// The days that one person has been aboard or ashore in a row. One of the two is always 0.
data Streak { aboard: Int = 0, ashore: Int = 999 }

pub fn has_day(spans: [Span], day: Int) -> Bool { spans.any(each => each.start <= day < each.end) }

fn cycle_days(rotation: Rotation) -> Int { rotation.first_days + rotation.second_days }

pub fn is_due(rotation: Rotation, side: Side, day: Int) -> Bool {
  into_cycle = (day - rotation.first_boards).floor_mod(cycle_days(rotation))
  (into_cycle < rotation.first_days) == (side == :first)
}

pub fn is_due_to_board(rotation: Rotation, side: Side, day: Int) -> Bool {
  is_due(rotation, side, day) and not is_due(rotation, side, day - 1)
}

fn days_off_cycle(rotation: Rotation, side: Side, day: Int) -> Int {
  var off = 0
  while not is_due_to_board(rotation, side, day - off)
      and not is_due_to_board(rotation, side, day + off) {
    off += 1
  }

  off
}

fn Streak.next(self, is_aboard: Bool) -> Streak {
  if is_aboard {
    Streak { aboard: @aboard + 1, ashore: 0 }
  } else {
    Streak { aboard: 0, ashore: @ashore + 1 }
  }
}

// Where the two stand as a date begins.
data Pair { first: Streak, second: Streak }

fn Pair.of(self, side: Side) -> Streak {
  if side == :first { @first } else { @second }
}

fn Pair.next(self, aboard: Side) -> Pair {
  Pair { first: @first.next(aboard == :first), second: @second.next(aboard == :second) }
}

fn recorded_streak(stays: [Span]) -> Streak {
  var streak = Streak {}
  for day in (stays.map(stay => stay.start).min() else 0)..0 {
    streak = streak.next(has_day(stays, day))
  }

  streak
}

fn recorded_pair(post: Post) -> Pair {
  Pair { first: recorded_streak(post.first.stays), second: recorded_streak(post.second.stays) }
}

fn Pair.may_take(self, post: Post, longest: Int, side: Side, day: Int) -> Bool {
  @of(side).aboard < longest and not has_day(post.person(side).training, day)
}

// Adds what it costs for this person to have the post on `day`, and the other to be ashore.
fn Score.after(self, post: Post, pair: Pair, side: Side, day: Int) -> Score {
  // One person's normal time ashore is the other's normal stay.
  other_normal = if side == :first { post.rotation.second_days } else { post.rotation.first_days }
  other_done = pair.of(side.opposite()).aboard
  boards = pair.of(side).aboard == 0
  Score {
    short_rest: @short_rest
      + if boards { max((other_normal + 1) / 2 - pair.of(side).ashore, 0) } else { 0 },
    change: @change + if other_done > 0 { (other_done - other_normal).abs() } else { 0 },
    drift: @drift + if boards { days_off_cycle(post.rotation, side, day) } else { 0 },
  }
}

fn end_of_training(post: Post) -> Int {
  (post.first.training + post.second.training).map(course => max(course.end, 0)).max() else 0
}

// Follows a plan until well into the cycle. Returns none if it breaks a rule.
pub fn follow(
  post: Post,
  longest: Int,
  back_on_cycle: Int,
  is_aboard: fn(Side, Int) -> Bool,
) -> Score? {
  var pair = recorded_pair(post), score = Score {}
  for day in 0..max(back_on_cycle + 20, end_of_training(post)) + 2 * cycle_days(post.rotation) {
    if is_aboard(:first, day) == is_aboard(:second, day) { return none }
    side: Side = if is_aboard(:first, day) { :first } else { :second }
    if not pair.may_take(post, longest, side, day) { return none }
    score = score.after(post, pair, side, day)
    pair = pair.next(side)
  }

  score
}

// The first date from which the cycle has nobody aboard during their training.
fn cycle_is_clear_from(post: Post) -> Int {
  for day in reverse 0..end_of_training(post) {
    if Side.all.any(
      side => is_due(post.rotation, side, day) and has_day(post.person(side).training, day)
    ) {
      return day + 1
    }
  }

  0
}

pub data Outlook { gentlest: Score? = none, first_gap: Int? = none }

// Tries both people on every date, and keeps the gentlest way to each place where the pair can
// stand. It goes forward by days, where the search goes backward by stays.
pub fn try_everything(post: Post, longest: Int) -> Outlook {
  clear = cycle_is_clear_from(post)
  deadline = clear + 8 * cycle_days(post.rotation)
  var reached = Map.of_pairs([(recorded_pair(post), Score {})]), gentlest: Score? = none
  for day in 0..max(deadline, end_of_training(post)) {
    var next = Map<Pair, Score>()
    for pair, so_far in reached {
      for side in Side.all.filter(each => pair.may_take(post, longest, each, day)) {
        score = so_far.after(post, pair, side, day)
        edit best = next.get_or_insert(pair.next(side), score)
        best = min(best, score)

        rejoins = pair.of(side).aboard == 0 and is_due_to_board(post.rotation, side, day)
        if rejoins and clear <= day < deadline { gentlest = min(gentlest else score, score) }
      }
    }

    if next.is_empty() { return Outlook { first_gap: day } }
    reached = next
  }

  Outlook { gentlest }
}
