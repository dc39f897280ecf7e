import ./crew { EarlierCut }
import ./pictures { on_rotation, person_from, picture_of }
import ./rotation { Side }
import ./samples { Sample }

const day_for_day = Agreement { leave_per_day_aboard: 1, longest_stay: 6 }

fn statement_of(
  person: Person,
  start: Day,
  end: Day,
  agreement: Agreement = day_for_day,
  place: Place? = on_rotation,
) -> Statement {
  draw_up(agreement, Span { start, end }, person, place)
}

fn drawn(picture: Str, agreement: Agreement = day_for_day) -> Statement {
  statement_of(person_from(picture), 0, picture.size, agreement)
}

fn Statement.summary(self) -> Text {
  cuts = @account.cuts.map(cut => (cut.boarded, cut.owed()))
  "{picture_of(@entries.map(entry => entry.kind))} {cuts}"
}

test "an undisturbed rotation cuts nothing short" {
  expect drawn("AAAA....AAAA....").summary() == "AAAALLLLAAAALLLL []"
}

test "a late helicopter earns a day and takes away a day ashore" {
  expect drawn("AAAAA...A").summary() == "AAAAHLLLA [(8, 2.00)]"
}

test "training, standby and an early recall each cut leave short" {
  expect drawn("AAAA.TT.A").summary() == "AAAALTTLA [(8, 2.00)]"
  expect drawn("AAAA...SA").summary() == "AAAALLLSA [(8, 1.00)]"
  expect drawn("AAAA.AAAA").summary() == "AAAALRRRA [(5, 3.00)]"
}

test "spare days ashore aren't set against later leave" {
  expect drawn("AA......AAAA...A").summary() == "AALL....AAAALLLR [(15, 1.00)]"
}

test "spare days make up earlier leave only if the agreement allows it" {
  picture = "AAAA.TT.AA......"
  expect drawn(picture).summary() == "AAAALTTLAALL.... [(8, 2.00)]"
  expect drawn(picture, Agreement { ..day_for_day, make_up_days: 5 }).summary()
    == "AAAALTTLAALLL... [(8, 1.00)]"
}

fn Statement.deadlines(self) -> List<(Day, Int)> {
  @account.cuts.map(cut => (cut.boarded, cut.payable_from))
}

test "a boarding that's out of turn cuts leave short until the next normal boarding" {
  expect drawn("AAAA.A..").summary() == "AAAALRLL [(5, 2.00)]"
  expect drawn("AAAA.A..").deadlines() == [(5, 8)]
  expect drawn("AA.A").deadlines() == [(3, 8)]
  expect drawn("AAAA..AAA.A").deadlines() == [(6, 8), (10, 16)]
}

test "it waits for the agreement's deadline instead, if that's later" {
  expect drawn("AAAA.A", Agreement { ..day_for_day, make_up_days: 2 }).deadlines() == [(5, 8)]
  expect drawn("AAAA.A", Agreement { ..day_for_day, make_up_days: 4 }).deadlines() == [(5, 9)]
}

test "someone with no rotation is never out of turn" {
  statement = statement_of(person_from("AAAA.A.."), 0, 8, place: none)
  expect statement.summary() == "AAAALAL. [(5, 3.00)]" and statement.deadlines() == [(5, 5)]
}

test "a late boarding is in turn, even after landing on the normal boarding date" {
  expect drawn("AAAATTTTTTTA").deadlines() == [(11, 11)]
  expect drawn("AAAAAAAA.A").deadlines() == [(9, 9)]
}

test "a day aboard before the period puts a boarding in the same normal stay out of turn" {
  person = Person { ..person_from("A..A"), brought_forward: 2 }
  expect statement_of(person, 2, 4).deadlines() == [(3, 8)]

  empty = Person { ..person, stays: [Span { start: 1, end: 1 }, Span { start: 3, end: 4 }] }
  expect statement_of(empty, 2, 4).deadlines() == [(3, 3)]
}

test "part of a day is earned and taken" {
  statement = drawn("AAA......", Agreement { ..day_for_day, leave_per_day_aboard: 1.5 })
  expect statement.summary() == "AAALLLLL. []"
  expect statement.entries[7].taken == 0.5
}

test "leave that's brought forward is cut short by a boarding, and not by a stay under way" {
  person = Person { ..person_from("AAAA"), brought_forward: 2 }
  expect statement_of(person, 0, 4).summary() == "AAAA [(0, 2.00)]"
  expect statement_of(person, 2, 9).summary() == "AALLLL. []"
}

test "a payout has to be owed, and inside the period" {
  person = Person {
    ..person_from("AAAA.TT.AA"),
    payouts: [Payout { day: 9, days: 1 }, Payout { day: 9, days: 0.5 }],
  }

  expect statement_of(person, 0, 10).summary() == "AAAALTTLAA [(8, 0.50)]"
  expect statement_of(person, 0, 9) fails BadPayout.outside_period(9)
  expect statement_of(person, 9, 10) fails BadPayout.more_than_owed(9, 1)
}

// The model holds each quarter of a day of leave as its own token, oldest first.
type Quarter { payable_from: Int? }  // One that's still in hand has no deadline.

table Deed | letter: Str {
  aboard   | "A"
  free     | "."
  training | "T"
  standby  | "S"
}

type Few = Int where 0 <= it <= 8
type Step { deed: Deed, days: Few, quarters_paid: Few }

type Model { quarters: List<Quarter> = [], make_up_days: Int, is_relief: Bool }

// The picture has all the days so far, so its size is the boarding date.
fn Model.board(edit self, picture: Str) {
  day = picture.size
  is_out_of_turn = day % 8 >= 4 or picture.last_bytes(day % 8).contains("A")
  var deadline = day + @make_up_days
  if is_out_of_turn and not @is_relief { deadline = max(deadline, (day + 1).round_up(8)) }
  for edit quarter in @quarters { quarter.payable_from = quarter.payable_from else deadline }
}

// Returns how many quarters the day used.
fn Model.rest(edit self, day: Int) -> Int {
  for used in 0..4 {
    at = @quarters.find_where(quarter => quarter.payable_from is none)
      else @quarters.find_where(
        quarter => quarter.payable_from is some(deadline) and day < deadline
      )
      else return used
    _ = @quarters.remove(at)
  }

  4
}

fn Model.payable(self, day: Int) -> Int {
  @quarters.count(quarter => quarter.payable_from is some(deadline) and day >= deadline)
}

fn quarters(count: Int) -> Days { Days.units(25 * count) }

// One of these is cut short every ten days before day 0, and the oldest is first.
type OldCut { quarters: Few, grace: u8? }
type OldCuts = List<OldCut> where it.size <= 3

// Returns the same cuts for the records, with the newest first.
fn Model.carry(edit self, cuts: OldCuts) -> List<EarlierCut> {
  var listed = List<EarlierCut>()
  for at, cut in cuts {
    boarded = 10 * (at - cuts.size)
    payable_from = cut.grace.map(grace => boarded + Int(grace))
    @quarters.grow_by(cut.quarters + 1, Quarter { payable_from: payable_from else 0 })
    listed.insert(0, EarlierCut { boarded, days: quarters(cut.quarters + 1), payable_from })
  }

  listed
}

test "a statement agrees with a model" (
  steps: List<Step>,
  rate: Few,
  make_up: Few,
  opening: Few,
  old_cuts: OldCuts,
  is_relief: Bool,
) {
  var model = Model { make_up_days: 3 * make_up, is_relief }, picture = "", payouts = List<Payout>()
  var expected = List<(Days, Days)>()
  cut_short = model.carry(old_cuts)
  model.quarters.grow_by(opening, Quarter { payable_from: none })
  for step in steps {
    for nth in 0..step.days {
      day = picture.size
      if step.deed == :aboard {
        if not picture.ends_with("A") { model.board(picture) }
        model.quarters.grow_by(rate, Quarter { payable_from: none })
      }

      taken = if step.deed == :free { model.rest(day) } else { 0 }
      if nth == 2 and step.quarters_paid <= model.quarters.size {
        model.quarters.remove_range(0, step.quarters_paid)
        payouts.insert(0, Payout { day, days: quarters(step.quarters_paid) })
      }

      picture.add(step.deed.letter)
      expected.push((quarters(taken), quarters(model.quarters.size)))
    }
  }

  person = Person { ..person_from(picture), payouts, brought_forward: quarters(opening), cut_short }
  agreement = Agreement {
    ..day_for_day,
    leave_per_day_aboard: quarters(rate),
    make_up_days: 3 * make_up,
  }

  place: Place? = if is_relief { none } else { on_rotation }
  statement = statement_of(person, 0, picture.size, agreement, place)
  expect statement.entries.map(entry => (entry.taken, entry.owed)) == expected
  expect statement.account.in_hand
    == quarters(model.quarters.count(each => each.payable_from is none))
  for day in picture.size..picture.size + 25 {
    expect statement.account.payable(day) == quarters(model.payable(day))
  }
}

// The worker boards on time with nothing owed, and the steps then break up that one cycle.
test "within a cycle, no day at home is rest while its leave is owed" (
  sample: Sample,
  side: Side,
  steps: List<Step>,
  rate: Few,
  make_up: Few,
) {
  var post = sample.post(), picture = "A"
  cycle_days = post.rotation.cycle_days()
  for step in steps { picture.add(step.deed.letter.repeat(step.days)) }
  post.first = person_from(picture.first_bytes(cycle_days))
  post.second = post.first
  post.rotation.first_boards = if side == :first { 0 } else { post.rotation.second_days }

  agreement = Agreement {
    ..day_for_day,
    leave_per_day_aboard: quarters(rate),
    make_up_days: make_up,
  }

  statement =
    draw_up(agreement, Span { start: 0, end: cycle_days }, post.person(side), post.place(side))
  for entry in statement.entries { expect entry.kind != :rest or entry.owed == 0 }

  // What's left waits for the next cycle, and no longer than the agreement allows after that.
  account = statement.account
  expect account.payable(cycle_days - 1) == 0
  expect account.payable(cycle_days + max(make_up - 1, 0)) == account.owed() - account.in_hand
}
