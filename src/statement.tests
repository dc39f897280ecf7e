import ./crew { Person }
import ./pictures { person_from, picture_of }
import ./rotation { Rotation }

const day_for_day = Agreement { leave_per_day_aboard: 1, longest_stay: 6 }

// The person is due aboard on days 0 to 3, 8 to 11, and so on.
fn post_of(person: Person) -> Post {
  rotation = Rotation { first_boards: 0, first_days: 4, second_days: 4 }
  Post { name: "Cook", rotation, first: person, second: Person { name: "Bruno" } }
}

fn statement_of(
  person: Person,
  start: Day,
  end: Day,
  agreement: Agreement = day_for_day,
) -> Statement {
  draw_up(agreement, Span { start, end }, post_of(person), :first)
}

fn drawn(picture: Str, agreement: Agreement = day_for_day) -> Statement {
  statement_of(person_from(picture), 0, picture.size, agreement)
}

fn Statement.summary(self) -> Text {
  cuts = @account.cuts.map(cut => (cut.boarded, cut.owed()))
  "{picture_of(@entries.map(entry => entry.kind))} {cuts}"
}

test "an undisturbed rotation cuts nothing short" {
  expect drawn("AAAA....AAAA....").summary() == "AAAALLLLAAAALLLL []"
}

test "a late helicopter earns a day and takes away a day ashore" {
  expect drawn("AAAAA...A").summary() == "AAAAHLLLA [(8, 2.00)]"
}

test "training, standby and an early recall each cut leave short" {
  expect drawn("AAAA.TT.A").summary() == "AAAALTTLA [(8, 2.00)]"
  expect drawn("AAAA...SA").summary() == "AAAALLLSA [(8, 1.00)]"
  expect drawn("AAAA.AAAA").summary() == "AAAALRRRA [(5, 3.00)]"
}

test "spare days ashore aren't set against later leave" {
  expect drawn("AA......AAAA...A").summary() == "AALL....AAAALLLR [(15, 1.00)]"
}

test "spare days make up earlier leave only if the agreement allows it" {
  picture = "AAAA.TT.AA......"
  expect drawn(picture).summary() == "AAAALTTLAALL.... [(8, 2.00)]"
  expect drawn(picture, Agreement { ..day_for_day, make_up_days: 5 }).summary()
    == "AAAALTTLAALLL... [(8, 1.00)]"
}

test "part of a day is earned and taken" {
  statement = drawn("AAA......", Agreement { ..day_for_day, leave_per_day_aboard: 1.5 })
  expect statement.summary() == "AAALLLLL. []"
  expect statement.entries[7].taken == 0.5
}

test "leave that's brought forward is cut short by a boarding, and not by a stay under way" {
  person = Person { ..person_from("AAAA"), brought_forward: 2 }
  expect statement_of(person, 0, 4).summary() == "AAAA [(0, 2.00)]"
  expect statement_of(person, 2, 9).summary() == "AALLLL. []"
}

test "a payout has to be owed, and inside the period" {
  person = Person {
    ..person_from("AAAA.TT.AA"),
    payouts: [Payout { day: 9, days: 1 }, Payout { day: 9, days: 0.5 }],
  }

  expect statement_of(person, 0, 10).summary() == "AAAALTTLAA [(8, 0.50)]"
  expect statement_of(person, 0, 9) fails BadPayout.outside_period(9)
  expect statement_of(person, 9, 10) fails BadPayout.more_than_owed(9, 1)
}
