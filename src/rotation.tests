const uneven = Rotation { first_boards: 10, first_days: 3, second_days: 2 }

fn picture(side: Side) -> Text {
  var marks = ""
  for day in 4..17 {
    marks.add(if uneven.is_due_aboard(side, day) { "A" } else { "." })
  }

  marks
}

test "the cycle repeats before and after its first boarding" {
  expect picture(:first) == ".AAA..AAA..AA"
  expect picture(:second) == "A...AA...AA.."
}

test "counts the days until someone is due aboard" {
  expect [10, 11, 12, 13, 14, 15].map(day => uneven.days_until_due(:second, day))
    == [3, 2, 1, 0, 0, 3]
}

test "a rotation of whole weeks needs two flight days, and any other needs all seven" {
  // Day 4 is a Monday.
  whole_weeks = Rotation { first_boards: 4, first_days: 12, second_days: 16 }
  expect whole_weeks.missing_flight([:saturday, :monday]) == none
  expect whole_weeks.missing_flight([:monday, :friday]) == :saturday
  expect whole_weeks.missing_flight([:saturday]) == :monday

  drifting = Rotation { first_boards: 4, first_days: 10, second_days: 10 }
  missing = each(Weekday.all)
  expect drifting.missing_flight(Weekday.all.filter(weekday => weekday != missing)) == missing
  expect drifting.missing_flight(flights.every_day) == none
}
