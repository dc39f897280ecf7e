const uneven = Rotation { first_boards: 10, first_days: 3, second_days: 2 }

fn picture(side: Side) -> Text {
  var marks = ""
  for day in 4..17 {
    marks.add(if uneven.is_due_aboard(side, day) { "A" } else { "." })
  }

  marks
}

test "the cycle repeats before and after its first boarding" {
  expect picture(:first) == ".AAA..AAA..AA"
  expect picture(:second) == "A...AA...AA.."
}

test "counts the days until someone is due aboard" {
  expect [10, 11, 12, 13, 14, 15].map(day => uneven.days_until_due(:second, day))
    == [3, 2, 1, 0, 0, 3]
}
