import ./crew { Agreement }
import ./dates { Span }
import ./pictures { on_rotation, person_from }

fn explained(picture: Str, rate: crew.LeaveRate = 1, place: Place? = on_rotation) -> List<Causes> {
  agreement = Agreement { leave_per_day_aboard: rate, longest_stay: 6 }
  drawn_up =
    statement.draw_up(agreement, Span { start: 0, end: picture.size }, person_from(picture), place)
  drawn_up.account.cuts.map(cut => explain(cut, drawn_up, place))
}

test "names every disturbance between two boardings" {
  expect explained("AAAAATS.A") == [Causes { held_aboard: 1, training: 1, standby: 1 }]
}

test "a recall cuts one leave short, and lengthens the stay before the next" {
  expect explained("AAAAT.AAAAAA....A")
    == [Causes { training: 1, recalled_early: 2 }, Causes { boarded_early: 2 }]
}

test "a rotation that gives too little time ashore has no disturbance to name" {
  expect explained("AAAA....A", rate: 1.5) == [Causes {}]
}

test "someone with no rotation has only training and standby to name" {
  expect explained("AAAAATS.AA.A", place: none) == [Causes { training: 1, standby: 1 }, Causes {}]
}
