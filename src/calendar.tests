import ./pictures { on_rotation, person_from, picture_of }

fn classified(person: Person, start: Day, end: Day) -> Text {
  picture_of(classify(person, on_rotation, Span { start, end }))
}

fn drawn(picture: Str) -> Text { classified(person_from(picture), 0, picture.size) }

test "days aboard outside the rotation are held or recalled" {
  expect drawn("AAAA....AAAA") == "AAAA....AAAA"
  expect drawn("AAAAA..AAAAAAA") == "AAAAH..RAAAAHH"
  expect drawn("AAAAAAAAAA") == "AAAAHHHHAA"
  expect drawn("...AA...") == "...AH..."
  expect drawn("....AA..") == "....RR.."
}

test "a stay that began before the period is judged by its real boarding date" {
  expect classified(person_from("AAAAAA.."), 5, 8) == "H.."
  expect classified(person_from("AAAA.A.."), 5, 8) == "R.."
}

test "a date with several records has one classification" {
  person = Person {
    ..person_from("AA"),
    training: [Span { start: 1, end: 4 }],
    standby: [Span { start: 0, end: 5 }, Span { start: 4, end: 6 }],
  }

  expect classified(person, 0, 7) == "AATTSS."
}

test "someone with no rotation is never held or recalled" {
  person = person_from("AAAAA.TAAAAAAA")
  expect picture_of(classify(person, none, Span { start: 0, end: 14 })) == "AAAAA.TAAAAAAA"
}
