// What `plan` tells a post that gets no plan.
import server/scenarios { CommandResult }
import /src/main { with_tool }
import ./crews {
  Agreement, Crew, Person, Post, both_away, dates, expect_report, first_stay, never_landed,
  on_cycle, run, second_stay, stay,
}

// It needs a special flight.

test "a post that's empty on a first date with no flight is told that date" with scenarios {
  rigger = Post {
    name: "Rigger",
    first: Person { name: "Ana", stays: [first_stay] },
    second: Person { name: "João" },
  }

  crew = Crew { flight_days: ["Thursday", "Monday"], through: "2027-01-18", posts: [rigger] }
  expect_report("plan", crew, "Rigger: needs a special flight by 2027-01-19\n")
}

test "a post whose flight didn't come needs a special flight, and not a person" with scenarios {
  ana = Person { name: "Ana", stays: [never_landed] }
  crew = Crew {
    agreement: Agreement { longest_stay: 15 },
    flight_days: ["Thursday", "Monday"],
    through: "2027-01-18",
    posts: [Post { name: "Cook", first: ana, second: Person { name: "João" } }],
  }

  expect_report("plan", crew, "Cook: needs a special flight by 2027-01-19\n")
}

test "after a Monday's flight, each post is told what it lacks until Thursday's" with scenarios {
  (wednesday, thursday) = (dates("2027-01-20"), dates("2027-01-21"))
  crew = Crew {
    flight_days: ["Thursday", "Monday"],
    through: "2027-01-18",
    posts: [
      Post {
        name: "Cook",
        first: Person { name: "Ana", stays: [never_landed] },
        second: Person { name: "João", stays: [second_stay] },
      },
      Post {
        name: "Rigger",
        first: Person { name: "Bia", stays: [never_landed], training: [wednesday] },
        second: Person { name: "Caio" },
      },
      Post {
        name: "Welder",
        first: Person { name: "Duda", stays: [first_stay] },
        second: Person { name: "Enzo" },
      },
      both_away("Medic", "Gil", "Iara", [wednesday]),
      Post {
        name: "Deck hand",
        first: Person { name: "Leo", stays: [first_stay], training: [thursday] },
        second: Person { name: "Mia", stays: [second_stay], training: [thursday] },
      },
    ],
    reliefs: [Person { name: "Rui", covers: ["Rigger"] }],
  }

  expected = """
    Cook: needs a special flight by 2027-01-19

    Rigger: needs a special flight by 2027-01-20

    Welder: needs a special flight by 2027-01-19

    Medic: needs a third person, since neither can be aboard on 2027-01-20
    There is no flight before that.

    Deck hand: needs a third person, since neither can be aboard on 2027-01-21

    """
  expect_report("plan", crew, expected)
}

test "a special flight isn't asked for to swap one relief for another" with scenarios {
  course = dates("2027-01-11", "2027-01-24")
  ana = Person { name: "Ana", stays: [stay("2027-01-04", "2027-01-11")], training: [course] }
  joao = Person { name: "João", training: [course] }
  rui = Person {
    name: "Rui",
    covers: ["Cook"],
    stays: [stay("2027-01-11", post: "Cook")],
    training: [dates("2027-01-20", "2027-01-22")],
  }

  eva = Person { name: "Eva", covers: ["Cook"], training: [dates("2027-01-18", "2027-01-19")] }
  crew = Crew {
    flight_days: ["Monday", "Thursday"],
    through: "2027-01-18",
    posts: [Post { name: "Cook", first: ana, second: joao }],
    reliefs: [rui, eva],
  }

  expected = """
    Cook: needs another relief, since nobody can be aboard on 2027-01-20
    There is no flight before that.
    This counts on Rui, and no other relief, as the pair alone can't fill 2027-01-19.

    """
  expect_report("plan", crew, expected)
}

// It needs a third person, or another relief.

test "a post that can't be filled needs another relief, or a third person" with scenarios {
  var crane = on_cycle("Crane operator", "Ana", "João")
  var rigger = on_cycle("Rigger", "Bia", "Caio")
  crane.first.training = [dates("2027-01-25", "2027-02-28")]
  crane.second.training = [dates("2027-02-01", "2027-02-28")]
  rigger.first.training = [dates("2027-01-25", "2027-02-01"), dates("2027-02-05", "2027-02-10")]
  crew = Crew {
    agreement: Agreement { longest_stay: 15, least_ashore: 5 },
    through: "2027-01-24",
    posts: [crane, rigger],
    reliefs: [Person { name: "Rui", covers: ["Crane operator"] }],
  }

  expected = """
    Crane operator: needs another relief, since nobody can be aboard on 2027-02-16
    This counts on Rui, and no other relief, as the pair alone can't fill 2027-02-01.

    Rigger: needs a third person, since neither can be aboard on 2027-02-05

    """
  expect_report("plan", crew, expected)
}

test "one distant clash takes away a post's whole plan, and no other's" with scenarios {
  course = dates("2027-11-10")
  cook = Post {
    name: "Cook",
    first: Person { name: "Ana", stays: [first_stay], training: [course] },
    second: Person { name: "João", stays: [second_stay], training: [course] },
  }

  rigger = Post {
    name: "Rigger",
    first: Person { name: "Bia", stays: [first_stay] },
    second: Person { name: "Caio" },
  }

  expected = """
    Cook: needs a third person, since neither can be aboard on 2027-11-10

    Rigger: on its normal cycle from 2027-02-01
    Date        Boards  Lands  After days aboard
    2027-01-20  Caio    -                      -
    2027-02-01  Bia     Caio                  12

    """
  expect_report("plan", Crew { through: "2027-01-19", posts: [cook, rigger] }, expected)
}

test "a date with no flight comes with the last flight before it" with scenarios {
  cook = both_away("Cook", "Ana", "João", [dates("2027-02-07")])
  crew = Crew { flight_days: ["Monday"], through: "2027-01-13", posts: [cook] }
  expected = """
    Cook: needs a third person, since neither can be aboard on 2027-02-07
    The last flight before that is on 2027-02-01.

    """
  expect_report("plan", crew, expected)
}

test "a post with no plan is told the date that a later post's plan leaves it" with scenarios {
  var crane = on_cycle("Crane operator", "Ana", "João")
  crane.first.training = [dates("2027-02-01", "2027-02-14")]
  rigger = Post {
    name: "Rigger",
    first: Person { name: "Bia", training: [dates("2027-01-20", "2027-03-20")] },
    second: Person { name: "Caio", training: [dates("2027-01-20", "2027-02-20")] },
  }

  rui = Person {
    name: "Rui",
    covers: ["Crane operator", "Rigger"],
    stays: [stay("2027-01-22", post: "Rigger")],
  }

  crew = Crew {
    agreement: Agreement { longest_stay: 15 },
    through: "2027-01-24",
    posts: [crane, rigger],
    reliefs: [rui],
  }

  expected = """
    Crane operator: on its normal cycle from 2027-02-15
    Date        Boards  Lands  After days aboard
    2027-02-01  Rui     João                  14
    2027-02-15  João    Rui                   14

    Rigger: needs another relief, since nobody can be aboard on 2027-01-31
    This counts on Rui, and no other relief, as the pair alone can't fill 2027-01-25.

    """
  expect_report("plan", crew, expected)
}

// Its date counts on a relief.

test "the date that's named counts on the relief who lasts longest" with scenarios {
  cook = both_away("Cook", "Ana", "João", [dates("2027-02-01", "2027-02-28")])
  rui = Person { name: "Rui", covers: ["Cook"], training: [dates("2027-02-10")] }
  eva = Person { name: "Eva", covers: ["Cook"] }
  expected = """
    Cook: needs another relief, since nobody can be aboard on 2027-02-22
    This counts on Eva, and no other relief, as the pair alone can't fill 2027-02-01.

    """
  expect_report(
    "plan",
    Crew { through: "2027-01-13", posts: [cook], reliefs: [rui, eva] },
    expected,
  )
}

test "two posts whose dates count on one relief both say so" with scenarios {
  course = dates("2027-02-01", "2027-02-28")
  crew = Crew {
    agreement: Agreement { longest_stay: 20 },
    flight_days: ["Thursday", "Monday"],
    through: "2027-01-13",
    posts: [
      both_away("Cook", "Ana", "João", [course]),
      both_away("Rigger", "Bia", "Caio", [course]),
    ],
    reliefs: [
      Person { name: "Rui", covers: ["Cook", "Rigger"] },
      Person { name: "Eva", covers: ["Cook"] },
    ],
  }

  expected = """
    Cook: needs another relief, since nobody can be aboard on 2027-02-21
    The last flight before that is on 2027-02-18.
    This counts on Rui, and no other relief, as the pair alone can't fill 2027-02-01.

    Rigger: needs another relief, since nobody can be aboard on 2027-02-21
    The last flight before that is on 2027-02-18.
    This counts on Rui, and no other relief, as the pair alone can't fill 2027-02-01.

    """
  expect_report("plan", crew, expected)
}

test "the name of a relief who's counted on can't add a line" with scenarios {
  course = dates("2027-01-14", "2027-02-28")
  cook = Post {
    name: "Cook",
    first: Person { name: "Ana", training: [course] },
    second: Person { name: "João", training: [course] },
  }

  rui = Person { name: "R\nui", covers: ["Cook"] }
  crew = Crew { through: "2027-01-13", posts: [cook], reliefs: [rui] }
  expected = """
    Cook: needs another relief, since nobody can be aboard on 2027-02-04
    This counts on R\u{FFFD}ui, and no other relief, as the pair alone can't fill 2027-01-14.

    """
  expect_report("plan", crew, expected)
}

// It has no safe way back.

test "the limits can leave no room to take up a late handover" with scenarios {
  ana = Person { name: "Ana", stays: [stay("2027-01-04", "2027-01-19")] }
  joao = Person { name: "João", stays: [stay("2027-01-19")] }
  var crew = Crew {
    agreement: Agreement { longest_stay: 14, least_ashore: 14 },
    through: "2027-01-23",
    posts: [Post { name: "Cook", first: ana, second: joao }],
  }

  expected = """
    Cook: on its normal cycle from 2027-02-01
    Date        Boards  Lands  After days aboard
    2027-02-01  Ana     João                  13

    """
  with_tool(() => {
    expect run("plan", crew)
      == CommandResult { stdout: "Cook: no safe way back to the cycle was found\n" }

    crew.agreement.least_ashore = 13
    expect run("plan", crew) == CommandResult { stdout: expected }
  })
}
