// What `plan` tells a post that gets no plan.
import server/scenarios { CommandResult }
import /src/main { with_tool }
import ./crews {
  Agreement, Crew, Person, Post, both_away, dates, expect_report, first_stay, run, second_stay,
  stay,
}

test "the limits can leave no room to take up a late handover" with scenarios {
  ana = Person { name: "Ana", stays: [stay("2027-01-04", "2027-01-19")] }
  joao = Person { name: "João", stays: [stay("2027-01-19")] }
  var crew = Crew {
    agreement: Agreement { longest_stay: 14, least_ashore: 14 },
    through: "2027-01-23",
    posts: [Post { name: "Cook", first: ana, second: joao }],
  }

  expected = """
    Cook: on its normal cycle from 2027-02-01
    Date        Boards  Lands  After days aboard
    2027-02-01  Ana     João                  13

    """
  with_tool(() => {
    expect run("plan", crew)
      == CommandResult { stdout: "Cook: no safe way back to the cycle was found\n" }

    crew.agreement.least_ashore = 13
    expect run("plan", crew) == CommandResult { stdout: expected }
  })
}

test "one distant clash takes away a post's whole plan, and no other's" with scenarios {
  course = dates("2027-11-10")
  cook = Post {
    name: "Cook",
    first: Person { name: "Ana", stays: [first_stay], training: [course] },
    second: Person { name: "João", stays: [second_stay], training: [course] },
  }

  rigger = Post {
    name: "Rigger",
    first: Person { name: "Bia", stays: [first_stay] },
    second: Person { name: "Caio" },
  }

  expected = """
    Cook: needs a third person, since neither can be aboard on 2027-11-10

    Rigger: on its normal cycle from 2027-02-01
    Date        Boards  Lands  After days aboard
    2027-01-20  Caio    -                      -
    2027-02-01  Bia     Caio                  12

    """
  expect_report("plan", Crew { through: "2027-01-19", posts: [cook, rigger] }, expected)
}

test "a special flight isn't asked for to swap one relief for another" with scenarios {
  course = dates("2027-01-11", "2027-01-24")
  ana = Person { name: "Ana", stays: [stay("2027-01-04", "2027-01-11")], training: [course] }
  joao = Person { name: "João", training: [course] }
  rui = Person {
    name: "Rui",
    covers: ["Cook"],
    stays: [stay("2027-01-11", post: "Cook")],
    training: [dates("2027-01-20", "2027-01-22")],
  }

  eva = Person { name: "Eva", covers: ["Cook"], training: [dates("2027-01-18", "2027-01-19")] }
  crew = Crew {
    flight_days: ["Monday", "Thursday"],
    through: "2027-01-18",
    posts: [Post { name: "Cook", first: ana, second: joao }],
    reliefs: [rui, eva],
  }

  expected = """
    Cook: needs another relief, since nobody can be aboard on 2027-01-20
    There is no flight before that.
    This counts on Rui, and no other relief, as the pair alone can't fill 2027-01-19.

    """
  expect_report("plan", crew, expected)
}

test "the date that's named counts on the relief who lasts longest" with scenarios {
  cook = both_away("Cook", "Ana", "João", [dates("2027-02-01", "2027-02-28")])
  rui = Person { name: "Rui", covers: ["Cook"], training: [dates("2027-02-10")] }
  eva = Person { name: "Eva", covers: ["Cook"] }
  expected = """
    Cook: needs another relief, since nobody can be aboard on 2027-02-22
    This counts on Eva, and no other relief, as the pair alone can't fill 2027-02-01.

    """
  expect_report(
    "plan",
    Crew { through: "2027-01-13", posts: [cook], reliefs: [rui, eva] },
    expected,
  )
}
