// The handovers that `plan` proposes. test/sharing.tests has the posts that compete for reliefs.
import server/scenarios
import ./crews {
  Agreement, Crew, Person, Post, Rotation, dates, expect_report, first_stay, never_landed, on_cycle,
  second_stay, stay, weekdays,
}

const agreement = Agreement { longest_stay: 15, least_ashore: 5 }
const rui = Person { name: "Rui", covers: ["Rigger"] }

// When a relief is used.

test "a relief does each stay of a long absence, and the other keeps their dates" with scenarios {
  var rigger = on_cycle("Rigger", "Ana", "João")
  rigger.first.training = [dates("2027-02-01", "2027-04-11")]
  crew = Crew { agreement, through: "2027-01-24", posts: [rigger], reliefs: [rui] }
  expected = """
    Rigger: on its normal cycle from 2027-04-12
    Date        Boards  Lands  After days aboard
    2027-02-01  Rui     João                  14
    2027-02-15  João    Rui                   14
    2027-03-01  Rui     João                  14
    2027-03-15  João    Rui                   14
    2027-03-29  Rui     João                  14
    2027-04-12  João    Rui                   14

    """
  expect_report("plan", crew, expected)
}

test "a relief finishes the stay in which a long absence begins" with scenarios {
  var rigger = on_cycle("Rigger", "Ana", "João")
  rigger.first.training = [dates("2027-02-09", "2027-04-04")]
  crew = Crew { agreement, through: "2027-01-24", posts: [rigger], reliefs: [rui] }
  expected = """
    Rigger: on its normal cycle from 2027-04-12
    Date        Boards  Lands  After days aboard
    2027-02-01  Ana     João                  14
    2027-02-09  Rui     Ana                    8
    2027-02-15  João    Rui                    6
    2027-03-01  Rui     João                  14
    2027-03-15  João    Rui                   14
    2027-03-29  Rui     João                  14
    2027-04-12  João    Rui                   14

    """
  expect_report("plan", crew, expected)
}

test "on 14 and 21, a relief does the longer stays in full" with scenarios {
  rigger = Post {
    name: "Rigger",
    rotation: Rotation { first_days: 14, second_days: 21 },
    first: Person { name: "Ana", stays: [never_landed] },
    second: Person { name: "João", training: [dates("2027-01-18", "2027-04-18")] },
  }

  crew = Crew {
    agreement: Agreement { ..agreement, longest_stay: 21 },
    through: "2027-01-10",
    posts: [rigger],
    reliefs: [rui],
  }

  expected = """
    Rigger: on its normal cycle from 2027-04-19
    Date        Boards  Lands  After days aboard
    2027-01-18  Rui     Ana                   14
    2027-02-08  Ana     Rui                   21
    2027-02-22  Rui     Ana                   14
    2027-03-15  Ana     Rui                   21
    2027-03-29  Rui     Ana                   14
    2027-04-19  Ana     Rui                   21

    """
  expect_report("plan", crew, expected)
}

test "an early return is still chosen where it ranks best" with scenarios {
  var rigger = on_cycle("Rigger", "Ana", "João")
  rigger.first.training = [dates("2027-02-01", "2027-02-14")]
  busy = Person { ..rui, training: [dates("2027-02-11", "2027-02-14")] }
  crew = Crew { agreement, through: "2027-01-24", posts: [rigger], reliefs: [busy] }
  expected = """
    Rigger: on its normal cycle from 2027-03-01
    Date        Boards  Lands  After days aboard
    2027-02-01  Rui     João                  14
    2027-02-11  João    Rui                   10
    2027-02-25  Rui     João                  14
    2027-03-01  Ana     Rui                    4

    """
  expect_report("plan", crew, expected)
}

test "a short time ashore adds nothing at a handover between the pair" with scenarios {
  var rigger = on_cycle("Rigger", "Ana", "João")
  rigger.first.training = [dates("2027-02-01", "2027-02-03")]
  crew = Crew {
    agreement: Agreement { ..agreement, longest_stay: 21 },
    through: "2027-01-24",
    posts: [rigger],
    reliefs: [rui],
  }

  expected = """
    Rigger: on its normal cycle from 2027-02-15
    Date        Boards  Lands  After days aboard
    2027-02-04  Ana     João                  17
    2027-02-15  João    Ana                   11

    """
  expect_report("plan", crew, expected)
}

// A relief who's already aboard.

test "a relief who's already aboard isn't sent home early on the first date" with scenarios {
  ana = Person { name: "Ana", stays: [first_stay], training: [dates("2027-02-01", "2027-04-11")] }
  joao = Person { name: "João", stays: [stay("2027-01-18", "2027-02-01")] }
  crew = Crew {
    agreement,
    through: "2027-02-07",
    posts: [Post { name: "Rigger", first: ana, second: joao }],
    reliefs: [Person { ..rui, stays: [stay("2027-02-01", post: "Rigger")] }],
  }

  expected = """
    Rigger: on its normal cycle from 2027-04-12
    Date        Boards  Lands  After days aboard
    2027-02-15  João    Rui                   14
    2027-03-01  Rui     João                  14
    2027-03-15  João    Rui                   14
    2027-03-29  Rui     João                  14
    2027-04-12  João    Rui                   14

    """
  expect_report("plan", crew, expected)
}

test "the boarding that's back on the cycle may follow a short time ashore" with scenarios {
  rigger = Post {
    name: "Rigger",
    rotation: Rotation { first_days: 7, second_days: 7 },
    first: Person { name: "Ana", stays: [stay("2027-01-04", "2027-01-11")] },
    second: Person { name: "João", stays: [stay("2027-01-11", "2027-01-19")] },
  }

  crew = Crew {
    agreement: Agreement { longest_stay: 8, least_ashore: 2 },
    through: "2027-01-22",
    posts: [rigger],
    reliefs: [Person { ..rui, stays: [stay("2027-01-19", post: "Rigger")] }],
  }

  expected = """
    Rigger: on its normal cycle from 2027-01-25
    Date        Boards  Lands  After days aboard
    2027-01-25  João    Rui                    6

    """
  expect_report("plan", crew, expected)
}

test "a relief who's aboard is kept on, or lands on the first date" with scenarios {
  last_stay = stay("2026-12-21", "2027-01-04")
  crane = Post {
    name: "Crane operator",
    first: Person { name: "Ana", training: [dates("2027-01-04", "2027-01-17")] },
    second: Person { name: "João", stays: [last_stay] },
  }

  rigger = Post {
    name: "Rigger",
    first: Person {
      name: "Bia",
      stays: [never_landed],
      training: [dates("2027-01-11", "2027-01-17")],
    },
    second: Person { name: "Caio", stays: [last_stay] },
  }

  crew = Crew {
    agreement: Agreement { longest_stay: 15 },
    through: "2027-01-10",
    posts: [crane, rigger],
    reliefs: [
      Person { name: "Rui", covers: [crane.name], stays: [stay("2027-01-04", post: crane.name)] },
      Person { name: "Leo", covers: [], stays: [stay("2027-01-08", post: rigger.name)] },
      Person { name: "Eva", covers: [rigger.name] },
    ],
  }

  expected = """
    Crane operator: on its normal cycle from 2027-01-18
    Date        Boards  Lands  After days aboard
    2027-01-18  João    Rui                   14

    Rigger: on its normal cycle from 2027-01-18
    Date        Boards  Lands  After days aboard
    2027-01-11  Eva     Bia                    7
    2027-01-11  -       Leo                    3
    2027-01-18  Caio    Eva                    7

    """
  expect_report("plan", crew, expected)
}

// Flight days.

test "a handover waits for a flight day, unless all seven are" with scenarios {
  var rigger = on_cycle("Rigger", "Ana", "João")
  rigger.first.training = [dates("2027-02-01", "2027-02-05")]
  crew = Crew { agreement: Agreement { longest_stay: 28 }, through: "2027-01-24", posts: [rigger] }
  on_weekdays = """
    Rigger: on its normal cycle from 2027-02-15
    Date        Boards  Lands  After days aboard
    2027-02-08  Ana     João                  21
    2027-02-15  João    Ana                    7

    """
  on_any_day = """
    Rigger: on its normal cycle from 2027-02-15
    Date        Boards  Lands  After days aboard
    2027-02-06  Ana     João                  19
    2027-02-15  João    Ana                    9

    """
  (given, expected) = each(
    (Crew { ..crew, flight_days: weekdays }, on_weekdays),
    (Crew { ..crew, flight_days: weekdays + ["Saturday", "Sunday"] }, on_any_day),
    (crew, on_any_day),
  )
  expect_report("plan", given, expected)
}

test "posts may hand over on different flight days" with scenarios {
  var rigger = on_cycle("Rigger", "Ana", "João")
  rigger.first.training = [dates("2027-02-01", "2027-02-02")]
  cook = Post {
    name: "Cook",
    rotation: Rotation { first_boards: "2027-01-07" },
    first: Person { name: "Bia", stays: [stay("2027-01-07", "2027-01-21")] },
    second: Person { name: "Caio", stays: [stay("2026-12-24", "2027-01-07"), stay("2027-01-21")] },
  }

  crew = Crew { flight_days: ["Thursday", "Monday"], through: "2027-01-24", posts: [rigger, cook] }
  expected = """
    Rigger: on its normal cycle from 2027-02-15
    Date        Boards  Lands  After days aboard
    2027-02-04  Ana     João                  17
    2027-02-15  João    Ana                   11

    Cook: on its normal cycle from 2027-02-04
    Date        Boards  Lands  After days aboard
    2027-02-04  Bia     Caio                  14

    """
  expect_report("plan", crew, expected)
}

test "the gentlest plan on flight days needn't be the usual one, moved" with scenarios {
  ana = Person {
    name: "Ana",
    stays: [stay("2027-01-04", "2027-01-14")],
    training: [dates("2027-02-09", "2027-02-11")],
  }

  joao = Person { name: "João", stays: [second_stay] }
  crew = Crew {
    agreement: Agreement { ..agreement, longest_stay: 21 },
    flight_days: ["Thursday", "Monday"],
    through: "2027-01-24",
    posts: [Post { name: "Rigger", first: ana, second: joao }],
    reliefs: [Person { ..rui, stays: [stay("2027-01-14", "2027-01-18", post: "Rigger")] }],
  }

  expected = """
    Rigger: on its normal cycle from 2027-02-15
    Date        Boards  Lands  After days aboard
    2027-02-01  Rui     João                  14
    2027-02-15  João    Rui                   14

    """
  expect_report("plan", crew, expected)
}
