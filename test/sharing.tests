// How `plan` shares the reliefs among the posts.
import server/scenarios
import ./crews {
  Agreement, Crew, Person, Post, both_away, dates, expect_report, first_stay, on_cycle, second_stay,
  stay,
}

test "a plan uses the first listed of the reliefs who suit it best" with scenarios {
  var crane = on_cycle("Crane operator", "Ana", "João")
  crane.first.training = [dates("2027-02-09", "2027-02-11")]
  crew = Crew {
    agreement: Agreement { longest_stay: 15 },
    through: "2027-01-24",
    posts: [crane, on_cycle("Rigger", "Bia", "Caio")],
    reliefs: [
      Person { name: "Leo", covers: [] },
      Person { name: "Rui", covers: [crane.name], training: [dates("2027-02-10", "2027-02-12")] },
      Person { name: "Eva", covers: [crane.name] },
      Person { name: "Gil", covers: [crane.name] },
    ],
  }

  expected = """
    Crane operator: on its normal cycle from 2027-02-15
    Date        Boards  Lands  After days aboard
    2027-02-01  Ana     João                  14
    2027-02-09  Eva     Ana                    8
    2027-02-15  João    Eva                    6

    Rigger: on its normal cycle from 2027-02-01
    Date        Boards  Lands  After days aboard
    2027-02-01  Bia     Caio                  14

    """
  expect_report("plan", crew, expected)
}

test "a post whose pair has no plan alone gets the relief first" with scenarios {
  var crane = on_cycle("Crane operator", "Ana", "João")
  var rigger = on_cycle("Rigger", "Bia", "Caio")
  crane.first.training = [dates("2027-02-12", "2027-02-14")]
  rigger.first.training = [dates("2027-02-01", "2027-03-14")]
  crew = Crew {
    agreement: Agreement { longest_stay: 15, least_ashore: 5 },
    through: "2027-01-24",
    posts: [crane, rigger],
    reliefs: [Person { name: "Rui", covers: ["Crane operator", "Rigger"] }],
  }

  expected = """
    Crane operator: on its normal cycle from 2027-03-29
    Date        Boards  Lands  After days aboard
    2027-02-01  Ana     João                  14
    2027-02-12  João    Ana                   11
    2027-02-27  Ana     João                  15
    2027-03-14  João    Ana                   15
    2027-03-29  Ana     João                  15

    Rigger: on its normal cycle from 2027-03-15
    Date        Boards  Lands  After days aboard
    2027-02-01  Rui     Caio                  14
    2027-02-15  Caio    Rui                   14
    2027-03-01  Rui     Caio                  14
    2027-03-15  Caio    Rui                   14

    """
  expect_report("plan", crew, expected)
}

// The second round of choosing.

const both_need_relief = Crew {
  through: "2027-01-13",
  posts: [
    both_away("Cook", "Ana", "João", [dates("2027-02-10")]),
    both_away("Rigger", "Bia", "Caio", [dates("2027-02-10")]),
  ],
}

const rui = Person { name: "Rui", covers: ["Cook", "Rigger"] }
const eva = Person { name: "Eva", covers: ["Cook"] }

test "a post leaves its relief to one that has nobody else" with scenarios {
  expected = """
    Cook: on its normal cycle from 2027-02-15
    Date        Boards  Lands  After days aboard
    2027-01-18  João    Ana                   14
    2027-02-01  Ana     João                  14
    2027-02-10  Eva     Ana                    9
    2027-02-15  João    Eva                    5

    Rigger: on its normal cycle from 2027-02-15
    Date        Boards  Lands  After days aboard
    2027-01-18  Caio    Bia                   14
    2027-02-01  Bia     Caio                  14
    2027-02-10  Rui     Bia                    9
    2027-02-15  Caio    Rui                    5

    """
  expect_report("plan", Crew { ..both_need_relief, reliefs: [rui, eva] }, expected)
}

test "the first round stands if the second gives no more posts a plan" with scenarios {
  expected = """
    Cook: on its normal cycle from 2027-02-15
    Date        Boards  Lands  After days aboard
    2027-01-18  João    Ana                   14
    2027-02-01  Ana     João                  14
    2027-02-10  Rui     Ana                    9
    2027-02-15  João    Rui                    5

    Rigger: needs another relief, since nobody can be aboard on 2027-02-10

    """
  expect_report("plan", Crew { ..both_need_relief, reliefs: [rui] }, expected)
}

test "planning again, after the cook's relief has boarded, keeps the rigger's plan" with scenarios {
  (january, february) = (dates("2027-01-20"), dates("2027-02-10"))
  cook = Post {
    name: "Cook",
    first: Person { name: "Ana", stays: [first_stay], training: [january, february] },
    second: Person { name: "João", training: [january, february] },
  }

  rigger = Post {
    name: "Rigger",
    first: Person { name: "Bia", stays: [first_stay], training: [february] },
    second: Person { name: "Caio", stays: [second_stay], training: [february] },
  }

  crew = Crew {
    through: "2027-01-20",
    posts: [cook, rigger],
    reliefs: [
      Person { ..rui, training: [january] },
      Person { ..eva, stays: [stay("2027-01-18", post: "Cook")] },
    ],
  }

  expected = """
    Cook: on its normal cycle from 2027-02-15
    Date        Boards  Lands  After days aboard
    2027-01-21  João    Eva                    3
    2027-02-01  Ana     João                  11
    2027-02-10  Eva     Ana                    9
    2027-02-15  João    Eva                    5

    Rigger: on its normal cycle from 2027-02-15
    Date        Boards  Lands  After days aboard
    2027-02-01  Bia     Caio                  14
    2027-02-10  Rui     Bia                    9
    2027-02-15  Caio    Rui                    5

    """
  expect_report("plan", crew, expected)
}

test "a second round can take one post's plan, if that gives two others theirs" with scenarios {
  (february, march) = (dates("2027-02-10"), dates("2027-03-10"))
  crew = Crew {
    through: "2027-01-13",
    posts: [
      both_away("Cook", "Ana", "João", [february, march]),
      both_away("Rigger", "Bia", "Caio", [february]),
      both_away("Welder", "Duda", "Enzo", [march]),
    ],
    reliefs: [Person { name: "Rui", covers: ["Cook", "Rigger", "Welder"] }],
  }

  expected = """
    Cook: needs another relief, since nobody can be aboard on 2027-02-10

    Rigger: on its normal cycle from 2027-02-15
    Date        Boards  Lands  After days aboard
    2027-01-18  Caio    Bia                   14
    2027-02-01  Bia     Caio                  14
    2027-02-10  Rui     Bia                    9
    2027-02-15  Caio    Rui                    5

    Welder: on its normal cycle from 2027-03-15
    Date        Boards  Lands  After days aboard
    2027-01-18  Enzo    Duda                  14
    2027-02-01  Duda    Enzo                  14
    2027-02-15  Enzo    Duda                  14
    2027-03-01  Duda    Enzo                  14
    2027-03-10  Rui     Duda                   9
    2027-03-15  Enzo    Rui                    5

    """
  expect_report("plan", crew, expected)
}
