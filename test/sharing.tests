// How `plan` shares the reliefs among the posts.
import server/scenarios
import ./crews { Crew, Person, both_away, dates, expect_report }

test "a second round can take one post's plan, if that gives two others theirs" with scenarios {
  (february, march) = (dates("2027-02-10"), dates("2027-03-10"))
  crew = Crew {
    through: "2027-01-13",
    posts: [
      both_away("Cook", "Ana", "João", [february, march]),
      both_away("Rigger", "Bia", "Caio", [february]),
      both_away("Welder", "Duda", "Enzo", [march]),
    ],
    reliefs: [Person { name: "Rui", covers: ["Cook", "Rigger", "Welder"] }],
  }

  expected = """
    Cook: needs another relief, since nobody can be aboard on 2027-02-10

    Rigger: on its normal cycle from 2027-02-15
    Date        Boards  Lands  After days aboard
    2027-01-18  Caio    Bia                   14
    2027-02-01  Bia     Caio                  14
    2027-02-10  Rui     Bia                    9
    2027-02-15  Caio    Rui                    5

    Welder: on its normal cycle from 2027-03-15
    Date        Boards  Lands  After days aboard
    2027-01-18  Enzo    Duda                  14
    2027-02-01  Duda    Enzo                  14
    2027-02-15  Enzo    Duda                  14
    2027-03-01  Duda    Enzo                  14
    2027-03-10  Rui     Duda                   9
    2027-03-15  Enzo    Rui                    5

    """
  expect_report("plan", crew, expected)
}
