// What `calendar` and `owed` say of leave, cuts and payouts.
import server/scenarios { CommandResult }
import /src/main { refused, with_tool }
import ./crews { Agreement, Crew, Payout, Person, Post, Rotation, dates, run, stay }

test "a payout that's entered twice counts twice, if that much was owed" with scenarios {
  ana = Person {
    name: "Ana",
    stays: [stay("2027-01-04", "2027-01-11"), stay("2027-01-18")],
    training: [dates("2027-01-10", "2027-01-12")],
    standby: [dates("2027-01-12", "2027-01-13")],
    payouts: List.filled(2, Payout { date: "2027-01-20", days: 1 }),
  }

  joao = Person { name: "João", stays: [stay("2027-01-11", "2027-01-18")] }
  rotation = Rotation { first_days: 7, second_days: 7 }
  var crew = Crew {
    agreement: Agreement { leave_per_day_aboard: 0.75 },
    through: "2027-01-24",
    posts: [Post { name: "Cook", rotation, first: ana, second: joao }],
  }

  expected = """
    Name  From        Through     Kind      Days  Earned  Taken  Paid  Owed
    Ana   2027-01-04  2027-01-10  aboard       7    5.25      0     0  5.25
    Ana   2027-01-11  2027-01-12  training     2       0      0     0  5.25
    Ana   2027-01-13  2027-01-13  standby      1       0      0     0  5.25
    Ana   2027-01-14  2027-01-17  leave        4       0      4     0  1.25
    Ana   2027-01-18  2027-01-24  aboard       7    5.25      0     2   4.5
    João  2027-01-04  2027-01-10  rest         7       0      0     0     0
    João  2027-01-11  2027-01-17  aboard       7    5.25      0     0  5.25
    João  2027-01-18  2027-01-23  leave        6       0   5.25     0     0
    João  2027-01-24  2027-01-24  rest         1       0      0     0     0

    """
  with_tool(() => {
    expect run("calendar", crew) == CommandResult { stdout: expected }

    crew.posts[0].first.payouts = List.filled(2, Payout { date: "2027-01-20", days: 2 })
    expect run("owed", crew)
      == refused("Ana: more was paid out on 2027-01-20 than the 3.5 days that were owed")
  })
}
