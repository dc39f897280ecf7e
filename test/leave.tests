// What `calendar` and `owed` say of leave, cuts, payouts and stays that have no landing.
import server/scenarios { CommandResult }
import /src/main { refused, with_tool }
import ./crews {
  Agreement, Crew, Cut, Payout, Person, Post, Rotation, dates, expect_report, first_stay,
  never_landed, run, second_stay, stay, weekdays,
}

test "a one-day recall makes two days payable, and not all the leave that was left" with scenarios {
  ana = Person {
    name: "Ana",
    stays: [first_stay, stay("2027-01-20", "2027-01-21"), stay("2027-02-01")],
  }

  rui = Person {
    name: "Rui",
    stays: [stay("2027-01-18", "2027-01-20"), stay("2027-01-21", "2027-02-01")],
  }

  crew = Crew {
    agreement: Agreement { longest_stay: 15 },
    through: "2027-02-01",
    posts: [Post { name: "Medic", first: ana, second: rui }],
  }

  expected = """
    Leave from 2027-01-04 through 2027-02-01
    Name  Post   Earned  Taken  Paid  Owed  In hand  To make up  Payable
    Ana   Medic      16     13     0     3        1           0        2
    Rui   Medic      13      2     0    11       10           1        0

    Leave that was cut short
    Name  Boarded     Days  Made up  Paid  Owed  Status                   Why
    Ana   2027-01-20    12       10     0     2  payable                  recalled early 12
    Rui   2027-01-21     1        0     0     1  payable from 2027-02-15  too little time ashore

    """
  expect_report("owed", crew, expected)
}

test "one day ashore during a stay leaves all its leave to be taken" with scenarios {
  ana = Person {
    name: "Ana",
    stays: [stay("2027-01-04", "2027-01-16"), stay("2027-01-17", "2027-01-18"), stay("2027-02-02")],
  }

  rui = Person {
    name: "Rui",
    brought_forward: 14,
    stays: [stay("2027-01-16", "2027-01-17"), stay("2027-01-18", "2027-02-02")],
  }

  crew = Crew {
    agreement: Agreement { longest_stay: 15 },
    through: "2027-02-02",
    posts: [Post { name: "Medic", first: ana, second: rui }],
  }

  expected = """
    Name  From        Through     Kind         Days  Earned  Taken  Paid  Owed
    Ana   2027-01-04  2027-01-15  aboard         12      12      0     0    12
    Ana   2027-01-16  2027-01-16  leave           1       0      1     0    11
    Ana   2027-01-17  2027-01-17  aboard          1       1      0     0    12
    Ana   2027-01-18  2027-01-29  leave          12       0     12     0     0
    Ana   2027-01-30  2027-02-01  rest            3       0      0     0     0
    Ana   2027-02-02  2027-02-02  aboard          1       1      0     0     1
    Rui   2027-01-04  2027-01-15  leave          12       0     12     0     2
    Rui   2027-01-16  2027-01-16  recalled        1       1      0     0     3
    Rui   2027-01-17  2027-01-17  leave           1       0      1     0     2
    Rui   2027-01-18  2027-01-31  aboard         14      14      0     0    16
    Rui   2027-02-01  2027-02-01  held aboard     1       1      0     0    17
    Rui   2027-02-02  2027-02-02  leave           1       0      1     0    16

    """
  expect_report("calendar", crew, expected)
}

test "each cut that isn't yet payable gives its deadline" with scenarios {
  ana = Person { name: "Ana", stays: [stay("2027-01-04", "2027-01-19"), stay("2027-01-30")] }
  rui = Person { name: "Rui", brought_forward: 17, stays: [stay("2027-01-19", "2027-01-30")] }
  var crew = Crew {
    agreement: Agreement { longest_stay: 15, make_up_days: 5 },
    through: "2027-01-31",
    posts: [Post { name: "Medic", first: ana, second: rui }],
  }

  expected = """
    Leave from 2027-01-04 through 2027-01-31
    Name  Post   Earned  Taken  Paid  Owed  In hand  To make up  Payable
    Ana   Medic      17     11     0     6        2           4        0
    Rui   Medic      28     17     0    11        9           0        2

    Leave that was cut short
    Name  Boarded     Days  Made up  Paid  Owed  Status                   Why
    Ana   2027-01-30     4        0     0     4  payable from 2027-02-04  held aboard 1, recalled early 2
    Rui   2027-01-19     2        0     0     2  payable                  too little time ashore

    """
  with_tool(() => {
    expect run("owed", crew) == CommandResult { stdout: expected }

    // An agreement may use a huge number for leave that's never payable. This is 8,000 years.
    crew.agreement.make_up_days = 2_921_940
    expect run("owed", crew).stdout.contains("payable from 10027-01-30 ")
  })
}

test "a relief has one account for all their posts, and is listed last" with scenarios {
  crane = Post {
    name: "Crane operator",
    first: Person {
      name: "Ana",
      stays: [stay("2027-01-12", "2027-01-18")],
      training: [dates("2027-01-04", "2027-01-11")],
    },
    second: Person { name: "João", stays: [second_stay] },
  }

  rigger = Post {
    name: "Rigger",
    first: Person { name: "Bia", stays: [stay("2027-01-04", "2027-01-16")] },
    second: Person { name: "Caio", stays: [second_stay] },
  }

  rui = Person {
    name: "Rui",
    covers: ["Crane operator"],
    stays: [
      stay("2027-01-04", "2027-01-12", post: "Crane operator"),
      stay("2027-01-16", "2027-01-18", post: "rigger"),
    ],
    standby: [dates("2027-01-15")],
    payouts: [Payout { date: "2027-01-29", days: 0.5 }],
  }

  var crew = Crew {
    agreement: Agreement { longest_stay: 15, make_up_days: 7, least_ashore: 5 },
    through: "2027-01-31",
    posts: [crane, rigger],
    reliefs: [rui],
  }

  calendar = """
    Name  From        Through     Kind      Days  Earned  Taken  Paid  Owed
    Ana   2027-01-04  2027-01-11  training     8       0      0     0     0
    Ana   2027-01-12  2027-01-17  aboard       6       6      0     0     6
    Ana   2027-01-18  2027-01-23  leave        6       0      6     0     0
    Ana   2027-01-24  2027-01-31  rest         8       0      0     0     0
    João  2027-01-04  2027-01-17  rest        14       0      0     0     0
    João  2027-01-18  2027-01-31  aboard      14      14      0     0    14
    Bia   2027-01-04  2027-01-15  aboard      12      12      0     0    12
    Bia   2027-01-16  2027-01-27  leave       12       0     12     0     0
    Bia   2027-01-28  2027-01-31  rest         4       0      0     0     0
    Caio  2027-01-04  2027-01-17  rest        14       0      0     0     0
    Caio  2027-01-18  2027-01-31  aboard      14      14      0     0    14
    Rui   2027-01-04  2027-01-11  aboard       8       8      0     0     8
    Rui   2027-01-12  2027-01-14  leave        3       0      3     0     5
    Rui   2027-01-15  2027-01-15  standby      1       0      0     0     5
    Rui   2027-01-16  2027-01-17  aboard       2       2      0     0     7
    Rui   2027-01-18  2027-01-22  leave        5       0      5     0     2
    Rui   2027-01-23  2027-01-31  rest         9       0      0   0.5   1.5

    """
  balances = """
    Leave from 2027-01-04 through 2027-01-31
    Name  Post            Earned  Taken  Paid  Owed  In hand  To make up  Payable
    Ana   Crane operator       6      6     0     0        0           0        0
    João  Crane operator      14      0     0    14       14           0        0
    Bia   Rigger              12     12     0     0        0           0        0
    Caio  Rigger              14      0     0    14       14           0        0
    Rui   relief              10      8   0.5   1.5        0           0      1.5

    Leave that was cut short
    Name  Boarded     Days  Made up  Paid  Owed  Status   Why
    Rui   2027-01-16     5        3   0.5   1.5  payable  standby 1

    """
  with_tool(() => {
    expect run("calendar", crew) == CommandResult { stdout: calendar }
    expect run("owed", crew) == CommandResult { stdout: balances }

    crew.reliefs = [Person { ..rui, payouts: [Payout { date: "2027-01-29", days: 3 }] }]
    expect run("owed", crew)
      == refused("Rui: more was paid out on 2027-01-29 than the 2 days that were owed")
  })
}

test "a special flight is recorded, and the flight days change nobody's leave" with scenarios {
  ana = Person { name: "Ana", stays: [first_stay, stay("2027-01-30")] }
  joao = Person { name: "João", stays: [stay("2027-01-18", "2027-01-30")] }
  daily = Crew { through: "2027-02-03", posts: [Post { name: "Rigger", first: ana, second: joao }] }
  crew = Crew { ..daily, flight_days: weekdays }
  expected = """
    Leave from 2027-01-04 through 2027-02-03
    Name  Post    Earned  Taken  Paid  Owed  In hand  To make up  Payable
    Ana   Rigger      19     12     0     7        5           0        2
    João  Rigger      12      5     0     7        7           0        0

    Leave that was cut short
    Name  Boarded     Days  Made up  Paid  Owed  Status   Why
    Ana   2027-01-30     2        0     0     2  payable  recalled early 2

    """
  with_tool(() => {
    expect run("owed", crew) == CommandResult { stdout: expected }
    expect run("calendar", crew) == run("calendar", daily)
  })
}

// Payouts, and cuts that are carried forward.

test "a payout that's entered twice counts twice, if that much was owed" with scenarios {
  ana = Person {
    name: "Ana",
    stays: [stay("2027-01-04", "2027-01-11"), stay("2027-01-18")],
    training: [dates("2027-01-10", "2027-01-12")],
    standby: [dates("2027-01-12", "2027-01-13")],
    payouts: List.filled(2, Payout { date: "2027-01-20", days: 1 }),
  }

  joao = Person { name: "João", stays: [stay("2027-01-11", "2027-01-18")] }
  rotation = Rotation { first_days: 7, second_days: 7 }
  var crew = Crew {
    agreement: Agreement { leave_per_day_aboard: 0.75 },
    through: "2027-01-24",
    posts: [Post { name: "Cook", rotation, first: ana, second: joao }],
  }

  expected = """
    Name  From        Through     Kind      Days  Earned  Taken  Paid  Owed
    Ana   2027-01-04  2027-01-10  aboard       7    5.25      0     0  5.25
    Ana   2027-01-11  2027-01-12  training     2       0      0     0  5.25
    Ana   2027-01-13  2027-01-13  standby      1       0      0     0  5.25
    Ana   2027-01-14  2027-01-17  leave        4       0      4     0  1.25
    Ana   2027-01-18  2027-01-24  aboard       7    5.25      0     2   4.5
    João  2027-01-04  2027-01-10  rest         7       0      0     0     0
    João  2027-01-11  2027-01-17  aboard       7    5.25      0     0  5.25
    João  2027-01-18  2027-01-23  leave        6       0   5.25     0     0
    João  2027-01-24  2027-01-24  rest         1       0      0     0     0

    """
  with_tool(() => {
    expect run("calendar", crew) == CommandResult { stdout: expected }

    crew.posts[0].first.payouts = List.filled(2, Payout { date: "2027-01-20", days: 2 })
    expect run("owed", crew)
      == refused("Ana: more was paid out on 2027-01-20 than the 3.5 days that were owed")
  })
}

test "payable leave that's carried into a new period is still payable" with scenarios {
  ana = Person {
    name: "Ana",
    cut_short: [Cut { boarded: "2026-12-07", days: 2 }],
    stays: [stay("2027-01-04", "2027-01-16")],
  }

  rui = Person { name: "Rui", stays: [stay("2027-01-16")] }
  var crew = Crew {
    agreement: Agreement { longest_stay: 15 },
    through: "2027-01-30",
    posts: [Post { name: "Medic", first: ana, second: rui }],
  }

  expected = """
    Leave from 2027-01-04 through 2027-01-30
    Name  Post   Earned  Taken  Paid  Owed  In hand  To make up  Payable
    Ana   Medic      14     12     0     2        0           0        2
    Rui   Medic      15      0     0    15       15           0        0

    Leave that was cut short
    Name  Boarded     Days  Made up  Paid  Owed  Status   Why
    Ana   2026-12-07     2        0     0     2  payable  brought forward

    """
  with_tool(() => {
    expect run("owed", crew) == CommandResult { stdout: expected }

    // The period begins on the day that she lands.
    crew.from = "2027-01-16"
    crew.posts[0].first.brought_forward = 12
    expect run("owed", crew) == CommandResult { stdout: expected.replace("01-04", "01-16") }
  })
}

test "earlier cuts are made up and paid oldest first, and keep their own deadlines" with scenarios {
  ana = Person { name: "Ana", stays: [never_landed] }
  rui = Person {
    name: "Rui",
    brought_forward: 10,
    cut_short: [
      Cut { boarded: "2026-12-21", days: 3, payable_from: "2027-01-20" },
      Cut { boarded: "2026-10-26", days: 1.5 },
      Cut { boarded: "2026-11-23", days: 4, payable_from: "2027-01-16" },
    ],
    stays: [stay("2026-12-21", "2027-01-04")],
    payouts: [Payout { date: "2027-01-05", days: 2 }],
  }

  crew = Crew {
    agreement: Agreement { longest_stay: 15 },
    through: "2027-01-17",
    posts: [Post { name: "Medic", first: ana, second: rui }],
  }

  expected = """
    Leave from 2027-01-04 through 2027-01-17
    Name  Post   Earned  Taken  Paid  Owed  In hand  To make up  Payable
    Ana   Medic      14      0     0    14       14           0        0
    Rui   Medic    18.5     14     2   2.5        0           1      1.5

    Leave that was cut short
    Name  Boarded     Days  Made up  Paid  Owed  Status                   Why
    Rui   2026-10-26   1.5        0   1.5     0  settled                  brought forward
    Rui   2026-11-23     4        2   0.5   1.5  payable                  brought forward
    Rui   2026-12-21     3        2     0     1  payable from 2027-01-20  brought forward

    """
  expect_report("owed", crew, expected)
}

// Stays to check for a missing landing.

test "owed lists the stays that may be missing a landing" with scenarios {
  cook = Post {
    name: "Cook",
    first: Person { name: "Ana", stays: [never_landed] },
    second: Person { name: "João", stays: [second_stay] },
  }

  rigger = Post {
    name: "Rigger",
    first: Person { name: "Bia", stays: [stay("2027-01-11")] },
    second: Person { name: "Caio" },
  }

  welder = Post {
    name: "Welder",
    first: Person { name: "Duda", stays: [stay("2027-01-04", "2027-01-10")] },
    second: Person { name: "Enzo" },
  }

  rui = Person {
    name: "Rui",
    covers: ["Welder"],
    stays: [stay("2027-01-10", "2027-01-20", post: "Rigger"), stay("2027-01-20", post: "Welder")],
  }

  crew = Crew { through: "2027-01-31", posts: [cook, rigger, welder], reliefs: [rui] }
  expected = """
    Leave from 2027-01-04 through 2027-01-31
    Name  Post    Earned  Taken  Paid  Owed  In hand  To make up  Payable
    Ana   Cook        28      0     0    28       28           0        0
    João  Cook        14      0     0    14       14           0        0
    Bia   Rigger      21      0     0    21       21           0        0
    Caio  Rigger       0      0     0     0        0           0        0
    Duda  Welder       6      6     0     0        0           0        0
    Enzo  Welder       0      0     0     0        0           0        0
    Rui   relief      22      0     0    22       22           0        0

    No leave was cut short.

    Stays to check for a missing landing
    Name  Boarded     Days aboard  Why
    Ana   2027-01-04           28  past the longest stay, post shared
    João  2027-01-18           14  post shared
    Rui   2027-01-10           22  past the longest stay

    """
  expect_report("owed", crew, expected)
}

test "two posts with one name aren't a shared post" with scenarios {
  posts = [("Ana", "João"), ("Bia", "Caio")].map(((aboard, ashore)) => Post {
    name: "Cook",
    first: Person { name: aboard, stays: [never_landed] },
    second: Person { name: ashore },
  })

  crew = Crew { through: "2027-01-10", posts }
  with_tool(() => {
    expect run("owed", crew).stdout.ends_with("\nNo leave was cut short.\n")
  })
}
