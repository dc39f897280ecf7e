// The files that every command refuses. src/crew_file.tests has the rest of the reasons.
import server/scenarios
import /src/main { refused, with_tool }
import ./crews {
  Agreement, Crew, Cut, Person, Post, Rotation, dates, never_landed, on_cycle, run, weekdays,
}

fn expect_refusal(crew: Crew, message: Str) {
  command = each("calendar", "owed", "plan")
  with_tool(() => { expect run(command, crew) == refused(message) })
}

test "every command refuses an earlier cut that can't be true, and says whose it is"
    with scenarios {
  ana = Person { name: "Ana", stays: [never_landed] }
  rui = Person { name: "Rui" }
  too_late = Cut { boarded: "2027-01-04", days: 2 }
  too_soon = Cut { boarded: "2026-12-07", days: 2, payable_from: "2026-12-06" }
  (first, second, message) = each(
    (
      ana,
      Person { ..rui, cut_short: [too_late] },
      "Rui: the leave that was cut short on 2027-01-04 isn't from before the period",
    ),
    (
      Person { ..ana, cut_short: [too_soon] },
      rui,
      "Ana: the leave that was cut short on 2026-12-07 is payable before that boarding",
    ),
  )
  crew = Crew {
    agreement: Agreement { longest_stay: 15 },
    through: "2027-01-17",
    posts: [Post { name: "Medic", first, second }],
  }

  expect_refusal(crew, message)
}

test "every command refuses a relief who covers no such post" with scenarios {
  crew = Crew {
    agreement: Agreement { longest_stay: 15 },
    through: "2027-01-24",
    posts: [on_cycle("Crane operator", "Ana", "João"), on_cycle("Rigger", "Bia", "Caio")],
    reliefs: [Person { name: "Rui", covers: ["Crane driver"] }],
  }

  expect_refusal(crew, `Rui: no post is named "Crane driver"`)
}

test "every command refuses a rotation that gives too little time ashore" with scenarios {
  crew = Crew {
    agreement: Agreement { longest_stay: 15, least_ashore: 15 },
    through: "2027-01-24",
    posts: [on_cycle("Crane operator", "Ana", "João"), on_cycle("Rigger", "Bia", "Caio")],
  }

  expect_refusal(crew, "Crane operator: the rotation gives less than 15 days ashore")
}

test "every command refuses a misspelled flight day" with scenarios {
  command = each("calendar", "owed", "plan")
  var rigger = on_cycle("Rigger", "Ana", "João")
  rigger.first.training = [dates("2027-02-01", "2027-02-05")]
  crew = Crew {
    agreement: Agreement { longest_stay: 28 },
    flight_days: ["Monday", "Thurs"],
    through: "2027-01-24",
    posts: [rigger],
  }

  with_tool(() => {
    result = run(command, crew)
    expect result.exit_code == 1 and result.stdout == "" and result.stderr.contains("flight_days")
  })
}

test "every command refuses a rotation that ever hands over with no flight" with scenarios {
  (first_days, second_days, weekday) = each((12, 16, "Saturday"), (10, 10, "Sunday"))
  rigger = Post {
    name: "Rigger",
    rotation: Rotation { first_days, second_days },
    first: Person { name: "Ana", stays: [never_landed] },
    second: Person { name: "João" },
  }

  crew = Crew { flight_days: weekdays, through: "2027-01-10", posts: [rigger] }
  expect_refusal(crew, "Rigger: the rotation has a handover on a {weekday}, which has no flight")
}
