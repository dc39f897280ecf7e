import ./crew { Person }
import ./dates { Span }
import ./rotation { Rotation }

fn aboard_since(name: Str, boarded: Day) -> Person {
  Person { name, stays: [Span { start: boarded, end: 10 }] }
}

// The first person is due aboard on days 0 to 13, and the records end with day 9.
fn cook(first: Person) -> Post {
  rotation = Rotation { first_boards: 0, first_days: 14, second_days: 14 }
  Post { name: "Cook", rotation, first, second: Person { name: "Bruno" } }
}

fn listed(post: Post, reliefs: [Relief], turns: List<Turn>) -> List<Text> {
  team = Team { post, reliefs }
  Plan { start: 10, turns, back_on_cycle: 14 }.handovers(post, reliefs).map(change => {
    boards = change.boards.map(who => team.person(who).name) else "-"
    lands = change.lands.map(each => "{team.person(each.who).name} {each.days_aboard}") else "-"
    "{change.day} {boards} {lands}"
  })
}

test "everyone in the post who isn't kept on lands, and the first of them says who boards" {
  post = cook(aboard_since("Ana", 0))
  reliefs = [
    Relief { person: aboard_since("Rui", 8), aboard_in: "Cook" },
    Relief { person: aboard_since("Gil", 5), aboard_in: "Medic" },
    Relief { person: aboard_since("Leo", 3), aboard_in: "Cook" },
    Relief { person: Person { name: "Eva" } },
  ]

  expect listed(post, reliefs, [Turn { who: :relief(3), boarded: 10, lands: 14 }])
    == ["10 Eva Ana 10", "10 - Rui 2", "10 - Leo 7", "14 Bruno Eva 4"]
  expect listed(post, reliefs, [Turn { who: :relief(0), boarded: 8, lands: 14 }])
    == ["10 - Ana 10", "10 - Leo 7", "14 Bruno Rui 6"]
}

test "a relief can hand back to the person whom they relieved" {
  turns: List<Turn> = [
    Turn { who: :first, boarded: 10, lands: 11 },
    Turn { who: :relief(0), boarded: 11, lands: 13 },
    Turn { who: :first, boarded: 13, lands: 14 },
  ]

  expect listed(cook(Person { name: "Ana" }), [Relief { person: Person { name: "Eva" } }], turns)
    == ["10 Ana -", "11 Eva Ana 1", "13 Ana Eva 2", "14 Bruno Ana 1"]
}
