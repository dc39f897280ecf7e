// Gives who boards in each column, and how long each role has then been ashore.
fn layout(columns: Columns) -> List<Text> {
  List.filled_by(columns.count(), column => {
    standing = columns.standing_after(column, 0)
    "{standing.aboard.name} {standing.landed.map(landed => -landed)}"
  })
}

test "with no relief, there's a column for each of the pair to board" {
  expect layout(Columns { enough_rest: [14, 14, 1], has_relief: false })
    == ["first [0, 0, 1]", "second [0, 0, 1]"]
}

test "with a relief, each role has two columns for each day of its rest" {
  relief_waits: List<Text> = ["first [0, 0, 1]", "second [0, 0, 1]"]
  first_waits: List<Text> = [
    "second [1, 0, 0]", "relief [1, 0, 0]", "second [2, 0, 0]", "relief [2, 0, 0]",
  ]
  second_waits: List<Text> = ["first [0, 1, 0]", "relief [0, 1, 0]"]
  expect layout(Columns { enough_rest: [2, 1, 1], has_relief: true })
    == relief_waits + first_waits + second_waits
}
