// Numbers the kinds of handover, each of which has a column in the search's table.
//
// The way on from a handover depends on who boards, who lands, and how long the third, who waits,
// has been ashore. So there's a block of columns for each role that can wait. A block has two
// columns for each day of that role's rest, one for each of the others to board:
//
//   waits      | relief      | first       | second      |
//   their rest | 1   2   ... | 1   2   ... | 1   2   ... |
//   boards     | F S F S ... | S R S R ... | F R F R ... |
//
// With no relief there's only the first block, and it has just one day.
import ./attempt { Attempt, Landed, Role, Standing, third }
import ./dates { Day }
import ./rotation { StayLength }

const columns_per_day = 2

// Returns who boards in each of a day's two columns, in the block where this role waits.
fn boarders(waits: Role) -> (Role, Role) {
  match waits {
    :relief => (:first, :second)
    :first => (:second, :relief)
    :second => (:first, :relief)
  }
}

pub type Columns {
  // For each role, the days ashore beyond which more would change nothing.
  pub readonly enough_rest: [StayLength; 3],
  pub readonly has_relief: Bool,
}

pub fn Columns.new(attempt: Attempt) -> Columns {
  least = attempt.limits.least_ashore
  rotation = attempt.team.post.rotation
  has_relief = attempt.has(:relief)
  enough_rest: [StayLength; 3] = [
    max(least, Role.first.normal_rest(rotation)),
    max(least, Role.second.normal_rest(rotation)),
    if has_relief { least } else { 1 },
  ]

  Columns { enough_rest, has_relief }
}

fn Columns.block_size(self, waits: Role) -> Size { columns_per_day * @enough_rest[Int(waits)] }

fn Columns.block_start(self, waits: Role) -> Size {
  match waits {
    :relief => 0
    :first => @block_size(:relief)
    :second => @block_size(:relief) + @block_size(:first)
  }
}

// Returns the role whose block has this column.
fn Columns.who_waits(self, column: Size) -> Role {
  if column < @block_start(:first) { return :relief }
  if column < @block_start(:second) { :first } else { :second }
}

pub fn Columns.count(self) -> Size {
  last: Role = if @has_relief { :second } else { :relief }
  @block_start(last) + @block_size(last)
}

// Returns the column for a handover on `day`.
pub fn Columns.of_handover(self, standing: Standing, boards: Role, day: Day) -> Size {
  proved require standing.has_landed_by(day - 1)

  waits = third(standing.aboard, boards)
  rest = min(day - standing.landed[Int(waits)], @enough_rest[Int(waits)])
  direction = if boards == boarders(waits).0 { 0 } else { 1 }
  @block_start(waits) + columns_per_day * (rest - 1) + direction
}

// Returns how things stand after that column's handover.
pub fn Columns.standing_after(self, column: Size, day: Day) -> Standing {
  proved require column < @count()

  waits = @who_waits(column)
  offset = column - @block_start(waits)
  rest = offset / columns_per_day + 1
  (one, another) = boarders(waits)
  var landed: [Landed; 3] = [day, day, day]
  landed[Int(waits)] = day - rest
  Standing {
    aboard: if offset % columns_per_day == 0 { one } else { another },
    boarded: day,
    landed,
  }
}

// Returns how things stand after a handover, as far as its column tells.
pub fn Columns.after_handover(self, standing: Standing, boards: Role, day: Day) -> Standing {
  proved require standing.has_landed_by(day - 1) and boards != standing.aboard
  proved require @has_relief or (boards != :relief and standing.aboard != :relief)

  spec waits = Int(third(standing.aboard, boards))
  claim result.aboard == boards and result.boarded == day and result.has_landed_by(day)
  claim result.landed[Int(standing.aboard)] == day
  claim result.landed[waits] == max(standing.landed[waits], day - @enough_rest[waits])

  @standing_after(@of_handover(standing, boards, day), day)
}
