// The fixed cycle in which two people take turns in one post.
import ./dates { Day }
import ./flights { FlightDays, Weekday, flies_on, week, weekday_of }

// A number of days aboard or ashore in a row, up to a year.
pub type StayLength = Int where 1 <= it <= 366

// One of the two people who share a post.
pub type Side = first | second

pub fn Side.opposite(self) -> Side {
  claim result != self

  match self {
    :first => :second
    :second => :first
  }
}

// The first person boards on `first_boards` for `first_days`, and then the second for
// `second_days`. The cycle repeats for ever, both before and after that date.
pub data Rotation { first_boards: Day, first_days: StayLength, second_days: StayLength }

// One person's place in a rotation. A relief has none.
pub data Place { rotation: Rotation, side: Side }

pub fn Rotation.cycle_days(self) -> Int { @first_days + @second_days }

// One person's normal stay is the other's normal time ashore, so both limits apply to each.
pub fn Rotation.keeps_to(self, longest: StayLength, least_ashore: StayLength) -> Bool {
  least_ashore <= @first_days <= longest and least_ashore <= @second_days <= longest
}

pub fn Rotation.normal_stay(self, side: Side) -> StayLength {
  claim result == if side == :first { @first_days } else { @second_days }

  match side {
    :first => @first_days
    :second => @second_days
  }
}

// These two are `days_into_cycle` and `is_due_aboard` for claims, where dates have no limit.
pub spec fn phase(rotation: Rotation, side: Side, day: Int) -> Int {
  offset = if side == :first { 0 } else { rotation.first_days }
  (day - rotation.first_boards - offset).floor_mod(rotation.first_days + rotation.second_days)
}

pub spec fn is_due(rotation: Rotation, side: Side, day: Int) -> Bool {
  phase(rotation, side, day)
    < if side == :first { rotation.first_days } else { rotation.second_days }
}

// Returns how many days ago the cycle last had this person board, which is 0 on a boarding date.
pub fn Rotation.days_into_cycle(self, side: Side, day: Day) -> Int {
  claim result == phase(self, side, day)

  boards = match side {
    :first => @first_boards
    :second => @first_boards + @first_days
  }

  (day - boards).floor_mod(@cycle_days())
}

pub fn Rotation.is_due_aboard(self, side: Side, day: Day) -> Bool {
  claim result == is_due(self, side, day)

  @days_into_cycle(side, day) < @normal_stay(side)
}

// Returns how much of this person's normal time ashore is left, counting `day` itself.
pub fn Rotation.days_until_due(self, side: Side, day: Day) -> Int {
  claim result >= 0 and is_due(self, side, day + result)
  claim every sooner in day..day + result { not is_due(self, side, sooner) }

  if @is_due_aboard(side, day) { 0 } else { @cycle_days() - @days_into_cycle(side, day) }
}

// Returns the weekday of a normal handover that has no flight, if there's ever one.
pub fn Rotation.missing_flight(self, flight_days: FlightDays) -> Weekday? {
  // After seven cycles, the handovers are on the same weekdays again.
  for cycle in 0..week {
    boards = @first_boards + cycle * @cycle_days()
    for day in [boards, boards + @first_days] {
      if not flies_on(flight_days, day) { return weekday_of(day) }
    }
  }

  none
}

// On every date, the cycle has exactly one of the two aboard.
pub proof fn takes_turns(rotation: Rotation, day: Int) {
  claim is_due(rotation, :first, day) != is_due(rotation, :second, day)
}

// A stay that reaches past a handover either began at that handover, or followed a day ashore
// that's no earlier than it.
pub proof fn stay_is_whole(rotation: Rotation, side: Side, day: Int, boards: Side, handover: Int) {
  require phase(rotation, boards, handover) == 0 and handover <= day and is_due(rotation, side, day)

  spec boarded = day - phase(rotation, side, day)
  claim boarded >= handover and not is_due(rotation, side, boarded - 1)
  claim if boarded == handover { side == boards }
}

// A normal boarding that's later than some handover follows a whole normal time ashore since then.
pub proof fn rest_is_whole(rotation: Rotation, side: Side, day: Int, boards: Side, handover: Int) {
  require phase(rotation, boards, handover) == 0 and handover < day
  require is_due(rotation, side, day) and not is_due(rotation, side, day - 1)

  spec landed = day - rotation.normal_stay(side.opposite())
  claim landed >= handover
  claim every earlier in landed..day { not is_due(rotation, side, earlier) }

  prove phase(rotation, side, day) == 0
}
