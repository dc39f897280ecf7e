// The fixed cycle in which two people take turns in one post.
import ./dates { Day }
import ./flights { FlightDays, Weekday, flies_on, has_flight, week, weekday_of }

// A number of days aboard or ashore in a row, up to a year.
pub type StayLength = Int where 1 <= it <= 366

// One of the two people who share a post.
pub type Side = first | second

pub fn Side.opposite(self) -> Side {
  claim result != self

  match self {
    :first => :second
    :second => :first
  }
}

// The first person boards on `first_boards` for `first_days`, and then the second for
// `second_days`. The cycle repeats for ever, both before and after that date.
pub data Rotation { first_boards: Day, first_days: StayLength, second_days: StayLength }

// One person's place in a rotation. A relief has none.
pub data Place { rotation: Rotation, side: Side }

pub fn Rotation.cycle_days(self) -> Int { @first_days + @second_days }

// One person's normal stay is the other's normal time ashore, so both limits apply to each.
pub fn Rotation.keeps_to(self, longest: StayLength, least_ashore: StayLength) -> Bool {
  least_ashore <= @first_days <= longest and least_ashore <= @second_days <= longest
}

pub fn Rotation.normal_stay(self, side: Side) -> StayLength {
  claim result == if side == :first { @first_days } else { @second_days }

  match side {
    :first => @first_days
    :second => @second_days
  }
}

// These two are `days_into_cycle` and `is_due_aboard` for claims, where dates have no limit.
pub spec fn phase(rotation: Rotation, side: Side, day: Int) -> Int {
  offset = if side == :first { 0 } else { rotation.first_days }
  (day - rotation.first_boards - offset).floor_mod(rotation.first_days + rotation.second_days)
}

pub spec fn is_due(rotation: Rotation, side: Side, day: Int) -> Bool {
  phase(rotation, side, day)
    < if side == :first { rotation.first_days } else { rotation.second_days }
}

// Returns how many days ago the cycle last had this person board, which is 0 on a boarding date.
pub fn Rotation.days_into_cycle(self, side: Side, day: Day) -> Int {
  claim result == phase(self, side, day)

  boards = match side {
    :first => @first_boards
    :second => @first_boards + @first_days
  }

  (day - boards).floor_mod(@cycle_days())
}

pub fn Rotation.is_due_aboard(self, side: Side, day: Day) -> Bool {
  claim result == is_due(self, side, day)

  @days_into_cycle(side, day) < @normal_stay(side)
}

// Returns how much of this person's normal time ashore is left, counting `day` itself.
pub fn Rotation.days_until_due(self, side: Side, day: Day) -> Int {
  claim result >= 0 and is_due(self, side, day + result)
  claim every sooner in day..day + result { not is_due(self, side, sooner) }

  if @is_due_aboard(side, day) { 0 } else { @cycle_days() - @days_into_cycle(side, day) }
}

// Every normal handover, however distant, is on a flight day.
pub spec fn has_flights(rotation: Rotation, flight_days: [Weekday]) -> Bool {
  every side: Side, day: Int {
    if phase(rotation, side, day) == 0 { has_flight(flight_days, day) }
  }
}

// Returns the weekday of a normal handover that has no flight, if there's ever one.
pub fn Rotation.missing_flight(self, flight_days: FlightDays) -> Weekday? {
  claim (result is none) == has_flights(self, flight_days)

  // After seven cycles, the handovers are on the same weekdays again.
  for cycle in 0..week {
    invariant every done in 0..cycle { cycle_has_flights(self, flight_days, done) }

    boards = @first_boards + cycle * @cycle_days()
    for day in [boards, boards + @first_days] {
      if not flies_on(flight_days, day) { return weekday_of(day) }
    }
  }

  prove every side: Side, day: Int {
    if phase(self, side, day) == 0 { has_flight(flight_days, day) }
  } by {
    repeats_weekday(self, flight_days, side, day)
  }

  none
}

spec fn cycle_has_flights(rotation: Rotation, flight_days: [Weekday], cycle: Int) -> Bool {
  boards = rotation.first_boards + cycle * (rotation.first_days + rotation.second_days)
  has_flight(flight_days, boards) and has_flight(flight_days, boards + rotation.first_days)
}

// Any normal handover is a whole number of weeks from one in the first seven cycles.
proof fn repeats_weekday(rotation: Rotation, flight_days: [Weekday], side: Side, day: Int) {
  require every cycle in 0..7 { cycle_has_flights(rotation, flight_days, cycle) }
  require phase(rotation, side, day) == 0
  claim has_flight(flight_days, day)

  days = rotation.first_days + rotation.second_days
  boards = rotation.first_boards + if side == :first { 0 } else { rotation.first_days }
  cycle = (day - boards).floor_div(days)
  weeks = cycle.floor_div(7) * days
  prove day == boards + cycle.floor_mod(7) * days + 7 * weeks
}

// On every date, the cycle has exactly one of the two aboard.
pub proof fn takes_turns(rotation: Rotation, day: Int) {
  claim is_due(rotation, :first, day) != is_due(rotation, :second, day)
}

// Whoever is due aboard only changes at a normal handover.
pub proof fn stays_due(rotation: Rotation, day: Int) {
  require phase(rotation, :first, day) != 0 and phase(rotation, :second, day) != 0
  claim is_due(rotation, :first, day) == is_due(rotation, :first, day - 1)
}

// A stay that reaches past a handover either began at that handover, or followed a day ashore
// that's no earlier than it.
pub proof fn stay_is_whole(rotation: Rotation, side: Side, day: Int, boards: Side, handover: Int) {
  require phase(rotation, boards, handover) == 0 and handover <= day and is_due(rotation, side, day)

  spec boarded = day - phase(rotation, side, day)
  claim boarded >= handover and not is_due(rotation, side, boarded - 1)
  claim if boarded == handover { side == boards }
}

// A normal boarding that's later than some handover follows a whole normal time ashore since then.
pub proof fn rest_is_whole(rotation: Rotation, side: Side, day: Int, boards: Side, handover: Int) {
  require phase(rotation, boards, handover) == 0 and handover < day
  require is_due(rotation, side, day) and not is_due(rotation, side, day - 1)

  spec landed = day - rotation.normal_stay(side.opposite())
  claim landed >= handover
  claim every earlier in landed..day { not is_due(rotation, side, earlier) }

  prove phase(rotation, side, day) == 0
}
