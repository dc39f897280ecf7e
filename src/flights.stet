// The weekdays on which the helicopter flies.
import json { Json }

pub table Weekday | title: Str {
  monday          | "Monday"
  tuesday         | "Tuesday"
  wednesday       | "Wednesday"
  thursday        | "Thursday"
  friday          | "Friday"
  saturday        | "Saturday"
  sunday          | "Sunday"
}

pub Weekday is Json { casing = :pascal }

pub const week = 7

// They can be in any order.
pub type FlightDays = List<Weekday>
  where not it.is_empty(), "can't be empty",
    it.all(weekday => it.count(each => each == weekday) == 1), "can't repeat a day"

pub const every_day: FlightDays = copy Weekday.all

// Day 0 was a Thursday.
pub fn weekday_of(day: Int) -> Weekday { Weekday.all[(day.floor_mod(week) + 3) % week] }

// This is `flies_on` for claims, where dates have no limit.
pub spec fn has_flight(flight_days: [Weekday], day: Int) -> Bool {
  any weekday in flight_days { Int(weekday) == (day + 3).floor_mod(7) }
}

pub spec fn has_flight_in(flight_days: [Weekday], from: Int, through: Int) -> Bool {
  any day in from..=through { has_flight(flight_days, day) }
}

pub fn flies_on(flight_days: FlightDays, day: Int) -> Bool {
  claim result == has_flight(flight_days, day)

  flight_days.has(weekday_of(day))
}

// Returns the first flight day that's no earlier than `day`.
pub fn next_flight(flight_days: FlightDays, day: Int) -> Int {
  claim day <= result < day + week and has_flight(flight_days, result)
  claim every sooner in day..result { not has_flight(flight_days, sooner) }

  spec flight = day + (Int(flight_days[0]) - 3 - day).floor_mod(week)
  prove has_flight(flight_days, flight)

  var next = day
  while not flies_on(flight_days, next) {
    invariant next <= flight
    decreases flight - next

    next += 1
  }

  next
}

// Returns the last flight day that's no later than `day`.
pub fn last_flight(flight_days: FlightDays, day: Int) -> Int {
  claim day - week < result <= day and has_flight(flight_days, result)
  claim every later in result + 1..=day { not has_flight(flight_days, later) }

  spec flight = day - (day + 3 - Int(flight_days[0])).floor_mod(week)
  prove has_flight(flight_days, flight)

  var last = day
  while not flies_on(flight_days, last) {
    invariant last >= flight
    decreases last - flight

    last -= 1
  }

  last
}
