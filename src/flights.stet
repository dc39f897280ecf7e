// The weekdays on which the helicopter flies.
import json { Json }

pub table Weekday | title: Str {
  monday          | "Monday"
  tuesday         | "Tuesday"
  wednesday       | "Wednesday"
  thursday        | "Thursday"
  friday          | "Friday"
  saturday        | "Saturday"
  sunday          | "Sunday"
}

pub Weekday is Json { casing = :pascal }

pub const week = 7

// They can be in any order.
pub type FlightDays = List<Weekday>
  where not it.is_empty(), "can't be empty",
    it.all(weekday => it.count(each => each == weekday) == 1), "can't repeat a day"

pub const every_day: FlightDays = copy Weekday.all

// Day 0 was a Thursday.
pub fn weekday_of(day: Int) -> Weekday { Weekday.all[(day.floor_mod(week) + 3) % week] }

pub fn flies_on(flight_days: FlightDays, day: Int) -> Bool { flight_days.has(weekday_of(day)) }

// Returns the first flight day that's no earlier than `day`.
pub fn next_flight(flight_days: FlightDays, day: Int) -> Int {
  var next = day
  while not flies_on(flight_days, next) { next += 1 }
  next
}

// Returns the last flight day that's no later than `day`.
pub fn last_flight(flight_days: FlightDays, day: Int) -> Int {
  var last = day
  while not flies_on(flight_days, last) { last -= 1 }
  last
}
