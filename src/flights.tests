import ./dates { Day }

test "a day's weekday is the calendar's" (day: Day) {
  if day > dates.last_day { return }
  expect Int(weekday_of(day)) + 1 == dates.date_of(day).weekday()
}

test "finds the nearest flights on either side of a day, which may be that day" {
  // Day 0 is a Thursday.
  flight_days: FlightDays = [:monday, :thursday]
  expect [-4, -3, -2, 0, 1, 4].map(day => next_flight(flight_days, day)) == [-3, -3, 0, 0, 4, 4]
  expect [-4, -3, -2, 0, 1, 4].map(day => last_flight(flight_days, day)) == [-7, -3, -3, 0, 0, 4]
}
