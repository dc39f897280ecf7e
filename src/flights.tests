import ./dates { Day }

test "a day's weekday is the calendar's" (day: Day) {
  if day > dates.last_day { return }
  expect Int(weekday_of(day)) + 1 == dates.date_of(day).weekday()
}
