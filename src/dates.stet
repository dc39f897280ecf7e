// Dates as day numbers, which the rules can add and subtract, and runs of them.
import time

pub const first_day = -719_528  // 0000-01-01
pub const last_day = 2_932_896  // 9999-12-31
const last_year = 9999

// The number of days since 1970-01-01. The day after the calendar's last is only for a span's end.
pub type Day = Int where first_day <= it <= last_day + 1

pub fn day_of(date: time.Date) -> Day { date.day_number() }
pub fn date_of(day: Day) -> time.Date { time.Date.from_day_number(day) }

// The calendar repeats every 400 years.
const era_years = 400
const era_days = 146_097

// Writes a deadline as a date. It can fall after the last day, and then has a longer year.
pub fn deadline_text(day: Int) -> Text {
  eras = max(day - last_day, 0).ceil_div(era_days)
  date = date_of(day - eras * era_days)
  "{(date.year + eras * era_years).zero_pad(4)}-{date.month.zero_pad(2)}-{date.day.zero_pad(2)}"
}

// Reads what `deadline_text` writes.
pub fn read_deadline(text: Str) -> Int? {
  if time.Date.read(text) is some(date) { return day_of(date) }
  (digits, month_and_day) = text.cut('-')
  year = try digits.to_int()
  if year <= last_year { return none }

  eras = (year - last_year).ceil_div(era_years)
  date = try time.Date.read("{year - eras * era_years}-{try month_and_day}")
  (try eras.checked_mul(era_days)).checked_add(day_of(date))
}

// The days from `start` up to, but not including, `end`.
pub data Span { start: Day, end: Day } where start <= end

pub fn Span.size(self) -> Int { @end - @start }
pub fn Span.has(self, day: Day) -> Bool { @start <= day < @end }

pub spec fn covers(spans: [Span], day: Int) -> Bool {
  any span in spans { span.start <= day < span.end }
}

// Says, for each day of the period, whether one of the spans has it.
pub fn mark(spans: [Span], period: Span) -> List<Bool> {
  claim result.size == period.end - period.start
  claim every at, is_marked in result { is_marked == covers(spans, period.start + at) }

  var marks = List.filled(period.size(), false)
  for span in spans {
    for day in max(span.start, period.start)..min(span.end, period.end) {
      marks[day - period.start] = true
    }
  }

  marks
}

// Returns the first day of the unbroken run that the spans cover just before `day`, or `day` itself
// if they don't cover the day before. Spans that touch make one run.
pub fn run_start(spans: [Span], day: Day) -> Day {
  claim result <= day and not covers(spans, result - 1)
  claim every earlier in result..day { covers(spans, earlier) }

  var start: Day = day
  while spans.first_where(span => span.start < start <= span.end) is some(span) {
    start = span.start
  }

  start
}
