fn span(start: Day, end: Day) -> Span { Span { start, end } }

expect "{date_of(0)}" == "1970-01-01"
expect "{date_of(last_day)}" == "9999-12-31"

test "marks spans that are unsorted, overlap or reach outside the period" {
  spans = [span(14, 99), span(0, 11), span(10, 12), span(13, 13), span(-5, 2)]
  expect mark(spans, span(10, 16)) == [true, true, false, false, true, true]
  expect mark([], span(10, 12)) == [false, false]
}

test "a run goes back through spans that touch, and stops at a gap" {
  spans = [span(8, 12), span(0, 4), span(5, 8)]
  expect run_start(spans, 12) == 5
  expect run_start(spans, 10) == 5
  expect run_start(spans, 5) == 5
  expect run_start(spans, 13) == 13
}

test deadline_text {
  -719_528           => "0000-01-01"
  20_843             => "2027-01-25"
  last_day           => "9999-12-31"
  last_day + 1       => "10000-01-01"
  last_day + 60      => "10000-02-29"
  last_day + 146_098 => "10400-01-01"
}

test "any deadline reads back as it was written" (boarded: Day, make_up_days: Size) {
  expect read_deadline(deadline_text(boarded + make_up_days)) == boarded + make_up_days
}

test "a deadline has to be a real date" {
  text =
    each("", "soon", "2027-02-29", "27-01-25", "10000", "10100-02-29", "{Int.max_value()}-01-01")
  expect read_deadline(text) == none
}
