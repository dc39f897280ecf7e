// Generates posts of a real size, whose records end just before day 0.
import ./crew { Person, Post }
import ./dates { Span }
import ./rotation { Rotation, StayLength }

type Days = Int where 1 <= it <= 35
type Slack = Int where 0 <= it <= 7
type Course = Int where 1 <= it <= 10
type Offset = Int where -60 <= it <= 150

type Stay { days: Days, then_ashore: Days }
type Stays = List<Stay> where it.size <= 4
type Booking { from: Offset, days: Course }
type Bookings = List<Booking> where it.size <= 3

// The latest stay is first, and is still under way if `is_aboard`.
type Worker { is_aboard: Bool, stays: Stays, training: Bookings, standby: Bookings }

pub type Sample {
  normal: (Days, Days),
  slack: Slack,
  first_boards: Offset,
  workers: (Worker, Worker),
}

fn spans_of(bookings: [Booking]) -> List<Span> {
  bookings.map(booking => Span { start: booking.from, end: booking.from + booking.days })
}

fn Worker.person(self, name: Str) -> Person {
  var stays = List<Span>(), day = 0
  for at, stay in @stays {
    if at > 0 or not @is_aboard { day -= stay.then_ashore }
    stays.insert(0, Span { start: day - stay.days, end: day })
    day -= stay.days
  }

  Person { name, stays, training: spans_of(@training), standby: spans_of(@standby) }
}

pub fn Sample.longest(self) -> StayLength { max(@normal.0, @normal.1) + @slack }

pub fn Sample.post(self, name: Str = "Cook") -> Post {
  Post {
    name,
    rotation: Rotation {
      first_boards: @first_boards,
      first_days: @normal.0,
      second_days: @normal.1,
    },
    first: @workers.0.person("{name}-1"),
    second: @workers.1.person("{name}-2"),
  }
}
