// Lets tests draw records and calendars with one letter for each day, beginning with day 0.
import ./calendar { Kind }
import ./crew { Person }
import ./dates { Span }
import ./rotation { Place, Rotation }

// The person is due aboard on days 0 to 3, 8 to 11, and so on.
pub const on_rotation = Place {
  rotation: Rotation { first_boards: 0, first_days: 4, second_days: 4 },
  side: :first,
}

// In the picture, A is a day aboard, T is training and S is standby. Any other day is free.
pub fn person_from(picture: Str) -> Person {
  Person {
    name: "Ana",
    stays: spans_of('A', picture),
    training: spans_of('T', picture),
    standby: spans_of('S', picture),
  }
}

fn spans_of(letter: u8, picture: Str) -> List<Span> {
  var spans = List<Span>(), start = 0
  for day in 0..=picture.size {
    if picture.get(day) == letter { continue }
    if start < day { spans.push(Span { start, end: day }) }
    start = day + 1
  }

  spans
}

table letter_of(kind: Kind) -> Str {
  :aboard      => "A"
  :held_aboard => "H"
  :recalled    => "R"
  :training    => "T"
  :standby     => "S"
  :leave       => "L"
  :rest        => "."
}

pub fn picture_of(kinds: [Kind]) -> Text { kinds.map(kind => letter_of(kind)).join("") }
