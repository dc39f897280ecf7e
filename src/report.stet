// The command's reports, as text for people to read.
import unicode
import ./crew { Crew, Post }
import ./dates { date_of }
import ./leave { Days }
import ./rotation { Side }
import ./statement { Entry, Statement }

// A payout that contradicts the other records.
pub data Refused { message: Text }

fn number(days: Days) -> Text { days.text().without_trailing_zeros() }

fn statement_of(crew: Crew, post: Post, side: Side) -> Statement {
  statement.draw_up(crew.agreement, crew.period, post, side) catch problem {
    reason = match problem {
      :outside_period(day) => "the payout on {date_of(day)} is outside the period"
      :more_than_owed(day, owed) =>
        "more was paid out on {date_of(day)} than the {number(owed)} days that were owed"
    }

    fail Refused { message: "{post.person(side).name}: {reason}" }
  }
}

// The entries are consecutive dates of one kind.
fn calendar_row(name: Str, entries: [Entry]) -> List<Text> {
  first = entries[0]
  last = entries[entries.size - 1]
  [
    name,
    "{date_of(first.day)}",
    "{date_of(last.day)}",
    first.kind.name.replace("_", " "),
    "{entries.size}",
    number(entries.sum(entry => entry.earned)),
    number(entries.sum(entry => entry.taken)),
    number(entries.sum(entry => entry.paid)),
    number(last.owed),
  ]
}

// Lists every date of every person, with one line for each run of dates of the same kind.
pub fn calendar(crew: Crew) -> Text {
  var rows: List<List<Text>> = [
    ["Name", "From", "Through", "Kind", "Days", "Earned", "Taken", "Paid", "Owed"],
  ]
  for post in crew.posts {
    for side in Side.all {
      drawn_up = statement_of(crew, post, side)
      for run in drawn_up.entries.chunks_by(entry => entry.kind) {
        rows.push(calendar_row(post.person(side).name, run))
      }
    }
  }

  unicode.format_table(rows, [:left, :left, :left, :left, :right, :right, :right, :right, :right])
}
