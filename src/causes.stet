// Says why leave was cut short.
import ./calendar { Kind }
import ./leave { Cut }
import ./rotation { Place }
import ./statement { Entry, Statement }

// What disturbed one stay and the time ashore after it, each in days. These needn't add up to the
// leave that was lost, since an extra day aboard both earns leave and takes away a day ashore. They
// can all be 0, as when the rotation itself gives less time ashore than a stay earns.
pub data Causes {
  held_aboard: Int = 0,
  boarded_early: Int = 0,  // The stay that earned the leave began with a recall.
  training: Int = 0,
  standby: Int = 0,
  recalled_early: Int = 0,        // The boarding that ended the leave came before it was due.
  brought_forward: Bool = false,  // It was cut short before the period, so nothing is counted.
}

// Returns the entries for the last stay and the days ashore that follow it.
fn since_last_boarding(entries: [Entry]) -> [Entry] {
  last_aboard = entries.find_last_where(entry => entry.kind.is_aboard()) else return entries
  last_ashore =
    entries[..last_aboard].find_last_where(entry => not entry.kind.is_aboard()) else return entries
  entries[last_ashore + 1..]
}

fn count_of(kind: Kind, entries: [Entry]) -> Int { entries.count(entry => entry.kind == kind) }

// The cut has to be one of the statement's.
pub fn explain(cut: Cut, statement: Statement, place: Place?) -> Causes {
  is_in_period = statement.entries.first() is some(first) and first.day <= cut.boarded
  if not is_in_period { return Causes { brought_forward: true } }

  boarding = statement.entries.partition_point(entry => entry.day < cut.boarded)
  entries = since_last_boarding(statement.entries[..boarding])
  Causes {
    held_aboard: count_of(:held_aboard, entries),
    boarded_early: count_of(:recalled, entries),
    training: count_of(:training, entries),
    standby: count_of(:standby, entries),
    recalled_early: place.map(own => own.rotation.days_until_due(own.side, cut.boarded)) else 0,
  }
}
