// Classifies each of a person's dates by what was recorded for it.
import ./crew { Person }
import ./dates { Day, Span, covers }
import ./rotation { Place, is_due, phase }

// A date that's `aboard` is one on which the rotation had the person aboard too. On a date that it
// had them ashore, they were `held_aboard` past a handover or `recalled` ahead of one. A free day
// is `leave` while they have some to take, and `rest` otherwise.
pub type Kind = aboard | held_aboard | recalled | training | standby | leave | rest

pub fn Kind.is_aboard(self) -> Bool { self is :aboard | :held_aboard | :recalled }
pub fn Kind.is_free(self) -> Bool { self is :leave | :rest }

// Where records overlap, being aboard comes first, then training, and then standby.
pub spec fn agrees_with_records(kind: Kind, person: Person, day: Int) -> Bool {
  if covers(person.stays, day) { return kind is :aboard | :held_aboard | :recalled }
  if covers(person.training, day) { return kind is :training }
  if covers(person.standby, day) { return kind is :standby }
  kind is :leave | :rest
}

// Someone who is aboard when they aren't due was held if they haven't landed since they last were
// due. Otherwise they were recalled. Someone with no rotation is neither.
pub spec fn agrees_with_rotation(kind: Kind, person: Person, place: Place?, day: Int) -> Bool {
  if kind is not :aboard | :held_aboard | :recalled { return true }
  Place { rotation, side } = place else return kind is :aboard
  if is_due(rotation, side, day) { return kind is :aboard }
  last_due = day - phase(rotation, side, day) + rotation.normal_stay(side) - 1
  is_held = every since in last_due..day { covers(person.stays, since) }
  kind == if is_held { :held_aboard } else { :recalled }
}

fn kind_aboard(place: Place?, boarded: Day, day: Day) -> Kind {
  Place { rotation, side } = place else return :aboard
  if rotation.is_due_aboard(side, day) { return :aboard }
  due_to_land = day - (rotation.days_into_cycle(side, day) - rotation.normal_stay(side))
  if boarded < due_to_land { :held_aboard } else { :recalled }
}

// Returns a kind for each day of the period. Every free day is `rest`, since it takes the person's
// account to tell which of them are leave.
pub fn classify(person: Person, place: Place?, period: Span) -> List<Kind> {
  claim result.size == period.end - period.start
  claim every at, kind in result {
    agrees_with_records(kind, person, period.start + at) and kind != :leave
  }

  claim every at, kind in result { agrees_with_rotation(kind, person, place, period.start + at) }

  is_aboard = dates.mark(person.stays, period)
  is_training = dates.mark(person.training, period)
  is_on_standby = dates.mark(person.standby, period)

  var kinds = List<Kind>(), boarded = dates.run_start(person.stays, period.start)
  for at in 0..period.size() {
    invariant boarded <= period.start + at and not covers(person.stays, boarded - 1)
    invariant every since in boarded..period.start + at { covers(person.stays, since) }

    day = period.start + at
    if is_aboard[at] {
      kinds.push(kind_aboard(place, boarded, day))
      continue
    }

    boarded = day + 1
    kinds.push(
      if is_training[at] { :training } else if is_on_standby[at] { :standby } else { :rest }
    )
  }

  kinds
}
