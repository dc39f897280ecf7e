// What the coordinator supplies: the agreement, the posts, the reliefs and what each person did.
import ./dates { Day, Span, covers }
import ./flights { FlightDays }
import ./leave { Days }
import ./rotation { Place, Rotation, Side, StayLength }

// These two ranges are far above any real figure, and keep every total from overflowing.
pub type LeaveRate = Days where 0 <= it <= 100
pub type Amount = Days where 0 <= it <= 1_000_000_000

pub data Agreement {
  leave_per_day_aboard: LeaveRate,
  longest_stay: StayLength,
  // For how many days leave that was cut short can be made up, before it becomes payable.
  make_up_days: Size = 0,
  // The fewest days that a plan may leave between someone's landing and their next boarding.
  least_ashore: StayLength = 1,
}

pub data Payout { day: Day, days: Amount }

// Leave that was cut short before the period, with what was still owed of it as the period began.
// With no deadline, it's payable already.
pub data EarlierCut { boarded: Day, days: Amount, payable_from: Int? = none }

// What's wrong with the earlier cut that has this boarding date.
pub type BadCut =
  | not_before_period(Day)
  | no_days(Day)
  | payable_before_boarding(Day)
  | listed_twice(Day)

pub BadCut is Shown {
  fn text(self) -> Text {
    (boarded, mistake) = match self {
      :not_before_period(day) => (day, "isn't from before the period")
      :no_days(day) => (day, "has no days")
      :payable_before_boarding(day) => (day, "is payable before that boarding")
      :listed_twice(day) => (day, "is listed twice")
    }

    "the leave that was cut short on {dates.date_of(boarded)} {mistake}"
  }
}

// The lists can be in any order, and their spans may overlap.
pub data Person {
  name: Text,
  brought_forward: Amount = 0,  // Leave that was in hand when the period began.
  cut_short: List<EarlierCut> = [],
  // Each runs from a boarding date up to a landing date, or to the period's end if they're aboard.
  stays: List<Span> = [],
  standby: List<Span> = [],
  training: List<Span> = [],  // This includes training that's booked for after the period.
  payouts: List<Payout> = [],
}

pub spec fn can_carry(cuts: [EarlierCut], start: Int) -> Bool {
  every at, cut in cuts {
    cut.boarded < start
      and cut.days > 0
      and (if cut.payable_from is some(deadline) { deadline >= cut.boarded })
      and every other in 0..at { cuts[other].boarded != cut.boarded }
  }
}

// Refuses earlier cuts that can't be true of a period that begins on `start`.
pub fn check_cuts(cuts: [EarlierCut], start: Day) fails BadCut {
  claim succeeds == can_carry(cuts, start)

  var seen = Set<Day>()
  for cut in cuts {
    if cut.boarded >= start { fail :not_before_period(cut.boarded) }
    if cut.days == 0 { fail :no_days(cut.boarded) }
    if cut.payable_from is some(deadline) and deadline < cut.boarded {
      fail :payable_before_boarding(cut.boarded)
    }

    if not seen.add(cut.boarded) { fail :listed_twice(cut.boarded) }
  }
}

pub fn oldest_first(cuts: [EarlierCut]) -> List<EarlierCut> {
  claim is_permutation(result, cuts)
  claim every at in 1..result.size { result[at - 1].boarded <= result[at].boarded }
  claim result.sum(cut => cut.days) == cuts.sum(cut => cut.days)

  cuts.sorted_by(cut => cut.boarded)
}

// Returns when this person last came ashore, which is `day` for one who was aboard the day before.
pub fn Person.last_landing(self, day: Day) -> Day? {
  claim is_last_landing(@stays, result, day)

  @stays.filter(stay => stay.start < min(stay.end, day)).map(stay => min(stay.end, day)).max()
}

pub spec fn is_last_landing(stays: [Span], landed: Day?, day: Int) -> Bool {
  last = landed else return every earlier: Int { earlier >= day or not covers(stays, earlier) }
  last <= day and covers(stays, last - 1) and every since in last..day { not covers(stays, since) }
}

pub data Post { name: Text, rotation: Rotation, first: Person, second: Person }

pub fn Post.person(self, side: Side) -> read Person {
  // Other claims rely on this to pick the right person.
  claim result == if side == :first { @first } else { @second }

  match side {
    :first => @first
    :second => @second
  }
}

internal fn Post.place(self, side: Side) -> Place {
  claim result.rotation == @rotation and result.side == side

  Place { rotation: @rotation, side }
}

// Someone with no rotation, whose stays can be in any post. A post is given by its exact name.
pub data Relief {
  person: Person,
  covers: List<Text> = [],  // The posts that a plan may give them.
  aboard_in: Text? = none,  // The post that they're in, if they're aboard as the period ends.
}

// The records are complete for the period, and the day after it is the first that can be planned.
pub data Crew {
  agreement: Agreement,
  period: Span,
  posts: List<Post>,
  reliefs: List<Relief> = [],
  flight_days: FlightDays = flights.every_day,
}
