// What the coordinator supplies: the agreement, the posts and what each person did.
import ./dates { Day, Span, covers }
import ./leave { Days }
import ./rotation { Rotation, Side, StayLength }

// These two ranges are far above any real figure, and keep every total from overflowing.
pub type LeaveRate = Days where 0 <= it <= 100
pub type Amount = Days where 0 <= it <= 1_000_000_000

pub data Agreement {
  leave_per_day_aboard: LeaveRate,
  longest_stay: StayLength,
  // For how many days leave that was cut short can be made up, before it becomes payable.
  make_up_days: Size = 0,
}

pub data Payout { day: Day, days: Amount }

// The lists can be in any order, and their spans may overlap.
pub data Person {
  name: Text,
  brought_forward: Amount = 0,  // Leave that was in hand when the period began.
  // Each runs from a boarding date up to a landing date, or to the period's end if they're aboard.
  stays: List<Span> = [],
  standby: List<Span> = [],
  training: List<Span> = [],  // This includes training that's booked for after the period.
  payouts: List<Payout> = [],
}

// Returns when this person last came ashore, which is `day` for one who was aboard the day before.
pub fn Person.last_landing(self, day: Day) -> Day? {
  claim is_last_landing(@stays, result, day)

  @stays.filter(stay => stay.start < min(stay.end, day)).map(stay => min(stay.end, day)).max()
}

pub spec fn is_last_landing(stays: [Span], landed: Day?, day: Int) -> Bool {
  last = landed else return every earlier: Int { earlier >= day or not covers(stays, earlier) }
  last <= day and covers(stays, last - 1) and every since in last..day { not covers(stays, since) }
}

pub data Post { name: Text, rotation: Rotation, first: Person, second: Person }

pub fn Post.person(self, side: Side) -> read Person {
  // Other claims rely on this to pick the right person.
  claim result == if side == :first { @first } else { @second }

  match side {
    :first => @first
    :second => @second
  }
}

// The records are complete for the period, and the day after it is the first that can be planned.
pub data Crew { agreement: Agreement, period: Span, posts: List<Post> }
