// What planning tells one post.
import ./dates { Day }
import ./plan { Plan }

// The date is the first that can't be filled, given all the other posts' plans. With reliefs, it's
// that of the one who lasts longest.
pub type Outcome =
  | planned(Plan)
  | needs_special_flight(Day)  // It's before the first flight, and daily flights would fill it.
  | needs_third_person(Day)
  | needs_another_relief(Day)
  | no_way_back

// The relief whom a named date counts on, and the earlier date that the pair can't fill alone.
pub data Reliance { relief: Size, pair_gap: Day }

// Only a post that needs another relief can have a reliance. The library gives just the outcome.
pub data Answer { outcome: Outcome, reliance: Reliance? = none }
