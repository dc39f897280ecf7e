// Reads the coordinator's JSON file, and refuses records that can't be true.
import json { Json }
import time { Date }
import unicode
import ./crew {
  Agreement, Amount, Crew, EarlierCut, LeaveRate, Payout, Person, Post, Relief, can_carry,
}
import ./dates { Span, day_of }
import ./flights { FlightDays }
import ./rotation { Rotation, StayLength, has_flights }

type Name = Text where not name_key(it).is_empty(), "can't be blank"

// Names with one key are the same name. Besides case, it leaves out what a reader can't see, such
// as the no-break and zero-width spaces that come with a pasted name.
fn name_key(name: Str) -> Text {
  var visible = ""
  for letter in name.chars {
    if not unicode.is_default_ignorable(letter) { visible.push_char(letter) }
  }

  unicode.name_key(unicode.words(visible).join(" "))
}

// Unlike a Date, it can be after the year 9999.
type Deadline = Text where dates.read_deadline(it) is not none, "must be a date, such as 2027-01-25"

data File {
  agreement: AgreementForm,
  from: Date,
  through: Date,
  posts: List<PostForm>,
  reliefs: List<ReliefForm> = [],
  flight_days: FlightDays = flights.every_day,
}

data AgreementForm {
  leave_per_day_aboard: LeaveRate,
  longest_stay: StayLength,
  make_up_days: Size = 0,
  least_ashore: StayLength = 1,
}

data PostForm { name: Name, rotation: RotationForm, first: PersonForm, second: PersonForm }
data RotationForm { first_boards: Date, first_days: StayLength, second_days: StayLength }

data PersonForm {
  name: Name,
  brought_forward: Amount = 0,
  cut_short: List<CutForm> = [],
  stays: List<StayForm> = [],
  standby: List<DatesForm> = [],
  training: List<DatesForm> = [],
  payouts: List<PayoutForm> = [],
}

data ReliefForm {
  name: Name,
  covers: List<Text> = [],
  brought_forward: Amount = 0,
  cut_short: List<CutForm> = [],
  stays: List<ReliefStayForm> = [],
  standby: List<DatesForm> = [],
  training: List<DatesForm> = [],
  payouts: List<PayoutForm> = [],
}

data CutForm { boarded: Date, days: Amount, payable_from: Deadline? }
data StayForm { boarded: Date, landed: Date? }
data ReliefStayForm { post: Text, boarded: Date, landed: Date? }
data DatesForm { from: Date, through: Date? }  // With no `through`, it's a single date.
data PayoutForm { date: Date, days: Amount }

File is Json

// The message says where the mistake is, and what it is.
pub data Invalid { message: Text }

fn read_dates(form: DatesForm, whose: Str) -> Span {
  through = form.through else form.from
  if through < form.from {
    fail Invalid { message: "{whose}: the dates from {form.from} through {through} run backward" }
  }

  Span { start: day_of(form.from), end: day_of(through) + 1 }
}

fn read_stay(form: StayForm, name: Str, period: Span) -> Span {
  claim if succeeds { result.start < result.end <= period.end }

  stay = "{name}: the stay from {form.boarded}"
  if day_of(form.landed else form.boarded) >= period.end {
    fail Invalid { message: "{stay} has a boarding or landing after the period" }
  }

  landed = form.landed else return Span { start: day_of(form.boarded), end: period.end }
  if landed <= form.boarded {
    fail Invalid { message: "{stay} has to land on a later date" }
  }

  Span { start: day_of(form.boarded), end: day_of(landed) }
}

fn read_cut(form: CutForm) -> EarlierCut {
  payable_from = form.payable_from.map(text => dates.read_deadline(text) else panic("it's a date"))
  EarlierCut { boarded: day_of(form.boarded), days: form.days, payable_from }
}

// The stays are in order, and none overlaps another or outlasts the period.
spec fn has_possible_stays(person: Person, period: Span) -> Bool {
  every stay in person.stays { stay.start < stay.end <= period.end }
    and every at in 1..person.stays.size { person.stays[at - 1].end <= person.stays[at].start }
}

fn read_person(form: PersonForm, period: Span) -> Person {
  claim if succeeds {
    has_possible_stays(result, period) and can_carry(result.cut_short, period.start)
  }

  stays = form.stays.map(stay => read_stay(stay, form.name, period)).sorted_by(stay => stay.start)
  for at in 1..stays.size {
    if stays[at].start < stays[at - 1].end {
      boarded = dates.date_of(stays[at].start)
      fail Invalid { message: "{form.name}: boards on {boarded}, but hasn't landed" }
    }
  }

  cut_short = form.cut_short.map(cut => read_cut(cut))
  crew.check_cuts(cut_short, period.start) catch e { fail Invalid { message: "{form.name}: {e}" } }

  Person {
    name: form.name,
    brought_forward: form.brought_forward,
    cut_short,
    stays,
    standby: form.standby.map(each => read_dates(each, "{form.name}'s standby")),
    training: form.training.map(each => read_dates(each, "{form.name}'s training")),
    payouts: form.payouts.map(payout => Payout { day: day_of(payout.date), days: payout.days }),
  }
}

spec fn is_possible(post: Post, agreement: Agreement, period: Span) -> Bool {
  max(post.rotation.first_days, post.rotation.second_days) <= agreement.longest_stay
    and min(post.rotation.first_days, post.rotation.second_days) >= agreement.least_ashore
    and has_possible_stays(post.first, period)
    and has_possible_stays(post.second, period)
    and can_carry(post.first.cut_short, period.start)
    and can_carry(post.second.cut_short, period.start)
}

fn read_post(form: PostForm, agreement: Agreement, period: Span, flight_days: FlightDays) -> Post {
  claim if succeeds {
    is_possible(result, agreement, period) and has_flights(result.rotation, flight_days)
  }

  RotationForm { first_boards, first_days, second_days } = form.rotation
  rotation = Rotation { first_boards: day_of(first_boards), first_days, second_days }
  if max(first_days, second_days) > agreement.longest_stay {
    fail Invalid {
      message: "{form.name}: the rotation exceeds the longest stay of {agreement.longest_stay} days",
    }
  }

  // One person's normal stay is the other's normal time ashore.
  if min(first_days, second_days) < agreement.least_ashore {
    fail Invalid {
      message: "{form.name}: the rotation gives less than {agreement.least_ashore} days ashore",
    }
  }

  if rotation.missing_flight(flight_days) is some(weekday) {
    fail Invalid {
      message: "{form.name}: the rotation has a handover on a {weekday.title}, which has no flight",
    }
  }

  Post {
    name: form.name,
    rotation,
    first: read_person(form.first, period),
    second: read_person(form.second, period),
  }
}

// The names of the posts, grouped by their keys.
type PostNames = Map<Text, List<Text>>

// Returns the name of the post that a relief's record means, as that post spells it.
fn find_post(posts: PostNames, name: Str, relief: Str) -> Text {
  matches = posts.get(name_key(name))
    else fail Invalid { message: "{relief}: no post is named \"{name}\"" }
  [only] = matches else fail Invalid { message: "{relief}: several posts are named \"{name}\"" }
  only
}

fn read_relief(form: ReliefForm, posts: PostNames, period: Span) -> Relief {
  claim if succeeds {
    has_possible_stays(result.person, period) and can_carry(result.person.cut_short, period.start)
  }

  covers = form.covers.map(post => find_post(posts, post, form.name))
  var aboard_in: Text? = none
  for stay in form.stays {
    post = find_post(posts, stay.post, form.name)
    if stay.landed is none { aboard_in = post }
  }

  ReliefForm { name, brought_forward, cut_short, standby, training, payouts, .. } = form
  stays = form.stays.map(stay => StayForm { boarded: stay.boarded, landed: stay.landed })
  person = PersonForm { name, brought_forward, cut_short, stays, standby, training, payouts }
  Relief { person: read_person(person, period), covers, aboard_in }
}

// Someone who was listed twice would get two classifications for one date.
fn check_names(file: File) {
  var names = List<Str>(), seen = Set<Text>()
  for post in file.posts { names.extend([post.first.name[..], post.second.name[..]]) }
  for relief in file.reliefs { names.push(relief.name) }
  for name in names {
    if not seen.add(name_key(name)) { fail Invalid { message: "{name} is listed twice" } }
  }
}

pub fn read(source: [u8]) -> Crew {
  claim if succeeds {
    every post in result.posts {
      is_possible(post, result.agreement, result.period)
        and has_flights(post.rotation, result.flight_days)
    }
  }

  claim if succeeds {
    every relief in result.reliefs {
      has_possible_stays(relief.person, result.period)
        and can_carry(relief.person.cut_short, result.period.start)
    }
  }

  // The strict reader refuses a misspelled field, which would otherwise lose someone's records.
  file = json.decode_strict<File>(source) catch e { fail Invalid { message: "{e}" } }
  period = read_dates(DatesForm { from: file.from, through: file.through }, "the period")
  check_names(file)

  AgreementForm { leave_per_day_aboard, longest_stay, make_up_days, least_ashore } = file.agreement
  agreement = Agreement { leave_per_day_aboard, longest_stay, make_up_days, least_ashore }
  posts = file.posts.map(post => read_post(post, agreement, period, file.flight_days))
  post_names = posts.map(post => post.name).group_by(name => name_key(name))
  reliefs = file.reliefs.map(relief => read_relief(relief, post_names, period))
  Crew { agreement, period, posts, reliefs, flight_days: file.flight_days }
}
