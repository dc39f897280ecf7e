// The rules of leave in NOTES.md, written out for claims. None of this runs. Of the code that it
// judges, it only calls `oldest_first`, which has claims of its own.
import ./crew { Agreement, EarlierCut, Payout, Person, oldest_first }
import ./dates { covers }
import ./leave { Cut, Days }
import ./rotation { Place, is_due, phase }

// This is a `Cut` whose numbers have no limits.
pub spec data Debt { boarded: Int, payable_from: Int, days: Days, made_up: Days, paid: Days }

pub spec fn Debt.owed(self) -> Days { @days - @made_up - @paid }

pub spec fn Debt.to_make_up(self, day: Int) -> Days {
  if day < @payable_from { @owed() } else { 0 }
}

// All that someone is owed. The oldest debt is first.
pub spec data Books { in_hand: Days, debts: List<Debt> }

pub spec fn debt_of(cut: Cut) -> Debt {
  Cut { boarded, payable_from, days, made_up, paid } = cut
  Debt { boarded, payable_from, days, made_up, paid }
}

pub spec fn cut_short(debts: [Debt]) -> Days { debts.sum(debt => debt.owed()) }
pub spec fn to_make_up(debts: [Debt], day: Int) -> Days { debts.sum(debt => debt.to_make_up(day)) }

pub spec fn Books.owed(self) -> Days { @in_hand + cut_short(@debts) }

// What a claim for `wanted` gets out of `amount`, once the claims that are `ahead` have had theirs.
pub spec fn share(amount: Days, ahead: Days, wanted: Days) -> Days {
  min(max(amount - ahead, 0), wanted)
}

pub spec fn Books.after_earning(self, days: Days) -> Books {
  Books { in_hand: @in_hand + days, debts: @debts }
}

// A boarding cuts short the leave in hand.
pub spec fn Books.after_boarding(self, day: Int, payable_from: Int) -> Books {
  if @in_hand == 0 { return self }
  debt = Debt { boarded: day, payable_from, days: @in_hand, made_up: 0, paid: 0 }
  Books { in_hand: 0, debts: @debts + [debt] }
}

// A free day takes up to a day of the leave that isn't yet payable.
pub spec fn Books.leave_on(self, day: Int) -> Days { min(@in_hand + to_make_up(@debts, day), 1) }

// It takes the leave in hand first, and then the oldest cut.
pub spec fn Books.after_free_day(self, day: Int) -> Books {
  debts = range_list(0, @debts.size).map(at => {
    debt = @debts[at]
    part = share(1, @in_hand + to_make_up(@debts[..at], day), debt.to_make_up(day))
    Debt { ..debt, made_up: debt.made_up + part }
  })

  Books { in_hand: max(@in_hand - 1, 0), debts }
}

// A payout settles the oldest cut first, and leave in hand last.
pub spec fn Books.after_payout(self, days: Days) -> Books {
  debts = range_list(0, @debts.size).map(at => {
    debt = @debts[at]
    Debt { ..debt, paid: debt.paid + share(days, cut_short(@debts[..at]), debt.owed()) }
  })

  Books { in_hand: @in_hand - share(days, cut_short(@debts), @in_hand), debts }
}

pub spec fn paid_on(payouts: [Payout], day: Int) -> Days {
  payouts.sum(payout => if payout.day == day { payout.days } else { 0 })
}

// An earlier cut keeps its own deadline. With none, it has been payable since its boarding.
pub spec fn carried(cut: EarlierCut) -> Debt {
  payable_from = cut.payable_from else cut.boarded
  Debt { boarded: cut.boarded, payable_from, days: cut.days, made_up: 0, paid: 0 }
}

// The books as a period begins.
pub spec fn opening_books(person: Person) -> Books {
  debts = oldest_first(person.cut_short).map(cut => carried(cut))
  Books { in_hand: person.brought_forward, debts }
}

// One person's records, counted from `start`.
pub spec data History { agreement: Agreement, place: Place?, person: Person, start: Int }

pub spec fn History.is_free(self, day: Int) -> Bool {
  not covers(@person.stays, day)
    and not covers(@person.training, day)
    and not covers(@person.standby, day)
}

// A boarding is out of turn in the person's normal time ashore, or if they were aboard on an
// earlier date of the same normal stay, even one before `start`.
pub spec fn History.is_out_of_turn(self, place: Place, day: Int) -> Bool {
  Place { rotation, side } = place
  not is_due(rotation, side, day)
    or any earlier in day - phase(rotation, side, day)..day { covers(@person.stays, earlier) }
}

// When the leave that's cut short by a boarding on `day` becomes payable. Someone with no rotation
// is never out of turn.
pub spec fn History.deadline(self, day: Int) -> Int {
  agreed = day + @agreement.make_up_days
  place = @place else return agreed
  Place { rotation, side } = place
  next_turn = day - phase(rotation, side, day) + rotation.first_days + rotation.second_days
  if @is_out_of_turn(place, day) { max(next_turn, agreed) } else { agreed }
}

// Enters all of a date but its payouts.
pub spec fn History.enter(self, books: Books, day: Int) -> Books {
  if @is_free(day) { return books.after_free_day(day) }
  if not covers(@person.stays, day) { return books }
  if covers(@person.stays, day - 1) { return books.after_earning(@agreement.leave_per_day_aboard) }
  books.after_boarding(day, @deadline(day)).after_earning(@agreement.leave_per_day_aboard)
}

// The books as a date begins.
pub spec fn History.before(self, day: Int) -> Books {
  decreases day - @start

  if day <= @start { return opening_books(@person) }
  @enter(@before(day - 1), day - 1).after_payout(paid_on(@person.payouts, day - 1))
}

pub spec fn History.taken_on(self, day: Int) -> Days {
  if @is_free(day) { @before(day).leave_on(day) } else { 0 }
}

// The most that can be paid out on a date, which includes what that date earned.
pub spec fn History.most_to_pay(self, day: Int) -> Days { @enter(@before(day), day).owed() }

pub spec fn History.is_never_overpaid(self, end: Int) -> Bool {
  every day in @start..end { paid_on(@person.payouts, day) <= @most_to_pay(day) }
}

// Once a cut is payable, no later date takes any of it back as time ashore. Only a payout lessens
// it.
pub proof fn stays_payable(history: History, day: Int, later: Int, at: Int) {
  spec was = history.before(day).debts
  spec now = history.before(later).debts

  require day <= later and 0 <= at < was.size and was[at].payable_from <= day
  decreases later - day

  claim at < now.size and now[at] == Debt { ..was[at], paid: now[at].paid }

  if day < later { stays_payable(history, day, later - 1, at) }
}
