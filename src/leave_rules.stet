// The rules of leave in NOTES.md, written out for claims. None of this runs, and it calls none of
// the code that it judges.
import ./leave { Cut, Days }

// This is a `Cut` whose numbers have no limits.
pub spec data Debt { boarded: Int, payable_from: Int, days: Days, made_up: Days, paid: Days }

pub spec fn Debt.owed(self) -> Days { @days - @made_up - @paid }

pub spec fn Debt.to_make_up(self, day: Int) -> Days {
  if day < @payable_from { @owed() } else { 0 }
}

// All that someone is owed. The oldest debt is first.
pub spec data Books { in_hand: Days, debts: List<Debt> }

pub spec fn debt_of(cut: Cut) -> Debt {
  Cut { boarded, payable_from, days, made_up, paid } = cut
  Debt { boarded, payable_from, days, made_up, paid }
}

pub spec fn cut_short(debts: [Debt]) -> Days { debts.sum(debt => debt.owed()) }
pub spec fn to_make_up(debts: [Debt], day: Int) -> Days { debts.sum(debt => debt.to_make_up(day)) }

pub spec fn Books.owed(self) -> Days { @in_hand + cut_short(@debts) }

// What a claim for `wanted` gets out of `amount`, once the claims that are `ahead` have had theirs.
pub spec fn share(amount: Days, ahead: Days, wanted: Days) -> Days {
  min(max(amount - ahead, 0), wanted)
}

pub spec fn Books.after_earning(self, days: Days) -> Books {
  Books { in_hand: @in_hand + days, debts: @debts }
}

// A boarding cuts short the leave in hand, which becomes payable `make_up_days` later.
pub spec fn Books.after_boarding(self, day: Int, make_up_days: Int) -> Books {
  if @in_hand == 0 { return self }
  debt = Debt {
    boarded: day,
    payable_from: day + make_up_days,
    days: @in_hand,
    made_up: 0,
    paid: 0,
  }

  Books { in_hand: 0, debts: @debts + [debt] }
}

// A free day takes up to a day of the leave that isn't yet payable.
pub spec fn Books.leave_on(self, day: Int) -> Days { min(@in_hand + to_make_up(@debts, day), 1) }

// It takes the leave in hand first, and then the oldest cut.
pub spec fn Books.after_free_day(self, day: Int) -> Books {
  debts = range_list(0, @debts.size).map(at => {
    debt = @debts[at]
    part = share(1, @in_hand + to_make_up(@debts[..at], day), debt.to_make_up(day))
    Debt { ..debt, made_up: debt.made_up + part }
  })

  Books { in_hand: max(@in_hand - 1, 0), debts }
}

// A payout settles the oldest cut first, and leave in hand last.
pub spec fn Books.after_payout(self, days: Days) -> Books {
  debts = range_list(0, @debts.size).map(at => {
    debt = @debts[at]
    Debt { ..debt, paid: debt.paid + share(days, cut_short(@debts[..at]), debt.owed()) }
  })

  Books { in_hand: @in_hand - share(days, cut_short(@debts), @in_hand), debts }
}
