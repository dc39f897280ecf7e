// One person's leave account, which is kept a day at a time and always balances.
import ./dates { Day }
import ./leave_rules { Books, cut_short, debt_of, to_make_up }

// An amount of leave. An agreement may grant part of a day, such as 1.5 for each day aboard.
pub type Days = Decimal(2)

// Leave that was still untaken when its owner boarded again, and what has become of it since.
pub data Cut {
  boarded: Day,
  // Until this day it can be made up with time ashore. From then on, only a payout settles it.
  payable_from: Int,
  days: Days,
  made_up: Days = 0,
  paid: Days = 0,
}

pub fn Cut.owed(self) -> Days { @days - @made_up - @paid }
pub fn Cut.is_payable(self, day: Day) -> Bool { day >= @payable_from }

// Its dates have to be entered in order, so the methods that change it are internal.
pub type Account {
  pub readonly earned: Days = 0,
  pub readonly taken: Days = 0,
  pub readonly paid: Days = 0,
  // Leave from the latest stay, which can still be taken before the next one.
  pub readonly in_hand: Days = 0,
  pub readonly cuts: List<Cut> = [],  // The oldest is first.
}
  // Leave earned always equals leave taken, paid out and still owed.
  claim @earned == @taken + @paid + @in_hand + @cuts.sum(cut => cut.days - cut.made_up - cut.paid)
  // Nobody owes leave to the company.
  claim @taken >= 0 and @paid >= 0 and @in_hand >= 0
  claim every cut in @cuts {
    cut.made_up >= 0 and cut.paid >= 0 and cut.made_up + cut.paid <= cut.days
  }
  // A cut is never forgotten or made smaller, and its deadline never moves.
  claim every method { keeps_cuts(old @cuts, @cuts) }

spec fn keeps_cuts(before: [Cut], after: [Cut]) -> Bool {
  before.size <= after.size and every at, cut in before {
    after[at].boarded == cut.boarded
      and after[at].payable_from == cut.payable_from
      and after[at].days == cut.days
  }
}

// What's left of the cuts whose deadline is `day` or earlier.
pub spec fn past_deadline(cuts: [Cut], day: Int) -> Days {
  cuts.sum(cut => if cut.payable_from <= day { cut.days - cut.made_up - cut.paid } else { 0 })
}

internal spec fn Account.books(self) -> Books {
  Books { in_hand: @in_hand, debts: @cuts.map(cut => debt_of(cut)) }
}

internal fn Account.new() -> Account { Account {} }

// All the leave that's been neither taken nor paid out.
pub fn Account.owed(self) -> Days {
  claim @earned == @taken + @paid + result
  claim result >= 0
  claim result == @books().owed()

  @in_hand + @cuts.sum(cut => cut.owed())
}

// The part of what's owed that was cut short, and can no longer be made up on `day`.
pub fn Account.payable(self, day: Day) -> Days {
  claim result == past_deadline(@cuts, day)
  claim 0 <= result <= @earned - @taken - @paid - @in_hand

  @cuts.sum(cut => if cut.is_payable(day) { cut.owed() } else { 0 })
}

internal fn Account.earn(edit self, days: Days) {
  require days >= 0
  claim @earned == old @earned + days and @taken == old @taken and @paid == old @paid
  claim @books() == (old self).books().after_earning(days)

  @earned += days
  @in_hand += days
}

// Records a boarding, which cuts short any leave that's still in hand.
internal fn Account.board(edit self, day: Day, payable_from: Int) {
  claim @in_hand == 0
  claim @earned == old @earned and @taken == old @taken and @paid == old @paid
  claim @books() == (old self).books().after_boarding(day, payable_from)

  if @in_hand == 0 { return }
  @cuts.push(Cut { boarded: day, payable_from, days: @in_hand })
  @in_hand = 0
}

// Spends a free day ashore, and returns how much of it was leave.
internal fn Account.take_day(edit self, day: Day) -> Days {
  claim 0 <= result <= 1 and result >= min(old @in_hand, 1)
  claim @earned == old @earned and @taken == old @taken + result and @paid == old @paid
  claim result == (old self).books().leave_on(day)
  claim @books() == (old self).books().after_free_day(day)

  // Leave that's payable is never taken back as time ashore.
  claim every at, cut in old @cuts {
    if cut.payable_from <= day { @cuts[at] == cut }
  }

  claim past_deadline(@cuts, day) == past_deadline(old @cuts, day)

  // The latest stay's leave goes first. If older leave did, a debt would roll forward from one stay
  // to the next, and never become payable.
  var taken = min(@in_hand, 1)
  @in_hand -= taken
  for at, edit cut in @cuts {
    spec was = (old self).books()

    invariant taken == min(was.in_hand + to_make_up(was.debts[..at], day), 1)
    invariant every done in 0..at { debt_of(@cuts[done]) == was.after_free_day(day).debts[done] }

    if taken == 1 { break }
    if cut.is_payable(day) { continue }
    part = min(cut.owed(), 1 - taken)
    cut.made_up += part
    taken += part
  }

  @taken += taken
  taken
}

// Pays out leave, the oldest first. Returns false, and changes nothing, if less than that is owed.
internal fn Account.pay_out(edit self, days: Days) -> Bool {
  require days >= 0
  claim result == (days <= old @earned - old @taken - old @paid)
  claim if result { @paid == old @paid + days } else { self == old self }
  claim @earned == old @earned and @taken == old @taken
  claim if result { @books() == (old self).books().after_payout(days) }

  if days > @owed() { return false }
  var left = days
  for at, edit cut in @cuts {
    spec was = (old self).books()

    invariant 0 <= left <= @in_hand + @cuts[at..].sum(each => each.days - each.made_up - each.paid)
    invariant left == max(days - cut_short(was.debts[..at]), 0)
    invariant every done in 0..at { debt_of(@cuts[done]) == was.after_payout(days).debts[done] }

    part = min(cut.owed(), left)
    cut.paid += part
    left -= part
  }

  @in_hand -= left
  @paid += days
  true
}
