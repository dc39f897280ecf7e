// The rule that starting a new period changes nobody's leave. None of this runs.
part proofs/new_period

import ./crew { EarlierCut, can_carry, oldest_first }
import ./leave { Days }
import ./leave_rules {
  Books, Debt, History, carried, cut_short, opening_books, paid_on, to_make_up,
}

// An entry has what's still owed of a cut, and its deadline unless that has passed.
spec fn is_entry_for(debt: Debt, entry: EarlierCut, start: Int) -> Bool {
  entry.boarded == debt.boarded and entry.days == debt.owed() and match entry.payable_from {
    some(deadline) => deadline == debt.payable_from
    none => debt.payable_from < start
  }
}

spec fn lists_unsettled(debts: [Debt], entries: [EarlierCut], start: Int) -> Bool {
  unsettled = debts.filter(debt => debt.owed() != 0)
  entries.size == unsettled.size
    and every at, entry in entries { is_entry_for(unsettled[at], entry, start) }
}

// `later` has the same records as `whole`, less the payouts before it starts.
spec fn has_same_records(whole: History, later: History) -> Bool {
  whole.start <= later.start
    and later.agreement == whole.agreement
    and later.place == whole.place
    and later.person.stays == whole.person.stays
    and later.person.standby == whole.person.standby
    and later.person.training == whole.person.training
    and later.person.payouts == whole.person.payouts.filter(payout => payout.day >= later.start)
}

// If the closing books are carried forward, with their entries in any order, each remaining date
// takes the same leave, and ends with the same in hand, to make up and payable.
pub proof fn changes_nothing(whole: History, later: History, entries: [EarlierCut], day: Int) {
  spec closing = whole.before(later.start)

  require has_same_records(whole, later) and can_carry(whole.person.cut_short, whole.start)
  require later.person.brought_forward == closing.in_hand
  require lists_unsettled(closing.debts, entries, later.start)
  require is_permutation(later.person.cut_short, entries)
  require day >= later.start

  spec was = whole.before(day + 1)
  spec now = later.before(day + 1)
  claim later.taken_on(day) == whole.taken_on(day)
  claim later.most_to_pay(day) == whole.most_to_pay(day)
  claim now.in_hand == was.in_hand
  claim to_make_up(now.debts, day) == to_make_up(was.debts, day)
  claim cut_short(now.debts) == cut_short(was.debts)

  // The books are alike as the period opens,
  in_order(whole, later.start)
  sorts_back(closing.debts, entries, later.person.cut_short, later.start)
  opens_alike(closing.debts, entries, later.start)

  // and so they are as `day` begins, before its payouts, and once it's over.
  stays_alike(whole, later, day)
  enters_alike(whole, later, whole.before(day), later.before(day), day)
  same_totals(
    whole.enter(whole.before(day), day).debts,
    later.enter(later.before(day), day).debts,
    later.start,
    day,
  )
  stays_alike(whole, later, day + 1)
  same_totals(was.debts, now.debts, later.start, day)
}
