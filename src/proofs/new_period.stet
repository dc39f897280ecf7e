// Why a new period changes nothing: its books open like the old ones, and each date keeps them so.
part of new_period

// From `start` on, no rule can tell these two apart.
spec fn is_twin(a: Debt, b: Debt, start: Int) -> Bool {
  a.boarded == b.boarded
    and a.owed() == b.owed()
    and max(a.payable_from, start) == max(b.payable_from, start)
}

// `b` has a twin for each debt of `a` in turn, except that it may leave out a settled one.
spec fn has_twins(a: [Debt], b: [Debt], start: Int) -> Bool {
  decreases a.size

  if a.size == 0 { return b.size == 0 }
  (a[a.size - 1].owed() == 0 and has_twins(a[..a.size - 1], b, start))
    or (b.size > 0
      and is_twin(a[a.size - 1], b[b.size - 1], start)
      and has_twins(a[..a.size - 1], b[..b.size - 1], start))
}

spec fn are_alike(a: Books, b: Books, start: Int) -> Bool {
  a.in_hand == b.in_hand and has_twins(a.debts, b.debts, start)
}

proof fn same_totals(a: [Debt], b: [Debt], start: Int, day: Int) {
  require has_twins(a, b, start) and day >= start
  decreases a.size
  claim cut_short(a) == cut_short(b) and to_make_up(a, day) == to_make_up(b, day)

  if a.size == 0 { return }
  if a[a.size - 1].owed() == 0 and has_twins(a[..a.size - 1], b, start) {
    same_totals(a[..a.size - 1], b, start, day)
  } else {
    same_totals(a[..a.size - 1], b[..b.size - 1], start, day)
  }
}

// A free day keeps the twins among the first `i` debts of `a` and the first `j` of `b`.
proof fn rests_alike(a: Books, b: Books, i: Int, j: Int, start: Int, day: Int) {
  require 0 <= i <= a.debts.size and 0 <= j <= b.debts.size and day >= start
  require a.in_hand == b.in_hand and has_twins(a.debts[..i], b.debts[..j], start)
  decreases i
  claim has_twins(a.after_free_day(day).debts[..i], b.after_free_day(day).debts[..j], start)

  if i == 0 { return }
  if a.debts[i - 1].owed() == 0 and has_twins(a.debts[..i - 1], b.debts[..j], start) {
    rests_alike(a, b, i - 1, j, start, day)
  } else {
    rests_alike(a, b, i - 1, j - 1, start, day)
    same_totals(a.debts[..i - 1], b.debts[..j - 1], start, day)
  }
}

// So does a payout.
proof fn pays_alike(a: Books, b: Books, i: Int, j: Int, start: Int, days: Days) {
  require 0 <= i <= a.debts.size and 0 <= j <= b.debts.size
  require has_twins(a.debts[..i], b.debts[..j], start)
  decreases i
  claim has_twins(a.after_payout(days).debts[..i], b.after_payout(days).debts[..j], start)

  if i == 0 { return }
  if a.debts[i - 1].owed() == 0 and has_twins(a.debts[..i - 1], b.debts[..j], start) {
    pays_alike(a, b, i - 1, j, start, days)
  } else {
    pays_alike(a, b, i - 1, j - 1, start, days)
    same_totals(a.debts[..i - 1], b.debts[..j - 1], start, start)
  }
}

proof fn enters_alike(whole: History, later: History, a: Books, b: Books, day: Int) {
  require has_same_records(whole, later) and are_alike(a, b, later.start) and day >= later.start
  claim are_alike(whole.enter(a, day), later.enter(b, day), later.start)

  rests_alike(a, b, a.debts.size, b.debts.size, later.start, day)
}

proof fn stays_alike(whole: History, later: History, day: Int) {
  require has_same_records(whole, later) and day >= later.start
  require are_alike(whole.before(later.start), opening_books(later.person), later.start)
  decreases day - later.start
  claim are_alike(whole.before(day), later.before(day), later.start)

  if day == later.start { return }
  stays_alike(whole, later, day - 1)
  enters_alike(whole, later, whole.before(day - 1), later.before(day - 1), day - 1)

  a = whole.enter(whole.before(day - 1), day - 1)
  b = later.enter(later.before(day - 1), day - 1)
  paid = paid_on(whole.person.payouts, day - 1)
  prove paid == paid_on(later.person.payouts, day - 1)
  same_totals(a.debts, b.debts, later.start, day)
  pays_alike(a, b, a.debts.size, b.debts.size, later.start, paid)
}

spec fn is_in_order(debts: [Debt], end: Int) -> Bool {
  every at, debt in debts {
    debt.boarded < end and every older in 0..at { debts[older].boarded < debt.boarded }
  }
}

proof fn in_order(history: History, day: Int) {
  require can_carry(history.person.cut_short, history.start) and day >= history.start
  decreases day - history.start
  claim is_in_order(history.before(day).debts, day)

  if day > history.start { in_order(history, day - 1) }
}

proof fn sorts_back(debts: [Debt], entries: [EarlierCut], listed: List<EarlierCut>, start: Int) {
  require is_in_order(debts, start) and lists_unsettled(debts, entries, start)
  require is_permutation(listed, entries)
  claim oldest_first(listed) == entries

  permutation_sorted(oldest_first(listed), entries, (a, b) => a.boarded < b.boarded)
}

proof fn opens_alike(debts: [Debt], entries: [EarlierCut], start: Int) {
  require is_in_order(debts, start) and lists_unsettled(debts, entries, start)
  decreases debts.size
  claim has_twins(debts, entries.map(entry => carried(entry)), start)

  if debts.size == 0 { return }
  if debts[debts.size - 1].owed() == 0 {
    opens_alike(debts[..debts.size - 1], entries, start)
  } else {
    opens_alike(debts[..debts.size - 1], entries[..entries.size - 1], start)
  }
}
