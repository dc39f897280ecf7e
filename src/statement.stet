// Works through one person's dates, and says what each did to their leave.
import ./calendar { Kind, agrees_with_records, agrees_with_rotation }
import ./crew { Agreement, BadCut, Payout, Person, can_carry, is_last_landing }
import ./dates { Day, Span }
import ./leave { Account, Days }
import ./leave_rules { History, opening_books, paid_on }
import ./rotation { Place }

// One date, with what's owed at the end of it.
pub data Entry { day: Day, kind: Kind, earned: Days, taken: Days, paid: Days, owed: Days }

// The account is as it stood at the end of the period, and has all that was carried in as earned.
pub data Statement { entries: List<Entry>, account: Account }

pub type BadPayout = outside_period(Day) | more_than_owed(day: Day, owed: Days)

// Returns the total that was paid out on each day of the period.
fn paid_by_day(payouts: [Payout], period: Span) -> List<Days> {
  claim succeeds == every payout in payouts { period.start <= payout.day < period.end }
  claim if fails problem {
    problem is :outside_period(day)
      and not period.start <= day < period.end
      and any payout in payouts { payout.day == day }
  }

  claim if succeeds {
    result.size == period.end - period.start and result.sum() == payouts.sum(payout => payout.days)
  }

  claim if succeeds {
    every at, total in result { total == paid_on(payouts, period.start + at) }
  }

  var totals = List.filled(period.size(), Days(0))
  for payout in payouts {
    if not period.has(payout.day) { fail BadPayout.outside_period(payout.day) }
    totals[payout.day - period.start] += payout.days
  }

  totals
}

// A day aboard earns the agreed leave, and no other day earns any. A date is leave exactly if it
// used some, and it can't use more than a day's worth.
spec fn is_fair(entry: Entry, agreement: Agreement) -> Bool {
  is_aboard = entry.kind is :aboard | :held_aboard | :recalled
  entry.earned == (if is_aboard { agreement.leave_per_day_aboard } else { 0 })
    and (entry.kind is :leave) == (entry.taken > 0)
    and 0 <= entry.taken <= 1
    and entry.owed >= 0
}

// What's owed once all of these dates are over.
spec fn owed_after(entries: [Entry], opening: Days) -> Days {
  if entries.size == 0 { opening } else { entries[entries.size - 1].owed }
}

spec fn adds_up(entries: [Entry], opening: Days) -> Bool {
  every at, entry in entries {
    entry.owed == owed_after(entries[..at], opening) + entry.earned - entry.taken - entry.paid
  }
}

spec fn carried_in(person: Person) -> Days {
  person.brought_forward + person.cut_short.sum(cut => cut.days)
}

// Earns and cuts short each earlier cut in turn, so that from then on it's like any other.
fn open_account(person: Person, start: Day) -> Account fails BadCut {
  claim succeeds == can_carry(person.cut_short, start)
  claim if succeeds {
    result.books() == opening_books(person)
      and result.earned == carried_in(person)
      and result.taken == 0
      and result.paid == 0
  }

  crew.check_cuts(person.cut_short, start)
  cuts = crew.oldest_first(person.cut_short)
  var account = Account.new()
  for at, cut in cuts {
    invariant account.earned == cuts[..at].sum(each => each.days)

    account.earn(cut.days)
    account.board(cut.boarded, cut.payable_from else cut.boarded)
  }

  account.earn(person.brought_forward)
  account
}

// Returns when the leave that's cut short by a boarding on `day` becomes payable. One that's out of
// turn only interrupts a cycle, so the rest of that cycle can still make the leave up.
fn deadline(agreement: Agreement, place: Place?, day: Day, landed: Day?) -> Int {
  agreed = day + agreement.make_up_days
  Place { rotation, side } = place else return agreed
  cycle_began = day - rotation.days_into_cycle(side, day)
  is_out_of_turn =
    not rotation.is_due_aboard(side, day) or (landed is some(last) and last > cycle_began)
  if is_out_of_turn { max(cycle_began + rotation.cycle_days(), agreed) } else { agreed }
}

// Enters one date in the account. A payout comes last, so it can include that day's leave.
fn enter(edit account: Account, agreement: Agreement, day: Day, kind: Kind, paid: Days) -> Entry {
  require kind != :leave
  claim if succeeds {
    is_fair(result, agreement)
      and result.day == day
      and (result.kind == kind or (kind == :rest and result.kind == :leave))
      and account.earned == old account.earned + result.earned
      and account.taken == old account.taken + result.taken
      and account.paid == old account.paid + paid
      and result.paid == paid
      and result.owed == account.earned - account.taken - account.paid
  }

  spec was = (old account).books()
  spec unpaid = match kind {
    :aboard | :held_aboard | :recalled => was.after_earning(agreement.leave_per_day_aboard)
    :training | :standby => was
    :leave | :rest => was.after_free_day(day)
  }

  claim succeeds == (paid <= unpaid.owed())
  claim if fails problem {
    problem is :more_than_owed(on, owed) and on == day and owed == unpaid.owed()
  }

  claim if succeeds {
    account.books() == unpaid.after_payout(paid)
      and result.taken == if kind == :rest { was.leave_on(day) } else { 0 }
  }

  earned: Days = if kind.is_aboard() { agreement.leave_per_day_aboard } else { 0 }
  account.earn(earned)
  taken = if kind.is_free() { account.take_day(day) } else { Days(0) }
  if paid != 0 and not account.pay_out(paid) { fail BadPayout.more_than_owed(day, account.owed()) }

  Entry {
    day,
    kind: if taken > 0 { :leave } else { kind },
    earned,
    taken,
    paid,
    owed: account.owed(),
  }
}

pub fn draw_up(agreement: Agreement, period: Span, person: Person, place: Place?) -> Statement {
  spec history = History { agreement, place, person, start: period.start }

  // Records are only refused for an earlier cut that can't be true, or for a payout that's outside
  // the period or wasn't owed. The refusal names such a payout.
  claim succeeds
    == (can_carry(person.cut_short, period.start)
      and history.is_never_overpaid(period.end)
      and every payout in person.payouts { period.start <= payout.day < period.end })
  claim if fails :outside_period(day) {
    not period.start <= day < period.end and any payout in person.payouts { payout.day == day }
  }

  claim if fails :more_than_owed(day, owed) {
    history.is_never_overpaid(day)
      and owed == history.most_to_pay(day)
      and owed < paid_on(person.payouts, day)
  }

  // Leave is taken, cut short, made up and paid just as the rules say.
  claim if succeeds {
    every entry in result.entries { entry.taken == history.taken_on(entry.day) }
  }

  claim if succeeds { result.account.books() == history.before(period.end) }

  // Each date has exactly one entry, which agrees with the records.
  claim if succeeds { result.entries.size == period.end - period.start }
  claim if succeeds {
    every at, entry in result.entries {
      entry.day == period.start + at
        and agrees_with_records(entry.kind, person, entry.day)
        and agrees_with_rotation(entry.kind, person, place, entry.day)
        and is_fair(entry, agreement)
    }
  }

  // Each payout is on its own date, and what's owed carries on from one date to the next.
  claim if succeeds {
    every entry in result.entries { entry.paid == paid_on(person.payouts, entry.day) }
  }

  claim if succeeds { adds_up(result.entries, carried_in(person)) }

  // The account has all that those dates earned and took, and all of the payouts.
  claim if succeeds {
    result.account.earned == carried_in(person) + result.entries.sum(entry => entry.earned)
      and result.account.taken == result.entries.sum(entry => entry.taken)
      and result.account.paid == person.payouts.sum(payout => payout.days)
  }

  claim if succeeds {
    result.account.earned - result.account.taken - result.account.paid
      == owed_after(result.entries, carried_in(person))
  }

  payouts = paid_by_day(person.payouts, period)
  var account = open_account(person, period.start), entries = List<Entry>()
  var landed = person.last_landing(period.start)

  for at, kind in calendar.classify(person, place, period) {
    invariant is_last_landing(person.stays, landed, period.start + at)
    invariant account.books() == history.before(period.start + at)
    invariant account.paid == payouts[..at].sum()
    invariant history.is_never_overpaid(period.start + at)

    day = period.start + at
    if kind.is_aboard() {
      if landed != day { account.board(day, deadline(agreement, place, day, landed)) }

      landed = day + 1
    }

    entries.push(enter(edit account, agreement, day, kind, payouts[at]))
  }

  Statement { entries, account }
}
