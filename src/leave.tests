// Has 3 days cut short on day 10 and 2 more on day 20, each with 15 days to make them up, and 1.5
// days in hand.
fn with_two_cuts() -> Account {
  var account = Account.new()
  account.earn(3)
  account.board(10, 25)
  account.earn(2)
  account.board(20, 35)
  account.earn(1.5)
  account
}

fn Account.owed_by_cut(self) -> Text { "{@cuts.map(cut => cut.owed())}" }

test "a boarding with no leave in hand cuts nothing short" {
  var account = Account.new()
  account.earn(1)
  expect account.take_day(1) == 1
  account.board(2, 2)
  expect account.cuts == []
}

test "a free day takes the leave in hand, and then makes up the oldest cut" {
  var account = with_two_cuts()
  expect account.take_day(22) == 1 and account.owed_by_cut() == "[3.00, 2.00]"
  expect account.take_day(23) == 1 and account.owed_by_cut() == "[2.50, 2.00]"
}

test "leave that has become payable isn't made up" {
  var account = with_two_cuts()
  expect account.payable(24) == 0 and account.payable(25) == 3 and account.payable(35) == 5
  var taken = List<Days>()
  for day in 25..30 { taken.push(account.take_day(day)) }
  expect "{taken}" == "[1.00, 1.00, 1.00, 0.50, 0.00]"
  expect account.owed_by_cut() == "[3.00, 0.00]"
}

test "a payout settles the oldest leave first, and can't exceed what's owed" {
  var account = with_two_cuts()
  expect account.pay_out(4) and account.owed_by_cut() == "[0.00, 1.00]"
  expect not account.pay_out(2.51)
  expect account.pay_out(2) and account.in_hand == 0.5 and account.owed() == 0.5
}
