const shares: List<Share> = [50, 40, 10]

// The positions are 300, -240 and -60, and the tanks hold 2400.
fn after_one_cargo() -> Ledger {
  var ledger = Ledger(3)
  ledger.produce(3000, shares)
  ledger.load(0, 600)
  ledger
}

fn rules(limit: units.Allowance, passing: [Seat] = [], owners: [Share] = shares) -> Rules {
  terms = Terms { limit_ahead: limit, cargo_size: 600, settlement_price: 80 }
  Rules { shares: owners, passing, terms }
}

test "the partner furthest behind is next" {
  expect next_lifter(after_one_cargo(), rules(1000), 600) == 1
}

test "a tie goes to whoever has produced more, and then to the earlier partner" {
  var ledger = Ledger(3)
  ledger.produce(1000, [20, 40, 40])
  expect next_lifter(ledger, rules(1000, owners: [20, 40, 40]), 600) == 1
}

test "a small partner is passed over until a whole cargo fits under the limit" {
  var ledger = after_one_cargo()
  ledger.load(1, 600)  // The positions are now 0, 120 and -120.
  expect next_lifter(ledger, rules(420), 600) == 2
  expect next_lifter(ledger, rules(419.99), 600) == 0
  expect next_lifter(ledger, rules(299.99), 600) is none
}

test "a partner that has left may only take oil that it produced" {
  ledger = after_one_cargo()  // The second partner has 1200 untaken.
  expect next_lifter(ledger, rules(5000, owners: [50, 0, 50]), 1200) == 1
  expect next_lifter(ledger, rules(5000, owners: [50, 0, 50]), 1200.01) == 2
  expect judge(ledger, rules(5000, owners: [50, 0, 50]), 1, 1200.01).breach == :barred(:no_share)
}

test "a real cargo keeps its turn at another size, but not past the limit" {
  ledger = after_one_cargo()
  expect judge(ledger, rules(150), 1, 650) == Verdict { entitled: 1, breach: none }
  expect judge(ledger, rules(150), 1, 651).breach == :barred(:over_limit)
  expect judge(ledger, rules(150), 2, 10) == Verdict { entitled: 1, breach: :out_of_turn }
}

test "if nobody can take a standard cargo, a smaller one goes by the same rule" {
  ledger = after_one_cargo()
  expect judge(ledger, rules(0), 1, 400).breach is none
  expect judge(ledger, rules(0), 2, 10).breach == :out_of_turn
}

test "the turn goes past those who are passing, to the next furthest behind" {
  ledger = after_one_cargo()
  expect next_lifter(ledger, rules(1000, passing: [0, 2]), 600) == 1
  expect next_lifter(ledger, rules(1000, passing: [1]), 600) == 2
  expect next_lifter(ledger, rules(1000, passing: [1, 2]), 600) == 0
  expect next_lifter(ledger, rules(1000, passing: [0, 1, 2]), 600) is none
}

test "a pass is a breach after having no share or being over the limit, and before the turn" {
  ledger = after_one_cargo()
  expect judge(ledger, rules(0, passing: [1], owners: [50, 0, 50]), 1, 1200.01).breach
    == :barred(:no_share)
  expect judge(ledger, rules(150, passing: [1]), 1, 651).breach == :barred(:over_limit)
  expect judge(ledger, rules(1000, passing: [1]), 1, 600)
    == Verdict { entitled: 2, breach: :barred(:passed) }
  expect judge(ledger, rules(1000, passing: [2]), 2, 600)
    == Verdict { entitled: 1, breach: :barred(:passed) }
}
