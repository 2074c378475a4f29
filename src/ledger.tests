fn Ledger.in_tanks(self) -> List<Barrels> { @holdings.map(holding => holding.in_tanks()) }

test "a cargo puts its lifter ahead by what the others supplied" {
  var ledger = Ledger(3)
  ledger.produce(1000, [50, 30, 20])
  ledger.lose(100)
  expect ledger.positions() == [0, 0, 0] and ledger.in_tanks() == [450, 270, 180]

  ledger.load(2, 500)
  expect ledger.positions() == [-250, -150, 400] and ledger.in_tanks() == [200, 120, 80]
  expect ledger.holdings[2].untaken() == -320
}

test "oil in the tanks stays with those who owned it when it was produced" {
  var ledger = Ledger(3)
  ledger.produce(1000, [50, 50, 0])
  ledger.produce(1000, [50, 0, 50])
  ledger.lose(200)
  ledger.load(0, 1800)
  expect ledger.positions() == [900, -450, -450] and ledger.stock == 0
}

test "a hundredth of a barrel that can't be divided isn't lost" {
  var ledger = Ledger(3)
  ledger.produce(1, [33.333333, 33.333333, 33.333334])
  expect ledger.in_tanks() == [0.33, 0.33, 0.34]

  ledger.load(0, 0.01)
  expect ledger.positions() == [0.01, 0, -0.01]
}

test "taking nothing from empty tanks costs nobody anything" {
  var ledger = Ledger(2)
  ledger.lose(0)
  expect ledger.parts_of(0) == [0, 0]
}
