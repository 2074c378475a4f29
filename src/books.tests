import ./agreement { Dated }
import ./units { Barrels }

fn march(day: Int) -> Date { Date.of(2027, 3, day) else panic("March has that day") }

fn owned(changes: [(Int, List<Share>)]) -> Agreement {
  ownership = changes.map(((day, shares)) => Dated { effective_on: march(day), value: shares })
  Agreement { partners: 2, ownership }
}

// Takes the movements in the order of entry.
fn in_order(entries: [(Int, Kind, Volume)]) -> List<Movement> {
  var movements = List<Movement>()
  for id, (day, kind, barrels) in entries {
    movements.push(Movement { id, day: march(day), kind, barrels })
  }

  sort_movements(edit movements)
  movements
}

fn produced(ledger: Ledger) -> List<Barrels> { ledger.holdings.map(holding => holding.produced) }

test "new shares apply from their effective date, in whatever order they were entered" {
  agreement = owned([(3, [0, 100]), (1, [100, 0]), (31, [50, 50])])
  movements = in_order([(2, :production, 10), (3, :production, 200), (4, :production, 3000)])
  expect produced(ledger_after(agreement, movements)) == [10, 3200]
}

test "a second change for the same date replaces the first" {
  agreement = owned([(1, [100, 0]), (1, [25, 75])])
  expect produced(ledger_after(agreement, in_order([(1, :production, 100)]))) == [25, 75]
}

test "production needs an owner" {
  expect ledger_after(owned([(2, [50, 50])]), in_order([(1, :production, 1)])) fails :no_owners(_)
}

test "a day's production can be loaded that day, but not the day before" {
  agreement = owned([(1, [50, 50])])
  expect ledger_after(agreement, in_order([
    (2, :loading(0), 9),
    (2, :loss, 1),
    (2, :production, 10),
  ])).stock == 0
  expect ledger_after(agreement, in_order([
    (2, :production, 10),
    (1, :loading(0), 9),
  ])) fails :not_enough_oil(_)
}
