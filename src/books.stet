// Works out the ledger from what the terminal has recorded. No balance is ever stored, so a late or
// corrected entry can't leave one stale.
import time { Date }
import ./agreement { Agreement, adds_ownership, earlier_shares_stay }
import ./ledger { Ledger, Seat }
import ./units { Share, Volume }

pub type Kind = production | loss | loading(Seat)

pub data Movement { id: Int, day: Date, kind: Kind, barrels: Volume }

// Why the records can't be true.
pub type Problem = no_owners(Date) | not_enough_oil(Date)

// Within a day, production comes first, then losses, and then loadings in the order of entry.
pub fn sort_movements(edit movements: List<Movement>) {
  movements.sort_by(movement => {
    phase = match movement.kind {
      :production => 0
      :loss => 1
      :loading(_) => 2
    }

    (movement.day, phase, movement.id)
  })
}

// What a movement does to the ledger. This is all that the ledger learns of the agreement.
type Posting = produce(List<Share>) | lose | load(Seat)

fn posting_of(agreement: Agreement, movement: Movement) -> Posting? {
  match movement.kind {
    :production => :produce(try agreement.shares_on(movement.day))
    :loss => :lose
    :loading(lifter) => :load(lifter)
  }
}

// A change in ownership affects only oil produced from its effective date onward.
pub proof fn ownership_only_affects_later_production(
  before: Agreement,
  after: Agreement,
  date: Date,
  movement: Movement,
) {
  require adds_ownership(before, after, date)
  require movement.kind is not :production or movement.day < date
  claim posting_of(after, movement) == posting_of(before, movement)

  if movement.day < date { earlier_shares_stay(before, after, date, movement.day) }
}

fn post(edit ledger: Ledger, agreement: Agreement, movement: Movement) {
  posting = posting_of(agreement, movement) else fail Problem.no_owners(movement.day)
  if posting is not :produce(_) and movement.barrels > ledger.stock {
    fail Problem.not_enough_oil(movement.day)
  }

  match posting {
    :produce(shares) => ledger.produce(movement.barrels, shares)
    :lose => ledger.lose(movement.barrels)
    :load(lifter) => ledger.load(lifter, movement.barrels)
  }
}

spec fn stock_change(movement: Movement) -> Int {
  if movement.kind is :production { movement.barrels.units } else { -movement.barrels.units }
}

// `movements` are in the order of `sort_movements`.
pub fn ledger_after(agreement: Agreement, movements: [Movement]) -> Ledger {
  // Every barrel produced is in the tanks, lost or loaded.
  claim if succeeds {
    result.stock.units == movements.sum(movement => stock_change(movement))
  }

  var ledger = Ledger(agreement.partners)
  for at, movement in movements {
    invariant ledger.stock.units == movements[..at].sum(each => stock_change(each))

    post(edit ledger, agreement, movement)
  }

  ledger
}
