// Works out the ledger from what the terminal has recorded. No balance is ever stored, so a late or
// corrected entry can't leave one stale.
part books_rules

import time { Date }
import ./agreement { Agreement, changes_ownership, earlier_shares_stay }
import ./ledger { Ledger, Seat, is_loaded, is_lost, is_produced }
import ./turn { Rules, Verdict, is_fair }
import ./units { Barrels, Share, Volume }

pub type Kind = production | loss | loading(Seat)

pub data Movement {
  id: Int,
  day: Date,
  kind: Kind,
  barrels: Volume,
  passing: List<Seat> = [],  // who was passing on a loading's day, when it was recorded
}

// Why the records can't be true.
pub type Problem = no_owners(Date) | no_terms(Date) | not_enough_oil(Date)

// Within a day, production comes first, then losses, and then loadings in the order of entry.
pub fn sort_movements(edit movements: List<Movement>) {
  claim is_in_order(movements) and is_permutation(movements, old movements)

  movements.sort_by(movement => {
    phase = match movement.kind {
      :production => 0
      :loss => 1
      :loading(_) => 2
    }

    (movement.day, phase, movement.id)
  })
}

// What a movement does to the ledger. This is all that the ledger learns of the agreement.
type Posting = produce(List<Share>) | lose | load(Seat)

fn posting_of(agreement: Agreement, movement: Movement) -> Posting? {
  match movement.kind {
    :production => :produce(try agreement.shares_on(movement.day))
    :loss => :lose
    :loading(lifter) => :load(lifter)
  }
}

fn post(edit ledger: Ledger, agreement: Agreement, movement: Movement) {
  posting = posting_of(agreement, movement) else fail Problem.no_owners(movement.day)
  apply(edit ledger, posting, movement)
}

fn apply(edit ledger: Ledger, posting: Posting, movement: Movement) {
  claim fails == (posting is not :produce(_) and movement.barrels > old ledger.stock)
  claim if succeeds { is_posted(old ledger, posting, movement.barrels, ledger) }

  if posting is not :produce(_) and movement.barrels > ledger.stock {
    fail Problem.not_enough_oil(movement.day)
  }

  match posting {
    :produce(shares) => ledger.produce(movement.barrels, shares)
    :lose => ledger.lose(movement.barrels)
    :load(lifter) => ledger.load(lifter, movement.barrels)
  }
}

spec fn stock_change(movement: Movement) -> Int {
  if movement.kind is :production { movement.barrels.units } else { -movement.barrels.units }
}

// `movements` are in the order of `sort_movements`.
pub fn ledger_after(agreement: Agreement, movements: [Movement]) -> Ledger {
  // Every barrel produced is in the tanks, lost or loaded.
  claim if succeeds {
    result.stock.units == movements.sum(movement => stock_change(movement))
  }

  // Each partner's figures come from each movement in turn. Only an impossible history is refused.
  claim succeeds == (replayed(agreement, movements) is not none)
  claim if succeeds {
    replayed(agreement, movements) == result and result.holdings.size == agreement.partners
  }

  var ledger = Ledger(agreement.partners)
  for at, movement in movements {
    invariant replayed(agreement, movements[..at]) == ledger

    post(edit ledger, agreement, movement)
  }

  ledger
}

// The ledger at the end of `day`.
pub fn ledger_on(agreement: Agreement, movements: [Movement], day: Date) -> Ledger {
  proved require is_in_order(movements)
  spec so_far = through(movements, day)
  claim succeeds == (replayed(agreement, so_far) is not none)
  claim if succeeds { replayed(agreement, so_far) == result }

  count = movements.partition_point(movement => movement.day <= day)
  prove movements[..count] == so_far
  ledger_after(agreement, movements[..count])
}

// A loading, with what it did to each partner.
pub data Cargo {
  id: Int,
  day: Date,
  lifter: Seat,
  barrels: Volume,
  passing: List<Seat>,
  verdict: Verdict,
  parts: List<Barrels>,  // what each seat supplied
}

// Judges each loading by the ledger just before it, the agreement on its day, and who was passing
// when it was recorded.
pub fn cargoes(agreement: Agreement, movements: [Movement]) -> List<Cargo> {
  claim if succeeds { are_judged(agreement, movements, result) }

  // It agrees with `ledger_after`, so the cargoes account for every partner's position.
  claim if succeeds {
    replayed(agreement, movements) is some(ledger) and account_for(result, ledger)
  }

  // Only an impossible history is refused, or a loading that no agreement covers.
  claim succeeds
    == (replayed(agreement, movements) is not none and are_covered(agreement, movements))

  var ledger = Ledger(agreement.partners), loaded = List<Cargo>()
  for at, movement in movements {
    invariant replayed(agreement, movements[..at]) == ledger
    invariant are_covered(agreement, movements[..at])
    invariant are_judged(agreement, movements[..at], loaded)
    invariant account_for(loaded, ledger)

    if movement.kind is :loading(lifter) {
      Movement { id, day, barrels, passing, .. } = movement
      if barrels > ledger.stock { fail Problem.not_enough_oil(day) }
      shares = agreement.shares_on(day) else fail Problem.no_owners(day)
      terms = agreement.terms_on(day) else fail Problem.no_terms(day)
      rules = Rules { shares, passing, terms }
      verdict = turn.judge(ledger, rules, lifter, barrels)
      parts = ledger.parts_of(barrels)
      cargo = Cargo { id, day, lifter, barrels, passing: rules.passing, verdict, parts }
      prove is_judged(agreement, movements[..at], movement, cargo)
      spec earlier = loaded
      loaded.push(cargo)
      prove loaded[..loaded.size - 1] == earlier and movements[..at + 1][..at] == movements[..at]
      prove are_judged(agreement, movements[..at + 1], loaded)
    }

    post(edit ledger, agreement, movement)
  }

  loaded
}
