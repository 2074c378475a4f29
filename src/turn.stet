// Who is entitled to the next cargo.
import ./agreement { Terms }
import ./ledger { Ledger, Seat, is_loaded }
import ./units { Barrels, Share }

// Why a partner may not take a cargo.
pub type Bar =
  | over_limit  // It would end up further ahead than the agreed limit.
  | no_share    // It has no future production to repay with, and too little oil left for a cargo.
  | passed      // It could take the cargo, but has passed that day.

// Where one partner stands when a cargo is ready.
pub data Standing {
  seat: Seat,
  produced: Barrels,
  position: Barrels,
  position_after: Barrels,  // if it took the cargo
  bar: Bar?,
}

spec fn can_repay(ledger: Ledger, shares: [Share], cargo: Barrels, seat: Seat) -> Bool {
  holding = ledger.holdings[seat]
  shares[seat] > 0 or holding.loaded + cargo <= holding.produced - holding.lost
}

// Whether the partner is eligible, leaving aside any pass of its own.
spec fn could_take(
  ledger: Ledger,
  shares: [Share],
  limit: Barrels,
  cargo: Barrels,
  seat: Seat,
) -> Bool {
  holding = ledger.holdings[seat]
  holding.loaded + cargo - holding.supplied - ledger.part_of(cargo, seat) <= limit
    and can_repay(ledger, shares, cargo, seat)
}

pub spec fn is_eligible(
  ledger: Ledger,
  shares: [Share],
  passing: [Seat],
  limit: Barrels,
  cargo: Barrels,
  seat: Seat,
) -> Bool {
  could_take(ledger, shares, limit, cargo, seat) and not passing.has(seat)
}

// Whether `first` is further behind than `second`, or wins a tie with it.
spec fn goes_before(ledger: Ledger, first: Seat, second: Seat) -> Bool {
  (a, b) = (ledger.holdings[first], ledger.holdings[second])
  lead = (a.loaded.units - a.supplied.units) - (b.loaded.units - b.supplied.units)
  lead < 0
    or (lead == 0 and a.produced > b.produced)
    or (lead == 0 and a.produced == b.produced and first < second)
}

// Whether `lifter` is the eligible partner furthest behind, or is none because nobody is eligible.
pub spec fn is_next(
  ledger: Ledger,
  shares: [Share],
  passing: [Seat],
  limit: Barrels,
  cargo: Barrels,
  lifter: Seat?,
) -> Bool {
  match lifter {
    some(chosen) => chosen < shares.size
      and is_eligible(ledger, shares, passing, limit, cargo, chosen)
      and every seat in 0..shares.size {
        seat == chosen
          or not is_eligible(ledger, shares, passing, limit, cargo, seat)
          or goes_before(ledger, chosen, seat)
      }
    none => every seat in 0..shares.size {
      not is_eligible(ledger, shares, passing, limit, cargo, seat)
    }
  }
}

// Whether `shown` has the true figures of each seat, and bars just those that aren't eligible.
pub spec fn are_standings(
  ledger: Ledger,
  shares: [Share],
  passing: [Seat],
  limit: Barrels,
  cargo: Barrels,
  shown: [Standing],
) -> Bool {
  shown.size == shares.size and every seat, standing in shown {
    holding = ledger.holdings[seat]
    standing.seat == seat
      and standing.produced == holding.produced
      and standing.position == holding.loaded - holding.supplied
      and standing.position_after == standing.position + cargo - ledger.part_of(cargo, seat)
      and match standing.bar {
        none => is_eligible(ledger, shares, passing, limit, cargo, seat)
        some(:over_limit) => standing.position_after > limit
        some(:no_share) => not can_repay(ledger, shares, cargo, seat)
        some(:passed) => passing.has(seat) and could_take(ledger, shares, limit, cargo, seat)
      }
  }
}

// Returns a Standing for each seat.
pub fn standings(
  ledger: Ledger,
  shares: [Share],
  passing: [Seat],
  limit: Barrels,
  cargo: Barrels,
) -> List<Standing> {
  require 0 <= cargo <= ledger.stock and shares.size == ledger.holdings.size
  claim are_standings(ledger, shares, passing, limit, cargo, result)

  parts = ledger.parts_of(cargo)
  List.filled_by(shares.size, seat => {
    holding = ledger.holdings[seat]
    position_after = holding.position() + cargo - parts[seat]
    bar: Bar? = if shares[seat] == 0 and holding.untaken() < cargo {
      :no_share
    } else if position_after > limit {
      :over_limit
    } else if passing.has(seat) {
      :passed
    } else {
      none
    }

    Standing { seat, produced: holding.produced, position: holding.position(), position_after, bar }
  })
}

// The furthest behind comes first. A tie goes to whoever has produced more, and then to the earlier
// seat.
pub fn Standing.priority(self) -> (Barrels, Barrels, Seat) { (@position, -@produced, @seat) }

pub fn next_lifter(
  ledger: Ledger,
  shares: [Share],
  passing: [Seat],
  limit: Barrels,
  cargo: Barrels,
) -> Seat? {
  require 0 <= cargo <= ledger.stock and shares.size == ledger.holdings.size

  // The cargo goes to an eligible partner.
  claim if result is some(lifter) {
    lifter < shares.size and is_eligible(ledger, shares, passing, limit, cargo, lifter)
  }

  // No ship is expected of a partner that has said that it has none.
  claim if result is some(lifter) { not passing.has(lifter) }

  // If anyone is eligible then somebody gets it, and no eligible partner is further behind.
  claim every seat in 0..shares.size {
    if is_eligible(ledger, shares, passing, limit, cargo, seat) {
      result is some(lifter)
        and ledger.holdings[lifter].position() <= ledger.holdings[seat].position()
    }
  }

  // That, with the rule for ties, leaves only one answer.
  claim is_next(ledger, shares, passing, limit, cargo, result)

  eligible =
    standings(ledger, shares, passing, limit, cargo).filter(standing => standing.bar is none)
  eligible.min_by(standing => standing.priority())?.seat
}

// Shares are of oil that's still to come. So a change in ownership can't by itself move a cargo
// between two partners that are eligible for it either way.
pub proof fn a_sale_moves_no_turn(
  ledger: Ledger,
  before: [Share],
  after: [Share],
  passing: [Seat],
  limit: Barrels,
  cargo: Barrels,
) {
  require 0 <= cargo <= ledger.stock and before.size == after.size == ledger.holdings.size
  claim if next_lifter(ledger, before, passing, limit, cargo) is some(was)
      and next_lifter(ledger, after, passing, limit, cargo) is some(now)
      and is_eligible(ledger, after, passing, limit, cargo, was)
      and is_eligible(ledger, before, passing, limit, cargo, now) {
    now == was
  }
}

// Loads the next cargo, for a forecast. Returns who got it, or none if nobody is eligible.
pub fn load_next(
  edit ledger: Ledger,
  shares: [Share],
  passing: [Seat],
  limit: Barrels,
  cargo: Barrels,
) -> Seat? {
  require 0 <= cargo <= ledger.stock and shares.size == ledger.holdings.size

  claim is_next(old ledger, shares, passing, limit, cargo, result)

  // The cargo is charged to that partner, and without a taker it stays in the tanks.
  claim match result {
    some(lifter) => is_loaded(old ledger, lifter, cargo, ledger)
    none => ledger == old ledger
  }

  // Once the ship has sailed, nobody has been moved ahead to beyond the limit.
  claim every seat in 0..shares.size {
    ledger.holdings[seat].position() <= max(limit, (old ledger).holdings[seat].position())
  }

  // A partner that has left never sails with more oil than it produced.
  claim if result is some(lifter) { shares[lifter] > 0 or ledger.holdings[lifter].untaken() >= 0 }

  lifter = try next_lifter(ledger, shares, passing, limit, cargo)
  ledger.load(lifter, cargo)
  lifter
}

// How a real loading broke the agreement.
pub type Breach = over_limit | no_share | passed | out_of_turn

pub data Verdict { entitled: Seat?, breach: Breach? }

// Whether the verdict names the partner whose turn it was, and the breach that there was, if any.
pub spec fn is_fair(
  ledger: Ledger,
  shares: [Share],
  passing: [Seat],
  terms: Terms,
  lifter: Seat,
  barrels: Barrels,
  verdict: Verdict,
) -> Bool {
  limit = terms.limit_ahead
  standard = min(terms.cargo_size, ledger.stock)
  size = if is_next(ledger, shares, passing, limit, standard, none) { barrels } else { standard }
  was_able = could_take(ledger, shares, limit, barrels, lifter)
  was_eligible = is_eligible(ledger, shares, passing, limit, barrels, lifter)

  is_next(ledger, shares, passing, limit, size, verdict.entitled) and match verdict.breach {
    none => was_eligible and verdict.entitled == lifter
    some(:out_of_turn) => was_eligible and verdict.entitled != lifter
    some(:passed) => was_able and passing.has(lifter)
    some(:over_limit) => can_repay(ledger, shares, barrels, lifter) and not was_able
    some(:no_share) => not can_repay(ledger, shares, barrels, lifter)
  }
}

// A real cargo is seldom exactly the standard size. The turn goes by the standard size, as it does
// in the schedule, so a few barrels more or less can't change whose it is. Only if nobody could
// take that does it go by the real size. The lifter has to be eligible for what it really took.
pub fn judge(
  ledger: Ledger,
  shares: [Share],
  passing: [Seat],
  terms: Terms,
  lifter: Seat,
  barrels: Barrels,
) -> Verdict {
  require 0 <= barrels <= ledger.stock and lifter < shares.size == ledger.holdings.size
  claim (result.breach is none)
    == (result.entitled == lifter
      and is_eligible(ledger, shares, passing, terms.limit_ahead, barrels, lifter))
  claim if next_lifter(
    ledger,
    shares,
    passing,
    terms.limit_ahead,
    min(terms.cargo_size, ledger.stock),
  ) is some(next) {
    result.entitled == next
  }

  claim is_fair(ledger, shares, passing, terms, lifter, barrels, result)

  standard = min(terms.cargo_size, ledger.stock)
  entitled = next_lifter(ledger, shares, passing, terms.limit_ahead, standard)
    else next_lifter(ledger, shares, passing, terms.limit_ahead, barrels)
  breach: Breach? = match standings(
    ledger, shares, passing, terms.limit_ahead, barrels,
  )[lifter].bar {
    some(:over_limit) => :over_limit
    some(:no_share) => :no_share
    some(:passed) => :passed
    none => if entitled == lifter { none } else { :out_of_turn }
  }

  Verdict { entitled, breach }
}

// On the same ledger, shares, passes and terms, a partner that loads its offer isn't in breach.
pub proof fn an_offer_can_be_loaded(
  ledger: Ledger,
  shares: [Share],
  passing: [Seat],
  terms: Terms,
  lifter: Seat,
) {
  require terms.cargo_size <= ledger.stock and lifter < shares.size == ledger.holdings.size
  claim if is_next(ledger, shares, passing, terms.limit_ahead, terms.cargo_size, lifter) {
    judge(ledger, shares, passing, terms, lifter, terms.cargo_size).breach is none
  }
}
