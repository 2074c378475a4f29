// Who is entitled to the next cargo.
import ./agreement { Terms }
import ./ledger { Ledger, Seat, is_loaded }
import ./units { Barrels, Share }

// What a cargo is judged by on one day. It borrows the agreement's shares, since one is made for
// every loading in the history.
pub data Rules { shares: [Share], passing: List<Seat>, terms: Terms }

// Why a partner may not take a cargo.
pub type Bar =
  | over_limit  // It would end up further ahead than the agreed limit.
  | no_share    // It has no future production to repay with, and too little oil left for a cargo.
  | passed      // It could take the cargo, but has passed that day.

// Where one partner stands when a cargo is ready.
pub data Standing {
  seat: Seat,
  produced: Barrels,
  position: Barrels,
  position_after: Barrels,  // if it took the cargo
  bar: Bar?,
}

spec fn can_repay(ledger: Ledger, rules: Rules, cargo: Barrels, seat: Seat) -> Bool {
  holding = ledger.holdings[seat]
  rules.shares[seat] > 0 or holding.loaded + cargo <= holding.produced - holding.lost
}

// Whether the partner is eligible, leaving aside any pass of its own.
spec fn could_take(ledger: Ledger, rules: Rules, cargo: Barrels, seat: Seat) -> Bool {
  holding = ledger.holdings[seat]
  holding.loaded + cargo - holding.supplied - ledger.part_of(cargo, seat) <= rules.terms.limit_ahead
    and can_repay(ledger, rules, cargo, seat)
}

pub spec fn is_eligible(ledger: Ledger, rules: Rules, cargo: Barrels, seat: Seat) -> Bool {
  could_take(ledger, rules, cargo, seat) and not rules.passing.has(seat)
}

// Whether `first` is further behind than `second`, or wins a tie with it.
spec fn goes_before(ledger: Ledger, first: Seat, second: Seat) -> Bool {
  (a, b) = (ledger.holdings[first], ledger.holdings[second])
  lead = (a.loaded.units - a.supplied.units) - (b.loaded.units - b.supplied.units)
  lead < 0
    or (lead == 0 and a.produced > b.produced)
    or (lead == 0 and a.produced == b.produced and first < second)
}

// Whether `lifter` is the eligible partner furthest behind, or is none because nobody is eligible.
pub spec fn is_next(ledger: Ledger, rules: Rules, cargo: Barrels, lifter: Seat?) -> Bool {
  match lifter {
    some(chosen) => chosen < rules.shares.size
      and is_eligible(ledger, rules, cargo, chosen)
      and every seat in 0..rules.shares.size {
        seat == chosen
          or not is_eligible(ledger, rules, cargo, seat)
          or goes_before(ledger, chosen, seat)
      }
    none => every seat in 0..rules.shares.size { not is_eligible(ledger, rules, cargo, seat) }
  }
}

// Whether `shown` has the true figures of each seat, and bars just those that aren't eligible.
pub spec fn are_standings(ledger: Ledger, rules: Rules, cargo: Barrels, shown: [Standing]) -> Bool {
  shown.size == rules.shares.size and every seat, standing in shown {
    holding = ledger.holdings[seat]
    standing.seat == seat
      and standing.produced == holding.produced
      and standing.position == holding.loaded - holding.supplied
      and standing.position_after == standing.position + cargo - ledger.part_of(cargo, seat)
      and match standing.bar {
        none => is_eligible(ledger, rules, cargo, seat)
        some(:over_limit) => standing.position_after > rules.terms.limit_ahead
        some(:no_share) => not can_repay(ledger, rules, cargo, seat)
        some(:passed) => rules.passing.has(seat) and could_take(ledger, rules, cargo, seat)
      }
  }
}

// Returns a Standing for each seat.
pub fn standings(ledger: Ledger, rules: Rules, cargo: Barrels) -> List<Standing> {
  require 0 <= cargo <= ledger.stock and rules.shares.size == ledger.holdings.size
  claim are_standings(ledger, rules, cargo, result)

  parts = ledger.parts_of(cargo)
  List.filled_by(rules.shares.size, seat => {
    holding = ledger.holdings[seat]
    position_after = holding.position() + cargo - parts[seat]
    bar: Bar? = if rules.shares[seat] == 0 and holding.untaken() < cargo {
      :no_share
    } else if position_after > rules.terms.limit_ahead {
      :over_limit
    } else if rules.passing.has(seat) {
      :passed
    } else {
      none
    }

    Standing { seat, produced: holding.produced, position: holding.position(), position_after, bar }
  })
}

// The furthest behind comes first. A tie goes to whoever has produced more, and then to the earlier
// seat.
pub fn Standing.priority(self) -> (Barrels, Barrels, Seat) { (@position, -@produced, @seat) }

pub fn next_lifter(ledger: Ledger, rules: Rules, cargo: Barrels) -> Seat? {
  require 0 <= cargo <= ledger.stock and rules.shares.size == ledger.holdings.size

  // The cargo goes to an eligible partner.
  claim if result is some(lifter) {
    lifter < rules.shares.size and is_eligible(ledger, rules, cargo, lifter)
  }

  // No ship is expected of a partner that has said that it has none.
  claim if result is some(lifter) { not rules.passing.has(lifter) }

  // If anyone is eligible then somebody gets it, and no eligible partner is further behind.
  claim every seat in 0..rules.shares.size {
    if is_eligible(ledger, rules, cargo, seat) {
      result is some(lifter)
        and ledger.holdings[lifter].position() <= ledger.holdings[seat].position()
    }
  }

  // That, with the rule for ties, leaves only one answer.
  claim is_next(ledger, rules, cargo, result)

  eligible = standings(ledger, rules, cargo).filter(standing => standing.bar is none)
  eligible.min_by(standing => standing.priority())?.seat
}

// Shares are of oil that's still to come. So a change in ownership can't by itself move a cargo
// between two partners that are eligible for it either way.
pub proof fn a_sale_moves_no_turn(ledger: Ledger, before: Rules, after: Rules, cargo: Barrels) {
  require 0 <= cargo <= ledger.stock
    and before.shares.size == after.shares.size == ledger.holdings.size
  require after.passing == before.passing and after.terms == before.terms
  claim if next_lifter(ledger, before, cargo) is some(was)
      and next_lifter(ledger, after, cargo) is some(now)
      and is_eligible(ledger, after, cargo, was)
      and is_eligible(ledger, before, cargo, now) {
    now == was
  }
}

// Loads the next cargo, for a forecast. Returns who got it, or none if nobody is eligible.
pub fn load_next(edit ledger: Ledger, rules: Rules, cargo: Barrels) -> Seat? {
  require 0 <= cargo <= ledger.stock and rules.shares.size == ledger.holdings.size

  claim is_next(old ledger, rules, cargo, result)

  // The cargo is charged to that partner, and without a taker it stays in the tanks.
  claim match result {
    some(lifter) => is_loaded(old ledger, lifter, cargo, ledger)
    none => ledger == old ledger
  }

  // Once the ship has sailed, nobody has been moved ahead to beyond the limit.
  claim every seat in 0..rules.shares.size {
    ledger.holdings[seat].position()
      <= max(rules.terms.limit_ahead, (old ledger).holdings[seat].position())
  }

  // A partner that has left never sails with more oil than it produced.
  claim if result is some(lifter) {
    rules.shares[lifter] > 0 or ledger.holdings[lifter].untaken() >= 0
  }

  lifter = try next_lifter(ledger, rules, cargo)
  ledger.load(lifter, cargo)
  lifter
}

// How a real loading broke the agreement.
pub type Breach = barred(Bar) | out_of_turn

// A reply gives a bar by its own name.
pub Breach is StandIn {
  fn stand_in(self) -> Text {
    if self is :barred(bar) { bar.name } else { @name }
  }

  fn from_stand_in(take name: Text) -> Breach? {
    if name == "out_of_turn" { :out_of_turn } else { :barred(try Bar.from_name(name)) }
  }
}

pub data Verdict { entitled: Seat?, breach: Breach? }

// Whether the verdict names the partner whose turn it was, and the breach that there was, if any.
pub spec fn is_fair(
  ledger: Ledger,
  rules: Rules,
  lifter: Seat,
  barrels: Barrels,
  verdict: Verdict,
) -> Bool {
  standard = min(rules.terms.cargo_size, ledger.stock)
  size = if is_next(ledger, rules, standard, none) { barrels } else { standard }
  was_able = could_take(ledger, rules, barrels, lifter)
  was_eligible = is_eligible(ledger, rules, barrels, lifter)

  is_next(ledger, rules, size, verdict.entitled) and match verdict.breach {
    none => was_eligible and verdict.entitled == lifter
    some(:out_of_turn) => was_eligible and verdict.entitled != lifter
    some(:barred(:passed)) => was_able and rules.passing.has(lifter)
    some(:barred(:over_limit)) => can_repay(ledger, rules, barrels, lifter) and not was_able
    some(:barred(:no_share)) => not can_repay(ledger, rules, barrels, lifter)
  }
}

// A real cargo is seldom exactly the standard size. The turn goes by the standard size, as it does
// in the schedule, so a few barrels more or less can't change whose it is. Only if nobody could
// take that does it go by the real size. The lifter has to be eligible for what it really took.
pub fn judge(ledger: Ledger, rules: Rules, lifter: Seat, barrels: Barrels) -> Verdict {
  require 0 <= barrels <= ledger.stock and lifter < rules.shares.size == ledger.holdings.size
  claim (result.breach is none)
    == (result.entitled == lifter and is_eligible(ledger, rules, barrels, lifter))
  claim if next_lifter(ledger, rules, min(rules.terms.cargo_size, ledger.stock)) is some(next) {
    result.entitled == next
  }

  claim is_fair(ledger, rules, lifter, barrels, result)

  standard = min(rules.terms.cargo_size, ledger.stock)
  entitled = next_lifter(ledger, rules, standard) else next_lifter(ledger, rules, barrels)
  breach: Breach? = match standings(ledger, rules, barrels)[lifter].bar {
    some(bar) => :barred(bar)
    none => if entitled == lifter { none } else { :out_of_turn }
  }

  Verdict { entitled, breach }
}

// On the same ledger, shares, passes and terms, a partner that loads its offer isn't in breach.
pub proof fn an_offer_can_be_loaded(ledger: Ledger, rules: Rules, lifter: Seat) {
  require rules.terms.cargo_size <= ledger.stock
    and lifter < rules.shares.size == ledger.holdings.size
  claim if is_next(ledger, rules, rules.terms.cargo_size, lifter) {
    judge(ledger, rules, lifter, rules.terms.cargo_size).breach is none
  }
}
