// Whose oil is in the tanks, and who is ahead or behind.
//
// The tanks are one mixed pool. Production is divided by the shares of its day. After that, shares
// play no part: a loss or a cargo is made of each partner's oil in proportion to what each has in
// the pool. That's why a change in ownership leaves earlier oil with its earlier owners.
import ./units { Barrels, Share }

// A partner's place in the order of registration, which indexes every list of partners.
pub type Seat = Size

// One partner's totals.
pub data Holding {
  produced: Barrels = 0,  // its share of production
  lost: Barrels = 0,      // its part of the tank losses
  supplied: Barrels = 0,  // its part of all cargoes, whoever loaded them
  loaded: Barrels = 0,    // the cargoes that it loaded itself
}

pub fn Holding.in_tanks(self) -> Barrels { @produced - @lost - @supplied }

// Positive if the partner is ahead, and negative if it's behind.
pub fn Holding.position(self) -> Barrels { @loaded - @supplied }

// What the partner has produced and not yet taken. It's negative if it has taken more.
pub fn Holding.untaken(self) -> Barrels { @produced - @lost - @loaded }

pub type Ledger { pub readonly holdings: List<Holding>, pub readonly stock: Barrels = 0 }
  // The amounts by which partners are ahead or behind add up to zero.
  claim @holdings.sum(holding => holding.loaded - holding.supplied) == 0
  // All the oil in the tanks is somebody's, and nobody has less than none there.
  claim @stock == @holdings.sum(holding => holding.produced - holding.lost - holding.supplied)
  claim every holding in @holdings { holding.produced - holding.lost - holding.supplied >= 0 }

pub fn Ledger.new(partners: Size) -> Ledger {
  claim result.stock == 0 and result.holdings.size == partners
  claim every holding in result.holdings { holding == Holding {} }

  Ledger { holdings: List.filled(partners, Holding {}) }
}

pub fn Ledger.positions(self) -> List<Barrels> { @holdings.map(holding => holding.position()) }

// Whether `part` is `weight / whole` of `total`, to within a hundredth of a barrel.
spec fn is_in_proportion(part: Int, total: Int, weight: Int, whole: Int) -> Bool {
  -whole < part * whole - total * weight < whole
}

// Returns each partner's part of `barrels` taken from the tanks.
pub fn Ledger.parts_of(self, barrels: Barrels) -> List<Barrels> {
  require 0 <= barrels <= @stock
  claim result.size == @holdings.size and result.sum() == barrels
  claim every seat in 0..result.size { 0 <= result[seat] <= @holdings[seat].in_tanks() }
  claim every seat in 0..result.size {
    @stock == 0
      or is_in_proportion(
        result[seat].units,
        barrels.units,
        @holdings[seat].in_tanks().units,
        @stock.units,
      )
  }

  if barrels == 0 { return List.filled(@holdings.size, Barrels(0)) }
  barrels.split_by_weights(@holdings.map(holding => holding.in_tanks().units))
    else panic("the oil in the tanks is somebody's")
}

// One seat's part. Unlike an index, this has a value wherever a claim uses it.
pub spec fn Ledger.part_of(self, barrels: Barrels, seat: Seat) -> Barrels {
  @parts_of(barrels).get(seat) else 0
}

// Whether `after` is `before` with some more production, or none.
pub spec fn has_only_produced(before: Ledger, after: Ledger) -> Bool {
  after.holdings.size == before.holdings.size and every seat in 0..after.holdings.size {
    (was, now) = (before.holdings[seat], after.holdings[seat])
    now.produced >= was.produced
      and now.lost == was.lost
      and now.supplied == was.supplied
      and now.loaded == was.loaded
  }
}

// Whether `after` is `before` with `barrels` of production, divided by `shares`.
pub spec fn is_produced(before: Ledger, barrels: Barrels, shares: [Share], after: Ledger) -> Bool {
  after.stock == before.stock + barrels
    and has_only_produced(before, after)
    and shares.size == after.holdings.size
    and every seat, share in shares {
      gained = after.holdings[seat].produced.units - before.holdings[seat].produced.units
      is_in_proportion(gained, barrels.units, share.units, shares.sum(each => each.units))
    }
}

pub fn Ledger.produce(edit self, barrels: Barrels, shares: [Share]) {
  require barrels >= 0 and shares.size == @holdings.size
  claim @stock == old @stock + barrels and @holdings.size == (old @holdings).size

  // Only `produced` changes, so nobody moves ahead or behind.
  claim every seat in 0..@holdings.size {
    @holdings[seat] == Holding { ..(old @holdings)[seat], produced: @holdings[seat].produced }
  }

  claim every seat in 0..@holdings.size {
    gained = @holdings[seat].produced - (old @holdings)[seat].produced
    is_in_proportion(
      gained.units,
      barrels.units,
      shares[seat].units,
      shares.sum(share => share.units),
    )
  }

  parts = barrels.split_by_weights(shares.map(share => share.units))
    else panic("somebody owns the production")
  for seat, part in parts { @holdings[seat].produced += part }
  @stock += barrels
}

// Whether `after` is `before` once the tanks have lost `barrels`.
pub spec fn is_lost(before: Ledger, barrels: Barrels, after: Ledger) -> Bool {
  after.stock == before.stock - barrels
    and after.holdings.size == before.holdings.size
    and every seat in 0..after.holdings.size {
      (was, now) = (before.holdings[seat], after.holdings[seat])
      now.produced == was.produced
        and now.lost == was.lost + before.part_of(barrels, seat)
        and now.supplied == was.supplied
        and now.loaded == was.loaded
    }
}

pub fn Ledger.lose(edit self, barrels: Barrels) {
  require 0 <= barrels <= @stock
  claim @stock == old @stock - barrels and @holdings.size == (old @holdings).size

  // Only `lost` changes, so nobody moves ahead or behind.
  claim every seat in 0..@holdings.size {
    before = (old @holdings)[seat]
    @holdings[seat] == Holding { ..before, lost: before.lost + (old self).parts_of(barrels)[seat] }
  }

  parts = @parts_of(barrels)
  for seat, part in parts { @holdings[seat].lost += part }
  @stock -= barrels
}

// Whether `after` is `before` once `lifter` has loaded a cargo.
pub spec fn is_loaded(before: Ledger, lifter: Seat, barrels: Barrels, after: Ledger) -> Bool {
  after.stock == before.stock - barrels
    and after.holdings.size == before.holdings.size
    and every seat in 0..after.holdings.size {
      (was, now) = (before.holdings[seat], after.holdings[seat])
      now.produced == was.produced
        and now.lost == was.lost
        and now.supplied == was.supplied + before.part_of(barrels, seat)
        and now.loaded == was.loaded + if seat == lifter { barrels } else { 0 }
    }
}

pub fn Ledger.load(edit self, lifter: Seat, barrels: Barrels) {
  require 0 <= barrels <= @stock and lifter < @holdings.size
  claim @stock == old @stock - barrels and @holdings.size == (old @holdings).size

  // The whole cargo is charged to the partner that loaded it, and each supplies its part.
  claim every seat in 0..@holdings.size {
    before = (old @holdings)[seat]
    @holdings[seat] == Holding {
      ..before,
      supplied: before.supplied + (old self).parts_of(barrels)[seat],
      loaded: before.loaded + if seat == lifter { barrels } else { 0 },
    }
  }

  parts = @parts_of(barrels)
  for seat, part in parts { @holdings[seat].supplied += part }
  @holdings[lifter].loaded += barrels
  @stock -= barrels
}
