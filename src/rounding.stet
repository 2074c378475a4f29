// Positions in whole barrels. They're only for replies: the books and the turn use exact ones.
import ./units { Barrels }

// Whether `rounded` is a whole number, less than one barrel from `exact`.
pub spec fn is_whole_and_close(rounded: Barrels, exact: Barrels) -> Bool {
  rounded.units % 100 == 0 and -100 < rounded.units - exact.units < 100
}

// The nearest whole barrel, in hundredths.
spec fn nearest_units(position: Barrels) -> Int {
  if position >= 0 {
    (position.units + 50) / 100 * 100
  } else {
    -((50 - position.units) / 100 * 100)
  }
}

// Whether no two positions would be closer in all, if a barrel moved from one to the other.
spec fn is_closest(rounded: [Barrels], exact: [Barrels]) -> Bool {
  rounded.size == exact.size and every a in 0..exact.size {
    every b in 0..exact.size {
      (rounded[a].units - exact[a].units) - (rounded[b].units - exact[b].units) <= 100
    }
  }
}

// Gives each position to the nearest barrel. If those don't add up to zero, the positions that were
// rounded furthest in the direction of the excess are rounded the other way instead.
pub fn to_whole_barrels(exact: [Barrels]) -> List<Barrels> {
  require exact.sum() == 0
  claim terminates

  // Nobody is charged for a barrel that nobody is owed, or moved by a whole one.
  claim result.size == exact.size and result.sum() == 0
  claim every seat in 0..exact.size { is_whole_and_close(result[seat], exact[seat]) }

  // A position only misses its nearest barrel for the sake of the sum.
  claim if exact.sum(position => nearest_units(position)) == 0 {
    every seat in 0..exact.size { result[seat].units == nearest_units(exact[seat]) }
  }

  claim is_closest(result, exact)

  var rounded = exact.map(position => nearest(position))
  while rounded.sum() != 0 {
    invariant is_closest(rounded, exact) and rounded.sum().units % 100 == 0
    invariant every seat in 0..exact.size { is_whole_and_close(rounded[seat], exact[seat]) }
    invariant if exact.sum(position => nearest_units(position)) == 0 {
      rounded.sum() == 0
        and every seat in 0..exact.size { rounded[seat].units == nearest_units(exact[seat]) }
    }

    decreases rounded.sum().units.abs()

    proof excess_is_somebodys(rounded, exact)
    proof excess_is_somebodys(exact, rounded)
    direction = rounded.sum().units.sign()
    drifts = List.filled_by(exact.size, seat => (rounded[seat] - exact[seat]) * direction)
    furthest = drifts.find_max_by(drift => drift) else panic("an excess is somebody's")
    rounded[furthest] -= Barrels(1) * direction
  }

  rounded
}

proof fn excess_is_somebodys(more: [Barrels], less: [Barrels]) {
  require more.size == less.size
  claim if more.sum() > less.sum() {
    any seat in 0..more.size { more[seat] > less[seat] }
  }
}

// A half goes away from zero.
fn nearest(position: Barrels) -> Barrels {
  claim result.units == nearest_units(position)

  position.round(0, :half_up) else panic("no position is 92 quadrillion barrels")
}
