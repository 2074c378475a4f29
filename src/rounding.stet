// Positions in whole barrels. They're only for replies: the books and the turn use exact ones.
import ./units { Barrels }

// Gives each position to the nearest barrel. If those don't add up to zero, the positions that were
// rounded furthest in the direction of the excess are rounded the other way instead.
pub fn to_whole_barrels(exact: [Barrels]) -> List<Barrels> {
  require exact.sum() == 0

  var rounded = exact.map(position => nearest(position))
  while rounded.sum() != 0 {
    direction = rounded.sum().units.sign()
    drifts = List.filled_by(exact.size, seat => (rounded[seat] - exact[seat]) * direction)
    furthest = drifts.find_max_by(drift => drift) else panic("an excess is somebody's")
    rounded[furthest] -= Barrels(1) * direction
  }

  rounded
}

// A half goes away from zero.
fn nearest(position: Barrels) -> Barrels {
  position.round(0, :half_up) else panic("no position is 92 quadrillion barrels")
}
