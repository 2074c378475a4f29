// Which partners are passing on a given day.
import sql { Row }
import time { Date }
import ./ledger { Seat }

pub data Pass { from: Date, through: Date, withdrawn_on: Date? = none }

pub Pass is Row {
  from as "first_day"
  through as "last_day"
}

// A withdrawal frees the days from its own on. Earlier days stay passed.
fn Pass.covers(self, day: Date) -> Bool {
  if @withdrawn_on is some(freed) and freed <= day { return false }
  @from <= day <= @through
}

pub data Passes { by_seat: List<List<Pass>> }

pub spec fn Passes.is_passing(self, seat: Int, day: Date) -> Bool {
  0 <= seat < @by_seat.size and any pass in @by_seat[seat] {
    pass.from <= day <= pass.through and not (pass.withdrawn_on is some(freed) and freed <= day)
  }
}

// Whether `seats` are all those that are passing on `day`, and no others.
pub spec fn Passes.are_passing(self, seats: [Seat], day: Date) -> Bool {
  every seat: Seat { seats.has(seat) == @is_passing(seat, day) }
}

// Returns the seats that are passing on `day`, in ascending order.
pub fn Passes.on(self, day: Date) -> List<Seat> {
  claim @are_passing(result, day)

  var seats = List<Seat>()
  for seat, own in @by_seat {
    if own.any(pass => pass.covers(day)) { seats.push(seat) }
  }

  seats
}
