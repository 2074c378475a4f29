// Which partners are passing on a given day, and when each begins or stops.
import sql { Row }
import time { Date }
import ./ledger { Seat }

pub data Pass { from: Date, through: Date, withdrawn_on: Date? = none }

pub Pass is Row {
  from as "first_day"
  through as "last_day"
}

// A withdrawal frees the days from its own on. Earlier days stay passed.
fn Pass.covers(self, day: Date) -> Bool {
  if @withdrawn_on is some(freed) and freed <= day { return false }
  @from <= day <= @through
}

// The first day after those that it covers.
fn Pass.end(self) -> Date {
  over = @through.plus_days(1) else panic("a pass ends by 2199")
  min(over, @withdrawn_on else over)
}

pub type Passes { by_seat: List<List<Pass>> }
  claim every own in @by_seat { is_in_order(own) }

spec fn is_in_order(own: [Pass]) -> Bool {
  every later in 0..own.size {
    every earlier in 0..later { own[earlier].from <= own[later].from }
  }
}

pub fn Passes.new(by_seat: [List<Pass>]) -> Passes {
  claim result.by_seat.size == by_seat.size
  claim every seat, own in by_seat { is_permutation(result.by_seat[seat], own) }

  Passes { by_seat: by_seat.map(own => own.sorted_by(pass => pass.from)) }
}

pub spec fn Passes.is_passing(self, seat: Int, day: Date) -> Bool {
  0 <= seat < @by_seat.size and any pass in @by_seat[seat] {
    pass.from <= day <= pass.through and not (pass.withdrawn_on is some(freed) and freed <= day)
  }
}

// Whether `seats` are all those that are passing on `day`, and no others.
pub spec fn Passes.are_passing(self, seats: [Seat], day: Date) -> Bool {
  every seat: Seat { seats.has(seat) == @is_passing(seat, day) }
}

// Returns the seats that are passing on `day`, in ascending order.
pub fn Passes.on(self, day: Date) -> List<Seat> {
  claim @are_passing(result, day)

  var seats = List<Seat>()
  for seat, own in @by_seat {
    if own.any(pass => pass.covers(day)) { seats.push(seat) }
  }

  seats
}

// Finds the first day, from `start` on, that the seat is passing.
pub fn Passes.first_passed(self, seat: Seat, start: Date) -> Date? {
  claim if result is some(first) { start <= first and @is_passing(seat, first) }
  claim every day: Date {
    if start <= day and @is_passing(seat, day) { result is some(first) and first <= day }
  }

  next = try @by_seat[seat].first_where(pass => pass.covers(max(pass.from, start)))
  max(next.from, start)
}

// Finds the first day, from `start` on, that the seat isn't passing.
pub fn Passes.first_free(self, seat: Seat, start: Date) -> Date {
  claim start <= result and not @is_passing(seat, result)
  claim every day: Date {
    if start <= day < result { @is_passing(seat, day) }
  }

  var free = start
  for pass in @by_seat[seat] {
    if pass.covers(free) { free = pass.end() }
  }

  free
}
