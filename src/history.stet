// The venture's whole history, in the form that the rules work on. records.stet reads it.
import json { Json }
import sql { Row }
import time { Date }
import ./agreement { Agreement }
import ./books { Cargo, Movement }
import ./ledger { Ledger, Seat }
import ./refusals

pub data Partner is Json, Row { id: Int, name: Text }

pub type History {
  pub readonly partners: List<Partner>,
  pub readonly agreement: Agreement,
  pub readonly movements: List<Movement>,
}
  claim books.is_in_order(@movements) and @agreement.partners == @partners.size

pub fn History.new(
  take partners: List<Partner>,
  take agreement: Agreement,
  take movements: List<Movement>,
) -> History {
  proved require agreement.partners == partners.size

  books.sort_movements(edit movements)
  History { partners, agreement, movements }
}

pub fn History.ids_of(self, seats: [Seat]) -> List<Int> { seats.map(seat => @partners[seat].id) }

// The ledger at the end of `day`.
pub fn History.ledger_on(self, day: Date) -> Ledger {
  books.ledger_on(@agreement, @movements, day) catch problem { fail refusals.impossible(problem) }
}

pub fn History.cargoes(self) -> List<Cargo> {
  books.cargoes(@agreement, @movements) catch problem { fail refusals.impossible(problem) }
}

// The records as they would be with some more movements.
pub fn History.plus(self, more: [Movement]) -> History {
  claim result.agreement == @agreement and is_permutation(result.movements, @movements + more)

  History(@partners, @agreement, @movements + more)
}
