// Reads the venture's history and passes from the database.
import json { Json }
import sql { Row }
import time { Date }
import server/db { Tx }
import ./access
import ./agreement { Agreement, Dated, Terms }
import ./books { Movement }
import ./history { History, Partner }
import ./ledger { Seat }
import ./passes { Pass, Passes }
import ./units { Share, Volume }

pub type MovementKind = production | loss | loading
pub MovementKind is Json
pub MovementKind is Row

pub fn load(edit tx: Tx) -> History {
  partners = load_partners(edit tx)
  agreement = Agreement {
    partners: partners.size,
    ownership: load_ownership(edit tx, partners),
    terms: load_terms(edit tx),
  }

  History(partners, agreement, load_movements(edit tx, partners))
}

// The ids of the partners that are passing on `day`, for a loading to keep.
pub fn passing_on(edit tx: Tx, day: Date) -> List<Int> {
  partners = load_partners(edit tx)
  load_passes(edit tx, partners).on(day).map(seat => partners[seat].id)
}

// Whether the history has been read, and found to make sense.
pub spec fn was_checked() -> Bool {
  any load returned history {
    books.cargoes(history.agreement, history.movements) returned _
  }
}

fn load_partners(edit tx: Tx) -> List<Partner> {
  tx.all<Partner>("select id, name from {access.partners()} order by id")
}

fn seat_of(partners: [Partner], id: Int) -> Seat {
  partners.find_where(partner => partner.id == id) else panic("a foreign key names a partner")
}

data ShareRow is Row { ownership_id: Int, effective_on: Date, partner_id: Int, percent: Share }

fn load_ownership(edit tx: Tx, partners: [Partner]) -> List<Dated<List<Share>>> {
  rows = tx.all<ShareRow>("""
    select ownership_id, effective_on, partner_id, percent
    from {access.ownerships()} join {access.shares()} on ownership_id = ownership.id
    where withdrawn_by is null order by ownership_id
    """)

  var changes = List<Dated<List<Share>>>()
  for change in rows.chunks_by(row => row.ownership_id) {
    var shares = List.filled(partners.size, Share(0))
    for row in change { shares[seat_of(partners, row.partner_id)] = row.percent }
    changes.push(Dated { effective_on: change[0].effective_on, value: shares })
  }

  changes
}

data TermsRow is Row { effective_on: Date, terms: Terms }

fn load_terms(edit tx: Tx) -> List<Dated<Terms>> {
  rows = tx.all<TermsRow>("select * from {access.terms()} where withdrawn_by is null order by id")
  rows.map(row => Dated { effective_on: row.effective_on, value: row.terms })
}

data PassRow is Row { partner_id: Int, pass: Pass }

// Passes are no part of `History`, so they can't change a position or a recorded loading's verdict.
pub fn load_passes(edit tx: Tx, partners: [Partner]) -> Passes {
  rows =
    tx.all<PassRow>("select partner_id, first_day, last_day, withdrawn_on from {access.passes()}")
  var by_seat = List.filled(partners.size, List<Pass>())
  for row in rows { by_seat[seat_of(partners, row.partner_id)].push(row.pass) }
  Passes(by_seat)
}

data MovementRow is Row {
  id: Int,
  day: Date,
  kind: MovementKind,
  barrels: Volume,
  partner_id: Int?,
  passing: List<Int>,
}

fn load_movements(edit tx: Tx, partners: [Partner]) -> List<Movement> {
  // A loading of no barrels has been canceled, but a day without production counts in a forecast.
  rows = tx.all<MovementRow>("""
    select id, day, kind, barrels, partner_id, passing from {access.movements()}
    where barrels > 0 or kind = 'production'
    """)

  rows.map(row => {
    kind: books.Kind = match row.kind {
      :production => :production
      :loss => :loss
      :loading => :loading(seat_of(partners, row.partner_id else panic("a loading has a partner")))
    }

    passing = row.passing.map(id => seat_of(partners, id))
    Movement { id: row.id, day: row.day, kind, barrels: row.barrels, passing }
  })
}
