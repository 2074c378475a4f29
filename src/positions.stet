// The route that shows who is ahead or behind. A statement has the same figures.
import error
import json { Json }
import time { Date }
import server/db { Tx }
import server/http { SignedIn }
import server/verbs { Verbs }
import ./history { History }
import ./ledger { Ledger }
import ./records
import ./reported
import ./rounding
import ./units { Barrels, Day, Share }
import ./wire

pub fn add_routes(edit router: http.Router<Text>) { router.query("GET /positions", show_positions) }

data Positions { on: Date, reported_through: Date?, stock: Barrels, partners: List<Figures> }
Positions is Json { writes_null = true }

pub data Figures is Json {
  partner_id: Int,
  name: Text,
  percent: Share,
  produced: Barrels,
  lost: Barrels,
  in_tanks: Barrels,
  supplied: Barrels,
  loaded: Barrels,
  position: Barrels,
}

// What positions are rounded to.
pub type Unit = barrel

// Reads a query's `round`, which may be left out but not empty.
pub fn unit_of(round: Unit??) -> Unit? { error.check_field("round", try round, "must be barrel") }

data PositionsQuery is http.Query { on: Day? = none, round: Unit?? = none }

fn show_positions(
  _: SignedIn<Text>,
  edit tx: Tx,
  request: http.Request,
  sent: http.Later<PositionsQuery>,
) -> Positions {
  // The reply's own figures add up, so it leaves out no partner.
  claim if succeeds {
    result.partners.sum(figures => figures.position) == 0
      and result.partners.sum(figures => figures.in_tanks) == result.stock
  }

  // It says how far the reports go, whichever day was asked about.
  claim if succeeds {
    last records.load returned history
      and reported.is_last_day(history.movements, result.reported_through)
  }

  query = wire.read_strict_query(request, sent)
  unit = unit_of(query.round)
  history = records.load(edit tx)
  day = query.on else units.today()
  ledger = history.ledger_on(day)
  Positions {
    on: day,
    reported_through: reported.last_day(history.movements),
    stock: ledger.stock,
    partners: figures_of(history, ledger, day, unit),
  }
}

// Every partner's figures, since how one position is rounded can depend on the others.
pub fn figures_of(history: History, ledger: Ledger, day: Date, unit: Unit?) -> List<Figures> {
  claim if history.partners.size == ledger.holdings.size {
    result.sum(figures => figures.position) == 0
      and result.sum(figures => figures.in_tanks) == ledger.stock
  }

  // A position is exact unless rounding was asked for, and then it's less than a barrel away.
  claim every seat, figures in result {
    exact = ledger.holdings[seat].position()
    if unit is none {
      figures.position == exact
    } else {
      rounding.is_whole_and_close(figures.position, exact)
    }
  }

  positions = match unit {
    some(:barrel) => rounding.to_whole_barrels(ledger.positions())
    none => ledger.positions()
  }

  List.filled_by(history.partners.size, seat => {
    holding = ledger.holdings[seat]
    Figures {
      partner_id: history.partners[seat].id,
      name: history.partners[seat].name,
      percent: if history.agreement.shares_on(day) is some(shares) { shares[seat] } else { 0 },
      produced: holding.produced,
      lost: holding.lost,
      in_tanks: holding.in_tanks(),
      supplied: holding.supplied,
      loaded: holding.loaded,
      position: positions[seat],
    }
  })
}
