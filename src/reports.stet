// What the service derives from the records. Nothing here is stored.
import json { Json }
import time { Date }
import server/db { Tx }
import server/http { SignedIn }
import server/verbs { Verbs }
import ./ledger { Ledger, Seat }
import ./records { Records }
import ./units { Barrels, Day, Share }

pub fn add_routes(edit router: http.Router<Text>) { router.query("GET /positions", show_positions) }

data Positions is Json { on: Date, stock: Barrels, partners: List<Figures> }

data Figures is Json {
  partner_id: Int,
  name: Text,
  percent: Share,
  produced: Barrels,
  lost: Barrels,
  in_tanks: Barrels,
  supplied: Barrels,
  loaded: Barrels,
  position: Barrels,
}

data PositionsQuery is http.Query { on: Day? = none }

fn show_positions(_: SignedIn<Text>, edit tx: Tx, query: PositionsQuery) -> Positions {
  history = records.load(edit tx)
  day = query.on else units.today()
  ledger = history.ledger_on(day)
  partners = List.filled_by(history.partners.size, seat => figures_of(history, ledger, day, seat))
  Positions { on: day, stock: ledger.stock, partners }
}

fn figures_of(history: Records, ledger: Ledger, day: Date, seat: Seat) -> Figures {
  holding = ledger.holdings[seat]
  Figures {
    partner_id: history.partners[seat].id,
    name: history.partners[seat].name,
    percent: if history.agreement.shares_on(day) is some(shares) { shares[seat] } else { 0 },
    produced: holding.produced,
    lost: holding.lost,
    in_tanks: holding.in_tanks(),
    supplied: holding.supplied,
    loaded: holding.loaded,
    position: holding.position(),
  }
}
