// What the service derives from the records. Nothing here is stored.
import error
import json { Json }
import time { Date }
import server/db { Tx }
import server/http { SignedIn }
import server/verbs { Verbs }
import ./ledger { Ledger }
import ./records { Records }
import ./reported
import ./rounding
import ./schedule
import ./tanks
import ./units { Barrels, Day, Share, Volume }
import ./window
import ./wire

pub fn add_routes(edit router: http.Router<Text>) {
  router.query("GET /positions", show_positions)
  router.query("GET /schedule", show_schedule)
}

// ## Positions

data Positions { on: Date, reported_through: Date?, stock: Barrels, partners: List<Figures> }
Positions is Json { writes_null = true }

pub data Figures is Json {
  partner_id: Int,
  name: Text,
  percent: Share,
  produced: Barrels,
  lost: Barrels,
  in_tanks: Barrels,
  supplied: Barrels,
  loaded: Barrels,
  position: Barrels,
}

// What positions are rounded to.
pub type Unit = barrel

// Reads a query's `round`, which may be left out but not empty.
pub fn unit_of(round: Unit??) -> Unit? { error.check_field("round", try round, "must be barrel") }

data PositionsQuery is http.Query { on: Day? = none, round: Unit?? = none }

fn show_positions(
  _: SignedIn<Text>,
  edit tx: Tx,
  request: http.Request,
  sent: http.Later<PositionsQuery>,
) -> Positions {
  // The reply's own figures add up, so it leaves out no partner.
  claim if succeeds {
    result.partners.sum(figures => figures.position) == 0
      and result.partners.sum(figures => figures.in_tanks) == result.stock
  }

  // It says how far the reports go, whichever day was asked about.
  claim if succeeds {
    last records.load returned history
      and reported.is_last_day(history.movements, result.reported_through)
  }

  query = wire.read_whole(request, sent)
  unit = unit_of(query.round)
  history = records.load(edit tx)
  day = query.on else units.today()
  ledger = history.ledger_on(day)
  Positions {
    on: day,
    reported_through: reported.last_day(history.movements),
    stock: ledger.stock,
    partners: figures_of(history, ledger, day, unit),
  }
}

// Every partner's figures, since how one position is rounded can depend on the others.
pub fn figures_of(history: Records, ledger: Ledger, day: Date, unit: Unit?) -> List<Figures> {
  claim if history.partners.size == ledger.holdings.size {
    result.sum(figures => figures.position) == 0
      and result.sum(figures => figures.in_tanks) == ledger.stock
  }

  // A position is exact unless rounding was asked for, and then it's less than a barrel away.
  claim every seat, figures in result {
    exact = ledger.holdings[seat].position()
    if unit is none {
      figures.position == exact
    } else {
      rounding.is_whole_and_close(figures.position, exact)
    }
  }

  positions = match unit {
    some(:barrel) => rounding.to_whole_barrels(ledger.positions())
    none => ledger.positions()
  }

  List.filled_by(history.partners.size, seat => {
    holding = ledger.holdings[seat]
    Figures {
      partner_id: history.partners[seat].id,
      name: history.partners[seat].name,
      percent: if history.agreement.shares_on(day) is some(shares) { shares[seat] } else { 0 },
      produced: holding.produced,
      lost: holding.lost,
      in_tanks: holding.in_tanks(),
      supplied: holding.supplied,
      loaded: holding.loaded,
      position: positions[seat],
    }
  })
}

// ## The schedule

data Forecast {
  from: Date,
  through: Date,
  capacity: Barrels,
  daily_production: Barrels,
  reported_through: Date?,
  cargoes: List<PlannedCargo>,
  nobody_eligible_on: Date?,
  tanks_full_on: Date?,
  shut_in: Barrels,
}

data PlannedCargo {
  partner_id: Int,
  name: Text,
  barrels: Barrels,
  ready_on: Date,
  load_by: Date?,
  agreement_changes_on: Date?,
  passing: List<Int>,
  turn_lost_on: Date?,
  close_to: List<Int>,
}

Forecast is Json { writes_null = true }
PlannedCargo is Json { writes_null = true }

type DaysAhead = Int where 0 <= it <= schedule.max_days
data ScheduleQuery is http.Query { days: DaysAhead = 90, daily_production: Volume? = none }

fn show_schedule(
  _: SignedIn<Text>,
  edit tx: Tx,
  request: http.Request,
  sent: http.Later<ScheduleQuery>,
) -> Forecast {
  // No cargo's window spans a change in the agreement without saying so.
  claim if succeeds {
    last records.load returned history and every cargo in result.cargoes {
      history.agreement.is_first_change(cargo.ready_on, cargo.load_by, cargo.agreement_changes_on)
    }
  }

  query = wire.read_whole(request, sent)
  history = records.load(edit tx)
  today = units.today()
  var outlook = schedule.outlook_from(history.movements, tanks.capacity(edit tx), today)
  if query.daily_production is some(barrels) { outlook.daily_production = barrels }

  passes = records.load_passes(edit tx, history.partners)
  planned = history.schedule(history.ledger_on(today), passes, outlook, today, query.days)
  lost = window.lost_turns(history, passes, outlook, planned, 0, planned.offers.size)
  var cargoes = List<PlannedCargo>()
  for at, offer in planned.offers {
    partner = history.partners[offer.lifter else continue]
    cargoes.push(PlannedCargo {
      partner_id: partner.id,
      name: partner.name,
      barrels: offer.barrels,
      ready_on: offer.ready_on,
      load_by: offer.load_by,
      agreement_changes_on: history.agreement.first_change(offer.ready_on, offer.load_by),
      passing: history.ids_of(offer.passing),
      turn_lost_on: lost[at]?.on,
      close_to: history.ids_of(planned.close_to(at)),
    })
  }

  Forecast {
    from: today,
    through: planned.through,
    capacity: outlook.capacity,
    daily_production: outlook.daily_production,
    reported_through: outlook.reported_through,
    cargoes,
    nobody_eligible_on: planned.offers.first_where(offer => offer.lifter is none)?.ready_on,
    tanks_full_on: planned.tanks_full_on,
    shut_in: planned.shut_in,
  }
}
