// The route that shows the schedule, which schedule.stet works out. A statement shares its forecast
// and its windows.
import format { Flat }
import json { Json }
import time { Date }
import server/db { Tx }
import server/http { SignedIn }
import server/verbs { Verbs }
import ./forecast { Forecast }
import ./history { History }
import ./records
import ./schedule { Offer }
import ./tanks
import ./units { Barrels, Volume }
import ./warnings { Warnings }
import ./wire

pub fn add_routes(edit router: http.Router<Text>) { router.query("GET /schedule", show_schedule) }

data ShownSchedule {
  from: Date,
  through: Date,
  capacity: Barrels,
  daily_production: Barrels,
  reported_through: Date?,
  cargoes: List<PlannedCargo>,
  nobody_eligible_on: Date?,
  tanks_full_on: Date?,
  shut_in: Barrels,
}

data PlannedCargo { partner_id: Int, name: Text, barrels: Barrels, window: Flat<Window> }

ShownSchedule is Json { writes_null = true }

// When a cargo can load, and its warnings. A statement's turn has these fields too. Both also have
// `barrels`, which isn't here because they write it in different places.
pub data Window {
  ready_on: Date,
  load_by: Date?,
  agreement_changes_on: Date?,
  passing: List<Int>,
  turn_lost_on: Date?,
  close_to: List<Int>,
}

pub Window is Json { writes_null = true }

pub fn Window.new(history: History, offer: Offer, found: Warnings) -> Window {
  Window {
    ready_on: offer.ready_on,
    load_by: offer.load_by,
    agreement_changes_on: found.agreement_changes_on,
    passing: history.ids_of(offer.passing),
    turn_lost_on: found.lost_turn?.on,
    close_to: history.ids_of(found.close_to),
  }
}

type DaysAhead = Int where 0 <= it <= schedule.max_days
data ScheduleQuery is http.Query { days: DaysAhead = 90, daily_production: Volume? = none }

fn show_schedule(
  _: SignedIn<Text>,
  edit tx: Tx,
  request: http.Request,
  sent: http.Later<ScheduleQuery>,
) -> ShownSchedule {
  // No cargo's window spans a change in the agreement without saying so.
  claim if succeeds {
    last records.load returned history and every cargo in result.cargoes {
      Window { ready_on, load_by, agreement_changes_on, .. } = cargo.window.value
      warnings.is_first_change(history.agreement, ready_on, load_by, agreement_changes_on)
    }
  }

  query = wire.read_strict_query(request, sent)
  history = records.load(edit tx)
  forecast = load_forecast(edit tx, history, query.days, query.daily_production)
  Forecast { today, outlook, planned, .. } = forecast
  found = warnings.on_each_offer(history, forecast)
  var cargoes = List<PlannedCargo>()
  for at, offer in planned.offers {
    partner = history.partners[offer.lifter else continue]
    window = Flat(Window(history, offer, found[at]))
    cargoes.push(PlannedCargo {
      partner_id: partner.id,
      name: partner.name,
      barrels: offer.barrels,
      window,
    })
  }

  ShownSchedule {
    from: today,
    through: planned.through,
    capacity: outlook.capacity,
    daily_production: outlook.daily_production,
    reported_through: outlook.reported_through,
    cargoes,
    nobody_eligible_on: planned.offers.first_where(offer => offer.lifter is none)?.ready_on,
    tanks_full_on: planned.tanks_full_on,
    shut_in: planned.shut_in,
  }
}

// Returns the forecast for the next `days`, at the latest reports' rate unless another is given.
pub fn load_forecast(
  edit tx: Tx,
  history: History,
  days: Int,
  daily_production: Volume? = none,
) -> Forecast {
  today = units.today()
  var outlook = schedule.outlook_from(history.movements, tanks.capacity(edit tx), today)
  if daily_production is some(barrels) { outlook.daily_production = barrels }
  Forecast(history, records.load_passes(edit tx, history.partners), outlook, today, days)
}
