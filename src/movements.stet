// The terminal records the oil that goes into the tanks and out of them.
import error
import json { Json }
import sql { Row }
import time { Date }
import server/db { Page, Tx }
import server/http { Created, SignedIn }
import server/row
import server/verbs { Verbs }
import ./access { Terminal }
import ./records { MovementKind }
import ./units { Day, Volume }
import ./wire { Added, Paging }

pub fn add_routes(edit router: http.Router<Text>) {
  router.read("GET /movements", list_movements)
  router.change("POST /production", add_production)
  router.change("POST /losses", add_loss)
}

data Listed is Json, Row {
  id: Int,
  day: Date,
  kind: MovementKind,
  barrels: Volume,
  recorded_by: Int,
  recorded_at: Moment,
}

data Filter is http.Query { from: Day? = none }

fn list_movements(_: SignedIn<Text>, filter: Filter, paging: Paging) -> Page<Listed> {
  var rows = access.movements()
  if filter.from is some(from) { rows = rows.where("day >= {from}") }
  db.page<Listed>(rows, "day, id", paging.page())
}

data Measurement is Json { day: Day, barrels: Volume }

fn add_production(terminal: Terminal, edit tx: Tx, new: Measurement) -> Created<Added> {
  check_not_future(new.day)
  added = tx.execute_one<Added>("""
    insert into {access.movements_for(terminal)} (day, kind, barrels, recorded_by)
    values ({new.day}, 'production', {new.barrels}, {terminal.account_id})
    on conflict do nothing returning id
    """)
    else fail error.conflict("That day's production is already recorded.", code: "already_reported")

  records.check(edit tx)
  Created(added)
}

fn add_loss(terminal: Terminal, edit tx: Tx, new: Measurement) -> Created<Added> {
  check_not_future(new.day)
  added = row.required(tx.execute_one<Added>("""
    insert into {access.movements_for(terminal)} (day, kind, barrels, recorded_by)
    values ({new.day}, 'loss', {new.barrels}, {terminal.account_id}) returning id
    """))

  records.check(edit tx)
  Created(added)
}

fn check_not_future(day: Date) {
  if day > units.today() {
    fail error.bad_request("That day hasn't come yet.", code: "future_day")
  }
}
