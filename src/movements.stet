// The terminal records the oil that goes into the tanks and out of them.
import error
import json { Json }
import sql { Row }
import time { Date }
import server/db { Page, Tx }
import server/http { Created, SignedIn }
import server/row
import server/verbs { Verbs }
import ./acceptance
import ./access { Terminal }
import ./partners
import ./records { MovementKind }
import ./units { CargoSize, Day, Volume }
import ./wire { Added, Name, Paging, Explanation }
import ./reported

pub fn add_routes(edit router: http.Router<Text>) {
  router.read("GET /movements", list_movements)
  router.change("POST /production", add_production)
  router.change("POST /losses", add_loss)
  router.change("POST /loadings", add_loading)
}

data Listed is Json, Row {
  id: Int,
  day: Date,
  kind: MovementKind,
  barrels: Volume,
  partner_id: Int?,
  bill_of_lading: Text?,
  exception: Text?,
  recorded_by: Int,
  recorded_at: Moment,
}

data Filter is http.Query { from: Day? = none }

fn list_movements(_: SignedIn<Text>, filter: Filter, paging: Paging) -> Page<Listed> {
  var rows = access.movements()
  if filter.from is some(from) { rows = rows.where("day >= {from}") }
  db.page<Listed>(rows, "day, id", paging.page())
}

data Measurement is Json { day: Day, barrels: Volume }

fn add_production(terminal: Terminal, edit tx: Tx, new: Measurement) -> Created<Added> {
  claim Tx.execute never called and Tx.must_change never called
  claim if succeeds {
    after Tx.execute_one returned _ { records.was_checked() }
  }

  // No report is kept that opens a gap between reported days.
  claim if succeeds {
    last records.load returned history
      and reported.opens_no_gap(history.movements, new.day.day_number())
  }

  check_not_future(new.day)
  added = tx.execute_one<Added>("""
    insert into {access.movements_for(terminal)} (day, kind, barrels, recorded_by)
    values ({new.day}, 'production', {new.barrels}, {terminal.account_id})
    on conflict do nothing returning id
    """)
    else fail error.conflict("That day's production is already recorded.", code: "already_reported")

  acceptance.check_report(records.load(edit tx), new.day)
  Created(added)
}

fn add_loss(terminal: Terminal, edit tx: Tx, new: Measurement) -> Created<Added> {
  claim Tx.execute never called and Tx.must_change never called
  claim if succeeds {
    after Tx.execute_one returned _ { records.was_checked() }
  }

  check_not_future(new.day)
  added = row.required(tx.execute_one<Added>("""
    insert into {access.movements_for(terminal)} (day, kind, barrels, recorded_by)
    values ({new.day}, 'loss', {new.barrels}, {terminal.account_id}) returning id
    """))

  acceptance.check(records.load(edit tx))
  Created(added)
}

data NewLoading is Json {
  day: Day,
  partner_id: Int,
  barrels: CargoSize,
  bill_of_lading: Name,
  exception: Explanation? = none,
}

// A ship that was loaded against the rules has still taken the oil, so an exception lets it be
// recorded. Nothing lets the tanks give more than they held.
fn add_loading(terminal: Terminal, edit tx: Tx, new: NewLoading) -> Created<Added> {
  claim Tx.execute never called and Tx.must_change never called
  claim if succeeds {
    after Tx.execute_one returned _ { records.was_checked() }
  }

  // Without an exception, a loading is only kept if the history has no objection to it.
  claim if succeeds and new.exception is none {
    last records.load returned history
      and last acceptance.objection(judged, id) returned none
      and id == result.value.id
      and identical(judged, history)
  }

  check_not_future(new.day)
  partners.check_exists(edit tx, new.partner_id)
  check_bill_is_free(edit tx, new.bill_of_lading)
  passing = records.passing_on(edit tx, new.day)
  added = row.required(tx.execute_one<Added>("""
    insert into {access.movements_for(terminal)}
      (day, kind, barrels, partner_id, bill_of_lading, exception, passing, recorded_by)
    values ({new.day}, 'loading', {new.barrels}, {new.partner_id}, {new.bill_of_lading},
      {new.exception}, {passing}::bigint[], {terminal.account_id})
    returning id
    """))

  if new.exception is not none {
    acceptance.check(records.load(edit tx))
  } else if acceptance.objection(records.load(edit tx), added.id) is some(refusal) {
    fail refusal
  }

  Created(added)
}

// Call this before a loading is added or brought back. A canceled one gives up its bill.
pub fn check_bill_is_free(edit tx: Tx, bill: Str) {
  bills = tx.all<Text>("""
    select bill_of_lading from {access.movements()} where bill_of_lading is not null and barrels > 0
    """)
  if wire.is_among(bill, bills) {
    fail error.conflict("That bill of lading is already recorded.", code: "already_reported")
  }
}

fn check_not_future(day: Date) {
  if day > units.today() {
    fail error.bad_request("That day hasn't come yet.", code: "future_day")
  }
}
