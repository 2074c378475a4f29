// A partner that has no ship passes on some days, so that the next in line can load. These routes
// enter, withdraw and list passes, and passes.stet says which days they cover.
import error
import json { Json }
import sql { Row }
import time { Date }
import server/db { Page, Tx }
import server/http { Created, SignedIn }
import server/verbs { Verbs }
import ./access { Lawyer, Passer }
import ./history { Partner }
import ./units { Day }
import ./wire { Added, Paging }

pub fn add_routes(edit router: http.Router<Text>) {
  router.read("GET /passes", list_passes)
  router.change("POST /partners/:id/passes", add_pass)
  router.change("DELETE /passes/:id", withdraw_pass)
}

data Listed is Json {
  id: Int,
  partner_id: Int,
  from: Date,
  through: Date,
  recorded_by: Int,
  recorded_at: Moment,
  withdrawn_by: Int?,
  withdrawn_at: Moment?,
}

Listed is Row {
  from as "first_day"
  through as "last_day"
}

fn list_passes(_: SignedIn<Text>, paging: Paging) -> Page<Listed> {
  db.page<Listed>(access.passes(), "first_day, id", paging.page())
}

data NewPass is Json { from: Day, through: Day }

fn add_pass(passer: Passer, edit tx: Tx, new: NewPass) -> Created<Added> {
  _ = error.found(tx.find<Partner>(access.partners(), passer.partner_id))
  if new.from < units.today() {
    fail error.bad_request("A pass can't begin before today.", code: "past_day")
  }

  if new.through < new.from {
    fail error.bad_request("That pass ends before it begins.", code: "ends_before_start")
  }

  added = tx.execute_one<Added>("""
    insert into {access.own_passes(passer)} (partner_id, first_day, last_day, recorded_by)
    values ({passer.partner_id}, {new.from}, {new.through}, {passer.account_id})
    on conflict do nothing returning id
    """)
    else fail error.conflict(
      "The partner has already passed one of those days.",
      code: "already_passed",
    )

  Created(added)
}

// Others charter ships on a pass, so its partner can't take it back.
fn withdraw_pass(lawyer: Lawyer, edit tx: Tx, id: Int) {
  tx.must_change("""
    update {access.passes_for(lawyer)}
    set withdrawn_by = {lawyer.account_id}, withdrawn_at = now(), withdrawn_on = {units.today()}
    where id = {id} and withdrawn_by is null
    """)
}
