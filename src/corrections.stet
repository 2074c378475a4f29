// Mending mistakes. The records settle disputes, so what was first entered is always kept.
import error
import json { Json }
import sql { Row }
import server/db { Page, Tx }
import server/http { Created, SignedIn }
import server/row
import server/verbs { Verbs }
import ./access { Lawyer, Terminal }
import ./records
import ./units { Volume }
import ./wire { Added, Paging, Reason }

pub fn add_routes(edit router: http.Router<Text>) {
  router.read("GET /corrections", list_corrections)
  router.change("POST /movements/:id/corrections", correct_movement)
  router.change("DELETE /ownership/:id", withdraw_ownership)
  router.change("DELETE /terms/:id", withdraw_terms)
}

data Correction is Json, Row {
  id: Int,
  movement_id: Int,
  old_barrels: Volume,
  barrels: Volume,
  reason: Text,
  recorded_by: Int,
  recorded_at: Moment,
}

fn list_corrections(_: SignedIn<Text>, paging: Paging) -> Page<Correction> {
  db.page<Correction>(access.corrections(), "id", paging.page())
}

data NewCorrection is Json { barrels: Volume, reason: Reason }

// The reason stands in for an exception, so a correction isn't refused for a breach that it
// reveals.
fn correct_movement(
  terminal: Terminal,
  edit tx: Tx,
  id: Int,
  new: NewCorrection,
) -> Created<Added> {
  claim if succeeds {
    after Tx.must_change returned _ { records.was_checked() }
  }

  movements = access.movements_for(terminal)
  old_barrels = error.found(tx.one<Volume>("select barrels from {movements} where id = {id}"))
  tx.must_change("update {movements} set barrels = {new.barrels} where id = {id}")
  added = row.required(tx.execute_one<Added>("""
    insert into {access.corrections_for(terminal)}
      (movement_id, old_barrels, barrels, reason, recorded_by)
    values ({id}, {old_barrels}, {new.barrels}, {new.reason}, {terminal.account_id}) returning id
    """))

  records.check(edit tx)
  Created(added)
}

fn withdraw_ownership(lawyer: Lawyer, edit tx: Tx, id: Int) {
  claim if succeeds {
    after Tx.must_change returned _ { records.was_checked() }
  }

  tx.must_change("""
    update {access.ownerships_for(lawyer)}
    set withdrawn_by = {lawyer.account_id}, withdrawn_at = now()
    where id = {id} and withdrawn_by is null
    """)
  records.check(edit tx)
}

fn withdraw_terms(lawyer: Lawyer, edit tx: Tx, id: Int) {
  claim if succeeds {
    after Tx.must_change returned _ { records.was_checked() }
  }

  tx.must_change("""
    update {access.terms_for(lawyer)} set withdrawn_by = {lawyer.account_id}, withdrawn_at = now()
    where id = {id} and withdrawn_by is null
    """)
  records.check(edit tx)
}
