// Mending mistakes. The records settle disputes, so what was first entered is always kept.
import error
import json { Json }
import sql { Row }
import server/db { Page, Tx }
import server/http { Created, SignedIn }
import server/row
import server/verbs { Verbs }
import ./acceptance
import ./access { Lawyer, Terminal }
import ./movements { check_bill_is_free }
import ./records
import ./units { Volume }
import ./wire { Added, Paging, Explanation }

pub fn add_routes(edit router: http.Router<Text>) {
  router.read("GET /corrections", list_corrections)
  router.change("POST /movements/:id/corrections", correct_movement)
  router.change("DELETE /ownership/:id", withdraw_ownership)
  router.change("DELETE /terms/:id", withdraw_terms)
}

data Correction is Json, Row {
  id: Int,
  movement_id: Int,
  old_barrels: Volume,
  barrels: Volume,
  reason: Text,
  recorded_by: Int,
  recorded_at: Moment,
}

fn list_corrections(_: SignedIn<Text>, paging: Paging) -> Page<Correction> {
  db.page<Correction>(access.corrections(), "id", paging.page())
}

data NewCorrection is Json { barrels: Volume, reason: Explanation }
data Recorded is Row { barrels: Volume, bill_of_lading: Text? }

// The reason stands in for an exception, so a correction isn't refused for a breach that it
// reveals.
fn correct_movement(
  terminal: Terminal,
  edit tx: Tx,
  id: Int,
  new: NewCorrection,
) -> Created<Added> {
  claim Tx.execute never called
  claim if succeeds {
    after Tx.must_change returned _ { records.was_checked() }
  }

  claim if succeeds {
    after Tx.execute_one returned _ { records.was_checked() }
  }

  rows = access.movements_for(terminal)
  was = error.found(tx.one<Recorded>("select barrels, bill_of_lading from {rows} where id = {id}"))
  if was.bill_of_lading is some(bill) and was.barrels == 0 and new.barrels > 0 {
    check_bill_is_free(edit tx, bill)
  }

  tx.must_change("update {rows} set barrels = {new.barrels} where id = {id}")
  added = row.required(tx.execute_one<Added>("""
    insert into {access.corrections_for(terminal)}
      (movement_id, old_barrels, barrels, reason, recorded_by)
    values ({id}, {was.barrels}, {new.barrels}, {new.reason}, {terminal.account_id}) returning id
    """))

  acceptance.check(records.load(edit tx))
  Created(added)
}

fn withdraw_ownership(lawyer: Lawyer, edit tx: Tx, id: Int) {
  claim Tx.execute never called and Tx.execute_one never called
  claim if succeeds {
    after Tx.must_change returned _ { records.was_checked() }
  }

  tx.must_change("""
    update {access.ownerships_for(lawyer)}
    set withdrawn_by = {lawyer.account_id}, withdrawn_at = now()
    where id = {id} and withdrawn_by is null
    """)
  acceptance.check(records.load(edit tx))
}

fn withdraw_terms(lawyer: Lawyer, edit tx: Tx, id: Int) {
  claim Tx.execute never called and Tx.execute_one never called
  claim if succeeds {
    after Tx.must_change returned _ { records.was_checked() }
  }

  tx.must_change("""
    update {access.terms_for(lawyer)} set withdrawn_by = {lawyer.account_id}, withdrawn_at = now()
    where id = {id} and withdrawn_by is null
    """)
  acceptance.check(records.load(edit tx))
}
