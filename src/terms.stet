// Lawyers enter the terms of lifting: the limit on taking ahead, the size of a standard cargo and
// the price of a settlement. Each entry applies from its date onward.
import json { Json }
import sql { Row }
import time { Date }
import server/db { Page, Tx }
import server/http { Created, SignedIn }
import server/row
import server/verbs { Verbs }
import ./access { Lawyer }
import ./units { Allowance, CargoSize, Day, Price }
import ./wire { Added, Paging }

pub fn add_routes(edit router: http.Router<Text>) {
  router.read("GET /terms", list_terms)
  router.change("POST /terms", add_terms)
}

data Listed is Json, Row {
  id: Int,
  effective_on: Date,
  limit_ahead: Allowance,
  cargo_size: CargoSize,
  settlement_price: Price,
  recorded_by: Int,
  recorded_at: Moment,
  withdrawn_by: Int?,
  withdrawn_at: Moment?,
}

fn list_terms(_: SignedIn<Text>, paging: Paging) -> Page<Listed> {
  db.page<Listed>(access.terms(), "effective_on, id", paging.page())
}

data NewTerms is Json {
  effective_on: Day,
  limit_ahead: Allowance,
  cargo_size: CargoSize,
  settlement_price: Price,
}

fn add_terms(lawyer: Lawyer, edit tx: Tx, new: NewTerms) -> Created<Added> {
  Created(row.required(tx.execute_one<Added>("""
    insert into {access.terms_for(lawyer)}
      (effective_on, limit_ahead, cargo_size, settlement_price, recorded_by)
    values ({new.effective_on}, {new.limit_ahead}, {new.cargo_size}, {new.settlement_price},
      {lawyer.account_id})
    returning id
    """)))
}
