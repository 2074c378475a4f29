// The companies in the venture. Lawyers register them, and none is ever removed.
import error
import json { Json }
import server/db { Page, Tx }
import server/http { Created, SignedIn }
import server/row
import server/verbs { Verbs }
import ./access { Lawyer }
import ./history { Partner }
import ./wire { Added, Name, Paging }

pub fn add_routes(edit router: http.Router<Text>) {
  router.read("GET /partners", list_partners)
  router.change("POST /partners", add_partner)
}

fn list_partners(_: SignedIn<Text>, paging: Paging) -> Page<Partner> {
  db.page<Partner>(access.partners(), "id", paging.page())
}

data NewPartner is Json { name: Name }

fn add_partner(lawyer: Lawyer, edit tx: Tx, new: NewPartner) -> Created<Added> {
  if wire.is_among(new.name, tx.all<Text>("select name from {access.partners()}")) {
    fail error.conflict("A partner already has that name.", code: "name_taken")
  }

  Created(
    row.required(
      tx.execute_one<Added>(
        "insert into {access.partners_for(lawyer)} (name) values ({new.name}) returning id"
      )
    )
  )
}

// Refuses a request whose body names a partner that isn't registered.
pub fn check_exists(edit tx: Tx, id: Int) {
  if tx.find<Partner>(access.partners(), id) is none {
    fail error.bad_request("There is no partner {id}.", code: "unknown_partner")
  }
}
