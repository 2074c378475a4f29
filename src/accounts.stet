// The admin adds accounts, and hands out their tokens.
import error
import json { Json }
import server/auth
import server/db { Tx }
import server/http { Created, Staff }
import server/row
import server/verbs { Verbs }
import ./access { Role }
import ./partners
import ./wire { Added, Name }

pub fn add_routes(edit router: http.Router<Text>) {
  router.change("POST /accounts", add_account)

  // A token is never stored, so a retry can't be sent the same one. It gets a new one.
  router.change("POST /accounts/:id/token", replace_token, key: :ignored)
}

data NewAccount is Json { name: Name, role: Role, partner_id: Int? = none }

fn add_account(admin: Staff<Text>, edit tx: Tx, new: NewAccount) -> Created<Added> {
  error.check(
    (new.role == :partner) == (new.partner_id is not none),
    "A partner's account needs a partner_id, and no other may have one.",
  )

  if new.partner_id is some(id) { partners.check_exists(edit tx, id) }

  Created(row.required(tx.execute_one<Added>("""
    insert into {access.accounts(admin)} (name, role, partner_id)
    values ({new.name}, {new.role}, {new.partner_id}) returning id
    """)))
}

// The account's last token stops working. `must_change` fails with 404 if no row matches.
fn replace_token(admin: Staff<Text>, edit tx: Tx, id: Int) -> http.Response {
  if id == access.admin_id {
    fail error.conflict("To replace that token, change ADMIN_TOKEN.", code: "token_is_a_setting")
  }

  token = auth.new_token()
  tx.must_change("update {access.accounts(admin)} set token_hash = {token.hash} where id = {id}")
  http.json_with_token(201, "token", token)
}
