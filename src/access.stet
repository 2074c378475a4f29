// Who is calling, and which rows they may reach. A statement takes each table from one of these
// functions, and those that allow a write ask for the caller who may make it.

import error
import json { Json }
import keys
import sql { Row }
import server/auth
import server/db { Tx }
import server/http { SignedIn, Staff }
import server/tables
import server/verbs

// ## Callers

// The library knows a role by its position, and treats the last as staff. The others have no rank.
// An account's role never changes.
pub type Role = partner | terminal | lawyer | admin
pub Role is Json
pub Role is Row

// The first migration adds this account.
pub const admin_id = 1

data TokenOwner is Row { id: Int, role: Role }

// The first admin's only token is a setting. Every other is stored, as its hash.
pub fn sign_in(request: http.SignInRequest, admin_token: keys.Key) -> auth.SignIn<Text> {
  proof = auth.verify_key("ADMIN_TOKEN", request.bearer(), admin_token) catch e {
    return auth.key_unavailable(e)
  }

  if proof is not none {
    return auth.by_proof_lookup(proof, _ => :found("{admin_id}", Int(Role.admin)))
  }

  auth.by_hash(request.bearer(), hash => {
    owner = Accounts.whole().find_by_token<TokenOwner>("token_hash", hash) else return :unknown
    if owner.id == admin_id { return :unknown }
    :found("{owner.id}", Int(owner.role))
  })
}

// Returns the caller's account id, or refuses a caller in any other role.
fn account_in_role(caller: SignedIn<Text>, role: Role) -> Int {
  if caller.role != Int(role) { fail error.forbidden("Your role doesn't allow that.") }
  account_of(caller)
}

fn account_of(caller: SignedIn<Text>) -> Int {
  caller.id.to_int() else panic("sign_in gives each caller the number of their account")
}

pub check Lawyer { pub account_id: Int }

pub Lawyer is verbs.Caller<Text> {
  checks = ["lawyer"]
  fn admit(take by: SignedIn<Text>, _given: (), edit _tx: verbs.NoDatabase) -> Lawyer {
    Lawyer { account_id: account_in_role(by, :lawyer) }
  }
}

pub check Terminal { pub account_id: Int }

pub Terminal is verbs.Caller<Text> {
  checks = ["terminal"]
  fn admit(take by: SignedIn<Text>, _given: (), edit _tx: verbs.NoDatabase) -> Terminal {
    Terminal { account_id: account_in_role(by, :terminal) }
  }
}

// Whether the caller is that partner, or a lawyer.
fn acts_for(edit tx: Tx, caller: SignedIn<Text>, partner_id: Int) -> Bool {
  if caller.role == Int(Role.lawyer) { return true }
  own = Accounts.readable(caller.owner())
  tx.one<Int>("select id from {own} where partner_id = {partner_id}") is not none
}

// Someone who may read the statement of the partner in the path: that partner, or a lawyer.
pub check StatementReader { pub partner_id: Int }

data OfPartner { id: Int }

pub StatementReader is verbs.Caller<Text> {
  checks = ["own partner or lawyer"]
  fn admit(take by: SignedIn<Text>, given: OfPartner, edit tx: Tx) -> StatementReader {
    if not acts_for(edit tx, by, given.id) {
      fail error.forbidden("A statement is only for its partner and the lawyers.")
    }

    StatementReader { partner_id: given.id }
  }
}

// Someone who may pass for the partner in the path: that partner, or a lawyer.
pub check Passer { pub account_id: Int, pub partner_id: Int }

pub Passer is verbs.Caller<Text> {
  checks = ["own partner or lawyer"]
  fn admit(take by: SignedIn<Text>, given: OfPartner, edit tx: Tx) -> Passer {
    if not acts_for(edit tx, by, given.id) {
      fail error.forbidden("Only the partner itself or a lawyer can enter its pass.")
    }

    Passer { account_id: account_of(by), partner_id: given.id }
  }
}

// ## Tables
// The venture's records are joint, so everyone who is signed in may read them.

pub type Accounts {}

Accounts is tables.OfMember {
  name = "account"
  member_column = "id"
}

pub fn accounts(admin: Staff<Text>) -> sql.Writable<Accounts, sql.Everyone> {
  Accounts.whole().for_staff(admin)
}

pub type Partners {}
Partners is tables.Shared { name = "partner" }

pub fn partners() -> sql.Rows<Partners> { Partners.rows().read_only() }
pub fn partners_for(_: Lawyer) -> sql.Writable<Partners, sql.Everyone> { Partners.rows() }

pub type Ownerships {}
Ownerships is tables.Shared { name = "ownership" }

pub fn ownerships() -> sql.Rows<Ownerships> { Ownerships.rows().read_only() }
pub fn ownerships_for(_: Lawyer) -> sql.Writable<Ownerships, sql.Everyone> { Ownerships.rows() }

pub type Shares {}
Shares is tables.Shared { name = "ownership_share" }

pub fn shares() -> sql.Rows<Shares> { Shares.rows().read_only() }
pub fn shares_for(_: Lawyer) -> sql.Writable<Shares, sql.Everyone> { Shares.rows() }

pub type Movements {}

Movements is tables.Shared {
  name = "movement"
  fixed = ["passing"]  // No update may change who was passing for a loading.
}

pub fn movements() -> sql.Rows<Movements> { Movements.rows().read_only() }
pub fn movements_for(_: Terminal) -> sql.Writable<Movements, sql.Everyone> { Movements.rows() }

pub type AgreedTerms {}
AgreedTerms is tables.Shared { name = "terms" }

pub fn terms() -> sql.Rows<AgreedTerms> { AgreedTerms.rows().read_only() }
pub fn terms_for(_: Lawyer) -> sql.Writable<AgreedTerms, sql.Everyone> { AgreedTerms.rows() }

pub type Passes {}
Passes is tables.Shared { name = "pass" }

pub fn passes() -> sql.Rows<Passes> { Passes.rows().read_only() }
pub fn passes_for(_: Lawyer) -> sql.Writable<Passes, sql.Everyone> { Passes.rows() }

pub fn own_passes(passer: Passer) -> sql.Writable<Passes, sql.Everyone> {
  Passes.rows().restrict_to("partner_id = {passer.partner_id}")
}

pub type Corrections {}
Corrections is tables.Shared { name = "correction" }

pub fn corrections() -> sql.Rows<Corrections> { Corrections.rows().read_only() }

pub fn corrections_for(_: Terminal) -> sql.Writable<Corrections, sql.Everyone> {
  Corrections.rows()
}

pub type Capacities {}
Capacities is tables.Shared { name = "tank_capacity" }

pub fn capacities() -> sql.Rows<Capacities> { Capacities.rows().read_only() }
pub fn capacities_for(_: Terminal) -> sql.Writable<Capacities, sql.Everyone> { Capacities.rows() }
