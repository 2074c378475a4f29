// Lawyers enter who owns the production. Each change gives everyone's shares from its date onward.
import error
import json { Json }
import sql { Row }
import time { Date }
import server/db { Page, Tx }
import server/http { Created, SignedIn }
import server/row
import server/verbs { Verbs }
import ./access { Lawyer }
import ./partners
import ./units { Day, Share }
import ./wire { Added, Paging }

pub fn add_routes(edit router: http.Router<Text>) {
  router.query("GET /ownership", list_changes)
  router.change("POST /ownership", add_change)
}

data PartnerShare is Json { partner_id: Int, percent: Share }
data ShareRow is Row { ownership_id: Int, partner_id: Int, percent: Share }

data Change is Json, Row {
  id: Int,
  effective_on: Date,
  shares: json.AsText<List<PartnerShare>>,
  recorded_by: Int,
  recorded_at: Moment,
  withdrawn_by: Int?,
  withdrawn_at: Moment?,
}

fn list_changes(_: SignedIn<Text>, edit tx: Tx, paging: Paging) -> Page<Change> {
  changes: sql.Rows<Change> = """
    select ownership.*, coalesce((
      select jsonb_agg(
        jsonb_build_object('partner_id', partner_id, 'percent', percent) order by partner_id)
      from {access.shares()} where ownership_id = ownership.id), '[]') as shares
    from {access.ownerships()}
    """
  tx.page<Change>(changes, "effective_on, id", paging.page())
}

data NewChange is Json { effective_on: Day, shares: List<PartnerShare> }

fn add_change(lawyer: Lawyer, edit tx: Tx, new: NewChange) -> Created<Added> {
  check_shares(edit tx, new.shares)

  added = row.required(tx.execute_one<Added>("""
    insert into {access.ownerships_for(lawyer)} (effective_on, recorded_by)
    values ({new.effective_on}, {lawyer.account_id}) returning id
    """))

  rows = new.shares.map(share => {
    ShareRow { ownership_id: added.id, partner_id: share.partner_id, percent: share.percent }
  })

  _ = tx.insert_all(access.shares_for(lawyer), rows)
  Created(added)
}

fn check_shares(edit tx: Tx, shares: [PartnerShare]) {
  total = shares.sum(share => share.percent)
  if total != 100 {
    fail error.bad_request("The shares add up to {total}%, and not 100%.", code: "shares_not_100")
  }

  if Set.of(shares.map(share => share.partner_id)).size != shares.size {
    fail error.bad_request("A partner is listed twice.", code: "partner_repeated")
  }

  for share in shares { partners.check_exists(edit tx, share.partner_id) }
}
