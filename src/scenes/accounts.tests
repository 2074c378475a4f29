// Accounts, their tokens, and registering partners.
import server/scenarios { TestClient, anonymous }
import ../main { run_sql, with_server }
import ./clients { add_account, admin, refusal, with_token }

with scenarios

test "only the admin hands out tokens, and a new token ends the last one" {
  with_server(() => {
    lawyer = add_account("lawyer")
    expect lawyer.get("/partners").status() == 200 and anonymous().get("/partners").status() == 401
    expect lawyer.post("/accounts/2/token", "").status() == 403
    expect admin().post("/accounts/2/token", "").status() == 201
    expect lawyer.get("/partners").status() == 401
  })
}

type AccountId = Int where 1 <= it <= 5
type Renewals = List<AccountId> where it.size <= 6

test "each account signs in by the last token that it was given, and by no other" (
  renewals: Renewals,
) {
  set_time_limit(5m)
  with_server(() => {
    lawyer = add_account("lawyer")
    _ = lawyer.post("/partners", `{"name":"Abia"}`)
    var holders: List<TestClient> = [
      admin(),
      lawyer,
      add_account("terminal"),
      add_account("partner", 1),
      add_account("admin"),
    ]
    var replaced = List<TestClient>()

    for id in renewals {
      reply = holders[0].post("/accounts/{id}/token", "")
      if reply.status() == 201 {
        replaced.push(replace(edit holders[id - 1], with_token("new{id}", reply.text_at("token"))))
      } else {
        expect id == 1
      }

      for client in holders { expect client.get("/partners").status() == 200 }
      for client in replaced { expect client.get("/partners").status() == 401 }
    }
  })
}

test "ADMIN_TOKEN is the first account's only token" {
  with_server(() => {
    expect admin().post("/accounts/1/token", "").status() == 409

    // A database may already hold one for it.
    holder = add_account("admin")
    run_sql("delete from account where id = 1")
    run_sql("update account set id = 1")

    expect holder.get("/partners").status() == 401 and admin().get("/partners").status() == 200
  })
}

test "a lawyer registers each partner once" {
  with_server(() => {
    lawyer = add_account("lawyer")
    expect lawyer.post("/partners", `{"name":"Abia"}`).status() == 201
    expect refusal(lawyer.post("/partners", `{"name":"Abia"}`)) == "409 name_taken"
    expect lawyer.post("/partners", `{"name":" "}`).status() == 400
    expect admin().post("/partners", `{"name":"Bonny"}`).status() == 403
    expect lawyer.get("/partners").json_at("items") == `[{"id":1,"name":"Abia"}]`
  })
}

test "a partner's account, and no other, names a registered partner" {
  with_server(() => {
    _ = add_account("lawyer").post("/partners", `{"name":"Abia"}`)
    for (body, status) in [
      (`{"name":"a","role":"partner"}`, 400),
      (`{"name":"a","role":"partner","partner_id":2}`, 400),
      (`{"name":"a","role":"lawyer","partner_id":1}`, 400),
      (`{"name":"a","role":"partner","partner_id":1}`, 201),
    ] {
      expect admin().post("/accounts", body).status() == status
    }
  })
}
