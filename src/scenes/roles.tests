// Who may use each route.
import json
import server/access_test { Customer }
import server/request_search
import server/scenarios { anonymous }
import server/test_db
import ../main { with_server }
import ../units { Barrels }
import ./clients { add_account, admin }
import ./exact_model { date }
import ./ventures { Venture, after_a_cargo, new_venture, owned, running, send_pass }

with scenarios

test "each write is refused to every role but its own" {
  with_server(() => {
    venture = new_venture(running)
    clients = [
      ("lawyer", venture.lawyer),
      ("terminal", venture.terminal),
      ("partner", add_account("partner", 1)),
      ("admin", admin()),
    ]

    for (owner, method, path) in [
      ("admin", "POST", "/accounts"),
      ("admin", "POST", "/accounts/99/token"),
      ("lawyer", "POST", "/partners"),
      ("lawyer", "POST", "/ownership"),
      ("lawyer", "DELETE", "/ownership/99"),
      ("lawyer", "POST", "/terms"),
      ("lawyer", "DELETE", "/terms/99"),
      ("lawyer", "POST", "/partners/2/passes"),
      ("lawyer", "DELETE", "/passes/99"),
      ("terminal", "POST", "/production"),
      ("terminal", "POST", "/losses"),
      ("terminal", "POST", "/loadings"),
      ("terminal", "POST", "/movements/1/corrections"),
      ("terminal", "PUT", "/tanks"),
    ] {
      expect anonymous().call(method, path, "").status() == 401
      for (role, client) in clients {
        expect (client.call(method, path, "").status() == 403) == (role != owner)
      }
    }
  })
}

test "the joint records are open to every account, and to nobody else" {
  with_server(() => {
    _ = new_venture(running)
    partner = add_account("partner", 1)
    for path in [
      "/partners", "/ownership", "/terms", "/movements", "/corrections", "/positions", "/schedule",
      "/passes",
    ] {
      expect partner.get(path).status() == 200 and anonymous().get(path).status() == 401
    }
  })
}

test "a statement is only for its partner and the lawyers" {
  with_server(() => {
    venture = new_venture(running)
    bonny = add_account("partner", 2)
    expect bonny.get("/partners/2/statement").text_at("figures.name") == "Bonny"
    for client in [bonny, venture.terminal, admin()] {
      expect client.get("/partners/1/statement").status() == 403
    }

    expect venture.statement(4).status() == 404
  })
}

test "each partner reads its own statement, and learns nothing by asking for another" {
  with_server(() => {
    venture = new_venture(after_a_cargo)
    for own in 1..=3 {
      partner = add_account("partner", own)

      // These reach past the accounts' ids, which mustn't be taken for partners'.
      for asked in 0..=7 {
        reply = partner.get("/partners/{asked}/statement")
        if asked == own {
          expect reply.status() == 200 and reply.body == venture.statement(own).body
        } else {
          expect reply.status() == 403
          expect reply.text_at("error") == "A statement is only for its partner and the lawyers."
        }
      }
    }
  })
}

// ## Every route

// The access test finds the routes for itself. Each list below says what a role may use, so a new
// route fails that test until it's added to a list.
const joint_records: Str =
  "/partners /ownership /terms /movements /corrections /positions /schedule /passes /healthz"

fn writes_other_than(paths: Str) -> Text { "POST PUT PATCH DELETE /* except {paths}" }

// The access test calls this twice on one server. The venture is joint, so its "customers" share
// it.
fn set_up_roles(name: Str) -> Customer {
  venture = Venture { lawyer: add_account("lawyer"), terminal: add_account("terminal") }
  Venture { lawyer, terminal } = venture
  ids = ["Oil", "Gas"].map(word => {
    lawyer.post("/partners", json.object().put("name", "{name} {word}").finish()).int_at("id")
  })

  // Each is entered twice, so that one can be withdrawn.
  for _ in 0..2 {
    expect venture.own_by_id(-59, [(ids[0], 60), (ids[1], 40)]).status() == 201
    expect venture.agree(-59, 500).status() == 201
  }

  // Yesterday and then the day before, so that the search can add a report for today.
  day = -ids[1] / 2
  expect venture.set_capacity(9000).status() == 204
  expect venture.report(day, 3000).status() == 201 and venture.lose(day, 10).status() == 201
  loading = venture.load(name, day, ids[0], 600, "{name} came early").int_at("id")
  for barrels in [580, 590] {
    expect venture.correct(loading, Barrels(barrels)).status() == 201
  }

  for id in ids { expect send_pass(lawyer, id, 5, 9).status() == 201 }

  for path in ["/partners", "/ownership", "/terms", "/movements", "/corrections", "/passes"] {
    next = lawyer.get("{path}?limit=1").text_at("next")
    expect lawyer.get("{path}?limit=1&after={next}").json_at("items.0")
      == lawyer.get(path).json_at("items.1")
  }

  expect venture.statement(ids[1]).status() == 200
  partner = add_account("partner", ids[0])
  Customer {
    people: [lawyer, terminal, partner],
    staff: [admin()],
    staff_only: ["/accounts/*"],
    refused: [
      (anonymous(), "/* except /healthz"),
      (
        lawyer,
        writes_other_than(
          "/partners /ownership /ownership/:id /terms /terms/:id /partners/:id/passes /passes/:id"
        ),
      ),
      (
        terminal,
        writes_other_than("/production /losses /loadings /movements/:id/corrections /tanks"),
      ),
      (admin(), writes_other_than("/accounts /accounts/:id/token")),
      (partner, writes_other_than("/partners/:id/passes")),
      (terminal, "GET /* except {joint_records}"),
      (admin(), "GET /* except {joint_records}"),
    ],
    // Every statement's summary begins like this.
    never_sees: [([partner], "select name || ' is ' from partner where id <> {ids[0]}")],
    never_changes: [
      ([lawyer, partner, admin()], "select * from movement"),
      ([lawyer, partner, admin()], "select * from correction"),
      ([lawyer, partner, admin()], "select * from tank_capacity"),
      ([terminal, partner, admin()], "select * from partner"),
      ([terminal, partner, admin()], "select * from ownership"),
      ([terminal, partner, admin()], "select * from ownership_share"),
      ([terminal, partner, admin()], "select * from terms"),
      ([terminal, admin()], "select * from pass"),
      ([partner], "select * from pass where (partner_id <> {ids[0]} or withdrawn_by is not null)"),
      ([lawyer, terminal, partner], "select account::text from account"),
    ],
  }
}

test "no route lets a role do another's job" {
  set_time_limit(5m)
  access_test.run(with_server, set_up_roles, [:shared("/*")], read_rows: test_db.rows)
}

// The access test can't try this route against its queries, since its request only works once.
test "a production report is only saved if the terminal sends it" {
  with_server(() => {
    venture = new_venture(owned)
    body = json.object().put("day", "{date(-28)}").put("barrels", 100).finish()
    for client in [venture.lawyer, add_account("partner", 1), admin()] {
      expect client.post("/production", body).status() == 403
    }

    expect venture.lawyer.get("/movements").int_at("items.size") == 0
    expect venture.terminal.post("/production", body).status() == 201
  })
}

test "no sequence of requests gets a 500" (seed: request_search.Seed) {
  set_time_limit(5m)
  request_search.run(with_server, seed, set_up_roles, requests: 200)
}
