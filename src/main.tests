// These tests run the real server beside an empty database, on a simulated network and clock. A day
// is a number, which counts from the day that the clock starts on, 2027-03-01.
import keys { FakeKeys }
import sql
import server/db { Schema }
import server/scenarios { anonymous, wait }
import server/test_db
import ./scenes/clients { add_account, admin, column, dates, day_at, refusal }
import ./scenes/exact_model { date }
import ./scenes/ventures { Setup, after_a_cargo, new_venture, owned, pass, running, unowned }

with scenarios

pub const admin_token: Str = "the admin's token for tests"

// The test database accepts any client, so its password is empty.
fn test_keys() -> FakeKeys {
  FakeKeys.with_keys([("DATABASE_URL", "".bytes), ("ADMIN_TOKEN", admin_token.bytes)])
}

pub fn with_server(scene: fn()) {
  with Keys, KeyChecks = test_keys() { test_db.run(main, database.Migrations.steps, scene) }
}

// Changes the scene's database without going through the server.
pub fn run_sql(statement: sql.Statement) {
  with Keys, KeyChecks = test_keys() {
    with db.Pool = db.new_pool(), db.Db = test_db.of_scene() { _ = db.execute(statement) }
  }
}

test "a loading from before there were passes has nobody passing"
    with Keys, KeyChecks = test_keys() {
  older = database.Migrations.steps[..11]  // up to create_tank_capacity
  test_db.run(
    main,
    older,
    inserts: [
      "insert into partner (name) values ('Abia'), ('Bonny')",
      """
        insert into movement (day, kind, barrels, partner_id, bill_of_lading, recorded_by) values
          ('2027-03-01', 'production', 1000, null, null, 1), ('2027-03-01', 'loading', 600, 1, 'A', 1)
        """,
    ],
    () => {
      venture = new_venture(Setup { ..unowned, shares: [] })
      _ = venture.own(-59, [60, 40])
      _ = venture.agree(-59, 500)
      _ = venture.set_capacity(1000)
      _ = pass(1, 0, 9)
      expect venture.verdicts() == "entitled 1, passing [], breach null"
    },
  )
}

// ## The schedule

test "the schedule gives each cargo a partner and a window" {
  with_server(() => {
    planned = new_venture(running).lawyer.get("/schedule?days=10")
    expect column(planned, "cargoes", "partner_id") == "1 2 3 1"
    expect planned.json_at("cargoes.0")
      == `{"partner_id":1,"name":"Abia","barrels":600.00,"ready_on":"2027-03-02","load_by":"2027-03-04","agreement_changes_on":null,"passing":[],"turn_lost_on":null,"close_to":[]}`
    expect planned.text_at("through") == "2027-03-11"
    expect planned.json_at("tanks_full_on") == "null"
  })
}

test "the schedule warns that the tanks will fill if nobody is eligible" {
  with_server(() => {
    planned = new_venture(Setup { ..running, limit: 100 }).lawyer.get("/schedule?days=10")
    expect planned.int_at("cargoes.size") == 0
    expect planned.text_at("nobody_eligible_on") == "2027-03-02"
    expect planned.text_at("tanks_full_on") == "2027-03-05"
    expect planned.json_at("shut_in") == "1400.00"
  })
}

test "the schedule can be asked about another rate of production" {
  with_server(() => {
    lawyer = new_venture(running).lawyer
    expect lawyer.get("/schedule?daily_production=400").text_at("cargoes.0.ready_on")
      == "2027-03-01"
    expect lawyer.get("/schedule?daily_production=0").int_at("cargoes.size") == 0
    expect lawyer.get("/schedule?daily_production=-1").status() == 400
    expect lawyer.get("/schedule?days=1097").status() == 400
  })
}

test "the schedule says what's missing before it can be made" {
  with_server(() => {
    venture = new_venture(unowned)
    expect refusal(venture.lawyer.get("/schedule")) == "409 no_capacity"
    _ = venture.set_capacity(1)
    _ = venture.set_capacity(1000)
    expect refusal(venture.lawyer.get("/schedule")) == "409 no_owners"
    _ = venture.own(-59, [100])
    expect refusal(venture.lawyer.get("/schedule")) == "409 no_terms"
    _ = venture.agree(-59, 0)
    expect venture.lawyer.get("/schedule").json_at("capacity") == "1000.00"
  })
}

test "the terminal can load each cargo as it was scheduled" {
  with_server(() => {
    venture = new_venture(running)
    planned = venture.lawyer.get("/schedule?days=10")
    wait(24h * 10)
    for day in 0..=10 { _ = venture.report(day, 200) }
    for at in 0..4 {
      day = day_at(planned, "cargoes.{at}.load_by") else panic("the tanks are filling")
      id = planned.int_at("cargoes.{at}.partner_id")
      expect venture.load("B{at}", min(day, 10), id).status() == 201
    }
  })
}

test "a ship makes no room for oil that came before it" {
  with_server(() => {
    venture = new_venture(owned)
    _ = venture.agree(-59, 600)
    _ = venture.set_capacity(1000)
    for day in -6..=-2 { _ = venture.report(day, 200) }

    // The tanks have been full since the last report, so this leaves 400 barrels in them.
    expect venture.load("A", 0, 1).status() == 201

    planned = venture.lawyer.get("/schedule?days=3")
    expect column(planned, "cargoes", "ready_on") == `"2027-03-02"`
    expect planned.json_at("tanks_full_on") == dates([-1])
    expect planned.json_at("shut_in") == "400.00"
  })
}

// ## Statements

test "a statement says why the turn falls where it does" {
  with_server(() => {
    venture = new_venture(after_a_cargo)
    expect venture.statement(2).text_at("summary")
      == "Bonny is 180.00 barrels behind. Its turn is cargo 1 in the schedule, ready on 2027-03-03. No eligible partner is further behind."

    last = venture.statement(3)
    expect last.int_at("turn.place") == 2 and last.json_at("turn.position_before") == "-240.00"
    expect last.json_at("waits_for")
      == `[{"ready_on":"2027-03-03","goes_to":2,"their_position":-180.00,"position":-120.00,"position_if_taken":360.00,"reason":"further_behind"}]`
    expect column(venture.statement(1), "waits_for", "reason")
      == `"further_behind" "further_behind"`
  })
}

test "a statement explains a tie, the limit and having left" {
  with_server(() => {
    venture = new_venture(Setup { ..running, limit: 450 })
    expect venture.statement(2).text_at("waits_for.0.reason") == "tie"
    expect venture.statement(3).text_at("waits_for.0.reason") == "over_limit"

    _ = venture.own(0, [50, 50])
    left = venture.statement(3)
    expect left.json_at("turn") == "null" and left.text_at("waits_for.0.reason") == "no_share"
    expect left.text_at("summary").starts_with("Calabar is level. It has no turn in the forecast")
  })
}

test "a settlement pays those behind what it costs those ahead" {
  with_server(() => {
    venture = new_venture(after_a_cargo)
    expect venture.statement(1).json_at("settlement")
      == `{"price":80.00,"would_receive":0.00,"would_pay":24000.00}`
    expect venture.statement(2).json_at("settlement.would_receive") == "14400.00"
    expect venture.statement(3).json_at("settlement.would_receive") == "9600.00"
    expect venture.lawyer.get("/partners/3/statement?price=70.25")
        .json_at("settlement.would_receive")
      == "8430.00"
  })
}

test "a statement traces the position through each cargo, and shows a breach" {
  with_server(() => {
    venture = new_venture(after_a_cargo)
    _ = venture.report(0, 500)
    _ = venture.load("B", 0, 3, 500, "Bonny's ship was late")

    statement = venture.statement(2)
    expect column(statement, "past_cargoes", "supplied") == "180.00 150.00"
    expect column(statement, "past_cargoes", "position_after") == "-180.00 -330.00"
    expect column(statement, "past_cargoes", "entitled") == "1 2"
    expect column(statement, "past_cargoes", "breach") == `null "out_of_turn"`
    expect statement.json_at("figures.position") == "-330.00"
  })
}

// ## Whole barrels

// The positions are 475,001.20, -285,000.72 and -190,000.48.
const with_fractions = Setup { loading: (0, 950_002.40) }

test "positions are given in whole barrels on request, and the other figures stay exact" {
  with_server(() => {
    venture = new_venture(with_fractions)
    expect venture.figures("position") == "475001.20 -285000.72 -190000.48"
    expect venture.positions("round=barrel") == "475001.00 -285001.00 -190000.00"

    exact = venture.lawyer.get("/positions")
    expect exact.json_at("stock") == "99997.60"
    expect exact.json_at("partners.1.supplied") == "285000.72"
    expected = exact.body
      .replace(`"position":475001.20`, `"position":475001.00`)
      .replace(`"position":-285000.72`, `"position":-285001.00`)
      .replace(`"position":-190000.48`, `"position":-190000.00`)
    for client in [venture.lawyer, venture.terminal, admin(), add_account("partner", 3)] {
      expect client.get("/positions?round=barrel").body == expected
    }

    expect anonymous().get("/positions?round=barrel").status() == 401
  })
}

test "an earlier day's positions are given in whole barrels too" {
  with_server(() => {
    venture = new_venture()
    expect venture.load("A", -1, 1, 800_002.40).status() == 201
    expect venture.load("B", 0, 2, 200_000).status() == 201
    expect venture.positions("round=barrel&on={date(-2)}") == "0.00 0.00 0.00"
    expect venture.positions("round=barrel&on={date(-1)}") == "400001.00 -240001.00 -160000.00"
    expect venture.positions("round=barrel") == "300001.00 -100001.00 -200000.00"
  })
}

test "positions in whole barrels add up to zero, even if the nearest barrels don't" {
  with_server(() => {
    venture = new_venture()
    expect venture.load("A", 0, 1, 950_001).status() == 201
    expect venture.figures("position") == "475000.50 -285000.30 -190000.20"
    expect venture.positions("round=barrel") == "475000.00 -285000.00 -190000.00"
  })
}

test "a statement rounds its position, its first sentence and its settlement, and nothing else" {
  with_server(() => {
    venture = new_venture(with_fractions)
    exact = venture.statement(2)
    expect exact.json_at("settlement.would_receive") == "22800057.60"

    rounded = venture.rounded_statement(2)
    expect rounded.json_at("figures.position") == "-285001.00"
    expect rounded.text_at("summary").starts_with("Bonny is 285,001.00 barrels behind.")
    expect rounded.body
      == exact.body
        .replace(`"position":-285000.72`, `"position":-285001.00`)
        .replace("285,000.72", "285,001.00")
        .replace("22800057.60", "22800080.00")

    repriced = venture.lawyer.get("/partners/2/statement?round=barrel&price=78.50")
    expect repriced.json_at("settlement.would_receive") == "22372578.50"
    for reply in [exact, rounded, repriced] {
      expect reply.json_at("past_cargoes.0.position_after") == "-285000.72"
      expect reply.json_at("turn.position_before") == "-285000.72"
    }
  })
}

test "half a barrel is settled as a whole one, on both sides" {
  with_server(() => {
    venture = new_venture(Setup { shares: [50, 50] })
    expect venture.load("A", 0, 1, 950_001).status() == 201
    expect venture.figures("position") == "475000.50 -475000.50"
    expect venture.positions("round=barrel") == "475001.00 -475001.00"
    expect venture.rounded_statement(1).json_at("settlement.would_pay") == "38000080.00"
    expect venture.rounded_statement(2).json_at("settlement.would_receive") == "38000080.00"
  })
}

test "nobody pays for a rounded barrel that nobody is paid for" {
  with_server(() => {
    venture = new_venture()
    expect venture.load("A", 0, 1, 950_001).status() == 201

    // By itself, Abia's 475,000.50 would go up.
    abia = venture.rounded_statement(1)
    expect abia.json_at("figures")
      == venture.lawyer.get("/positions?round=barrel").json_at("partners.0")
    expect abia.text_at("summary").starts_with("Abia is 475,000.00 barrels ahead.")
    expect abia.json_at("settlement.would_pay") == "38000000.00"
    expect venture.rounded_statement(2).json_at("settlement.would_receive") == "22800000.00"
    expect venture.rounded_statement(3).json_at("settlement.would_receive") == "15200000.00"
  })
}

test "partners whose positions round to zero are level, but keep their turns" {
  with_server(() => {
    venture = new_venture(Setup { shares: [60, 40] })
    expect venture.load("A", 0, 1, 1).status() == 201
    expect venture.figures("position") == "0.40 -0.40"
    expect venture.positions("round=barrel") == "0.00 0.00"
    for id in 1..=2 {
      (exact, rounded) = (venture.statement(id), venture.rounded_statement(id))
      (first, rest) = rounded.text_at("summary").cut_text(". ")
      expect first.ends_with(" is level") and rest == exact.text_at("summary").cut_text(". ").1
      expect rounded.json_at("settlement")
        == `{"price":80.00,"would_receive":0.00,"would_pay":0.00}`
      for field in ["turn", "waits_for", "past_cargoes"] {
        expect rounded.json_at(field) == exact.json_at(field)
      }
    }

    expect venture.rounded_statement(2).int_at("turn.place") == 1
    expect venture.rounded_statement(1).text_at("waits_for.0.reason") == "further_behind"
  })
}

test "a rounded statement is only for its partner and the lawyers" {
  with_server(() => {
    venture = new_venture(with_fractions)
    calabar = add_account("partner", 3)
    expect calabar.get("/partners/3/statement?round=barrel").status() == 200
    for client in [calabar, venture.terminal, admin()] {
      expect client.get("/partners/2/statement?round=barrel").status() == 403
    }
  })
}

test "whole barrels are the only rounding that can be asked for" {
  with_server(() => {
    venture = new_venture(with_fractions)
    for (path, other) in [("/positions", "on"), ("/partners/2/statement", "price")] {
      for value in ["tonne", "Barrel", "barrels", "0", "null", "%20", ""] {
        reply = venture.lawyer.get("{path}?round={value}")
        expect reply.status() == 400 and reply.text_at("field") == "round"
      }

      expect venture.lawyer.get("{path}?{other}=").body == venture.lawyer.get(path).body
    }
  })
}
