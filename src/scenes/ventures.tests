// Helpers that set up a venture, add to its records and read its figures. A day is a number, which
// counts from the day that a test's clock starts on, 2027-03-01.
import json
import server/scenarios { Reply, TestClient }
import ../main { run_sql }
import ../units { Barrels, Percent }
import ./clients { add_account, column, refusal }
import ./exact_model { date }

// Its partners' ids count from 1.
pub data Venture { lawyer: TestClient, terminal: TestClient }

// What a test's venture begins with. Whatever is none isn't entered. By default, the tanks hold
// 1,050,000 barrels, so a cargo is ready today.
pub data Setup {
  shares: List<Percent> = [50, 30, 20],  // of Abia, Bonny and Calabar. Each share has a partner.
  agreed_on: Int? = -30,                 // when the shares and the terms take effect
  limit: Barrels? = 800_000,             // There are no terms without it.
  cargo_size: Barrels = 950_000,
  capacity: Barrels? = 3_000_000,
  reported: (Int, Int)? = (-6, 0),  // the first and last days with a report
  daily: Barrels = 150_000,
  sale: (Int, List<Percent>)? = none,  // a day, and the new shares from then on
  loading: (Int, Barrels)? = none,     // a day, and what Abia loaded on it
}

// The partners are registered, and that's all.
pub const unowned = Setup { agreed_on: none, capacity: none, reported: none }

// They have their shares too.
pub const owned = Setup { ..unowned, agreed_on: -59, limit: none }

// Small cargoes, and 3000 barrels that have been in the tanks since day -28.
pub const stocked = Setup {
  ..owned,
  limit: 500,
  cargo_size: 600,
  reported: (-28, -28),
  daily: 3000,
}

// Small cargoes, and small tanks that hold the 200 barrels that were produced yesterday.
pub const running = Setup {
  ..owned,
  limit: 600,
  cargo_size: 600,
  capacity: 1000,
  reported: (-1, -1),
  daily: 200,
}

// Abia has taken a cargo, so the positions are 300, -180 and -120.
pub const after_a_cargo = Setup { ..running, reported: (-3, -1), loading: (-1, 600) }

// Abia's cargo can load from day 0 to day 13, and Bonny's from day 6 to day 19.
pub const two_partners = Setup { shares: [60, 40], limit: 600_000 }

// Abia has produced more so far, but Bonny will have once today's oil is reported.
pub const awaiting_a_report = Setup { shares: [60, 40], reported: (-7, -1), sale: (-2, [30, 70]) }

pub fn new_venture(setup: Setup = Setup {}) -> Venture {
  venture = Venture { lawyer: add_account("lawyer"), terminal: add_account("terminal") }
  for name in ["Abia", "Bonny", "Calabar"][..setup.shares.size] {
    expect venture.lawyer.post("/partners", json.object().put("name", name).finish()).status()
      == 201
  }

  if setup.agreed_on is some(day) {
    expect venture.own(day, setup.shares).status() == 201
    if setup.limit is some(limit) {
      expect venture.agree(day, limit, setup.cargo_size).status() == 201
    }
  }

  if setup.capacity is some(barrels) { expect venture.set_capacity(barrels).status() == 204 }
  if setup.reported is some((first, last)) {
    for day in first..=last { expect venture.report(day, setup.daily).status() == 201 }
  }

  if setup.sale is some((day, shares)) { expect venture.own(day, shares).status() == 201 }
  if setup.loading is some((day, barrels)) {
    expect venture.load("A", day, 1, barrels).status() == 201
  }

  venture
}

// ## The agreement

pub fn shares_body(day: Str, shares: [(Int, Percent)]) -> Text {
  items = shares.map(((id, percent)) => "\{\"partner_id\":{id},\"percent\":{percent}}")
  "\{\"effective_on\":\"{day}\",\"shares\":[{items.join(",")}]}"
}

// Gives each share its partner's id.
pub fn listed(shares: [Percent]) -> List<(Int, Percent)> {
  List.filled_by(shares.size, at => (at + 1, shares[at]))
}

pub fn Venture.own(self, day: Int, shares: [Percent]) -> Reply { @own_by_id(day, listed(shares)) }

pub fn Venture.own_by_id(self, day: Int, shares: [(Int, Percent)]) -> Reply {
  @lawyer.post("/ownership", shares_body("{date(day)}", shares))
}

pub fn Venture.agree(
  self,
  day: Int,
  limit: Barrels,
  cargo_size: Barrels = 600,
  price: Int = 80,
) -> Reply {
  body = json.object()
    .put("effective_on", "{date(day)}")
    .put("limit_ahead", limit)
    .put("cargo_size", cargo_size)
    .put("settlement_price", price)
  @lawyer.post("/terms", body.finish())
}

// ## Passes

pub fn send_pass(client: TestClient, partner_id: Int, from: Int, through: Int) -> Reply {
  body = json.object().put("from", "{date(from)}").put("through", "{date(through)}")
  client.post("/partners/{partner_id}/passes", body.finish())
}

// Has the partner enter its own pass, and returns the pass's id.
pub fn pass(partner_id: Int, from: Int, through: Int) -> Int {
  reply = send_pass(add_account("partner", partner_id), partner_id, from, through)
  expect reply.status() == 201
  reply.int_at("id")
}

pub fn Venture.withdraw_pass(self, id: Int) {
  expect @lawyer.delete("/passes/{id}").status() == 204
}

// ## The terminal

pub fn Venture.set_capacity(self, barrels: Barrels) -> Reply {
  @terminal.put("/tanks", json.object().put("capacity", barrels).finish())
}

fn Venture.record(self, path: Str, day: Int, barrels: Barrels) -> Reply {
  @terminal.post(path, json.object().put("day", "{date(day)}").put("barrels", barrels).finish())
}

pub fn Venture.report(self, day: Int, barrels: Barrels = 150_000) -> Reply {
  @record("/production", day, barrels)
}

pub fn Venture.lose(self, day: Int, barrels: Barrels) -> Reply { @record("/losses", day, barrels) }

fn loading_body(
  bill: Str,
  day: Int,
  partner_id: Int,
  barrels: Barrels,
  exception: Str? = none,
) -> Text {
  var body = json.object()
    .put("bill_of_lading", bill)
    .put("day", "{date(day)}")
    .put("partner_id", partner_id)
    .put("barrels", barrels)
  if exception is some(reason) { body = body.put("exception", reason) }
  body.finish()
}

pub fn Venture.load(
  self,
  bill: Str,
  day: Int,
  partner_id: Int,
  barrels: Barrels = 600,
  exception: Str? = none,
) -> Reply {
  @terminal.post("/loadings", loading_body(bill, day, partner_id, barrels, exception))
}

// Loads a standard cargo.
pub fn Venture.ship(self, partner_id: Int, day: Int = 0, exception: Str? = none) -> Reply {
  @load("BL-{partner_id}", day, partner_id, 950_000, exception)
}

pub fn Venture.correct(self, id: Int, barrels: Barrels) -> Reply {
  body = json.object().put("barrels", barrels).put("reason", "Meter fault")
  @terminal.post("/movements/{id}/corrections", body.finish())
}

// Sends a loading, and returns "ok" or its refusal. It's canceled if it was accepted.
pub fn Venture.try_loading(self, day: Int, partner_id: Int, barrels: Barrels) -> Text {
  reply = @load("Trial", day, partner_id, barrels)
  if reply.status() != 201 { return refusal(reply) }
  expect @correct(reply.int_at("id"), 0).status() == 201
  "ok"
}

// Stores a report without the server's checks, as a version that allowed skipped days would have.
pub fn insert_old_report(day: Int, barrels: Barrels = 150_000) {
  run_sql("""
    insert into movement (day, kind, barrels, recorded_by)
    values ({date(day)}, 'production', {barrels}, 3)
    """)
}

// ## Figures

pub fn Venture.stock(self) -> Text { @lawyer.get("/positions").json_at("stock") }

pub fn Venture.figures(self, field: Str) -> Text {
  column(@lawyer.get("/positions"), "partners", field)
}

pub fn Venture.positions(self, query: Str) -> Text {
  column(@lawyer.get("/positions?{query}"), "partners", "position")
}

pub fn Venture.schedule(self) -> Reply { @lawyer.get("/schedule?days=10") }

// The cargoes of the next two weeks.
pub fn Venture.cargoes(self, field: Str) -> Text {
  column(@lawyer.get("/schedule?days=14"), "cargoes", field)
}

pub fn Venture.statement(self, id: Int) -> Reply { @lawyer.get("/partners/{id}/statement") }

pub fn Venture.rounded_statement(self, id: Int) -> Reply {
  @lawyer.get("/partners/{id}/statement?round=barrel")
}

pub fn Venture.summary(self, id: Int) -> Text { @statement(id).text_at("summary") }

// How each past cargo was judged.
pub fn Venture.verdicts(self) -> Text {
  statement = @statement(1)
  List
    .filled_by(statement.int_at("past_cargoes.size"), at => {
      ["entitled", "passing", "breach"]
        .map(field => "{field} {statement.json_at("past_cargoes.{at}.{field}")}")
        .join(", ")
    })
    .join("; ")
}
