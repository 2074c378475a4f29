// The warnings on a scheduled cargo, and in a statement's summary.
import json
import server/scenarios { Reply, move_clock, wait }
import ../main { with_server }
import ../units { Barrels, Percent }
import ./clients { column, dates, day_at, refusal }
import ./drawn { DaysAhead, PartnerId, Past, Recent, Small, Soon, index_of }
import ./exact_model { amount, date }
import ./ventures { Setup, Venture, awaiting_a_report, new_venture, pass, send_pass, two_partners }

with scenarios

// ## A window that outlasts its terms

fn agreement_changes(planned: Reply) -> Text { column(planned, "cargoes", "agreement_changes_on") }

test "a cargo and a statement warn of a limit that drops before the ship has to load" {
  with_server(() => {
    venture = new_venture(two_partners)
    before = venture.schedule()
    expect column(before, "cargoes", "partner_id") == "1 2"
    expect column(before, "cargoes", "ready_on") == dates([0, 6])
    expect column(before, "cargoes", "load_by") == dates([13, 19])

    expect venture.agree(3, 100_000, 950_000).status() == 201
    statement = venture.statement(1)
    expect statement.text_at("summary")
      == "Abia is level. Its turn is cargo 1 in the schedule, ready on 2027-03-01. No eligible partner is further behind. On the forecast, this turn is lost on 2027-03-04. The agreement changes on 2027-03-04, so a ship that loads from then on is judged afresh."
    expect statement.json_at("turn.agreement_changes_on") == dates([3])
    expect agreement_changes(before) == dates([none, none])
    for planned in [venture.schedule(), venture.lawyer.get("/schedule?days=0")] {
      expect planned.json_at("cargoes.0")
        == `{"partner_id":1,"name":"Abia","barrels":950000.00,"ready_on":"2027-03-01","load_by":"2027-03-14","agreement_changes_on":"2027-03-04","passing":[],"turn_lost_on":"2027-03-04","close_to":[]}`
    }

    // The warning reserves nothing.
    wait(24h * 3)
    expect refusal(venture.load("A", 3, 1, 950_000)) == "409 over_limit"
  })
}

test "withdrawn terms and a new price bring no warning, but new shares do" {
  with_server(() => {
    venture = new_venture(two_partners)
    lowered = venture.agree(3, 100_000, 950_000).int_at("id")
    expect venture.lawyer.delete("/terms/{lowered}").status() == 204
    expect venture.agree(3, 600_000, 950_000, price: 90).status() == 201
    expect agreement_changes(venture.schedule()) == dates([none, none])
    expect venture.statement(1).json_at("turn.agreement_changes_on") == "null"
    expect venture.statement(1)
      .text_at("summary")
      .ends_with("No eligible partner is further behind.")

    expect venture.own(14, [50, 50]).status() == 201
    expect agreement_changes(venture.schedule()) == dates([none, 14])
    shut_down = venture.lawyer.get("/schedule?days=10&daily_production=0")
    expect column(shut_down, "cargoes", "partner_id") == "1"
    expect column(shut_down, "cargoes", "load_by") == "null"
      and agreement_changes(shut_down) == dates([14])

    expect venture.own(13, [50, 50]).status() == 201
    expect agreement_changes(venture.schedule()) == dates([13, 13])
  })
}

test "a replaced or repeated entry brings no warning, but a cargo size that changes for a day does" {
  with_server(() => {
    venture = new_venture(two_partners)
    expect venture.lawyer.post("/partners", `{"name":"Calabar"}`).status() == 201
    expect venture.own(2, [100]).status() == 201
    expect venture.own_by_id(2, [(3, 0), (2, 40), (1, 60)]).status() == 201
    expect venture.agree(4, 600_000, 900_000).status() == 201
    replacement = venture.agree(4, 600_000, 950_000).int_at("id")
    expect agreement_changes(venture.schedule()) == dates([none, none])

    expect venture.agree(5, 600_000, 950_000).status() == 201
    expect venture.lawyer.delete("/terms/{replacement}").status() == 204
    expect agreement_changes(venture.schedule()) == dates([4, none])
  })
}

// ## A turn that a pass may take

test "a partner that steps in is told when the other's passes end, or its own begins" {
  with_server(() => {
    venture = new_venture()
    first = pass(1, 0, 9)
    expect venture.cargoes("turn_lost_on") == dates([10, 10, none])
    expect venture.statement(2).text_at("summary")
      == "Bonny is level. Its turn is cargo 1 in the schedule, ready on 2027-03-01. No eligible partner is further behind. Because of a pass, this turn may be lost on 2027-03-11."

    expect send_pass(venture.lawyer, 1, 10, 13).status() == 201
    expect venture.cargoes("turn_lost_on") == dates([none, 14, none])

    id = venture.ship(2).int_at("id")
    venture.withdraw_pass(first)
    expect venture.correct(id, 940_000).status() == 201
    expect venture.lawyer.get("/schedule?days=14").json_at("cargoes.0")
      == `{"partner_id":1,"name":"Abia","barrels":950000.00,"ready_on":"2027-03-07","load_by":"2027-03-20","agreement_changes_on":null,"passing":[],"turn_lost_on":"2027-03-11","close_to":[]}`
  })
}

test "a summary warns of a pass before the agreement, and an endless window of any later day" {
  with_server(() => {
    venture = new_venture()
    _ = pass(1, 0, 9)
    expect venture.agree(4, 900_000, 950_000).status() == 201
    statement = venture.statement(2)
    expect statement.json_at("turn.turn_lost_on") == dates([10])
    expect statement.json_at("turn.agreement_changes_on") == dates([4])
    expect statement.text_at("summary").ends_with(
      "behind. Because of a pass, this turn may be lost on 2027-03-11. The agreement changes on 2027-03-05, so a ship that loads from then on is judged afresh."
    )

    _ = pass(1, 10, 400)
    shut_down = venture.lawyer.get("/schedule?days=0&daily_production=0")
    expect column(shut_down, "cargoes", "partner_id") == "2"
    expect column(shut_down, "cargoes", "load_by") == "null"
    expect column(shut_down, "cargoes", "turn_lost_on") == dates([401])
  })
}

test "a turn isn't lost to a partner that wouldn't have had the cargo anyway" {
  with_server(() => {
    venture = new_venture()
    _ = pass(3, 0, 2)  // It's behind Bonny in the line.
    _ = pass(1, 0, 12)
    expect venture.statement(2).json_at("turn.turn_lost_on") == dates([13])
    expect venture.statement(2).json_at("turn.load_by") == dates([13])

    // Abia sells up, and has too little oil left for a cargo.
    expect venture.own_by_id(0, [(2, 60), (3, 40)]).status() == 201
    expect venture.statement(2).json_at("turn.passing") == "[1,3]"
    expect venture.statement(2).json_at("turn.turn_lost_on") == "null"
  })
}

test "of two partners that stood aside, the first to come back may take the turn" {
  with_server(() => {
    venture = new_venture()
    _ = pass(1, 0, 9)
    for (from, through) in [(6, 8), (3, 4), (0, 2)] { _ = pass(2, from, through) }
    expect venture.statement(3).json_at("turn.ready_on") == dates([0])
    expect venture.statement(3).json_at("turn.turn_lost_on") == dates([5])
  })
}

// ## A window that outlasts its turn

fn lost_on_the_forecast(day: Int) -> Text { "On the forecast, this turn is lost on {date(day)}." }

test "a turn is lost once the buyer's oil has caught up, or the limit bars the seller" {
  with_server(() => {
    venture = new_venture(Setup { shares: [60, 40], limit: 500_000 })
    expect venture.own(-1, [30, 70]).status() == 201
    expect venture.cargoes("partner_id") == "1 2 2"
    expect venture.cargoes("ready_on") == dates([0, 6, 12])
    expect venture.cargoes("load_by") == dates([13, 19, 25])
    expect venture.cargoes("turn_lost_on") == dates([1, none, none])
    expect column(venture.lawyer.get("/schedule?days=0"), "cargoes", "turn_lost_on") == dates([1])
    expect venture.statement(1).json_at("turn.turn_lost_on") == dates([1])
    expect venture.summary(1).ends_with("behind. {lost_on_the_forecast(1)}")

    shut_down = venture.lawyer.get("/schedule?days=14&daily_production=0")
    expect column(shut_down, "cargoes", "turn_lost_on") == "null"

    _ = pass(2, 0, 9)
    expect venture.schedule().json_at("cargoes.0.turn_lost_on") == dates([2])
    expect venture.summary(1).ends_with("behind. {lost_on_the_forecast(2)}")

    // A pass is only given as the reason if it falls on that same day.
    _ = pass(1, 3, 3)
    expect venture.summary(1).ends_with("behind. {lost_on_the_forecast(2)}")
    _ = pass(1, 2, 2)
    expect venture.schedule().json_at("cargoes.0.turn_lost_on") == dates([2])
    expect venture.summary(1)
      .ends_with("behind. Because of a pass, this turn may be lost on 2027-03-03.")
  })
}

test "a turn is lost to a lower limit, or to a cargo size that the tanks don't hold yet" {
  with_server(() => {
    venture = new_venture(Setup { shares: [60, 40] })
    (limit, cargo_size) = each((100_000, 950_000), (800_000, 1_500_001))
    expect venture.agree(3, Barrels(limit), Barrels(cargo_size)).status() == 201
    for field in ["turn_lost_on", "agreement_changes_on"] {
      expect venture.schedule().json_at("cargoes.0.{field}") == dates([3])
    }

    expect venture.summary(1).ends_with(
      "behind. {lost_on_the_forecast(3)} The agreement changes on 2027-03-04, so a ship that loads from then on is judged afresh."
    )
  })
}

test "a turn is lost on the forecast no more than 60 days after it's ready" {
  with_server(() => {
    venture = new_venture(Setup { shares: [60, 40] })
    day = each(60, 61)
    expect venture.agree(day, 100_000, 950_000).status() == 201
    shut_down = venture.lawyer.get("/schedule?days=14&daily_production=0")
    expect column(shut_down, "cargoes", "load_by") == "null"
      and agreement_changes(shut_down) == dates([day])
    expect column(shut_down, "cargoes", "turn_lost_on")
      == if day == 60 { dates([60]) } else { "null" }
  })
}

test "a turn is lost on its first day, if missing reports will change whose oil a past cargo was" {
  with_server(() => {
    venture = new_venture(Setup { shares: [55, 45], reported: (-8, -2) })
    expect venture.own(-1, [10, 90]).status() == 201
    for id in 1..=2 {
      expect venture.load("{id}", 0, id, 100_000, "Why").status() == 201
    }

    // So far those cargoes count as 55% Abia's oil, but the reports will make that 45%.
    turn = venture.statement(1)
    expect turn.int_at("turn.place") == 1 and turn.json_at("turn.ready_on") == dates([0])
    expect turn.json_at("turn.turn_lost_on") == dates([0])

    for day in -1..=0 { expect venture.report(day).status() == 201 }
    expect refusal(venture.ship(1)) == "409 out_of_turn"
  })
}

type Notice =
  | pass(PartnerId, from: DaysAhead, more: DaysAhead)
  | terms(Soon, limit: Small, cargo: Small)

type Notices = List<Notice> where it.size <= 3

fn Venture.announce(self, notice: Notice) {
  reply = match notice {
    :pass(id, from, more) => send_pass(@lawyer, id, from * 2, from * 2 + more * 2)
    :terms(day, limit, cargo) =>
      @agree(day * 2, Barrels(limit * 100_000), Barrels(400_000 + cargo * 150_000))
  }

  expect reply.status() == 201 or refusal(reply) == "409 already_passed"
}

// Lives through the schedule up to the end of one cargo's window, and sends that cargo's ship on
// each day of it. Returns the first day that it's refused.
fn Venture.first_refusal(self, planned: Reply, at: Int) -> Int? {
  ready_on = day_at(planned, "cargoes.{at}.ready_on") else panic("a cargo has one")
  load_by = day_at(planned, "cargoes.{at}.load_by") else panic("the tanks are filling")
  reported = day_at(planned, "reported_through") else panic("there are reports")
  terms = @lawyer.get("/terms")
  var cargo_size: Barrels = 950_000

  move_clock(24h * load_by)
  for day in min(reported + 1, 0)..=load_by {
    room = 3_000_000 - json.decode<Barrels>(@stock())
    if day > reported { expect @report(day, min(150_000, room)).status() == 201 }
    for item in 0..terms.int_at("items.size") {
      if day_at(terms, "items.{item}.effective_on") != day { continue }
      cargo_size = json.decode<Barrels>(terms.json_at("items.{item}.cargo_size"))
    }

    for earlier in 0..at {
      if day_at(planned, "cargoes.{earlier}.ready_on") != day { continue }
      id = planned.int_at("cargoes.{earlier}.partner_id")
      expect @load("B{earlier}", day, id, cargo_size, "As scheduled").status() == 201
    }

    own = planned.int_at("cargoes.{at}.partner_id")
    if day >= ready_on and @try_loading(day, own, cargo_size) != "ok" { return day }
  }

  none
}

test "if all goes as forecast, no ship is refused in its window before turn_lost_on" (
  past: Past,
  notices: Notices,
  cargo: Recent,
) {
  set_time_limit(5m)
  with_server(() => {
    venture = past.venture()
    for notice in notices { venture.announce(notice) }
    planned = venture.lawyer.get("/schedule?days=20")
    at = index_of(cargo, planned.int_at("cargoes.size")) else return

    lost_on = day_at(planned, "cargoes.{at}.turn_lost_on")
    refused_on = venture.first_refusal(planned, at)
    if refused_on is some(day) { expect lost_on is some(warned) and warned <= day }

    // Only a pass brings a warning that may not come true.
    if notices.all(notice => notice is :terms(_, _, _)) { expect lost_on == refused_on }
  })
}

// ## A turn that hangs on less than a barrel

const close_warning: Str =
  "Another partner is within a barrel, so an earlier ship may change this turn."

test "a cargo names the other eligible partners that are within a barrel, unless it's the first" {
  with_server(() => {
    venture = new_venture(Setup { shares: [40, 30, 30], daily: 150_000.01 })
    expect venture.lose(0, 100.02).status() == 201
    expect venture.cargoes("partner_id") == "1 3 2"
    expect venture.cargoes("ready_on") == dates([0, 6, 13])
    for id in 1..=3 {
      expect venture.summary(id).contains(close_warning) == (id == 3)
    }

    expect venture.cargoes("close_to") == "[] [2] []"
    for statement in [venture.statement(3), venture.rounded_statement(3)] {
      expect statement.json_at("turn.close_to") == "[2]"
    }

    _ = pass(2, 6, 6)
    expect venture.cargoes("close_to") == "[] [] []"
  })
}

test "the first cargo has nobody within a barrel, even after days with no taker" {
  with_server(() => {
    venture = new_venture(Setup { shares: [40, 30, 30] })
    for id in 1..=3 { _ = pass(id, 0, 1) }
    expect venture.cargoes("ready_on") == dates([2, 6, 12])
    expect venture.cargoes("close_to") == "[] [3] []"
    expect venture.statement(1).json_at("turn.close_to") == "[]"
  })
}

test "a partner that's a whole barrel away isn't within a barrel" {
  with_server(() => {
    venture = new_venture(Setup { shares: [40, 30, 30] })
    (hundredths, expected) = each((99, "[] [3] []"), (100, "[] [] []"))
    expect venture.load("A", 0, 3, amount(hundredths), "A sample").status() == 201
    expect venture.cargoes("close_to") == expected
  })
}

type Hundredths = Int where 0 <= it <= 99
type Delays = List<DaysAhead> where it.size == 6

test "with steady shares, a ship that's refused because earlier ones were late had been warned" (
  equal_share: Small,
  daily: Hundredths,
  loss: Hundredths,
  delays: Delays,
) {
  set_time_limit(5m)
  with_server(() => {
    share = Percent(18 + equal_share * 2)
    rate = 150_000 + amount(daily)
    venture = new_venture(Setup { shares: [100 - share * 2, share, share], daily: rate })
    expect venture.lose(0, 100 + amount(loss)).status() == 201
    planned = venture.lawyer.get("/schedule?days=35")
    move_clock(24h * 40)
    for day in 1..=40 { expect venture.report(day, rate).status() == 201 }

    // The cargoes are at least six days apart, so each ship is in order and inside its window.
    for at, delay in delays {
      day = delay + (day_at(planned, "cargoes.{at}.ready_on") else panic("a cargo has one"))
      reply = venture.load("B{at}", day, planned.int_at("cargoes.{at}.partner_id"), 950_000)
      if reply.status() == 201 { continue }

      rivals = json.decode<List<Int>>(planned.json_at("cargoes.{at}.close_to"))
      expect rivals.any(id => reply.text_at("error") == "It's the turn of partner {id}.")
      return
    }
  })
}

// ## A balance that's waiting for a report

fn report_warning(day: Int) -> Text {
  "Production is only reported through {date(day)}, so this position may change."
}

test "a balance says that it may change, until its loading's day is reported" {
  with_server(() => {
    venture = new_venture(awaiting_a_report)
    expect not venture.summary(1).contains("only reported")
    expect venture.ship(1, exception: "It has sailed").status() == 201
    expect venture.figures("position") == "461428.57 -461428.57"
    for id in 1..=2 { expect venture.summary(id).ends_with(report_warning(-1)) }

    paths: List<Text> = [
      "/positions",
      "/positions?on={date(-5)}",
      "/partners/1/statement",
      "/partners/2/statement",
    ]
    for path in paths {
      expect venture.lawyer.get(path).json_at("reported_through") == dates([-1])
    }

    expect venture.report(0).status() == 201
    expect venture.figures("position") == "486875.00 -486875.00"
    for id in 1..=2 { expect not venture.summary(id).contains("only reported") }
    for path in paths {
      expect venture.lawyer.get(path).json_at("reported_through") == dates([0])
    }
  })
}

test "a balance says that there are no reports" {
  with_server(() => {
    venture = new_venture(Setup { ..two_partners, reported: none })
    for reply in [venture.lawyer.get("/positions"), venture.statement(1)] {
      expect reply.json_at("reported_through") == "null"
    }
  })
}

test "no missing report moves a position whose statement didn't say that it might" (
  past: Past,
  canceled: Recent?,
  size: Small,
) {
  set_time_limit(5m)
  with_server(() => {
    venture = past.venture()
    var departures = copy past.departures
    if canceled is some(recent) and index_of(recent, departures.size) is some(at) {
      expect venture.correct(8 + at, 0).status() == 201  // The seven reports came first.
      _ = departures.remove(at)
    }

    early = List.filled_by(3, at => venture.statement(at + 1))
    for day in 1 - past.unreported..=0 {
      expect venture.report(day, Barrels(size * 50_000)).status() == 201
    }

    for at, statement in early {
      was_warned = statement.text_at("summary").contains(report_warning(-past.unreported))
      position = venture.statement(at + 1).json_at("figures.position")
      expect was_warned or position == statement.json_at("figures.position")
      expect was_warned
        == departures.any(each => each.by is not none and each.days_ago < past.unreported)
    }
  })
}

// ## All of them together

test "a summary gives its four warnings in order" {
  with_server(() => {
    venture = new_venture(Setup { shares: [40, 30, 30], reported: (-7, -1) })
    expect venture.load("A", 0, 2, 0.10, "A sample").status() == 201
    expect venture.agree(9, 100_000, 950_000).status() == 201
    expect venture.summary(3).ends_with(
      "behind. {lost_on_the_forecast(9)} {close_warning} {report_warning(-1)} The agreement changes on 2027-03-10, so a ship that loads from then on is judged afresh."
    )
  })
}
