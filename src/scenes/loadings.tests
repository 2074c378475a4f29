// Which loadings are accepted.
import json
import tasks
import server/scenarios { Reply, wait }
import ../main { with_server }
import ../units { Barrels }
import ./clients { at_once, column, dates, refusal }
import ./drawn { Past, Small }
import ./exact_model { date }
import ./ventures {
  Setup, Venture, awaiting_a_report, insert_old_report, new_venture, owned, stocked, unowned,
}

with scenarios

test "loadings go in turn, and move the positions" {
  with_server(() => {
    venture = new_venture(stocked)
    expect venture.load("A", -27, 1).status() == 201
    expect venture.figures("position") == "300.00 -180.00 -120.00"

    early = venture.load("B", -27, 3)
    expect refusal(early) == "409 out_of_turn"
    expect early.text_at("error") == "It's the turn of partner 2."
    expect refusal(venture.load("B", -27, 2, 1000)) == "409 over_limit"
    expect venture.load("B", -27, 2, 610).status() == 201
    expect venture.figures("position") == "-5.00 247.00 -242.00"
  })
}

test "an exception records a ship that broke the rules, but not one that can't have sailed" {
  with_server(() => {
    venture = new_venture(stocked)
    expect venture.load("A", -27, 3, 1000, "Berthed in error").status() == 201
    expect venture.figures("position") == "-500.00 -300.00 800.00"
    expect venture.lawyer.get("/movements").text_at("items.1.exception") == "Berthed in error"

    expect refusal(venture.load("A", -26, 1, 600, "Why")) == "409 already_reported"
    expect refusal(venture.load("B", -26, 1, 2001, "Why")) == "409 not_enough_oil"
    expect refusal(venture.load("B", -26, 4, 600, "Why")) == "400 unknown_partner"
    expect refusal(venture.load("B", 1, 1, 600, "Why")) == "400 future_day"
    expect venture.load("B", -26, 3, 600, " ").status() == 400
  })
}

test "a ship isn't counted twice because its bill of lading was typed differently" {
  with_server(() => {
    venture = new_venture(stocked)
    expect venture.load("BL-1", -27, 3, 600, "Berthed early").status() == 201
    _ = venture.load("bl-1 ", -27, 3, 600, "Berthed early")
    expect venture.figures("loaded") == "0.00 0.00 600.00"
  })
}

test "a turn can't be used twice by backdating" {
  with_server(() => {
    venture = new_venture(stocked)
    expect venture.load("A", -24, 1).status() == 201
    expect refusal(venture.load("B", -25, 1)) == "409 out_of_order"
  })
}

test "a loading is judged by the terms of its day" {
  with_server(() => {
    venture = new_venture(owned)
    _ = venture.report(-28, 3000)
    _ = venture.agree(-27, 100)
    _ = venture.agree(-26, 300)
    expect refusal(venture.load("A", -28, 1)) == "409 no_terms"
    expect refusal(venture.load("A", -27, 1)) == "409 over_limit"
    expect venture.load("A", -26, 1).status() == 201
  })
}

test "a sale doesn't give the buyer the turn for oil that was produced before it" {
  with_server(() => {
    venture = new_venture(unowned)
    _ = venture.own(-59, [100])
    _ = venture.agree(-59, 600)
    _ = venture.set_capacity(1000)
    _ = venture.report(-1, 600)

    // Every barrel in the tanks is Abia's.
    expect venture.own(0, [40, 60]).status() == 201
    expect column(venture.lawyer.get("/schedule?daily_production=0"), "cargoes", "partner_id")
      == "1"
    expect refusal(venture.load("A", 0, 2)) == "409 out_of_turn"
    expect venture.load("A", 0, 1).status() == 201
  })
}

test "when several loadings claim one turn at once, only one gets it" {
  with_server(() => {
    venture = new_venture(stocked)
    statuses = tasks.map_index(3, at => venture.load("B{at}", -27, 1).status())
    expect statuses.sorted() == [201, 409, 409]
    expect venture.figures("loaded") == "600.00 0.00 0.00"
  })
}

test "a retry doesn't record a loss twice, even if a reply is lost" {
  with_server(() => {
    venture = new_venture(stocked)
    retrying = Venture {
      ..copy venture,
      terminal: venture.terminal.with_header("idempotency-key", "k"),
    }

    _ = simulate(only: [:lost_reply], () => retrying.lose(-27, 10))
    expect retrying.lose(-27, 10).status() == 201
    expect venture.figures("lost") == "5.00 3.00 2.00"
  })
}

// ## A ship that loads before its day's report

fn expect_report_needed(reply: Reply, day: Int) {
  expect reply.status() == 409 and reply.text_at("code") == "report_needed"
  expect reply.text_at("error").contains("{date(day)}")
}

test "a loading waits for its day's report if that would change whose turn it is" {
  with_server(() => {
    venture = new_venture(awaiting_a_report)
    planned = venture.schedule()
    expect planned.int_at("cargoes.0.partner_id") == 2
    expect planned.json_at("cargoes.0.ready_on") == dates([0])
    expect planned.json_at("cargoes.0.load_by") == dates([12])

    for partner_id in [2, 1] { expect_report_needed(venture.ship(partner_id), 0) }
    expect venture.lawyer.get("/movements").int_at("items.size") == 7
    expect refusal(venture.load("A", 0, 2, 1_100_000)) == "409 not_enough_oil"

    expect venture.report(0).status() == 201
    expect refusal(venture.ship(1)) == "409 out_of_turn" and venture.ship(2).status() == 201
    expect venture.verdicts() == "entitled 2, passing [], breach null"
  })
}

test "a small loading waits for the report that would make up a standard cargo" {
  with_server(() => {
    venture = new_venture(Setup { shares: [80, 20], limit: 500_000, reported: (-12, -1) })
    expect venture.ship(1, day: -6).status() == 201
    for partner_id in 1..=2 {
      expect_report_needed(venture.load("A", 0, partner_id, 850_000), 0)
    }
  })
}

test "a loading waits for no report that would leave its verdict the same" {
  with_server(() => {
    venture = new_venture(Setup { reported: (-7, -1) })
    for id in 1..=3 { expect not venture.summary(id).contains("only reported") }
    expect refusal(venture.ship(2)) == "409 out_of_turn" and venture.ship(1).status() == 201
  })
}

test "a loading waits for no report if it has an exception, or is out of order" {
  with_server(() => {
    venture = new_venture(awaiting_a_report)
    expect venture.ship(1, exception: "It has sailed").status() == 201
    expect venture.verdicts() == "entitled 1, passing [], breach null"
    expect venture.report(0).status() == 201
    expect venture.verdicts() == `entitled 2, passing [], breach "out_of_turn"`
  })

  with_server(() => {
    venture = new_venture(awaiting_a_report)
    wait(24h * 2)
    expect_report_needed(venture.ship(1, day: 2), 0)
    expect venture.load("A", 2, 1, 1, "A sample").status() == 201
    expect refusal(venture.ship(1)) == "409 out_of_order"
  })
}

test "a loading doesn't wait for an older database's skipped day, which can change its verdict" {
  with_server(() => {
    venture = new_venture(Setup { ..awaiting_a_report, reported: (-7, -2) })
    insert_old_report(0)
    expect refusal(venture.ship(2)) == "409 out_of_turn" and venture.ship(1).status() == 201

    expect venture.report(-1).status() == 201
    expect venture.verdicts() == `entitled 2, passing [], breach "out_of_turn"`
  })
}

test "a report and the wrong ship at once leave the ship refused" {
  with_server(() => {
    venture = new_venture(awaiting_a_report)
    outcomes = at_once(at => if at == 0 { venture.report(0) } else { venture.ship(1) })
    expect outcomes == ["409 report_needed", "ok"] or outcomes == ["409 out_of_turn", "ok"]
    expect venture.verdicts() == ""
  })
}

test "a loading that isn't told to wait gets the same answer once the reports come as forecast" (
  past: Past,
  size: Small,
) {
  set_time_limit(5m)
  with_server(() => {
    venture = past.venture()
    barrels = min(Barrels(1_050_000 - size * 100_000), json.decode<Barrels>(venture.stock()))
    early = List.filled_by(3, at => venture.try_loading(0, at + 1, barrels))
    for day in 1 - past.unreported..=0 { expect venture.report(day).status() == 201 }

    for at, answer in early {
      later = venture.try_loading(0, at + 1, barrels)
      expect later != "409 report_needed"
      if answer != "409 report_needed" { expect answer == later }
    }
  })
}
