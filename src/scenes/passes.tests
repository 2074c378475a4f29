// Entering and withdrawing passes, and what they do to the turn.
import server/scenarios { anonymous, wait }
import ../main { with_server }
import ../units { Barrels }
import ./clients { add_account, admin, at_once, column, dates, refusal }
import ./exact_model { date }
import ./ventures { Setup, new_venture, pass, send_pass, unowned }

with scenarios

test "a pass needs no agreement, but can't be past, backward or on a day that's already passed" {
  with_server(() => {
    venture = new_venture(unowned)
    abia = add_account("partner", 1)
    expect send_pass(abia, 1, 0, 9).status() == 201

    for (from, through, expected) in [
      (-1, 0, "400 past_day"),
      (-1, -2, "400 past_day"),
      (12, 11, "400 ends_before_start"),
      (5, 4, "400 ends_before_start"),
      (9, 13, "409 already_passed"),
      (0, 0, "409 already_passed"),
    ] {
      expect refusal(send_pass(abia, 1, from, through)) == expected
    }

    expect send_pass(venture.lawyer, 1, 11, 11).status() == 201
    expect refusal(send_pass(abia, 1, 10, 12)) == "409 already_passed"
    expect send_pass(abia, 1, 10, 10).status() == 201
    expect send_pass(venture.lawyer, 2, 0, 9).status() == 201

    wait(14h + 10m)  // It's now 23:10 UTC, and the next day in Nigeria.
    expect refusal(send_pass(venture.lawyer, 3, 0, 9)) == "400 past_day"
  })
}

test "only a partner itself or a lawyer enters its pass" {
  with_server(() => {
    venture = new_venture(unowned)
    for own in 1..=3 {
      partner = add_account("partner", own)

      // These reach past the accounts' ids, which mustn't be taken for partners'.
      for asked in 0..=7 {
        expect send_pass(partner, asked, 0, 9).status() == if asked == own { 201 } else { 403 }
      }
    }

    for client in [venture.terminal, admin()] {
      expect send_pass(client, 1, 10, 13).status() == 403
    }

    expect send_pass(anonymous(), 1, 10, 13).status() == 401
    for from in [10, -1] {
      unknown = send_pass(venture.lawyer, 9, from, 13)
      expect unknown.status() == 404 and unknown.body == venture.statement(9).body
    }

    listed = venture.terminal.get("/passes")
    expect column(listed, "items", "partner_id") == "1 2 3"
    expect column(listed, "items", "recorded_by") == "4 5 6"
  })
}

test "only a lawyer withdraws a pass, which stays on the list and can be entered again" {
  with_server(() => {
    venture = new_venture(unowned)
    abia = add_account("partner", 1)
    expect send_pass(venture.lawyer, 1, 10, 13).status() == 201
    id = send_pass(abia, 1, 0, 9).int_at("id")
    expect abia.delete("/passes/{id}").status() == 403

    wait(24h)
    venture.withdraw_pass(id)
    for gone in [id, 99] {
      expect venture.lawyer.delete("/passes/{gone}").status() == 404
    }

    listed = abia.get("/passes")
    expect column(listed, "items", "id") == "{id} 1"
    expect column(listed, "items", "from") == dates([0, 10])
    expect column(listed, "items", "through") == dates([9, 13])
    expect column(listed, "items", "recorded_by") == "4 2"
    expect listed.text_at("items.0.recorded_at").starts_with("{date(0)}")
    expect listed.text_at("items.0.withdrawn_at").starts_with("{date(1)}")
    expect listed.int_at("items.0.withdrawn_by") == 2
    expect not listed.json_at("items.1").contains("withdrawn")

    expect send_pass(abia, 1, 1, 9).status() == 201
  })
}

test "of two passes at once for the same day, only one is kept" {
  with_server(() => {
    venture = new_venture(unowned)
    bonny = add_account("partner", 2)
    expect at_once(_ => send_pass(bonny, 2, 20, 20)) == ["409 already_passed", "ok"]
    expect venture.lawyer.get("/passes").int_at("items.size") == 1
  })
}

// ## Loadings

test "the next in line loads on a pass, and keeps its verdict through a withdrawal and corrections" {
  with_server(() => {
    venture = new_venture()
    expect refusal(venture.ship(2)) == "409 out_of_turn"
    first = pass(1, 0, 9)
    expect send_pass(venture.lawyer, 1, 10, 13).status() == 201

    expect refusal(venture.ship(1)) == "409 passed"
    expect refusal(venture.ship(3)) == "409 out_of_turn"
    id = venture.ship(2).int_at("id")
    verdict = "entitled 2, passing [1], breach null"
    expect venture.figures("position") == "-475000.00 665000.00 -190000.00"
    expect venture.verdicts() == verdict

    venture.withdraw_pass(first)
    expect venture.figures("position") == "-475000.00 665000.00 -190000.00"
    expect venture.verdicts() == verdict
    expect venture.correct(id, 940_000).status() == 201 and venture.verdicts() == verdict

    // It's still the same loading after it has been brought back, or the terms are backdated.
    for barrels in [0, 940_000] { expect venture.correct(id, Barrels(barrels)).status() == 201 }
    expect venture.agree(-3, 900_000, 950_000).status() == 201
    expect venture.verdicts() == verdict
  })
}

test "a passing partner's ship needs an exception, and is then in breach" {
  with_server(() => {
    venture = new_venture()
    for partner_id in [3, 1] { _ = pass(partner_id, 0, 0) }
    expect venture.ship(1, exception: "A ship turned up").status() == 201
    expect venture.verdicts() == `entitled 2, passing [1,3], breach "passed"`
  })
}

test "a later pass doesn't clear a breach, unless the loading is entered again" {
  with_server(() => {
    venture = new_venture()
    id = venture.ship(2, exception: "Abia had no ship").int_at("id")
    _ = pass(1, 0, 9)
    expect venture.verdicts() == `entitled 1, passing [], breach "out_of_turn"`

    expect venture.correct(id, 0).status() == 201 and venture.ship(2).status() == 201
    expect venture.verdicts() == "entitled 2, passing [1], breach null"
  })
}

test "a pass lifts nobody's limit, so the turn may go by the real size" {
  with_server(() => {
    venture = new_venture(Setup { limit: 600_000 })
    _ = pass(1, 0, 15)
    expect refusal(venture.ship(2)) == "409 over_limit"
    expect venture.load("A", 0, 2, 800_000).status() == 201
    expect venture.verdicts() == "entitled 2, passing [1], breach null"
    expect venture.statement(2).json_at("figures.position") == "560000.00"
  })
}

test "a withdrawal frees a pass's days from today on, and earlier days stay passed" {
  with_server(() => {
    venture = new_venture()
    id = pass(1, 0, 9)
    wait(each(24h * 3, 24h * 2 + 14h + 10m))  // The second is 23:10 UTC on the day before.
    venture.withdraw_pass(id)

    expect refusal(venture.ship(2, day: 3)) == "409 out_of_turn"
    expect venture.ship(2, day: 2).status() == 201
    expect venture.verdicts() == "entitled 2, passing [1], breach null"
  })
}

test "a ship that waits for its day's report is judged by the passes when it's recorded" {
  with_server(() => {
    venture = new_venture(Setup { reported: (-6, -1) })
    id = pass(1, 0, 9)
    expect refusal(venture.ship(2)) == "409 not_enough_oil"
    expect refusal(venture.ship(2, exception: "It has sailed")) == "409 not_enough_oil"

    venture.withdraw_pass(id)
    expect venture.report(0).status() == 201
    expect refusal(venture.ship(2)) == "409 out_of_turn"
    expect venture.ship(2, exception: "It has sailed").status() == 201
    expect venture.verdicts() == `entitled 1, passing [], breach "out_of_turn"`
  })
}

test "a pass and its partner's loading at once leave the loading refused, or clear of the pass" {
  with_server(() => {
    venture = new_venture()
    abia = add_account("partner", 1)
    outcomes = at_once(at => if at == 0 { send_pass(abia, 1, 0, 0) } else { venture.ship(1) })

    expect venture.lawyer.get("/passes").int_at("items.size") == 1
    if outcomes == ["ok", "ok"] {
      expect venture.verdicts() == "entitled 1, passing [], breach null"
    } else {
      expect outcomes == ["409 passed", "ok"] and venture.verdicts() == ""
    }
  })
}

test "a withdrawal and a loading at once leave the loading refused, or covered by the pass" {
  with_server(() => {
    venture = new_venture()
    id = pass(1, 0, 9)
    outcomes =
      at_once(at => if at == 0 { venture.lawyer.delete("/passes/{id}") } else { venture.ship(2) })

    if outcomes == ["ok", "ok"] {
      expect venture.verdicts() == "entitled 2, passing [1], breach null"
    } else {
      expect outcomes == ["409 out_of_turn", "ok"] and venture.verdicts() == ""
    }
  })
}

// ## The schedule

test "the schedule goes past a partner until its passes end, and its statement says why" {
  with_server(() => {
    venture = new_venture()
    expect venture.cargoes("partner_id") == "1 2 3" and venture.cargoes("passing") == "[] [] []"
    expect venture.cargoes("ready_on") == dates([0, 6, 12])

    _ = pass(1, 0, 9)
    expect venture.cargoes("partner_id") == "2 3 1" and venture.cargoes("passing") == "[1] [1] []"
    expect venture.cargoes("ready_on") == dates([0, 6, 12])
    expect venture.cargoes("load_by") == dates([13, 19, 25])
    expect venture.statement(2).json_at("turn.passing") == "[1]"
    expect column(venture.statement(1), "waits_for", "reason") == `"passed" "passed"`
    expect venture.statement(1).text_at("summary")
      == "Abia is level. Its turn is cargo 3 in the schedule, ready on 2027-03-13. It doesn't get the cargo of 2027-03-01, because this partner has passed that day."

    expect send_pass(venture.lawyer, 1, 10, 13).status() == 201
    expect venture.lawyer.get("/schedule?days=14").json_at("nobody_eligible_on") == dates([12])
    expect venture.cargoes("partner_id") == "2 3 1"
    expect venture.cargoes("ready_on") == dates([0, 6, 14])
    expect venture.cargoes("load_by") == dates([13, 19, 25])
    expect venture.cargoes("agreement_changes_on") == dates([none, none, none])
  })
}

test "a pass is accepted even if the tanks will then fill, and the schedule says so" {
  with_server(() => {
    venture = new_venture(Setup { limit: 600_000 })
    _ = pass(1, 0, 15)
    planned = venture.lawyer.get("/schedule?days=16")
    expect planned.json_at("nobody_eligible_on") == dates([0])
    expect planned.json_at("tanks_full_on") == dates([14])
    expect planned.json_at("shut_in") == "450000.00"
    expect column(planned, "cargoes", "partner_id") == "1 2 3"
    expect column(planned, "cargoes", "ready_on") == dates([16, 16, 16])

    // The limit is the reason that's given first.
    _ = pass(2, 0, 0)
    expect venture.statement(2).text_at("waits_for.0.reason") == "over_limit"
  })
}
