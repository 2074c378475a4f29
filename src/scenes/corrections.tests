// Correcting a movement, and withdrawing ownership or terms.
import server/scenarios
import ../main { with_server }
import ./clients { at_once, column, refusal }
import ./ventures { new_venture, owned, stocked }

with scenarios

test "a correction changes the positions, and keeps the old figure" {
  with_server(() => {
    venture = new_venture(stocked)
    id = venture.load("A", -27, 1).int_at("id")
    expect venture.correct(id, 500).status() == 201
    expect venture.figures("position") == "250.00 -150.00 -100.00"

    listed = venture.lawyer.get("/corrections")
    expect listed.int_at("items.0.movement_id") == id
    expect column(listed, "items", "old_barrels") == "600.00"
    expect listed.text_at("items.0.reason") == "Meter fault"
  })
}

test "correcting a loading to zero gives back the turn and the bill of lading" {
  with_server(() => {
    venture = new_venture(stocked)
    id = venture.load("A", -24, 1).int_at("id")
    expect venture.correct(id, 0).status() == 201
    expect venture.load("A", -27, 1).status() == 201
    expect venture.correct(id, 600).status() == 409
  })
}

test "a correction can't take away oil that has been loaded" {
  with_server(() => {
    venture = new_venture(stocked)
    _ = venture.load("A", -27, 1)
    expect refusal(venture.correct(1, 599.99)) == "409 not_enough_oil"
    expect venture.correct(99, 1).status() == 404
    expect venture.lawyer.get("/corrections").int_at("items.size") == 0
    expect venture.correct(1, 600).status() == 201
  })
}

test "a withdrawn entry stops counting, but stays on the list" {
  with_server(() => {
    venture = new_venture(stocked)
    sale = venture.own_by_id(-45, [(3, 100)]).int_at("id")
    strict_terms = venture.agree(-45, 0).int_at("id")
    expect venture.figures("produced") == "0.00 0.00 3000.00"

    expect venture.lawyer.delete("/ownership/{sale}").status() == 204
    expect venture.lawyer.delete("/terms/{strict_terms}").status() == 204
    expect venture.lawyer.delete("/terms/{strict_terms}").status() == 404
    expect venture.figures("produced") == "1500.00 900.00 600.00"
    expect venture.load("A", -27, 1).status() == 201
    for path in ["/ownership", "/terms"] {
      expect venture.lawyer.get(path).int_at("items.1.withdrawn_by") == 2
    }

    expect refusal(venture.lawyer.delete("/ownership/1")) == "409 no_owners"
    expect refusal(venture.lawyer.delete("/terms/1")) == "409 no_terms"
  })
}

test "two withdrawals at once can't leave oil with no owner, or a cargo with no terms" {
  with_server(() => {
    venture = new_venture(stocked)
    expect venture.load("A", -27, 1).status() == 201
    expect venture.own_by_id(-45, [(3, 100)]).status() == 201
    expect venture.agree(-45, 600).status() == 201

    (path, code) = each(("/ownership", "no_owners"), ("/terms", "no_terms"))
    expect at_once(at => venture.lawyer.delete("{path}/{at + 1}")) == ["409 {code}", "ok"]
    expect venture.figures("loaded") == "600.00 0.00 0.00"
  })
}

test "a correction can't take away the oil that a ship is loading at the same time" {
  with_server(() => {
    venture = new_venture(stocked)
    outcomes =
      at_once(at => if at == 0 { venture.correct(1, 599) } else { venture.load("A", -27, 1) })

    expect outcomes == ["409 not_enough_oil", "ok"]
    expect ["599.00", "2400.00"].has(venture.lawyer.get("/positions").json_at("stock"))
  })
}

test "two corrections at once can't together take away oil that has been loaded" {
  with_server(() => {
    venture = new_venture(owned)
    _ = venture.agree(-59, 500)
    for day in [-28, -27] { _ = venture.report(day, 400) }
    expect venture.load("A", -27, 1).status() == 201

    expect at_once(at => venture.correct(at + 1, 250)) == ["409 not_enough_oil", "ok"]
    expect venture.lawyer.get("/positions").json_at("stock") == "50.00"
  })
}
