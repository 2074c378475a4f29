// Positions and statements with `round=barrel`.
import server/scenarios { anonymous }
import ../main { with_server }
import ./clients { add_account, admin }
import ./exact_model { date }
import ./ventures { Setup, new_venture }

with scenarios

// The positions are 475,001.20, -285,000.72 and -190,000.48.
const with_fractions = Setup { loading: (0, 950_002.40) }

test "positions are given in whole barrels on request, and the other figures stay exact" {
  with_server(() => {
    venture = new_venture(with_fractions)
    expect venture.figures("position") == "475001.20 -285000.72 -190000.48"
    expect venture.positions("round=barrel") == "475001.00 -285001.00 -190000.00"

    exact = venture.lawyer.get("/positions")
    expect exact.json_at("stock") == "99997.60"
    expect exact.json_at("partners.1.supplied") == "285000.72"
    expected = exact.body
      .replace(`"position":475001.20`, `"position":475001.00`)
      .replace(`"position":-285000.72`, `"position":-285001.00`)
      .replace(`"position":-190000.48`, `"position":-190000.00`)
    for client in [venture.lawyer, venture.terminal, admin(), add_account("partner", 3)] {
      expect client.get("/positions?round=barrel").body == expected
    }

    expect anonymous().get("/positions?round=barrel").status() == 401
  })
}

test "an earlier day's positions are given in whole barrels too" {
  with_server(() => {
    venture = new_venture()
    expect venture.load("A", -1, 1, 800_002.40).status() == 201
    expect venture.load("B", 0, 2, 200_000).status() == 201
    expect venture.positions("round=barrel&on={date(-2)}") == "0.00 0.00 0.00"
    expect venture.positions("round=barrel&on={date(-1)}") == "400001.00 -240001.00 -160000.00"
    expect venture.positions("round=barrel") == "300001.00 -100001.00 -200000.00"
  })
}

test "positions in whole barrels add up to zero, even if the nearest barrels don't" {
  with_server(() => {
    venture = new_venture()
    expect venture.load("A", 0, 1, 950_001).status() == 201
    expect venture.figures("position") == "475000.50 -285000.30 -190000.20"
    expect venture.positions("round=barrel") == "475000.00 -285000.00 -190000.00"
  })
}

test "a statement rounds its position, its first sentence and its settlement, and nothing else" {
  with_server(() => {
    venture = new_venture(with_fractions)
    exact = venture.statement(2)
    expect exact.json_at("settlement.would_receive") == "22800057.60"

    rounded = venture.rounded_statement(2)
    expect rounded.json_at("figures.position") == "-285001.00"
    expect rounded.text_at("summary").starts_with("Bonny is 285,001.00 barrels behind.")
    expect rounded.body
      == exact.body
        .replace(`"position":-285000.72`, `"position":-285001.00`)
        .replace("285,000.72", "285,001.00")
        .replace("22800057.60", "22800080.00")

    repriced = venture.lawyer.get("/partners/2/statement?round=barrel&price=78.50")
    expect repriced.json_at("settlement.would_receive") == "22372578.50"
    for reply in [exact, rounded, repriced] {
      expect reply.json_at("past_cargoes.0.position_after") == "-285000.72"
      expect reply.json_at("turn.position_before") == "-285000.72"
    }
  })
}

test "half a barrel is settled as a whole one, on both sides" {
  with_server(() => {
    venture = new_venture(Setup { shares: [50, 50] })
    expect venture.load("A", 0, 1, 950_001).status() == 201
    expect venture.figures("position") == "475000.50 -475000.50"
    expect venture.positions("round=barrel") == "475001.00 -475001.00"
    expect venture.rounded_statement(1).json_at("settlement.would_pay") == "38000080.00"
    expect venture.rounded_statement(2).json_at("settlement.would_receive") == "38000080.00"
  })
}

test "nobody pays for a rounded barrel that nobody is paid for" {
  with_server(() => {
    venture = new_venture()
    expect venture.load("A", 0, 1, 950_001).status() == 201

    // By itself, Abia's 475,000.50 would go up.
    abia = venture.rounded_statement(1)
    expect abia.json_at("figures")
      == venture.lawyer.get("/positions?round=barrel").json_at("partners.0")
    expect abia.text_at("summary").starts_with("Abia is 475,000.00 barrels ahead.")
    expect abia.json_at("settlement.would_pay") == "38000000.00"
    expect venture.rounded_statement(2).json_at("settlement.would_receive") == "22800000.00"
    expect venture.rounded_statement(3).json_at("settlement.would_receive") == "15200000.00"
  })
}

test "equal positions can be rounded a barrel apart, and an exact one is settled to the even cent" {
  with_server(() => {
    venture = new_venture(Setup { shares: [50, 25, 25], loading: (0, 950_002) })
    expect venture.figures("position") == "475001.00 -237500.50 -237500.50"
    expect venture.rounded_statement(1).json_at("settlement.would_pay") == "38000080.00"
    expect venture.rounded_statement(2).json_at("settlement.would_receive") == "19000000.00"
    expect venture.rounded_statement(3).json_at("settlement.would_receive") == "19000080.00"

    for (price, expected) in [("0.01", "2375.00"), ("0.03", "7125.02")] {
      exact = venture.lawyer.get("/partners/2/statement?price={price}")
      expect exact.json_at("settlement.would_receive") == expected
    }
  })
}

test "partners whose positions round to zero are level, but keep their turns" {
  with_server(() => {
    venture = new_venture(Setup { shares: [60, 40] })
    expect venture.load("A", 0, 1, 1).status() == 201
    expect venture.figures("position") == "0.40 -0.40"
    expect venture.positions("round=barrel") == "0.00 0.00"
    for id in 1..=2 {
      (exact, rounded) = (venture.statement(id), venture.rounded_statement(id))
      (first, rest) = rounded.text_at("summary").cut_text(". ")
      expect first.ends_with(" is level") and rest == exact.text_at("summary").cut_text(". ").1
      expect rounded.json_at("settlement")
        == `{"price":80.00,"would_receive":0.00,"would_pay":0.00}`
      for field in ["turn", "waits_for", "past_cargoes"] {
        expect rounded.json_at(field) == exact.json_at(field)
      }
    }

    expect venture.rounded_statement(2).int_at("turn.place") == 1
    expect venture.rounded_statement(1).text_at("waits_for.0.reason") == "further_behind"
  })
}

test "a rounded statement is only for its partner and the lawyers" {
  with_server(() => {
    venture = new_venture(with_fractions)
    calabar = add_account("partner", 3)
    expect calabar.get("/partners/3/statement?round=barrel").status() == 200
    for client in [calabar, venture.terminal, admin()] {
      expect client.get("/partners/2/statement?round=barrel").status() == 403
    }
  })
}

test "whole barrels are the only rounding that can be asked for" {
  with_server(() => {
    venture = new_venture(with_fractions)
    for (path, other) in [("/positions", "on"), ("/partners/2/statement", "price")] {
      for value in ["tonne", "Barrel", "barrels", "0", "null", "%20", ""] {
        reply = venture.lawyer.get("{path}?round={value}")
        expect reply.status() == 400 and reply.text_at("field") == "round"
      }

      expect venture.lawyer.get("{path}?{other}=").body == venture.lawyer.get(path).body
    }
  })
}
