// What a statement says of a partner's turn, its settlement and past cargoes.
import server/scenarios
import ../main { with_server }
import ./clients { column, dates }
import ./exact_model { date }
import ./ventures { Setup, after_a_cargo, new_venture, running }

with scenarios

test "a statement says why the turn falls where it does" {
  with_server(() => {
    venture = new_venture(after_a_cargo)
    expect venture.statement(2).text_at("summary")
      == "Bonny is 180.00 barrels behind. Its turn is cargo 1 in the schedule, ready on 2027-03-03. No eligible partner is further behind."

    last = venture.statement(3)
    expect last.int_at("turn.place") == 2 and last.json_at("turn.position_before") == "-240.00"
    expect last.json_at("waits_for")
      == `[{"ready_on":"2027-03-03","goes_to":2,"their_position":-180.00,"position":-120.00,"position_if_taken":360.00,"reason":"further_behind"}]`
    expect column(venture.statement(1), "waits_for", "reason")
      == `"further_behind" "further_behind"`
  })
}

test "a statement explains a tie, the limit and having left" {
  with_server(() => {
    venture = new_venture(Setup { ..running, limit: 450 })
    expect venture.statement(2).text_at("waits_for.0.reason") == "tie"
    expect venture.statement(3).text_at("waits_for.0.reason") == "over_limit"

    _ = venture.own(0, [50, 50])
    left = venture.statement(3)
    expect left.json_at("turn") == "null" and left.text_at("waits_for.0.reason") == "no_share"
    expect left.text_at("summary").starts_with("Calabar is level. It has no turn in the forecast")
  })
}

test "a summary words each of those reasons" {
  with_server(() => {
    venture = new_venture()
    expect venture.summary(2).ends_with(
      "because a tie goes to whoever has produced more, and then to the first registered."
    )

    expect venture.agree(0, 700_000, 950_000).status() == 201
    expect venture.statement(3).int_at("turn.place") == 3
    expect venture.statement(3).json_at("turn.ready_on") == dates([12])
    expect venture.summary(3)
      .ends_with("because taking it would put this partner further ahead than the limit.")

    expect venture.own(0, [50, 50, 0]).status() == 201
    expect venture.statement(3).json_at("turn") == "null"
    expect venture.summary(3)
      .ends_with("because this partner has no share, and too little oil left for a cargo.")
  })
}

test "with no reports, a statement has no turn and no cargo to wait for" {
  with_server(() => {
    statement = new_venture(Setup { reported: none }).statement(1)
    expect statement.json_at("turn") == "null" and statement.json_at("waits_for") == "[]"
    expect statement.text_at("summary").ends_with(
      "It has no turn in the forecast, which runs to {date(1096)}. The tanks won't hold a whole cargo by then."
    )
  })
}

test "a settlement pays those behind what it costs those ahead" {
  with_server(() => {
    venture = new_venture(after_a_cargo)
    expect venture.statement(1).json_at("settlement")
      == `{"price":80.00,"would_receive":0.00,"would_pay":24000.00}`
    expect venture.statement(2).json_at("settlement.would_receive") == "14400.00"
    expect venture.statement(3).json_at("settlement.would_receive") == "9600.00"
    expect venture.lawyer.get("/partners/3/statement?price=70.25")
        .json_at("settlement.would_receive")
      == "8430.00"
  })
}

test "a statement traces the position through each cargo, and shows a breach" {
  with_server(() => {
    venture = new_venture(after_a_cargo)
    _ = venture.report(0, 500)
    _ = venture.load("B", 0, 3, 500, "Bonny's ship was late")

    statement = venture.statement(2)
    expect column(statement, "past_cargoes", "supplied") == "180.00 150.00"
    expect column(statement, "past_cargoes", "position_after") == "-180.00 -330.00"
    expect column(statement, "past_cargoes", "entitled") == "1 2"
    expect column(statement, "past_cargoes", "breach") == `null "out_of_turn"`
    expect statement.json_at("figures.position") == "-330.00"
  })
}
