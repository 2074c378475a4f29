// Entering ownership and terms.
import error
import server/scenarios
import ../main { run_sql, with_server }
import ./clients { column, refusal }
import ./exact_model { date }
import ./ventures { new_venture, owned, shares_body, unowned }

with scenarios

// ## Ownership

test "ownership changes are listed by date, with who entered them" {
  with_server(() => {
    venture = new_venture(unowned)
    expect venture.own_by_id(92, [(3, 66.666667), (1, 33.333333)]).status() == 201
    expect venture.own(-59, [100]).status() == 201

    listed = venture.terminal.get("/ownership")
    expect listed.text_at("items.0.effective_on") == "{date(-59)}"
    expect listed.int_at("items.0.recorded_by") == 2
    expect listed.json_at("items.1.shares")
      == `[{"partner_id":1,"percent":33.333333},{"partner_id":3,"percent":66.666667}]`
  })
}

test "shares have to add up to 100%, with each registered partner once" {
  with_server(() => {
    venture = new_venture(unowned)
    expect refusal(venture.own(-59, [50, 49.999999])) == "400 shares_not_100"
    expect refusal(venture.own(-59, [])) == "400 shares_not_100"
    expect refusal(venture.own_by_id(-59, [(1, 50), (1, 50)])) == "400 partner_repeated"
    expect refusal(venture.own_by_id(-59, [(1, 50), (4, 50)])) == "400 unknown_partner"
    expect venture.own(-59, [110, -10]).status() == 400
    expect venture.lawyer.post("/ownership", shares_body("0027-01-01", [(1, 100)])).status() == 400
    expect venture.lawyer.get("/ownership").int_at("items.size") == 0
  })
}

test "the database itself refuses shares that don't add up" {
  with_server(() => {
    _ = new_venture(owned)
    expect run_sql(
      "update ownership_share set percent = 1 where partner_id = 1"
    ) fails error.Error { status: 500, .. }
  })
}

// ## Terms

test "terms are listed by date, and need a limit and a cargo that make sense" {
  with_server(() => {
    venture = new_venture(unowned)
    expect venture.agree(-28, 0).status() == 201
    expect venture.agree(-59, 500).status() == 201
    expect venture.agree(-59, -1).status() == 400
    expect venture.agree(-59, 500, cargo_size: 0).status() == 400
    expect column(venture.terminal.get("/terms"), "items", "limit_ahead") == "500.00 0.00"
  })
}
