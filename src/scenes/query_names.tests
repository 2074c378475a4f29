// The routes that refuse a query name that they don't take.
import server/scenarios { Reply, anonymous }
import ../main { with_server }
import ./clients { add_account }
import ./exact_model { date }
import ./ventures { new_venture, running }

with scenarios

fn expect_unknown(reply: Reply, name: Str) {
  expect reply.status() == 400 and reply.text_at("code") == "unknown_name"
  expect reply.text_at("field") == name
}

test "a query name that a route doesn't take is refused, once the caller is known" {
  with_server(() => {
    venture = new_venture()
    expect venture.load("A", -1, 1, 800_000).status() == 201
    expect venture.load("B", 0, 2, 200_000).status() == 201

    dated = "/partners/2/statement?on={date(-1)}&round=barrel"
    expect_unknown(venture.lawyer.get(dated), "on")
    expect add_account("partner", 3).get(dated).status() == 403
    for path in [dated, "/positions?x", "/schedule?x"] {
      expect anonymous().get(path).status() == 401
    }

    expect_unknown(venture.lawyer.get("/positions?date={date(-1)}"), "date")
    expect_unknown(venture.lawyer.get("/positions?price="), "price")
    expect_unknown(venture.lawyer.get("/schedule?days=5&day=1&x=2"), "day")
    expect_unknown(venture.lawyer.get("/partners/9/statement?x"), "x")

    for name in ["on", "%6Fn"] {
      expect venture.positions("{name}={date(-1)}&round=barrel")
        == "400000.00 -240000.00 -160000.00"
    }

    repriced = venture.lawyer.get("/partners/2/statement?price=78.50&round=barrel")
    expect repriced.json_at("settlement.would_receive") == "7850000.00"
  })
}

table Route | path: Str               | takes: Str {
  positions | "/positions"            | "on round"
  schedule  | "/schedule"             | "days daily_production"
  statement | "/partners/1/statement" | "price round"
}

type Word = on | round | days | daily_production | price | id | date
type Slip = capitals | indented | bracketed | dotted
type Value = left_out | empty | five | today

data Asked { word: Word, slip: Slip?, value: Value }
type Query = List<Asked> where it.size <= 4

fn Asked.name(self) -> Text {
  match @slip {
    none => "{@word}"
    some(:capitals) => @word.name.upper_ascii()
    some(:indented) => " {@word}"
    some(:bracketed) => "{@word}[]"
    some(:dotted) => "{@word}.é"
  }
}

fn Asked.written(self) -> Text {
  @name().percent_encode() + match @value {
    :left_out => ""
    :empty => "="
    :five => "=5"
    :today => "=2027-03-01"
  }
}

test "positions, schedules and statements ignore no query name, whatever else is wrong" (
  query: Query,
) {
  set_time_limit(5m)
  with_server(() => {
    lawyer = new_venture(running).lawyer
    for route in Route.all {
      reply = lawyer.get("{route.path}?{query.map(asked => asked.written()).join("&")}")
      match query.first_where(asked => not route.takes.words().has(asked.name())) {
        some(unknown) => expect_unknown(reply, unknown.name())
        none => { expect not reply.contains("unknown_name") }
      }
    }
  })
}
