// Production reports and losses.
import tasks
import server/scenarios { Reply, kill, start, wait }
import ../main { with_server }
import ../units { Barrels }
import ./clients { at_once, column, refusal }
import ./exact_model { date }
import ./ventures { Setup, insert_old_report, new_venture, owned, two_partners }

with scenarios

test "production and losses are shared out, and put nobody ahead" {
  with_server(() => {
    venture = new_venture(owned)
    expect venture.report(-28, 1000).status() == 201
    expect venture.lose(-28, 10.50).status() == 201

    expect venture.figures("produced") == "500.00 300.00 200.00"
    expect venture.figures("lost") == "5.25 3.15 2.10"
    expect venture.figures("position") == "0.00 0.00 0.00"
    expect venture.lawyer.get("/positions").json_at("stock") == "989.50"
    expect column(venture.lawyer.get("/movements"), "items", "kind") == `"production" "loss"`
    expect venture.lawyer.get("/movements?from={date(-27)}").int_at("items.size") == 0
  })
}

test "a backdated sale moves only the oil produced from its date" {
  with_server(() => {
    venture = new_venture(owned)
    for day in [-28, -27] { _ = venture.report(day, 1000) }
    before = venture.lawyer.get("/positions?on={date(-28)}").body

    expect venture.own_by_id(-27, [(1, 50), (3, 50)]).status() == 201
    expect venture.figures("produced") == "1000.00 300.00 700.00"
    expect venture.figures("percent") == "50.000000 0.000000 50.000000"
    expect venture.lawyer.get("/positions?on={date(-28)}").body == before
  })
}

test "an entry that can't be true is refused" {
  with_server(() => {
    venture = new_venture(owned)
    _ = venture.report(-28, 100)
    for day in -27..=-24 { _ = venture.report(day, 0) }
    _ = venture.lose(-24, 60)
    _ = venture.report(-23, 100)

    expect refusal(venture.report(-28, 100)) == "409 already_reported"
    expect refusal(venture.report(-60, 100)) == "409 no_owners"
    expect refusal(venture.lose(-23, 140.01)) == "409 not_enough_oil"

    // There was enough on its own day, but the later loss would then be short.
    expect venture.lose(-27, 50).text_at("error")
      == "More oil would leave the tanks on {date(-24)} than they held."
    for barrels in ["-1", "0.001", "10000000.01"] {
      body = "\{\"day\":\"{date(-22)}\",\"barrels\":{barrels}}"
      expect venture.terminal.post("/production", body).status() == 400
    }

    expect venture.lawyer.get("/movements").int_at("items.size") == 7
  })
}

test "a day can be reported once it has begun in Nigeria" {
  with_server(() => {
    venture = new_venture(owned)
    wait(13h + 50m)
    expect refusal(venture.report(1, 1)) == "400 future_day"
    wait(20m)  // It's now 23:10 UTC.
    expect venture.report(1, 1).status() == 201
  })
}

test "two losses at once can't both take the last of the oil" {
  with_server(() => {
    venture = new_venture(owned)
    _ = venture.report(-28, 100)
    statuses = tasks.map_index(2, _ => venture.lose(-28, 60).status())
    expect statuses.sorted() == [201, 409]
  })
}

// ## Skipped days

const unreported = Setup { ..two_partners, capacity: 2_000_000, reported: none }

// Expects a refusal for a skipped day, whose message names these days.
fn expect_skipped(reply: Reply, named: [Int]) {
  expect reply.status() == 409 and reply.text_at("code") == "day_skipped"
  for day in named { expect reply.text_at("error").contains("{date(day)}") }
}

test "a report that skips a day is refused, and the tanks are still said to be full" {
  with_server(() => {
    venture = new_venture(unreported)
    for day in -15..=-4 { expect venture.report(day).status() == 201 }

    skipping = venture.report(0)
    expect venture.schedule().json_at("tanks_full_on") == "\"{date(-2)}\""
    expect venture.schedule().json_at("shut_in") == "400000.00"
    expect venture.stock() == "1800000.00"
    expect_skipped(skipping, [-15, -4])

    for (day, barrels) in [(-3, 150_000), (-2, 50_000), (-1, 0), (0, 0)] {
      expect venture.report(day, Barrels(barrels)).status() == 201
    }

    expect venture.stock() == "2000000.00" and venture.schedule().json_at("tanks_full_on") == "null"

    expect_skipped(venture.report(-17), [-15, 0])
    for day in [-16, -17] { expect venture.report(day).status() == 201 }
    expect refusal(venture.report(-10)) == "409 already_reported"
    expect refusal(venture.report(2)) == "400 future_day"
    expect refusal(venture.report(-31)) == "409 no_owners"
  })
}

test "two first reports at once can't leave days between them" {
  with_server(() => {
    venture = new_venture(unreported)
    expect at_once(at => venture.report([-5, 0][at])) == ["409 day_skipped", "ok"]
    expect venture.stock() == "150000.00"
  })
}

test "a database with skipped days gives no schedule or statement until they're reported" {
  with_server(() => {
    venture = new_venture(unreported)
    for day in [-5, -4, 0] { insert_old_report(day) }
    kill()
    start([])

    expect venture.stock() == "450000.00" and venture.lose(0, 100).status() == 201
    expect_skipped(venture.report(-2), [-5, 0])
    for day in [-1, -2, -3] {
      for reply in [venture.schedule(), venture.statement(1)] { expect_skipped(reply, [-3]) }
      expect venture.report(day).status() == 201
    }

    expect venture.schedule().status() == 200 and venture.statement(1).status() == 200
  })
}

test "a skipped day is the last reason to refuse a schedule or a statement" {
  with_server(() => {
    venture = new_venture(owned)
    for day in [-2, 0] { insert_old_report(day) }
    path = each("/schedule", "/partners/1/statement")

    expect refusal(venture.lawyer.get(path)) == "409 no_capacity"
    _ = venture.set_capacity(1000)
    expect refusal(venture.lawyer.get(path)) == "409 no_terms"
    _ = venture.agree(-59, 600)
    expect venture.statement(4).status() == 404
    expect_skipped(venture.lawyer.get(path), [-1])
  })
}

type Lately = Int where -7 <= it <= 0
type OldReports = List<Lately> where it.size <= 3
type NewReports = List<Lately> where it.size <= 12

// The days between the first and the last that aren't among them.
fn missing_from(days: [Int]) -> List<Int> {
  first = days.min() else return []
  List.filled_by((days.max() else first) - first, at => first + at).filter(day => not days.has(day))
}

fn gaps_in(days: [Int]) -> Int { missing_from(days).count(day => days.has(day - 1)) }

// The wells give 150,000 barrels every day, the tanks hold three days' worth, and no ship can load.
fn check_every_day_counts(stored: [Lately], sent: [Lately]) {
  with_server(() => {
    venture = new_venture(Setup { ..unreported, capacity: 450_000 })
    expect venture.agree(-30, 0, 950_000).status() == 201
    var days: List<Int> = Set.of(stored).keys().map(day => Int(day))
    for day in days { insert_old_report(day) }

    for day in sent {
      reply = venture.report(day)
      opens_gap = gaps_in(days + [Int(day)]) > gaps_in(days)
      if reply.status() == 201 { days.push(day) }
      (first, last) = (days.min() else panic("one is accepted"), days.max() else panic("one is"))

      planned = venture.schedule()
      if planned.status() == 200 {
        // Oil that has been reported counts as stored, even beyond the capacity.
        expect planned.json_at("shut_in") == "{(10 - max(first + 2, last)) * 150_000}.00"
        expect planned.text_at("tanks_full_on") == "{date(max(first + 3, last))}"
      } else {
        expect_skipped(planned, [missing_from(days).first() else panic("no day is skipped")])
      }

      if opens_gap {
        expect_skipped(reply, [first, last])
      } else {
        expect reply.status() == 201 or refusal(reply) == "409 already_reported"
      }

      expect days.has(day) != opens_gap and venture.stock() == "{days.size * 150_000}.00"
    }
  })
}

test "in whatever order reports come, a schedule accounts for every day's oil" (
  stored: OldReports,
  sent: NewReports,
) {
  set_time_limit(5m)
  check_every_day_counts(stored, sent)
}

// Generated reports seldom cover so many days in a row.
test "a schedule accounts for every day's oil once the reports overfill the tanks" {
  check_every_day_counts([-6, -3], [0, -4, -5, -7, -1, -2, -1, 0])
}
