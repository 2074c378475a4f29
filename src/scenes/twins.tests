// Compares the server with exact_model.tests. Each step is taken by both, and every reply has to
// match exactly.
import json
import server/scenarios { Reply, kill, start, wait }
import ../main { with_server }
import ./clients { refusal }
import ./drawn {
  DaysAgo, DaysAhead, DaysFromNow, PartnerId, Recent, Small, Soon, Split, as_shares, index_of,
  percents,
}
import ./exact_model as plain { Deal, Entry, Refused, Sale, amount, date }
import ./ventures { Venture, listed, new_venture, send_pass, unowned }

with scenarios

type Lifter = entitled | partner(PartnerId)
type CargoKind = standard | short | heavy | whole_stock

type Step =
  | report(DaysAgo, Small)
  | spill(DaysAgo, Small)
  | sail(Lifter, CargoKind, DaysAgo, has_exception: Bool)
  | sail_in_turn
  | correct(Recent, Small)
  | cancel(Recent)
  | sell(Split, DaysFromNow)
  | admit_partner(DaysFromNow)
  | withdraw_sale(Recent)
  | agree(DaysFromNow, limit: Small, cargo: Small)
  | withdraw_deal(Recent)
  | pass(PartnerId, from: DaysAhead, more: DaysAhead)
  | withdraw_pass(Recent)
  | resize_tanks(Small)
  | sleep
  | crash

type Steps = List<Step> where it.size <= 20

// The server, and the model that it's compared with.
data Twins {
  venture: Venture,
  model: plain.Model = plain.Model {},
  bills: Int = 0,
  refusals: Set<Text> = Set(),
}

// Expects the reply that the model gives to `change`, and keeps the change if it's accepted.
fn Twins.settle(edit self, reply: Reply, status: Int, change: fn(edit plain.Model) fails Refused) {
  var changed = copy @model
  _ = {
    change(edit changed)
    changed.books(changed.today)
  } catch refused {
    expect refusal(reply) == "409 {refused.code}"
    @refusals.add(refused.code)
    return
  }

  expect reply.status() == status
  @model = changed
}

fn id_of(reply: Reply) -> Int {
  if reply.status() == 201 { reply.int_at("id") } else { 0 }
}

fn Twins.enter(
  edit self,
  days_ago: Int,
  kind: plain.Kind,
  barrels: Int,
  has_exception: Bool = false,
) {
  day = @model.today - days_ago
  @bills += 1
  reply = match kind {
    :production => @venture.report(day, amount(barrels))
    :loss => @venture.lose(day, amount(barrels))
    :loading(partner) => @venture.load(
      "B{@bills}",
      day,
      partner + 1,
      amount(barrels),
      if has_exception { "Why" } else { none },
    )
  }

  @settle(
    reply,
    201,
    model => model.record(Entry { id: id_of(reply), day, kind, barrels }, has_exception),
  )
}

fn Twins.sail(edit self, lifter: Lifter, cargo: CargoKind, days_ago: Int, has_exception: Bool) {
  standard = @model.deal(@model.today - days_ago)?.cargo else 60_000
  barrels = match cargo {
    :standard => standard
    :short => standard / 3
    :heavy => standard + 25_001
    :whole_stock => max(@model.books(@model.today).stock(), 1)
  }

  partner = if lifter is :partner(id) { id - 1 } else { @model.entitled() else 0 }
  @enter(days_ago, :loading(partner), barrels, has_exception)
}

fn Twins.correct(edit self, recent: Recent, barrels: Int) {
  at = index_of(recent, @model.entries.size) else return
  @settle(
    @venture.correct(@model.entries[at].id, amount(barrels)),
    201,
    model => model.entries[at].barrels = barrels,
  )
}

// Leaves out the partners that have no share.
fn Twins.sell(edit self, days_from_now: Int, shares: [Int]) {
  day = @model.today + days_from_now
  reply = @venture.own_by_id(day, listed(as_shares(shares)).filter(share => share.1 > 0))
  @settle(reply, 201, model => model.sales.push(Sale { id: id_of(reply), day, percents: shares }))
}

fn Twins.agree(edit self, days_from_now: Int, limit: Int, cargo: Int, markup: Int = 0) {
  cents = 7_050 + limit / 400 + markup
  deal = Deal { day: @model.today + days_from_now, limit, cargo, cents }
  body = json.object()
    .put("effective_on", "{date(deal.day)}")
    .put("limit_ahead", amount(limit))
    .put("cargo_size", amount(cargo))
    .put("settlement_price", amount(deal.cents))
  reply = @venture.lawyer.post("/terms", body.finish())
  @settle(reply, 201, model => model.deals.push(Deal { ..deal, id: id_of(reply) }))
}

fn Twins.pass(edit self, partner_id: Int, days_ahead: Int, more: Int) {
  from = @model.today + days_ahead
  reply = send_pass(@venture.lawyer, partner_id, from, from + more)
  days = List.filled_by(more + 1, at => from + at)
  @settle(reply, 201, model => model.pass(plain.Pass {
    id: id_of(reply),
    partner: partner_id - 1,
    days,
  }))
}

fn Twins.withdraw_pass(edit self, recent: Recent) {
  at = index_of(recent, @model.passes.size) else return
  reply = @venture.lawyer.delete("/passes/{@model.passes[at].id}")
  if @model.passes[at].is_withdrawn {
    expect reply.status() == 404
  } else {
    @settle(reply, 204, model => model.withdraw_pass(at))
  }
}

fn Twins.take_step(edit self, step: Step) {
  match step {
    :report(days_ago, size) => @enter(days_ago, :production, size * 10_137)
    :spill(days_ago, size) => @enter(days_ago, :loss, size * size * 1_111)
    :sail(lifter, cargo, days_ago, has_exception) => @sail(lifter, cargo, days_ago, has_exception)
    :sail_in_turn => @sail(:entitled, :standard, 0, false)
    :correct(recent, size) => @correct(recent, size * 10_003)
    :cancel(recent) => @correct(recent, 0)
    :sell(split, days_from_now) => @sell(days_from_now, percents(split))
    :admit_partner(days_from_now) => {
      @model.partners += 1
      name = json.object().put("name", "Partner {@model.partners}").finish()
      expect @venture.lawyer.post("/partners", name).int_at("id") == @model.partners
      @sell(days_from_now, [40, 20] + List.filled(@model.partners - 3, 0) + [40])
    }
    :withdraw_sale(recent) => if index_of(recent, @model.sales.size) is some(at) {
      reply = @venture.lawyer.delete("/ownership/{@model.sales[at].id}")
      @settle(reply, 204, model => _ = model.sales.remove(at))
    }
    :agree(days_from_now, limit, cargo) =>
      @agree(days_from_now, (limit - 1) * 10_000, 20_000 + cargo * 10_000)
    :withdraw_deal(recent) => if index_of(recent, @model.deals.size) is some(at) {
      reply = @venture.lawyer.delete("/terms/{@model.deals[at].id}")
      @settle(reply, 204, model => _ = model.deals.remove(at))
    }
    :pass(partner_id, days_ahead, more) => @pass(partner_id, days_ahead, more)
    :withdraw_pass(recent) => @withdraw_pass(recent)
    :resize_tanks(size) => {
      @model.capacity = size * 30_000
      expect @venture.set_capacity(amount(@model.capacity)).status() == 204
    }
    :sleep => {
      wait(24h)
      @model.today += 1
    }
    :crash => {
      kill()
      start([])
    }
  }
}

fn expect_same<T: json.Json + Equal + Owned>(reply: Reply, modeled: fn() -> T fails Refused) {
  expected = modeled() catch refused {
    expect refusal(reply) == "409 {refused.code}"
    return
  }

  expect json.decode<T>(reply.body) == expected
}

// `count` varies the day, the rate and the partner that are asked about.
fn Twins.compare(self, count: Int) {
  lawyer = @venture.lawyer
  expect_same(lawyer.get("/positions"), () => @model.positions(@model.today))
  expect_same(
    lawyer.get("/positions?round=barrel"),
    () => @model.positions(@model.today, is_rounded: true),
  )

  earlier = @model.today - 1 - count % 9
  expect_same(lawyer.get("/positions?on={date(earlier)}"), () => @model.positions(earlier))

  expect_same(lawyer.get("/schedule?days=15"), () => @model.forecast(15, none))
  daily = count % 4 * 30_000
  expect_same(
    lawyer.get("/schedule?days={count}&daily_production={amount(daily)}"),
    () => @model.forecast(count, daily),
  )

  partner = count % @model.partners
  expect_same(@venture.statement(partner + 1), () => @model.statement(partner))
  expect_same(
    @venture.rounded_statement(partner + 1),
    () => @model.statement(partner, is_rounded: true),
  )
}

// The tanks hold about four cargoes, and the last two days haven't been reported.
fn twins_after(steps: [Step]) -> Twins {
  var twins = Twins { venture: new_venture(unowned) }
  twins.sell(-7, percents(:first))
  twins.agree(-7, 40_000, 60_000)
  twins.take_step(:resize_tanks(9))
  for days_ago in 2..=7 {
    twins.enter(days_ago, :production, 36_001 + days_ago * 1_000)
  }

  for count, step in steps {
    twins.take_step(step)
    twins.compare(count)
  }

  twins
}

test "the server agrees with an exact model" (steps: Steps) {
  set_time_limit(5m)
  with_server(() => _ = twins_after(steps))
}

// With so few days and values, entries often replace, repeat or undo each other.
type Amendment =
  | sell(Soon, is_even: Bool)
  | agree(Soon, is_stricter: Bool, is_smaller: Bool, is_dearer: Bool)
  | withdraw_sale(Recent)
  | withdraw_deal(Recent)

type Amendments = List<Amendment> where it.size <= 8

test "the exact model agrees on each window, whatever the lawyers enter for the days ahead" (
  amendments: Amendments,
) {
  set_time_limit(5m)
  with_server(() => {
    var twins = twins_after([])
    for count, amendment in amendments {
      match amendment {
        :sell(day, is_even) => twins.sell(day, percents(if is_even { :even } else { :first }))
        :agree(day, is_stricter, is_smaller, is_dearer) => twins.agree(
          day,
          if is_stricter { 35_000 } else { 40_000 },
          if is_smaller { 50_000 } else { 60_000 },
          markup: if is_dearer { 1 } else { 0 },
        )
        :withdraw_sale(recent) => twins.take_step(:withdraw_sale(recent))
        :withdraw_deal(recent) => twins.take_step(:withdraw_deal(recent))
      }

      twins.compare(count)
    }
  })
}

// Under a high limit, passes alone decide the turn, and they often meet, overlap and end.
type Move =
  | pass(PartnerId, from: DaysAhead, more: DaysAhead)
  | withdraw_pass(Recent)
  | sail(Lifter, DaysAgo, has_exception: Bool)
  | sleep

type Moves = List<Move> where it.size <= 12

test "the exact model agrees on each turn and verdict, whoever passes" (
  is_limit_high: Bool,
  moves: Moves,
) {
  set_time_limit(5m)
  with_server(() => {
    var twins = twins_after([])
    if is_limit_high { twins.agree(-7, 200_000, 60_000) }
    for count, move in moves {
      twins.take_step(match move {
        :pass(partner_id, from, more) => :pass(partner_id, from, more)
        :withdraw_pass(recent) => :withdraw_pass(recent)
        :sail(lifter, days_ago, has_exception) => :sail(lifter, :short, days_ago, has_exception)
        :sleep => :sleep
      })

      twins.compare(count)
    }
  })
}

// Generated steps seldom reach some of these.
test "the exact model agrees on each kind of refusal" {
  with_server(() => {
    twins = twins_after([
      :report(2, 1),
      :withdraw_sale(0),
      :sail(:partner(2), :short, 0, false),
      :sail(:partner(3), :heavy, 0, false),
      :sail_in_turn,
      :sail(:partner(2), :short, 1, false),
      :withdraw_deal(0),
      :sell(:second_leaves, -8),
      :withdraw_sale(1),
      :sail(:partner(2), :short, 0, false),
      :sail(:partner(2), :whole_stock, 1, true),
      :correct(2, 1),
      :cancel(0),
      :admit_partner(-3),
      :agree(0, 2, 1),
      :sleep,
      :report(0, 9),
      :report(2, 9),
      :report(1, 9),
      :report(0, 9),
      :sail_in_turn,
      :spill(3, 9),
      :resize_tanks(1),
      :agree(0, 9, 1),
      :pass(1, 0, 2),
      :pass(1, 2, 0),
      :sail(:partner(1), :short, 0, false),
      :withdraw_pass(0),
      :withdraw_pass(0),
    ])

    expect twins.refusals.keys().sorted() == [
      "already_passed", "already_reported", "day_skipped", "no_owners", "no_share", "no_terms",
      "not_enough_oil", "out_of_order", "out_of_turn", "over_limit", "passed",
    ]
  })
}
