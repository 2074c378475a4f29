// A partner's statement: where it stands, why its turn falls where it does, and what a settlement
// would be worth.
import error
import format { Flat }
import json { Json }
import time { Date }
import server/db { Tx }
import server/http
import server/verbs { Verbs }
import ./access { StatementReader }
import ./books { Cargo }
import ./forecast { Forecast }
import ./history { History }
import ./ledger { Seat }
import ./positions { Figures, Unit }
import ./records
import ./reported
import ./schedule { Offer, Schedule }
import ./schedule_routes { Window }
import ./turn { Bar, Breach, Rules }
import ./units { Barrels, Price, Usd }
import ./warnings { LostTurn, Warnings }
import ./wire

pub fn add_routes(edit router: http.Router<Text>) {
  router.query("GET /partners/:id/statement", show_statement)
}

data Statement {
  on: Date,
  reported_through: Date?,
  summary: Text,
  figures: Figures,
  limit_ahead: Barrels,
  settlement: Settlement,
  turn: Turn?,
  waits_for: List<Wait>,
  past_cargoes: List<PastCargo>,
}

Statement is Json { writes_null = true }

data StatementQuery is http.Query { price: Price? = none, round: Unit?? = none }

fn show_statement(
  reader: StatementReader,
  edit tx: Tx,
  request: http.Request,
  sent: http.Later<StatementQuery>,
) -> Statement {
  // The turn's window doesn't span a change in the agreement without saying so.
  claim if succeeds and result.turn is some(own) {
    Window { ready_on, load_by, agreement_changes_on, .. } = own.window.value
    last records.load returned history
      and warnings.is_first_change(history.agreement, ready_on, load_by, agreement_changes_on)
  }

  // It says how far the reports go.
  claim if succeeds {
    last records.load returned history
      and reported.is_last_day(history.movements, result.reported_through)
  }

  query = wire.read_strict_query(request, sent)
  unit = positions.unit_of(query.round)
  history = records.load(edit tx)
  seat = error.found(history.partners.find_where(partner => partner.id == reader.partner_id))
  forecast = schedule_routes.load_forecast(edit tx, history, schedule.max_days)
  Forecast { today, ledger, planned, .. } = forecast
  terms = history.agreement.terms_on(today) else panic("there's no schedule without terms")

  figures = positions.figures_of(history, ledger, today, unit)[seat]
  own_offer = planned.offers.find_where(offer => offer.lifter == seat)
  earlier = planned.offers[..own_offer else planned.offers.size]
  waits_for = earlier.map(offer => wait_for(history, offer, seat))
  found = own_offer.map(at => warnings.on_offer(history, forecast, at)) else Warnings {}
  turn = own_offer.map(at => turn_at(history, planned, at, seat, found))
  reported_through = reported.last_day(history.movements)
  sentences = summarize(figures, turn, waits_for, planned.through)
    + word_warnings(history, reported_through, found)

  Statement {
    on: today,
    reported_through,
    summary: sentences.join(" "),
    figures,
    limit_ahead: terms.limit_ahead,
    settlement: settle(figures.position, query.price else terms.settlement_price),
    turn,
    waits_for,
    past_cargoes: past_cargoes(history, seat),
  }
}

// ## A settlement

// It brings the partner level in cash. Its oil in the tanks stays its own.
data Settlement { price: Usd, would_receive: Usd, would_pay: Usd }

fn settle(position: Barrels, price: Price) -> Settlement {
  // Only a partner that's behind is paid, and only one that's ahead pays.
  claim result.would_receive >= 0 and (position < 0 or result.would_receive == 0)
  claim result.would_pay >= 0 and (position > 0 or result.would_pay == 0)

  // The amount is the position at that price, to the nearest cent.
  claim -50
    <= (result.would_pay - result.would_receive).units * 100 - position.units * price.units
    <= 50

  // Whole barrels are valued exactly.
  claim if position.units % 100 == 0 {
    (result.would_pay - result.would_receive).units * 100 == position.units * price.units
  }

  value = price.mul(position, :half_even) else panic("no position is worth 92 quadrillion dollars")
  Settlement { price, would_receive: max(-value, 0), would_pay: max(value, 0) }
}

// ## The turn

data Turn {
  place: Int,  // It's 1 for the next cargo.
  window: Flat<Window>,
  barrels: Barrels,
  position_before: Barrels,
  position_after: Barrels,
}

fn turn_at(history: History, planned: Schedule, at: Size, seat: Seat, found: Warnings) -> Turn {
  offer = planned.offers[at]
  Turn {
    place: planned.offers[..=at].count(each => each.lifter is not none),
    window: Flat(Window(history, offer, found)),
    barrels: offer.barrels,
    position_before: offer.standings[seat].position,
    position_after: offer.standings[seat].position_after,
  }
}

// Why a cargo doesn't go to the statement's partner.
type WaitReason = barred(Bar) | further_behind | tie

// A reply gives a bar by its own name.
WaitReason is StandIn {
  fn stand_in(self) -> Text {
    if self is :barred(bar) { bar.name } else { @name }
  }

  fn from_stand_in(take name: Text) -> WaitReason? {
    match name {
      "further_behind" => :further_behind
      "tie" => :tie
      else => :barred(try Bar.from_name(name))
    }
  }
}

table words_for(reason: WaitReason) -> Str {
  :further_behind      => "another partner is further behind"
  :tie                 => "a tie goes to whoever has produced more, and then to the first registered"
  :barred(:over_limit) => "taking it would put this partner further ahead than the limit"
  :barred(:no_share)   => "this partner has no share, and too little oil left for a cargo"
  :barred(:passed)     => "this partner has passed that day"
}

// A cargo that's offered before the partner's own.
data Wait {
  ready_on: Date,
  goes_to: Int?,  // It's none if nobody is eligible.
  their_position: Barrels?,
  position: Barrels,
  position_if_taken: Barrels,
  reason: WaitReason,
}

Wait is Json { writes_null = true }

fn wait_for(history: History, offer: Offer, seat: Seat) -> Wait {
  own = offer.standings[seat]
  their_position = offer.lifter.map(lifter => offer.standings[lifter].position)
  reason: WaitReason = match own.bar {
    some(bar) => :barred(bar)
    none => if their_position == own.position { :tie } else { :further_behind }
  }

  Wait {
    ready_on: offer.ready_on,
    goes_to: offer.lifter.map(lifter => history.partners[lifter].id),
    their_position,
    position: own.position,
    position_if_taken: own.position_after,
    reason,
  }
}

// Each reason that a statement gives is true, of any offer that `schedule.plan` can make.
pub proof fn reasons_are_true(history: History, offer: Offer, rules: Rules, seat: Seat) {
  require offer.is_in_turn(rules)
    and seat < rules.shares.size == history.partners.size
    and offer.lifter != seat

  spec wait = wait_for(history, offer, seat)
  spec holding = offer.before.holdings[seat]

  claim wait.position == holding.loaded - holding.supplied
  claim match wait.reason {
    :further_behind =>
      offer.lifter is some(lifter) and offer.before.holdings[lifter].position() < wait.position
    :tie => offer.lifter is some(lifter)
      and offer.before.holdings[lifter].position() == wait.position
      and offer.before.holdings[lifter].produced >= holding.produced
      and (offer.before.holdings[lifter].produced > holding.produced or lifter < seat)
    :barred(:over_limit) => wait.position_if_taken > rules.terms.limit_ahead
    :barred(:no_share) => rules.shares[seat] == 0 and holding.untaken() < offer.barrels
    :barred(:passed) =>
      offer.passing.has(seat) and wait.position_if_taken <= rules.terms.limit_ahead
  }
}

fn summarize(figures: Figures, turn: Turn?, waits_for: [Wait], through: Date) -> List<Text> {
  amount = figures.position.abs().text().with_commas()
  standing = if figures.position == 0 {
    "level"
  } else {
    "{amount} barrels {if figures.position > 0 { "ahead" } else { "behind" }}"
  }

  when = match turn {
    some(own) =>
      "Its turn is cargo {own.place} in the schedule, ready on {own.window.value.ready_on}."
    none => "It has no turn in the forecast, which runs to {through}."
  }

  why = if waits_for.first() is some(first) {
    "It doesn't get the cargo of {first.ready_on}, because {words_for(first.reason)}."
  } else if turn is not none {
    "No eligible partner is further behind."
  } else {
    "The tanks won't hold a whole cargo by then."
  }

  ["{figures.name} is {standing}.", when, why]
}

// The sentences that end a summary.
fn word_warnings(history: History, reported_through: Date?, found: Warnings) -> List<Text> {
  var sentences = List<Text>()
  if found.lost_turn is some(LostTurn { on, cause }) {
    sentences.push(match cause {
      :pass => "Because of a pass, this turn may be lost on {on}."
      :forecast => "On the forecast, this turn is lost on {on}."
    })
  }

  if not found.close_to.is_empty() {
    sentences.push("Another partner is within a barrel, so an earlier ship may change this turn.")
  }

  // The reports up to a loading's day decide whose oil it took.
  if reported_through is some(day)
      and history.movements.any(each => each.kind is :loading(_) and each.day > day) {
    sentences.push("Production is only reported through {day}, so this position may change.")
  }

  if found.agreement_changes_on is some(day) {
    sentences.push(
      "The agreement changes on {day}, so a ship that loads from then on is judged afresh."
    )
  }

  sentences
}

// ## How the position came about

data PastCargo {
  id: Int,
  day: Date,
  loaded_by: Int,
  barrels: Barrels,
  supplied: Barrels,  // the part of it that was this partner's oil
  position_after: Barrels,
  passing: List<Int>,
  entitled: Int?,
  breach: Breach?,
}

PastCargo is Json { writes_null = true }

spec fn show_each(lines: [PastCargo], cargoes: [Cargo], seat: Seat) -> Bool {
  lines.size == cargoes.size and every at, line in lines {
    line.id == cargoes[at].id
      and line.breach == cargoes[at].verdict.breach
      and line.position_after.units == books.position_from(cargoes[..at + 1], seat)
  }
}

fn past_cargoes(history: History, seat: Seat) -> List<PastCargo> {
  // It hides no breach, and its running total is the one that makes up the partner's position.
  claim if succeeds {
    history.cargoes() returns cargoes and show_each(result, cargoes, seat)
  }

  cargoes = history.cargoes()
  var position: Barrels = 0, lines = List<PastCargo>()
  for done, cargo in cargoes {
    invariant show_each(lines, cargoes[..done], seat)
    invariant position.units == books.position_from(cargoes[..done], seat)

    if cargo.lifter == seat { position += cargo.barrels }
    position -= cargo.parts[seat]
    lines.push(PastCargo {
      id: cargo.id,
      day: cargo.day,
      loaded_by: history.partners[cargo.lifter].id,
      barrels: cargo.barrels,
      supplied: cargo.parts[seat],
      position_after: position,
      passing: history.ids_of(cargo.passing),
      entitled: cargo.verdict.entitled.map(entitled => history.partners[entitled].id),
      breach: cargo.verdict.breach,
    })
  }

  lines
}
