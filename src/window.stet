// Finds the day of a cargo's window on which its partner loses the turn.
import time { Date }
import ./agreement { Agreement }
import ./forecast { Forecast }
import ./history { History }
import ./ledger { Ledger, Seat, is_produced }
import ./passes { Passes }
import ./schedule { Offer }
import ./turn { Rules, is_next }
import ./units { Share, Volume }

// How many days after `ready_on` the forecast is searched. A pass is found however far off it is.
const days_searched = 60

pub type Cause = pass | forecast
pub data LostTurn { on: Date, cause: Cause }

// Returns when the turn is lost, if it is, for each of `planned.offers[from..to]`.
pub fn lost_turns(history: History, forecast: Forecast, from: Size, to: Size) -> List<LostTurn?> {
  Forecast { passes, outlook, planned, .. } = forecast
  if from == to { return [] }
  offers = planned.offers[..to]

  // The windows overlap, so each day's rules are only looked up once.
  start = offers[0].ready_on
  end = days_after(offers[to - 1].ready_on, days_searched)
  days = start.through(end)
  passing = days.map(day => passes.on(day))
  calendar = List.filled_by(days.size, at => rules_on(history.agreement, days[at], passing[at]))

  // The schedule adds its estimates after all that's recorded. A real report goes before the losses
  // and loadings of its day and later ones, which can leave other positions to judge a ship by.
  var ledger = history.plus(planned.estimates).ledger_on(start), reached = start
  var lost = List<LostTurn?>()
  for at, offer in offers {
    for estimate in planned.estimates.filter(each => reached < each.day <= offer.ready_on) {
      ledger.produce(estimate.barrels, calendar[days_between(start, estimate.day)].shares)
    }

    reached = offer.ready_on
    if at >= from {
      ahead = calendar[days_between(start, offer.ready_on)..]
      lost.push(lost_turn(offer, ledger, passes, outlook.daily_production, ahead))
    }

    if offer.lifter is some(lifter) { ledger.load(lifter, offer.barrels) }
  }

  lost
}

fn days_after(first: Date, days: Int) -> Date {
  first.plus_days(days) else panic("a schedule ends within a few years")
}

fn days_between(first: Date, last: Date) -> Int { last.day_number() - first.day_number() }

// `ready` is the ledger when the cargo is ready, and `ahead` has the rules from that day on.
fn lost_turn(
  offer: Offer,
  ready: Ledger,
  passes: Passes,
  daily: Volume,
  ahead: [Rules],
) -> LostTurn? {
  length = offer.load_by.map(last => days_between(offer.ready_on, last)) else days_searched
  days = ahead[..=min(length, days_searched)]
  refused_on =
    first_refusal(ready, try offer.lifter, daily, days).map(at => days_after(offer.ready_on, at))

  // If both fall on one day, the pass is the cause.
  if offer.lost_to_a_pass_on(passes) is some(on) and on <= (refused_on else on) {
    return LostTurn { on, cause: :pass }
  }

  LostTurn { on: try refused_on, cause: :forecast }
}

fn rules_on(agreement: Agreement, day: Date, passing: [Seat]) -> Rules {
  shares = agreement.shares_on(day) else panic("there's no offer without owners")
  terms = agreement.terms_on(day) else panic("there's no offer without terms")
  Rules { shares, passing, terms }
}

// Finds the first of `days` on which `lifter` would be refused a standard cargo, if no other ship
// loads. `ready` already has the first day's oil.
fn first_refusal(ready: Ledger, lifter: Seat, daily: Volume, days: [Rules]) -> Size? {
  // The turn lasts until that day, and no longer.
  claim every at in 0..(result else days.size) {
    at < days.size
      and filled(ready, daily, days, at) is some(ledger)
      and has_turn(ledger, days[at], lifter)
  }

  claim if result is some(at) {
    at < days.size
      and filled(ready, daily, days, at) is some(ledger)
      and not has_turn(ledger, days[at], lifter)
  }

  var ledger = copy ready
  for at, rules in days {
    invariant filled(ready, daily, days, at - 1) == ledger

    if at > 0 { ledger.produce(daily, rules.shares) }
    cargo = rules.terms.cargo_size
    if cargo > ledger.stock or turn.next_lifter(ledger, rules, cargo) != lifter { return at }
  }

  none
}

// Whether the tanks hold a standard cargo, and `lifter` is the eligible partner furthest behind.
spec fn has_turn(ledger: Ledger, rules: Rules, lifter: Seat) -> Bool {
  rules.terms.cargo_size <= ledger.stock
    and rules.shares.size == ledger.holdings.size
    and is_next(ledger, rules, rules.terms.cargo_size, lifter)
}

// The ledger on `days[at]`, if each day after the first has added `daily`.
spec fn filled(ready: Ledger, daily: Volume, days: [Rules], at: Int) -> Ledger? {
  if at <= 0 { return ready }
  produced(try filled(ready, daily, days, at - 1), daily, (try days.get(at)).shares)
}

// A spec function can only call code through a function whose result is optional.
fn produced(ledger: Ledger, barrels: Volume, shares: [Share]) -> Ledger? {
  claim result is some(after) and is_produced(ledger, barrels, shares, after)

  var next = copy ledger
  next.produce(barrels, shares)
  next
}
