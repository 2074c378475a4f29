// The warnings on a scheduled cargo. Its partner is the one entitled on `ready_on`, but a ship is
// judged on the day that it loads.
part warnings_rules, proofs/warnings

import time { Date }
import ./agreement { Agreement, Dated, is_in_force }
import ./forecast { Forecast }
import ./history { History }
import ./ledger { Ledger, Seat, is_produced }
import ./passes { Passes }
import ./schedule { Offer, Schedule }
import ./turn { Rules, is_next }
import ./units { Share, Volume }

// ## A turn that is lost

// How many days after `ready_on` the forecast is searched. A pass is found however far off it is.
const days_searched = 60

pub type Cause = pass | forecast
pub data LostTurn { on: Date, cause: Cause }

// Returns when the turn is lost, if it is, for each of `planned.offers[from..to]`.
pub fn lost_turns(history: History, forecast: Forecast, from: Size, to: Size) -> List<LostTurn?> {
  Forecast { passes, outlook, planned, .. } = forecast
  if from == to { return [] }
  offers = planned.offers[..to]

  // The windows overlap, so each day's rules are only looked up once.
  start = offers[0].ready_on
  end = days_after(offers[to - 1].ready_on, days_searched)
  days = start.through(end)
  passing = days.map(day => passes.on(day))
  calendar = List.filled_by(days.size, at => rules_on(history.agreement, days[at], passing[at]))

  // The schedule adds its estimates after all that's recorded. A real report goes before the losses
  // and loadings of its day and later ones, which can leave other positions to judge a ship by.
  var ledger = history.plus(planned.estimates).ledger_on(start), reached = start
  var lost = List<LostTurn?>()
  for at, offer in offers {
    for estimate in planned.estimates.filter(each => reached < each.day <= offer.ready_on) {
      ledger.produce(estimate.barrels, calendar[days_between(start, estimate.day)].shares)
    }

    reached = offer.ready_on
    if at >= from {
      ahead = calendar[days_between(start, offer.ready_on)..]
      lost.push(lost_turn(offer, ledger, passes, outlook.daily_production, ahead))
    }

    if offer.lifter is some(lifter) { ledger.load(lifter, offer.barrels) }
  }

  lost
}

fn days_after(first: Date, days: Int) -> Date {
  first.plus_days(days) else panic("a schedule ends within a few years")
}

fn days_between(first: Date, last: Date) -> Int { last.day_number() - first.day_number() }

// `ready` is the ledger when the cargo is ready, and `ahead` has the rules from that day on.
fn lost_turn(
  offer: Offer,
  ready: Ledger,
  passes: Passes,
  daily: Volume,
  ahead: [Rules],
) -> LostTurn? {
  length = offer.load_by.map(last => days_between(offer.ready_on, last)) else days_searched
  days = ahead[..=min(length, days_searched)]
  refused_on =
    first_refusal(ready, try offer.lifter, daily, days).map(at => days_after(offer.ready_on, at))

  // If both fall on one day, the pass is the cause.
  if lost_to_a_pass_on(offer, passes) is some(on) and on <= (refused_on else on) {
    return LostTurn { on, cause: :pass }
  }

  LostTurn { on: try refused_on, cause: :forecast }
}

fn rules_on(agreement: Agreement, day: Date, passing: [Seat]) -> Rules {
  shares = agreement.shares_on(day) else panic("there's no offer without owners")
  terms = agreement.terms_on(day) else panic("there's no offer without terms")
  Rules { shares, passing, terms }
}

// Finds the first of `days` on which `lifter` would be refused a standard cargo, if no other ship
// loads. `ready` already has the first day's oil.
fn first_refusal(ready: Ledger, lifter: Seat, daily: Volume, days: [Rules]) -> Size? {
  // The turn lasts until that day, and no longer.
  claim every at in 0..(result else days.size) {
    at < days.size
      and filled(ready, daily, days, at) is some(ledger)
      and has_turn(ledger, days[at], lifter)
  }

  claim if result is some(at) {
    at < days.size
      and filled(ready, daily, days, at) is some(ledger)
      and not has_turn(ledger, days[at], lifter)
  }

  var ledger = copy ready
  for at, rules in days {
    invariant filled(ready, daily, days, at - 1) == ledger

    if at > 0 { ledger.produce(daily, rules.shares) }
    cargo = rules.terms.cargo_size
    if cargo > ledger.stock or turn.next_lifter(ledger, rules, cargo) != lifter { return at }
  }

  none
}

// Finds the first day of the window on which the lifter is passing, or a partner that stood aside
// no longer is.
fn lost_to_a_pass_on(offer: Offer, passes: Passes) -> Date? {
  claim if result is some(day) {
    offer.ready_on < day <= (offer.load_by else day)
      and is_lost_on(offer, passes, offer.standings.size, day)
  }

  claim every day: Date {
    if offer.ready_on < day <= (offer.load_by else day)
        and is_lost_on(offer, passes, offer.standings.size, day) {
      result is some(lost) and lost <= day
    }
  }

  next_day = try offer.ready_on.plus_days(1)
  var first = passes.first_passed(try offer.lifter, next_day)
  for seat in 0..offer.standings.size {
    invariant if first is some(day) { next_day <= day and is_lost_on(offer, passes, seat, day) }
    invariant every day: Date {
      if next_day <= day and is_lost_on(offer, passes, seat, day) {
        first is some(lost) and lost <= day
      }
    }

    if not has_stood_aside(offer, seat) { continue }
    back = passes.first_free(seat, next_day)
    first = min(back, first else back)
  }

  day = try first
  if day <= (offer.load_by else day) { day } else { none }
}

// Whether another partner only has the cargo because `seat` is passing.
fn has_stood_aside(offer: Offer, seat: Seat) -> Bool {
  claim result == shows_aside(offer, seat)

  offer.lifter is some(lifter)
    and offer.standings[seat].bar == :passed
    and offer.standings[seat].priority() < offer.standings[lifter].priority()
}

// ## Partners within a barrel

// The other seats, ascending, that are eligible for the offer at `at`, and less than a barrel from
// its lifter. The first cargo has none, since no earlier ship can move it.
pub fn close_to(planned: Schedule, at: Size) -> List<Seat> {
  require at < planned.offers.size
  claim every seat: Seat {
    result.has(seat)
      == (planned.offers[..at].any(earlier => earlier.lifter is not none)
        and is_close_to(planned.offers[at], seat))
  }

  offer = planned.offers[at]
  lifter = offer.lifter else return []
  if planned.offers[..at].all(earlier => earlier.lifter is none) { return [] }

  var seats = List<Seat>()
  for seat, other in offer.standings {
    invariant every each: Seat {
      seats.has(each) == (each < seat and is_close_to(offer, each))
    }

    gap = other.position - offer.standings[lifter].position
    if seat != lifter and other.bar is none and gap.abs() < 1 { seats.push(seat) }
  }

  seats
}

// ## A change in the agreement

// Finds the first day after `ready_on`, up to any `load_by`, on which a ship would be judged by
// other shares, another limit or another cargo size.
pub fn first_change(agreement: Agreement, ready_on: Date, load_by: Date?) -> Date? {
  claim is_first_change(agreement, ready_on, load_by, result)

  shares = agreement.shares_on(ready_on)
  terms = agreement.terms_on(ready_on)
  sale = first_differing(agreement.ownership, ready_on, load_by, new => shares != new)
  amendment = first_differing(agreement.terms, ready_on, load_by, new => {
    terms?.limit_ahead != new.limit_ahead or terms?.cargo_size != new.cargo_size
  })

  if sale is some(sold) and amendment is some(amended) {
    min(sold, amended)
  } else {
    sale else amendment
  }
}

// Finds the first day after `after`, up to any `through`, on which a value that `differs` takes
// effect. It makes one pass, since a schedule calls it for each of up to 1,000 cargoes.
fn first_differing<T>(
  changes: [Dated<T>],
  after: Date,
  through: Date?,
  differs: fn(T) -> Bool,
) -> Date? {
  claim if result is some(day) {
    is_within(day, after, through)
      and any at, change in changes { is_in_force(changes, at, day) and differs(change.value) }
  }

  claim every at, change in changes {
    day = change.effective_on
    if is_within(day, after, through) and is_in_force(changes, at, day) and differs(change.value) {
      result is some(found) and found <= day
    }
  }

  var days = Set<Date>()
  for done, change in changes {
    invariant every day: Date {
      days.has(day)
        == (is_within(day, after, through) and any at in 0..done {
          changes[at].effective_on == day
            and is_in_force(changes[..done], at, day)
            and differs(changes[at].value)
        })
    }

    day = change.effective_on
    if not is_within(day, after, through) { continue }

    // Each entry replaces any earlier one with the same date.
    if differs(change.value) { days.add(day) } else { _ = days.swap_remove(day) }
  }

  days.keys().min()
}

fn is_within(day: Date, after: Date, through: Date?) -> Bool { after < day <= (through else day) }
