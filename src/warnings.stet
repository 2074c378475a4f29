// The warnings on a scheduled cargo. Its partner is the one entitled on `ready_on`, but a ship is
// judged on the day that it loads.
part warnings_rules, proofs/warnings

import time { Date }
import ./agreement { Agreement, Dated, is_in_force }
import ./forecast { Forecast }
import ./history { History }
import ./ledger { Ledger, Seat, is_produced }
import ./passes { Passes }
import ./schedule { Offer, Schedule }
import ./turn { Rules, is_next }
import ./units { Share, Volume }

pub data Warnings {
  lost_turn: LostTurn? = none,
  close_to: List<Seat> = [],
  agreement_changes_on: Date? = none,
}

// Returns the warnings on the forecast's offer at `at`.
pub fn on_offer(history: History, forecast: Forecast, at: Size) -> Warnings {
  var rehearsal = Rehearsal(history, forecast, forecast.planned.offers[at].ready_on)
  gather(history.agreement, forecast, edit rehearsal, at)
}

// Returns the warnings on each of the forecast's offers. One that has no taker has none.
pub fn on_each_offer(history: History, forecast: Forecast) -> List<Warnings> {
  // No cargo's window spans a change in the agreement without saying so.
  claim if succeeds {
    result.size == forecast.planned.offers.size and every at, offer in forecast.planned.offers {
      offer.lifter is none
        or is_first_change(
          history.agreement,
          offer.ready_on,
          offer.load_by,
          result[at].agreement_changes_on,
        )
    }
  }

  last = forecast.planned.offers.last() else return []
  var rehearsal = Rehearsal(history, forecast, last.ready_on), gathered = List<Warnings>()
  for at, offer in forecast.planned.offers {
    gathered.push(
      if offer.lifter is none {
        Warnings {}
      } else {
        gather(history.agreement, forecast, edit rehearsal, at)
      }
    )
  }

  gathered
}

// Without `inline`, the build merges the three searches into this function, and they run slower.
inline fn gather(
  agreement: Agreement,
  forecast: Forecast,
  edit rehearsal: Rehearsal,
  at: Size,
) -> Warnings {
  offer = forecast.planned.offers[at]
  Warnings {
    lost_turn: rehearsal.lost_turn(forecast, at),
    close_to: close_to(forecast.planned, at),
    agreement_changes_on: first_change(agreement, offer.ready_on, offer.load_by),
  }
}

// ## A turn that is lost

// How many days after `ready_on` the forecast is searched. A pass is found however far off it is.
const days_searched = 60

pub type Cause = pass | forecast
pub data LostTurn { on: Date, cause: Cause }

// Goes through a forecast's offers in order, with the books as they'll be if it comes true.
type Rehearsal {
  start: Date,            // when the first offer is ready
  calendar: List<Rules>,  // from `start` on. Windows overlap, so each day is only looked up once.
  ledger: Ledger,
  reached: Date,  // the last day whose oil is in the ledger
  offers_done: Size = 0,
}

// Its calendar covers the windows of the offers that are ready by `last_ready_on`.
fn Rehearsal.new(history: History, forecast: Forecast, last_ready_on: Date) -> Rehearsal {
  start = forecast.planned.offers[0].ready_on
  days = start.through(days_after(last_ready_on, days_searched))
  calendar = days.map(day => rules_on(history.agreement, forecast.passes, day))

  // The schedule adds its estimates after all that's recorded. A real report goes before the losses
  // and loadings of its day and later ones, which can leave other positions to judge a ship by.
  ledger = history.plus(forecast.planned.estimates).ledger_on(start)
  Rehearsal { start, calendar, ledger, reached: start }
}

fn rules_on(agreement: Agreement, passes: Passes, day: Date) -> Rules {
  shares = agreement.shares_on(day) else panic("there's no offer without owners")
  terms = agreement.terms_on(day) else panic("there's no offer without terms")
  Rules { shares, passing: passes.on(day), terms }
}

// Brings the ledger to the moment when the offer at `at` is ready.
fn Rehearsal.advance_to(edit self, planned: Schedule, at: Size) {
  require at >= @offers_done

  for earlier in planned.offers[@offers_done..at] {
    @produce_through(planned, earlier.ready_on)
    if earlier.lifter is some(lifter) { @ledger.load(lifter, earlier.barrels) }
  }

  @produce_through(planned, planned.offers[at].ready_on)
  @offers_done = at
}

fn Rehearsal.produce_through(edit self, planned: Schedule, day: Date) {
  first = planned.estimates.partition_point(estimate => estimate.day <= @reached)
  for estimate in planned.estimates[first..] {
    if estimate.day > day { break }
    @ledger.produce(estimate.barrels, @calendar[days_between(@start, estimate.day)].shares)
  }

  @reached = day
}

// Finds the day of the offer's window on which its partner loses the turn.
fn Rehearsal.lost_turn(edit self, forecast: Forecast, at: Size) -> LostTurn? {
  @advance_to(forecast.planned, at)
  offer = forecast.planned.offers[at]
  first = days_between(@start, offer.ready_on)
  length = offer.load_by.map(last => days_between(offer.ready_on, last)) else days_searched
  days = @calendar[first..=first + min(length, days_searched)]
  refused = first_refusal(@ledger, try offer.lifter, forecast.outlook.daily_production, days)
  refused_on = refused.map(waited => days_after(offer.ready_on, waited))

  // If both fall on one day, the pass is the cause.
  if lost_to_a_pass_on(offer, forecast.passes) is some(on) and on <= (refused_on else on) {
    return LostTurn { on, cause: :pass }
  }

  LostTurn { on: try refused_on, cause: :forecast }
}

fn days_after(first: Date, days: Int) -> Date {
  first.plus_days(days) else panic("a schedule ends within a few years")
}

fn days_between(first: Date, last: Date) -> Int { last.day_number() - first.day_number() }

// Finds the first of `days` on which `lifter` would be refused a standard cargo, if no other ship
// loads. `ready` already has the first day's oil.
fn first_refusal(ready: Ledger, lifter: Seat, daily: Volume, days: [Rules]) -> Size? {
  // The turn lasts until that day, and no longer.
  claim every at in 0..(result else days.size) {
    at < days.size
      and filled(ready, daily, days, at) is some(ledger)
      and has_turn(ledger, days[at], lifter)
  }

  claim if result is some(at) {
    at < days.size
      and filled(ready, daily, days, at) is some(ledger)
      and not has_turn(ledger, days[at], lifter)
  }

  var ledger = copy ready
  for at, rules in days {
    invariant filled(ready, daily, days, at - 1) == ledger

    if at > 0 { ledger.produce(daily, rules.shares) }
    cargo = rules.terms.cargo_size
    if cargo > ledger.stock or turn.next_lifter(ledger, rules, cargo) != lifter { return at }
  }

  none
}

// Finds the first day of the window on which the lifter is passing, or a partner that stood aside
// no longer is.
fn lost_to_a_pass_on(offer: Offer, passes: Passes) -> Date? {
  claim if result is some(day) {
    offer.ready_on < day <= (offer.load_by else day)
      and is_lost_on(offer, passes, offer.standings.size, day)
  }

  claim every day: Date {
    if offer.ready_on < day <= (offer.load_by else day)
        and is_lost_on(offer, passes, offer.standings.size, day) {
      result is some(lost) and lost <= day
    }
  }

  next_day = try offer.ready_on.plus_days(1)
  var first = passes.first_passed(try offer.lifter, next_day)
  for seat in 0..offer.standings.size {
    invariant if first is some(day) { next_day <= day and is_lost_on(offer, passes, seat, day) }
    invariant every day: Date {
      if next_day <= day and is_lost_on(offer, passes, seat, day) {
        first is some(lost) and lost <= day
      }
    }

    if not has_stood_aside(offer, seat) { continue }
    back = passes.first_free(seat, next_day)
    first = min(back, first else back)
  }

  day = try first
  if day <= (offer.load_by else day) { day } else { none }
}

// Whether another partner only has the cargo because `seat` is passing.
fn has_stood_aside(offer: Offer, seat: Seat) -> Bool {
  claim result == shows_aside(offer, seat)

  offer.lifter is some(lifter)
    and offer.standings[seat].bar == :passed
    and offer.standings[seat].priority() < offer.standings[lifter].priority()
}

// ## Partners within a barrel

// The other seats, ascending, that are eligible for the offer at `at`, and less than a barrel from
// its lifter. The first cargo has none, since no earlier ship can move it.
fn close_to(planned: Schedule, at: Size) -> List<Seat> {
  require at < planned.offers.size
  claim every seat: Seat {
    result.has(seat)
      == (planned.offers[..at].any(earlier => earlier.lifter is not none)
        and is_close_to(planned.offers[at], seat))
  }

  offer = planned.offers[at]
  lifter = offer.lifter else return []
  if planned.offers[..at].all(earlier => earlier.lifter is none) { return [] }

  var seats = List<Seat>()
  for seat, other in offer.standings {
    invariant every each: Seat {
      seats.has(each) == (each < seat and is_close_to(offer, each))
    }

    gap = other.position - offer.standings[lifter].position
    if seat != lifter and other.bar is none and gap.abs() < 1 { seats.push(seat) }
  }

  seats
}

// ## A change in the agreement

// Finds the first day after `ready_on`, up to any `load_by`, on which a ship would be judged by
// other shares, another limit or another cargo size.
fn first_change(agreement: Agreement, ready_on: Date, load_by: Date?) -> Date? {
  claim is_first_change(agreement, ready_on, load_by, result)

  shares = agreement.shares_on(ready_on)
  terms = agreement.terms_on(ready_on)
  sale = first_differing(agreement.ownership, ready_on, load_by, new => shares != new)
  amendment = first_differing(agreement.terms, ready_on, load_by, new => {
    terms?.limit_ahead != new.limit_ahead or terms?.cargo_size != new.cargo_size
  })

  if sale is some(sold) and amendment is some(amended) {
    min(sold, amended)
  } else {
    sale else amendment
  }
}

// Finds the first day after `after`, up to any `through`, on which a value that `differs` takes
// effect. It makes one pass, since a schedule calls it for each of up to 1,000 cargoes.
fn first_differing<T>(
  changes: [Dated<T>],
  after: Date,
  through: Date?,
  differs: fn(T) -> Bool,
) -> Date? {
  claim if result is some(day) {
    is_within(day, after, through)
      and any at, change in changes { is_in_force(changes, at, day) and differs(change.value) }
  }

  claim every at, change in changes {
    day = change.effective_on
    if is_within(day, after, through) and is_in_force(changes, at, day) and differs(change.value) {
      result is some(found) and found <= day
    }
  }

  var days = Set<Date>()
  for done, change in changes {
    invariant every day: Date {
      days.has(day)
        == (is_within(day, after, through) and any at in 0..done {
          changes[at].effective_on == day
            and is_in_force(changes[..done], at, day)
            and differs(changes[at].value)
        })
    }

    day = change.effective_on
    if not is_within(day, after, through) { continue }

    // Each entry replaces any earlier one with the same date.
    if differs(change.value) { days.add(day) } else { _ = days.swap_remove(day) }
  }

  days.keys().min()
}

fn is_within(day: Date, after: Date, through: Date?) -> Bool { after < day <= (through else day) }
