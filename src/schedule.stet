// Runs the ledger forward a day at a time, and offers each cargo as soon as the tanks hold it.
part schedule_rules, proofs/schedule

import time { Date }
import ./agreement { Agreement }
import ./books { Movement, Problem }
import ./ledger { Ledger, Seat, has_only_produced, is_loaded, is_produced }
import ./passes { Passes }
import ./reported
import ./turn { Rules, Standing, are_standings, is_next }
import ./units { Allowance, Barrels, CargoSize, Share, Volume }

// How far ahead a schedule may look. A very small partner can wait years for a cargo.
pub const max_days = 1096

// A schedule ends early at this many offers, since a tiny cargo size could make billions.
const max_offers = 1000

// The forecast is the average of this many of the latest production reports.
const reports_averaged = 7

// What the forecast assumes. It expects no losses, which can only make the tanks fill later.
pub data Outlook {
  capacity: Allowance,
  daily_production: Volume,
  reported_through: Date?,  // Production is estimated after this day, even for days that are past.
  outflows: List<Movement> = [],  // the losses and loadings that are recorded for those days
}

// `movements` are in order of day.
pub fn outlook_from(movements: [Movement], capacity: Allowance, today: Date) -> Outlook {
  so_far = movements.filter(movement => movement.day <= today)
  reported_through = reported.last_day(so_far)
  outflows = so_far.filter(movement => movement.day > (reported_through else today))
  Outlook { capacity, daily_production: forecast_rate(so_far), reported_through, outflows }
}

// `movements` are in order of day.
pub fn forecast_rate(movements: [Movement]) -> Volume {
  reports = movements.filter(movement => movement.kind is :production)
  latest = reports.last_items(reports_averaged)
  total: Barrels = latest.sum(report => report.barrels)
  if latest.is_empty() { 0 } else { total.div(latest.size, :half_even) }
}

// The ledger has already lost the outflows, but each takes up room until the end of its own day.
fn Outlook.capacity_on(self, day: Date) -> Barrels {
  claim result.units == @capacity.units - @still_there(day.day_number())

  @capacity - @outflows.sum(outflow => if outflow.day < day { Barrels(0) } else { outflow.barrels })
}

// The last day that a ship can load before the tanks overflow, if they hold `stock` on `day`.
// Returns none if they never would.
fn Outlook.load_by(self, day: Date, stock: Barrels) -> Date? {
  claim @has_room_until(day, stock, result)

  if stock > @capacity { return day }
  if @daily_production == 0 { return none }
  day.plus_days((@capacity - stock).units / @daily_production.units)
}

pub data Offer {
  ready_on: Date,
  load_by: Date?,
  barrels: CargoSize,
  lifter: Seat?,        // It's none if nobody is eligible. The oil then stays in the tanks.
  passing: List<Seat>,  // on `ready_on`
  standings: List<Standing>,
  before: ProofOnly<Ledger>,  // the forecast's ledger when the cargo is ready
  after: ProofOnly<Ledger>,   // and once it has been loaded, or left
}

pub type Schedule {
  pub readonly offers: List<Offer> = [],
  pub readonly through: Date,
  pub readonly tanks_full_on: Date? = none,
  pub readonly shut_in: Barrels = 0,            // production that the tanks would have no room for
  pub readonly estimates: List<Movement> = [],  // each day's production that they would store
}
  // No production is turned away without a warning.
  claim @shut_in == 0 or @tanks_full_on is not none

// Returns the schedule from `today` to `last_day`, for a ledger that has all that's been recorded.
pub fn plan(
  take ledger: Ledger,
  agreement: Agreement,
  passes: Passes,
  outlook: Outlook,
  today: Date,
  last_day: Date,
) -> Schedule {
  require outlook.outflows.all(outflow => outflow.day <= today)
  spec basis = Basis { recorded: old ledger, passes, outlook, today }

  // Each cargo goes to the eligible partner furthest behind, by the shares, passes and terms of its
  // day, and by the recorded positions as the earlier offers have moved them.
  claim if succeeds {
    are_chained(old ledger, result.offers)
      and every offer in result.offers { offer.follows(agreement, passes) }
  }

  // No cargo goes to a partner on a day that it has passed.
  claim if succeeds {
    every offer in result.offers {
      if offer.lifter is some(seat) { not passes.is_passing(seat, offer.ready_on) }
    }
  }

  // A cargo that's waiting for a taker is offered afresh, by each day's own passes.
  claim before Schedule.offer_cargoes(_, _, rules, day, _) {
    passes.are_passing(rules.passing, day)
  }

  // Each day's oil is divided by that day's shares.
  claim before Schedule.fill_tanks(_, _, shares, day, _, _) {
    agreement.shares_on(day) is some(in_force) and in_force == shares
  }

  // `tanks_full_on` is the first day that the tanks overflow, if every offer is loaded when ready.
  claim if succeeds { basis.is_warned_of(result, result.through.day_number()) }

  // Cargoes are scheduled before the tanks fill, unless the terms or the tanks rule that out.
  claim if succeeds and result.tanks_full_on is some(full) and full > today {
    not can_keep_up(agreement, outlook, result.offers)
  }

  // Each offer is of oil that will be there, and says the last day that its ship can load.
  claim if succeeds {
    basis.has_true_stocks(result) and every offer in result.offers {
      today <= offer.ready_on <= result.through and offer.has_true_deadline(outlook)
    }
  }

  // No ship is offered oil that the tanks had no room for, beside what has left them that day.
  claim if succeeds {
    every offer in result.offers { basis.could_hold(offer.before, offer.ready_on.day_number()) }
  }

  // It covers all the days that were asked for, and is only refused for lack of an agreement.
  claim if succeeds {
    result.through == last_day or (result.offers.size >= max_offers and result.through < last_day)
  }

  claim if agreement.shares_on(basis.first_day()) is not none
      and agreement.terms_on(today) is not none {
    succeeds
  }

  var schedule = Schedule { through: last_day }
  for done, day in min(outlook.reported_through else today, today).through(last_day) {
    spec yesterday = basis.first_day().day_number() + done - 1
    spec morning = Progress { schedule, ledger }

    invariant basis.is_planned(agreement, morning, yesterday) and schedule.through == last_day
    invariant if can_keep_up(agreement, outlook, schedule.offers) {
      (schedule.tanks_full_on else today) <= today
        and (yesterday < today.day_number()
          or ledger.stock + outlook.daily_production <= outlook.capacity)
    }

    shares = agreement.shares_on(day) else fail Problem.no_owners(day)
    is_reported = outlook.reported_through is some(last) and day <= last
    inflow: Barrels = if is_reported { 0 } else { outlook.daily_production }
    capacity = outlook.capacity_on(day)
    schedule.fill_tanks(edit ledger, shares, day, inflow, capacity)
    spec filled = Progress { schedule, ledger }
    proof filling_keeps_plan(basis, agreement, morning, filled, day, inflow, capacity)
    proof outflows_leave(basis, day.day_number())
    if day < today { continue }

    terms = agreement.terms_on(day) else fail Problem.no_terms(day)
    rules = Rules { shares, passing: passes.on(day), terms }
    schedule.offer_cargoes(edit ledger, rules, day, outlook)
    spec offered = Progress { schedule, ledger }
    proof offering_keeps_plan(basis, agreement, filled, offered, rules, day)
    if schedule.offers.size >= max_offers {
      schedule.through = day
      break
    }
  }

  proof lifters_are_not_passing(schedule.offers, agreement, passes)
  schedule
}

fn Schedule.fill_tanks(
  edit self,
  edit ledger: Ledger,
  shares: [Share],
  day: Date,
  inflow: Barrels,
  capacity: Barrels,
) {
  require inflow >= 0 and shares.size == ledger.holdings.size

  // Each barrel is either stored or reported as shut in, and none is stored without room.
  claim ledger.stock + @shut_in == old ledger.stock + old @shut_in + inflow
  claim ledger.stock <= max(capacity, old ledger.stock)
  claim @shut_in == old @shut_in or ledger.stock >= capacity

  // What's stored is divided by the shares.
  claim is_produced(old ledger, ledger.stock - old ledger.stock, shares, ledger)

  spec was = Progress { schedule: old self, ledger: old ledger }
  claim has_filled(was, Progress { schedule: self, ledger }, day, inflow, capacity)

  if ledger.stock + inflow > capacity and @tanks_full_on is none { @tanks_full_on = day }
  stored = min(inflow, max(capacity - ledger.stock, 0))
  ledger.produce(stored, shares)
  @shut_in += inflow - stored
  if stored > 0 { @estimates.push(reported.estimate(day, stored)) }
}

fn Schedule.offer_cargoes(
  edit self,
  edit ledger: Ledger,
  rules: Rules,
  day: Date,
  outlook: Outlook,
) {
  require rules.shares.size == ledger.holdings.size

  // A whole cargo is only left in the tanks if nobody may take it, or the schedule ends here.
  claim ledger.stock < rules.terms.cargo_size
    or @offers.size >= max_offers
    or turn.next_lifter(ledger, rules, rules.terms.cargo_size) is none

  // If nobody may, the schedule says so.
  claim ledger.stock < rules.terms.cargo_size
    or @offers.size >= max_offers
    or (@offers.last() is some(last) and last.lifter is none)

  spec was = Progress { schedule: old self, ledger: old ledger }
  claim has_offered(was, Progress { schedule: self, ledger }, rules, day, outlook)

  barrels = rules.terms.cargo_size
  while ledger.stock >= barrels and @offers.size < max_offers {
    invariant has_offered(was, Progress { schedule: self, ledger }, rules, day, outlook)

    spec before = ledger
    standings = turn.standings(ledger, rules, barrels)
    load_by = outlook.load_by(day, ledger.stock)
    lifter = turn.load_next(edit ledger, rules, barrels)

    // A cargo that nobody can take is listed once, and not on each day that it waits.
    was_stalled = @offers.last() is some(last) and last.lifter is none
    if lifter is not none or not was_stalled {
      @offers.push(Offer {
        ready_on: day,
        load_by,
        barrels,
        lifter,
        passing: rules.passing,
        standings,
        before: proof_only(before),
        after: proof_only(ledger),
      })
    }

    if lifter is none { return }
  }
}
