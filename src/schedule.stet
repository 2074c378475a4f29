// Runs the ledger forward a day at a time, and offers each cargo as soon as the tanks hold it.
import time { Date }
import ./agreement { Agreement, Terms }
import ./books { Movement, Problem }
import ./ledger { Ledger, Seat }
import ./turn { Standing }
import ./units { Allowance, Barrels, CargoSize, Share, Volume }

// How far ahead a schedule may look. A very small partner can wait years for a cargo.
pub const max_days = 1096

// A schedule ends early at this many offers, since a tiny cargo size could make billions.
const max_offers = 1000

// The forecast is the average of this many of the latest production reports.
const reports_averaged = 7

// What the forecast assumes. It expects no losses, which can only make the tanks fill later.
pub data Outlook {
  capacity: Allowance,
  daily_production: Volume,
  reported_through: Date?,  // Production is estimated after this day, even for days that are past.
}

// `movements` are in order of day.
pub fn outlook_from(movements: [Movement], capacity: Allowance) -> Outlook {
  reports = movements.filter(movement => movement.kind is :production)
  latest = reports.last_items(reports_averaged)
  total: Barrels = latest.sum(report => report.barrels)
  daily_production = if latest.is_empty() { 0 } else { total.div(latest.size, :half_even) }
  Outlook { capacity, daily_production, reported_through: latest.last()?.day }
}

// The last day that a ship can load before the tanks overflow, if they hold `stock` on `day`.
// Returns none if they never would.
fn Outlook.load_by(self, day: Date, stock: Barrels) -> Date? {
  if stock > @capacity { return day }
  if @daily_production == 0 { return none }
  day.plus_days((@capacity - stock).units / @daily_production.units)
}

pub data Offer {
  ready_on: Date,
  load_by: Date?,
  barrels: CargoSize,
  lifter: Seat?,  // It's none if nobody is eligible. The oil then stays in the tanks.
  standings: List<Standing>,
}

pub type Schedule {
  pub readonly offers: List<Offer> = [],
  pub readonly through: Date,
  pub readonly tanks_full_on: Date? = none,
  pub readonly shut_in: Barrels = 0,  // production that the tanks would have no room for
}
  // No production is turned away without a warning.
  claim @shut_in == 0 or @tanks_full_on is not none

// Returns the schedule from `today` to `last_day`, for a ledger that has all that's been recorded.
pub fn plan(
  take ledger: Ledger,
  agreement: Agreement,
  outlook: Outlook,
  today: Date,
  last_day: Date,
) -> Schedule {
  var schedule = Schedule { through: last_day }
  for day in min(outlook.reported_through else today, today).through(last_day) {
    shares = agreement.shares_on(day) else fail Problem.no_owners(day)
    is_reported = outlook.reported_through is some(reported) and day <= reported
    inflow: Barrels = if is_reported { 0 } else { outlook.daily_production }
    schedule.fill_tanks(edit ledger, shares, day, inflow, outlook.capacity)
    if day < today { continue }

    terms = agreement.terms_on(day) else fail Problem.no_terms(day)
    schedule.offer_cargoes(edit ledger, shares, terms, day, outlook)
    if schedule.offers.size >= max_offers {
      schedule.through = day
      break
    }
  }

  schedule
}

fn Schedule.fill_tanks(
  edit self,
  edit ledger: Ledger,
  shares: [Share],
  day: Date,
  inflow: Barrels,
  capacity: Barrels,
) {
  require inflow >= 0 and shares.size == ledger.holdings.size

  // Each barrel is either stored or reported as shut in, and none is stored without room.
  claim ledger.stock + @shut_in == old ledger.stock + old @shut_in + inflow
  claim ledger.stock <= max(capacity, old ledger.stock)
  claim @shut_in == old @shut_in or ledger.stock >= capacity

  if ledger.stock + inflow > capacity and @tanks_full_on is none { @tanks_full_on = day }
  stored = min(inflow, max(capacity - ledger.stock, 0))
  ledger.produce(stored, shares)
  @shut_in += inflow - stored
}

fn Schedule.offer_cargoes(
  edit self,
  edit ledger: Ledger,
  shares: [Share],
  terms: Terms,
  day: Date,
  outlook: Outlook,
) {
  require shares.size == ledger.holdings.size

  // A whole cargo is only left in the tanks if nobody may take it, or the schedule ends here.
  claim ledger.stock < terms.cargo_size
    or @offers.size >= max_offers
    or turn.next_lifter(ledger, shares, terms.limit_ahead, terms.cargo_size) is none

  barrels = terms.cargo_size
  while ledger.stock >= barrels and @offers.size < max_offers {
    standings = turn.standings(ledger, shares, terms.limit_ahead, barrels)
    load_by = outlook.load_by(day, ledger.stock)
    lifter = turn.load_next(edit ledger, shares, terms.limit_ahead, barrels)

    // A cargo that nobody can take is listed once, and not on each day that it waits.
    was_stalled = @offers.last() is some(last) and last.lifter is none
    if lifter is not none or not was_stalled {
      @offers.push(Offer { ready_on: day, load_by, barrels, lifter, standings })
    }

    if lifter is none { return }
  }
}
