// Runs the ledger forward a day at a time, and offers each cargo as soon as the tanks hold it.
import time { Date }
import ./agreement { Agreement, Terms }
import ./books { Movement, Problem }
import ./ledger { Ledger, Seat, has_only_produced, is_loaded }
import ./turn { Standing, are_standings, is_next }
import ./units { Allowance, Barrels, CargoSize, Share, Volume }

// How far ahead a schedule may look. A very small partner can wait years for a cargo.
pub const max_days = 1096

// A schedule ends early at this many offers, since a tiny cargo size could make billions.
const max_offers = 1000

// The forecast is the average of this many of the latest production reports.
const reports_averaged = 7

// What the forecast assumes. It expects no losses, which can only make the tanks fill later.
pub data Outlook {
  capacity: Allowance,
  daily_production: Volume,
  reported_through: Date?,  // Production is estimated after this day, even for days that are past.
}

// `movements` are in order of day.
pub fn outlook_from(movements: [Movement], capacity: Allowance) -> Outlook {
  reports = movements.filter(movement => movement.kind is :production)
  latest = reports.last_items(reports_averaged)
  total: Barrels = latest.sum(report => report.barrels)
  daily_production = if latest.is_empty() { 0 } else { total.div(latest.size, :half_even) }
  Outlook { capacity, daily_production, reported_through: latest.last()?.day }
}

spec fn is_last_day_with_room(outlook: Outlook, day: Date, stock: Barrels, last: Date?) -> Bool {
  room = outlook.capacity.units - stock.units
  daily = outlook.daily_production.units
  if room < 0 { return last == day }

  match last {
    some(date) => {
      days = date.day_number() - day.day_number()
      days * daily <= room < (days + 1) * daily
    }
    none => (2_932_896 + 1 - day.day_number()) * daily <= room
  }
}

// The last day that a ship can load before the tanks overflow, if they hold `stock` on `day`.
// Returns none if they never would.
fn Outlook.load_by(self, day: Date, stock: Barrels) -> Date? {
  claim is_last_day_with_room(self, day, stock, result)

  if stock > @capacity { return day }
  if @daily_production == 0 { return none }
  day.plus_days((@capacity - stock).units / @daily_production.units)
}

pub data Offer {
  ready_on: Date,
  load_by: Date?,
  barrels: CargoSize,
  lifter: Seat?,  // It's none if nobody is eligible. The oil then stays in the tanks.
  standings: List<Standing>,
  before: ProofOnly<Ledger>,  // the forecast's ledger when the cargo is ready
  after: ProofOnly<Ledger>,   // and once it has been loaded, or left
}

// Whether the offer is a standard cargo for the eligible partner furthest behind.
spec fn is_in_turn(offer: Offer, shares: [Share], terms: Terms) -> Bool {
  opaque
  Offer { before, after, barrels, lifter, .. } = offer
  barrels == terms.cargo_size
    and barrels <= before.stock
    and shares.size == before.holdings.size
    and is_next(before, shares, terms.limit_ahead, barrels, lifter)
    and are_standings(before, shares, terms.limit_ahead, barrels, offer.standings)
    and if lifter is some(seat) { is_loaded(before, seat, barrels, after) } else { after == before }
}

spec fn follows_agreement(offer: Offer, agreement: Agreement) -> Bool {
  agreement.shares_on(offer.ready_on) is some(shares)
    and agreement.terms_on(offer.ready_on) is some(terms)
    and is_in_turn(offer, shares, terms)
}

// The ledger as the last of `offers` left it.
spec fn left_by(start: Ledger, offers: [Offer]) -> Ledger {
  if offers.last() is some(offer) { offer.after } else { start }
}

// Whether nothing but production comes between `start` and the first offer, or between two offers.
spec fn are_chained(start: Ledger, offers: [Offer]) -> Bool {
  every at, offer in offers {
    has_only_produced(left_by(start, offers[..at]), offer.before)
  }
}

pub type Schedule {
  pub readonly offers: List<Offer> = [],
  pub readonly through: Date,
  pub readonly tanks_full_on: Date? = none,
  pub readonly shut_in: Barrels = 0,  // production that the tanks would have no room for
}
  // No production is turned away without a warning.
  claim @shut_in == 0 or @tanks_full_on is not none

// The forecast begins at the last report, since the days after that have oil too.
spec fn first_day(outlook: Outlook, today: Date) -> Int {
  min(outlook.reported_through else today, today).day_number()
}

// All the production that's estimated up to the end of `day`, in hundredths of a barrel.
spec fn estimated_by(outlook: Outlook, today: Date, day: Int) -> Int {
  last_known = if outlook.reported_through is some(reported) {
    reported.day_number()
  } else {
    today.day_number() - 1
  }

  outlook.daily_production.units * max(day - last_known, 0)
}

spec fn shipped(offers: [Offer]) -> Int {
  offers.sum(offer => if offer.lifter is not none { offer.barrels.units } else { 0 })
}

spec fn shipped_before(offers: [Offer], day: Int) -> Int {
  offers.sum(offer => if offer.lifter is not none and offer.ready_on.day_number() < day {
    offer.barrels.units
  } else {
    0
  })
}

// Whether the oil wouldn't fit on `day`, after its production and before its ships load.
spec fn overflows(
  stock: Barrels,
  outlook: Outlook,
  today: Date,
  offers: [Offer],
  day: Int,
) -> Bool {
  stock.units + estimated_by(outlook, today, day) - shipped_before(offers, day)
    > outlook.capacity.units
}

// Whether `tanks_full_on` is the first day before `end` that overflows, or none if none does.
spec fn warns_exactly(
  stock: Barrels,
  outlook: Outlook,
  today: Date,
  schedule: Schedule,
  end: Int,
) -> Bool {
  first = first_day(outlook, today)
  match schedule.tanks_full_on {
    some(full) => first <= full.day_number() < end
      and overflows(stock, outlook, today, schedule.offers, full.day_number())
      and every day in first..full.day_number() {
        not overflows(stock, outlook, today, schedule.offers, day)
      }
    none => every day in first..end { not overflows(stock, outlook, today, schedule.offers, day) }
  }
}

spec fn can_keep_up(agreement: Agreement, outlook: Outlook, offers: [Offer]) -> Bool {
  offers.all(offer => offer.lifter is not none) and every terms in agreement.terms {
    terms.value.cargo_size + outlook.daily_production <= outlook.capacity
  }
}

// Whether each offer found the recorded stock and the estimate in the tanks, less the earlier
// cargoes. Oil that's shut in can only make that less.
spec fn has_true_stocks(stock: Barrels, outlook: Outlook, today: Date, schedule: Schedule) -> Bool {
  every at, offer in schedule.offers {
    missing = stock.units
      + estimated_by(outlook, today, offer.ready_on.day_number())
      - shipped(schedule.offers[..at])
      - offer.before.stock.units
    0 <= missing <= schedule.shut_in.units
  }
}

// Whether the oil still fits on `load_by`, but wouldn't a day later.
spec fn has_true_deadline(offer: Offer, outlook: Outlook) -> Bool {
  is_last_day_with_room(outlook, offer.ready_on, offer.before.stock, offer.load_by)
}

// Returns the schedule from `today` to `last_day`, for a ledger that has all that's been recorded.
pub fn plan(
  take ledger: Ledger,
  agreement: Agreement,
  outlook: Outlook,
  today: Date,
  last_day: Date,
) -> Schedule {
  // Each cargo goes to the eligible partner furthest behind, by the shares and terms of its day,
  // and by the recorded positions as the earlier offers have moved them.
  claim if succeeds {
    every offer in result.offers { follows_agreement(offer, agreement) }
  }

  claim if succeeds { are_chained(old ledger, result.offers) }

  // Each day's oil is divided by that day's shares.
  claim before Schedule.fill_tanks(_, _, shares, day, _, _) {
    agreement.shares_on(day) is some(in_force) and in_force == shares
  }

  // `tanks_full_on` is the first day that the tanks overflow, if every offer is loaded when ready.
  claim if succeeds {
    warns_exactly(old ledger.stock, outlook, today, result, result.through.day_number() + 1)
  }

  // Cargoes are scheduled before the tanks fill. After today, they only do if a cargo has no taker,
  // or they're too small for a cargo and a day's oil.
  claim if succeeds and result.tanks_full_on is some(full) and full > today {
    not can_keep_up(agreement, outlook, result.offers)
  }

  // Each offer is of oil that will be there, and says the last day that its ship can load.
  claim if succeeds { has_true_stocks(old ledger.stock, outlook, today, result) }
  claim if succeeds {
    every offer in result.offers { has_true_deadline(offer, outlook) }
  }

  // It's only refused for lack of an agreement.
  claim if agreement.shares_on(min(outlook.reported_through else today, today)) is not none
      and agreement.terms_on(today) is not none {
    succeeds
  }

  // It covers all the days that were asked for, and offers nothing in the past.
  claim if succeeds {
    result.through == last_day or (result.offers.size >= max_offers and result.through < last_day)
  }

  claim if succeeds {
    every offer in result.offers { today <= offer.ready_on <= result.through }
  }

  var schedule = Schedule { through: last_day }
  for done, day in min(outlook.reported_through else today, today).through(last_day) {
    spec number = first_day(outlook, today) + done

    invariant schedule.through == last_day and schedule.shut_in >= 0
    invariant every offer in schedule.offers {
      today <= offer.ready_on and offer.ready_on.day_number() < number
    }

    invariant warns_exactly(old ledger.stock, outlook, today, schedule, number)
    invariant ledger.stock.units + schedule.shut_in.units
      == old ledger.stock.units
        + estimated_by(outlook, today, number - 1)
        - shipped(schedule.offers)
    invariant every offer in schedule.offers { follows_agreement(offer, agreement) }
    invariant has_true_stocks(old ledger.stock, outlook, today, schedule)
    invariant every offer in schedule.offers { has_true_deadline(offer, outlook) }
    invariant if can_keep_up(agreement, outlook, schedule.offers) {
      (schedule.tanks_full_on else today) <= today
        and (number <= today.day_number()
          or ledger.stock + outlook.daily_production <= outlook.capacity)
    }

    invariant are_chained(old ledger, schedule.offers)
    invariant has_only_produced(left_by(old ledger, schedule.offers), ledger)

    shares = agreement.shares_on(day) else fail Problem.no_owners(day)
    is_reported = outlook.reported_through is some(reported) and day <= reported
    inflow: Barrels = if is_reported { 0 } else { outlook.daily_production }
    proof all_have_shipped(schedule.offers, number)
    prove day.day_number() == number
    prove estimated_by(outlook, today, number)
      == estimated_by(outlook, today, number - 1) + inflow.units
    prove if schedule.tanks_full_on is none {
      overflows(old ledger.stock, outlook, today, schedule.offers, number)
        == (ledger.stock + inflow > outlook.capacity)
    }

    spec shut_in_before = schedule.shut_in
    schedule.fill_tanks(edit ledger, shares, day, inflow, outlook.capacity)
    prove warns_exactly(old ledger.stock, outlook, today, schedule, number + 1)
    spec filled = schedule
    spec stock_on_day = ledger.stock
    prove schedule.shut_in >= shut_in_before
    prove has_true_stocks(old ledger.stock, outlook, today, schedule)
    if day < today { continue }

    terms = agreement.terms_on(day) else fail Problem.no_terms(day)
    schedule.offer_cargoes(edit ledger, shares, terms, day, outlook)
    proof new_offers_follow_agreement(agreement, day, shares, terms, filled.offers, schedule.offers)
    proof new_offers_have_true_stocks(
      old ledger.stock,
      outlook,
      today,
      filled,
      schedule,
      day,
      stock_on_day,
    )
    proof later_offers_keep_warning(old ledger.stock, outlook, today, filled, schedule, number)
    if schedule.offers.size >= max_offers {
      schedule.through = day
      break
    }
  }

  schedule
}

fn Schedule.fill_tanks(
  edit self,
  edit ledger: Ledger,
  shares: [Share],
  day: Date,
  inflow: Barrels,
  capacity: Barrels,
) {
  require inflow >= 0 and shares.size == ledger.holdings.size

  // Each barrel is either stored or reported as shut in, and none is stored without room.
  claim ledger.stock + @shut_in == old ledger.stock + old @shut_in + inflow
  claim ledger.stock <= max(capacity, old ledger.stock)
  claim @shut_in == old @shut_in or ledger.stock >= capacity
  claim has_only_produced(old ledger, ledger) and @shut_in >= old @shut_in
  claim @tanks_full_on
    == if old @tanks_full_on is none and old ledger.stock + inflow > capacity {
      some(day)
    } else {
      old @tanks_full_on
    }

  if ledger.stock + inflow > capacity and @tanks_full_on is none { @tanks_full_on = day }
  stored = min(inflow, max(capacity - ledger.stock, 0))
  ledger.produce(stored, shares)
  @shut_in += inflow - stored
}

fn Schedule.offer_cargoes(
  edit self,
  edit ledger: Ledger,
  shares: [Share],
  terms: Terms,
  day: Date,
  outlook: Outlook,
) {
  require shares.size == ledger.holdings.size

  // A whole cargo is only left in the tanks if nobody may take it, or the schedule ends here.
  claim ledger.stock < terms.cargo_size
    or @offers.size >= max_offers
    or turn.next_lifter(ledger, shares, terms.limit_ahead, terms.cargo_size) is none

  claim ledger.stock < terms.cargo_size
    or @offers.size >= max_offers
    or (@offers.last() is some(last) and last.lifter is none)

  // It only adds offers, each in turn.
  spec kept = (old @offers).size
  claim kept <= @offers.size and @offers[..kept] == old @offers
  claim every offer in @offers[kept..] {
    offer.ready_on == day and is_in_turn(offer, shares, terms) and has_true_deadline(offer, outlook)
  }

  claim every at in kept..@offers.size {
    @offers[at].before == if at == kept { old ledger } else { @offers[at - 1].after }
  }

  claim ledger == left_by(old ledger, @offers[kept..])
  claim every at in kept..@offers.size {
    @offers[at].before.stock.units + shipped(@offers[..at])
      == old ledger.stock.units + shipped(old @offers)
  }

  claim ledger.stock.units + shipped(@offers) == old ledger.stock.units + shipped(old @offers)

  barrels = terms.cargo_size
  while ledger.stock >= barrels and @offers.size < max_offers {
    invariant kept <= @offers.size and @offers[..kept] == old @offers
    invariant every offer in @offers[kept..] {
      offer.ready_on == day
        and is_in_turn(offer, shares, terms)
        and has_true_deadline(offer, outlook)
    }

    invariant every at in kept..@offers.size {
      @offers[at].before == if at == kept { old ledger } else { @offers[at - 1].after }
    }

    invariant ledger == left_by(old ledger, @offers[kept..])
    invariant every at in kept..@offers.size {
      @offers[at].before.stock.units + shipped(@offers[..at])
        == old ledger.stock.units + shipped(old @offers)
    }

    invariant ledger.stock.units + shipped(@offers) == old ledger.stock.units + shipped(old @offers)

    spec before = ledger
    standings = turn.standings(ledger, shares, terms.limit_ahead, barrels)
    load_by = outlook.load_by(day, ledger.stock)
    lifter = turn.load_next(edit ledger, shares, terms.limit_ahead, barrels)

    // A cargo that nobody can take is listed once, and not on each day that it waits.
    was_stalled = @offers.last() is some(last) and last.lifter is none
    if lifter is not none or not was_stalled {
      @offers.push(Offer {
        ready_on: day,
        load_by,
        barrels,
        lifter,
        standings,
        before: proof_only(before),
        after: proof_only(ledger),
      })
    }

    if lifter is none { return }
  }
}

proof fn all_have_shipped(offers: [Offer], day: Int) {
  require every offer in offers { offer.ready_on.day_number() < day }
  claim shipped_before(offers, day) == shipped(offers)
}

proof fn later_offers_ship_later(earlier: [Offer], offers: [Offer], day: Int) {
  require earlier.size <= offers.size and offers[..earlier.size] == earlier
  require every offer in offers[earlier.size..] { offer.ready_on.day_number() >= day }
  claim shipped_before(offers, day) == shipped_before(earlier, day)

  prove offers == earlier + offers[earlier.size..]
  prove shipped_before(offers[earlier.size..], day) == 0
}

// A ship that loads on `day` makes no room until the day after.
proof fn later_offers_keep_warning(
  stock: Barrels,
  outlook: Outlook,
  today: Date,
  before: Schedule,
  after: Schedule,
  day: Int,
) {
  spec kept = before.offers.size

  require kept <= after.offers.size and after.offers[..kept] == before.offers
  require every offer in after.offers[kept..] { offer.ready_on.day_number() == day }
  require after.tanks_full_on == before.tanks_full_on
  require warns_exactly(stock, outlook, today, before, day + 1)

  claim warns_exactly(stock, outlook, today, after, day + 1)

  prove every earlier in first_day(outlook, today)..day + 1 {
    shipped_before(after.offers, earlier) == shipped_before(before.offers, earlier)
  } by {
    later_offers_ship_later(before.offers, after.offers, earlier)
  }
}

proof fn new_offers_follow_agreement(
  agreement: Agreement,
  day: Date,
  shares: [Share],
  terms: Terms,
  earlier: [Offer],
  offers: [Offer],
) {
  require agreement.shares_on(day) is some(in_force) and in_force == shares
  require agreement.terms_on(day) == terms
  require earlier.size <= offers.size and offers[..earlier.size] == earlier
  require every offer in earlier { follows_agreement(offer, agreement) }
  require every offer in offers[earlier.size..] {
    offer.ready_on == day and is_in_turn(offer, shares, terms)
  }

  claim every offer in offers { follows_agreement(offer, agreement) }

  prove every at in 0..earlier.size { offers[at] == earlier[at] }
  prove every at in earlier.size..offers.size {
    offers[at] == offers[earlier.size..][at - earlier.size]
  }

  prove every at in earlier.size..offers.size { follows_agreement(offers[at], agreement) }
}

proof fn new_offers_have_true_stocks(
  stock: Barrels,
  outlook: Outlook,
  today: Date,
  before: Schedule,
  after: Schedule,
  day: Date,
  stock_on_day: Barrels,
) {
  spec kept = before.offers.size

  require kept <= after.offers.size and after.offers[..kept] == before.offers
  require after.shut_in == before.shut_in and before.shut_in >= 0
  require has_true_stocks(stock, outlook, today, before)
  require stock_on_day.units + before.shut_in.units
    == stock.units + estimated_by(outlook, today, day.day_number()) - shipped(before.offers)
  require every offer in after.offers[kept..] { offer.ready_on == day }
  require every at in kept..after.offers.size {
    after.offers[at].before.stock.units + shipped(after.offers[..at])
      == stock_on_day.units + shipped(before.offers)
  }

  claim has_true_stocks(stock, outlook, today, after)

  prove every at in 0..kept {
    after.offers[at] == before.offers[at] and after.offers[..at] == before.offers[..at]
  }

  prove every at in kept..after.offers.size { after.offers[at] == after.offers[kept..][at - kept] }
}
