// Why each day of `plan` keeps its claims.
part of schedule

// The forecast partway through.
spec data Progress { schedule: Schedule, ledger: Ledger }

// The claims of `plan` for the days up to `last`, and what the next day needs to keep them.
spec fn Basis.is_planned(self, agreement: Agreement, now: Progress, last: Int) -> Bool {
  Progress { schedule, ledger } = now
  schedule.shut_in >= 0
    and ledger.stock.units + schedule.shut_in.units == @oil_by(last) - shipped(schedule.offers)
    and has_only_produced(left_by(@recorded, schedule.offers), ledger)
    and are_chained(@recorded, schedule.offers)
    and @is_warned_of(schedule, last)
    and @could_hold(ledger, last)
    and @has_true_stocks(schedule)
    and every offer in schedule.offers {
      @today <= offer.ready_on
        and offer.ready_on.day_number() <= last
        and offer.follows(agreement, @passes)
        and @could_hold(offer.before, offer.ready_on.day_number())
        and offer.has_true_deadline(@outlook)
    }
}

// What `fill_tanks` does.
spec fn has_filled(
  was: Progress,
  now: Progress,
  day: Date,
  inflow: Barrels,
  capacity: Barrels,
) -> Bool {
  is_first_overflow = was.schedule.tanks_full_on is none and was.ledger.stock + inflow > capacity
  has_only_produced(was.ledger, now.ledger)
    and now.ledger.stock + now.schedule.shut_in == was.ledger.stock + was.schedule.shut_in + inflow
    and now.ledger.stock <= max(capacity, was.ledger.stock)
    and now.schedule.shut_in >= was.schedule.shut_in
    and identical(now.schedule.offers, was.schedule.offers)
    and now.schedule.tanks_full_on
      == if is_first_overflow { some(day) } else { was.schedule.tanks_full_on }
}

// What `offer_cargoes` does: it only adds offers, each in turn.
spec fn has_offered(
  was: Progress,
  now: Progress,
  rules: Rules,
  day: Date,
  outlook: Outlook,
) -> Bool {
  (earlier, offers) = (was.schedule.offers, now.schedule.offers)
  oil = was.ledger.stock.units + shipped(earlier)
  earlier.size <= offers.size
    and offers[..earlier.size] == earlier
    and now.schedule.shut_in == was.schedule.shut_in
    and now.schedule.tanks_full_on == was.schedule.tanks_full_on
    and now.ledger == left_by(was.ledger, offers[earlier.size..])
    and now.ledger.stock <= was.ledger.stock
    and now.ledger.stock.units + shipped(offers) == oil
    and every at in earlier.size..offers.size {
      offer = offers[at]
      offer.ready_on == day
        and offer.is_in_turn(rules)
        and offer.has_true_deadline(outlook)
        and offer.before.stock <= was.ledger.stock
        and offer.before.stock.units + shipped(offers[..at]) == oil
        and offer.before == if at == earlier.size { was.ledger } else { offers[at - 1].after }
    }
}

proof fn filling_keeps_plan(
  basis: Basis,
  agreement: Agreement,
  was: Progress,
  now: Progress,
  day: Date,
  inflow: Barrels,
  capacity: Barrels,
) {
  spec number = day.day_number()

  require basis.outlook.outflows.all(outflow => outflow.day <= basis.today)
  require basis.first_day() <= day and basis.is_planned(agreement, was, number - 1)
  require inflow.units == basis.oil_by(number) - basis.oil_by(number - 1)
  require capacity.units == basis.outlook.capacity.units - basis.outlook.still_there(number)
  require has_filled(was, now, day, inflow, capacity)

  claim basis.is_planned(agreement, now, number)

  all_have_shipped(was.schedule.offers, number)
  outflows_leave(basis, number)
}

proof fn offering_keeps_plan(
  basis: Basis,
  agreement: Agreement,
  was: Progress,
  now: Progress,
  rules: Rules,
  day: Date,
) {
  spec number = day.day_number()
  spec earlier = was.schedule.offers
  spec offers = now.schedule.offers

  require agreement.shares_on(day) is some(in_force) and in_force == rules.shares
  require agreement.terms_on(day) == rules.terms and basis.passes.are_passing(rules.passing, day)
  require basis.today <= day and basis.is_planned(agreement, was, number)
  require has_offered(was, now, rules, day, basis.outlook)

  claim basis.is_planned(agreement, now, number)

  prove every at in 0..earlier.size { offers[at] == earlier[at] and offers[..at] == earlier[..at] }
  prove are_chained(basis.recorded, offers)
  prove basis.has_true_stocks(now.schedule)

  // A ship that loads on `day` makes no room until the day after.
  prove every each in basis.first_day().day_number()..number + 1 {
    shipped_before(offers, each) == shipped_before(earlier, each)
  } by {
    later_offers_ship_later(earlier, offers, each)
  }
}

proof fn lifters_are_not_passing(offers: [Offer], agreement: Agreement, passes: Passes) {
  require every offer in offers { offer.follows(agreement, passes) }
  claim every offer in offers {
    if offer.lifter is some(seat) { not passes.is_passing(seat, offer.ready_on) }
  }
}

proof fn outflows_leave(basis: Basis, day: Int) {
  require basis.outlook.outflows.all(outflow => outflow.day <= basis.today)
  claim basis.outlook.still_there(day) <= basis.outlook.still_there(day - 1)
  claim day <= basis.today.day_number() or basis.outlook.still_there(day) == 0
}

proof fn all_have_shipped(offers: [Offer], day: Int) {
  require every offer in offers { offer.ready_on.day_number() < day }
  claim shipped_before(offers, day) == shipped(offers)
}

proof fn later_offers_ship_later(earlier: [Offer], offers: [Offer], day: Int) {
  require earlier.size <= offers.size and offers[..earlier.size] == earlier
  require every at in earlier.size..offers.size { offers[at].ready_on.day_number() >= day }
  claim shipped_before(offers, day) == shipped_before(earlier, day)
}
