// What a right schedule is, for the claims of `plan`. None of this is built. Amounts are in
// hundredths of a barrel, and a day that's an Int is its `day_number`.
part of schedule

// What a schedule is made from.
spec data Basis { recorded: Ledger, passes: Passes, outlook: Outlook, today: Date }

// ## Whom the cargoes go to

// Whether the offer is a standard cargo for the eligible partner furthest behind.
pub spec fn Offer.is_in_turn(self, rules: Rules) -> Bool {
  opaque
  @barrels == rules.terms.cargo_size
    and @passing == rules.passing
    and @barrels <= @before.stock
    and rules.shares.size == @before.holdings.size
    and is_next(@before, rules, @barrels, @lifter)
    and are_standings(@before, rules, @barrels, @standings)
    and if @lifter is some(seat) {
      is_loaded(@before, seat, @barrels, @after)
    } else {
      @after == @before
    }
}

spec fn Offer.follows(self, agreement: Agreement, passes: Passes) -> Bool {
  agreement.shares_on(@ready_on) is some(shares)
    and agreement.terms_on(@ready_on) is some(terms)
    and passes.are_passing(@passing, @ready_on)
    and @is_in_turn(Rules { shares, passing: @passing, terms })
}

// The ledger as the last of `offers` left it.
spec fn left_by(start: Ledger, offers: [Offer]) -> Ledger {
  if offers.last() is some(offer) { offer.after } else { start }
}

// Whether nothing but production comes between `start` and the first offer, or between two offers.
spec fn are_chained(start: Ledger, offers: [Offer]) -> Bool {
  every at, offer in offers {
    has_only_produced(left_by(start, offers[..at]), offer.before)
  }
}

// ## How full the tanks are

// The forecast begins at the last report, since the days after that have oil too.
spec fn Basis.first_day(self) -> Date { min(@outlook.reported_through else @today, @today) }

// The recorded stock, and all the production that's estimated up to the end of `day`.
spec fn Basis.oil_by(self, day: Int) -> Int {
  last_known = match @outlook.reported_through {
    some(reported) => reported.day_number()
    none => @today.day_number() - 1
  }

  @recorded.stock.units + @outlook.daily_production.units * max(day - last_known, 0)
}

spec fn Offer.taken(self) -> Int {
  if @lifter is none { 0 } else { @barrels.units }
}

spec fn shipped(offers: [Offer]) -> Int { offers.sum(offer => offer.taken()) }

spec fn shipped_before(offers: [Offer], day: Int) -> Int {
  offers.sum(offer => if offer.ready_on.day_number() < day { offer.taken() } else { 0 })
}

// Oil that the records have taken off the stock, but that was still there as `day`'s oil came in.
spec fn Outlook.still_there(self, day: Int) -> Int {
  @outflows.sum(outflow => if outflow.day.day_number() < day { 0 } else { outflow.barrels.units })
}

// Whether the tanks could hold the ledger's oil on `day`. Oil that has been measured always counts.
spec fn Basis.could_hold(self, ledger: Ledger, day: Int) -> Bool {
  ledger.stock <= @recorded.stock
    or ledger.stock.units + @outlook.still_there(day) <= @outlook.capacity.units
}

// Whether the oil wouldn't fit on `day`, after its production and before its ships load.
spec fn Basis.overflows(self, offers: [Offer], day: Int) -> Bool {
  @oil_by(day) + @outlook.still_there(day) - shipped_before(offers, day) > @outlook.capacity.units
}

// Whether `tanks_full_on` is the first day up to `last` that overflows, or none if none does.
spec fn Basis.is_warned_of(self, schedule: Schedule, last: Int) -> Bool {
  first = @first_day().day_number()
  match schedule.tanks_full_on {
    some(full) => first <= full.day_number() <= last
      and @overflows(schedule.offers, full.day_number())
      and every day in first..full.day_number() { not @overflows(schedule.offers, day) }
    none => every day in first..last + 1 { not @overflows(schedule.offers, day) }
  }
}

// Whether each cargo has a taker, and the tanks have room for a cargo and a day's oil.
spec fn can_keep_up(agreement: Agreement, outlook: Outlook, offers: [Offer]) -> Bool {
  offers.all(offer => offer.lifter is not none) and every terms in agreement.terms {
    terms.value.cargo_size + outlook.daily_production <= outlook.capacity
  }
}

// Whether each offer found its day's oil in the tanks, less the earlier cargoes and any that was
// shut in.
spec fn Basis.has_true_stocks(self, schedule: Schedule) -> Bool {
  every at, offer in schedule.offers {
    expected = @oil_by(offer.ready_on.day_number()) - shipped(schedule.offers[..at])
    expected - schedule.shut_in.units <= offer.before.stock.units <= expected
  }
}

// 9999-12-31, after which there are no dates.
const last_day_number = 2_932_896

// Whether tanks that hold `stock` on `day` still have room on `last`, but wouldn't a day later.
spec fn Outlook.has_room_until(self, day: Date, stock: Barrels, last: Date?) -> Bool {
  room = @capacity.units - stock.units
  daily = @daily_production.units
  if room < 0 { return last == day }

  match last {
    some(date) => {
      days = date.day_number() - day.day_number()
      days * daily <= room < (days + 1) * daily
    }
    none => (last_day_number + 1 - day.day_number()) * daily <= room
  }
}

spec fn Offer.has_true_deadline(self, outlook: Outlook) -> Bool {
  outlook.has_room_until(@ready_on, @before.stock, @load_by)
}
