// What a right warning is, for the claims of warnings.stet. None of this is built.
part of warnings

// ## A turn that is lost on the forecast

// Whether the tanks hold a standard cargo, and `lifter` is the eligible partner furthest behind.
spec fn has_turn(ledger: Ledger, rules: Rules, lifter: Seat) -> Bool {
  rules.terms.cargo_size <= ledger.stock
    and rules.shares.size == ledger.holdings.size
    and is_next(ledger, rules, rules.terms.cargo_size, lifter)
}

// The ledger on `days[at]`, if each day after the first has added `daily`.
spec fn filled(ready: Ledger, daily: Volume, days: [Rules], at: Int) -> Ledger? {
  if at <= 0 { return ready }
  produced(try filled(ready, daily, days, at - 1), daily, (try days.get(at)).shares)
}

// A spec function can only call code through a function whose result is optional.
fn produced(ledger: Ledger, barrels: Volume, shares: [Share]) -> Ledger? {
  claim result is some(after) and is_produced(ledger, barrels, shares, after)

  var next = copy ledger
  next.produce(barrels, shares)
  next
}

// ## A turn that is lost to a pass

// Whether the cargo would have gone to `seat`, if only the others had been passing.
spec fn was_passed_up_by(offer: Offer, rules: Rules, seat: Seat) -> Bool {
  others = offer.passing.filter(other => other != seat)
  offer.passing.has(seat)
    and is_next(offer.before, Rules { ..rules, passing: others }, offer.barrels, seat)
}

// Whether the lifter is passing on `day`, or a partner that passed up the cargo no longer is.
spec fn is_at_risk(offer: Offer, rules: Rules, passes: Passes, day: Date) -> Bool {
  offer.lifter is some(lifter)
    and offer.ready_on < day <= (offer.load_by else day)
    and (passes.is_passing(lifter, day) or any seat in 0..rules.shares.size {
      was_passed_up_by(offer, rules, seat) and not passes.is_passing(seat, day)
    })
}

// `lost_to_a_pass_on` is the first such day, for any offer that `plan` can make.
pub proof fn a_lost_turn_is_foretold(offer: Offer, rules: Rules, passes: Passes) {
  require offer.is_in_turn(rules)

  claim if lost_to_a_pass_on(offer, passes) is some(day) { is_at_risk(offer, rules, passes, day) }

  claim every day: Date {
    if lost_to_a_pass_on(offer, passes) returns lost_on {
      if is_at_risk(offer, rules, passes, day) { lost_on is some(first) and first <= day }
    }
  }

  prove every day: Date {
    is_at_risk(offer, rules, passes, day)
      == (offer.ready_on < day <= (offer.load_by else day)
        and is_lost_on(offer, passes, offer.standings.size, day))
  } by {
    standings_show_the_risk(offer, rules, passes, day)
  }
}

// ## Partners within a barrel

// Whether `seat` is eligible for another partner's cargo, and less than a barrel from that partner.
spec fn is_close_to(offer: Offer, seat: Seat) -> Bool {
  offer.lifter is some(lifter)
    and seat != lifter
    and offer.standings.get(lifter) is some(own)
    and offer.standings.get(seat) is some(other)
    and other.bar is none
    and -100 < other.position.units - own.position.units < 100
}

// ## A change in the agreement

// Whether the shares, the limit or the cargo size in force differ between the two days.
spec fn differs_between(agreement: Agreement, one: Date, other: Date) -> Bool {
  agreement.shares_on(one) != agreement.shares_on(other)
    or agreement.terms_on(one)?.limit_ahead != agreement.terms_on(other)?.limit_ahead
    or agreement.terms_on(one)?.cargo_size != agreement.terms_on(other)?.cargo_size
}

// Whether `found` is the first day of a cargo's window on which the agreement differs from that on
// `ready_on`, or none if there's no such day.
pub spec fn is_first_change(
  agreement: Agreement,
  ready_on: Date,
  load_by: Date?,
  found: Date?,
) -> Bool {
  is_real = if found is some(day) {
    ready_on < day <= (load_by else day) and differs_between(agreement, ready_on, day)
  } else {
    true
  }

  is_real and every day: Date {
    if ready_on < day <= (load_by else day) and differs_between(agreement, ready_on, day) {
      found is some(first) and first <= day
    }
  }
}
