// Why `lost_to_a_pass_on` finds the right day.
part of warnings

// What `has_stood_aside` returns.
spec fn shows_aside(offer: Offer, seat: Int) -> Bool {
  offer.lifter is some(lifter)
    and offer.standings.get(lifter) is some(own)
    and offer.standings.get(seat) is some(other)
    and other.bar == :passed
    and (other.position, own.produced, other.seat) < (own.position, other.produced, own.seat)
}

// What `lost_to_a_pass_on` looks for, among the lifter and the first `seats` partners.
spec fn is_lost_on(offer: Offer, passes: Passes, seats: Int, day: Date) -> Bool {
  offer.lifter is some(lifter)
    and (passes.is_passing(lifter, day) or any seat in 0..seats {
      shows_aside(offer, seat) and not passes.is_passing(seat, day)
    })
}

proof fn standings_show_who_passed_up(offer: Offer, rules: Rules, seat: Seat) {
  require offer.is_in_turn(rules) and seat < rules.shares.size
  claim shows_aside(offer, seat)
    == (offer.lifter is not none and was_passed_up_by(offer, rules, seat))
}

proof fn standings_show_the_risk(offer: Offer, rules: Rules, passes: Passes, day: Date) {
  require offer.is_in_turn(rules)
  claim is_at_risk(offer, rules, passes, day)
    == (offer.ready_on < day <= (offer.load_by else day)
      and is_lost_on(offer, passes, offer.standings.size, day))

  prove every seat in 0..rules.shares.size {
    shows_aside(offer, seat) == (offer.lifter is not none and was_passed_up_by(offer, rules, seat))
  } by {
    standings_show_who_passed_up(offer, rules, seat)
  }
}
