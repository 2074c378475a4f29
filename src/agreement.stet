// What the lawyers have entered, and which of it applies on a given day.
import sql { Row }
import time { Date }
import ./units { Allowance, CargoSize, Price, Share }

pub data Dated<T> { effective_on: Date, value: T }

pub data Terms is Row {
  limit_ahead: Allowance,  // how far ahead a cargo may put a partner
  cargo_size: CargoSize,
  settlement_price: Price,
}

// Each list of changes is in the order of entry.
pub data Agreement {
  partners: Size,
  ownership: List<Dated<List<Share>>> = [],  // Each has a share for every seat.
  terms: List<Dated<Terms>> = [],
}

// Finds the latest change that has taken effect by `day`. Of two with the same date, the one that
// was entered later replaces the other.
fn find_in_force<T>(changes: [Dated<T>], day: Date) -> Size? {
  claim (result is none) == changes.all(change => change.effective_on > day)
  claim if result is some(found) { is_in_force(changes, found, day) }

  var latest: Size? = none
  for at, change in changes {
    if change.effective_on > day { continue }
    if latest is some(found) and changes[found].effective_on > change.effective_on { continue }
    latest = at
  }

  latest
}

pub spec fn is_in_force<T>(changes: [Dated<T>], at: Int, day: Date) -> Bool {
  0 <= at < changes.size and changes[at].effective_on <= day and every other in 0..changes.size {
    date = changes[other].effective_on
    date > day
      or date < changes[at].effective_on
      or (date == changes[at].effective_on and other <= at)
  }
}

// Returns none before the first ownership takes effect.
pub fn Agreement.shares_on(self, day: Date) -> read List<Share>? {
  claim (result is none) == @ownership.all(change => change.effective_on > day)
  claim every at, change in @ownership {
    if is_in_force(@ownership, at, day) { result is some(shares) and shares == change.value }
  }

  @ownership[try find_in_force(@ownership, day)].value
}

pub fn Agreement.terms_on(self, day: Date) -> Terms? {
  claim (result is none) == @terms.all(change => change.effective_on > day)
  claim every at, change in @terms {
    if is_in_force(@terms, at, day) { result == change.value }
  }

  @terms[try find_in_force(@terms, day)].value
}

// Whether `longer` is `shorter` with one more change of ownership, the one at `at`.
spec fn has_extra_change(shorter: Agreement, longer: Agreement, at: Int) -> Bool {
  0 <= at < longer.ownership.size and shorter.ownership == longer.ownership.without(at)
}

// Whether lawyers have entered or withdrawn one change of ownership, which takes effect on `date`.
pub spec fn changes_ownership(before: Agreement, after: Agreement, date: Date) -> Bool {
  any at in 0..max(before.ownership.size, after.ownership.size) {
    (has_extra_change(before, after, at) and after.ownership[at].effective_on == date)
      or (has_extra_change(after, before, at) and before.ownership[at].effective_on == date)
  }
}

pub proof fn earlier_shares_stay(before: Agreement, after: Agreement, date: Date, day: Date) {
  require changes_ownership(before, after, date) and day < date
  claim after.shares_on(day) == before.shares_on(day)
}
