// What the lawyers have entered, and which of it applies on a given day.
import sql { Row }
import time { Date }
import ./units { Allowance, CargoSize, Price, Share }

pub data Dated<T> { effective_on: Date, value: T }

pub data Terms is Row {
  limit_ahead: Allowance,  // how far ahead a cargo may put a partner
  cargo_size: CargoSize,
  settlement_price: Price,
}

// Each list of changes is in the order of entry.
pub data Agreement {
  partners: Size,
  ownership: List<Dated<List<Share>>> = [],  // Each has a share for every seat.
  terms: List<Dated<Terms>> = [],
}

// Finds the latest change that has taken effect by `day`. Of two with the same date, the one that
// was entered later replaces the other.
fn find_in_force<T>(changes: [Dated<T>], day: Date) -> Size? {
  claim (result is none) == changes.all(change => change.effective_on > day)
  claim if result is some(found) { is_in_force(changes, found, day) }

  var latest: Size? = none
  for at, change in changes {
    if change.effective_on > day { continue }
    if latest is some(found) and changes[found].effective_on > change.effective_on { continue }
    latest = at
  }

  latest
}

spec fn is_in_force<T>(changes: [Dated<T>], at: Int, day: Date) -> Bool {
  0 <= at < changes.size and changes[at].effective_on <= day and every other in 0..changes.size {
    date = changes[other].effective_on
    date > day
      or date < changes[at].effective_on
      or (date == changes[at].effective_on and other <= at)
  }
}

// Returns none before the first ownership takes effect.
pub fn Agreement.shares_on(self, day: Date) -> read List<Share>? {
  claim (result is none) == @ownership.all(change => change.effective_on > day)
  claim every at, change in @ownership {
    if is_in_force(@ownership, at, day) { result is some(shares) and shares == change.value }
  }

  @ownership[try find_in_force(@ownership, day)].value
}

pub fn Agreement.terms_on(self, day: Date) -> Terms? {
  claim (result is none) == @terms.all(change => change.effective_on > day)
  claim every at, change in @terms {
    if is_in_force(@terms, at, day) { result == change.value }
  }

  @terms[try find_in_force(@terms, day)].value
}

// Finds the first day after `ready_on`, up to any `load_by`, on which a ship would be judged by
// other shares, another limit or another cargo size.
pub fn Agreement.first_change(self, ready_on: Date, load_by: Date?) -> Date? {
  claim @is_first_change(ready_on, load_by, result)

  shares = @shares_on(ready_on)
  terms = @terms_on(ready_on)
  sale = first_differing(@ownership, ready_on, load_by, new => shares != new)
  amendment = first_differing(@terms, ready_on, load_by, new => {
    terms?.limit_ahead != new.limit_ahead or terms?.cargo_size != new.cargo_size
  })

  if sale is some(sold) and amendment is some(amended) {
    min(sold, amended)
  } else {
    sale else amendment
  }
}

// Finds the first day after `after`, up to any `through`, on which a value that `differs` takes
// effect. It makes one pass, since a schedule calls it for each of up to 1,000 cargoes.
fn first_differing<T>(
  changes: [Dated<T>],
  after: Date,
  through: Date?,
  differs: fn(T) -> Bool,
) -> Date? {
  claim if result is some(day) {
    is_within(day, after, through)
      and any at, change in changes { is_in_force(changes, at, day) and differs(change.value) }
  }

  claim every at, change in changes {
    day = change.effective_on
    if is_within(day, after, through) and is_in_force(changes, at, day) and differs(change.value) {
      result is some(found) and found <= day
    }
  }

  var days = Set<Date>()
  for done, change in changes {
    invariant every day: Date {
      days.has(day)
        == (is_within(day, after, through) and any at in 0..done {
          changes[at].effective_on == day
            and is_in_force(changes[..done], at, day)
            and differs(changes[at].value)
        })
    }

    day = change.effective_on
    if not is_within(day, after, through) { continue }

    // Each entry replaces any earlier one with the same date.
    if differs(change.value) { days.add(day) } else { _ = days.swap_remove(day) }
  }

  days.keys().min()
}

fn is_within(day: Date, after: Date, through: Date?) -> Bool { after < day <= (through else day) }

// Whether the shares, the limit or the cargo size in force differ between the two days.
spec fn Agreement.differs(self, one: Date, other: Date) -> Bool {
  @shares_on(one) != @shares_on(other)
    or @terms_on(one)?.limit_ahead != @terms_on(other)?.limit_ahead
    or @terms_on(one)?.cargo_size != @terms_on(other)?.cargo_size
}

// Whether `found` is the first day of a cargo's window on which the agreement differs from that on
// `ready_on`, or none if there's no such day.
pub spec fn Agreement.is_first_change(self, ready_on: Date, load_by: Date?, found: Date?) -> Bool {
  is_real = if found is some(day) {
    ready_on < day <= (load_by else day) and @differs(ready_on, day)
  } else {
    true
  }

  is_real and every day: Date {
    if ready_on < day <= (load_by else day) and @differs(ready_on, day) {
      found is some(first) and first <= day
    }
  }
}

// Whether `longer` is `shorter` with one more change of ownership, the one at `at`.
spec fn has_extra_change(shorter: Agreement, longer: Agreement, at: Int) -> Bool {
  0 <= at < longer.ownership.size and shorter.ownership == longer.ownership.without(at)
}

// Whether lawyers have entered or withdrawn one change of ownership, which takes effect on `date`.
pub spec fn changes_ownership(before: Agreement, after: Agreement, date: Date) -> Bool {
  any at in 0..max(before.ownership.size, after.ownership.size) {
    (has_extra_change(before, after, at) and after.ownership[at].effective_on == date)
      or (has_extra_change(after, before, at) and before.ownership[at].effective_on == date)
  }
}

pub proof fn earlier_shares_stay(before: Agreement, after: Agreement, date: Date, day: Date) {
  require changes_ownership(before, after, date) and day < date
  claim after.shares_on(day) == before.shares_on(day)
}
