// What the books have to say, for the claims of books.stet. None of this is built.
part of books

// ## The order of movements

spec fn phase_of(kind: Kind) -> Int {
  if kind is :production { 0 } else if kind is :loss { 1 } else { 2 }
}

spec fn may_precede(first: Movement, second: Movement) -> Bool {
  if first.day != second.day { return first.day < second.day }
  if phase_of(first.kind) != phase_of(second.kind) {
    return phase_of(first.kind) < phase_of(second.kind)
  }

  first.id <= second.id
}

pub spec fn is_in_order(movements: [Movement]) -> Bool {
  every later in 0..movements.size {
    every earlier in 0..later { may_precede(movements[earlier], movements[later]) }
  }
}

spec fn through(movements: [Movement], day: Date) -> [Movement] {
  movements.filter(movement => movement.day <= day)
}

// ## The ledger

// The ledger after `movements`, or none if they can't be true.
pub spec fn replayed(agreement: Agreement, movements: [Movement]) -> Ledger? {
  last = movements.last() else return empty_ledger(agreement.partners)
  before = try replayed(agreement, movements[..movements.size - 1])
  applied(before, try posting_of(agreement, last), last)
}

// A spec function can only call code through a function whose result is optional.
fn empty_ledger(partners: Size) -> Ledger? { Ledger(partners) }

spec fn is_posted(before: Ledger, posting: Posting, barrels: Barrels, after: Ledger) -> Bool {
  match posting {
    :produce(shares) => is_produced(before, barrels, shares, after)
    :lose => barrels <= before.stock and is_lost(before, barrels, after)
    :load(lifter) => barrels <= before.stock and is_loaded(before, lifter, barrels, after)
  }
}

fn applied(ledger: Ledger, posting: Posting, movement: Movement) -> Ledger? {
  claim if result is some(after) { is_posted(ledger, posting, movement.barrels, after) }

  var next = copy ledger
  apply(edit next, posting, movement) catch _ { return none }
  next
}

// `replayed` shares its steps with the code, so this says what each one has to do.
pub proof fn each_movement_counts(agreement: Agreement, movements: [Movement], at: Size) {
  require at < movements.size

  spec movement = movements[at]
  claim if replayed(agreement, movements[..at + 1]) is some(after) {
    replayed(agreement, movements[..at]) is some(before) and match movement.kind {
      :production => agreement.shares_on(movement.day) is some(shares)
        and is_produced(before, movement.barrels, shares, after)
      :loss => movement.barrels <= before.stock and is_lost(before, movement.barrels, after)
      :loading(lifter) =>
        movement.barrels <= before.stock and is_loaded(before, lifter, movement.barrels, after)
    }
  }
}

// ## Cargoes

// Whether ownership and terms are in force on the day of each loading.
spec fn are_covered(agreement: Agreement, movements: [Movement]) -> Bool {
  every movement in movements {
    movement.kind is not :loading(_)
      or (agreement.shares_on(movement.day) is not none
        and agreement.terms_on(movement.day) is not none)
  }
}

// Whether `cargo` is that loading, judged by the ledger after `earlier` and its day's agreement.
spec fn is_judged(
  agreement: Agreement,
  earlier: [Movement],
  loading: Movement,
  cargo: Cargo,
) -> Bool {
  opaque
  Cargo { id, day, lifter, barrels, passing, verdict, parts } = cargo
  loading == Movement { id, day, kind: :loading(lifter), barrels, passing }
    and replayed(agreement, earlier) is some(ledger)
    and agreement.shares_on(day) is some(shares)
    and agreement.terms_on(day) is some(terms)
    and barrels <= ledger.stock
    and lifter < shares.size == ledger.holdings.size
    and is_fair(ledger, Rules { shares, passing, terms }, lifter, barrels, verdict)
    and parts == ledger.parts_of(barrels)
}

// Whether `listed` has a cargo for each loading, in order, and no others.
pub spec fn are_judged(agreement: Agreement, movements: [Movement], listed: [Cargo]) -> Bool {
  last = movements.last() else return listed.is_empty()
  earlier = movements[..movements.size - 1]
  if last.kind is not :loading(_) { return are_judged(agreement, earlier, listed) }

  listed.last() is some(cargo)
    and is_judged(agreement, earlier, last, cargo)
    and are_judged(agreement, earlier, listed[..listed.size - 1])
}

// How far the cargoes have put the seat ahead, in hundredths of a barrel.
pub spec fn position_from(listed: [Cargo], seat: Seat) -> Int {
  listed.sum(
    cargo => (if cargo.lifter == seat { cargo.barrels.units } else { 0 })
      - (cargo.parts.get(seat) else 0).units
  )
}

pub spec fn account_for(listed: [Cargo], ledger: Ledger) -> Bool {
  every seat, holding in ledger.holdings {
    holding.loaded.units - holding.supplied.units == position_from(listed, seat)
  }
}

// ## A change in ownership

// A change in ownership affects only oil produced from its effective date onward.
pub proof fn ownership_only_affects_later_production(
  before: Agreement,
  after: Agreement,
  date: Date,
  movement: Movement,
) {
  require changes_ownership(before, after, date)
  require movement.kind is not :production or movement.day < date
  claim posting_of(after, movement) == posting_of(before, movement)

  if movement.kind is :production { earlier_shares_stay(before, after, date, movement.day) }
}

// Oil that was produced before a change stays with its owners, even if it's lost or loaded later.
pub proof fn earlier_oil_keeps_its_owners(
  before: Agreement,
  after: Agreement,
  date: Date,
  movements: [Movement],
) {
  require changes_ownership(before, after, date) and after.partners == before.partners
  require every movement in movements { movement.kind is not :production or movement.day < date }
  claim replayed(after, movements) == replayed(before, movements)

  if movements.last() is some(last) {
    ownership_only_affects_later_production(before, after, date, last)
    earlier_oil_keeps_its_owners(before, after, date, movements[..movements.size - 1])
  }
}

// Every partner's figures for a day before the change stay as they were.
pub proof fn earlier_figures_stay(
  before: Agreement,
  after: Agreement,
  date: Date,
  movements: [Movement],
  day: Date,
) {
  require changes_ownership(before, after, date) and after.partners == before.partners
  require is_in_order(movements) and day < date
  claim if ledger_on(before, movements, day) returns was
      and ledger_on(after, movements, day) returns now {
    now == was
  }

  earlier_oil_keeps_its_owners(before, after, date, through(movements, day))
}
