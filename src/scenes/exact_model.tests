// A plain model of the venture, for twins.tests to compare the server with. It follows README.md
// and NOTES.md, and shares no code with the server. Amounts are in hundredths of a barrel, a
// partner is its id less one, and day 0 is the day that the tests' clock starts on.
import json { Json }
import time { Date }
import ../units { Barrels, Percent, Usd }

pub fn amount(hundredths: Int) -> Barrels { Barrels.units(hundredths) }

pub fn date(day: Int) -> Date {
  Date.of(2027, 3, 1)?.plus_days(day) else panic("a test's days are close to its start")
}

// ## The records

pub type Kind = production | loss | loading(Int)

pub data Entry { id: Int = 0, day: Int, kind: Kind, barrels: Int, passing: List<Int> = [] }
pub data Sale { id: Int = 0, day: Int, percents: List<Int> }
pub data Deal { id: Int = 0, day: Int, limit: Int, cargo: Int, cents: Int }

// A withdrawal takes days out of `days`.
pub data Pass { id: Int, partner: Int, days: List<Int>, is_withdrawn: Bool = false }

// Each list is in the order of entry.
pub data Model {
  partners: Int = 3,
  today: Int = 0,
  capacity: Int = 0,
  entries: List<Entry> = [],
  sales: List<Sale> = [],
  deals: List<Deal> = [],
  passes: List<Pass> = [],
}

// The code of a 409.
pub data Refused { code: Text }

fn Model.shares(self, day: Int) -> List<Int>? {
  sale = try @sales.filter(each => each.day <= day).sorted_by(each => each.day).last()
  List.filled_by(@partners, partner => sale.percents.get(partner) else 0)
}

pub fn Model.deal(self, day: Int) -> Deal? {
  @deals.filter(each => each.day <= day).sorted_by(each => each.day).last()
}

fn Model.passing(self, day: Int) -> List<Int> {
  @passes.filter(pass => pass.days.has(day)).map(pass => pass.partner).sorted()
}

// Adds a pass, or fails as the server should.
pub fn Model.pass(edit self, pass: Pass) {
  standing = @passes.filter(each => each.partner == pass.partner and not each.is_withdrawn)
  if standing.any(each => each.days.any(day => pass.days.has(day))) {
    fail Refused { code: "already_passed" }
  }

  @passes.push(pass)
}

pub fn Model.withdraw_pass(edit self, at: Int) {
  today = @today
  @passes[at].is_withdrawn = true
  @passes[at].days.retain(day => day < today)
}

fn ids(partners: [Int]) -> List<Int> { partners.map(partner => partner + 1) }

// ## The books

// What can't be divided goes to the largest remainders, and then to the earlier partners.
fn divide(barrels: Int, weights: [Int]) -> List<Int> {
  if barrels == 0 { return List.filled(weights.size, 0) }
  whole = weights.sum()
  var parts = weights.map(weight => barrels * weight / whole)
  order = List.filled_by(weights.size, at => at).sorted_by(at => -(barrels * weights[at] % whole))
  for at in order[..barrels - parts.sum()] { parts[at] += 1 }
  parts
}

data Account { produced: Int = 0, lost: Int = 0, oil: Int = 0, loaded: Int = 0, ahead: Int = 0 }

// A loading, and how it left the accounts.
data Sailing {
  entry: Entry,
  lifter: Int,
  entitled: Int?,
  breach: Text?,
  parts: List<Int>,
  after: List<Account>,
}

pub type Books { accounts: List<Account>, sailings: List<Sailing> = [] }

pub fn Books.stock(self) -> Int { @accounts.sum(account => account.oil) }

fn Books.parts(self, barrels: Int) -> List<Int> {
  divide(barrels, @accounts.map(account => account.oil))
}

fn Books.produce(edit self, barrels: Int, shares: [Int]) {
  for at, part in divide(barrels, shares) {
    @accounts[at].produced += part
    @accounts[at].oil += part
  }
}

fn Books.lose(edit self, barrels: Int) {
  parts = @parts(barrels)
  for at, part in parts {
    @accounts[at].lost += part
    @accounts[at].oil -= part
  }
}

fn Books.load(edit self, lifter: Int, barrels: Int) {
  parts = @parts(barrels)
  for at, part in parts {
    @accounts[at].oil -= part
    @accounts[at].ahead -= part
  }

  @accounts[lifter].loaded += barrels
  @accounts[lifter].ahead += barrels
}

fn Books.ahead_after(self, partner: Int, barrels: Int) -> Int {
  @accounts[partner].ahead + barrels - @parts(barrels)[partner]
}

// Why the partner isn't eligible for a cargo.
fn Books.bar(self, partner: Int, barrels: Int, shares: [Int], limit: Int, passing: [Int]) -> Text? {
  account = @accounts[partner]
  if shares[partner] == 0 and barrels > account.oil - account.ahead { return "no_share" }
  if @ahead_after(partner, barrels) > limit { return "over_limit" }
  if passing.has(partner) { "passed" } else { none }
}

fn Books.next(self, barrels: Int, shares: [Int], limit: Int, passing: [Int]) -> Int? {
  List
    .filled_by(shares.size, partner => partner)
    .sorted_by(partner => (@accounts[partner].ahead, -@accounts[partner].produced))
    .first_where(partner => @bar(partner, barrels, shares, limit, passing) is none)
}

fn Books.sail(edit self, entry: Entry, lifter: Int, shares: [Int], deal: Deal) {
  entitled = @next(min(deal.cargo, @stock()), shares, deal.limit, entry.passing)
    else @next(entry.barrels, shares, deal.limit, entry.passing)
  var breach = @bar(lifter, entry.barrels, shares, deal.limit, entry.passing)
  if breach is none and entitled != lifter { breach = "out_of_turn" }

  parts = @parts(entry.barrels)
  @load(lifter, entry.barrels)
  @sailings.push(Sailing { entry, lifter, entitled, breach, parts, after: @accounts })
}

// The books at the end of `day`. Fails if the records can't be true.
pub fn Model.books(self, day: Int) -> Books {
  entries = @entries
    .filter(entry => entry.day <= day)
    .sorted_by(entry => (entry.day, entry.kind is not :production, entry.kind is not :loss))

  var books = Books { accounts: List.filled(@partners, Account {}) }
  for entry in entries {
    if entry.kind is not :production {
      if entry.barrels == 0 { continue }
      if entry.barrels > books.stock() { fail Refused { code: "not_enough_oil" } }
    }

    shares = @shares(entry.day) else fail Refused { code: "no_owners" }
    match entry.kind {
      :production => books.produce(entry.barrels, shares)
      :loss => books.lose(entry.barrels)
      :loading(lifter) =>
        books.sail(entry, lifter, shares, @deal(entry.day) else fail Refused { code: "no_terms" })
    }
  }

  books
}

// Whose turn it is today, if anyone's.
pub fn Model.entitled(self) -> Int? {
  books = @books(@today)
  deal = try @deal(@today)
  books.next(min(deal.cargo, books.stock()), try @shares(@today), deal.limit, @passing(@today))
}

fn Model.reported_days(self) -> List<Int> {
  @entries.filter(entry => entry.kind is :production).map(entry => entry.day)
}

fn Model.reported_through(self) -> Date? { date(try @reported_days().max()) }

// The average of the last seven reports.
fn Model.daily(self) -> Int {
  reports = @entries.filter(entry => entry.kind is :production).sorted_by(entry => -entry.day)
  latest = reports.first_items(7)
  round_half_even(latest.sum(entry => entry.barrels), latest.size)
}

// Adds what the terminal reports, or fails as the server should.
pub fn Model.record(edit self, entry: Entry, has_exception: Bool) {
  earlier = copy @entries
  reported = @reported_days()
  if entry.kind is :production and reported.has(entry.day) {
    fail Refused { code: "already_reported" }
  }

  @entries.push(Entry { ..copy entry, passing: @passing(entry.day) })
  books = @books(@today)
  adjoins = reported.is_empty() or reported.has(entry.day - 1) or reported.has(entry.day + 1)
  if entry.kind is :production and not adjoins { fail Refused { code: "day_skipped" } }
  if entry.kind is not :loading(_) or has_exception { return }

  if earlier.any(each => each.kind is :loading(_) and each.barrels > 0 and each.day > entry.day) {
    fail Refused { code: "out_of_order" }
  }

  var caught_up = copy self
  for day in (reported.max() else panic("there was oil to load")) + 1..=entry.day {
    caught_up.entries.push(Entry { day, kind: :production, barrels: @daily() })
  }

  (now, then) = (books.sailings.last(), caught_up.books(@today).sailings.last())
  if now?.entitled != then?.entitled or now?.breach != then?.breach {
    fail Refused { code: "report_needed" }
  }

  if now?.breach is some(code) { fail Refused { code } }
}

// ## Positions

pub data Positions is Json { reported_through: Date?, stock: Barrels, partners: List<Figures> }

data Figures {
  partner_id: Int,
  percent: Percent,
  produced: Barrels,
  lost: Barrels,
  in_tanks: Barrels,
  supplied: Barrels,
  loaded: Barrels,
  position: Barrels,
}

// If the nearest barrels add up to too much, those that went up the most come down, and the reverse
// if it's too little.
pub fn in_whole_barrels(exact: [Int]) -> List<Int> {
  var whole = exact.map(ahead => (ahead.abs() + 50) / 100 * 100 * ahead.sign())
  excess = whole.sum() / 100
  order = List
    .filled_by(exact.size, at => at)
    .sorted_by(at => if excess > 0 { exact[at] - whole[at] } else { whole[at] - exact[at] })
  for at in order[..excess.abs()] {
    whole[at] += if excess > 0 { -100 } else { 100 }
  }

  whole
}

pub fn Model.positions(self, day: Int, is_rounded: Bool = false) -> Positions {
  books = @books(day)
  exact = books.accounts.map(account => account.ahead)
  shown = if is_rounded { in_whole_barrels(exact) } else { exact }
  partners = List.filled_by(@partners, partner => {
    account = books.accounts[partner]
    Figures {
      partner_id: partner + 1,
      percent: Percent.units(
        if @shares(day) is some(shares) { shares[partner] * 1_000_000 } else { 0 }
      ),
      produced: amount(account.produced),
      lost: amount(account.lost),
      in_tanks: amount(account.oil),
      supplied: amount(account.loaded - account.ahead),
      loaded: amount(account.loaded),
      position: amount(shown[partner]),
    }
  })

  Positions { reported_through: @reported_through(), stock: amount(books.stock()), partners }
}

// ## The forecast

// A cargo that's ready, and the books at that moment.
data Ready {
  day: Int,
  lifter: Int?,
  deal: Deal,
  shares: List<Int>,
  passing: List<Int>,
  books: Books,
  expected: Int,  // how many of the run's entries come before it
}

data Run {
  daily: Int,
  through: Int,
  ready: List<Ready> = [],
  entries: List<Entry> = [],  // what the terminal would record
  full_on: Int? = none,
  shut_in: Int = 0,
}

fn round_half_even(top: Int, bottom: Int) -> Int {
  (whole, left) = (top / bottom, top % bottom)
  if 2 * left > bottom or (2 * left == bottom and whole % 2 == 1) { whole + 1 } else { whole }
}

// Plays out the next `days`. It stops at the first cargo for `until`, if that's a partner.
fn Model.run(self, days: Int, daily: Int? = none, until: Int? = none) -> Run {
  reported = @reported_days().max() else panic("a test's venture has reports")
  var books = Books { accounts: @books(@today).accounts }
  var run = Run { daily: daily else @daily(), through: @today + days }

  // What a gauge would read. The books have already lost the oil that leaves after the last report.
  var level = @books(reported).stock()
  for day in reported..=@today + days {
    shares = @shares(day) else fail Refused { code: "no_owners" }
    inflow = if day > reported { run.daily } else { 0 }
    excess = level + inflow - @capacity
    if excess > 0 and run.full_on is none { run.full_on = day }
    turned_away = excess.clamp(0, inflow)
    run.shut_in += turned_away
    books.produce(inflow - turned_away, shares)
    level += inflow - turned_away
    if day > reported {
      run.entries.push(Entry { day, kind: :production, barrels: inflow - turned_away })
      level -= @entries.filter(each => each.day == day).sum(each => each.barrels)
    }

    if day < @today { continue }

    deal = @deal(day) else fail Refused { code: "no_terms" }
    while books.stock() >= deal.cargo {
      passing = @passing(day)
      lifter = books.next(deal.cargo, shares, deal.limit, passing)
      is_still_waiting = lifter is none and run.ready.last() is some(last) and last.lifter is none
      if not is_still_waiting {
        run.ready.push(Ready {
          day,
          lifter,
          deal,
          shares,
          passing,
          books,
          expected: run.entries.size,
        })
      }

      if run.ready.size == 1000 or (until is not none and lifter == until) {
        run.through = day
        return run
      }

      taker = lifter else break
      books.load(taker, deal.cargo)
      run.entries.push(Entry { day, kind: :loading(taker), barrels: deal.cargo })
      level -= deal.cargo
    }
  }

  run
}

// Waits a day at a time, for as long as the next day's oil would fit.
fn Model.load_by(self, ready: Ready, daily: Int) -> Int? {
  var day = ready.day, stock = ready.books.stock()
  if daily == 0 and stock <= @capacity { return none }
  while stock + daily <= @capacity {
    stock += daily
    day += 1
  }

  day
}

// Tries each day of the window. One that has no end is tried until the last entry takes effect.
fn Model.changes_on(self, ready: Ready, daily: Int) -> Date? {
  entered = @sales.map(sale => sale.day) + @deals.map(deal => deal.day)
  for day in ready.day + 1..=(@load_by(ready, daily) else try entered.max()) {
    deal = @deal(day) else panic("terms were in force on an earlier day")
    if @shares(day) != ready.shares
        or deal.limit != ready.deal.limit
        or deal.cargo != ready.deal.cargo {
      return date(day)
    }
  }

  none
}

// Tries each day of the window. One that has no end is tried until every pass is over.
fn Model.lost_to_a_pass_on(self, ready: Ready, daily: Int) -> Date? {
  lifter = try ready.lifter
  would_have_had = ready.passing.filter(partner => {
    others = ready.passing.filter(other => other != partner)
    ready.books.next(ready.deal.cargo, ready.shares, ready.deal.limit, others) == partner
  })

  last_passed = try @passes.flat_map(pass => pass.days).max()
  for day in ready.day + 1..=(@load_by(ready, daily) else (last_passed + 1)) {
    passing = @passing(day)
    if passing.has(lifter) or would_have_had.any(partner => not passing.has(partner)) {
      return date(day)
    }
  }

  none
}

// Records all that the run expects before the cargo, and then tries its ship on each day.
fn Model.refused_on(self, ready: Ready, run: Run) -> Date? {
  lifter = try ready.lifter
  var future = copy self
  future.entries += run.entries[..ready.expected]
  for day in ready.day..=min(ready.day + 60, @load_by(ready, run.daily) else Int.max_value()) {
    future.today = day
    if day > ready.day {
      future.entries.push(Entry { day, kind: :production, barrels: run.daily })
    }

    var trial = copy future
    ship = Entry { day, kind: :loading(lifter), barrels: (try @deal(day)).cargo }
    trial.record(ship, has_exception: false) catch _ { return date(day) }
  }

  none
}

fn Model.lost_on(self, ready: Ready, run: Run) -> Date? {
  [@lost_to_a_pass_on(ready, run.daily), @refused_on(ready, run)].filter_map(day => day).min()
}

fn Ready.close_to(self, run: Run) -> List<Int> {
  lifter = @lifter else return []
  if run.entries[..@expected].all(entry => entry.kind is :production) { return [] }
  others = List.filled_by(@shares.size, partner => partner).filter(partner => partner != lifter)
  ids(others.filter(other => {
    (@books.accounts[other].ahead - @books.accounts[lifter].ahead).abs() < 100
      and @books.bar(other, @deal.cargo, @shares, @deal.limit, @passing) is none
  }))
}

pub data Forecast is Json {
  through: Date,
  daily_production: Barrels,
  cargoes: List<PlannedCargo>,
  nobody_eligible_on: Date?,
  tanks_full_on: Date?,
  shut_in: Barrels,
}

data PlannedCargo {
  partner_id: Int,
  barrels: Barrels,
  ready_on: Date,
  load_by: Date?,
  agreement_changes_on: Date?,
  passing: List<Int>,
  turn_lost_on: Date?,
  close_to: List<Int>,
}

pub fn Model.forecast(self, days: Int, daily: Int?) -> Forecast {
  run = @run(days, daily)
  Forecast {
    through: date(run.through),
    daily_production: amount(run.daily),
    cargoes: run.ready.filter_map(ready => PlannedCargo {
      partner_id: (try ready.lifter) + 1,
      barrels: amount(ready.deal.cargo),
      ready_on: date(ready.day),
      load_by: @load_by(ready, run.daily).map(day => date(day)),
      agreement_changes_on: @changes_on(ready, run.daily),
      passing: ids(ready.passing),
      turn_lost_on: @lost_on(ready, run),
      close_to: ready.close_to(run),
    }),
    nobody_eligible_on: run.ready
      .first_where(ready => ready.lifter is none)
      .map(ready => date(ready.day)),
    tanks_full_on: run.full_on.map(day => date(day)),
    shut_in: amount(run.shut_in),
  }
}

// ## Statements

pub data Statement is Json {
  reported_through: Date?,
  figures: Figures,
  limit_ahead: Barrels,
  settlement: Settlement,
  turn: Turn?,
  waits_for: List<Wait>,
  past_cargoes: List<PastCargo>,
}

data Settlement { price: Usd, would_receive: Usd, would_pay: Usd }

data Turn {
  place: Int,
  ready_on: Date,
  load_by: Date?,
  agreement_changes_on: Date?,
  passing: List<Int>,
  turn_lost_on: Date?,
  close_to: List<Int>,
  barrels: Barrels,
  position_before: Barrels,
  position_after: Barrels,
}

data Wait {
  ready_on: Date,
  goes_to: Int?,
  their_position: Barrels?,
  position: Barrels,
  position_if_taken: Barrels,
  reason: Text,
}

data PastCargo {
  id: Int,
  day: Date,
  loaded_by: Int,
  barrels: Barrels,
  supplied: Barrels,
  position_after: Barrels,
  passing: List<Int>,
  entitled: Int?,
  breach: Text?,
}

fn Ready.as_wait(self, partner: Int) -> Wait {
  position = @books.accounts[partner].ahead
  theirs = @lifter.map(lifter => @books.accounts[lifter].ahead)
  Wait {
    ready_on: date(@day),
    goes_to: @lifter.map(lifter => lifter + 1),
    their_position: theirs.map(ahead => amount(ahead)),
    position: amount(position),
    position_if_taken: amount(@books.ahead_after(partner, @deal.cargo)),
    reason: @books.bar(partner, @deal.cargo, @shares, @deal.limit, @passing)
      else if theirs == position { "tie" } else { "further_behind" },
  }
}

fn Sailing.as_seen_by(self, partner: Int) -> PastCargo {
  PastCargo {
    id: @entry.id,
    day: date(@entry.day),
    loaded_by: @lifter + 1,
    barrels: amount(@entry.barrels),
    supplied: amount(@parts[partner]),
    position_after: amount(@after[partner].ahead),
    passing: ids(@entry.passing),
    entitled: @entitled.map(entitled => entitled + 1),
    breach: @breach,
  }
}

pub fn Model.statement(self, partner: Int, is_rounded: Bool = false) -> Statement {
  deal = @deal(@today) else fail Refused { code: "no_terms" }
  books = @books(@today)
  run = @run(1096, until: partner)
  figures = @positions(@today, is_rounded).partners[partner]
  ahead = figures.position.units
  worth = Usd.units(round_half_even(ahead.abs() * deal.cents, 100))

  Statement {
    reported_through: @reported_through(),
    figures,
    limit_ahead: amount(deal.limit),
    settlement: Settlement {
      price: Usd.units(deal.cents),
      would_receive: if ahead < 0 { worth } else { 0 },
      would_pay: if ahead > 0 { worth } else { 0 },
    },
    turn: run.ready.first_where(ready => ready.lifter == partner).map(ready => Turn {
      place: run.ready.count(each => each.lifter is not none),
      ready_on: date(ready.day),
      load_by: @load_by(ready, run.daily).map(day => date(day)),
      agreement_changes_on: @changes_on(ready, run.daily),
      passing: ids(ready.passing),
      turn_lost_on: @lost_on(ready, run),
      close_to: ready.close_to(run),
      barrels: amount(ready.deal.cargo),
      position_before: amount(ready.books.accounts[partner].ahead),
      position_after: amount(ready.books.ahead_after(partner, ready.deal.cargo)),
    }),
    waits_for: run.ready
      .filter(ready => ready.lifter != partner)
      .map(ready => ready.as_wait(partner)),
    past_cargoes: books.sailings.map(sailing => sailing.as_seen_by(partner)),
  }
}
