// A plain model of the venture, for main.tests to compare the server with. It follows NOTES.md, and
// shares no code with the server. Amounts are in hundredths of a barrel, a partner is its id less
// one, and day 0 is the day that the tests' clock starts on.
import json { Json }
import time { Date }
import ./units { Barrels, Percent }

pub fn amount(hundredths: Int) -> Barrels { Barrels.units(hundredths) }

pub fn date(day: Int) -> Date {
  Date.of(2027, 3, 1)?.plus_days(day) else panic("a test's days are close to its start")
}

// ## The records

pub type Kind = production | loss | loading(Int)

pub data Entry { id: Int = 0, day: Int, kind: Kind, barrels: Int }
pub data Sale { id: Int = 0, day: Int, percents: List<Int> }
pub data Deal { id: Int = 0, day: Int, limit: Int, cargo: Int, cents: Int }

// Each list is in the order of entry.
pub data Model {
  partners: Int = 3,
  today: Int = 0,
  capacity: Int = 0,
  entries: List<Entry> = [],
  sales: List<Sale> = [],
  deals: List<Deal> = [],
}

// The code of a 409.
pub data Refused { code: Text }

fn Model.shares(self, day: Int) -> List<Int>? {
  sale = try @sales.filter(each => each.day <= day).sorted_by(each => each.day).last()
  List.filled_by(@partners, partner => sale.percents.get(partner) else 0)
}

pub fn Model.deal(self, day: Int) -> Deal? {
  @deals.filter(each => each.day <= day).sorted_by(each => each.day).last()
}

// ## The books

// What can't be divided goes to the largest remainders, and then to the earlier partners.
fn divide(barrels: Int, weights: [Int]) -> List<Int> {
  if barrels == 0 { return List.filled(weights.size, 0) }
  whole = weights.sum()
  var parts = weights.map(weight => barrels * weight / whole)
  order = List.filled_by(weights.size, at => at).sorted_by(at => -(barrels * weights[at] % whole))
  for at in order[..barrels - parts.sum()] { parts[at] += 1 }
  parts
}

data Account { produced: Int = 0, lost: Int = 0, oil: Int = 0, loaded: Int = 0, ahead: Int = 0 }

// A loading, and how it left the accounts.
data Sailing {
  entry: Entry,
  lifter: Int,
  entitled: Int?,
  breach: Text?,
  parts: List<Int>,
  after: List<Account>,
}

pub type Books { accounts: List<Account>, sailings: List<Sailing> = [] }

pub fn Books.stock(self) -> Int { @accounts.sum(account => account.oil) }

fn Books.parts(self, barrels: Int) -> List<Int> {
  divide(barrels, @accounts.map(account => account.oil))
}

fn Books.produce(edit self, barrels: Int, shares: [Int]) {
  for at, part in divide(barrels, shares) {
    @accounts[at].produced += part
    @accounts[at].oil += part
  }
}

fn Books.lose(edit self, barrels: Int) {
  parts = @parts(barrels)
  for at, part in parts {
    @accounts[at].lost += part
    @accounts[at].oil -= part
  }
}

fn Books.load(edit self, lifter: Int, barrels: Int) {
  parts = @parts(barrels)
  for at, part in parts {
    @accounts[at].oil -= part
    @accounts[at].ahead -= part
  }

  @accounts[lifter].loaded += barrels
  @accounts[lifter].ahead += barrels
}

fn Books.ahead_after(self, partner: Int, barrels: Int) -> Int {
  @accounts[partner].ahead + barrels - @parts(barrels)[partner]
}

// Why the partner isn't eligible for a cargo.
fn Books.bar(self, partner: Int, barrels: Int, shares: [Int], limit: Int) -> Text? {
  account = @accounts[partner]
  if shares[partner] == 0 and barrels > account.oil - account.ahead { return "no_share" }
  if @ahead_after(partner, barrels) > limit { "over_limit" } else { none }
}

fn Books.next(self, barrels: Int, shares: [Int], limit: Int) -> Int? {
  List
    .filled_by(shares.size, partner => partner)
    .sorted_by(partner => (@accounts[partner].ahead, -shares[partner]))
    .first_where(partner => @bar(partner, barrels, shares, limit) is none)
}

fn Books.sail(edit self, entry: Entry, lifter: Int, shares: [Int], deal: Deal) {
  entitled = @next(min(deal.cargo, @stock()), shares, deal.limit)
    else @next(entry.barrels, shares, deal.limit)
  var breach = @bar(lifter, entry.barrels, shares, deal.limit)
  if breach is none and entitled != lifter { breach = "out_of_turn" }

  parts = @parts(entry.barrels)
  @load(lifter, entry.barrels)
  @sailings.push(Sailing { entry, lifter, entitled, breach, parts, after: @accounts })
}

// The books at the end of `day`. Fails if the records can't be true.
pub fn Model.books(self, day: Int) -> Books {
  entries = @entries
    .filter(entry => entry.day <= day)
    .sorted_by(entry => (entry.day, entry.kind is not :production, entry.kind is not :loss))

  var books = Books { accounts: List.filled(@partners, Account {}) }
  for entry in entries {
    if entry.kind is not :production {
      if entry.barrels == 0 { continue }
      if entry.barrels > books.stock() { fail Refused { code: "not_enough_oil" } }
    }

    shares = @shares(entry.day) else fail Refused { code: "no_owners" }
    match entry.kind {
      :production => books.produce(entry.barrels, shares)
      :loss => books.lose(entry.barrels)
      :loading(lifter) =>
        books.sail(entry, lifter, shares, @deal(entry.day) else fail Refused { code: "no_terms" })
    }
  }

  books
}

// Whose turn it is today, if anyone's.
pub fn Model.entitled(self) -> Int? {
  books = @books(@today)
  deal = try @deal(@today)
  books.next(min(deal.cargo, books.stock()), try @shares(@today), deal.limit)
}

// Adds what the terminal reports, or fails as the server should.
pub fn Model.record(edit self, entry: Entry, has_exception: Bool) {
  earlier = copy @entries
  if entry.kind is :production
      and earlier.any(each => each.kind is :production and each.day == entry.day) {
    fail Refused { code: "already_reported" }
  }

  @entries.push(entry)
  books = @books(@today)
  if entry.kind is not :loading(_) or has_exception { return }

  if earlier.any(each => each.kind is :loading(_) and each.barrels > 0 and each.day > entry.day) {
    fail Refused { code: "out_of_order" }
  }

  if books.sailings.last()?.breach is some(code) { fail Refused { code } }
}

// ## Positions

pub data Positions is Json { stock: Barrels, partners: List<Figures> }

data Figures {
  partner_id: Int,
  percent: Percent,
  produced: Barrels,
  lost: Barrels,
  in_tanks: Barrels,
  supplied: Barrels,
  loaded: Barrels,
  position: Barrels,
}

pub fn Model.positions(self, day: Int) -> Positions {
  books = @books(day)
  partners = List.filled_by(@partners, partner => {
    account = books.accounts[partner]
    Figures {
      partner_id: partner + 1,
      percent: Percent.units(
        if @shares(day) is some(shares) { shares[partner] * 1_000_000 } else { 0 }
      ),
      produced: amount(account.produced),
      lost: amount(account.lost),
      in_tanks: amount(account.oil),
      supplied: amount(account.loaded - account.ahead),
      loaded: amount(account.loaded),
      position: amount(account.ahead),
    }
  })

  Positions { stock: amount(books.stock()), partners }
}
