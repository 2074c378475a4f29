// The generated inputs that several files share.
import ../units { Barrels, Percent }
import ./ventures { Setup, Venture, new_venture }

pub type Small = Int where 1 <= it <= 9
pub type PartnerId = Int where 1 <= it <= 3

pub type DaysAgo = Int where 0 <= it <= 3
pub type DaysAhead = Int where 0 <= it <= 5
pub type DaysFromNow = Int where -8 <= it <= 3
pub type Soon = Int where 1 <= it <= 6

// Counts back from the latest entry, and wraps around.
pub type Recent = Int where 0 <= it <= 5

pub fn index_of(recent: Recent, size: Int) -> Int? {
  if size == 0 { none } else { size - 1 - recent % size }
}

pub type Split = first | even | second_leaves | third_alone

pub table percents(split: Split) -> [Int; 3] {
  :first         => [50, 30, 20]
  :even          => [33, 33, 34]
  :second_leaves => [61, 0, 39]
  :third_alone   => [0, 0, 100]
}

pub fn as_shares(whole: [Int]) -> List<Percent> { whole.map(percent => Percent(percent)) }

// A loss, or a partner's loading with an exception.
pub data Departure { by: PartnerId?, days_ago: DaysAgo, size: Small }
pub type Departures = List<Departure> where it.size <= 3

// A venture with a sale, whose reports may lag behind its losses and loadings.
pub data Past {
  shares: Split,
  sale: (Split, DaysFromNow),
  limit: Small,
  unreported: DaysAgo,
  departures: Departures,
}

pub fn Past.venture(self) -> Venture {
  venture = new_venture(Setup {
    shares: as_shares(percents(@shares)),
    limit: Barrels(1_100_000 - @limit * 100_000),
    reported: (-6 - @unreported, -@unreported),
    sale: (@sale.1, as_shares(percents(@sale.0))),
  })

  for at, departure in @departures {
    (day, barrels) = (-departure.days_ago, Barrels(departure.size * 30_001))
    reply = match departure.by {
      some(id) => venture.load("Past {at}", day, id, barrels, "Why")
      none => venture.lose(day, barrels)
    }

    expect reply.status() == 201
  }

  venture
}
