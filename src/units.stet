// The quantities that the books are kept in. All are exact.
import time { Date }

pub type Barrels = Decimal(2)
pub type Percent = Decimal(6)
pub type Usd = Decimal(2)

// One day's production, one loss or one cargo. The largest tankers carry about 3 million barrels.
pub type Volume = Barrels where 0 <= it <= 10_000_000

pub type CargoSize = Barrels where 0 < it <= 10_000_000

// The limit on taking ahead, or what the tanks hold.
pub type Allowance = Barrels where 0 <= it <= 1_000_000_000

// For one barrel.
pub type Price = Usd where 0 <= it <= 10_000

pub type Share = Percent where 0 <= it <= 100

// A day as a caller may give it. The range catches a mistyped year.
pub type Day = Date where 1950 <= it.year <= 2199, "must be from 1950 to 2199"

// The terminal's day is Nigeria's, which is an hour ahead of UTC all year.
pub fn today() -> Date { time.date(Clock.now() + 1h) }
