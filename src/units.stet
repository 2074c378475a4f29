// The quantities that the books are kept in. All are exact.

pub type Barrels = Decimal(2)
pub type Percent = Decimal(6)

pub type Share = Percent where 0 <= it <= 100
