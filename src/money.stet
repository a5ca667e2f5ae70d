// Amounts of money. Their limits are far above a guesthouse's, and keep every total in range.

// An amount in a statement's currency.
pub type Money = Decimal(2)

pub type Dirhams = Decimal(2)
pub type Price = Dirhams where 0 <= it <= 1_000_000

pub type Percent = Decimal(2)

pub type Currency = Text
  where it.size == 3 and it.bytes.all(c => c is 'A'..='Z'), "must be a code such as EUR"

// The register's prices are in dirhams.
pub const home_currency = "MAD"

pub type Ratio = Decimal(6)

// How many dirhams one unit of another currency is worth.
pub type Rate = Ratio where 0.001 <= it <= 10_000
