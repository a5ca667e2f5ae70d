// Amounts of money. Their limits are far above a guesthouse's, and keep every total in range.

// An amount in a statement's currency.
pub type Money = Decimal(2)

pub type Percent = Decimal(2)
