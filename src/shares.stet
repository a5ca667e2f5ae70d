// A line has one amount for several nights. This works out how much of it is for each, as weights
// that are close to each night's commission in cents.
//
// A line is taken to bill every night between its dates, in proportion to their prices. A night is
// only left out when the amount shows that the agency left it out.
import ./commission { Commission }
import ./money { Money }

// What's known of one night. The first two are the commission on the price that it was booked at,
// and on the one in the register, where there's a price, terms and a rate to work that out.
pub data Clue {
  as_booked: Commission?,
  as_registered: Commission?,
  is_owed: Bool,
  is_cancelled: Bool,
  is_in_month: Bool,
}

// A night that the agency never sold counts as much as the average of those that it did.
pub fn as_booked(clues: [Clue]) -> List<Int> {
  known = clues.filter_map(clue => clue.as_booked?.units)
  average = if known.is_empty() { 0 } else { known.sum() / known.size }
  clues.map(clue => clue.as_booked?.units else average)
}

// How many cents the weights are from the amount.
pub fn distance(weights: [Int], amount: Money) -> Int { (weights.sum() - amount.units).abs() }

pub fn weights(clues: [Clue], amount: Money) -> List<Int> {
  booked = as_booked(clues)
  registered = List.filled_by(clues.size, at => clues[at].as_registered?.units else booked[at])
  full = if distance(registered, amount) < distance(booked, amount) { registered } else { booked }
  if full.sum() == 0 { return List.filled(clues.size, 1) }
  if fits(full, amount) { return full }

  // An agency may print a booking's dates in full, and still bill just the nights that are owed,
  // or just this month's.
  for prices in [booked, registered] {
    owed = only(prices, clues, clue => clue.is_owed)
    this_month = only(prices, clues, clue => clue.is_in_month)
    if fits(this_month, amount) { return this_month }
    if fits(owed, amount) { return owed }
  }

  if clues.all(clue => clue.is_cancelled) {
    fee_first(booked, clues, amount) else full
  } else {
    full
  }
}

fn only(weights: [Int], clues: [Clue], keeps: fn(Clue) -> Bool) -> List<Int> {
  List.filled_by(clues.size, at => if keeps(clues[at]) { weights[at] } else { 0 })
}

// Rounding may account for a cent a night.
fn fits(weights: [Int], amount: Money) -> Bool {
  weights.sum() > 0 and distance(weights, amount) <= weights.size
}

// A cancelled booking's line is for its fee first, and the other nights share what's left. Less
// than half a night isn't a night, so that's an overcharge on the fee. Returns none with no fee.
fn fee_first(weights: [Int], clues: [Clue], amount: Money) -> List<Int>? {
  fee = only(weights, clues, clue => clue.is_owed)
  if fee.sum() == 0 { return none }
  others = only(weights, clues, clue => not clue.is_owed)
  cheapest = others.filter(weight => weight > 0).min() else return fee
  rest = amount - Money.units(fee.sum())
  if rest.units * 2 < cheapest { return fee }

  extra = rest.split_by_weights(others) else panic("one of them has a weight")
  List.filled_by(clues.size, at => fee[at] + extra[at].units)
}
