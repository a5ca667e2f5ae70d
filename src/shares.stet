// A line has one amount for several nights. This works out how much of it is for each, as weights
// that are close to each night's commission in cents.
//
// The agency prints a booking's dates in full, even when it bills only some of the nights. So the
// amount decides which of them it's for, and those share it in proportion to their prices.
import ./commission { Commission }
import ./money { Money }

// What's known of one night. The first two are the commission on the price that it was booked at,
// and on the one in the register, where there's a price, terms and a rate to work that out.
pub data Clue {
  as_booked: Commission?,
  as_registered: Commission?,
  is_owed: Bool,
  is_cancelled: Bool,
  is_in_month: Bool,
}

// The nights that a line may bill. A tie goes to the earlier.
pub type NightSet = every_night | in_month | owed | owed_in_month

pub fn NightSet.has(self, clue: Clue) -> Bool {
  match self {
    :every_night => true
    :in_month => clue.is_in_month
    :owed => clue.is_owed
    :owed_in_month => clue.is_owed and clue.is_in_month
  }
}

// A night that the agency never sold counts as much as the average of those that it did.
pub fn as_booked(clues: [Clue]) -> List<Int> {
  known = clues.filter_map(clue => clue.as_booked?.units)
  average = if known.is_empty() { 0 } else { known.sum() / known.size }
  clues.map(clue => clue.as_booked?.units else average)
}

fn as_registered(clues: [Clue]) -> List<Int> {
  booked = as_booked(clues)
  List.filled_by(clues.size, at => clues[at].as_registered?.units else booked[at])
}

// The contract's commission, which is on the lower price. An exempt night counts as if it had one.
fn by_contract(clues: [Clue]) -> List<Int> {
  claim result == clues.map(clue => measure(clue, clues))

  registered = as_registered(clues)
  List.filled_by(clues.size, at => {
    if clues[at].as_booked is some(booked) {
      min(booked.units, registered[at])
    } else {
      registered[at]
    }
  })
}

// How many cents the weights are from the amount.
pub fn distance(weights: [Int], amount: Money) -> Int { (weights.sum() - amount.units).abs() }

fn only(weights: [Int], clues: [Clue], set: NightSet) -> List<Int> {
  require weights.size == clues.size
  claim never panics

  List.filled_by(clues.size, at => if set.has(clues[at]) { weights[at] } else { 0 })
}

// How many cents the set is from the amount. `commissions` are those of `by_contract`.
fn NightSet.distance(self, commissions: [Int], clues: [Clue], amount: Money) -> Int {
  distance(only(commissions, clues, self), amount)
}

fn nearest_set(clues: [Clue], amount: Money) -> NightSet {
  claim result.is_in(clues)
  claim every set: NightSet {
    if set.explains(clues, amount) {
      result.total(clues) == amount.units
        and every clue in clues { set.has(clue) or not result.has(clue) }
    }
  }

  // No set with a night is nearer, and none that's earlier is as near.
  claim every other: NightSet {
    chosen = result.distance(by_contract(clues), clues, amount)
    rival = other.distance(by_contract(clues), clues, amount)
    if other.is_in(clues) {
      chosen < rival or (chosen == rival and Int(result) <= Int(other))
    }
  }

  commissions = by_contract(clues)
  prove every set: NightSet { only(commissions, clues, set).sum() == set.total(clues) }
  prove every set: NightSet { set.is_in(clues) or set.total(clues) == 0 }
  NightSet.all
      .filter(set => clues.any(clue => set.has(clue)))
      .min_by(set => set.distance(commissions, clues, amount))
    else panic("a line with dates has a night")
}

pub fn distance_from_nearest_set(clues: [Clue], amount: Money) -> Int {
  claim result >= 0
  claim every set: NightSet {
    if set.explains(clues, amount) { result == 0 }
  }

  distance(only(by_contract(clues), clues, nearest_set(clues, amount)), amount)
}

pub fn distance_from_every_night(clues: [Clue], amount: Money) -> Int {
  distance(by_contract(clues), amount)
}

// Whether the amount is just what's owed, for all the nights or the month's, and doesn't tie with
// an earlier set that has an exempt night.
pub fn is_just_what_is_owed(clues: [Clue], amount: Money) -> Bool {
  claim every set: NightSet {
    if set.explains(clues, amount) { result }
  }

  set = nearest_set(clues, amount)
  clues.all(clue => clue.is_owed or not set.has(clue))
    and set.distance(by_contract(clues), clues, amount) == 0
}

// The owed nights for all the dates, or just the month's if those are nearer to the amount.
pub fn nearest_owed_set(clues: [Clue], amount: Money) -> NightSet {
  commissions = by_contract(clues)
  [NightSet.owed, :owed_in_month].min_by(set => set.distance(commissions, clues, amount))
    else panic("there are two")
}

// Whether the nearest set's nights are all owed, and it's less than half its cheapest night from
// the amount. An exact amount is near even if that night is free, when nothing is less than half of
// it.
fn is_near_what_is_owed(clues: [Clue], amount: Money) -> Bool {
  (set, commissions) = (nearest_set(clues, amount), by_contract(clues))
  off_by = set.distance(commissions, clues, amount)
  for at, clue in clues {
    is_near = off_by == 0 or 2 * off_by < commissions[at]
    if set.has(clue) and not (clue.is_owed and is_near) { return false }
  }

  true
}

// A booking that's wholly cancelled has a rule of its own, unless the line is right or nearly so.
fn bills_nearest_set(clues: [Clue], amount: Money) -> Bool {
  clues.any(clue => not clue.is_cancelled) or is_near_what_is_owed(clues, amount)
}

pub fn weights(clues: [Clue], amount: Money) -> List<Int> {
  // Unless the booking is wholly cancelled, nothing falls on a night outside the nearest set.
  claim every at in 0..clues.size {
    if clues.any(clue => not clue.is_cancelled) and not nearest_set(clues, amount).has(clues[at]) {
      result[at] == 0
    }
  }

  // Nor does it if that set has only nights that are owed, and is less than half of each away.
  claim every at in 0..clues.size {
    nearest = nearest_set(clues, amount)
    if nearest.is_nearly(clues, amount) and not nearest.has(clues[at]) { result[at] == 0 }
  }

  // An amount that's exactly right gives each owed night its own commission, and the others
  // nothing.
  claim every set: NightSet {
    if set.explains(clues, amount) { set.is_billed_by(result, clues, amount) }
  }

  if bills_nearest_set(clues, amount) {
    nearest_weights(clues, amount)
  } else {
    cancelled_weights(clues, amount)
  }
}

// The nearest set shares the amount, by whichever prices the agency seems to have used.
pub fn nearest_weights(clues: [Clue], amount: Money) -> List<Int> {
  claim result.size == clues.size
  claim every at in 0..clues.size { nearest_set(clues, amount).has(clues[at]) or result[at] == 0 }
  claim every set: NightSet {
    if set.explains(clues, amount) { set.is_billed_by(result, clues, amount) }
  }

  set = nearest_set(clues, amount)
  booked = only(as_booked(clues), clues, set)
  registered = only(as_registered(clues), clues, set)
  lower = only(by_contract(clues), clues, set)
  prove lower.sum() == set.total(clues)
  prove every other: NightSet {
    if other.explains(clues, amount) {
      other.is_billed_by(lower, clues, amount) and every clue in clues {
        if set.has(clue) { clue.as_booked is not none }
      }
    }
  }

  proof equal_if_sums_are(lower, booked)
  proof equal_if_sums_are(lower, registered)
  prices =
    [booked, registered, lower].min_by(it => distance(it, amount)) else panic("there are three")
  if prices.sum() > 0 { prices } else { only(List.filled(clues.size, 1), clues, set) }
}

// A booking that's wholly cancelled, or a no-show, is billed for its fee first, unless the amount
// fits all its nights, or just the month's.
fn cancelled_weights(clues: [Clue], amount: Money) -> List<Int> {
  (booked, registered) = (as_booked(clues), as_registered(clues))
  full = if distance(registered, amount) < distance(booked, amount) { registered } else { booked }
  if full.sum() == 0 { return List.filled(clues.size, 1) }
  if fits(full, amount) { return full }

  for prices in [booked, registered] {
    (this_month, owed) = (only(prices, clues, :in_month), only(prices, clues, :owed))
    if fits(this_month, amount) { return this_month }
    if fits(owed, amount) { return owed }
  }

  fee_first(booked, clues, amount) else full
}

// Rounding may account for a cent a night.
fn fits(weights: [Int], amount: Money) -> Bool {
  weights.sum() > 0 and distance(weights, amount) <= weights.size
}

// A cancelled booking's line is for its fee first, and the other nights share what's left. Less
// than half a night isn't a night, so that's an overcharge on the fee. Returns none with no fee.
fn fee_first(weights: [Int], clues: [Clue], amount: Money) -> List<Int>? {
  fee = only(weights, clues, :owed)
  if fee.sum() == 0 { return none }
  others = List.filled_by(clues.size, at => weights[at] - fee[at])
  cheapest = others.filter(weight => weight > 0).min() else return fee
  rest = amount - Money.units(fee.sum())
  if rest.units * 2 < cheapest { return fee }

  extra = rest.split_by_weights(others) else panic("one of them has a weight")
  List.filled_by(clues.size, at => fee[at] + extra[at].units)
}

// The rest is what the claims say of a set of nights, and a lemma for their proofs.

// What one of the nights counts for, in cents, when a set is measured.
pub spec fn measure(clue: Clue, clues: [Clue]) -> Int {
  match (clue.as_booked, clue.as_registered) {
    (some(booked), some(registered)) => min(booked.units, registered.units)
    (some(known), none) | (none, some(known)) => known.units
    (none, none) => average_booked(clues)
  }
}

spec fn average_booked(clues: [Clue]) -> Int {
  known = clues.filter_map(clue => clue.as_booked?.units)
  if known.size == 0 { 0 } else { known.sum() / known.size }
}

pub spec fn NightSet.total(self, clues: [Clue]) -> Int {
  clues.sum(clue => if @has(clue) { measure(clue, clues) } else { 0 })
}

spec fn NightSet.is_in(self, clues: [Clue]) -> Bool {
  any clue in clues { @has(clue) }
}

// An earlier set comes to the same amount, and has a night that this one doesn't.
pub spec fn NightSet.is_outranked(self, clues: [Clue], amount: Money) -> Bool {
  any earlier: NightSet {
    Int(earlier) < Int(self)
      and earlier.total(clues) == amount.units
      and any clue in clues { earlier.has(clue) and not @has(clue) }
  }
}

// The amount is just the commission of the set's nights, which are all owed, and no tie gets in the
// way.
pub spec fn NightSet.explains(self, clues: [Clue], amount: Money) -> Bool {
  0 < amount.units == @total(clues) and not @is_outranked(clues, amount) and every clue in clues {
    if @has(clue) { clue.is_owed and clue.as_booked is not none }
  }
}

// The weights add up to the amount, and each is nothing, or the commission of one of the set's
// nights.
pub spec fn NightSet.is_billed_by(self, weights: [Int], clues: [Clue], amount: Money) -> Bool {
  weights.size == clues.size and weights.sum() == amount.units and every at in 0..clues.size {
    weights[at] == 0 or (@has(clues[at]) and weights[at] == measure(clues[at], clues))
  }
}

spec fn NightSet.is_nearly(self, clues: [Clue], amount: Money) -> Bool {
  every clue in clues {
    if @has(clue) {
      clue.is_owed and 2 * (@total(clues) - amount.units).abs() < measure(clue, clues)
    }
  }
}

proof fn equal_if_sums_are(low: [Int], high: [Int]) {
  require low.size == high.size
  claim if every at in 0..low.size { low[at] <= high[at] } {
    low.sum() <= high.sum() and if low.sum() == high.sum() { low == high }
  }

  if low.size > 0 { equal_if_sums_are(low[..low.size - 1], high[..low.size - 1]) }
}
