const slept = Clue {
  as_booked: 15,
  as_registered: 15,
  is_owed: true,
  is_cancelled: false,
  is_in_month: true,
}

const given_up = Clue { ..slept, is_owed: false }
const fee = Clue { ..slept, is_cancelled: true }
const cancelled = Clue { ..fee, is_owed: false }
const from_desk = Clue { ..given_up, as_booked: none, as_registered: 9 }
const unknown = Clue { ..from_desk, as_registered: none }

fn split(amount: Money, clues: [Clue]) -> List<Money> {
  amount.split_by_weights(weights(clues, amount)) else panic("the weights can't be used")
}

test "nights share a line by their prices" {
  weekend = Clue { ..slept, as_booked: 30, as_registered: 30 }
  expect split(45, [slept, weekend]) == [15, 30]
  expect split(54, [slept, weekend]) == [18, 36]
  expect split(30, [unknown, unknown]) == [15, 15]
}

test "a night from the desk is billed at the booked price or its own, whichever is nearer" {
  expect split(45, [slept, slept, from_desk]) == [15, 15, 15]
  expect split(39, [slept, slept, from_desk]) == [15, 15, 9]
  expect split(45, [slept, slept, unknown]) == [15, 15, 15]
}

test "an exempt night is billed from halfway to its commission" {
  expect split(27, [slept, slept, given_up]) == [13.5, 13.5, 0]
  expect split(36, [slept, slept, given_up]) == [18, 18, 0]
  expect split(37.5, [slept, slept, given_up]) == [12.5, 12.5, 12.5]
}

test "a set with no nights is never chosen, but one whose nights are free may be" {
  free = Clue { ..slept, as_booked: 0, as_registered: 0 }
  expect split(1, [Clue { ..given_up, is_in_month: false }]) == [1]
  expect split(2, [free, free, given_up]) == [1, 1, 0]
}

test "a tie between the month's nights and the owed ones goes to the month's" {
  expect split(15, [Clue { ..slept, is_in_month: false }, given_up]) == [0, 15]
}

test "a date that isn't in the register is left out like an exempt night" {
  expect split(30.06, [slept, slept, unknown]) == [15.03, 15.03, 0]
}

test "an upgrade and a downgrade are billed at the prices that are nearest" {
  nights = [Clue { ..slept, as_registered: 21 }, Clue { ..slept, as_registered: 12 }]
  expect split(30, nights) == [15, 15]
  expect split(33, nights) == [21, 12]
  expect split(27, nights) == [15, 12]
}

test "a fee that's exactly right isn't taken for a night that's a cent away" {
  last_month = Clue { ..fee, is_in_month: false }
  expect split(15, [last_month, Clue { ..cancelled, as_booked: 15.01, as_registered: 15.01 }])
    == [15, 0]
}

test "an amount that's just what's owed, or just this month's, is for those nights alone" {
  next_month = Clue { ..slept, is_in_month: false }
  expect split(30, [slept, slept, given_up]) == [15, 15, 0]
  expect split(30, [slept, slept, next_month]) == [15, 15, 0]
}

test "a cancelled booking's line is for its fee first" {
  expect split(14, [fee, cancelled, cancelled]) == [14, 0, 0]
  expect split(18, [fee, cancelled, cancelled]) == [18, 0, 0]
  expect split(30, [fee, cancelled, cancelled]) == [15, 7.5, 7.5]
  expect split(45, [fee, cancelled, cancelled]) == [15, 15, 15]
  expect split(20, [cancelled, cancelled]) == [10, 10]
}

test "any amount can be split over any nights" (amount: u16, first: Clue, more: List<Clue>) {
  expect split(Money.units(amount), [first] + more).sum() == Money.units(amount)
}
