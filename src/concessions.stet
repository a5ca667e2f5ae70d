// Decides whether the owner may give in on some of a statement's disputes, and which room nights
// that pays for.
import error
import ./disputes { Balance }
import ./register { Stays }
import ./report
import ./settlement { Charges, Item, RoomNight }

// A room night that a concession pays for, and whose it is.
pub data Payment { night: RoomNight, stay: Text }

// It's none if the dispute has no night, or is the rest of one that its statement paid for.
fn payment_for(item: Item, named: Text?, stays: Stays) -> Payment? {
  date = try report.night_of(item)
  if item.accepted > 0 { return none }
  chosen = if item.entry.subject is :night(own) and stays.has(own.stay) { own.stay } else { named }
  if chosen is some(id) and stays.get(id)?.night_on(date) is some(night) {
    return Payment { night: (night.room, date), stay: id }
  }

  fail error.bad_request("`stay` must name a stay that has the disputed night", code: "needs_stay")
}

fn are_distinct<T: Key + Copy>(values: [T]) -> Bool { Set.of(values).size == values.size }

// `balances` and `disputed` have each of the statement's disputes. It fails with the first refusal
// that applies.
pub fn payments(
  numbers: [Int],
  named: Text?,
  balances: [Balance],
  disputed: [Item],
  stays: Stays,
  charges: Charges,
) -> List<Payment> {
  error.check(
    not numbers.is_empty()
      and are_distinct(numbers)
      and numbers.all(it => 1 <= it <= balances.size),
    "`disputes` must have numbers of this statement's disputes, each of them once",
    code: "bad_disputes",
  )

  var found = List<Payment>()
  for number in numbers {
    if payment_for(disputed[number - 1], named, stays) is some(payment) { found.push(payment) }
  }

  for number in numbers {
    if balances[number - 1].open() <= 0 {
      fail error.conflict("dispute {number} is closed", code: "dispute_closed")
    }

    if disputed[number - 1].paid_in is not none {
      fail error.conflict("dispute {number} is for a night that was paid", code: "already_charged")
    }
  }

  nights = found.map(payment => payment.night)
  if not are_distinct(nights) or nights.any(night => charges.has(night)) {
    fail error.conflict("that would pay for a room night twice", code: "already_charged")
  }

  found
}
