// Decides whether the owner may give in on some of a statement's disputes, and which room nights
// that pays for.
import error
import ./disputes { Balance }
import ./register { Stays }
import ./report
import ./settlement { Charges, Item, RoomNight }

// A room night that a concession pays for, and whose it is.
pub data Payment { night: RoomNight, stay: Text }

// It's none if the dispute has no night, or is the rest of one that its statement paid for.
fn payment_for(item: Item, named: Text?, stays: Stays) -> Payment? {
  claim if succeeds { (result is not none) == is_unpaid_night(item) }
  claim if succeeds and result is some(payment) { payment.is_for(item, named, stays) }

  date = try report.night_of(item)
  if item.accepted > 0 { return none }
  chosen = if item.entry.subject is :night(own) and stays.has(own.stay) { own.stay } else { named }
  if chosen is some(id) and stays.get(id)?.night_on(date) is some(night) {
    return Payment { night: (night.room, date), stay: id }
  }

  fail error.bad_request("`stay` must name a stay that has the disputed night", code: "needs_stay")
}

fn are_distinct<T: Key + Copy>(values: [T]) -> Bool { Set.of(values).size == values.size }

// `balances` and `disputed` have each of the statement's disputes. It fails with the first refusal
// that applies.
pub fn payments(
  numbers: [Int],
  named: Text?,
  balances: [Balance],
  disputed: [Item],
  stays: Stays,
  charges: Charges,
) -> List<Payment> {
  claim if succeeds {
    numbers.all_distinct(it => it) and every number in numbers {
      1 <= number <= min(balances.size, disputed.size)
        and balances[number - 1].left() > 0
        and disputed[number - 1].paid_in is none
    }
  }

  claim if succeeds {
    are_first_payments(result, numbered(numbers, disputed), named, stays, charges)
  }

  error.check(
    not numbers.is_empty()
      and are_distinct(numbers)
      and numbers.all(it => 1 <= it <= balances.size),
    "`disputes` must have numbers of this statement's disputes, each of them once",
    code: "bad_disputes",
  )

  var found = List<Payment>()
  for done, number in numbers {
    invariant are_for(found, numbered(numbers[..done], disputed), named, stays)

    if payment_for(disputed[number - 1], named, stays) is some(payment) { found.push(payment) }
  }

  for number in numbers {
    if balances[number - 1].open() <= 0 {
      fail error.conflict("dispute {number} is closed", code: "dispute_closed")
    }

    if disputed[number - 1].paid_in is not none {
      fail error.conflict("dispute {number} is for a night that was paid", code: "already_charged")
    }
  }

  nights = found.map(payment => payment.night)
  if not are_distinct(nights) or nights.any(night => charges.has(night)) {
    fail error.conflict("that would pay for a room night twice", code: "already_charged")
  }

  found
}

// The rest is what the claims say of payments.

// It's for a night, and its statement paid nothing for it.
spec fn is_unpaid_night(item: Item) -> Bool {
  item.accepted <= 0 and item.entry.subject is :night(_) | :unregistered(_) | :unlinked(_)
}

// It's the item's date, in the room that its stay has now, or the named one if it has no stay.
spec fn Payment.is_for(self, item: Item, named: Text?, stays: Stays) -> Bool {
  stays.row(@stay)?.night_on(@night.1)?.room == some(@night.0) and match item.entry.subject {
    :night(own) => own.date == @night.1
      and if stays.row(own.stay) is none { named == some(@stay) } else { own.stay == @stay }
    :unregistered(date) | :unlinked(date) => date == @night.1 and named == some(@stay)
    :not_a_night | :reversed => false
  }
}

// There's one for each of these items that's for an unpaid night.
spec fn are_for(found: [Payment], chosen: [Item], named: Text?, stays: Stays) -> Bool {
  unpaid = chosen.filter(item => is_unpaid_night(item))
  found.size == unpaid.size
    and every at, payment in found { payment.is_for(unpaid[at], named, stays) }
}

// They're for different room nights too, none of which has been charged.
pub spec fn are_first_payments(
  found: [Payment],
  chosen: [Item],
  named: Text?,
  stays: Stays,
  charges: Charges,
) -> Bool {
  are_for(found, chosen, named, stays)
    and found.all_distinct(payment => payment.night)
    and every payment in found { charges.row(payment.night) is none }
}

// The disputes that have those numbers.
pub spec fn numbered(numbers: [Int], disputed: [Item]) -> [Item] {
  numbers.filter_map(number => disputed.get(number - 1))
}
