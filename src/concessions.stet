// Decides whether the owner may give in on some of a statement's disputes, and which room nights
// that pays for.
import error
import time { Date, YearMonth }
import ./commission { Basis, Commission }
import ./disputes { Balance }
import ./money { Money }
import ./records { Records, Standing }
import ./register { Booking, Stays, is_in }
import ./report
import ./settlement { Charge, Charges, Item, RoomNight }

// A room night that a concession pays for, and whose it is.
pub data Payment { night: RoomNight, stay: Text }

// It's none if the dispute has no night, or is the rest of one that its statement paid for.
fn payment_for(item: Item, named: Text?, stays: Stays) -> Payment? {
  claim if succeeds { (result is not none) == is_unpaid_night(item) }
  claim if succeeds and result is some(payment) { payment.is_for(item, named, stays) }

  if item.accepted > 0 { none } else { own_room(item, named, stays) }
}

// It's none if the dispute has no night.
fn own_room(item: Item, named: Text?, stays: Stays) -> Payment? {
  claim if succeeds and result is some(own) { own.is_for(item, named, stays) }

  date = try report.night_of(item)
  chosen = if item.entry.subject is :night(own) and stays.has(own.stay) { own.stay } else { named }
  if chosen is some(id) and stays.get(id)?.night_on(date) is some(night) {
    return Payment { night: (night.room, date), stay: id }
  }

  fail error.bad_request("`stay` must name a stay that has the disputed night", code: "needs_stay")
}

fn are_distinct<T: Key + Copy>(values: [T]) -> Bool { Set.of(values).size == values.size }

// `balances` and `disputed` have each of the statement's disputes. It fails with the first refusal
// that applies.
pub fn payments(
  numbers: [Int],
  named: Text?,
  balances: [Balance],
  disputed: [Item],
  stays: Stays,
  charges: Charges,
) -> List<Payment> {
  claim if succeeds {
    numbers.all_distinct(it => it) and every number in numbers {
      1 <= number <= min(balances.size, disputed.size)
        and balances[number - 1].left() > 0
        and disputed[number - 1].paid_in is none
    }
  }

  claim if succeeds {
    are_first_payments(result, numbered(numbers, disputed), named, stays, charges)
  }

  error.check(
    not numbers.is_empty()
      and are_distinct(numbers)
      and numbers.all(it => 1 <= it <= balances.size),
    "`disputes` must have numbers of this statement's disputes, each of them once",
    code: "bad_disputes",
  )

  var found = List<Payment>()
  for done, number in numbers {
    invariant are_for(found, numbered(numbers[..done], disputed), named, stays)

    if payment_for(disputed[number - 1], named, stays) is some(payment) { found.push(payment) }
  }

  for number in numbers {
    if balances[number - 1].open() <= 0 {
      fail error.conflict("dispute {number} is closed", code: "dispute_closed")
    }

    if disputed[number - 1].paid_in is not none {
      fail error.conflict("dispute {number} is for a night that was paid", code: "already_charged")
    }
  }

  nights = found.map(payment => payment.night)
  if not are_distinct(nights) or nights.any(night => charges.has(night)) {
    fail error.conflict("that would pay for a room night twice", code: "already_charged")
  }

  found
}

// A booking's stays on one date, each with its commission, in order of room.
type BookedRooms = List<(Standing, Commission?)>

fn bookings_on(date: Date, basis: Basis, records: Records) -> Map<Booking, BookedRooms> {
  claim are_bookings_on(result, date, records)

  var standings = records.standings(date)
  standings.sort_by(it => it.room[..])
  all = standings.map(it => (it, commission_of(it.stay, date, basis, records.stays)))
  prove every (it, _) in all { it.is_right(date, records) }
  bookings = all.group_by(((it, _)) => it.booking)
  prove every booking, rooms in bookings { rooms == all.filter(((it, _)) => it.booking == booking) }
  bookings
}

fn commission_of(id: Str, date: Date, basis: Basis, stays: Stays) -> Commission? {
  try stays.read(id, stay => basis.commission(id, stay, try stay.night_on(date)))
}

fn known(commission: Commission?) -> Money {
  commission else fail error.conflict(
    "this may cover more of the booking's rooms, but one of them lacks terms or a rate",
    code: "no_commission",
  )
}

// A line may be for several rooms, though its dispute has just one. So this guesses which of the
// booking's other rooms the `chosen` disputes pay for. Each comes with all that's accepted and
// conceded for it, and `own` has what they pay for in their own rooms.
pub fn other_rooms(
  chosen: [(Item, Money)],
  own: [Payment],
  named: Text?,
  basis: Basis,
  records: Records,
) -> List<Payment> {
  claim if succeeds { are_new(result, own, records.charges) }
  claim if succeeds {
    every it in result {
      any (item, _) in chosen { it.is_beside(item, named, records) }
    }
  }

  var found = List<Payment>(), paid = Set.of(own.map(payment => payment.night))
  var by_date = Map<Date, Map<Booking, BookedRooms>>()
  for (item, amount) in chosen {
    invariant every day, bookings in by_date { are_bookings_on(bookings, day, records) }
    invariant every it in own { paid.has(it.night) }
    invariant every it in found { paid.has(it.night) }
    invariant are_new(found, own, records.charges)
    invariant every it in found {
      any (other, _) in chosen { it.is_beside(other, named, records) }
    }

    first = own_room(item, named, records.stays) else continue
    date = first.night.1
    booking = records.stays.read(first.stay, stay => register.booking_of(first.stay, stay))
      else panic("it's in the register")
    bookings = by_date.get_or_insert_by(date, () => bookings_on(date, basis, records))
    rooms = bookings.get(booking) else panic("it has that night")
    (_, its_commission) =
      rooms.first_where(((it, _)) => it.stay == first.stay) else panic("it has that night")
    prove is_in(booking, first.stay, records.stays)
    prove every (it, _) in rooms { it.booking == booking and it.is_right(date, records) }

    var left = amount
    for (standing, commission) in rooms {
      invariant every it in own { paid.has(it.night) }
      invariant every it in found { paid.has(it.night) }
      invariant are_new(found, own, records.charges)
      invariant every it in found {
        any (other, _) in chosen { it.is_beside(other, named, records) }
      }

      if not standing.is_owed { continue }
      night = (standing.room, date)
      if paid.has(night) or records.charges.has(night) { continue }
      (beyond, cost) = (left - known(its_commission), known(commission))
      if beyond > 0 and beyond * 2 >= cost {
        prove Payment { night, stay: standing.stay }.is_beside(item, named, records)
        left -= cost
        paid.add(night)
        found.push(Payment { night, stay: standing.stay })
      }
    }
  }

  found
}

pub fn mark(edit charges: Charges, found: [Payment], month: YearMonth) {
  proved require found.all_distinct(payment => payment.night)
  claim marks(found, month, old charges, charges)

  for payment in found {
    charges.insert(payment.night, Charge { stay: payment.stay, month })
  }
}

// The rest is what the claims say of payments.

// It's for a night, and its statement paid nothing for it.
spec fn is_unpaid_night(item: Item) -> Bool {
  item.accepted <= 0 and item.entry.subject is :night(_) | :unregistered(_) | :unlinked(_)
}

// It's the item's date, in the room that its stay has now, or the named one if it has no stay.
spec fn Payment.is_for(self, item: Item, named: Text?, stays: Stays) -> Bool {
  stays.row(@stay)?.night_on(@night.1)?.room == some(@night.0) and match item.entry.subject {
    :night(own) => own.date == @night.1
      and if stays.row(own.stay) is none { named == some(@stay) } else { own.stay == @stay }
    :unregistered(date) | :unlinked(date) => date == @night.1 and named == some(@stay)
    :not_a_night | :reversed => false
  }
}

// There's one for each of these items that's for an unpaid night.
spec fn are_for(found: [Payment], chosen: [Item], named: Text?, stays: Stays) -> Bool {
  unpaid = chosen.filter(item => is_unpaid_night(item))
  found.size == unpaid.size
    and every at, payment in found { payment.is_for(unpaid[at], named, stays) }
}

// They're for different room nights too, none of which has been charged.
pub spec fn are_first_payments(
  found: [Payment],
  chosen: [Item],
  named: Text?,
  stays: Stays,
  charges: Charges,
) -> Bool {
  are_for(found, chosen, named, stays)
    and found.all_distinct(payment => payment.night)
    and every payment in found { charges.row(payment.night) is none }
}

spec fn are_bookings_on(found: Map<Booking, BookedRooms>, date: Date, records: Records) -> Bool {
  every booking, rooms in found {
    every (it, _) in rooms { it.booking == booking and it.is_right(date, records) }
  }
}

// It's for a room that's owed on the item's date, in the same booking as the item's own.
spec fn Payment.is_beside(self, item: Item, named: Text?, records: Records) -> Bool {
  opaque
  records.stay_owes(@stay, @night.0, @night.1) and any own: Payment {
    own.is_for(item, named, records.stays) and own.night.1 == @night.1 and any booking: Booking {
      is_in(booking, own.stay, records.stays) and is_in(booking, @stay, records.stays)
    }
  }
}

pub spec fn are_other_rooms(
  found: [Payment],
  chosen: [Item],
  named: Text?,
  records: Records,
) -> Bool {
  opaque
  every payment in found {
    any item in chosen { payment.is_beside(item, named, records) }
  }
}

// They're for different room nights, none of which has been charged or is among `own`.
pub spec fn are_new(found: [Payment], own: [Payment], charges: Charges) -> Bool {
  found.all_distinct(payment => payment.night) and every payment in found {
    charges.row(payment.night) is none and every it in own { it.night != payment.night }
  }
}

// Each of these nights is now charged to its stay and that month, and no other has changed.
pub spec fn marks(found: [Payment], month: YearMonth, was: Charges, now: Charges) -> Bool {
  opaque
  (every it in found { now.row(it.night) == some(Charge { stay: it.stay, month }) })
    and every night: RoomNight {
      now.row(night) == was.row(night) or any it in found { it.night == night }
    }
}

// The disputes that have those numbers.
pub spec fn numbered(numbers: [Int], disputed: [Item]) -> [Item] {
  numbers.filter_map(number => disputed.get(number - 1))
}
