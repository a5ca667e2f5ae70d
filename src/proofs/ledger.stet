// The lemmas behind the claims in ledger.stet, and the terms that only its proofs use.
part of ledger

// It says what the register, the terms and the charges do.
spec fn Standing.is_right(
  self,
  date: Date,
  terms: Terms,
  stays: Stays,
  trips: Trips,
  charges: Charges,
) -> Bool {
  is_in(@booking, @stay, stays)
    and stays.row(@stay) is some(stay)
    and stay.night_on(date) is some(night)
    and @room == night.room
    and @is_owed == commission.carries_commission(terms, stay, trips.arrival(@stay, stay), night)
    and (@paid_in is not none) == (charges.row((@room, date))?.stay == some(@stay))
}

// They're the standings of all the booking's stays that have that date.
spec fn are_whole_booking(
  rooms: [Standing],
  booking: Booking,
  date: Date,
  terms: Terms,
  stays: Stays,
  trips: Trips,
  charges: Charges,
) -> Bool {
  rooms.all_distinct(it => it.stay)
    and (every it in rooms {
      it.booking == booking and it.is_right(date, terms, stays, trips, charges)
    })
    and every id: Text {
      if is_in(booking, id, stays)
          and stays.row(id) is some(stay)
          and stay.night_on(date) is not none {
        any it in rooms { it.stay == id }
      }
    }
}

spec fn lists_owed(owed: [Text], rooms: [Standing]) -> Bool {
  opaque
  owed.all_distinct(room => room) and every room: Text {
    owed.has(room) == any it in rooms { it.is_owed and it.room == room }
  }
}

spec fn is_count_of(quota: Quota?, rooms: [Standing]) -> Bool {
  (quota is none) == (every it in rooms { it.paid_in is none or it.is_owed })
    and if quota is some(found) {
      (any it in rooms { it.booking == found.booking }) and any owed: List<Text> {
        lists_owed(owed, rooms)
          and found.rooms_left == owed.size - rooms.count(it => it.paid_in is not none)
      }
    }
}

proof fn counts_the_register(
  quota: Quota?,
  rooms: [Standing],
  booking: Booking,
  date: Date,
  terms: Terms,
  stays: Stays,
  trips: Trips,
  charges: Charges,
) {
  require rooms.size <= Size.max_items()
  require is_count_of(quota, rooms),
    are_whole_booking(rooms, booking, date, terms, stays, trips, charges)

  claim is_quota_of(quota, booking, date, terms, stays, trips, charges)

  prove every room: Text {
    is_owed(booking, room, date, terms, stays, trips)
      == any it in rooms { it.is_owed and it.room == room }
  }

  prove every room: Text {
    was_paid(booking, room, date, stays, charges)
      == any it in rooms { it.paid_in is not none and it.room == room }
  }

  paid = rooms.filter(it => it.paid_in is not none).map(it => it.room)
  prove paid.size == rooms.count(it => it.paid_in is not none)
  prove paid.all_distinct(room => room)
  prove every room: Text {
    paid.has(room) == was_paid(booking, room, date, stays, charges)
  }

  prove (quota is not none) == has_given_up(booking, date, terms, stays, trips, charges)
  if quota is some(found) {
    prove found.booking == booking
    prove every owed: List<Text> {
      if lists_owed(owed, rooms) and found.rooms_left == owed.size - paid.size {
        counts(found, owed, paid, date, terms, stays, trips, charges)
      }
    }

    prove any owed: List<Text> {
      counts(found, owed, paid, date, terms, stays, trips, charges)
    }

    prove paid.size <= Size.max_items()
    prove any owed: List<Text> {
      any other: List<Text> {
        counts(found, owed, other, date, terms, stays, trips, charges)
      }
    }
  }
}

// Paying for this room too leaves the booking with no more rooms paid than carry commission.
proof fn room_is_within_count(
  items: [Item],
  at: Int,
  night: StayNight,
  booking: Booking,
  paid: [Text],
  owed: [Text],
  terms: Terms,
  stays: Stays,
  trips: Trips,
  ledger: Ledger,
) {
  require 0 <= at < items.size
    and items[at].accepted > 0
    and items[at].entry.subject == :night(night)
  require settlement.pays_each_night_once(items, ledger.charges),
    settlement.keeps_to_quotas(items, ledger)
  require ledger.is_right_on(night.date, terms, stays, trips), is_in(booking, night.stay, stays)
  require every item in items {
    if item.accepted > 0 and item.entry.subject is :night(it) and it.date == night.date {
      is_earned(it, terms, stays, trips)
    }
  }

  require are_paid(paid, booking, night.date, items[..at], stays, ledger.charges)
  require every room: Text {
    if is_owed(booking, room, night.date, terms, stays, trips) { owed.has(room) }
  }

  claim paid.size < owed.size

  date = night.date
  prove is_earned(night, terms, stays, trips)
  prove is_quota_of(ledger.quota(night), booking, date, terms, stays, trips, ledger.charges)
  prove every item in items[..at] {
    every room: Text {
      if pays_booking(item, booking, room, date, stays) {
        is_owed(booking, room, date, terms, stays, trips) and room != night.room
      }
    }
  }

  if ledger.quota(night) is some(quota) {
    prove every item in items[..at] {
      every room: Text {
        if pays_booking(item, booking, room, date, stays) {
          item.draws_on(booking, date, ledger) and item.pays_for()?.0 == some(room)
        }
      }
    }

    drawn = items[..at]
      .filter(item => item.draws_on(booking, date, ledger))
      .map(item => item.pays_for()?.0 else "")
    prove drawn.size < quota.rooms_left
    prove any all_owed: List<Text> {
      any all_paid: List<Text> {
        counts(quota, all_owed, all_paid, date, terms, stays, trips, ledger.charges)
      }
    }

    prove every room in paid {
      was_paid(booking, room, date, stays, ledger.charges) or drawn.has(room)
    }

    prove every all_owed: List<Text> {
      every all_paid: List<Text> {
        if counts(quota, all_owed, all_paid, date, terms, stays, trips, ledger.charges) {
          paid.size < owed.size
        }
      }
    } by {
      fewer_than(paid, owed, all_paid + drawn, all_owed)
    }
  } else {
    prove is_owed(booking, night.room, date, terms, stays, trips)
    prove not paid.has(night.room)
    prove every room in paid { is_owed(booking, room, date, terms, stays, trips) }
    pigeonhole(paid + [night.room], room => room, owed)
  }
}

proof fn fewer_than(few: [Text], many: [Text], cover: [Text], part: [Text]) {
  require few.all_distinct(it => it), every it in few { cover.has(it) }
  require part.all_distinct(it => it), every it in part { many.has(it) }
  require cover.size < part.size

  claim few.size < many.size

  pigeonhole(few, it => it, cover)
  pigeonhole(part, it => it, many)
}

spec fn are_right(
  quotas: Map<Text, Quota>,
  date: Date,
  versions: Versions,
  stays: Stays,
  trips: Trips,
  charges: Charges,
) -> Bool {
  if have_no_gaps(stays) and contract.in_force(versions, date) is some(terms) {
    are_quotas(quotas, date, terms, stays, trips, charges)
  }
}

spec fn is_earned(found: StayNight, terms: Terms, stays: Stays, trips: Trips) -> Bool {
  stays.row(found.stay) is some(stay)
    and stay.night_on(found.date) is some(night)
    and night.room == found.room
    and commission.carries_commission(terms, stay, trips.arrival(found.stay, stay), night)
}

proof fn night_has_a_room_left(
  items: [Item],
  at: Int,
  night: StayNight,
  terms: Terms,
  stays: Stays,
  trips: Trips,
  ledger: Ledger,
) {
  require 0 <= at < items.size
    and items[at].accepted > 0
    and items[at].entry.subject == :night(night)
  require settlement.pays_each_night_once(items, ledger.charges),
    settlement.keeps_to_quotas(items, ledger)
  require ledger.is_right_on(night.date, terms, stays, trips)
  require every item in items {
    if item.accepted > 0 and item.entry.subject is :night(it) and it.date == night.date {
      is_earned(it, terms, stays, trips)
    }
  }

  claim has_a_room_left(night, items[..at], terms, stays, trips, ledger.charges)

  prove every booking: Booking {
    every paid: List<Text> {
      every owed: List<Text> {
        if is_in(booking, night.stay, stays)
            and are_paid(paid, booking, night.date, items[..at], stays, ledger.charges)
            and every room: Text {
              if is_owed(booking, room, night.date, terms, stays, trips) { owed.has(room) }
            } {
          paid.size < owed.size
        }
      }
    }
  } by {
    room_is_within_count(items, at, night, booking, paid, owed, terms, stays, trips, ledger)
  }
}

pub proof fn Ledger.quotas_are_enough(
  self,
  items: [Item],
  versions: Versions,
  stays: Stays,
  trips: Trips,
) {
  require settlement.pays_each_night_once(items, @charges), settlement.keeps_to_quotas(items, self)
  require every item in items {
    if item.accepted > 0 and item.entry.subject is :night(night) {
      contract.in_force(versions, night.date) is some(terms)
        and is_earned(night, terms, stays, trips)
        and @is_right_on(night.date, terms, stays, trips)
    }
  }

  claim pay_for_no_extra_room(items, versions, stays, trips, @charges)

  prove every at, item in items {
    if item.accepted > 0
        and item.entry.subject is :night(night)
        and contract.in_force(versions, night.date) is some(terms) {
      has_a_room_left(night, items[..at], terms, stays, trips, @charges)
    }
  } by {
    if item.entry.subject is :night(found)
        and contract.in_force(versions, found.date) is some(current) {
      night_has_a_room_left(items, at, found, current, stays, trips, self)
    }
  }
}
