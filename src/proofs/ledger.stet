// The lemmas behind the claims in ledger.stet, and the terms that only its proofs use.
part of ledger

// They're the standings of all the booking's stays that have that date.
spec fn are_whole_booking(
  rooms: [Standing],
  booking: Booking,
  date: Date,
  records: Records,
) -> Bool {
  rooms.all_distinct(it => it.stay)
    and (every it in rooms { it.booking == booking and it.is_right(date, records) })
    and every id: Text {
      if is_in(booking, id, records.stays)
          and records.stays.row(id) is some(stay)
          and stay.night_on(date) is not none {
        any it in rooms { it.stay == id }
      }
    }
}

spec fn lists_owed(owed: [Text], rooms: [Standing]) -> Bool {
  opaque
  owed.all_distinct(room => room) and every room: Text {
    owed.has(room) == any it in rooms { it.is_owed and it.room == room }
  }
}

spec fn is_count_of(quota: Quota?, rooms: [Standing]) -> Bool {
  (quota is none) == (every it in rooms { it.paid_in is none or it.is_owed })
    and if quota is some(found) {
      (any it in rooms { it.booking == found.booking }) and any owed: List<Text> {
        lists_owed(owed, rooms)
          and found.rooms_left == owed.size - rooms.count(it => it.paid_in is not none)
      }
    }
}

proof fn counts_the_register(
  quota: Quota?,
  rooms: [Standing],
  booking: Booking,
  date: Date,
  records: Records,
) {
  require rooms.size <= Size.max_items()
  require is_count_of(quota, rooms), are_whole_booking(rooms, booking, date, records)

  claim is_quota_of(quota, booking, date, records)

  prove every room: Text {
    booking_owes(booking, room, date, records) == any it in rooms { it.is_owed and it.room == room }
  }

  prove every room: Text {
    was_paid(booking, room, date, records)
      == any it in rooms { it.paid_in is not none and it.room == room }
  }

  paid = rooms.filter(it => it.paid_in is not none).map(it => it.room)
  prove paid.size == rooms.count(it => it.paid_in is not none)
  prove paid.all_distinct(room => room)
  prove every room: Text { paid.has(room) == was_paid(booking, room, date, records) }

  prove (quota is not none) == has_given_up(booking, date, records)
  if quota is some(found) {
    prove found.booking == booking
    prove every owed: List<Text> {
      if lists_owed(owed, rooms) and found.rooms_left == owed.size - paid.size {
        counts(found, owed, paid, date, records)
      }
    }

    prove any owed: List<Text> { counts(found, owed, paid, date, records) }

    prove paid.size <= Size.max_items()
    prove any owed: List<Text> {
      any other: List<Text> { counts(found, owed, other, date, records) }
    }
  }
}

// Paying for this room too leaves the booking with no more rooms paid than carry commission.
proof fn room_is_within_count(
  items: [Item],
  at: Int,
  night: StayNight,
  booking: Booking,
  paid: [Text],
  owed: [Text],
  records: Records,
  ledger: Ledger,
) {
  require 0 <= at < items.size
    and items[at].accepted > 0
    and items[at].entry.subject == :night(night)
  require settlement.pays_each_night_once(items, ledger.charges),
    settlement.keeps_to_quotas(items, ledger)
  require ledger.is_right_on(night.date, records), is_in(booking, night.stay, records.stays)
  require every item in items {
    if item.accepted > 0 and item.entry.subject is :night(it) and it.date == night.date {
      records.stay_owes(it.stay, it.room, it.date)
    }
  }

  require are_paid(paid, booking, night.date, items[..at], records)
  require every room: Text {
    if booking_owes(booking, room, night.date, records) { owed.has(room) }
  }

  claim paid.size < owed.size

  date = night.date
  prove records.stay_owes(night.stay, night.room, night.date)
  prove is_quota_of(ledger.quota(night), booking, date, records)
  prove (ledger.quota(night) is not none) == has_given_up(booking, date, records)
  prove every item in items[..at] {
    every room: Text {
      if pays_booking(item, booking, room, date, records) {
        booking_owes(booking, room, date, records) and room != night.room
      }
    }
  }

  if ledger.quota(night) is some(quota) {
    prove every other: StayNight {
      if other.date == date
          and is_in(booking, other.stay, records.stays)
          and records.stay_owes(other.stay, other.room, date) {
        is_quota_of(ledger.quota(other), booking, date, records)
      }
    }

    prove quota.booking == booking
    prove every item in items[..at] {
      every room: Text {
        if pays_booking(item, booking, room, date, records) {
          item.draws_on(booking, date, ledger) and item.pays_for()?.0 == some(room)
        }
      }
    }

    drawn = items[..at]
      .filter(item => item.draws_on(booking, date, ledger))
      .map(item => item.pays_for()?.0 else "")
    prove drawn.size < quota.rooms_left
    prove any all_owed: List<Text> {
      any all_paid: List<Text> { counts(quota, all_owed, all_paid, date, records) }
    }

    prove every room in paid { was_paid(booking, room, date, records) or drawn.has(room) }

    prove every all_owed: List<Text> {
      every all_paid: List<Text> {
        if counts(quota, all_owed, all_paid, date, records) { paid.size < owed.size }
      }
    } by {
      prove every room in all_owed { owed.has(room) }
      prove every room in paid { (all_paid + drawn).has(room) }
      fewer_than(paid, owed, all_paid + drawn, all_owed)
    }
  } else {
    prove booking_owes(booking, night.room, date, records)
    prove not paid.has(night.room)
    prove every room: Text {
      if was_paid(booking, room, date, records) { booking_owes(booking, room, date, records) }
    }

    prove every room in paid { booking_owes(booking, room, date, records) }
    pigeonhole(paid + [night.room], room => room, owed)
  }
}

proof fn fewer_than(few: [Text], many: [Text], cover: [Text], part: [Text]) {
  require few.all_distinct(it => it), every it in few { cover.has(it) }
  require part.all_distinct(it => it), every it in part { many.has(it) }
  require cover.size < part.size

  claim few.size < many.size

  pigeonhole(few, it => it, cover)
  pigeonhole(part, it => it, many)
}

spec fn are_right(quotas: Map<Text, Quota>, date: Date, records: Records) -> Bool {
  if have_no_gaps(records.stays) and records.has_terms(date) { are_quotas(quotas, date, records) }
}

proof fn night_has_a_room_left(
  items: [Item],
  at: Int,
  night: StayNight,
  records: Records,
  ledger: Ledger,
) {
  require 0 <= at < items.size
    and items[at].accepted > 0
    and items[at].entry.subject == :night(night)
  require settlement.pays_each_night_once(items, ledger.charges),
    settlement.keeps_to_quotas(items, ledger)
  require ledger.is_right_on(night.date, records)
  require every item in items {
    if item.accepted > 0 and item.entry.subject is :night(it) and it.date == night.date {
      records.stay_owes(it.stay, it.room, it.date)
    }
  }

  claim has_a_room_left(night, items[..at], records)

  prove every booking: Booking {
    every paid: List<Text> {
      every owed: List<Text> {
        if is_in(booking, night.stay, records.stays)
            and are_paid(paid, booking, night.date, items[..at], records)
            and every room: Text {
              if booking_owes(booking, room, night.date, records) { owed.has(room) }
            } {
          paid.size < owed.size
        }
      }
    }
  } by {
    room_is_within_count(items, at, night, booking, paid, owed, records, ledger)
  }
}

pub proof fn Ledger.quotas_are_enough(self, items: [Item], records: Records) {
  require settlement.pays_each_night_once(items, @charges), settlement.keeps_to_quotas(items, self)
  require every item in items {
    if item.accepted > 0 and item.entry.subject is :night(night) {
      records.has_terms(night.date)
        and records.stay_owes(night.stay, night.room, night.date)
        and @is_right_on(night.date, records)
    }
  }

  claim pay_for_no_extra_room(items, records)

  prove every at, item in items {
    if item.accepted > 0 and item.entry.subject is :night(night) and records.has_terms(night.date) {
      has_a_room_left(night, items[..at], records)
    }
  } by {
    if item.entry.subject is :night(found) {
      night_has_a_room_left(items, at, found, records, self)
    }
  }
}
