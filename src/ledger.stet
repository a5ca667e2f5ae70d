// What has been paid for already. A room night is paid once, but the desk can end a paid stay and
// enter the same guest's night in another room. So a booking's rooms are counted too.
part proofs/ledger

import time { Date, YearMonth }
import ./contract
import ./records { Records, Standing }
import ./register { Booking, have_no_gaps, is_in }
import ./settlement { Charges, Item, RoomNight, StayNight }
import ./statement { Line }

// How many more of a booking's rooms may be paid for on one date. `paid_in` is the statement that
// paid for a room that no longer carries commission.
pub data Quota { booking: Booking, rooms_left: Int, paid_in: YearMonth }

// It's none while every paid room still carries commission, since paying for each room night once
// then keeps the count.
fn quota_of(rooms: [Standing]) -> Quota? {
  claim is_count_of(result, rooms)

  given_up = try rooms.first_where(it => it.paid_in is not none and not it.is_owed)
  owed = Set.of(rooms.filter(it => it.is_owed).map(it => it.room))
  prove lists_owed(owed.keys(), rooms)
  Quota {
    booking: given_up.booking,
    rooms_left: owed.size - rooms.count(it => it.paid_in is not none),
    paid_in: try given_up.paid_in,
  }
}

// By the ids of the stays that they apply to.
fn quotas_on(date: Date, records: Records) -> Map<Text, Quota> {
  claim if have_no_gaps(records.stays) and records.has_terms(date) {
    are_quotas(result, date, records)
  }

  claim are_one_per_booking(result)

  // With no terms, nothing is due.
  if contract.in_force(records.terms, date) is none { return Map() }
  all = records.standings(date)
  bookings = all.group_by(it => it.booking)
  prove every booking, rooms in bookings { rooms == all.filter(it => it.booking == booking) }
  prove every booking, rooms in bookings {
    if have_no_gaps(records.stays) { are_whole_booking(rooms, booking, date, records) }
  }

  var quotas = Map<Text, Quota>()
  for booking, rooms in bookings {
    invariant are_one_per_booking(quotas)
    invariant every id, quota in quotas {
      is_in(quota.booking, id, records.stays) and not _rest.has(quota.booking)
    }

    invariant every it in all {
      if have_no_gaps(records.stays) and not _rest.has(it.booking) {
        is_quota_of(quotas.get(it.stay), it.booking, date, records)
      }
    }

    found = quota_of(rooms)
    prove if have_no_gaps(records.stays) { is_quota_of(found, booking, date, records) } by {
      counts_the_register(found, rooms, booking, date, records)
    }

    quota = found else continue
    prove quota.booking == booking
    spec before = quotas
    for done, it in rooms {
      invariant every id, other in quotas {
        other == quota or (before.get(id) == some(other) and other.booking != booking)
      }

      invariant every id: Text {
        quotas.get(id)
          == if any i in 0..done { rooms[i].stay == id } { some(quota) } else { before.get(id) }
      }

      quotas[it.stay] = quota
    }
  }

  quotas
}

// What the accepted statements and the concessions have paid for.
pub data Ledger { charges: read Charges, quotas: Map<Date, Map<Text, Quota>> = Map() }

pub fn Ledger.new(lines: [Line], records: Records) -> Ledger {
  claim identical(result.charges, records.charges)
  claim if have_no_gaps(records.stays) { result.covers(lines, records) }
  claim result.has_one_quota_per_booking()

  var quotas = Map<Date, Map<Text, Quota>>()
  for at, line in lines {
    invariant every _, found in quotas { are_one_per_booking(found) }
    invariant every date, found in quotas { are_right(found, date, records) }

    invariant every i in 0..at {
      every date: Date {
        if lines[i].span is some(dates) and dates.has(date) { quotas.has(date) }
      }
    }

    span = line.span else continue
    for done, date in span.nights() {
      invariant every _, found in quotas { are_one_per_booking(found) }
      invariant every day, found in quotas { are_right(found, day, records) }

      invariant every i in 0..at {
        every day: Date {
          if lines[i].span is some(dates) and dates.has(day) { quotas.has(day) }
        }
      }

      invariant every day in span.nights()[..done] { quotas.has(day) }

      if not quotas.has(date) { quotas[date] = quotas_on(date, records) }
    }
  }

  Ledger { charges: records.charges, quotas }
}

pub fn Ledger.quota(self, night: StayNight) -> Quota? {
  (try @quotas.get(night.date)).get(night.stay)
}

// What one statement's items have paid for so far, and how much of each quota that has used.
pub data Paid { nights: Set<RoomNight> = Set(), rooms: Map<(Booking, Date), Int> = Map() }

pub fn Paid.add(edit self, item: Item, ledger: Ledger) {
  if item.accepted > 0 and item.entry.subject is :night(night) {
    @nights.add((night.room, night.date))
    if ledger.quota(night) is some(quota) { @rooms.increment((quota.booking, night.date)) }
  }
}

pub fn Paid.rooms_left(self, quota: Quota, date: Date) -> Int {
  quota.rooms_left - (@rooms.get((quota.booking, date)) else 0)
}

// The rest is what the claims say of the register, and of the quotas that come from it.

// No accepted statement paid for the room night, or for one that its booking has since given up on
// that date.
pub spec fn Ledger.is_clear(self, night: StayNight) -> Bool {
  @charges.row((night.room, night.date)) is none and @quota(night) is none
}

// One of the booking's stays has that room on that date, and the night carries commission.
spec fn booking_owes(booking: Booking, room: Text, date: Date, records: Records) -> Bool {
  any id: Text {
    is_in(booking, id, records.stays) and records.stay_owes(id, room, date)
  }
}

// An accepted statement paid for that room night, for one of the booking's stays, however it ended.
spec fn was_paid(booking: Booking, room: Text, date: Date, records: Records) -> Bool {
  records.charges.row((room, date)) is some(charge)
    and is_in(booking, charge.stay, records.stays)
    and records.stays.row(charge.stay) is some(stay)
    and stay.night_on(date)?.room == some(room)
}

// The lists have just the booking's rooms that carry commission, and those that were paid.
spec fn counts(quota: Quota, owed: [Text], paid: [Text], date: Date, records: Records) -> Bool {
  opaque
  quota.rooms_left == owed.size - paid.size
    and owed.all_distinct(room => room)
    and paid.all_distinct(room => room)
    and every room: Text {
      owed.has(room) == booking_owes(quota.booking, room, date, records)
        and paid.has(room) == was_paid(quota.booking, room, date, records)
    }
}

// A night that was paid for one of the booking's stays no longer carries commission.
spec fn has_given_up(booking: Booking, date: Date, records: Records) -> Bool {
  opaque
  any id: Text {
    is_in(booking, id, records.stays)
      and records.stays.row(id) is some(stay)
      and stay.night_on(date) is some(night)
      and records.charges.row((night.room, date))?.stay == some(id)
      and not records.stay_owes(id, night.room, date)
  }
}

spec fn is_quota_of(quota: Quota?, booking: Booking, date: Date, records: Records) -> Bool {
  opaque
  (quota is not none) == has_given_up(booking, date, records)
    and if quota is some(it) {
      it.booking == booking and any owed: List<Text> {
        any paid: List<Text> { counts(it, owed, paid, date, records) }
      }
    }
}

// Each stay that has the date has its booking's quota.
spec fn are_quotas(quotas: Map<Text, Quota>, date: Date, records: Records) -> Bool {
  opaque
  every id: Text {
    every booking: Booking {
      if is_in(booking, id, records.stays)
          and records.stays.row(id) is some(stay)
          and stay.night_on(date) is not none {
        is_quota_of(quotas.get(id), booking, date, records)
      }
    }
  }
}

spec fn are_one_per_booking(quotas: Map<Text, Quota>) -> Bool {
  opaque
  every _, one in quotas {
    every _, other in quotas { one.booking != other.booking or one == other }
  }
}

// On each date, a booking's stays share their quota.
pub spec fn Ledger.has_one_quota_per_booking(self) -> Bool {
  every _, quotas in @quotas { are_one_per_booking(quotas) }
}

// It has the right quotas for each of these lines' dates.
pub spec fn Ledger.covers(self, lines: [Line], records: Records) -> Bool {
  every line in lines {
    every date: Date {
      if line.span is some(span) and span.has(date) and records.has_terms(date) {
        @is_right_on(date, records)
      }
    }
  }
}

pub spec fn Ledger.is_right_on(self, date: Date, records: Records) -> Bool {
  records.has_terms(date)
    and identical(@charges, records.charges)
    and @quotas.get(date) is some(quotas)
    and are_quotas(quotas, date, records)
}

spec fn pays_booking(
  item: Item,
  booking: Booking,
  room: Text,
  date: Date,
  records: Records,
) -> Bool {
  item.accepted > 0
    and item.entry.subject is :night(night)
    and night.room == room
    and night.date == date
    and is_in(booking, night.stay, records.stays)
}

// They're different rooms, which the booking was paid for by an accepted statement or these items.
spec fn are_paid(
  rooms: [Text],
  booking: Booking,
  date: Date,
  items: [Item],
  records: Records,
) -> Bool {
  rooms.all_distinct(room => room) and every room in rooms {
    was_paid(booking, room, date, records)
      or any item in items { pays_booking(item, booking, room, date, records) }
  }
}

// After these items, the night's booking has had fewer rooms paid for its date than carry
// commission.
spec fn has_a_room_left(night: StayNight, earlier: [Item], records: Records) -> Bool {
  opaque
  every booking: Booking {
    every paid: List<Text> {
      every owed: List<Text> {
        if is_in(booking, night.stay, records.stays)
            and are_paid(paid, booking, night.date, earlier, records)
            and every room: Text {
              if booking_owes(booking, room, night.date, records) { owed.has(room) }
            } {
          paid.size < owed.size
        }
      }
    }
  }
}

pub spec fn pay_for_no_extra_room(items: [Item], records: Records) -> Bool {
  every at, item in items {
    if item.accepted > 0 and item.entry.subject is :night(night) {
      records.has_terms(night.date) and has_a_room_left(night, items[..at], records)
    }
  }
}
