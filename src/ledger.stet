// What has been paid for already. A room night is paid once, but the desk can end a paid stay and
// enter the same guest's night in another room. So a booking's rooms are counted too.
part proofs/ledger

import time { Date, YearMonth }
import ./commission
import ./contract { Terms, Versions }
import ./register { Booking, Stay, Stays, have_no_gaps }
import ./settlement { Charges, Item, RoomNight, StayNight }
import ./statement { Line }
import ./trips { Trips }

// One stay on one date. `paid_in` is the accepted statement that paid for it.
data Standing { stay: Text, booking: Booking, room: Text, is_owed: Bool, paid_in: YearMonth? }

fn standing(
  id: Str,
  stay: Stay,
  date: Date,
  terms: Terms,
  trips: Trips,
  charges: Charges,
) -> Standing? {
  night = try stay.night_on(date)
  charge = charges.get((night.room, date))
  Standing {
    stay: id,
    booking: register.booking_of(id, stay),
    room: night.room,
    is_owed: commission.exemption(terms, stay, trips.arrival(id, stay), night) is none,
    paid_in: if charge?.stay == id { charge?.month } else { none },
  }
}

// A paid night keeps its stay and its room, so this misses no charge.
fn standings(
  date: Date,
  terms: Terms,
  stays: Stays,
  trips: Trips,
  charges: Charges,
) -> List<Standing> {
  claim every it in result { it.is_right(date, terms, stays, trips, charges) }
  claim result.all_distinct(it => it.stay)
  claim every id: Text {
    if stays.row(id) is some(stay) and stay.has_no_gap() and stay.night_on(date) is not none {
      any it in result { it.stay == id }
    }
  }

  ids = stays.all_with_key(it => it.night, date).keys()
  var found = List<Standing>()
  for at, id in ids {
    invariant every it in found {
      it.is_right(date, terms, stays, trips, charges) and ids[..at].has(it.stay)
    }

    invariant every i in 0..at {
      if stays.row(ids[i]) is some(stay) and stay.night_on(date) is not none {
        any it in found { it.stay == ids[i] }
      }
    }

    next = stays.read(id, stay => standing(id, stay, date, terms, trips, charges))
      else panic("the id came from an index")
    if next is some(it) { found.push(it) }
  }

  found
}

// How many more of a booking's rooms may be paid for on one date. `paid_in` is the statement that
// paid for a room that no longer carries commission.
pub data Quota { booking: Booking, rooms_left: Int, paid_in: YearMonth }

// It's none while every paid room still carries commission, since paying for each room night once
// then keeps the count.
fn quota_of(rooms: [Standing]) -> Quota? {
  claim is_count_of(result, rooms)

  given_up = try rooms.first_where(it => it.paid_in is not none and not it.is_owed)
  owed = Set.of(rooms.filter(it => it.is_owed).map(it => it.room))
  prove lists_owed(owed.keys(), rooms)
  Quota {
    booking: given_up.booking,
    rooms_left: owed.size - rooms.count(it => it.paid_in is not none),
    paid_in: try given_up.paid_in,
  }
}

// By the ids of the stays that they apply to.
fn quotas_on(
  date: Date,
  versions: Versions,
  stays: Stays,
  trips: Trips,
  charges: Charges,
) -> Map<Text, Quota> {
  claim if have_no_gaps(stays) and contract.in_force(versions, date) is some(terms) {
    are_quotas(result, date, terms, stays, trips, charges)
  }

  claim are_one_per_booking(result)

  terms = contract.in_force(versions, date) else return Map()  // With no terms, nothing is due.
  all = standings(date, terms, stays, trips, charges)
  bookings = all.group_by(it => it.booking)
  prove every booking, rooms in bookings { rooms == all.filter(it => it.booking == booking) }
  prove every booking, rooms in bookings {
    if have_no_gaps(stays) {
      are_whole_booking(rooms, booking, date, terms, stays, trips, charges)
    }
  }

  var quotas = Map<Text, Quota>()
  for booking, rooms in bookings {
    invariant are_one_per_booking(quotas)
    invariant every id, quota in quotas {
      is_in(quota.booking, id, stays) and not _rest.has(quota.booking)
    }

    invariant every it in all {
      if have_no_gaps(stays) and not _rest.has(it.booking) {
        is_quota_of(quotas.get(it.stay), it.booking, date, terms, stays, trips, charges)
      }
    }

    found = quota_of(rooms)
    prove if have_no_gaps(stays) {
      is_quota_of(found, booking, date, terms, stays, trips, charges)
    } by {
      counts_the_register(found, rooms, booking, date, terms, stays, trips, charges)
    }

    quota = found else continue
    prove quota.booking == booking
    spec before = quotas
    for done, it in rooms {
      invariant every id, other in quotas {
        other == quota or (before.get(id) == some(other) and other.booking != booking)
      }

      invariant every id: Text {
        quotas.get(id)
          == if any i in 0..done { rooms[i].stay == id } { some(quota) } else { before.get(id) }
      }

      quotas[it.stay] = quota
    }
  }

  quotas
}

// What the accepted statements and the concessions have paid for.
pub data Ledger { charges: read Charges, quotas: Map<Date, Map<Text, Quota>> = Map() }

pub fn Ledger.new(
  lines: [Line],
  versions: Versions,
  stays: Stays,
  trips: Trips,
  charges: Charges,
) -> Ledger {
  claim identical(result.charges, charges)
  claim if have_no_gaps(stays) { result.covers(lines, versions, stays, trips) }
  claim result.has_one_quota_per_booking()

  var quotas = Map<Date, Map<Text, Quota>>()
  for at, line in lines {
    invariant every _, found in quotas { are_one_per_booking(found) }
    invariant every date, found in quotas {
      are_right(found, date, versions, stays, trips, charges)
    }

    invariant every i in 0..at {
      every date: Date {
        if lines[i].span is some(dates) and dates.has(date) { quotas.has(date) }
      }
    }

    span = line.span else continue
    for done, date in span.nights() {
      invariant every _, found in quotas { are_one_per_booking(found) }
      invariant every day, found in quotas {
        are_right(found, day, versions, stays, trips, charges)
      }

      invariant every i in 0..at {
        every day: Date {
          if lines[i].span is some(dates) and dates.has(day) { quotas.has(day) }
        }
      }

      invariant every day in span.nights()[..done] { quotas.has(day) }

      if not quotas.has(date) {
        quotas[date] = quotas_on(date, versions, stays, trips, charges)
      }
    }
  }

  Ledger { charges, quotas }
}

pub fn Ledger.quota(self, night: StayNight) -> Quota? {
  (try @quotas.get(night.date)).get(night.stay)
}

// No accepted statement paid for the room night, or for one that its booking has since given up on
// that date.
pub spec fn Ledger.is_clear(self, night: StayNight) -> Bool {
  @charges.row((night.room, night.date)) is none and @quota(night) is none
}

// What one statement's items have paid for so far, and how much of each quota that has used.
pub data Paid { nights: Set<RoomNight> = Set(), rooms: Map<(Booking, Date), Int> = Map() }

pub fn Paid.add(edit self, item: Item, ledger: Ledger) {
  if item.accepted > 0 and item.entry.subject is :night(night) {
    @nights.add((night.room, night.date))
    if ledger.quota(night) is some(quota) { @rooms.increment((quota.booking, night.date)) }
  }
}

pub fn Paid.rooms_left(self, quota: Quota, date: Date) -> Int {
  quota.rooms_left - (@rooms.get((quota.booking, date)) else 0)
}

// The rest is what the claims say of the register, and of the quotas that come from it.

pub spec fn is_in(booking: Booking, id: Text, stays: Stays) -> Bool {
  stays.row(id) is some(stay)
    and register.booking_of(id, stay) returns _
    and register.booking_of(id, stay) == booking
}

// One of the booking's stays has that room on that date, and the night carries commission.
spec fn is_owed(
  booking: Booking,
  room: Text,
  date: Date,
  terms: Terms,
  stays: Stays,
  trips: Trips,
) -> Bool {
  any id: Text {
    is_in(booking, id, stays)
      and stays.row(id) is some(stay)
      and stay.night_on(date) is some(night)
      and night.room == room
      and commission.carries_commission(terms, stay, trips.arrival(id, stay), night)
  }
}

// An accepted statement paid for that room night, for one of the booking's stays, however it ended.
spec fn was_paid(booking: Booking, room: Text, date: Date, stays: Stays, charges: Charges) -> Bool {
  charges.row((room, date)) is some(charge)
    and is_in(booking, charge.stay, stays)
    and stays.row(charge.stay) is some(stay)
    and stay.night_on(date)?.room == some(room)
}

// The lists have just the booking's rooms that carry commission, and those that were paid.
spec fn counts(
  quota: Quota,
  owed: [Text],
  paid: [Text],
  date: Date,
  terms: Terms,
  stays: Stays,
  trips: Trips,
  charges: Charges,
) -> Bool {
  opaque
  quota.rooms_left == owed.size - paid.size
    and owed.all_distinct(room => room)
    and paid.all_distinct(room => room)
    and every room: Text {
      owed.has(room) == is_owed(quota.booking, room, date, terms, stays, trips)
        and paid.has(room) == was_paid(quota.booking, room, date, stays, charges)
    }
}

// A night that was paid for one of the booking's stays no longer carries commission.
spec fn has_given_up(
  booking: Booking,
  date: Date,
  terms: Terms,
  stays: Stays,
  trips: Trips,
  charges: Charges,
) -> Bool {
  any id: Text {
    is_in(booking, id, stays)
      and stays.row(id) is some(stay)
      and stay.night_on(date) is some(night)
      and charges.row((night.room, date))?.stay == some(id)
      and not commission.carries_commission(terms, stay, trips.arrival(id, stay), night)
  }
}

spec fn is_quota_of(
  quota: Quota?,
  booking: Booking,
  date: Date,
  terms: Terms,
  stays: Stays,
  trips: Trips,
  charges: Charges,
) -> Bool {
  opaque
  (quota is not none) == has_given_up(booking, date, terms, stays, trips, charges)
    and if quota is some(it) {
      it.booking == booking and any owed: List<Text> {
        any paid: List<Text> { counts(it, owed, paid, date, terms, stays, trips, charges) }
      }
    }
}

// Each stay that has the date has its booking's quota.
spec fn are_quotas(
  quotas: Map<Text, Quota>,
  date: Date,
  terms: Terms,
  stays: Stays,
  trips: Trips,
  charges: Charges,
) -> Bool {
  opaque
  every id: Text {
    every booking: Booking {
      if is_in(booking, id, stays)
          and stays.row(id) is some(stay)
          and stay.night_on(date) is not none {
        is_quota_of(quotas.get(id), booking, date, terms, stays, trips, charges)
      }
    }
  }
}

spec fn are_one_per_booking(quotas: Map<Text, Quota>) -> Bool {
  opaque
  every _, one in quotas {
    every _, other in quotas { one.booking != other.booking or one == other }
  }
}

// On each date, a booking's stays share their quota.
pub spec fn Ledger.has_one_quota_per_booking(self) -> Bool {
  every _, quotas in @quotas { are_one_per_booking(quotas) }
}

// It has the right quotas for each of these lines' dates.
pub spec fn Ledger.covers(
  self,
  lines: [Line],
  versions: Versions,
  stays: Stays,
  trips: Trips,
) -> Bool {
  every line in lines {
    every date: Date {
      if line.span is some(span)
          and span.has(date)
          and contract.in_force(versions, date) is some(terms) {
        @is_right_on(date, terms, stays, trips)
      }
    }
  }
}

pub spec fn Ledger.is_right_on(self, date: Date, terms: Terms, stays: Stays, trips: Trips) -> Bool {
  @quotas.get(date) is some(quotas) and are_quotas(quotas, date, terms, stays, trips, @charges)
}

spec fn pays_booking(item: Item, booking: Booking, room: Text, date: Date, stays: Stays) -> Bool {
  item.accepted > 0
    and item.entry.subject is :night(night)
    and night.room == room
    and night.date == date
    and is_in(booking, night.stay, stays)
}

// They're different rooms, which the booking was paid for by an accepted statement or these items.
spec fn are_paid(
  rooms: [Text],
  booking: Booking,
  date: Date,
  items: [Item],
  stays: Stays,
  charges: Charges,
) -> Bool {
  rooms.all_distinct(room => room) and every room in rooms {
    was_paid(booking, room, date, stays, charges)
      or any item in items { pays_booking(item, booking, room, date, stays) }
  }
}

// After these items, the night's booking has had fewer rooms paid for its date than carry
// commission.
spec fn has_a_room_left(
  night: StayNight,
  earlier: [Item],
  terms: Terms,
  stays: Stays,
  trips: Trips,
  charges: Charges,
) -> Bool {
  opaque
  every booking: Booking {
    every paid: List<Text> {
      every owed: List<Text> {
        if is_in(booking, night.stay, stays)
            and are_paid(paid, booking, night.date, earlier, stays, charges)
            and every room: Text {
              if is_owed(booking, room, night.date, terms, stays, trips) { owed.has(room) }
            } {
          paid.size < owed.size
        }
      }
    }
  }
}

pub spec fn pay_for_no_extra_room(
  items: [Item],
  versions: Versions,
  stays: Stays,
  trips: Trips,
  charges: Charges,
) -> Bool {
  every at, item in items {
    if item.accepted > 0 and item.entry.subject is :night(night) {
      contract.in_force(versions, night.date) is some(terms)
        and has_a_room_left(night, items[..at], terms, stays, trips, charges)
    }
  }
}
