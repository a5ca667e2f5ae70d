// What has been paid for already. A room night is paid once, but the desk can end a paid stay and
// enter the same guest's night in another room. So a booking's rooms are counted too.
import time { Date, YearMonth }
import ./commission
import ./contract { Terms, Versions }
import ./register { Booking, Stay, Stays }
import ./settlement { Charges, Item, RoomNight, StayNight }
import ./statement { Line }

// One stay on one date. `paid_in` is the accepted statement that paid for it.
data Standing { stay: Text, booking: Booking, room: Text, is_owed: Bool, paid_in: YearMonth? }

fn standing(id: Str, stay: Stay, date: Date, terms: Terms, charges: Charges) -> Standing? {
  night = try stay.night_on(date)
  charge = charges.get((night.room, date))
  Standing {
    stay: id,
    booking: register.booking_of(id, stay),
    room: night.room,
    is_owed: commission.exemption(terms, stay, night) is none,
    paid_in: if charge?.stay == id { charge?.month } else { none },
  }
}

// A paid night keeps its stay and its room, so this misses no charge.
fn standings(date: Date, terms: Terms, stays: Stays, charges: Charges) -> List<Standing> {
  var found = List<Standing>()
  for row in stays.all_with_key(it => it.night, date) {
    if standing(row.key(), row.value(), date, terms, charges) is some(it) { found.push(it) }
  }

  found
}

// How many more of a booking's rooms may be paid for on one date. `paid_in` is the statement that
// paid for a room that no longer carries commission.
pub data Quota { booking: Booking, rooms_left: Int, paid_in: YearMonth }

// It's none while every paid room still carries commission, since paying for each room night once
// then keeps the count.
fn quota_of(rooms: [Standing]) -> Quota? {
  given_up = try rooms.first_where(it => it.paid_in is not none and not it.is_owed)
  owed = Set.of(rooms.filter(it => it.is_owed).map(it => it.room))
  Quota {
    booking: given_up.booking,
    rooms_left: owed.size - rooms.count(it => it.paid_in is not none),
    paid_in: try given_up.paid_in,
  }
}

// By the ids of the stays that they apply to.
fn quotas_on(date: Date, versions: Versions, stays: Stays, charges: Charges) -> Map<Text, Quota> {
  terms = contract.in_force(versions, date) else return Map()  // With no terms, nothing is due.
  var quotas = Map<Text, Quota>()
  for _, rooms in standings(date, terms, stays, charges).group_by(it => it.booking) {
    quota = quota_of(rooms) else continue
    for it in rooms { quotas[it.stay] = quota }
  }

  quotas
}

// What the accepted statements have paid for.
pub data Ledger { charges: read Charges, quotas: Map<Date, Map<Text, Quota>> = Map() }

// It covers the dates of these lines.
pub fn Ledger.new(lines: [Line], versions: Versions, stays: Stays, charges: Charges) -> Ledger {
  billed = Set.of(lines.filter_map(line => line.span).flat_map(span => span.nights())).keys()
  Ledger {
    charges,
    quotas: Map.of(billed, date => (date, quotas_on(date, versions, stays, charges))),
  }
}

pub fn Ledger.quota(self, night: StayNight) -> Quota? {
  (try @quotas.get(night.date)).get(night.stay)
}

// No accepted statement paid for the room night, or for one that its booking has since given up on
// that date.
pub spec fn Ledger.is_clear(self, night: StayNight) -> Bool {
  @charges.row((night.room, night.date)) is none and @quota(night) is none
}

// What one statement's items have paid for so far, and how much of each quota that has used.
pub data Paid { nights: Set<RoomNight> = Set(), rooms: Map<(Booking, Date), Int> = Map() }

pub fn Paid.add(edit self, item: Item, ledger: Ledger) {
  if item.accepted > 0 and item.entry.subject is :night(night) {
    @nights.add((night.room, night.date))
    if ledger.quota(night) is some(quota) { @rooms.increment((quota.booking, night.date)) }
  }
}

pub fn Paid.uses_up(self, quota: Quota, date: Date) -> Bool {
  (@rooms.get((quota.booking, date)) else 0) >= quota.rooms_left
}
