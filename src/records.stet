// The guesthouse's own records, and what they say of each stay on a date.
import time { Date, YearMonth }
import ./commission
import ./contract { Terms, Versions }
import ./register { Booking, Stay, Stays, is_in }
import ./settlement { Charges }
import ./trips { Trips }

// All that says whether a room night is owed, and whether it has been paid for.
pub data Records {
  terms: read Versions,
  stays: read Stays,
  trips: read Trips,
  charges: read Charges,
}

// One stay on one date. A night with no terms isn't known to be exempt, so it counts as owed.
// `paid_in` is the accepted statement that paid for it.
pub data Standing { stay: Text, booking: Booking, room: Text, is_owed: Bool, paid_in: YearMonth? }

// There's one for each stay that has the date. A paid night keeps its stay and its room, so this
// misses no charge.
pub fn Records.standings(self, date: Date) -> List<Standing> {
  claim every it in result { it.is_right(date, self) }
  claim result.all_distinct(it => it.stay)
  claim every id: Text {
    if @stays.row(id) is some(stay) and stay.has_no_gap() and stay.night_on(date) is not none {
      any it in result { it.stay == id }
    }
  }

  terms = contract.in_force(@terms, date)
  ids = @stays.all_with_key(it => it.night, date).keys()
  var found = List<Standing>()
  for at, id in ids {
    invariant every it in found { it.is_right(date, self) and ids[..at].has(it.stay) }
    invariant every i in 0..at {
      if @stays.row(ids[i]) is some(stay) and stay.night_on(date) is not none {
        any it in found { it.stay == ids[i] }
      }
    }

    next = @stays.read(id, stay => @standing(id, stay, date, terms))
      else panic("the id came from an index")
    if next is some(it) { found.push(it) }
  }

  found
}

fn Records.standing(self, id: Str, stay: Stay, date: Date, in_force: Terms?) -> Standing? {
  night = try stay.night_on(date)
  is_exempt = in_force is some(terms)
    and commission.exemption(terms, stay, @trips.arrival(id, stay), night) is not none
  charge = @charges.get((night.room, date))
  Standing {
    stay: id,
    booking: register.booking_of(id, stay),
    room: night.room,
    is_owed: not is_exempt,
    paid_in: if charge?.stay == id { charge?.month } else { none },
  }
}

// The rest is what the claims say of the records.

pub spec fn Records.has_terms(self, date: Date) -> Bool {
  contract.in_force(@terms, date) returns _ and contract.in_force(@terms, date) is not none
}

// The stay has that room on that date, and no terms exempt the night.
pub spec fn Records.stay_owes(self, id: Text, room: Text, date: Date) -> Bool {
  @stays.row(id) is some(stay)
    and stay.night_on(date) is some(night)
    and night.room == room
    and if contract.in_force(@terms, date) is some(terms) {
      commission.carries_commission(terms, stay, @trips.arrival(id, stay), night)
    }
}

// It says what the records do.
pub spec fn Standing.is_right(self, date: Date, records: Records) -> Bool {
  is_in(@booking, @stay, records.stays)
    and records.stays.row(@stay)?.night_on(date)?.room == some(@room)
    and @is_owed == records.stay_owes(@stay, @room, date)
    and (@paid_in is not none) == (records.charges.row((@room, date))?.stay == some(@stay))
}
