// The desk may enter a change of room as another stay. So a stay's notice, fee and rate go by its
// whole trip: back through the stays that it continues, and on through those that continue it.
import time { Date }
import ./dates { Span }
import ./register { Stay, Stays }
import ./statement { Line }

data Trip { arrival: Date, departure: Date }

// By the stays' ids. It leaves out a stay with no reference, or with no night from the agency,
// since that one is a trip by itself.
pub type Trips { by_stay: Map<Text, Trip> }

pub fn Trips.arrival(self, id: Str, stay: Stay) -> Date {
  @by_stay.get(id)?.arrival else stay.booked_arrival()
}

// It's none if the agency sold none of the stay's nights.
pub fn Trips.departure(self, id: Str, stay: Stay) -> Date? {
  @by_stay.get(id)?.departure else stay.booked_span()?.departure
}

// The trips of each booking that has a night among these lines' dates.
pub fn Trips.new(lines: [Line], stays: Stays) -> Trips {
  var by_stay = Map<Text, Trip>()
  for key in references_during(lines, stays) {
    legs = legs_of(key, stays)
    for at, trip in join(legs) { by_stay[legs[at].stay] = trip }
  }

  Trips { by_stay }
}

fn references_during(lines: [Line], stays: Stays) -> Set<Text> {
  var nights = Set<Date>(), ids = Set<Text>(), keys = Set<Text>()
  for line in lines {
    if line.span is some(span) { nights.extend(span.nights()) }
  }

  for night in nights { ids.extend(stays.all_with_key(it => it.night, night).keys()) }
  for id in ids {
    if stays.read(id, stay => register.booking_of(id, stay)) is some(:reference(key)) {
      keys.add(key)
    }
  }

  keys
}

// What the agency sold of one stay.
data Leg { stay: Text, booked: Span, cancelled_on: Date? }

fn leg_of(id: Str, stay: Stay) -> Leg? {
  Leg {
    stay: id,
    booked: try stay.booked_span(),
    cancelled_on: if stay.outcome is :cancelled(on) { on } else { none },
  }
}

// In order of arrival.
fn legs_of(key: Text, stays: Stays) -> List<Leg> {
  claim are_in_order(result)

  stays.get_all(stays.all_with_key(it => it.reference, key).keys())
    .filter_map(((id, stay)) => leg_of(id, stay))
    .sorted_by(leg => leg.booked.arrival)
}

fn Leg.continues(self, earlier: Leg) -> Bool {
  @booked.arrival == earlier.booked.departure
    and (earlier.cancelled_on is none or @cancelled_on == earlier.cancelled_on)
}

// The trip of each of a booking's legs. They're in order of arrival, so one pass each way will do.
fn join(legs: [Leg]) -> List<Trip> {
  proved require are_in_order(legs)
  claim result.size == legs.size and every at in 0..legs.size {
    has_arrival(legs, result.map(trip => trip.arrival), at)
      and has_departure(legs, result.map(trip => trip.departure), at)
  }

  prove every i, leg in legs {
    every j, other in legs { j < i or not leg.continues(other) }
  }

  var arrivals = legs.map(leg => leg.booked.arrival)
  for at, leg in legs {
    invariant arrivals.size == legs.size and every i in 0..at { has_arrival(legs, arrivals, i) }

    var earliest = leg.booked.arrival
    for earlier in 0..at {
      invariant every i in 0..earlier {
        if leg.continues(legs[i]) { earliest <= arrivals[i] }
      }

      invariant earliest <= leg.booked.arrival
      invariant earliest == leg.booked.arrival
        or any i in 0..earlier { leg.continues(legs[i]) and earliest == arrivals[i] }

      if leg.continues(legs[earlier]) { earliest = min(earliest, arrivals[earlier]) }
    }

    arrivals[at] = earliest
  }

  var departures = legs.map(leg => leg.booked.departure)
  for at, leg in reverse legs {
    invariant departures.size == legs.size
      and every i in at..legs.size { has_departure(legs, departures, i) }

    var latest = leg.booked.departure
    for later in at + 1..legs.size {
      invariant every i in at + 1..later {
        if legs[i].continues(leg) { latest >= departures[i] }
      }

      invariant latest >= leg.booked.departure
      invariant latest == leg.booked.departure
        or any i in at + 1..later { legs[i].continues(leg) and latest == departures[i] }

      if legs[later].continues(leg) { latest = max(latest, departures[later]) }
    }

    departures[at] = latest
  }

  List.filled_by(legs.size, at => Trip { arrival: arrivals[at], departure: departures[at] })
}

// The rest is what the claims say of a booking's legs.

spec fn are_in_order(legs: [Leg]) -> Bool {
  every i, leg in legs {
    every j in 0..i { legs[j].booked.arrival <= leg.booked.arrival }
  }
}

// That leg's arrival is the earliest of its own, and of those of the legs that it continues.
spec fn has_arrival(legs: [Leg], arrivals: [Date], at: Int) -> Bool {
  0 <= at < legs.size
    and arrivals.size == legs.size
    and arrivals[at] <= legs[at].booked.arrival
    and (every i, other in legs {
      if legs[at].continues(other) { arrivals[at] <= arrivals[i] }
    })
    and (arrivals[at] == legs[at].booked.arrival
      or any i, other in legs { legs[at].continues(other) and arrivals[at] == arrivals[i] })
}

// That leg's departure is the latest of its own, and of those of the legs that continue it.
spec fn has_departure(legs: [Leg], departures: [Date], at: Int) -> Bool {
  0 <= at < legs.size
    and departures.size == legs.size
    and departures[at] >= legs[at].booked.departure
    and (every i, other in legs {
      if other.continues(legs[at]) { departures[at] >= departures[i] }
    })
    and (departures[at] == legs[at].booked.departure or any i, other in legs {
      other.continues(legs[at]) and departures[at] == departures[i]
    })
}
