// The desk may enter a change of room as another stay. So a stay's notice, fee and rate go by its
// whole trip: back through the stays that it continues, and on through those that continue it.
import time { Date }
import ./dates { Span }
import ./register { Stay, Stays }
import ./statement { Line }

data Trip { arrival: Date, departure: Date }

// By the stays' ids. It leaves out a stay with no reference, or with no night from the agency,
// since that one is a trip by itself.
pub type Trips { by_stay: Map<Text, Trip> }

pub fn Trips.arrival(self, id: Str, stay: Stay) -> Date {
  @by_stay.get(id)?.arrival else stay.booked_arrival()
}

// It's none if the agency sold none of the stay's nights.
pub fn Trips.departure(self, id: Str, stay: Stay) -> Date? {
  @by_stay.get(id)?.departure else stay.booked_span()?.departure
}

// The trips of each booking that has a night among these lines' dates.
pub fn Trips.new(lines: [Line], stays: Stays) -> Trips {
  var by_stay = Map<Text, Trip>()
  for key in references_during(lines, stays) {
    legs = legs_of(key, stays)
    for at, trip in join(legs) { by_stay[legs[at].stay] = trip }
  }

  Trips { by_stay }
}

fn references_during(lines: [Line], stays: Stays) -> Set<Text> {
  var nights = Set<Date>(), ids = Set<Text>(), keys = Set<Text>()
  for line in lines {
    if line.span is some(span) { nights.extend(span.nights()) }
  }

  for night in nights { ids.extend(stays.all_with_key(it => it.night, night).keys()) }
  for id in ids {
    if stays.read(id, stay => register.booking_of(id, stay)) is some(:reference(key)) {
      keys.add(key)
    }
  }

  keys
}

// What the agency sold of one stay.
data Leg { stay: Text, booked: Span, cancelled_on: Date? }

fn leg_of(id: Str, stay: Stay) -> Leg? {
  Leg {
    stay: id,
    booked: try stay.booked_span(),
    cancelled_on: if stay.outcome is :cancelled(on) { on } else { none },
  }
}

// In order of arrival.
fn legs_of(key: Text, stays: Stays) -> List<Leg> {
  stays.get_all(stays.all_with_key(it => it.reference, key).keys())
    .filter_map(((id, stay)) => leg_of(id, stay))
    .sorted_by(leg => leg.booked.arrival)
}

fn Leg.continues(self, earlier: Leg) -> Bool {
  @booked.arrival == earlier.booked.departure
    and (earlier.cancelled_on is none or @cancelled_on == earlier.cancelled_on)
}

// The trip of each of a booking's legs. They're in order of arrival, so one pass each way will do.
fn join(legs: [Leg]) -> List<Trip> {
  var arrivals = legs.map(leg => leg.booked.arrival)
  for at, leg in legs {
    for earlier in 0..at {
      if leg.continues(legs[earlier]) { arrivals[at] = min(arrivals[at], arrivals[earlier]) }
    }
  }

  var departures = legs.map(leg => leg.booked.departure)
  for at, leg in reverse legs {
    for later in at + 1..legs.size {
      if legs[later].continues(leg) { departures[at] = max(departures[at], departures[later]) }
    }
  }

  List.filled_by(legs.size, at => Trip { arrival: arrivals[at], departure: departures[at] })
}
