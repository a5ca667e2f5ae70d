import server/store
import ./contract { Versions }
import ./exchange { Rates }
import ./room_choice { LineInBooking, likeliest_slots }
import ./samples { booked, date, january, nights_from, usual_terms }
import ./statement { LineAmount }
import ./trips

// Each entry of a line for two nights from 10 January, as its stay, day and amount. A night at
// 1,000 dirhams is 15 euros.
fn itemized(
  rooms: [StayRow],
  amount: LineAmount,
  billed_stay: Str = "",
  other_lines: Money = 0,
) -> Text {
  var terms: Versions = store.Table(), rates: Rates = store.Table()
  terms.put(date("2027-01-01"), usual_terms)
  rates.put(("EUR", date("2027-01-08")), 10)
  basis = Basis {
    terms,
    rates,
    trips: trips.Trips([], store.Table()),
    currency: "EUR",
    month: january,
    today: date("2027-02-01"),
  }

  span = nights_from("2027-01-10", 2)
  in_booking = LineInBooking {
    amount,
    booking_total: other_lines + amount,
    is_uncontested: other_lines == 0,
  }

  chosen = likeliest_slots(basis, span, rooms, in_booking, night => night.stay == billed_stay)
  entries(1, Line { reference: "1", guest: "Ann", span, commission: amount }, chosen)
    .map(entry => match entry.subject {
      :night(night) => "{night.stay} {night.date.day} {entry.billed}"
      :unregistered(day) => "unregistered {day.day} {entry.billed}"
      :unlinked(day) => "unlinked {day.day} {entry.billed}"
      :not_a_night | :reversed => "other {entry.billed}"
    })
    .join(", ")
}

fn room(id: Str, arrival: Str = "2027-01-10", nights: Int = 2) -> StayRow {
  (id, booked("1", "Ann", id, arrival, nights))
}

test "a line has an entry for each date, in the register or not" {
  expect itemized([room("a")], 30.01) == "a 10 15.01, a 11 15.00"
  expect itemized([room("a", nights: 1)], 30) == "a 10 15.00, unregistered 11 15.00"
  expect itemized([], 30) == "unlinked 10 15.00, unlinked 11 15.00"
}

test "a booking of two rooms is billed in one line, or in a line for each" {
  rooms = [room("a"), room("b")]
  expect itemized(rooms, 60) == "a 10 15.00, b 10 15.00, a 11 15.00, b 11 15.00"
  expect itemized(rooms, 30) == "a 10 15.00, a 11 15.00"
  expect itemized(rooms, 30, billed_stay: "a") == "b 10 15.00, b 11 15.00"
}

test "a room that was kept is billed before one that was cancelled" {
  (_, stay) = room("a")
  rooms = [("a", Stay { ..stay, outcome: :cancelled(date("2026-12-01")) }), room("b")]
  expect itemized(rooms, 30, other_lines: 30) == "b 10 15.00, b 11 15.00"
  expect itemized(rooms, 30) == "a 10 0.00, b 10 15.00, a 11 0.00, b 11 15.00"
}

test "a change of room may be entered as a second stay" {
  expect itemized([room("a", nights: 1), room("b", "2027-01-11", 1)], 30)
    == "a 10 15.00, b 11 15.00"
}
