// Bills lines that choose their rooms one at a time, in the guesthouse of autumn.tests.
import ./autumn {
  bill, booking, day, for_ann, full_verdict, november, october, paid, priced, rebook, verdict,
}
import ./money { Price }
import ./register { Outcome }
import ./samples { accept, line, upload }
import ./statement { LineAmount }

test "the month's nights in two rooms aren't taken for one room that's a few cents nearer" {
  var state = booking("10-30", 4, [:stayed, :stayed])
  state.rates.put(("EUR", day("10-30")), 10.7)
  first = bill(edit state, october, [60.1])
  accept(edit state, first)
  expect verdict(bill(edit state, november, [59.9])) == ["pay 59.90"]
  expect paid(first) == ["0: 30 15.09", "1: 30 15.09", "0: 31 14.96", "1: 31 14.96"]
}

test "a cancelled booking's only line is for all its rooms or for one, whichever is nearer" {
  (outcome, reason) =
    each((Outcome.cancelled(day("10-09")), "cancelled"), (Outcome.no_show, "no_show"))
  var state = booking("10-10", 2, List.filled(3, outcome))
  for amount in [LineAmount(45.03), 44.91, 15.01] {
    expect verdict(bill(edit state, october, [amount])) == ["pay {amount}"]
  }

  expect full_verdict(bill(edit state, october, [45.06]))
    == ["pay 45.00"] + List.filled_by(3, room => "line 1, room {room}: 10 0.02 overcharged")
  expect full_verdict(bill(edit state, october, [90]))
    == ["pay 45.00"] + List.filled_by(3, room => "line 1, room {room}: 11 15.00 {reason}")
}

test "a line that's as near to two rooms' fees as to one room's nights goes to the fees first" {
  var state = booking("10-10", 2, List.filled(2, Outcome.cancelled(day("10-09"))))
  expect verdict(bill(edit state, october, [40]))
    == ["pay 30.00", "11 5.00 cancelled", "11 5.00 cancelled"]
}

test "seven rooms still have a line each" {
  var state = booking("10-10", 2, List.filled(7, Outcome.stayed))
  expect verdict(bill(edit state, october, List.filled(7, LineAmount(30.01)))) == ["pay 210.07"]
}

test "in a large group, a line for what one room owes isn't taken for a cancelled room" {
  outcomes = List.filled(5, Outcome.stayed) + [:left_early(day("10-11")), :cancelled(day("09-01"))]
  var state = priced(booking("10-10", 2, outcomes), List.filled(6, Price(2160)))
  expect verdict(bill(edit state, october, [30] + List.filled(5, LineAmount(60)))) == ["pay 330.00"]
}

test "a booking's only line goes to the room that has the nearest set" {
  var state = priced(booking("10-30", 4, [:stayed, :stayed]), [1080, 1440])
  expect paid(bill(edit state, october, [40.01])) == ["1: 30 20.01", "1: 31 20.00"]
}

test "a booking's only line goes to the room that owes it, and not one that was booked at as much" {
  var state = priced(booking("10-10", 2, [:stayed, :left_early(day("10-11"))]), [1080, 2160])
  var moved = state.stays.get("0") else panic("it was just booked")
  moved.change_room(day("10-10"), "0", 720)
  state.stays.put("0", moved)
  expect verdict(bill(edit state, october, [30])) == ["pay 30.00"]
}

test "a line that's alone with its dates goes to the room that has the nearest set" {
  var state = priced(booking("10-10", 2, [:left_early(day("10-11"))]), [1800])
  rebook(edit state, "1", "10-10", 3, price: 1440)
  lines = [for_ann("10-10", 2, 25.01), for_ann("10-10", 3, 60.01)]
  expect verdict(upload(edit state, october, lines)) == ["pay 85.02"]
}

test "a room that stays longer is left for its own line" {
  count = each(1, 2, 6)
  var state = booking("10-10", 2, List.filled(count + 1, Outcome.stayed))
  rebook(edit state, "0", "10-10", 4)
  short = List.filled(count, for_ann("10-10", 2, 30))
  expect upload(edit state, october, short + [for_ann("10-10", 4, 60)]).disputed == 0
}

test "an only line for just what one room owes isn't taken for an overcharge on the booking" {
  var state = booking("10-30", 4, [:stayed, :stayed])
  var moved = state.stays.get("1") else panic("it was just booked")
  moved.change_room(day("10-30"), "1", 720)
  state.stays.put("1", moved)
  expect verdict(bill(edit state, october, [60])) == ["pay 60.00"]
}
