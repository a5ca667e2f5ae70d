// Which nights a line bills, when the agency prints a booking's dates in full. These use the
// guesthouse in autumn.tests.
import ./autumn { autumn_terms, bill, booking, day, family, november, october, paid, verdict }
import ./contract { Terms }
import ./register { Outcome }
import ./samples { accept }

test "the nights that a guest slept are billed at the agency's own rate" {
  var state = booking("10-10", 5, [:left_early(day("10-12"))])
  expect verdict(bill(edit state, october, [30.06]))
    == ["pay 30.00", "10 0.03 overcharged", "11 0.03 overcharged"]
  expect verdict(bill(edit state, october, [29.9])) == ["pay 29.90"]
}

test "a line bills the nights that a guest gave up from halfway to their commission" {
  var state = booking("10-10", 5, [:left_early(day("10-12"))])
  expect verdict(bill(edit state, october, [75]))
    == ["pay 30.00", "12 15.00 left_early", "13 15.00 left_early", "14 15.00 left_early"]
  expect verdict(bill(edit state, october, [52.5]))
    == ["pay 21.00", "12 10.50 left_early", "13 10.50 left_early", "14 10.50 left_early"]
  expect verdict(bill(edit state, october, [52.4]))
    == ["pay 30.00", "10 11.20 overcharged", "11 11.20 overcharged"]
}

test "each month bills its own nights, within the tolerance" {
  var state = booking("10-30", 4, [:stayed], Terms { ..autumn_terms, tolerance: 0.5 })
  first = bill(edit state, october, [30.1])
  expect verdict(first) == ["pay 30.10"] and paid(first) == ["0: 30 15.05", "0: 31 15.05"]
  accept(edit state, first)
  expect verdict(bill(edit state, november, [30.1])) == ["pay 30.10"]
  expect verdict(bill(edit state, november, [60.2]))
    == ["pay 30.10", "30 15.05 already_charged", "31 15.05 already_charged"]
}

test "the second month bills just its nights that the guest slept" {
  var state = booking("10-30", 5, [:left_early(day("11-02"))])
  first = bill(edit state, october, [30])
  expect verdict(first) == ["pay 30.00"]
  accept(edit state, first)
  expect verdict(bill(edit state, november, [15])) == ["pay 15.00"]
  expect verdict(bill(edit state, november, [45]))
    == ["pay 15.00", "2 15.00 left_early", "3 15.00 left_early"]
}

test "a cancelled booking's line goes to its fee, and the other nights share the rest" {
  var state = booking("10-10", 5, [:cancelled(day("10-09"))])
  expect verdict(bill(edit state, october, [45])) == [
    "pay 15.00",
    "11 7.50 cancelled",
    "12 7.50 cancelled",
    "13 7.50 cancelled",
    "14 7.50 cancelled",
  ]
}

test "one line bills the rooms that a family kept" {
  var state = family("10-10", 2)
  expect verdict(bill(edit state, october, [60])) == ["pay 60.00"]
  expect verdict(bill(edit state, october, [59.9])) == ["pay 59.90"]
  expect verdict(bill(edit state, october, [60.04])) == ["pay 60.04"]
}

test "a room that was cancelled in time is disputed, in one line or in its own" {
  var state = family("10-10", 2)
  shown = bill(edit state, october, each([90], [30, 30, 30]))
  expect verdict(shown) == ["pay 60.00", "10 15.00 cancelled_in_time", "11 15.00 cancelled_in_time"]
  expect shown.disputes.all(dispute => dispute.room == "0")
}

test "one line bills the month's nights in every room" {
  var state = if each(true, false) {
    family("10-30", 4)
  } else {
    booking("10-30", 4, [:stayed, :stayed])
  }

  first = bill(edit state, october, [60.04])
  expect verdict(first) == ["pay 60.04"]
  expect first.items.all(item => item.billed == 0 or item.night?.year_month() == october)
  accept(edit state, first)
  expect verdict(bill(edit state, november, [60.04])) == ["pay 60.04"]
  again = bill(edit state, november, [120])
  expect again.to_pay == 60 and again.disputes.all(it => it.reason == "already_charged")
}

test "one line bills the fees of all the rooms that were cancelled" {
  var state = booking("10-10", 2, List.filled(3, Outcome.cancelled(day("10-09"))))
  expect verdict(bill(edit state, october, [45])) == ["pay 45.00"]
  expect bill(edit state, october, each([90], [30, 30, 30], [15, 15, 15])).to_pay == 45
}
