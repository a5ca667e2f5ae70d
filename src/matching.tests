// Bills a booking's rooms in several lines with the same dates, in the guesthouse of autumn.tests.
import ./autumn {
  ann_in, bill, booking, day, end_stay, family, for_ann, full_verdict, november, october, paid,
  priced, rebook, verdict, with_stays,
}
import ./register { Outcome, Stay }
import ./samples { accept, line, upload }
import ./statement { Line, LineAmount }

test "a line for each room isn't taken for the month's nights in both" {
  var state = booking("10-30", 4, [:stayed, :stayed])
  expect verdict(bill(edit state, october, [60, 60])) == ["pay 120.00"]

  // October's nights now come to 60.02, which is nearer than a room's 60.01.
  state.rates.put(("EUR", day("10-30")), 10.79)
  expect verdict(bill(edit state, october, [60.03, 60.03])) == ["pay 120.06"]
}

test "a cheap room's line isn't taken for the month's nights in a dear one" {
  var state = booking("10-30", 4, [:stayed])
  rebook(edit state, "1", "10-30", 4, price: 2162)
  expect verdict(bill(edit state, october, [60.04, 120.12])) == ["pay 180.16"]
}

test "each room's line bills its own nights in the second month too" {
  var state = booking("10-30", 4, [:stayed, :stayed])
  first = bill(edit state, october, [30, 30])
  accept(edit state, first)
  expect first.to_pay == 60 and verdict(bill(edit state, november, [30, 30])) == ["pay 60.00"]
  expect bill(edit state, november, [60, 60]).to_pay == 60
}

test "the line for a room that was left early may come first" {
  var state = booking("10-10", 5, [:stayed, :left_early(day("10-12"))])
  expect verdict(bill(edit state, october, [30.02, 75.05])) == ["pay 105.07"]
}

test "a line that fits two rooms exactly is read as the booking's other lines are" {
  var state = booking("10-30", 4, [:stayed, :left_early(day("11-01"))])
  expect verdict(bill(edit state, october, [30, 60])) == ["pay 90.00"]

  state = booking("10-31", 5, [
    :left_early(day("11-03")),
    :left_early(day("11-04")),
    :left_early(day("11-01")),
  ])
  expect verdict(bill(edit state, november, [45, 30])) == ["pay 75.00"]

  state = booking("10-29", 5, [
    :left_early(day("11-02")),
    :left_early(day("10-30")),
    :left_early(day("10-30")),
  ])
  expect verdict(bill(edit state, november, [15, 60, 15])) == ["pay 90.00"]
}

test "a line for nothing uses up no room" {
  var state = family("10-10", 2)
  expect verdict(bill(edit state, october, [0, 30, 30])) == ["pay 60.00"]
}

test "rooms at different prices are each billed for the month's nights, in either order" {
  var state = priced(booking("10-30", 4, [:stayed, :stayed]), [1080, 1440])
  amounts: List<LineAmount> = each([40.01, 30.01], [30.01, 40.01])
  first = bill(edit state, october, amounts)
  expect verdict(first) == ["pay 70.02"]
  accept(edit state, first)
  expect verdict(bill(edit state, november, amounts)) == ["pay 70.02"]
  expect full_verdict(bill(edit state, november, [80, 60])) == [
    "pay 70.00",
    "line 1, room 1: 30 20.00 already_charged",
    "line 1, room 1: 31 20.00 already_charged",
    "line 2, room 0: 30 15.00 already_charged",
    "line 2, room 0: 31 15.00 already_charged",
  ]
}

test "a dear room's fee isn't taken for both nights in a cheap one" {
  var state =
    priced(booking("10-10", 2, List.filled(2, Outcome.cancelled(day("10-09")))), [720, 1440])
  expect verdict(bill(edit state, october, each([20, 10], [10, 20]))) == ["pay 30.00"]
  expect full_verdict(bill(edit state, october, [20, 40]))
    == ["pay 30.00", "line 1, room 0: 11 10.00 cancelled", "line 2, room 1: 11 20.00 cancelled"]
}

test "a dear room that was left early isn't taken for a cheap one that was slept in" {
  var state = priced(booking("10-10", 2, [:left_early(day("10-11")), :stayed]), [1800, 1440])
  expect verdict(bill(edit state, october, each([25.01, 40.01], [40.01, 25.01]))) == ["pay 65.02"]
  expect full_verdict(bill(edit state, october, [50, 40]))
    == ["pay 65.00", "line 1, room 0: 11 25.00 left_early"]
}

test "of rooms that are as near, those that are owed go to the earlier lines" {
  var state = family("10-10", 2)
  expect verdict(bill(edit state, october, [30.01, 30.01])) == ["pay 60.02"]
  expect full_verdict(bill(edit state, october, [30, 30, 30])) == [
    "pay 60.00",
    "line 3, room 0: 10 15.00 cancelled_in_time",
    "line 3, room 0: 11 15.00 cancelled_in_time",
  ]
}

test "a repeat of the whole booking's line, or a line too many, is already charged" {
  var state = booking("10-10", 2, [:stayed, :stayed, :stayed])
  shown = bill(edit state, october, each([90, 90], [30, 30, 30, 30]))
  expect shown.to_pay == 90
  expect shown.disputes.all(it => it.line == shown.lines.size and it.reason == "already_charged")
}

test "a line for two rooms of three is taken for one, when there's another line" {
  var state = family("10-10", 2)
  expect full_verdict(bill(edit state, october, [60, 30]))
    == ["pay 60.00", "line 1, room 1: 10 15.00 overcharged", "line 1, room 1: 11 15.00 overcharged"]
}

test "a line for two rooms of three is paid once the lines are linked by hand" {
  var state = booking("10-10", 2, [:stayed, :stayed, :stayed])
  expect verdict(upload(edit state, october, [
    Line { ..for_ann("10-10", 2, 60), chosen_stays: ["0", "1"] },
    Line { ..for_ann("10-10", 2, 30), chosen_stays: ["2"] },
  ])) == ["pay 90.00"]
}

test "rooms that have the lines' dates come before one that's nearer, unless every line is exact" {
  var state = booking("10-10", 2, [:stayed, :stayed])
  rebook(edit state, "2", "10-10", 1, price: 1440)
  expect paid(bill(edit state, october, [20, 30.01]))
    == ["0: 10 10.00", "0: 11 10.00", "1: 10 15.01", "1: 11 15.00"]
  expect paid(bill(edit state, october, [20, 30])) == ["2: 10 20.00", "0: 10 15.00", "0: 11 15.00"]
}

test "a change of room that's entered as a second stay is billed in one line or in two" {
  var state = booking("10-10", 1, [:stayed])
  rebook(edit state, "1", "10-11", 1)
  amounts: List<LineAmount> = each([15, 15], [30, 30])
  shown = upload(edit state, october, amounts.map(amount => for_ann("10-10", 2, amount)))
  expect paid(shown) == ["0: 10 15.00", "1: 11 15.00"]
  expect shown.disputes.all(it => it.line == 2 and it.reason == "already_charged")
}

test "a line that's linked by hand keeps its room, and the booking's others take the rest" {
  var state = booking("10-10", 2, [:stayed, :stayed, :stayed])
  plain = for_ann("10-10", 2, 30)
  var lines: List<Line> = [plain, plain]
  lines.insert(each(0..=2), Line { ..plain, chosen_stays: ["0"] })
  expect verdict(upload(edit state, october, lines)) == ["pay 90.00"]
}

test "two lines that are linked by hand to one room don't pay for it twice" {
  var state = booking("10-10", 1, [:stayed, :stayed, :stayed])
  plain = for_ann("10-10", 1, 15)
  pinned = Line { ..plain, chosen_stays: ["0"] }
  expect full_verdict(upload(edit state, october, [pinned, pinned, plain]))
    == ["pay 30.00", "line 2, room 0: 10 15.00 already_charged"]
}

test "a room night that another booking's line has paid for counts as disputed" {
  var state = booking("10-10", 2, List.filled(3, Outcome.cancelled(day("10-09"))))
  state.stays.put("new", Stay { ..ann_in("0", "10-10", 1), guest: "Bo", reference: "2" })
  fee = for_ann("10-10", 2, 15)
  expect verdict(upload(edit state, october, [line("2", "Bo", "2026-10-10", 1, 15), fee, fee]))
    == ["pay 45.00"]
}

test "two lines don't take two stays in the same room, if another is as near" {
  var state = booking("10-10", 1, [:cancelled(day("10-09")), :stayed, :stayed])
  var cancelled = state.stays.get("0") else panic("it was just booked")
  cancelled.change_room(day("10-10"), "1", none)
  state.stays.put("0", cancelled)
  expect verdict(bill(edit state, october, [15, 15])) == ["pay 30.00"]
}

test "six rooms are matched together" {
  var state = priced(booking("10-30", 4, List.filled(6, Outcome.stayed)), [1440])
  expect verdict(bill(edit state, october, [40.01] + List.filled(5, LineAmount(30.01))))
    == ["pay 190.06"]
}

test "lines that are matched together leave a room whose nights were paid under another" {
  var state = priced(booking("10-30", 4, List.filled(3, Outcome.stayed)), [1080, 2160, 2160])
  first = bill(edit state, october, [150])
  accept(edit state, first)
  end_stay(edit state, "0", :cancelled(day("09-01")))
  for room in 0..each(1, 2) { rebook(edit state, "0{room}", "10-30", 4) }

  // 60.00 is November's nights in a dear room, and all four in a cheap one.
  expect verdict(bill(edit state, november, [60, 60])) == ["pay 120.00"]
}

test "an exact line for a shorter room isn't taken for a cancelled room that has all its dates" {
  var state = with_stays([
    ann_in("a", "10-10", 5, :stayed),
    ann_in("b", "10-10", 2, :stayed),
    ann_in("c", "10-10", 5, :cancelled(day("09-01"))),
  ])
  expect verdict(bill(edit state, october, each([75, 30], [30, 75]))) == ["pay 105.00"]
  expect full_verdict(bill(edit state, october, [75, 75]))
    == ["pay 75.00"] + List.filled_by(5, at => "line 2, room c: {10 + at} 15.00 cancelled_in_time")
}

test "exact lines take shorter rooms if the longer ones would together be a room too many" {
  var state = with_stays([ann_in("old", "10-14", 1, :stayed)])
  first = upload(edit state, october, [for_ann("10-14", 1, 15)])
  accept(edit state, first)
  end_stay(edit state, "0", :cancelled(day("09-01")))
  for room in ["a", "b"] { rebook(edit state, room, "10-13", 2) }
  rebook(edit state, "c", "10-13", 1, price: 2160)
  lines = List.filled(2, for_ann("10-13", 2, 30))
  expect verdict(upload(edit state, november, lines)) == ["pay 60.00"]
}
