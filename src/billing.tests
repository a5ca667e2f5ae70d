// Which nights a line bills, when the agency prints a booking's dates in full. Dates are in 2026,
// and a night's commission is 15.00 euros.
import time { YearMonth }
import ./autumn {
  ann_in, autumn_terms, bill, booking, day, end_stay, family, for_ann, full_verdict, november,
  october, paid, priced, rebook, verdict, with_stays,
}
import ./contract { Terms }
import ./money { Price }
import ./register { Outcome, Sale, Stay }
import ./report { Report }
import ./samples { accept, line, nights_from, upload }
import ./state { State }
import ./statement { Line, LineAmount }
import ./links

test "the nights that a guest slept are billed at the agency's own rate" {
  var state = booking("10-10", 5, [:left_early(day("10-12"))])
  expect verdict(bill(edit state, october, [30.06]))
    == ["pay 30.00", "10 0.03 overcharged", "11 0.03 overcharged"]
  expect verdict(bill(edit state, october, [29.9])) == ["pay 29.90"]
}

test "a line bills the nights that a guest gave up from halfway to their commission" {
  var state = booking("10-10", 5, [:left_early(day("10-12"))])
  expect verdict(bill(edit state, october, [75]))
    == ["pay 30.00", "12 15.00 left_early", "13 15.00 left_early", "14 15.00 left_early"]
  expect verdict(bill(edit state, october, [52.5]))
    == ["pay 21.00", "12 10.50 left_early", "13 10.50 left_early", "14 10.50 left_early"]
  expect verdict(bill(edit state, october, [52.4]))
    == ["pay 30.00", "10 11.20 overcharged", "11 11.20 overcharged"]
}

test "each month bills its own nights, within the tolerance" {
  var state = booking("10-30", 4, [:stayed], Terms { ..autumn_terms, tolerance: 0.5 })
  first = bill(edit state, october, [30.1])
  expect verdict(first) == ["pay 30.10"] and paid(first) == ["0: 30 15.05", "0: 31 15.05"]
  accept(edit state, first)
  expect verdict(bill(edit state, november, [30.1])) == ["pay 30.10"]
  expect verdict(bill(edit state, november, [60.2]))
    == ["pay 30.10", "30 15.05 already_charged", "31 15.05 already_charged"]
}

test "the second month bills just its nights that the guest slept" {
  var state = booking("10-30", 5, [:left_early(day("11-02"))])
  first = bill(edit state, october, [30])
  expect verdict(first) == ["pay 30.00"]
  accept(edit state, first)
  expect verdict(bill(edit state, november, [15])) == ["pay 15.00"]
  expect verdict(bill(edit state, november, [45]))
    == ["pay 15.00", "2 15.00 left_early", "3 15.00 left_early"]
}

test "a cancelled booking's line goes to its fee, and the other nights share the rest" {
  var state = booking("10-10", 5, [:cancelled(day("10-09"))])
  expect verdict(bill(edit state, october, [45])) == [
    "pay 15.00",
    "11 7.50 cancelled",
    "12 7.50 cancelled",
    "13 7.50 cancelled",
    "14 7.50 cancelled",
  ]
}

test "one line bills the rooms that a family kept" {
  var state = family("10-10", 2)
  expect verdict(bill(edit state, october, [60])) == ["pay 60.00"]
  expect verdict(bill(edit state, october, [59.9])) == ["pay 59.90"]
  expect verdict(bill(edit state, october, [60.04])) == ["pay 60.04"]
}

test "a room that was cancelled in time is disputed, in one line or in its own" {
  var state = family("10-10", 2)
  shown = bill(edit state, october, each([90], [30, 30, 30]))
  expect verdict(shown) == ["pay 60.00", "10 15.00 cancelled_in_time", "11 15.00 cancelled_in_time"]
  expect shown.disputes.all(dispute => dispute.room == "0")
}

test "one line bills the month's nights in every room" {
  var state = if each(true, false) {
    family("10-30", 4)
  } else {
    booking("10-30", 4, [:stayed, :stayed])
  }

  first = bill(edit state, october, [60.04])
  expect verdict(first) == ["pay 60.04"]
  expect first.items.all(item => item.billed == 0 or item.night?.year_month() == october)
  accept(edit state, first)
  expect verdict(bill(edit state, november, [60.04])) == ["pay 60.04"]
  again = bill(edit state, november, [120])
  expect again.to_pay == 60 and again.disputes.all(it => it.reason == "already_charged")
}

test "the month's nights in two rooms aren't taken for one room that's a few cents nearer" {
  var state = booking("10-30", 4, [:stayed, :stayed])
  state.rates.put(("EUR", day("10-30")), 10.7)
  first = bill(edit state, october, [60.1])
  accept(edit state, first)
  expect verdict(bill(edit state, november, [59.9])) == ["pay 59.90"]
  expect paid(first) == ["0: 30 15.09", "1: 30 15.09", "0: 31 14.96", "1: 31 14.96"]
}

test "one line bills the fees of all the rooms that were cancelled" {
  var state = booking("10-10", 2, List.filled(3, Outcome.cancelled(day("10-09"))))
  expect verdict(bill(edit state, october, [45])) == ["pay 45.00"]
  expect bill(edit state, october, each([90], [30, 30, 30], [15, 15, 15])).to_pay == 45
}

test "a cancelled booking's only line is for all its rooms or for one, whichever is nearer" {
  (outcome, reason) =
    each((Outcome.cancelled(day("10-09")), "cancelled"), (Outcome.no_show, "no_show"))
  var state = booking("10-10", 2, List.filled(3, outcome))
  for amount in [LineAmount(45.03), 44.91, 15.01] {
    expect verdict(bill(edit state, october, [amount])) == ["pay {amount}"]
  }

  expect full_verdict(bill(edit state, october, [45.06]))
    == ["pay 45.00"] + List.filled_by(3, room => "line 1, room {room}: 10 0.02 overcharged")
  expect full_verdict(bill(edit state, october, [90]))
    == ["pay 45.00"] + List.filled_by(3, room => "line 1, room {room}: 11 15.00 {reason}")
}

test "a line that's as near to two rooms' fees as to one room's nights goes to the fees first" {
  var state = booking("10-10", 2, List.filled(2, Outcome.cancelled(day("10-09"))))
  expect verdict(bill(edit state, october, [40]))
    == ["pay 30.00", "11 5.00 cancelled", "11 5.00 cancelled"]
}

test "a line for each room isn't taken for the month's nights in both" {
  var state = booking("10-30", 4, [:stayed, :stayed])
  expect verdict(bill(edit state, october, [60, 60])) == ["pay 120.00"]

  // October's nights now come to 60.02, which is nearer than a room's 60.01.
  state.rates.put(("EUR", day("10-30")), 10.79)
  expect verdict(bill(edit state, october, [60.03, 60.03])) == ["pay 120.06"]
}

test "a cheap room's line isn't taken for the month's nights in a dear one" {
  var state = booking("10-30", 4, [:stayed])
  suite = Sale { channel: :agency, room: "1", span: nights_from("2026-10-30", 4), price: 2162 }
  state.stays.put("1", Stay { guest: "Ann", reference: "1", nights: suite.nights() })
  expect verdict(bill(edit state, october, [60.04, 120.12])) == ["pay 180.16"]
}

test "each room's line bills its own nights in the second month too" {
  var state = booking("10-30", 4, [:stayed, :stayed])
  first = bill(edit state, october, [30, 30])
  accept(edit state, first)
  expect first.to_pay == 60 and verdict(bill(edit state, november, [30, 30])) == ["pay 60.00"]
  expect bill(edit state, november, [60, 60]).to_pay == 60
}

test "the line for a room that was left early may come first" {
  var state = booking("10-10", 5, [:stayed, :left_early(day("10-12"))])
  expect verdict(bill(edit state, october, [30.02, 75.05])) == ["pay 105.07"]
}

test "a line that fits two rooms exactly is read as the booking's other lines are" {
  var state = booking("10-30", 4, [:stayed, :left_early(day("11-01"))])
  expect verdict(bill(edit state, october, [30, 60])) == ["pay 90.00"]

  state = booking("10-31", 5, [
    :left_early(day("11-03")),
    :left_early(day("11-04")),
    :left_early(day("11-01")),
  ])
  expect verdict(bill(edit state, november, [45, 30])) == ["pay 75.00"]

  state = booking("10-29", 5, [
    :left_early(day("11-02")),
    :left_early(day("10-30")),
    :left_early(day("10-30")),
  ])
  expect verdict(bill(edit state, november, [15, 60, 15])) == ["pay 90.00"]
}

test "a line for nothing uses up no room" {
  var state = family("10-10", 2)
  expect verdict(bill(edit state, october, [0, 30, 30])) == ["pay 60.00"]
}

test "rooms at different prices are each billed for the month's nights, in either order" {
  var state = priced(booking("10-30", 4, [:stayed, :stayed]), [1080, 1440])
  amounts: List<LineAmount> = each([40.01, 30.01], [30.01, 40.01])
  first = bill(edit state, october, amounts)
  expect verdict(first) == ["pay 70.02"]
  accept(edit state, first)
  expect verdict(bill(edit state, november, amounts)) == ["pay 70.02"]
  expect full_verdict(bill(edit state, november, [80, 60])) == [
    "pay 70.00",
    "line 1, room 1: 30 20.00 already_charged",
    "line 1, room 1: 31 20.00 already_charged",
    "line 2, room 0: 30 15.00 already_charged",
    "line 2, room 0: 31 15.00 already_charged",
  ]
}

test "a dear room's fee isn't taken for both nights in a cheap one" {
  var state =
    priced(booking("10-10", 2, List.filled(2, Outcome.cancelled(day("10-09")))), [720, 1440])
  expect verdict(bill(edit state, october, each([20, 10], [10, 20]))) == ["pay 30.00"]
  expect full_verdict(bill(edit state, october, [20, 40]))
    == ["pay 30.00", "line 1, room 0: 11 10.00 cancelled", "line 2, room 1: 11 20.00 cancelled"]
}

test "a dear room that was left early isn't taken for a cheap one that was slept in" {
  var state = priced(booking("10-10", 2, [:left_early(day("10-11")), :stayed]), [1800, 1440])
  expect verdict(bill(edit state, october, each([25.01, 40.01], [40.01, 25.01]))) == ["pay 65.02"]
  expect full_verdict(bill(edit state, october, [50, 40]))
    == ["pay 65.00", "line 1, room 0: 11 25.00 left_early"]
}

test "of rooms that are as near, those that are owed go to the earlier lines" {
  var state = family("10-10", 2)
  expect verdict(bill(edit state, october, [30.01, 30.01])) == ["pay 60.02"]
  expect full_verdict(bill(edit state, october, [30, 30, 30])) == [
    "pay 60.00",
    "line 3, room 0: 10 15.00 cancelled_in_time",
    "line 3, room 0: 11 15.00 cancelled_in_time",
  ]
}

test "a repeat of the whole booking's line, or a line too many, is already charged" {
  var state = booking("10-10", 2, [:stayed, :stayed, :stayed])
  shown = bill(edit state, october, each([90, 90], [30, 30, 30, 30]))
  expect shown.to_pay == 90
  expect shown.disputes.all(it => it.line == shown.lines.size and it.reason == "already_charged")
}

test "a line for two rooms of three is taken for one, when there's another line" {
  var state = family("10-10", 2)
  expect full_verdict(bill(edit state, october, [60, 30]))
    == ["pay 60.00", "line 1, room 1: 10 15.00 overcharged", "line 1, room 1: 11 15.00 overcharged"]
}

test "a line for two rooms of three is paid once the lines are linked by hand" {
  var state = booking("10-10", 2, [:stayed, :stayed, :stayed])
  expect verdict(upload(edit state, october, [
    Line { ..for_ann("10-10", 2, 60), chosen_stays: ["0", "1"] },
    Line { ..for_ann("10-10", 2, 30), chosen_stays: ["2"] },
  ])) == ["pay 90.00"]
}

test "rooms that have the lines' dates come before one that's nearer, unless every line is exact" {
  var state = booking("10-10", 2, [:stayed, :stayed])
  rebook(edit state, "2", "10-10", 1, price: 1440)
  expect paid(bill(edit state, october, [20, 30.01]))
    == ["0: 10 10.00", "0: 11 10.00", "1: 10 15.01", "1: 11 15.00"]
  expect paid(bill(edit state, october, [20, 30])) == ["2: 10 20.00", "0: 10 15.00", "0: 11 15.00"]
}

test "a change of room that's entered as a second stay is billed in one line or in two" {
  var state = booking("10-10", 1, [:stayed])
  rebook(edit state, "1", "10-11", 1)
  amounts: List<LineAmount> = each([15, 15], [30, 30])
  shown = upload(edit state, october, amounts.map(amount => for_ann("10-10", 2, amount)))
  expect paid(shown) == ["0: 10 15.00", "1: 11 15.00"]
  expect shown.disputes.all(it => it.line == 2 and it.reason == "already_charged")
}

test "a line that's linked by hand keeps its room, and the booking's others take the rest" {
  var state = booking("10-10", 2, [:stayed, :stayed, :stayed])
  plain = for_ann("10-10", 2, 30)
  var lines: List<Line> = [plain, plain]
  lines.insert(each(0..=2), Line { ..plain, chosen_stays: ["0"] })
  expect verdict(upload(edit state, october, lines)) == ["pay 90.00"]
}

test "two lines that are linked by hand to one room don't pay for it twice" {
  var state = booking("10-10", 1, [:stayed, :stayed, :stayed])
  plain = for_ann("10-10", 1, 15)
  pinned = Line { ..plain, chosen_stays: ["0"] }
  expect full_verdict(upload(edit state, october, [pinned, pinned, plain]))
    == ["pay 30.00", "line 2, room 0: 10 15.00 already_charged"]
}

test "a room night that another booking's line has paid for counts as disputed" {
  var state = booking("10-10", 2, List.filled(3, Outcome.cancelled(day("10-09"))))
  sale = Sale { channel: :agency, room: "0", span: nights_from("2026-10-10", 1), price: 1080 }
  state.stays.put("new", Stay { guest: "Bo", reference: "2", nights: sale.nights() })
  fee = for_ann("10-10", 2, 15)
  expect verdict(upload(edit state, october, [line("2", "Bo", "2026-10-10", 1, 15), fee, fee]))
    == ["pay 45.00"]
}

test "two lines don't take two stays in the same room, if another is as near" {
  var state = booking("10-10", 1, [:cancelled(day("10-09")), :stayed, :stayed])
  var cancelled = state.stays.get("0") else panic("it was just booked")
  cancelled.change_room(day("10-10"), "1", none)
  state.stays.put("0", cancelled)
  expect verdict(bill(edit state, october, [15, 15])) == ["pay 30.00"]
}

test "six rooms are matched together" {
  var state = priced(booking("10-30", 4, List.filled(6, Outcome.stayed)), [1440])
  expect verdict(bill(edit state, october, [40.01] + List.filled(5, LineAmount(30.01))))
    == ["pay 190.06"]
}

test "seven rooms still have a line each" {
  var state = booking("10-10", 2, List.filled(7, Outcome.stayed))
  expect verdict(bill(edit state, october, List.filled(7, LineAmount(30.01)))) == ["pay 210.07"]
}

test "in a large group, a line for what one room owes isn't taken for a cancelled room" {
  outcomes = List.filled(5, Outcome.stayed) + [:left_early(day("10-11")), :cancelled(day("09-01"))]
  var state = priced(booking("10-10", 2, outcomes), List.filled(6, Price(2160)))
  expect verdict(bill(edit state, october, [30] + List.filled(5, LineAmount(60)))) == ["pay 330.00"]
}

test "a booking's only line goes to the room that has the nearest set" {
  var state = priced(booking("10-30", 4, [:stayed, :stayed]), [1080, 1440])
  expect paid(bill(edit state, october, [40.01])) == ["1: 30 20.01", "1: 31 20.00"]
}

test "a booking's only line goes to the room that owes it, and not one that was booked at as much" {
  var state = priced(booking("10-10", 2, [:stayed, :left_early(day("10-11"))]), [1080, 2160])
  var moved = state.stays.get("0") else panic("it was just booked")
  moved.change_room(day("10-10"), "0", 720)
  state.stays.put("0", moved)
  expect verdict(bill(edit state, october, [30])) == ["pay 30.00"]
}

test "a line that's alone with its dates goes to the room that has the nearest set" {
  var state = priced(booking("10-10", 2, [:left_early(day("10-11"))]), [1800])
  rebook(edit state, "1", "10-10", 3, price: 1440)
  lines = [for_ann("10-10", 2, 25.01), for_ann("10-10", 3, 60.01)]
  expect verdict(upload(edit state, october, lines)) == ["pay 85.02"]
}

test "a room that stays longer is left for its own line" {
  count = each(1, 2, 6)
  var state = booking("10-10", 2, List.filled(count + 1, Outcome.stayed))
  rebook(edit state, "0", "10-10", 4)
  short = List.filled(count, for_ann("10-10", 2, 30))
  expect upload(edit state, october, short + [for_ann("10-10", 4, 60)]).disputed == 0
}

test "an only line for just what one room owes isn't taken for an overcharge on the booking" {
  var state = booking("10-30", 4, [:stayed, :stayed])
  var moved = state.stays.get("1") else panic("it was just booked")
  moved.change_room(day("10-30"), "1", 720)
  state.stays.put("1", moved)
  expect verdict(bill(edit state, october, [60])) == ["pay 60.00"]
}

test "a paid night isn't paid again when the desk enters it in another room" {
  var state = booking("10-30", 4, [:stayed])
  first = bill(edit state, october, [30])
  expect verdict(first) == ["pay 30.00"]
  accept(edit state, first)
  end_stay(edit state, "0", :left_early(day("10-31")))
  rebook(edit state, "1", "10-31", 3)

  plain = for_ann("10-31", 3, 45)
  shown = upload(edit state, november, [each(plain, Line { ..plain, chosen_stays: ["1"] })])
  expect verdict(shown) == ["pay 30.00", "31 15.00 already_charged"]
  expect shown.disputes[0].explanation.ends_with("on the statement for 2026-10.")
}

test "a booking's two rooms are paid for on two statements, and not on a third" {
  var state = booking("10-10", 2, [:stayed, :stayed])
  for month in [october, november] {
    shown = bill(edit state, month, [30])
    expect verdict(shown) == ["pay 30.00"]
    accept(edit state, shown)
  }

  expect verdict(bill(edit state, YearMonth { year: 2026, month: 12 }, [30]))
    == ["pay 0.00", "10 15.00 already_charged", "11 15.00 already_charged"]
}

test "of two rooms, just one is still owed when the other was paid before it was entered again" {
  var state = booking("10-10", 1, [:stayed, :stayed])
  first = bill(edit state, october, [15])
  accept(edit state, first)
  end_stay(edit state, "0", :cancelled(day("09-01")))
  rebook(edit state, "2", "10-10", 1)
  amounts: List<LineAmount> = each([30], [15, 15])
  expect verdict(bill(edit state, november, amounts)) == ["pay 15.00", "10 15.00 already_charged"]
}

test "lines that are matched together leave a room whose nights were paid under another" {
  var state = priced(booking("10-30", 4, List.filled(3, Outcome.stayed)), [1080, 2160, 2160])
  first = bill(edit state, october, [150])
  accept(edit state, first)
  end_stay(edit state, "0", :cancelled(day("09-01")))
  for room in 0..each(1, 2) { rebook(edit state, "0{room}", "10-30", 4) }

  // 60.00 is November's nights in a dear room, and all four in a cheap one.
  expect verdict(bill(edit state, november, [60, 60])) == ["pay 120.00"]
}

// The numbers of the lines that are reversed.
fn reversed(shown: Report) -> List<Int> {
  shown.lines.filter(it => it.link.how is :reversed).map(it => it.line)
}

test "a line that's reversed and billed again is paid" {
  var state = booking("10-10", 3, [:left_early(day("10-12"))])
  first = bill(edit state, october, [45, -45, 30])
  expect verdict(first) == ["pay 30.00"] and reversed(first) == [1, 2]
  expect first.items[..2].map(it => (it.line, it.night, it.billed, it.accepted))
    == [(1, none, 45, 45), (2, none, -45, -45)]

  later = bill(edit state, october, [30, -45, 45])
  expect verdict(later) == ["pay 30.00"] and reversed(later) == [2, 3]
}

test "a credit cancels just the first charge of its amount, and any other cancels none" {
  var state = booking("10-10", 3, [:left_early(day("10-12"))])
  twice = bill(edit state, october, [45, 45, -45])
  expect full_verdict(twice) == ["pay 30.00", "line 2, room 0: 12 15.00 left_early"]
  expect reversed(twice) == [1, 3]

  partly = bill(edit state, october, [45, -15])
  expect verdict(partly) == ["pay 30.00", "12 15.00 left_early"] and reversed(partly).is_empty()
}

test "a reversed line leaves its nights for a later statement" {
  var state = booking("10-10", 3, [:left_early(day("10-12"))])
  first = bill(edit state, october, [45, -45])
  expect verdict(first) == ["pay 0.00"]
  accept(edit state, first)
  expect verdict(bill(edit state, november, [30])) == ["pay 30.00"]
}

test "a credit on a later statement frees no night" {
  var state = booking("10-10", 2, [:stayed])
  first = bill(edit state, october, [30])
  accept(edit state, first)
  expect verdict(bill(edit state, november, [-30, 29]))
    == ["pay -1.00", "10 14.50 already_charged", "11 14.50 already_charged"]
}

test "a reversed pair needs no link, dates or name" {
  var state = booking("10-10", 2, [:stayed])
  charge = each(line("", "Ann Smith", "2026-10-10", 2, 30), Line {
    reference: "",
    guest: "",
    span: none,
    commission: 30,
  })

  shown = upload(edit state, october, [charge, Line { ..charge, commission: -30 }])
  expect verdict(shown) == ["pay 0.00"] and reversed(shown) == [1, 2] and shown.blockers.is_empty()
}

// Two rooms for 10 and 11 October, of which the second has no reference.
fn with_bare_room(channel: register.Channel) -> State {
  var state = booking("10-10", 2, [:stayed])
  sale = Sale { channel, room: "1", span: nights_from("2026-10-10", 2), price: 1080 }
  state.stays.put("1", Stay { guest: "Ann", reference: none, nights: sale.nights() })
  state
}

test "a person is asked about a guest's second room that has no reference" {
  var state = with_bare_room(:agency)
  doubtful = bill(edit state, october, [60])
  expect doubtful.lines[0].link == links.Link { how: :unsure, candidates: ["0", "1"] }
  expect doubtful.blockers.map(it => it.problem) == ["needs_link"]

  by_hand = Line { ..for_ann("10-10", 2, 60), chosen_stays: ["0", "1"] }
  expect verdict(upload(edit state, october, [by_hand])) == ["pay 60.00"]
  rebook(edit state, "1", "10-10", 2)
  expect verdict(bill(edit state, october, [60])) == ["pay 60.00"]
}

test "a guest's direct stay raises no question" {
  var state = with_bare_room(:direct)
  shown = bill(edit state, october, [60])
  expect shown.lines[0].link == links.Link { how: :by_reference, stays: ["0"] }
  expect verdict(shown) == ["pay 30.00", "10 15.00 overcharged", "11 15.00 overcharged"]
}

test "a large booking's rooms don't crowd the one with no reference out of the candidates" {
  var state = with_bare_room(:agency)
  for room in 2..12 { rebook(edit state, "{room}", "10-10", 2) }
  expect Set.of(bill(edit state, october, [360]).lines[0].link.candidates)
    == Set.of(state.stays.all().keys())
}

test "a no-show has one fee, though a change of room was entered as a second stay" {
  var state = with_stays([ann_in("a", "10-10", 2, :no_show), ann_in("b", "10-12", 3, :no_show)])
  expect verdict(upload(edit state, october, [for_ann("10-10", 5, 30)]))
    == ["pay 15.00"] + List.filled_by(4, at => "{11 + at} 3.75 no_show")
  expect paid(upload(edit state, october, [for_ann("10-10", 5, 75)])) == ["a: 10 15.00"]
}

test "a no-show in three rooms has one fee, in whatever order they were entered" {
  var stays: List<Stay> = [
    ann_in("a", "10-10", 2, :no_show),
    ann_in("b", "10-12", 1, :no_show),
    ann_in("c", "10-13", 2, :no_show),
  ]
  stays.swap(0, each(0..3))
  stays.swap(1, each(1..3))
  var state = with_stays(stays)
  expect paid(upload(edit state, october, [for_ann("10-10", 5, 75)])) == ["a: 10 15.00"]
}

test "a room that overlaps another, or follows a cancelled one, has its own fee" {
  var state = with_stays([ann_in("a", "10-10", 2, :no_show), ann_in("b", "10-11", 4, :no_show)])
  expect verdict(upload(edit state, october, [for_ann("10-10", 5, 30)])) == ["pay 30.00"]
  state = with_stays([
    ann_in("a", "10-10", 2, :cancelled(day("09-01"))),
    ann_in("b", "10-12", 3, :no_show),
  ])
  expect paid(upload(edit state, october, [for_ann("10-10", 5, 15)])) == ["b: 12 15.00"]
}

test "a second stay's notice and fee are counted from the first one's arrival" {
  late = Outcome.cancelled(day("10-04"))
  terms = Terms { ..autumn_terms, late_cancellation_nights: 2 }
  var state = with_stays([ann_in("a", "10-10", 1, late), ann_in("b", "10-11", 4, late)], terms)
  expect verdict(upload(edit state, october, [for_ann("10-10", 5, 30)])) == ["pay 30.00"]
}

test "two stays in a row take the rate of the first arrival or the last departure" {
  terms = Terms { ..autumn_terms, rate_day: each(:arrival, :departure) }
  var state =
    with_stays([ann_in("a", "10-10", 2, :stayed), ann_in("b", "10-12", 3, :stayed)], terms)
  state.rates.put(("EUR", day("10-12")), 11.25)
  expect verdict(upload(edit state, october, [for_ann("10-10", 5, 75)])) == ["pay 75.00"]
}

test "a fee that was paid for a second stay counts against the booking's rooms on that date" {
  var state = with_stays([ann_in("b", "10-12", 1, :no_show)])
  night = for_ann("10-12", 1, 15)
  first = upload(edit state, october, [night])
  expect paid(first) == ["b: 12 15.00"]
  accept(edit state, first)
  rebook(edit state, "a", "10-10", 2)
  rebook(edit state, "c", "10-12", 1)
  expect verdict(upload(edit state, november, [Line { ..night, chosen_stays: ["c"] }]))
    == ["pay 0.00", "12 15.00 already_charged"]
}

test "an exact line for a shorter room isn't taken for a cancelled room that has all its dates" {
  var state = with_stays([
    ann_in("a", "10-10", 5, :stayed),
    ann_in("b", "10-10", 2, :stayed),
    ann_in("c", "10-10", 5, :cancelled(day("09-01"))),
  ])
  expect verdict(bill(edit state, october, each([75, 30], [30, 75]))) == ["pay 105.00"]
  expect full_verdict(bill(edit state, october, [75, 75]))
    == ["pay 75.00"] + List.filled_by(5, at => "line 2, room c: {10 + at} 15.00 cancelled_in_time")
}

test "exact lines take shorter rooms if the longer ones would together be a room too many" {
  var state = with_stays([ann_in("old", "10-14", 1, :stayed)])
  first = upload(edit state, october, [for_ann("10-14", 1, 15)])
  accept(edit state, first)
  end_stay(edit state, "0", :cancelled(day("09-01")))
  for room in ["a", "b"] { rebook(edit state, room, "10-13", 2) }
  rebook(edit state, "c", "10-13", 1, price: 2160)
  lines = List.filled(2, for_ann("10-13", 2, 30))
  expect verdict(upload(edit state, november, lines)) == ["pay 60.00"]
}
