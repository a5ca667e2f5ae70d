// These use the guesthouse in autumn.tests, where up to 1.00 is now let go on a line.
import error
import time { YearMonth }
import server/saved_state
import ./autumn {
  ann_in, autumn_terms, bill, booking, day, end_stay, for_ann, full_verdict, november, october,
  rebook, verdict, with_stays,
}
import ./contract { Terms }
import ./money { Price }
import ./register { Outcome, Stay }
import ./samples { accept, line, long_after, statement_of, upload }
import ./state { State }
import ./statement { Line, Statement }

const terms = Terms { ..autumn_terms, ignore_up_to: 1 }

// Ann has room a from 10 October. At a price of 36, a night's commission is 0.50.
fn with_ann(nights: Int = 7, price: Price = 1080, outcome: Outcome = :stayed) -> State {
  with_stays([ann_in("a", "10-10", nights, outcome, price)], terms)
}

// A dispute for each of the week's nights.
fn overcharged(amount: Str) -> List<Text> {
  List.filled_by(7, at => "{10 + at} {amount} overcharged")
}

test "a line's disputes are let go up to the sum, and beyond it they're all listed" {
  var state = with_ann()
  expect verdict(bill(edit state, october, [106])) == ["pay 106.00, ignoring 1.00"]
  expect verdict(bill(edit state, october, [106.01]))
    == ["pay 105.00"] + overcharged("0.15")[..3] + overcharged("0.14")[3..]
}

test "what's within the tolerance, or under the commission, isn't counted as let go" {
  var state = with_ann()
  expect verdict(bill(edit state, october, [105.1])) == ["pay 105.10, ignoring 0.06"]
  expect verdict(bill(edit state, october, [105.07])) == ["pay 105.07"]
  expect verdict(bill(edit state, october, [104])) == ["pay 104.00"]
}

test "each of a booking's lines is judged alone, however many rooms it's for" {
  var state = booking("10-10", 7, [:stayed, :stayed], terms)
  expect full_verdict(bill(edit state, october, [105.7, 106.4]))
    == ["pay 210.70, ignoring 0.70"] + overcharged("0.20").map(it => "line 2, room 1: {it}")
  expect verdict(bill(edit state, october, [105.7, 105.7])) == ["pay 211.40, ignoring 1.40"]
  expect verdict(bill(edit state, october, [211.4]))
    == ["pay 210.00"] + overcharged("0.10").flat_map(it => List.filled(2, it))
}

test "the sum is the one in force on the month's last day" {
  var state = with_ann()
  state.terms.put(day("11-01"), Terms { ..terms, ignore_up_to: 0 })
  expect verdict(bill(edit state, october, [105.28])) == ["pay 105.28, ignoring 0.28"]
  state.terms.put(day("10-31"), Terms { ..terms, ignore_up_to: 0 })
  expect verdict(bill(edit state, october, [105.28])) == ["pay 105.00"] + overcharged("0.04")
}

test "nothing is let go in a month that ends before the first terms" {
  var state = with_ann()
  state.terms.remove(day("01-01"))
  state.terms.put(day("10-01"), terms)
  september = YearMonth { year: 2026, month: 9 }
  expect verdict(bill(edit state, september, [105.28])) == ["pay 105.00"] + overcharged("0.04")
}

test "no credit answers what's let go" {
  var state = with_ann()
  shown = bill(edit state, october, [105.28, -0.28])
  expect verdict(shown) == ["pay 105.00, ignoring 0.28"] and shown.answers is none
}

test "a line that's linked to no stay, or has no night, is disputed however small" {
  var state = with_ann()
  fee = Line { reference: "", guest: "Listing fee", span: none, commission: 0.5 }
  lines = [for_ann("10-10", 7, 105.28), each(fee, Line { ..fee, chosen_stays: [] })]
  expect full_verdict(upload(edit state, october, lines))
    == ["pay 105.28, ignoring 0.28", "line 2, room none: 0 0.50 not_a_night"]
  expect verdict(upload(edit state, october, [line("9", "Cy Orr", "2026-10-20", 1, 0.5)]))
    == ["pay 0.00", "20 0.50 no_matching_stay"]
  linked = Line { ..fee, chosen_stays: ["0"] }
  expect full_verdict(upload(edit state, october, [linked, linked])) == [
    "pay 0.00",
    "line 1, room none: 0 0.50 not_a_night",
    "line 2, room none: 0 0.50 not_a_night",
  ]
}

test "an exempt night is disputed however small, and counts toward its line's sum" {
  var state = with_ann(3, 36, :left_early(day("10-12")))
  expect verdict(bill(edit state, october, [1.5])) == ["pay 1.00", "12 0.50 left_early"]
  expect verdict(bill(edit state, october, [1.8]))
    == ["pay 1.20, ignoring 0.20", "12 0.60 left_early"]
  expect verdict(bill(edit state, october, [2.1]))
    == ["pay 1.00", "10 0.20 overcharged", "11 0.20 overcharged", "12 0.70 left_early"]
}

test "a night that was paid is disputed however small, on that statement or a later one" {
  var state = with_ann(1)
  first = bill(edit state, october, [15, 0.5])
  expect full_verdict(first) == ["pay 15.00", "line 2, room a: 10 0.50 already_charged"]
  accept(edit state, first)
  expect verdict(bill(edit state, november, [0.5])) == ["pay 0.00", "10 0.50 already_charged"]
}

test "a date that isn't in the register, or has no terms, is disputed however small" {
  var state = with_ann(1, 36)
  expect verdict(upload(edit state, october, [for_ann("10-10", 2, 1)]))
    == ["pay 0.50", "11 0.50 not_in_register"]
  state.terms.remove(day("01-01"))
  state.terms.put(day("10-31"), terms)
  expect verdict(bill(edit state, october, [0.5])) == ["pay 0.00", "10 0.50 no_terms"]
}

test "letting go of a night that has no commission is its one payment" {
  var state = with_ann(1, price: 0)
  first = bill(edit state, october, [0.5, 0.4])
  expect full_verdict(first) == ["pay 0.50, ignoring 0.50", "line 2, room a: 10 0.40 overcharged"]
  accept(edit state, first)
  expect state.concede(october, [1], none, long_after) fails error.Error { status: 409, .. }
  expect verdict(bill(edit state, november, [0.5])) == ["pay 0.00", "10 0.50 already_charged"]
}

test "what's let go takes no room night from a later line" {
  var state = with_ann(1, 0, :cancelled(day("10-09")))
  state.stays.put("1", Stay { ..ann_in("a", "10-10", 1), guest: "Bo Berg", reference: "2" })
  lines = [for_ann("10-10", 1, 0.5), line("2", "Bo Berg", "2026-10-10", 1, 15)]
  expect full_verdict(upload(edit state, october, lines))
    == ["pay 15.00", "line 1, room a: 10 0.50 overcharged"]
}

test "what's let go pays for no more rooms than a booking owes" {
  var state = with_ann(1)
  first = bill(edit state, october, [15])
  accept(edit state, first)
  end_stay(edit state, "0", :cancelled(day("09-01")))
  for room in ["b", "c"] { rebook(edit state, room, "10-10", 1, price: 0) }
  lines = ["b", "c"].map(room => Line { ..for_ann("10-10", 1, 0.5), chosen_stays: [room] })
  expect full_verdict(upload(edit state, november, lines))
    == ["pay 0.50, ignoring 0.50", "line 2, room c: 10 0.50 overcharged"]
}

test "a small night that's billed before it's over is paid for by a later statement" {
  var state = with_ann(1, 36)
  early = upload(edit state, october, List.filled(2, for_ann("10-10", 1, 0.5)), day("10-10"))
  expect full_verdict(early)
    == ["pay 0.00", "line 1, room a: 10 0.50 not_over", "line 2, room a: 10 0.50 not_over"]
  accept(edit state, early, day("10-10"))
  expect verdict(bill(edit state, november, [0.5])) == ["pay 0.50"]
}

test "a missing rate blocks a report even if its night is let go" {
  var state = with_ann(1, 36)
  in_dollars = Statement { ..statement_of([for_ann("10-10", 1, 0.5)]), currency: "USD" }
  state.statements.put(october, in_dollars)
  shown = state.report(october, long_after)
  expect verdict(shown) == ["pay 0.50, ignoring 0.50"]
  expect accept(edit state, shown) fails error.Error { status: 409, .. }
}

test "a night that isn't over is disputed however small, and counts toward its line's sum" {
  var state = with_ann(2)
  lines = [for_ann("10-10", 2, 30.08)]
  state.terms.put(day("01-01"), Terms { ..terms, ignore_up_to: 15 })
  expect verdict(upload(edit state, october, lines, day("10-11")))
    == ["pay 15.00", "10 0.04 overcharged", "11 15.04 not_over"]

  state.terms.put(day("01-01"), Terms { ..terms, ignore_up_to: 20 })
  early = state.report(october, day("10-11"))
  expect verdict(early) == ["pay 15.04, ignoring 0.04", "11 15.04 not_over"]
  accept(edit state, early, day("10-11"))

  // The guest can still be moved tonight.
  var moved = copy state, tx = saved_state.fake_tx("samira", Moment.epoch(), 0)
  expect moved.stays.update("0", stay => stay.change_room(day("10-11"), "b", none))
  saved_state.run_rules(state, moved, edit tx)
  expect tx.broken_rule is none
}

test "a cancelled booking's fee with no dates is disputed however small" {
  var state = with_ann(outcome: :cancelled(day("09-01")))
  state.terms.put(day("01-01"), Terms { ..terms, ignore_up_to: 20 })
  fee = Line { ..for_ann("10-10", 7, 15), span: none, chosen_stays: ["0"] }
  expect verdict(upload(edit state, october, [fee])) == ["pay 0.00", "0 15.00 not_a_night"]
}
