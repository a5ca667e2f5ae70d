// Dates are in 2026. A night's commission is 15.00 euros, and up to 1.00 is let go on a line.
import time { Date, YearMonth }
import ./contract { Terms }
import ./money { Price }
import ./register { Outcome, Sale, Stay }
import ./report { Report }
import ./samples { date, line, nights_from, statement_of, usual_terms }
import ./state { State }
import ./statement { Line, LineAmount }

const october = YearMonth { year: 2026, month: 10 }
const terms = Terms { ..usual_terms, tolerance: 0.01, ignore_up_to: 1 }

fn day(month_and_day: Str) -> Date { date("2026-{month_and_day}") }

// Ann's stay in that room, from 10 October.
fn ann_in(room: Str, nights: Int = 7, price: Price = 1080, outcome: Outcome = :stayed) -> Stay {
  sale = Sale { channel: :agency, room, span: nights_from("2026-10-10", nights), price }
  Stay { guest: "Ann Lee", reference: "1", nights: sale.nights(), outcome }
}

// The stays' ids are their positions.
fn with_stays(stays: [Stay]) -> State {
  var state = State()
  state.terms.put(day("01-01"), terms)
  for it in day("10-01").through(day("11-30")) { state.rates.put(("EUR", it), 10.8) }
  for at, stay in stays { state.stays.put("{at}", stay) }
  state
}

fn for_ann(amount: LineAmount, nights: Int = 7) -> Line {
  line("1", "Ann Lee", "2026-10-10", nights, amount)
}

fn bill(edit state: State, lines: [Line]) -> Report {
  state.statements.put(october, statement_of(lines))
  state.report(october, day("12-05"))
}

// The amount to pay, any that's let go, and each dispute's line, amount and reason.
fn verdict(shown: Report) -> List<Text> {
  ignored = if shown.ignored is some(sum) { ", ignoring {sum}" } else { "" }
  ["pay {shown.to_pay}{ignored}"]
    + shown.disputes.map(it => "line {it.line}: {it.amount} {it.reason}")
}

fn times(count: Size, dispute: Text) -> List<Text> { List.filled(count, dispute) }

test "a line's disputes are let go up to the sum, and beyond it they're all listed" {
  var state = with_stays([ann_in("a")])
  expect verdict(bill(edit state, [for_ann(106)])) == ["pay 106.00, ignoring 1.00"]
  expect verdict(bill(edit state, [for_ann(106.01)]))
    == ["pay 105.00"] + times(3, "line 1: 0.15 overcharged") + times(4, "line 1: 0.14 overcharged")
}

test "what's within the tolerance, or under the commission, isn't counted as let go" {
  var state = with_stays([ann_in("a")])
  expect verdict(bill(edit state, [for_ann(105.1)])) == ["pay 105.10, ignoring 0.06"]
  expect verdict(bill(edit state, [for_ann(105.07)])) == ["pay 105.07"]
  expect verdict(bill(edit state, [for_ann(104)])) == ["pay 104.00"]
}

test "each of a booking's lines is judged alone, however many rooms it's for" {
  var state = with_stays([ann_in("a"), ann_in("b")])
  expect verdict(bill(edit state, [for_ann(105.7), for_ann(106.4)]))
    == ["pay 210.70, ignoring 0.70"] + times(7, "line 2: 0.20 overcharged")
  expect verdict(bill(edit state, [for_ann(105.7), for_ann(105.7)]))
    == ["pay 211.40, ignoring 1.40"]
  expect verdict(bill(edit state, [for_ann(211.4)]))
    == ["pay 210.00"] + times(14, "line 1: 0.10 overcharged")
}

test "the sum is the one in force on the month's last day" {
  var state = with_stays([ann_in("a")])
  state.terms.put(day("11-01"), Terms { ..terms, ignore_up_to: 0 })
  expect verdict(bill(edit state, [for_ann(105.28)])) == ["pay 105.28, ignoring 0.28"]
  state.terms.put(day("10-31"), Terms { ..terms, ignore_up_to: 0 })
  expect verdict(bill(edit state, [for_ann(105.28)]))
    == ["pay 105.00"] + times(7, "line 1: 0.04 overcharged")
}

test "nothing is let go in a month that ends before the first terms" {
  var state = with_stays([ann_in("a")])
  state.terms.remove(day("01-01"))
  state.terms.put(day("10-01"), terms)
  september = YearMonth { year: 2026, month: 9 }
  state.statements.put(september, statement_of([for_ann(105.28)]))
  expect verdict(state.report(september, day("12-05")))
    == ["pay 105.00"] + times(7, "line 1: 0.04 overcharged")
}

test "no credit answers what's let go" {
  var state = with_stays([ann_in("a")])
  shown = bill(edit state, [for_ann(105.28), for_ann(-0.28)])
  expect verdict(shown) == ["pay 105.00, ignoring 0.28"] and shown.answers is none
}

test "a line that's linked to no stay is disputed however small, until it's linked by hand" {
  var state = with_stays([ann_in("a")])
  fee = Line { reference: "", guest: "Listing fee", span: none, commission: 0.5 }
  expect verdict(bill(edit state, [for_ann(105.28), each(fee, Line { ..fee, chosen_stays: [] })]))
    == ["pay 105.28, ignoring 0.28", "line 2: 0.50 not_a_night"]
  expect verdict(bill(edit state, [line("9", "Cy Orr", "2026-10-20", 1, 0.5)]))
    == ["pay 0.00", "line 1: 0.50 no_matching_stay"]
  expect verdict(bill(edit state, List.filled(2, Line { ..fee, chosen_stays: ["0"] })))
    == ["pay 1.00, ignoring 1.00"]
}
