// Dates are in 2026. A night's commission is 15.00 euros, and up to 1.00 is let go on a line.
import error
import time { Date, YearMonth }
import server/saved_state
import ./contract { Terms }
import ./money { Price }
import ./register { Outcome, Sale, Stay }
import ./report { Report, Signature }
import ./samples { date, line, nights_from, statement_of, usual_terms }
import ./state { State }
import ./statement { Line, LineAmount, Statement }

const october = YearMonth { year: 2026, month: 10 }
const november = YearMonth { year: 2026, month: 11 }
const terms = Terms { ..usual_terms, tolerance: 0.01, ignore_up_to: 1 }

fn day(month_and_day: Str) -> Date { date("2026-{month_and_day}") }

// Ann's stay in that room, from 10 October.
fn ann_in(room: Str, nights: Int = 7, price: Price = 1080, outcome: Outcome = :stayed) -> Stay {
  sale = Sale { channel: :agency, room, span: nights_from("2026-10-10", nights), price }
  Stay { guest: "Ann Lee", reference: "1", nights: sale.nights(), outcome }
}

// The stays' ids are their positions.
fn with_stays(stays: [Stay]) -> State {
  var state = State()
  state.terms.put(day("01-01"), terms)
  for it in day("10-01").through(day("11-30")) { state.rates.put(("EUR", it), 10.8) }
  for at, stay in stays { state.stays.put("{at}", stay) }
  state
}

fn for_ann(amount: LineAmount, nights: Int = 7) -> Line {
  line("1", "Ann Lee", "2026-10-10", nights, amount)
}

fn bill(edit state: State, lines: [Line], month: YearMonth = october) -> Report {
  state.statements.put(month, statement_of(lines))
  state.report(month, day("12-05"))
}

fn accept(edit state: State, shown: Report, on: Str = "12-05") {
  state.accept(shown.month, shown.version, Signature { by: "owner", at: day(on).start_of_day() })
}

// The amount to pay, any that's let go, and each dispute's line, amount and reason.
fn verdict(shown: Report) -> List<Text> {
  ignored = if shown.ignored is some(sum) { ", ignoring {sum}" } else { "" }
  ["pay {shown.to_pay}{ignored}"]
    + shown.disputes.map(it => "line {it.line}: {it.amount} {it.reason}")
}

fn times(count: Size, dispute: Text) -> List<Text> { List.filled(count, dispute) }

test "a line's disputes are let go up to the sum, and beyond it they're all listed" {
  var state = with_stays([ann_in("a")])
  expect verdict(bill(edit state, [for_ann(106)])) == ["pay 106.00, ignoring 1.00"]
  expect verdict(bill(edit state, [for_ann(106.01)]))
    == ["pay 105.00"] + times(3, "line 1: 0.15 overcharged") + times(4, "line 1: 0.14 overcharged")
}

test "what's within the tolerance, or under the commission, isn't counted as let go" {
  var state = with_stays([ann_in("a")])
  expect verdict(bill(edit state, [for_ann(105.1)])) == ["pay 105.10, ignoring 0.06"]
  expect verdict(bill(edit state, [for_ann(105.07)])) == ["pay 105.07"]
  expect verdict(bill(edit state, [for_ann(104)])) == ["pay 104.00"]
}

test "each of a booking's lines is judged alone, however many rooms it's for" {
  var state = with_stays([ann_in("a"), ann_in("b")])
  expect verdict(bill(edit state, [for_ann(105.7), for_ann(106.4)]))
    == ["pay 210.70, ignoring 0.70"] + times(7, "line 2: 0.20 overcharged")
  expect verdict(bill(edit state, [for_ann(105.7), for_ann(105.7)]))
    == ["pay 211.40, ignoring 1.40"]
  expect verdict(bill(edit state, [for_ann(211.4)]))
    == ["pay 210.00"] + times(14, "line 1: 0.10 overcharged")
}

test "the sum is the one in force on the month's last day" {
  var state = with_stays([ann_in("a")])
  state.terms.put(day("11-01"), Terms { ..terms, ignore_up_to: 0 })
  expect verdict(bill(edit state, [for_ann(105.28)])) == ["pay 105.28, ignoring 0.28"]
  state.terms.put(day("10-31"), Terms { ..terms, ignore_up_to: 0 })
  expect verdict(bill(edit state, [for_ann(105.28)]))
    == ["pay 105.00"] + times(7, "line 1: 0.04 overcharged")
}

test "nothing is let go in a month that ends before the first terms" {
  var state = with_stays([ann_in("a")])
  state.terms.remove(day("01-01"))
  state.terms.put(day("10-01"), terms)
  september = YearMonth { year: 2026, month: 9 }
  expect verdict(bill(edit state, [for_ann(105.28)], september))
    == ["pay 105.00"] + times(7, "line 1: 0.04 overcharged")
}

test "no credit answers what's let go" {
  var state = with_stays([ann_in("a")])
  shown = bill(edit state, [for_ann(105.28), for_ann(-0.28)])
  expect verdict(shown) == ["pay 105.00, ignoring 0.28"] and shown.answers is none
}

test "a line that's linked to no stay, or has no night, is disputed however small" {
  var state = with_stays([ann_in("a")])
  fee = Line { reference: "", guest: "Listing fee", span: none, commission: 0.5 }
  expect verdict(bill(edit state, [for_ann(105.28), each(fee, Line { ..fee, chosen_stays: [] })]))
    == ["pay 105.28, ignoring 0.28", "line 2: 0.50 not_a_night"]
  expect verdict(bill(edit state, [line("9", "Cy Orr", "2026-10-20", 1, 0.5)]))
    == ["pay 0.00", "line 1: 0.50 no_matching_stay"]
  expect verdict(bill(edit state, List.filled(2, Line { ..fee, chosen_stays: ["0"] })))
    == ["pay 0.00", "line 1: 0.50 not_a_night", "line 2: 0.50 not_a_night"]
}

test "an exempt night is disputed however small, and counts toward its line's sum" {
  // A night's commission is 0.50.
  var state = with_stays([ann_in("a", 3, 36, :left_early(day("10-12")))])
  expect verdict(bill(edit state, [for_ann(1.5, 3)])) == ["pay 1.00", "line 1: 0.50 left_early"]
  expect verdict(bill(edit state, [for_ann(1.8, 3)]))
    == ["pay 1.20, ignoring 0.20", "line 1: 0.60 left_early"]
  expect verdict(bill(edit state, [for_ann(2.1, 3)]))
    == ["pay 1.00"] + times(2, "line 1: 0.20 overcharged") + ["line 1: 0.70 left_early"]
}

test "a night that was paid is disputed however small, on that statement or a later one" {
  var state = with_stays([ann_in("a", 1)])
  first = bill(edit state, [for_ann(15, 1), for_ann(0.5, 1)])
  expect verdict(first) == ["pay 15.00", "line 2: 0.50 already_charged"]
  accept(edit state, first)
  expect verdict(bill(edit state, [for_ann(0.5, 1)], november))
    == ["pay 0.00", "line 1: 0.50 already_charged"]
}

test "a date that isn't in the register, or has no terms, is disputed however small" {
  var state = with_stays([ann_in("a", 1, 36)])
  expect verdict(bill(edit state, [for_ann(1, 2)])) == ["pay 0.50", "line 1: 0.50 not_in_register"]
  state.terms.remove(day("01-01"))
  state.terms.put(day("10-31"), terms)
  expect verdict(bill(edit state, [for_ann(0.5, 1)])) == ["pay 0.00", "line 1: 0.50 no_terms"]
}

test "letting go of a night that has no commission is its one payment" {
  var state = with_stays([ann_in("a", 1, price: 0)])
  first = bill(edit state, [for_ann(0.5, 1), for_ann(0.4, 1)])
  expect verdict(first) == ["pay 0.50, ignoring 0.50", "line 2: 0.40 overcharged"]
  accept(edit state, first)
  expect state.concede(october, [1], none, day("12-05")) fails error.Error { status: 409, .. }
  expect verdict(bill(edit state, [for_ann(0.5, 1)], november))
    == ["pay 0.00", "line 1: 0.50 already_charged"]
}

test "what's let go takes no room night from a later line" {
  var state = with_stays([
    ann_in("a", 1, 0, :cancelled(day("10-09"))),
    Stay { ..ann_in("a", 1), guest: "Bo Berg", reference: "2" },
  ])
  expect verdict(bill(edit state, [for_ann(0.5, 1), line("2", "Bo Berg", "2026-10-10", 1, 15)]))
    == ["pay 15.00", "line 1: 0.50 overcharged"]
}

test "what's let go pays for no more rooms than a booking owes" {
  var state = with_stays([ann_in("a", 1)])
  first = bill(edit state, [for_ann(15, 1)])
  accept(edit state, first)
  state.stays.put("0", ann_in("a", 1, outcome: :cancelled(day("09-01"))))
  for room in ["b", "c"] { state.stays.put(room, ann_in(room, 1, price: 0)) }
  lines = ["b", "c"].map(room => Line { ..for_ann(0.5, 1), chosen_stays: [room] })
  expect verdict(bill(edit state, lines, november))
    == ["pay 0.50, ignoring 0.50", "line 2: 0.50 overcharged"]
}

test "a small night that's billed before it's over is paid for by a later statement" {
  var state = with_stays([ann_in("a", 1, 36)])
  state.statements.put(october, statement_of([for_ann(0.5, 1), for_ann(0.5, 1)]))
  early = state.report(october, day("10-10"))
  expect verdict(early) == ["pay 0.00", "line 1: 0.50 not_over", "line 2: 0.50 not_over"]
  accept(edit state, early, on: "10-10")
  expect verdict(bill(edit state, [for_ann(0.5, 1)], november)) == ["pay 0.50"]
}

test "a missing rate blocks a report even if its night is let go" {
  var state = with_stays([ann_in("a", 1, 36)])
  state.statements.put(october, Statement { ..statement_of([for_ann(0.5, 1)]), currency: "USD" })
  shown = state.report(october, day("12-05"))
  expect verdict(shown) == ["pay 0.50, ignoring 0.50"]
  expect accept(edit state, shown) fails error.Error { status: 409, .. }
}

test "a night that isn't over is disputed however small, and counts toward its line's sum" {
  var state = with_stays([ann_in("a", 2)])
  state.statements.put(october, statement_of([for_ann(30.08, 2)]))
  state.terms.put(day("01-01"), Terms { ..terms, ignore_up_to: 15 })
  expect verdict(state.report(october, day("10-11")))
    == ["pay 15.00", "line 1: 0.04 overcharged", "line 1: 15.04 not_over"]

  state.terms.put(day("01-01"), Terms { ..terms, ignore_up_to: 20 })
  early = state.report(october, day("10-11"))
  expect verdict(early) == ["pay 15.04, ignoring 0.04", "line 1: 15.04 not_over"]
  accept(edit state, early, on: "10-11")

  // The guest can still be moved tonight.
  var moved = copy state, tx = saved_state.fake_tx("samira", Moment.epoch(), 0)
  expect moved.stays.update("0", stay => stay.change_room(day("10-11"), "b", none))
  saved_state.run_rules(state, moved, edit tx)
  expect tx.broken_rule is none
}

test "a cancelled booking's fee with no dates is disputed however small" {
  var state = with_stays([ann_in("a", outcome: :cancelled(day("09-01")))])
  state.terms.put(day("01-01"), Terms { ..terms, ignore_up_to: 20 })
  fee = Line { ..for_ann(15), span: none, chosen_stays: ["0"] }
  expect verdict(bill(edit state, [fee])) == ["pay 0.00", "line 1: 15.00 not_a_night"]
}

// Ann never comes, and that many of her nights are charged as a fee.
fn with_fee(arrival: Str, nights: Int, outcome: Outcome, fee_nights: contract.Days) -> State {
  sale = Sale { channel: :agency, room: "a", span: nights_from(arrival, nights), price: 1080 }
  var state = with_stays([Stay { ..ann_in("a"), nights: sale.nights(), outcome }])
  state.terms.put(day("01-01"), Terms {
    ..terms,
    no_show_nights: fee_nights,
    late_cancellation_nights: fee_nights,
  })

  state
}

fn days_paid(shown: Report) -> List<Int> {
  shown.items.filter(item => item.accepted > 0).map(item => Int(item.night?.day else 0))
}

test "each month pays for its own night of a no-show's fee, though it's a few cents off" {
  var state = with_fee("2026-10-31", 2, :no_show, 2)
  for (month, night) in [(october, 31), (november, 1)] {
    shown = bill(edit state, [line("1", "Ann Lee", "2026-10-31", 2, 15.04)], month)
    expect verdict(shown) == ["pay 15.04, ignoring 0.04"] and days_paid(shown) == [night]
    accept(edit state, shown)
  }
}

test "a line is for the month's fee alone while it's less than half a night away" {
  var state = with_fee("2026-10-31", 2, :no_show, 2)
  near = bill(edit state, [line("1", "Ann Lee", "2026-10-31", 2, 22.49)])
  expect verdict(near) == ["pay 15.00", "line 1: 7.49 overcharged"]
  halfway = bill(edit state, [line("1", "Ann Lee", "2026-10-31", 2, 22.5)])
  expect verdict(halfway) == ["pay 22.50"] and days_paid(halfway) == [31, 1]
}

test "a late cancellation's fee across a month's end is paid, though it's a cent off" {
  var state = with_fee("2026-10-31", 5, :cancelled(day("10-30")), 2)
  for month in [october, november] {
    shown = bill(edit state, [line("1", "Ann Lee", "2026-10-31", 5, 15.01)], month)
    expect verdict(shown) == ["pay 15.01"]
    accept(edit state, shown)
  }
}

test "a week's fee across a month's end is paid in full" {
  var state = with_fee("2026-10-28", 7, :no_show, 7)
  for (month, amount) in [(october, LineAmount(60.16)), (november, LineAmount(45.12))] {
    shown = bill(edit state, [line("1", "Ann Lee", "2026-10-28", 7, amount)], month)
    expect shown.to_pay == amount
    accept(edit state, shown)
  }
}
