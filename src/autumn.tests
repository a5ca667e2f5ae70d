// The guesthouse of the worked examples. Dates are in 2026, and are written as "10-31". Ann's
// booking has the reference 1, and a night at 1,080 dirhams has a commission of 15.00 euros.
import time { Date, YearMonth }
import ./contract { Terms }
import ./money { Price }
import ./register { Outcome, Sale, Stay }
import ./report { Dispute, Report }
import ./samples { date, line, nights_from, upload, usual_terms }
import ./state { State }
import ./statement { Line, LineAmount }

pub const october = YearMonth { year: 2026, month: 10 }
pub const november = YearMonth { year: 2026, month: 11 }
pub const autumn_terms = Terms { ..usual_terms, tolerance: 0.01 }

pub fn day(month_and_day: Str) -> Date { date("2026-{month_and_day}") }

pub fn ann_in(
  room: Str,
  arrival: Str,
  nights: Int,
  outcome: Outcome = :stayed,
  price: Price = 1080,
) -> Stay {
  sale = Sale { channel: :agency, room, span: nights_from("2026-{arrival}", nights), price }
  Stay { guest: "Ann", reference: "1", nights: sale.nights(), outcome }
}

// The stays' ids are their positions.
pub fn with_stays(stays: [Stay], terms: Terms = autumn_terms) -> State {
  var state = State()
  state.terms.put(day("01-01"), terms)
  for it in day("10-01").through(day("11-30")) { state.rates.put(("EUR", it), 10.8) }
  for at, stay in stays { state.stays.put("{at}", stay) }
  state
}

// A booking with a room for each outcome. The rooms are named 0, 1 and so on.
pub fn booking(
  arrival: Str,
  nights: Int,
  outcomes: [Outcome],
  terms: Terms = autumn_terms,
) -> State {
  stays = List.filled_by(outcomes.size, at => ann_in("{at}", arrival, nights, outcomes[at]))
  with_stays(stays, terms)
}

// Three rooms, of which the first was cancelled in time.
pub fn family(arrival: Str, nights: Int) -> State {
  booking(arrival, nights, [:cancelled(day("09-01")), :stayed, :stayed])
}

// Gives the booking's rooms these prices, in order. A night's commission is 1.00 for each 72.
pub fn priced(take state: State, prices: [Price]) -> State {
  var changed = state
  for at, price in prices {
    var stay = changed.stays.get("{at}") else panic("there's a room for each price")
    for night in copy stay.nights { stay.correct_price(night.date, price) }
    changed.stays.put("{at}", stay)
  }

  changed
}

pub fn end_stay(edit state: State, id: Str, outcome: Outcome) {
  expect state.stays.update(id, stay => { stay.outcome = outcome })
}

// Puts another of Ann's stays in that room, whose name is its id.
pub fn rebook(edit state: State, room: Str, arrival: Str, nights: Int, price: Price = 1080) {
  state.stays.put(room, ann_in(room, arrival, nights, price: price))
}

pub fn for_ann(arrival: Str, nights: Int, amount: LineAmount) -> Line {
  line("1", "Ann", "2026-{arrival}", nights, amount)
}

// Uploads a line with the first stay's dates for each amount.
pub fn bill(edit state: State, month: YearMonth, amounts: [LineAmount]) -> Report {
  stay = state.stays.get("0") else panic("a booking has a room")
  lines = amounts.map(amount => line("1", "Ann", "{stay.arrival()}", stay.nights.size, amount))
  upload(edit state, month, lines)
}

// The amount to pay, any that's let go, and each dispute's day, amount and reason.
pub fn verdict(shown: Report) -> List<Text> { [payment(shown)] + shown.disputes.map(describe) }

// The verdict, with each dispute's line and room too.
pub fn full_verdict(shown: Report) -> List<Text> {
  [payment(shown)]
    + shown.disputes.map(it => "line {it.line}, room {it.room else "none"}: {describe(it)}")
}

fn payment(shown: Report) -> Text {
  ignored = if shown.ignored is some(sum) { ", ignoring {sum}" } else { "" }
  "pay {shown.to_pay}{ignored}"
}

fn describe(it: Dispute) -> Text { "{it.night?.day else 0} {it.amount} {it.reason}" }

// The room, day and amount of each night that's paid for.
pub fn paid(shown: Report) -> List<Text> {
  shown.items
    .filter(item => item.accepted > 0)
    .map(item => "{item.room else ""}: {item.night?.day else 0} {item.accepted}")
}
