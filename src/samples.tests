// Values and steps for the tests that work on a `State` directly.
import time { Date, YearMonth }
import ./contract { Terms }
import ./dates
import ./register { Sale, Stay }
import ./report { Report, Signature }
import ./state { State }
import ./statement { Line, LineAmount, Statement }

pub fn date(text: Str) -> Date { Date.read(text) else panic("that isn't a date") }

pub const january = YearMonth { year: 2027, month: 1 }
pub const february = YearMonth { year: 2027, month: 2 }

// By this day, all the samples' nights are over.
pub const long_after = date("2028-01-05")

// With so few values, those that are drawn are often the same.
pub type Few = Int where 0 <= it <= 3

pub const usual_terms = Terms {
  commission_percent: 15,
  free_cancellation_days: 7,
  late_cancellation_nights: 1,
  no_show_nights: 1,
}

pub fn nights_from(arrival: Str, count: Int) -> dates.Span {
  dates.Span {
    arrival: date(arrival),
    departure: date(arrival).plus_days(count) else panic("that's too late"),
  }
}

// An agency booking at 1,000 dirhams a night. The reference may be "", for none.
pub fn booked(reference: Str, guest: Str, room: Str, arrival: Str, nights: Int) -> Stay {
  sale = Sale { channel: :agency, room, span: nights_from(arrival, nights), price: 1000 }
  Stay { guest, reference: register.Reference.of(reference), nights: sale.nights() }
}

// The usual terms from 2027, and 10 dirhams to the euro, so a night's commission is 15 euros. The
// stays' ids are their positions.
pub fn guesthouse(stays: [Stay]) -> State {
  var state = State()
  state.terms.put(date("2027-01-01"), usual_terms)
  for day in date("2027-01-01").through(date("2027-02-28")) { state.rates.put(("EUR", day), 10) }
  for at, stay in stays { state.stays.put("{at}", stay) }
  state
}

pub fn line(reference: Str, guest: Str, arrival: Str, nights: Int, commission: LineAmount) -> Line {
  Line { reference, guest, span: nights_from(arrival, nights), commission }
}

pub fn statement_of(lines: [Line]) -> Statement {
  Statement { currency: "EUR", total: lines.sum(it => it.commission), lines }
}

// Returns the draft's report.
pub fn upload(
  edit state: State,
  month: YearMonth,
  lines: [Line],
  today: Date = long_after,
) -> Report {
  state.statements.put(month, statement_of(lines))
  state.report(month, today)
}

pub fn signed_on(day: Date) -> Signature { Signature { by: "karim", at: day.start_of_day() } }

pub fn accept(edit state: State, shown: Report, today: Date = long_after) {
  state.accept(shown.month, shown.version, signed_on(today))
}

// Returns the report that was accepted.
pub fn upload_and_accept(edit state: State, month: YearMonth, lines: [Line]) -> Report {
  shown = upload(edit state, month, lines)
  accept(edit state, shown)
  shown
}
