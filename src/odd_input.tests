// Reconciles registers, contracts and statements that no guesthouse would plan on. The proofs cover
// the calls that return, so this looks for one that doesn't. It also tests what they take as given
// of the links.
import time { Date, YearMonth }
import ./contract { Terms }
import ./money { Price, Rate }
import ./register { Channel, Outcome, Sale, Stay }
import ./samples { Few, accept, date, statement_of }
import ./state { State }
import ./statement { Line, LineAmount }
import ./dates

type Era = first_days | this_year | last_days

// The offsets that are drawn reach the calendar's first day, a month's end, and its last day.
fn Era.day(self, offset: Int) -> Date {
  start = match self {
    :first_days => "0000-01-01"
    :this_year => "2027-01-29"
    :last_days => "9999-12-23"
  }

  date(start).plus_days(offset) else panic("it's in the calendar")
}

fn Era.span(self, start: Few, length: Few) -> dates.Span {
  dates.Span { arrival: @day(start), departure: @day(start + length + 1) }
}

type Ending = stayed | left_early(Few) | cancelled(Few) | no_show

data Visit {
  booking: Few,
  room: Few,
  start: Few,
  length: Few,
  channel: Channel,
  price: Price,
  moved: (Few, Price)?,
  extended: (Channel, Price)?,
  ending: Ending,
  is_waived: Bool,
}

// Booking 0 has no reference. What the routes would refuse is left undone.
fn Visit.stay(self, era: Era) -> Stay {
  sale = Sale { channel: @channel, room: "{@room}", span: era.span(@start, @length), price: @price }
  reference = register.Reference.of("{@booking}".repeat(@booking * 2))
  var stay = Stay { guest: guests[@booking], reference, nights: sale.nights() }
  if @extended is some((channel, price)) {
    stay.extend(era.day(@start + @length + 2), channel, none, price)
  }

  if @moved is some((day, price)) and stay.night_on(era.day(day)) is not none {
    stay.change_room(era.day(day), "{(@room + 1) % 4}", price)
  }

  outcome: Outcome = match @ending {
    :left_early(day) if stay.arrival() < era.day(day) < stay.departure() =>
      :left_early(era.day(day))
    :stayed | :left_early(_) => :stayed
    :cancelled(day) => :cancelled(era.day(day))
    :no_show => :no_show
  }

  stay.set_outcome(outcome, @is_waived)
  stay
}

const guests: List<Text> = ["Ann Lee", "Ann Lee", "Bo Berg", "Cy Dow"]

data Bill {
  booking: Few,
  has_reference: Bool,
  dates: (Few, Few)?,
  amount: LineAmount,
  by_hand: List<Few>?,
  chosen_dates: (Few, Few)?,
}

// Chosen dates that the route would refuse are left out.
fn Bill.line(self, era: Era) -> Line {
  span = @dates.map(((start, length)) => era.span(start, length))
  chosen = @chosen_dates.map(((start, length)) => era.span(start, length))
  Line {
    reference: if @has_reference { "{@booking}".repeat(@booking * 2) } else { "" },
    guest: guests[@booking],
    span,
    commission: @amount,
    chosen_stays: @by_hand.map(ids => Set.of(ids.map(id => "{id}")).keys()),
    chosen_span: if span is some(all) and chosen is some(part) and all.covers(part) {
      part
    } else {
      none
    },
  }
}

test "any statement gets a report, and two of them never pay for one room night" (
  era: Era,
  visits: [Visit; 8],
  contract: [(Few, Terms); 2],
  rates: [(Few, Rate); 2],
  months: [[Bill; 6]; 2],
  is_in_dirhams: Bool,
) {
  var state = State(), paid = Set<(Text?, Date?)>()
  for (day, terms) in contract { state.terms.put(era.day(day), terms) }
  for (day, rate) in rates { state.rates.put(("EUR", era.day(day)), rate) }
  for at, visit in visits {
    stay = visit.stay(era)
    if not state.stays.has_conflict("{at}", stay) { state.stays.put("{at}", stay) }
  }

  today = era.day(7)
  for at, bills in months {
    month = YearMonth { year: today.year, month: if at == 0 { era.day(0).month } else { 2 } }
    var uploaded = statement_of(bills.map(bill => bill.line(era)))
    if is_in_dirhams { uploaded.currency = "MAD" }
    state.statements.put(month, uploaded)
    shown = state.report(month, today)
    for it in shown.lines {
      expect Set.of(it.link.stays).size == it.link.stays.size
      expect it.link.stays.all(id => state.stays.has(id))
    }

    // A charge is never turned into a credit, which would be taken whole.
    expect shown.items.all(item => item.billed >= 0 or uploaded.lines[item.line - 1].commission < 0)
    if not shown.blockers.is_empty() { continue }

    accept(edit state, shown, today)
    for item in shown.items.filter(it => it.accepted > 0) {
      if shown.lines[item.line - 1].link.how is :reversed { continue }
      expect item.room is not none and not paid.has((item.room, item.night))
      paid.add((item.room, item.night))
    }
  }
}
