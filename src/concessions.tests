// Concedes a line for several rooms, of which the desk had entered one at most.
import time { YearMonth }
import ./money { Dirhams, Money }
import ./register { Stay }
import ./report { Signature }
import ./samples { booked, date, guesthouse, line, statement_of }
import ./state { State }
import ./statement { Line }

const january = YearMonth { year: 2027, month: 1 }
const february = YearMonth { year: 2027, month: 2 }
const today = date("2027-03-05")

// Returns the accepted report.
fn accept(edit state: State, month: YearMonth, lines: [Line]) -> report.Report {
  state.statements.put(month, statement_of(lines))
  shown = state.report(month, today)
  state.accept(month, shown.version, Signature { by: "owner", at: today.start_of_day() })
  shown
}

type Few = Int where 0 <= it <= 3

// Ann's stay from 10 January. A night's commission is 15.00 for each 1,000 dirhams.
fn ann_in(room: Str, price: Int = 1000, nights: Int = 1) -> Stay {
  sale = register.Sale {
    channel: :agency,
    room,
    span: samples.nights_from("2027-01-10", nights),
    price: Dirhams(price),
  }

  Stay { guest: "Ann", reference: "1", nights: sale.nights() }
}

data DrawnRoom { grade: Few, is_cancelled: Bool }

test "a booking whose whole commission was conceded is paid nothing more" (
  rooms: [DrawnRoom; 4],
  length: Few,
  named: Few,
  was_entered: Bool,
) {
  nights = length + 1
  var stays = List<Stay>(), amounts = List<Money>()
  for at, it in rooms {
    var stay = ann_in("{at}", 1000 * (1 + it.grade), nights)
    if it.is_cancelled and at != named {
      stay.outcome = :cancelled(date("2026-12-01"))
    } else {
      amounts.push(Money(15 * (1 + it.grade) * nights))
    }

    stays.push(stay)
  }

  var state = guesthouse([])
  if was_entered { state.stays.put("{named}", stays[named]) }
  whole = line("1", "Ann", "2027-01-10", nights, amounts.sum())
  first = accept(edit state, january, [whole])
  if first.disputes.is_empty() { return }
  for at, stay in stays { state.stays.put("{at}", stay) }
  _ = state.concede(january, List.filled_by(first.disputes.size, at => at + 1), "{named}")

  again = [whole] + amounts.map(commission => Line { ..whole, commission })
  expect accept(edit state, february, again).to_pay == 0
}
