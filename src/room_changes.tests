// The desk may enter a change of room as a move, or as another stay. What we pay mustn't depend on
// which.
import time { Date }
import ./contract { RateDay, Terms }
import ./money { Money, Ratio }
import ./register { Night, Outcome, Stay }
import ./report { ItemView }
import ./samples { Few, date, guesthouse, january, line, upload, usual_terms }

type Days = Int where 0 <= it <= 9
type Cents = Int where 0 <= it <= 12_000
type Ending = stayed | cancelled(notice: Days) | no_show

// The booking begins on 15 January.
fn day(nights_later: Int) -> Date {
  date("2027-01-15").plus_days(nights_later) else panic("it's in January")
}

// One to four nights in a room. The stays are entered in order of `place`.
data Part { length: Few, place: u8 }

// The report's items and disputes, without the stays' ids. Each day has a different rate.
fn judged(stays: [Stay], terms: Terms, amount: Money) -> (List<ItemView>, List<report.Dispute>) {
  var state = guesthouse(stays)
  state.terms.put(date("2027-01-01"), terms)
  for it in day(0).through(day(12)) { state.rates.put(("EUR", it), Ratio(it.day)) }
  nights = stays.sum(stay => stay.nights.size)
  shown = upload(edit state, january, [line("AB1", "Ann", "{day(0)}", nights, amount)])
  (shown.items.map(item => ItemView { ..item, stay: none }), shown.disputes)
}

test "a booking is judged the same as one stay that moves, or as a stay for each room" (
  parts: [Part; 3],
  ending: Ending,
  fee_nights: Days,
  rate_day: RateDay,
  cents: Cents,
) {
  outcome: Outcome = match ending {
    :stayed => :stayed
    :cancelled(notice) => :cancelled(day(-notice))
    :no_show => :no_show
  }

  var stays = List<Stay>(), so_far = List<Night>()
  for at, it in parts {
    nights = List.filled_by(it.length + 1, night => {
      Night { date: day(so_far.size + night), room: "{at}", price: 1000, booked_price: 1000 }
    })

    so_far += nights
    stays.push(Stay { guest: "Ann", reference: ["AB1", "ab 1", "AB-1"][at], nights, outcome })
  }

  terms = Terms {
    ..usual_terms,
    late_cancellation_nights: fee_nights,
    no_show_nights: fee_nights,
    rate_day,
  }

  entered = [0, 1, 2].sorted_by(at => parts[at].place).map(at => stays[at])
  expect judged(entered, terms, Money.units(cents))
    == judged([Stay { ..stays[0], nights: so_far }], terms, Money.units(cents))
}
