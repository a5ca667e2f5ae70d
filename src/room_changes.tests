// The desk may enter a change of room as a move, or as another stay. What we pay mustn't depend on
// which.
import time { Date }
import ./autumn { ann_in, autumn_terms, day, for_ann, october, paid, verdict, with_stays }
import ./contract { RateDay, Terms }
import ./money { Money, Ratio }
import ./register { Night, Outcome, Stay }
import ./report { ItemView }
import ./samples { Few, date, guesthouse, january, line, upload, usual_terms }

test "a no-show has one fee, though a change of room was entered as a second stay" {
  var state = with_stays([ann_in("a", "10-10", 2, :no_show), ann_in("b", "10-12", 3, :no_show)])
  expect verdict(upload(edit state, october, [for_ann("10-10", 5, 30)]))
    == ["pay 15.00"] + List.filled_by(4, at => "{11 + at} 3.75 no_show")
  expect paid(upload(edit state, october, [for_ann("10-10", 5, 75)])) == ["a: 10 15.00"]
}

test "a no-show in three rooms has one fee, in whatever order they were entered" {
  var stays: List<Stay> = [
    ann_in("a", "10-10", 2, :no_show),
    ann_in("b", "10-12", 1, :no_show),
    ann_in("c", "10-13", 2, :no_show),
  ]
  stays.swap(0, each(0..3))
  stays.swap(1, each(1..3))
  var state = with_stays(stays)
  expect paid(upload(edit state, october, [for_ann("10-10", 5, 75)])) == ["a: 10 15.00"]
}

test "a room that overlaps another, or follows a cancelled one, has its own fee" {
  var state = with_stays([ann_in("a", "10-10", 2, :no_show), ann_in("b", "10-11", 4, :no_show)])
  expect verdict(upload(edit state, october, [for_ann("10-10", 5, 30)])) == ["pay 30.00"]
  state = with_stays([
    ann_in("a", "10-10", 2, :cancelled(day("09-01"))),
    ann_in("b", "10-12", 3, :no_show),
  ])
  expect paid(upload(edit state, october, [for_ann("10-10", 5, 15)])) == ["b: 12 15.00"]
}

test "a second stay's notice and fee are counted from the first one's arrival" {
  late = Outcome.cancelled(day("10-04"))
  terms = Terms { ..autumn_terms, late_cancellation_nights: 2 }
  var state = with_stays([ann_in("a", "10-10", 1, late), ann_in("b", "10-11", 4, late)], terms)
  expect verdict(upload(edit state, october, [for_ann("10-10", 5, 30)])) == ["pay 30.00"]
}

test "two stays in a row take the rate of the first arrival or the last departure" {
  terms = Terms { ..autumn_terms, rate_day: each(:arrival, :departure) }
  var state =
    with_stays([ann_in("a", "10-10", 2, :stayed), ann_in("b", "10-12", 3, :stayed)], terms)
  state.rates.put(("EUR", day("10-12")), 11.25)
  expect verdict(upload(edit state, october, [for_ann("10-10", 5, 75)])) == ["pay 75.00"]
}

type Days = Int where 0 <= it <= 9
type Cents = Int where 0 <= it <= 12_000
type Ending = stayed | cancelled(notice: Days) | no_show

// The booking begins on 15 January.
fn after_arrival(nights_later: Int) -> Date {
  date("2027-01-15").plus_days(nights_later) else panic("it's in January")
}

// One to four nights in a room. The stays are entered in order of `place`.
data Part { length: Few, place: u8 }

// The report's items and disputes, without the stays' ids. Each day has a different rate.
fn judged(stays: [Stay], terms: Terms, amount: Money) -> (List<ItemView>, List<report.Dispute>) {
  var state = guesthouse(stays)
  state.terms.put(date("2027-01-01"), terms)
  for it in after_arrival(0).through(after_arrival(12)) {
    state.rates.put(("EUR", it), Ratio(it.day))
  }

  nights = stays.sum(stay => stay.nights.size)
  shown = upload(edit state, january, [line("AB1", "Ann", "{after_arrival(0)}", nights, amount)])
  (shown.items.map(item => ItemView { ..item, stay: none }), shown.disputes)
}

test "a booking is judged the same as one stay that moves, or as a stay for each room" (
  parts: [Part; 3],
  ending: Ending,
  fee_nights: Days,
  rate_day: RateDay,
  cents: Cents,
) {
  outcome: Outcome = match ending {
    :stayed => :stayed
    :cancelled(notice) => :cancelled(after_arrival(-notice))
    :no_show => :no_show
  }

  var stays = List<Stay>(), so_far = List<Night>()
  for at, it in parts {
    nights = List.filled_by(it.length + 1, night => {
      Night {
        date: after_arrival(so_far.size + night),
        room: "{at}",
        price: 1000,
        booked_price: 1000,
      }
    })

    so_far += nights
    stays.push(Stay { guest: "Ann", reference: ["AB1", "ab 1", "AB-1"][at], nights, outcome })
  }

  terms = Terms {
    ..usual_terms,
    late_cancellation_nights: fee_nights,
    no_show_nights: fee_nights,
    rate_day,
  }

  entered = [0, 1, 2].sorted_by(at => parts[at].place).map(at => stays[at])
  expect judged(entered, terms, Money.units(cents))
    == judged([Stay { ..stays[0], nights: so_far }], terms, Money.units(cents))
}
