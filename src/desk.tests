// What the desk sells is none of the agency's business, so it mustn't change how a booking is
// judged.
import time { Date }
import ./contract { RateDay, Terms }
import ./money { Money, Price, Ratio }
import ./register { Outcome, Sale, Stay }
import ./samples { Few, booked, date, guesthouse, january, line, nights_from, upload, usual_terms }
import ./state { State }

test "a person is asked about a name in another script, though the guest added a night" {
  var stay = booked("", "محمد الفاسي", "1", "2027-01-10", 2)
  stay.extend(date("2027-01-13"), :direct, none, 700)
  var state = guesthouse([stay])
  shown = upload(edit state, january, [line("900", "Mohamed El Fassi", "2027-01-10", 2, 30)])
  expect shown.blockers.map(it => it.problem) == ["needs_link"]
}

// The desk sold 8 and 9 January, and the agency the next two nights.
fn begun_at_desk(outcome: Outcome) -> State {
  sale = Sale { channel: :direct, room: "1", span: nights_from("2027-01-08", 2), price: 700 }
  var stay = Stay { guest: "Ann", reference: "1", nights: sale.nights() }
  stay.extend(date("2027-01-12"), :agency, none, 1000)
  stay.set_outcome(outcome, false)
  guesthouse([stay])
}

test "a booking takes the rate of its own arrival, though the guest came earlier" {
  var state = begun_at_desk(:stayed)
  state.terms.put(date("2027-01-01"), Terms { ..usual_terms, rate_day: :arrival })
  state.rates.put(("EUR", date("2027-01-08")), 11)
  expect upload(edit state, january, [line("1", "Ann", "2027-01-10", 2, 30)]).to_pay == 30
}

test "a booking's fee and notice are counted from its own first night" {
  (outcome, fee) = each(
    (Outcome.no_show, 15),
    (Outcome.cancelled(date("2027-01-04")), 15),
    (Outcome.cancelled(date("2027-01-03")), 0),
  )
  var state = begun_at_desk(outcome)
  expect upload(edit state, january, [line("1", "Ann", "2027-01-10", 2, 15)]).to_pay.units
    == 100 * fee
}

type Notice = Int where 0 <= it <= 9
type Cents = Int where 0 <= it <= 8_000
type Ending = stayed | left_after_one_night | cancelled(Notice) | no_show

// The agency's booking begins on 15 January.
fn day(nights_later: Int) -> Date {
  date("2027-01-15").plus_days(nights_later) else panic("it's in January")
}

fn Ending.outcome(self) -> Outcome {
  match self {
    :stayed => :stayed
    :left_after_one_night => :left_early(day(1))
    :cancelled(notice) => :cancelled(day(-notice))
    :no_show => :no_show
  }
}

fn desk_nights(first: Int, count: Int, price: Price) -> List<register.Night> {
  List.filled_by(count, at => {
    register.Night { date: day(first + at), room: "1", price, booked_price: none }
  })
}

test "nights that the desk sells before or after a booking change nothing in its report" (
  length: Few,
  ending: Ending,
  before: Few,
  after: Few,
  desk_price: Price,
  rate_day: RateDay,
  cents: Cents,
) {
  nights = length + 2
  for reference in ["4021553", "4021558", "77", ""] {
    for guest in ["Mohamed El Fassi", "Fassi", "محمد الفاسي"] {
      plain = Stay {
        ..booked(reference, guest, "1", "{day(0)}", nights),
        outcome: ending.outcome(),
      }

      longer = Stay {
        ..plain,
        nights: desk_nights(-before, before, desk_price)
          + plain.nights
          + desk_nights(nights, after, desk_price),
      }

      billed = line("4021553", "Mohamed El Fassi", "{day(0)}", nights, Money.units(cents))
      reports = [plain, longer].map(stay => {
        var state = guesthouse([stay])
        state.terms.put(date("2027-01-01"), Terms { ..usual_terms, rate_day })
        for it in day(-3).through(day(8)) { state.rates.put(("EUR", it), Ratio(it.day)) }
        upload(edit state, january, [billed])
      })

      expect reports[0] == reports[1]
    }
  }
}
