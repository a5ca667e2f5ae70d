import server/store
import ./register { Outcome }
import ./samples { booked, date, january, usual_terms }

// Three nights from 10 January.
fn ended(outcome: Outcome, is_fee_waived: Bool = false) -> Stay {
  Stay { ..booked("1", "Ann", "1", "2027-01-10", 3), outcome, is_fee_waived }
}

// Why each night is exempt, with a dash for one that isn't.
fn reasons(stay: Stay, terms: Terms = usual_terms) -> Text {
  stay.nights
    .map(night => exemption(terms, stay, stay.booked_arrival(), night)?.name else "-")
    .join(" ")
}

test "a cancellation is free up to the deadline, and then costs the first night" {
  expect reasons(ended(:cancelled(date("2027-01-03"))))
    == "cancelled_in_time cancelled_in_time cancelled_in_time"
  expect reasons(ended(:cancelled(date(each("2027-01-04", "2027-01-10", "2027-02-01")))))
    == "- cancelled cancelled"
  expect reasons(ended(:cancelled(date("2027-01-04")), true)) == "fee_waived cancelled cancelled"
}

test "a no-show and an early departure cost the nights that the contract says" {
  strict = Terms { ..usual_terms, no_show_nights: 2, early_departure_nights: 1 }
  expect reasons(ended(:no_show), strict) == "- - no_show"
  expect reasons(ended(:left_early(date("2027-01-11")))) == "- left_early left_early"
  expect reasons(ended(:left_early(date("2027-01-11"))), strict) == "- - left_early"
  expect reasons(ended(:left_early(date("2027-01-11")), true), strict) == "- fee_waived left_early"
}

test "what the desk sells carries no commission" {
  var stay = ended(:stayed)
  stay.extend(date("2027-01-14"), :direct, none, 700)
  expect reasons(stay) == "- - - added_at_desk"
  expect reasons(Stay { ..stay, nights: copy stay.nights[3..] }) == "direct_booking"

  stay.change_room(date("2027-01-11"), "suite", 1400)
  stay.change_room(date("2027-01-12"), "attic", 600)
  expect stay.nights[..3].map(base_price) == [1000, 1000, 600]
}

expect convert(1000, 15, 10.85) == 13.82
expect convert(1, 15, 10) == 0.02
expect convert(1_000_000, 100, 0.001) == 1_000_000_000

// The ruling on the second night, 11 January. The euro is worth as many dirhams as the day of the
// month on which its rate was published.
fn ruling(terms: Terms, from: Str = "2027-01-01", today: Str = "2027-02-01") -> Ruling {
  var versions: Versions = store.Table(), rates: Rates = store.Table()
  versions.put(date(from), terms)
  versions.put(date("2027-01-12"), Terms { ..terms, commission_percent: 99 })
  for day in [10, 11, 13, 30] { rates.put(("EUR", date("2027-01-{day}")), money.Ratio(day)) }
  basis = Basis {
    terms: versions,
    rates,
    trips: Trips([], store.Table()),
    currency: "EUR",
    month: january,
    today: date(today),
  }

  stay = ended(:stayed)
  basis.rule("1", stay, stay.nights[1])
}

test "a night is converted at the rate of the day that its terms name" {
  expect ruling(usual_terms) is :due(Due { commission: 13.64, .. })
  expect ruling(Terms { ..usual_terms, rate_day: :arrival }) is :due(Due { commission: 15, .. })
  expect ruling(Terms { ..usual_terms, rate_day: :departure })
    is :due(Due { commission: 11.54, .. })
  expect ruling(Terms { ..usual_terms, rate_day: :month_end, max_rate_age_days: 1 })
    is :due(Due { commission: 5, .. })
}

test "nothing is due without terms and a fresh rate, or before the night is over" {
  at_month_end = Terms { ..usual_terms, rate_day: :month_end }
  expect ruling(usual_terms, from: "2027-01-13") == :no_terms
  expect ruling(Terms { ..at_month_end, max_rate_age_days: 0 }) == :no_rate(date("2027-01-31"))
  expect ruling(at_month_end, today: "2027-01-30") == :no_rate(date("2027-01-31"))
  expect ruling(usual_terms, today: "2027-01-11") == :not_over
  expect ruling(usual_terms, today: "2027-01-12") is :due(_)
}
