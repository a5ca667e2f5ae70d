import ./samples { date }

test "a day takes its currency's last rate, and never a later one" {
  var rates: Rates = store.Table()
  rates.put(("EUR", date("2027-01-08")), 10.8)
  rates.put(("EUR", date("2027-01-11")), 10.9)
  rates.put(("CHF", date("2027-01-01")), 11.5)

  expect latest(rates, "EUR", date("2027-01-07")) is none
  expect latest(rates, "EUR", date("2027-01-10"))
    == Quote { published: date("2027-01-08"), rate: 10.8 }
  expect latest(rates, "EUR", date("2027-01-11"))?.rate == 10.9
  expect latest(rates, "USD", date("2027-01-11")) is none
  expect latest(rates, "MAD", date("2027-01-11"))?.rate == 1
}
