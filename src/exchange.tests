import ./samples { date }

test "a day takes its currency's last rate, and never a later one" {
  var rates: Rates = store.Table()
  rates.put(("EUR", date("2027-01-08")), 10.8)
  rates.put(("EUR", date("2027-01-11")), 10.9)
  rates.put(("CHF", date("2027-01-01")), 11.5)

  expect latest(rates, "EUR", date("2027-01-07")) is none
  expect latest(rates, "EUR", date("2027-01-10"))
    == Quote { published: date("2027-01-08"), rate: 10.8 }
  expect latest(rates, "EUR", date("2027-01-11"))?.rate == 10.9
  expect latest(rates, "USD", date("2027-01-11")) is none
  expect latest(rates, "MAD", date("2027-01-11"))?.rate == 1
}

// A day near the turn of a year, where an order by day or by month would go wrong.
type Offset = Int where 0 <= it <= 40

fn day_at(offset: Offset) -> Date { date("2026-12-25").plus_days(offset) else panic("it's near") }

// In the table's order, the euro is between the others.
table Code | code: Str {
  before   | "EUQ"
  euro     | "EUR"
  after    | "EUS"
}

test "the latest rate is the one that a look at every row finds" (
  published: List<(Code, Offset, Rate)>,
  asked: Offset,
) {
  var rates: Rates = store.Table(), expected: Quote? = none
  for (currency, offset, rate) in published {
    rates.put((currency.code, day_at(offset)), rate)
    is_newest = expected is none or (expected is some(quote) and quote.published <= day_at(offset))
    if currency is :euro and offset <= asked and is_newest {
      expected = Quote { published: day_at(offset), rate }
    }
  }

  expect latest(rates, "EUR", day_at(asked)) == expected
}
