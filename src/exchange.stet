// Exchange rates, as they're published from day to day.
import time { Date }
import server/store
import ./money { Rate, home_currency }

// By currency and day.
pub type Rates = store.Table<(Text, Date), Rate>

pub data Quote { published: Date, rate: Rate }

// The last rate that was published by that day, however long before it.
pub fn latest(rates: Rates, currency: Str, day: Date) -> Quote? {
  // A rate is never made up, or taken from another currency. That it's the last is only tested.
  claim if currency == "MAD" {
    result is some(quote) and quote.published == day and quote.rate == 1
  } else if result is some(quote) {
    rates.row((currency, quote.published)) == some(quote.rate)
  }

  if currency == home_currency { return Quote { published: day, rate: 1 } }
  for row in rates.all().under(currency).through((currency, day)).reversed() {
    return Quote { published: row.key().1, rate: row.value() }
  }

  none
}
