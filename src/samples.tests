// Values that several test files use.
import time { Date }
import ./contract { Terms }

pub fn date(text: Str) -> Date { Date.read(text) else panic("that isn't a date") }

pub const usual_terms = Terms {
  commission_percent: 15,
  free_cancellation_days: 7,
  late_cancellation_nights: 1,
  no_show_nights: 1,
}
