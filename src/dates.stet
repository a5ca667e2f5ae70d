// A night is named by the date on which it begins.
import error
import time { Date }

pub const max_nights = 366

// The nights from an arrival up to a departure.
pub data Span { arrival: Date, departure: Date }
  where 1 <= time.days_between(arrival, departure) <= max_nights

pub fn span(arrival: Date, departure: Date) -> Span {
  if not (1 <= time.days_between(arrival, departure) <= max_nights) {
    fail error.bad_request(
      "the departure must be 1 to {max_nights} days after the arrival",
      code: "bad_dates",
    )
  }

  Span { arrival, departure }
}

pub fn Span.size(self) -> Int { time.days_between(@arrival, @departure) }

pub spec fn Span.has(self, night: Date) -> Bool {
  0 <= time.days_between(@arrival, night) < time.days_between(@arrival, @departure)
}

pub fn Span.covers(self, part: Span) -> Bool {
  @arrival <= part.arrival and part.departure <= @departure
}

pub fn Span.nights(self) -> List<Date> {
  claim result.size == time.days_between(@arrival, @departure)
  claim every at, night in result { time.days_between(@arrival, night) == at }
  claim every night: Date { result.has(night) == @has(night) }

  spec days = @arrival.through(@departure)
  prove days == days[..days.size - 1] + [@departure]
  prove days[..days.size - 1].filter(day => day != @departure) == days[..days.size - 1]
  @arrival.through(@departure).filter(day => day != @departure)
}

pub fn morning_after(night: Date) -> Date {
  night.plus_days(1) else panic("a night ends by a departure")
}
