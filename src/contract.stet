// The terms of the contract with the agency.
import json { Json }
import time { Date }
import server/store
import ./money { Money, Percent }

pub type Days = Int where 0 <= it <= 366
pub type CommissionPercent = Percent where 0 <= it <= 100
pub type Tolerance = Money where 0 <= it <= 1_000

// Which day's exchange rate converts a night's commission. `arrival` and `departure` are the ones
// that were booked, and `month_end` is the last day of the statement's month.
pub type RateDay = night | arrival | departure | month_end

pub data Terms is Json {
  commission_percent: CommissionPercent,

  // A cancellation is free if it comes at least this many days before the arrival.
  free_cancellation_days: Days,

  // How many of the unused nights carry a fee, and so commission, starting with the first.
  late_cancellation_nights: Days,
  no_show_nights: Days,
  early_departure_nights: Days = 0,

  rate_day: RateDay = :night,

  // Banks publish no rate on weekends and holidays, so one may stand in for this many later days.
  max_rate_age_days: Days = 7,

  // A night may be billed this much over its commission, as by rounding, with no dispute.
  tolerance: Tolerance = 0,

  // A line's disputes aren't worth a letter if they come to no more than this in all.
  ignore_up_to: Tolerance = 0,
}

// By the first night that they apply to.
pub type Versions = store.Table<Date, Terms>

pub fn in_force(versions: Versions, night: Date) -> Terms? {
  // They're the latest that had begun by that night.
  claim every from: Date {
    if result is none and from <= night { versions.row(from) is none }
  }

  claim if result is some(terms) {
    any from: Date {
      from <= night and versions.row(from) == some(terms) and every later: Date {
        if from < later <= night { versions.row(later) is none }
      }
    }
  }

  // A proof can't tell which dates `through` leaves, and a contract has few versions.
  for row in versions.all().reversed() {
    if row.key() <= night { return row.value() }
  }

  none
}
