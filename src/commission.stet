// What the contract says about one night: whether it carries commission, and how much.
import time { Date, YearMonth, days_between }
import ./contract { CommissionPercent, Terms, Tolerance, Versions }
import ./dates
import ./exchange { Rates }
import ./money { Money, Price, Rate }
import ./register { Night, Stay }
import ./trips { Trips }

pub type Exemption =
  | direct_booking
  | added_at_desk
  | cancelled_in_time
  | fee_waived
  | cancelled
  | no_show
  | left_early

// The agency earns on the nights that it sold, if they were slept in or charged as a fee. `arrival`
// is that of the stay's trip.
pub spec fn carries_commission(terms: Terms, stay: Stay, arrival: Date, night: Night) -> Bool {
  night.booked_price is not none and match stay.outcome {
    :stayed => true
    :left_early(on) => night.date < on
      or (not stay.is_fee_waived and days_between(on, night.date) < terms.early_departure_nights)
    :no_show => not stay.is_fee_waived and days_between(arrival, night.date) < terms.no_show_nights
    :cancelled(on) => not stay.is_fee_waived
      and days_between(on, arrival) < terms.free_cancellation_days
      and days_between(arrival, night.date) < terms.late_cancellation_nights
  }
}

// Why a night carries no commission, or none if it does.
pub fn exemption(terms: Terms, stay: Stay, arrival: Date, night: Night) -> Exemption? {
  claim (result is none) == carries_commission(terms, stay, arrival, night)

  // We never pay for an empty room that nobody was charged for.
  claim if stay.is_fee_waived and not stay.uses(night.date) { result is not none }

  if night.booked_price is none {
    return if stay.is_direct() { :direct_booking } else { :added_at_desk }
  }

  if stay.uses(night.date) { return none }
  if stay.outcome is :cancelled(on) and days_between(on, arrival) >= terms.free_cancellation_days {
    return :cancelled_in_time
  }

  (first_unused, fee_nights, reason) = match stay.outcome {
    :stayed => return none
    :left_early(on) => (on, terms.early_departure_nights, Exemption.left_early)
    :cancelled(_) => (arrival, terms.late_cancellation_nights, Exemption.cancelled)
    :no_show => (arrival, terms.no_show_nights, Exemption.no_show)
  }

  if days_between(first_unused, night.date) >= fee_nights { return reason }
  if stay.is_fee_waived { :fee_waived } else { none }
}

// What commission is worked out on. An upgrade is the desk's own sale, and a cheaper room earns
// the agency less.
pub fn base_price(night: Night) -> Price {
  claim result <= night.price
  claim if night.booked_price is none { result == night.price }
  claim if night.booked_price is some(booked) {
    result <= booked and (result == booked or result == night.price)
  }

  if night.booked_price is some(booked) and booked < night.price { booked } else { night.price }
}

// The most that the highest price can come to at the lowest rate.
pub type Commission = Money where 0 <= it <= 1_000_000_000

// A percentage of a price in dirhams, in the other currency. It's rounded once, and halves go up.
pub fn convert(price: Price, percent: CommissionPercent, rate: Rate) -> Commission {
  // It's within half a cent of price × percent ÷ 100 ÷ rate.
  claim (2 * result.units - 1) * rate.units
    <= 200 * price.units * percent.units
    < (2 * result.units + 1) * rate.units

  cents = (price.units * percent.units).mul_div(100, rate.units, :half_up)
    else panic("the ranges keep it small")
  Money.units(cents)
}

pub proof fn lower_price_earns_no_more(
  low: Price,
  high: Price,
  percent: CommissionPercent,
  rate: Rate,
) {
  require low <= high

  claim convert(low, percent, rate) <= convert(high, percent, rate)
}

// All that's needed to work out a statement's commission, apart from the stays themselves.
pub data Basis {
  terms: read Versions,
  rates: read Rates,
  trips: Trips,
  currency: Str,
  month: YearMonth,
  today: Date,
}

// The most that's let go on one of the statement's lines.
pub fn Basis.ignore_up_to(self) -> Tolerance {
  claim match contract.in_force(@terms, @month.last_day()) {
    some(terms) => result == terms.ignore_up_to
    none => result == 0
  }

  contract.in_force(@terms, @month.last_day())?.ignore_up_to else 0
}

pub data Due {
  price: Price,
  percent: CommissionPercent,
  rate: Rate,
  commission: Commission,
  tolerance: Tolerance,
}

pub type Ruling = due(Due) | exempt(Exemption) | not_over | no_terms | no_rate(day: Date)

fn Basis.rate_day(self, terms: Terms, id: Str, stay: Stay, night: Night) -> Date {
  claim match terms.rate_day {
    :night => result == night.date
    :arrival => result == @trips.arrival(id, stay)
    :departure => if @trips.departure(id, stay) is some(departure) { result == departure }
    :month_end => result == @month.last_day()
  }

  match terms.rate_day {
    :night => night.date
    :arrival => @trips.arrival(id, stay)
    :departure => @trips.departure(id, stay) else dates.morning_after(night.date)
    :month_end => @month.last_day()
  }
}

// An old rate can't stand in for a day that's still to come, or after too long.
fn Basis.rate(self, terms: Terms, day: Date) -> Rate? {
  claim if @currency == "MAD" {
    result is some(rate) and rate == 1
  } else if exchange.latest(@rates, @currency, day) is some(quote)
      and day <= @today
      and 0 <= days_between(quote.published, day) <= terms.max_rate_age_days {
    result == some(quote.rate)
  } else {
    result is none
  }

  if @currency == money.home_currency { return 1 }
  quote = try exchange.latest(@rates, @currency, day)
  if day <= @today and 0 <= days_between(quote.published, day) <= terms.max_rate_age_days {
    quote.rate
  } else {
    none
  }
}

pub fn Basis.rule(self, id: Str, stay: Stay, night: Night) -> Ruling {
  // A night is judged by the terms that are in force on its own date.
  claim result == match contract.in_force(@terms, night.date) {
    some(terms) => @rule_under(terms, id, stay, night)
    none => Ruling.no_terms
  }

  terms = contract.in_force(@terms, night.date) else return :no_terms
  @rule_under(terms, id, stay, night)
}

fn Basis.rule_under(self, terms: Terms, id: Str, stay: Stay, night: Night) -> Ruling {
  claim (result is :exempt(_))
    == not carries_commission(terms, stay, @trips.arrival(id, stay), night)

  // Commission that's earned is held back only until the night is over and has its rate.
  claim match result {
    :exempt(reason) => exemption(terms, stay, @trips.arrival(id, stay), night) == some(reason)
    :not_over => night.date >= @today
    :no_terms => false
    :no_rate(day) =>
      night.date < @today and day == @rate_day(terms, id, stay, night) and @rate(terms, day) is none
    :due(due) => night.date < @today
      and @rate(terms, @rate_day(terms, id, stay, night)) == some(due.rate)
      and due.price == base_price(night)
      and due.percent == terms.commission_percent
      and due.tolerance == terms.tolerance
      and due.commission == convert(due.price, due.percent, due.rate)
  }

  if exemption(terms, stay, @trips.arrival(id, stay), night) is some(reason) {
    return :exempt(reason)
  }

  // The guest may yet give this night up, or move.
  if night.date >= @today { return :not_over }

  day = @rate_day(terms, id, stay, night)
  rate = @rate(terms, day) else return :no_rate(day)
  (price, percent) = (base_price(night), terms.commission_percent)
  :due(Due {
    price,
    percent,
    rate,
    commission: convert(price, percent, rate),
    tolerance: terms.tolerance,
  })
}

// The night's commission, as if it weren't exempt and were over. It's none without terms or a rate.
pub fn Basis.commission(self, id: Str, stay: Stay, night: Night) -> Commission? {
  claim match @rule(id, stay, night) {
    :due(due) => result == some(due.commission)
    :no_terms | :no_rate(_) => result is none
    :exempt(_) | :not_over => true
  }

  terms = try contract.in_force(@terms, night.date)
  rate = try @rate(terms, @rate_day(terms, id, stay, night))
  convert(base_price(night), terms.commission_percent, rate)
}

// What the agency would bill on this price if the night weren't exempt. It takes a rate of any age,
// so it's only for telling how a line was made up.
pub fn Basis.estimate(self, id: Str, stay: Stay, night: Night, price: Price) -> Commission? {
  // It's at the percentage and the rate of the night's ruling.
  claim if @rule(id, stay, night) is :due(due) {
    result == some(convert(price, due.percent, due.rate))
  }

  terms = try contract.in_force(@terms, night.date)
  quote = try exchange.latest(@rates, @currency, @rate_day(terms, id, stay, night))
  convert(price, terms.commission_percent, quote.rate)
}
