// Chooses the rooms for a line that isn't matched together with others (see matching.stet). It asks
// up to three questions, and each has its own ranking:
// 1. If it's the booking's only line, is there any reason to take it for one room? See `Nearness`.
// 2. Which is likeliest, of all the rooms together and each one alone? See `Rank`.
// 3. If that's one room, and no other line has these dates, which room? See `UncontestedRank`.
//
// A ranking compares its fields from first to last. Lower is better, and false is lower than true.
import time { YearMonth }
import ./commission { Basis }
import ./dates { Span }
import ./itemize { Slot }
import ./money { Money }
import ./register { StayRow }
import ./settlement { StayNight }
import ./shares { Clue, NightSet }
import ./statement { LineAmount }

// A line, and what its booking's other lines say about it.
pub data LineInBooking {
  amount: LineAmount,

  // What all the statement's lines charge for the booking, this one included.
  booking_total: Money,

  // It's a charge, and no other of the booking's has the same dates.
  is_uncontested: Bool,
}

fn LineInBooking.is_only_line(self) -> Bool { @amount == @booking_total }

pub fn likeliest_slots(
  basis: Basis,
  span: Span,
  rooms: [StayRow],
  line: LineInBooking,
  was_billed: fn(StayNight) -> Bool,
) -> List<Slot> {
  // It's all the rooms, or one of them.
  claim itemize.is_reading(result, basis, span, rooms)
    or any room in rooms { itemize.is_reading(result, basis, span, [room]) }

  // A booking's only line is for all its rooms if it's exactly what they owe, for nights that
  // haven't been billed.
  claim every within: YearMonth? {
    all = itemize.slots(basis, span, rooms)
    if line.amount == line.booking_total
        and itemize.bills_what_is_owed(all, line.amount, basis.month, within)
        and every slot in all {
          if itemize.is_owed_within(slot.subject, within) and slot.subject is :night(night) {
            not was_billed(night)
          }
        } {
      result == all
    }
  }

  whole = itemize.slots(basis, span, rooms)
  if rooms.size <= 1 { return whole }

  gauge = Gauge(line, whole.map(slot => slot.clue))
  has_other_dates = rooms.map(((_, stay)) => not stay.is_booked_for(span))
  whole_fit = gauge.fit(whole, has_other_dates.has(true), was_billed)
  readings = itemize.slots_by_room(basis, span, rooms)
  fits = List.filled_by(rooms.size, at => gauge.fit(readings[at], has_other_dates[at], was_billed))
  prove every fit in fits { whole_fit.unregistered_dates <= fit.unregistered_dates }

  if line.is_only_line() and not fits.any(fit => fit.is_nearer_than(whole_fit)) { return whole }
  if fits.all(fit => whole_fit.rank() <= fit.rank()) { return whole }
  likeliest = if line.is_uncontested {
    fits.find_min_by(fit => fit.uncontested_rank())
  } else {
    fits.find_min_by(fit => fit.rank())
  }

  readings[likeliest else panic("there are several rooms")]
}

// How to tell which of a reading's nights the line would bill.
type Sharing = as_itemized | by_nearest_set

// What all of a line's readings are measured against. `expected` is the owed nights that the
// booking's lines seem to add up to.
data Gauge { amount: LineAmount, expected: NightSet, sharing: Sharing }

fn Gauge.new(line: LineInBooking, whole: [Clue]) -> Gauge {
  // A wholly cancelled booking's only line chooses its rooms as any other's does, though its amount
  // then goes to the fees first.
  is_only_and_cancelled = line.is_only_line() and whole.all(clue => clue.is_cancelled)
  Gauge {
    amount: line.amount,
    expected: shares.nearest_owed_set(whole, line.booking_total),
    sharing: if is_only_and_cancelled { :by_nearest_set } else { :as_itemized },
  }
}

// Whether any of the nights that a line would bill have been billed already, and whether all have.
data Repetition is Ordered { has_any: Bool, has_all: Bool }

// How well a line fits one reading of it.
data Fit {
  unregistered_dates: Int,
  repetition: Repetition,

  // How many cents the amount is from all the nights, and from the nearest set of them.
  distance_from_all: Int,
  distance_from_set: Int,
  is_just_what_is_owed: Bool,

  // Whether it's less than half a night from nights that are all still to be paid.
  is_close: Bool,

  exempt_nights_billed: Int,

  // The nights that it would bill and the gauge doesn't expect, or the other way round.
  odd_nights: Int,

  // A room that was booked for other dates may have a line of its own, so it's best left for that.
  has_other_dates: Bool,
}

fn Gauge.fit(
  self,
  reading: [Slot],
  has_other_dates: Bool,
  was_billed: fn(StayNight) -> Bool,
) -> Fit {
  claim result.unregistered_dates == itemize.unregistered_dates(reading)
  claim result.distance_from_set >= 0 and result.exempt_nights_billed >= 0

  // Nothing fits better than unbilled nights that come to just the amount.
  claim every set: NightSet {
    if set.explains(reading.map(slot => slot.clue), @amount) and every slot in reading {
      if set.has(slot.clue) and slot.subject is :night(night) { not was_billed(night) }
    } {
      result.distance_from_set == 0
        and not (result.repetition.has_any or result.repetition.has_all)
        and result.exempt_nights_billed == 0
        and result.is_just_what_is_owed
    }
  }

  clues = reading.map(slot => slot.clue)
  nearest = shares.nearest_weights(clues, @amount)
  distance_from_set = shares.distance(nearest, @amount)
  weights = match @sharing {
    :as_itemized => shares.weights(clues, @amount)
    :by_nearest_set => nearest
  }

  var billed = 0, repeats = 0, exempt_nights_billed = 0, odd_nights = 0
  for at, slot in reading {
    invariant repeats == 0 or any i in 0..at {
      weights[i] > 0 and reading[i].subject is :night(night) and was_billed(night)
    }

    is_billed = weights[at] > 0
    if is_billed != @expected.has(slot.clue) { odd_nights += 1 }
    if not is_billed { continue }
    billed += 1
    if slot.subject is :night(night) and was_billed(night) { repeats += 1 }
    if not slot.clue.is_owed { exempt_nights_billed += 1 }
  }

  Fit {
    unregistered_dates: itemize.unregistered_dates(reading),
    repetition: Repetition { has_any: repeats > 0, has_all: 0 < repeats == billed },
    distance_from_all: shares.distance(shares.as_booked(clues), @amount),
    distance_from_set,
    is_just_what_is_owed: shares.is_just_what_is_owed(clues, @amount),
    is_close: repeats == 0
      and exempt_nights_billed == 0
      and weights.all(weight => weight == 0 or 2 * distance_from_set < weight),
    exempt_nights_billed,
    odd_nights,
    has_other_dates,
  }
}

data Nearness is Ordered {
  unregistered_dates: Int,
  distance_from_set: Int,
  repetition: Repetition,
  exempt_nights_billed: Int,
  is_inexact: Bool,
}

fn Fit.nearness(self) -> Nearness {
  Nearness {
    unregistered_dates: @unregistered_dates,
    distance_from_set: @distance_from_set,
    repetition: @repetition,
    exempt_nights_billed: @exempt_nights_billed,
    is_inexact: not @is_just_what_is_owed,
  }
}

// The agency's own exchange rate may leave a line a few cents nearer to one room than to two for
// half the nights, which shows nothing. So if the whole booking is close, a room has to be exact.
fn Fit.is_nearer_than(self, whole: Fit) -> Bool {
  @nearness() < whole.nearness() and (@distance_from_set == 0 or not whole.is_close)
}

// A set of the nights only breaks ties unless it's exact, because one room's line easily comes near
// a part of something else, such as two rooms for half the nights.
data Rank is Ordered {
  unregistered_dates: Int,
  repetition: Repetition,
  is_inexact: Bool,
  is_exact_with_other_dates: Bool,
  distance_from_all: Int,
  distance_from_set: Int,
  exempt_nights_billed: Int,
  odd_nights: Int,
  has_other_dates: Bool,
}

fn Fit.rank(self) -> Rank {
  Rank {
    unregistered_dates: @unregistered_dates,
    repetition: @repetition,
    is_inexact: not @is_just_what_is_owed,
    is_exact_with_other_dates: @is_just_what_is_owed and @has_other_dates,
    distance_from_all: @distance_from_all,
    distance_from_set: @distance_from_set,
    exempt_nights_billed: @exempt_nights_billed,
    odd_nights: @odd_nights,
    has_other_dates: @has_other_dates,
  }
}

// The line is known to be for one room, and takes it from no other line with its dates. So here the
// nearest set decides, and `Rank` only breaks ties.
data UncontestedRank is Ordered {
  unregistered_dates: Int,
  repetition: Repetition,
  is_inexact: Bool,
  distance_from_set: Int,
  exempt_nights_billed: Int,
  has_other_dates: Bool,
  rank: Rank,
}

fn Fit.uncontested_rank(self) -> UncontestedRank {
  UncontestedRank {
    unregistered_dates: @unregistered_dates,
    repetition: @repetition,
    is_inexact: not @is_just_what_is_owed,
    distance_from_set: @distance_from_set,
    exempt_nights_billed: @exempt_nights_billed,
    has_other_dates: @has_other_dates,
    rank: @rank(),
  }
}
