// Turns a statement's line into an entry for each room night that it bills.
import time { Date, YearMonth }
import ./commission { Basis }
import ./dates { Span }
import ./ledger { Ledger }
import ./money { Money }
import ./register { Stay, Stays }
import ./settlement { Entry, StayNight, Subject }
import ./shares { Clue, NightSet }
import ./statement { Line, LineAmount }

// The stays that have these ids.
pub fn rooms_of(stays: Stays, ids: [Text]) -> List<register.StayRow> {
  claim every (id, stay) in result { ids.has(id) and stays.row(id) == some(stay) }
  claim every id in ids {
    stays.row(id) is none or any room in result { room.0 == id }
  }

  claim if ids.all_distinct(id => id) { result.all_distinct(room => room.0) }

  stays.get_all(ids)
}

pub data Slot { subject: Subject, clue: Clue }

// It has the register's room for that date, and the contract's ruling on the register's night.
pub spec fn is_night_of(found: StayNight, basis: Basis, stay: Stay) -> Bool {
  stay.night_on(found.date) is some(night)
    and found.room == night.room
    and basis.rule(found.stay, stay, night) returns _
    and found.ruling == basis.rule(found.stay, stay, night)
}

// It's one of the span's dates, and what it says of the rooms is so.
pub spec fn is_true_of(
  subject: Subject,
  basis: Basis,
  span: Span,
  rooms: [register.StayRow],
) -> Bool {
  match subject {
    :night(found) => span.has(found.date)
      and any (id, stay) in rooms { id == found.stay and is_night_of(found, basis, stay) }
    :unregistered(date) => span.has(date) and any (_, stay) in rooms { stay.night_on(date) is none }
    :unlinked(date) => span.has(date) and rooms.size == 0
    :not_a_night | :reversed => false
  }
}

// There's a slot for the room's night on that date, if it has one.
spec fn has_slot_for(reading: [Slot], room: register.StayRow, date: Date) -> Bool {
  room.1.night_on(date) is none or any slot in reading {
    slot.subject is :night(found) and found.stay == room.0 and found.date == date
  }
}

spec fn date_of(subject: Subject) -> Date? {
  match subject {
    :night(found) => found.date
    :unregistered(date) | :unlinked(date) => date
    :not_a_night | :reversed => none
  }
}

// The clue says what the ruling does, so a night that's due is measured by its commission.
pub spec fn Slot.is_measured(self, month: YearMonth) -> Bool {
  date_of(@subject) is some(date)
    and @clue.is_in_month == (date.year_month() == month)
    and @clue.is_owed == (@subject is :night(found) and found.ruling is not :exempt(_))
    and if @subject is :night(found) and found.ruling is :due(due) {
      @clue.as_booked is some(booked)
        and @clue.as_registered is some(registered)
        and min(booked, registered) == due.commission
    }
}

// Each slot is true of the rooms, and no night that they have in the span is left out.
pub spec fn is_reading(
  reading: [Slot],
  basis: Basis,
  span: Span,
  rooms: [register.StayRow],
) -> Bool {
  opaque
  reading.size > 0
    and (every slot in reading {
      is_true_of(slot.subject, basis, span, rooms) and slot.is_measured(basis.month)
    })
    and every date: Date {
      if span.has(date) {
        every room in rooms { has_slot_for(reading, room, date) }
      }
    }
}

pub spec fn reads_one_of(
  reading: [Slot],
  basis: Basis,
  span: Span,
  stays: Stays,
  ids: [Text],
) -> Bool {
  any id in ids {
    stays.row(id) is some(stay) and is_reading(reading, basis, span, [(id, stay)])
  }
}

pub spec fn is_missing(rooms: [register.StayRow], date: Date) -> Bool {
  every (_, stay) in rooms { stay.night_on(date) is none }
}

proof fn one_room_misses_no_fewer(nights: [Date], rooms: [register.StayRow], at: Int) {
  require 0 <= at < rooms.size

  claim nights.count(date => is_missing(rooms, date))
    <= nights.count(date => is_missing(rooms[at..at + 1], date))
}

// No stay's night has two slots.
spec fn has_no_repeat(reading: [Slot]) -> Bool {
  every i in 0..reading.size {
    every j in 0..i {
      if reading[i].subject is :night(one) and reading[j].subject is :night(other) {
        one.stay != other.stay or one.date != other.date
      }
    }
  }
}

// A slot for each room night that the stays have in the span, or for the date if they have none.
pub fn slots(basis: Basis, span: Span, rooms: [register.StayRow]) -> List<Slot> {
  claim is_reading(result, basis, span, rooms)

  claim if rooms.all_distinct(room => room.0) { has_no_repeat(result) }

  // A date counts as unregistered only if none of the rooms has it.
  claim if rooms.size > 0 {
    unregistered_dates(result) == span.nights().count(date => is_missing(rooms, date))
  }

  is_cancelled = rooms.all(((_, stay)) => stay.outcome is :cancelled(_) | :no_show)
  var found = List<Slot>()
  for day, date in span.nights() {
    invariant found.size >= day
    invariant if rooms.all_distinct(room => room.0) { has_no_repeat(found) }
    invariant every slot in found {
      if slot.subject is :night(it) { time.days_between(span.arrival, it.date) < day }
    }

    invariant if rooms.size > 0 {
      found.count(slot => slot.subject is :unregistered(_))
        == span.nights()[..day].count(it => is_missing(rooms, it))
    }

    invariant every slot in found {
      is_true_of(slot.subject, basis, span, rooms) and slot.is_measured(basis.month)
    }

    invariant every i in 0..day {
      every room in rooms { has_slot_for(found, room, span.nights()[i]) }
    }

    blank = Clue {
      as_booked: none,
      as_registered: none,
      is_owed: false,
      is_cancelled,
      is_in_month: date.year_month() == basis.month,
    }

    count_before = found.size
    for at, (id, stay) in rooms {
      invariant found.size >= count_before
      invariant if rooms.all_distinct(room => room.0) { has_no_repeat(found) }
      invariant every slot in found {
        if slot.subject is :night(it) {
          time.days_between(span.arrival, it.date) < day
            or (it.date == date and any i in 0..at { rooms[i].0 == it.stay })
        }
      }

      invariant if rooms.size > 0 {
        found.count(slot => slot.subject is :unregistered(_))
          == span.nights()[..day].count(it => is_missing(rooms, it))
      }

      invariant every slot in found {
        is_true_of(slot.subject, basis, span, rooms) and slot.is_measured(basis.month)
      }

      invariant every i in 0..day {
        every room in rooms { has_slot_for(found, room, span.nights()[i]) }
      }

      invariant every i in 0..at { has_slot_for(found, rooms[i], date) }
      invariant (found.size == count_before)
        == every i in 0..at { rooms[i].1.night_on(date) is none }

      night = stay.night_on(date) else continue
      ruling = basis.rule(id, stay, night)
      as_registered = basis.estimate(id, stay, night, night.price)
      clue = Clue {
        ..blank,
        as_booked: match night.booked_price {
          // This saves looking up the rate again.
          some(price) if price == night.price => as_registered
          some(price) => basis.estimate(id, stay, night, price)
          none => none
        },
        as_registered,
        is_owed: ruling is not :exempt(_),
      }

      prove if ruling is :due(due) {
        clue.as_booked is some(booked)
          and clue.as_registered is some(registered)
          and min(booked, registered) == due.commission
      } by {
        if ruling is :due(due) and night.booked_price is some(price) {
          commission.lower_price_earns_no_more(
            min(price, night.price),
            max(price, night.price),
            due.percent,
            due.rate,
          )
        }
      }

      found.push(Slot {
        subject: :night(StayNight { stay: id, room: night.room, date, ruling }),
        clue,
      })
    }

    if found.size == count_before {
      found.push(Slot {
        subject: if rooms.is_empty() { :unlinked(date) } else { :unregistered(date) },
        clue: blank,
      })
    }
  }

  found
}

pub fn unregistered_dates(reading: [Slot]) -> Int {
  reading.count(slot => slot.subject is :unregistered(_))
}

// The contract doesn't exempt the night, and it's in the month if there is one.
pub spec fn is_owed_within(subject: Subject, within: YearMonth?) -> Bool {
  subject is :night(found)
    and found.ruling is not :exempt(_)
    and if within is some(month) { found.date.year_month() == month }
}

// In cents. It's none unless the night is over, and has its terms and rate.
pub spec fn commission_due(subject: Subject) -> Int? {
  if subject is :night(found) and found.ruling is :due(due) { due.commission.units } else { none }
}

spec fn owed_set(within: YearMonth?) -> NightSet {
  if within is none { :owed } else { :owed_in_month }
}

// The amount is exactly what's owed for all the dates, or for those within the statement's month.
// Those nights are all due, and no earlier set that has another night comes to as much.
pub spec fn bills_what_is_owed(
  reading: [Slot],
  amount: Money,
  month: YearMonth,
  within: YearMonth?,
) -> Bool {
  opaque
  (within is none or within == some(month))
    and (every slot in reading {
      if is_owed_within(slot.subject, within) { commission_due(slot.subject) is not none }
    })
    and 0 < amount.units == reading.sum(slot => if is_owed_within(slot.subject, within) {
      commission_due(slot.subject) else 0
    } else {
      0
    })
    and not owed_set(within).is_outranked(reading.map(slot => slot.clue), amount)
}

pub proof fn owed_set_explains(
  reading: [Slot],
  amount: Money,
  month: YearMonth,
  within: YearMonth?,
) {
  require bills_what_is_owed(reading, amount, month, within)
  require every slot in reading { slot.is_measured(month) }

  about bills_what_is_owed
  claim owed_set(within).explains(reading.map(slot => slot.clue), amount)
  claim every slot in reading {
    owed_set(within).has(slot.clue) == is_owed_within(slot.subject, within)
      and if is_owed_within(slot.subject, within) {
        commission_due(slot.subject) == some(shares.measure(slot.clue, reading.map(it => it.clue)))
      }
  }
}

pub spec fn is_unpaid(reading: [Slot], within: YearMonth?, ledger: Ledger) -> Bool {
  every slot in reading {
    if is_owed_within(slot.subject, within) and slot.subject is :night(night) {
      ledger.is_clear(night)
    }
  }
}

// It's billed nothing, or else it's an owed night that's billed just its commission.
pub spec fn is_billed_exactly(entry: Entry, within: YearMonth?) -> Bool {
  entry.billed == 0
    or (is_owed_within(entry.subject, within)
      and commission_due(entry.subject) == some(entry.billed.units))
}

// How well a line fits one reading of it: as the whole booking, or as one room.
type Fit {
  unregistered_dates: Int,

  // It's 1 if some of the nights that it would bill have been billed already, and 2 if all have.
  repetition: Int,

  // How many cents the amount is from all the nights, and from the nearest set of them.
  distance_from_all: Int,
  distance_from_set: Int,
  is_just_what_is_owed: Bool,

  // Whether it's less than half a night from nights that are all still to be paid.
  is_close: Bool,

  exempt_nights_billed: Int,

  // The nights on which it differs from what's owed: for all the dates, or for just the month's if
  // that's how the booking's lines add up.
  odd_nights: Int,
}

// With `is_by_sets`, even a cancelled reading is taken to bill its nearest set.
fn Fit.new(
  reading: [Slot],
  amount: LineAmount,
  is_monthly: Bool,
  is_by_sets: Bool,
  was_billed: fn(StayNight) -> Bool,
) -> Fit {
  claim result.unregistered_dates == unregistered_dates(reading)
  claim result.distance_from_set >= 0
    and result.repetition >= 0
    and result.exempt_nights_billed >= 0

  // Nothing fits better than unbilled nights that come to just the amount.
  claim every set: NightSet {
    if set.explains(reading.map(slot => slot.clue), amount) and every slot in reading {
      if set.has(slot.clue) and slot.subject is :night(night) { not was_billed(night) }
    } {
      result.distance_from_set == 0
        and result.repetition == 0
        and result.exempt_nights_billed == 0
        and result.is_just_what_is_owed
    }
  }

  clues = reading.map(slot => slot.clue)
  weights = if is_by_sets {
    shares.nearest_weights(clues, amount)
  } else {
    shares.weights(clues, amount)
  }

  var billed = 0, repeats = 0, exempt_nights_billed = 0, odd_nights = 0
  for at, slot in reading {
    invariant repeats == 0 or any i in 0..at {
      weights[i] > 0 and reading[i].subject is :night(night) and was_billed(night)
    }

    invariant exempt_nights_billed == 0
      or any i in 0..at { weights[i] > 0 and not reading[i].clue.is_owed }

    is_billed = weights[at] > 0
    is_expected = slot.clue.is_owed and (slot.clue.is_in_month or not is_monthly)
    if is_billed != is_expected { odd_nights += 1 }
    if not is_billed { continue }
    billed += 1
    if slot.subject is :night(night) and was_billed(night) { repeats += 1 }
    if not slot.clue.is_owed { exempt_nights_billed += 1 }
  }

  distance_from_set = shares.distance(shares.nearest_weights(clues, amount), amount)
  Fit {
    unregistered_dates: unregistered_dates(reading),
    repetition: if repeats == 0 { 0 } else if repeats < billed { 1 } else { 2 },
    distance_from_all: shares.distance(shares.as_booked(clues), amount),
    distance_from_set,
    is_just_what_is_owed: shares.is_just_what_is_owed(clues, amount),
    is_close: repeats == 0
      and exempt_nights_billed == 0
      and weights.all(weight => weight == 0 or 2 * distance_from_set < weight),
    exempt_nights_billed,
    odd_nights,
  }
}

fn Fit.nearness(self) -> [Int; 5] {
  [
    @unregistered_dates,
    @distance_from_set,
    @repetition,
    @exempt_nights_billed,
    if @is_just_what_is_owed { 0 } else { 1 },
  ]
}

// Whether a booking's only line is for this room, and not the whole. The agency's own exchange rate
// may leave it a few cents nearer to one room than to two for half the nights, which shows nothing.
fn Fit.is_better_than(self, whole: Fit) -> Bool {
  @nearness() < whole.nearness() and (@distance_from_set == 0 or not whole.is_close)
}

// Lower is likelier. A set of the nights only breaks ties unless it's exact, because one room's
// line easily comes near a part of something else, such as two rooms for half the nights. A
// room that was booked for other dates may have a line of its own, so it's left for that.
fn Fit.rank(self, is_booked_for_dates: Bool) -> [Int; 8] {
  other_dates = if is_booked_for_dates { 0 } else { 1 }
  [
    @unregistered_dates,
    @repetition,
    if @is_just_what_is_owed { other_dates } else { 2 },
    @distance_from_all,
    @distance_from_set,
    @exempt_nights_billed,
    @odd_nights,
    other_dates,
  ]
}

// Lower is likelier, for a line that's for one room and has no rival with the same dates. On a tie
// it leaves a room that was booked for other dates, which may have a line of its own.
fn Fit.rank_alone(self, is_booked_for_dates: Bool) -> [Int; 6] {
  [
    @unregistered_dates,
    @repetition,
    if @is_just_what_is_owed { 0 } else { 1 },
    @distance_from_set,
    @exempt_nights_billed,
    if is_booked_for_dates { 0 } else { 1 },
  ]
}

// Reads a line that isn't matched to a room together with others. A booking's only line is for all
// the rooms, unless one of them fits better. Otherwise this picks the reading that covers the most
// dates, then one that hasn't been billed yet, then the nearest in amount. `booking_total` is what
// all the statement's lines charge for the booking, this one included, and `is_alone` says that no
// other has the same dates.
pub fn likeliest_slots(
  basis: Basis,
  span: Span,
  rooms: [register.StayRow],
  amount: LineAmount,
  booking_total: Money,
  is_alone: Bool,
  was_billed: fn(StayNight) -> Bool,
) -> List<Slot> {
  // It's all the rooms, or one of them.
  claim is_reading(result, basis, span, rooms)
    or any room in rooms { is_reading(result, basis, span, [room]) }

  // A booking's only line is for all its rooms if it's exactly what they owe, for nights that
  // haven't been billed.
  claim every within: YearMonth? {
    all = slots(basis, span, rooms)
    if amount == booking_total
        and bills_what_is_owed(all, amount, basis.month, within)
        and every slot in all {
          if is_owed_within(slot.subject, within) and slot.subject is :night(night) {
            not was_billed(night)
          }
        } {
      result == all
    }
  }

  whole = slots(basis, span, rooms)
  if rooms.size <= 1 { return whole }
  readings = [whole] + List.filled_by(rooms.size, at => slots(basis, span, rooms[at..at + 1]))
  prove every at in 0..rooms.size { is_reading(readings[1 + at], basis, span, [rooms[at]]) } by {
    prove rooms[at..at + 1] == [rooms[at]]
  }

  clues = whole.map(slot => slot.clue)
  is_monthly = shares.is_nearer_to_month(clues, booking_total)

  // A wholly cancelled booking's only line is tested as any other's, though it's shared another
  // way.
  is_only_line = amount == booking_total
  is_by_sets = is_only_line and clues.all(clue => clue.is_cancelled)
  fits = readings.map(reading => Fit(reading, amount, is_monthly, is_by_sets, was_billed))
  prove every at in 0..rooms.size {
    unregistered_dates(whole) <= unregistered_dates(readings[1 + at])
  } by {
    one_room_misses_no_fewer(span.nights(), rooms, at)
  }

  prove every fit in fits { fits[0].unregistered_dates <= fit.unregistered_dates }
  if is_only_line and not fits.any(fit => fit.is_better_than(fits[0])) { return whole }

  is_booked = rooms.map(((_, stay)) => stay.is_booked_for(span))
  ranks = List.filled_by(fits.size, at => {
    fits[at].rank(if at == 0 { is_booked.all(it => it) } else { is_booked[at - 1] })
  })

  likeliest = ranks.find_min_by(rank => rank) else panic("there's always a reading")
  if likeliest == 0 or not is_alone { return readings[likeliest] }
  alone = List.filled_by(rooms.size, at => (fits[1 + at].rank_alone(is_booked[at]), ranks[1 + at]))
  readings[1 + (alone.find_min_by(rank => rank) else panic("there are several rooms"))]
}

// With no slots, the line is a single entry.
pub fn entries(number: Size, line: Line, billed: [Slot]) -> List<Entry> {
  // Not a cent of the line is lost or made up.
  claim result.sum(entry => entry.billed) == line.commission

  claim result.size == max(billed.size, 1) and every entry in result { entry.line == number }
  claim if billed.size == 0 { result[0].subject is :not_a_night }

  // A night with no weight is billed nothing, and weights that add up to the amount are its shares.
  claim every at in 0..billed.size {
    planned = shares.weights(billed.map(slot => slot.clue), line.commission)
    result[at].subject == billed[at].subject
      and if planned[at] == 0 or planned.sum() == line.commission.units {
        result[at].billed.units == planned[at]
      }
  }

  // A line for exactly what's owed bills each owed night its own commission.
  claim every within: YearMonth? {
    every month: YearMonth {
      if bills_what_is_owed(billed, line.commission, month, within)
          and every slot in billed { slot.is_measured(month) } {
        every entry in result { is_billed_exactly(entry, within) }
      }
    }
  }

  if billed.is_empty() {
    return [Entry { line: number, subject: :not_a_night, billed: line.commission }]
  }

  weights = shares.weights(billed.map(slot => slot.clue), line.commission)
  amounts = split(line.commission, weights)
  var found = List<Entry>()
  for at, amount in amounts {
    invariant found.size == at
    invariant every i in 0..at {
      found[i].line == number
        and found[i].billed == amounts[i]
        and found[i].subject == billed[i].subject
    }

    found.push(Entry { line: number, subject: billed[at].subject, billed: amount })
  }

  found
}

fn split(amount: Money, weights: [Int]) -> List<Money> {
  claim result.size == weights.size and result.sum() == amount
  claim every at in 0..weights.size {
    if weights[at] == 0 or weights.sum() == amount.units { result[at].units == weights[at] }
  }

  amount.split_by_weights(weights) else panic("a night always has a weight")
}
