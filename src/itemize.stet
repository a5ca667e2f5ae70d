// Turns a statement's line into an entry for each room night that it bills.
//
// A *reading* of a line is the nights that it may be for, as a list of slots: either those of one
// of its booking's rooms, or those of all of them. Each stay counts as a room.
import time { Date, YearMonth }
import ./commission { Basis }
import ./dates { Span }
import ./ledger { Ledger }
import ./money { Money }
import ./register { Stay, StayRow, Stays }
import ./settlement { Entry, StayNight, Subject }
import ./shares { Clue, NightSet }
import ./statement { Line }

// The stays that have these ids.
pub fn rooms_of(stays: Stays, ids: [Text]) -> List<StayRow> {
  claim every (id, stay) in result { ids.has(id) and stays.row(id) == some(stay) }
  claim every id in ids {
    stays.row(id) is none or any room in result { room.0 == id }
  }

  claim if ids.all_distinct(id => id) { result.all_distinct(room => room.0) }

  stays.get_all(ids)
}

pub data Slot { subject: Subject, clue: Clue }

// A slot for each room night that the stays have in the span, or for the date if they have none.
pub fn slots(basis: Basis, span: Span, rooms: [StayRow]) -> List<Slot> {
  claim is_reading(result, basis, span, rooms)

  claim if rooms.all_distinct(room => room.0) { has_no_repeat(result) }

  // A date counts as unregistered only if none of the rooms has it.
  claim if rooms.size > 0 {
    unregistered_dates(result) == span.nights().count(date => is_missing(rooms, date))
  }

  is_cancelled = rooms.all(((_, stay)) => stay.outcome is :cancelled(_) | :no_show)
  var found = List<Slot>()
  for day, date in span.nights() {
    invariant found.size >= day
    invariant if rooms.all_distinct(room => room.0) { has_no_repeat(found) }
    invariant every slot in found {
      if slot.subject is :night(it) { time.days_between(span.arrival, it.date) < day }
    }

    invariant if rooms.size > 0 {
      found.count(slot => slot.subject is :unregistered(_))
        == span.nights()[..day].count(it => is_missing(rooms, it))
    }

    invariant every slot in found {
      is_true_of(slot.subject, basis, span, rooms) and slot.is_measured(basis.month)
    }

    invariant every i in 0..day {
      every room in rooms { has_slot_for(found, room, span.nights()[i]) }
    }

    blank = Clue {
      as_booked: none,
      as_registered: none,
      is_owed: false,
      is_cancelled,
      is_in_month: date.year_month() == basis.month,
    }

    count_before = found.size
    for at, (id, stay) in rooms {
      invariant found.size >= count_before
      invariant if rooms.all_distinct(room => room.0) { has_no_repeat(found) }
      invariant every slot in found {
        if slot.subject is :night(it) {
          time.days_between(span.arrival, it.date) < day
            or (it.date == date and any i in 0..at { rooms[i].0 == it.stay })
        }
      }

      invariant if rooms.size > 0 {
        found.count(slot => slot.subject is :unregistered(_))
          == span.nights()[..day].count(it => is_missing(rooms, it))
      }

      invariant every slot in found {
        is_true_of(slot.subject, basis, span, rooms) and slot.is_measured(basis.month)
      }

      invariant every i in 0..day {
        every room in rooms { has_slot_for(found, room, span.nights()[i]) }
      }

      invariant every i in 0..at { has_slot_for(found, rooms[i], date) }
      invariant (found.size == count_before)
        == every i in 0..at { rooms[i].1.night_on(date) is none }

      night = stay.night_on(date) else continue
      ruling = basis.rule(id, stay, night)
      as_registered = basis.estimate(id, stay, night, night.price)
      clue = Clue {
        ..blank,
        as_booked: match night.booked_price {
          // This saves looking up the rate again.
          some(price) if price == night.price => as_registered
          some(price) => basis.estimate(id, stay, night, price)
          none => none
        },
        as_registered,
        is_owed: ruling is not :exempt(_),
      }

      prove if ruling is :due(due) {
        clue.as_booked is some(booked)
          and clue.as_registered is some(registered)
          and min(booked, registered) == due.commission
      } by {
        if ruling is :due(due) and night.booked_price is some(price) {
          commission.lower_price_earns_no_more(
            min(price, night.price),
            max(price, night.price),
            due.percent,
            due.rate,
          )
        }
      }

      found.push(Slot {
        subject: :night(StayNight { stay: id, room: night.room, date, ruling }),
        clue,
      })
    }

    if found.size == count_before {
      found.push(Slot {
        subject: if rooms.is_empty() { :unlinked(date) } else { :unregistered(date) },
        clue: blank,
      })
    }
  }

  found
}

// The slots of each of the stays by itself.
pub fn slots_by_room(basis: Basis, span: Span, rooms: [StayRow]) -> List<List<Slot>> {
  claim result.size == rooms.size and every at in 0..rooms.size {
    result[at] == slots(basis, span, [rooms[at]])
      and is_reading(result[at], basis, span, [rooms[at]])
  }

  // One room lacks at least the dates that all of them do.
  claim every reading in result {
    unregistered_dates(reading) >= span.nights().count(date => is_missing(rooms, date))
  }

  readings = List.filled_by(rooms.size, at => slots(basis, span, rooms[at..at + 1]))
  prove every at in 0..rooms.size {
    unregistered_dates(readings[at]) >= span.nights().count(date => is_missing(rooms, date))
  }

  readings
}

pub fn unregistered_dates(reading: [Slot]) -> Int {
  reading.count(slot => slot.subject is :unregistered(_))
}

// With no slots, the line is a single entry.
pub fn entries(number: Size, line: Line, billed: [Slot]) -> List<Entry> {
  // Not a cent of the line is lost or made up.
  claim result.sum(entry => entry.billed) == line.commission

  claim result.size == max(billed.size, 1) and every entry in result { entry.line == number }
  claim if billed.size == 0 { result[0].subject is :not_a_night }

  // A night with no weight is billed nothing, and weights that add up to the amount are its shares.
  claim every at in 0..billed.size {
    planned = shares.weights(billed.map(slot => slot.clue), line.commission)
    result[at].subject == billed[at].subject
      and if planned[at] == 0 or planned.sum() == line.commission.units {
        result[at].billed.units == planned[at]
      }
  }

  // A line for exactly what's owed bills each owed night its own commission.
  claim every within: YearMonth? {
    every month: YearMonth {
      if bills_what_is_owed(billed, line.commission, month, within)
          and every slot in billed { slot.is_measured(month) } {
        every entry in result { is_billed_exactly(entry, within) }
      }
    }
  }

  if billed.is_empty() {
    return [Entry { line: number, subject: :not_a_night, billed: line.commission }]
  }

  weights = shares.weights(billed.map(slot => slot.clue), line.commission)
  amounts = split(line.commission, weights)
  var found = List<Entry>()
  for at, amount in amounts {
    invariant found.size == at
    invariant every i in 0..at {
      found[i].line == number
        and found[i].billed == amounts[i]
        and found[i].subject == billed[i].subject
    }

    found.push(Entry { line: number, subject: billed[at].subject, billed: amount })
  }

  found
}

fn split(amount: Money, weights: [Int]) -> List<Money> {
  claim result.size == weights.size and result.sum() == amount
  claim every at in 0..weights.size {
    if weights[at] == 0 or weights.sum() == amount.units { result[at].units == weights[at] }
  }

  amount.split_by_weights(weights) else panic("a night always has a weight")
}

// The rest is what the claims say of slots and entries, and the lemmas for their proofs.

// It has the register's room for that date, and the contract's ruling on the register's night.
pub spec fn is_night_of(found: StayNight, basis: Basis, stay: Stay) -> Bool {
  stay.night_on(found.date) is some(night)
    and found.room == night.room
    and basis.rule(found.stay, stay, night) returns _
    and found.ruling == basis.rule(found.stay, stay, night)
}

// It's one of the span's dates, and what it says of the rooms is so.
pub spec fn is_true_of(subject: Subject, basis: Basis, span: Span, rooms: [StayRow]) -> Bool {
  match subject {
    :night(found) => span.has(found.date)
      and any (id, stay) in rooms { id == found.stay and is_night_of(found, basis, stay) }
    :unregistered(date) => span.has(date) and any (_, stay) in rooms { stay.night_on(date) is none }
    :unlinked(date) => span.has(date) and rooms.size == 0
    :not_a_night | :reversed => false
  }
}

// There's a slot for the room's night on that date, if it has one.
spec fn has_slot_for(reading: [Slot], room: StayRow, date: Date) -> Bool {
  room.1.night_on(date) is none or any slot in reading {
    slot.subject is :night(found) and found.stay == room.0 and found.date == date
  }
}

spec fn date_of(subject: Subject) -> Date? {
  match subject {
    :night(found) => found.date
    :unregistered(date) | :unlinked(date) => date
    :not_a_night | :reversed => none
  }
}

// The clue says what the ruling does, so a night that's due is measured by its commission.
pub spec fn Slot.is_measured(self, month: YearMonth) -> Bool {
  date_of(@subject) is some(date)
    and @clue.is_in_month == (date.year_month() == month)
    and @clue.is_owed == (@subject is :night(found) and found.ruling is not :exempt(_))
    and if @subject is :night(found) and found.ruling is :due(due) {
      @clue.as_booked is some(booked)
        and @clue.as_registered is some(registered)
        and min(booked, registered) == due.commission
    }
}

// Each slot is true of the rooms, and no night that they have in the span is left out.
pub spec fn is_reading(reading: [Slot], basis: Basis, span: Span, rooms: [StayRow]) -> Bool {
  opaque
  reading.size > 0
    and (every slot in reading {
      is_true_of(slot.subject, basis, span, rooms) and slot.is_measured(basis.month)
    })
    and every date: Date {
      if span.has(date) {
        every room in rooms { has_slot_for(reading, room, date) }
      }
    }
}

pub spec fn reads_one_of(
  reading: [Slot],
  basis: Basis,
  span: Span,
  stays: Stays,
  ids: [Text],
) -> Bool {
  any id in ids {
    stays.row(id) is some(stay) and is_reading(reading, basis, span, [(id, stay)])
  }
}

pub spec fn is_missing(rooms: [StayRow], date: Date) -> Bool {
  every (_, stay) in rooms { stay.night_on(date) is none }
}

// No stay's night has two slots.
spec fn has_no_repeat(reading: [Slot]) -> Bool {
  every i in 0..reading.size {
    every j in 0..i {
      if reading[i].subject is :night(one) and reading[j].subject is :night(other) {
        one.stay != other.stay or one.date != other.date
      }
    }
  }
}

// The contract doesn't exempt the night, and it's in the month if there is one.
pub spec fn is_owed_within(subject: Subject, within: YearMonth?) -> Bool {
  subject is :night(found)
    and found.ruling is not :exempt(_)
    and if within is some(month) { found.date.year_month() == month }
}

// In cents. It's none unless the night is over, and has its terms and rate.
pub spec fn commission_due(subject: Subject) -> Int? {
  if subject is :night(found) and found.ruling is :due(due) { due.commission.units } else { none }
}

spec fn owed_set(within: YearMonth?) -> NightSet {
  if within is none { :owed } else { :owed_in_month }
}

// The amount is exactly what's owed for all the dates, or for those within the statement's month.
// Those nights are all due, and no earlier set that has another night comes to as much.
pub spec fn bills_what_is_owed(
  reading: [Slot],
  amount: Money,
  month: YearMonth,
  within: YearMonth?,
) -> Bool {
  opaque
  (within is none or within == some(month))
    and (every slot in reading {
      if is_owed_within(slot.subject, within) { commission_due(slot.subject) is not none }
    })
    and 0 < amount.units == reading.sum(slot => if is_owed_within(slot.subject, within) {
      commission_due(slot.subject) else 0
    } else {
      0
    })
    and not owed_set(within).is_outranked(reading.map(slot => slot.clue), amount)
}

pub proof fn owed_set_explains(
  reading: [Slot],
  amount: Money,
  month: YearMonth,
  within: YearMonth?,
) {
  require bills_what_is_owed(reading, amount, month, within)
  require every slot in reading { slot.is_measured(month) }

  about bills_what_is_owed
  claim owed_set(within).explains(reading.map(slot => slot.clue), amount)
  claim every slot in reading {
    owed_set(within).has(slot.clue) == is_owed_within(slot.subject, within)
      and if is_owed_within(slot.subject, within) {
        commission_due(slot.subject) == some(shares.measure(slot.clue, reading.map(it => it.clue)))
      }
  }
}

pub spec fn is_unpaid(reading: [Slot], within: YearMonth?, ledger: Ledger) -> Bool {
  every slot in reading {
    if is_owed_within(slot.subject, within) and slot.subject is :night(night) {
      ledger.is_clear(night)
    }
  }
}

// It's billed nothing, or else it's an owed night that's billed just its commission.
pub spec fn is_billed_exactly(entry: Entry, within: YearMonth?) -> Bool {
  entry.billed == 0
    or (is_owed_within(entry.subject, within)
      and commission_due(entry.subject) == some(entry.billed.units))
}
