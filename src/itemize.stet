// Turns a statement's line into an entry for each room night that it bills.
import time { Date }
import ./commission { Basis }
import ./dates { Span }
import ./register { Stay }
import ./settlement { Entry, StayNight, Subject }
import ./shares { Clue }
import ./statement { Line, LineAmount }

// A stay, and its id.
pub type Room = (Text, Stay)

pub data Slot { subject: Subject, clue: Clue }

// A slot for each room night that the stays have in the span, or for the date if they have none.
pub fn slots(basis: Basis, span: Span, rooms: [Room]) -> List<Slot> {
  is_cancelled = rooms.all(((_, stay)) => stay.outcome is :cancelled(_) | :no_show)
  var found = List<Slot>()
  for date in span.nights() {
    blank = Clue {
      as_booked: none,
      as_registered: none,
      is_owed: false,
      is_cancelled,
      is_in_month: date.year_month() == basis.month,
    }

    count_before = found.size
    for (id, stay) in rooms {
      night = stay.night_on(date) else continue
      ruling = basis.rule(stay, night)
      clue = Clue {
        ..blank,
        as_booked: if night.booked_price is some(price) {
          basis.estimate(stay, night, price)
        } else {
          none
        },
        as_registered: basis.estimate(stay, night, night.price),
        is_owed: ruling is not :exempt(_),
      }

      found.push(Slot {
        subject: :night(StayNight { stay: id, room: night.room, date, ruling }),
        clue,
      })
    }

    if found.size == count_before {
      found.push(Slot {
        subject: if rooms.is_empty() { :unlinked(date) } else { :unregistered(date) },
        clue: blank,
      })
    }
  }

  found
}

// A booking of several rooms may have one line, or a line for each room. This picks the reading
// that covers the most dates, then one that hasn't been billed yet, then the nearest in amount.
pub fn likeliest_slots(
  basis: Basis,
  span: Span,
  rooms: [Room],
  amount: LineAmount,
  was_billed: fn(StayNight) -> Bool,
) -> List<Slot> {
  whole = slots(basis, span, rooms)
  if rooms.size <= 1 { return whole }
  readings = [whole] + List.filled_by(rooms.size, at => slots(basis, span, rooms[at..at + 1]))
  ranks = readings.map(
    reading => (
      reading.count(slot => slot.subject is :unregistered(_)),
      reading.any(slot => slot.subject is :night(night) and was_billed(night)),
      shares.distance(shares.as_booked(reading.map(slot => slot.clue)), amount),
      reading.count(slot => not slot.clue.is_owed),
    )
  )
  readings[ranks.find_min_by(rank => rank) else panic("there's always a reading")]
}

// With no slots, the line is a single entry.
pub fn entries(number: Size, line: Line, billed: [Slot]) -> List<Entry> {
  // Not a cent of the line is lost or made up.
  claim result.sum(entry => entry.billed) == line.commission

  if billed.is_empty() {
    return [Entry { line: number, subject: :not_a_night, billed: line.commission }]
  }

  weights = shares.weights(billed.map(slot => slot.clue), line.commission)
  amounts = line.commission.split_by_weights(weights) else panic("a night always has a weight")
  var found = List<Entry>()
  for at, amount in amounts {
    found.push(Entry { line: number, subject: billed[at].subject, billed: amount })
  }

  found
}
