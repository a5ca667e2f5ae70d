// A line doesn't name its room. So a booking's lines that have the same dates are matched to its
// rooms together, since the room that suits one line best may be the only one that suits another.
import graph { UnionFind }
import ./commission { Basis }
import ./dates { Span }
import ./itemize { Slot }
import ./links { Link }
import ./money { Money }
import ./register { Stays }
import ./settlement { Entry, Item, RoomNight }
import ./shares
import ./statement { Line }

// Every way is tried, and six rooms have 720.
const max_rooms = 6

// A line that needs a room: its position in the statement, and the stays that it's linked to.
data Bill { at: Int, line: Line, stays: List<Text> }

// A booking's lines that have the same dates, in the file's order.
pub type Group { span: Span, bills: List<Bill> }

pub fn Group.size(self) -> Int { @bills.size }

// Returns each group under the position of its first line. Lines are one booking's if they have a
// stay in common, since a link by name or by hand may have only some of its rooms.
pub fn groups(lines: [Line], links: [Link]) -> Map<Int, Group> {
  var joined = UnionFind(), first_line = Map<(Text, Span), Int>()
  for at, line in lines {
    span = line.span else continue
    if line.commission <= 0 { continue }
    for id in links[at].stays {
      _ = joined.union(first_line.get_or_insert((id, span), at), at)
    }
  }

  var found = Map<Int, Group>()
  for at, line in lines {
    span = line.span else continue
    if line.commission <= 0 { continue }
    edit group = found.get_or_insert(joined.find(at), Group { span, bills: [] })
    group.bills.push(Bill { at, line, stays: links[at].stays })
  }

  found
}

// What comes of reading a line as one room's, if the group's other lines pay for none of its
// nights.
type Pairing {
  room: Int,
  unregistered_dates: Int,
  distance: Int,
  disputed: Money,

  // What it pays for room nights that another of the booking's stays has too, as when a room was
  // cancelled and then booked again.
  shared_payments: Map<RoomNight, Money>,
}

// For each line so far, the position of its pairing among its choices.
type Way = List<Int>

// Returns each line's position, and its room's nights, or nothing if the rule doesn't cover the
// group. `settle` says what would be paid for an entry that came before them all.
pub fn Group.match_rooms(
  self,
  basis: Basis,
  stays: Stays,
  settle: fn(Entry) -> Item,
) -> List<(Int, List<Slot>)> {
  if @bills.size < 2 or @bills.any(bill => bill.stays.size > max_rooms) { return [] }
  rooms = stays.get_all(Set.of(@bills.flat_map(bill => bill.stays)).keys())
  if not (@bills.size <= rooms.size <= max_rooms) { return [] }

  readings = List.filled_by(rooms.size, at => itemize.slots(basis, @span, rooms[at..at + 1]))
  shared = shared_nights(readings)
  var choices = List<List<Pairing>>()
  for bill in @bills {
    var pairings = List<Pairing>()
    for room, (id, _) in rooms {
      if bill.stays.has(id) {
        pairings.push(Pairing(bill, room, readings[room], shared, settle))
      }
    }

    whole = itemize.slots(basis, @span, rooms.filter(((id, _)) => bill.stays.has(id)))
    if is_for_all(whole, bill.line.commission, pairings) { return [] }
    choices.push(pairings)
  }

  has_other_dates = rooms.map(((_, stay)) => not stay.is_booked_for(@span))
  best = ways(choices).min_by(way => score(choices, way, has_other_dates)) else return []
  List.filled_by(@bills.size, line => (@bills[line].at, readings[choices[line][best[line]].room]))
}

fn shared_nights(readings: [List<Slot>]) -> Set<RoomNight> {
  var seen = Set<RoomNight>(), shared = Set<RoomNight>()
  for reading in readings {
    for slot in reading {
      :night(night) = slot.subject else continue
      key = (night.room, night.date)
      if seen.has(key) { shared.add(key) } else { seen.add(key) }
    }
  }

  shared
}

fn Pairing.new(
  bill: Bill,
  room: Int,
  reading: [Slot],
  shared: Set<RoomNight>,
  settle: fn(Entry) -> Item,
) -> Pairing {
  var disputed = Money(bill.line.commission), shared_payments = Map<RoomNight, Money>()
  for entry in itemize.entries(bill.at + 1, bill.line, reading) {
    item = settle(entry)
    disputed -= item.accepted
    if item.pays_for() is some(night) and shared.has(night) {
      shared_payments[night] = item.accepted
    }
  }

  Pairing {
    room,
    unregistered_dates: itemize.unregistered_dates(reading),
    distance: shares.distance_from_nearest_set(
      reading.map(slot => slot.clue),
      bill.line.commission,
    ),
    disputed,
    shared_payments,
  }
}

// Whether the amount is nearer to all the rooms for all the dates than to any one room. If it's as
// near, the dates decide, since a change of room may have been entered as a second stay.
fn is_for_all(whole: [Slot], amount: Money, pairings: [Pairing]) -> Bool {
  distance = shares.distance_from_every_night(whole.map(slot => slot.clue), amount)
  nearness = (distance, itemize.unregistered_dates(whole))
  pairings.all(pairing => nearness < (pairing.distance, pairing.unregistered_dates))
}

// Every way to give each line a different room.
fn ways(choices: [List<Pairing>]) -> List<Way> {
  var found: List<Way> = [[]]
  for pairings in choices {
    var longer = List<Way>()
    for way in found {
      for at, pairing in pairings {
        if not takes(choices, way, pairing.room) { longer.push(way + [at]) }
      }
    }

    found = longer
  }

  found
}

fn takes(choices: [List<Pairing>], way: Way, room: Int) -> Bool {
  for line, at in way {
    if choices[line][at].room == room { return true }
  }

  false
}

// Lower is better: rooms that have the lines' dates, then the nearest in total, then the least to
// dispute, and then the least to dispute of the first line, the second and so on. A tie after that
// leaves a room that was booked for other dates, which may have a line of its own.
fn score(
  choices: [List<Pairing>],
  way: Way,
  has_other_dates: [Bool],
) -> (Int, Int, Money, List<Money>, Int) {
  var unregistered_dates = 0, distance = 0, other_dates = 0
  var disputed = List<Money>(), paid = Set<RoomNight>()
  for line, at in way {
    pairing = choices[line][at]
    unregistered_dates += pairing.unregistered_dates
    distance += pairing.distance
    if has_other_dates[pairing.room] { other_dates += 1 }
    disputed.push(pairing.disputed)
    for night, amount in pairing.shared_payments {
      if paid.has(night) { disputed[line] += amount } else { paid.add(night) }
    }
  }

  (unregistered_dates, distance, disputed.sum(), disputed, other_dates)
}
