// A line doesn't name its room. So a booking's lines that have the same dates are matched to its
// rooms together, since the room that suits one line best may be the only one that suits another.
import graph { UnionFind }
import ./commission { Basis }
import ./dates { Span }
import ./itemize { Slot }
import ./links { Link, shares_a_stay }
import ./money { Money }
import ./register { Stays }
import ./settlement { Entry, Item, RoomNight }
import ./shares
import ./statement { Line }

// Every way is tried, and six rooms have 720.
const max_rooms = 6

// A line that needs a room: its position in the statement, and the stays that it's linked to.
data Bill { at: Int, line: Line, stays: List<Text> }

// A booking's lines that have the same dates, in the file's order.
pub type Group { span: Span, bills: List<Bill> }

pub fn Group.size(self) -> Int { @bills.size }

// Its bills are charges on the statement, with its dates and their own links.
pub spec fn Group.is_of(self, lines: [Line], links: [Link]) -> Bool {
  every bill in @bills {
    0 <= bill.at < min(lines.size, links.size)
      and bill.line == lines[bill.at]
      and bill.line.commission > 0
      and bill.line.span == some(@span)
      and bill.stays == links[bill.at].stays
      and (@bills.size == 1 or shares_a_stay(links, bill.at))
  }
}

pub spec fn Group.has(self, at: Int) -> Bool {
  any bill in @bills { bill.at == at }
}

spec fn is_charge(lines: [Line], at: Int) -> Bool {
  0 <= at < lines.size and lines[at].commission > 0 and lines[at].span is not none
}

// They're charges with the same dates, and each has a stay in common with another line.
spec fn are_rivals(lines: [Line], links: [Link], one: Int, other: Int) -> Bool {
  is_charge(lines, one)
    and is_charge(lines, other)
    and lines[one].span == lines[other].span
    and shares_a_stay(links, one)
    and shares_a_stay(links, other)
}

spec fn joins_only_rivals(joined: UnionFind, lines: [Line], links: [Link]) -> Bool {
  every at in 0..lines.size {
    first = joined.smallest_in_set(at)
    first == at or (are_rivals(lines, links, first, at) and joined.smallest_in_set(first) == first)
  }
}

// Returns each group under the position of its first line.
pub fn groups(lines: [Line], links: [Link]) -> Map<Int, Group> {
  proved require links.size == lines.size
  claim every _, group in result { group.is_of(lines, links) }

  var joined = join_bookings(lines, links), found = Map<Int, Group>()
  spec roots = joined
  for at, line in lines {
    invariant joined.has_same_roots(roots)
    invariant every first, group in found {
      is_charge(lines, first)
        and lines[first].span == some(group.span)
        and group.is_of(lines, links)
        and every bill in group.bills { bill.at < at and roots.smallest_in_set(bill.at) == first }
    }

    span = line.span else continue
    if line.commission <= 0 { continue }
    edit group = found.get_or_insert(joined.find(at), Group { span, bills: [] })
    prove every bill in group.bills { shares_a_stay(links, bill.at) and shares_a_stay(links, at) }
    group.bills.push(Bill { at, line, stays: links[at].stays })
    prove group.is_of(lines, links)
  }

  found
}

// Lines are one booking's if they have a stay in common, since a link by name or by hand may have
// only some of its rooms.
fn join_bookings(lines: [Line], links: [Link]) -> UnionFind {
  proved require links.size == lines.size
  claim joins_only_rivals(result, lines, links)

  var joined = UnionFind(), first_line = Map<(Text, Span), Int>()
  for at, line in lines {
    invariant every (id, span), first in first_line {
      is_charge(lines, first) and links[first].stays.has(id) and lines[first].span == some(span)
    }

    invariant joins_only_rivals(joined, lines, links)

    span = line.span else continue
    if line.commission <= 0 { continue }
    for id in links[at].stays {
      invariant every (stay, dates), first in first_line {
        is_charge(lines, first)
          and links[first].stays.has(stay)
          and lines[first].span == some(dates)
      }

      invariant joins_only_rivals(joined, lines, links)

      first = first_line.get_or_insert((id, span), at)
      prove is_charge(lines, first) and links[first].stays.has(id)
      prove first == at or are_rivals(lines, links, first, at)
      _ = joined.union(first, at)
    }
  }

  joined
}

// What comes of reading a line as one room's, if the group's other lines pay for none of its
// nights.
type Pairing {
  room: Int,
  unregistered_dates: Int,
  distance: Int,
  disputed: Money,

  // What it pays for room nights that another of the booking's stays has too, as when a room was
  // cancelled and then booked again.
  shared_payments: Map<RoomNight, Money>,
}

// For each line so far, the position of its pairing among its choices.
type Way = List<Int>

spec fn is_for_stay(reading: [Slot], id: Str) -> Bool {
  every slot in reading {
    if slot.subject is :night(night) { night.stay == id }
  }
}

spec fn have_no_stay_in_common(one: [Slot], other: [Slot]) -> Bool {
  every a in one {
    every b in other {
      if a.subject is :night(first) and b.subject is :night(second) { first.stay != second.stay }
    }
  }
}

// Returns each line's position, and its room's nights, or nothing if the rule doesn't cover the
// group. `settle` says what would be paid for an entry that came before them all.
pub fn Group.match_rooms(
  self,
  basis: Basis,
  stays: Stays,
  settle: fn(Entry) -> Item,
) -> List<(Int, List<Slot>)> {
  claim result.size == 0 or result.size == @bills.size >= 2

  // Each line gets one of the rooms that it's linked to.
  claim every i, (at, reading) in result {
    at == @bills[i].at and itemize.reads_one_of(reading, basis, @span, stays, @bills[i].stays)
  }

  // No two lines get the same room.
  claim every i in 0..result.size {
    every j in 0..i { have_no_stay_in_common(result[j].1, result[i].1) }
  }

  if @bills.size < 2 or @bills.any(bill => bill.stays.size > max_rooms) { return [] }
  rooms = itemize.rooms_of(stays, Set.of(@bills.flat_map(bill => bill.stays)).keys())
  if not (@bills.size <= rooms.size <= max_rooms) { return [] }

  readings = List.filled_by(rooms.size, at => itemize.slots(basis, @span, rooms[at..at + 1]))
  prove every at in 0..rooms.size {
    itemize.is_reading(readings[at], basis, @span, [rooms[at]])
  } by {
    prove rooms[at..at + 1] == [rooms[at]]
  }

  prove every at in 0..rooms.size { is_for_stay(readings[at], rooms[at].0) }
  prove rooms.all_distinct(room => room.0)
  shared = shared_nights(readings)
  var choices = List<List<Pairing>>()
  for line, bill in @bills {
    invariant choices.size == line
    invariant every i in 0..line {
      every pairing in choices[i] {
        0 <= pairing.room < rooms.size and @bills[i].stays.has(rooms[pairing.room].0)
      }
    }

    var pairings = List<Pairing>()
    for room, (id, _) in rooms {
      invariant every pairing in pairings {
        0 <= pairing.room < rooms.size and bill.stays.has(rooms[pairing.room].0)
      }

      if bill.stays.has(id) {
        pairings.push(Pairing(bill, room, readings[room], shared, settle))
      }
    }

    whole = itemize.slots(basis, @span, rooms.filter(((id, _)) => bill.stays.has(id)))
    if is_for_all(whole, bill.line.commission, pairings) { return [] }
    choices.push(pairings)
  }

  has_other_dates = rooms.map(((_, stay)) => not stay.is_booked_for(@span))
  best = best_way(choices, has_other_dates) else return []
  taken = List.filled_by(@bills.size, line => choices[line][best[line]].room)
  prove every i in 0..@bills.size {
    0 <= taken[i] < rooms.size and @bills[i].stays.has(rooms[taken[i]].0)
  }

  prove every i in 0..@bills.size {
    itemize.reads_one_of(readings[taken[i]], basis, @span, stays, @bills[i].stays)
  }

  prove every i in 0..@bills.size {
    every j in 0..i { rooms[taken[j]].0 != rooms[taken[i]].0 }
  }

  prove every i in 0..@bills.size {
    every j in 0..i {
      have_no_stay_in_common(readings[taken[j]], readings[taken[i]])
    }
  }

  List.filled_by(@bills.size, line => (@bills[line].at, readings[taken[line]]))
}

fn shared_nights(readings: [List<Slot>]) -> Set<RoomNight> {
  var seen = Set<RoomNight>(), shared = Set<RoomNight>()
  for reading in readings {
    for slot in reading {
      :night(night) = slot.subject else continue
      key = (night.room, night.date)
      if seen.has(key) { shared.add(key) } else { seen.add(key) }
    }
  }

  shared
}

fn Pairing.new(
  bill: Bill,
  room: Int,
  reading: [Slot],
  shared: Set<RoomNight>,
  settle: fn(Entry) -> Item,
) -> Pairing {
  claim result.room == room

  var disputed = Money(bill.line.commission), shared_payments = Map<RoomNight, Money>()
  for entry in itemize.entries(bill.at + 1, bill.line, reading) {
    item = settle(entry)
    disputed -= item.accepted
    if item.pays_for() is some(night) and shared.has(night) {
      shared_payments[night] = item.accepted
    }
  }

  Pairing {
    room,
    unregistered_dates: itemize.unregistered_dates(reading),
    distance: shares.distance_from_nearest_set(
      reading.map(slot => slot.clue),
      bill.line.commission,
    ),
    disputed,
    shared_payments,
  }
}

// Whether the amount is nearer to all the rooms for all the dates than to any one room. If it's as
// near, the dates decide, since a change of room may have been entered as a second stay.
fn is_for_all(whole: [Slot], amount: Money, pairings: [Pairing]) -> Bool {
  distance = shares.distance_from_every_night(whole.map(slot => slot.clue), amount)
  nearness = (distance, itemize.unregistered_dates(whole))
  pairings.all(pairing => nearness < (pairing.distance, pairing.unregistered_dates))
}

// It gives each of the first `lines` lines one of its choices, and no two of them the same room.
spec fn is_way(choices: [List<Pairing>], way: [Int], lines: Int) -> Bool {
  way.size == lines <= choices.size
    and (every line in 0..lines { 0 <= way[line] < choices[line].size })
    and every line in 0..lines {
      every earlier in 0..line {
        choices[earlier][way[earlier]].room != choices[line][way[line]].room
      }
    }
}

// Every way to give each line a different room.
fn ways(choices: [List<Pairing>]) -> List<Way> {
  claim every way in result { is_way(choices, way, choices.size) }
  claim every way: Way {
    if is_way(choices, way, choices.size) { result.has(way) }
  }

  var found: List<Way> = [[]]
  for line, pairings in choices {
    invariant every way in found { is_way(choices, way, line) }
    invariant every way: Way {
      if is_way(choices, way, line) { found.has(way) }
    }

    var longer = List<Way>()
    for done, way in found {
      invariant every it in longer { is_way(choices, it, line + 1) }
      invariant every it: Way {
        if is_way(choices, it, line + 1) and found[..done].has(it[..line]) { longer.has(it) }
      }

      for at, pairing in pairings {
        invariant every it in longer { is_way(choices, it, line + 1) }
        invariant every it: Way {
          if is_way(choices, it, line + 1)
              and (found[..done].has(it[..line]) or (it[..line] == way and it[line] < at)) {
            longer.has(it)
          }
        }

        if not takes(choices, way, pairing.room) { longer.push(way + [at]) }
      }
    }

    prove every it: Way {
      if is_way(choices, it, line + 1) { is_way(choices, it[..line], line) }
    }

    found = longer
  }

  found
}

fn takes(choices: [List<Pairing>], way: Way, room: Int) -> Bool {
  proved require is_way(choices, way, way.size)
  claim result == any line in 0..way.size { choices[line][way[line]].room == room }

  for line, at in way {
    if choices[line][at].room == room { return true }
  }

  false
}

spec fn total_unregistered(choices: [List<Pairing>], way: [Int]) -> Int {
  range_list(0, way.size).sum(line => choices[line][way[line]].unregistered_dates)
}

spec fn total_distance(choices: [List<Pairing>], way: [Int]) -> Int {
  range_list(0, way.size).sum(line => choices[line][way[line]].distance)
}

fn best_way(choices: [List<Pairing>], has_other_dates: [Bool]) -> Way? {
  claim if result is some(best) { is_way(choices, best, choices.size) }

  // If there's any way then one is chosen, and no other is nearer.
  claim every other: Way {
    if is_way(choices, other, choices.size) {
      result is some(best)
        and total_unregistered(choices, best) <= total_unregistered(choices, other)
        and (total_unregistered(choices, best) < total_unregistered(choices, other)
          or total_distance(choices, best) <= total_distance(choices, other))
    }
  }

  ways(choices).min_by(way => score(choices, way, has_other_dates))
}

// Lower is better: rooms that have the lines' dates, then the nearest in total, then the least to
// dispute, and then the least to dispute of the first line, the second and so on. A tie after that
// leaves a room that was booked for other dates, which may have a line of its own.
fn score(
  choices: [List<Pairing>],
  way: Way,
  has_other_dates: [Bool],
) -> (Int, Int, Money, List<Money>, Int) {
  claim result.0 == total_unregistered(choices, way) and result.1 == total_distance(choices, way)

  var unregistered_dates = 0, distance = 0, other_dates = 0
  var disputed = List<Money>(), paid = Set<RoomNight>()
  for line, at in way {
    invariant unregistered_dates
      == range_list(0, line).sum(i => choices[i][way[i]].unregistered_dates)
    invariant distance == range_list(0, line).sum(i => choices[i][way[i]].distance)

    pairing = choices[line][at]
    unregistered_dates += pairing.unregistered_dates
    distance += pairing.distance
    if has_other_dates[pairing.room] { other_dates += 1 }
    disputed.push(pairing.disputed)
    for night, amount in pairing.shared_payments {
      if paid.has(night) { disputed[line] += amount } else { paid.add(night) }
    }
  }

  (unregistered_dates, distance, disputed.sum(), disputed, other_dates)
}
