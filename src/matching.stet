// A line doesn't name its room. So a booking's lines that have the same dates are matched to its
// rooms together, since the room that suits one line best may be the only one that suits another.
// Lines that this doesn't cover choose their rooms one at a time, in room_choice.stet.
part proofs/matching

import graph { UnionFind }
import time { Date, YearMonth }
import ./commission { Basis }
import ./dates { Span }
import ./itemize { Slot }
import ./ledger { Ledger, Paid }
import ./links { Link, shares_a_stay }
import ./money { Money }
import ./register { Booking, StayRow, Stays }
import ./settlement { RoomNight, StayNight }
import ./shares
import ./statement { Line }

// Every way is tried, and six rooms have 720.
const max_rooms = 6

type Position = Int where 0 <= it < statement.max_lines

// A line that needs a room: its position in the statement, and the stays that it's linked to.
data Bill { at: Position, line: Line, stays: List<Text> }

// A booking's lines that have the same dates, in the file's order.
pub type Group { pub readonly span: Span, bills: List<Bill> }

pub fn Group.size(self) -> Int { @bills.size }

// Returns each group under the position of its first line.
pub fn groups(lines: [Line], links: [Link]) -> Map<Int, Group> {
  proved require links.size == lines.size
  claim every _, group in result { group.is_of(lines, links) }
  claim every first, group in result {
    group.has(first) and every bill in group.bills { first <= bill.at }
  }

  claim are_apart(result)

  // Charges with the same dates and a stay in common are in one group.
  claim every one in 0..lines.size {
    every other in 0..lines.size {
      if are_one_booking(lines, links, one, other) {
        any _, group in result { group.has(one) and group.has(other) }
      }
    }
  }

  var joined = join_bookings(lines, links), found = Map<Int, Group>()
  spec roots = joined
  for at, line in lines {
    invariant joined.has_same_roots(roots)
    invariant every i in 0..at {
      if is_charge(lines, i) {
        found.get(roots.smallest_in_set(i)) is some(group) and group.has(i)
      }
    }

    invariant every first, group in found {
      group.has(first) and every bill in group.bills { first <= bill.at }
    }

    invariant every first, group in found {
      is_charge(lines, first)
        and lines[first].span == some(group.span)
        and group.is_of(lines, links)
        and every bill in group.bills { bill.at < at and roots.smallest_in_set(bill.at) == first }
    }

    span = line.span else continue
    if line.commission <= 0 { continue }
    edit group = found.get_or_insert(joined.find(at), Group { span, bills: [] })
    prove every bill in group.bills { shares_a_stay(links, bill.at) and shares_a_stay(links, at) }
    group.bills.push(Bill { at, line, stays: links[at].stays })
    prove group.is_of(lines, links)
  }

  found
}

// Lines are one booking's if they have a stay in common, since a link by hand may have only some of
// its rooms.
fn join_bookings(lines: [Line], links: [Link]) -> UnionFind {
  proved require links.size == lines.size
  claim joins_only_rivals(result, lines, links)
  claim every one in 0..lines.size {
    every other in 0..lines.size {
      if are_one_booking(lines, links, one, other) {
        result.smallest_in_set(one) == result.smallest_in_set(other)
      }
    }
  }

  var joined = UnionFind(), first_line = Map<(Text, Span), Int>()
  for at, line in lines {
    invariant every i in 0..at {
      if is_charge(lines, i) and lines[i].span is some(dates) {
        every id in links[i].stays { is_joined(joined, first_line, id, dates, i) }
      }
    }

    span = line.span else continue
    if line.commission <= 0 { continue }
    for done, id in links[at].stays {
      invariant every i in 0..at {
        if is_charge(lines, i) and lines[i].span is some(dates) {
          every stay in links[i].stays { is_joined(joined, first_line, stay, dates, i) }
        }
      }

      invariant every stay in links[at].stays[..done] {
        is_joined(joined, first_line, stay, span, at)
      }

      invariant every (stay, dates), first in first_line {
        is_charge(lines, first)
          and links[first].stays.has(stay)
          and lines[first].span == some(dates)
      }

      first = first_line.get_or_insert((id, span), at)
      prove is_charge(lines, first) and links[first].stays.has(id)
      prove first == at or are_rivals(lines, links, first, at)
      _ = joined.union(first, at)
    }
  }

  joined
}

// The stays that any of its lines is linked to.
fn Group.rooms(self, stays: Stays) -> List<StayRow> {
  claim result.all_distinct(room => room.0)
  claim every (id, stay) in result { stays.row(id) == some(stay) }
  claim every bill in @bills {
    every id in bill.stays {
      stays.row(id) is none or any room in result { room.0 == id }
    }
  }

  itemize.rooms_of(stays, Set.of(@bills.flat_map(bill => bill.stays)).keys())
}

// Returns each line's position, and its room's nights, or nothing if the lines are to be matched
// one at a time. `paid` has what the statement pays for before the group's first line.
pub fn Group.match_rooms(
  self,
  basis: Basis,
  stays: Stays,
  ledger: Ledger,
  paid: Paid,
) -> List<(Int, List<Slot>)> {
  claim result.size == 0 or result.size == @bills.size >= 2

  // Each line gets one of the rooms that it's linked to.
  claim every i, (at, reading) in result {
    at == @bills[i].at and itemize.reads_one_of(reading, basis, @span, stays, @bills[i].stays)
  }

  claim every at: Int {
    if result.size > 0 and @has(at) {
      any (position, _) in result { position == at }
    }
  }

  // No two lines get the same room.
  claim every i in 0..result.size {
    every j in 0..i { have_no_stay_in_common(result[j].1, result[i].1) }
  }

  // Lines for exactly what different rooms owe are matched so that nothing is disputed.
  claim every billed: List<StayRow> {
    if @bills_exactly(billed, basis, stays, ledger)
        and every night in paid.nights { not @has_room_night(billed, night) } {
      result.size == @bills.size
        and every i, (at, reading) in result { is_payable_as(at, @bills[i].line, reading, ledger) }
    }
  }

  if @bills.size < 2 or @bills.any(bill => bill.stays.size > max_rooms) { return [] }
  rooms = @rooms(stays)
  if not (@bills.size <= rooms.size <= max_rooms) { return [] }

  readings = itemize.slots_by_room(basis, @span, rooms)
  choices = @choices(rooms, readings, basis.month, ledger, paid)
  proof @exact_lines_have_a_way(choices, rooms, readings, basis, stays, ledger, paid)
  (best, its_score) = best_way(choices) else return []
  if its_score.is_inexact and @has_line_for_all(choices, rooms, basis) { return [] }

  proof @way_gives_each_line_a_room(best, choices, rooms, readings, basis, stays, ledger, paid)
  List.filled_by(@bills.size, line => {
    (@bills[line].at, readings[choices[line][best[line]].room_index])
  })
}

// For each line, a pairing with each of the rooms that it's linked to.
fn Group.choices(
  self,
  rooms: [StayRow],
  readings: [List<Slot>],
  month: YearMonth,
  ledger: Ledger,
  paid: Paid,
) -> List<List<Pairing>> {
  proved require every reading in readings {
    every slot in reading { slot.is_measured(month) }
  }

  claim @has_choices(result, rooms, readings, month, ledger, paid)

  shared = shared_nights(readings)
  var choices = List<List<Pairing>>()
  for line, bill in @bills {
    invariant choices.size == line

    var pairings = List<Pairing>()
    for at, (id, stay) in rooms {
      if bill.stays.has(id) {
        has_other_dates = not stay.is_booked_for(@span)
        pairings.push(Pairing(bill, at, has_other_dates, readings[at], shared, month, ledger, paid))
      }
    }

    prove are_choices(pairings, bill, rooms, readings, month, ledger, paid)
    choices.push(pairings)
  }

  choices
}

fn shared_nights(readings: [List<Slot>]) -> Set<RoomNight> {
  var seen = Set<RoomNight>(), shared = Set<RoomNight>()
  for reading in readings {
    for slot in reading {
      :night(night) = slot.subject else continue
      key = (night.room, night.date)
      if seen.has(key) { shared.add(key) } else { seen.add(key) }
    }
  }

  shared
}

// A date on which only that many more of a booking's rooms may be paid for.
data QuotaNight { booking: Booking, date: Date, rooms_left: Int }

// What comes of reading a line as one room's, if the group's other lines pay for none of its
// nights.
type Pairing {
  // The room's position in `Group.rooms`.
  room_index: Int,
  has_other_dates: Bool,
  unregistered_dates: Int,

  // How many cents the line is from the nearest of the room's sets.
  distance: Int,
  disputed: Money,

  // The nights that it pays for out of a quota, which the other lines may use up.
  quota_nights: List<QuotaNight>,

  // What it pays for room nights that another of the booking's stays has too, as when a room was
  // cancelled and then booked again.
  shared_payments: Map<RoomNight, Money>,
}
  claim @unregistered_dates >= 0 and @distance >= 0 and @disputed >= 0
  claim every _, amount in @shared_payments { amount >= 0 }

fn Pairing.new(
  bill: Bill,
  room_index: Int,
  has_other_dates: Bool,
  reading: [Slot],
  shared: Set<RoomNight>,
  month: YearMonth,
  ledger: Ledger,
  paid: Paid,
) -> Pairing {
  proved require every slot in reading { slot.is_measured(month) }
  claim result.room_index == room_index and result.describes(bill, reading, month, ledger, paid)

  var disputed = Money(bill.line.commission), shared_payments = Map<RoomNight, Money>()
  var quota_nights = List<QuotaNight>()
  entries = itemize.entries(bill.at + 1, bill.line, reading)
  spec is_right = is_exact_for_slots(bill.line, reading, month, ledger)
    and every night in paid.nights { not has_room_night(reading, night) }
  prove every entry in entries {
    if entry.subject is :night(night) { has_room_night(reading, (night.room, night.date)) }
  }

  prove if is_right {
    every entry in entries { entry.is_payable(ledger) }
  }

  for at, entry in entries {
    invariant disputed >= bill.line.commission - entries[..at].sum(it => it.billed)
    invariant disputed > bill.line.commission - entries[..at].sum(it => it.billed)
      or quota_nights.size > 0
      or every i in 0..at { entries[i].is_payable(ledger) }
    invariant if is_right {
      disputed == bill.line.commission - entries[..at].sum(it => it.billed)
        and quota_nights.size == 0
    }

    invariant quota_nights.size == 0 or not has_no_quota(reading, ledger)
    invariant every night, amount in shared_payments {
      amount >= 0 and has_room_night(reading, night)
    }

    item = settlement.settle_one(entry, month, ledger, paid)
    disputed -= item.accepted
    if item.accepted > 0 and entry.subject is :night(night) and ledger.quota(night) is some(quota) {
      quota_nights.push(QuotaNight {
        booking: quota.booking,
        date: night.date,
        rooms_left: paid.rooms_left(quota, night.date),
      })
    }

    if item.pays_for() is some(night) and shared.has(night) {
      shared_payments[night] = item.accepted
    }
  }

  Pairing {
    room_index,
    has_other_dates,
    unregistered_dates: itemize.unregistered_dates(reading),
    distance: shares.distance_from_nearest_set(
      reading.map(slot => slot.clue),
      bill.line.commission,
    ),
    disputed,
    quota_nights,
    shared_payments,
  }
}

fn Group.has_line_for_all(self, choices: [List<Pairing>], rooms: [StayRow], basis: Basis) -> Bool {
  for line, bill in @bills {
    whole = itemize.slots(basis, @span, rooms.filter(((id, _)) => bill.stays.has(id)))
    if is_for_all(whole, bill.line.commission, choices[line]) { return true }
  }

  false
}

// Whether the amount is nearer to all the rooms for all the dates than to any one room. If it's as
// near, the dates decide, since a change of room may have been entered as a second stay.
fn is_for_all(whole: [Slot], amount: Money, pairings: [Pairing]) -> Bool {
  claim every pairing in pairings {
    if pairing.is_flawless() and pairing.unregistered_dates == 0 { not result }
  }

  distance = shares.distance_from_every_night(whole.map(slot => slot.clue), amount)
  nearness = (distance, itemize.unregistered_dates(whole))
  pairings.all(pairing => nearness < (pairing.distance, pairing.unregistered_dates))
}

// For each line so far, the position of its pairing among its choices.
type Way = List<Int>

// Every way to give each line a different room.
fn ways(choices: [List<Pairing>]) -> List<Way> {
  claim every way in result { is_way(choices, way, choices.size) }
  claim every way: Way {
    if is_way(choices, way, choices.size) { result.has(way) }
  }

  var found: List<Way> = [[]]
  for line, pairings in choices {
    invariant every way in found { is_way(choices, way, line) }
    invariant every way: Way {
      if is_way(choices, way, line) { found.has(way) }
    }

    var longer = List<Way>()
    for done, way in found {
      invariant every it: Way {
        if is_way(choices, it, line + 1) and found[..done].has(it[..line]) { longer.has(it) }
      }

      for at, pairing in pairings {
        invariant every it: Way {
          if is_way(choices, it, line + 1)
              and (found[..done].has(it[..line]) or (it[..line] == way and it[line] < at)) {
            longer.has(it)
          }
        }

        if not takes(choices, way, pairing.room_index) { longer.push(way + [at]) }
      }
    }

    found = longer
  }

  found
}

fn takes(choices: [List<Pairing>], way: Way, room_index: Int) -> Bool {
  proved require is_way(choices, way, way.size)
  claim result == any line in 0..way.size { choices[line][way[line]].room_index == room_index }

  for line, at in way {
    if choices[line][at].room_index == room_index { return true }
  }

  false
}

fn best_way(choices: [List<Pairing>]) -> (Way, Score)? {
  claim if result is some((best, _)) { is_way(choices, best, choices.size) }

  // If there's any way then one is chosen. No other is nearer, unless that has a flaw and this is
  // exact.
  claim every other: Way {
    if is_way(choices, other, choices.size) {
      result is some((best, _))
        and ((has_exact_lines(choices, best) and not is_flawless(choices, other))
          or total_unregistered(choices, best) < total_unregistered(choices, other)
          or (total_unregistered(choices, best) == total_unregistered(choices, other)
            and total_distance(choices, best) <= total_distance(choices, other)))
    }
  }

  claim every other: Way {
    if is_unbeatable(choices, other) {
      result is some((best, its_score))
        and disputes_nothing(choices, best)
        and not its_score.is_inexact
    }
  }

  all = ways(choices)
  scores = all.map(way => score(choices, way))
  at = try scores.find_min_by(it => it)
  spec lowest = scores[at]
  prove every other: Way {
    if is_unbeatable(choices, other) {
      not lowest.is_inexact and lowest.distance == 0 and lowest.disputed == 0
    }
  }

  prove every other: Way {
    if is_unbeatable(choices, other) { lowest.quota_nights == 0 }
  }

  (all[at], scores[at])
}

// How well a way fits the lines. Its fields are compared from first to last. Lower is better, and
// false is lower than true.
data Score is Ordered {
  // An exact way bills each room just what it owes, and has nothing to dispute.
  is_inexact: Bool,
  unregistered_dates: Int,
  distance: Int,
  disputed: Money,

  // Together, the lines could bill more of these than their booking has left.
  quota_nights: Int,

  // If as much is disputed either way, the earlier lines are the ones that are paid.
  disputed_by_line: List<Money>,

  // A room that was booked for other dates may have a line of its own, so it's best left for that.
  rooms_with_other_dates: Int,
}

fn score(choices: [List<Pairing>], way: Way) -> Score {
  proved require is_way(choices, way, choices.size)
  claim result.unregistered_dates == total_unregistered(choices, way)
    and result.distance == total_distance(choices, way)
  claim result.unregistered_dates >= 0
    and result.distance >= 0
    and result.disputed >= 0
    and result.quota_nights >= 0
    and (result.disputed > 0 or result.quota_nights > 0 or disputes_nothing(choices, way))
  claim if is_flawless(choices, way) { not result.is_inexact and result.quota_nights == 0 }
  claim result.is_inexact or (result.disputed == 0 and has_exact_lines(choices, way))
  claim if draw_on_no_quota(choices) {
    result.quota_nights == 0
  } else if is_unbeatable(choices, way) {
    result.unregistered_dates == 0
  }

  var unregistered_dates = 0, distance = 0, quota_nights = 0, rooms_with_other_dates = 0
  var disputed = List<Money>(), paid = Set<RoomNight>()
  for line, at in way {
    invariant unregistered_dates
      == range_list(0, line).sum(i => choices[i][way[i]].unregistered_dates)
    invariant distance == range_list(0, line).sum(i => choices[i][way[i]].distance)
    invariant unregistered_dates >= 0 and distance >= 0 and quota_nights >= 0
    invariant every i in 0..line { choices[i][way[i]].quota_nights.size <= quota_nights }
    invariant if draw_on_no_quota(choices) {
      quota_nights == 0
    } else if is_unbeatable(choices, way) {
      unregistered_dates == 0
    }

    invariant disputed.size == line
      and every i in 0..line { disputed[i] >= choices[i][way[i]].disputed >= 0 }
    invariant if is_flawless(choices, way) {
      distance == 0 and quota_nights == 0 and every amount in disputed { amount == 0 }
    }

    invariant every night in paid {
      any i in 0..line { choices[i][way[i]].shared_payments.has(night) }
    }

    pairing = choices[line][at]
    unregistered_dates += pairing.unregistered_dates
    distance += pairing.distance
    quota_nights += pairing.quota_nights.size
    if pairing.has_other_dates { rooms_with_other_dates += 1 }
    disputed.push(pairing.disputed)
    for night, amount in pairing.shared_payments {
      invariant disputed.size == line + 1
        and every i in 0..line + 1 { disputed[i] >= choices[i][way[i]].disputed >= 0 }
      invariant if is_flawless(choices, way) {
        every it in disputed { it == 0 }
      }

      invariant every it in paid {
        (pairing.shared_payments.has(it) and not _rest.has(it))
          or any i in 0..line { choices[i][way[i]].shared_payments.has(it) }
      }

      if paid.has(night) { disputed[line] += amount } else { paid.add(night) }
    }
  }

  is_inexact =
    distance > 0 or disputed.sum() > 0 or (quota_nights > 0 and overruns_a_quota(choices, way))
  Score {
    is_inexact,
    unregistered_dates,
    distance,
    disputed: disputed.sum(),
    quota_nights,
    disputed_by_line: disputed,
    rooms_with_other_dates,
  }
}

// Whether the lines together bill more rooms on some date than their booking has left.
fn overruns_a_quota(choices: [List<Pairing>], way: Way) -> Bool {
  var drawn = Map<QuotaNight, Int>()
  for line, at in way {
    for night in choices[line][at].quota_nights { drawn.increment(night) }
  }

  drawn.any((night, rooms) => rooms > night.rooms_left)
}

// The rest is what the claims say of groups, pairings and ways.

// Its bills are charges on the statement, with its dates and their own links.
pub spec fn Group.is_of(self, lines: [Line], links: [Link]) -> Bool {
  every bill in @bills {
    0 <= bill.at < min(lines.size, links.size)
      and bill.line == lines[bill.at]
      and bill.line.commission > 0
      and bill.line.span == some(@span)
      and bill.stays == links[bill.at].stays
      and (@bills.size == 1 or shares_a_stay(links, bill.at))
  }
}

pub spec fn Group.has(self, at: Int) -> Bool {
  any bill in @bills { bill.at == at }
}

spec fn is_charge(lines: [Line], at: Int) -> Bool {
  0 <= at < lines.size and lines[at].commission > 0 and lines[at].span is not none
}

// No line is in two groups.
pub spec fn are_apart(found: Map<Int, Group>) -> Bool {
  every first, group in found {
    every other, rival in found {
      first == other or every bill in group.bills { not rival.has(bill.at) }
    }
  }
}

spec fn are_one_booking(lines: [Line], links: [Link], one: Int, other: Int) -> Bool {
  links.size == lines.size
    and is_charge(lines, one)
    and is_charge(lines, other)
    and lines[one].span == lines[other].span
    and any id in links[one].stays { links[other].stays.has(id) }
}

spec fn Pairing.is_flawless(self) -> Bool {
  @distance == 0 and @disputed == 0 and @quota_nights.size == 0
}

// The line is for exactly what the room owes and hasn't paid.
pub spec fn is_exact_for_slots(
  line: Line,
  reading: [Slot],
  month: YearMonth,
  ledger: Ledger,
) -> Bool {
  opaque
  any within: YearMonth? {
    itemize.bills_what_is_owed(reading, line.commission, month, within)
      and itemize.is_unpaid(reading, within, ledger)
  }
}

// Read this way, the line at that position asks for nothing that's to be disputed.
pub spec fn is_payable_as(at: Int, line: Line, reading: [Slot], ledger: Ledger) -> Bool {
  opaque
  0 <= at < statement.max_lines
    and itemize.entries(at + 1, line, reading) returns _
    and every entry in itemize.entries(at + 1, line, reading) { entry.is_payable(ledger) }
}

pub spec fn has_room_night(reading: [Slot], night: RoomNight) -> Bool {
  any slot in reading {
    slot.subject is :night(found) and (found.room, found.date) == night
  }
}

spec fn have_no_stay_in_common(one: [Slot], other: [Slot]) -> Bool {
  every a in one {
    every b in other {
      if a.subject is :night(first) and b.subject is :night(second) { first.stay != second.stay }
    }
  }
}

// Two stays may have the same room, as when one was cancelled and then booked again.
spec fn share_no_room_night(one: [Slot], other: [Slot]) -> Bool {
  every night: RoomNight {
    not (has_room_night(one, night) and has_room_night(other, night))
  }
}

spec fn has_every_date(reading: [Slot]) -> Bool {
  every slot in reading { slot.subject is :night(_) }
}

// On none of its dates was its booking paid for a room that no longer carries commission.
spec fn Group.has_no_quota(self, ledger: Ledger) -> Bool {
  every bill in @bills {
    every night: StayNight {
      if bill.stays.has(night.stay) and @span.has(night.date) { ledger.quota(night) is none }
    }
  }
}

// Its lines are few enough to match together, and are for exactly what the `billed` rooms owe, one
// each. If they lack some of the dates, no room has a quota on those either.
pub spec fn Group.bills_exactly(
  self,
  billed: [StayRow],
  basis: Basis,
  stays: Stays,
  ledger: Ledger,
) -> Bool {
  opaque
  billed.size == @bills.size
    and 2 <= @bills.size <= @rooms(stays).size <= 6
    and (@has_no_quota(ledger)
      or every room in billed { has_every_date(itemize.slots(basis, @span, [room])) })
    and every i, (id, stay) in billed {
      @bills[i].stays.size <= 6
        and @bills[i].stays.has(id)
        and stays.row(id) == some(stay)
        and is_exact_for_slots(
          @bills[i].line,
          itemize.slots(basis, @span, [billed[i]]),
          basis.month,
          ledger,
        )
        and every j in 0..i {
          billed[j].0 != id
            and share_no_room_night(
              itemize.slots(basis, @span, [billed[j]]),
              itemize.slots(basis, @span, [billed[i]]),
            )
        }
    }
}

pub spec fn Group.has_room_night(self, billed: [StayRow], night: RoomNight) -> Bool {
  @span.has(night.1) and any (_, stay) in billed { stay.night_on(night.1)?.room == some(night.0) }
}

// It gives each of the first `lines` lines one of its choices, and no two of them the same room.
spec fn is_way(choices: [List<Pairing>], way: [Int], lines: Int) -> Bool {
  way.size == lines <= choices.size
    and (every line in 0..lines { 0 <= way[line] < choices[line].size })
    and every line in 0..lines {
      every earlier in 0..line {
        choices[earlier][way[earlier]].room_index != choices[line][way[line]].room_index
      }
    }
}

spec fn total_unregistered(choices: [List<Pairing>], way: [Int]) -> Int {
  range_list(0, way.size).sum(line => choices[line][way[line]].unregistered_dates)
}

spec fn total_distance(choices: [List<Pairing>], way: [Int]) -> Int {
  range_list(0, way.size).sum(line => choices[line][way[line]].distance)
}

// Each line fits its room exactly, and no two of them pay for the same room night.
spec fn is_flawless(choices: [List<Pairing>], way: [Int]) -> Bool {
  is_way(choices, way, choices.size) and every line in 0..way.size {
    choices[line][way[line]].is_flawless() and every earlier in 0..line {
      every night, _ in choices[line][way[line]].shared_payments {
        not choices[earlier][way[earlier]].shared_payments.has(night)
      }
    }
  }
}

spec fn disputes_nothing(choices: [List<Pairing>], way: [Int]) -> Bool {
  is_way(choices, way, choices.size) and every line in 0..way.size {
    choices[line][way[line]].disputed == 0 and choices[line][way[line]].quota_nights.size == 0
  }
}

spec fn draw_on_no_quota(choices: [List<Pairing>]) -> Bool {
  every pairings in choices {
    every pairing in pairings { pairing.quota_nights.size == 0 }
  }
}

// It's flawless, and no way that draws on a quota can come before it by having more of the dates.
spec fn is_unbeatable(choices: [List<Pairing>], way: [Int]) -> Bool {
  is_flawless(choices, way)
    and (draw_on_no_quota(choices)
      or every line in 0..way.size { choices[line][way[line]].unregistered_dates == 0 })
}

// Each line is for exactly one of its room's sets, and would be paid in full by itself.
spec fn has_exact_lines(choices: [List<Pairing>], way: [Int]) -> Bool {
  is_way(choices, way, choices.size)
    and total_distance(choices, way) == 0
    and every line in 0..way.size { choices[line][way[line]].disputed == 0 }
}
