// The lemmas behind the claims in matching.stet, and the terms that only its proofs use.
part of matching

// They're charges with the same dates, and each has a stay in common with another line.
spec fn are_rivals(lines: [Line], links: [Link], one: Int, other: Int) -> Bool {
  is_charge(lines, one)
    and is_charge(lines, other)
    and lines[one].span == lines[other].span
    and shares_a_stay(links, one)
    and shares_a_stay(links, other)
}

spec fn joins_only_rivals(joined: UnionFind, lines: [Line], links: [Link]) -> Bool {
  every at in 0..lines.size {
    first = joined.smallest_in_set(at)
    first == at
      or (first < at
        and are_rivals(lines, links, first, at)
        and joined.smallest_in_set(first) == first)
  }
}

spec fn is_joined(
  joined: UnionFind,
  first_line: Map<(Text, Span), Int>,
  id: Text,
  span: Span,
  at: Int,
) -> Bool {
  first_line.get((id, span)) is some(first)
    and joined.smallest_in_set(first) == joined.smallest_in_set(at)
}

spec fn has_no_quota(reading: [Slot], ledger: Ledger) -> Bool {
  every slot in reading {
    if slot.subject is :night(night) { ledger.quota(night) is none }
  }
}

spec fn Pairing.describes(
  self,
  bill: Bill,
  reading: [Slot],
  month: YearMonth,
  ledger: Ledger,
  paid: Paid,
) -> Bool {
  opaque
  (@disputed != 0 or @quota_nights.size != 0 or is_payable_as(bill.at, bill.line, reading, ledger))
    and (every night, _ in @shared_payments { has_room_night(reading, night) })
    and (@unregistered_dates == 0 or not has_every_date(reading))
    and (@quota_nights.size == 0 or not has_no_quota(reading, ledger))
    and if is_exact_for_slots(bill.line, reading, month, ledger)
        and every night in paid.nights { not has_room_night(reading, night) } {
          @is_flawless()
        }
}

spec fn is_for_stay(reading: [Slot], id: Str) -> Bool {
  every slot in reading {
    if slot.subject is :night(night) { night.stay == id }
  }
}

// There's a pairing for each of the rooms that the line is linked to, and for no other.
spec fn are_choices(
  pairings: [Pairing],
  bill: Bill,
  rooms: [StayRow],
  readings: [List<Slot>],
  month: YearMonth,
  ledger: Ledger,
  paid: Paid,
) -> Bool {
  (every pairing in pairings {
    0 <= pairing.room_index < min(rooms.size, readings.size)
      and bill.stays.has(rooms[pairing.room_index].0)
      and pairing.describes(bill, readings[pairing.room_index], month, ledger, paid)
  })
    and every room in 0..rooms.size {
      if bill.stays.has(rooms[room].0) {
        any pairing in pairings { pairing.room_index == room }
      }
    }
}

spec fn Group.has_choices(
  self,
  choices: [List<Pairing>],
  rooms: [StayRow],
  readings: [List<Slot>],
  month: YearMonth,
  ledger: Ledger,
  paid: Paid,
) -> Bool {
  choices.size == @bills.size and every i in 0..@bills.size {
    are_choices(choices[i], @bills[i], rooms, readings, month, ledger, paid)
  }
}

// They're the stays that its lines are linked to, each once, and the slots of each.
spec fn Group.has_readings(
  self,
  rooms: [StayRow],
  readings: [List<Slot>],
  basis: Basis,
  stays: Stays,
) -> Bool {
  rooms.all_distinct(room => room.0)
    and (every (id, stay) in rooms { stays.row(id) == some(stay) })
    and (every bill in @bills {
      every id in bill.stays {
        stays.row(id) is none or any room in rooms { room.0 == id }
      }
    })
    and readings.size == rooms.size
    and every at in 0..rooms.size {
      readings[at] == itemize.slots(basis, @span, [rooms[at]])
        and itemize.is_reading(readings[at], basis, @span, [rooms[at]])
    }
}

spec fn are_linked_to_no_quota(
  bills: [Bill],
  rooms: [StayRow],
  readings: [List<Slot>],
  ledger: Ledger,
) -> Bool {
  every bill in bills {
    every room in 0..min(rooms.size, readings.size) {
      if bill.stays.has(rooms[room].0) { has_no_quota(readings[room], ledger) }
    }
  }
}

// It's `Group.bills_exactly`, with the rooms given by their positions.
spec fn has_exact_rooms(
  bills: [Bill],
  taken: [Int],
  rooms: [StayRow],
  readings: [List<Slot>],
  month: YearMonth,
  ledger: Ledger,
  paid: Paid,
) -> Bool {
  opaque
  taken.size == bills.size
    and (every room in taken { 0 <= room < min(rooms.size, readings.size) })
    and (are_linked_to_no_quota(bills, rooms, readings, ledger)
      or every room in taken { has_every_date(readings[room]) })
    and every i, room in taken {
      bills[i].stays.has(rooms[room].0)
        and is_exact_for_slots(bills[i].line, readings[room], month, ledger)
        and (every night in paid.nights { not has_room_night(readings[room], night) })
        and every j in 0..i {
          taken[j] != room and share_no_room_night(readings[taken[j]], readings[room])
        }
    }
}

spec fn positions(billed: [StayRow], rooms: [StayRow]) -> [Int] {
  billed.map(room => rooms.find_where(it => it.0 == room.0) else 0)
}

proof fn Group.finds_rooms(
  self,
  billed: [StayRow],
  rooms: [StayRow],
  readings: [List<Slot>],
  basis: Basis,
  stays: Stays,
  ledger: Ledger,
  paid: Paid,
) {
  require @bills_exactly(billed, basis, stays, ledger)
  require every night in paid.nights { not @has_room_night(billed, night) }
  require @has_readings(rooms, readings, basis, stays)

  claim has_exact_rooms(
    @bills,
    positions(billed, rooms),
    rooms,
    readings,
    basis.month,
    ledger,
    paid,
  )

  prove if @has_no_quota(ledger) { are_linked_to_no_quota(@bills, rooms, readings, ledger) }

  taken = positions(billed, rooms)
  prove taken.size == billed.size == @bills.size
  prove every i in 0..billed.size {
    @bills[i].stays.has(billed[i].0) and stays.row(billed[i].0) == some(billed[i].1)
  }

  prove every i in 0..billed.size { 0 <= taken[i] < rooms.size and rooms[taken[i]] == billed[i] }
  prove every i in 0..billed.size {
    readings[taken[i]] == itemize.slots(basis, @span, [billed[i]])
  }

  prove every i in 0..billed.size {
    every night: RoomNight {
      if has_room_night(readings[taken[i]], night) { @has_room_night(billed, night) }
    }
  }
}

proof fn exact_rooms_make_a_way(
  bills: [Bill],
  taken: [Int],
  choices: [List<Pairing>],
  rooms: [StayRow],
  readings: [List<Slot>],
  month: YearMonth,
  ledger: Ledger,
  paid: Paid,
) {
  require has_exact_rooms(bills, taken, rooms, readings, month, ledger, paid)
  require choices.size == bills.size <= max_rooms
  require every i in 0..bills.size {
    are_choices(choices[i], bills[i], rooms, readings, month, ledger, paid)
  }

  claim any way: Way { is_unbeatable(choices, way) }

  way = range_list(0, bills.size)
    .map(i => choices[i].find_where(pairing => pairing.room_index == taken[i]) else 0)
  prove every i in 0..bills.size {
    0 <= way[i] < choices[i].size and choices[i][way[i]].room_index == taken[i]
  }

  prove every i in 0..bills.size {
    0 <= taken[i] < readings.size
      and choices[i][way[i]].describes(bills[i], readings[taken[i]], month, ledger, paid)
  }

  prove if are_linked_to_no_quota(bills, rooms, readings, ledger) { draw_on_no_quota(choices) }
  prove is_flawless(choices, way)
}

proof fn Group.exact_lines_have_a_way(
  self,
  choices: [List<Pairing>],
  rooms: [StayRow],
  readings: [List<Slot>],
  basis: Basis,
  stays: Stays,
  ledger: Ledger,
  paid: Paid,
) {
  require @bills.size <= max_rooms, @has_readings(rooms, readings, basis, stays)
  require @has_choices(choices, rooms, readings, basis.month, ledger, paid)

  claim every billed: List<StayRow> {
    if @bills_exactly(billed, basis, stays, ledger)
        and every night in paid.nights { not @has_room_night(billed, night) } {
      any way: Way { is_unbeatable(choices, way) }
    }
  } by {
    taken = positions(billed, rooms)
    @finds_rooms(billed, rooms, readings, basis, stays, ledger, paid)
    exact_rooms_make_a_way(@bills, taken, choices, rooms, readings, basis.month, ledger, paid)
  }
}

proof fn Group.way_gives_each_line_a_room(
  self,
  way: Way,
  choices: [List<Pairing>],
  rooms: [StayRow],
  readings: [List<Slot>],
  basis: Basis,
  stays: Stays,
  ledger: Ledger,
  paid: Paid,
) {
  require is_way(choices, way, choices.size), @has_readings(rooms, readings, basis, stays)
  require @has_choices(choices, rooms, readings, basis.month, ledger, paid)

  claim every i, bill in @bills {
    at = choices[i][way[i]].room_index
    0 <= at < rooms.size
      and itemize.reads_one_of(readings[at], basis, @span, stays, bill.stays)
      and if disputes_nothing(choices, way) {
        is_payable_as(bill.at, bill.line, readings[at], ledger)
      }
  }

  claim every i in 0..@bills.size {
    every j in 0..i {
      have_no_stay_in_common(
        readings[choices[j][way[j]].room_index],
        readings[choices[i][way[i]].room_index],
      )
    }
  }

  prove every at in 0..rooms.size { is_for_stay(readings[at], rooms[at].0) }
}
