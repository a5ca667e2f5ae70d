// Goes through a statement's lines in order, and decides which room nights each one bills.
part of reconciliation

type LineReader {
  // Each is under the position of its first line.
  groups: Map<Int, Group>,
  totals: NightTotals,

  // By position, the rooms of lines that have been matched with an earlier one.
  matched: Map<Int, List<Slot>> = Map(),

  // The stays' nights that the lines so far bill.
  billed: Set<(Text, Date)> = Set(),
}

fn LineReader.new(inputs: Inputs) -> LineReader {
  claim identical(result.groups, matching.groups(inputs.lines, inputs.links))
  claim result.is_at(0, inputs)

  LineReader {
    groups: matching.groups(inputs.lines, inputs.links),
    totals: add_up(inputs.lines, inputs.links),
  }
}

// Reads the next line, which has that position. `paid` has what the earlier ones pay for.
fn LineReader.entries(edit self, at: Int, inputs: Inputs, paid: Paid) -> List<Entry> {
  proved require 0 <= at < inputs.lines.size, @is_at(at, inputs), is_paid_before(paid, at, inputs)
  claim @is_at(at + 1, inputs)
  claim are_entries_of(result, at, @groups, inputs)

  @match_group(at, inputs, paid)
  line = inputs.lines[at]
  if inputs.links[at].how is :reversed {
    return [Entry { line: at + 1, subject: :reversed, billed: line.commission }]
  }

  slots = @take_slots(at, inputs)
  entries = itemize.entries(at + 1, line, slots)
  prove every entry in entries { is_of_its_line(entry, inputs) }
  prove if is_only_and_exact(at, inputs) {
    every entry in entries { entry.is_payable(inputs.ledger) }
  }

  prove if matching.is_payable_as(at, line, slots, inputs.ledger) {
    every entry in entries { entry.is_payable(inputs.ledger) }
  }

  for entry in entries {
    invariant @has_billed_only_before(at + 1, inputs)

    if entry.billed > 0 and entry.subject is :night(night) { @billed.add((night.stay, night.date)) }
  }

  entries
}

// If a group begins with this line, this gives all its lines their rooms.
fn LineReader.match_group(edit self, at: Int, inputs: Inputs, paid: Paid) {
  proved require @is_for(inputs), @has_matched(at, at, inputs), is_paid_before(paid, at, inputs)
  claim @has_matched(at + 1, at, inputs)

  group = @groups.get(at) else return
  readings = group.match_rooms(inputs.basis, inputs.stays, inputs.ledger, paid)
  prove every (position, reading) in readings {
    group.has(position) and is_match(position, reading, inputs)
  } by {
    prove group.has(position)
    room_is_from_register(reading, group.span, position, inputs)
  }

  prove if is_exact_group(at, group, inputs) {
    readings.size > 0 and every (position, reading) in readings {
      matching.is_payable_as(position, inputs.lines[position], reading, inputs.ledger)
    }
  }

  spec earlier = @matched
  keep(edit @matched, readings)
  proof other_groups_stay_ready(@groups, at, group, earlier, @matched, inputs)
  prove if is_exact_group(at, group, inputs) { is_ready(group, at, @matched, inputs) }
}

// Keeps each reading until its line comes up.
fn keep(edit matched: Map<Int, List<Slot>>, take readings: List<(Int, List<Slot>)>) {
  claim every at: Int {
    if any (position, _) in old readings { position == at } {
      any (position, reading) in old readings {
        position == at and matched.get(at) == some(reading)
      }
    } else {
      matched.get(at) == (old matched).get(at)
    }
  }

  for (position, reading) in take readings { matched[position] = reading }
}

fn LineReader.take_slots(edit self, at: Int, inputs: Inputs) -> List<Slot> {
  proved require 0 <= at < inputs.lines.size, @is_for(inputs)
  proved require @has_matched(at + 1, at, inputs), @has_billed_only_before(at, inputs)
  claim @has_matched(at + 1, at + 1, inputs)
  claim are_from_register(result, at, inputs)
  claim if is_only_and_exact(at, inputs) { is_measured_and_exact(result, at, inputs) }
  claim if is_in_exact_group(at, @groups, inputs) {
    matching.is_payable_as(at, inputs.lines[at], result, inputs.ledger)
  }

  @matched.swap_remove(at) else @choose_slots(at, inputs)
}

// For a line that isn't matched together with others.
fn LineReader.choose_slots(self, at: Int, inputs: Inputs) -> List<Slot> {
  proved require 0 <= at < inputs.lines.size, @is_for(inputs), @has_billed_only_before(at, inputs)
  claim are_from_register(result, at, inputs)
  claim if is_only_and_exact(at, inputs) { is_measured_and_exact(result, at, inputs) }

  line = inputs.lines[at]
  link = inputs.links[at]
  span = line.span else return []
  if line.commission < 0 { return [] }
  in_booking = LineInBooking {
    amount: line.commission,
    booking_total: booking_total(@totals, line, link, span),
    is_uncontested: @groups.get(at)?.size() == 1,
  }

  prove if is_only_line(inputs.links, at) {
    in_booking.booking_total == line.commission
      and every (id, _) in @billed { not link.stays.has(id) }
  }

  rooms = itemize.rooms_of(inputs.stays, link.stays)
  room_choice.likeliest_slots(inputs.basis, span, rooms, in_booking, night => {
    @billed.has((night.stay, night.date))
      or inputs.ledger.charges.get((night.room, night.date))?.stay == night.stay
  })
}

// For each stay and date, the total of the lines that might bill it.
type NightTotals = Map<(Text, Date), Money>

fn add_up(lines: [Line], found: [Link]) -> NightTotals {
  proved require found.size == lines.size
  claim every at in 0..lines.size {
    if is_only_line(found, at) { has_nothing_more(result, lines[at], found[at]) }
  }

  var totals: NightTotals = Map()
  for at, line in lines {
    // No other line adds to the totals of a booking's only line.
    invariant every i in 0..at {
      if is_only_line(found, i) { has_nothing_more(totals, lines[i], found[i]) }
    }

    invariant every (id, _), _ in totals {
      any i in 0..at { found[i].stays.has(id) }
    }

    span = line.span else continue
    if line.commission < 0 { continue }
    for day, date in span.nights() {
      invariant if is_only_line(found, at) {
        every (id, night), _ in totals {
          if found[at].stays.has(id) { time.days_between(span.arrival, night) < day }
        }
      }

      for done, id in found[at].stays {
        invariant every i in 0..at + 1 {
          if is_only_line(found, i) { has_nothing_more(totals, lines[i], found[i]) }
        }

        invariant every (stay, _), _ in totals {
          any i in 0..at + 1 { found[i].stays.has(stay) }
        }

        invariant if is_only_line(found, at) {
          every (stay, night), _ in totals {
            if found[at].stays.has(stay) {
              time.days_between(span.arrival, night) < day
                or (night == date and found[at].stays[..done].has(stay))
            }
          }
        }

        totals.get_or_insert((id, date), 0) += line.commission
      }
    }
  }

  totals
}

// The most that's charged for any of the line's stays and dates.
fn booking_total(totals: NightTotals, line: Line, link: Link, span: Span) -> Money {
  claim if has_nothing_more(totals, line, link) { result == line.commission }

  var most = Money(line.commission)
  for date in span.nights() {
    for id in link.stays {
      invariant if has_nothing_more(totals, line, link) { most == line.commission }

      most = max(most, totals.get((id, date)) else panic("this line is in it"))
    }
  }

  most
}
