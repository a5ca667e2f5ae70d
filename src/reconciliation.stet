// Compares a statement with the register as it is now.
part proofs/reconciliation

import time { Date, YearMonth }
import ./commission { Basis }
import ./contract
import ./dates { Span }
import ./itemize { Slot }
import ./ledger { Ledger, Paid, pay_for_no_extra_room }
import ./links { Link, Linker }
import ./matching { Group }
import ./money { Money }
import ./records { Records }
import ./register { Stays, have_no_gaps }
import ./reversals
import ./room_choice { LineInBooking }
import ./settlement { Entry, Item, RoomNight, Settlement, StayNight, Subject }
import ./small_change
import ./statement { Line, Statement }

// It has a link for each of the statement's lines, and at least one item.
pub data Reconciliation { links: List<Link>, items: List<Item> }

// What it says of its date is what the register and the contract say of its line's stays.
pub spec fn is_from_register(
  subject: Subject,
  line: Line,
  link: Link,
  basis: Basis,
  stays: Stays,
) -> Bool {
  span = line.span else return subject is :not_a_night
  match subject {
    :night(found) => span.has(found.date)
      and link.stays.has(found.stay)
      and stays.row(found.stay) is some(stay)
      and itemize.is_night_of(found, basis, stay)
    :unregistered(date) => span.has(date)
      and any id in link.stays { stays.row(id) is some(stay) and stay.night_on(date) is none }
    :unlinked(date) => span.has(date) and every id in link.stays { stays.row(id) is none }
    :not_a_night => line.commission < 0
    :reversed => false
  }
}

// The agency has earned what's paid: it's for a night in the register that's over, and that carries
// commission under the terms in force. Reversed lines come to nothing together. Only what's let
// go may be beyond the night's commission and the tolerance.
pub spec fn is_earned(item: Item, basis: Basis, stays: Stays) -> Bool {
  item.accepted <= 0
    or item.entry.subject is :reversed
    or (item.entry.subject is :night(found)
      and stays.row(found.stay) is some(stay)
      and stay.night_on(found.date) is some(night)
      and night.date < basis.today
      and contract.in_force(basis.terms, night.date) is some(terms)
      and commission.carries_commission(terms, stay, basis.trips.arrival(found.stay, stay), night)
      and (item.accepted == item.ignored
        or (found.ruling is :due(due)
          and item.accepted - item.ignored
            <= commission.convert(commission.base_price(night), terms.commission_percent, due.rate)
              + terms.tolerance)))
}

spec fn is_of_its_line(
  entry: Entry,
  lines: [Line],
  links: [Link],
  basis: Basis,
  stays: Stays,
) -> Bool {
  1 <= entry.line <= min(lines.size, links.size)
    and if links[entry.line - 1].how is :reversed {
      entry.subject is :reversed
    } else {
      is_from_register(entry.subject, lines[entry.line - 1], links[entry.line - 1], basis, stays)
    }
}

// They're for these lines, and hold to the register, the contract and the earlier charges.
pub spec fn are_sound(
  items: [Item],
  lines: [Line],
  found: [Link],
  basis: Basis,
  stays: Stays,
  ledger: Ledger,
) -> Bool {
  settlement.keep_to_ledger(items, ledger) and every item in items {
    is_of_its_line(item.entry, lines, found, basis, stays)
      and item.pays_only_what_is_due()
      and is_earned(item, basis, stays)
  }
}

// The line is for exactly what its stays owe, and no earlier statement paid for those nights.
pub spec fn is_exact_for_stays(
  line: Line,
  link: Link,
  basis: Basis,
  stays: Stays,
  ledger: Ledger,
  within: YearMonth?,
) -> Bool {
  opaque
  line.span is some(span)
    and itemize.bills_what_is_owed(
      itemize.slots(basis, span, itemize.rooms_of(stays, link.stays)),
      line.commission,
      basis.month,
      within,
    )
    and itemize.is_unpaid(
      itemize.slots(basis, span, itemize.rooms_of(stays, link.stays)),
      within,
      ledger,
    )
}

// It's the only line for its stays, and names each of them once.
spec fn is_only_line(found: [Link], at: Int) -> Bool {
  0 <= at < found.size
    and not links.shares_a_stay(found, at)
    and found[at].stays.all_distinct(id => id)
}

spec fn is_only_and_exact(
  at: Int,
  lines: [Line],
  found: [Link],
  basis: Basis,
  stays: Stays,
  ledger: Ledger,
) -> Bool {
  0 <= at < min(lines.size, found.size) and is_only_line(found, at) and any within: YearMonth? {
    is_exact_for_stays(lines[at], found[at], basis, stays, ledger, within)
  }
}

// That room and date are among the line's dates and stays.
spec fn may_bill(line: Line, link: Link, stays: Stays, night: RoomNight) -> Bool {
  line.span is some(span) and span.has(night.1) and any id in link.stays {
    stays.row(id) is some(stay) and stay.night_on(night.1)?.room == some(night.0)
  }
}

// The group's lines are for exactly what different rooms owe, and no line before them may bill
// those room nights.
spec fn is_exact_group(
  first: Int,
  group: Group,
  lines: [Line],
  found: [Link],
  basis: Basis,
  stays: Stays,
  ledger: Ledger,
) -> Bool {
  opaque
  0 <= first < min(lines.size, found.size) and any billed: List<register.StayRow> {
    group.bills_exactly(billed, basis, stays, ledger) and every at in 0..first {
      every night: RoomNight {
        not (group.has_room_night(billed, night) and may_bill(lines[at], found[at], stays, night))
      }
    }
  }
}

pub fn reconcile(
  uploaded: Statement,
  basis: Basis,
  stays: Stays,
  ledger: Ledger,
) -> Reconciliation {
  proved require ledger.has_one_quota_per_booking()
  claim result.items.sum(item => item.entry.billed) == uploaded.total
  claim result.links.size == uploaded.lines.size
    and are_sound(
      result.items,
      with_chosen_dates(uploaded.lines, stays),
      result.links,
      basis,
      stays,
      ledger,
    )

  // What's accepted for being reversed adds nothing to the amount to pay.
  claim result.items.sum(item => if item.entry.subject is :reversed {
    item.accepted.units
  } else {
    0
  }) == 0

  // No booking is paid for more rooms on a date than carry commission on it.
  spec records = Records { terms: basis.terms, stays, trips: basis.trips, charges: ledger.charges }
  claim if have_no_gaps(stays) and ledger.covers(uploaded.lines, records) {
    pay_for_no_extra_room(result.items, records)
  }

  // What's let go on a line never comes to more than the terms say.
  claim every number: Int {
    small_change.ignored_on(result.items, number) <= basis.ignore_up_to().units
  }

  // So the claims on `judge` and `let_go` hold too.
  claim result.items == small_change.let_go(
    judge(with_chosen_dates(uploaded.lines, stays), result.links, basis, stays, ledger),
    result.links,
    basis.ignore_up_to(),
    basis.month,
    ledger,
  )

  found = link_all(uploaded.lines, stays)
  lines = with_chosen_dates(uploaded.lines, stays)
  judged = judge(lines, found, basis, stays, ledger)
  items = small_change.let_go(judged, found, basis.ignore_up_to(), basis.month, ledger)
  prove if have_no_gaps(stays) and ledger.covers(uploaded.lines, records) {
    pay_for_no_extra_room(items, records)
  } by {
    prove every item in items {
      if item.accepted > 0 and item.entry.subject is :night(found_night) {
        stays.row(found_night.stay) is some(stay)
          and stay.night_on(found_night.date)?.date == some(found_night.date)
      }
    }

    ledger.quotas_are_enough(items, records)
  }

  Reconciliation { links: found, items }
}

fn with_chosen_dates(lines: [Line], stays: Stays) -> List<Line> {
  claim result.size == lines.size

  // A line keeps its amount and gains no night, and it's changed only if dates were chosen for it.
  claim every at, line in lines {
    result[at].commission == line.commission
      and (line.chosen_span is not none or result[at] == line)
      and every date: Date {
        if result[at].span is some(span) and span.has(date) {
          line.span is some(printed) and printed.has(date)
        }
      }
  }

  lines.map(line => Line { ..line, span: links.judged_span(line, stays) })
}

// Works out which room nights each line bills, and what to pay for them.
fn judge(lines: [Line], found: [Link], basis: Basis, stays: Stays, ledger: Ledger) -> List<Item> {
  proved require found.size == lines.size <= statement.max_lines
  claim result.sum(item => item.entry.billed) == lines.sum(line => line.commission)
  claim are_sound(result, lines, found, basis, stays, ledger)
  claim every item in result { item.ignored == 0 }

  claim result.sum(item => if item.entry.subject is :reversed { item.accepted.units } else { 0 })
    == reversals.total(lines, found.map(link => link.how is :reversed))

  // Each line's items add up to its own amount.
  claim every at, line in lines {
    result.sum(item => if item.entry.line == at + 1 { item.entry.billed.units } else { 0 })
      == line.commission.units
  }

  // A booking's only line is paid in full if it's for exactly what's owed.
  claim every at, item in result {
    if is_only_and_exact(item.entry.line - 1, lines, found, basis, stays, ledger) {
      settlement.is_paid_in_full(result, at)
    }
  }

  // So are a booking's lines with the same dates, if each is for exactly what a different room
  // owes.
  claim every first, group in matching.groups(lines, found) {
    every at, item in result {
      if group.has(item.entry.line - 1)
          and is_exact_group(first, group, lines, found, basis, stays, ledger) {
        settlement.is_paid_in_full(result, at)
      }
    }
  }

  totals = add_up(lines, found)
  groups = matching.groups(lines, found)
  var settled = Settlement(), matched = Map<Int, List<Slot>>()

  // The stays' nights that the lines so far bill.
  var billed = Set<(Text, Date)>()
  for at, line in lines {
    invariant settled.is_sound(ledger)
    invariant settled.entries().sum(entry => entry.billed) == lines[..at].sum(it => it.commission)
    invariant settled.entries()
        .sum(entry => if entry.subject is :reversed { entry.billed.units } else { 0 })
      == range_list(0, at)
        .sum(i => if found[i].how is :reversed { lines[i].commission.units } else { 0 })

    invariant every entry in settled.entries() {
      entry.line <= at and is_of_its_line(entry, lines, found, basis, stays)
    }

    invariant every i in 0..at {
      settled.entries().sum(entry => if entry.line == i + 1 { entry.billed.units } else { 0 })
        == lines[i].commission.units
    }

    invariant every entry in settled.entries() {
      if is_only_and_exact(entry.line - 1, lines, found, basis, stays, ledger) {
        entry.is_payable(ledger)
      }
    }

    invariant every (id, _) in billed {
      any i in 0..at { found[i].stays.has(id) }
    }

    invariant every night in settled.paid.nights {
      any i in 0..at { may_bill(lines[i], found[i], stays, night) }
    }

    invariant every first, group in groups {
      if is_exact_group(first, group, lines, found, basis, stays, ledger) {
        every entry in settled.entries() {
          if group.has(entry.line - 1) { entry.is_payable(ledger) }
        }
      }
    }

    invariant every first, group in groups {
      if first < at and is_exact_group(first, group, lines, found, basis, stays, ledger) {
        is_ready(group, at, matched, lines, ledger)
      }
    }

    invariant every position, _ in matched { links.shares_a_stay(found, position) }
    invariant every position, reading in matched {
      0 <= position < lines.size
        and are_from_register(reading, lines[position], found[position], basis, stays)
    }

    if groups.get(at) is some(group) {
      readings = group.match_rooms(basis, stays, ledger, settled.paid)
      prove every (position, reading) in readings {
        0 <= position < lines.size
          and are_from_register(reading, lines[position], found[position], basis, stays)
      } by {
        prove group.has(position)
        room_is_from_register(reading, group.span, lines[position], found[position], basis, stays)
      }

      spec is_right_group = is_exact_group(at, group, lines, found, basis, stays, ledger)
      prove every (position, _) in readings { group.has(position) }
      prove if is_right_group {
        readings.size > 0 and every (position, reading) in readings {
          matching.is_payable_as(position, lines[position], reading, ledger)
        }
      }

      spec earlier = matched
      keep(edit matched, readings)
      prove every position, reading in matched {
        0 <= position < lines.size
          and are_from_register(reading, lines[position], found[position], basis, stays)
      }

      prove if is_right_group { is_ready(group, at, matched, lines, ledger) }
      prove every position: Int {
        group.has(position) or matched.get(position) == earlier.get(position)
      }

      prove every first, other in groups {
        every position: Int {
          first == at or not other.has(position) or not group.has(position)
        }
      }
    }

    prove every first, group in groups {
      if first <= at and is_exact_group(first, group, lines, found, basis, stays, ledger) {
        is_ready(group, at, matched, lines, ledger)
      }
    }

    prove if is_only_line(found, at) {
      matched.get(at) is none and has_nothing_more(totals, line, found[at])
    }

    prove if is_only_line(found, at) {
      every (id, _) in billed { not found[at].stays.has(id) }
    }

    is_uncontested = groups.get(at)?.size() == 1
    slots = matched.swap_remove(at)
      else slots_of(line, found[at], basis, stays, totals, is_uncontested, night => {
        billed.has((night.stay, night.date))
          or ledger.charges.get((night.room, night.date))?.stay == night.stay
      })

    prove are_from_register(slots, line, found[at], basis, stays)
    of_line: List<Entry> = if found[at].how is :reversed {
      [Entry { line: at + 1, subject: :reversed, billed: line.commission }]
    } else {
      itemize.entries(at + 1, line, slots)
    }

    prove every entry in of_line { is_of_its_line(entry, lines, found, basis, stays) }
    prove every within: YearMonth? {
      if is_only_line(found, at)
          and is_exact_for_stays(line, found[at], basis, stays, ledger, within) {
        itemize.bills_what_is_owed(slots, line.commission, basis.month, within)
          and itemize.is_unpaid(slots, within, ledger)
          and every slot in slots { slot.is_measured(basis.month) }
      }
    }

    prove every within: YearMonth? {
      if is_only_line(found, at)
          and is_exact_for_stays(line, found[at], basis, stays, ledger, within) {
        every entry in of_line { entry.is_payable(ledger) }
      }
    }

    prove if is_only_and_exact(at, lines, found, basis, stays, ledger) {
      every entry in of_line { entry.is_payable(ledger) }
    }

    prove every first, group in groups {
      if group.has(at) and is_exact_group(first, group, lines, found, basis, stays, ledger) {
        matching.is_payable_as(at, line, slots, ledger)
      }
    }

    prove if matching.is_payable_as(at, line, slots, ledger) {
      every entry in of_line { entry.is_payable(ledger) }
    }

    for entry in of_line {
      invariant every (id, _) in billed {
        any i in 0..at + 1 { found[i].stays.has(id) }
      }

      if entry.billed > 0 and entry.subject is :night(night) {
        billed.add((night.stay, night.date))
      }
    }

    settled.settle(of_line, basis.month, ledger)
  }

  settled.items
}

// Keeps each reading until its line comes up.
fn keep(edit matched: Map<Int, List<Slot>>, take readings: List<(Int, List<Slot>)>) {
  claim every at: Int {
    if any (position, _) in old readings { position == at } {
      any (position, reading) in old readings {
        position == at and matched.get(at) == some(reading)
      }
    } else {
      matched.get(at) == (old matched).get(at)
    }
  }

  for (position, reading) in take readings { matched[position] = reading }
}

fn link_all(lines: [Line], stays: Stays) -> List<Link> {
  claim result.size == lines.size
  claim reversals.total(lines, result.map(link => link.how is :reversed)) == 0

  is_reversed = reversals.find(lines)
  var linker = Linker(stays)
  found = List.filled_by(lines.size, at => {
    if is_reversed[at] {
      Link { how: :reversed }
    } else if lines[at].commission < 0 {
      Link { how: :unmatched }  // Any other credit is accepted whole, so it needs no stay.
    } else {
      linker.link(lines[at])
    }
  })

  prove every at in 0..lines.size { (found[at].how is :reversed) == is_reversed[at] }
  found
}

// For each stay and date, the total of the lines that might bill it.
type NightTotals = Map<(Text, Date), Money>

fn add_up(lines: [Line], found: [Link]) -> NightTotals {
  proved require found.size == lines.size
  claim every at in 0..lines.size {
    if is_only_line(found, at) { has_nothing_more(result, lines[at], found[at]) }
  }

  var totals: NightTotals = Map()
  for at, line in lines {
    invariant every i in 0..at {
      if is_only_line(found, i) { has_nothing_more(totals, lines[i], found[i]) }
    }

    invariant every (id, _), _ in totals {
      any i in 0..at { found[i].stays.has(id) }
    }

    span = line.span else continue
    if line.commission < 0 { continue }
    for day, date in span.nights() {
      invariant if is_only_line(found, at) {
        every (id, night), _ in totals {
          if found[at].stays.has(id) { time.days_between(span.arrival, night) < day }
        }
      }

      for done, id in found[at].stays {
        invariant every i in 0..at + 1 {
          if is_only_line(found, i) { has_nothing_more(totals, lines[i], found[i]) }
        }

        invariant every (stay, _), _ in totals {
          any i in 0..at + 1 { found[i].stays.has(stay) }
        }

        invariant if is_only_line(found, at) {
          every (stay, night), _ in totals {
            if found[at].stays.has(stay) {
              time.days_between(span.arrival, night) < day
                or (night == date and found[at].stays[..done].has(stay))
            }
          }
        }

        totals.get_or_insert((id, date), 0) += line.commission
      }
    }
  }

  totals
}

fn slots_of(
  line: Line,
  link: Link,
  basis: Basis,
  stays: Stays,
  totals: NightTotals,
  is_uncontested: Bool,
  was_billed: fn(StayNight) -> Bool,
) -> List<Slot> {
  claim are_from_register(result, line, link, basis, stays)
  claim every within: YearMonth? {
    if line.span is some(span) and has_nothing_more(totals, line, link) {
      all = itemize.slots(basis, span, itemize.rooms_of(stays, link.stays))
      if itemize.bills_what_is_owed(all, line.commission, basis.month, within)
          and every slot in all {
            if itemize.is_owed_within(slot.subject, within) and slot.subject is :night(night) {
              not was_billed(night)
            }
          } {
        result == all and every slot in result { slot.is_measured(basis.month) }
      }
    }
  }

  span = line.span else return []
  if line.commission < 0 { return [] }
  var booking_total = Money(line.commission)
  for date in span.nights() {
    invariant if has_nothing_more(totals, line, link) { booking_total == line.commission }

    for id in link.stays {
      invariant if has_nothing_more(totals, line, link) { booking_total == line.commission }

      booking_total = max(booking_total, totals.get((id, date)) else panic("this line is in it"))
    }
  }

  rooms = itemize.rooms_of(stays, link.stays)
  in_booking = LineInBooking { amount: line.commission, booking_total, is_uncontested }
  room_choice.likeliest_slots(basis, span, rooms, in_booking, was_billed)
}

// Something that the staff have to supply before the owner can accept. Until then, the amount that
// depends on it counts as disputed, unless it's let go.
pub type Blocker = needs_link(line: Size) | no_terms(night: Date) | no_rate(day: Date)

// Nothing that's billed is withheld just for want of terms, a rate or a choice of stay.
pub spec fn Reconciliation.is_complete(self) -> Bool {
  every item in @items {
    item.entry.billed <= 0 or match item.entry.subject {
      :night(night) => night.ruling is not :no_terms | :no_rate(_)
      :unlinked(_) => @links.get(item.entry.line - 1)?.how != some(:unsure)
      :unregistered(_) | :not_a_night | :reversed => true
    }
  }
}

pub fn Reconciliation.blockers(self) -> List<Blocker> {
  claim result.is_empty() == @is_complete()

  Set.of(@items.filter_map(item => @blocker(item.entry))).keys()
}

fn Reconciliation.blocker(self, entry: Entry) -> Blocker? {
  if entry.billed <= 0 { return none }
  match entry.subject {
    :night(StayNight { ruling: :no_terms, date, .. }) => :no_terms(date)
    :night(StayNight { ruling: :no_rate(day), .. }) => :no_rate(day)
    :unlinked(_) if @links[entry.line - 1].how is :unsure => :needs_link(entry.line)
    else => none
  }
}
