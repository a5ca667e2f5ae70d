// Compares a statement with the register as it is now.
part line_reader, proofs/reconciliation

import time { Date, YearMonth }
import ./commission { Basis }
import ./contract
import ./dates { Span }
import ./itemize { Slot }
import ./ledger { Ledger, Paid, pay_for_no_extra_room }
import ./links { Link, Linker }
import ./matching { Group }
import ./money { Money }
import ./records { Records }
import ./register { StayRow, Stays, have_no_gaps }
import ./reversals
import ./room_choice { LineInBooking }
import ./settlement { Entry, Item, RoomNight, Settlement, StayNight, Subject }
import ./small_change
import ./statement { Line, Statement }

// It has a link for each of the statement's lines, and at least one item.
pub data Reconciliation { links: List<Link>, items: List<Item> }

// A statement's lines, each with its link and the dates that it's judged by, and all that they're
// judged against.
pub data Inputs {
  lines: [Line],
  links: [Link],
  basis: read Basis,
  stays: read Stays,
  ledger: read Ledger,
} where links.size == lines.size <= statement.max_lines

pub fn reconcile(
  uploaded: Statement,
  basis: Basis,
  stays: Stays,
  ledger: Ledger,
) -> Reconciliation {
  proved require ledger.has_one_quota_per_booking()
  claim result.items.sum(item => item.entry.billed) == uploaded.total
  claim result.links.size == uploaded.lines.size and are_sound(result.items, Inputs {
    lines: with_chosen_dates(uploaded.lines, stays),
    links: result.links,
    basis,
    stays,
    ledger,
  })

  // What's accepted for being reversed adds nothing to the amount to pay.
  claim result.items.sum(item => if item.entry.subject is :reversed {
    item.accepted.units
  } else {
    0
  }) == 0

  // No booking is paid for more rooms on a date than carry commission on it.
  spec records = Records { terms: basis.terms, stays, trips: basis.trips, charges: ledger.charges }
  claim if have_no_gaps(stays) and ledger.covers(uploaded.lines, records) {
    pay_for_no_extra_room(result.items, records)
  }

  // What's let go on a line never comes to more than the terms say.
  claim every number: Int {
    small_change.ignored_on(result.items, number) <= basis.ignore_up_to().units
  }

  // So the claims on `judge` and `let_go` hold too.
  claim result.items == small_change.let_go(
    judge(Inputs {
      lines: with_chosen_dates(uploaded.lines, stays),
      links: result.links,
      basis,
      stays,
      ledger,
    }),
    result.links,
    basis.ignore_up_to(),
    basis.month,
    ledger,
  )

  found = link_all(uploaded.lines, stays)
  lines = with_chosen_dates(uploaded.lines, stays)
  judged = judge(Inputs { lines, links: found, basis, stays, ledger })
  items = small_change.let_go(judged, found, basis.ignore_up_to(), basis.month, ledger)
  prove if have_no_gaps(stays) and ledger.covers(uploaded.lines, records) {
    pay_for_no_extra_room(items, records)
  } by {
    prove every item in items {
      if item.accepted > 0 and item.entry.subject is :night(found_night) {
        stays.row(found_night.stay) is some(stay)
          and stay.night_on(found_night.date)?.date == some(found_night.date)
      }
    }

    ledger.quotas_are_enough(items, records)
  }

  Reconciliation { links: found, items }
}

fn link_all(lines: [Line], stays: Stays) -> List<Link> {
  claim result.size == lines.size
  claim reversals.total(lines, result.map(link => link.how is :reversed)) == 0

  is_reversed = reversals.find(lines)
  var linker = Linker(stays)
  found = List.filled_by(lines.size, at => {
    if is_reversed[at] {
      Link { how: :reversed }
    } else if lines[at].commission < 0 {
      Link { how: :unmatched }  // Any other credit is accepted whole, so it needs no stay.
    } else {
      linker.link(lines[at])
    }
  })

  prove every at in 0..lines.size { (found[at].how is :reversed) == is_reversed[at] }
  found
}

fn with_chosen_dates(lines: [Line], stays: Stays) -> List<Line> {
  claim result.size == lines.size

  // A line keeps its amount and gains no night, and it's changed only if dates were chosen for it.
  claim every at, line in lines {
    result[at].commission == line.commission
      and (line.chosen_span is not none or result[at] == line)
      and every date: Date {
        if result[at].span is some(span) and span.has(date) {
          line.span is some(printed) and printed.has(date)
        }
      }
  }

  lines.map(line => Line { ..line, span: links.judged_span(line, stays) })
}

// Works out which room nights each line bills, and what to pay for them. Each line is settled
// before the next is read, since the rooms that a line takes depend on what has been paid for.
fn judge(inputs: Inputs) -> List<Item> {
  claim result.sum(item => item.entry.billed) == inputs.lines.sum(line => line.commission)
  claim are_sound(result, inputs)
  claim every item in result { item.ignored == 0 }

  claim result.sum(item => if item.entry.subject is :reversed { item.accepted.units } else { 0 })
    == reversals.total(inputs.lines, inputs.links.map(link => link.how is :reversed))

  // Each line's items add up to its own amount.
  claim every at, line in inputs.lines {
    result.sum(item => if item.entry.line == at + 1 { item.entry.billed.units } else { 0 })
      == line.commission.units
  }

  // A booking's only line is paid in full if it's for exactly what's owed.
  claim every at, item in result {
    if is_only_and_exact(item.entry.line - 1, inputs) { settlement.is_paid_in_full(result, at) }
  }

  // So are a booking's lines with the same dates, if each is for exactly what a different room
  // owes.
  claim every first, group in matching.groups(inputs.lines, inputs.links) {
    every at, item in result {
      if group.has(item.entry.line - 1) and is_exact_group(first, group, inputs) {
        settlement.is_paid_in_full(result, at)
      }
    }
  }

  var reader = LineReader(inputs), settled = Settlement()
  for at in 0..inputs.lines.size {
    invariant reader.is_at(at, inputs) and settled.is_sound(inputs.ledger)
    invariant are_entries_before(settled.entries(), at, reader.groups, inputs)

    proof pays_only_for_earlier_lines(settled, at, reader.groups, inputs)
    entries = reader.entries(at, inputs, settled.paid)
    proof one_more_line(settled.entries(), entries, at, reader.groups, inputs)
    settled.settle(entries, inputs.basis.month, inputs.ledger)
  }

  proof reversed_lines_are_accepted(settled, reader.groups, inputs)
  settled.items
}

// Something that the staff have to supply before the owner can accept. Until then, the amount that
// depends on it counts as disputed, unless it's let go.
pub type Blocker = needs_link(line: Size) | no_terms(night: Date) | no_rate(day: Date)

pub fn Reconciliation.blockers(self) -> List<Blocker> {
  claim result.is_empty() == @is_complete()

  Set.of(@items.filter_map(item => @blocker(item.entry))).keys()
}

fn Reconciliation.blocker(self, entry: Entry) -> Blocker? {
  if entry.billed <= 0 { return none }
  match entry.subject {
    :night(StayNight { ruling: :no_terms, date, .. }) => :no_terms(date)
    :night(StayNight { ruling: :no_rate(day), .. }) => :no_rate(day)
    :unlinked(_) if @links[entry.line - 1].how is :unsure => :needs_link(entry.line)
    else => none
  }
}

// The rest is what the claims say of a statement's lines and items.

// What it says of its date is what the register and the contract say of its line's stays.
pub spec fn is_from_register(
  subject: Subject,
  line: Line,
  link: Link,
  basis: Basis,
  stays: Stays,
) -> Bool {
  span = line.span else return subject is :not_a_night
  match subject {
    :night(found) => span.has(found.date)
      and link.stays.has(found.stay)
      and stays.row(found.stay) is some(stay)
      and itemize.is_night_of(found, basis, stay)
    :unregistered(date) => span.has(date)
      and any id in link.stays { stays.row(id) is some(stay) and stay.night_on(date) is none }
    :unlinked(date) => span.has(date) and every id in link.stays { stays.row(id) is none }
    :not_a_night => line.commission < 0
    :reversed => false
  }
}

// The agency has earned what's paid: it's for a night in the register that's over, and that carries
// commission under the terms in force. Reversed lines come to nothing together. Only what's let
// go may be beyond the night's commission and the tolerance.
pub spec fn is_earned(item: Item, basis: Basis, stays: Stays) -> Bool {
  item.accepted <= 0
    or item.entry.subject is :reversed
    or (item.entry.subject is :night(found)
      and stays.row(found.stay) is some(stay)
      and stay.night_on(found.date) is some(night)
      and night.date < basis.today
      and contract.in_force(basis.terms, night.date) is some(terms)
      and commission.carries_commission(terms, stay, basis.trips.arrival(found.stay, stay), night)
      and (item.accepted == item.ignored
        or (found.ruling is :due(due)
          and item.accepted - item.ignored
            <= commission.convert(commission.base_price(night), terms.commission_percent, due.rate)
              + terms.tolerance)))
}

spec fn is_of_its_line(entry: Entry, inputs: Inputs) -> Bool {
  at = entry.line - 1
  0 <= at < inputs.lines.size
    and if inputs.links[at].how is :reversed {
      entry.subject is :reversed
    } else {
      is_from_register(
        entry.subject,
        inputs.lines[at],
        inputs.links[at],
        inputs.basis,
        inputs.stays,
      )
    }
}

// They're for these lines, and hold to the register, the contract and the earlier charges.
pub spec fn are_sound(items: [Item], inputs: Inputs) -> Bool {
  settlement.keep_to_ledger(items, inputs.ledger) and every item in items {
    is_of_its_line(item.entry, inputs)
      and item.pays_only_what_is_due()
      and is_earned(item, inputs.basis, inputs.stays)
  }
}

// The line is for exactly what its stays owe, and no earlier statement paid for those nights.
spec fn is_exact_for_stays(line: Line, link: Link, within: YearMonth?, inputs: Inputs) -> Bool {
  opaque
  span = line.span else return false
  all = itemize.slots(inputs.basis, span, itemize.rooms_of(inputs.stays, link.stays))
  itemize.bills_what_is_owed(all, line.commission, inputs.basis.month, within)
    and itemize.is_unpaid(all, within, inputs.ledger)
}

// It's the only line for its stays, and names each of them once.
spec fn is_only_line(found: [Link], at: Int) -> Bool {
  0 <= at < found.size
    and not links.shares_a_stay(found, at)
    and found[at].stays.all_distinct(id => id)
}

spec fn is_only_and_exact(at: Int, inputs: Inputs) -> Bool {
  0 <= at < inputs.lines.size and is_only_line(inputs.links, at) and any within: YearMonth? {
    is_exact_for_stays(inputs.lines[at], inputs.links[at], within, inputs)
  }
}

// That room and date are among the dates and stays of a line before this position.
spec fn may_be_billed_before(night: RoomNight, at: Int, inputs: Inputs) -> Bool {
  any i in 0..min(at, inputs.lines.size) {
    inputs.lines[i].span is some(span) and span.has(night.1) and any id in inputs.links[i].stays {
      inputs.stays.row(id) is some(stay) and stay.night_on(night.1)?.room == some(night.0)
    }
  }
}

// The group's lines are for exactly what different rooms owe, and no line before them may bill
// those room nights.
spec fn is_exact_group(first: Int, group: Group, inputs: Inputs) -> Bool {
  opaque
  0 <= first < inputs.lines.size and any billed: List<StayRow> {
    group.bills_exactly(billed, inputs.basis, inputs.stays, inputs.ledger)
      and every night: RoomNight {
        not (group.has_room_night(billed, night) and may_be_billed_before(night, first, inputs))
      }
  }
}

// Nothing that's billed is withheld just for want of terms, a rate or a choice of stay.
pub spec fn Reconciliation.is_complete(self) -> Bool {
  every item in @items {
    item.entry.billed <= 0 or match item.entry.subject {
      :night(night) => night.ruling is not :no_terms | :no_rate(_)
      :unlinked(_) => @links.get(item.entry.line - 1)?.how != some(:unsure)
      :unregistered(_) | :not_a_night | :reversed => true
    }
  }
}
