// The lemmas behind the claims in reconciliation.stet and line_reader.stet, and the terms that only
// their proofs use.
part of reconciliation

spec fn are_from_register(slots: [Slot], at: Int, inputs: Inputs) -> Bool {
  0 <= at < inputs.lines.size
    and (slots.size > 0 or inputs.lines[at].span is none or inputs.lines[at].commission < 0)
    and every slot in slots {
      is_from_register(slot.subject, inputs.lines[at], inputs.links[at], inputs.basis, inputs.stays)
    }
}

proof fn room_is_from_register(reading: [Slot], span: Span, at: Int, inputs: Inputs) {
  require 0 <= at < inputs.lines.size and inputs.lines[at].span == some(span)
  require itemize.reads_one_of(reading, inputs.basis, span, inputs.stays, inputs.links[at].stays)

  claim are_from_register(reading, at, inputs)
}

// The line at that position is for exactly what these nights owe and haven't paid.
spec fn is_measured_and_exact(slots: [Slot], at: Int, inputs: Inputs) -> Bool {
  0 <= at < inputs.lines.size
    and matching.is_exact_for_slots(inputs.lines[at], slots, inputs.basis.month, inputs.ledger)
    and every slot in slots { slot.is_measured(inputs.basis.month) }
}

spec fn is_in_exact_group(at: Int, groups: Map<Int, Group>, inputs: Inputs) -> Bool {
  any first, group in groups { group.has(at) and is_exact_group(first, group, inputs) }
}

// No total for one of the link's stays is more than the line's own amount.
spec fn has_nothing_more(totals: NightTotals, line: Line, link: Link) -> Bool {
  every (id, _), total in totals {
    if link.stays.has(id) { total <= line.commission }
  }
}

// It has read just the lines before that position.
spec fn LineReader.is_at(self, at: Int, inputs: Inputs) -> Bool {
  @is_for(inputs) and @has_matched(at, at, inputs) and @has_billed_only_before(at, inputs)
}

// Its groups and totals are those of these lines.
spec fn LineReader.is_for(self, inputs: Inputs) -> Bool {
  matching.are_apart(@groups)
    and (every first, group in @groups {
      group.is_of(inputs.lines, inputs.links) and every at: Int { first <= at or not group.has(at) }
    })
    and every at in 0..inputs.lines.size {
      if is_only_line(inputs.links, at) {
        has_nothing_more(@totals, inputs.lines[at], inputs.links[at])
      }
    }
}

// The groups that begin before `end` have been matched, and it still has their lines from `from`
// on.
spec fn LineReader.has_matched(self, end: Int, from: Int, inputs: Inputs) -> Bool {
  (every at, reading in @matched { is_match(at, reading, inputs) })
    and every first, group in @groups {
      if first < end and is_exact_group(first, group, inputs) {
        is_ready(group, from, @matched, inputs)
      }
    }
}

spec fn is_match(at: Int, reading: [Slot], inputs: Inputs) -> Bool {
  opaque
  links.shares_a_stay(inputs.links, at) and are_from_register(reading, at, inputs)
}

// Each of the group's lines from that position on has been given a reading with nothing to dispute.
spec fn is_ready(group: Group, from: Int, matched: Map<Int, List<Slot>>, inputs: Inputs) -> Bool {
  every at in max(from, 0)..inputs.lines.size {
    if group.has(at) {
      matched.get(at) is some(reading)
        and matching.is_payable_as(at, inputs.lines[at], reading, inputs.ledger)
    }
  }
}

proof fn other_groups_stay_ready(
  groups: Map<Int, Group>,
  at: Int,
  group: Group,
  was: Map<Int, List<Slot>>,
  now: Map<Int, List<Slot>>,
  inputs: Inputs,
) {
  require matching.are_apart(groups), groups.get(at) == some(group)
  require every position: Int {
    group.has(position) or now.get(position) == was.get(position)
  }

  claim every first, other in groups {
    if first != at and is_ready(other, at, was, inputs) { is_ready(other, at, now, inputs) }
  }
}

spec fn LineReader.has_billed_only_before(self, at: Int, inputs: Inputs) -> Bool {
  every (id, _) in @billed {
    any i in 0..min(at, inputs.links.size) { inputs.links[i].stays.has(id) }
  }
}

spec fn is_paid_before(paid: Paid, at: Int, inputs: Inputs) -> Bool {
  every night in paid.nights { may_be_billed_before(night, at, inputs) }
}

// It's true of its line, and has nothing to dispute if that line is exact.
spec fn is_well_read(entry: Entry, groups: Map<Int, Group>, inputs: Inputs) -> Bool {
  opaque
  is_of_its_line(entry, inputs)
    and if is_only_and_exact(entry.line - 1, inputs)
        or is_in_exact_group(entry.line - 1, groups, inputs) {
          entry.is_payable(inputs.ledger)
        }
}

// They're the whole of the line at that position.
spec fn are_entries_of(entries: [Entry], at: Int, groups: Map<Int, Group>, inputs: Inputs) -> Bool {
  0 <= at < inputs.lines.size
    and entries.sum(entry => entry.billed) == inputs.lines[at].commission
    and every entry in entries { entry.line == at + 1 and is_well_read(entry, groups, inputs) }
}

// They're the whole of the lines before that position.
spec fn are_entries_before(
  entries: [Entry],
  at: Int,
  groups: Map<Int, Group>,
  inputs: Inputs,
) -> Bool {
  0 <= at <= inputs.lines.size
    and (every entry in entries { entry.line <= at and is_well_read(entry, groups, inputs) })
    and entries.sum(entry => entry.billed) == inputs.lines[..at].sum(line => line.commission)
    and entries.sum(entry => if entry.subject is :reversed { entry.billed.units } else { 0 })
      == range_list(0, at).sum(i => if inputs.links[i].how is :reversed {
        inputs.lines[i].commission.units
      } else {
        0
      })
    and every i in 0..at {
      entries.sum(entry => if entry.line == i + 1 { entry.billed.units } else { 0 })
        == inputs.lines[i].commission.units
    }
}

proof fn one_more_line(
  earlier: [Entry],
  entries: [Entry],
  at: Int,
  groups: Map<Int, Group>,
  inputs: Inputs,
) {
  require are_entries_before(earlier, at, groups, inputs),
    are_entries_of(entries, at, groups, inputs)

  claim are_entries_before(earlier + entries, at + 1, groups, inputs)

  prove every entry in entries {
    (entry.subject is :reversed) == (inputs.links[at].how is :reversed)
  }
}

proof fn pays_only_for_earlier_lines(
  settled: Settlement,
  at: Int,
  groups: Map<Int, Group>,
  inputs: Inputs,
) {
  require settled.is_sound(inputs.ledger), are_entries_before(settled.entries(), at, groups, inputs)

  claim is_paid_before(settled.paid, at, inputs)

  prove every item in settled.items { item.entry.line <= at and is_of_its_line(item.entry, inputs) }
}

proof fn reversed_lines_are_accepted(settled: Settlement, groups: Map<Int, Group>, inputs: Inputs) {
  require settled.is_sound(inputs.ledger)
  require are_entries_before(settled.entries(), inputs.lines.size, groups, inputs)

  claim settled.items.sum(it => if it.entry.subject is :reversed { it.accepted.units } else { 0 })
    == reversals.total(inputs.lines, inputs.links.map(link => link.how is :reversed))

  prove settled.items.sum(it => if it.entry.subject is :reversed { it.accepted.units } else { 0 })
    == settled.entries()
      .sum(entry => if entry.subject is :reversed { entry.billed.units } else { 0 })
}
