// The lemma behind the claims in reconciliation.stet, and the terms that only its proofs use.
part of reconciliation

spec fn are_from_register(
  slots: [Slot],
  line: Line,
  link: Link,
  basis: Basis,
  stays: Stays,
) -> Bool {
  (slots.size > 0 or line.span is none or line.commission < 0)
    and every slot in slots { is_from_register(slot.subject, line, link, basis, stays) }
}

proof fn room_is_from_register(
  reading: [Slot],
  span: Span,
  line: Line,
  link: Link,
  basis: Basis,
  stays: Stays,
) {
  require line.span == some(span), itemize.reads_one_of(reading, basis, span, stays, link.stays)

  claim are_from_register(reading, line, link, basis, stays)
}

// Each of the group's lines from that position on has been given a reading with nothing to dispute.
spec fn is_ready(
  group: Group,
  from: Int,
  matched: Map<Int, List<Slot>>,
  lines: [Line],
  ledger: Ledger,
) -> Bool {
  every at in max(from, 0)..lines.size {
    if group.has(at) {
      matched.get(at) is some(reading) and matching.is_payable_as(at, lines[at], reading, ledger)
    }
  }
}

// No total for one of the link's stays is more than the line's own amount.
spec fn has_nothing_more(totals: NightTotals, line: Line, link: Link) -> Bool {
  every (id, _), total in totals {
    if link.stays.has(id) { total <= line.commission }
  }
}
