// Lets go of a line's disputes when they aren't worth a letter. This comes after all the lines have
// been judged, so it changes no line's rooms, nights or shares.
part proofs/small_change

import time { Date, YearMonth }
import ./contract { Tolerance }
import ./ledger { Ledger, Paid }
import ./links { Link }
import ./money { Money }
import ./register { Booking }
import ./settlement { Item, Subject, draws, is_paid_by, keep_to_ledger }

// Pays as billed each line that's linked to a stay, if its disputes come to no more than `limit`.
// But what must never be paid stays disputed.
pub fn let_go(
  judged: [Item],
  found: [Link],
  limit: Tolerance,
  month: YearMonth,
  ledger: Ledger,
) -> List<Item> {
  proved require are_as_judged(judged, found.size)
  proved require ledger.has_one_quota_per_booking() and keep_to_ledger(judged, ledger)

  claim every number: Int { ignored_on(result, number) <= limit.units }
  claim if limit == 0 { result == judged }

  // Each item is as it was, unless its line is small and all its dispute is let go.
  claim result.size == judged.size and every at, item in judged {
    result[at] == item or (is_small(item, judged, found, limit) and is_let_go(result[at], item))
  }

  // A small line keeps no dispute that may be paid.
  claim every at, item in judged {
    if is_small(item, judged, found, limit) and result[at].is_disputed() {
      item.accepted == 0 and is_barred(item.entry.subject, result, ledger)
    }
  }

  claim every item in result { item.pays_only_what_is_due() }
  claim keep_to_ledger(result, ledger)
  claim result.sum(it => it.entry.billed) == judged.sum(it => it.entry.billed)
  claim result.sum(it => if it.entry.subject is :reversed { it.accepted.units } else { 0 })
    == judged.sum(it => if it.entry.subject is :reversed { it.accepted.units } else { 0 })

  disputed = disputed_by_line(judged, found.size)
  var items = copy judged, paid = Paid {}
  for at, item in judged {
    invariant is_paid_by(paid, judged[..at], ledger)

    paid.add(item, ledger)
  }

  for at, item in judged {
    invariant items.size == judged.size and every i in at..judged.size { items[i] == judged[i] }

    // The items so far are as they were, or let go.
    invariant every i in 0..at {
      items[i] == judged[i]
        or (is_small(judged[i], judged, found, limit) and is_let_go(items[i], judged[i]))
    }

    invariant every i in 0..at {
      if is_small(judged[i], judged, found, limit) and items[i].is_disputed() {
        judged[i].accepted == 0 and is_barred(judged[i].entry.subject, items, ledger)
      }
    }

    invariant every it in items { it.pays_only_what_is_due() }
    invariant is_paid_by(paid, items, ledger) and keep_to_ledger(items, ledger)
    invariant every number: Int {
      ignored_on(items, number) + disputed_on(items, number) == disputed_on(judged, number)
        and (ignored_on(items, number) == 0 or disputed_on(judged, number) <= limit.units)
    }

    line = item.entry.line - 1
    if not item.is_disputed() or disputed[line] > limit or found[line].stays.is_empty() { continue }
    is_unpaid = item.accepted == 0
    if is_unpaid and not may_pay_for(item.entry.subject, month, ledger, paid) { continue }
    spec before = items
    items[at] = Item {
      ..item,
      accepted: item.entry.billed,
      ignored: item.entry.billed - item.accepted,
    }

    proof payment_keeps_to_ledger(before, at, items[at], ledger)
    if is_unpaid { paid.add(items[at], ledger) }
  }

  items
}

// A night that isn't over or has no terms may turn out to be exempt. Anything but a night in the
// register has no room to mark as paid, so it could be paid again.
fn may_pay_for(subject: Subject, month: YearMonth, ledger: Ledger, paid: Paid) -> Bool {
  match subject {
    :night(night) => night.ruling is not :exempt(_) | :no_terms | :not_over
      and settlement.paid_already(night, month, ledger, paid) is none
    :unregistered(_) | :unlinked(_) | :not_a_night | :reversed => false
  }
}

fn disputed_by_line(items: [Item], line_count: Size) -> List<Money> {
  claim result.size == line_count
  claim every at, sum in result { sum.units == disputed_on(items, at + 1) }

  var sums = List.filled(line_count, Money(0))
  for item in items {
    sums[item.entry.line - 1] += Money(item.entry.billed) - item.accepted
  }

  sums
}

// The rest is what the claims say of a line. Its amounts are in cents, and a `number` is a line's.

pub spec fn ignored_on(items: [Item], number: Int) -> Int {
  items.sum(it => if it.entry.line == number { it.ignored.units } else { 0 })
}

spec fn disputed_on(items: [Item], number: Int) -> Int {
  items.sum(it => if it.entry.line == number {
    it.entry.billed.units - it.accepted.units
  } else {
    0
  })
}

spec fn are_as_judged(items: [Item], line_count: Int) -> Bool {
  every it in items {
    1 <= it.entry.line <= line_count and it.ignored == 0 and it.pays_only_what_is_due()
  }
}

// The item's line is linked to a stay, and its disputes come to no more than the limit.
spec fn is_small(item: Item, judged: [Item], found: [Link], limit: Tolerance) -> Bool {
  found.get(item.entry.line - 1) is some(link)
    and link.stays.size > 0
    and disputed_on(judged, item.entry.line) <= limit.units
}

spec fn is_let_go(now: Item, was: Item) -> Bool {
  now.entry == was.entry
    and now.paid_in == was.paid_in
    and now.accepted == was.entry.billed
    and 0 < now.ignored == was.entry.billed - was.accepted
}

// It isn't a night in the register, may be exempt, isn't over, or is paid for by an earlier
// statement or these items.
spec fn is_barred(subject: Subject, items: [Item], ledger: Ledger) -> Bool {
  match subject {
    :night(night) => night.ruling is :exempt(_) | :no_terms | :not_over
      or ledger.charges.row((night.room, night.date)) is not none
      or settlement.is_over_quota(night, items, ledger)
      or any it in items { it.pays_for() == some((night.room, night.date)) }
    :unregistered(_) | :unlinked(_) | :not_a_night => true
    :reversed => false
  }
}
