// Lets go of a line's disputes when they aren't worth a letter. This comes after all the lines have
// been judged, so it changes no line's rooms, nights or shares.
import time { YearMonth }
import ./contract { Tolerance }
import ./ledger { Ledger, Paid }
import ./links { Link }
import ./money { Money }
import ./settlement { Item, Subject }

// Pays as billed each line that's linked to a stay, if its disputes come to no more than `limit`.
// But what must never be paid stays disputed.
pub fn let_go(
  judged: [Item],
  found: [Link],
  limit: Tolerance,
  month: YearMonth,
  ledger: Ledger,
) -> List<Item> {
  disputed = disputed_by_line(judged, found.size)
  var items = copy judged, paid = Paid {}
  for item in judged { paid.add(item, ledger) }
  for at, item in judged {
    line = item.entry.line - 1
    if not item.is_disputed() or disputed[line] > limit or found[line].stays.is_empty() { continue }
    is_unpaid = item.accepted == 0
    if is_unpaid and not may_pay_for(item.entry.subject, month, ledger, paid) { continue }
    items[at] = Item {
      ..item,
      accepted: item.entry.billed,
      ignored: item.entry.billed - item.accepted,
    }

    if is_unpaid { paid.add(items[at], ledger) }
  }

  items
}

// A night with no terms may be exempt, and a date that isn't in the register has no room to mark as
// paid.
fn may_pay_for(subject: Subject, month: YearMonth, ledger: Ledger, paid: Paid) -> Bool {
  match subject {
    :night(night) => night.ruling is not :exempt(_) | :no_terms
      and settlement.paid_already(night, month, ledger, paid) is none
    :not_a_night => true
    :unregistered(_) | :unlinked(_) | :reversed => false
  }
}

fn disputed_by_line(items: [Item], line_count: Size) -> List<Money> {
  var sums = List.filled(line_count, Money(0))
  for item in items {
    sums[item.entry.line - 1] += Money(item.entry.billed) - item.accepted
  }

  sums
}
