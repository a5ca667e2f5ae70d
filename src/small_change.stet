// Lets go of a line's disputes when they aren't worth a letter. This comes after all the lines have
// been judged, so it changes no line's rooms, nights or shares.
import ./contract { Tolerance }
import ./links { Link }
import ./money { Money }
import ./settlement { Item }

// Pays as billed each line that's linked to a stay, if its disputes come to no more than `limit`.
pub fn let_go(judged: [Item], found: [Link], limit: Tolerance) -> List<Item> {
  disputed = disputed_by_line(judged, found.size)
  var items = copy judged
  for at, item in judged {
    line = item.entry.line - 1
    if not item.is_disputed() or disputed[line] > limit or found[line].stays.is_empty() { continue }
    if item.accepted == 0 and item.entry.subject is not :not_a_night { continue }
    items[at] = Item {
      ..item,
      accepted: item.entry.billed,
      ignored: item.entry.billed - item.accepted,
    }
  }

  items
}

fn disputed_by_line(items: [Item], line_count: Size) -> List<Money> {
  var sums = List.filled(line_count, Money(0))
  for item in items {
    sums[item.entry.line - 1] += Money(item.entry.billed) - item.accepted
  }

  sums
}
