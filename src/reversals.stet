// Finds the charges that a credit on the same statement cancels.
import ./names { Name }
import ./register { reference_key }
import ./statement { Line }

// Whom a line is about.
pub type Party = reference(key: Text) | guest(spelling: Text, name: Name)

pub fn Party.new(reference: Str, guest: Str) -> Party {
  key = reference_key(reference)
  if key.is_empty() { :guest(guest, Name(guest)) } else { :reference(key) }
}

pub fn Party.is_same(self, other: Party) -> Bool {
  match (self, other) {
    (:reference(key), :reference(other_key)) => key == other_key

    // A name with no word in it, such as an empty one, is like no other.
    (:guest(spelling, name), :guest(other_spelling, other_name)) =>
      spelling == other_spelling or names.compare(name, other_name) is :same
    else => false
  }
}

// What the marked lines come to, in cents.
pub spec fn total(lines: [Line], is_marked: [Bool]) -> Int {
  range_list(0, min(lines.size, is_marked.size))
    .sum(at => if is_marked[at] { lines[at].commission.units } else { 0 })
}

proof fn marking_adds(lines: [Line], is_marked: [Bool], at: Int) {
  require 0 <= at < lines.size == is_marked.size and not is_marked[at]

  claim total(lines, is_marked.with_item_at(at, true))
    == total(lines, is_marked) + lines[at].commission.units
}

// Whether each line is in such a pair. The credits go in order, and each takes the first charge
// that's left.
pub fn find(lines: [Line]) -> List<Bool> {
  claim result.size == lines.size

  // The pairs come to nothing, so accepting them as billed costs nothing.
  claim total(lines, result) == 0

  parties = lines.map(line => Party(line.reference, line.guest))
  var is_reversed = List.filled(lines.size, false)
  for at, credit in lines {
    // Each pair adds an amount and its opposite, since no credit is marked before its turn.
    invariant is_reversed.size == lines.size and total(lines, is_reversed) == 0
    invariant every i in at..lines.size { lines[i].commission > 0 or not is_reversed[i] }

    if credit.commission >= 0 { continue }
    for other, charge in lines {
      if not is_reversed[other]
          and charge.commission == -credit.commission
          and charge.span == credit.span
          and parties[other].is_same(parties[at]) {
        proof marking_adds(lines, is_reversed, at)
        is_reversed[at] = true
        proof marking_adds(lines, is_reversed, other)
        is_reversed[other] = true
        break
      }
    }
  }

  is_reversed
}
