// Draws statements with credits, and compares each with the same statement without the pairs that a
// plain model finds.
import ./money { Money }
import ./register { Stay }
import ./report { Dispute, ItemView, Report }
import ./samples { Few, accept, booked, guesthouse, january, nights_from, upload }
import ./state { State }
import ./statement { Line }

type Dates = two_nights | three_nights | no_dates

// Each is spelled in two ways.
table Reference | plain: Str | other: Str {
  missing       | ""         | "-"
  family        | "AB-1001"  | "ab 1001"
  single        | "2002"     | "2.002"
}

data Bill {
  reference: Reference,
  is_for_bo: Bool,
  is_spelled_otherwise: Bool,
  dates: Dates,
  nights_worth: Few,
  is_credit: Bool,
  by_hand: Few?,
}

fn Bill.line(self) -> Line {
  guests = if @is_for_bo { ("Bo Berg", "BERG Bo") } else { ("Ann Lee", "Lee, Anne") }
  Line {
    reference: if @is_spelled_otherwise { @reference.other } else { @reference.plain },
    guest: if @is_spelled_otherwise { guests.1 } else { guests.0 },
    span: match @dates {
      :two_nights => nights_from("2027-01-10", 2)
      :three_nights => nights_from("2027-01-10", 3)
      :no_dates => none
    },
    commission: Money(15 * @nights_worth * if @is_credit { -1 } else { 1 }),
    chosen_stays: @by_hand.map(id => ["{id}"]),
  }
}

// A credit that's the opposite of a line, but for one thing.
type Difference =
  | nothing
  | spelling
  | link(Few)
  | guest
  | reference(Reference)
  | dates(Dates)
  | amount(Few)

fn Bill.credit(self, difference: Difference) -> Bill {
  credit = Bill { ..self, is_credit: true }
  match difference {
    :nothing => credit
    :spelling => Bill { ..credit, is_spelled_otherwise: not @is_spelled_otherwise }
    :link(by_hand) => Bill { ..credit, by_hand }
    :guest => Bill { ..credit, is_for_bo: not @is_for_bo }
    :reference(reference) => Bill { ..credit, reference }
    :dates(dates) => Bill { ..credit, dates }
    :amount(nights_worth) => Bill { ..credit, nights_worth }
  }
}

fn Bill.cancels(self, charge: Bill) -> Bool {
  @is_credit
    and not charge.is_credit
    and @nights_worth == charge.nights_worth > 0
    and @dates == charge.dates
    and @reference == charge.reference
    and (@reference is not :missing or @is_for_bo == charge.is_for_bo)
}

// The positions of the lines that are in a pair.
fn pairs_in(bills: [Bill]) -> Set<Int> {
  var paired = Set<Int>()
  for at, credit in bills {
    for other, charge in bills {
      if credit.cancels(charge) and not paired.has(at) and not paired.has(other) {
        paired.extend([at, other])
      }
    }
  }

  paired
}

// Accepts the statement if it has no blockers.
fn judged(bills: [Bill]) -> (Report, State) {
  var state = guesthouse([
    booked("AB-1001", "Ann Lee", "0", "2027-01-10", 3),
    Stay { ..booked("AB-1001", "Ann Lee", "1", "2027-01-10", 3), outcome: :no_show },
    booked("2002", "Bo Berg", "2", "2027-01-10", 2),
    booked("3003", "Bo Berg", "3", "2027-01-12", 1),
  ])
  shown = upload(edit state, january, bills.map(bill => bill.line()))
  if shown.blockers.is_empty() { accept(edit state, shown) }
  (shown, state)
}

test "a reversed pair changes nothing else in what's paid, disputed or marked as paid" (
  drawn: [Bill; 4],
  echoes: [(Few, Difference?, u8); 4],
) {
  // Each echo repeats a line or credits it, anywhere on the statement.
  var bills = copy drawn[..]
  for (original, difference, place) in echoes {
    echo = difference.map(it => drawn[original].credit(it)) else drawn[original]
    bills.insert(Int(place) % (bills.size + 1), echo)
  }

  paired = pairs_in(bills)
  kept = List.filled_by(bills.size, at => at).filter(at => not paired.has(at))
  (shown, state) = judged(bills)
  (plain, plain_state) = judged(kept.map(at => bills[at]))

  expect shown.to_pay == plain.to_pay
  expect shown.disputes == plain.disputes.map(it => Dispute { ..it, line: kept[it.line - 1] + 1 })
  expect shown.items.filter(it => not paired.has(it.line - 1))
    == plain.items.map(it => ItemView { ..it, line: kept[it.line - 1] + 1 })
  expect kept.map(at => shown.lines[at].link) == plain.lines.map(it => it.link)
  expect shown.blockers.map(it => it.line)
    == plain.blockers.map(it => it.line.map(number => kept[number - 1] + 1))
  expect state.charges.all().to_list() == plain_state.charges.all().to_list()

  for at, it in shown.lines {
    expect (it.link.how is :reversed) == paired.has(at)
    if paired.has(at) {
      [item] = shown.items.filter(item => item.line == it.line) else panic("it has one item")
      expect item.night is none and item.billed == it.commission and item.accepted == item.billed
    }
  }
}
