import ./money { Money }
import ./samples { date, february, january }

const fifteen =
  Ruling.due(Due { price: 1000, percent: 15, rate: 10, commission: 15, tolerance: 0.01 })

fn billed(amount: LineAmount, room: Str, ruling: Ruling = fifteen) -> Entry {
  Entry {
    line: 1,
    subject: :night(StayNight { stay: "a", room, date: date("2027-01-31"), ruling }),
    billed: amount,
  }
}

fn in_february(entries: [Entry], charges: Charges) -> List<Item> {
  var settled = Settlement()
  settled.settle(entries, february, Ledger { charges })
  settled.items
}

fn accepted(entries: [Entry]) -> List<Money> {
  in_february(entries, store.Table()).map(item => item.accepted)
}

test "a night is paid as billed, up to its commission and the tolerance" {
  expect accepted([billed(14, "1"), billed(15.01, "2"), billed(15.02, "3")]) == [14, 15.01, 15]
}

test "only a night that's due is paid, and a credit is taken in full" {
  expect accepted([billed(15, "1", each(:exempt(:left_early), :not_over, :no_terms))]) == [0]
  expect accepted([
    Entry { line: 1, subject: :not_a_night, billed: 9 },
    Entry { line: 2, subject: :not_a_night, billed: -9 },
  ]) == [0, -9]
}

test "a night is paid the first time that it's billed, on this statement or another" {
  var charges: Charges = store.Table()
  charges.put(("1", date("2027-01-31")), Charge { stay: "a", month: january })
  items = in_february([billed(15, "1"), billed(0, "2"), billed(15, "2"), billed(15, "2")], charges)
  expect items.map(item => item.accepted) == [0, 0, 15, 0]
  expect items.map(item => item.paid_in) == [some(january), none, none, some(february)]
}
