// Credits a charge back, in the guesthouse of autumn.tests.
import ./autumn { bill, booking, day, full_verdict, november, october, verdict }
import ./report { Report }
import ./samples { accept, line, upload }
import ./statement { Line }

// The numbers of the lines that are reversed.
fn reversed(shown: Report) -> List<Int> {
  shown.lines.filter(it => it.link.how is :reversed).map(it => it.line)
}

test "a line that's reversed and billed again is paid" {
  var state = booking("10-10", 3, [:left_early(day("10-12"))])
  first = bill(edit state, october, [45, -45, 30])
  expect verdict(first) == ["pay 30.00"] and reversed(first) == [1, 2]
  expect first.items[..2].map(it => (it.line, it.night, it.billed, it.accepted))
    == [(1, none, 45, 45), (2, none, -45, -45)]

  later = bill(edit state, october, [30, -45, 45])
  expect verdict(later) == ["pay 30.00"] and reversed(later) == [2, 3]
}

test "a credit cancels just the first charge of its amount, and any other cancels none" {
  var state = booking("10-10", 3, [:left_early(day("10-12"))])
  twice = bill(edit state, october, [45, 45, -45])
  expect full_verdict(twice) == ["pay 30.00", "line 2, room 0: 12 15.00 left_early"]
  expect reversed(twice) == [1, 3]

  partly = bill(edit state, october, [45, -15])
  expect verdict(partly) == ["pay 30.00", "12 15.00 left_early"] and reversed(partly).is_empty()
}

test "a reversed line leaves its nights for a later statement" {
  var state = booking("10-10", 3, [:left_early(day("10-12"))])
  first = bill(edit state, october, [45, -45])
  expect verdict(first) == ["pay 0.00"]
  accept(edit state, first)
  expect verdict(bill(edit state, november, [30])) == ["pay 30.00"]
}

test "a credit on a later statement frees no night" {
  var state = booking("10-10", 2, [:stayed])
  first = bill(edit state, october, [30])
  accept(edit state, first)
  expect verdict(bill(edit state, november, [-30, 29]))
    == ["pay -1.00", "10 14.50 already_charged", "11 14.50 already_charged"]
}

test "a reversed pair needs no link, dates or name" {
  var state = booking("10-10", 2, [:stayed])
  charge = each(line("", "Ann Smith", "2026-10-10", 2, 30), Line {
    reference: "",
    guest: "",
    span: none,
    commission: 30,
  })

  shown = upload(edit state, october, [charge, Line { ..charge, commission: -30 }])
  expect verdict(shown) == ["pay 0.00"] and reversed(shown) == [1, 2] and shown.blockers.is_empty()
}
