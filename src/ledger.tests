// Bills a booking's nights again on a later statement, in the guesthouse of autumn.tests.
import time { YearMonth }
import ./autumn {
  ann_in, bill, booking, day, end_stay, for_ann, november, october, paid, rebook, verdict,
  with_stays,
}
import ./samples { accept, upload }
import ./statement { Line, LineAmount }

test "a paid night isn't paid again when the desk enters it in another room" {
  var state = booking("10-30", 4, [:stayed])
  first = bill(edit state, october, [30])
  expect verdict(first) == ["pay 30.00"]
  accept(edit state, first)
  end_stay(edit state, "0", :left_early(day("10-31")))
  rebook(edit state, "1", "10-31", 3)

  plain = for_ann("10-31", 3, 45)
  shown = upload(edit state, november, [each(plain, Line { ..plain, chosen_stays: ["1"] })])
  expect verdict(shown) == ["pay 30.00", "31 15.00 already_charged"]
  expect shown.disputes[0].explanation.ends_with("on the statement for 2026-10.")
}

test "a booking's two rooms are paid for on two statements, and not on a third" {
  var state = booking("10-10", 2, [:stayed, :stayed])
  for month in [october, november] {
    shown = bill(edit state, month, [30])
    expect verdict(shown) == ["pay 30.00"]
    accept(edit state, shown)
  }

  expect verdict(bill(edit state, YearMonth { year: 2026, month: 12 }, [30]))
    == ["pay 0.00", "10 15.00 already_charged", "11 15.00 already_charged"]
}

test "of two rooms, just one is still owed when the other was paid before it was entered again" {
  var state = booking("10-10", 1, [:stayed, :stayed])
  first = bill(edit state, october, [15])
  accept(edit state, first)
  end_stay(edit state, "0", :cancelled(day("09-01")))
  rebook(edit state, "2", "10-10", 1)
  amounts: List<LineAmount> = each([30], [15, 15])
  expect verdict(bill(edit state, november, amounts)) == ["pay 15.00", "10 15.00 already_charged"]
}

test "a fee that was paid for a second stay counts against the booking's rooms on that date" {
  var state = with_stays([ann_in("b", "10-12", 1, :no_show)])
  night = for_ann("10-12", 1, 15)
  first = upload(edit state, october, [night])
  expect paid(first) == ["b: 12 15.00"]
  accept(edit state, first)
  rebook(edit state, "a", "10-10", 2)
  rebook(edit state, "c", "10-12", 1)
  expect verdict(upload(edit state, november, [Line { ..night, chosen_stays: ["c"] }]))
    == ["pay 0.00", "12 15.00 already_charged"]
}
