// Bills a fee that spans a month's end, in the guesthouse of autumn.tests.
import ./autumn { autumn_terms, bill, booking, day, november, october, paid, verdict }
import ./contract { Days, Terms }
import ./register { Outcome }
import ./samples { accept }
import ./state { State }
import ./statement { LineAmount }

// Ann never comes, and that many of her nights are charged as a fee. Up to 1.00 is let go on a
// line.
fn with_fee(arrival: Str, nights: Int, outcome: Outcome, fee_nights: Days) -> State {
  booking(arrival, nights, [outcome], Terms {
    ..autumn_terms,
    no_show_nights: fee_nights,
    late_cancellation_nights: fee_nights,
    ignore_up_to: 1,
  })
}

test "each month pays for its own night of a no-show's fee, though it's a few cents off" {
  var state = with_fee("10-31", 2, :no_show, 2)
  for (month, night) in [(october, 31), (november, 1)] {
    shown = bill(edit state, month, [15.04])
    expect verdict(shown) == ["pay 15.04, ignoring 0.04"] and paid(shown) == ["0: {night} 15.04"]
    accept(edit state, shown)
  }
}

test "a line is for the month's fee alone while it's less than half a night away" {
  var state = with_fee("10-31", 2, :no_show, 2)
  expect verdict(bill(edit state, october, [22.49])) == ["pay 15.00", "31 7.49 overcharged"]
  halfway = bill(edit state, october, [22.5])
  expect verdict(halfway) == ["pay 22.50"] and paid(halfway) == ["0: 31 11.25", "0: 1 11.25"]
}

test "a late cancellation's fee across a month's end is paid, though it's a cent off" {
  var state = with_fee("10-31", 5, :cancelled(day("10-30")), 2)
  for month in [october, november] {
    shown = bill(edit state, month, [15.01])
    expect verdict(shown) == ["pay 15.01"]
    accept(edit state, shown)
  }
}

test "a week's fee across a month's end is paid in full" {
  var state = with_fee("10-28", 7, :no_show, 7)
  for (month, amount) in [(october, LineAmount(60.16)), (november, LineAmount(45.12))] {
    shown = bill(edit state, month, [amount])
    expect shown.to_pay == amount
    accept(edit state, shown)
  }
}
