import time { YearMonth }
import ./report { Signature }
import ./samples { booked, date, guesthouse, line, statement_of }
import ./statement { Line }

test "the letter has the totals, and each dispute under its line" {
  var stay = booked("1001", "Ann Lee", "jasmin", "2027-01-10", 2)
  stay.set_outcome(:left_early(date("2027-01-11")), false)
  var state = guesthouse([stay])
  (month, today) = (YearMonth { year: 2027, month: 1 }, date("2027-02-05"))
  fee = Line { reference: "", guest: "Listing\nfee", span: none, commission: 9 }
  state.statements.put(month, statement_of([line("1001", "LEE Ann", "2027-01-10", 3, 45), fee]))
  expect draft(state.report(month, today)).starts_with("DRAFT")

  state.accept(month, state.report(month, today).version, Signature {
    by: "karim",
    at: today.start_of_day(),
  })

  expect draft(state.report(month, today)) == """
    Subject: Commission statement for 2027-01

    Dear Sir or Madam,

    We have checked your statement against our register.

    Statement total: 54.00 EUR
    Accepted: 15.00 EUR
    Disputed: 39.00 EUR

    Please withdraw the following charges.

    Line 1, booking 1001, LEE Ann
    - Night of 2027-01-11, room jasmin: 15.00 EUR. The guest left before this night, and no fee applies to it.
    - Night of 2027-01-12: 15.00 EUR. The booking in our register doesn't include this night.

    Line 2, Listing fee
    - 9.00 EUR. This charge isn't for any night.

    Yours faithfully,
    karim

    """
}
