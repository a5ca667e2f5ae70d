import ./samples {
  accept, booked, date, february, guesthouse, january, line, long_after, upload, upload_and_accept,
}
import ./statement { Line }

test "the letter has the totals, and each dispute under its line" {
  var stay = booked("1001", "Ann Lee", "jasmin", "2027-01-10", 2)
  stay.set_outcome(:left_early(date("2027-01-11")), false)
  var state = guesthouse([stay])
  fee = Line { reference: "", guest: "Listing\nfee", span: none, commission: 9 }
  shown = upload(edit state, january, [line("1001", "LEE Ann", "2027-01-10", 3, 45), fee])
  expect draft(shown).starts_with("DRAFT")

  accept(edit state, shown)
  expect draft(state.report(january, long_after)) == """
    Subject: Commission statement for 2027-01

    Dear Sir or Madam,

    We have checked your statement against our register.

    Statement total: 54.00 EUR
    Accepted: 15.00 EUR
    Disputed: 39.00 EUR

    Please withdraw the following charges.

    Line 1, booking 1001, LEE Ann
    - Night of 2027-01-11, room jasmin: 15.00 EUR. The guest left before this night, and no fee applies to it.
    - Night of 2027-01-12: 15.00 EUR. The booking in our register doesn't include this night.

    Line 2, Listing fee
    - 9.00 EUR. This charge isn't for any night.

    Yours faithfully,
    karim

    """
}

test "the letter has the answers and the amount to pay, and asks only for what they leave open" {
  var state = guesthouse([booked("1001", "Ann Lee", "jasmin", "2027-01-10", 2)])
  _ = upload_and_accept(edit state, january, [line("1001", "Ann Lee", "2027-01-10", 3, 45)])
  shown = upload(edit state, february, [
    line("1001", "Ann Lee", "2027-01-10", 2, 30),
    line("1001", "LEE\nAnn", "2027-01-10", 3, -35),
  ])
  expect draft(shown) == """
    DRAFT: the owner hasn't accepted this reconciliation yet.

    Subject: Commission statement for 2027-02

    Dear Sir or Madam,

    We have checked your statement against our register.

    Statement total: -5.00 EUR
    Accepted: -35.00 EUR
    Disputed: 30.00 EUR
    Added back: 35.00 EUR
    To pay: 0.00 EUR

    These credits answer amounts that we withheld, so we don't deduct them again.

    Line 2, booking 1001, LEE Ann
    - 15.00 EUR for dispute 1 on the statement for 2027-01.
    - 15.00 EUR for dispute 1 on the statement for 2027-02.
    - 5.00 EUR for dispute 2 on the statement for 2027-02.

    Please withdraw the following charges.

    Line 1, booking 1001, Ann Lee
    - Night of 2027-01-11, room jasmin: 10.00 EUR. This room night was already charged on the statement for 2027-01.

    Yours faithfully,
    (the owner)

    """
}
