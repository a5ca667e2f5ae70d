# Reviews

## 2027-01-07, of b52b53c

I found two bugs, both in older code and not in `ignore_up_to`.

**Tried,** on the built server:
- the ticket's amounts, and letting go beside credits, repeated lines and nights that aren't over;
- 1,200 drawn bookings at a month's end, each month billed what it owes, exactly or 0.3% off. The
  only false disputes were bug 2's, on 37 of them;
- 29 odd or broken files, and extreme dates, amounts and room names;
- a stranger, a receptionist and a former one, a repeated request, and eight callers who accept or
  concede at once;
- a kill and a restart, and a data file cut short, which loses its last change and logs that;
- the largest statement (0.2 s), and one booking of 300 rooms for 30 nights (6 s).

I didn't try data that an earlier build saved.

The cases below are in 2026 and in EUR, at a rate of 10.80. A night costs 1080, so its commission is
15.00. The terms are 15%, a tolerance of 0.01, 7 days' notice, and one fee night for a late
cancellation or a no-show, unless the case says otherwise. Lines have the booking's name, reference
and full dates.

### Bug 1: a booking that's entered as one stay after another pays for an exempt night
Ann Lee, with the reference 1, has room a from 10 to 12 October and room b from 12 to 15 October.
They're entered as two stays, and both are `no_show`. The only line is 30.00, for 10 to 15 October.

- **Right:** pay 15.00 and dispute 15.00. She booked one room a night and failed to arrive once.
  NOTES.md says that stays with one reference are one booking, and that the notice, fee and rate go
  by the booking's arrival. SPEC.md says that an exempt night is always disputed. The tests allow a
  change of room to be entered as a second stay.
- **Seen:** `to_pay` is 30.00, with no dispute or blocker, and it can be accepted. A line of 75.00
  pays for both 10 and 12 October, but pays just 15.00 if the same nights are entered with `/move`.

Such a booking also gets the wrong notice and the wrong rate. With `/move`, both of these are right.
- With two fee nights, room a is from 10 to 11 October and room b from 11 to 15 October. Both are
  cancelled on 4 October, which is late, so a line of 30.00 is right. It pays 15.00, and disputes
  15.00 as `cancelled_in_time`.
- Ann stays in the first case's rooms, `rate_day` is `arrival`, and the rate on 12 October is 11.25.
  README.md says that the booking's arrival gives the rate, so a line of 75.00 is right. It pays
  73.20, and disputes all five nights as `overcharged`. `departure` goes wrong in the same way.

### Bug 2: a fee that spans a month's end is withheld if it's billed a few cents off
`no_show_nights` is 2 and `ignore_up_to` is 1.00. Ann is a no-show from 31 October to 2 November.
The agency bills one night on each statement, at its own rate: 15.04 in October, and 15.04 in
November. The owner accepts October and then November.

- **Right:** each pays 15.04, with 0.04 let go, as happens if Ann stays. The fee is 30.00, and
  NOTES.md's rule 4 says that we don't withhold commission that's due.
- **Seen:** October pays 7.52 for each of the two nights, with no dispute to draw the owner's eye.
  November pays 0.00, and its letter says that both nights were already charged. Conceding gets 409,
  so 15.04 is all that can ever be paid.

A late cancellation does the same. So does one cent, though it's within the tolerance: if the booking
runs to 5 November and both lines are 15.01, November pays 7.50. A longer fee loses more. For a
no-show from 28 October to 4 November that's charged in full, lines of 60.16 and 45.12 lose all 45.12.

README.md does say that such a line "goes to the fees first". But it warns only of prices that are
far from ours, and no owner would want this result. Choosing each line's dates by hand avoids it, if
that's done before October is accepted.

### For the owner to decide
README.md or NOTES.md allows each of these. I saw each one, and each could hurt.

**We may pay what we don't owe.**
1. A night that isn't over can be let go. With `ignore_up_to` at 20.00, tonight's 15.00 was paid. The
   guest then couldn't be moved to another room, and when she left early, no dispute was raised.
2. A charge with no night is let go once it's linked by hand. With that same sum, a fee of 15.00 for
   a booking that was cancelled in time was paid in October, and again in November.
3. A paid stay with no reference is ended early, and its last five nights are entered in another
   room. A second line for them asks for a link, and then pays 75.00 again.

**We may withhold what we owe, and can't concede it,** since it's `already_charged`.

4. A small line takes its nights from a later one. Lines of 0.28 and then 105.00 for one week pay
   0.28 and dispute 105.00. In the other order they pay 105.00, and the 0.28 is disputed whatever
   `ignore_up_to` is, which is the open question in NOTES.md.
5. A room is let again after a late cancellation. The fee is paid, and the new guest's first night is
   disputed, though they're two bookings.
6. Conceding a cancelled booking's week uses up its room. The agency guest who really slept there is
   then disputed for all 105.00. So is the booking's own other room, if it hasn't been paid for yet.
7. A paid line of 105.00 is credited in November and billed again in December. The credit is
   deducted and the new line is disputed, so we pay nothing for the stay.
8. Three nights of a week are paid, and a later line of 60.00 with the full dates bills the other
   four. It pays 34.28, unless its dates are chosen by hand.
9. A line of 31.00 for a two-night room goes to a dearer room that stays four. That room's own line
   is then disputed for 31.00, unless they're linked by hand.

**A dispute may be wrong, or stay open.**

10. A credit of 15.00 that's accepted before its dispute's statement is deducted, and the dispute
    stays open too. So the 15.00 is taken off twice, and the reminder asks for it again.
11. A `not_in_register` night can't be conceded until some stay has that night.
12. README.md's wrong guesses happen as it says, with no blocker. A line of 52.50 for two nights
    slept of five pays 21.00, where 30.00 is owed. Lines of 60.00 and 30.00 for three rooms pay
    60.00 of 90.00. And Bo's line is disputed for Ann's cancelled room.
