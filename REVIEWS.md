# Reviews

## 2027-01-07, of b52b53c

I found two bugs, both in older code and not in `ignore_up_to`.

**Tried,** on the built server:
- the ticket's amounts, and letting go beside credits, repeated lines and nights that aren't over;
- 1,200 drawn bookings at a month's end, each month billed what it owes, exactly or 0.3% off. The
  only false disputes were bug 2's, on 37 of them;
- 29 odd or broken files, and extreme dates, amounts and room names;
- a stranger, a receptionist and a former one, a repeated request, and eight callers who accept or
  concede at once;
- a kill and a restart, and a data file cut short, which loses its last change and logs that;
- the largest statement (0.2 s), and one booking of 300 rooms for 30 nights (6 s).

I didn't try data that an earlier build saved.

The cases below are in 2026 and in EUR, at a rate of 10.80. A night costs 1080, so its commission is
15.00. The terms are 15%, a tolerance of 0.01, 7 days' notice, and one fee night for a late
cancellation or a no-show, unless the case says otherwise. Lines have the booking's name, reference
and full dates.

### Bug 1: a booking that's entered as one stay after another pays for an exempt night
Ann Lee, with the reference 1, has room a from 10 to 12 October and room b from 12 to 15 October.
They're entered as two stays, and both are `no_show`. The only line is 30.00, for 10 to 15 October.

- **Right:** pay 15.00 and dispute 15.00. She booked one room a night and failed to arrive once.
  NOTES.md says that stays with one reference are one booking, and that the notice, fee and rate go
  by the booking's arrival. SPEC.md says that an exempt night is always disputed. The tests allow a
  change of room to be entered as a second stay.
- **Seen:** `to_pay` is 30.00, with no dispute or blocker, and it can be accepted. A line of 75.00
  pays for both 10 and 12 October, but pays just 15.00 if the same nights are entered with `/move`.

Such a booking also gets the wrong notice and the wrong rate. With `/move`, both of these are right.
- With two fee nights, room a is from 10 to 11 October and room b from 11 to 15 October. Both are
  cancelled on 4 October, which is late, so a line of 30.00 is right. It pays 15.00, and disputes
  15.00 as `cancelled_in_time`.
- Ann stays in the first case's rooms, `rate_day` is `arrival`, and the rate on 12 October is 11.25.
  README.md says that the booking's arrival gives the rate, so a line of 75.00 is right. It pays
  73.20, and disputes all five nights as `overcharged`. `departure` goes wrong in the same way.

### Bug 2: a fee that spans a month's end is withheld if it's billed a few cents off
`no_show_nights` is 2 and `ignore_up_to` is 1.00. Ann is a no-show from 31 October to 2 November.
The agency bills one night on each statement, at its own rate: 15.04 in October, and 15.04 in
November. The owner accepts October and then November.

- **Right:** each pays 15.04, with 0.04 let go, as happens if Ann stays. The fee is 30.00, and
  NOTES.md's rule 4 says that we don't withhold commission that's due.
- **Seen:** October pays 7.52 for each of the two nights, with no dispute to draw the owner's eye.
  November pays 0.00, and its letter says that both nights were already charged. Conceding gets 409,
  so 15.04 is all that can ever be paid.

A late cancellation does the same. So does one cent, though it's within the tolerance: if the booking
runs to 5 November and both lines are 15.01, November pays 7.50. A longer fee loses more. For a
no-show from 28 October to 4 November that's charged in full, lines of 60.16 and 45.12 lose all 45.12.

README.md does say that such a line "goes to the fees first". But it warns only of prices that are
far from ours, and no owner would want this result. Choosing each line's dates by hand avoids it, if
that's done before October is accepted.

### For the owner to decide
README.md or NOTES.md allows each of these. I saw each one, and each could hurt.

**We may pay what we don't owe.**
1. A night that isn't over can be let go. With `ignore_up_to` at 20.00, tonight's 15.00 was paid. The
   guest then couldn't be moved to another room, and when she left early, no dispute was raised.
2. A charge with no night is let go once it's linked by hand. With that same sum, a fee of 15.00 for
   a booking that was cancelled in time was paid in October, and again in November.
3. A paid stay with no reference is ended early, and its last five nights are entered in another
   room. A second line for them asks for a link, and then pays 75.00 again.

**We may withhold what we owe, and can't concede it,** since it's `already_charged`.

4. A small line takes its nights from a later one. Lines of 0.28 and then 105.00 for one week pay
   0.28 and dispute 105.00. In the other order they pay 105.00, and the 0.28 is disputed whatever
   `ignore_up_to` is, which is the open question in NOTES.md.
5. A room is let again after a late cancellation. The fee is paid, and the new guest's first night is
   disputed, though they're two bookings.
6. Conceding a cancelled booking's week uses up its room. The agency guest who really slept there is
   then disputed for all 105.00. So is the booking's own other room, if it hasn't been paid for yet.
7. A paid line of 105.00 is credited in November and billed again in December. The credit is
   deducted and the new line is disputed, so we pay nothing for the stay.
8. Three nights of a week are paid, and a later line of 60.00 with the full dates bills the other
   four. It pays 34.28, unless its dates are chosen by hand.
9. A line of 31.00 for a two-night room goes to a dearer room that stays four. That room's own line
   is then disputed for 31.00, unless they're linked by hand.

**A dispute may be wrong, or stay open.**

10. A credit of 15.00 that's accepted before its dispute's statement is deducted, and the dispute
    stays open too. So the 15.00 is taken off twice, and the reminder asks for it again.
11. A `not_in_register` night can't be conceded until some stay has that night.
12. README.md's wrong guesses happen as it says, with no blocker. A line of 52.50 for two nights
    slept of five pays 21.00, where 30.00 is owed. Lines of 60.00 and 30.00 for three rooms pay
    60.00 of 90.00. And Bo's line is disputed for Ann's cancelled room.

## 2027-01-07, a second look, of d470917

The code is the same, so the findings above stand. I found three more bugs. Their numbers go on from
those above, and the cases have the same terms and prices.

**Tried,** on the built server:
- data saved by four earlier builds (d23d720, 37d30ac, d9a6e0d and 43068ec). Reports, versions,
  letters, sessions and links by hand were kept, and old disputes could be credited and conceded;
- 2,400 drawn bookings of two to seven rooms at a month's end, billed what they owe: exactly, rounded
  as a whole, or 0.3% off. The false disputes that I looked into were bug 4's, or gap 13's or 14's;
- 15,000 drawn steps of edits, uploads, links, acceptances and concessions. None got a 5xx, no
  accepted report or letter changed, and the books added up;
- six years of twelve rooms with every night disputed, and twelve of the largest statements. The
  list of disputes and the reminder each took under 0.2 s;
- namesakes and near references, repeated lines, the pages of stays, passwords and logging out, odd
  staff names, unknown fields, and a second server on the same data, which is refused.

### Bug 3: a conceded line for several rooms is paid again
Ann has rooms a and b from 31 October to 2 November, but the desk hasn't entered them. October's
only line is 60.00, and is accepted with two `no_matching_stay` disputes of 30.00. The desk then
enters both stays with her reference. The owner concedes both disputes, naming room a's stay, and
pays 60.00. November's statement has the same line again.

- **Right:** November pays 0.00. All four room nights have been paid for, and NOTES.md's rule 1 says
  that none is paid twice, even when a dispute is conceded. With one room, it does pay 0.00.
- **Seen:** November pays 30.00 for room b, with no blocker. That's 90.00 for a booking that owes
  60.00. A concession takes only one `stay`, and a second one for room b gets 409.

The same happens if only room b was missing, and the 30.00 is conceded as `overcharged`. README.md
calls this rule proved, and none of its limits on concessions covers the case.

### Bug 4: in a booking of seven rooms, a line that's a cent off withholds whole nights
Ann has seven rooms from 10 to 14 October. Rooms a to f are slept in. Room g costs 1440 and is a
no-show, so its fee is 20.00. The lines are 20.01, and then six of 60.00.

- **Right:** pay 380.01 and dispute nothing, since the cent is within the tolerance (rule 4). Nothing
  is disputed if the 20.01 comes last, or is 20.00, or if there's one room and one line fewer.
- **Seen:** `to_pay` is 340.01, with no blocker. The 20.01 pays for room a's four nights, and 40.00 of
  the last line is disputed as `no_show`.

It's common when the agency uses its own rate. Of 60 drawn bookings of seven rooms with mixed
outcomes, a line for each room and amounts 0.3% off, 49 had false disputes. NOTES.md does describe
this choice of room. But README.md warns only of a month's end and of prices far from ours.

### Bug 5: an exact line for a shorter room is disputed as a cancelled room's
Ann has room a from 10 to 15 October and room b from 10 to 12 October, and both are slept in. Her
room c, from 10 to 15 October, was cancelled on 1 September. The lines are 75.00 and 30.00, and both
have the booking's full dates, 10 to 15 October.

- **Right:** pay 105.00. README.md says that the agency prints a booking's dates in full, and rule 7
  says that exact lines for different rooms are paid in full. It does pay that without room c, or if
  the second line ends on 12 October.
- **Seen:** in either order it pays 75.00, and disputes 30.00 as room c's `cancelled_in_time`, at
  6.00 a night. Room b is never paid for, and there's no blocker.

README.md does say that "rooms that have the lines' dates come first", but rule 7 doesn't yield to
that.

### For the owner to decide
I saw each of these, and each withholds or holds up what we owe. README.md or NOTES.md allows all
but the last two, which neither mentions.

13. An agency that bills at check-out often meets the tie with the month's exempt nights. Ann is a
    no-show from 28 October to 2 November, and November's line is just her fee of 15.00. All of it
    is disputed. Of the drawn bookings of up to four rooms, 69 of 1,019 that were billed this way had
    false disputes, and none of 1,036 that were billed month by month.
14. With seven rooms across a month's end, even exact lines get the wrong rooms, as README.md warns.
    That happened to 2 of 34 drawn bookings that were billed month by month.
15. A direct stay takes a line that would have been asked about. Ann's agency stay from 10 to
    13 October is entered as "Mme Lee" with no reference, so her line of 45.00 is `unsure`. Once the
    desk sells "Ann Lee" another room for 12 October, the blocker goes, and all 45.00 is disputed as
    `direct_booking`.
16. Lines with different references take the same stay, and nobody is asked. Mario Rossi's 30.00 for
    4021553, which isn't in the register, is paid on Maria Rossi's stay 4021554. Her own exact 45.00,
    on the next line, is then `already_charged`.
17. A second room is missed if its reference has two digits swapped, or if it has none and is in a
    companion's name. Its line is `already_charged`, with no blocker, and can't be conceded.
18. A repeated line lowers the payment. Two rooms stay from 29 October to 3 November, and October is
    paid. November's line of 60.00 is what's owed, but if it's there twice, only 48.00 is paid.
19. A credit for last month's dispute cancels this month's real charge. Ann stays from 30 October to
    2 November, and October has 15.00 open. November bills her last night at 15.00 and credits 15.00.
    They're `reversed`, so the night isn't paid for, and the dispute stays open.
20. With `rate_day` at `departure`, one long booking blocks its whole statement. For a no-show from
    1 December to 1 March, December asks for the rate of 1 March, and entering it early doesn't help.
21. An `unsure` link may list only ten candidates, and doesn't say so. For twelve rooms with no
    reference and a line of 360.00, linking all the candidates pays 300.00.
