# Notes

## Rules that must always hold
The top of src/main.stet says what enforces each of these, under the same number.

1. No room night is paid for twice, even when a stay spans two statements or a dispute is conceded.
   That includes the booking's other rooms that a concession covers.
2. A night that the contract exempts, or that isn't over, is always disputed if it's billed. That's so
   however small the amount, however a change of room was entered, and whatever dates are chosen by
   hand.
3. The accepted and disputed amounts add up exactly to the statement's total, whatever dates are
   chosen by hand.
4. A statement never pays more for a night than the agency billed, or than the contract allows plus
   what's let go under rule 12, and we don't withhold commission that's due.
5. Only the owner sets the contract's terms, accepts a reconciliation and concedes a dispute. What's
   accepted is what the owner saw, and its report, version and letter never change afterward.
6. Nobody but the guesthouse's staff sees the register, the statements or the disputes.
7. When its nights are over and none was paid before, a line that bills exactly what's owed, for all
   its dates or just its month's, is paid in full, unless an earlier set in README.md's list ties.
   That goes for a booking's only line, and for lines that are matched together and each bill a
   different room, in any order, even if a room lacks some of their dates.
8. A statement never pays for a night when its booking has already been paid for as many rooms as
   carry commission on that date, counting conceded nights. Rules 4 and 7 yield to this.
9. A reversed pair changes nothing else in what we pay, dispute or mark as paid.
10. In each currency, the accepted statements' totals add up exactly to their amounts to pay, plus
    what's conceded, plus what's open.
11. No dispute is credited and conceded for more than its amount, and no credit adds back more than
    it credits.
12. What's let go on a line never comes to more than `ignore_up_to`. Where that is 0, nothing is let
    go.

## Other rules
- A room that's let again after a late cancellation is one room night. If the agency bills both the
  fee and the new guest for that room and date, the first is paid and the second is disputed.
- A paid night counts for the booking whose reference its stay has now. Two of a booking's stays in
  one room on one date are one room. A dispute under rule 8 names the statement that paid for the
  stay that has since ended.
- Nights that are sold at the desk are always exempt. A booking's arrival and departure leave them
  out, for its rate, its notice and its fee.
- A stay's arrival is found only by going back through the stays that it continues, and its departure
  only by going on. So two rooms that end on one day keep their own arrivals, even if a third
  continues both. A stay counts whether or not it's on the line, or among its dates.
- A stay that was slept in, left early or a no-show is continued by any other, even a cancelled one.
  An early departure's fee is counted within its own stay.
- A credit's reference and guest are compared with a charge's as they are for linking, so they may
  be spelled differently. Two lines that have no night have the same dates, and two that have no
  guest have the same guest.
- The sets that a line may bill are measured by our commission: on the lower price after a change of
  room, and on its own price for a night that's sold at the desk.
- A line's nights share its amount by their booked prices, the register's, or the lower of each,
  whichever comes nearest.
- A date on a line that isn't in the register is in the same sets as an exempt night. It counts as
  the average of the booked nights, and so does a night with no terms or rate.
- After a change of room, commission is on the lower of the booked price and the new one.
- Prices are entered without whatever carries no commission, such as the tourist tax.
- Each night takes the terms in force on its own date. Its commission is rounded once, halves up.
- A night that's billed below its commission is paid as billed, and a later top-up is disputed.
- A night that isn't over yet (in UTC) is disputed. A later statement may bill it again.
- Statements may be accepted in any order, and the first to be accepted pays for a shared night.
- A draft follows the register, terms and rates as they change. An accepted report doesn't, and
  can't be reopened.
- A night whose commission has been paid or conceded can't be moved to another room, nor its stay
  deleted.
- A room holds one stay a night. Its name is kept in lower case.
- A stay has at most 366 nights. One that ended early or never began can't be extended until its
  outcome is set back to `stayed`.
- Stays with the same reference are one booking, which may be billed in one line or one for each room.
- A booking's only line is for all its rooms, unless one room's nights are nearer to the amount, or
  as near and with less to dispute. If it's within half a night of unpaid nights that the booking
  owes, that room has to match it exactly. That also goes for a booking that's wholly cancelled or
  a no-show.
- The agency's file can't name a room.
- When a booking's lines are matched together, what there is to dispute counts the nights that were
  paid on earlier statements, or on this one before the first of those lines. On a tie they
  avoid dates for which a stay that has since ended was paid, since together they could run into
  rule 8, and a way that does run into it doesn't count as exact. A line that isn't matched with
  others chooses its room without regard to that rule.
- A line that's linked by name gets all the booking's rooms on its dates, whoever sleeps in them.
  One that's linked by hand to some of the rooms takes one of those.
- If a line for one room is the booking's only one with its dates, it takes a room whose nights
  haven't been billed, and of those, one that owes exactly its amount, or else the one with the
  nearest set.
- Of rooms that tie in every other way, a line takes one that was booked for just its dates.
- Other lines that aren't matched together take the rooms in the file's order. Each takes a room
  whose nights haven't been billed, and of those, one that owes exactly its amount, or else the
  nearest for all its dates. Of those that owe it exactly, one that was booked for just its dates
  comes first. The rooms together count as one more choice.
- A line is linked by its reference if the dates overlap, or else by its name and dates if just one
  booking fits and its reference is missing or nearly the same. Failing both, the same reference and
  name will do. Weaker or conflicting evidence needs a link by hand, as when the reference is one
  guest's and the name another's. A line with no evidence is disputed.
- A link by hand lapses, with its dates, if one of its stays is deleted. A new one replaces both.
- A month has one statement. Uploading it again replaces the draft and its links by hand.
- A file whose lines don't add up to the total is refused, as is one with a `currency` column that
  names another currency.
- A charge with no dates, or with no night between them, is disputed unless it's reversed.
- A statement in MAD needs no rates.
- A credit answers disputes by the reference and guest in the file, whichever stays it's linked to.
  Its link still shows `unmatched`. Dates that were chosen for it lapse as any others do.
- A credit that has nights doesn't answer a dispute that has none.
- A `not_in_register` dispute has no stay, even if its line has, so conceding it needs a `stay`.
- A concession's `stay` is used only for the disputes that need one, and is otherwise ignored.
- An `overcharged` night on which nothing was accepted hasn't been paid for. Conceding it is its one
  payment, and is refused if it has been paid for since.
- A concession covers other rooms in order of its disputes' numbers, by the register, terms and rates
  as they are then. What was credited covers none. A room that's too dear for what's left is passed
  over, and a cheaper one after it may still be covered.
- A concession goes through, for all that's open, even if a statement has since paid for the
  booking's other room.
- A concession's commissions need terms, and a rate that isn't too old or for a day still to come.
  The night needn't be over. A room with no terms isn't known to be exempt, so it gets the 409 too.
- A later dispute over a conceded night names the statement whose dispute was conceded.
- The reminder gives each dispute's explanation as it was when its statement was accepted.
- Letting go of a night whose commission is 0.00 is its one payment. It yields to whatever its
  statement pays anyway, even on a later line. Of two that could be let go, the first is, and the
  second keeps its dispute and its reason.
- A night with no rate may be let go in a draft, but the missing rate still blocks acceptance.
