# Notes

## Rules that must always hold
The top of src/main.stet says what enforces each of these, under the same number.

1. No room night is paid for twice, even when a stay spans two statements or a dispute is conceded.
   That includes the booking's other rooms that a concession covers.
2. A night that the contract exempts, or that isn't over, is always disputed if it's billed. That's so
   however small the amount, however a change of room was entered, and whatever dates are chosen by
   hand.
3. The accepted and disputed amounts add up exactly to the statement's total, whatever dates are
   chosen by hand.
4. A statement never pays more for a night than the agency billed, or than the contract allows plus
   what's let go under rule 12, and we don't withhold commission that's due.
5. Only the owner sets the contract's terms, accepts a reconciliation and concedes a dispute. What's
   accepted is what the owner saw, and its report, version and letter never change afterward.
6. Nobody but the guesthouse's staff sees the register, the statements or the disputes.
7. When its nights are over and none was paid before, a line that bills exactly what's owed, for all
   its dates or just its month's, is paid in full, unless an earlier set in README.md's list ties.
   That goes for a booking's only line, and for lines that are matched together and each bill a
   different room, in any order, even if a room lacks some of their dates.
8. A statement never pays for a night when its booking has already been paid for as many rooms as
   carry commission on that date, counting conceded nights. Rules 4 and 7 yield to this.
9. A reversed pair changes nothing else in what we pay, dispute or mark as paid.
10. In each currency, the accepted statements' totals add up exactly to their amounts to pay, plus
    what's conceded, plus what's open.
11. No dispute is credited and conceded for more than its amount, and no credit adds back more than
    it credits.
12. What's let go on a line never comes to more than `ignore_up_to`. Where that is 0, nothing is let
    go.

## Other rules
These are the ones that neither SPEC.md nor README.md gives.

### The register
- A room holds one stay a night. Its name is kept in lower case.
- A stay has at most 366 nights. One that ended early or never began can't be extended until its
  outcome is set back to `stayed`.
- Prices are entered without whatever carries no commission, such as the tourist tax.
- A night that has been paid for, let go or conceded can't be moved to another room, nor its stay
  deleted.

### A night's commission
- Each night takes the terms in force on its own date. Its commission is rounded once, halves up.
- After a change of room, commission is on the lower of the booked price and the new one.
- Nights that are sold at the desk are always exempt. A booking's arrival and departure leave them
  out, for its rate, its notice and its fee.
- A stay continues any other with the same reference whose booked departure is its booked arrival,
  whatever their outcomes, except that a cancelled stay is continued only by one that was cancelled
  on the same day. A stay counts whether or not it's on the line, or among its dates.
- A trip's arrival is found only by going back through the stays that a stay continues, and its
  departure only by going on. So two rooms that end on one day keep their own arrivals, even if a
  third continues both. An early departure's fee is counted within its own stay.
- Whether a night is over goes by UTC. A later statement may bill one that was disputed as not over.
- A statement in MAD needs no rates.

### Statements
- A month has one statement. Uploading it again replaces the draft and its links by hand.
- A file whose lines don't add up to the total is refused, as is one with a `currency` column that
  names another currency.
- A draft follows the register, the terms, the rates and the open disputes as they change.
- Statements may be accepted in any order, and the first to be accepted pays for a shared night.
  Within a statement it's the first line, as when a room is let again after a late cancellation.
- A night that's billed below its commission is paid as billed, and a later top-up is disputed.
- For rule 8, a paid night counts for the booking whose reference its stay has now, even if that stay
  has since ended or been cancelled. Two of a booking's stays in one room on one date are one room.
  The dispute names the statement that paid for the stay that has ended.

### Linking a line to its stays
- A line is linked by its reference if the dates overlap, or else by its name and dates if just one
  booking fits and its reference is missing or nearly the same. Failing both, the same reference and
  name will do. Weaker or conflicting evidence is `unsure`, as when the reference is one guest's and
  the name another's. A line with no evidence is disputed.
- A line that's linked by name gets all the booking's rooms on its dates, whoever sleeps in them.
- A line that would be linked by its reference is `unsure` if an agency stay with none has its guest's
  name and overlaps its dates. The stays of both kinds are then its candidates, until that stay gets
  its reference. A direct stay raises no question.
- Dates that are chosen by hand must come together, hold at least one night, and lie within the
  line's own, or the answer is 400. The report's `lines` still shows the file's dates, and the line's
  `link` shows the chosen ones.
- A link by hand lapses, with its dates, if one of its stays is deleted. A new one replaces both.

### Which nights a line bills
- The four sets are measured by our commission, and a night from the desk by its own price. An empty
  set is never chosen. A line for one room has the same sets, among that room's nights.
- A date on a line that isn't in the register is in the same sets as an exempt night. It counts as
  the average of the booked nights, and so does a night with no terms or rate.
- A line's nights share its amount by their booked prices, the register's, or the lower of each,
  whichever comes nearest.
- If the rooms that a line is for are all cancelled or no-shows, the nearest set shares the amount
  only if it has just fee nights, and the amount is exact or less than half its cheapest night away.
  Failing that, an amount within a cent a night of all the nights, or of the month's, is for those.
  Any other goes to the fees first, and the other nights share the rest if that's half a night or
  more.

### Which room a line bills
A line chooses among the stays that it's linked to, even by hand, and each counts as a room. Of rooms
that tie in every other way, it takes one that was booked for just its dates.

**A booking's lines with the same dates are matched together** (src/matching.stet). A line of 0.00
uses up no room.
- A way that bills each room exactly what it owes, with nothing to dispute, comes first, even if a
  room lacks some of the lines' dates. Among such ways, or if there's none, rooms that have the dates
  come first. Then it's the way that leaves the lines nearest in total, each measured against its
  room's nearest set. A tie goes to the way with less to dispute, then to one that avoids dates for
  which a stay that has since ended was paid, and then to the one that pays the earlier lines.
- What there is to dispute counts the nights that were paid on earlier statements, or on this one
  before the first of those lines. A way whose lines together run into rule 8 isn't exact.
- They aren't matched together if the booking has more than six rooms, or more lines than rooms. Nor
  are they if no way is exact, and a line is nearer to all the rooms for all their dates than to any
  one.

**Any other line chooses by itself,** in the file's order, and without regard to rule 8
(src/room_choice.stet). In each of these steps, a choice that has more of the line's dates comes
first.
1. A booking's only line is for all its rooms, unless one room's nights are nearer to the amount, or
   as near and with less to dispute. If it's within half a night of unpaid nights that the booking
   owes, that room has to match it exactly. That also goes for a booking that's wholly cancelled or a
   no-show.
2. Otherwise the line takes a room whose nights haven't been billed, and of those, one that owes
   exactly its amount, or else the nearest for all its dates. Of those that owe it exactly, one that
   was booked for just its dates comes first. The rooms together count as one more choice.
3. If that's one room, and the line is the booking's only one with its dates, the room is chosen
   again. It's one whose nights haven't been billed, and of those, one that owes exactly the amount,
   or else the one with the nearest set.

### Small change
- `ignore_up_to` comes from the terms in force on the month's last day, or is 0 if there are none.
- What's let go is accepted in `items`, and `ignored` is left out if there's none. It's never a
  dispute, so no credit answers it and no letter mentions it.
- A night that's let go counts as paid, even if its commission is 0.00. It yields to whatever its
  statement pays anyway, even on a later line. Of two that could be let go, the first is, and the
  second keeps its dispute and its reason.
- A night with no rate may be let go in a draft, but the missing rate still blocks acceptance.

### Credits
- A credit goes by the reference in the file, or by the guest if neither it nor the other has one,
  whichever stays it's linked to. They're compared as they are for linking, so they may be spelled
  differently. Two lines that have no guest have the same guest.
- The credits go in order, and each cancels the first opposite charge that's left, before or after
  it. That goes by the file's dates, and two lines that have no night have the same dates. Each line
  of the pair has one item with no night, accepted as billed.
- Each other credit, in order, answers what's open in its currency on accepted statements, by month
  and number, and then on its own, until it's used up. Its link shows `unmatched`.
- A credit that has nights answers only disputes for those nights, and so none that has no night.
  Dates that are chosen by hand replace the file's, and lapse as any others do.
- An answer has the credit's `line`, the dispute's `month` and `number`, and an `amount`. It counts
  once its statement is accepted. The letter gives the answers, and asks the agency to withdraw only
  what they leave open.

### Disputes and concessions
- The list gives each dispute's fields from its report, with `month`, `number`, `currency`,
  `credited`, `conceded` and `open`. `totals` has all that's open in each currency, on every page.
- The reminder gives each dispute's explanation as it was when its statement was accepted.
- A concession may pay for an exempt night, or beyond the contract's amount or the booking's count of
  rooms. The night counts as paid in the room that its stay has now, and a later dispute over it names
  the statement whose dispute was conceded.
- Its `stay` is used only for the disputes that need one, and is otherwise ignored. A
  `not_in_register` dispute needs one, even if its line has a stay.
- An `overcharged` night on which nothing was accepted hasn't been paid for. Conceding it is its one
  payment, and is refused if it has been paid for since.
- A concession first marks its disputes' own rooms. Then, in order of their numbers, it takes what's
  accepted and conceded for each night beyond its own room's commission, counting an exempt night as
  if it carried one. What was credited doesn't count. That goes to the booking's other rooms that are
  neither exempt nor paid that night, in order of room name. Each counts as paid if something is left
  and that's at least half its commission, and it then uses up its commission. One that's too dear is
  passed over, and a cheaper one after it may still be covered.
- Those commissions go by the register, terms and rates at the time. They need terms, and a rate that
  isn't too old or for a day still to come, but the night needn't be over.
- A concession gets the first of these refusals that applies:
  1. 404 for an unknown month;
  2. 409 for a draft;
  3. 400 for an empty list, a repeated or unknown number, or a needed `stay` that's missing or lacks
     the night;
  4. 409 if a dispute is closed, is `already_charged`, or would pay for its own room night twice. That
     a statement has since paid for another of the booking's rooms is no reason to refuse;
  5. 409 (`no_commission`) if the booking has another room that it might cover, but that room or the
     dispute's own lacks terms or a rate. A room with no terms isn't known to be exempt, so it counts.
