# Booking commission statement check

An HTTP service for one guesthouse. It compares a booking agency's monthly commission statement
with the register, night by night, and gives the owner an amount to pay and a list of disputes. It
follows each dispute until the agency credits it or the owner concedes it.

## Running it

    stet build
    OWNER_NAME=karim OWNER_PASSWORD='a long password' tmp/main

It listens on `HOST` and `PORT` (127.0.0.1 and 8080), and saves its data in the folder `DATA`
(data). The first start makes the owner's account.

Here a guest books three nights and leaves after two, and the agency bills all three:

    field() { sed "s/.*\"$1\":\"\([^\"]*\)\".*/\1/"; }
    token=$(curl -s 127.0.0.1:8080/login --json '{"name":"karim","password":"a long password"}' | field token)
    api() { route=$1; shift; curl -s -H "Authorization: Bearer $token" "127.0.0.1:8080$route" "$@"; }

    api /contract/2026-01-01 -X PUT --json '{"commission_percent":15,"free_cancellation_days":7,
      "late_cancellation_nights":1,"no_show_nights":1,"tolerance":0.01}'
    api /rates/EUR --json '{"rates":{"2026-12-10":10.80}}'
    stay=$(api /stays --json '{"guest":"Mohamed El Fassi","channel":"agency","room":"Jasmin",
      "arrival":"2026-12-10","departure":"2026-12-13","price":1080}' | field id)
    api /stays/$stay/outcome --json '{"status":"left_early","on":"2026-12-12"}'

    printf '%s\n' reference,guest,check_in,check_out,commission \
      '4021553,ELFASSI Muhammad,2026-12-10,2026-12-13,45.00' |
      api '/statements/2026-12?currency=EUR&total=45.00' -X PUT -H 'Content-Type: text/csv' --data-binary @-
    version=$(api /statements/2026-12 | field version)
    api /statements/2026-12/accept --json "{\"version\":\"$version\"}"    # pay 30.00, dispute 15.00
    api /statements/2026-12/letter
    api /disputes                                                         # 15.00 is open
    api /statements/2026-12/concessions --json '{"disputes":[1]}'         # give in, and pay 15.00

## Routes

Bodies are JSON, and a `?` marks a field that may be left out. All routes but `/login` and
`/healthz` need a token. Those in bold are for the owner alone.

| Route | What it does |
|-|-|
| `POST /login`, `/logout`, `/password` | Log in with `name` and `password`. Change a password with `old_password` and `new_password` |
| **`GET`, `POST /staff`**, **`DELETE /staff/:id`** | List the staff, add a receptionist (`name`, `password`) or remove one |
| `GET /contract`, **`PUT`, `DELETE /contract/:from`** | The terms for nights from that date on |
| `GET`, `POST /rates/:currency`, `DELETE /rates/:currency/:day` | `rates` maps days to the dirhams in one unit |
| `POST /stays` | Add a stay in one room: `guest`, `channel` (`agency` or `direct`), `reference?`, `room`, `arrival`, `departure`, `price` a night in dirhams, `prices?` for dates that differ, `outcome?` |
| `GET /stays`, `GET`, `DELETE /stays/:id` | The list takes `night`, `limit`, and a page's `next` as `from` |
| `PATCH /stays/:id` | Correct `guest?`, `reference?`, `prices?` or `booked_prices?`. A night's booked price follows its price, unless they differ, as after a change of room |
| `POST /stays/:id/outcome` | `status` is `stayed`, `no_show`, or `left_early` or `cancelled` with the date `on`. `fee_waived?` says that the guest wasn't charged |
| `POST /stays/:id/move` | Change to `room`, `from` a night on, at a new `price?` |
| `POST /stays/:id/extend` | Add nights up to `departure`, at `price`, in `room?`. `channel?` is `direct` unless you say so |
| `PUT /statements/:month?currency=&total=` | Upload the month's CSV file, with the total that's printed on the statement |
| `GET /statements`, `GET`, `DELETE /statements/:month` | List the statements, see one's report, or drop a draft |
| `PUT`, `DELETE /statements/:month/lines/:line/link` | Link a line to `stays` by hand (`[]` for none), and choose its nights with `check_in?` and `check_out?`, or undo that |
| **`POST /statements/:month/accept`** | Accept the report that has this `version`, for good |
| `GET /statements/:month/letter` | The disputes as a letter to the agency |
| `GET /disputes` | The open disputes, and their `totals`. It takes `all=true`, `limit`, and a page's `next` as `from` |
| `GET /disputes/letter` | A reminder to the agency of each open amount and its reason |
| **`POST /statements/:month/concessions`** | Give in on the `disputes` with these numbers, for good. `stay?` is for those that have none |

**The terms** are `commission_percent`, `free_cancellation_days` (the notice that makes a
cancellation free), and how many unused nights carry a fee, and so commission:
`late_cancellation_nights`, `no_show_nights` and `early_departure_nights?` (0). `rate_day?` says
which day's rate applies: `night` (the default), the booking's `arrival` or `departure`, or
`month_end`. An earlier rate stands in for up to `max_rate_age_days?` (7). A night may be billed
`tolerance?` (0) over its commission with no dispute, so set that to 0.01 if the agency rounds whole
bookings. A line's disputes are let go if they come to no more than `ignore_up_to?` (0). Both are in
the statement's currency, from 0 to 1,000.

**The file** is UTF-8, with commas or semicolons, and has the columns `reference`, `guest`,
`check_in`, `check_out` and `commission`. Dates are written 2026-12-10, and a negative amount is a
credit. It may have 2,000 lines that bill 10,000 nights, which usually take under a second.

**A credit cancels a charge** on the same statement that has the same reference (or, if neither has
one, the same guest), the same dates in the file, and exactly the opposite amount. The credits go in
order, and each cancels the first such charge that's left, before or after it, however either is
linked. Both lines show the link `reversed`, and one item with no night, accepted as billed. The
other lines are judged as if the pair weren't there.

**Any other credit is accepted whole,** and what it answers of your disputes is added back (see
below). The rest lowers the amount to pay, and frees no paid night. So if the agency bills that night
again, it's disputed as `already_charged`, which can't be conceded. If you do owe it, you have to add
it to your payment yourself, and the dispute stays open.

**A booking is paid for no more rooms on a date than now carry commission on it,** counting what was
paid or conceded for stays that have since ended or been cancelled. So a guest's night that's entered
again in another room is disputed as `already_charged`. But a stay with no reference is its own
booking, and its night would be paid again. Give the old stay and the new one the same reference.

**A change of room may be entered as another stay.** A stay continues any other with the same
reference whose booked departure is its booked arrival, leaving out nights sold at the desk. But a
cancelled stay is continued only by one that was cancelled on the same day. The notice, the
cancellation or no-show fee, and the rate go by the earliest arrival and the latest departure that
are reached this way. So **a room that's added on the day that another ends counts as a change of
room,** and has no fee of its own. Each stay still has its own outcome, so if the guest leaves early or
never comes, set that of the later stays too.

**The report** has `to_pay`, `disputed`, and `disputes` with each one's night and reason. `lines`
shows how each line was linked, and `items` has each night's workings. `blockers` lists what has to
be supplied before it can be accepted: a link for a doubtful line, terms, or a rate.

**A line's small change is let go.** If a line is linked to a stay, and its disputes come to no more
than `ignore_up_to` in all, it's paid as billed. If they come to more, they're all listed in full.
The sum comes from the terms in force on the month's last day, or is 0 if there are none. What's let
go is accepted in `items` and is part of `to_pay`. The report gives its total as `ignored`, if there
is any. It's never a dispute, so no credit answers it and no letter mentions it.

Some disputes count toward the line's sum, but **stay disputed however small they are:**
- a night that's exempt, isn't over or has no terms;
- a night that's paid for elsewhere, or whose booking has been paid for all its rooms;
- a date that isn't in the register, or a charge with no night.

A night that's let go counts as paid. It then can't be moved to another room, and any more that's
billed for it is `already_charged`.

**A person is asked about a guest's room that has no reference.** If a line would be linked by its
reference, but an agency stay with none has the line's guest's name and overlaps its dates, the link
is `unsure`, and the stays of both kinds are its candidates. Give that stay its reference, or link
the line by hand. A direct stay raises no question.

## Following a dispute

A dispute is known by its month and its `number`, which is its place in that report's `disputes`,
from 1. Once its statement is accepted, it's open until credits or a concession have covered its
amount. The list gives each one's fields from the report, with `month`, `number`, `currency`,
`credited`, `conceded` and `open`. `totals` has all that's open in each currency, on every page.

**A credit that isn't reversed answers its booking's disputes.** They must have its currency and its
reference (or, if neither has one, its guest). If it has nights, it answers only disputes for those,
and dates that are chosen by hand replace the file's. The credits go in order. Each takes what's open
on accepted statements, by month and number, and then on its own, until it's used up.

The report then has `answers`, each with the credit's `line`, the dispute's `month` and `number`, and
an `amount`. Their sum is `added_back`, and `to_pay` is the accepted amount plus that. The letter
gives them too, and asks the agency to withdraw only what they leave open. Answers count once their
statement is accepted, and until then the draft follows what's open.

**A concession closes all that's open on its disputes.** The answer has the `currency` and the
`amount`, which you pay separately, since no statement adds it. It may pay for an exempt night, or
beyond the contract's amount or the booking's count of rooms. The night then counts as paid, in the
room that its stay has now. If the dispute has a night but no stay that's still in the register, name
one that has that night as `stay`. A refusal changes nothing, and is the first of these that applies:
- 404 for an unknown month;
- 409 for a draft;
- 400 for an empty list, a repeated or unknown number, or a needed `stay` that's missing or lacks the
  night;
- 409 if a dispute is closed, is `already_charged`, or would pay for a room night twice. The rest of
  an `overcharged` night isn't a second payment;
- 409 (`no_commission`) if the booking has another room that it might cover, but that room or the
  dispute's own lacks terms or a rate.

**A concession may cover the booking's other rooms too.** It first marks its disputes' own rooms.
Then it takes what's accepted and conceded for each dispute's night beyond its own room's commission,
counting an exempt night as if it carried one. That goes to the booking's other rooms that are
neither exempt nor paid that night, in order of room name. Each counts as paid if something is left
and that's at least half its commission, and it then uses up its commission.

**This is a guess.** A large overcharge on one room is taken for a second room, whose own line is
then `already_charged`. It also goes by the register at the time, so enter all the booking's rooms,
with their reference, before you concede. And the amount isn't lowered for a room that a statement
has paid for since.

Following disputes has these limits:
- **A credit never answers a statement that's accepted after its own.** It's deducted, and the
  dispute stays open. So accept a dispute's statement before the one that credits it.
- **Credits that were accepted before the service followed disputes answer nothing.** Their disputes
  show as open. If such a credit was deducted, conceding its dispute gives the amount to pay back,
  but also marks the night as paid.
- **A conceded night uses up one of its booking's rooms on that date.** Say one of two rooms was
  cancelled, and you concede it before the other has been paid for. The other is then disputed as
  `already_charged`. So accept the statement for the room that's owed before you concede.
- **Credits with no reference are compared by name** with each open dispute's guest that has none.
  2,000 of each take about a second, but with names of nearly 200 bytes, accepting runs out of time.

## Which nights a line bills

The agency prints a booking's dates in full, even when it bills only some of the nights. So a line
is taken to bill whichever of these sets of its room nights has the commission nearest to its
amount, counting an exempt night as if it carried commission:

1. all of them;
2. those in the statement's month;
3. those that aren't exempt;
4. those in the month that aren't exempt.

A tie goes to the earlier, and an empty set is never chosen. The set's nights share the amount by
their prices. Any other night shows 0.00 in `items`, and isn't billed, disputed or marked as paid.
No set leaves out the nights that were paid before, so a line for just the unpaid ones is partly
disputed unless they're also one of these sets.

This also goes for a booking of several rooms on one line, unless one room alone fits the amount
better. A line for one room is read by the same rule, among that room's nights.

**This is a guess, and it can be wrong when the agency's prices are far from ours.** Say a guest
sleeps two of five nights, at 15.00 each. A line of 52.40 is read as two nights that are
overcharged, and one of 52.50 as five that are undercharged. So look at `items` before you accept a
line whose amount is far from what you expected.

**When the guess is wrong, link the line by hand with `check_in` and `check_out`.** It's then judged
as if the file had those dates. That's the remedy for a line that bills just a stay's unpaid nights,
and for one that ties with the month's exempt nights. The dates must come together, hold at least
one night, and lie within the line's own, or the answer is 400. The report's `lines` still shows the
file's dates, and the line's `link` shows the chosen ones. They last as long as that link does.

If a booking is wholly cancelled or a no-show, its only line is for all the rooms or for one by the
same test. But the nearest set shares the amount only if it has just fee nights, and the amount is
exact or less than half its cheapest night away. Failing that, an amount within a cent a night of all
the nights, or of the month's, is for those. Any other goes to the fees first, and the other nights
share the rest if that's half a night or more. The same goes for a line for one room that was
cancelled or a no-show.

## Which room a line bills

A line doesn't name its room. So a booking's lines that have the same dates are matched to its rooms
together. Each gets a different room, and a line of 0.00 takes none. A way that bills each room
exactly what it owes, with nothing to dispute, comes first, even if a room lacks some of the lines'
dates. Among such ways, or if there's none, rooms that have the lines' dates come first. Then it's
whichever way leaves the lines nearest in total, each measured against the nearest of its room's four
sets. A tie goes to the way with less to dispute, and then to the one that pays the earlier lines.

So **an inexact line may still need a link by hand.** If any of the lines is a cent off, a shorter
room's line may be disputed as that of a cancelled room that has all the dates.

The lines are matched one at a time, in the file's order, if the booking has more than six rooms, or
more lines than rooms. So they are if no way is exact, and a line is nearer to all the rooms for all
their dates than to any one. Even an exact line may then get the wrong room, across a month's end or
if its room lacks some of its dates. Linking the lines by hand puts it right.

**This is a guess too. It can be wrong when the agency's prices are far from ours, or when a line is
for some of the rooms but not all.** Say three rooms owe 30.00 each. Lines of 60.00 and 30.00 are
read as one room each, so 30.00 is disputed as overcharged. To put that right, link each line by
hand to the stays that it's for. Each stay counts as a room here, so the same goes for a family's
line for a room whose change was entered as a second stay.

Three more limits are there by choice:
- **Lines with different dates aren't matched together.** A room that stays longer has a shorter
  stay's dates as well. If its price is nearer it may take that stay's line, and part of its own is
  then disputed as already charged. Link each line by hand to its stay.
- **A line's name doesn't choose its room.** Say Ann's room was cancelled in time and Bo's wasn't,
  and each has a line of 30.00. The amount to pay is right, but if Ann's line is first, the letter
  disputes Bo's. Link each line by hand to its guest's stay.
- **Two guests can't swap rooms in one step.** Move one to a spare room name, then the other to the
  room that's free, and then the first to theirs.

## Other limits

Each of these can withhold or hold up what's owed. REVIEWS.md has the examples.
- **With more than six rooms, a line that's a cent off may take the wrong room,** even inside one
  month, and whole nights are then disputed. Link the lines by hand.
- **If the agency bills at check-out,** a line across a month's end often ties with the month's
  exempt nights, and is disputed. Choose its dates by hand.
- **A small line takes its nights from a later one.** Lines of 0.28 and then 105.00 for one week pay
  0.28. A repeated line for several rooms can lower the payment too.
- **A room night is paid once, even for two bookings.** If a cancelled booking's night is paid as a
  fee, or conceded, the guest who really slept there is `already_charged`.
- **A `not_in_register` night can't be conceded** until some stay has that night.
- **A line may go to the wrong stay, and nobody is asked.** A direct stay in the guest's name takes a
  line that would have been `unsure`. A line whose reference isn't in the register takes the stay of
  a near namesake with a near reference, even if that has its own line.
- **A second room is missed** if its reference has two digits swapped, or it has none and is in a
  companion's name. Its line is `already_charged`.
- **A credit for last month's dispute cancels this month's real charge,** if they have the same
  reference, dates and amount. The night isn't paid for, and the dispute stays open.
- **With `rate_day` at `departure`, a long booking blocks its whole statement** until that day.
- **An `unsure` link may list only ten of its candidates,** and doesn't say so.

## What's proved, and what isn't

The proofs begin with a statement that has been read and linked to its stays, and end with the
report before it's written as JSON. They cover the calls that return, and take the store's word for
its tables.

Two gaps run through the rules below:
- **Finding the stays that a stay continues is only tested.** The fee, the notice and the rate's day
  are proved for the arrival and departure that were found.
- **A night's share of its line is a guess, except for the exact lines below.** Paying any share
  marks the night as paid. So a wrong guess can withhold commission that's due, on that statement or
  the next.

Proved:
- **No room night is paid for twice,** on one accepted statement, on two, or by a concession. An
  acceptance or a concession pays only for nights that aren't marked as charged, and marks each of
  them and no other. The rest of a night that its statement partly paid isn't a second payment. A
  room night is a room's name and a date. Any other room that a concession covers is of the same
  booking and date as one of its disputes, and isn't exempt. Which of those rooms its amount covers
  is a guess, and only tested, so a room that it misses may be paid for again.
- **No statement pays for a night when its booking has already been paid for as many rooms as carry
  commission on that date,** by accepted statements, by concessions or earlier on this one. That
  relies on a paid night keeping its stay and its room (see below). Which references are the same is
  only tested.
- **A statement never pays for a night that's exempt or isn't over,** however small, and whatever
  dates are chosen by hand. Each night that it pays for is within the line's dates, belongs to one of
  the line's stays, and carries commission under that date's terms. A charge with no night is
  accepted only if it's reversed. Whatever isn't accepted is listed as a dispute. This goes by the
  register at the time of acceptance.
- **Given which of a booking's stays continue which, each gets the earliest arrival and the latest
  departure that it reaches.**
- **What's let go on a line never comes to more than `ignore_up_to`.** A line's disputes are let go
  just when it's linked to a stay and they come to no more than that, apart from those listed above
  that stay disputed however small they are. Nothing else in the items changes, and if
  `ignore_up_to` is 0, nothing does. `ignored` is the total for all the lines.
- **Reversed lines bill no night,** and together add nothing to the amount to pay.
- **The accepted amount and the disputes add up exactly** to the statement's total, and each line's
  items to that line, whatever dates are chosen by hand. For a report that was accepted earlier, the
  total is checked each time it's read. The amount to pay is the accepted amount plus `added_back`.
- **No dispute is credited and conceded for more than its amount, and no credit adds back more than
  it credits.** An answer is for a dispute in its own currency, and accepting it credits that dispute
  with just that much. Which disputes a credit answers, and that it misses none, is only tested.
- **A concession is for just what was open** on its disputes. It closes them and no others, and a
  refusal changes nothing. That it goes through when it should is only tested.
- **A night's commission is right to half a cent,** for the price, percentage and rate that the
  report shows. Those are the lower of its prices, the terms' percentage, and a stored rate of the
  currency that isn't too old for the day that the terms name (or 1, for dirhams). That it's the
  latest such rate, and that one is found whenever there is one, is only tested.
- **A statement pays no more for a night than its share of the line,** nor more than its commission
  plus the tolerance and what's let go.
- **It pays a night's share in full, up to its commission,** unless the night is exempt, isn't over,
  has been paid for already, lacks terms or a rate, or its booking has been paid for as many rooms as
  carry commission.
- **A report can't be accepted** while a billed night lacks terms or a rate, or a doubtful line has
  no link.
- **A line for exactly what's owed is paid in full,** whether that's for all its dates or the
  month's, if those nights are over and unpaid, have their terms and rates, and no earlier set ties.
  The booking must have no paid night on the line's dates that no longer carries commission. A room
  night that two stays have is still paid only once. That's proved for:
  - a line for all its stays, when no other line is linked to any of them;
  - a booking's lines with the same dates, each for a different one of at most six rooms, in any
    order. Those rooms may lack some of the dates. They must have no room night in common, with each
    other or with an earlier line's stays and dates.
- **When lines are matched together,** each gets a different stay, and one that it's linked to.
- **A line bills nothing outside the nearest of its four sets of nights.** If its rooms are all
  cancelled or no-shows, that's so when the set has only fee nights, and is less than half its
  cheapest night from the amount. Telling whether they are is only tested. When a set is measured, a
  night that's due counts for its commission. What any other night counts for is only tested, and
  that can decide which set is nearest, or ties.
- **What's accepted is the report with the version that was sent,** and such a report is accepted
  unless it has blockers. The version is a digest of the whole report. A refusal changes nothing,
  and an accepted report is drawn from what was saved alone.
- **No route** lets anyone but the owner set terms, accept or concede, or changes what's been
  accepted or charged. Those are also checked on every change. No route leaves a gap among a stay's
  nights.

That no two statements pay for one night, that no dispute is covered beyond its amount, and that
stays have no gaps, are proved of a new server and of each change. The data that's already saved
isn't checked for them when it's opened.

Checked on every change, and not proved:
- a paid or conceded night keeps its room and its stay;
- what's been credited or conceded stays so;
- in each currency, the accepted statements' totals are their amounts to pay, plus what's conceded,
  plus what's open. That's checked just when a change credits or concedes something.

Only tested:
- reading the file, comparing names, and linking lines to stays;
- which charge a credit cancels, and that the pair changes nothing else;
- that a line is judged by the dates that were chosen by hand, for as long as its link lasts;
- which lines are matched together, beyond those with the same dates and a stay in common;
- which rooms a line is for, and how its nights share it, in any case but the two exact ones above.
  That includes a booking's only line for exactly what one of its rooms owes;
- the reasons and wording of the disputes, the letter and the reminder;
- the list of disputes, with its pages and totals, and which refusal a concession gets;
- that a report which an earlier build accepted keeps its version;
- that each route passes on what it was sent;
- who may call each route, beyond the owner's three jobs above;
- that a stranger or a former receptionist learns nothing of the register, the statements or the
  disputes, even from a refusal.

The tests include comparisons with plain models, odd registers and statements, crashes and races
during an acceptance or a concession, and the largest statement.
