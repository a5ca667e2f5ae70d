# Booking commission statement check

A guesthouse pays a booking agency commission on the nights that the agency sells. But guests leave
early, change rooms and add nights at the desk, so the agency's monthly statement is often wrong.

This HTTP service compares that statement with one guesthouse's register, night by night. It gives
the owner an amount to pay and a letter that disputes the rest. It then follows each dispute until
the agency credits it or the owner concedes it.

- [Checking a month's statement](#checking-a-months-statement)
- [How a statement is judged](#how-a-statement-is-judged)
- [Following a dispute](#following-a-dispute)
- [Routes and terms](#routes-and-terms)
- [Limits and their remedies](#limits-and-their-remedies)
- [What is proved and what is only tested](#what-is-proved-and-what-is-only-tested)

[NOTES.md](NOTES.md) has the rules that must always hold, and the finer points of those below.

## Checking a month's statement

Build and start the server. The first start makes the owner's account.

    stet build
    OWNER_NAME=karim OWNER_PASSWORD='a long password' tmp/main

It listens on `HOST` and `PORT` (127.0.0.1 and 8080), and saves its data in the folder `DATA`
(data). In another terminal, log in:

    field() { sed "s/.*\"$1\":\"\([^\"]*\)\".*/\1/"; }
    token=$(curl -s 127.0.0.1:8080/login --json '{"name":"karim","password":"a long password"}' | field token)
    api() { route=$1; shift; curl -s -H "Authorization: Bearer $token" "127.0.0.1:8080$route" "$@"; echo; }

**1. Enter the contract's terms and the exchange rates.**

    api /contract/2026-01-01 -X PUT --json '{"commission_percent":15,"free_cancellation_days":7,
      "late_cancellation_nights":1,"no_show_nights":1,"tolerance":0.01}'
    api /rates/EUR --json '{"rates":{"2026-12-10":10.80}}'

**2. Keep the register.** Here a guest books three nights at 1,080 dirhams, and leaves after two.

    stay=$(api /stays --json '{"guest":"Mohamed El Fassi","channel":"agency","room":"Jasmin",
      "arrival":"2026-12-10","departure":"2026-12-13","price":1080}' | field id)
    api /stays/$stay/outcome --json '{"status":"left_early","on":"2026-12-12"}'

**3. Upload the statement,** with the total that is printed on it. The agency has spelled the name
another way, and billed all three nights.

    printf '%s\n' reference,guest,check_in,check_out,commission \
      '4021553,ELFASSI Muhammad,2026-12-10,2026-12-13,45.00' |
      api '/statements/2026-12?currency=EUR&total=45.00' -X PUT -H 'Content-Type: text/csv' --data-binary @-

The file is UTF-8, with commas or semicolons, and needs those five columns. Dates are written as
shown, and a negative amount is a credit.

**4. Read the report.**

    api /statements/2026-12

Its `to_pay` is 30.00 and `disputed` is 15.00. `disputes` gives each one's night and reason, `lines`
shows how each line was linked to its stays, and `items` has each night's workings. `blockers` lists
anything that you must supply before you can accept: a link for a doubtful line, terms, or a rate.

**5. Accept the report, and send the letter.** Accepting is final. You name the report's `version`,
so you can only accept what you have seen.

    version=$(api /statements/2026-12 | field version)
    api /statements/2026-12/accept --json "{\"version\":\"$version\"}"
    api /statements/2026-12/letter

**6. Follow the disputes.** The list shows that 15.00 is open. Here the owner gives in and pays it.

    api /disputes
    api /statements/2026-12/concessions --json '{"disputes":[1]}'

## How a statement is judged

**Each line is linked to its stays** by its reference, dates and name. Stays with the same reference
are one booking. If the evidence is weak, the link is `unsure`, and you choose the stays by hand.

**The amount decides which nights a line bills,** because the agency prints a booking's dates in
full even when it bills only some of them. The service takes whichever of these sets of room nights
has the commission nearest to the amount, counting an exempt night as if it carried commission:

1. all of them;
2. those in the statement's month;
3. those that the contract doesn't exempt;
4. those in the month that it doesn't exempt.

A tie goes to the earlier set, and the set's nights share the amount by their prices. Any other
night shows 0.00 in `items`, and isn't billed, disputed or marked as paid. The line of a cancelled
booking or a no-show usually goes to its fee first.

**The amount also decides which room a line bills,** because the file doesn't say. A booking may
have one line for all its rooms, or a line for each. Its lines with the same dates are matched to
its rooms together, and each gets a different one.

**A billed night is paid up to its commission,** if it's over, isn't exempt and hasn't been paid
for. The rest is disputed. A booking is paid for no more rooms on a date than now carry commission,
so a paid night that the desk enters again in another room is disputed as `already_charged`.

**A change of room may be entered as a move, or as another stay** with the same reference. The
notice, the fee and the rate go by the whole trip either way. But each stay has its own outcome, so
if the guest leaves early or never comes, set that of the later stays too.

**A credit cancels a charge** on the same statement that has the same booking, the same dates and
exactly the opposite amount. Both lines show the link `reversed`, and the others are judged as if
the pair weren't there. Any other credit is accepted whole.

**Small change is let go.** If a line is linked to a stay, and its disputes come to no more than the
terms' `ignore_up_to`, it's paid as billed. If they come to more, they're all listed in full. The
report gives what was let go as `ignored`, which is part of `to_pay`. These count toward a line's
sum, but stay disputed however small they are:
- a night that is exempt, isn't over or has no terms;
- a night that is paid for elsewhere, or whose booking has been paid for all its rooms;
- a date that isn't in the register, or a charge with no night.

## Following a dispute

A dispute is known by its month and its `number`, which is its place in that report's `disputes`,
from 1. Once its statement is accepted, it's open until credits or a concession cover its amount.

**A credit answers its booking's open disputes.** You already withheld those amounts,
so they aren't deducted again. The report lists them as `answers`, and their sum as `added_back`,
and `to_pay` is the accepted amount plus that sum. The rest of the credit lowers the amount to pay.

**A concession closes all that is open on its disputes.** The reply has the `currency` and the
`amount`, which you pay separately, since no statement adds it. The nights then count as paid. So do
the booking's other unpaid rooms on those nights, if the amount is large enough to cover them. If a
dispute has a night but no stay in the register, name one that has that night as `stay`.

## Routes and terms

Bodies are JSON, and a `?` marks a field that may be left out. All routes but `/login` and
`/healthz` need a token. Those in bold are for the owner alone.

| Route | What it does |
|-|-|
| `POST /login`, `/logout`, `/password` | Log in with `name` and `password`. Change a password with `old_password` and `new_password` |
| **`GET`, `POST /staff`**, **`DELETE /staff/:id`** | List the staff, add a receptionist (`name`, `password`) or remove one |
| `GET /contract`, **`PUT`, `DELETE /contract/:from`** | The terms for nights from that date on |
| `GET`, `POST /rates/:currency`, `DELETE /rates/:currency/:day` | `rates` maps days to the dirhams in one unit |
| `POST /stays` | Add a stay in one room: `guest`, `channel` (`agency` or `direct`), `reference?`, `room`, `arrival`, `departure`, `price` a night in dirhams, `prices?` for dates that differ, `outcome?` |
| `GET /stays`, `GET`, `DELETE /stays/:id` | The list takes `night`, `limit`, and a page's `next` as `from` |
| `PATCH /stays/:id` | Correct `guest?`, `reference?`, `prices?` or `booked_prices?`. A night's booked price follows its price, unless they differ, as after a change of room |
| `POST /stays/:id/outcome` | `status` is `stayed`, `no_show`, or `left_early` or `cancelled` with the date `on`. `fee_waived?` says that the guest wasn't charged |
| `POST /stays/:id/move` | Change to `room`, `from` a night on, at a new `price?` |
| `POST /stays/:id/extend` | Add nights up to `departure`, at `price`, in `room?`. `channel?` is `direct` unless you say so |
| `PUT /statements/:month?currency=&total=` | Upload the month's CSV file, with the total that's printed on the statement |
| `GET /statements`, `GET`, `DELETE /statements/:month` | List the statements, see one's report, or drop a draft |
| `PUT`, `DELETE /statements/:month/lines/:line/link` | Link a line to `stays` by hand (`[]` for none), and choose its nights with `check_in?` and `check_out?`, or undo that |
| **`POST /statements/:month/accept`** | Accept the report that has this `version`, for good |
| `GET /statements/:month/letter` | The disputes as a letter to the agency |
| `GET /disputes` | The open disputes, and their `totals`. It takes `all=true`, `limit`, and a page's `next` as `from` |
| `GET /disputes/letter` | A reminder to the agency of each open amount and its reason |
| **`POST /statements/:month/concessions`** | Give in on the `disputes` with these numbers, for good. `stay?` is for those that have none |

The terms have these fields. The last two are in the statement's currency, from 0 to 1,000.

| Field | What it says |
|-|-|
| `commission_percent` | The agency's share of a night's price |
| `free_cancellation_days` | The notice that makes a cancellation free |
| `late_cancellation_nights`, `no_show_nights`, `early_departure_nights?` (0) | How many unused nights carry a fee, and so commission |
| `rate_day?` (`night`) | Which day's rate applies: `night`, the booking's `arrival` or `departure`, or `month_end` |
| `max_rate_age_days?` (7) | For how long an earlier rate may stand in |
| `tolerance?` (0) | How far a night may be billed over its commission with no dispute. Set it to 0.01 if the agency rounds whole bookings |
| `ignore_up_to?` (0) | The most that is let go on a line |

## Limits and their remedies

A line's stays, nights and room are all guesses, and paying any part of a night marks it as paid. An
`already_charged` dispute can't be conceded, so if you do owe it, you have to add it to your payment
yourself, and it stays open. So read `lines` and `items` before you accept an amount that surprises
you.

### A line has the wrong stays

Correct the reference in the register, or link the line by hand.

- **A line may go to the wrong stay, and nobody is asked.** A direct stay in the guest's name takes a
  line that would have been `unsure`. A line whose reference isn't in the register takes the stay of
  a near namesake with a near reference, even if that has its own line.
- **A second room is missed** if its reference has two digits swapped, or if it has none and is in a
  companion's name. Its line is `already_charged`.
- **An `unsure` link may list only ten of its candidates,** and doesn't say so. `GET /stays` with
  `night` shows the others.

### A line has the wrong nights

Link the line by hand with `check_in` and `check_out`, which must lie within its own dates. It's then
judged as if the file had those.

- **The agency's prices may be far from ours.** Say a guest sleeps two of five nights, at 15.00 each.
  A line of 52.40 is read as two overcharged nights, and one of 52.50 as five undercharged ones.
- **A line for just a stay's unpaid nights is partly disputed,** unless they're one of the four sets.
- **If the agency bills at check-out,** a line across a month's end often ties with the month's
  exempt nights, and is disputed.

### A line has the wrong room

Link each of the booking's lines by hand to the stays that it's for.

- **An inexact line may take another room,** above all when the agency's prices are far from ours.
  If any of a booking's lines is even a cent off, a shorter room's line may be disputed as that of a
  cancelled room that has all the dates.
- **A line for some of the rooms may be taken for one.** If three rooms owe 30.00 each, lines of
  60.00 and 30.00 are read as one room each, so 30.00 is disputed as overcharged. Each stay counts as
  a room, so this also affects a family's room whose change was entered as a second stay.
- **Some lines are matched one at a time.** That happens with more than six rooms, with more lines
  than rooms, or if one line seems to be for all the rooms. Even an exact line may then get the wrong
  room, across a month's end or if its room lacks some of its dates. One that is a cent off may do so
  inside a month, and whole nights are then disputed.
- **Lines with different dates aren't matched together.** A room that stays longer may take a shorter
  stay's line if its price is nearer, and part of its own line is then `already_charged`.
- **A line's name doesn't choose its room.** Say Ann's room was cancelled in time and Bo's wasn't,
  and each has a line of 30.00. The amount to pay is right, but if Ann's line is first, the letter
  disputes Bo's.

### The register

- **A stay with no reference is its own booking,** so a paid night that is entered again in another
  room would be paid again. Give the old stay and the new one the same reference.
- **A room that is added on the day that another ends counts as a change of room,** and has no fee of
  its own. If you owe that fee, concede its dispute.
- **Two guests can't swap rooms in one step.** Move one to a spare room name, then the other to the
  room that is free, and then the first to theirs.
- **A room night is paid once, even for two bookings.** If a cancelled booking's night is paid as a
  fee, or conceded, the guest who really slept there is `already_charged`. Pay that yourself.

### Statements

- **A statement may have 2,000 lines that bill 10,000 nights.** Those usually take under a second.
- **A small line takes its nights from a later one.** Lines of 0.28 and then 105.00 for one week pay
  0.28. A repeated line for several rooms can lower the payment too. Link the extra line by hand to
  no stay.
- **With `rate_day` at `departure`, a long booking blocks its whole statement.** You have to wait for
  that day, since entering its rate early doesn't help.

### Credits

- **A credit frees no paid night.** If the agency credits a night and later bills it again, that is
  `already_charged`. If you do owe it, pay it yourself.
- **A credit never answers a statement that is accepted after its own.** It's deducted, and the
  dispute stays open. So accept a dispute's statement before the one that credits it.
- **A credit for last month's dispute cancels this month's real charge,** if they have the same
  reference, dates and amount. The night isn't paid for, and the dispute stays open. No link by hand
  undoes that.
- **Credits that were accepted before the service followed disputes answer nothing,** so their
  disputes show as open. If such a credit was deducted, conceding its dispute gives the amount to pay
  back, but also marks the night as paid.
- **Credits with no reference are compared by name** with each open dispute's guest that has none.
  2,000 of each take about a second, but with names of nearly 200 bytes, accepting runs out of time.

### Concessions

- **A conceded night uses up one of its booking's rooms on that date.** If you concede a cancelled
  room before the booking's other room has been paid for, the other is `already_charged`. So accept
  the statement for the room that is owed before you concede.
- **Which other rooms a concession covers is a guess.** A large overcharge on one room is taken for a
  second room, whose own line is then `already_charged`. It goes by the register at the time, so
  enter all the booking's rooms, with their reference, before you concede.
- **A concession isn't lowered for a room that a statement has paid for since.** If 60.00 is disputed
  for two rooms, and a later statement pays 30.00 for one of them, conceding still pays all 60.00. So
  look at the later statements first.
- **A `not_in_register` night can't be conceded** until some stay has that night. Enter it first.

## What is proved and what is only tested

The proofs begin with a statement that has been read and linked to its stays, and end with the
report before it's written as JSON. They cover the calls that return, and take the store's word for
its tables. `stet prove --thorough` checks them, and `stet test --thorough --scripts` runs the tests.

### Proved

**Nothing is paid twice.**
- No room night, which is a room's name and a date, is paid for twice by statements or concessions.
  Each pays only for nights that aren't marked as paid, and marks just those. The rest of a partly
  paid night isn't a second payment.
- Any other room that a concession covers has the booking and date of one of its disputes, and isn't
  exempt. Which rooms its amount covers is only tested, so one that it misses may be paid again.
- No statement pays for a night when its booking has already been paid for as many rooms as carry
  commission on that date. That relies on a paid night keeping its stay and its room (see below).

**Only what is due is paid.**
- A statement pays only for nights that are over, are within the line's dates and stays, and carry
  commission by the register at the time. That holds however small the amount, and whatever dates
  are chosen by hand. Whatever isn't accepted is listed as a dispute.
- A charge with no night is accepted only if it's reversed. Reversed lines bill no night, and
  together add nothing to the amount to pay.
- A night's commission is right to half a cent. It uses the lower of the night's prices, the terms'
  percentage, and a stored rate that isn't too old (or 1, for dirhams).
- A statement pays no more for a night than its share of the line, nor more than its commission plus
  the tolerance and what is let go.
- Small change is let go just as described above, and never comes to more than `ignore_up_to` on a
  line. It changes nothing else in the items.
- Given which of a booking's stays continue which, each gets the earliest arrival and the latest
  departure that it reaches. Finding those stays is only tested.

**What is due is paid.**
- A night's share is paid in full, up to its commission, unless the night is exempt, isn't over, has
  been paid for or lacks terms or a rate, or its booking has been paid for all the rooms it owes.
- A line for exactly what is owed, for all its dates or the month's, is paid in full. That is proved
  for a line for all its stays, when no other line is linked to any of them. It's also proved for a
  booking's lines with the same dates, each for a different one of at most six rooms, in any order.
  Those rooms may lack some of the dates, but must share no room night with each other or with an
  earlier line's stays and dates.
- In both cases, the nights must be over and unpaid, and have their terms and rates, and no earlier
  set may tie. The booking must have no paid night on those dates that no longer carries commission.
  A room night that two stays have is still paid only once.
- Lines that are matched together each get a different stay, and one that they're linked to.
- A line bills nothing outside the nearest of its four sets. If its rooms are all cancelled or
  no-shows, that holds when the set has only fee nights, and is less than half its cheapest night
  from the amount.

**The books add up.**
- The accepted amount and the disputes add up exactly to the statement's total, and each line's items
  to that line. The amount to pay is the accepted amount plus `added_back`.
- No dispute is credited and conceded for more than its amount, and no credit adds back more than it
  credits. Accepting an answer credits a dispute in the same currency with just that much.
- A concession is for just what was open on its disputes, and closes no others. A refusal changes
  nothing.

**The owner decides.**
- A draft is accepted just when it has the version that was sent and no blockers. It has blockers
  while a billed night lacks terms or a rate, or a doubtful line has no link. The version is a digest
  of the whole report. A refusal changes nothing, and an accepted report shows only what was saved.
- No route lets anyone but the owner set terms, accept or concede, changes what has been accepted or
  marked as paid, or leaves a gap among a stay's nights.

That no two statements pay for one night, that no dispute is covered beyond its amount, and that
stays have no gaps, are proved of a new server and of each change. Data that is already saved isn't
checked for them when it's opened.

### Checked as the server runs

- Every change is checked to keep each paid or conceded night in its room and its stay, and to take
  back nothing that was credited or conceded. The owner's rights, and that what was accepted or
  marked as paid never changes, are checked as well as proved.
- When a change credits or concedes something, each currency's accepted totals are checked to equal
  the amounts to pay, plus what is conceded, plus what is open.
- An accepted report's total is checked each time that it's read.

### Only tested

The tests include comparisons with plain models, odd registers and statements, crashes and races
during an acceptance or a concession, and the largest statement. They alone cover:
- reading the file, comparing names and references, and linking lines to stays;
- which rooms a line is for, and how its nights share it, outside the two exact cases above. That
  includes a booking's only line for exactly what one of its rooms owes;
- what a night that isn't due counts for when a set is measured, and telling whether a line's rooms
  are all cancelled or no-shows;
- which lines are matched together, beyond those with the same dates and a stay in common;
- that a line is judged by the dates that were chosen by hand, for as long as its link lasts;
- that the latest rate is used, and that one is found whenever there is one;
- which charge a credit cancels, and that the pair changes nothing else;
- which disputes a credit answers, and that it misses none;
- that a concession goes through when it should, and which refusal it gets;
- the reasons and wording of the disputes and the letters, and the list's pages and totals;
- that a report which an earlier build accepted keeps its version;
- that each route passes on what it was sent, and who may call it, beyond the owner's three jobs;
- that a stranger or a former receptionist learns nothing of the register, the statements or the
  disputes, even from a refusal.
