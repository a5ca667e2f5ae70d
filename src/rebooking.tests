// Draws a register that the desk rewrites between statements, and checks each night that's billed
// and due against a plain count of its booking's rooms.
import time { Date, YearMonth }
import ./contract { Terms }
import ./money { Money }
import ./register { Outcome, Stay }
import ./report { ItemView, Report }
import ./samples { Few, accept, booked, date, guesthouse, line, long_after, upload, usual_terms }
import ./state { State }
import ./statement { Line }

type VisitNumber = Int where 0 <= it <= 5
type Ending = stayed | left_after_one_night | cancelled_late | cancelled_in_time

// The first two are one booking's, and the last is no reference at all.
const references: List<Text> = ["AB-1001", "ab 1001", "2002", "-"]

fn day(offset: Int) -> Date {
  date("2027-01-10").plus_days(offset) else panic("it's in January")
}

// It has two nights, and the desk may change its ending after each statement.
data Visit { reference: Few, room: Few, starts_later: Bool, endings: [Ending; 3] }

fn Visit.start(self) -> Int {
  if @starts_later { 1 } else { 0 }
}

fn Visit.stay(self, round: Int) -> Stay {
  outcome: Outcome = match @endings[round] {
    :stayed => :stayed
    :left_after_one_night => :left_early(day(@start() + 1))
    :cancelled_late => :cancelled(day(-1))
    :cancelled_in_time => :cancelled(day(-7))
  }

  Stay { ..booked(references[@reference], "Ann", "{@room}", "{day(@start())}", 2), outcome }
}

fn booking_of(visits: [Visit], at: Int) -> Text {
  match visits[at].reference {
    0 | 1 => "first"
    2 => "second"
    else => "stay {at}"
  }
}

// The usual terms, in words: a late cancellation costs the first night.
fn carries_commission(stay: Stay, night: Date) -> Bool {
  stay.nights.any(it => it.date == night) and match stay.outcome {
    :stayed => true
    :left_early(on) => night < on
    :cancelled(on) => on == day(-1) and night == stay.arrival()
    :no_show => panic("none is drawn")
  }
}

fn rooms_owed(state: State, visits: [Visit], booking: Str, night: Date) -> Int {
  var rooms = Set<Int>()
  for at, visit in visits {
    stay = state.stays.get("{at}") else continue
    if booking_of(visits, at) == booking and carries_commission(stay, night) {
      rooms.add(visit.room)
    }
  }

  rooms.size
}

// A line with one visit's reference and dates, for one to four rooms' worth.
data Bill { visit: VisitNumber, rooms: Few, is_linked_by_hand: Bool }

fn Bill.line(self, visits: [Visit]) -> Line {
  visit = visits[@visit]
  Line {
    ..line(references[visit.reference], "Ann", "{day(visit.start())}", 2, Money(30 + 30 * @rooms)),
    chosen_stays: if @is_linked_by_hand { ["{@visit}"] } else { none },
  }
}

data Payment { booking: Text, room: Text, night: Date }

fn payment_for(item: ItemView, visits: [Visit]) -> Payment? {
  at = try item.stay?.to_int()
  Payment { booking: booking_of(visits, at), room: try item.room, night: try item.night }
}

// A doubtful line is linked to all its candidates.
fn upload_and_link(edit state: State, month: YearMonth, lines: [Line], today: Date) -> Report {
  var linked = copy lines
  for at, it in upload(edit state, month, lines, today).lines {
    if it.link.how is :unsure { linked[at].chosen_stays = it.link.candidates }
  }

  upload(edit state, month, linked, today)
}

// Whether its room night is unpaid, and its booking has had fewer rooms paid than carry commission.
fn Payment.is_owed(self, payments: [Payment], state: State, visits: [Visit]) -> Bool {
  earlier = payments.filter(it => it.night == @night)
  earlier.all(it => it.room != @room)
    and earlier.count(it => it.booking == @booking) < rooms_owed(state, visits, @booking, @night)
}

test "a night is paid just while its booking has had fewer rooms paid than carry commission" (
  visits: [Visit; 6],
  rounds: [[Bill; 4]; 3],
) {
  var state = guesthouse([]), payments = List<Payment>()
  for round, bills in rounds {
    // Two more visits are entered before each statement, if their rooms are free.
    for at in 0..2 * round + 2 {
      stay = visits[at].stay(round)
      if not state.stays.has_conflict("{at}", stay) { state.stays.put("{at}", stay) }
    }

    month = YearMonth { year: 2027, month: round + 1 }
    shown = upload_and_link(edit state, month, bills.map(bill => bill.line(visits)), long_after)
    for item in shown.items.filter(it => it.billed > 0 and it.due is not none) {
      next = payment_for(item, visits) else panic("a night that's due is in the register")
      is_owed = next.is_owed(payments, state, visits)
      expect (item.accepted > 0) == is_owed
      if is_owed {
        payments.push(next)
      } else {
        expect shown.disputes.any(it => {
          (it.line, it.room, it.night) == (item.line, item.room, item.night)
            and it.reason == "already_charged"
        })
      }
    }

    accept(edit state, shown)
  }
}

// Each bill has what its line adds to the amount, in tens of cents.
data Round { bills: [(Bill, Few); 4], ignore_up_to: Few, is_early: Bool }

test "just what's small and may be paid is let go, and nothing else in the report changes" (
  visits: [Visit; 6],
  are_free: [Bool; 6],
  rounds: [Round; 3],
) {
  var state = guesthouse([]), payments = List<Payment>()
  for number, round in rounds {
    for at in 0..2 * number + 2 {
      var stay = visits[at].stay(number)
      if are_free[at] { stay.change_room(stay.arrival(), "{visits[at].room}", 0) }
      if not state.stays.has_conflict("{at}", stay) { state.stays.put("{at}", stay) }
    }

    month = YearMonth { year: 2027, month: number + 1 }
    today = if round.is_early { day(1) } else { long_after }
    lines = round.bills.map(((bill, extra)) => {
      plain = bill.line(visits)
      Line { ..plain, commission: plain.commission + Money.units(10 * extra) }
    })

    state.terms.put(date("2027-01-01"), usual_terms)
    strict = upload_and_link(edit state, month, lines, today)
    expect strict.ignored is none
    payments += strict.items.filter(it => it.accepted > 0).filter_map(it => payment_for(it, visits))

    ignore_up_to = Money.units([20, 1510, 3020, 100_000][round.ignore_up_to])
    var expected = copy strict, ignored = Money(0), disputes_seen = 0
    expected.disputes.clear()
    for edit item in expected.items {
      if item.accepted == item.billed { continue }
      dispute = strict.disputes[disputes_seen]
      disputes_seen += 1
      is_small =
        strict.disputes.filter(it => it.line == item.line).sum(it => it.amount) <= ignore_up_to
      if is_small
          and item.accepted == 0
          and payment_for(item, visits) is some(next)
          and state.stays.get(item.stay else "") is some(stay)
          and carries_commission(stay, next.night)
          and next.night < today
          and next.is_owed(payments, state, visits) {
        payments.push(next)
      } else if not is_small or item.accepted == 0 {
        expected.disputes.push(dispute)
        continue
      }

      item.accepted = item.billed
      ignored += dispute.amount
    }

    state.terms.put(date("2027-01-01"), Terms { ..usual_terms, ignore_up_to })
    shown = state.report(month, today)
    expect shown == Report {
      ..expected,
      version: shown.version,
      to_pay: strict.to_pay + ignored,
      disputed: strict.disputed - ignored,
      ignored: if ignored == 0 { none } else { ignored },
    }

    accept(edit state, shown, today)
    expect state.charges.all().keys() == payments.map(it => (it.room, it.night)).sorted()
  }
}
