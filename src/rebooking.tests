// Draws a register that the desk rewrites between statements, and checks each night that's billed
// and due against a plain count of its booking's rooms.
import time { Date, YearMonth }
import ./money { Money }
import ./register { Outcome, Stay }
import ./report { ItemView, Signature }
import ./samples { booked, date, guesthouse, line, statement_of }
import ./state { State }
import ./statement { Line }

type Few = Int where 0 <= it <= 3
type VisitNumber = Int where 0 <= it <= 5
type Ending = stayed | left_after_one_night | cancelled_late | cancelled_in_time

// The first two are one booking's, and the last is no reference at all.
const references: List<Text> = ["AB-1001", "ab 1001", "2002", "-"]

fn day(offset: Int) -> Date {
  date("2027-01-10").plus_days(offset) else panic("it's in January")
}

// It has two nights, and the desk may change its ending after each statement.
data Visit { reference: Few, room: Few, starts_later: Bool, endings: [Ending; 3] }

fn Visit.start(self) -> Int {
  if @starts_later { 1 } else { 0 }
}

fn Visit.stay(self, round: Int) -> Stay {
  outcome: Outcome = match @endings[round] {
    :stayed => :stayed
    :left_after_one_night => :left_early(day(@start() + 1))
    :cancelled_late => :cancelled(day(-1))
    :cancelled_in_time => :cancelled(day(-7))
  }

  Stay { ..booked(references[@reference], "Ann", "{@room}", "{day(@start())}", 2), outcome }
}

fn booking_of(visits: [Visit], at: Int) -> Text {
  match visits[at].reference {
    0 | 1 => "first"
    2 => "second"
    else => "stay {at}"
  }
}

// The usual terms, in words: a late cancellation costs the first night.
fn carries_commission(stay: Stay, night: Date) -> Bool {
  stay.nights.any(it => it.date == night) and match stay.outcome {
    :stayed => true
    :left_early(on) => night < on
    :cancelled(on) => on == day(-1) and night == stay.arrival()
    :no_show => panic("none is drawn")
  }
}

fn rooms_owed(state: State, visits: [Visit], booking: Str, night: Date) -> Int {
  var rooms = Set<Int>()
  for at, visit in visits {
    stay = state.stays.get("{at}") else continue
    if booking_of(visits, at) == booking and carries_commission(stay, night) {
      rooms.add(visit.room)
    }
  }

  rooms.size
}

// A line with one visit's reference and dates, for one to four rooms' worth.
data Bill { visit: VisitNumber, rooms: Few, is_linked_by_hand: Bool }

fn Bill.line(self, visits: [Visit]) -> Line {
  visit = visits[@visit]
  Line {
    ..line(references[visit.reference], "Ann", "{day(visit.start())}", 2, Money(30 + 30 * @rooms)),
    chosen_stays: if @is_linked_by_hand { ["{@visit}"] } else { none },
  }
}

data Payment { booking: Text, room: Text, night: Date }

fn payment_for(item: ItemView, visits: [Visit]) -> Payment? {
  at = try item.stay?.to_int()
  Payment { booking: booking_of(visits, at), room: try item.room, night: try item.night }
}

test "a night is paid just while its booking has had fewer rooms paid than carry commission" (
  visits: [Visit; 6],
  rounds: [[Bill; 4]; 3],
) {
  var state = guesthouse([]), payments = List<Payment>()
  today = date("2027-05-05")
  for round, bills in rounds {
    // Two more visits are entered before each statement, if their rooms are free.
    for at in 0..2 * round + 2 {
      stay = visits[at].stay(round)
      if not state.stays.has_conflict("{at}", stay) { state.stays.put("{at}", stay) }
    }

    month = YearMonth { year: 2027, month: round + 1 }
    var lines = bills.map(bill => bill.line(visits))
    state.statements.put(month, statement_of(lines))
    for at, it in state.report(month, today).lines {
      if it.link.how is :unsure { lines[at].chosen_stays = it.link.candidates }
    }

    state.statements.put(month, statement_of(lines))
    shown = state.report(month, today)
    for item in shown.items.filter(it => it.billed > 0 and it.due is not none) {
      next = payment_for(item, visits) else panic("a night that's due is in the register")
      earlier = payments.filter(it => it.night == next.night)
      is_owed = earlier.all(it => it.room != next.room)
        and earlier.count(it => it.booking == next.booking)
          < rooms_owed(state, visits, next.booking, next.night)
      expect (item.accepted > 0) == is_owed
      if is_owed {
        payments.push(next)
      } else {
        expect shown.disputes.any(it => {
          (it.line, it.room, it.night) == (item.line, item.room, item.night)
            and it.reason == "already_charged"
        })
      }
    }

    state.accept(month, shown.version, Signature { by: "owner", at: today.start_of_day() })
  }
}
