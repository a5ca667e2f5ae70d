// Runs generated bookings and statements through linking, itemizing and acceptance, and compares
// the outcome with a plain model that knows which night each euro was billed for.
import time { Date, YearMonth }
import ./money { Dirhams, Money }
import ./register { Outcome, Sale, Stay }
import ./samples { Few, date, guesthouse, line, long_after, nights_from, upload_and_accept }
import ./statement { Line }

type Notice = Int where 0 <= it <= 9
type Ending = stayed | added_nights | left_after_one_night | cancelled(Notice) | no_show

// It has 2 to 5 nights, near the end of January.
data Booking {
  start: Few,
  length: Few,
  grade: Few,
  ending: Ending,
  is_waived: Bool,
  has_reference: Bool,
  is_upgraded: Bool,
}

// A line that starts on a booking's first or second night, and may run past its end.
data Bill { booking: Few, skips_a_night: Bool, length: Few, is_in_february: Bool }

const at_desk: List<Text> = ["Élise Roy", "Mohamed El Fassi", "Hans Weber", "John Smith"]
const at_agency: List<Text> = ["ROY Elise", "Muhammad Elfassi", "H. Weber", "Mr John Smyth"]

fn Booking.day(self, night: Int) -> Date {
  date("2027-01-28").plus_days(@start + night) else panic("it's in 2027")
}

fn Booking.nights(self) -> Int { @length + 2 }

// 15% at 10 dirhams to the euro.
fn Booking.commission(self) -> Int { 15 + 3 * @grade }

// The usual terms, in words: a week's notice is free, and otherwise the first night is charged.
fn Booking.is_owed(self, night: Int) -> Bool {
  match @ending {
    :stayed | :added_nights => night < @nights()
    :left_after_one_night => night == 0
    :cancelled(notice) => night == 0 and notice < 7 and not @is_waived
    :no_show => night == 0 and not @is_waived
  }
}

fn Booking.stay(self, at: Int) -> Stay {
  sale = Sale {
    channel: :agency,
    room: "{at}",
    span: nights_from("{@day(0)}", @nights()),
    price: Dirhams(1000 + 200 * @grade),
  }

  var stay = Stay {
    guest: at_desk[at],
    reference: if @has_reference { "{at}".repeat(6) } else { none },
    nights: sale.nights(),
  }

  if @is_upgraded { stay.change_room(@day(1), "suite {at}", 2500) }
  if @ending is :added_nights { stay.extend(@day(@nights() + 2), :direct, none, 700) }
  outcome: Outcome = match @ending {
    :stayed | :added_nights => :stayed
    :left_after_one_night => :left_early(@day(1))
    :cancelled(notice) => :cancelled(@day(-notice))
    :no_show => :no_show
  }

  stay.set_outcome(outcome, @is_waived)
  stay
}

test "every owed night that's billed is paid once, and every other is disputed" (
  bookings: [Booking; 4],
  bills: List<Bill>,
  is_february_first: Bool,
) {
  var state = guesthouse(List.filled_by(4, at => bookings[at].stay(at))), paid = Set<(Int, Int)>()
  for is_february in [is_february_first, not is_february_first] {
    var lines = List<Line>(), to_pay = 0, disputes = List<Text>()
    for bill in bills.filter(it => it.is_in_february == is_february) {
      (at, booking) = (bill.booking, bookings[bill.booking])
      (first, count) = (if bill.skips_a_night { 1 } else { 0 }, bill.length + 1)
      lines.push(
        line(
          "{at}".repeat(6),
          at_agency[at],
          "{booking.day(first)}",
          count,
          Money(count * booking.commission()),
        )
      )
      for night in first..first + count {
        if booking.is_owed(night) and not paid.has((at, night)) {
          paid.add((at, night))
          to_pay += booking.commission()
        } else {
          disputes.push("{lines.size} {booking.day(night)} {booking.commission()}.00")
        }
      }
    }

    month = YearMonth { year: 2027, month: if is_february { 2 } else { 1 } }
    _ = upload_and_accept(edit state, month, lines)
    shown = state.report(month, long_after)
    expect shown.to_pay == Money(to_pay)
    expect shown.disputes.map(
      it => "{it.line} {it.night else panic("it's for a night")} {it.amount}"
    ) == disputes
  }
}
