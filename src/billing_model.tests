// Draws bookings and lines that print their dates in full, and compares the nights that each line
// is taken to bill with a plain model of README.md's rule. The model's amounts are in cents.
import time { Date, YearMonth }
import ./contract { Terms }
import ./money { Dirhams, Money }
import ./register { Night, Outcome, Stay }
import ./report { Report }
import ./samples { date, guesthouse, line, statement_of, usual_terms }

type Few = Int where 0 <= it <= 3
type Cents = Int where -500 <= it <= 500

type Ending =
  | stayed
  | added_a_night
  | left_early(Few)
  | cancelled_late
  | cancelled_in_time
  | no_show

// The grade of room that a night was booked in, and the one that the desk gave the guest.
data Grades { booked: Few, given: Few }
data Room { grades: [Grades; 5], ending: Ending }

// It has 2 to 5 nights, near the end of January. A cancellation or a no-show costs two nights.
data Booking { start: Few, length: Few, is_billed_in_february: Bool }

// What the model knows of a room night. An exempt one has the commission that it would carry.
data Fact { room: Int, date: Date, commission: Int, is_owed: Bool, is_in_month: Bool }

fn Room.is_cancelled(self) -> Bool { @ending is :cancelled_late | :cancelled_in_time | :no_show }

fn Booking.day(self, night: Int) -> Date {
  date("2027-01-29").plus_days(@start + night) else panic("it's in 2027")
}

fn Booking.nights(self) -> Int { @length + 2 }

fn Booking.month(self) -> YearMonth {
  YearMonth { year: 2027, month: if @is_billed_in_february { 2 } else { 1 } }
}

fn Booking.is_from_desk(self, room: Room, night: Int) -> Bool {
  room.ending is :added_a_night and night == @nights() - 1
}

fn Booking.owed_nights(self, room: Room) -> Int {
  match room.ending {
    :stayed => @nights()
    :added_a_night => @nights() - 1
    :left_early(more) => min(1 + more, @nights() - 1)
    :cancelled_late | :no_show => 2
    :cancelled_in_time => 0
  }
}

fn Booking.stay(self, at: Int, room: Room) -> Stay {
  nights = List.filled_by(@nights(), night => {
    Grades { booked, given } = room.grades[night]
    Night {
      date: @day(night),
      room: "{at}",
      price: Dirhams(1000 + 200 * given),
      booked_price: if @is_from_desk(room, night) { none } else { Dirhams(1000 + 200 * booked) },
    }
  })

  outcome: Outcome = match room.ending {
    :stayed | :added_a_night => :stayed
    :left_early(_) => :left_early(@day(@owed_nights(room)))
    :cancelled_late => :cancelled(@day(-1))
    :cancelled_in_time => :cancelled(@day(-7))
    :no_show => :no_show
  }

  Stay { guest: "Ann", reference: "1", nights, outcome }
}

// Commission is 15% at 10 dirhams to the euro, on the lower of a night's prices.
fn Booking.facts(self, rooms: [Room]) -> List<Fact> {
  var facts = List<Fact>()
  for night in 0..@nights() {
    for at, room in rooms {
      Grades { booked, given } = room.grades[night]
      grade = if @is_from_desk(room, night) { given } else { min(booked, given) }
      facts.push(Fact {
        room: at,
        date: @day(night),
        commission: 1500 + 300 * grade,
        is_owed: night < @owed_nights(room),
        is_in_month: @day(night).year_month() == @month(),
      })
    }
  }

  facts
}

fn Booking.report(self, rooms: [Room], amounts: [Int]) -> Report {
  var state = guesthouse(List.filled_by(rooms.size, at => @stay(at, rooms[at])))
  terms = Terms { ..usual_terms, late_cancellation_nights: 2, no_show_nights: 2 }
  state.terms.put(date("2027-01-01"), terms)
  lines = amounts.map(cents => line("1", "Ann", "{@day(0)}", @nights(), Money.units(cents)))
  state.statements.put(@month(), statement_of(lines))
  state.report(@month(), date("2027-03-05"))
}

fn sets(facts: [Fact]) -> List<List<Fact>> {
  [
    copy facts,
    facts.filter(fact => fact.is_in_month),
    facts.filter(fact => fact.is_owed),
    facts.filter(fact => fact.is_in_month and fact.is_owed),
  ]
}

fn total(facts: [Fact]) -> Int { facts.sum(fact => fact.commission) }

fn nearest(facts: [Fact], amount: Int) -> List<Fact> {
  var best = copy facts
  for set in sets(facts) {
    is_nearer = (total(set) - amount).abs() < (total(best) - amount).abs()
    if is_nearer and not set.is_empty() { best = set }
  }

  best
}

// Expects that the report bills just these nights, and disputes in full those that are exempt.
fn expect_bills(shown: Report, nights: [Fact]) {
  billed = shown.items.filter(item => item.billed > 0)
  expect billed.map(item => (item.room, item.night))
    == nights.map(fact => (some("{fact.room}"), some(fact.date)))
  for at, fact in nights { expect (billed[at].accepted > 0) == fact.is_owed }
}

test "a line bills the set of nights whose commission is nearest to its amount" (
  booking: Booking,
  room: Room,
  error: Cents,
) {
  if room.is_cancelled() { return }
  facts = booking.facts([room])
  for set in sets(facts) {
    // That's near this set, and on each side of halfway from it to all the nights.
    halfway = (total(set) + total(facts)) / 2
    for amount in [total(set) + error, halfway - 1, halfway, halfway + error] {
      if amount >= 100 {
        expect_bills(booking.report([room], [amount]), nearest(facts, amount))
      }
    }
  }
}

// The amounts that are just what's owed, for all the dates or the month's. It leaves out one that
// ties with an earlier set that has an exempt night.
fn exact_amounts(facts: [Fact]) -> List<Int> {
  sets(facts)[2..]
    .map(set => total(set))
    .filter(amount => amount > 0 and nearest(facts, amount).all(fact => fact.is_owed))
}

test "a line that bills exactly what's owed is paid in full" (booking: Booking, rooms: [Room; 3]) {
  for count in 1..=3 {
    for amount in exact_amounts(booking.facts(rooms[..count])) {
      expect booking.report(rooms[..count], [amount]).to_pay == Money.units(amount)
    }
  }
}

test "a line that's too much for one room bills the nearest set of all the rooms' nights" (
  booking: Booking,
  rooms: [Room; 4],
  error: Cents,
) {
  if rooms.all(room => room.is_cancelled()) { return }
  facts = booking.facts(rooms)
  dearest_room = 2400 * booking.nights()
  for set in sets(facts) {
    amount = total(set) + error
    if amount - dearest_room > error.abs() {
      expect_bills(booking.report(rooms, [amount]), nearest(facts, amount))
    }
  }
}

test "rooms at one price, each with a line for just what it owes, are all paid in full" (
  booking: Booking,
  endings: [Ending; 3],
  is_for_the_month: Bool,
) {
  rooms = endings.map(ending => Room { grades: [Grades { booked: 0, given: 0 }; 5], ending })
  var amounts = List<Int>()
  for room in rooms {
    facts = booking.facts([room])
    amount = total(sets(facts)[if is_for_the_month { 3 } else { 2 }])
    if amount > 0 and not exact_amounts(facts).has(amount) { return }
    amounts.push(amount)
  }

  for order in [amounts, amounts.reversed()] {
    expect booking.report(rooms, order).to_pay == Money.units(amounts.sum())
  }
}
