// Draws bookings and lines that print their dates in full, and compares the nights that each line
// is taken to bill with a plain model of README.md's rule. The model's amounts are in cents.
import time { Date, YearMonth }
import ./contract { Terms }
import ./money { Dirhams, Money }
import ./register { Night, Outcome, Stay }
import ./report { Report }
import ./samples { Few, accept, date, guesthouse, line, upload, upload_and_accept, usual_terms }
import ./state { State }
import ./statement { Line }

type Cents = Int where -500 <= it <= 500

type Ending =
  | stayed
  | added_a_night
  | left_early(Few)
  | cancelled_late
  | cancelled_in_time
  | no_show

// The grade of room that a night was booked in, and the one that the desk gave the guest.
data Grades { booked: Few, given: Few }
data Room { grades: [Grades; 5], ending: Ending }

// It has 2 to 5 nights, near the end of January. A cancellation or a no-show costs two nights.
data Booking { start: Few, length: Few, is_billed_in_february: Bool }

// What the model knows of a room night. An exempt one has the commission that it would carry.
data Fact { room: Int, date: Date, commission: Int, is_owed: Bool, is_in_month: Bool }

fn Room.is_cancelled(self) -> Bool { @ending is :cancelled_late | :cancelled_in_time | :no_show }

fn Booking.day(self, night: Int) -> Date {
  date("2027-01-29").plus_days(@start + night) else panic("it's in 2027")
}

fn Booking.nights(self) -> Int { @length + 2 }

fn Booking.month(self) -> YearMonth {
  YearMonth { year: 2027, month: if @is_billed_in_february { 2 } else { 1 } }
}

fn Booking.is_from_desk(self, room: Room, night: Int) -> Bool {
  room.ending is :added_a_night and night == @nights() - 1
}

// A night from the desk isn't among the dates that the agency prints.
fn Booking.printed_nights(self, room: Room) -> Int {
  @nights() - if room.ending is :added_a_night { 1 } else { 0 }
}

fn Booking.cancelled_on(self, room: Room) -> Date? {
  match room.ending {
    :cancelled_late => @day(-1)
    :cancelled_in_time => @day(-7)
    else => none
  }
}

// How many nights earlier the rooms that this one continues begin.
fn Booking.nights_before(self, room: Room, all: [(Booking, Room)]) -> Int {
  var most = 0
  for (earlier, other) in all {
    on = earlier.cancelled_on(other)
    if earlier.start + earlier.printed_nights(other) == @start
        and (on is none or on == @cancelled_on(room)) {
      most = max(most, earlier.printed_nights(other) + earlier.nights_before(other, all))
    }
  }

  most
}

// Each of the nights before uses up one of the fee's, and a day of the notice.
fn Booking.owed_nights(self, room: Room, nights_before: Int = 0) -> Int {
  match room.ending {
    :stayed => @nights()
    :added_a_night => @nights() - 1
    :left_early(more) => min(1 + more, @nights() - 1)
    :cancelled_in_time if nights_before == 0 => 0
    :cancelled_in_time | :cancelled_late | :no_show => max(2 - nights_before, 0)
  }
}

fn Booking.stay(self, at: Int, room: Room) -> Stay {
  nights = List.filled_by(@nights(), night => {
    Grades { booked, given } = room.grades[night]
    Night {
      date: @day(night),
      room: "{at}",
      price: Dirhams(1000 + 200 * given),
      booked_price: if @is_from_desk(room, night) { none } else { Dirhams(1000 + 200 * booked) },
    }
  })

  outcome: Outcome = match room.ending {
    :stayed | :added_a_night => :stayed
    :left_early(_) => :left_early(@day(@owed_nights(room)))
    :cancelled_late => :cancelled(@day(-1))
    :cancelled_in_time => :cancelled(@day(-7))
    :no_show => :no_show
  }

  Stay { guest: "Ann", reference: "1", nights, outcome }
}

// Commission is 15% at 10 dirhams to the euro, on the lower of a night's prices.
fn Booking.facts(self, rooms: [Room], nights_before: Int = 0) -> List<Fact> {
  var facts = List<Fact>()
  for night in 0..@nights() {
    for at, room in rooms {
      Grades { booked, given } = room.grades[night]
      grade = if @is_from_desk(room, night) { given } else { min(booked, given) }
      facts.push(Fact {
        room: at,
        date: @day(night),
        commission: 1500 + 300 * grade,
        is_owed: night < @owed_nights(room, nights_before),
        is_in_month: @day(night).year_month() == @month(),
      })
    }
  }

  facts
}

fn Booking.state(self, rooms: [Room]) -> State {
  var state = guesthouse(List.filled_by(rooms.size, at => @stay(at, rooms[at])))
  terms = Terms { ..usual_terms, late_cancellation_nights: 2, no_show_nights: 2 }
  state.terms.put(date("2027-01-01"), terms)
  state
}

fn Booking.line(self, cents: Int) -> Line {
  line("1", "Ann", "{@day(0)}", @nights(), Money.units(cents))
}

fn Booking.report(self, rooms: [Room], amounts: [Int]) -> Report {
  var state = @state(rooms)
  upload(edit state, @month(), amounts.map(cents => @line(cents)))
}

fn sets(facts: [Fact]) -> List<List<Fact>> {
  [
    copy facts,
    facts.filter(fact => fact.is_in_month),
    facts.filter(fact => fact.is_owed),
    facts.filter(fact => fact.is_in_month and fact.is_owed),
  ]
}

fn total(facts: [Fact]) -> Int { facts.sum(fact => fact.commission) }

fn nearest(facts: [Fact], amount: Int) -> List<Fact> {
  var best = copy facts
  for set in sets(facts) {
    is_nearer = (total(set) - amount).abs() < (total(best) - amount).abs()
    if is_nearer and not set.is_empty() { best = set }
  }

  best
}

// Expects that the report bills just these nights, and disputes in full those that are exempt.
fn expect_bills(shown: Report, nights: [Fact]) {
  billed = shown.items.filter(item => item.billed > 0)
  expect billed.map(item => (item.room, item.night))
    == nights.map(fact => (some("{fact.room}"), some(fact.date)))
  for at, fact in nights { expect (billed[at].accepted > 0) == fact.is_owed }
}

test "a line bills the set of nights whose commission is nearest to its amount" (
  booking: Booking,
  room: Room,
  error: Cents,
) {
  if room.is_cancelled() { return }
  facts = booking.facts([room])
  for set in sets(facts) {
    // That's near this set, and on each side of halfway from it to all the nights.
    halfway = (total(set) + total(facts)) / 2
    for amount in [total(set) + error, halfway - 1, halfway, halfway + error] {
      if amount >= 100 {
        expect_bills(booking.report([room], [amount]), nearest(facts, amount))
      }
    }
  }
}

// The amounts that are just what's owed, for all the dates or the month's. It leaves out one that
// ties with an earlier set that has an exempt night.
fn exact_amounts(facts: [Fact]) -> List<Int> {
  sets(facts)[2..]
    .map(set => total(set))
    .filter(amount => amount > 0 and nearest(facts, amount).all(fact => fact.is_owed))
}

test "a line that bills exactly what's owed is paid in full" (booking: Booking, rooms: [Room; 3]) {
  for count in 1..=3 {
    for amount in exact_amounts(booking.facts(rooms[..count])) {
      expect booking.report(rooms[..count], [amount]).to_pay == Money.units(amount)
    }
  }
}

test "a line that's too much for one room bills the nearest set of all the rooms' nights" (
  booking: Booking,
  rooms: [Room; 4],
  error: Cents,
) {
  if rooms.all(room => room.is_cancelled()) { return }
  facts = booking.facts(rooms)
  dearest_room = 2400 * booking.nights()
  for set in sets(facts) {
    amount = total(set) + error
    if amount - dearest_room > error.abs() {
      expect_bills(booking.report(rooms, [amount]), nearest(facts, amount))
    }
  }
}

test "rooms at one price, each with a line for just what it owes, are all paid in full" (
  booking: Booking,
  endings: [Ending; 3],
  is_for_the_month: Bool,
) {
  rooms = endings.map(ending => Room { grades: [Grades { booked: 0, given: 0 }; 5], ending })
  var amounts = List<Int>()
  for room in rooms {
    facts = booking.facts([room])
    amount = total(sets(facts)[if is_for_the_month { 3 } else { 2 }])
    if amount > 0 and not exact_amounts(facts).has(amount) { return }
    amounts.push(amount)
  }

  for order in [amounts, amounts.reversed()] {
    expect booking.report(rooms, order).to_pay == Money.units(amounts.sum())
  }
}

// A room with one price for all its nights, so that its sets often tie with another room's.
data PlainRoom { grade: Few, ending: Ending }

fn PlainRoom.room(self) -> Room {
  Room { grades: [Grades { booked: @grade, given: @grade }; 5], ending: @ending }
}

// A line for what a room owes. The lines are sorted by `place`.
data ExactBill { is_for_the_month: Bool, place: u8 }

// It's 0 if the room owes nothing, or an earlier set ties.
fn ExactBill.amount(self, facts: [Fact]) -> Int {
  amount = total(sets(facts)[if @is_for_the_month { 3 } else { 2 }])
  if exact_amounts(facts).has(amount) { amount } else { 0 }
}

test "lines for exactly what different rooms owe are paid in full, in any order" (
  booking: Booking,
  plain: [PlainRoom; 3],
  mixed: [Room; 3],
  bills: [ExactBill; 6],
) {
  rooms = plain.map(it => it.room()) + mixed[..]
  for count in 2..=6 {
    amounts = List
      .filled_by(count, at => at)
      .sorted_by(at => bills[at].place)
      .map(at => bills[at].amount(booking.facts([rooms[at]])))
    for order in [amounts, amounts.reversed()] {
      expect booking.report(rooms[..count], order).to_pay == Money.units(amounts.sum())
    }
  }
}

test "a booking's only line for exactly what one room owes is paid in full" (
  booking: Booking,
  plain: [PlainRoom; 2],
  mixed: [Room; 2],
  bill: ExactBill,
) {
  for rooms in [
    copy mixed[..],
    plain.map(it => it.room()),
    plain.map(it => it.room()) + mixed[..],
  ] {
    for room in rooms {
      amount = bill.amount(booking.facts([room]))
      expect booking.report(rooms, [amount]).to_pay == Money.units(amount)
    }
  }
}

// A line for one of a room's sets, which may be a few cents or a few euros out.
type Slip = none_at_all | cents(Few) | euros(Cents)
data Bill { room: Few, set: Few, slip: Slip }

fn Bill.amount(self, booking: Booking, rooms: [Room]) -> Int {
  slip = match @slip {
    :none_at_all => 0
    :cents(cents) => cents
    :euros(cents) => cents
  }

  (total(sets(booking.facts([rooms[@room]]))[@set]) + slip).abs()
}

fn distance(facts: [Fact], amount: Int) -> Int { (total(nearest(facts, amount)) - amount).abs() }

// Every list of that many different rooms, out of four.
fn ways(lines: Int) -> List<List<Int>> {
  List
    .filled_by(Int(4).pow(lines), code => List.filled_by(lines, at => code / Int(4).pow(at) % 4))
    .filter(way => Set.of(way).size == lines)
}

// What a way is judged by: its distance, what's disputed, and what's disputed of each line in turn.
fn Booking.score(self, rooms: [Room], amounts: [Int], way: [Int], shown: Report) -> List<Int> {
  distances = List.filled_by(way.size, at => distance(@facts([rooms[way[at]]]), amounts[at]))
  disputed = List.filled_by(way.size, at => {
    shown.disputes.filter(it => it.line == at + 1).sum(it => it.amount.units)
  })

  [distances.sum(), disputed.sum()] + disputed
}

// The model tries every way by linking each line to its room by hand.
test "a booking's lines take the rooms that are nearest in total, with the least to dispute" (
  booking: Booking,
  plain: [PlainRoom; 3],
  mixed: Room,
  bills: [Bill; 4],
  paid_before: Bill?,
  is_let_again: Bool,
) {
  rooms = plain.map(it => it.room()) + [mixed]
  var state = booking.state(rooms)
  if is_let_again and rooms[0].is_cancelled() {
    var cancelled = booking.stay(0, rooms[0])
    cancelled.change_room(booking.day(0), "1", none)
    state.stays.put("0", cancelled)
  }

  if paid_before is some(bill) {
    december = YearMonth { year: 2026, month: 12 }
    _ = upload_and_accept(edit state, december, [booking.line(bill.amount(booking, rooms))])
  }

  every_night = total(booking.facts(rooms))
  covered = bills.map(bill => bill.amount(booking, rooms)).filter(amount => {
    amount > 0
      and rooms.any(room => distance(booking.facts([room]), amount) <= (every_night - amount).abs())
  })

  for count in 2..=covered.size {
    amounts = covered[..count]
    by_hand = ways(count).map(way => {
      lines = List.filled_by(count, at => {
        Line { ..booking.line(amounts[at]), chosen_stays: ["{way[at]}"] }
      })

      (way, upload(edit state, booking.month(), lines))
    })

    shown = upload(edit state, booking.month(), amounts.map(cents => booking.line(cents)))
    (way, _) = by_hand.first_where(((_, it)) => it.items == shown.items)
      else panic("the lines aren't each read as a different room's")
    scores = by_hand.map(((other, it)) => booking.score(rooms, amounts, other, it))
    expect booking.score(rooms, amounts, way, shown) == scores.min()
  }
}

test "a booking's only line that's taken for one room goes to the nearest" (
  booking: Booking,
  plain: [PlainRoom; 4],
  bill: Bill,
) {
  rooms = plain.map(it => it.room())
  amount = bill.amount(booking, rooms)
  named = Set.of(booking.report(rooms, [amount]).items.filter_map(item => item.room?.to_int()))
  if amount > 0 and named.keys() is [taken] {
    distances = rooms.map(room => distance(booking.facts([room]), amount))
    expect distances[taken] == distances.min()
  }
}

test "rooms with different dates, each with a line for just what it owes, are all paid in full" (
  bookings: [Booking; 3],
  booked_with: [Few; 5],
  plain: [PlainRoom; 5],
  bills: [ExactBill; 5],
) {
  month = bookings[0].month()
  var state = bookings[0].state([]), lines = List<Line>()
  all = List.filled_by(5, at => {
    booking = Booking {
      ..bookings[booked_with[at] % 3],
      is_billed_in_february: bookings[0].is_billed_in_february,
    }

    (booking, plain[at].room())
  })

  for at in List.filled_by(5, at => at).sorted_by(at => bills[at].place) {
    (booking, room) = all[at]
    state.stays.put("{at}", booking.stay(at, room))
    printed = booking.printed_nights(room)
    amount = bills[at].amount(booking.facts([room], booking.nights_before(room, all))[..printed])
    lines.push(line("1", "Ann", "{booking.day(0)}", printed, Money.units(amount)))
  }

  for order in [lines, lines.reversed()] { expect upload(edit state, month, order).disputed == 0 }
}

// One room in a group. A dear one costs double, so its nights often tie with another room's.
data GroupRoom { ending: Ending, is_dear: Bool, has_other_dates: Bool }

// The statement is March's, which has none of the nights, so no line can pass for a month's.
test "a large group with a line for just what each room owes is paid in full" (
  bookings: [Booking; 2],
  group: [GroupRoom; 8],
) {
  var state = bookings[0].state([]), lines = List<Line>()
  all = group.map(it => {
    (
      bookings[if it.has_other_dates { 1 } else { 0 }],
      PlainRoom { grade: 0, ending: it.ending }.room(),
    )
  })

  for at, (booking, room) in all {
    times = if group[at].is_dear { 2 } else { 1 }
    var stay = booking.stay(at, room)
    for night in 0..booking.nights() {
      stay.correct_price(booking.day(night), Dirhams(1000 * times))
    }

    state.stays.put("{at}", stay)

    owed = Money(15 * times * booking.owed_nights(room, booking.nights_before(room, all)))
    lines.push(line("1", "Ann", "{booking.day(0)}", booking.printed_nights(room), owed))
  }

  for order in [lines, lines.reversed()] {
    expect upload(edit state, YearMonth { year: 2027, month: 3 }, order).disputed == 0
  }
}

fn rooms_named(shown: Report) -> Set<Text> { Set.of(shown.items.filter_map(item => item.room)) }

// A guest who leaves after two nights owes the same as one who cancels late or doesn't come.
test "a cancelled booking's only line is for the same rooms as if the guests had left early" (
  booking: Booking,
  grades: [Few; 3],
  is_no_show: Bool,
  error: Cents,
) {
  if booking.nights() == 2 { return }
  for count in 2..=3 {
    ending: Ending = if is_no_show { :no_show } else { :cancelled_late }
    cancelled = grades[..count].map(grade => PlainRoom { grade, ending }.room())
    left = grades[..count].map(grade => PlainRoom { grade, ending: :left_early(1) }.room())
    totals = (sets(booking.facts(left)) + sets(booking.facts(left[..1]))).map(set => total(set))

    // That's near each set, of all the rooms or of one, and halfway between each two.
    for near in totals {
      for amount in [near + error] + totals.map(other => (near + other) / 2) {
        if amount > 0 {
          expect rooms_named(booking.report(cancelled, [amount]))
            == rooms_named(booking.report(left, [amount]))
        }
      }
    }
  }
}

// A line is up to 5.00 off, which is less than half of any night.
test "a fee that's billed month by month pays for each month's own fee nights" (
  booking: Booking,
  grades: [Grades; 5],
  is_no_show: Bool,
  more_fee_nights: Few,
  errors: [Cents; 2],
) {
  fee_nights = 2 + more_fee_nights
  room = Room { grades, ending: if is_no_show { :no_show } else { :cancelled_late } }
  var state = booking.state([room])
  terms = Terms { ..usual_terms, late_cancellation_nights: fee_nights, no_show_nights: fee_nights }
  state.terms.put(date("2027-01-01"), terms)
  for at, error in errors {
    billed = Booking { ..booking, is_billed_in_february: at == 1 }
    fee = billed.facts([room]).first_items(fee_nights).filter(fact => fact.is_in_month)
    if fee.is_empty() { continue }
    shown = upload(edit state, billed.month(), [billed.line(total(fee) + error)])
    expect_bills(shown, fee.map(fact => Fact { ..fact, is_owed: true }))
    accept(edit state, shown)
  }
}

// A room that was slept in, but may begin later than its booking, and end sooner.
data ShortRoom { grade: Few, skipped: Few, length: Few }

// The statement is March's, which has none of the nights, so no set ties.
test "exact lines with the booking's full dates are paid in full, whichever dates their rooms have" (
  booking: Booking,
  full: [PlainRoom; 2],
  short: [ShortRoom; 4],
) {
  var state = booking.state(full.map(it => it.room()))
  var amounts = full.map(it => total(sets(booking.facts([it.room()]))[2]))
  for it in short {
    at = amounts.size
    var stay = booking.stay(at, PlainRoom { grade: it.grade, ending: :stayed }.room())
    stay.nights = copy stay.nights[it.skipped % booking.nights()..].first_items(it.length + 1)
    state.stays.put("{at}", stay)
    amounts.push((1500 + 300 * it.grade) * stay.nights.size)
    for order in [amounts, amounts.reversed()] {
      lines = order.map(cents => booking.line(cents))
      expect upload(edit state, YearMonth { year: 2027, month: 3 }, lines).disputed == 0
    }
  }
}
