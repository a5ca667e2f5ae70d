// Draws statements, concessions and changes at the desk, and compares what follows with a plain
// model of the books. The model takes each report's items and disputes as given.
import error
import time { Date }
import ./contract { Terms }
import ./register { Outcome, Stay }
import ./report { Report }
import ./samples {
  Few, accept, booked, date, guesthouse, long_after, nights_from, statement_of, usual_terms,
}
import ./state { State }
import ./statement { Line }

type Place = Int where 0 <= it <= 11

// Each is spelled in two ways. The last two have no reference.
const parties: List<[(Text, Text); 2]> = [
  [("AB-1001", "Ann Lee"), ("ab 1001", "Someone Else")],
  [("2002", "Bo Berg"), ("2.002", "BERG Bo")],
  [("", "Ann Lee"), ("-", "Lee, Anne")],
  [("", "Cy Orr"), ("", "ORR Cy")],
]

fn party_of(reference: Str, guest: Str) -> Int {
  parties.find_where(it => it.any(spelling => spelling.0 == reference and spelling.1 == guest))
    else panic("it was drawn from those")
}

fn day(offset: Int) -> Text { "2027-01-{10 + offset}" }

// Stays 0 and 1 are one booking's. Stay 3 costs nothing, so all that's billed for it is
// overcharged.
fn visit(id: Few, room: Few) -> Stay {
  (reference, guest) = parties[if id == 0 { 0 } else { id - 1 }][0]
  var stay = booked(reference, guest, "{room}", day(0), 3)
  if id == 3 { stay.change_room(date(day(0)), "{room}", 0) }
  stay
}

data Bill {
  party: Few,
  is_spelled_otherwise: Bool,
  dates: (Few, Few)?,
  size: Few,
  is_credit: Bool,

  // A stay, and whether just the first night is chosen with it.
  by_hand: (Few, Bool)?,
}

fn Bill.line(self) -> Line {
  (reference, guest) = parties[@party][if @is_spelled_otherwise { 1 } else { 0 }]
  Line {
    reference,
    guest,
    span: @dates.map(((start, length)) => nights_from(day(start % 2), length + 1)),
    commission: Money([7, 15, 32, 45][@size] * if @is_credit { -1 } else { 1 }),
    chosen_stays: @by_hand.map(((id, _)) => ["{id}"]),
    chosen_span: if @by_hand is some((_, true)) and @dates is some((start, _)) {
      nights_from(day(start % 2), 1)
    } else {
      none
    },
  }
}

type DeskChange = ends(Few, Few) | moves(Few, Few) | deleted(Few) | entered(Few, Few)

data Round {
  month: Place,
  is_in_dirhams: Bool,
  ignore_up_to: Few,
  bills: [Bill; 5],
  changes: [DeskChange; 2],

  // Each has one or two of the disputes so far, and may name a stay.
  concessions: [(Place, Place?, Few?); 3],
}

data Debt {
  month: YearMonth,
  number: Int,
  currency: Text,
  dispute: Dispute,
  stay: Text?,
  accepted: Money,
  credited: Money = 0,
  conceded: Money = 0,
}

fn Debt.open(self) -> Money { @dispute.amount - @credited - @conceded }

// `paid` has each room night that was paid for, with its stay.
data Books {
  debts: List<Debt> = [],
  paid: Map<(Text, Date), Text> = Map(),
  reports: List<Report> = [],
}

fn Books.pay(edit self, room: Text, night: Date, stay: Text) {
  expect not @paid.has((room, night))
  @paid[(room, night)] = stay
}

// Adds the report's disputes, and returns what its credits answer.
fn Books.accept(edit self, shown: Report, lines: [Line], state: State) -> List<Answer> {
  for item in shown.items.filter(it => it.accepted > 0) {
    if (item.room, item.night, item.stay) is (some(room), some(night), some(stay)) {
      @pay(room, night, stay)
    }
  }

  for at, item in shown.items.filter(it => it.accepted != it.billed) {
    @debts.push(Debt {
      month: shown.month,
      number: at + 1,
      currency: shown.currency,
      dispute: shown.disputes[at],
      stay: item.stay,
      accepted: item.accepted,
    })
  }

  var answers = List<Answer>()
  for at, line in lines {
    if line.commission >= 0 or shown.lines[at].link.how is :reversed { continue }
    is_chosen =
      line.chosen_span is not none and (line.chosen_stays else []).all(id => state.stays.has(id))
    span = if is_chosen { line.chosen_span } else { line.span }
    var left = -line.commission
    for edit debt in @debts {
      amount = min(left, debt.open())
      if amount > 0
          and debt.currency == shown.currency
          and party_of(debt.dispute.reference, debt.dispute.guest)
            == party_of(line.reference, line.guest)
          and (span is none or (span?.nights() else []).any(night => debt.dispute.night == night)) {
        answers.push(Answer { line: at + 1, month: debt.month, number: debt.number, amount })
        debt.credited += amount
        left -= amount
      }
    }
  }

  @debts.sort_by(it => (it.month, it.number))
  @reports.push(shown)
  answers
}

// Returns the status and the amount. It takes positions in `debts`.
fn Books.concede(edit self, chosen: [Int], named: Text?, state: State) -> (Int, Money) {
  if Set.of(chosen).size < chosen.size { return (400, 0) }
  var after = copy self, amount = Money(0), is_refused = false, own_stays = Map<Int, Text>()
  for at in chosen {
    debt = @debts[at]
    if debt.open() == 0 or debt.dispute.reason == "already_charged" { is_refused = true }
    if debt.dispute.night is some(night) {
      id = (if state.stays.has(debt.stay else "") { debt.stay } else { named }) else return (400, 0)
      room = state.stays.get(id)?.night_on(night)?.room else return (400, 0)
      if after.paid.has((room, night)) and debt.accepted == 0 { is_refused = true }
      after.paid[(room, night)] = id
      own_stays[at] = id
    }

    amount += debt.open()
    after.debts[at].conceded += debt.open()
  }

  if is_refused { return (409, 0) }
  for at in own_stays.keys().sorted() { after.cover_second_room(@debts[at], own_stays[at], state) }
  self = after
  (200, amount)
}

// Only stays 0 and 1 have a second room, and both cost the same.
fn Books.cover_second_room(edit self, debt: Debt, own: Str, state: State) {
  id = match own {
    "0" => "1"
    "1" => "0"
    else => return
  }

  stay = state.stays.get(id) else return
  night = stay.night_on(debt.dispute.night else return) else return
  is_owed = stay.outcome is :stayed or night.date == stay.arrival()
  a_room_and_a_half: Money = if debt.currency == "EUR" { 22.5 } else { 225 }
  if is_owed
      and debt.accepted + debt.open() >= a_room_and_a_half
      and not @paid.has((night.room, night.date)) {
    @pay(night.room, night.date, id)
  }
}

// What the routes would refuse is left undone.
fn DeskChange.apply(self, edit state: State, books: Books) {
  (id, stay): (Few, Stay?) = match self {
    :ends(id, how) => {
      outcomes: [Outcome; 4] = [
        :stayed,
        :left_early(date(day(1))),
        :no_show,
        :cancelled(date(day(0))),
      ]
      (id, state.stays.get("{id}").map(it => Stay { ..it, outcome: outcomes[how] }))
    }
    :moves(id, room) => {
      var moved = state.stays.get("{id}") else return
      moved.change_room(date(day(2)), "{room}", none)
      (id, some(moved))
    }
    :deleted(id) => (id, none)
    :entered(id, room) => (id, some(visit(id, room)))
  }

  if books.paid.any(
    ((room, night), payee) => payee == "{id}" and stay?.night_on(night)?.room != room
  ) {
    return
  }

  match stay {
    some(it) => if not state.stays.has_conflict("{id}", it) { state.stays.put("{id}", it) }
    none => state.stays.remove("{id}")
  }
}

fn Books.check(self, state: State) {
  found = state.acceptances.all().keys().flat_map(month => state.balances(month))
  expect found.map(it => (it.id(), it.dispute, it.cover.credited, it.cover.conceded))
    == @debts.map(it => ((it.month, it.number), it.dispute, it.credited, it.conceded))
  expect Map.of_pairs(state.charges.all().map(row => (row.key(), row.value().stay))) == @paid
  expect found.all(it => it.open() >= 0)
  for currency in ["EUR", "MAD"] {
    reports = @reports.filter(it => it.currency == currency)
    expect reports.sum(it => it.total)
      == reports.sum(it => it.to_pay)
        + found.filter(it => it.currency == currency).sum(it => it.cover.conceded + it.open())
  }

  for shown in @reports {
    expect Report { ..state.report(shown.month, long_after), accepted: none } == shown
  }
}

test "credits and concessions follow the model, and the books always add up" (rounds: [Round; 4]) {
  var state = guesthouse(List.filled_by(4, id => visit(id, id))), books = Books {}
  for round in rounds {
    month = YearMonth { year: 2027, month: round.month + 1 }
    if not state.acceptances.has(month) {
      state.terms.put(date("2027-01-01"), Terms {
        ..usual_terms,
        ignore_up_to: Money([0, 0, 7, 45][round.ignore_up_to]),
      })

      var uploaded = statement_of(round.bills.map(bill => bill.line()))
      if round.is_in_dirhams { uploaded.currency = "MAD" }
      state.statements.put(month, uploaded)
      for blocker in state.report(month, long_after).blockers {
        uploaded.choose(blocker.line else panic("it has terms and rates"), [], none)
      }

      state.statements.put(month, uploaded)
      shown = state.report(month, long_after)
      expect (shown.answers else []) == books.accept(shown, uploaded.lines, state)
      accept(edit state, shown)
    }

    for change in round.changes { change.apply(edit state, books) }
    for (first, second, stay) in round.concessions {
      if books.debts.is_empty() { continue }
      its_month = books.debts[first * 5 % books.debts.size].month
      places =
        List.filled_by(books.debts.size, at => at).filter(at => books.debts[at].month == its_month)
      chosen = [some(first), second].filter_map(it => it.map(place => places[place % places.size]))
      (numbers, named) = (chosen.map(at => books.debts[at].number), stay.map(id => "{id}"))
      expected = books.concede(chosen, named, state)
      outcome = (200, state.concede(its_month, numbers, named, long_after)) catch error.Error(e) {
        (e.status, Money(0))
      }

      expect outcome == expected
    }

    books.check(state)
  }
}
