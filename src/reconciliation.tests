import time { YearMonth }
import ./money { Money }
import ./register { Stay }
import ./samples { booked, date, guesthouse, january, line, statement_of }
import ./state { State }

fn checked(state: State, lines: [Line]) -> Reconciliation {
  state.reconcile(january, statement_of(lines), date("2027-02-05"))
}

fn accepted(state: State, lines: [Line]) -> List<Money> {
  checked(state, lines).items.map(item => item.accepted)
}

test "a line that's repeated or overlaps another is paid once" {
  state = guesthouse([booked("1", "Ann Lee", "1", "2027-01-10", 3)])
  lines = [line("1", "Ann Lee", "2027-01-10", 2, 30), line("", "Lee, Anne", "2027-01-11", 2, 30)]
  expect accepted(state, lines) == [15, 15, 0, 15]
}

test "two rooms' lines take a room each, and a third is one too many" {
  state = guesthouse([
    booked("1", "Ann Lee", "1", "2027-01-10", 1),
    booked("1", "Ann Lee", "2", "2027-01-10", 1),
  ])
  expect accepted(state, List.filled(3, line("1", "Ann Lee", "2027-01-10", 1, 15))) == [15, 15, 0]
}

test "each night is converted at its own rate" {
  var state = guesthouse([booked("1", "Ann Lee", "1", "2027-01-10", 2)])
  state.rates.put(("EUR", date("2027-01-11")), 12)
  expect accepted(state, [line("1", "Ann Lee", "2027-01-10", 2, 27.5)]) == [15, 12.5]
}

test "a doubtful link, missing terms and a missing rate each hold it up, but a stranger doesn't" {
  var state = guesthouse([
    booked("", "Ann Lee", "1", "2027-01-10", 2),
    booked("2", "Bo Berg", "1", "2026-12-31", 2),
  ])
  state.rates.remove(("EUR", date("2027-01-01")))
  result = checked(state, [
    line("1", "Lee", "2027-01-10", 2, 30),
    line("2", "Bo Berg", "2026-12-31", 2, 30),
    line("3", "Cy Dow", "2027-01-20", 1, 15),
  ])
  expect result.blockers()
    == [:needs_link(1), :no_terms(date("2026-12-31")), :no_rate(date("2027-01-01"))]
  expect result.items.all(item => item.accepted == 0)
}

test "a room that's let again after a late cancellation is charged once" {
  cancelled = Stay {
    ..booked("1", "Ann Lee", "1", "2027-01-10", 1),
    outcome: :cancelled(date("2027-01-09")),
  }

  state = guesthouse([cancelled, booked("2", "Bo Berg", "1", "2027-01-10", 2)])
  lines = [line("1", "Ann Lee", "2027-01-10", 1, 15), line("2", "Bo Berg", "2027-01-10", 2, 30)]
  expect accepted(state, lines) == [15, 0, 15]
}

test "a night that isn't over is withheld, and doesn't hold up the rest" {
  state = guesthouse([booked("1", "Ann Lee", "1", "2027-02-04", 2)])
  lines = [line("1", "Ann Lee", "2027-02-04", 2, 30)]
  expect accepted(state, lines) == [15, 0] and checked(state, lines).blockers().is_empty()
}

test "a statement in dirhams needs no rate" {
  state = guesthouse([booked("1", "Ann Lee", "1", "2027-04-10", 2)])
  uploaded = Statement {
    ..statement_of([line("1", "Ann Lee", "2027-04-10", 2, 310)]),
    currency: "MAD",
  }

  result = state.reconcile(YearMonth { year: 2027, month: 4 }, uploaded, date("2027-05-05"))
  expect result.items.map(item => item.accepted) == [150, 150] and result.blockers().is_empty()
}

test "a family whose rooms are in different names is paid for, though its reference is mistyped" {
  state = guesthouse([
    booked("4021558", "Hans Weber", "1", "2027-01-10", 1),
    booked("4021558", "Greta Weber", "2", "2027-01-10", 1),
  ])
  amounts = each(List.filled(1, Money(30)), List.filled(2, Money(15)))
  lines = amounts.map(amount => line("4021553", "Hans Weber", "2027-01-10", 1, amount))
  expect accepted(state, lines) == [15, 15]
}
