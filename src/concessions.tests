// Concedes a line for several rooms, of which the desk had entered one at most. These use the
// guesthouse in autumn.tests.
import ./autumn { ann_in, day, for_ann, november, october, with_stays }
import ./money { Dirhams }
import ./register { Stay }
import ./samples { Few, long_after, upload_and_accept }
import ./state { State }
import ./statement { Line }

data DrawnRoom { grade: Few, is_cancelled: Bool }

test "a booking whose whole commission was conceded is paid nothing more" (
  rooms: [DrawnRoom; 4],
  length: Few,
  named: Few,
  was_entered: Bool,
) {
  nights = length + 1
  var stays = List<Stay>(), amounts = List<Money>()
  for at, it in rooms {
    var stay = ann_in("{at}", "10-10", nights, price: Dirhams(1080 * (1 + it.grade)))
    if it.is_cancelled and at != named {
      stay.outcome = :cancelled(day("09-01"))
    } else {
      amounts.push(Money(15 * (1 + it.grade) * nights))
    }

    stays.push(stay)
  }

  var state = with_stays([])
  if was_entered { state.stays.put("{named}", stays[named]) }
  whole = for_ann("10-10", nights, amounts.sum())
  first = upload_and_accept(edit state, october, [whole])
  if first.disputes.is_empty() { return }
  for at, stay in stays { state.stays.put("{at}", stay) }
  _ = state.concede(
    october,
    List.filled_by(first.disputes.size, at => at + 1),
    "{named}",
    long_after,
  )

  again = [whole] + amounts.map(commission => Line { ..whole, commission })
  expect upload_and_accept(edit state, november, again).to_pay == 0
}

// January is accepted with a line of one night for each amount, and then the stays are entered.
fn entered_late(amounts: [statement.LineAmount], stays: [Stay]) -> State {
  var state = with_stays([])
  _ = upload_and_accept(edit state, october, amounts.map(amount => for_ann("10-10", 1, amount)))
  for at, stay in stays { state.stays.put("{at}", stay) }
  state
}

// Concedes those disputes for the first stay, and returns the rooms that are then paid.
fn covered(state: State, numbers: [Int], on: Date = long_after) -> Text {
  var after = copy state
  _ = after.concede(october, numbers, "0", on)
  after.charges.all().keys().map(night => night.0).join(" ")
}

test "other rooms are covered in order of name, and each uses up its commission" {
  stays = [
    ann_in("z", "10-10", 1),
    ann_in("d", "10-10", 1, price: 0),
    ann_in("c", "10-10", 1),
    ann_in("b", "10-10", 1, price: 4320),
  ]
  (amount, rooms) = each(
    (15, "z"),
    (16, "d z"),
    (23, "c z"),
    (31, "c d z"),
    (45, "b z"),
    (90, "b c z"),
    (91, "b c d z"),
  )
  expect covered(entered_late([Money(amount)], stays), [1]) == rooms
}

test "no room is covered that's exempt, or another booking's" {
  other = each(
    Stay { ..ann_in("b", "10-10", 1), outcome: :cancelled(day("09-01")) },
    Stay { ..ann_in("b", "10-10", 1), reference: "2" },
    Stay { ..ann_in("b", "10-10", 1), reference: none },
  )
  expect covered(entered_late([30], [ann_in("a", "10-10", 1), other, ann_in("c", "10-10", 1)]), [1])
    == "a c"
}

test "a dispute's own room takes its commission first, even if it's exempt" {
  cancelled = Stay { ..ann_in("a", "10-10", 1), outcome: :cancelled(day("09-01")) }
  expect covered(entered_late([15], [cancelled, ann_in("b", "10-10", 1)]), [1]) == "a"
  expect covered(entered_late([30], [cancelled, ann_in("b", "10-10", 1)]), [1]) == "a b"
}

test "what was credited covers no room" {
  expect covered(
    entered_late(
      [45, -15],
      [ann_in("a", "10-10", 1), ann_in("b", "10-10", 1), ann_in("c", "10-10", 1)],
    ),
    [1],
  ) == "a b"
}

test "two stays in one room are covered as one room" {
  stays = [
    ann_in("a", "10-10", 1),
    Stay { ..ann_in("b", "10-10", 1), outcome: :no_show },
    ann_in("b", "10-10", 1),
    ann_in("c", "10-10", 1),
  ]
  expect covered(entered_late([45], stays), [1]) == "a b c"
}

test "the disputes' own rooms are marked first, and their order in the request doesn't matter" {
  var state = with_stays([ann_in("a", "10-10", 1, price: 0), ann_in("b", "10-10", 1, price: 0)])
  _ = upload_and_accept(edit state, october, [
    Line { ..for_ann("10-10", 1, 10), chosen_stays: ["0"] },
    Line { ..for_ann("10-10", 1, 20), chosen_stays: ["1"] },
  ])
  state.stays.put("2", ann_in("c", "10-10", 1))
  state.stays.put("3", ann_in("d", "10-10", 1, price: 2160))
  expect covered(state, each([1, 2], [2, 1])) == "a b c d"
}

test "covering a room takes terms and a fresh rate, but the night needn't be over" {
  var state = entered_late([30], [ann_in("a", "10-10", 1), ann_in("b", "10-10", 1)])
  expect covered(state, [1], day("10-10")) == "a b"
  expect covered(state, [1], day("10-09")) fails error.Error { status: 409, .. }
  if each(false, true) {
    state.terms.clear()
  } else {
    for it in day("10-03").through(day("10-10")) { state.rates.remove(("EUR", it)) }
  }

  expect covered(state, [1]) fails error.Error { status: 409, .. }
}
