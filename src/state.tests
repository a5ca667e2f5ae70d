// These tests break each rule in `State.rules` on purpose. The routes never do, so nothing else
// would notice if a rule were weakened or removed.
import ./samples {
  accept, booked, date, february, guesthouse, january, line, long_after, signed_on, statement_of,
  usual_terms,
}
import ./statement { Line }

const receptionist_role = 0

// Returns whether the rules let someone in this role make this edit.
fn is_allowed(before: State, role: Int, make_edit: fn(edit State) fails error.Error) -> Bool {
  var after = copy before, tx = saved_state.fake_tx("someone", Moment.epoch(), role)
  make_edit(edit after)
  saved_state.run_rules(before, after, edit tx)
  tx.broken_rule is none
}

test "only the owner sets the contract's terms" {
  role = each(receptionist_role, owner_role)
  expect is_allowed(State {}, role, state => state.terms.put(date("2027-01-01"), usual_terms))
    == (role == owner_role)
}

test "only the owner changes or withdraws the terms" {
  (role, state) = (each(receptionist_role, owner_role), guesthouse([]))
  (from, dearer) = (date("2027-01-01"), contract.Terms { ..usual_terms, commission_percent: 20 })
  expect is_allowed(state, role, it => it.terms.put(from, dearer)) == (role == owner_role)
  expect is_allowed(state, role, it => it.terms.remove(from)) == (role == owner_role)
}

// January's statement bills the first of stay 0's two nights.
fn with_draft() -> State {
  var state = guesthouse([booked("1", "Ann Lee", "1", "2027-01-31", 2)])
  state.statements.put(january, statement_of([line("1", "Ann Lee", "2027-01-31", 1, 15)]))
  state
}

fn accept_january(edit state: State) {
  shown = state.report(january, long_after)
  accept(edit state, shown)
}

test "only the owner accepts a reconciliation" {
  role = each(receptionist_role, owner_role)
  expect is_allowed(with_draft(), role, accept_january) == (role == owner_role)
}

test "what's been accepted and charged never changes" {
  var accepted = with_draft()
  accept_january(edit accepted)
  expect not is_allowed(accepted, owner_role, state => state.acceptances.remove(january))
  expect not is_allowed(
    accepted,
    owner_role,
    state => state.statements.put(january, statement_of([])),
  )
  expect not is_allowed(
    accepted,
    owner_role,
    state => state.charges.remove(("1", date("2027-01-31"))),
  )
}

test "an acceptance can't be signed again or lose its statement, nor a charge be moved" {
  var accepted = with_draft()
  accept_january(edit accepted)
  expect not is_allowed(accepted, owner_role, state => {
    _ = state.acceptances.update(january, it => { it.signature.by = "someone else" })
  })

  expect not is_allowed(accepted, owner_role, state => state.statements.remove(january))
  expect not is_allowed(accepted, owner_role, state => {
    state.charges.put(("1", date("2027-01-31")), Charge { stay: "other", month: january })
  })
}

test "a night that's been paid for keeps its room" {
  var accepted = with_draft()
  accept_january(edit accepted)
  (from, is_unpaid) = each(("2027-01-31", false), ("2027-02-01", true))
  expect is_unpaid == is_allowed(accepted, owner_role, state => {
    _ = state.stays.update("0", stay => stay.change_room(date(from), "2", none))
  })

  expect not is_allowed(accepted, owner_role, state => state.stays.remove("0"))
}

// The version is the one that the build before answers gave this report.
test "a credit that an earlier build accepted answers nothing, and its report keeps its version" {
  var state = guesthouse([booked("1", "Ann Lee", "1", "2027-01-10", 2)])
  uploaded = statement_of([
    line("1", "Ann Lee", "2027-01-10", 3, 45),
    line("1", "Ann Lee", "2027-01-10", 3, -15),
  ])
  state.statements.put(january, uploaded)
  state.acceptances.insert(january, Acceptance {
    signature: signed_on(long_after),
    checked: state.reconcile(january, uploaded, long_after),
  })

  shown = state.report(january, long_after)
  expect shown.to_pay == 15 and shown.version == "e7f3b922d32c8d2984969dde7207f5a3"
  expect state.open_disputes().map(it => it.open()) == [15]
}

// January's dispute 1 is 15.00, for a charge with no night.
fn with_dispute() -> State {
  var state = guesthouse([booked("1", "Ann Lee", "1", "2027-01-10", 2)])
  state.statements.put(january, statement_of([
    line("1", "Ann Lee", "2027-01-10", 2, 30),
    Line { reference: "1", guest: "Ann Lee", span: none, commission: 15 },
  ]))
  accept_january(edit state)
  state
}

test "only the owner concedes a dispute" {
  role = each(receptionist_role, owner_role)
  expect is_allowed(with_dispute(), role, state => {
    _ = state.concede(january, [1], none, long_after)
  }) == (role == owner_role)
}

test "a concession can't be taken back, nor be for more than its dispute" {
  var state = with_dispute()
  _ = state.concede(january, [1], none, long_after)
  expect not is_allowed(state, owner_role, it => it.covers.remove((january, 1)))
  for conceded in [Money(14), 16] {
    expect not is_allowed(state, owner_role, it => it.covers.put((january, 1), Cover { conceded }))
  }
}

test "what's credited is what was added back, in the same currency" {
  (currency, added_back, credited, is_right) = each(
    ("EUR", 10, 10, true),
    ("EUR", 10, 0, false),
    ("EUR", 0, 10, false),
    ("EUR", 16, 16, false),
    ("MAD", 10, 10, false),
  )
  uploaded = Statement { ..statement_of([line("1", "Ann Lee", "2027-01-10", 2, -20)]), currency }
  answer = Answer { line: 1, month: january, number: 1, amount: Money(added_back) }
  expect is_right == is_allowed(with_dispute(), owner_role, state => {
    state.statements.put(february, uploaded)
    state.acceptances.insert(february, Acceptance {
      signature: signed_on(long_after),
      checked: state.reconcile(february, uploaded, long_after),
      answers: if added_back > 0 { [answer] } else { [] },
    })

    if credited > 0 {
      state.covers.put((january, 1), Cover { credited: Money(credited) })
    }
  })
}
