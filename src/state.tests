// These tests break each rule in `State.rules` on purpose. The routes never do, so nothing else
// would notice if a rule were weakened or removed.
import ./samples { booked, date, guesthouse, line, statement_of, usual_terms }

const receptionist_role = 0

// Returns whether the rules let someone in this role make this edit.
fn is_allowed(before: State, role: Int, make_edit: fn(edit State) fails error.Error) -> Bool {
  var after = copy before, tx = saved_state.fake_tx("someone", Moment.epoch(), role)
  make_edit(edit after)
  saved_state.run_rules(before, after, edit tx)
  tx.broken_rule is none
}

test "only the owner sets the contract's terms" {
  role = each(receptionist_role, owner_role)
  expect is_allowed(State {}, role, state => state.terms.put(date("2027-01-01"), usual_terms))
    == (role == owner_role)
}

test "only the owner changes or withdraws the terms" {
  (role, state) = (each(receptionist_role, owner_role), guesthouse([]))
  (from, dearer) = (date("2027-01-01"), contract.Terms { ..usual_terms, commission_percent: 20 })
  expect is_allowed(state, role, it => it.terms.put(from, dearer)) == (role == owner_role)
  expect is_allowed(state, role, it => it.terms.remove(from)) == (role == owner_role)
}

const january = YearMonth { year: 2027, month: 1 }

// January's statement bills the first of stay 0's two nights.
fn with_draft() -> State {
  var state = guesthouse([booked("1", "Ann Lee", "1", "2027-01-31", 2)])
  state.statements.put(january, statement_of([line("1", "Ann Lee", "2027-01-31", 1, 15)]))
  state
}

fn accept_january(edit state: State) {
  today = date("2027-02-05")
  state.accept(january, state.report(january, today).version, Signature {
    by: "owner",
    at: today.start_of_day(),
  })
}

test "only the owner accepts a reconciliation" {
  role = each(receptionist_role, owner_role)
  expect is_allowed(with_draft(), role, accept_january) == (role == owner_role)
}

test "what's been accepted and charged never changes" {
  var accepted = with_draft()
  accept_january(edit accepted)
  expect not is_allowed(accepted, owner_role, state => state.acceptances.remove(january))
  expect not is_allowed(
    accepted,
    owner_role,
    state => state.statements.put(january, statement_of([])),
  )
  expect not is_allowed(
    accepted,
    owner_role,
    state => state.charges.remove(("1", date("2027-01-31"))),
  )
}

test "an acceptance can't be signed again or lose its statement, nor a charge be moved" {
  var accepted = with_draft()
  accept_january(edit accepted)
  expect not is_allowed(accepted, owner_role, state => {
    _ = state.acceptances.update(january, it => { it.signature.by = "someone else" })
  })

  expect not is_allowed(accepted, owner_role, state => state.statements.remove(january))
  expect not is_allowed(accepted, owner_role, state => {
    state.charges.put(("1", date("2027-01-31")), Charge { stay: "other", month: january })
  })
}

test "a night that's been paid for keeps its room" {
  var accepted = with_draft()
  accept_january(edit accepted)
  (from, is_unpaid) = each(("2027-01-31", false), ("2027-02-01", true))
  expect is_unpaid == is_allowed(accepted, owner_role, state => {
    _ = state.stays.update("0", stay => stay.change_room(date(from), "2", none))
  })

  expect not is_allowed(accepted, owner_role, state => state.stays.remove("0"))
}

// The version is the one that the build before answers gave this report.
test "a credit that an earlier build accepted answers nothing, and its report keeps its version" {
  var state = guesthouse([booked("1", "Ann Lee", "1", "2027-01-10", 2)])
  today = date("2027-02-05")
  uploaded = statement_of([
    line("1", "Ann Lee", "2027-01-10", 3, 45),
    line("1", "Ann Lee", "2027-01-10", 3, -15),
  ])
  state.statements.put(january, uploaded)
  state.acceptances.insert(january, Acceptance {
    signature: Signature { by: "owner", at: today.start_of_day() },
    checked: state.reconcile(january, uploaded, today),
  })

  shown = state.report(january, today)
  expect shown.to_pay == 15 and shown.version == "e7f3b922d32c8d2984969dde7207f5a3"
  expect state.open_disputes().map(it => it.open()) == [15]
}
