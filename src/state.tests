// These tests break each rule in `State.rules` on purpose. The routes never do, so nothing else
// would notice if a rule were weakened or removed.
import ./samples { date, usual_terms }

const receptionist_role = 0

// Returns whether the rules let someone in this role make this edit.
fn is_allowed(before: State, role: Int, make_edit: fn(edit State)) -> Bool {
  var after = copy before, tx = saved_state.fake_tx("someone", Moment.epoch(), role)
  make_edit(edit after)
  saved_state.run_rules(before, after, edit tx)
  tx.broken_rule is none
}

test "only the owner sets the contract's terms" {
  role = each(receptionist_role, owner_role)
  expect is_allowed(State {}, role, state => state.terms.put(date("2027-01-01"), usual_terms))
    == (role == owner_role)
}
