// The stored data, and the rules that every change to it follows.
import error
import time { Date, YearMonth }
import server/saved_state { Tx }
import server/store
import ./commission { Basis }
import ./contract { Versions }
import ./exchange { Rates }
import ./reconciliation { Reconciliation }
import ./register { Stays }
import ./report { Report }
import ./settlement { Charges }
import ./statement { Statement }

// Receptionists have role 0.
pub const owner_role = 1

pub type State {
  pub terms: Versions = store.Table(),
  pub rates: Rates = store.Table(),
  pub stays: Stays = store.Table(),
  pub statements: store.Table<YearMonth, Statement> = store.Table(),
  pub charges: Charges = store.Table(),
}

pub State is store.Tables

pub const database = saved_state.Database<State>.new()

pub fn State.reconcile(self, month: YearMonth, uploaded: Statement, today: Date) -> Reconciliation {
  basis = Basis { terms: @terms, rates: @rates, currency: uploaded.currency, month, today }
  reconciliation.reconcile(uploaded, basis, @stays, @charges)
}

pub fn State.report(self, month: YearMonth, today: Date) -> Report {
  claim if succeeds {
    result.to_pay + result.disputes.sum(it => it.amount) == result.total
  }

  uploaded = error.found(@statements.get(month))
  report.of(month, uploaded, @reconcile(month, uploaded, today))
}

pub State is saved_state.Stored {
  keeps_members = true

  // This runs after every change, whichever route made it. If a rule is broken, nothing is saved.
  fn rules(before: State, after: State, edit tx: Tx) {
    // A new table won't compile until it's listed here. Give it a rule, or write `name: _`.
    State { terms, rates: _, stays: _, statements: _, charges: _ } = after
    is_owner = tx.role >= owner_role

    owner_sets_terms = terms.all_changes(before.terms, (_, _, _) => is_owner)
    tx.guard_rule("only the owner sets the contract's terms", owner_sets_terms)
  }
}
