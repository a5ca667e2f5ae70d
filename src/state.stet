// The stored data, and the rules that every change to it follows.
import error
import time { Date, YearMonth }
import server/saved_state { Tx }
import server/store
import ./answers
import ./commission { Basis }
import ./concessions { Payment }
import ./contract { Versions }
import ./disputes { Balance, Cover, Covers, DisputeId, CurrencyTotals }
import ./exchange { Rates }
import ./ledger { Ledger, pay_for_no_extra_room }
import ./money { Money }
import ./reconciliation { Reconciliation }
import ./records { Records }
import ./register { Stay, Stays }
import ./report { Answer, Report, Signature }
import ./settlement { Charge, Charges }
import ./statement { Statement }
import ./trips { Trips }

// Receptionists have role 0.
pub const owner_role = 1

// A reconciliation as it was when the owner accepted it.
pub data Acceptance { signature: Signature, checked: Reconciliation, answers: List<Answer> = [] }

pub type State {
  pub terms: Versions = store.Table(),
  pub rates: Rates = store.Table(),
  pub stays: Stays = store.Table(),
  pub statements: store.Table<YearMonth, Statement> = store.Table(),

  // Only `accept` and `concede` write these.
  pub readonly acceptances: store.Table<YearMonth, Acceptance> = store.Table(),
  pub readonly charges: Charges = store.Table(),
  pub readonly covers: Covers = store.Table(),
}

pub State is store.Tables

pub fn State.new() -> State { State {} }

pub const database = saved_state.Database<State>.new()

fn State.basis(self, month: YearMonth, uploaded: Statement, today: Date) -> Basis {
  Basis {
    terms: @terms,
    rates: @rates,
    trips: Trips(uploaded.lines, @stays),
    currency: uploaded.currency,
    month,
    today,
  }
}

fn State.records(self, trips: Trips) -> Records {
  Records { terms: @terms, stays: @stays, trips, charges: @charges }
}

pub fn State.reconcile(self, month: YearMonth, uploaded: Statement, today: Date) -> Reconciliation {
  claim result == reconciliation.reconcile(
    uploaded,
    @basis(month, uploaded, today),
    @stays,
    Ledger(uploaded.lines, @records(Trips(uploaded.lines, @stays))),
  )
  claim if @has_no_gaps() {
    pay_for_no_extra_room(result.items, @records(Trips(uploaded.lines, @stays)))
  }

  basis = @basis(month, uploaded, today)
  ledger = Ledger(uploaded.lines, @records(basis.trips))
  reconciliation.reconcile(uploaded, basis, @stays, ledger)
}

// What the draft's credits answer: what's open in its currency, and then its own disputes.
fn State.answers(
  self,
  month: YearMonth,
  uploaded: Statement,
  checked: Reconciliation,
) -> List<Answer> {
  claim every answer in result { answer.amount > 0 }

  // No line adds back more than it credits.
  claim every number: Int {
    answers.added_back_by(result, number)
      <= answers.credit_on(uploaded.lines, checked.links, number)
  }

  // They take no more of a dispute than is open, and only in the statement's currency.
  claim every id: DisputeId {
    taken = disputes.answered(result, id)
    taken == 0
      or (0 < taken <= @open_on(id)
        and @acceptances.row(id.0) is not none
        and @statements.row(id.0)?.currency == some(uploaded.currency))
      or (id.0 == month
        and 0 < taken <= disputes.amount_of(checked.items, id.1) - disputes.covered(@covers, id))
  }

  credits = answers.credits_in(uploaded.lines, checked.links, @stays)
  if credits.is_empty() { return [] }
  earlier = @open_disputes().filter(it => it.currency == uploaded.currency)
  answers.find(credits, earlier + disputes.balances(month, uploaded, checked.items, @covers))
}

fn State.draft(self, month: YearMonth, uploaded: Statement, today: Date) -> Report {
  checked = @reconcile(month, uploaded, today)
  report.of(month, uploaded, checked, @answers(month, uploaded, checked))
}

pub fn State.report(self, month: YearMonth, today: Date) -> Report {
  claim if succeeds {
    result.accepted_amount() + result.disputes.sum(it => it.amount) == result.total
  }

  // A draft follows the data as they are now, and an accepted report shows only what was saved.
  claim fails == (@statements.row(month) is none)
  claim if succeeds and @statements.row(month) is some(uploaded) {
    result == match @acceptances.row(month) {
      some(saved) => Report {
        ..report.of(month, uploaded, saved.checked, saved.answers),
        accepted: saved.signature,
      }
      none => @draft(month, uploaded, today)
    }
  }

  uploaded = error.found(@statements.get(month))
  acceptance = @acceptances.get(month) else return @draft(month, uploaded, today)
  if acceptance.checked.items.sum(item => item.entry.billed) != uploaded.total {
    panic("an accepted statement never changes")
  }

  Report {
    ..report.of(month, uploaded, acceptance.checked, acceptance.answers),
    accepted: acceptance.signature,
  }
}

// The month's disputes as they stand now. It has none until its statement is accepted.
pub fn State.balances(self, month: YearMonth) -> List<Balance> {
  claim every at, balance in result { balance.id() == (month, at + 1) and @has_balance(balance) }
  claim if @acceptances.row(month) is some(acceptance) {
    result.size == report.disputed_amounts(acceptance.checked.items).size
  }

  acceptance = @acceptances.get(month) else return []
  uploaded = @statements.get(month) else panic("an accepted statement is kept")
  disputes.balances(month, uploaded, acceptance.checked.items, @covers)
}

// By month and number.
pub fn State.open_disputes(self) -> List<Balance> {
  claim every balance in result { @has_balance(balance) and balance.left() > 0 }

  @acceptances.all().keys().flat_map(month => @balances(month).filter(it => it.open() > 0))
}

pub fn State.check_is_draft(self, month: YearMonth) {
  if @acceptances.has(month) {
    fail error.conflict("this statement has been accepted", code: "already_accepted")
  }
}

// Fixes the reconciliation for good, if it's still the one with that version. It marks the nights
// that it pays for as charged, and what its credits answer as credited.
pub fn State.accept(edit self, month: YearMonth, version: Str, signature: Signature) {
  // No night that it pays for was charged before, and each of them is now.
  claim if succeeds {
    @acceptances.row(month) is some(acceptance)
      and settlement.pays_each_night_once(acceptance.checked.items, old @charges)
      and every item in acceptance.checked.items {
        item.pays_only_what_is_due()
          and if item.pays_for() is some(night) { @charges.row(night) is not none }
      }
  }

  claim every night: settlement.RoomNight {
    if (old @charges).row(night) is some(charge) { @charges.row(night) == some(charge) }
  }

  // No other night is charged, and each charge names this month and the stay that was paid for.
  claim every night: settlement.RoomNight {
    if succeeds and (old @charges).row(night) is none and @charges.row(night) is some(charge) {
      charge.month == month
        and @acceptances.row(month) is some(acceptance)
        and any item in acceptance.checked.items { item.makes_charge(night, charge.stay) }
    }
  }

  // It goes through just when the draft has that version and no blockers, and that draft is saved.
  claim match (old @statements).row(month) {
    some(uploaded) if (old @acceptances).row(month) is none => {
      checked = (old self).reconcile(month, uploaded, time.date(signature.at))
      answered = (old self).answers(month, uploaded, checked)
      seen = report.of(month, uploaded, checked, answered)
      succeeds == (seen.version == version and seen.blockers.size == 0)
        and if succeeds {
          @acceptances.row(month) == some(Acceptance { signature, checked, answers: answered })
        }
    }
    else => fails
  }

  // Each dispute is credited with just what the answers add back for it, and nothing is conceded.
  claim every id: DisputeId {
    (was, now) = (disputes.cover_of(old @covers, id), disputes.cover_of(@covers, id))
    if succeeds and @acceptances.row(month) is some(acceptance) {
      now.credited.units == was.credited.units + disputes.answered(acceptance.answers, id)
        and now.conceded == was.conceded
    }
  }

  claim if (old self).covers_no_more_than_disputed() { @covers_no_more_than_disputed() }
  claim @acceptances.differs_only_at(old @acceptances, month)
  claim identical(self, State {
    ..old self,
    acceptances: @acceptances,
    charges: @charges,
    covers: @covers,
  })

  claim if fails { identical(self, old self) }

  @check_is_draft(month)
  uploaded = error.found(@statements.get(month))
  checked = @reconcile(month, uploaded, time.date(signature.at))
  answered = @answers(month, uploaded, checked)
  draft = report.of(month, uploaded, checked, answered)
  if not draft.blockers.is_empty() {
    fail error.conflict("the report's blockers have to be cleared first", code: "blocked")
  }

  if draft.version != version {
    fail error.conflict("the report has changed, so look at it again", code: "report_changed")
  }

  for done, item in checked.items {
    invariant every night: settlement.RoomNight {
      if (old @charges).row(night) is none and @charges.row(night) is some(charge) {
        charge.month == month
          and any i in 0..done { checked.items[i].makes_charge(night, charge.stay) }
      }
    }

    if item.accepted > 0 and item.entry.subject is :night(night) {
      @charges.insert((night.room, night.date), Charge { stay: night.stay, month })
    }
  }

  prove every number: Int { disputes.amount_of(checked.items, number) >= 0 }
  disputes.credit(edit @covers, answered)
  @acceptances.insert(month, Acceptance { signature, checked, answers: answered })
}

// Closes the month's disputes that have these numbers, and marks their nights as charged. `named`
// is the stay for those that have none. Returns the amount to pay.
pub fn State.concede(
  edit self,
  month: YearMonth,
  numbers: [Int],
  named: Text?,
  today: Date,
) -> Money {
  // It pays just what was open on those disputes, closes them, and leaves the others alone.
  claim if succeeds {
    result.units == numbers.sum(number => (old self).open_on((month, number)))
  }

  claim if succeeds { numbers.all_distinct(number => number) }
  claim every id: DisputeId {
    (was, now) = (disputes.cover_of(old @covers, id), disputes.cover_of(@covers, id))
    if succeeds and id.0 == month and numbers.has(id.1) {
      (old self).open_on(id) > 0 and @open_on(id) == 0 and now.credited == was.credited
    } else {
      now == was
    }
  }

  // It pays for its disputes' own rooms, and maybe others that their bookings owe on those dates.
  // No night that it pays for was charged before. Each of them is now, and no other.
  claim if succeeds {
    @acceptances.row(month) is some(acceptance)
      and @statements.row(month) is some(uploaded)
      and any own: List<Payment> {
        chosen =
          concessions.numbered(numbers, acceptance.checked.items.filter(item => item.is_disputed()))
        concessions.are_first_payments(own, chosen, named, @stays, old @charges)
          and any others: List<Payment> {
            concessions.are_other_rooms(
              others,
              chosen,
              named,
              (old self).records(Trips(uploaded.lines, @stays)),
            )
              and concessions.are_new(others, own, old @charges)
              and concessions.marks(own + others, month, old @charges, @charges)
          }
      }
  }

  claim every night: settlement.RoomNight {
    if (old @charges).row(night) is some(charge) { @charges.row(night) == some(charge) }
  }

  claim if (old self).covers_no_more_than_disputed() { @covers_no_more_than_disputed() }
  claim identical(self, State { ..old self, charges: @charges, covers: @covers })
  claim if fails { identical(self, old self) }

  uploaded = error.found(@statements.get(month))
  acceptance = @acceptances.get(month)
    else fail error.conflict("this statement hasn't been accepted", code: "not_accepted")
  balances = @balances(month)
  disputed = acceptance.checked.items.filter(item => item.is_disputed())
  own = concessions.payments(numbers, named, balances, disputed, @stays, @charges)
  chosen = numbers.sorted().map(number => {
    (disputed[number - 1], balances[number - 1].open() + disputed[number - 1].accepted)
  })

  basis = @basis(month, uploaded, today)
  others = concessions.other_rooms(chosen, own, named, basis, @records(basis.trips))
  prove every (item, _) in chosen { concessions.numbered(numbers, disputed).has(item) }

  prove concessions.are_other_rooms(
    others,
    concessions.numbered(numbers, disputed),
    named,
    @records(basis.trips),
  )

  concessions.mark(edit @charges, own + others, month)
  disputes.concede(edit @covers, numbers.map(number => balances[number - 1]))
}

// Whether each of the stay's nights that has been paid for is still its night, in the same room.
fn keeps_paid_nights(charges: Charges, id: Str, old_stay: Stay, new_stay: Stay?) -> Bool {
  old_stay.nights.all(night => {
    charges.get((night.room, night.date))?.stay != id
      or new_stay?.night_on(night.date)?.room == night.room
  })
}

// No dispute is covered for more than its amount. And in each currency, the accepted statements'
// totals are their amounts to pay, plus what's conceded, plus what's open.
fn State.disputes_add_up(self) -> Bool {
  var unexplained: CurrencyTotals = Map()
  for row in @acceptances.all() {
    (acceptance, balances) = (row.value(), @balances(row.key()))
    uploaded = @statements.get(row.key()) else return false
    if balances.any(it => it.open() < 0) { return false }
    to_pay =
      acceptance.checked.items.sum(it => it.accepted) + acceptance.answers.sum(it => it.amount)
    unexplained.get_or_insert(uploaded.currency, 0) += uploaded.total
      - to_pay
      - balances.sum(it => it.cover.conceded + it.open())
  }

  unexplained.all((_, amount) => amount == 0)
}

// Each night that an accepted statement pays for is charged to that statement.
pub spec fn State.charges_what_was_paid(self) -> Bool {
  every month: YearMonth {
    if @acceptances.row(month) is some(acceptance) {
      every item in acceptance.checked.items {
        if item.pays_for() is some(night) { @charges.row(night)?.month == some(month) }
      }
    }
  }
}

// What's open on a dispute, in cents.
pub spec fn State.open_on(self, id: DisputeId) -> Int {
  amount = match @acceptances.row(id.0) {
    some(acceptance) => disputes.amount_of(acceptance.checked.items, id.1)
    none => 0
  }

  amount - disputes.covered(@covers, id)
}

pub spec fn State.covers_no_more_than_disputed(self) -> Bool {
  every id: DisputeId { @open_on(id) >= 0 }
}

// It says what's saved of an accepted dispute.
pub spec fn State.has_balance(self, balance: Balance) -> Bool {
  @acceptances.row(balance.month) is not none
    and @statements.row(balance.month)?.currency == some(balance.currency)
    and balance.cover == disputes.cover_of(@covers, balance.id())
    and balance.left() == @open_on(balance.id())
}

// A night is looked up by how many days it is after the arrival, which a gap would throw out.
pub spec fn State.has_no_gaps(self) -> Bool { register.have_no_gaps(@stays) }

// `State.rules` proves that every change keeps these true.
pub proof fn new_state_is_valid() {
  claim State {}.charges_what_was_paid() and State {}.has_no_gaps()
  claim State {}.covers_no_more_than_disputed()
}

pub proof fn no_two_statements_pay_for_a_night(state: State, one: YearMonth, other: YearMonth) {
  require state.charges_what_was_paid(), one != other

  claim if state.acceptances.row(one) is some(first)
      and state.acceptances.row(other) is some(second) {
    every a in first.checked.items {
      every b in second.checked.items { a.pays_for() is none or a.pays_for() != b.pays_for() }
    }
  }
}

pub State is saved_state.Stored {
  keeps_members = true

  // This runs after every change, whichever route made it. If a rule is broken, nothing is saved.
  fn rules(before: State, after: State, edit tx: Tx) {
    // A new table won't compile until it's listed here. Give it a rule, or write `name: _`.
    State { terms, rates: _, stays, statements, acceptances, charges, covers } = after
    is_owner = tx.role >= owner_role

    owner_sets_terms = terms.all_changes(before.terms, (_, _, _) => is_owner)
    kept_owner_sets_terms =
      tx.keeps_rule("only the owner sets the contract's terms", owner_sets_terms)
    proved require kept_owner_sets_terms

    owner_accepts = acceptances.all_changes(before.acceptances, (_, _, _) => is_owner)
    kept_owner_accepts = tx.keeps_rule("only the owner accepts a reconciliation", owner_accepts)
    proved require kept_owner_accepts

    accepted_is_final = acceptances.all_old_rows(before.acceptances, _ => false)
      and statements.all_changes(
        before.statements,
        (month, _, _) => not before.acceptances.has(month),
      )
    kept_accepted_is_final = tx.keeps_rule("what's been accepted never changes", accepted_is_final)
    proved require kept_accepted_is_final

    charged_once = charges.all_old_rows(before.charges, _ => false)
    kept_charged_once = tx.keeps_rule("a charged room night stays charged", charged_once)
    proved require kept_charged_once

    owner_closes = covers.all_changes(before.covers, (_, _, _) => is_owner)
    kept_owner_closes = tx.keeps_rule("only the owner closes a dispute", owner_closes)
    proved require kept_owner_closes

    covered_for_good = covers.all_changes(before.covers, (_, old_cover, new_cover) => {
      (was, now) = (old_cover else Cover {}, new_cover else Cover {})
      was.credited <= now.credited and was.conceded <= now.conceded
    })

    tx.guard_rule("what's been credited or conceded stays so", covered_for_good)

    // This reads every dispute, so it's left to the changes that cover one.
    covers_nothing = covers.all_changes(before.covers, (_, _, _) => false)
      and acceptances.all_new_values(before.acceptances, it => it.answers.size, count => count == 0)
    tx.guard_rule("the disputes add up", covers_nothing or after.disputes_add_up())

    // Otherwise the same guest's night could be charged again under another room.
    paid_nights_stay = stays.all_changes(before.stays, (id, old_stay, new_stay) => {
      keeps_paid_nights(charges, id, old_stay else return true, new_stay)
    })

    // The routes leave this refusal to the rule, so it's checked and not proved.
    tx.guard_rule(
      "a night that's been paid for keeps its room",
      paid_nights_stay,
      message: "Commission has been paid on one of those nights, so it can't be moved or deleted.",
    )

    if not tx.skips_proof {
      proved require if before.charges_what_was_paid() { after.charges_what_was_paid() }
      proved require if before.has_no_gaps() { after.has_no_gaps() }
      proved require if before.covers_no_more_than_disputed() {
        after.covers_no_more_than_disputed()
      }
    }
  }
}
