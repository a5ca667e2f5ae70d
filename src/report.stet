// A reconciliation as the staff see it: the amount to pay, the disputes, and the workings.
import codec
import json { Json }
import sha256
import time { Date, YearMonth }
import ./commission { Due, Exemption }
import ./links { Link }
import ./money { Money }
import ./reconciliation { Blocker, Reconciliation }
import ./settlement { Item, StayNight }
import ./statement { Line, Statement }

pub data LineView {
  line: Int,
  reference: Text,
  guest: Text,
  check_in: Date?,
  check_out: Date?,
  commission: Money,
  link: Link,
}

// `due` is there if the contract charges for the night.
pub data ItemView {
  line: Int,
  night: Date?,
  stay: Text?,
  room: Text?,
  billed: Money,
  accepted: Money,
  due: Due?,
}

// `reason` is a code for programs, and `explanation` is for the agency.
pub data Dispute {
  line: Int,
  reference: Text,
  guest: Text,
  night: Date?,
  room: Text?,
  amount: Money,
  reason: Text,
  explanation: Text,
}

// The part of the credit on `line` that covers the dispute with that month and number.
pub data Answer { line: Int, month: YearMonth, number: Int, amount: Money }

pub data BlockerView { problem: Text, line: Int? = none, date: Date? = none }

// Who accepted a reconciliation, by name, and when.
pub data Signature { by: Text, at: Moment }

pub data Report is Json {
  month: YearMonth,
  accepted: Signature? = none,

  // A digest of what the report says, with which the owner accepts it.
  version: Text = "",
  currency: Text,
  total: Money,
  to_pay: Money,
  disputed: Money,

  // The part of the accepted amount that was let go. It's left out if there's none.
  ignored: Money? = none,

  // With no answers, these are left out, and so an earlier build's reports keep their versions.
  added_back: Money? = none,
  answers: List<Answer>? = none,
  blockers: List<BlockerView>,
  disputes: List<Dispute>,
  lines: List<LineView>,
  items: List<ItemView>,
}

pub fn Report.accepted_amount(self) -> Money { @to_pay - (@added_back else 0) }

// Whatever isn't paid is listed, under its own line and night.
spec fn lists_each_dispute(disputes: [Dispute], items: [Item]) -> Bool {
  every item in items {
    item.accepted == item.entry.billed or any listed in disputes {
      listed.line == item.entry.line
        and listed.night == night_of(item)
        and listed.amount == item.entry.billed - item.accepted
    }
  }
}

spec fn shows(shown: ItemView, item: Item) -> Bool {
  shown.line == item.entry.line
    and shown.billed == item.entry.billed
    and shown.accepted == item.accepted
    and match item.entry.subject {
      :night(night) => shown.night == some(night.date)
        and shown.stay == some(night.stay)
        and shown.room == some(night.room)
        and if night.ruling is :due(due) { shown.due == some(due) } else { shown.due is none }
      :unregistered(date) | :unlinked(date) => shown.night == some(date) and shown.due is none
      :not_a_night | :reversed => shown.night is none and shown.due is none
    }
}

pub fn of(
  month: YearMonth,
  uploaded: Statement,
  checked: Reconciliation,
  answers: [Answer],
) -> Report {
  claim result.total == uploaded.total
  claim result.to_pay == checked.items.sum(item => item.accepted) + answers.sum(it => it.amount)
  claim if answers.size == 0 {
    result.answers is none and result.added_back is none
  } else {
    result.answers is some(shown)
      and shown == answers
      and result.added_back is some(sum)
      and sum == answers.sum(it => it.amount)
  }

  claim match result.ignored {
    some(sum) => sum != 0 and sum == checked.items.sum(item => item.ignored)
    none => checked.items.sum(item => item.ignored) == 0
  }

  claim result.disputed == result.disputes.sum(it => it.amount)
  claim result.accepted_amount() + result.disputed == checked.items.sum(item => item.entry.billed)
  claim lists_each_dispute(result.disputes, checked.items)
  claim result.blockers.is_empty() == checked.is_complete()
  claim result.accepted is none and result.month == month and result.currency == uploaded.currency

  // The workings show each item as it is.
  claim result.items.size == checked.items.size
  claim every at, shown in result.items { shows(shown, checked.items[at]) }

  // The version covers all the rest of the report.
  claim result.version == digest(Report { ..result, version: "" })

  disputes = disputes_in(uploaded, checked.items, month)
  added_back = answers.sum(it => it.amount)
  ignored = checked.items.sum(item => item.ignored)
  var report = Report {
    month,
    currency: uploaded.currency,
    total: uploaded.total,
    to_pay: checked.items.sum(item => item.accepted) + added_back,
    disputed: disputes.sum(it => it.amount),
    ignored: if ignored == 0 { none } else { ignored },
    added_back: if answers.is_empty() { none } else { added_back },
    answers: if answers.is_empty() { none } else { copy answers },
    blockers: checked.blockers().map(blocker_view),
    disputes,
    lines: List.filled_by(
      uploaded.lines.size,
      at => line_view(at + 1, uploaded.lines[at], checked.links[at]),
    ),
    items: checked.items.map(item_view),
  }

  report.version = digest(report)
  report
}

fn digest(report: Report) -> Text { codec.hex(sha256.sha256(json.encode(report))[..16]) }

// In cents, and in order.
pub spec fn disputed_amounts(items: [Item]) -> [Int] {
  items
    .filter(item => item.is_disputed())
    .map(item => item.entry.billed.units - item.accepted.units)
}

pub fn disputes_in(uploaded: Statement, items: [Item], month: YearMonth) -> List<Dispute> {
  claim result.sum(it => it.amount)
    == items.sum(item => item.entry.billed) - items.sum(item => item.accepted)
  claim lists_each_dispute(result, items)
  claim result.map(it => it.amount.units) == disputed_amounts(items)

  var found = List<Dispute>()
  for item in items {
    if item.is_disputed() {
      found.push(dispute(item, uploaded.lines[item.entry.line - 1], month))
    }
  }

  found
}

fn dispute(item: Item, line: Line, month: YearMonth) -> Dispute {
  (reason, explanation) = why_disputed(item, month)
  Dispute {
    line: item.entry.line,
    reference: line.reference,
    guest: line.guest,
    night: night_of(item),
    room: stay_night(item)?.room,
    amount: Money(item.entry.billed) - item.accepted,
    reason,
    explanation,
  }
}

fn why_disputed(item: Item, month: YearMonth) -> (Text, Text) {
  if item.paid_in is some(paid_in) {
    place = if paid_in == month {
      "earlier on this statement"
    } else {
      "on the statement for {paid_in}"
    }

    return ("already_charged", "This room night was already charged {place}.")
  }

  match item.entry.subject {
    :reversed => panic("it's accepted as billed")
    :not_a_night => ("not_a_night", "This charge isn't for any night.")
    :unlinked(_) => ("no_matching_stay", "Our register has no stay that matches this booking.")
    :unregistered(_) =>
      ("not_in_register", "The booking in our register doesn't include this night.")
    :night(night) => match night.ruling {
      :exempt(exemption) => (exemption.name, explain(exemption))
      :not_over => ("not_over", "This night isn't over yet, so no commission is due.")
      :no_terms => ("no_terms", "We have no contract terms for this night.")
      :no_rate(day) => ("no_rate", "We have no exchange rate for {day}.")
      :due(due) => (
        "overcharged",
        "{item.entry.billed} was billed, but {due.percent}% of {due.price} MAD at a rate of {due.rate.text().without_trailing_zeros()} is {due.commission}.",
      )
    }
  }
}

table explain(exemption: Exemption) -> Str {
  :direct_booking    => "The guest booked with us directly."
  :added_at_desk     => "The guest added this night directly at our desk."
  :cancelled_in_time => "The booking was cancelled within the free cancellation period."
  :fee_waived        => "This night wasn't used, and we waived the fee for it."
  :cancelled         => "The booking was cancelled, and the cancellation fee doesn't cover this night."
  :no_show           => "The guest didn't come, and the no-show fee doesn't cover this night."
  :left_early        => "The guest left before this night, and no fee applies to it."
}

fn stay_night(item: Item) -> StayNight? {
  if item.entry.subject is :night(night) { night } else { none }
}

pub fn night_of(item: Item) -> Date? {
  match item.entry.subject {
    :night(night) => night.date
    :unregistered(date) | :unlinked(date) => date
    :not_a_night | :reversed => none
  }
}

fn item_view(item: Item) -> ItemView {
  night = stay_night(item)
  ItemView {
    line: item.entry.line,
    night: night_of(item),
    stay: night?.stay,
    room: night?.room,
    billed: item.entry.billed,
    accepted: item.accepted,
    due: if night?.ruling is some(:due(due)) { due } else { none },
  }
}

fn line_view(number: Int, line: Line, link: Link) -> LineView {
  LineView {
    line: number,
    reference: line.reference,
    guest: line.guest,
    check_in: line.span?.arrival,
    check_out: line.span?.departure,
    commission: line.commission,
    link,
  }
}

fn blocker_view(blocker: Blocker) -> BlockerView {
  match blocker {
    :needs_link(line) => BlockerView { problem: "needs_link", line }
    :no_terms(date) => BlockerView { problem: "no_terms", date }
    :no_rate(date) => BlockerView { problem: "no_rate", date }
  }
}
