// Drafts the letters that tell the agency what's paid, what's disputed and what's still open.
import ./disputes { Balance, CurrencyTotals }
import ./report { Dispute, Report }

pub fn draft(shown: Report) -> Text {
  currency = shown.currency
  var letter = ""
  if shown.accepted is none {
    letter.add("DRAFT: the owner hasn't accepted this reconciliation yet.\n\n")
  }

  letter.add("""
    Subject: Commission statement for {shown.month}

    Dear Sir or Madam,

    We have checked your statement against our register.

    Statement total: {shown.total} {currency}
    Accepted: {shown.accepted_amount()} {currency}
    Disputed: {shown.disputed} {currency}

    """)

  if shown.added_back is some(added_back) {
    letter.add("Added back: {added_back} {currency}\nTo pay: {shown.to_pay} {currency}\n")
    letter.add("\nThese credits answer amounts that we withheld, so we don't deduct them again.\n")
    letter.add(answers_in(shown))
  }

  left = unanswered(shown)
  if not left.is_empty() { letter.add("\nPlease withdraw the following charges.\n") }
  letter.add(listing(left, currency))
  letter + "\nYours faithfully,\n{shown.accepted?.by else "(the owner)"}\n"
}

// Each answer under its credit's line.
fn answers_in(shown: Report) -> Text {
  var text = ""
  for of_line in (shown.answers else []).chunks_by(answer => answer.line) {
    credit = shown.lines[of_line[0].line - 1]
    text.add("\n{heading(credit.line, credit.reference, credit.guest)}\n")
    for answer in of_line {
      dispute = "dispute {answer.number} on the statement for {answer.month}"
      text.add("- {answer.amount} {shown.currency} for {dispute}.\n")
    }
  }

  text
}

// What the statement's own credits leave of its disputes. Later credits and concessions don't
// count, since an accepted letter never changes.
fn unanswered(shown: Report) -> List<Dispute> {
  var left = copy shown.disputes
  for answer in shown.answers else [] {
    if answer.month == shown.month { left[answer.number - 1].amount -= answer.amount }
  }

  left.filter(dispute => dispute.amount > 0)
}

// It takes the open disputes, by month and number.
pub fn reminder(open: [Balance]) -> Text {
  var letter = "Subject: Open commission disputes\n\nDear Sir or Madam,\n\n"
  var totals: CurrencyTotals = Map()
  letter.add(
    if open.is_empty() {
      "None of our disputes is open.\n"
    } else {
      "These disputes are still open. Please credit the amounts below.\n\n"
    }
  )

  for balance in open { disputes.add_open(edit totals, balance) }
  for currency, amount in totals { letter.add("Total open: {amount} {currency}\n") }
  for of_month in open.chunks_by(balance => balance.month) {
    letter.add("\nStatement for {of_month[0].month}\n")
    left = of_month.map(balance => Dispute { ..balance.dispute, amount: balance.open() })
    letter.add(listing(left, of_month[0].currency))
  }

  letter + "\nYours faithfully,\n(the owner)\n"
}

// Each dispute under its line.
fn listing(listed: [Dispute], currency: Str) -> Text {
  var text = ""
  for of_line in listed.chunks_by(dispute => dispute.line) {
    first = of_line[0]
    text.add("\n{heading(first.line, first.reference, first.guest)}\n")
    for dispute in of_line {
      text.add("- {place(dispute)}{dispute.amount} {currency}. {dispute.explanation}\n")
    }
  }

  text
}

fn heading(line: Int, reference: Str, guest: Str) -> Text {
  var text = "Line {line}"
  if not reference.is_empty() { text.add(", booking {on_one_line(reference)}") }
  if not guest.is_empty() { text.add(", {on_one_line(guest)}") }
  text
}

fn place(dispute: Dispute) -> Text {
  night = dispute.night else return ""
  room = dispute.room else return "Night of {night}: "
  "Night of {night}, room {on_one_line(room)}: "
}

// A cell of the agency's file may have line breaks, which mustn't pass for the letter's own.
fn on_one_line(text: Str) -> Text {
  var line = ""
  for c in text.chars {
    line.push_char(if c.is_unsafe_to_print() or c.is_space() { ' ' } else { c })
  }

  line
}
