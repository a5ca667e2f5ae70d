// Drafts the letter that tells the agency what's paid and what's disputed.
import ./report { Dispute, Report }

pub fn draft(shown: Report) -> Text {
  currency = shown.currency
  var letter = ""
  if shown.accepted is none {
    letter.add("DRAFT: the owner hasn't accepted this reconciliation yet.\n\n")
  }

  letter.add("""
    Subject: Commission statement for {shown.month}

    Dear Sir or Madam,

    We have checked your statement against our register.

    Statement total: {shown.total} {currency}
    Accepted: {shown.to_pay} {currency}
    Disputed: {shown.disputed} {currency}

    """)

  if not shown.disputes.is_empty() { letter.add("\nPlease withdraw the following charges.\n") }
  for of_line in shown.disputes.chunks_by(dispute => dispute.line) {
    letter.add("\n{heading(of_line[0])}\n")
    for dispute in of_line {
      letter.add("- {place(dispute)}{dispute.amount} {currency}. {dispute.explanation}\n")
    }
  }

  letter + "\nYours faithfully,\n{shown.accepted?.by else "(the owner)"}\n"
}

fn heading(dispute: Dispute) -> Text {
  var text = "Line {dispute.line}"
  if not dispute.reference.is_empty() { text.add(", booking {on_one_line(dispute.reference)}") }
  if not dispute.guest.is_empty() { text.add(", {on_one_line(dispute.guest)}") }
  text
}

fn place(dispute: Dispute) -> Text {
  night = dispute.night else return ""
  room = dispute.room else return "Night of {night}: "
  "Night of {night}, room {on_one_line(room)}: "
}

// A cell of the agency's file may have line breaks, which mustn't pass for the letter's own.
fn on_one_line(text: Str) -> Text {
  var line = ""
  for c in text.chars {
    line.push_char(if c.is_unsafe_to_print() or c.is_space() { ' ' } else { c })
  }

  line
}
