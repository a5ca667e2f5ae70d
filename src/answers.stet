// Finds the disputes that a statement's credits answer. What a credit answers was withheld, so it
// mustn't be deducted again.
import time { Date }
import ./dates { Span }
import ./disputes { Balance, DisputeId }
import ./links { Link }
import ./money { Money }
import ./register { Stays }
import ./report { Answer }
import ./reversals { Party }
import ./statement { Line }

// A line that's negative and isn't reversed. `amount` is what it gives back.
pub data Credit { line: Int, party: Party, span: Span?, amount: Money }

pub fn credits_in(lines: [Line], found: [Link], stays: Stays) -> List<Credit> {
  var credits = List<Credit>()
  for at, line in lines {
    if line.commission >= 0 or found[at].how is :reversed { continue }
    credits.push(Credit {
      line: at + 1,
      party: Party(line.reference, line.guest),
      span: if links.choice(line, stays) is none {
        line.span
      } else {
        line.chosen_span else line.span
      },
      amount: -line.commission,
    })
  }

  credits
}

fn Credit.is_for(self, night: Date?) -> Bool {
  span = @span else return true
  night is some(date) and span.arrival <= date < span.departure
}

// A party, and the positions of its disputes. Comparing names is slow, so it's done once for all of
// them.
type Holder { party: Party, positions: List<Int> }

fn holders_of(open: [Balance]) -> List<Holder> {
  List
    .filled_by(open.size, at => at)
    .group_by(at => (open[at].dispute.reference, open[at].dispute.guest))
    .map(((reference, guest), positions) => Holder { party: Party(reference, guest), positions })
}

// The positions of its party's disputes, in order.
fn Credit.candidates(self, holders: [Holder]) -> List<Int> {
  var positions = List<Int>()
  for holder in holders {
    if holder.party.is_same(@party) { positions.extend(holder.positions) }
  }

  positions.sorted()
}

// The credits go in order, and each takes the disputes in the order that they're given.
pub fn find(credits: [Credit], open: [Balance]) -> List<Answer> {
  holders = holders_of(open)
  var answers = List<Answer>(), taken = Map<DisputeId, Money>()
  for credit in credits {
    var left = credit.amount
    for at in credit.candidates(holders) {
      balance = open[at]
      if not credit.is_for(balance.dispute.night) { continue }
      amount = min(left, balance.open() - (taken.get(balance.id()) else 0))
      if amount <= 0 { continue }
      answers.push(Answer {
        line: credit.line,
        month: balance.month,
        number: balance.number,
        amount,
      })

      taken.get_or_insert(balance.id(), 0) += amount
      left -= amount
      if left == 0 { break }
    }
  }

  answers
}
