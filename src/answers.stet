// Finds the disputes that a statement's credits answer. What a credit answers was withheld, so it
// mustn't be deducted again.
import time { Date }
import ./dates { Span }
import ./disputes { Balance, DisputeId }
import ./links { Link }
import ./money { Money }
import ./register { Stays }
import ./report { Answer }
import ./reversals { Party }
import ./statement { Line }

// A line that's negative and isn't reversed. `amount` is what it gives back.
pub data Credit { line: Int, party: Party, span: Span?, amount: Money }

pub fn credits_in(lines: [Line], found: [Link], stays: Stays) -> List<Credit> {
  claim every credit in result { credit.amount > 0 }
  claim every number: Int {
    credited_by(result, number) == credit_on(lines, found, number)
  }

  var credits = List<Credit>()
  for at, line in lines {
    if line.commission >= 0 or found[at].how is :reversed { continue }
    credits.push(Credit {
      line: at + 1,
      party: Party(line.reference, line.guest),
      span: links.judged_span(line, stays),
      amount: -line.commission,
    })
  }

  credits
}

fn Credit.is_for(self, night: Date?) -> Bool {
  span = @span else return true
  night is some(date) and span.arrival <= date < span.departure
}

// A party, and the positions of its disputes. Comparing names is slow, so it's done once for all of
// them.
type Holder { party: Party, positions: List<Int> }

fn holders_of(open: [Balance]) -> List<Holder> {
  List
    .filled_by(open.size, at => at)
    .group_by(at => (open[at].dispute.reference, open[at].dispute.guest))
    .map(((reference, guest), positions) => Holder { party: Party(reference, guest), positions })
}

// The positions of its party's disputes, in order.
fn Credit.candidates(self, holders: [Holder]) -> List<Int> {
  var positions = List<Int>()
  for holder in holders {
    if holder.party.is_same(@party) { positions.extend(holder.positions) }
  }

  positions.sorted()
}

// The credits go in order, and each takes the disputes in the order that they're given.
pub fn find(credits: [Credit], open: [Balance]) -> List<Answer> {
  require every credit in credits { credit.amount > 0 }
  claim every answer in result { answer.amount > 0 }
  claim every number: Int {
    added_back_by(result, number) <= credited_by(credits, number)
  }

  claim every id: DisputeId {
    disputes.answered(result, id) == 0 or any balance in open {
      balance.id() == id and disputes.answered(result, id) <= balance.left()
    }
  }

  holders = holders_of(open)
  var answers = List<Answer>(), taken = Map<DisputeId, Money>()
  for done, credit in credits {
    invariant takes_what_is_open(answers, taken, open)
    invariant every number: Int {
      added_back_by(answers, number) <= credited_by(credits[..done], number)
    }

    var left = credit.amount
    for at in credit.candidates(holders) {
      invariant left >= 0 and takes_what_is_open(answers, taken, open)
      invariant every number: Int {
        added_back_by(answers, number) + (if number == credit.line { left.units } else { 0 })
          <= credited_by(credits[..done + 1], number)
      }

      balance = open[at]
      if not credit.is_for(balance.dispute.night) { continue }
      amount = min(left, balance.open() - (taken.get(balance.id()) else 0))
      if amount <= 0 { continue }
      answers.push(Answer {
        line: credit.line,
        month: balance.month,
        number: balance.number,
        amount,
      })

      taken.get_or_insert(balance.id(), 0) += amount
      left -= amount
      if left == 0 { break }
    }
  }

  answers
}

// The rest is what the claims say of credits and answers. Its amounts are in cents, and a `number`
// is a line's.

pub spec fn credit_on(lines: [Line], found: [Link], number: Int) -> Int {
  line = lines.get(number - 1) else return 0
  if found.get(number - 1)?.how == some(:reversed) { 0 } else { max(-line.commission.units, 0) }
}

spec fn credited_by(credits: [Credit], number: Int) -> Int {
  credits.sum(it => if it.line == number { it.amount.units } else { 0 })
}

pub spec fn added_back_by(answers: [Answer], number: Int) -> Int {
  answers.sum(it => if it.line == number { it.amount.units } else { 0 })
}

// `taken` has the answers' total for each dispute, which is no more than was open.
spec fn takes_what_is_open(
  answers: [Answer],
  taken: Map<DisputeId, Money>,
  open: [Balance],
) -> Bool {
  every id: DisputeId {
    total = disputes.answered(answers, id)
    total == (taken.get(id)?.units else 0)
      and (total == 0 or any balance in open { balance.id() == id and 0 < total <= balance.left() })
  }
}
