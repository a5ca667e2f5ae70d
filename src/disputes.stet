// Follows each dispute from its statement's acceptance until nothing of it is open.
import time { YearMonth }
import server/store
import ./money { Money }
import ./report { Answer, Dispute }
import ./settlement { Item }
import ./statement { Statement }

// Its statement's month, and its place in that report's disputes, from 1.
pub type DisputeId = (YearMonth, Int)

// How much of a dispute the agency has credited, and how much the owner has conceded.
pub data Cover { credited: Money = 0, conceded: Money = 0 }

// A dispute has no row until some of it is covered.
pub type Covers = store.Table<DisputeId, Cover>

// A dispute as it stands now.
pub data Balance { month: YearMonth, number: Int, currency: Text, dispute: Dispute, cover: Cover }

pub fn Balance.id(self) -> DisputeId { (@month, @number) }

pub fn Balance.open(self) -> Money { @dispute.amount - @cover.credited - @cover.conceded }

pub fn balances(
  month: YearMonth,
  uploaded: Statement,
  items: [Item],
  covers: Covers,
) -> List<Balance> {
  listed = report.disputes_in(uploaded, items, month)
  List.filled_by(listed.size, at => Balance {
    month,
    number: at + 1,
    currency: uploaded.currency,
    dispute: listed[at],
    cover: covers.get((month, at + 1)) else Cover {},
  })
}

pub fn credit(edit covers: Covers, answers: [Answer]) {
  for answer in answers {
    id = (answer.month, answer.number)
    cover = covers.get(id) else Cover {}
    covers.put(id, Cover { ..cover, credited: cover.credited + answer.amount })
  }
}

// Closes these disputes, and returns what was open on them.
pub fn concede(edit covers: Covers, chosen: [Balance]) -> Money {
  for balance in chosen {
    covers.put(balance.id(), Cover {
      ..balance.cover,
      conceded: balance.cover.conceded + balance.open(),
    })
  }

  chosen.sum(balance => balance.open())
}

// What's open in each currency that has anything open.
pub type Totals = Map<Text, Money>

pub fn add_open(edit totals: Totals, balance: Balance) {
  if balance.open() > 0 { totals.get_or_insert(balance.currency, 0) += balance.open() }
}
