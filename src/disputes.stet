// Follows each dispute from its statement's acceptance until nothing of it is open.
import time { YearMonth }
import server/store
import ./money { Money }
import ./report { Answer, Dispute }
import ./settlement { Item }
import ./statement { Statement }

// Its statement's month, and its place in that report's disputes, from 1.
pub type DisputeId = (YearMonth, Int)

// How much of a dispute the agency has credited, and how much the owner has conceded.
pub data Cover { credited: Money = 0, conceded: Money = 0 }

// A dispute has no row until some of it is covered.
pub type Covers = store.Table<DisputeId, Cover>

// A dispute as it stands now.
pub data Balance { month: YearMonth, number: Int, currency: Text, dispute: Dispute, cover: Cover }

pub fn Balance.id(self) -> DisputeId { (@month, @number) }

pub fn Balance.open(self) -> Money { @dispute.amount - @cover.credited - @cover.conceded }

pub fn balances(
  month: YearMonth,
  uploaded: Statement,
  items: [Item],
  covers: Covers,
) -> List<Balance> {
  claim result.size == report.disputed_amounts(items).size
  claim every at, balance in result {
    balance.id() == (month, at + 1)
      and balance.currency == uploaded.currency
      and balance.dispute.amount.units == amount_of(items, at + 1)
      and balance.cover == cover_of(covers, balance.id())
  }

  listed = report.disputes_in(uploaded, items, month)
  List.filled_by(listed.size, at => Balance {
    month,
    number: at + 1,
    currency: uploaded.currency,
    dispute: listed[at],
    cover: covers.get((month, at + 1)) else Cover {},
  })
}

pub fn credit(edit covers: Covers, answers: [Answer]) {
  claim every id: DisputeId {
    (was, now) = (cover_of(old covers, id), cover_of(covers, id))
    now.credited.units == was.credited.units + answered(answers, id)
      and now.conceded == was.conceded
  }

  for answer in answers {
    id = (answer.month, answer.number)
    cover = covers.get(id) else Cover {}
    covers.put(id, Cover { ..cover, credited: cover.credited + answer.amount })
  }
}

// Closes these disputes, and returns what was open on them.
pub fn concede(edit covers: Covers, chosen: [Balance]) -> Money {
  claim result.units == chosen.sum(it => it.left())
  claim every id: DisputeId {
    if any it in chosen { it.id() == id } {
      any it in chosen {
        it.id() == id
          and cover_of(covers, id).credited == it.cover.credited
          and cover_of(covers, id).conceded.units == it.cover.conceded.units + it.left()
      }
    } else {
      cover_of(covers, id) == cover_of(old covers, id)
    }
  }

  for balance in chosen {
    covers.put(balance.id(), Cover {
      ..balance.cover,
      conceded: balance.cover.conceded + balance.open(),
    })
  }

  chosen.sum(balance => balance.open())
}

// What's open in each currency that has anything open.
pub type CurrencyTotals = Map<Text, Money>

pub fn add_open(edit totals: CurrencyTotals, balance: Balance) {
  if balance.open() > 0 { totals.get_or_insert(balance.currency, 0) += balance.open() }
}

// The rest is what the claims say of disputes. Its amounts are in cents.

// It's 0 if these items have no dispute with that number.
pub spec fn amount_of(items: [Item], number: Int) -> Int {
  report.disputed_amounts(items).get(number - 1) else 0
}

pub spec fn cover_of(covers: Covers, id: DisputeId) -> Cover { covers.row(id) else Cover {} }

pub spec fn covered(covers: Covers, id: DisputeId) -> Int {
  cover_of(covers, id).credited.units + cover_of(covers, id).conceded.units
}

pub spec fn Balance.left(self) -> Int {
  @dispute.amount.units - @cover.credited.units - @cover.conceded.units
}

pub spec fn answered(answers: [Answer], id: DisputeId) -> Int {
  answers.sum(it => if (it.month, it.number) == id { it.amount.units } else { 0 })
}
