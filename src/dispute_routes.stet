// The routes for the disputes of accepted statements.
import format { Flat }
import json { Json }
import time { YearMonth }
import server/http { Request, Response, SignedIn, Staff }
import server/verbs { Verbs }
import ./disputes { Balance, DisputeId, CurrencyTotals }
import ./letter
import ./money { Money }
import ./report { Dispute }
import ./state { database }
import ./stay_routes { PageSize }

pub fn add_routes(edit router: http.Router<Text>) {
  router.read("GET /disputes", list_disputes)
  router.read("GET /disputes/letter", show_reminder)

  // One request may concede all of the largest statement's disputes.
  router.with(http.Options { max_body: 2_000_000, cpu: 20s }, group => {
    group.write("POST /statements/:month/concessions", concede)
  })
}

data DisputeView {
  month: YearMonth,
  number: Int,
  dispute: Flat<Dispute>,
  currency: Text,
  credited: Money,
  conceded: Money,
  open: Money,
}

fn dispute_view(balance: Balance) -> DisputeView {
  DisputeView {
    month: balance.month,
    number: balance.number,
    dispute: Flat(balance.dispute),
    currency: balance.currency,
    credited: balance.cover.credited,
    conceded: balance.cover.conceded,
    open: balance.open(),
  }
}

data DisputesWanted is http.Query { all: Bool = false, from: Text = "", limit: PageSize = 50 }
data DisputePage is Json { disputes: List<DisputeView>, next: Text?, totals: CurrencyTotals }

// A cursor names the last dispute of the page before.
fn cursor_after(last: DisputeView) -> Text { "{last.month}.{last.number}" }

fn read_cursor(cursor: Str) -> DisputeId? {
  (month, number) = cursor.cut('.')
  (try YearMonth.parse(month), try number?.to_int())
}

// As with stays, a cursor that can't be read gets the first page.
fn list_disputes(_: SignedIn<Text>, request: Request, wanted: DisputesWanted) -> DisputePage {
  after = read_cursor(wanted.from)
  database.read(request, state => {
    var page = DisputePage { disputes: [], next: none, totals: Map() }
    for month in state.acceptances.all().keys() {
      for balance in state.balances(month) {
        disputes.add_open(edit page.totals, balance)
        if after is some(last) and balance.id() <= last { continue }
        if balance.open() == 0 and not wanted.all { continue }
        if page.disputes.size < wanted.limit {
          page.disputes.push(dispute_view(balance))
        } else if page.next is none {
          page.next = page.disputes.last().map(cursor_after)
        }
      }
    }

    page
  })
}

fn show_reminder(_: SignedIn<Text>, request: Request) -> Response {
  http.text(200, database.read(request, state => letter.reminder(state.open_disputes())))
}

data Concession is Json { disputes: List<Int>, stay: Text? }
data Conceded is Json { currency: Text, amount: Money }

fn concede(owner: Staff<Text>, request: Request, month: YearMonth, sent: Concession) -> Response {
  database.write(request, owner, (state, tx) => {
    amount = state.concede(month, sent.disputes, sent.stay, time.date(tx.now))
    uploaded = state.statements.get(month) else panic("its disputes were just conceded")
    http.json_of(200, Conceded { currency: uploaded.currency, amount })
  })
}
