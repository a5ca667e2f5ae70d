// The routes for the agency's statements, of which there's one for each month.
import error
import json { Json }
import time { Date, YearMonth }
import server/http { Request, Response, SignedIn, Staff }
import server/verbs { Verbs }
import ./dates { Span }
import ./letter
import ./money { Currency, Money }
import ./report { Report, Signature }
import ./state { database, State }
import ./statement { Statement }

pub fn add_routes(edit router: http.Router<Text>) {
  router.read("GET /statements", list_statements)
  router.read("GET /statements/:month", show_report)
  router.read("GET /statements/:month/letter", show_letter)
  router.write("DELETE /statements/:month", remove_statement)
  router.write("PUT /statements/:month/lines/:line/link", link_by_hand)
  router.write("DELETE /statements/:month/lines/:line/link", link_automatically)
  router.with(http.Options { max_body: 2_000_000 }, group => {
    group.write("PUT /statements/:month", upload)
  })

  // This reconciles inside its change, so that nothing can move meanwhile. A guesthouse's month
  // takes milliseconds, but a hotel's with many large groups may take seconds.
  router.with(http.Options { cpu: 20s }, group => {
    group.write("POST /statements/:month/accept", accept)
  })
}

data Summary is Json {
  month: YearMonth,
  currency: Text,
  total: Money,
  line_count: Int,
  accepted: Signature?,
}

data Summaries is Json { statements: List<Summary> }

fn summary(state: State, month: YearMonth, uploaded: Statement) -> Summary {
  Summary {
    month,
    currency: uploaded.currency,
    total: uploaded.total,
    line_count: uploaded.lines.size,
    accepted: state.acceptances.get(month)?.signature,
  }
}

fn list_statements(_: SignedIn<Text>, request: Request) -> Summaries {
  database.read(request, state => {
    Summaries {
      statements: state.statements.all().map(row => summary(state, row.key(), row.value())),
    }
  })
}

fn show_report(_: SignedIn<Text>, request: Request, month: YearMonth) -> Report {
  today = time.date(Clock.now())
  database.read(request, state => state.report(month, today))
}

fn show_letter(_: SignedIn<Text>, request: Request, month: YearMonth) -> Response {
  today = time.date(Clock.now())
  http.text(200, database.read(request, state => letter.draft(state.report(month, today))))
}

data Heading is http.Query { currency: Currency, total: Money }

// This replaces the month's earlier upload.
fn upload(
  caller: SignedIn<Text>,
  request: Request,
  month: YearMonth,
  heading: Heading,
  file: http.Body,
) -> Response {
  uploaded = statement.read(file.bytes, heading.currency, heading.total)
  database.write(request, caller, (state, _) => {
    state.check_is_draft(month)
    state.statements.put(month, uploaded)
    http.json_of(200, summary(state, month, uploaded))
  })
}

fn remove_statement(caller: SignedIn<Text>, request: Request, month: YearMonth) -> Response {
  database.write(request, caller, (state, _) => {
    if not state.statements.has(month) { fail error.not_found() }
    state.check_is_draft(month)
    state.statements.remove(month)
    http.empty(204)
  })
}

fn choose(
  edit state: State,
  month: YearMonth,
  line: Int,
  stays: List<Text>?,
  span: Span?,
) -> Response {
  var uploaded = error.found(state.statements.get(month))
  state.check_is_draft(month)
  uploaded.choose(line, stays, span)
  state.statements.put(month, uploaded)
  http.empty(204)
}

data Choice is Json { stays: List<Text>, check_in: Date?, check_out: Date? }

fn Choice.span(self) -> Span? {
  match (@check_in, @check_out) {
    (some(arrival), some(departure)) => dates.span(arrival, departure)
    (none, none) => none
    else => fail error.bad_request("check_in and check_out come together", code: "bad_dates")
  }
}

fn link_by_hand(
  caller: SignedIn<Text>,
  request: Request,
  month: YearMonth,
  line: Int,
  choice: Choice,
) -> Response {
  stays = Set.of(choice.stays).keys()
  span = choice.span()
  database.write(request, caller, (state, _) => {
    error.check(
      stays.all(id => state.stays.has(id)),
      "a stay isn't in the register",
      code: "no_such_stay",
    )
    choose(edit state, month, line, stays, span)
  })
}

fn link_automatically(
  caller: SignedIn<Text>,
  request: Request,
  month: YearMonth,
  line: Int,
) -> Response {
  database.write(request, caller, (state, _) => choose(edit state, month, line, none, none))
}

data Approval is Json { version: Text }

fn accept(owner: Staff<Text>, request: Request, month: YearMonth, approval: Approval) -> Response {
  database.write(request, owner, (state, tx) => {
    member = tx.members.get(tx.user_id) else panic("the store has checked the caller")
    state.accept(month, approval.version, Signature { by: member.name, at: tx.now })
    http.json_of(200, state.report(month, time.date(tx.now)))
  })
}
