// Follows disputes through the real server. Dates are in 2026, and a night's commission is 15.00
// euros.
import json
import tasks
import server/scenarios { Reply, TestClient, anonymous, kill, start }
import ./main { with_server }
import ./scenes {
  accept, add_autumn_rate, approval, autumn_terms, book, book_ann, draft_of, give_in, id_of,
  link_first_line, log_in, open_in_autumn, rows, with_fields,
}

with scenarios

// A line with Ann's reference and booked dates.
fn for_ann(amount: Str) -> Text { "1,Ann Lee,2026-10-10,2026-10-13,{amount}" }

// Ann books three nights and leaves after two, and October's statement has these lines and is
// accepted. The scene gets the owner, a receptionist and her stay's path.
fn after_october(lines: [Text], scene: fn(TestClient, TestClient, Str)) {
  with_server(() => {
    (owner, desk) = open_in_autumn()
    ann = book_ann(desk, "a", "10-10", "10-13")
    expect desk.post("{ann}/outcome", `{"status":"left_early","on":"2026-10-12"}`).status() == 200
    _ = draft_of(desk, "2026-10", lines)
    expect accept(owner, "2026-10").status() == 200
    scene(owner, desk, ann)
  })
}

fn listed(page: Reply) -> List<Text> {
  rows(page, "disputes", ["month", "number", "credited", "conceded", "open"])
}

test "staff see a dispute once its statement is accepted" {
  after_october([for_ann("45")], (_, desk, _) => {
    _ = draft_of(desk, "2026-11", [for_ann("45")])
    expect desk.get("/disputes").body
      == `{"disputes":[{"month":"2026-10","number":1,"line":1,"reference":"1","guest":"Ann Lee","night":"2026-10-12","room":"a","amount":15.00,"reason":"left_early","explanation":"The guest left before this night, and no fee applies to it.","currency":"EUR","credited":0.00,"conceded":0.00,"open":15.00}],"totals":{"EUR":15.00}}`
    expect anonymous().get("/disputes").status() == 401
  })
}

test "the pages go by month and number, and each has the whole totals" {
  after_october([for_ann("45")], (owner, desk, _) => {
    _ = draft_of(desk, "2026-09", ["9,Cy Orr,2026-09-01,2026-09-12,110"], "MAD")
    expect accept(owner, "2026-09").status() == 200

    limit = each(1, 5, 11, 12)
    var seen = List<Text>(), from = ""
    loop {
      page = desk.get("/disputes?limit={limit}&from={from}")
      expect page.json_at("totals") == `{"MAD":110.00,"EUR":15.00}`
      expect listed(page).size == min(limit, 12 - seen.size)
      seen += listed(page)
      if seen.size == 12 {
        expect not page.contains(`"next"`)
        break
      }

      from = page.text_at("next")
    }

    expect seen
      == List.filled_by(11, at => "2026-09 {at + 1} 0.00 0.00 10.00")
        + ["2026-10 1 0.00 0.00 15.00"]
    expect listed(desk.get("/disputes?from=nonsense")) == seen
    expect desk.get("/disputes?limit=201").status() == 400
  })
}

test "the reminder has each open amount and its reason" {
  after_october([for_ann("45")], (owner, desk, _) => {
    _ = draft_of(desk, "2026-09", ["9,Cy Orr,2026-09-01,2026-09-02,110", ",Listing fee,,,9"], "MAD")
    expect accept(owner, "2026-09").status() == 200
    _ = draft_of(desk, "2026-11", [for_ann("45")])
    expect anonymous().get("/disputes/letter").status() == 401
    expect desk.get("/disputes/letter").body == """
      Subject: Open commission disputes

      Dear Sir or Madam,

      These disputes are still open. Please credit the amounts below.

      Total open: 119.00 MAD
      Total open: 15.00 EUR

      Statement for 2026-09

      Line 1, booking 9, Cy Orr
      - Night of 2026-09-01: 110.00 MAD. Our register has no stay that matches this booking.

      Line 2, Listing fee
      - 9.00 MAD. This charge isn't for any night.

      Statement for 2026-10

      Line 1, booking 1, Ann Lee
      - Night of 2026-10-12, room a: 15.00 EUR. The guest left before this night, and no fee applies to it.

      Yours faithfully,
      (the owner)

      """
  })
}

test "with no dispute, the list and its totals are empty, and the reminder asks for nothing" {
  after_october([for_ann("30")], (_, desk, _) => {
    expect desk.get("/disputes?all=true").body == `{"disputes":[],"totals":{}}`
    expect desk.get("/disputes/letter").contains("None of our disputes is open.")
  })
}

fn answers(report: Reply) -> List<Text> {
  if not report.contains(`"answers"`) and not report.contains(`"added_back"`) { return [] }
  rows(report, "answers", ["line", "month", "number", "amount"])
    + ["added back {report.json_at("added_back")}"]
}

test "a credit for a withheld dispute is added back, and closes it once it's accepted" {
  after_october([for_ann("45")], (owner, desk, _) => {
    fixed = ["/statements/2026-10", "/statements/2026-10/letter"]
    (before, open) = (fixed.map(path => desk.get(path).body), desk.get("/disputes").body)
    _ = book(desk, "2", "Bob Ray", "a", "2026-11-10", "2026-11-13", 1080)
    draft = draft_of(desk, "2026-11", ["2,Bob Ray,2026-11-10,2026-11-13,45", for_ann("-15")])
    expect draft.json_at("total") == "30.00" and draft.json_at("to_pay") == "45.00"
    expect answers(draft) == ["2 2026-10 1 15.00", "added back 15.00"]
    expect desk.get("/disputes").body == open

    accepted = accept(owner, "2026-11")
    expect answers(accepted) == answers(draft)
    expect accepted.text_at("version") == draft.text_at("version")
    for _ in 0..2 {
      expect desk.get("/disputes").body == `{"disputes":[],"totals":{}}`
      expect listed(desk.get("/disputes?all=true")) == ["2026-10 1 15.00 0.00 0.00"]
      expect fixed.map(path => desk.get(path).body) == before
      expect desk.get("/statements/2026-11").body == accepted.body
      kill()
      start([])
    }
  })
}

test "a credit may answer part of a dispute, and what it has left over is deducted" {
  after_october([for_ann("45")], (owner, desk, _) => {
    larger = draft_of(desk, "2026-11", [for_ann("-20")])
    expect larger.json_at("added_back") == "15.00" and larger.json_at("to_pay") == "-5.00"
    expect draft_of(desk, "2026-11", ["1,Ann Lee,,,-10"]).json_at("to_pay") == "0.00"
    expect accept(owner, "2026-11").status() == 200
    expect listed(desk.get("/disputes")) == ["2026-10 1 10.00 0.00 5.00"]
    expect desk.get("/disputes/letter").contains("room a: 5.00 EUR.")
  })
}

test "a credit for other nights, another booking or another currency answers nothing" {
  (line, currency) = each(
    ("1,Ann Lee,2026-10-10,2026-10-12,-15", "EUR"),
    ("2,Ann Lee,2026-10-10,2026-10-13,-15", "EUR"),
    (",Ann Lee,2026-10-10,2026-10-13,-15", "EUR"),
    ("1,Ann Lee,2026-10-10,2026-10-13,-15", "MAD"),
  )
  after_october([for_ann("45")], (_, desk, _) => {
    draft = draft_of(desk, "2026-11", [line], currency)
    expect answers(draft).is_empty() and draft.json_at("to_pay") == "-15.00"
  })
}

test "a credit's dates that are chosen by hand replace the file's, until their link lapses" {
  after_october([for_ann("45")], (_, desk, _) => {
    _ = draft_of(desk, "2026-11", [for_ann("-15")])
    spare = book(desk, "2", "Bob Ray", "b", "2026-10-10", "2026-10-13", 1080)
    choices: [List<Text>; 2] = [[], [id_of(spare)]]
    for stays in choices {
      link = json.object()
        .put("stays", stays)
        .put("check_in", "2026-10-10")
        .put("check_out", "2026-10-12")
      expect desk.put("/statements/2026-11/lines/1/link", link.finish()).status() == 204
      draft = desk.get("/statements/2026-11")
      expect answers(draft).is_empty() and draft.json_at("to_pay") == "-15.00"
    }

    expect desk.delete(spare).status() == 204
    expect desk.get("/statements/2026-11").json_at("to_pay") == "0.00"
  })
}

test "a credit answers accepted statements and then its own, unless it's reversed" {
  after_october([for_ann("45")], (owner, desk, _) => {
    reversed = draft_of(desk, "2026-11", [for_ann("-45"), for_ann("45")])
    expect answers(reversed).is_empty() and reversed.text_at("lines.0.link.how") == "reversed"

    draft = draft_of(desk, "2026-11", [for_ann("-45"), for_ann("30")])
    expect rows(draft, "disputes", ["night", "amount", "reason"])
      == ["2026-10-10 15.00 already_charged", "2026-10-11 15.00 already_charged"]
    expect answers(draft)
      == ["1 2026-10 1 15.00", "1 2026-11 1 15.00", "1 2026-11 2 15.00", "added back 45.00"]
    expect ["total", "disputed", "to_pay"].map(field => draft.json_at(field))
      == ["-15.00", "30.00", "0.00"]
    expect not desk.get("/statements/2026-11/letter").contains("withdraw")
    expect accept(owner, "2026-11").status() == 200
    expect listed(desk.get("/disputes")).is_empty()
  })
}

test "a dispute that its own statement credits is still in the report, and is never open" {
  after_october([for_ann("45"), for_ann("-15")], (_, desk, _) => {
    october = desk.get("/statements/2026-10")
    expect rows(october, "disputes", ["night", "amount"]) == ["2026-10-12 15.00"]
    expect answers(october) == ["2 2026-10 1 15.00", "added back 15.00"]
    expect october.json_at("to_pay") == "30.00" and listed(desk.get("/disputes")).is_empty()
  })
}

test "of two drafts that answer one dispute, the first to be accepted takes it" {
  after_october([for_ann("45")], (owner, desk, _) => {
    for month in ["2026-11", "2026-12"] {
      expect draft_of(desk, month, [for_ann("-15")]).json_at("to_pay") == "0.00"
    }

    seen = approval(owner, "2026-11")
    expect accept(owner, "2026-12").status() == 200
    expect owner.post("/statements/2026-11/accept", seen).status() == 409
    expect desk.get("/statements/2026-11").json_at("to_pay") == "-15.00"
  })
}

const last_night = "1,Ann Lee,2026-10-12,2026-10-13,15"

test "the owner concedes a dispute for good, and its night then counts as paid" {
  after_october([for_ann("45")], (owner, desk, ann) => {
    fixed = ["/statements/2026-10", "/statements/2026-10/letter"]
    before = fixed.map(path => desk.get(path).body)
    expect give_in(desk, "2026-10", [1]).status() == 403
    expect give_in(owner, "2026-10", [1, 2]).status() == 400
    expect give_in(owner, "2026-10", [1]).body == `{"currency":"EUR","amount":15.00}`
    kill()
    start([])
    expect give_in(owner, "2026-10", [1]).status() == 409
    expect listed(desk.get("/disputes?all=true")) == ["2026-10 1 0.00 15.00 0.00"]
    expect fixed.map(path => desk.get(path).body) == before
    expect draft_of(desk, "2026-11", [for_ann("-15")]).json_at("to_pay") == "-15.00"

    expect desk.post("{ann}/outcome", `{"status":"stayed"}`).status() == 200
    expect desk.post("{ann}/move", `{"from":"2026-10-12","room":"b"}`).status() == 409
    expect rows(draft_of(desk, "2026-11", [last_night]), "disputes", ["amount", "reason"])
      == ["15.00 already_charged"]
    expect give_in(owner, "2026-11", [1]).text_at("error") == "not_accepted"
    expect accept(owner, "2026-11").status() == 200
    expect give_in(owner, "2026-11", [1]).text_at("error") == "already_charged"
  })
}

test "a night that a later statement paid for can't be conceded, whichever room it has now" {
  after_october([for_ann("45")], (owner, desk, ann) => {
    expect desk.post("{ann}/outcome", `{"status":"stayed"}`).status() == 200
    if each(false, true) {
      expect desk.post("{ann}/move", `{"from":"2026-10-12","room":"b"}`).status() == 200
    }

    _ = draft_of(desk, "2026-11", [last_night])
    expect accept(owner, "2026-11").json_at("to_pay") == "15.00"
    expect give_in(owner, "2026-10", [1]).status() == 409
    expect listed(desk.get("/disputes")) == ["2026-10 1 0.00 0.00 15.00"]
  })
}

test "the rest of an overcharged night isn't a second payment" {
  after_october([for_ann("32")], (owner, desk, _) => {
    expect rows(desk.get("/disputes"), "disputes", ["open", "reason"])
      == ["1.00 overcharged", "1.00 overcharged"]
    expect give_in(owner, "2026-10", [1, 2]).json_at("amount") == "2.00"
  })
}

test "a dispute with no stay is conceded for one that the owner names" {
  for_cy = "3,Cy Orr,2026-10-20,2026-10-22,30"
  after_october([for_cy], (owner, desk, _) => {
    expect give_in(owner, "2026-10", [1, 2]).status() == 400
    short = book(desk, "4", "Di Poe", "c", "2026-10-20", "2026-10-21", 1080)
    for stay in [short, "unknown"] {
      expect give_in(owner, "2026-10", [1, 2], stay).status() == 400
    }

    cy = book(desk, "3", "Cy Orr", "b", "2026-10-20", "2026-10-22", 1080)
    expect give_in(owner, "2026-10", [1, 2], cy).json_at("amount") == "30.00"
    expect rows(draft_of(desk, "2026-11", [for_cy]), "disputes", ["amount", "reason"])
      == ["15.00 already_charged", "15.00 already_charged"]
    expect desk.delete(cy).status() == 409
  })
}

test "a dispute whose stay has been deleted needs another, and a fee needs none" {
  after_october([last_night, ",Listing fee,,,9"], (owner, desk, ann) => {
    expect desk.delete(ann).status() == 204
    expect give_in(owner, "2026-10", [1]).text_at("error") == "needs_stay"
    expect give_in(owner, "2026-10", [2]).json_at("amount") == "9.00"
    again = book_ann(desk, "b", "10-10", "10-13")
    expect give_in(owner, "2026-10", [1], again).json_at("amount") == "15.00"
  })
}

test "a concession gets the first refusal that applies, and that changes nothing" {
  lines: List<Text> = [for_ann("45"), for_ann("45"), "3,Cy Orr,2026-10-20,2026-10-21,15"]
  after_october(lines, (owner, desk, _) => {
    _ = draft_of(desk, "2026-11", [for_ann("45")])
    before = desk.get("/disputes?all=true")
    expect rows(before, "disputes", ["reason"])
      == ["left_early", "already_charged", "already_charged", "left_early", "no_matching_stay"]
    refusals: List<(Text, List<Int>, Int)> = [
      ("2026-12", [], 404),
      ("2026-11", [], 409),
      ("2026-10", [], 400),
      ("2026-10", [2, 2], 400),
      ("2026-10", [2, 0], 400),
      ("2026-10", [2, 6], 400),
      ("2026-10", [2, 5], 400),
      ("2026-10", [1, 2], 409),
      ("2026-10", [1, 4], 409),
    ]
    for (month, numbers, status) in refusals {
      expect give_in(owner, month, numbers).status() == status
      expect desk.get("/disputes?all=true").body == before.body
    }

    expect give_in(owner, "2026-10", [4]).status() == 200
    expect give_in(owner, "2026-10", [1]).status() == 409
  })
}

test "a dispute that's credited and conceded at once, whatever fails, is covered once" {
  set_time_limit(2m)
  after_october([for_ann("45")], (owner, desk, _) => {
    _ = draft_of(desk, "2026-11", [for_ann("-15")])
    seen = approval(owner, "2026-11")
    replies = simulate(() => tasks.map_index(3, i => {
      if i == 0 {
        owner.post("/statements/2026-11/accept", seen)
      } else {
        give_in(owner, "2026-10", [1])
      }
    }))

    expect replies.count(reply => reply.end is :status(200)) <= 1
    _ = accept(owner, "2026-11")
    outcome =
      (listed(desk.get("/disputes?all=true")), desk.get("/statements/2026-11").json_at("to_pay"))
    is_credited = outcome == (["2026-10 1 15.00 0.00 0.00"], "0.00")
    expect is_credited or outcome == (["2026-10 1 0.00 15.00 0.00"], "-15.00")
    for i, reply in replies {
      if reply.end is :status(200) { expect is_credited == (i == 0) }
    }
  })
}

test "a night that's conceded and accepted at once is paid for once" {
  after_october([for_ann("45")], (owner, desk, ann) => {
    expect desk.post("{ann}/outcome", `{"status":"stayed"}`).status() == 200
    _ = draft_of(desk, "2026-11", [last_night])
    seen = approval(owner, "2026-11")
    replies = simulate(only: [], () => tasks.map_index(2, i => {
      if i == 0 {
        owner.post("/statements/2026-11/accept", seen)
      } else {
        give_in(owner, "2026-10", [1])
      }
    }))

    expect replies.map(reply => reply.status()).sorted() == [200, 409]
  })
}

const terms_with_sum = with_fields(autumn_terms, `"ignore_up_to":1`)

// Ann stays a week, and October's draft bills her 0.04 a night too much. The scene gets the owner
// and a receptionist.
fn with_small_change(scene: fn(TestClient, TestClient)) {
  with_server(() => {
    (owner, desk) = open_in_autumn(terms_with_sum)
    _ = book_ann(desk, "a", "10-10", "10-17")
    _ = draft_of(desk, "2026-10", ["1,Ann Lee,2026-10-10,2026-10-17,105.28"])
    scene(owner, desk)
  })
}

test "small change is paid, and never becomes a dispute" {
  with_small_change((owner, desk) => {
    accepted = accept(owner, "2026-10")
    expect ["to_pay", "disputed", "ignored"].map(field => accepted.json_at(field))
      == ["105.28", "0.00", "0.28"]
    expect rows(accepted, "items", ["accepted", "due.commission"]) == List.filled(7, "15.04 15.00")
    letter = desk.get("/statements/2026-10/letter")
    expect letter.contains("Accepted: 105.28 EUR\nDisputed: 0.00 EUR\n\nYours faithfully")
    expect desk.get("/disputes?all=true").body == `{"disputes":[],"totals":{}}`
    expect desk.get("/disputes/letter").contains("None of our disputes is open.")
    expect give_in(owner, "2026-10", [1]).status() == 400

    expect owner.put("/contract/2026-01-01", autumn_terms).status() == 200
    kill()
    start([])
    expect desk.get("/statements/2026-10").body == accepted.body
  })
}

test "a draft follows the sum to ignore, and an accepted report doesn't" {
  with_small_change((owner, desk) => {
    seen = approval(owner, "2026-10")
    expect owner.put("/contract/2026-01-01", autumn_terms).status() == 200
    expect owner.post("/statements/2026-10/accept", seen).status() == 409
    expect not accept(owner, "2026-10").contains(`"ignored"`)

    fixed = ["/statements/2026-10", "/statements/2026-10/letter", "/disputes"]
    before = fixed.map(path => desk.get(path).body)
    expect desk.put("/contract/2026-01-01", terms_with_sum).status() == 403
    expect owner.put("/contract/2026-01-01", terms_with_sum).status() == 200
    expect fixed.map(path => desk.get(path).body) == before
    expect desk.get("/disputes").json_at("totals") == `{"EUR":0.28}`
  })
}

fn across_months(amount: Str) -> Text { "1,Ann Lee,2026-10-31,2026-11-02,{amount}" }

// October is accepted with a line for each amount, and no rates. The desk then enters Ann's rooms.
// The scene gets the owner and the stays' paths.
fn entered_late(amounts: [Str], rooms: [Str], scene: fn(TestClient, [Text])) {
  with_server(() => {
    owner = log_in("owner")
    expect owner.put("/contract/2026-01-01", autumn_terms).status() == 200
    _ = draft_of(owner, "2026-10", amounts.map(across_months))
    expect accept(owner, "2026-10").json_at("to_pay") == "0.00"
    scene(owner, rooms.map(room => book_ann(owner, room, "10-31", "11-02")))
  })
}

test "a conceded line for two rooms isn't paid again" {
  entered_late(["60"], ["a", "b"], (owner, stays) => {
    add_autumn_rate(owner)
    expect give_in(owner, "2026-10", [1, 2], stays[0]).json_at("amount") == "60.00"
    kill()
    start([])
    again = draft_of(owner, "2026-11", [across_months("60")])
    expect again.json_at("to_pay") == "0.00"
    expect rows(again, "disputes", ["reason", "explanation"]) == List.filled(
      4,
      "already_charged This room night was already charged on the statement for 2026-10.",
    )
    expect owner.delete(stays[1]).status() == 409
  })
}

test "a second room that was conceded as an overcharge on the first isn't paid again" {
  with_server(() => {
    (owner, _) = open_in_autumn()
    _ = book_ann(owner, "a", "10-31", "11-02")
    _ = draft_of(owner, "2026-10", [across_months("60")])
    expect rows(accept(owner, "2026-10"), "disputes", ["reason"]) == ["overcharged", "overcharged"]
    _ = book_ann(owner, "b", "10-31", "11-02")
    expect give_in(owner, "2026-10", [1, 2]).json_at("amount") == "30.00"
    expect draft_of(owner, "2026-11", [across_months("60")]).json_at("to_pay") == "0.00"
  })
}

test "a concession covers a second room from half its commission" {
  (conceded, still_owed) = each(("45", "0.00"), ("44.98", "30.00"))
  entered_late([conceded], ["a", "b"], (owner, stays) => {
    add_autumn_rate(owner)
    expect give_in(owner, "2026-10", [1, 2], stays[0]).status() == 200
    expect draft_of(owner, "2026-11", [across_months("60")]).json_at("to_pay") == still_owed
  })
}

test "a line for each room is conceded for each room" {
  entered_late(["30", "30"], ["a", "b"], (owner, stays) => {
    add_autumn_rate(owner)
    expect give_in(owner, "2026-10", [1, 2], stays[0]).json_at("amount") == "30.00"
    expect give_in(owner, "2026-10", [3, 4], stays[1]).json_at("amount") == "30.00"
  })
}

test "a line for two rooms is conceded in full, though a statement has since paid for the second" {
  entered_late(["60"], ["a", "b"], (owner, stays) => {
    add_autumn_rate(owner)
    _ = draft_of(owner, "2026-11", [across_months("30")])
    link_first_line(owner, "2026-11", stays[1])
    expect accept(owner, "2026-11").json_at("to_pay") == "30.00"
    conceded = give_in(owner, "2026-10", [1, 2], stays[0])
    expect conceded.status() == 200 and conceded.json_at("amount") == "60.00"

    again = draft_of(owner, "2026-12", [across_months("60")])
    expect again.json_at("to_pay") == "0.00"
    one_night: List<Text> = [
      "a already_charged This room night was already charged on the statement for 2026-10.",
      "b already_charged This room night was already charged on the statement for 2026-11.",
    ]
    expect rows(again, "disputes", ["room", "reason", "explanation"]) == one_night + one_night
  })
}

test "a concession that may cover another room waits for a rate, after its other refusals" {
  entered_late(["60", "60"], ["a", "b"], (owner, stays) => {
    before = owner.get("/disputes?all=true").body
    expect give_in(owner, "2026-10", [1, 2]).text_at("error") == "needs_stay"
    expect give_in(owner, "2026-10", [1, 3], stays[0]).text_at("error") == "already_charged"
    refused = give_in(owner, "2026-10", [1, 2], stays[0])
    expect refused.status() == 409 and refused.text_at("error") == "no_commission"
    expect owner.get("/disputes?all=true").body == before
    add_autumn_rate(owner)
    expect give_in(owner, "2026-10", [1, 2], stays[0]).json_at("amount") == "60.00"
  })
}

test "a concession for a booking's only room needs no rate" {
  entered_late(["60"], ["a"], (owner, stays) => {
    expect give_in(owner, "2026-10", [1, 2], stays[0]).json_at("amount") == "60.00"
  })
}

test "a second room that's conceded and accepted at once is charged to the first of those" {
  entered_late(["60"], ["a", "b"], (owner, stays) => {
    add_autumn_rate(owner)
    _ = draft_of(owner, "2026-11", [across_months("30")])
    link_first_line(owner, "2026-11", stays[1])
    seen = approval(owner, "2026-11")
    replies = simulate(only: [], () => tasks.map_index(2, i => {
      if i == 0 {
        owner.post("/statements/2026-11/accept", seen)
      } else {
        give_in(owner, "2026-10", [1, 2], stays[0])
      }
    }))

    paid_in = draft_of(owner, "2026-12", [across_months("60")]).text_at("disputes.1.explanation")
    expect replies.map(reply => reply.status())
      == [if paid_in.ends_with("2026-11.") { 200 } else { 409 }, 200]
  })
}
