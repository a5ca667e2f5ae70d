// Uploads, checks and accepts statements through the real server.
import json
import tasks
import server/scenarios { TestClient, kill, start }
import ./main { with_server }
import ./scenes {
  accept, approval, book, book_ann, booking, disputes, draft_of, log_in, open_guesthouse,
  open_in_autumn, rows, set_outcome, upload,
}

with scenarios

test "a month's upload replaces its last one, unless it doesn't add up" {
  with_server(() => {
    owner = log_in("owner")
    expect upload(owner, "2027-01", ["1,Ann,2027-01-10,2027-01-13,45"]).status() == 200
    expect upload(owner, "2027-01", ["1,Ann,2027-01-10,2027-01-12,30"]).status() == 200
    expect upload(owner, "2027-01", ["1,Ann,2027-01-10,2027-01-11,15"], total: 60).status() == 422

    listed = owner.get("/statements")
    expect listed.int_at("statements.size") == 1 and listed.json_at("statements.0.total") == "30.00"
    expect owner.delete("/statements/2027-01").status() == 204
    expect owner.delete("/statements/2027-01").status() == 404
  })
}

test "what changed at the desk is disputed, night by night" {
  with_server(() => {
    (_, desk) = open_guesthouse()
    shortened = book(desk, "1001", "Élise Roy", "1", "2027-01-10", "2027-01-13")
    _ = desk.post("{shortened}/outcome", `{"status":"left_early","on":"2027-01-12"}`)
    moved = book(desk, "2002", "Hans Weber", "2", "2027-01-10", "2027-01-12")
    _ = desk.post("{moved}/move", `{"from":"2027-01-11","room":"suite","price":1400}`)
    extended = book(desk, "3003", "Mohamed El Fassi", "3", "2027-01-10", "2027-01-11")
    _ = desk.post("{extended}/extend", `{"departure":"2027-01-12","price":1000}`)
    cancelled = book(desk, "4004", "John Smith", "4", "2027-01-10", "2027-01-12")
    _ = desk.post("{cancelled}/outcome", `{"status":"cancelled","on":"2027-01-08"}`)

    _ = upload(desk, "2027-01", [
      "1001,ROY Elise,2027-01-10,2027-01-13,45",
      "2002,H. Weber,2027-01-10,2027-01-12,36",
      ",Muhammad Elfassi,2027-01-10,2027-01-13,45",
      "4004,John Smith,2027-01-10,2027-01-12,30",
      "5005,Pierre Martin,2027-01-20,2027-01-21,15",
      "900,Goodwill credit,,,-5",
    ])
    report = desk.get("/statements/2027-01")
    expect disputes(report) == [
      "1 2027-01-12 15.00 left_early",
      "2 2027-01-11 6.00 overcharged",
      "3 2027-01-11 15.00 added_at_desk",
      "3 2027-01-12 15.00 not_in_register",
      "4 2027-01-11 15.00 cancelled",
      "5 2027-01-20 15.00 no_matching_stay",
    ]
    expect report.json_at("to_pay") == "85.00" and report.json_at("disputed") == "81.00"
    expect report.text_at("lines.2.link.how") == "by_name" and report.int_at("blockers.size") == 0
    expect report.text_at("disputes.1.explanation")
      == "21.00 was billed, but 15.00% of 1000.00 MAD at a rate of 10 is 15.00."
  })
}

// The wording is part of an accepted report's version, so it can't be changed.
test "each kind of exempt night has its own reason and wording" {
  with_server(() => {
    (_, desk) = open_in_autumn()
    for (reference, room, outcome) in [
      ("1", "a", `{"status":"no_show","fee_waived":true}`),
      ("2", "b", `{"status":"cancelled","on":"2026-10-09"}`),
      ("3", "c", `{"status":"cancelled","on":"2026-09-01"}`),
    ] {
      stay = book(desk, reference, "Ann Lee", room, "2026-10-10", "2026-10-12", 1080)
      set_outcome(desk, stay, outcome)
    }

    direct = booking("4", "Ann Lee", "d", "2026-10-10", "2026-10-12", 1080)
    expect desk.post("/stays", direct.replace("agency", "direct")).status() == 201

    lines = List.filled_by(4, at => "{at + 1},Ann Lee,2026-10-10,2026-10-12,30")
    report = draft_of(desk, "2026-10", lines)
    expect report.json_at("to_pay") == "15.00"
    expect rows(report, "disputes", ["amount"]) == List.filled(7, "15.00")
    expect rows(report, "disputes", ["line", "reason", "explanation"]) == [
      "1 fee_waived This night wasn't used, and we waived the fee for it.",
      "1 no_show The guest didn't come, and the no-show fee doesn't cover this night.",
      "2 cancelled The booking was cancelled, and the cancellation fee doesn't cover this night.",
      "3 cancelled_in_time The booking was cancelled within the free cancellation period.",
      "3 cancelled_in_time The booking was cancelled within the free cancellation period.",
      "4 direct_booking The guest booked with us directly.",
      "4 direct_booking The guest booked with us directly.",
    ]
  })
}

test "a night that's added in another room carries commission only if the agency sold it" {
  is_from_agency = each(true, false)
  with_server(() => {
    (_, desk) = open_in_autumn()
    stay = book_ann(desk, "a", "10-10", "10-12")
    var extension = json.object().put("departure", "2026-10-13").put("room", "B").put("price", 720)
    if is_from_agency { extension = extension.put("channel", "agency") }
    expect desk.post("{stay}/extend", extension.finish()).status() == 200

    report = draft_of(desk, "2026-10", ["1,Ann Lee,2026-10-10,2026-10-13,40"])
    if is_from_agency {
      expect report.json_at("to_pay") == "40.00"
      expect rows(report, "items", ["night", "room", "accepted"])[2] == "2026-10-12 b 10.00"
    } else {
      expect report.json_at("to_pay") == "30.00"
      expect disputes(report) == ["1 2026-10-12 10.00 added_at_desk"]
    }
  })
}

test "a stay has its own fee while it has no reference to join it to the one before" {
  with_server(() => {
    (_, desk) = open_in_autumn()
    stays = [book_ann(desk, "a", "10-10", "10-12"), book_ann(desk, "b", "10-12", "10-15")]
    for stay in stays { set_outcome(desk, stay, `{"status":"no_show"}`) }
    joined = draft_of(desk, "2026-10", ["1,Ann Lee,2026-10-12,2026-10-15,15"])
    expect joined.json_at("to_pay") == "0.00"
    expect rows(joined, "disputes", ["amount", "reason"]) == List.filled(3, "5.00 no_show")

    expect desk.patch(stays[1], `{"reference":null}`).status() == 200
    apart = desk.get("/statements/2026-10")
    expect apart.text_at("lines.0.link.how") == "by_name" and apart.json_at("to_pay") == "15.00"

    expect desk.patch(stays[1], `{"reference":"1"}`).status() == 200
    expect desk.get("/statements/2026-10").body == joined.body
  })
}

test "correcting an upgrade's price doesn't put commission on the upgrade" {
  with_server(() => {
    (_, desk) = open_guesthouse()
    stay = book(desk, "1001", "Ann Lee", "1", "2027-01-10", "2027-01-12")
    _ = desk.post("{stay}/move", `{"from":"2027-01-10","room":"suite","price":1500}`)
    _ = desk.post("{stay}/outcome", `{"status":"left_early","on":"2027-01-11"}`)
    expect desk.patch(stay, `{"prices":{"2027-01-10":1600,"2027-01-11":1600}}`).status() == 200
    _ = upload(desk, "2027-01", ["1001,Ann Lee,2027-01-10,2027-01-12,30"])
    expect disputes(desk.get("/statements/2027-01")) == ["1 2027-01-11 15.00 left_early"]
  })
}

// January's statement bills the first two of Ann's four nights, and February's bills them all.
// Returns her stay's path.
fn bill_across_two_months(desk: TestClient) -> Text {
  stay = book(desk, "1001", "Ann Lee", "1", "2027-01-30", "2027-02-03")
  _ = upload(desk, "2027-01", ["1001,Ann Lee,2027-01-30,2027-02-01,30"])
  _ = upload(desk, "2027-02", ["1001,Ann Lee,2027-01-30,2027-02-03,60"])
  stay
}

test "a stay that spans two statements is paid for once" {
  with_server(() => {
    (owner, desk) = open_guesthouse()
    stay = bill_across_two_months(desk)
    expect accept(desk, "2027-01").status() == 403
    expect accept(owner, "2027-01").json_at("to_pay") == "30.00"

    // Moving or deleting the stay doesn't free its nights to be charged again.
    expect desk.post("{stay}/move", `{"from":"2027-01-31","room":"2"}`).status() == 409
    expect desk.delete(stay).status() == 409
    expect desk.post("{stay}/move", `{"from":"2027-02-01","room":"2"}`).status() == 200

    kill()
    start([])
    february = accept(owner, "2027-02")
    expect desk.get("/statements/2027-02/letter")
      .contains("already charged on the statement for 2027-01")
    expect february.json_at("to_pay") == "30.00" and february.text_at("accepted.by") == "owner"
    expect disputes(february)
      == ["1 2027-01-30 15.00 already_charged", "1 2027-01-31 15.00 already_charged"]
  })
}

test "the owner accepts only a complete report that they've seen, and then it's final" {
  with_server(() => {
    (owner, desk) = open_guesthouse()
    stay = bill_across_two_months(desk)
    seen = approval(owner, "2027-01")
    _ = desk.delete("/rates/EUR/2027-01-01")
    expect accept(owner, "2027-01").text_at("error") == "blocked"
    _ = desk.post("/rates/EUR", `{"rates":{"2027-01-01":12}}`)
    expect owner.post("/statements/2027-01/accept", seen).text_at("error") == "report_changed"
    accepted = accept(owner, "2027-01")
    expect accepted.json_at("to_pay") == "25.00"

    expect accept(owner, "2027-01").text_at("error") == "already_accepted"
    expect upload(desk, "2027-01", []).text_at("error") == "already_accepted"
    expect desk.delete("/statements/2027-01").text_at("error") == "already_accepted"
    expect desk.put("/statements/2027-01/lines/1/link", `{"stays":[]}`).text_at("error")
      == "already_accepted"
    expect desk.post("{stay}/outcome", `{"status":"no_show"}`).status() == 200
    expect desk.get("/statements/2027-01").body == accepted.body
  })
}

test "two statements that are accepted at once, whatever fails, pay for a night once" {
  set_time_limit(2m)
  with_server(() => {
    (owner, desk) = open_guesthouse()
    _ = bill_across_two_months(desk)
    months = ["2027-01", "2027-02"]
    seen = months.map(month => approval(owner, month))
    replies =
      simulate(() => tasks.map_index(2, i => owner.post("/statements/{months[i]}/accept", seen[i])))

    // Each was seen with the shared nights unpaid, so only one of them can go through.
    expect replies.count(reply => reply.end is :status(200)) <= 1
    for i, month in months {
      again = accept(owner, month)
      if replies[i].end is :status(200) { expect again.text_at("error") == "already_accepted" }
    }

    paid = months.map(month => owner.get("/statements/{month}").json_at("to_pay"))
    expect paid == ["30.00", "30.00"] or paid == ["0.00", "60.00"]
  })
}

test "the owner accepts just what they saw, though the desk changes it at the same moment" {
  (method, path, body) = each(
    ("POST", "/rates/EUR", `{"rates":{"2027-01-01":12}}`),
    ("PUT", "/statements/2027-01/lines/1/link", `{"stays":[]}`),
    ("POST", "/outcome", `{"status":"no_show"}`),
  )
  with_server(() => {
    (owner, desk) = open_guesthouse()
    stay = bill_across_two_months(desk)
    (seen, form) = (owner.get("/statements/2027-01"), approval(owner, "2027-01"))
    replies = simulate(only: [], () => tasks.map_index(2, i => {
      if i == 0 {
        owner.post("/statements/2027-01/accept", form)
      } else if method == "PUT" {
        desk.put(path, body)
      } else {
        desk.post(if path == "/outcome" { "{stay}/outcome" } else { "{path}" }, body)
      }
    }))

    now = owner.get("/statements/2027-01")
    if replies[0].status() == 200 {
      for field in ["version", "to_pay", "disputes", "lines", "items"] {
        expect now.json_at(field) == seen.json_at(field)
      }
    } else {
      expect replies[0].text_at("error") == "report_changed"
      expect now.json_at("to_pay") != seen.json_at("to_pay") and not now.contains(`"by"`)
    }
  })
}
