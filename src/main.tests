// These tests run the real server on a simulated network, disk and clock. Each starts on
// 1 March 2027.
import json
import tasks
import server/access_test { Customer }
import server/request_search
import server/scenarios { Reply, TestClient, anonymous, as_user, kill, start }
import server/two_worlds
import ./money { Money }
import ./report { Report }
import ./samples { date }

with scenarios

pub fn with_server(scene: fn()) {
  scenarios.run(main, settings: ["OWNER_NAME=owner", "OWNER_PASSWORD=owner password"], scene)
}

pub fn log_in(name: Str) -> TestClient {
  as_user(name)
    .with_login(anonymous().post("/login", "name={name}&password={name}+password", :form))
}

pub fn hire(owner: TestClient, name: Str) -> Text {
  owner.post("/staff", json.object().put("name", name).put("password", "{name} password").finish())
    .text_at("id")
}

const terms = `{"commission_percent":15,"free_cancellation_days":7,"late_cancellation_nights":1,"no_show_nights":1}`

test "the contract's terms outlast a crash, and can be withdrawn" {
  with_server(() => {
    owner = log_in("owner")
    expect owner.put("/contract/2027-01-01", terms).status() == 200
    expect owner.put("/contract/2027-06-01", terms.replace("15", "101")).status() == 400
    expect anonymous().get("/contract").status() == 401

    kill()
    start([])
    contract = owner.get("/contract")
    expect contract.int_at("versions.size") == 1
    expect contract.json_at("versions.0.terms.commission_percent") == "15.00"

    expect owner.delete("/contract/2027-01-01").status() == 204
    expect owner.delete("/contract/2027-01-01").status() == 404
  })
}

test "the terms may have a sum to ignore, from 0 to 1,000" {
  with_server(() => {
    owner = log_in("owner")
    expect owner.put("/contract/2027-01-01", terms).status() == 200
    expect owner.get("/contract").json_at("versions.0.terms.ignore_up_to") == "0.00"
    for (sum, status) in [("1000", 200), ("-1", 400), ("0.005", 400), ("1000.01", 400)] {
      changed = terms.replace("}", `,"ignore_up_to":` + sum + "}")
      expect owner.put("/contract/2027-01-01", changed).status() == status
      expect owner.get("/contract").json_at("versions.0.terms.ignore_up_to") == "1000.00"
    }
  })
}

test "the owner adds and removes receptionists, who can't do the owner's jobs" {
  with_server(() => {
    owner = log_in("owner")
    id = hire(owner, "samira")
    samira = log_in("samira")
    expect samira.get("/contract").status() == 200
    expect samira.put("/contract/2027-01-01", terms).status() == 403
    expect samira.post("/staff", `{"name":"friend","password":"friend password"}`).status() == 403

    staff = owner.get("/staff")
    expect staff.int_at("staff.size") == 2
    expect owner.delete("/staff/{staff.text_at("staff.0.id")}").status() == 409
    expect owner.delete("/staff/{id}").status() == 204
    expect samira.get("/contract").status() == 401
  })
}

test "a receptionist replaces the password that the owner chose" {
  with_server(() => {
    _ = hire(log_in("owner"), "samira")
    change = `{"old_password":"samira password","new_password":"known only to her"}`
    expect log_in("samira").post("/password", change).status() == 200
    expect anonymous().post("/login", "name=samira&password=samira+password", :form).status() == 401
    expect anonymous().post("/login", "name=samira&password=known+only+to+her", :form).status()
      == 200
  })
}

test "rates are added, corrected and removed" {
  with_server(() => {
    owner = log_in("owner")
    expect owner.post("/rates/EUR", `{"rates":{"2027-01-04":10.8,"2027-01-05":1.09}}`).status()
      == 204
    expect owner.post("/rates/EUR", `{"rates":{"2027-01-05":10.9}}`).status() == 204
    expect owner.post("/rates/EUR", `{"rates":{"2027-01-06":0}}`).status() == 400
    expect owner.post("/rates/MAD", `{"rates":{"2027-01-06":2}}`).status() == 400
    expect owner.delete("/rates/EUR/2027-01-04").status() == 204
    expect owner.get("/rates/EUR").json_at("rates") == `{"2027-01-05":10.900000}`
  })
}

// An agency booking at 1,000 dirhams a night.
fn booking(reference: Str, guest: Str, room: Str, arrival: Str, departure: Str) -> Text {
  json.object()
    .put("guest", guest)
    .put("channel", "agency")
    .put("reference", reference)
    .put("room", room)
    .put("arrival", arrival)
    .put("departure", departure)
    .put("price", 1000)
    .finish()
}

test "the register has each night's room and price, and one party in a room" {
  with_server(() => {
    owner = log_in("owner")
    walk_in = `{"guest":"Omar","channel":"direct","room":"Jasmin","arrival":"2027-01-08","departure":"2027-01-10","price":800,"prices":{"2027-01-09":950}}`
    stay = owner.post("/stays", walk_in)
    expect stay.int_at("nights.size") == 2
    expect stay.json_at("nights.1") == `{"date":"2027-01-09","room":"jasmin","price":950.00}`

    expect owner.post("/stays", booking("1", "Ann", " JASMIN", "2027-01-09", "2027-01-11"))
        .text_at("error")
      == "room_taken"
    expect owner.post("/stays", booking("1", "Ann", "Jasmin", "2027-01-10", "2027-01-10")).status()
      == 400
    expect owner.post("/stays", walk_in.replace("01-09", "01-10")).status() == 400
    expect owner.post("/stays", booking("1", "Ann", "Jasmin", "2027-01-10", "2027-01-11")).status()
      == 201
    expect owner.get("/stays").int_at("stays.size") == 2
    expect owner.get("/stays?night=2027-01-10").text_at("stays.0.guest") == "Ann"

    expect owner.delete("/stays/{stay.text_at("id")}").status() == 204
    expect owner.get("/stays/{stay.text_at("id")}").status() == 404
  })
}

// Adds a stay, and returns its path.
fn book(
  client: TestClient,
  reference: Str,
  guest: Str,
  room: Str,
  arrival: Str,
  departure: Str,
) -> Text {
  "/stays/"
    + client.post("/stays", booking(reference, guest, room, arrival, departure)).text_at("id")
}

test "a change of room keeps the booked price, and a night added at the desk has none" {
  with_server(() => {
    owner = log_in("owner")
    ann = book(owner, "1", "Ann", "1", "2027-01-10", "2027-01-12")
    expect owner.post("{ann}/move", `{"from":"2027-01-12","room":"2"}`).status() == 400
    expect owner.post("{ann}/move", `{"from":"2027-01-11","room":"2","price":1400}`).status() == 200
    expect owner.post("{ann}/extend", `{"departure":"2027-01-12","price":700}`).status() == 400
    expect owner.post("{ann}/extend", `{"departure":"2028-01-12","price":700}`).status() == 400
    expect owner.post("{ann}/extend", `{"departure":"2027-01-13","price":700}`).status() == 200

    stay = owner.patch(ann, `{"guest":"Anne","prices":{"2027-01-10":900}}`)
    expect stay.text_at("guest") == "Anne" and stay.text_at("reference") == "1"
    expect stay.json_at("nights.0")
      == `{"date":"2027-01-10","room":"1","price":900.00,"booked_price":900.00}`
    expect stay.json_at("nights.1")
      == `{"date":"2027-01-11","room":"2","price":1400.00,"booked_price":1000.00}`
    expect stay.json_at("nights.2") == `{"date":"2027-01-12","room":"2","price":700.00}`

    expect owner.patch(ann, `{"booked_prices":{"2027-01-11":900}}`).json_at("nights.1")
      == `{"date":"2027-01-11","room":"2","price":1400.00,"booked_price":900.00}`
    expect owner.patch(ann, `{"booked_prices":{"2027-01-12":900}}`).status() == 400
  })
}

test "the nights that a guest gives up can be let again" {
  with_server(() => {
    owner = log_in("owner")
    ann = book(owner, "1", "Ann", "1", "2027-01-10", "2027-01-14")
    expect owner.post("{ann}/outcome", `{"status":"left_early","on":"2027-01-14"}`).status() == 400
    expect owner.post("{ann}/outcome", `{"status":"cancelled"}`).status() == 400
    expect owner.post("{ann}/outcome", `{"status":"left_early","on":"2027-01-12"}`).status() == 200
    expect owner.post("{ann}/extend", `{"departure":"2027-01-15","price":700}`).status() == 409

    expect owner.post("/stays", booking("2", "Bo", "1", "2027-01-11", "2027-01-14")).status() == 409
    expect owner.post("/stays", booking("2", "Bo", "1", "2027-01-12", "2027-01-14")).status() == 201
    expect owner.post("{ann}/outcome", `{"status":"stayed"}`).status() == 409
  })
}

test "when two requests want the same room, only one gets it" {
  with_server(() => {
    owner = log_in("owner")
    statuses = simulate(only: [], () => tasks.map_index(2, i => {
      owner.post("/stays", booking("{i}", "Ann", "1", "2027-01-10", "2027-01-12")).status()
    }))

    expect statuses.sorted() == [201, 409]
  })
}

fn upload(client: TestClient, month: Str, total: Str, lines: [Str]) -> Reply {
  file = "reference,guest,check_in,check_out,commission\n" + lines.join("\n")
  client.put("/statements/{month}?currency=EUR&total={total}", file, :text)
}

test "a month's upload replaces its last one, unless it doesn't add up" {
  with_server(() => {
    owner = log_in("owner")
    expect upload(owner, "2027-01", "45", ["1,Ann,2027-01-10,2027-01-13,45"]).status() == 200
    expect upload(owner, "2027-01", "30", ["1,Ann,2027-01-10,2027-01-12,30"]).status() == 200
    expect upload(owner, "2027-01", "60", ["1,Ann,2027-01-10,2027-01-11,15"]).status() == 422

    listed = owner.get("/statements")
    expect listed.int_at("statements.size") == 1 and listed.json_at("statements.0.total") == "30.00"
    expect owner.delete("/statements/2027-01").status() == 204
    expect owner.delete("/statements/2027-01").status() == 404
  })
}

// Sets the terms, and a rate at which a night at 1,000 dirhams is 15 euros. Returns the owner and
// a receptionist.
fn open_guesthouse(receptionist: Str = "samira") -> (TestClient, TestClient) {
  owner = log_in("owner")
  _ = hire(owner, receptionist)
  expect owner.put("/contract/2027-01-01", terms.replace("}", `,"max_rate_age_days":90}`)).status()
    == 200
  expect owner.post("/rates/EUR", `{"rates":{"2027-01-01":10}}`).status() == 204
  (owner, log_in(receptionist))
}

// Each dispute's line, night, amount and reason.
fn disputes(report: Reply) -> List<Text> {
  List.filled_by(report.int_at("disputes.size"), at => {
    ["line", "night", "amount", "reason"]
      .map(field => report.json_at("disputes.{at}.{field}").replace(`"`, ""))
      .join(" ")
  })
}

test "what changed at the desk is disputed, night by night" {
  with_server(() => {
    (_, desk) = open_guesthouse()
    shortened = book(desk, "1001", "Élise Roy", "1", "2027-01-10", "2027-01-13")
    _ = desk.post("{shortened}/outcome", `{"status":"left_early","on":"2027-01-12"}`)
    moved = book(desk, "2002", "Hans Weber", "2", "2027-01-10", "2027-01-12")
    _ = desk.post("{moved}/move", `{"from":"2027-01-11","room":"suite","price":1400}`)
    extended = book(desk, "3003", "Mohamed El Fassi", "3", "2027-01-10", "2027-01-11")
    _ = desk.post("{extended}/extend", `{"departure":"2027-01-12","price":1000}`)
    cancelled = book(desk, "4004", "John Smith", "4", "2027-01-10", "2027-01-12")
    _ = desk.post("{cancelled}/outcome", `{"status":"cancelled","on":"2027-01-08"}`)

    _ = upload(desk, "2027-01", "166", [
      "1001,ROY Elise,2027-01-10,2027-01-13,45",
      "2002,H. Weber,2027-01-10,2027-01-12,36",
      ",Muhammad Elfassi,2027-01-10,2027-01-13,45",
      "4004,John Smith,2027-01-10,2027-01-12,30",
      "5005,Pierre Martin,2027-01-20,2027-01-21,15",
      "900,Goodwill credit,,,-5",
    ])
    report = desk.get("/statements/2027-01")
    expect disputes(report) == [
      "1 2027-01-12 15.00 left_early",
      "2 2027-01-11 6.00 overcharged",
      "3 2027-01-11 15.00 added_at_desk",
      "3 2027-01-12 15.00 not_in_register",
      "4 2027-01-11 15.00 cancelled",
      "5 2027-01-20 15.00 no_matching_stay",
    ]
    expect report.json_at("to_pay") == "85.00" and report.json_at("disputed") == "81.00"
    expect report.text_at("lines.2.link.how") == "by_name" and report.int_at("blockers.size") == 0
    expect report.text_at("disputes.1.explanation")
      == "21.00 was billed, but 15.00% of 1000.00 MAD at a rate of 10 is 15.00."
  })
}

test "correcting an upgrade's price doesn't put commission on the upgrade" {
  with_server(() => {
    (_, desk) = open_guesthouse()
    stay = book(desk, "1001", "Ann Lee", "1", "2027-01-10", "2027-01-12")
    _ = desk.post("{stay}/move", `{"from":"2027-01-10","room":"suite","price":1500}`)
    _ = desk.post("{stay}/outcome", `{"status":"left_early","on":"2027-01-11"}`)
    expect desk.patch(stay, `{"prices":{"2027-01-10":1600,"2027-01-11":1600}}`).status() == 200
    _ = upload(desk, "2027-01", "30", ["1001,Ann Lee,2027-01-10,2027-01-12,30"])
    expect disputes(desk.get("/statements/2027-01")) == ["1 2027-01-11 15.00 left_early"]
  })
}

test "the receptionist settles a doubtful link by hand" {
  with_server(() => {
    (_, desk) = open_guesthouse()
    stay = book(desk, "1001", "Ann Lee", "1", "2027-01-10", "2027-01-11")
    _ = upload(desk, "2027-01", "15", [",Lee,2027-01-10,2027-01-11,15"])
    (january, link) = ("/statements/2027-01", "/statements/2027-01/lines/1/link")
    doubtful = desk.get(january)
    expect doubtful.json_at("blockers") == `[{"problem":"needs_link","line":1}]`
    choice = json.object().put("stays", [doubtful.text_at("lines.0.link.candidates.0")]).finish()

    expect desk.put(link, `{"stays":["unknown"]}`).status() == 400
    expect desk.put("{january}/lines/2/link", choice).status() == 404
    expect desk.put(link, `{"stays":[]}`).status() == 204
    expect desk.get(january).int_at("blockers.size") == 0
    expect disputes(desk.get(january)) == ["1 2027-01-10 15.00 no_matching_stay"]
    expect desk.delete(link).status() == 204
    expect desk.get(january).int_at("blockers.size") == 1

    expect desk.put(link, choice).status() == 204
    expect desk.get(january).json_at("to_pay") == "15.00"
    expect desk.delete(stay).status() == 204
    expect desk.get(january).text_at("lines.0.link.how") == "unmatched"
  })
}

// The body with which to accept the month's report as it is now.
pub fn approval(client: TestClient, month: Str) -> Text {
  json.object().put("version", client.get("/statements/{month}").text_at("version")).finish()
}

pub fn accept(client: TestClient, month: Str) -> Reply {
  client.post("/statements/{month}/accept", approval(client, month))
}

// January's statement bills the first two of Ann's four nights, and February's bills them all.
// Returns her stay's path.
fn bill_across_two_months(desk: TestClient) -> Text {
  stay = book(desk, "1001", "Ann Lee", "1", "2027-01-30", "2027-02-03")
  _ = upload(desk, "2027-01", "30", ["1001,Ann Lee,2027-01-30,2027-02-01,30"])
  _ = upload(desk, "2027-02", "60", ["1001,Ann Lee,2027-01-30,2027-02-03,60"])
  stay
}

test "a stay that spans two statements is paid for once" {
  with_server(() => {
    (owner, desk) = open_guesthouse()
    stay = bill_across_two_months(desk)
    expect accept(desk, "2027-01").status() == 403
    expect accept(owner, "2027-01").json_at("to_pay") == "30.00"

    // Moving or deleting the stay doesn't free its nights to be charged again.
    expect desk.post("{stay}/move", `{"from":"2027-01-31","room":"2"}`).status() == 409
    expect desk.delete(stay).status() == 409
    expect desk.post("{stay}/move", `{"from":"2027-02-01","room":"2"}`).status() == 200

    kill()
    start([])
    february = accept(owner, "2027-02")
    expect desk.get("/statements/2027-02/letter")
      .contains("already charged on the statement for 2027-01")
    expect february.json_at("to_pay") == "30.00" and february.text_at("accepted.by") == "owner"
    expect disputes(february)
      == ["1 2027-01-30 15.00 already_charged", "1 2027-01-31 15.00 already_charged"]
  })
}

test "the owner accepts only a complete report that they've seen, and then it's final" {
  with_server(() => {
    (owner, desk) = open_guesthouse()
    stay = bill_across_two_months(desk)
    seen = approval(owner, "2027-01")
    _ = desk.delete("/rates/EUR/2027-01-01")
    expect accept(owner, "2027-01").text_at("error") == "blocked"
    _ = desk.post("/rates/EUR", `{"rates":{"2027-01-01":12}}`)
    expect owner.post("/statements/2027-01/accept", seen).text_at("error") == "report_changed"
    accepted = accept(owner, "2027-01")
    expect accepted.json_at("to_pay") == "25.00"

    expect accept(owner, "2027-01").text_at("error") == "already_accepted"
    expect upload(desk, "2027-01", "0", []).text_at("error") == "already_accepted"
    expect desk.delete("/statements/2027-01").text_at("error") == "already_accepted"
    expect desk.put("/statements/2027-01/lines/1/link", `{"stays":[]}`).text_at("error")
      == "already_accepted"
    expect desk.post("{stay}/outcome", `{"status":"no_show"}`).status() == 200
    expect desk.get("/statements/2027-01").body == accepted.body
  })
}

test "two statements that are accepted at once, whatever fails, pay for a night once" {
  set_time_limit(2m)
  with_server(() => {
    (owner, desk) = open_guesthouse()
    _ = bill_across_two_months(desk)
    months = ["2027-01", "2027-02"]
    seen = months.map(month => approval(owner, month))
    replies =
      simulate(() => tasks.map_index(2, i => owner.post("/statements/{months[i]}/accept", seen[i])))

    // Each was seen with the shared nights unpaid, so only one of them can go through.
    expect replies.count(reply => reply.end is :status(200)) <= 1
    for i, month in months {
      again = accept(owner, month)
      if replies[i].end is :status(200) { expect again.text_at("error") == "already_accepted" }
    }

    paid = months.map(month => owner.get("/statements/{month}").json_at("to_pay"))
    expect paid == ["30.00", "30.00"] or paid == ["0.00", "60.00"]
  })
}

test "the owner accepts just what they saw, though the desk changes it at the same moment" {
  (method, path, body) = each(
    ("POST", "/rates/EUR", `{"rates":{"2027-01-01":12}}`),
    ("PUT", "/statements/2027-01/lines/1/link", `{"stays":[]}`),
    ("POST", "/outcome", `{"status":"no_show"}`),
  )
  with_server(() => {
    (owner, desk) = open_guesthouse()
    stay = bill_across_two_months(desk)
    (seen, form) = (owner.get("/statements/2027-01"), approval(owner, "2027-01"))
    replies = simulate(only: [], () => tasks.map_index(2, i => {
      if i == 0 {
        owner.post("/statements/2027-01/accept", form)
      } else if method == "PUT" {
        desk.put(path, body)
      } else {
        desk.post(if path == "/outcome" { "{stay}/outcome" } else { "{path}" }, body)
      }
    }))

    now = owner.get("/statements/2027-01")
    if replies[0].status() == 200 {
      for field in ["version", "to_pay", "disputes", "lines", "items"] {
        expect now.json_at(field) == seen.json_at(field)
      }
    } else {
      expect replies[0].text_at("error") == "report_changed"
      expect now.json_at("to_pay") != seen.json_at("to_pay") and not now.contains(`"by"`)
    }
  })
}

test "a stay that's linked twice by hand counts once, and its workings are shown" {
  with_server(() => {
    (_, desk) = open_guesthouse()
    id = book(desk, "1001", "Ann Lee", "1", "2027-01-10", "2027-01-11").trim_prefix("/stays/")
    _ = upload(desk, "2027-01", "30", [",Someone,2027-01-10,2027-01-11,30"])
    _ = desk.put("/statements/2027-01/lines/1/link", json.object().put("stays", [id, id]).finish())
    report = desk.get("/statements/2027-01")
    expect disputes(report) == ["1 2027-01-10 15.00 overcharged"]
    expect report.json_at("items.0.due")
      == `{"price":1000.00,"percent":15.00,"rate":10.000000,"commission":15.00,"tolerance":0.00}`
  })
}

const second_month = "/statements/2027-02"

// Links February's first line by hand. A date that's "" is left out.
fn link_nights(desk: TestClient, stay: Str, check_in: Str, check_out: Str) -> Reply {
  var choice = json.object().put("stays", [stay.trim_prefix("/stays/")])
  if check_in != "" { choice = choice.put("check_in", check_in) }
  if check_out != "" { choice = choice.put("check_out", check_out) }
  desk.put("{second_month}/lines/1/link", choice.finish())
}

// January's statement paid for the first two of Ann's four nights. February's bills the other two,
// and prints all the dates. Returns her stay's path.
fn bill_the_unpaid_nights(owner: TestClient, desk: TestClient) -> Text {
  stay = book(desk, "1", "Ann Lee", "a", "2027-01-10", "2027-01-14")
  _ = upload(desk, "2027-01", "30", ["1,Ann Lee,2027-01-10,2027-01-12,30"])
  expect accept(owner, "2027-01").json_at("to_pay") == "30.00"
  _ = upload(desk, "2027-02", "30", ["1,Ann Lee,2027-01-10,2027-01-14,30"])
  expect desk.get(second_month).json_at("to_pay") == "15.00"
  stay
}

test "a line for a stay's unpaid nights is paid once they're chosen by hand" {
  with_server(() => {
    (owner, desk) = open_guesthouse()
    stay = bill_the_unpaid_nights(owner, desk)
    expect link_nights(desk, stay, "2027-01-10", "2027-01-12").status() == 204
    expect disputes(desk.get(second_month))
      == ["1 2027-01-10 15.00 already_charged", "1 2027-01-11 15.00 already_charged"]
    expect link_nights(desk, stay, "2027-01-12", "2027-01-14").status() == 204

    kill()
    start([])
    draft = desk.get(second_month)
    expect draft.json_at("to_pay") == "30.00" and disputes(draft).is_empty()
    expect draft.text_at("lines.0.check_in") == "2027-01-10"
    expect draft.text_at("lines.0.link.check_in") == "2027-01-12"
    expect draft.text_at("lines.0.link.check_out") == "2027-01-14"
    expect accept(owner, "2027-02").json_at("lines") == draft.json_at("lines")
  })
}

type LinkEnd = undone | made_again | stay_deleted | uploaded_again

test "the dates that are chosen by hand last as long as their link" {
  end = each(LinkEnd.all)
  with_server(() => {
    (owner, desk) = open_guesthouse()
    stay = bill_the_unpaid_nights(owner, desk)
    spare = book(desk, "2", "Bo Berg", "b", "2027-01-12", "2027-01-14")
    chosen = if end is :stay_deleted { spare } else { stay }
    expect link_nights(desk, chosen, "2027-01-12", "2027-01-14").status() == 204
    expect desk.get(second_month).json_at("to_pay") == "30.00"

    _ = match end {
      :undone => desk.delete("{second_month}/lines/1/link")
      :made_again => link_nights(desk, stay, "", "")
      :stay_deleted => desk.delete(spare)
      :uploaded_again => upload(desk, "2027-02", "30", ["1,Ann Lee,2027-01-10,2027-01-14,30"])
    }

    report = desk.get(second_month)
    expect report.json_at("to_pay") == "15.00"
    expect not report.json_at("lines.0.link").contains("check_")
  })
}

// Ann slept January's two nights, and February's statement bills them. Returns her stay's path.
fn bill_a_tie(desk: TestClient) -> Text {
  stay = book(desk, "1", "Ann Lee", "a", "2027-01-30", "2027-02-03")
  _ = desk.post("{stay}/outcome", `{"status":"left_early","on":"2027-02-01"}`)
  _ = upload(desk, "2027-02", "30", ["1,Ann Lee,2027-01-30,2027-02-03,30"])
  stay
}

test "a line that ties with the month's exempt nights is paid once its own are chosen by hand" {
  with_server(() => {
    (_, desk) = open_guesthouse()
    stay = bill_a_tie(desk)
    expect disputes(desk.get(second_month))
      == ["1 2027-02-01 15.00 left_early", "1 2027-02-02 15.00 left_early"]
    expect link_nights(desk, stay, "2027-01-30", "2027-02-01").status() == 204
    expect desk.get(second_month).json_at("to_pay") == "30.00"
    expect link_nights(desk, stay, "2027-01-30", "2027-01-31").status() == 204
    expect disputes(desk.get(second_month)) == ["1 2027-01-30 15.00 overcharged"]
  })
}

test "dates by hand come together, and hold at least one of the line's own nights and no other" {
  with_server(() => {
    (_, desk) = open_guesthouse()
    stay = bill_a_tie(desk)
    seen = approval(desk, "2027-02")
    for (check_in, check_out) in [
      ("2027-01-30", ""),
      ("", "2027-02-01"),
      ("2027-01-31", "2027-01-31"),
      ("2027-02-01", "2027-01-30"),
      ("2027-01-29", "2027-02-01"),
      ("2027-02-01", "2027-02-04"),
    ] {
      refusal = link_nights(desk, stay, check_in, check_out)
      expect refusal.status() == 400 and refusal.text_at("error") == "bad_dates"
      expect approval(desk, "2027-02") == seen
    }

    _ = upload(desk, "2027-02", "30", ["1,Ann Lee,,,30"])
    undated = approval(desk, "2027-02")
    expect link_nights(desk, stay, "2027-01-30", "2027-02-01").status() == 400
    expect approval(desk, "2027-02") == undated
  })
}

type Offset = Int where 0 <= it <= 4
type Cents = Int where 1 <= it <= 8_000

// The line's dates, from 30 January to 3 February.
fn day(offset: Int) -> Text {
  "{date("2027-01-30").plus_days(offset) else panic("it's in 2027")}"
}

test "a line is judged as if the file had whichever of its dates are chosen by hand" (
  nights_slept: Offset,
  nights_paid: Offset,
  cents: Cents,
) {
  set_time_limit(2m)
  with_server(() => {
    (owner, desk) = open_guesthouse()
    stay = book(desk, "1", "Ann Lee", "a", day(0), day(4))
    if nights_paid > 0 {
      _ = upload(desk, "2027-01", "60", ["1,Ann Lee,{day(0)},{day(nights_paid)},60"])
      expect accept(owner, "2027-01").status() == 200
    }

    if nights_slept < 4 {
      (status, on) = if nights_slept == 0 {
        ("cancelled", day(-7))
      } else {
        ("left_early", day(nights_slept))
      }

      outcome = json.object().put("status", status).put("on", on).finish()
      expect desk.post("{stay}/outcome", outcome).status() == 200
    }

    amount = "{Money.units(cents)}"
    for first in 0..4 {
      for end in first + 1..=4 {
        _ = upload(desk, "2027-02", amount, ["1,Ann Lee,{day(first)},{day(end)},{amount}"])
        printed = desk.get(second_month)
        _ = upload(desk, "2027-02", amount, ["1,Ann Lee,{day(0)},{day(4)},{amount}"])
        expect link_nights(desk, stay, day(first), day(end)).status() == 204
        chosen = desk.get(second_month)
        for field in ["to_pay", "disputes", "items"] {
          expect chosen.json_at(field) == printed.json_at(field)
        }

        shown = json.decode<Report>(chosen.body)
        expect shown.to_pay + shown.disputed == Money.units(cents)
        for item in shown.items.filter(it => it.accepted > 0) {
          expect item.night is some(night) and night < date(day(nights_slept))
        }
      }
    }
  })
}

test "a credit cancels a charge by the file's dates, whichever were chosen by hand" {
  with_server(() => {
    (_, desk) = open_guesthouse()
    stay = bill_a_tie(desk)
    _ = upload(desk, "2027-02", "-30", [
      "1,Ann Lee,2027-01-30,2027-02-03,30",
      "1,Ann Lee,2027-01-30,2027-02-01,-30",
      "1,Ann Lee,2027-01-30,2027-02-03,-30",
    ])
    expect link_nights(desk, stay, "2027-01-30", "2027-02-01").status() == 204
    report = desk.get(second_month)
    expect List.filled_by(3, at => report.text_at("lines.{at}.link.how"))
      == ["reversed", "unmatched", "reversed"]
  })
}

test "neither a stranger nor a former receptionist can tell of a stay, a statement or a dispute" {
  set_time_limit(2m)
  two_worlds.run(with_server, worlds => {
    (owner, desk) = open_guesthouse()
    outsiders = [anonymous(), log_in_and_leave(owner, "leaver", hire(owner, "leaver"))]
    _ = worlds.secretly(owner: owner, outsiders: outsiders, () => {
      _ = upload(owner, "2027-02", "15", ["2002,Bo Berg,2027-02-10,2027-02-11,15"])
      accept(owner, "2027-02")
    })

    _ = worlds.secretly(owner: desk, outsiders: outsiders, () => {
      desk.post("/stays", booking("1001", "Ann Lee", "1", "2027-01-10", "2027-01-11"))
    })

    _ = worlds.secretly(owner: desk, outsiders: outsiders, () => {
      upload(desk, "2027-01", "15", ["1001,Ann Lee,2027-01-10,2027-01-11,15"])
    })

    for outsider in outsiders {
      _ = outsider.put("/statements/2027-01/lines/1/link", `{"stays":[]}`)
      _ = outsider.delete("/statements/2027-01/lines/1/link")
      _ = outsider.post("/statements/2027-02/concessions", `{"disputes":[1]}`)
    }

    worlds.also_get([
      "/stays?night=2027-01-10", "/statements/2027-01", "/statements/2027-01/letter",
      "/disputes?all=true",
    ])
  })
}

// All the staff share one guesthouse. This sends a request that works to each route that the next
// two tests couldn't make one up for.
fn set_up_staff(name: Str) -> Customer {
  (owner, desk) = open_guesthouse(name)
  leaver_id = hire(owner, "{name}spare")
  stay = book(desk, name, "{name} Lee", name, "2027-01-30", "2027-02-03")

  // This runs twice on one server, and a month can only be accepted once.
  (month, draft) = if name == access_test.names[0] {
    ("2027-01", "2027-03")
  } else {
    ("2027-02", "2027-04")
  }

  _ = upload(desk, month, "75", [
    "{name},{name} Lee,2027-01-30,2027-02-01,30",
    ",{name} Orr,{month}-20,{month}-23,45",
  ])
  _ = upload(desk, draft, "60", ["{name},{name} Lee,2027-01-30,2027-02-03,60"])
  _ = desk.post("{stay}/extend", `{"departure":"2027-02-05","price":700}`)
  _ = desk.post(
    "{stay}/move",
    `{"from":"2027-02-02","room":"suite"}`.replace("suite", "{name} suite"),
  )
  _ = desk.patch(stay, `{"prices":{"2027-02-01":900,"2027-02-02":950}}`)
  _ = desk.patch(stay, `{"booked_prices":{"2027-02-01":800,"2027-02-02":850}}`)
  _ = desk.post("{stay}/outcome", `{"status":"cancelled","on":"2027-01-20"}`)
  _ = desk.post("{stay}/outcome", `{"status":"no_show","fee_waived":true}`)
  _ = desk.post("{stay}/outcome", `{"status":"left_early","on":"2027-02-02"}`)
  for status in ["left_early", "cancelled"] {
    more = `,"prices":{"2027-01-10":900,"2027-01-11":950},"outcome":{"status":"`
      + status
      + `","on":"2027-01-11"}}`
    _ = desk.post(
      "/stays",
      booking(status, name, name, "2027-01-10", "2027-01-12").replace("}", more),
    )
  }

  _ = desk.put(
    "/statements/{draft}/lines/1/link",
    json.object()
      .put("stays", [stay.trim_prefix("/stays/")])
      .put("check_in", "2027-02-01")
      .put("check_out", "2027-02-03")
      .finish(),
  )
  _ = accept(owner, month)
  late = book(desk, "{name}late", "{name} Orr", name, "{month}-20", "{month}-23")
  _ = owner.post(
    "/statements/{month}/concessions",
    json.object().put("disputes", [1, 2]).put("stay", late.trim_prefix("/stays/")).finish(),
  )
  _ = hire(owner, "{name}new")
  _ = log_in("{name}new").post(
    "/password",
    json.object()
      .put("old_password", "{name}new password")
      .put("new_password", "another password")
      .finish(),
  )
  Customer {
    people: [owner, desk],
    refused: [
      (desk, "PUT DELETE /contract/*"),
      (desk, "/staff/*"),
      (desk, "POST /statements/:month/accept"),
      (desk, "POST /statements/:month/concessions"),
      (log_in_and_leave(owner, "{name}spare", leaver_id), "/* except /login /healthz"),
    ],
  }
}

fn log_in_and_leave(owner: TestClient, name: Str, id: Str) -> TestClient {
  client = log_in(name)
  expect owner.delete("/staff/{id}").status() == 204
  client
}

test "each route refuses strangers, and the owner's refuse receptionists" {
  set_time_limit(5m)
  access_test.run(with_server, set_up_staff, [:shared("/*")])
}

// This sends thousands of generated requests, and fails if one breaks a rule in state.stet, causes
// a panic or gets a 500.
test "no sequence of requests breaks a rule" (seed: request_search.Seed) {
  set_time_limit(3m)
  request_search.run(with_server, seed, set_up_staff)
}
