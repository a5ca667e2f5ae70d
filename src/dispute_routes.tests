// Follows disputes through the real server. Dates are in 2026, and a night's commission is 15.00
// euros.
import json
import server/scenarios { Reply, TestClient, anonymous }
import ./main { accept, hire, log_in, with_server }
import ./money { Money }

with scenarios

const terms = `{"commission_percent":15,"free_cancellation_days":7,"late_cancellation_nights":1,"no_show_nights":1,"tolerance":0.01,"max_rate_age_days":90}`

// Adds an agency stay, and returns its id.
fn book(desk: TestClient, reference: Str, guest: Str, room: Str, from: Str, to: Str) -> Text {
  stay = json.object()
    .put("guest", guest)
    .put("channel", "agency")
    .put("reference", reference)
    .put("room", room)
    .put("arrival", "2026-{from}")
    .put("departure", "2026-{to}")
    .put("price", 1080)
  desk.post("/stays", stay.finish()).text_at("id")
}

fn upload(desk: TestClient, month: Str, lines: [Text], currency: Str = "EUR") -> Reply {
  total = lines.sum(line => Money.read(line.cut_last(',').1 else "") else panic("it has an amount"))
  file = "reference,guest,check_in,check_out,commission\n" + lines.join("\n")
  expect desk.put("/statements/{month}?currency={currency}&total={total}", file, :text).status()
    == 200
  desk.get("/statements/{month}")
}

// A line with Ann's reference and booked dates.
fn for_ann(amount: Str) -> Text { "1,Ann Lee,2026-10-10,2026-10-13,{amount}" }

// Ann books three nights and leaves after two, and October's statement has these lines and is
// accepted. The scene gets the owner, a receptionist and her stay's path.
fn after_october(lines: [Text], scene: fn(TestClient, TestClient, Str)) {
  with_server(() => {
    owner = log_in("owner")
    _ = hire(owner, "samira")
    desk = log_in("samira")
    expect owner.put("/contract/2026-01-01", terms).status() == 200
    expect desk.post("/rates/EUR", `{"rates":{"2026-10-01":10.8}}`).status() == 204
    ann = "/stays/" + book(desk, "1", "Ann Lee", "a", "10-10", "10-13")
    expect desk.post("{ann}/outcome", `{"status":"left_early","on":"2026-10-12"}`).status() == 200
    _ = upload(desk, "2026-10", lines)
    expect accept(owner, "2026-10").status() == 200
    scene(owner, desk, ann)
  })
}

// Those fields of each item in one of the reply's lists.
fn rows(reply: Reply, list: Str, fields: [Str]) -> List<Text> {
  List.filled_by(reply.int_at("{list}.size"), at => {
    fields.map(field => reply.json_at("{list}.{at}.{field}").replace(`"`, "")).join(" ")
  })
}

fn listed(page: Reply) -> List<Text> {
  rows(page, "disputes", ["month", "number", "credited", "conceded", "open"])
}

test "staff see a dispute once its statement is accepted" {
  after_october([for_ann("45")], (_, desk, _) => {
    _ = upload(desk, "2026-11", [for_ann("45")])
    expect desk.get("/disputes").body
      == `{"disputes":[{"month":"2026-10","number":1,"line":1,"reference":"1","guest":"Ann Lee","night":"2026-10-12","room":"a","amount":15.00,"reason":"left_early","explanation":"The guest left before this night, and no fee applies to it.","currency":"EUR","credited":0.00,"conceded":0.00,"open":15.00}],"totals":{"EUR":15.00}}`
    expect anonymous().get("/disputes").status() == 401
  })
}

test "the pages go by month and number, and each has the whole totals" {
  after_october([for_ann("45")], (owner, desk, _) => {
    _ = upload(desk, "2026-09", ["9,Cy Orr,2026-09-01,2026-09-12,110"], "MAD")
    expect accept(owner, "2026-09").status() == 200

    limit = each(1, 5, 11, 12)
    var seen = List<Text>(), from = ""
    loop {
      page = desk.get("/disputes?limit={limit}&from={from}")
      expect page.json_at("totals") == `{"MAD":110.00,"EUR":15.00}`
      expect listed(page).size == min(limit, 12 - seen.size)
      seen += listed(page)
      if seen.size == 12 {
        expect not page.contains(`"next"`)
        break
      }

      from = page.text_at("next")
    }

    expect seen
      == List.filled_by(11, at => "2026-09 {at + 1} 0.00 0.00 10.00")
        + ["2026-10 1 0.00 0.00 15.00"]
    expect listed(desk.get("/disputes?from=nonsense")) == seen
    expect desk.get("/disputes?limit=201").status() == 400
  })
}

test "the reminder has each open amount and its reason" {
  after_october([for_ann("45")], (owner, desk, _) => {
    _ = upload(desk, "2026-09", ["9,Cy Orr,2026-09-01,2026-09-02,110", ",Listing fee,,,9"], "MAD")
    expect accept(owner, "2026-09").status() == 200
    _ = upload(desk, "2026-11", [for_ann("45")])
    expect anonymous().get("/disputes/letter").status() == 401
    expect desk.get("/disputes/letter").body == """
      Subject: Open commission disputes

      Dear Sir or Madam,

      These disputes are still open. Please credit the amounts below.

      Total open: 119.00 MAD
      Total open: 15.00 EUR

      Statement for 2026-09

      Line 1, booking 9, Cy Orr
      - Night of 2026-09-01: 110.00 MAD. Our register has no stay that matches this booking.

      Line 2, Listing fee
      - 9.00 MAD. This charge isn't for any night.

      Statement for 2026-10

      Line 1, booking 1, Ann Lee
      - Night of 2026-10-12, room a: 15.00 EUR. The guest left before this night, and no fee applies to it.

      Yours faithfully,
      (the owner)

      """
  })
}

test "with no dispute, the list and its totals are empty, and the reminder asks for nothing" {
  after_october([for_ann("30")], (_, desk, _) => {
    expect desk.get("/disputes?all=true").body == `{"disputes":[],"totals":{}}`
    expect desk.get("/disputes/letter").contains("None of our disputes is open.")
  })
}
