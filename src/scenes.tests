// Steps for the tests that run the real server on a simulated network, disk and clock. Each of
// those starts on 1 March 2027.
import json
import server/scenarios { Reply, TestClient, anonymous, as_user }
import ./money { Money }

pub fn log_in(name: Str) -> TestClient {
  as_user(name)
    .with_login(anonymous().post("/login", "name={name}&password={name}+password", :form))
}

pub fn hire(owner: TestClient, name: Str) -> Text {
  owner.post("/staff", json.object().put("name", name).put("password", "{name} password").finish())
    .text_at("id")
}

pub const usual_terms = `{"commission_percent":15,"free_cancellation_days":7,"late_cancellation_nights":1,"no_show_nights":1}`

// Adds JSON fields to the terms.
pub fn with_fields(terms: Str, fields: Str) -> Text { terms.replace("}", "," + fields + "}") }

// Returns the owner and a new receptionist.
fn staff(receptionist: Str) -> (TestClient, TestClient) {
  owner = log_in("owner")
  _ = hire(owner, receptionist)
  (owner, log_in(receptionist))
}

// Sets the terms for 2027, and a rate at which a night at 1,000 dirhams is 15 euros. Returns the
// owner and a receptionist.
pub fn open_guesthouse(receptionist: Str = "samira") -> (TestClient, TestClient) {
  (owner, desk) = staff(receptionist)
  terms = with_fields(usual_terms, `"max_rate_age_days":90`)
  expect owner.put("/contract/2027-01-01", terms).status() == 200
  expect owner.post("/rates/EUR", `{"rates":{"2027-01-01":10}}`).status() == 204
  (owner, desk)
}

pub const autumn_terms = with_fields(usual_terms, `"tolerance":0.01,"max_rate_age_days":90`)

// At this rate, a night at 1,080 dirhams is 15 euros.
pub fn add_autumn_rate(desk: TestClient) {
  expect desk.post("/rates/EUR", `{"rates":{"2026-10-01":10.8}}`).status() == 204
}

// Sets the terms and the rate for the autumn of 2026. Returns the owner and a receptionist.
pub fn open_in_autumn(terms: Str = autumn_terms) -> (TestClient, TestClient) {
  (owner, desk) = staff("samira")
  expect owner.put("/contract/2026-01-01", terms).status() == 200
  add_autumn_rate(desk)
  (owner, desk)
}

// The body that adds an agency stay.
pub fn booking(
  reference: Str,
  guest: Str,
  room: Str,
  arrival: Str,
  departure: Str,
  price: Int = 1000,
) -> Text {
  json.object()
    .put("guest", guest)
    .put("channel", "agency")
    .put("reference", reference)
    .put("room", room)
    .put("arrival", arrival)
    .put("departure", departure)
    .put("price", price)
    .finish()
}

// Adds an agency stay, and returns its path.
pub fn book(
  desk: TestClient,
  reference: Str,
  guest: Str,
  room: Str,
  arrival: Str,
  departure: Str,
  price: Int = 1000,
) -> Text {
  "/stays/"
    + desk.post("/stays", booking(reference, guest, room, arrival, departure, price)).text_at("id")
}

// Adds a room to Ann Lee's booking in the autumn of 2026, and returns the stay's path.
pub fn book_ann(desk: TestClient, room: Str, from: Str, to: Str, price: Int = 1080) -> Text {
  book(desk, "1", "Ann Lee", room, "2026-{from}", "2026-{to}", price)
}

pub fn id_of(stay_path: Str) -> Text { stay_path.trim_prefix("/stays/") }

pub fn set_outcome(desk: TestClient, stay: Str, outcome: Str) {
  expect desk.post("{stay}/outcome", outcome).status() == 200
}

// Unless it's given, the statement's total is that of its lines.
pub fn upload(
  desk: TestClient,
  month: Str,
  lines: [Text],
  currency: Str = "EUR",
  total: Money? = none,
) -> Reply {
  sum = lines.sum(line => Money.read(line.cut_last(',').1 else "") else panic("it has an amount"))
  file = "reference,guest,check_in,check_out,commission\n" + lines.join("\n")
  desk.put("/statements/{month}?currency={currency}&total={total else sum}", file, :text)
}

// Uploads a statement, and returns its report.
pub fn draft_of(desk: TestClient, month: Str, lines: [Text], currency: Str = "EUR") -> Reply {
  expect upload(desk, month, lines, currency).status() == 200
  desk.get("/statements/{month}")
}

pub fn link_first_line(desk: TestClient, month: Str, stay: Str) {
  choice = json.object().put("stays", [id_of(stay)]).finish()
  expect desk.put("/statements/{month}/lines/1/link", choice).status() == 204
}

// The body with which to accept the month's report as it is now.
pub fn approval(client: TestClient, month: Str) -> Text {
  json.object().put("version", client.get("/statements/{month}").text_at("version")).finish()
}

pub fn accept(client: TestClient, month: Str) -> Reply {
  client.post("/statements/{month}/accept", approval(client, month))
}

// Concedes those disputes. `stay` is a path, or "" to name none.
pub fn give_in(client: TestClient, month: Str, numbers: List<Int>, stay: Str = "") -> Reply {
  var body = json.object().put("disputes", numbers)
  if stay != "" { body = body.put("stay", id_of(stay)) }
  client.post("/statements/{month}/concessions", body.finish())
}

// Those fields of each item in one of the reply's lists.
pub fn rows(reply: Reply, list: Str, fields: [Str]) -> List<Text> {
  List.filled_by(reply.int_at("{list}.size"), at => {
    fields.map(field => reply.json_at("{list}.{at}.{field}").replace(`"`, "")).join(" ")
  })
}

pub fn disputes(report: Reply) -> List<Text> {
  rows(report, "disputes", ["line", "night", "amount", "reason"])
}
