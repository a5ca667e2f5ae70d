// Tests the real server's accounts, terms and rates, and what has to hold of all its routes.
import json
import server/access_test { Customer }
import server/request_search
import server/scenarios { TestClient, anonymous, kill, start }
import server/two_worlds
import ./scenes {
  accept, book, booking, hire, id_of, log_in, open_guesthouse, upload, usual_terms, with_fields,
}

with scenarios

pub fn with_server(scene: fn()) {
  scenarios.run(main, settings: ["OWNER_NAME=owner", "OWNER_PASSWORD=owner password"], scene)
}

test "the contract's terms outlast a crash, and can be withdrawn" {
  with_server(() => {
    owner = log_in("owner")
    expect owner.put("/contract/2027-01-01", usual_terms).status() == 200
    expect owner.put("/contract/2027-06-01", usual_terms.replace("15", "101")).status() == 400
    expect anonymous().get("/contract").status() == 401

    kill()
    start([])
    contract = owner.get("/contract")
    expect contract.int_at("versions.size") == 1
    expect contract.json_at("versions.0.terms.commission_percent") == "15.00"

    expect owner.delete("/contract/2027-01-01").status() == 204
    expect owner.delete("/contract/2027-01-01").status() == 404
  })
}

test "the terms may have a sum to ignore, from 0 to 1,000" {
  with_server(() => {
    owner = log_in("owner")
    expect owner.put("/contract/2027-01-01", usual_terms).status() == 200
    expect owner.get("/contract").json_at("versions.0.terms.ignore_up_to") == "0.00"
    for (sum, status) in [("1000", 200), ("-1", 400), ("0.005", 400), ("1000.01", 400)] {
      changed = with_fields(usual_terms, `"ignore_up_to":` + sum)
      expect owner.put("/contract/2027-01-01", changed).status() == status
      expect owner.get("/contract").json_at("versions.0.terms.ignore_up_to") == "1000.00"
    }
  })
}

test "the owner adds and removes receptionists, who can't do the owner's jobs" {
  with_server(() => {
    owner = log_in("owner")
    id = hire(owner, "samira")
    samira = log_in("samira")
    expect samira.get("/contract").status() == 200
    expect samira.put("/contract/2027-01-01", usual_terms).status() == 403
    expect samira.post("/staff", `{"name":"friend","password":"friend password"}`).status() == 403

    staff = owner.get("/staff")
    expect staff.int_at("staff.size") == 2
    expect owner.delete("/staff/{staff.text_at("staff.0.id")}").status() == 409
    expect owner.delete("/staff/{id}").status() == 204
    expect samira.get("/contract").status() == 401
  })
}

test "a receptionist replaces the password that the owner chose" {
  with_server(() => {
    _ = hire(log_in("owner"), "samira")
    change = `{"old_password":"samira password","new_password":"known only to her"}`
    expect log_in("samira").post("/password", change).status() == 200
    expect anonymous().post("/login", "name=samira&password=samira+password", :form).status() == 401
    expect anonymous().post("/login", "name=samira&password=known+only+to+her", :form).status()
      == 200
  })
}

test "logging out ends just that session" {
  with_server(() => {
    (first, second) = (log_in("owner"), log_in("owner"))
    expect second.post("/logout", "").status() == 204
    expect second.get("/stays").status() == 401
    expect first.get("/stays").status() == 200
  })
}

test "rates are added, corrected and removed" {
  with_server(() => {
    owner = log_in("owner")
    expect owner.post("/rates/EUR", `{"rates":{"2027-01-04":10.8,"2027-01-05":1.09}}`).status()
      == 204
    expect owner.post("/rates/EUR", `{"rates":{"2027-01-05":10.9}}`).status() == 204
    expect owner.post("/rates/EUR", `{"rates":{"2027-01-06":0}}`).status() == 400
    expect owner.post("/rates/MAD", `{"rates":{"2027-01-06":2}}`).status() == 400
    expect owner.delete("/rates/EUR/2027-01-04").status() == 204
    expect owner.get("/rates/EUR").json_at("rates") == `{"2027-01-05":10.900000}`
  })
}

test "neither a stranger nor a former receptionist can tell of a stay, a statement or a dispute" {
  set_time_limit(2m)
  two_worlds.run(with_server, worlds => {
    (owner, desk) = open_guesthouse()
    outsiders = [anonymous(), log_in_and_leave(owner, "leaver", hire(owner, "leaver"))]
    _ = worlds.secretly(owner: owner, outsiders: outsiders, () => {
      _ = upload(owner, "2027-02", ["2002,Bo Berg,2027-02-10,2027-02-11,15"])
      accept(owner, "2027-02")
    })

    _ = worlds.secretly(owner: desk, outsiders: outsiders, () => {
      desk.post("/stays", booking("1001", "Ann Lee", "1", "2027-01-10", "2027-01-11"))
    })

    _ = worlds.secretly(owner: desk, outsiders: outsiders, () => {
      upload(desk, "2027-01", ["1001,Ann Lee,2027-01-10,2027-01-11,15"])
    })

    for outsider in outsiders {
      _ = outsider.put("/statements/2027-01/lines/1/link", `{"stays":[]}`)
      _ = outsider.delete("/statements/2027-01/lines/1/link")
      _ = outsider.post("/statements/2027-02/concessions", `{"disputes":[1]}`)
    }

    worlds.also_get([
      "/stays?night=2027-01-10", "/statements/2027-01", "/statements/2027-01/letter",
      "/disputes?all=true",
    ])
  })
}

// All the staff share one guesthouse. This sends a request that works to each route that the next
// two tests couldn't make one up for.
fn set_up_staff(name: Str) -> Customer {
  (owner, desk) = open_guesthouse(name)
  leaver_id = hire(owner, "{name}spare")
  stay = book(desk, name, "{name} Lee", name, "2027-01-30", "2027-02-03")

  // This runs twice on one server, and a month can only be accepted once.
  (month, draft) = if name == access_test.names[0] {
    ("2027-01", "2027-03")
  } else {
    ("2027-02", "2027-04")
  }

  _ = upload(desk, month, [
    "{name},{name} Lee,2027-01-30,2027-02-01,30",
    ",{name} Orr,{month}-20,{month}-23,45",
  ])
  _ = upload(desk, draft, ["{name},{name} Lee,2027-01-30,2027-02-03,60"])
  _ = desk.post("{stay}/extend", `{"departure":"2027-02-05","price":700}`)
  _ = desk.post(
    "{stay}/move",
    `{"from":"2027-02-02","room":"suite"}`.replace("suite", "{name} suite"),
  )
  _ = desk.patch(stay, `{"prices":{"2027-02-01":900,"2027-02-02":950}}`)
  _ = desk.patch(stay, `{"booked_prices":{"2027-02-01":800,"2027-02-02":850}}`)
  _ = desk.post("{stay}/outcome", `{"status":"cancelled","on":"2027-01-20"}`)
  _ = desk.post("{stay}/outcome", `{"status":"no_show","fee_waived":true}`)
  _ = desk.post("{stay}/outcome", `{"status":"left_early","on":"2027-02-02"}`)
  for status in ["left_early", "cancelled"] {
    more = `,"prices":{"2027-01-10":900,"2027-01-11":950},"outcome":{"status":"`
      + status
      + `","on":"2027-01-11"}}`
    _ = desk.post(
      "/stays",
      booking(status, name, name, "2027-01-10", "2027-01-12").replace("}", more),
    )
  }

  _ = desk.put(
    "/statements/{draft}/lines/1/link",
    json.object()
      .put("stays", [id_of(stay)])
      .put("check_in", "2027-02-01")
      .put("check_out", "2027-02-03")
      .finish(),
  )
  _ = accept(owner, month)
  late = book(desk, "{name}late", "{name} Orr", name, "{month}-20", "{month}-23")
  _ = owner.post(
    "/statements/{month}/concessions",
    json.object().put("disputes", [1, 2]).put("stay", id_of(late)).finish(),
  )
  _ = hire(owner, "{name}new")
  _ = log_in("{name}new").post(
    "/password",
    json.object()
      .put("old_password", "{name}new password")
      .put("new_password", "another password")
      .finish(),
  )
  Customer {
    people: [owner, desk],
    refused: [
      (desk, "PUT DELETE /contract/*"),
      (desk, "/staff/*"),
      (desk, "POST /statements/:month/accept"),
      (desk, "POST /statements/:month/concessions"),
      (log_in_and_leave(owner, "{name}spare", leaver_id), "/* except /login /healthz"),
    ],
  }
}

fn log_in_and_leave(owner: TestClient, name: Str, id: Str) -> TestClient {
  client = log_in(name)
  expect owner.delete("/staff/{id}").status() == 204
  client
}

test "each route refuses strangers, and the owner's refuse receptionists" {
  set_time_limit(5m)
  access_test.run(with_server, set_up_staff, [:shared("/*")])
}

// This sends thousands of generated requests, and fails if one breaks a rule in state.stet, causes
// a panic or gets a 500.
test "no sequence of requests breaks a rule" (seed: request_search.Seed) {
  set_time_limit(3m)
  request_search.run(with_server, seed, set_up_staff)
}
