// These tests run the real server on a simulated network, disk and clock. Each starts on
// 1 March 2027.
import server/scenarios { TestClient, anonymous, as_user, kill, start }

with scenarios

fn with_server(scene: fn()) {
  scenarios.run(main, settings: ["OWNER_NAME=owner", "OWNER_PASSWORD=owner password"], scene)
}

fn log_in(name: Str) -> TestClient {
  as_user(name)
    .with_login(anonymous().post("/login", "name={name}&password={name}+password", :form))
}

const terms = `{"commission_percent":15,"free_cancellation_days":7,"late_cancellation_nights":1,"no_show_nights":1}`

test "the contract's terms outlast a crash, and can be withdrawn" {
  with_server(() => {
    owner = log_in("owner")
    expect owner.put("/contract/2027-01-01", terms).status() == 200
    expect owner.put("/contract/2027-06-01", terms.replace("15", "101")).status() == 400
    expect anonymous().get("/contract").status() == 401

    kill()
    start([])
    contract = owner.get("/contract")
    expect contract.int_at("versions.size") == 1
    expect contract.json_at("versions.0.terms.commission_percent") == "15.00"

    expect owner.delete("/contract/2027-01-01").status() == 204
    expect owner.delete("/contract/2027-01-01").status() == 404
  })
}
