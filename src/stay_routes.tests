// Keeps the register through the real server.
import tasks
import server/scenarios
import ./main { with_server }
import ./scenes { book, booking, log_in }

with scenarios

test "the register has each night's room and price, and one party in a room" {
  with_server(() => {
    owner = log_in("owner")
    walk_in = `{"guest":"Omar","channel":"direct","room":"Jasmin","arrival":"2027-01-08","departure":"2027-01-10","price":800,"prices":{"2027-01-09":950}}`
    stay = owner.post("/stays", walk_in)
    expect stay.int_at("nights.size") == 2
    expect stay.json_at("nights.1") == `{"date":"2027-01-09","room":"jasmin","price":950.00}`

    expect owner.post("/stays", booking("1", "Ann", " JASMIN", "2027-01-09", "2027-01-11"))
        .text_at("error")
      == "room_taken"
    expect owner.post("/stays", booking("1", "Ann", "Jasmin", "2027-01-10", "2027-01-10")).status()
      == 400
    expect owner.post("/stays", walk_in.replace("01-09", "01-10")).status() == 400
    expect owner.post("/stays", booking("1", "Ann", "Jasmin", "2027-01-10", "2027-01-11")).status()
      == 201
    expect owner.get("/stays").int_at("stays.size") == 2
    expect owner.get("/stays?night=2027-01-10").text_at("stays.0.guest") == "Ann"

    expect owner.delete("/stays/{stay.text_at("id")}").status() == 204
    expect owner.get("/stays/{stay.text_at("id")}").status() == 404
  })
}

test "a change of room keeps the booked price, and a night added at the desk has none" {
  with_server(() => {
    owner = log_in("owner")
    ann = book(owner, "1", "Ann", "1", "2027-01-10", "2027-01-12")
    expect owner.post("{ann}/move", `{"from":"2027-01-12","room":"2"}`).status() == 400
    expect owner.post("{ann}/move", `{"from":"2027-01-11","room":"2","price":1400}`).status() == 200
    expect owner.post("{ann}/extend", `{"departure":"2027-01-12","price":700}`).status() == 400
    expect owner.post("{ann}/extend", `{"departure":"2028-01-12","price":700}`).status() == 400
    expect owner.post("{ann}/extend", `{"departure":"2027-01-13","price":700}`).status() == 200

    stay = owner.patch(ann, `{"guest":"Anne","prices":{"2027-01-10":900}}`)
    expect stay.text_at("guest") == "Anne" and stay.text_at("reference") == "1"
    expect stay.json_at("nights.0")
      == `{"date":"2027-01-10","room":"1","price":900.00,"booked_price":900.00}`
    expect stay.json_at("nights.1")
      == `{"date":"2027-01-11","room":"2","price":1400.00,"booked_price":1000.00}`
    expect stay.json_at("nights.2") == `{"date":"2027-01-12","room":"2","price":700.00}`

    expect owner.patch(ann, `{"booked_prices":{"2027-01-11":900}}`).json_at("nights.1")
      == `{"date":"2027-01-11","room":"2","price":1400.00,"booked_price":900.00}`
    expect owner.patch(ann, `{"booked_prices":{"2027-01-12":900}}`).status() == 400
  })
}

test "the nights that a guest gives up can be let again" {
  with_server(() => {
    owner = log_in("owner")
    ann = book(owner, "1", "Ann", "1", "2027-01-10", "2027-01-14")
    expect owner.post("{ann}/outcome", `{"status":"left_early","on":"2027-01-14"}`).status() == 400
    expect owner.post("{ann}/outcome", `{"status":"cancelled"}`).status() == 400
    expect owner.post("{ann}/outcome", `{"status":"left_early","on":"2027-01-12"}`).status() == 200
    expect owner.post("{ann}/extend", `{"departure":"2027-01-15","price":700}`).status() == 409

    expect owner.post("/stays", booking("2", "Bo", "1", "2027-01-11", "2027-01-14")).status() == 409
    expect owner.post("/stays", booking("2", "Bo", "1", "2027-01-12", "2027-01-14")).status() == 201
    expect owner.post("{ann}/outcome", `{"status":"stayed"}`).status() == 409
  })
}

test "when two requests want the same room, only one gets it" {
  with_server(() => {
    owner = log_in("owner")
    statuses = simulate(only: [], () => tasks.map_index(2, i => {
      owner.post("/stays", booking("{i}", "Ann", "1", "2027-01-10", "2027-01-12")).status()
    }))

    expect statuses.sorted() == [201, 409]
  })
}
