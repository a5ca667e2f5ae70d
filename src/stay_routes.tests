// Keeps the register through the real server.
import tasks
import server/scenarios
import ./main { with_server }
import ./scenes { book, book_ann, booking, id_of, log_in, rows }

with scenarios

test "the register has each night's room and price, and one party in a room" {
  with_server(() => {
    owner = log_in("owner")
    walk_in = `{"guest":"Omar","channel":"direct","room":"Jasmin","arrival":"2027-01-08","departure":"2027-01-10","price":800,"prices":{"2027-01-09":950}}`
    stay = owner.post("/stays", walk_in)
    expect stay.int_at("nights.size") == 2
    expect stay.json_at("nights.1") == `{"date":"2027-01-09","room":"jasmin","price":950.00}`

    expect owner.post("/stays", booking("1", "Ann", " JASMIN", "2027-01-09", "2027-01-11"))
        .text_at("error")
      == "room_taken"
    expect owner.post("/stays", booking("1", "Ann", "Jasmin", "2027-01-10", "2027-01-10")).status()
      == 400
    expect owner.post("/stays", walk_in.replace("01-09", "01-10")).status() == 400
    expect owner.post("/stays", booking("1", "Ann", "Jasmin", "2027-01-10", "2027-01-11")).status()
      == 201
    expect owner.get("/stays").int_at("stays.size") == 2
    expect owner.get("/stays?night=2027-01-10").text_at("stays.0.guest") == "Ann"

    expect owner.delete("/stays/{stay.text_at("id")}").status() == 204
    expect owner.get("/stays/{stay.text_at("id")}").status() == 404
  })
}

test "the stays are listed a page at a time, for one night or for all" {
  with_server(() => {
    owner = log_in("owner")
    rooms = ["a", "b", "c"].map(room => id_of(book_ann(owner, room, "10-10", "10-12")))
    later = id_of(book_ann(owner, "a", "10-12", "10-13"))
    for (query, ids) in [("night=2026-10-11&limit=2", rooms), ("limit=3", rooms + [later])] {
      first = owner.get("/stays?{query}")
      last = owner.get("/stays?{query}&from={first.text_at("next")}")
      expect last.int_at("stays.size") == 1 and not last.contains(`"next"`)
      expect (rows(first, "stays", ["id"]) + rows(last, "stays", ["id"])).sorted() == ids.sorted()
    }

    for limit in [0, 201] { expect owner.get("/stays?limit={limit}").status() == 400 }
  })
}

test "a change of room keeps the booked price, and a night added at the desk has none" {
  with_server(() => {
    owner = log_in("owner")
    ann = book(owner, "1", "Ann", "1", "2027-01-10", "2027-01-12")
    expect owner.post("{ann}/move", `{"from":"2027-01-12","room":"2"}`).status() == 400
    expect owner.post("{ann}/move", `{"from":"2027-01-11","room":"2","price":1400}`).status() == 200
    expect owner.post("{ann}/extend", `{"departure":"2027-01-12","price":700}`).status() == 400
    expect owner.post("{ann}/extend", `{"departure":"2028-01-12","price":700}`).status() == 400
    expect owner.post("{ann}/extend", `{"departure":"2027-01-13","price":700}`).status() == 200

    stay = owner.patch(ann, `{"guest":"Anne","prices":{"2027-01-10":900}}`)
    expect stay.text_at("guest") == "Anne" and stay.text_at("reference") == "1"
    expect stay.json_at("nights.0")
      == `{"date":"2027-01-10","room":"1","price":900.00,"booked_price":900.00}`
    expect stay.json_at("nights.1")
      == `{"date":"2027-01-11","room":"2","price":1400.00,"booked_price":1000.00}`
    expect stay.json_at("nights.2") == `{"date":"2027-01-12","room":"2","price":700.00}`

    expect owner.patch(ann, `{"booked_prices":{"2027-01-11":900}}`).json_at("nights.1")
      == `{"date":"2027-01-11","room":"2","price":1400.00,"booked_price":900.00}`
    expect owner.patch(ann, `{"booked_prices":{"2027-01-12":900}}`).status() == 400
  })
}

test "the nights that a guest gives up can be let again" {
  with_server(() => {
    owner = log_in("owner")
    ann = book(owner, "1", "Ann", "1", "2027-01-10", "2027-01-14")
    expect owner.post("{ann}/outcome", `{"status":"left_early","on":"2027-01-14"}`).status() == 400
    expect owner.post("{ann}/outcome", `{"status":"cancelled"}`).status() == 400
    expect owner.post("{ann}/outcome", `{"status":"left_early","on":"2027-01-12"}`).status() == 200
    expect owner.post("{ann}/extend", `{"departure":"2027-01-15","price":700}`).status() == 409

    expect owner.post("/stays", booking("2", "Bo", "1", "2027-01-11", "2027-01-14")).status() == 409
    expect owner.post("/stays", booking("2", "Bo", "1", "2027-01-12", "2027-01-14")).status() == 201
    expect owner.post("{ann}/outcome", `{"status":"stayed"}`).status() == 409
  })
}

test "when two requests want the same room, only one gets it" {
  with_server(() => {
    owner = log_in("owner")
    statuses = simulate(only: [], () => tasks.map_index(2, i => {
      owner.post("/stays", booking("{i}", "Ann", "1", "2027-01-10", "2027-01-12")).status()
    }))

    expect statuses.sorted() == [201, 409]
  })
}
