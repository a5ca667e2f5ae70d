// Runs the largest statement through the built server, which a simulation can't time: a full hotel
// whose register has no references, so that every line has to be linked by its name. Then it fills
// the hotel with families of six rooms, the most whose lines are matched together. Last, it
// credits and concedes as many disputes as a statement of one room a line can have, lets as many
// go, and concedes as many second rooms.
// It starts in an empty folder, with the program's path in PROGRAM and its address in URL.
import exec
import json { Json }
import settings
import tasks
import time { Date }
import unix
import web

data Login is Json { name: Text, password: Text }
data Session is Json { token: Text }

data NewStay is Json {
  guest: Text,
  channel: Text,
  reference: Text? = none,
  room: Text,
  arrival: Date,
  departure: Date,
  price: Int,
}

type Money = Decimal(2)
data Dispute { reason: Text }

data Report is Json {
  version: Text,
  to_pay: Money,
  disputed: Money,
  ignored: Money?,
  disputes: List<Dispute>,
}

data DisputePage is Json { totals: Map<Text, Money> }
data Conceded is Json { amount: Money }

const owner = Login { name: "owner", password: "a long password" }
const terms = `{"commission_percent":15,"free_cancellation_days":7,"late_cancellation_nights":1,"no_show_nights":1,"rate_day":"month_end","max_rate_age_days":60}`

// That's 10,000 nights, at 15 euros each.
const stay_count = 2_000
const stay_nights = 5
const room_count = 334

// Starts the server, and waits until it says that it's ready.
fn start() -> exec.Child {
  program = settings.program("PROGRAM") else panic("PROGRAM isn't set")
  options = exec.Start {
    output: :pipe,
    error: :inherit,
    env: [
      exec.Variable { name: "OWNER_NAME", value: owner.name },
      exec.Variable { name: "OWNER_PASSWORD", value: owner.password },
    ],
    overrides: exec.any_environment(),
  }

  :started(server) = exec.start(program, options) else panic("the server didn't start")
  if Exec.stream(server, :output)?.next() is none { panic("the server didn't start") }
  server
}

fn send(api: web.Client, method: Str, path: Url, body: Str, kind: Str = "application/json") {
  _ = api.request(path, web.Request { method, body: :bytes(kind, body) })
}

// Many guests share a first name, and no two in a week have surnames that are alike.
fn guest(number: Int) -> Text {
  syllables = ["ba", "di", "fo", "gu", "ka", "li", "mo", "nu", "ra", "si"]
  digits = [number % 10, number / 10 % 10, number / 100 % 10]
  surname = (digits[..] + [digits.sum() % 10]).map(digit => syllables[digit]).join("")
  first_name = ["Mohamed", "Fatima", "Hans", "Élise"][number % 4]
  "{first_name} {surname}"
}

fn stay(number: Int) -> NewStay {
  first = 1 + number / room_count * stay_nights
  NewStay {
    guest: guest(number),
    channel: "agency",
    room: "{number % room_count}",
    arrival: Date.of(2020, 1, first) else panic("it's in January"),
    departure: Date.of(2020, 1, first + stay_nights) else panic("it's in January"),
    price: 1000,
  }
}

// The same hotel in March. A family's rooms are at 15, 18, 21, 24, 27 and 30 euros a night.
fn family_stay(number: Int) -> NewStay {
  first = 1 + number / 336 * stay_nights
  NewStay {
    guest: guest(number / 6),
    channel: "agency",
    reference: "{5_000_000 + number / 6}",
    room: "{number % 336}",
    arrival: Date.of(2020, 3, first) else panic("it's in March"),
    departure: Date.of(2020, 3, first + stay_nights) else panic("it's in March"),
    price: 1000 + 200 * (number % 6),
  }
}

// The same hotel in May, with guests who booked directly.
fn direct_stay(number: Int) -> NewStay {
  booked = stay(number)
  NewStay {
    ..booked,
    channel: "direct",
    reference: "{6_000_000 + number}",
    arrival: Date { ..booked.arrival, month: 5 },
    departure: Date { ..booked.departure, month: 5 },
  }
}

fn commission(booked: NewStay) -> Int { booked.price * stay_nights * 15 / 1000 }

fn enter(api: web.Client, stays: [NewStay]) {
  _ = tasks.map_index(20, desk => {
    for at in desk..stays.size by 20 { send(api, "POST", "/stays", json.encode(stays[at])) }
  })
}

// Each line is `times` its commission, so -1 makes them credits.
fn upload_and_accept(api: web.Client, month: Str, stays: [NewStay], times: Int = 1) -> Report {
  var file = "reference,guest,check_in,check_out,commission\n"
  for number, booked in stays {
    reference = booked.reference else "{4_000_000 + number}"
    file.add(
      "{reference},{booked.guest},{booked.arrival},{booked.departure},{times * commission(booked)}\n"
    )
  }

  total = times * stays.sum(commission)
  send(api, "PUT", "/statements/{month}?currency=EUR&total={total}", file, "text/csv")
  started = Clock.monotonic()
  draft = api.get_json<Report>("/statements/{month}")
  drafted = Clock.monotonic()
  accepted = api.post_json<Report>(
    "/statements/{month}/accept",
    json.object().put("version", draft.version).finish(),
  )
  Log.line("the report took {drafted - started}, and accepting it {Clock.monotonic() - drafted}")
  accepted
}

fn open_euros(api: web.Client) -> Money? {
  api.get_json<DisputePage>("/disputes").totals.get("EUR")
}

fn concede_all(api: web.Client, month: Str, accepted: Report) -> Money {
  started = Clock.monotonic()
  conceded = api.post_json<Conceded>(
    "/statements/{month}/concessions",
    json.object().put("disputes", List.filled_by(accepted.disputes.size, at => at + 1)).finish(),
  )
  Log.line("conceding {accepted.disputes.size} disputes took {Clock.monotonic() - started}")
  conceded.amount
}

// February's nights are all in dispute, and April's statement credits them. May's are conceded.
fn close_disputes(api: web.Client, february: [NewStay]) {
  direct = List.filled_by(stay_count, direct_stay)
  enter(api, direct)
  may = upload_and_accept(api, "2020-05", direct)
  if open_euros(api) != 300_000 { panic("the disputes aren't all open") }
  if not api.get("/disputes/letter").body.contains("Total open: 300000.00 EUR") {
    panic("the reminder is wrong")
  }

  april = upload_and_accept(api, "2020-04", february, times: -1)
  if april.to_pay != 0 or open_euros(api) != 150_000 { panic("the credits aren't added back") }

  conceded = concede_all(api, "2020-05", may)
  if conceded != 150_000 or open_euros(api) is not none { panic("a dispute is still open") }
}

// In July, a better rate makes each night's commission 14.85, so each line is 0.75 over.
fn let_small_change_go(api: web.Client) {
  send(api, "PUT", "/contract/2020-07-01", terms.replace("}", `,"ignore_up_to":1}`))
  send(api, "POST", "/rates/EUR", `{"rates":{"2020-07-31":10.1}}`)
  stays = List.filled_by(stay_count, number => {
    booked = stay(number)
    NewStay {
      ..booked,
      arrival: Date { ..booked.arrival, month: 7 },
      departure: Date { ..booked.departure, month: 7 },
    }
  })

  enter(api, stays)
  july = upload_and_accept(api, "2020-07", stays)
  if july.to_pay != 150_000 or july.ignored != 1_500 or open_euros(api) is not none {
    panic("the small change isn't let go")
  }
}

// August's lines are each for two rooms, of which the desk has entered one.
fn concede_second_rooms(api: web.Client) {
  send(api, "POST", "/rates/EUR", `{"rates":{"2020-08-31":10}}`)
  stays = List.filled_by(stay_count, number => {
    booked = stay(number)
    NewStay {
      ..booked,
      reference: "{7_000_000 + number}",
      arrival: Date { ..booked.arrival, month: 8 },
      departure: Date { ..booked.departure, month: 8 },
    }
  })

  enter(api, stays)
  august = upload_and_accept(api, "2020-08", stays, times: 2)
  enter(api, stays.map(booked => NewStay { ..booked, room: "annex {booked.room}" }))
  if concede_all(api, "2020-08", august) != 150_000 { panic("the second rooms aren't conceded") }
  september = upload_and_accept(api, "2020-09", stays, times: 2)
  if september.to_pay != 0 { panic("a conceded room is paid again") }
}

fn main() {
  url = settings.url("URL") else panic("URL isn't set")
  var api = web.Client { site: web.site(url) }, server = start()
  token = api.post_json<Session>("/login", json.encode(owner)).token
  api.auth = web.bearer_from_secret(copy token, url)
  send(api, "PUT", "/contract/2020-01-01", terms)
  send(api, "POST", "/rates/EUR", `{"rates":{"2020-01-31":10}}`)
  stays = List.filled_by(stay_count, stay)
  enter(api, stays)

  january = upload_and_accept(api, "2020-01", stays)
  if january.to_pay != 150_000 or january.disputed != 0 { panic("January isn't paid in full") }

  // What was paid is really on the disk, so the same nights are all disputed in February.
  _ = exec.stop(server, :kill, 0s)
  server = start()
  february = upload_and_accept(api, "2020-02", stays)
  repeats = february.disputes.count(dispute => dispute.reason == "already_charged")
  if february.to_pay != 0 or repeats != stay_count * stay_nights { panic("a night is paid twice") }
  if not api.get("/statements/2020-02/letter").body.contains("Disputed: 150000.00 EUR") {
    panic("the letter is wrong")
  }

  families = List.filled_by(stay_count, family_stay)
  enter(api, families)
  march = upload_and_accept(api, "2020-03", families.reversed())
  if march.to_pay != 224_940 or march.disputed != 0 { panic("the families aren't paid in full") }

  close_disputes(api, stays)
  let_small_change_go(api)
  concede_second_rooms(api)

  // On Windows, :term is a kill.
  stopped = exec.stop(server, :term, 10s)
  if stopped is not :exited(0) and Process.system() is not :windows {
    panic("the server didn't stop cleanly")
  }
}
