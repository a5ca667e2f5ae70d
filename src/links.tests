import server/store
import ./autumn { bill, booking, for_ann, october, rebook, verdict }
import ./samples { Few, booked, guesthouse, nights_from, upload }
import ./state { State }

// How a line for three nights is linked, and to which stays.
fn linked(reference: Str, guest: Str, arrival: Str) -> Text {
  var stays: Stays = store.Table()
  stays.put("roy", booked("4021.553", "Élise Roy", "1", "2027-01-10", 3))
  stays.put("fassi", booked("", "Mohamed El Fassi", "2", "2027-01-11", 3))
  stays.put("family1", booked("BK-7700", "Hans Weber", "3", "2027-01-10", 3))
  stays.put("family2", booked("BK-7700", "Greta Weber", "4", "2027-01-10", 3))
  stays.put("smith1", booked("", "John Smith", "1", "2027-01-20", 2))
  stays.put("smith2", booked("-", "Jane Smith", "2", "2027-01-20", 2))

  var linker = Linker(stays)
  link = linker.link(Line { reference, guest, span: nights_from(arrival, 3), commission: 45 })
  "{link.how} {(link.stays + link.candidates).join(" ")}".trim()
}

test "a reference links every room of its booking, whoever booked it" {
  expect linked("4021 553", "Elise Roy", "2027-01-10") == "by_reference roy"
  expect linked("4021553", "Pierre Martin", "2027-01-12") == "by_reference roy"
  expect linked("bk7700", "Hans Weber", "2027-01-10") == "by_reference family1 family2"
  expect linked("4021553", "Elise Roy", "2027-02-10") == "by_reference roy"
}

test "a name and dates link a stay whose reference is missing or mistyped" {
  expect linked("9000", "ELFASSI Muhammad", "2027-01-10") == "by_name fassi"
  expect linked(each("4021558", "4012553", ""), "Roy, Elise", "2027-01-10") == "by_name roy"
  expect linked("", "John Smith", "2027-01-20") == "by_name smith1"
}

test "a name links several rooms only if they're one booking" {
  (other, expected) = each(("77", "by_name a b"), ("78", "unsure a b"), ("", "unsure a b"))
  var stays: Stays = store.Table()
  stays.put("a", booked("77", "Ann Lee", "1", "2027-01-10", 3))
  stays.put("b", booked(other, "Ann Lee", "2", "2027-01-10", 3))
  var linker = Linker(stays)
  link = linker.link(samples.line("", "Ann Lee", "2027-01-10", 3, 90))
  expect "{link.how} {(link.stays + link.candidates).join(" ")}" == expected
}

test "a person is asked when the evidence is weak or points two ways" {
  expect linked("", "J. Smith", "2027-01-20") == "unsure smith1 smith2"
  expect linked("9000", "Fassi", "2027-01-10") == "unsure fassi"
  expect linked("9000", "محمد الفاسي", "2027-01-11") == "unsure fassi"
  expect linked("9000", "Elise Roy", "2027-01-10") == "unsure roy"
  expect linked("4021553", "Mohamed El Fassi", "2027-01-10") == "unsure roy fassi"
  expect linked("4021553", "Pierre Martin", "2027-02-10") == "unsure roy"
}

test "a stranger, or a guest on other dates, isn't linked" {
  expect linked("9000", "Pierre Martin", "2027-01-10") == "unmatched"
  expect linked("9000", "Mohamed El Fassi", each("2027-01-08", "2027-01-14")) == "unmatched"
}

fn link_among(stays: [Stay], billed: Line) -> Link {
  state = guesthouse(stays)
  var linker = Linker(state.stays)
  linker.link(billed)
}

test "a wrong digit doesn't give a line to a guest who has only the same first name" {
  stays = [
    booked("4021553", "Mohamed Alami", "1", "2027-01-10", 3),
    booked("4021558", "Mohamed Tazi", "2", "2027-01-10", 3),
  ]
  expect link_among(stays, samples.line("4021553", "Mohamed Tazi", "2027-01-10", 3, 45))
    == Link { how: :unsure, candidates: ["0", "1"] }
}

// Two rooms for 10 and 11 October, of which the second has no reference.
fn with_bare_room(channel: register.Channel) -> State {
  var state = booking("10-10", 2, [:stayed])
  sale = register.Sale { channel, room: "1", span: nights_from("2026-10-10", 2), price: 1080 }
  state.stays.put("1", Stay { guest: "Ann", reference: none, nights: sale.nights() })
  state
}

test "a person is asked about a guest's second room that has no reference" {
  var state = with_bare_room(:agency)
  doubtful = bill(edit state, october, [60])
  expect doubtful.lines[0].link == Link { how: :unsure, candidates: ["0", "1"] }
  expect doubtful.blockers.map(it => it.problem) == ["needs_link"]

  by_hand = Line { ..for_ann("10-10", 2, 60), chosen_stays: ["0", "1"] }
  expect verdict(upload(edit state, october, [by_hand])) == ["pay 60.00"]
  rebook(edit state, "1", "10-10", 2)
  expect verdict(bill(edit state, october, [60])) == ["pay 60.00"]
}

test "a guest's direct stay raises no question" {
  var state = with_bare_room(:direct)
  shown = bill(edit state, october, [60])
  expect shown.lines[0].link == Link { how: :by_reference, stays: ["0"] }
  expect verdict(shown) == ["pay 30.00", "10 15.00 overcharged", "11 15.00 overcharged"]
}

test "a large booking's rooms don't crowd the one with no reference out of the candidates" {
  var state = with_bare_room(:agency)
  for room in 2..12 { rebook(edit state, "{room}", "10-10", 2) }
  expect Set.of(bill(edit state, october, [360]).lines[0].link.candidates)
    == Set.of(state.stays.all().keys())
}

// These share first names and surnames, but no two are the same person.
const guests: List<Text> = ["Mohamed Alami", "Mohamed Tazi", "Salma Tazi", "Hans Weber"]

// Booking 0 has no reference, and the others' are a digit apart.
fn reference_of(booking: Few) -> Text {
  if booking == 0 { "" } else { "402155{booking}" }
}

data Visit { booking: Few, guest: Few, start: Few }

fn Visit.arrival(self) -> Text { "2027-01-1{@start}" }

// Every visit has four nights, so they all overlap.
fn stays_of(visits: [Visit]) -> List<Stay> {
  List.filled_by(visits.size, at => {
    visit = visits[at]
    booked(reference_of(visit.booking), guests[visit.guest], "{at}", visit.arrival(), 4)
  })
}

fn Visit.line(self) -> Line {
  samples.line(reference_of(@booking), guests[@guest], @arrival(), 4, 60)
}

test "a line never goes to other people's stays unasked, while its own guest has one" (
  visits: [Visit; 4],
  billed: Visit,
) {
  stays = stays_of(visits)
  link = link_among(stays, billed.line())
  own = List.filled_by(4, at => at).filter(at => visits[at].guest == billed.guest)
  if not own.is_empty() {
    expect link.how is :unsure or own.any(at => link.stays.has("{at}"))
  }
}

test "a line gets all of a booking's rooms on its dates, however the booking was found" (
  visits: [Visit; 4],
  billed: Visit,
) {
  link = link_among(stays_of(visits), billed.line())
  for at, visit in visits {
    if visit.booking == 0 or not link.stays.has("{at}") { continue }
    rooms = List.filled_by(4, it => it).filter(it => visits[it].booking == visit.booking)
    expect link.stays == rooms.map(it => "{it}")
  }
}

// Another stay of two nights, which may be before the line, during it or after it.
data Other { guest: Few, has_reference: Bool, is_direct: Bool, start: Start }
type Start = Int where 0 <= it <= 9

fn Other.stay(self, at: Int) -> Stay {
  sale = register.Sale {
    channel: if @is_direct { :direct } else { :agency },
    room: "{at}",
    span: nights_from("2027-01-1{@start}", 2),
    price: 1000,
  }

  blank: register.Reference? = if at % 2 == 0 { none } else { "-" }
  Stay {
    guest: guests[@guest],
    reference: if @has_reference { "9000" } else { blank },
    nights: sale.nights(),
  }
}

test "a reference links a line unasked just if its guest has no agency room that lacks one" (
  guest: Few,
  others: [Other; 5],
) {
  stays = List.filled_by(5, at => others[at].stay(at))
    + [booked("4021553", guests[guest], "own", "2027-01-14", 3)]
  link = link_among(stays, samples.line("4021553", guests[guest], "2027-01-14", 3, 45))
  doubtful = List.filled_by(5, at => at).filter(at => {
    it = others[at]
    it.guest == guest and not it.has_reference and not it.is_direct and 3 <= it.start <= 6
  })

  if doubtful.is_empty() {
    expect link == Link { how: :by_reference, stays: ["5"] }
  } else {
    expect link.how is :unsure and link.stays.is_empty()
    expect link.candidates.sorted() == (doubtful + [5]).map(at => "{at}")
  }
}
