// Compares the trips of a drawn register with a plain search through its stays.
import ./register { Night, Outcome }
import ./samples { Few, date, guesthouse, line }

type Start = Int where 0 <= it <= 5
type Ending = stayed | no_show | cancelled(is_late: Bool)

// The first two are one booking's, and the last is no reference at all.
const references: List<Text> = ["AB-1001", "ab 1001", "2002", "-"]

fn day(offset: Int) -> Date {
  date("2027-01-10").plus_days(offset) else panic("it's in January")
}

// The agency sold one or two nights, and the desk may have sold one on each side.
data Visit { reference: Few, start: Start, is_long: Bool, has_desk_nights: Bool, ending: Ending }

fn Visit.end(self) -> Int {
  @start + if @is_long { 2 } else { 1 }
}

fn Visit.stay(self, room: Str) -> Stay {
  extra = if @has_desk_nights { 1 } else { 0 }
  var nights = List<Night>()
  for at in @start - extra..@end() + extra {
    nights.push(Night {
      date: day(at),
      room,
      price: 1000,
      booked_price: if @start <= at < @end() { 1000 } else { none },
    })
  }

  outcome: Outcome = match @ending {
    :stayed => :stayed
    :no_show => :no_show
    :cancelled(is_late) => :cancelled(day(if is_late { -1 } else { -9 }))
  }

  Stay { guest: "Ann", reference: references[@reference], nights, outcome }
}

fn Visit.follows(self, other: Visit) -> Bool {
  (@reference, other.reference) is (0 | 1, 0 | 1) | (2, 2)
    and @start == other.end()
    and (other.ending is not :cancelled(_) or @ending == other.ending)
}

fn Visit.earliest(self, visits: [Visit]) -> Int {
  visits.filter(it => @follows(it)).map(it => it.earliest(visits)).min() else @start
}

fn Visit.latest(self, visits: [Visit]) -> Int {
  visits.filter(it => it.follows(self)).map(it => it.latest(visits)).max() else @end()
}

test "a trip has the earliest arrival and latest departure that its stay reaches" (
  visits: [Visit; 12],
) {
  stays = List.filled_by(visits.size, at => visits[at].stay("{at}"))
  state = guesthouse(stays)
  for at, visit in visits {
    found = Trips([line("", "", "{day(visit.start)}", 1, 15)], state.stays)
    expect found.arrival("{at}", stays[at]) == day(visit.earliest(visits))
    expect found.departure("{at}", stays[at]) == day(visit.latest(visits))
  }
}
