// Finds the stays that a statement's line is about, by its reference, dates and name. Where that
// would be a guess, it lists the candidates for a person to choose from.
import time { Date }
import ./dates { Span }
import ./names { Likeness, Name }
import ./register { Stay, Stays, reference_key }
import ./statement { Line }

// A line is `reversed` if it's a credit that cancels a charge, or that charge.
pub type How = by_reference | by_name | by_hand | unsure | unmatched | reversed

// `stays` has the id of each room of the booking. A link that's `unsure` has candidates instead.
pub data Link {
  how: How,
  stays: List<Text> = [],
  candidates: List<Text> = [],

  // The dates that were chosen by hand, if any were.
  check_in: Date? = none,
  check_out: Date? = none,
}

// The stays that were chosen by hand. A choice lapses if one of them has been deleted.
fn choice(line: Line, stays: Stays) -> List<Text>? {
  chosen = try line.chosen_stays
  if chosen.all(id => stays.has(id)) { chosen } else { none }
}

// The dates that a line is judged by. Those that were chosen by hand replace the file's, for as
// long as the choice of stays lasts.
pub fn judged_span(line: Line, stays: Stays) -> Span? {
  if line.chosen_span is some(chosen) and choice(line, stays) is not none {
    chosen
  } else {
    line.span
  }
}

// Another of the statement's lines is linked to one of this line's stays.
pub spec fn shares_a_stay(links: [Link], at: Int) -> Bool {
  opaque
  0 <= at < links.size and any other in 0..links.size {
    other != at and any id in links[at].stays { links[other].stays.has(id) }
  }
}

const max_candidates = 10

// What's compared of a stay. `reference` is its key, and is empty if it has none.
type Profile {
  id: Text,
  name: Name,
  reference: Text,
  arrival: Date,
  departure: Date,
  booked: Span?,
}

fn Profile.new(id: Str, stay: Stay) -> Profile {
  Profile {
    id,
    name: Name(stay.guest),
    reference: reference_key(stay.reference else ""),
    arrival: stay.arrival(),
    departure: stay.departure(),
    booked: stay.booked_span(),
  }
}

fn Profile.overlaps(self, span: Span) -> Bool {
  @arrival < span.departure and span.arrival < @departure
}

// Whether it's the agency's, for just those dates, with the desk's nights or without.
fn Profile.has_dates(self, span: Span) -> Bool {
  @booked is some(booked)
    and (booked == span or (@arrival == span.arrival and @departure == span.departure))
}

// A direct stay needs none.
fn Profile.lacks_reference(self) -> Bool { @booked is not none and @reference.is_empty() }

// Whether the stay might be the booking with this reference, allowing for one wrong digit.
fn Profile.may_be(self, reference: Str) -> Bool {
  @reference.is_empty()
    or reference.is_empty()
    or names.is_within(@reference.char_list(), reference.char_list(), 2)
}

// Links one statement's lines. It prepares each stay once, since many lines look at the same ones.
pub type Linker {
  stays: read Stays,
  profiles: List<Profile> = [],
  position_of: Map<Text, Int> = Map(),
  by_night: Map<Date, List<Int>> = Map(),
}

pub fn Linker.new(stays: Stays) -> Linker { Linker { stays } }

// The stays' positions in `profiles`.
fn Linker.load(edit self, ids: [Text]) -> List<Int> {
  for id in ids {
    if @position_of.has(id) { continue }
    @position_of[id] = @profiles.size
    @profiles.push(Profile(id, @stays.get(id) else panic("the id came from an index")))
  }

  ids.map(id => @position_of.get(id) else panic("it was just added"))
}

fn Linker.with_reference(edit self, reference: Text) -> List<Int> {
  if reference.is_empty() { return [] }
  @load(@stays.all_with_key(it => it.reference, reference).keys())
}

fn Linker.during(edit self, span: Span) -> List<Int> {
  var found = List<Int>()
  for night in span.nights() {
    if not @by_night.has(night) {
      loaded = @load(@stays.all_with_key(it => it.night, night).keys())
      @by_night[night] = loaded
    }

    for at in @by_night.get(night) else panic("it was just added") {
      if night == span.arrival or night == @profiles[at].arrival { found.push(at) }
    }
  }

  found
}

fn Linker.ids(self, positions: [Int]) -> List<Text> { positions.map(at => @profiles[at].id) }

fn Linker.unsure(self, positions: [Int]) -> Link {
  Link { how: :unsure, candidates: @ids(Set.of(positions).keys().first_items(max_candidates)) }
}

fn Linker.likeness(self, name: Name, at: Int) -> Likeness {
  names.compare(name, @profiles[at].name)
}

fn Linker.is_one_booking(self, positions: [Int]) -> Bool {
  reference = @profiles[positions.first() else return false].reference
  positions.size == 1
    or (not reference.is_empty() and positions.all(at => @profiles[at].reference == reference))
}

pub fn Linker.link(edit self, line: Line) -> Link {
  claim result.how is not :reversed

  if choice(line, @stays) is some(chosen) {
    return Link {
      how: :by_hand,
      stays: chosen,
      check_in: line.chosen_span?.arrival,
      check_out: line.chosen_span?.departure,
    }
  }

  span = line.span else return Link { how: :unmatched }
  (name, reference) = (Name(line.guest), reference_key(line.reference))
  referred = @with_reference(reference)
  on_dates = referred.filter(at => @profiles[at].overlaps(span))
  nearby = @during(span)
  if on_dates.any(at => @likeness(name, at) is :same) {
    // The desk may have left the reference off another of the guest's rooms. The answer may then be
    // all the candidates, so none is left out.
    bare = nearby.filter(at => @profiles[at].lacks_reference() and @likeness(name, at) is :same)
    return if bare.is_empty() {
      Link { how: :by_reference, stays: @ids(on_dates) }
    } else {
      Link { how: :unsure, candidates: @ids(on_dates + bare) }
    }
  }

  namesakes = nearby.filter(at => @likeness(name, at) is :same)

  // One person often books for another. But a wrong digit may also give someone else's reference.
  if not on_dates.is_empty() {
    return if namesakes.is_empty() {
      Link { how: :by_reference, stays: @ids(on_dates) }
    } else {
      @unsure(on_dates + namesakes)
    }
  }

  if @is_one_booking(namesakes) and @profiles[namesakes[0]].may_be(reference) {
    // The booking's other rooms may be in other guests' names.
    rooms =
      @with_reference(@profiles[namesakes[0]].reference).filter(at => @profiles[at].overlaps(span))
    return Link { how: :by_name, stays: @ids(if rooms.is_empty() { namesakes } else { rooms }) }
  }

  // It's the guest's booking, but the nights are wrong.
  if namesakes.is_empty() and referred.any(at => @likeness(name, at) is :same) {
    return Link { how: :by_reference, stays: @ids(referred) }
  }

  // The name may be in another script, so the same dates are a reason to ask too.
  possible = nearby.filter(at => {
    profile = @profiles[at]
    (profile.has_dates(span) or @likeness(name, at) is :partly) and profile.may_be(reference)
  })

  candidates = namesakes + referred + possible
  if candidates.is_empty() { Link { how: :unmatched } } else { @unsure(candidates) }
}
