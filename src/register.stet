// The guesthouse's register. A stay is one party in one room at a time, so a booking of several
// rooms is several stays with the same reference.
import error
import text_search
import time { Date }
import unicode
import server/store
import ./dates { Span }
import ./money { Price }

pub type GuestName = Text where not it.is_blank() and it.size <= 200, "must have 1 to 200 bytes"
pub type Reference = Text where not it.is_blank() and it.size <= 64, "must have 1 to 64 bytes"
pub type RoomName = Text where not it.is_blank() and it.size <= 64, "must have 1 to 64 bytes"

pub type Channel = agency | direct

pub data Night {
  date: Date,
  room: Text,

  // What the guest is charged, and what the agency sold the night for, if it did. They differ
  // after a change of room at another price.
  price: Price,
  booked_price: Price?,
}

// A guest is taken to stay until the desk says otherwise.
pub type Outcome = stayed | left_early(on: Date) | cancelled(on: Date) | no_show

// The nights follow one another, without a gap. They include those that the guest gave up, since
// the agency may still bill them.
pub data Stay {
  guest: GuestName,
  reference: Reference?,
  nights: List<Night>,
  outcome: Outcome = :stayed,
  is_fee_waived: Bool = false,
} where 1 <= nights.size <= dates.max_nights

// Two spellings of a room's name would otherwise count as two rooms.
pub fn room_key(room: RoomName) -> Text { unicode.name_key(room) }

// References are compared without their case, spaces and punctuation, so 4021.553.118 is
// 4021553118.
pub fn reference_key(reference: Str) -> Text {
  var key = ""
  for c in text_search.fold(reference).chars {
    if unicode.is_letter(c) or c.is_digit() { key.push_char(c) }
  }

  key
}

// Stays with the same reference are one booking, and a stay with none is its own.
pub type Booking = reference(key: Text) | stay(id: Text)

pub fn booking_of(id: Str, stay: Stay) -> Booking {
  key = reference_key(stay.reference else "")
  if key.is_empty() { :stay(id) } else { :reference(key) }
}

// Nights that are sold together. `prices` has those that don't cost `price`.
pub data Sale {
  channel: Channel,
  room: Text,
  span: Span,
  price: Price,
  prices: Map<Date, Price> = Map(),
}

pub fn Sale.nights(self) -> List<Night> {
  claim if succeeds {
    result.size == time.days_between(@span.arrival, @span.departure) and every at, night in result {
      time.days_between(@span.arrival, night.date) == at
        and night.room == @room
        and night.price == (@prices.get(night.date) else @price)
        and if @channel is :agency {
          night.booked_price == some(night.price)
        } else {
          night.booked_price is none
        }
    }
  }

  sold = @span.nights()
  error.check(
    @prices.keys().all(date => sold.has(date)),
    "a price is for a night that isn't sold",
    code: "bad_dates",
  )
  sold.map(date => {
    price = @prices.get(date) else @price
    Night { date, room: @room, price, booked_price: if @channel is :agency { price } else { none } }
  })
}

pub fn Stay.arrival(self) -> Date { @nights[0].date }

pub fn Stay.is_direct(self) -> Bool { @nights.all(night => night.booked_price is none) }

pub fn Stay.departure(self) -> Date { dates.morning_after(@nights[@nights.size - 1].date) }

pub spec fn Stay.has_no_gap(self) -> Bool {
  every at in 0..@nights.size { time.days_between(@nights[0].date, @nights[at].date) == at }
}

pub fn Stay.night_on(self, date: Date) -> Night? {
  claim if result is some(night) {
    @nights.has(night) and if @has_no_gap() { night.date == date }
  }

  claim every night in @nights {
    if @has_no_gap() and night.date == date { result == some(night) }
  }

  @nights.get(time.days_between(@arrival(), date))
}

// The first night that the agency sold, or the stay's first if it sold none.
pub fn Stay.booked_arrival(self) -> Date {
  claim if any night in @nights { night.booked_price is not none } {
    any at in 0..@nights.size {
      @nights[at].booked_price is not none
        and @nights[at].date == result
        and every earlier in 0..at { @nights[earlier].booked_price is none }
    }
  }

  @nights.first_where(night => night.booked_price is not none)?.date else @arrival()
}

// The dates that the agency prints, which leave out what the desk sold before and after.
pub fn Stay.booked_span(self) -> Span? {
  claim (result is none) == every night in @nights { night.booked_price is none }
  claim if result is some(span) {
    span.arrival == @booked_arrival() and any at in 0..@nights.size {
      @nights[at].booked_price is not none
        and time.days_between(@nights[at].date, span.departure) == 1
        and every later in at + 1..@nights.size { @nights[later].booked_price is none }
    }
  }

  last = try @nights.last_where(night => night.booked_price is not none)
  Span { arrival: @booked_arrival(), departure: dates.morning_after(last.date) }
}

pub fn Stay.is_booked_for(self, span: Span) -> Bool { @booked_span() == span }

// Whether the guest has the room on one of the stay's nights.
pub fn Stay.uses(self, date: Date) -> Bool {
  match @outcome {
    :stayed => true
    :left_early(on) => date < on
    :cancelled(_) | :no_show => false
  }
}

pub fn Stay.set_outcome(edit self, outcome: Outcome, is_fee_waived: Bool) {
  if outcome is :left_early(on) {
    error.check(
      @arrival() < on < @departure(),
      "an early departure is after the arrival, and before the planned one",
      code: "bad_dates",
    )
  }

  @outcome = outcome
  @is_fee_waived = is_fee_waived
}

// Moves the guest from that night on. With no price, each night keeps its own.
pub fn Stay.change_room(edit self, from: Date, room: RoomName, price: Price?) {
  claim every at, night in @nights {
    if succeeds and night.date >= from and at < old @nights.size {
      night.room == room_key(room) and night.price == (price else (old @nights)[at].price)
    }
  }

  // What the agency sold stays as it was, and so do the earlier nights.
  claim @nights.size == old @nights.size and every at, night in @nights {
    was = (old @nights)[at]
    night.date == was.date
      and night.booked_price == was.booked_price
      and (night.date >= from or night == was)
  }

  error.check(@night_on(from) is not none, "that isn't one of the stay's nights", code: "bad_dates")
  @nights = @nights.map(night => {
    if night.date < from {
      night
    } else {
      Night { ..night, room: room_key(room), price: price else night.price }
    }
  })
}

// Adds nights up to a later departure. With no room, the guest keeps their last one.
pub fn Stay.extend(edit self, departure: Date, channel: Channel, room: RoomName?, price: Price) {
  claim if (old self).has_no_gap() { @has_no_gap() }
  claim if succeeds {
    time.days_between(@nights[@nights.size - 1].date, departure) == 1
  }

  // The stay keeps its nights, and those that the desk adds are never the agency's.
  claim (old @nights).is_prefix_of(@nights)
  claim every at in old @nights.size..@nights.size {
    (@nights[at].booked_price is none) == (channel is :direct)
  }

  if @outcome is not :stayed {
    fail error.conflict("this stay ended early, or never began", code: "stay_ended")
  }

  error.check(departure > @departure(), "the new departure must be later", code: "bad_dates")
  _ = dates.span(@arrival(), departure)  // This fails if the whole stay would be too long.
  span = dates.span(@departure(), departure)
  key = room.map(room_key) else @nights[@nights.size - 1].room
  @nights = @nights + Sale { channel, room: key, span, price }.nights()
}

// Mends a price that was entered wrongly. That's the booked price too, unless a change of room has
// made them differ.
pub fn Stay.correct_price(edit self, date: Date, price: Price) {
  claim every night in @nights {
    if succeeds and night.date == date { night.price == price }
  }

  // A booked price that differs from the guest's is never lost. One that's the same stays so.
  claim every at, was in old @nights {
    at < @nights.size
      and @nights[at].booked_price
        == if was.booked_price == some(was.price) {
          some(@nights[at].price)
        } else {
          was.booked_price
        }
  }

  // No other night changes, and a night from the desk doesn't become the agency's.
  claim @nights.size == old @nights.size and every at, night in @nights {
    was = (old @nights)[at]
    night.date == was.date
      and night.room == was.room
      and (night.booked_price is none) == (was.booked_price is none)
      and (night.date == date or night == was)
  }

  error.check(@night_on(date) is not none, "that isn't one of the stay's nights", code: "bad_dates")
  @nights = @nights.map(night => {
    if night.date != date {
      night
    } else if night.booked_price == some(night.price) {
      Night { ..night, price, booked_price: price }
    } else {
      Night { ..night, price }
    }
  })
}

// Mends what the agency sold a night for, and leaves what the guest is charged.
pub fn Stay.correct_booked_price(edit self, date: Date, price: Price) {
  claim @nights.size == old @nights.size and every at, night in @nights {
    was = (old @nights)[at]
    night
      == if succeeds and was.date == date and was.booked_price is not none {
        Night { ..was, booked_price: price }
      } else {
        was
      }
  }

  error.check(
    @night_on(date)?.booked_price is not none,
    "that isn't a night that the agency sold",
    code: "bad_dates",
  )
  @nights = @nights.map(night => {
    if night.date == date {
      Night { ..night, booked_price: night.booked_price.map(_ => price) }
    } else {
      night
    }
  })
}

pub data StayIndexes {
  reference: store.Index<Text>,
  night: store.Index<Date>,
  occupied: store.Index<(Text, Date)>,
}

pub StayIndexes is store.Indexes<Text, Stay> {
  fn add_keys(edit self, _id: Text, stay: Stay) {
    claim every night in stay.nights { @night.has(night.date) }

    if stay.reference is some(reference) { @reference.add(reference_key(reference)) }
    for night in stay.nights {
      @night.add(night.date)
      if stay.uses(night.date) { @occupied.add_unique((night.room, night.date)) }
    }
  }
}

pub type Stays = store.Table<Text, Stay, store.InMemory, StayIndexes>

// A stay's id, and the stay.
pub type StayRow = (Text, Stay)

pub spec fn have_no_gaps(stays: Stays) -> Bool {
  every id: Text {
    if stays.row(id) is some(stay) { stay.has_no_gap() }
  }
}

// The stay with that id is one of the booking's.
pub spec fn is_in(booking: Booking, id: Text, stays: Stays) -> Bool {
  stays.row(id) is some(stay) and booking_of(id, stay) returns _ and booking_of(id, stay) == booking
}
