// The guesthouse's register. A stay is one party in one room at a time, so a booking of several
// rooms is several stays with the same reference.
import error
import text_search
import time { Date }
import unicode
import server/store
import ./dates { Span }
import ./money { Price }

pub type GuestName = Text where not it.is_blank() and it.size <= 200, "must have 1 to 200 bytes"
pub type Reference = Text where not it.is_blank() and it.size <= 64, "must have 1 to 64 bytes"
pub type RoomName = Text where not it.is_blank() and it.size <= 64, "must have 1 to 64 bytes"

pub type Channel = agency | direct

pub data Night {
  date: Date,
  room: Text,

  // What the guest is charged, and what the agency sold the night for, if it did. They differ
  // after a change of room at another price.
  price: Price,
  booked_price: Price?,
}

// The nights follow one another, without a gap.
pub data Stay { guest: GuestName, reference: Reference?, nights: List<Night> }
  where 1 <= nights.size <= dates.max_nights

// Two spellings of a room's name would otherwise count as two rooms.
pub fn room_key(room: RoomName) -> Text { unicode.name_key(room) }

// References are compared without their case, spaces and punctuation, so 4021.553.118 is
// 4021553118.
pub fn reference_key(reference: Str) -> Text {
  var key = ""
  for c in text_search.fold(reference).chars {
    if unicode.is_letter(c) or c.is_digit() { key.push_char(c) }
  }

  key
}

// Nights that are sold together. `prices` has those that don't cost `price`.
pub data Sale {
  channel: Channel,
  room: RoomName,
  span: Span,
  price: Price,
  prices: Map<Date, Price> = Map(),
}

pub fn Sale.nights(self) -> List<Night> {
  sold = @span.nights()
  error.check(
    @prices.keys().all(date => sold.has(date)),
    "a price is for a night that isn't sold",
    code: "bad_dates",
  )
  sold.map(date => {
    price = @prices.get(date) else @price
    Night {
      date,
      room: room_key(@room),
      price,
      booked_price: if @channel is :agency { price } else { none },
    }
  })
}

pub fn Stay.arrival(self) -> Date { @nights[0].date }

pub fn Stay.is_direct(self) -> Bool { @nights.all(night => night.booked_price is none) }

pub data StayIndexes {
  reference: store.Index<Text>,
  night: store.Index<Date>,
  occupied: store.Index<(Text, Date)>,
}

pub StayIndexes is store.Indexes<Text, Stay> {
  fn add_keys(edit self, _id: Text, stay: Stay) {
    if stay.reference is some(reference) { @reference.add(reference_key(reference)) }
    for night in stay.nights {
      @night.add(night.date)
      @occupied.add_unique((night.room, night.date))
    }
  }
}

pub type Stays = store.Table<Text, Stay, store.InMemory, StayIndexes>
