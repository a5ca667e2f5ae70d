// The routes for the register, which any of the staff may keep.
import error
import json { Json }
import time { Date }
import server/http { Created, Reply, Request, Response, SignedIn }
import server/verbs { Verbs }
import ./dates
import ./money { Price }
import ./register { Channel, GuestName, Night, Reference, RoomName, Sale, Stay }
import ./state { database, State }

pub fn add_routes(edit router: http.Router<Text>) {
  router.read("GET /stays", list_stays)
  router.read("GET /stays/:id", show_stay)
  router.write("POST /stays", add_stay)
  router.write("DELETE /stays/:id", remove_stay)
}

data StayView is Json { id: Text, guest: Text, reference: Text?, nights: List<Night> }

fn stay_view(id: Str, stay: Stay) -> StayView {
  StayView { id, guest: stay.guest, reference: stay.reference, nights: stay.nights }
}

type PageSize = Int where 1 <= it <= 200
data Wanted is http.Query { night: Date?, from: Text = "", limit: PageSize = 50 }
data StayPage is Json { stays: List<StayView>, next: Text? }

fn list_stays(_: SignedIn<Text>, request: Request, wanted: Wanted) -> StayPage {
  database.read(request, state => {
    page = match wanted.night {
      some(night) => state.stays
        .all_with_key(it => it.night, night)
        .page(wanted.from, wanted.limit, (id, stay) => stay_view(id, stay))
      none => state.stays.all().page(wanted.from, wanted.limit, (id, stay) => stay_view(id, stay))
    }

    StayPage { stays: page.items, next: page.next }
  })
}

fn show_stay(_: SignedIn<Text>, request: Request, id: Str) -> StayView {
  database.read(request, state => stay_view(id, error.found(state.stays.get(id))))
}

fn save(edit state: State, id: Str, stay: Stay) {
  if state.stays.has_conflict(id, stay) {
    fail error.conflict("another stay has that room on one of those nights", code: "room_taken")
  }

  state.stays.put(id, stay)
}

data NewStay is Json {
  guest: GuestName,
  channel: Channel,
  reference: Reference?,
  room: RoomName,
  arrival: Date,
  departure: Date,
  price: Price,
  prices: Map<Date, Price> = Map(),
}

fn add_stay(caller: SignedIn<Text>, request: Request, new: NewStay) -> Response {
  span = dates.span(new.arrival, new.departure)
  sale = Sale { channel: new.channel, room: new.room, span, price: new.price, prices: new.prices }
  stay = Stay { guest: new.guest, reference: new.reference, nights: sale.nights() }
  database.write(request, caller, (state, tx) => {
    id = tx.new_id()
    save(edit state, id, stay)
    Created(stay_view(id, stay)).respond()
  })
}

fn remove_stay(caller: SignedIn<Text>, request: Request, id: Str) -> Response {
  database.write(request, caller, (state, _) => {
    if not state.stays.has(id) { fail error.not_found() }
    state.stays.remove(id)
    http.empty(204)
  })
}
