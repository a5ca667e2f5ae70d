// The routes for the register, which any of the staff may keep.
import error
import json { Json }
import time { Date }
import server/http { Created, Reply, Request, Response, SignedIn }
import server/verbs { Verbs }
import ./dates
import ./money { Price }
import ./register { Channel, GuestName, Night, Outcome, Reference, RoomName, Sale, Stay }
import ./state { database, State }

pub fn add_routes(edit router: http.Router<Text>) {
  router.read("GET /stays", list_stays)
  router.read("GET /stays/:id", show_stay)
  router.write("POST /stays", add_stay)
  router.write("DELETE /stays/:id", remove_stay)
  router.write("PATCH /stays/:id", correct_stay)
  router.write("POST /stays/:id/outcome", set_outcome)
  router.write("POST /stays/:id/move", change_room)
  router.write("POST /stays/:id/extend", extend_stay)
}

type Status = stayed | left_early | cancelled | no_show
data OutcomeForm is Json { status: Status, on: Date? = none, fee_waived: Bool = false }

fn OutcomeForm.read(self) -> Outcome {
  match (@status, @on) {
    (:stayed, none) => :stayed
    (:left_early, some(on)) => :left_early(on)
    (:cancelled, some(on)) => :cancelled(on)
    (:no_show, none) => :no_show
    else => fail error.bad_request(
      "`on` goes with left_early and cancelled, and nothing else",
      code: "bad_dates",
    )
  }
}

fn outcome_form(stay: Stay) -> OutcomeForm {
  fee_waived = stay.is_fee_waived
  match stay.outcome {
    :stayed => OutcomeForm { status: :stayed, fee_waived }
    :left_early(on) => OutcomeForm { status: :left_early, on, fee_waived }
    :cancelled(on) => OutcomeForm { status: :cancelled, on, fee_waived }
    :no_show => OutcomeForm { status: :no_show, fee_waived }
  }
}

data StayView is Json {
  id: Text,
  guest: Text,
  reference: Text?,
  outcome: OutcomeForm,
  nights: List<Night>,
}

fn stay_view(id: Str, stay: Stay) -> StayView {
  StayView {
    id,
    guest: stay.guest,
    reference: stay.reference,
    outcome: outcome_form(stay),
    nights: stay.nights,
  }
}

pub type PageSize = Int where 1 <= it <= 200
data StaysWanted is http.Query { night: Date?, from: Text = "", limit: PageSize = 50 }
data StayPage is Json { stays: List<StayView>, next: Text? }

fn list_stays(_: SignedIn<Text>, request: Request, wanted: StaysWanted) -> StayPage {
  database.read(request, state => {
    page = match wanted.night {
      some(night) => state.stays
        .all_with_key(it => it.night, night)
        .page(wanted.from, wanted.limit, (id, stay) => stay_view(id, stay))
      none => state.stays.all().page(wanted.from, wanted.limit, (id, stay) => stay_view(id, stay))
    }

    StayPage { stays: page.items, next: page.next }
  })
}

fn show_stay(_: SignedIn<Text>, request: Request, id: Str) -> StayView {
  database.read(request, state => stay_view(id, error.found(state.stays.get(id))))
}

fn save(edit state: State, id: Str, stay: Stay) {
  if state.stays.has_conflict(id, stay) {
    fail error.conflict("another stay has that room on one of those nights", code: "room_taken")
  }

  state.stays.put(id, stay)
}

data NewStay is Json {
  guest: GuestName,
  channel: Channel,
  reference: Reference?,
  room: RoomName,
  arrival: Date,
  departure: Date,
  price: Price,
  prices: Map<Date, Price> = Map(),
  outcome: OutcomeForm = OutcomeForm { status: :stayed },
}

fn NewStay.read(self) -> Stay {
  span = dates.span(@arrival, @departure)
  sale = Sale {
    channel: @channel,
    room: register.room_key(@room),
    span,
    price: @price,
    prices: @prices,
  }

  var stay = Stay { guest: @guest, reference: @reference, nights: sale.nights() }
  stay.set_outcome(@outcome.read(), @outcome.fee_waived)
  stay
}

fn add_stay(caller: SignedIn<Text>, request: Request, new: NewStay) -> Response {
  database.write(request, caller, (state, tx) => {
    stay = new.read()
    id = tx.new_id()
    save(edit state, id, stay)
    Created(stay_view(id, stay)).respond()
  })
}

fn remove_stay(caller: SignedIn<Text>, request: Request, id: Str) -> Response {
  database.write(request, caller, (state, _) => {
    if not state.stays.has(id) { fail error.not_found() }
    state.stays.remove(id)
    http.empty(204)
  })
}

fn edit_stay(edit state: State, id: Str, change: fn(edit Stay) fails error.Error) -> Response {
  var stay = error.found(state.stays.get(id))
  change(edit stay)
  save(edit state, id, stay)
  http.json_of(200, stay_view(id, stay))
}

data Correction is Json {
  guest: GuestName?,
  reference: Reference??,
  prices: Map<Date, Price> = Map(),
  booked_prices: Map<Date, Price> = Map(),
}

fn Correction.apply(self, edit stay: Stay) {
  claim if (old stay).has_no_gap() { stay.has_no_gap() }

  if @guest is some(guest) { stay.guest = guest }
  if @reference is some(reference) { stay.reference = reference }
  for date, price in @prices { stay.correct_price(date, price) }
  for date, price in @booked_prices { stay.correct_booked_price(date, price) }
}

fn correct_stay(caller: SignedIn<Text>, request: Request, id: Str, sent: Correction) -> Response {
  database.write(request, caller, (state, _) => {
    edit_stay(edit state, id, stay => sent.apply(edit stay))
  })
}

fn set_outcome(caller: SignedIn<Text>, request: Request, id: Str, sent: OutcomeForm) -> Response {
  database.write(request, caller, (state, _) => {
    edit_stay(edit state, id, stay => stay.set_outcome(sent.read(), sent.fee_waived))
  })
}

data Move is Json { from: Date, room: RoomName, price: Price? }

fn change_room(caller: SignedIn<Text>, request: Request, id: Str, sent: Move) -> Response {
  database.write(request, caller, (state, _) => {
    edit_stay(edit state, id, stay => stay.change_room(sent.from, sent.room, sent.price))
  })
}

data Extension is Json {
  departure: Date,
  price: Price,
  room: RoomName?,
  channel: Channel = :direct,
}

fn extend_stay(caller: SignedIn<Text>, request: Request, id: Str, sent: Extension) -> Response {
  database.write(request, caller, (state, _) => {
    edit_stay(
      edit state,
      id,
      stay => stay.extend(sent.departure, sent.channel, sent.room, sent.price),
    )
  })
}
