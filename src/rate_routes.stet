// The routes for exchange rates.
import error
import json { Json }
import time { Date }
import server/http { Request, Response, SignedIn }
import server/verbs { Verbs }
import ./money { Currency, Rate, home_currency }
import ./state { database }

pub fn add_routes(edit router: http.Router<Text>) {
  router.read("GET /rates/:currency", list_rates)
  router.write("POST /rates/:currency", set_rates)
  router.write("DELETE /rates/:currency/:day", remove_rate)
}

data DailyRates is Json { rates: Map<Date, Rate> }

fn list_rates(_: SignedIn<Text>, request: Request, currency: Currency) -> DailyRates {
  database.read(request, state => {
    DailyRates {
      rates: Map.of_pairs(state.rates.all().under(currency).map(row => (row.key().1, row.value()))),
    }
  })
}

// Adds or corrects the rates of the days that are sent, and leaves the others.
fn set_rates(
  caller: SignedIn<Text>,
  request: Request,
  currency: Currency,
  sent: DailyRates,
) -> Response {
  error.check(currency != home_currency, "dirhams need no rate")
  database.write(request, caller, (state, _) => {
    for day, rate in sent.rates { state.rates.put((currency, day), rate) }
    http.empty(204)
  })
}

fn remove_rate(
  caller: SignedIn<Text>,
  request: Request,
  currency: Currency,
  day: Date,
) -> Response {
  database.write(request, caller, (state, _) => {
    if not state.rates.has((currency, day)) { fail error.not_found() }
    state.rates.remove((currency, day))
    http.empty(204)
  })
}
