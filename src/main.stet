// Checks a booking agency's commission statements against one guesthouse's register.
//
// What must never happen, and what stops it:
// - A room night is paid for twice. The claims on `settlement.settle`, `State.accept` and
//   `State.concede`, and `state.no_two_statements_pay_for_a_night`, rule that out. `State.rules`
//   keeps each charge, and its night's room, as they were.
// - A conceded line for several rooms is paid again. See `concessions.other_rooms`, and
//   concessions.tests.
// - A guest's night is paid again under another room. See `ledger.pay_for_no_extra_room`, which
//   `State.reconcile` claims, and rebooking.tests.
// - A charge that's credited back uses up nights, or is deducted twice. See `reversals.find`, and
//   credits.tests.
// - A statement pays for a night that's exempt or isn't over, overpays a night, or withholds
//   commission that's due. See `reconciliation.are_sound`, and the claims in commission.stet and
//   contract.stet.
// - A change of room that's entered as another stay gets its own fee, notice or rate. See
//   trips.stet and room_changes.tests.
// - More than `ignore_up_to` is let go on a line, or what's let go pays for a night that's exempt,
//   isn't over or is paid already. See the claims on `small_change.let_go`, and rebooking.tests.
// - A line that bills exactly what's owed isn't paid in full, because it's spread over nights that
//   it doesn't bill. See the last two claims on `reconciliation.judge`, and
//   billing_model.tests.
// - Dates that are chosen by hand reach outside their line, or get an exempt night paid. `Line`
//   can't hold such dates, and the claims on `reconciliation.reconcile` hold for any that it can.
// - A booking's lines are read as the wrong rooms', so commission that's due is withheld. See the
//   claims on `Group.match_rooms`. billing_model.tests checks it against every way.
// - A line goes to another guest's stay, or to only part of its booking, or the desk's nights
//   change how a booking is judged. links.tests and desk.tests draw cases of those.
// - The accepted and disputed amounts don't add up to the total. See the claim on `State.report`.
// - A currency's totals aren't its amounts to pay, plus what's conceded, plus what's open.
//   `State.rules` refuses such a change, and disputes.tests compares the books with a model.
// - A dispute is covered for more than its amount, or a credit adds back more than it credits. See
//   `State.covers_no_more_than_disputed`, and the claims on `State.answers`.
// - A receptionist changes the contract, accepts a statement or concedes a dispute, or an accepted
//   statement changes. `State.rules` refuses those, and proves that no route tries.
// - The owner accepts something that they haven't seen. See the claims on `State.accept`, which
//   compares the report's version.
// - A stranger sees the guesthouse's data. Every route that has any takes a signed-in caller, and
//   main.tests compares what outsiders are sent with the data and without.

import cores
import settings
import system
import server/auth
import server/config
import server/http
import server/members
import server/saved_state
import ./accounts
import ./contract_routes
import ./dispute_routes
import ./rate_routes
import ./state { database, owner_role }
import ./statement_routes
import ./stay_routes

fn add_routes(edit router: http.Router<Text>) {
  accounts.add_routes(edit router)
  contract_routes.add_routes(edit router)
  rate_routes.add_routes(edit router)
  stay_routes.add_routes(edit router)
  statement_routes.add_routes(edit router)
  dispute_routes.add_routes(edit router)
  router.health("/healthz", () => true)
}

fn sign_in(request: http.SignInRequest) -> auth.SignIn<Text> {
  members.identify_caller(request, database.members())
}

fn main() {
  system.private_file_modes()  // so that this machine's other users can't read what it saves
  host = settings.host("HOST") else "127.0.0.1"
  port = settings.port("PORT") else 8080
  http_config = http.Config {
    max_body: 65_536,
    staff_role: owner_role,  // So a handler that takes `Staff` is for the owner alone.
    logged_params: ["id", "from", "currency", "day", "month", "line"],
  }

  // Check the settings first, since opening the data may upgrade it, and that can't be undone.
  http_config.validate(host)
  with saved_state.Store = database.open() {
    members.add_admin_from_env("OWNER_NAME", "OWNER_PASSWORD", database, role: owner_role)
    cores.each(config.core_count(port), _ => {
      http.serve(
        host,
        port,
        http_config,
        sign_in,
        http.coded_errors,
        add_routes,
        store: database.upkeep(),
      )
    })
  }
}
