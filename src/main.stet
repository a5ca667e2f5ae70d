// Checks a booking agency's commission statements against one guesthouse's register.
//
// What must never happen, and what stops it. The numbers are those of the rules in NOTES.md.
// 1. A room night is paid for twice. The claims on `Settlement.settle`, `State.accept` and
//    `State.concede`, and `state.no_two_statements_pay_for_a_night`, rule that out. `State.rules`
//    keeps each charge, and its night's room, as they were. For a conceded line's other rooms, see
//    `concessions.other_rooms` and concessions.tests.
// 2. A statement pays for a night that's exempt or isn't over. See `reconciliation.are_sound`,
//    which holds for what's let go and for any dates that a `Line` can have chosen by hand. For a
//    change of room that's entered as another stay, see trips.stet and room_changes.tests.
// 3. The accepted and disputed amounts don't add up to the total. See the claim on `State.report`.
// 4. A statement overpays a night, or withholds commission that's due. See
//    `reconciliation.are_sound`, and the claims in commission.stet and contract.stet. links.tests
//    and desk.tests look for a line that goes to another guest's stay or to only part of its
//    booking, and for nights from the desk that change how a booking is judged.
// 5. A receptionist changes the contract, accepts a statement or concedes a dispute, or an accepted
//    statement changes. `State.rules` refuses those, and proves that no route tries. Nor can the
//    owner accept something unseen, since `State.accept` compares the report's version.
// 6. A stranger sees the guesthouse's data. Every route that has any takes a signed-in caller, and
//    main.tests compares what outsiders are sent with the data and without.
// 7. A line for exactly what's owed isn't paid in full, because it's read as the wrong nights or
//    the wrong room. See the last two claims on `reconciliation.judge`, and those on
//    `Group.match_rooms`. billing_model.tests checks the rooms against every way to choose them.
// 8. A guest's night is paid again under another room. See `ledger.pay_for_no_extra_room`, which
//    `State.reconcile` claims, and rebooking.tests.
// 9. A charge that's credited back uses up nights, or is deducted twice. See `reversals.find`, and
//    credits.tests.
// 10. A currency's totals aren't its amounts to pay, plus what's conceded, plus what's open.
//     `State.rules` refuses such a change, and disputes.tests compares the books with a model.
// 11. A dispute is covered for more than its amount, or a credit adds back more than it credits.
//     See `State.covers_no_more_than_disputed`, and the claims on `State.answers`.
// 12. More than `ignore_up_to` is let go on a line. See the claims on `small_change.let_go`, and
//     rebooking.tests.

import cores
import settings
import system
import server/auth
import server/config
import server/http
import server/members
import server/saved_state
import ./accounts
import ./contract_routes
import ./dispute_routes
import ./rate_routes
import ./state { database, owner_role }
import ./statement_routes
import ./stay_routes

fn add_routes(edit router: http.Router<Text>) {
  accounts.add_routes(edit router)
  contract_routes.add_routes(edit router)
  rate_routes.add_routes(edit router)
  stay_routes.add_routes(edit router)
  statement_routes.add_routes(edit router)
  dispute_routes.add_routes(edit router)
  router.health("/healthz", () => true)
}

fn sign_in(request: http.SignInRequest) -> auth.SignIn<Text> {
  members.identify_caller(request, database.members())
}

fn main() {
  system.private_file_modes()  // so that this machine's other users can't read what it saves
  host = settings.host("HOST") else "127.0.0.1"
  port = settings.port("PORT") else 8080
  http_config = http.Config {
    max_body: 65_536,
    staff_role: owner_role,  // So a handler that takes `Staff` is for the owner alone.
    logged_params: ["id", "from", "currency", "day", "month", "line"],
  }

  // Check the settings first, since opening the data may upgrade it, and that can't be undone.
  http_config.validate(host)
  with saved_state.Store = database.open() {
    members.add_admin_from_env("OWNER_NAME", "OWNER_PASSWORD", database, role: owner_role)
    cores.each(config.core_count(port), _ => {
      http.serve(
        host,
        port,
        http_config,
        sign_in,
        http.coded_errors,
        add_routes,
        store: database.upkeep(),
      )
    })
  }
}
