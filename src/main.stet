// An HTTP service that tells a hotel's housekeepers which rooms to clean, and which connecting
// doors to lock or open, so that each party's suite is ready when it arrives. README.md and
// NOTES.md have the rules.

import cores
import keys
import settings
import server/config
import server/db { Db }
import server/http
import ./access { Login, Role }
import ./accounts
import ./bookings
import ./claim_guard
import ./database
import ./rooms
import ./doors
import ./guests
import ./parties
import ./turnover
import ./vacancy_search

// So a new route can't get around the claims on these handlers by calling their helpers.
claim never uses guests.move_in except [guests.check_in]
claim never uses bookings.book except [parties.add_party, parties.rebook]
claim never uses bookings.unbook except [parties.rebook]
claim never uses bookings.remove_party except [parties.cancel, guests.check_out]

// No route changes a party or its rooms without regard to claimed doors. Checking in needs none,
// since that party already holds all its rooms.
claim before access.bookings inside claim_guard.keeping_claims { true }
claim before access.parties_to_change inside claim_guard.keeping_claims, guests.move_in { true }

// Nothing is written until the caller's token has been confirmed in the same transaction. These are
// all the calls that the program writes with.
claim before db.Tx.execute inside db.change { access.confirm_token returned _ }
claim before db.Tx.execute_one inside db.change { access.confirm_token returned _ }
claim before db.Tx.must_change inside db.change { access.confirm_token returned _ }
claim before db.Tx.insert_all inside db.change { access.confirm_token returned _ }

fn add_routes(edit router: http.Router<Login>) {
  accounts.add_routes(edit router)
  rooms.add_routes(edit router)
  doors.add_routes(edit router)
  vacancy_search.add_routes(edit router)
  parties.add_routes(edit router)
  guests.add_routes(edit router)
  turnover.add_routes(edit router)
  router.health("/healthz", () => true)
}

// HOSTS lists the names that the server answers to, and DATABASE_URL names the database.
fn main() {
  host = settings.host("HOST") else "127.0.0.1"
  port = settings.port("PORT") else 8080
  admin_token = Keys.get("ADMIN_TOKEN") else fail config.invalid("ADMIN_TOKEN", "it isn't set")
  if not keys.has_min_size(admin_token, 16) {
    fail config.invalid("ADMIN_TOKEN", "it's under 16 bytes, so it could be guessed")
  }

  // A list of jobs is planned from the whole hotel, and a suite may be of any length, so a request
  // gets more CPU time than usual.
  http_config = http.Config { cpu: 2s, staff_role: Int(Role.manager) }

  // Check the settings first, since a migration can't be undone.
  http_config.validate(host)

  // Transactions behave as if they ran one at a time, across all copies of the server. So what a
  // handler has checked is still true when it commits.
  var opened = db.open_from_settings(db.all_serializable())
  opened.migrate<database.Migrations>()

  cores.each(config.core_count(port), _ => {
    with Db = opened {
      http.serve(
        host,
        port,
        http_config,
        request => access.sign_in(request, admin_token),
        http.json_errors,
        add_routes,
      )
    }
  })
}
