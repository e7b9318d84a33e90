// A ballot for public flats. The *_routes modules are the API, and state.stet has the data.
// closing.stet closes each launch, and draw_job.stet runs its draw, which draw.stet works out.
// departures.stet takes a household out of its queue afterward, and refilling.stet works out who
// moves up.
//
// What keeps each rule in NOTES.md:
// 1. The places add up: the claims of `places_of` and `draw_launch`, and `State.rules` as a draw is
//    published.
// 2. One place each: the claims of `draw_launch` and `State.is_taken`, and `State.rules`.
// 3. No place is misused or wasted, and nobody loses their turn: the claims of `draw_launch`, and
//    those of `refill`, which the claims in departures.stet tie to the saved rows.
// 4. No place is lost to a departure: `State.rules`.
// 5. No turn is lost to another account: `State.rules`, and the claim of
//    `State.lists_one_who_waits`.
// 6. Privacy: access.stet, the claim below, and the proof in privacy.stet.
// 7. Closed for good, and one final draw: `State.rules`, closing.stet, and the claims of
//    `Launch.awaits_draw` and `begin_draw`.
// 8. A whole departure, listed for good: `leave` runs in one change, and `State.rules`.
// 9. Only an administrator takes back a rejection, and the form stays: `State.rules`.
// 10. No standing application is lost: `State.rules`, and the claim of `remove_launch`.
// 11. No administrator applies: `State.rules`.
// 12. Access that has ended stays ended: server/members, and the limits in package.stet.
//
// The claims of `entries_to_draw` and in draw_job.stet tie what `draw_launch` is given to the saved
// applications, and what's saved and published to what it returned.

import cores
import settings
import system
import server/auth
import server/config
import server/http
import server/members
import server/private_rows
import server/saved_state
import ./access
import ./accounts
import ./closing
import ./departure_routes
import ./departures
import ./draw_job
import ./household_routes
import ./launch_routes
import ./privacy
import ./removal
import ./result_routes
import ./review_routes
import ./state { administrator_role, database }

// These are the only ways to look inside a household's rows, even by `state.open_row`. This doesn't
// follow what they've read, or hide what's in an index.
claim never uses private_rows.read_as except [
  access.read_as_household,
  access.read_as_administrator,
  access.entries_to_draw,
  departures.leave,
  state.State.is_taken,
  state.State.lists_one_who_waits,
  state.State.rules,
]

fn add_routes(edit router: http.Router<Text>) {
  accounts.add_routes(edit router)
  launch_routes.add_routes(edit router)
  household_routes.add_routes(edit router)
  review_routes.add_routes(edit router)
  result_routes.add_routes(edit router)
  departure_routes.add_routes(edit router)
  closing.add_jobs(edit router)
  draw_job.add_jobs(edit router)
  removal.add_jobs(edit router)
  router.health("/healthz", () => true)
}

fn sign_in(request: http.SignInRequest) -> auth.SignIn<Text> {
  members.identify_caller(request, database.members())
}

fn main() {
  system.private_file_modes()  // so that this machine's other users can't read what it saves
  host = settings.host("HOST") else "127.0.0.1"
  port = settings.port("PORT") else 8080
  leaver = settings.text("REMOVE_ADMIN")
  http_config = http.Config {
    max_body: 65_536,
    logged_params: ["id"],
    staff_role: administrator_role,
  }

  // Check the settings first, since opening the data may upgrade it, and that can't be undone.
  http_config.validate(host)
  with saved_state.Store = database.open() {
    members.add_admin_from_env("ADMIN_NAME", "ADMIN_PASSWORD", database, administrator_role)
    if leaver is some(name) { accounts.remove_administrator(name) }
    cores.each(config.core_count(port), _ => {
      http.serve(
        host,
        port,
        http_config,
        sign_in,
        http.coded_errors,
        add_routes,
        store: database.upkeep(),
      )
    })
  }
}
