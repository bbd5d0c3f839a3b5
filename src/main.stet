// Familiar Faces at Home books home help for older people. NOTES.md lists the rules that must
// always hold, and README.md says how each one is checked.

import cores
import settings
import system
import tzdata
import zone { Zone }
import server/auth
import server/config
import server/http
import server/members
import server/saved_state
import ./absences
import ./accounts
import ./call_offs
import ./days
import ./helpers
import ./moves
import ./people
import ./privacy
import ./sharing
import ./state { admin_role, coordinator_role, database }
import ./stays

fn add_routes(edit router: http.Router<Text>) {
  accounts.add_routes(edit router)
  sharing.add_routes(edit router)

  // One change may plan every booked day again, which takes a while in a large agency. And a
  // reply may list every visit of those days, which is over 150 MB at the quotas.
  router.with(http.Options { cpu: 60s, time_limit: 120s, memory: 1 << 30 }, group => {
    helpers.add_routes(edit group)
    people.add_routes(edit group)
    absences.add_routes(edit group)
    days.add_routes(edit group)
    moves.add_routes(edit group)
    stays.add_routes(edit group)
    call_offs.add_routes(edit group)
  })

  router.health("/healthz", () => true)
}

fn sign_in(request: http.SignInRequest) -> auth.SignIn<Text> {
  members.identify_caller(request, database.members())
}

fn main() {
  system.private_file_modes()  // so that this machine's other users can't read what it saves
  host = settings.host("HOST") else "127.0.0.1"
  port = settings.port("PORT") else 8080
  agency_zone = settings.parsed(
    "TIME_ZONE",
    name => tzdata.load(name),
    "a zone such as Europe/Berlin",
  ) else Zone.new_utc()
  http_config = http.Config {
    max_body: 65_536,
    staff_role: coordinator_role,
    logged_params: ["id"],
  }

  // Check the settings first, since opening the data may upgrade it, and that can't be undone.
  http_config.validate(host)
  with saved_state.Store = database.open(), settings.Given = settings.give(agency_zone) {
    members.add_admin_from_env("ADMIN_NAME", "ADMIN_PASSWORD", database, role: admin_role)
    cores.each(config.core_count(port), _ => {
      http.serve(
        host,
        port,
        http_config,
        sign_in,
        http.coded_errors,
        add_routes,
        store: database.upkeep(),
      )
    })
  }
}
