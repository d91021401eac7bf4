// A service that shares out a parliament's committee posts. NOTES.md has the rules that must always
// hold, and README.md says what checks each of them.

import cores
import settings
import system
import server/config
import server/http
import server/saved_state
import ./access
import ./closing
import ./follow_ups
import ./late_copy
import ./lists
import ./party_keys
import ./privacy
import ./promises
import ./refusals
import ./results
import ./rounds
import ./sealed_list
import ./state { database }

// Lists are unsealed only to close their round, or by access.stet once it has closed.
claim never uses sealed_list.SealedList.unseal except [
  closing.close,
  state.State.rules,
  access.read_list,
  access.read_all_lists,
]

// No route or job can seal a list without the test of which revision it replaces.
claim never uses sealed_list.SealedList.new except [lists.store_list]

fn add_routes(edit router: http.Router<Text>) {
  rounds.add_routes(edit router)
  follow_ups.add_routes(edit router)
  party_keys.add_routes(edit router)
  lists.add_routes(edit router)
  results.add_routes(edit router)
  closing.add_job(edit router)
  router.health("/healthz", () => true)
}

fn main() {
  system.private_file_modes()  // so that this machine's other users can't read what it saves
  host = settings.host("HOST") else "127.0.0.1"
  port = settings.port("PORT") else 8080
  staff = config.tokens_from_env("STAFF_TOKENS")
  http_config = http.Config {
    max_body: 1 << 20,
    staff_role: access.staff_role,
    logged_params: ["id"],
  }

  // Check the settings first, since opening the data may upgrade it, and that can't be undone.
  http_config.validate(host)
  with saved_state.Store = database.open() {
    cores.each(config.core_count(port), _ => {
      http.serve(
        host,
        port,
        http_config,
        request => access.sign_in(staff, request),
        refusals.respond,
        add_routes,
        store: database.upkeep(),
      )
    })
  }
}
