// A service that records ownership changes, and works out whose payroll and loss experience each
// business carries. NOTES.md lists the rules that must always hold.

import cores
import settings
import system
import server/auth
import server/config
import server/http
import server/saved_state
import ./change_routes
import ./entity_routes
import ./experience_routes
import ./lineage_routes
import ./rebuilds
import ./refusals
import ./state { database }

fn add_routes(edit router: http.Router<Text>) {
  entity_routes.add_routes(edit router)
  change_routes.add_routes(edit router)
  experience_routes.add_routes(edit router)
  lineage_routes.add_routes(edit router)
  router.health("/healthz", () => true)
}

pub fn main() {
  system.private_file_modes()  // so that this machine's other users can't read what it saves
  host = settings.host("HOST") else "127.0.0.1"
  port = settings.port("PORT") else 8080
  analysts = config.tokens_from_env("ANALYST_TOKENS")
  http_config = http.Config { max_body: 65_536, logged_params: ["id"] }

  // A start may have to save the whole ledger in one change. A request's writes are still bounded,
  // by its limits on memory and CPU time.
  store_options = saved_state.Options { max_change_bytes: system.no_limit }

  // Check the settings first, since opening the data may upgrade it, and that can't be undone.
  http_config.validate(host)
  with saved_state.Store = database.open(store_options) {
    rebuilds.at_startup()
    cores.each(config.core_count(port), _ => {
      http.serve(
        host,
        port,
        http_config,
        request => auth.by_token(request.bearer(), analysts),
        refusals.respond,
        add_routes,
        store: database.upkeep(),
      )
    })
  }
}
