// A service where school cooks draft weekly menus, dietitians approve them, and each substitution
// is checked against every grade band's nutrition rules. NOTES.md lists what must always hold.
import cores
import settings
import system
import server/config
import server/http
import server/saved_state
import ./access
import ./catalog
import ./menus
import ./people
import ./state { admin_id, database }
import ./trials

// Nothing calls these. They're imported so that their proofs are part of the program's.
import ./newer_bands
import ./previews
import ./privacy

fn main() { serve(has_trials: true) }

// Put a new route here, or in one of these modules, where privacy.tests finds it by itself.
fn add_routes(edit router: http.Router<Text>) {
  people.add_routes(edit router)
  catalog.add_routes(edit router)
  menus.add_routes(edit router)
  router.health("/healthz", () => true)
}

// Only privacy.tests leaves the trials out. It calls each read with every mix of inputs, and theirs
// are too many.
pub fn serve(has_trials: Bool) {
  system.private_file_modes()  // so that this machine's other users can't read what it saves
  host = settings.host("HOST") else "127.0.0.1"
  port = settings.port("PORT") else 8080
  admin = config.token_from_env("ADMIN_TOKEN", admin_id)
  http_config = http.Config {
    max_body: 65_536,
    staff_role: access.admin_role,
    logged_params: ["id", "school", "week"],
  }

  // Check the settings first, since opening the data may upgrade it, and that can't be undone.
  http_config.validate(host)
  with saved_state.Store = database.open() {
    cores.each(config.core_count(port), _ => {
      http.serve(
        host,
        port,
        http_config,
        request => access.sign_in(request, admin),
        http.coded_errors,
        router => {
          add_routes(edit router)
          if has_trials { trials.add_routes(edit router) }
        },
        store: database.upkeep(),
      )
    })
  }
}
