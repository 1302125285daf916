// Which Folders Grew keeps folder sizes through time, and explains how they changed. NOTES.md has
// the rules that must always hold, and README.md says what checks each of them.
import cores
import settings
import system
import server/config
import server/http
import server/saved_state
import server/saved_state_disk
import ./access { Role }
import ./routes/events
import ./routes/folders
import ./routes/groups
import ./routes/growth
import ./routes/keys
import ./routes/listings
import ./state { database }

fn add_routes(edit router: http.Router<Text>) {
  keys.add_routes(edit router)
  events.add_routes(edit router)
  listings.add_routes(edit router)
  folders.add_routes(edit router)
  growth.add_routes(edit router)
  groups.add_routes(edit router)
  router.health("/healthz", () => true)
}

// An agent may post several batches a second all day, each under its own idempotency key.
const store_options = saved_state.Options { max_idempotency_keys_per_caller: 5_000_000 }

fn main() {
  system.private_file_modes()  // so that this machine's other users can't read what it saves
  host = settings.host("HOST") else "127.0.0.1"
  port = settings.port("PORT") else 8080
  admins = config.tokens_from_env("ADMIN_TOKENS")
  http_config = http.Config { max_body: 65_536, staff_role: Role.admin.rank, logged_params: ["id"] }

  // Check the settings first, since opening the data may upgrade it, and that can't be undone.
  http_config.validate(host)
  with saved_state.Store = saved_state_disk.open(database, store_options) {
    cores.each(config.core_count(port), _ => {
      http.serve(
        host,
        port,
        http_config,
        request => access.sign_in(admins, request),
        http.coded_errors,
        add_routes,
        store: database.upkeep(),
      )
    })
  }
}
