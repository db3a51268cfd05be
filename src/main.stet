// Stores television artwork, and picks a licensed image and a crop for a page's slot.
import cores
import settings
import system
import server/attachments
import server/config
import server/http
import server/saved_state
import ./access { Callers }
import ./artwork_routes
import ./forecast_routes
import ./picture_routes
import ./query_names { KnownNamesOnly }
import ./state { database, designer_role }
import ./upload_routes

const bytes_per_designer = 100 << 30

fn add_routes(edit router: http.Router<Text>) {
  upload_routes.add_routes(edit router)
  artwork_routes.add_routes(edit router)
  picture_routes.add_routes(edit router)
  forecast_routes.add_routes(edit router)
  router.health("/healthz", () => true)
}

fn main() {
  system.private_file_modes()  // so that this machine's other users can't read what it saves
  host = settings.host("HOST") else "127.0.0.1"
  port = settings.port("PORT") else 8080
  callers = Callers.from_settings()
  http_config = http.Config {
    max_body: 256 << 10,
    staff_role: designer_role,
    logged_params: ["id"],
  }

  // Check the settings first, since opening the data may upgrade it, and that can't be undone.
  http_config.validate(host)
  quota = attachments.Options { max_bytes_per_owner: bytes_per_designer }
  with saved_state.Store = database.open(options: saved_state.Options { files: quota }) {
    cores.each(config.core_count(port), _ => {
      http.serve(
        host,
        port,
        http_config,
        request => callers.sign_in(request),
        http.coded_errors,
        add_routes,
        store: database.upkeep(),
        order: KnownNamesOnly {},
      )
    })
  }
}
