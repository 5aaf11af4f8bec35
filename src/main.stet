// A service that turns road rollers' position reports into a grid of passes over hot asphalt.
// NOTES.md lists what must always hold, and README.md says what makes sure of it.

import cores
import settings
import system
import server/config
import server/http
import server/saved_state
import server/saved_state_disk
import ./access { Crew }
import ./coverage
import ./machines
import ./roads
import ./sections
import ./state { database }

fn add_routes(edit router: http.Router<Text>) {
  roads.add_routes(edit router)
  machines.add_routes(edit router)
  coverage.add_routes(edit router)
  sections.add_routes(edit router)
  router.health("/healthz", () => true)
}

fn main() {
  system.private_file_modes()  // so that this machine's other users can't read what it saves
  host = settings.host("HOST") else "127.0.0.1"
  port = settings.port("PORT") else 8080
  crew = Crew.from_settings()
  http_config = http.Config {}

  // Check the settings first, since opening the data may upgrade it, and that can't be undone.
  http_config.validate(host)
  with saved_state.Store = saved_state_disk.open(database) {
    cores.each(config.core_count(port), _ => {
      http.serve(
        host,
        port,
        http_config,
        request => crew.sign_in(request),
        http.coded_errors,
        add_routes,
        store: database.upkeep(),
      )
    })
  }
}
