// Folds a radio telescope's readings by star time and by clock time. NOTES.md has the rules.
//
// Only the raw samples (archive), the members' log (equipment) and their flags (flags) are stored.
// A read cuts the samples into runs of one day and one pointing (runs), sets aside those that are
// flagged (sweep), cleans the rest of each run (cleaning), and folds it on both timescales
// (timescale, stack). With any daily dips left out (dips), the search (bumps) then measures the
// peaks of the stack's curves (curves, peaks), compares each with the separate days (days,
// candidate, gains), and judges it (verdict).
// Members also see how many of the stack's samples each flag covers (tally, flag_view).

import cores
import settings
import system
import server/config
import server/http
import server/saved_state
import ./callers
import ./change_routes
import ./flag_routes
import ./sample_routes
import ./stack_routes
import ./state { database }
import ./timescale

fn add_routes(edit router: http.Router<Text>) {
  // No route lets a stranger write.
  claim before http.Router.adds(_, route, _) { route.entry is :credential or not route.writes }

  sample_routes.add_routes(edit router)
  change_routes.add_routes(edit router)
  flag_routes.add_routes(edit router)
  stack_routes.add_routes(edit router)
  router.health("/healthz", () => true)
}

fn main() {
  system.private_file_modes()  // so that this machine's other users can't read what it saves
  host = settings.host("HOST") else "127.0.0.1"
  port = settings.port("PORT") else 8080
  known = callers.from_settings()
  site = timescale.site_from_settings()
  http_config = http.Config { max_body: 65_536 }

  // Check the settings first, since opening the data may upgrade it, and that can't be undone.
  http_config.validate(host)
  with saved_state.Store = database.open(), settings.Given = settings.give(site) {
    cores.each(config.core_count(port), _ => {
      http.serve(
        host,
        port,
        http_config,
        request => known.sign_in(request),
        http.coded_errors,
        add_routes,
        store: database.upkeep(),
      )
    })
  }
}
