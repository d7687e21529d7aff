// Folds a radio telescope's readings by star time and by clock time. NOTES.md has the rules.
//
// Only the raw samples (archive), the members' log (equipment) and their flags (flags) are stored.
// A read cuts the samples into runs of one day and one pointing (runs), sets aside those that are
// flagged (sweep), cleans the rest of each run (cleaning), and folds it on both timescales
// (timescale, stack). It also keeps the days apart (days), without any daily dips (dips).
//
// The search (search) folds those days into curves (curves, curve_cache), and measures and
// subtracts their peaks one by one (peaks). It allows for what a subtraction leaves behind
// (residue), and for peaks that overlap (neighbors). Each peak then becomes a bump (bumps): it's
// compared with the separate days (candidate, gains, statistics), or with just those that are clear
// of a strong daily source (clear_days), and is judged (verdict). The reply has the curves and the
// bumps (stack_view). Members also see how many of the stack's samples each flag covers (tally,
// flag_view).
//
// The routes are in the modules named *_routes. They share who is calling (callers), the store
// (state) and a check on times (plausible).

import cores
import settings
import system
import server/config
import server/http
import server/saved_state
import ./callers
import ./change_routes
import ./flag_routes
import ./sample_routes
import ./stack_routes
import ./state { database }
import ./timescale

fn add_routes(edit router: http.Router<Text>) {
  // No route lets a stranger write.
  claim before http.Router.adds(_, route, _) { route.entry is :credential or not route.writes }

  sample_routes.add_routes(edit router)
  change_routes.add_routes(edit router)
  flag_routes.add_routes(edit router)
  stack_routes.add_routes(edit router)
  router.health("/healthz", () => true)
}

fn main() {
  system.private_file_modes()  // so that this machine's other users can't read what it saves
  host = settings.host("HOST") else "127.0.0.1"
  port = settings.port("PORT") else 8080
  known = callers.from_settings()
  site = timescale.site_from_settings()
  http_config = http.Config { max_body: 65_536 }

  // Check the settings first, since opening the data may upgrade it, and that can't be undone.
  http_config.validate(host)
  with saved_state.Store = database.open(), settings.Given = settings.give(site) {
    cores.each(config.core_count(port), _ => {
      http.serve(
        host,
        port,
        http_config,
        request => known.sign_in(request),
        http.coded_errors,
        add_routes,
        store: database.upkeep(),
      )
    })
  }
}
