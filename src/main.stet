// A service that replays traces of posted interrupts under coalescing policies. Any number of
// copies can share the database. NOTES.md lists the rules that must always hold.

import cores
import settings
import system
import server/config
import server/db { Db }
import server/http
import server/session
import server/session_sql
import ./access
import ./accounts
import ./database
import ./policies
import ./replay_jobs
import ./run_details
import ./runs
import ./script_keys
import ./search
import ./traces
import ./turns
import ./uploads

// Only `runs.start` adds runs, and it gives each a job. Only that job writes a run's details, in
// the transaction that saves its verdict, which is when the database checks them.
claim never uses access.writable_runs except [runs.start, runs.delete, replay_jobs.save]
claim never uses replay_jobs.add except [runs.start]
claim never uses access.writable_vectors except [run_details.save]
claim never uses access.writable_flagged except [run_details.save]
claim never uses run_details.save except [replay_jobs.save]

fn add_routes(edit router: http.Router<Text>) {
  accounts.add_routes(edit router)
  script_keys.add_routes(edit router)
  uploads.add_routes(edit router)
  traces.add_routes(edit router)
  policies.add_routes(edit router)
  runs.add_routes(edit router)
  run_details.add_routes(edit router)
  search.add_routes(edit router)
  router.background(replay_jobs.run_small)
  router.background(replay_jobs.run_large)
  router.health("/healthz", () => true)
}

// HOSTS lists the names that the server answers to, and DATABASE_URL names the database.
fn main() {
  system.private_file_modes()  // so that this machine's other users can't read what it saves
  host = settings.host("HOST") else "127.0.0.1"
  port = settings.port("PORT") else 8080
  http_config = http.Config { max_body: 65_536 }

  // Check the settings first, since a migration can't be undone.
  http_config.validate(host)

  var opened = db.open_from_settings(db.all_read_committed())
  opened.migrate<database.Migrations>()

  cores.each(config.core_count(port), _ => {
    with Db = opened, session.Sessions = session_sql.in_db() {
      http.serve(
        host,
        port,
        http_config,
        accounts.identify,
        http.json_errors,
        add_routes,
        order: turns.InTurn {},
      )
    }
  })
}
