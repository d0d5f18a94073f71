// Forecasts how many of an archive's files fall due each month, for each retention series. Any
// number of copies can share the database. NOTES.md lists the rules that must always hold.

import cores
import keys
import settings
import system
import zone { Zone }
import server/config
import server/db { Db, Tx }
import server/http
import ./access { Role, User }
import ./accounts
import ./counts
import ./database
import ./due
import ./files
import ./forecast
import ./holds
import ./imports
import ./outcomes
import ./parameters
import ./rebuild
import ./register
import ./saved_filters
import ./schedules
import ./series

spec fn are_forgotten(change: access.Change) -> Bool {
  every id in change.series_ids { counts.forget(series_id: id) returned _ }
}

// Whichever route or job reaches for a table that's counted, its transaction has already forgotten
// the stored counts of every series that it can write to.
claim before access.Change.files(change) inside db.change { are_forgotten(change) }
claim before access.Change.holds(change) inside db.change { are_forgotten(change) }
claim before access.Change.schedules(change) inside db.change { are_forgotten(change) }

// And it has the archive to itself, so no file can have moved to another series meanwhile.
claim before access.Editor.change(_, _, _) inside db.change { access.take_turn returned _ }
claim before access.Change.files(_) inside db.change { access.take_turn returned _ }
claim before access.Change.holds(_) inside db.change { access.take_turn returned _ }
claim before access.Change.schedules(_) inside db.change { access.take_turn returned _ }

// An outcome reads its files in its turn, so no hold or revision can come before its entries do.
claim before files.find_all(_, _) inside db.change { access.take_turn returned _ }
claim before holds.lifted(_, _) inside db.change { access.take_turn returned _ }
claim before access.Editor.register(_) inside db.change { access.take_turn returned _ }

fn add_routes(edit router: http.Router<User>) {
  accounts.add_routes(edit router)
  series.add_routes(edit router)
  schedules.add_routes(edit router)
  files.add_routes(edit router)
  holds.add_routes(edit router)
  imports.add_routes(edit router)
  forecast.add_routes(edit router)
  due.add_routes(edit router)
  outcomes.add_routes(edit router)
  register.add_routes(edit router)
  saved_filters.add_routes(edit router)
  router.background(rebuild.run)
  router.health("/healthz", () => true)
}

// The query parameters that those routes take.
pub const queries = accounts.queries
  + series.queries
  + schedules.queries
  + files.queries
  + holds.queries
  + imports.queries
  + forecast.queries
  + due.queries
  + outcomes.queries
  + register.queries
  + saved_filters.queries

// HOSTS lists the names that the server answers to, DATABASE_URL names the database, and TZ the
// archive's time zone.
pub fn main() {
  system.private_file_modes()  // so that this machine's other users can't read what it saves
  host = settings.host("HOST") else "127.0.0.1"
  port = settings.port("PORT") else 8080
  admin_token = Keys.get("ADMIN_TOKEN") else fail config.invalid("ADMIN_TOKEN", "it isn't set")
  if not keys.has_min_size(admin_token, 16) {
    fail config.invalid("ADMIN_TOKEN", "it's under 16 bytes, so it could be guessed")
  }

  local_zone = zone.local(system.time_zone())
  http_config = http.Config { max_body: 65_536, staff_role: Int(Role.admin) }

  // Check the settings first, since a migration can't be undone.
  http_config.validate(host)

  // Changes to the archive take turns, by the lock of `access.Editor`. As a serializable
  // transaction, a large import would keep losing to the small changes beside it.
  var opened = db.open_from_settings(db.all_read_committed())
  opened.track_changes()  // The cache of counts needs this.
  opened.migrate<database.Migrations>()

  // Up to four cores serve requests. They share what's created above, and the database's
  // connections. Each has its own copy of anything that's created inside this call.
  cores.each(config.core_count(port), _ => {
    with Db = opened, settings.Given<Zone> = settings.give(local_zone) {
      http.serve(
        host,
        port,
        http_config,
        request => access.sign_in(request, admin_token),
        http.json_errors,
        add_routes,
        order: parameters.Checked { queries },
      )
    }
  })
}
