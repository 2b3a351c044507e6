// A logbook in which learner drivers and their instructors cosign lessons. Any number of copies can
// share the database. database.stet has the tables, and access.stet says who may reach which rows.
// NOTES.md lists the rules that must always hold.

import cores
import keys
import settings
import system
import server/config
import server/db { Db, Tx }
import server/http
import ./access { Role }
import ./accounts
import ./certificate_views
import ./certificates
import ./database
import ./hours
import ./lesson_views
import ./lessons
import ./locations
import ./night_report
import ./order
import ./query_parameters { Parameters }
import ./requirements
import ./sun_times

// Only `POST /locations/:id/sun-times` can save sun times, so nothing gets around its checks on the
// dates and on the certificates that they back.
claim never uses access.sun_times_for_admin except [sun_times.supply_sun_times]

// A certificate is only written by `issue_certificate`, which checks the learner's hours, and by
// `withdraw_all`, which every withdrawal goes through.
claim never uses access.certificates_for_admin except [
  certificates.issue_certificate,
  certificates.withdraw_all,
]

fn add_routes(edit router: access.Router) {
  accounts.add_routes(edit router)
  locations.add_routes(edit router)
  sun_times.add_routes(edit router)
  lessons.add_routes(edit router)
  lesson_views.add_routes(edit router)
  requirements.add_routes(edit router)
  hours.add_routes(edit router)
  night_report.add_routes(edit router)
  certificates.add_routes(edit router)
  certificate_views.add_routes(edit router)
  router.health("/healthz", () => true)
}

// A route refuses any query parameter that isn't listed for it here.
const known_parameters: List<Parameters> = [
  accounts.list_parameters,
  locations.list_parameters,
  sun_times.list_parameters,
  lesson_views.list_parameters,
  night_report.list_parameters,
  certificate_views.list_parameters,
]

// HOSTS lists the names that the server answers to, and DATABASE_URL names the database.
pub fn main() {
  system.private_file_modes()  // so that this machine's other users can't read what it saves
  host = settings.host("HOST") else "127.0.0.1"
  port = settings.port("PORT") else 8080
  admin_token = Keys.get("ADMIN_TOKEN") else fail config.invalid("ADMIN_TOKEN", "it isn't set")
  if not keys.has_min_size(admin_token, 16) {
    fail config.invalid("ADMIN_TOKEN", "it's under 16 bytes, so it could be guessed")
  }

  http_config = http.Config { max_body: 65_536, staff_role: Int(Role.admin) }

  // Check the settings first, since a migration can't be undone.
  http_config.validate(host)

  // Transactions behave as if they ran one at a time, across all copies of the server. So what a
  // handler has checked is still true when it commits.
  var opened = db.open_from_settings(db.all_serializable())
  opened.migrate<database.Migrations>()

  // Up to four cores serve requests. They share what's created above, and the database's
  // connections. Each has its own copy of anything that's created inside this call.
  cores.each(config.core_count(port), _ => {
    with Db = opened {
      http.serve(
        host,
        port,
        http_config,
        request => access.sign_in(request, admin_token),
        http.json_errors,
        add_routes,
        order: order.InOrder { parameters: known_parameters },
      )
    }
  })
}
