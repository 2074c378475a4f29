// Whose Cargo Is Next: an API on Postgres that keeps the books of an oil venture. Any number of
// copies can share the database. database.stet has the tables, and access.stet says who may do
// what.

import cores
import keys
import settings
import system
import server/config
import server/db { Db, Tx }
import server/http
import ./access { Role }
import ./accounts
import ./corrections
import ./database
import ./forecast
import ./movements
import ./ownership
import ./partners
import ./pass_routes
import ./positions
import ./rounding
import ./schedule
import ./schedule_routes
import ./statement
import ./tanks
import ./terms

// Only these handlers change the history. Before you list another, have it claim
// `records.was_checked()` after its write. `add_change` and `add_terms` don't have to, since a new
// entry can't leave a movement without owners or terms.
claim never uses access.movements_for except [
  movements.add_production,
  movements.add_loss,
  movements.add_loading,
  corrections.correct_movement,
]

claim never uses access.ownerships_for except [corrections.withdraw_ownership, ownership.add_change]
claim never uses access.shares_for except [ownership.add_change]
claim never uses access.terms_for except [corrections.withdraw_terms, terms.add_terms]

// A forecast is only made from a history that skips no day.
claim never uses schedule.plan except [forecast.Forecast.new]

// Only a reply's figures are rounded, so the books, the turn and the schedule use exact positions.
claim never uses rounding.to_whole_barrels except [positions.figures_of]
claim never uses positions.figures_of except [positions.show_positions, statement.show_statement]

fn add_routes(edit router: http.Router<Text>) {
  accounts.add_routes(edit router)
  partners.add_routes(edit router)
  ownership.add_routes(edit router)
  terms.add_routes(edit router)
  pass_routes.add_routes(edit router)
  tanks.add_routes(edit router)

  // These work through the whole history, which takes about 0.2 s for 50 years and 20 partners.
  router.with(http.Options { cpu: 5s }, group => {
    movements.add_routes(edit group)
    corrections.add_routes(edit group)
    positions.add_routes(edit group)
    schedule_routes.add_routes(edit group)
    statement.add_routes(edit group)
  })

  router.health("/healthz", () => true)
}

// HOSTS lists the names that the server answers to, and DATABASE_URL names the database.
fn main() {
  system.private_file_modes()  // so that this machine's other users can't read what it saves
  host = settings.host("HOST") else "127.0.0.1"
  port = settings.port("PORT") else 8080
  admin_token = Keys.get("ADMIN_TOKEN") else fail config.invalid("ADMIN_TOKEN", "it isn't set")
  if not keys.has_min_size(admin_token, 16) {
    fail config.invalid("ADMIN_TOKEN", "it's under 16 bytes, so it could be guessed")
  }

  http_config = http.Config { max_body: 65_536, staff_role: Int(Role.admin) }

  // Check the settings first, since a migration can't be undone.
  http_config.validate(host)

  // Transactions behave as if they ran one at a time, across all copies of the server. So what a
  // handler has checked is still true when it commits.
  var opened = db.open_from_settings(db.all_serializable())
  opened.migrate<database.Migrations>()

  // Up to four cores serve requests. They share what's created above, and the database's
  // connections. Each has its own copy of anything that's created inside this call.
  cores.each(config.core_count(port), _ => {
    with Db = opened {
      http.serve(
        host,
        port,
        http_config,
        request => access.sign_in(request, admin_token),
        http.json_errors,
        add_routes,
      )
    }
  })
}
