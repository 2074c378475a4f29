// Starts the real server beside an empty database, on a simulated network and clock. The tests that
// use it are in scenes/, with a file for each subject.
import keys { FakeKeys }
import sql
import server/db { Schema }
import server/scenarios
import server/test_db
import ./scenes/ventures { Setup, new_venture, pass, unowned }

with scenarios

pub const admin_token: Str = "the admin's token for tests"

// The test database accepts any client, so its password is empty.
fn test_keys() -> FakeKeys {
  FakeKeys.with_keys([("DATABASE_URL", "".bytes), ("ADMIN_TOKEN", admin_token.bytes)])
}

pub fn with_server(scene: fn()) {
  with Keys, KeyChecks = test_keys() { test_db.run(main, database.Migrations.steps, scene) }
}

// Changes the scene's database without going through the server.
pub fn run_sql(statement: sql.Statement) {
  with Keys, KeyChecks = test_keys() {
    with db.Pool = db.new_pool(), db.Db = test_db.of_scene() { _ = db.execute(statement) }
  }
}

test "a loading from before there were passes has nobody passing"
    with Keys, KeyChecks = test_keys() {
  older = database.Migrations.steps[..11]  // up to create_tank_capacity
  test_db.run(
    main,
    older,
    inserts: [
      "insert into partner (name) values ('Abia'), ('Bonny')",
      """
        insert into movement (day, kind, barrels, partner_id, bill_of_lading, recorded_by) values
          ('2027-03-01', 'production', 1000, null, null, 1), ('2027-03-01', 'loading', 600, 1, 'A', 1)
        """,
    ],
    () => {
      venture = new_venture(Setup { ..unowned, shares: [] })
      _ = venture.own(-59, [60, 40])
      _ = venture.agree(-59, 500)
      _ = venture.set_capacity(1000)
      _ = pass(1, 0, 9)
      expect venture.verdicts() == "entitled 1, passing [], breach null"
    },
  )
}
