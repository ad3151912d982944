// Runs the real server beside a database, on a simulated network and clock. Each scene begins on
// 2027-03-01. A file of scenes says `with main` to get these providers.
import keys { FakeKeys }
import sql
import server/db { Schema }
import server/scenarios { anonymous, start }
import server/test_db

with scenarios

pub const admin_token: Str = "the admin's token for tests"

// The test database accepts any client, so its password is empty.
with Keys, KeyChecks =
  FakeKeys.with_keys([("DATABASE_URL", "".bytes), ("ADMIN_TOKEN", admin_token.bytes)])

pub fn with_server(scene: fn()) { test_db.run(main, database.Migrations.steps, scene) }

// Earlier releases, and how many of the migrations each of them had.
pub table Release          | migrations: Size {
  first_release            | 14
  before_draws_by_price    | 31
  before_both_kinds_barred | 63
}

// Starts the server on a database that this release left, with these rows. Each migration takes
// 0.2 s of a scene's time, so they can outlast the 10 s that a scene waits by itself.
pub fn with_upgrade_from(release: Release, inserts: [Sql], scene: fn()) {
  steps = database.Migrations.steps[..release.migrations]
  test_db.run(main, steps, autostart: false, inserts: inserts, () => {
    start([])
    scenarios.wait_for(1m, () => anonymous().get("/healthz").end is :status(200))
    scene()
  })
}
