// Starts the server for the scenes in src/scenes, which has a file for each subject.
import keys { FakeKeys }
import server/db { Schema }
import server/test_db

pub const admin_token: Str = "the admin's token for tests"

// Each file of scenes provides these. The test database accepts any client, so its password is
// empty.
pub fn fake_keys() -> FakeKeys {
  FakeKeys.with_keys([("DATABASE_URL", "".bytes), ("ADMIN_TOKEN", admin_token.bytes)])
}

// Runs a scene against the real server, beside an empty database, on a simulated network and clock.
// It begins on 2027-03-01 at 09:00.
pub fn with_server(scene: fn()) { test_db.run(main, database.Migrations.steps, scene) }
