// These tests run the real server beside an empty database, on a simulated network and clock.
import keys { FakeKeys }
import server/db { Schema }
import server/scenarios { anonymous }
import server/test_db
import ./scenes { credentials, sign_up }

with scenarios

// The test database accepts any client, so its password is empty.
with Keys, KeyChecks = FakeKeys.with_keys([("DATABASE_URL", "".bytes)])

fn with_server(scene: fn()) { test_db.run(main, database.Migrations.steps, scene) }

// ## Accounts

test "a name can be taken once, and needs a real password" {
  with_server(() => {
    _ = sign_up("ann")
    expect anonymous().post("/signup", credentials("Ann", "another password")).status() == 409
    expect anonymous().post("/signup", credentials("bo", "short")).status() == 400
  })
}
