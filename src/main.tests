// These tests run the real server beside an empty database, on a simulated network and clock.
import keys { FakeKeys }
import server/db { Schema }
import server/scenarios { anonymous }
import server/test_db
import ./scenes { change_password, credentials, log_in, password_of, sign_up }

with scenarios

// The test database accepts any client, so its password is empty.
with Keys, KeyChecks = FakeKeys.with_keys([("DATABASE_URL", "".bytes)])

fn with_server(scene: fn()) { test_db.run(main, database.Migrations.steps, scene) }

// ## Accounts

test "a name can be taken once, and needs a real password" {
  with_server(() => {
    _ = sign_up("ann")
    expect anonymous().post("/signup", credentials("Ann", "another password")).status() == 409
    expect anonymous().post("/signup", credentials("bo", "short")).status() == 400
  })
}

test "logging in takes the password, and logging out ends only that session" {
  with_server(() => {
    first = sign_up("ann")
    expect anonymous().post("/login", credentials("ann", "not her password")).status() == 401

    second = log_in("ann")
    expect second.post("/logout", "").status() == 204
    expect second.post("/logout", "").status() == 401
    expect first.post("/logout", "").status() == 204
  })
}

test "a new password takes the old one, and ends the other sessions" {
  with_server(() => {
    (ann, other) = (sign_up("ann"), log_in("ann"))
    expect change_password(ann, "not her password", "a newer password").status() == 403
    expect change_password(ann, password_of("ann"), "a newer password").status() == 200
    expect other.post("/logout", "").status() == 401
    expect anonymous().post("/login", credentials("ann", password_of("ann"))).status() == 401
    expect anonymous().post("/login", credentials("ann", "a newer password")).status() == 200
  })
}
