// Signing up, logging in, and when sessions end.
import keys { KeyChecks }
import server/scenarios { TestClient, anonymous, move_clock }
import /src/main { with_server }
import ./helpers {
  add_key, change_password, credentials, database_keys, log_in, password_of, script_with, sign_up,
  upload,
}

with scenarios
with Keys, KeyChecks = database_keys()

fn status_of(session: TestClient) -> Int { session.get("/traces").status() }

test "a name can be taken once, and needs a real password" {
  with_server(() => {
    _ = sign_up("ann")
    expect anonymous().post("/signup", credentials("Ann", "another password")).status() == 409
    expect anonymous().post("/signup", credentials("bo", "short")).status() == 400
  })
}

test "logging in takes the password, and logging out ends only that session" {
  with_server(() => {
    first = sign_up("ann")
    expect anonymous().post("/login", credentials("ann", "not her password")).status() == 401

    second = log_in("ann")
    expect second.post("/logout", "").status() == 204
    expect second.post("/logout", "").status() == 401
    expect first.post("/logout", "").status() == 204
  })
}

test "a new password takes the old one, and ends the other sessions" {
  with_server(() => {
    (ann, other) = (sign_up("ann"), log_in("ann"))
    expect change_password(ann, "not her password", "a newer password").status() == 403
    expect change_password(ann, password_of("ann"), "a newer password").status() == 200
    expect other.post("/logout", "").status() == 401
    expect anonymous().post("/login", credentials("ann", password_of("ann"))).status() == 401
    expect anonymous().post("/login", credentials("ann", "a newer password")).status() == 200
  })
}

test "a 21st session ends the one that was used least recently" {
  with_server(() => {
    first = sign_up("ann")
    later = List.filled_by(20, _ => log_in("ann"))
    expect status_of(first) == 401
    expect later.map(session => status_of(session)) == List.filled(20, 200)

    // A use only counts if it's a minute after the last that did.
    (pause, ended) = each((30s, 0), (61s, 1), (100h, 1))
    move_clock(pause)
    expect status_of(later[0]) == 200
    _ = log_in("ann")
    for index, session in later {
      expect status_of(session) == if index == ended { 401 } else { 200 }
    }
  })
}

test "a session lasts 30 days, whether it's used or not, and a key outlasts it" {
  with_server(() => {
    (idle, busy) = (sign_up("ann"), log_in("ann"))
    script = script_with(add_key(busy, password_of("ann")))
    for _ in 0..30 {
      move_clock(24h - 1m)
      expect status_of(busy) == 200
    }

    expect status_of(idle) == 200
    move_clock(31m)
    expect status_of(idle) == 401 and status_of(busy) == 401
    expect upload(script, "net").status() == 201
  })
}
