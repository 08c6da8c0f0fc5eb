// Build scripts' keys, and revoking them. test/revoking.py times that on real servers.
import keys { KeyChecks }
import tasks
import server/scenarios
import /src/main { with_server }
import ./helpers {
  add_key, add_trace, all_items, change_password, database_keys, hold_lock, password_of,
  script_with, sign_up, upload,
}

with scenarios
with Keys, KeyChecks = database_keys()

test "a build script's key uploads for its engineer, and can do nothing else" {
  with_server(() => {
    ann = sign_up("ann")
    expect add_key(ann, "not her password").status() == 403

    script = script_with(add_key(ann, password_of("ann")))
    id = upload(script, "net").int_at("id")
    expect ann.get("/traces/{id}").text_at("device") == "net"
    for path in ["/traces", "/traces/{id}", "/keys"] { expect script.get(path).status() == 401 }
    expect script.delete("/traces/{id}").status() == 401
    expect add_key(script, password_of("ann")).status() == 401
  })
}

test "a key is shown once, and ends when it's revoked or the password changes" {
  with_server(() => {
    ann = sign_up("ann")
    (revoked, kept) = (add_key(ann, password_of("ann")), add_key(ann, password_of("ann")))
    listed = ann.get("/keys")
    expect listed.int_at("items.size") == 2 and not listed.contains(kept.text_at("key"))

    expect ann.delete("/keys/{revoked.text_at("id")}").status() == 204
    expect upload(script_with(revoked), "net").status() == 401
    expect upload(script_with(kept), "net").status() == 201

    _ = change_password(ann, password_of("ann"), "a newer password")
    expect upload(script_with(kept), "net").status() == 401
  })
}

test "a key's upload can be repeated until its own engineer revokes the key" {
  with_server(() => {
    (ann, bo) = (sign_up("ann"), sign_up("bo"))
    key = add_key(ann, password_of("ann"))
    script = script_with(key).with_header("idempotency-key", "build 7")
    first = upload(script, "net")
    expect first.status() == 201

    path = "/keys/{key.text_at("id")}"
    expect bo.delete(path).status() == 404
    repeat = upload(script, "net")
    expect repeat.status() == 201 and repeat.body == first.body

    expect ann.delete(path).status() == 204
    expect upload(script, "net").status() == 401
    expect ann.delete(path).status() == 404
    expect all_items(ann, "/traces", ["id"]) == [first.json_at("id")]
  })
}

test "once a key's revocation is answered, none of its racing uploads is saved" {
  set_time_limit(5m)
  with_server(() => {
    ann = sign_up("ann")
    key = add_key(ann, password_of("ann"))
    (statuses, saved) = simulate(
      only: [],
      () => tasks.all(
        () => tasks.map_index(3, _ => upload(script_with(key), "net").status()),
        () => {
          expect ann.delete("/keys/{key.text_at("id")}").status() == 204
          ann.get("/traces").int_at("items.size")
        },
      ),
    )

    expect ann.get("/traces").int_at("items.size") == saved
    expect statuses.sorted() == List.filled(saved, 201) + List.filled(3 - saved, 401)
  })
}

test "an upload whose time runs out behind long deletes gets 401 if its key was revoked" {
  set_time_limit(2m)
  with_server(() => {
    ann = sign_up("ann").with_timeout(10m)
    keys = List.filled_by(2, _ => add_key(ann, password_of("ann")))
    trace_ids = List.filled_by(2, _ => add_trace(ann))

    // Each step begins a second after the one before.
    (_, statuses) = tasks.all(
      () => hold_lock("lock table run", 3m),
      () => tasks.map_index(5, step => {
        _ = tasks.sleep(1s * (step + 1))
        match step {
          0 | 1 => ann.delete("/traces/{trace_ids[step]}").status()
          2 | 3 => upload(script_with(keys[step - 2]).with_timeout(10m), "net").status()
          else => ann.with_timeout(5s).delete("/keys/{keys[0].text_at("id")}").status()
        }
      }),
    )

    expect statuses == [204, 204, 401, 429, 204]
    expect ann.get("/traces").int_at("items.size") == 0
  })
}
