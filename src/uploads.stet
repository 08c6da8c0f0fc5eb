// The route that uploads a trace, with a session or a key, and how it waits for its turn.
//
// An upload first waits for its body, and holds no place meanwhile, so a slow link holds up nobody.
// It then waits in this copy's line for the engineer's changes (turns.stet), and last, inside its
// transaction, for the lock that their changes take on every copy (`access.Writer`).
//
// Revoking a key is safe because of the library. Each transaction that a key begins checks the key
// and holds it to the end, and a revocation waits for those. So once the revocation is answered,
// each of the key's uploads has either been saved or will get 401.
//
// It's quick because nothing that it waits for is slow:
// - An upload holds no key while its body comes, or while it's in line.
// - A key's transaction gives up on a lock after half a second, which lets go of the key. The
//   upload then tries again.
// - Revocations have their own line, and `script_keys.revoke` holds neither the engineer's lock nor
//   their session.
import tasks
import server/api_keys_sql
import server/auth
import server/db { Tx }
import server/http { Created, Response, SignedIn }
import server/repeats
import server/verbs
import ./access { NoInputs, Writer }
import ./script_keys
import ./traces { Trace, Upload }
import ./turns

// Any other route that took a key would have to wait as this one does.
const sessions_and_keys: [auth.Kind] = ["_", "key"]

// The body has room for a trace's most postings, with the longest names.
const options = http.Options {
  max_body: 40 << 20,
  cpu: 5s,
  time_limit: 2m,
  caller_kinds: sessions_and_keys,
}

pub const path = "/traces"

const route = http.plan<http.Writes, Text, SignedIn<Text>>("POST {path}", [], http.taken_by<Sent>)

data Sent { new: Upload }

pub fn add_routes(edit router: http.Router<Text>) {
  router.with(options, group => group.writes(route, upload))
}

fn upload(call: http.Call<SignedIn<Text>>) -> Response {
  turns.wait_in(:changes, call.by.id, () => save_when_unlocked(call)) catch e {
    // One that ran out of time is told to try again, unless its key has ended.
    if e.status is 429 | 503 and e.had_no_effect() {
      as_cleanup(() => script_keys.refuse_if_ended(call.by))
    }

    fail e
  }
}

const lock_not_available = "55P03"

// Tries again each time that it gives up on a lock, until the request's time is up.
fn save_when_unlocked(call: http.Call<SignedIn<Text>>) -> Response {
  loop {
    return try_to_save(call) catch e {
      if e.code != lock_not_available or tasks.is_canceled() { fail e }
      continue
    }
  }
}

// This is the transaction that `router.change` would run. It admits the Uploader, claims any
// idempotency key, and then calls the closure.
fn try_to_save(call: http.Call<SignedIn<Text>>) -> Response {
  verbs.change_once<http.Router<Text>, Uploader, Sent, Created<Trace>>(
    call,
    repeats.key_sent(call),
    :optional,
    (uploader, tx) => {
      new = call.inputs<Sent>().new
      limit_lock_waits(call.by, edit tx)  // Claiming an idempotency key resets the limit.
      traces.add(uploader.writer, edit tx, new)
    },
  )
}

// A Writer whose wait for the lock is cut short if they came with a key.
check Uploader { writer: Writer }

Uploader is verbs.Caller<Text> {
  checks = []
  fn admit(take by: SignedIn<Text>, _given: NoInputs, edit tx: Tx) -> Uploader {
    limit_lock_waits(by, edit tx)
    Uploader { writer: Writer.lock(by, edit tx) }
  }
}

fn limit_lock_waits(caller: SignedIn<Text>, edit tx: Tx) {
  if api_keys_sql.caller_key_id(caller) is not none {
    _ = tx.one<Text>("select set_config('lock_timeout', '500ms', true)")
  }
}
