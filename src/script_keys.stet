// The keys that build scripts upload with. A key acts as the engineer who made it, and only on the
// route in uploads.stet. That file explains why revoking a key is both quick and safe.
import error
import json { Json }
import server/account { Password }
import server/api_keys_sql { Key }
import server/auth
import server/db { Page }
import server/http { Request, Response, SignedIn }
import server/idempotency_sql
import server/members
import server/members_sql
import server/owned
import server/repeats
import server/verbs { Verbs }
import ./accounts { accounts }
import ./recording { Name }

pub fn add_routes(edit router: http.Router<Text>) {
  router.with(members.slow, group => group.write("POST /keys", create))
  router.read("GET /keys", list)
  router.writes(revoke_route, revoke)
}

const max_keys = 1_000

data NewKey is Json { label: Name, password: Password }

// A key outlasts the session that makes it, so a stolen session alone mustn't be enough.
fn create(caller: SignedIn<Text>, request: Request, new: NewKey) -> Response {
  members.confirm_caller(request, caller, new.password, accounts)
  idempotency_sql.write(request, caller, tx => {
    token = auth.new_prefixed_token("key_")
    options = api_keys_sql.Options { sessions: accounts.sessions() }
    key = api_keys_sql.add(edit tx, caller, new.label, token, options, :member, max_keys)
    http.json(201, json.encode(key)).with_token("key", token)
  })
}

fn list(caller: SignedIn<Text>, paging: owned.Wanted<100>) -> Page<Key> {
  api_keys_sql.list(caller.owner(), paging.page(), members_sql.account_of)
}

const revoke_route =
  http.plan<http.Writes, Text, SignedIn<Text>>("DELETE /keys/:id", [], http.taken_by<InPath>)

data InPath { id: Text }

// This is `router.change`, but the session is only checked as the request comes. To hold it would
// mean waiting for any logout or new password, and those wait for all of the engineer's changes.
fn revoke(call: http.Call<SignedIn<Text>>) -> Response {
  db.skip_caller_check(() => {
    verbs.change_once<http.Router<Text>, SignedIn<Text>, InPath, ()>(
      call,
      repeats.key_sent(call),
      :optional,
      (caller, tx) => api_keys_sql.revoke(edit tx, caller.owner(), call.inputs<InPath>().id),
    )
  })
}

// Fails with 401 if the caller signed in with a key that has since ended.
pub fn refuse_if_ended(caller: SignedIn<Text>) {
  id = api_keys_sql.caller_key_id(caller) else return
  whole = db.PageRequest { limit: max_keys }
  keys = api_keys_sql.list(caller.owner(), whole, members_sql.account_of).items
  if not keys.any(key => key.id == id and key.active) {
    fail error.new(401, "the key has ended", code: "key_ended")
  }
}
