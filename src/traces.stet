// The routes for traces. A trace never changes once it's uploaded, so its runs stay true of it.
import error
import json { Json }
import sql { Row }
import server/db { Page, Tx }
import server/http { Created, SignedIn }
import server/owned
import server/repeats
import server/row
import server/row_ids { Id }
import server/verbs { Verbs }
import ./access { Traces, Writer }
import ./quotas
import ./recording { Name, Posting, Recording }
import ./script_keys

const max_postings = 200_000

// The body has room for that many postings with the longest names.
const uploading = http.Options {
  max_body: 40 << 20,
  cpu: 5s,
  time_limit: 2m,
  caller_kinds: script_keys.sessions_and_keys,
}

pub fn add_routes(edit router: http.Router<Text>) {
  router.with(uploading, group => group.writes(upload_route, upload_in_turn))
  router.read("GET /traces", list)
  router.query("GET /traces/:id", show)

  // A trace's runs may have tens of millions of flagged postings, which take minutes to delete.
  router.with(http.Options { time_limit: 10m }, group => group.change("DELETE /traces/:id", delete))
}

type Postings = List<Posting> where it.size <= max_postings

data Upload is Json { name: Name, device: Name, postings: Postings }

data Trace is Json, Row {
  id: Id<Traces>,
  name: Text,
  device: Text,
  posting_count: Int,
  created_at: Moment,
}

const upload_route =
  http.plan<http.Writes, Text, SignedIn<Text>>("POST /traces", [], http.taken_by<Sent>)

data Sent { new: Upload }

// This is `router.change`, with a wait between the body and the transaction.
fn upload_in_turn(call: http.Call<SignedIn<Text>>) -> http.Response {
  script_keys.change_in_turn(call.by, () => {
    verbs.change_once<http.Router<Text>, Writer, Sent, Created<Trace>>(
      call,
      repeats.key_sent(call),
      :optional,
      (writer, tx) => upload(writer, edit tx, call.inputs<Sent>().new),
    )
  })
}

fn upload(writer: Writer, edit tx: Tx, new: Upload) -> Created<Trace> {
  if recording.find_repeated_name(new.postings) is some(index) {
    fail error.bad_request(
      "postings[{index}] has the name of an earlier one",
      code: "repeated_name",
    )
  }

  writer.limit_lock_waits(edit tx)  // Claiming an idempotency key resets the limit.
  recorded = json.AsText(Recording(new.postings))
  added = row.required(tx.execute_one<Trace>("""
    insert into {access.traces(writer.owner)} (name, device, posting_count, recording)
    values ({new.name}, {new.device}, {new.postings.size}, {recorded})
    returning id, name, device, posting_count, created_at
    """))
  quotas.check(edit tx, writer, :traces)
  Created(added)
}

fn list(caller: SignedIn<Text>, paging: owned.Wanted<100>) -> Page<Trace> {
  db.page<Trace>(access.traces(caller.owner()), "id desc", paging.page())
}

fn show(caller: SignedIn<Text>, edit tx: Tx, id: Id<Traces>) -> Trace {
  error.found(tx.find<Trace>(access.traces(caller.owner()), id))
}

// The trace's runs go with it.
fn delete(writer: Writer, edit tx: Tx, id: Id<Traces>) {
  tx.must_change("delete from {access.traces(writer.owner)} where id = {id}")
}
