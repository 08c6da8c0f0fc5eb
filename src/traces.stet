// Saves, shows and deletes traces. A trace never changes once it's saved, so its runs stay true of
// it. The route that adds one is in uploads.stet.
import error
import json { Json }
import sql { Row }
import server/db { Page, Tx }
import server/http { Created, SignedIn }
import server/owned
import server/row
import server/row_ids { Id }
import server/verbs { Verbs }
import ./access { Traces, Writer }
import ./quotas
import ./recording { Name, Posting, Recording }

const max_postings = 200_000

pub fn add_routes(edit router: http.Router<Text>) {
  router.read("GET /traces", list)
  router.query("GET /traces/:id", show)

  // A trace's runs may have tens of millions of flagged postings, which take minutes to delete.
  router.with(http.Options { time_limit: 10m }, group => group.change("DELETE /traces/:id", delete))
}

type Postings = List<Posting> where it.size <= max_postings

pub data Upload is Json { name: Name, device: Name, postings: Postings }

pub data Trace is Json, Row {
  id: Id<Traces>,
  name: Text,
  device: Text,
  posting_count: Int,
  created_at: Moment,
}

pub fn add(writer: Writer, edit tx: Tx, new: Upload) -> Created<Trace> {
  if recording.find_repeated_name(new.postings) is some(index) {
    fail error.bad_request(
      "postings[{index}] has the name of an earlier one",
      code: "repeated_name",
    )
  }

  recorded = json.AsText(Recording(new.postings))
  added = row.required(tx.execute_one<Trace>("""
    insert into {access.traces(writer.owner)} (name, device, posting_count, recording)
    values ({new.name}, {new.device}, {new.postings.size}, {recorded})
    returning id, name, device, posting_count, created_at
    """))
  quotas.check(edit tx, writer, :traces)
  Created(added)
}

fn list(caller: SignedIn<Text>, paging: owned.Wanted<100>) -> Page<Trace> {
  db.page<Trace>(access.traces(caller.owner()), "id desc", paging.page())
}

fn show(caller: SignedIn<Text>, edit tx: Tx, id: Id<Traces>) -> Trace {
  error.found(tx.find<Trace>(access.traces(caller.owner()), id))
}

// The trace's runs go with it.
fn delete(writer: Writer, edit tx: Tx, id: Id<Traces>) {
  tx.must_change("delete from {access.traces(writer.owner)} where id = {id}")
}
