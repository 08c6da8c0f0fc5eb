// The routes for named policies. A policy never changes once it's saved, so its runs stay true of
// it.
import error
import json { Json }
import sql { Row }
import server/db { Page, Tx }
import server/http { Created, SignedIn }
import server/owned
import server/row_ids { Id }
import server/verbs { Verbs }
import ./access { Policies, Writer }
import ./quotas
import ./recording { Name, Vector }
import ./replay { PendingLimit, Span, Suppressed, Tuning }
import ./vector_lists

pub fn add_routes(edit router: http.Router<Text>) {
  router.change("POST /policies", add)
  router.read("GET /policies", list)
  router.query("GET /policies/:id", show)
  router.change("DELETE /policies/:id", delete)
}

// What it leaves out is the policy's own.
data NewEntry { vector: Vector, window_ns: Span?, max_pending: PendingLimit? }
NewEntry is Json { null_is_none = false }

type NewEntries = List<NewEntry> where it.size <= vector_lists.max_entries

data NewPolicy is Json {
  name: Name,
  window_ns: Span,
  suppress_ns: Span = 0,
  while_suppressed: Suppressed = :defer,
  max_pending: PendingLimit = 0,
  vectors: NewEntries = [],
  watchdog_ns: Span = 0,
}

// Returns its entries, lowest vector first, with both settings filled in.
fn NewPolicy.tunings(self) -> List<Tuning> {
  @vectors.sorted_by(entry => entry.vector).map(entry => Tuning {
    vector: entry.vector,
    window_ns: entry.window_ns else @window_ns,
    max_pending: entry.max_pending else @max_pending,
  })
}

data SavedPolicy is Json, Row {
  id: Id<Policies>,
  name: Text,
  window_ns: Span,
  suppress_ns: Span,
  while_suppressed: Suppressed,
  max_pending: PendingLimit,
  vectors: json.AsText<List<Tuning>>,
  watchdog_ns: Span,
}

fn add(writer: Writer, edit tx: Tx, new: NewPolicy) -> Created<SavedPolicy> {
  vector_lists.refuse_repeats("vectors", new.vectors.map(entry => entry.vector))
  added = tx.execute_one<SavedPolicy>("""
    insert into {access.policies(writer.owner)}
      (name, window_ns, suppress_ns, while_suppressed, max_pending, vectors, watchdog_ns)
    values ({new.name}, {new.window_ns}, {new.suppress_ns}, {new.while_suppressed},
      {new.max_pending}, {json.AsText(new.tunings())}, {new.watchdog_ns})
    on conflict (owner_id, name) do nothing returning *
    """)
  quotas.check(edit tx, writer, :policies)
  Created(added else fail error.conflict("You have a policy of that name.", code: "name_taken"))
}

fn list(caller: SignedIn<Text>, paging: owned.Wanted<100>) -> Page<SavedPolicy> {
  db.page<SavedPolicy>(access.policies(caller.owner()), "id desc", paging.page())
}

fn show(caller: SignedIn<Text>, edit tx: Tx, id: Id<Policies>) -> SavedPolicy {
  error.found(tx.find<SavedPolicy>(access.policies(caller.owner()), id))
}

// The foreign key refuses this with 409 while a run uses the policy.
fn delete(writer: Writer, edit tx: Tx, id: Id<Policies>) {
  tx.must_change("delete from {access.policies(writer.owner)} where id = {id}")
}
