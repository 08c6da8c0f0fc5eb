// The routes for named policies. A policy never changes once it's saved, so its runs stay true of
// it.
import error
import json { Json }
import sql { Row }
import server/db { Page, Tx }
import server/http { Created, SignedIn }
import server/owned
import server/row_ids { Id }
import server/verbs { Verbs }
import ./access { Policies, Writer }
import ./quotas
import ./recording { Name }
import ./replay { Span, Suppressed }

pub fn add_routes(edit router: http.Router<Text>) {
  router.change("POST /policies", add)
  router.read("GET /policies", list)
  router.query("GET /policies/:id", show)
  router.change("DELETE /policies/:id", delete)
}

data NewPolicy is Json {
  name: Name,
  window_ns: Span,
  suppress_ns: Span = 0,
  while_suppressed: Suppressed = :defer,
}

data SavedPolicy is Json, Row {
  id: Id<Policies>,
  name: Text,
  window_ns: Span,
  suppress_ns: Span,
  while_suppressed: Suppressed,
}

fn add(writer: Writer, edit tx: Tx, new: NewPolicy) -> Created<SavedPolicy> {
  added = tx.execute_one<SavedPolicy>("""
    insert into {access.policies(writer.owner)} (name, window_ns, suppress_ns, while_suppressed)
    values ({new.name}, {new.window_ns}, {new.suppress_ns}, {new.while_suppressed})
    on conflict (owner_id, name) do nothing returning *
    """)
  quotas.check(edit tx, writer, :policies)
  Created(added else fail error.conflict("You have a policy of that name.", code: "name_taken"))
}

fn list(caller: SignedIn<Text>, paging: owned.Wanted<100>) -> Page<SavedPolicy> {
  db.page<SavedPolicy>(access.policies(caller.owner()), "id desc", paging.page())
}

fn show(caller: SignedIn<Text>, edit tx: Tx, id: Id<Policies>) -> SavedPolicy {
  error.found(tx.find<SavedPolicy>(access.policies(caller.owner()), id))
}

// The foreign key refuses this with 409 while a run uses the policy.
fn delete(writer: Writer, edit tx: Tx, id: Id<Policies>) {
  tx.must_change("delete from {access.policies(writer.owner)} where id = {id}")
}
