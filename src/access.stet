// Which rows an engineer may reach. A statement takes each table from one of these functions, and
// the library adds the owner's condition, so a handler can't forget it.
import sql
import server/auth { Owner }
import server/db { Tx }
import server/http { SignedIn }
import server/row_ids
import server/tables
import server/verbs

// An engineer who is changing their traces, policies or runs. Those changes take turns, so what
// one has checked, such as a quota or that a trace exists, is still true when it commits.
pub check Writer { pub readonly owner: Owner }

// Waits for the engineer's lock, and keeps it until the transaction ends.
pub fn Writer.lock(by: SignedIn<Text>, edit tx: Tx) -> Writer {
  owner = by.owner()
  tx.lock(owner)
  Writer { owner }
}

pub data NoInputs {}

pub Writer is verbs.Caller<Text> {
  checks = []
  fn admit(take by: SignedIn<Text>, _given: NoInputs, edit tx: Tx) -> Writer {
    Writer.lock(by, edit tx)
  }
}

pub type Traces {}

Traces is tables.OfMember {
  name = "trace"
  member_column = "owner_id"
}

pub Traces is row_ids.Table {
  Key = Int
  fn column() -> row_ids.Column { Traces.whole().ids_in("id") }
}

pub fn traces(owner: Owner) -> sql.Writable<Traces> { Traces.writable(owner) }

pub type Policies {}

Policies is tables.OfMember {
  name = "policy"
  member_column = "owner_id"
}

pub Policies is row_ids.Table {
  Key = Int
  fn column() -> row_ids.Column { Policies.whole().ids_in("id") }
}

pub fn policies(owner: Owner) -> sql.Writable<Policies> { Policies.writable(owner) }

pub type Runs {}

Runs is tables.OfMember {
  name = "run"
  member_column = "owner_id"
}

pub Runs is row_ids.Table {
  Key = Int
  fn column() -> row_ids.Column { Runs.whole().ids_in("id") }
}

pub fn runs(owner: Owner) -> sql.Rows<Runs> { Runs.readable(owner) }
pub fn writable_runs(owner: Owner) -> sql.Writable<Runs> { Runs.writable(owner) }

pub type Vectors {}

Vectors is tables.OfMember {
  name = "run_vector"
  member_column = "owner_id"
}

pub fn vectors(owner: Owner) -> sql.Rows<Vectors> { Vectors.readable(owner) }
pub fn writable_vectors(owner: Owner) -> sql.Writable<Vectors> { Vectors.writable(owner) }

pub type Flagged {}

Flagged is tables.OfMember {
  name = "flagged_posting"
  member_column = "owner_id"
}

pub fn flagged(owner: Owner) -> sql.Rows<Flagged> { Flagged.readable(owner) }
pub fn writable_flagged(owner: Owner) -> sql.Writable<Flagged> { Flagged.writable(owner) }
