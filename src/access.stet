// Which rows an engineer may reach. A statement takes each table from one of these functions, and
// the library adds the owner's condition, so a handler can't forget it.
import sql
import server/auth { Owner }
import server/row_ids
import server/tables

pub type Traces {}

Traces is tables.OfMember {
  name = "trace"
  member_column = "owner_id"
}

pub Traces is row_ids.Table {
  Key = Int
  fn column() -> row_ids.Column { Traces.whole().ids_in("id") }
}

pub fn traces(owner: Owner) -> sql.Writable<Traces> { Traces.writable(owner) }
