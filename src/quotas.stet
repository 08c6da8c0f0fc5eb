// Limits what one engineer can store, since anyone may sign up.
import error
import sql { Row }
import server/auth { Owner }
import server/db { Tx }
import server/row
import ./access { Writer }

// A run counts its trace's postings again, since each of them may be flagged.
pub table Stored | max_items: Int | max_postings: Int {
  traces         | 10_000         | 20_000_000
  policies       | 1_000          | 0
  runs           | 100_000        | 50_000_000
}

data Usage is Row { items: Int, postings: Int }

// Fails the transaction if what it has added leaves the engineer over their quota.
pub fn check(edit tx: Tx, writer: Writer, stored: Stored) {
  used = usage(edit tx, writer.owner, stored)
  if used.items > stored.max_items or used.postings > stored.max_postings {
    fail error.conflict("You have no room for more {stored}, so delete some.", code: "over_quota")
  }
}

fn usage(edit tx: Tx, owner: Owner, stored: Stored) -> Usage {
  row.required(match stored {
    :traces => tx.one<Usage>("""
      select count(*) as items, coalesce(sum(posting_count), 0)::bigint as postings
      from {access.traces(owner)}
      """)
    :policies =>
      tx.one<Usage>("select count(*) as items, 0 as postings from {access.policies(owner)}")
    :runs => tx.one<Usage>("""
      select count(*) as items, coalesce(sum(trace.posting_count), 0)::bigint as postings
      from {access.runs(owner)},
        lateral (select * from {access.traces(owner)} where id = run.trace_id limit 1) as trace
      """)
  })
}
