// The log of what has changed, by which each copy of the server knows what to drop from its cache.
//
// The database's triggers keep it, so no handler can forget to. It has one row for each thing that
// has ever changed, with the number of its latest change. Numbers are committed in order, so
// whoever has seen one has seen all that are below it.
//
// database.stet has the triggers. freshness.stet reads the log, and `RuleCache.hear` acts on it.
import sql { Row }
import ./access
import ./writable

// A change to a badge's grants or revocations is a change to the badge.
pub type Kind = badge | zone | schedule | key
pub Kind is Row
pub data Change is Row { number: Int, kind: Kind, id: Text }

// One read of the log.
pub data Excerpt {
  // Numbers can only be compared within one edition of the log. A new one begins whenever the log
  // may have missed a change or lost some: when Postgres is restarted or replaced, as in a
  // failover, when a table is truncated or restored, and when a trigger is turned off or on, or
  // made again.
  edition: Text,

  // The changes numbered `first` or higher, newest first. If it's cut off, the oldest may be
  // missing.
  first: Int,
  changes: List<Change>,
  is_cut_off: Bool,
}

// There's one for each change, or one with only the edition if there's none.
data ExcerptRow is Row { edition: Text, number: Int?, kind: Kind?, id: Text? }

fn ExcerptRow.change(self) -> Change? {
  Change { number: try @number, kind: try @kind, id: try @id }
}

pub fn read_from(first: Int, limit: Int) -> Excerpt {
  claim if succeeds {
    result.first == first and result.is_cut_off == (result.changes.size == limit)
  }

  rows = writable.all<ExcerptRow>("""
    select (select log_edition()) as edition, number, kind, id from (select 1) always
    left join (
      select * from {access.changes_for_scans()} where number >= {first} order by number desc limit {limit}
    ) latest on true
    order by number desc
    """)

  changes = rows.filter_map(row => row.change())
  Excerpt { edition: rows[0].edition, first, is_cut_off: changes.size == limit, changes }
}
