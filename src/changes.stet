// The log of what has changed, by which each copy of the server knows what to drop from its cache.
//
// The database's triggers keep it, so no handler can forget to. It has one row for each thing that
// has ever changed, with the number of its latest change. Numbers are committed in order, so
// whoever has seen one has seen all that are below it.
import sql { Row }
import server/db
import ./access

// A change to a badge's grants or revocations is a change to the badge.
pub type Kind = badge | zone | schedule | key
pub Kind is Row
pub data Change is Row { number: Int, kind: Kind, id: Text }

// Returns the latest `limit` of the changes numbered `first` or higher, newest first.
pub fn read_from(first: Int, limit: Int) -> List<Change> {
  db.all<Change>(
    "select * from {access.changes()} where number >= {first} order by number desc limit {limit}"
  )
}
