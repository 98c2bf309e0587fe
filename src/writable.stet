// A read-only database may have been replaced, so no scan is answered from one.
//
// A pool can have connections to both the old database and the new one. So every statement that a
// scan depends on checks its own connection, by the `_for_scans` rows that it takes from
// access.stet. A key's lookup takes no rows, and has the same check inside `is_live_key`.
import error
import sql
import server/db

// Postgres's codes for what `require_writable` does to a statement.
const read_only = "25006"
const hung_up = "57P01"

// Like `db.all`, for such a statement. If its database is read-only, it's sent again on a new
// connection, and fails with 503 if that's no better.
pub fn all<R: sql.Row>(query: sql.Statement<R>) -> List<R> {
  if all_unless(read_only, query) is some(rows) { return rows }
  replace_connections()
  all_unless(read_only, query) else fail refusal()
}

// The library replaces a pool's connections when a write is refused as read-only, but not when a
// read is. This is sent as a write, and saves nothing. It's meant to fail, unless another caller
// has replaced them already.
fn replace_connections() {
  db.beside_the_request(() => { _ = db.execute("select require_writable()") }) catch _ {}
}

// A sign-in may not send a write. So its statement hangs up on a read-only database, and is sent
// again until it's past all of the pool's old connections.
pub fn all_for_sign_in<R: sql.Row>(query: sql.Statement<R>, pool_size: Int) -> List<R> {
  for _ in 0..=pool_size {
    if all_unless(hung_up, query) is some(rows) { return rows }
  }

  fail refusal()
}

fn all_unless<R: sql.Row>(code: Str, query: sql.Statement<R>) -> List<R>? {
  db.all<R>(query) catch e {
    if e.code != code { fail e }
    none
  }
}

fn refusal() -> error.Error { error.unavailable("the database is read-only") }
