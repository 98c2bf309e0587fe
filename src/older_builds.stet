// Builds from before the log of changes keep their answers in server/cached, and one may still be
// serving during an upgrade. It only drops an answer if the copy that makes a change tells it to.
//
// Once none is left, delete this file and main's call of `track_changes`.
import server/cached
import server/db { Tx }
import ./access { Badge }

data TheirCache {}

TheirCache is cached.Question<Badge> {
  name = "clearances"
  ttl = 1h
  fn answer(self, _badge: Badge, edit _tx: Tx) -> Bool { panic("only older builds ask") }
}

// For a change to a zone or a schedule. `track_changes` covers a badge's own rows.
pub fn forget_all_answers(edit tx: Tx) { cached.forget_everyones<TheirCache, Badge>(edit tx) }
