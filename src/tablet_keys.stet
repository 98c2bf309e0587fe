// Signs a tablet in by its key, from the cache if it can.
import semaphore
import tasks
import server/api_keys_sql
import server/auth
import server/http
import server/members_sql
import ./freshness { Cache }
import ./writable

// After a quiet spell, a burst brings every tablet's key at once. Looking up a few at a time finds
// each only once, and doesn't have to open more connections.
pub locked port KeyLookups = semaphore.Semaphore
pub const max_lookups = 4

// A connection for each lookup of a key, and one for the log.
pub const pool_size = max_lookups + 1

// A tablet's key has the kind "device", so only routes that list that kind accept it.
//
// No tablet is signed in until the cache has caught up. That drops its key if it has been revoked,
// and it's also what lets its scan be answered from the cache.
pub fn sign_in(request: http.SignInRequest) -> auth.SignIn<Text> {
  claim if result is :known(_) { freshness.catch_up returned _ }
  claim before Cache.key_id(_, _) { freshness.catch_up returned _ }

  // A key is cached under a mark from before it was looked up. A later one would hide its
  // revocation.
  claim before Cache.mark {
    not api_keys_sql.by_api_key called and not has_live_key called
  }

  claim before Cache.add_key(given, _, _, _) {
    (any Cache.mark returned taken { taken == given })
      and api_keys_sql.by_api_key returned :known(_)
      and has_live_key returned true
  }

  if request.bearer() is none { return :unknown }
  freshness.catch_up() catch e { return :failed(e) }
  by_cache = by_cached_key(request)
  if by_cache is not :unknown { return by_cache }

  semaphore.with_permit(KeyLookups, () => {
    meanwhile = by_cached_key(request)
    if meanwhile is not :unknown { return meanwhile }

    // Only tablets have keys.
    mark = Cache.mark()
    by_key = look_up(request) catch e { return :failed(e) }
    if by_key is :known(tablet)
        and request.bearer() is some(key)
        and tablet.caller_id.strip_prefix("key:") is some(id) {
      Cache.add_key(mark, key.hash(), id, Clock.monotonic())
    }

    by_key
  }) catch tasks.CancelReason(_) {
    :down
  }
}

// The library's statement may be answered by a read-only database, so one that accepts writes has
// to agree with it.
fn look_up(request: http.SignInRequest) -> auth.SignIn<Text> {
  if not has_live_key(request) { return :unknown }
  by_key = api_keys_sql.by_api_key(request.bearer(), members_sql.account_of)
  if by_key is :unknown and has_live_key(request) { :down } else { by_key }
}

fn has_live_key(request: http.SignInRequest) -> Bool {
  hash = (request.bearer() else return false).hash()
  writable.all_for_sign_in<Bool>("select is_live_key({hash})", pool_size) == [true]
}

fn by_cached_key(request: http.SignInRequest) -> auth.SignIn<Text> {
  found = auth.by_hash(request.bearer(), hash => {
    id = Cache.key_id(hash, Clock.monotonic()) else return :unknown
    :found("device:{id}", 0)
  })

  auth.restrict_to_routes_of_kind("device", found)
}
