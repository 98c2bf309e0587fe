// Signs a tablet in by its key, from the cache if it can.
import semaphore
import tasks
import server/api_keys_sql
import server/auth
import server/http
import server/members_sql
import ./freshness { Cache }
import ./writable

// After a quiet spell, a burst brings every tablet's key at once. Looking up a few at a time finds
// each only once, and doesn't have to open more connections.
pub locked port KeyLookups = semaphore.Semaphore
pub const max_lookups = 4

// A connection for each lookup of a key, and one for the log.
pub const pool_size = max_lookups + 1

// A tablet's key has the kind "device", so only routes that list that kind accept it.
//
// No tablet is signed in until the cache has caught up. That drops its key if it has been revoked,
// and it's also what lets its scan be answered from the cache.
pub fn sign_in(request: http.SignInRequest) -> auth.SignIn<Text> {
  claim if result is :known(_) { freshness.catch_up returned _ }
  claim before Cache.key_id(_, _) { freshness.catch_up returned _ }

  // A key is cached under a mark from before it was looked up. A later one would hide its
  // revocation.
  claim before Cache.mark {
    not api_keys_sql.by_api_key called and not has_live_key called
  }

  claim before Cache.add_key(given, _, _, _) {
    (any Cache.mark returned taken { taken == given })
      and api_keys_sql.by_api_key returned :known(_)
      and has_live_key returned true
  }

  if request.bearer() is none { return :unknown }
  freshness.catch_up() catch e { return :failed(e) }
  by_cache_or(request, look_up_in_turn)
}

fn by_cache_or(
  request: http.SignInRequest,
  otherwise: fn(http.SignInRequest) -> auth.SignIn<Text>,
) -> auth.SignIn<Text> {
  found = auth.by_hash(request.bearer(), hash => {
    id = Cache.key_id(hash, Clock.monotonic()) else return :unknown
    :found("device:{id}", 0)
  })

  if found is :unknown {
    otherwise(request)
  } else {
    auth.restrict_to_routes_of_kind("device", found)
  }
}

// While this waits for its turn, another scan from the same tablet may cache the key.
fn look_up_in_turn(request: http.SignInRequest) -> auth.SignIn<Text> {
  semaphore.with_permit(
    KeyLookups,
    () => by_cache_or(request, look_up_and_cache),
  ) catch tasks.CancelReason(_) {
    :down
  }
}

fn look_up_and_cache(request: http.SignInRequest) -> auth.SignIn<Text> {
  mark = Cache.mark()
  by_key = look_up(request) catch e { return :failed(e) }

  // Only tablets have keys.
  if by_key is :known(tablet)
      and request.bearer() is some(key)
      and tablet.caller_id.strip_prefix("key:") is some(id) {
    Cache.add_key(mark, key.hash(), id, Clock.monotonic())
  }

  by_key
}

// The library signs the tablet in and records the key's use. But its statement can't be made to
// refuse a read-only database, so `has_live_key`, which does, has to confirm either answer.
fn look_up(request: http.SignInRequest) -> auth.SignIn<Text> {
  // An old database may still have a key that has been revoked.
  if not has_live_key(request) { return :unknown }

  by_key = api_keys_sql.by_api_key(request.bearer(), members_sql.account_of)
  if by_key is not :unknown { return by_key }

  // The two disagree. If the key is still live, the library asked an old database that never had
  // it, so the tablet gets 503 and can try again. Otherwise it has just been revoked.
  if has_live_key(request) { :down } else { :unknown }
}

fn has_live_key(request: http.SignInRequest) -> Bool {
  hash = (request.bearer() else return false).hash()
  writable.all_for_sign_in<Bool>("select is_live_key({hash})", pool_size) == [true]
}
