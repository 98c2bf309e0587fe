// Brings the cache up to date before it's used. All the scans that are waiting on a core share one
// read of the log, which is the only statement that most of them cost.
import error
import serving
import tasks
import ./changes
import ./rule_cache { News, RuleCache }

pub locked port Cache = RuleCache {
  mark,
  answer,
  hear,
  is_whole,
  size_in_bytes,
  dropped_count,
  dropped_ids,
  fill,
  set_whole,
  key_id,
  add_key,
}

// Woken when the cache may have dropped something.
pub const cache_changed = tasks.Notify.new()

// After more changes than this, it's quicker to empty the cache and fill it again.
const max_changes = 2000

// As long as a request has.
const read_time_limit = 30s

// One core's reads of the log, which are numbered from 1, and run one at a time.
pub type LogReads {
  wanted: Int = 0,
  begun: Int = 0,
  ended: Int = 0,
  succeeded: Int = 0,
  failure: error.Error? = none,
}

// It holds none of a badge's rows.
pub LogReads is serving.KeepsOwnersApart

pub shared port Reads = LogReads { want_next, is_wanted, begin, end, has_ended, failure_of }

const read_wanted = tasks.Notify.new()
const read_ended = tasks.Notify.new()

pub fn LogReads.new() -> LogReads { LogReads {} }

// A read that has already begun won't do, since it may have missed a change.
fn LogReads.want_next(edit self) -> Int {
  if not @is_wanted() { read_wanted.core_local().wake_all() }
  @wanted = @begun + 1
  @wanted
}

fn LogReads.is_wanted(self) -> Bool { @wanted > @begun }
fn LogReads.begin(edit self) { @begun += 1 }

fn LogReads.end(edit self, take failure: error.Error?) {
  @ended = @begun
  if failure is none { @succeeded = @begun } else { @failure = failure }
  read_ended.core_local().derive(@ended).wake_all()
}

fn LogReads.has_ended(self, read: Int) -> Bool { @ended >= read }

fn LogReads.failure_of(self, read: Int) -> error.Error? {
  if @succeeded >= read { none } else { @failure else timed_out() }
}

fn timed_out() -> error.Error { error.unavailable("the database didn't answer in time") }

// Returns once the cache has dropped all that was changed before this call, by any copy of the
// server. Fails with 503 if that can't be known.
pub fn catch_up() {
  read = Reads.want_next()
  if not read_ended.core_local().derive(read).wait_until(forever, () => Reads.has_ended(read)) {
    fail timed_out()
  }

  if Reads.failure_of(read) is some(failure) { fail failure }
}

// Each core runs this in the background.
pub fn read_log_when_wanted() {
  while read_wanted.core_local().wait_until(forever, () => Reads.is_wanted())
      and not tasks.is_canceled() {
    Reads.begin()
    tasks.limit_waits(read_time_limit, read_log) catch e {
      Reads.end(e.as_unavailable())
      continue
    }

    Reads.end(none)
  }
}

fn read_log() {
  before = Cache.mark()
  found = changes.read_from(before.seen, max_changes)
  news = News { first: before.seen, is_cut_off: found.size == max_changes, changes: found }
  Cache.hear(news, Clock.monotonic())
  if Cache.mark() != before { cache_changed.wake_all() }
}
