// Brings the cache up to date before it's used. All the scans that are waiting share one
// read of the log, which is the only statement that most of them cost.
import error
import serving
import tasks
import ./changes
import ./rule_cache { RuleCache }

pub locked port Cache = RuleCache {
  mark,
  answer,
  hear,
  is_whole,
  size_in_bytes,
  dropped_count,
  dropped_ids,
  fill,
  set_whole,
  key_id,
  add_key,
}

// Woken when the cache may have dropped something, or been filled.
pub const cache_changed = tasks.Notify.new()

// After more changes than this, it's quicker to empty the cache and fill it again.
const max_changes = 2000

// As long as a request has.
const read_time_limit = 30s

// In a burst, a read is put off for as long as more scans keep arriving, up to this many pauses.
const pause = 100us
const max_pauses = 10

// The reads of the log, which are numbered from 1, and run one at a time.
pub type LogReads {
  begun: Int = 0,
  ended: Int = 0,
  succeeded: Int = 0,
  failure: error.Error = timed_out(),

  // How many callers are waiting for the next read to begin.
  waiting: Int = 0,
}
  claim @succeeded <= @ended <= @begun
  claim every method except [begin] { @begun == old @begun }
  // A read only counts as a success once `end` has said so.
  claim every method except [end] { @succeeded == old @succeeded }

// It holds none of a badge's rows.
pub LogReads is serving.KeepsOwnersApart

pub locked port Reads = LogReads { join_next, waiting, begin, end, outcome }

type Outcome = pending | succeeded | failed(error.Error)

const read_wanted = tasks.Notify.new()
const read_ended = tasks.Notify.new()

pub fn LogReads.new() -> LogReads { LogReads {} }

// Returns the read's number. One that has already begun won't do, since it may have missed a
// change.
fn LogReads.join_next(edit self) -> Int {
  claim result == @begun + 1 and @begun == old @begun and @waiting > old @waiting

  if @waiting == 0 { read_wanted.wake_all() }
  @waiting += 1
  @begun + 1
}

fn LogReads.waiting(self) -> Int { @waiting }

fn LogReads.begin(edit self) {
  claim @begun == old @begun + 1

  @begun += 1
  @waiting = 0
}

fn LogReads.end(edit self, take failure: error.Error?) {
  claim @begun == old @begun and @ended == @begun
  claim @succeeded == if old failure is none { @begun } else { old @succeeded }

  @ended = @begun
  if failure is some(e) { @failure = e } else { @succeeded = @begun }
  read_ended.derive(@ended).wake_all()
}

// A later read that succeeds is as good.
fn LogReads.outcome(self, read: Int) -> Outcome {
  claim (result is :succeeded) == (@succeeded >= read)
  claim (result is :pending) == (@ended < read)

  if @succeeded >= read {
    :succeeded
  } else if @ended >= read {
    :failed(@failure)
  } else {
    :pending
  }
}

fn timed_out() -> error.Error { error.unavailable("the database didn't answer in time") }

// Returns once the cache has dropped all that was changed before this call, by any copy of the
// server. Fails with 503 if that can't be known.
pub fn catch_up() {
  claim if succeeds {
    any Reads.join_next returned joined { Reads.outcome(joined) returned :succeeded }
  }

  read = Reads.join_next()
  while read_ended.derive(read).wait() is :woke {
    match Reads.outcome(read) {
      :pending => {}
      :succeeded => return
      :failed(e) => fail e
    }
  }

  fail timed_out()
}

// This runs in the background.
pub fn read_log_when_wanted() {
  // Success is only reported if the log was read and heard since the latest `begin`.
  claim before Reads.end(failure) {
    if failure is none {
      after Reads.begin returned _ { read_log returned _ }
    }
  }

  while read_wanted.wait_until(forever, () => Reads.waiting() > 0) and not tasks.is_canceled() {
    let_burst_gather()
    Reads.begin()
    tasks.limit_waits(read_time_limit, read_log) catch e {
      Reads.end(e.as_unavailable())
      continue
    }

    Reads.end(none)
  }
}

// A read costs as much as several scans. A scan that comes alone isn't held up.
fn let_burst_gather() {
  var waiting = 1
  for _ in 0..max_pauses {
    if replace(edit waiting, Reads.waiting()) == waiting { return }
    _ = tasks.sleep(pause)
  }
}

fn read_log() {
  claim if succeeds { Cache.hear called }

  // The cache hears all that was read, and is told if there may have been more.
  claim before Cache.hear(heard, _) {
    any changes.read_from(first, limit) returned read {
      heard == read and heard.first == first and heard.is_cut_off == (read.changes.size == limit)
    }
  }

  before = Cache.mark()
  excerpt = changes.read_from(before.seen, max_changes)
  Cache.hear(excerpt, Clock.monotonic())
  if Cache.mark() != before { cache_changed.wake_all() }
}
