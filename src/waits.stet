// The log that the report is made from. It has a line of JSON for each request that got a runner or
// waited for one.
import io
import json { Json }
import time
import ./pool { Now, Reason, Request }

pub data Entry {
  at: Moment,  // when the wait ended
  language: Text,
  contest: Text? = none,
  wait: Wait? = none,
  was_served: Bool = true,
}

pub data Wait { ms: time.Milliseconds, reason: Reason }

pub Entry is Json { is_saved = true }

// Each write is synced, which holds up the event loop, so a busy worker writes in batches.
const write_every = 250ms
const retry_after = 5s

pub type WaitLog {
  path: Path,
  unwritten: Text = "",
  tried_at: Size? = none,  // where in the file a write of those lines began, and then failed
  next_write: Duration = 0s,
}

// Lines are kept until they have been written, and no longer.
spec fn keeps_until_written(was: WaitLog, now: WaitLog) -> Bool {
  if io.Appender.sync returned _ {
    now.unwritten.is_empty()
  } else {
    now.unwritten == was.unwritten
  }
}

pub fn WaitLog.new(path: Path) -> WaitLog { WaitLog { path } }

// Call this as a request leaves the queue.
pub fn WaitLog.add(edit self, request: Request, was_served: Bool, now: Now) {
  claim match entry_for(request, was_served, now) {
    some(entry) => @unwritten == old @unwritten + json.encode(entry) + "\n"
    none => @unwritten == old @unwritten
  }

  entry = entry_for(request, was_served, now) else return
  @unwritten.add(json.encode(entry) + "\n")
}

fn entry_for(request: Request, was_served: Bool, now: Now) -> Entry? {
  claim (result is not none) == (was_served or now.uptime != request.arrived)
  claim if result is some(entry) {
    entry.language == request.need.language
      and entry.contest == request.need.contest
      and entry.was_served == was_served
      and entry.wait?.reason == if now.uptime > request.arrived { request.reason } else { none }
  }

  waited = now.uptime - request.arrived
  if waited == 0s and not was_served { return none }
  Entry {
    at: now.date,
    language: request.need.language,
    contest: request.need.contest,
    wait: if waited > 0s { Wait { ms: waited, reason: request.reason } } else { none },
    was_served,
  }
}

pub fn WaitLog.write_if_due(edit self, now: Now) {
  claim keeps_until_written(old self, self)

  if @unwritten.is_empty() or now.uptime < @next_write { return }
  @next_write = now.uptime + write_every
  @write() catch e {
    Log.line("can't write the log of waits yet: {e}")
    @next_write = now.uptime + retry_after
  }
}

pub fn WaitLog.write(edit self) {
  claim keeps_until_written(old self, self)
  claim if succeeds { @unwritten.is_empty() }
  claim before io.Appender.sync(_) {
    last io.Appender.add(_, lines) returned _ and lines == old @unwritten
  }

  if @unwritten.is_empty() { return }
  var log = io.open_appender(@path, wait: 0s)
  if @tried_at is some(at) and @is_left_over(log, at) { log.cut_to(at) }

  // A power cut can leave part of a line.
  if log.size > 0 and log.file.read_exact(log.size - 1, 1) is not some(['\n']) { log.add("\n") }

  @tried_at = log.size
  log.add(@unwritten)
  log.sync()
  @tried_at = none
  @unwritten.clear()
}

// A disk that fails a write may fail to take it back too, and the retry would then count those
// requests twice. The bytes are compared, since the operator may have put another file there.
fn WaitLog.is_left_over(self, log: io.Appender, at: Size) -> Bool {
  size = log.size - at
  0 < size <= @unwritten.size
    and log.file.read_exact(at, size) is some(found)
    and @unwritten.bytes.starts_with(found)
}
