// The log that the report is made from. It has a line of JSON for each request that got a runner or
// waited for one.
import io
import json { Json }
import tasks
import time
import ./pool { Now, Reason, Request }

pub data Entry {
  at: Moment,  // when the wait ended
  language: Text,
  contest: Text? = none,
  background: Bool = false,
  wait: Wait? = none,
  was_served: Bool = true,
}

pub data Wait { ms: time.Milliseconds, reason: Reason }

pub Entry is Json { is_saved = true }

// The event loop adds lines here, and another task writes them, so nobody waits for the disk.
pub shared port Waits = WaitLog { add, has_lines, take_lines }

const added = tasks.Notify.new()

pub type WaitLog { lines: Text = "" }

pub fn WaitLog.new() -> WaitLog { WaitLog {} }

// Call this as a request leaves the queue.
pub fn WaitLog.add(edit self, request: Request, was_served: Bool, now: Now) {
  claim match entry_for(request, was_served, now) {
    some(entry) => @lines == old @lines + json.encode(entry) + "\n"
    none => @lines == old @lines
  }

  entry = entry_for(request, was_served, now) else return
  @lines.add(json.encode(entry) + "\n")
  added.wake_all()
}

fn WaitLog.has_lines(self) -> Bool { not @lines.is_empty() }

fn WaitLog.take_lines(edit self) -> Text {
  claim result == old @lines and @lines.is_empty()

  replace(edit @lines, "")
}

fn entry_for(request: Request, was_served: Bool, now: Now) -> Entry? {
  claim (result is not none) == (was_served or now.uptime != request.arrived)
  claim if result is some(entry) {
    entry.language == request.need.language
      and entry.contest == request.need.contest
      and entry.background == (request.class is :background)
      and entry.was_served == was_served
      and entry.wait?.reason == if now.uptime > request.arrived { request.reason } else { none }
  }

  waited = now.uptime - request.arrived
  if waited == 0s and not was_served { return none }
  Entry {
    at: now.date,
    language: request.need.language,
    contest: request.need.contest,
    background: request.class is :background,
    wait: if waited > 0s { Wait { ms: waited, reason: request.reason } } else { none },
    was_served,
  }
}

// Each write is synced, so a busy worker writes in batches.
const write_every = 250ms
const retry_after = 5s

pub type LogFile {
  path: Path,
  unwritten: Text = "",
  tried_at: Size? = none,  // where in the file a write of those lines began, and then failed
}

pub fn LogFile.new(path: Path) -> LogFile { LogFile { path } }

// Runs until the task is canceled.
pub fn LogFile.keep_writing(edit self) {
  while not @unwritten.is_empty() or added.wait_until(forever, () => Waits.has_lines()) {
    var pause = write_every
    @catch_up() catch e {
      Log.line("can't write the log of waits yet: {e}")
      pause = retry_after
    }

    if tasks.sleep(pause) is not :woke { return }
  }
}

pub fn LogFile.catch_up(edit self) {
  claim before LogFile.write(file) {
    last Waits.take_lines returned lines and file.unwritten == old @unwritten + lines
  }

  claim if succeeds { LogFile.write returned _ }

  @unwritten.add(Waits.take_lines())
  @write()
}

fn LogFile.write(edit self) {
  // Lines are kept until they have been written, and no longer.
  claim if io.Appender.sync returned _ {
    @unwritten.is_empty()
  } else {
    @unwritten == old @unwritten
  }

  claim if succeeds { @unwritten.is_empty() }
  claim before io.Appender.sync(_) {
    last io.Appender.add(_, lines) returned _ and lines == old @unwritten
  }

  if @unwritten.is_empty() { return }
  var log = io.open_appender(@path, wait: 0s)
  if @tried_at is some(at) and @is_left_over(log, at) { log.cut_to(at) }

  // A power cut can leave part of a line.
  if log.size > 0 and log.file.read_exact(log.size - 1, 1) is not some(['\n']) { log.add("\n") }

  @tried_at = log.size
  log.add(@unwritten)
  log.sync()
  @tried_at = none
  @unwritten.clear()
}

// A disk that fails a write may fail to take it back too, and the retry would then count those
// requests twice. The bytes are compared, since the operator may have put another file there.
fn LogFile.is_left_over(self, log: io.Appender, at: Size) -> Bool {
  size = log.size - at
  0 < size <= @unwritten.size
    and log.file.read_exact(at, size) is some(found)
    and @unwritten.bytes.starts_with(found)
}
