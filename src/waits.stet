// The log that the report is made from. It has a line of JSON for each request that got a runner or
// waited for one.
import io
import json { Json }
import time
import ./pool { Now, Reason, Request }

pub data Entry {
  at: Moment,  // when the wait ended
  language: Text,
  contest: Text? = none,
  wait: Wait? = none,
  was_served: Bool = true,
}

pub data Wait { ms: time.Milliseconds, reason: Reason }

pub Entry is Json { is_saved = true }

// Each write is synced, which holds up the event loop, so a busy worker writes in batches.
const write_every = 250ms
const retry_after = 5s

pub type WaitLog { path: Path, unwritten: Text = "", next_write: Duration = 0s }

pub fn WaitLog.new(path: Path) -> WaitLog { WaitLog { path } }

// Call this as a request leaves the queue.
pub fn WaitLog.add(edit self, request: Request, was_served: Bool, now: Now) {
  waited = now.uptime - request.arrived
  if waited == 0s and not was_served { return }
  entry = Entry {
    at: now.date,
    language: request.need.language,
    contest: request.need.contest,
    wait: if waited > 0s { Wait { ms: waited, reason: request.reason } } else { none },
    was_served,
  }

  @unwritten.add(json.encode(entry) + "\n")
}

pub fn WaitLog.write_if_due(edit self, now: Now) {
  if @unwritten.is_empty() or now.uptime < @next_write { return }
  @next_write = now.uptime + write_every
  @write() catch e {
    Log.line("can't write the log of waits yet: {e}")
    @next_write = now.uptime + retry_after
  }
}

pub fn WaitLog.write(edit self) {
  if @unwritten.is_empty() { return }
  io.append_lines(@path, @unwritten, wait: 0s)
  @unwritten.clear()
}
