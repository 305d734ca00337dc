// How the starts of one setup's runners have gone lately.

const first_pause = 1s
const longest_pause = 30s

// Times are the worker's uptime.
pub type History { paused_until: Duration = 0s, next_pause: Duration = first_pause }

pub fn History.new() -> History { History {} }

pub fn History.note_ready(edit self) { @next_pause = first_pause }

// Runners that fail together count as one failure.
pub fn History.note_failure(edit self, now: Duration) {
  if @is_paused(now) { return }
  @paused_until = now + @next_pause
  @next_pause = min(@next_pause * 2, longest_pause)
}

pub fn History.is_paused(self, now: Duration) -> Bool { now < @paused_until }
