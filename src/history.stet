// How the starts of one setup's runners have gone lately.
import ./room { Shortage }

const first_pause = 1s
const longest_pause = 30s
const remembered_starts = 8

// Times are the worker's uptime.
pub type History {
  startups: Deque<Duration> = Deque(),
  paused_until: Duration = 0s,
  next_pause: Duration = first_pause,
  trial_began: Duration = 0s,
  // Whether a runner has failed since the setup last went on trial.
  pub readonly has_failed_trial: Bool = false,
  // Whether a runner has become ready since the config last changed to this setup.
  pub readonly has_warmed_up: Bool = false,
  // Whether these have happened to the starts that are under way or due.
  pub readonly has_failed: Bool = false,
  pub readonly held_back_by: Shortage? = none,
}

pub fn History.new() -> History { History {} }

pub fn History.note_ready(edit self, startup: Duration) {
  @startups.push_back(startup)
  if @startups.size > remembered_starts { _ = @startups.pop_front() }
  @next_pause = first_pause
  @has_warmed_up = true
  @forget_trouble()
}

pub fn History.note_made_current(edit self) { @has_warmed_up = false }

pub fn History.forget_trouble(edit self) {
  @has_failed = false
  @held_back_by = none
}

pub fn History.note_held_back(edit self, shortage: Shortage) { @held_back_by = shortage }

// Returns the slowest recent start, since guessing too low is what makes students wait.
pub fn History.startup(self) -> Duration? { @startups.map(time => time).max() }

// Runners that fail together count as one failure.
pub fn History.note_failure(edit self, now: Duration) {
  @has_failed = true
  @has_failed_trial = true
  if @is_paused(now) { return }
  @paused_until = now + @next_pause
  @next_pause = min(@next_pause * 2, longest_pause)
}

pub fn History.is_paused(self, now: Duration) -> Bool { now < @paused_until }

pub fn History.has_failed_since_ready(self) -> Bool { @next_pause > first_pause }

pub fn History.note_on_trial(edit self, now: Duration) {
  @trial_began = now
  @has_failed_trial = false
}

// Returns when its trial's first try could have begun, if there had been room.
pub fn History.try_due(self) -> Duration { max(@trial_began, @paused_until) }
