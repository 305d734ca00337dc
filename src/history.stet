// How the starts of one setup's runners have gone lately.
//
// A runner is lost if it fails to start, or dies unused once it's ready. The pool remembers that in
// four ways, which differ on purpose:
// - `Fleet.start_failed_since_ready` has the setup start one runner at a time. Only a failed start
//   sets it, and a ready runner clears it.
// - `has_paused_since_ready` puts its trial behind background work. Any loss sets it, unless the
//   setup is paused already, and a ready runner clears it. An edit doesn't.
// - `has_loss_since_edit` keeps its trial from being overdue. Any loss sets it, and only an edit
//   that changes the language to this setup again clears it.
// - `has_loss_since_settled` gives waits their reason. Any loss sets it, and it's cleared when a
//   runner is ready or the setup needs no more starts.
import ./room { Shortage }

const first_pause = 1s
const longest_pause = 30s
const remembered_starts = 8

// Times are the worker's uptime.
pub type History {
  startups: Deque<Duration> = Deque(),
  paused_until: Duration = 0s,
  next_pause: Duration = first_pause,
  edited_at: Duration = 0s,  // when pool.json last changed a language to this setup
  // Whether a runner has become ready since the config last changed to this setup.
  pub readonly has_warmed_up: Bool = false,
  pub readonly has_paused_since_ready: Bool = false,
  pub readonly has_loss_since_edit: Bool = false,
  pub readonly has_loss_since_settled: Bool = false,
  // What a start has last had no room in, since the setup settled.
  pub readonly held_back_by: Shortage? = none,
}

pub fn History.new() -> History { History {} }

pub fn History.note_ready(edit self, startup: Duration) {
  @startups.push_back(startup)
  if @startups.size > remembered_starts { _ = @startups.pop_front() }
  @next_pause = first_pause
  @has_paused_since_ready = false
  @has_warmed_up = true
  @note_settled()
}

pub fn History.note_made_current(edit self) { @has_warmed_up = false }

// A setup has settled when a runner is ready, or no start is under way or due.
pub fn History.note_settled(edit self) {
  @has_loss_since_settled = false
  @held_back_by = none
}

pub fn History.note_held_back(edit self, shortage: Shortage) { @held_back_by = shortage }

// Returns the slowest recent start, since guessing too low is what makes students wait.
pub fn History.startup(self) -> Duration? { @startups.map(time => time).max() }

// Runners that are lost together cause one pause.
pub fn History.note_loss(edit self, now: Duration) {
  @has_loss_since_settled = true
  @has_loss_since_edit = true
  if @is_paused(now) { return }
  @has_paused_since_ready = true
  @paused_until = now + @next_pause
  @next_pause = min(@next_pause * 2, longest_pause)
}

pub fn History.is_paused(self, now: Duration) -> Bool { now < @paused_until }

pub fn History.note_edit(edit self, now: Duration) {
  @edited_at = now
  @has_loss_since_edit = false
}

// Returns when its trial's first try could have begun, if there had been room.
pub fn History.try_due(self) -> Duration { max(@edited_at, @paused_until) }
