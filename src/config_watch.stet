// Notices edits to pool.json while the worker runs.
import io
import ./config { Config }

const check_every = 1s

pub type ConfigWatch {
  path: Path,
  next_check: Duration = 0s,
  last_read: List<u8>? = none,
  // Why the file as it is now isn't in use.
  pub readonly problem: Text? = none,
}

pub fn ConfigWatch.new(path: Path) -> ConfigWatch { ConfigWatch { path } }

// Returns the config if the file may have changed. One that's missing, half written or wrong is
// logged once, and the worker carries on with what it has.
pub fn ConfigWatch.poll(edit self, uptime: Duration) -> Config? {
  if uptime < @next_check { return none }
  @next_check = uptime + check_every
  source = io.read(@path) catch e {
    @last_read = none
    @note_problem("{e}")
    return none
  }

  if @last_read == source { return none }
  @last_read = source
  fresh = config.parse(source) catch e {
    @note_problem("{e}")
    return none
  }

  @problem = none
  fresh
}

fn ConfigWatch.note_problem(edit self, problem: Str) {
  if @problem != problem { Log.line("keeping the last good config: {problem}") }
  @problem = problem
}
