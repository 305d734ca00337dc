// A language's new setup is on trial until one of its runners is ready. Meanwhile the earlier setup
// stays the current one.
part of pool

// Returns the setups that pool.json asks for, and that aren't current yet.
pub fn Pool.trials(self) -> List<Setup> {
  @written.setups().filter(setup => @config.setup(setup.language) != setup)
}

// Returns the settings, but with the current setup in place of each that has no runner ready.
fn Pool.without_untried(self, written: Config) -> Config {
  claim identical(result, Config { ..written, languages: result.languages })
  claim every name: Text { result.setup(name) == setup_after_edit(self, written, name) }

  var config = copy written
  for language, _ in written.languages {
    invariant every name: Text {
      config.setup(name)
        == if _rest.has(name) { written.setup(name) } else { setup_after_edit(self, written, name) }
    }

    if @config.setup(language) is some(current)
        and written.setup(language) is some(asked)
        and not @fleet.has_ready(asked) {
      config.set_setup(current)
    }
  }

  config
}

fn Pool.switch_if_on_trial(edit self, setup: Setup, now: Now) {
  proved require @fleet.has_ready(setup)

  if @config.setup(setup.language) == setup or @written.setup(setup.language) != setup { return }
  @config.set_setup(setup)

  // Unless the trial's runner is all that it needs, the old ones have yet to be replaced.
  if (@targets(now).get(setup) else 0) > 1 { @histories[setup].note_made_current() }
}

// The trials that aren't paused, by when they get their room. Each gets one runner, or none if the
// contests leave it no room.
data TrialTurns { overdue: Setup?, new: Counts = Map(), failed: Counts = Map() }

fn TrialTurns.room_of_overdue(self) -> Room {
  if @overdue is some(trial) { Room.of(trial) } else { Room {} }
}

// One that's overdue comes before practice, or a busy pool could keep it out for good. One that has
// failed comes after background work, or a runner that hangs could keep that out.
fn Pool.trial_turns(self, for_contests: Counts, now: Now) -> TrialTurns {
  trials = @trials().filter(setup => not @is_paused(setup, now))
  var turns = TrialTurns { overdue: @choose_overdue_trial(for_contests, now) }
  for setup in trials {
    if setup == turns.overdue { continue }
    if @histories[setup].has_paused_since_ready {
      turns.failed[setup] = 1
    } else {
      turns.new[setup] = 1
    }
  }

  if not trials.is_empty() and has_target(for_contests) {
    var left = @room_for_other_trials(for_contests, now).minus(turns.room_of_overdue())
    turns.new = left.grant(turns.new)
    turns.failed = left.grant(turns.failed)
  }

  turns
}

fn has_target(for_contests: Counts) -> Bool { for_contests.any((_, target) => target > 0) }

// Only one trial is ahead of practice at a time, and only until it has failed. The students who
// waited for it are answered before the next, so none waits for two that hang.
fn Pool.choose_overdue_trial(self, for_contests: Counts, now: Now) -> Setup? {
  var overdue = @trials().filter(setup => {
    history = @histories[setup]
    not history.has_loss_since_edit
      and now.uptime - history.try_due() >= @config.start_timeout_seconds
  })

  if not overdue.is_empty() and has_target(for_contests) {
    room = @room_for_overdue_trial(for_contests)
    overdue.retain(setup => room.holds(Room.of(setup)))
  }

  if @overdue_trial is some(trial) and overdue.has(trial) { return trial }
  first = try overdue.first()
  have_students_waited = @last_overdue_at is some(then)
    and @queue.any(request => request.class is :practice and request.arrived <= then)
  if have_students_waited { none } else { first }
}
