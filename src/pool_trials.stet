// A language's new setup is on trial until one of its runners is ready. Meanwhile the earlier setup
// stays the current one.
part of pool

// Returns the setups that pool.json asks for, and that aren't current yet.
pub fn Pool.trials(self) -> List<Setup> {
  @written.setups().filter(setup => @config.setup(setup.language) != setup)
}

// Returns the settings, but with the current setup in place of each that has no runner ready.
fn Pool.without_untried(self, written: Config) -> Config {
  claim identical(result, Config { ..written, languages: result.languages })
  claim every name: Text { result.setup(name) == setup_after_edit(self, written, name) }

  var config = copy written
  for language, _ in written.languages {
    invariant every name: Text {
      config.setup(name)
        == if _rest.has(name) { written.setup(name) } else { setup_after_edit(self, written, name) }
    }

    if @config.setup(language) is some(current)
        and written.setup(language) is some(asked)
        and not @fleet.has_ready(asked) {
      config.set_setup(current)
    }
  }

  config
}

fn Pool.switch_if_on_trial(edit self, setup: Setup, now: Now) {
  proved require @fleet.has_ready(setup)

  if @config.setup(setup.language) == setup or @written.setup(setup.language) != setup { return }
  @config.set_setup(setup)

  // Unless the trial's runner is all that it needs, the old ones have yet to be replaced.
  if (@targets(now).get(setup) else 0) > 1 { @histories[setup].note_made_current() }
}

// The trials that aren't paused, by when they get their room. Each gets one runner, or none if
// the contests leave it no room.
data TrialTurns {
  overdue: Counts = Map(),
  before_background: Counts = Map(),
  after_background: Counts = Map(),
}

// One that's overdue comes before practice, or a busy pool could keep it out for good. One that has
// failed comes after background work, or a runner that hangs could keep that out.
fn Pool.trial_turns(self, for_contests: Counts, now: Now) -> TrialTurns {
  trials = @trials().filter(setup => not @is_paused(setup, now))
  var turns = TrialTurns {}
  ahead = @next_trial_ahead(for_contests, now)
  for setup in trials {
    if setup == ahead {
      turns.overdue[setup] = 1
    } else if @histories[setup].has_failed_since_ready() {
      turns.after_background[setup] = 1
    } else {
      turns.before_background[setup] = 1
    }
  }

  if not trials.is_empty() and has_target(for_contests) {
    var left = @room_beside_contests(for_contests, now).minus(Room.of_all(turns.overdue))
    turns.before_background = left.divide(turns.before_background)
    left = left.minus(Room.of_all(turns.before_background))
    turns.after_background = left.divide(turns.after_background)
  }

  turns
}

fn has_target(for_contests: Counts) -> Bool { for_contests.any((_, target) => target > 0) }

// Returns what trials may count on. That's no part of the contests' targets, nor of what the
// students hold or those targets can use beside them. Background work will give its room up.
fn Pool.room_beside_contests(self, for_contests: Counts, now: Now) -> Room {
  left = @room_after_students(now).plus(@fleet.background)
  at_most = @fleet.total_room().minus(Room.of_all(for_contests))
  left.minus(Room.of_all(left.divide(for_contests))).capped_at(at_most)
}

// Only one trial is ahead of practice at a time, and only until it has failed. The students who
// waited for it are answered before the next, so none waits for two that hang.
fn Pool.next_trial_ahead(self, for_contests: Counts, now: Now) -> Setup? {
  overdue = @trials().filter(setup => {
    history = @histories[setup]
    not history.has_failed_trial
      and now.uptime - history.try_due() >= @config.start_timeout_seconds
      and not @would_hold_up_contests(setup, for_contests)
  })

  if @trial_ahead is some(trial) and overdue.has(trial) { return trial }
  first = try overdue.first()
  have_students_waited = @last_trial_ahead is some(then)
    and @queue.any(request => request.class is :practice and request.arrived <= then)
  if have_students_waited { none } else { first }
}

// An overdue trial goes before all warming up, and holds it up while it waits. So beside a contest,
// the targets and the contestants must have their runners already, and it must fit without waiting
// for a submission to end.
fn Pool.would_hold_up_contests(self, trial: Setup, for_contests: Counts) -> Bool {
  if not has_target(for_contests) { return false }
  var left = @room_not_in_use().minus(Room.of_all(for_contests))
  var spare = Map.of(for_contests.keys(), setup => (setup, @fleet.spare_count(setup)))
  for request in @queue[..@place_for(:practice)] {
    setup = request.due(@config) else continue
    edit count = spare.get_or_insert_by(setup, () => @fleet.spare_count(setup))
    if count > 0 {
      count -= 1
      left = left.minus(Room.of(setup))
    } else if request.class is :contest {
      return true
    }
  }

  not left.holds(Room.of(trial)) or for_contests.any((setup, target) => spare[setup] < target)
}
