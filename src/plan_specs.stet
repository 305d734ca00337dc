// The terms that the plan's claims use.
part of plan

spec fn Line.setups(self) -> [Setup] {
  trial = @overdue_trial else return @contestants + @practice
  @contestants + [trial] + @practice
}

pub spec fn total_mb(setups: [Setup]) -> Int { setups.sum(setup => Int(setup.memory_mb)) }

// The room of the runners that the plan evicts isn't free yet.
pub spec fn fits(starts: [Setup], fleet: Fleet) -> Bool {
  fleet.runners.size + starts.size <= fleet.max_runners
    and (starts.is_empty() or fleet.used_mb + total_mb(starts) <= fleet.budget_mb)
    and every setup: Setup { starts.count_of(setup) <= fleet.starts_left(setup) }
}

spec fn has_room(fleet: Fleet, setup: Setup) -> Bool {
  fleet.used_mb + setup.memory_mb <= fleet.budget_mb and fleet.runners.size < fleet.max_runners
}

pub spec fn max_evictions(fleet: Fleet, id: RunnerId) -> Int {
  if fleet.phase(id) is some(:starting | :ready) { 1 } else { 0 }
}

spec fn has_spare(fleet: Fleet, setup: Setup) -> Bool {
  any _, runner in fleet.runners { runner.setup == setup and runner.phase is :starting | :ready }
}

spec fn needs_start(setup: Setup, fleet: Fleet, paused: Set<Setup>) -> Bool {
  not has_spare(fleet, setup) and not paused.has(setup)
}

spec fn is_in_turn(setup: Setup, place: Int, starts: [Setup]) -> Bool {
  starts.size <= place or is_started_by(setup, place, starts)
}

spec fn is_started_by(setup: Setup, place: Int, starts: [Setup]) -> Bool {
  any at, started in starts { at <= place and started == setup }
}

spec fn times_listed(spare: Map<Setup, Deque<RunnerId>>, id: RunnerId) -> Int {
  claim result >= 0

  spare.values().sum(ids => ids.items().count_of(id))
}

// How things stand once the first `count` in the line have had their turn.
spec fn Planner.has_given_turns(self, line: [Setup], count: Int, paused: Set<Setup>) -> Bool {
  @plan.starts.size <= count
    and (every place, setup in line {
      if needs_start(setup, @fleet, paused) {
        if place < count { @has_kept_turn(setup, place) } else { @can_keep_turn(setup) }
      }
    })
    and if line.first() is some(setup) and needs_start(setup, @fleet, paused) {
      if count == 0 {
        not @is_blocked and @free == @fleet.free_room()
      } else {
        not has_room(@fleet, setup) or @plan.starts.first() == setup
      }
    }
}

// What one turn in the line does.
spec fn Planner.is_followed_by(self, next: Planner, setup: Setup) -> Bool {
  is_started = @may_start(setup) and not next.is_held_up()
  next.plan.starts == (if is_started { @plan.starts + [setup] } else { @plan.starts })
    and (not @is_held_up() or next.is_held_up())
    and (@is_blocked or not @free.holds(Room.of(setup)) or not next.is_held_up())
    and every other: Setup {
      next.is_held_up() or other == setup or next.may_start(other) == @may_start(other)
    }
}

spec fn Planner.has_kept_turn(self, setup: Setup, place: Int) -> Bool {
  is_started_by(setup, place, @plan.starts) or (@plan.starts.size <= place and @is_held_up())
}

spec fn Planner.can_keep_turn(self, setup: Setup) -> Bool {
  @may_start(setup) or @plan.starts.has(setup) or @is_held_up()
}

spec fn Planner.has_starts_of(self, was: Planner) -> Bool {
  @plan.starts == was.plan.starts
    and identical(@starts_left, was.starts_left)
    and @free == was.free
    and @is_blocked == was.is_blocked
}

proof fn turn_is_given(was: Planner, now: Planner, line: [Setup], place: Int, paused: Set<Setup>) {
  require 0 <= place < line.size and was.has_given_turns(line, place, paused)
  require identical(now.fleet, was.fleet)
  require was.is_followed_by(now, line[place])
    or (now.has_starts_of(was) and has_spare(was.fleet, line[place]))
  claim now.has_given_turns(line, place + 1, paused)
}
