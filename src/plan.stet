// Proposes which runners to start and which to evict. Those who are waiting come first, in the
// order of their line, and the room that's left keeps each setup at its target.
// A setup that may have no more starts for now is passed over, and takes no room from the others.
part plan_specs

import ./config { Setup }
import ./counts { Counts, combine, count_for, includes }
import ./fleet { Fleet, RunnerId }
import ./room { Room, Shortage }

// The setups that are waited for, in the order that they get room. The students are as in the
// queue.
pub data Line { contestants: [Setup] = [], overdue_trial: Setup? = none, practice: [Setup] = [] }

pub data Plan {
  starts: List<Setup> = [],
  evictions: List<RunnerId> = [],
  // These should have had a start, but there's no room for it yet.
  held_back: Map<Setup, Shortage> = Map(),
  // The places in the queue of the students whose own start is held back.
  delayed: List<(Size, Shortage)> = [],
}

data Promised { id: RunnerId, room: Room }

type Planner {
  // Each of these three includes the one before.
  for_contests: Counts,
  with_extra: Counts,
  all: Counts,  // A setup that isn't listed here is stale.
  // The spare runners that no waiting student is counting on, oldest first.
  spare: Map<Setup, Deque<RunnerId>>,
  // Those that the overdue trial and practice students are counting on, in the order of the line.
  promised: List<Promised> = [],
  // How many more runners each setup may start. One that room is held for counts as started.
  starts_left: Map<Setup, Int>,
  free: Room,       // This is negative once more has been asked for than there is.
  free_soon: Room,  // This includes what the runners that are stopping hold.
  // Once a runner for the line doesn't fit, nothing else starts. Otherwise a stream of small
  // runners could keep a large one out forever.
  is_blocked: Bool = false,
  plan: Plan = Plan {},
  fleet: ProofOnly<Fleet>,
}
  // A spare runner is on offer, promised or evicted, at most once, and no other runner is.
  claim every id: RunnerId {
    @plan.evictions.count_of(id)
        + times_listed(@spare, id)
        + @promised.count(runner => runner.id == id)
      <= max_evictions(@fleet, id)
  }

  claim fits(@plan.starts, @fleet)
  claim every setup: Setup {
    @plan.starts.count_of(setup) + (@starts_left.get(setup) else 0) <= @fleet.starts_left(setup)
  }
  claim @free.mb <= @fleet.budget_mb - @fleet.used_mb - total_mb(@plan.starts)
  claim @free.slots <= @fleet.max_runners - @fleet.runners.size - @plan.starts.size
  claim @free_soon.holds(@free)
  claim every runner in @promised { runner.room.holds(Room {}) }
  claim every setup, _ in @spare { has_spare(@fleet, setup) }
  claim every setup, ids in @spare {
    every id in ids { @fleet.runners.get(id)?.setup == setup }
  }
  claim every method { identical(@fleet, old @fleet) }
  claim every method except [start, start_in_turn, start_for_student, warm_up] {
    @has_starts_of(old self)
  }

// Setups in `paused` mustn't be started now. `for_contests` is the part of `targets` that comes
// first. `extra`, for trials and background work, is on top of `targets`, and comes before the rest
// of it.
pub fn make(
  fleet: Fleet,
  line: Line,
  targets: Counts,
  paused: Set<Setup>,
  for_contests: Counts = Map(),
  extra: Counts = Map(),
) -> Plan {
  proved require includes(targets, for_contests)
  spec waiting = line.setups()

  // A plan fits the budget, the open files and the limits on starts, and only evicts spare runners,
  // each once.
  claim fits(result.starts, fleet)
  claim every id: RunnerId { result.evictions.count_of(id) <= max_evictions(fleet, id) }

  // If there's no spare runner of a student's setup, only as many runners start before one that has
  // it as there are students ahead, however small the others are.
  claim every place, setup in waiting {
    if needs_start(setup, fleet, paused) { is_in_turn(setup, place, result.starts) }
  }

  // The first student's starts as soon as there's room for it.
  claim if waiting.first() is some(setup) and needs_start(setup, fleet, paused) {
    if has_room(fleet, setup) { result.starts.first() == setup }
  }

  // Once the students have their room, nothing evicts a runner that a contest's target needs.
  claim before Planner.evict_newest(evicting, setup) {
    if Planner.warm_up called { evicting.spare_count(setup) > count_for(for_contests, setup) }
  }

  // Nor does an overdue trial, or a student whose room it may have taken.
  claim before Planner.start(_, setup, kept) {
    if line.overdue_trial is not none and not line.contestants.has(setup) {
      includes(kept, for_contests)
    }
  }

  claim before Planner.take_from_practice(_, _) { not Planner.warm_up called }

  with_extra = combine(for_contests, extra)
  all = combine(targets, extra)
  allowed = starts_left(fleet, line, all, paused)
  var planner = Planner.new(fleet, for_contests, with_extra, all, allowed)
  contestant_has_runner = planner.set_aside_each(line.contestants, is_for_contestant: true)
  trial_has_runner =
    line.overdue_trial is some(trial) and planner.set_aside(trial, is_for_contestant: false)
  student_has_runner = planner.set_aside_each(line.practice, is_for_contestant: false)
  planner.evict_stale()
  planner.evict_until_free(Room {}, kept: Map())  // The budget may have been lowered.

  for place, setup in line.contestants {
    invariant planner.has_given_turns(waiting, place, paused)

    spec was = planner
    if not contestant_has_runner[place] {
      planner.take_from_practice(setup)
      planner.start_for_student(place, setup, kept: Map())
    }

    proof turn_is_given(was, planner, waiting, place, paused)
  }

  if line.overdue_trial is some(trial) {
    spec was = planner
    if not trial_has_runner { _ = planner.start_in_turn(trial, kept: for_contests) }
    proof turn_is_given(was, planner, waiting, line.contestants.size, paused)
  }

  kept = if line.overdue_trial is none { Map() } else { for_contests }
  spec ahead = waiting.size - line.practice.size
  for at, setup in line.practice {
    invariant planner.has_given_turns(waiting, ahead + at, paused)

    spec was = planner
    if not student_has_runner[at] {
      planner.start_for_student(line.contestants.size + at, setup, kept)
    }

    proof turn_is_given(was, planner, waiting, ahead + at, paused)
  }

  planner.warm_up(Map(), for_contests)
  planner.warm_up(for_contests, with_extra)
  planner.warm_up(with_extra, all)
  planner.plan
}

fn starts_left(fleet: Fleet, line: Line, wanted: Counts, paused: Set<Setup>) -> Map<Setup, Int> {
  claim every setup: Setup { (result.get(setup) else 0) <= fleet.starts_left(setup) }
  claim every setup in line.setups() {
    if needs_start(setup, fleet, paused) { (result.get(setup) else 0) > 0 }
  }

  var setups = Set.of(wanted.keys())
  setups.extend(line.contestants)
  if line.overdue_trial is some(trial) { setups.add(trial) }
  setups.extend(line.practice)
  prove every setup in line.setups() { setups.has(setup) }
  var left = Map.of(setups.keys(), setup => (setup, fleet.starts_left(setup)))
  left.retain((setup, _) => not paused.has(setup))
  left
}

fn Planner.new(
  fleet: Fleet,
  for_contests: Counts,
  with_extra: Counts,
  all: Counts,
  take allowed: Map<Setup, Int>,
) -> Planner {
  proved require every setup: Setup { (allowed.get(setup) else 0) <= fleet.starts_left(setup) }
  claim identical(result.fleet, fleet) and identical(result.starts_left, allowed)

  var spare = Map<Setup, Deque<RunnerId>>(), stopping = Room {}
  ids = fleet.runners.keys().sorted()
  prove every id: RunnerId { ids.count_of(id) <= 1 }
  for at, id in ids {
    invariant every other: RunnerId {
      times_listed(spare, other) <= min(ids[..at].count_of(other), max_evictions(fleet, other))
    }

    runner = fleet.runners[id]
    if runner.is_spare() { spare.get_or_insert(runner.setup, Deque()).push_back(id) }
    if runner.phase is :stopping { stopping = stopping.plus(Room.of(runner.setup)) }
  }

  free = fleet.free_room()
  Planner {
    for_contests,
    with_extra,
    all,
    spare,
    starts_left: allowed,
    free,
    free_soon: free.plus(stopping),
    fleet: proof_only(fleet),
  }
}

// Returns false if the setup has no spare runner left.
fn Planner.set_aside(edit self, setup: Setup, is_for_contestant: Bool) -> Bool {
  edit ids = @spare.get(setup) else return false
  id = ids.pop_front() else return false
  if not is_for_contestant { @promised.push(Promised { id, room: Room.of(setup) }) }
  true
}

fn Planner.set_aside_each(edit self, setups: [Setup], is_for_contestant: Bool) -> List<Bool> {
  claim result.size == setups.size
  claim every at, has_runner in result {
    if has_runner { has_spare(@fleet, setups[at]) }
  }

  var found = List<Bool>()
  for setup in setups { found.push(@set_aside(setup, is_for_contestant)) }
  found
}

fn Planner.spare_count(self, setup: Setup) -> Int { @spare.get(setup)?.size else 0 }

// How many more spare runners a setup has than it should. It's negative if some are missing.
fn Planner.surplus(self, setup: Setup, wanted: Counts) -> Int {
  @spare_count(setup) - (wanted.get(setup) else 0)
}

// Returns what will be free once the spare runners beyond `kept` have gone too.
fn Planner.room_within_reach(self, kept: Counts) -> Room {
  claim result.holds(@free_soon)

  var room = @free_soon
  for setup, _ in @spare {
    room = room.plus(Room.of(setup, max(@surplus(setup, kept), 0)))
  }

  room
}

fn Planner.evict_newest(edit self, setup: Setup) {
  proved require @spare_count(setup) > 0

  id = @spare[setup].pop_back() else panic("only a setup with a spare runner is chosen")
  @plan.evictions.push(id)
  @free_soon = @free_soon.plus(Room.of(setup))
}

// Evicts runners that are starting for those behind the contestants, the latest first, if a
// contestant's runner can't fit otherwise and then would.
fn Planner.take_from_practice(edit self, setup: Setup) {
  if @is_blocked or not @may_start(setup) { return }
  while not @promised.is_empty() and not @can_make_room(setup, kept: Map()) {
    var at_most = @room_within_reach(kept: Map())
    for runner in @promised { at_most = at_most.plus(runner.room) }
    if not at_most.holds(Room.of(setup)) { return }
    latest = @promised.pop() else panic("the list isn't empty")
    @plan.evictions.push(latest.id)
    @free_soon = @free_soon.plus(latest.room)
  }
}

fn Planner.evict_stale(edit self) {
  for setup in @spare.keys() {
    while not @all.has(setup) and @spare_count(setup) > 0 { @evict_newest(setup) }
  }
}

// Takes from the setup with the largest surplus each time. The extra runners go after practice's,
// and a contest's last.
fn Planner.evict_until_free(edit self, needed: Room, kept: Counts) {
  while not @free_soon.holds(needed) {
    candidates = @spare.keys().filter(setup => @surplus(setup, kept) > 0)
    chosen = candidates.max_by(
      setup => (
        @surplus(setup, @for_contests) > 0,
        @surplus(setup, @with_extra) > 0,
        @surplus(setup, @all),
      )
    )
    @evict_newest(chosen else return)
  }
}

fn Planner.may_start(self, setup: Setup) -> Bool { (@starts_left.get(setup) else 0) > 0 }

fn Planner.is_short(self) -> Bool { not @free.holds(Room {}) }

fn Planner.is_held_up(self) -> Bool { @is_blocked or @is_short() }

fn Planner.hold_back(edit self, setup: Setup) {
  @plan.held_back[setup] = @free.minus(Room.of(setup)).shortage()
}

fn Planner.start_for_student(edit self, place: Size, setup: Setup, kept: Counts) {
  claim (old self).is_followed_by(self, setup)

  if @start_in_turn(setup, kept) is some(shortage) { @plan.delayed.push((place, shortage)) }
}

// Starts a runner for the next in line. Returns what it lacks, if it has to wait for room.
fn Planner.start_in_turn(edit self, setup: Setup, kept: Counts) -> Shortage? {
  claim (old self).is_followed_by(self, setup)

  if not @may_start(setup) { return none }
  @is_blocked = @is_blocked or not @start(setup, kept)
  if @is_blocked {
    @hold_back(setup)
    @free = @free.minus(Room.of(setup))  // Those behind can't have this.
  }

  if @is_held_up() { @free.shortage() } else { none }
}

fn Planner.can_make_room(self, setup: Setup, kept: Counts) -> Bool {
  @room_within_reach(kept).holds(Room.of(setup))
}

// Starts a runner, or else holds the room for it until the runners in its way have stopped.
// Returns false, and evicts nothing, if evicting the spare ones beyond `kept` wouldn't be enough.
fn Planner.start(edit self, setup: Setup, kept: Counts) -> Bool {
  proved require @may_start(setup)
  claim before Planner.evict_newest(planner, evicted) {
    planner.spare_count(evicted) > count_for(kept, evicted)
  }

  claim @free == if result { (old @free).minus(Room.of(setup)) } else { old @free }
  claim every other: Setup {
    (result and other == setup) or @may_start(other) == (old self).may_start(other)
  }

  claim @plan.starts
    == if result and not @is_short() { old @plan.starts + [setup] } else { old @plan.starts }
  claim if (old @free).holds(Room.of(setup)) { result }

  if not @can_make_room(setup, kept) { return false }
  needed = Room.of(setup)
  @evict_until_free(needed, kept)
  @free_soon = @free_soon.minus(needed)
  @free = @free.minus(needed)
  @starts_left[setup] -= 1
  if @is_short() { @plan.held_back[setup] = @free.shortage() } else { @plan.starts.push(setup) }
  true
}

// Setups that have fewer than `wanted` take turns, apart from the runners in `planned`. They only
// evict those beyond `wanted`, since two of them would otherwise keep evicting each other's.
fn Planner.warm_up(edit self, planned: Counts, wanted: Counts) {
  claim before Planner.evict_newest(planner, setup) {
    planner.spare_count(setup) > count_for(wanted, setup)
  }

  claim (old @plan.starts).is_prefix_of(@plan.starts) and (old @free).holds(@free)
  claim if old @is_held_up() { @plan.starts == old @plan.starts }

  var short = wanted.keys().filter(setup => @surplus(setup, wanted) < 0)
  var turn = 0
  while not short.is_empty() {
    for setup in replace(edit short, []) {
      if not @may_start(setup) { continue }
      is_missing = turn >= max(@spare_count(setup), planned.get(setup) else 0)
      if is_missing and (@is_blocked or not @start(setup, kept: wanted)) {
        @hold_back(setup)
      } else if turn + 1 < wanted[setup] {
        short.push(setup)
      }
    }

    turn += 1
  }
}
