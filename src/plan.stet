// Proposes which runners to start and which to evict. Students who are waiting come first, in the
// order of the queue, and the room that's left keeps each setup at its target.
// A setup that may have no more starts for now is passed over, and takes no room from the others.
import ./config { Setup }
import ./counts { Counts, combine, count_for, includes }
import ./fleet { Fleet, RunnerId }
import ./room { Room, Shortage }

pub data Plan {
  starts: List<Setup> = [],
  evictions: List<RunnerId> = [],
  // These should have had a start, but there's no room for it yet.
  held_back: Map<Setup, Shortage> = Map(),
  // The places in the queue of the students whose own start is held back.
  delayed: List<(Size, Shortage)> = [],
}

// Leaves out the delays of `count` who were waiting, and moves up those behind them.
pub fn Plan.remove_places(edit self, first: Size, count: Size) {
  @delayed.retain(((place, _)) => place < first or place >= first + count)
  for edit delay in @delayed {
    if delay.0 >= first { delay.0 -= count }
  }
}

data Promised { id: RunnerId, room: Room }

type Planner {
  // Each of these three includes the one before.
  for_contests: Counts,
  with_extra: Counts,
  all: Counts,  // A setup that isn't listed here is stale.
  // The spare runners that no waiting student is counting on, oldest first.
  spare: Map<Setup, Deque<RunnerId>>,
  // Those that practice students are counting on, in the order of the queue.
  promised: List<Promised> = [],
  // How many more runners each setup may start. One that room is held for counts as started.
  starts_left: Map<Setup, Int>,
  free: Room,       // This is negative once more has been asked for than there is.
  free_soon: Room,  // This includes what the runners that are stopping hold.
  plan: Plan = Plan {},
  fleet: ProofOnly<Fleet>,
}
  // A spare runner is on offer, promised or evicted, at most once, and no other runner is.
  claim every id: RunnerId {
    @plan.evictions.count_of(id)
        + times_listed(@spare, id)
        + @promised.count(runner => runner.id == id)
      <= max_evictions(@fleet, id)
  }

  claim fits(@plan.starts, @fleet)
  claim every setup: Setup {
    @plan.starts.count_of(setup) + (@starts_left.get(setup) else 0) <= @fleet.starts_left(setup)
  }
  claim @free.mb <= @fleet.budget_mb - @fleet.used_mb - total_mb(@plan.starts)
  claim @free.slots <= @fleet.max_runners - @fleet.runners.size - @plan.starts.size
  claim @free_soon.holds(@free)
  claim every setup, _ in @spare { has_spare(@fleet, setup) }
  claim every setup, ids in @spare {
    every id in ids { @fleet.runners.get(id)?.setup == setup }
  }
  claim every method { identical(@fleet, old @fleet) }

pub spec fn total_mb(setups: [Setup]) -> Int { setups.sum(setup => Int(setup.memory_mb)) }

// The room of the runners that the plan evicts isn't free yet.
pub spec fn fits(starts: [Setup], fleet: Fleet) -> Bool {
  fleet.runners.size + starts.size <= fleet.max_runners
    and (starts.is_empty() or fleet.used_mb + total_mb(starts) <= fleet.budget_mb)
    and every setup: Setup { starts.count_of(setup) <= fleet.starts_left(setup) }
}

spec fn has_room(fleet: Fleet, setup: Setup) -> Bool {
  fleet.used_mb + setup.memory_mb <= fleet.budget_mb and fleet.runners.size < fleet.max_runners
}

pub spec fn max_evictions(fleet: Fleet, id: RunnerId) -> Int {
  if fleet.phase(id) is some(:starting | :ready) { 1 } else { 0 }
}

spec fn has_spare(fleet: Fleet, setup: Setup) -> Bool {
  any _, runner in fleet.runners { runner.setup == setup and runner.phase is :starting | :ready }
}

spec fn needs_start(setup: Setup, fleet: Fleet, paused: Set<Setup>) -> Bool {
  not has_spare(fleet, setup) and not paused.has(setup)
}

spec fn is_in_turn(setup: Setup, place: Int, starts: [Setup]) -> Bool {
  starts.size <= place or is_started_by(setup, place, starts)
}

spec fn is_started_by(setup: Setup, place: Int, starts: [Setup]) -> Bool {
  any at, started in starts { at <= place and started == setup }
}

spec fn times_listed(spare: Map<Setup, Deque<RunnerId>>, id: RunnerId) -> Int {
  claim result >= 0

  spare.values().sum(ids => ids.items().count_of(id))
}

// `waiting` has the setup of each student in the queue, of whom the first `contestants` are in a
// contest. Setups in `paused` mustn't be started now. `for_contests` is the part of `targets` that
// comes first. `extra`, for trials and background work, is on top of `targets`, and comes before
// the rest of it. If `has_trial`, an overdue trial is in `waiting` instead, just after the
// contestants.
pub fn make(
  fleet: Fleet,
  waiting: [Setup],
  targets: Counts,
  paused: Set<Setup>,
  for_contests: Counts = Map(),
  extra: Counts = Map(),
  contestants: Size = 0,
  has_trial: Bool = false,
) -> Plan {
  proved require includes(targets, for_contests) and contestants <= waiting.size

  // A plan fits the budget, the open files and the limits on starts, and only evicts spare runners,
  // each once.
  claim fits(result.starts, fleet)
  claim every id: RunnerId { result.evictions.count_of(id) <= max_evictions(fleet, id) }

  // If there's no spare runner of a student's setup, only as many runners start before one that has
  // it as there are students ahead, however small the others are.
  claim every place, setup in waiting {
    if needs_start(setup, fleet, paused) { is_in_turn(setup, place, result.starts) }
  }

  // The first student's starts as soon as there's room for it.
  claim if waiting.first() is some(setup) and needs_start(setup, fleet, paused) {
    if has_room(fleet, setup) { result.starts.first() == setup }
  }

  // Once the students have their room, nothing evicts a runner that a contest's target needs.
  claim before Planner.evict_newest(evicting, setup) {
    if Planner.warm_up called { evicting.spare_count(setup) > count_for(for_contests, setup) }
  }

  // Nor does an overdue trial, or a student whose room it may have taken.
  claim before Planner.start(_, setup, kept) {
    if has_trial and not waiting[..contestants].has(setup) { includes(kept, for_contests) }
  }

  claim before Planner.take_from_practice(_, _) { not Planner.warm_up called }

  with_extra = combine(for_contests, extra)
  all = combine(targets, extra)
  allowed = starts_left(fleet, waiting, all, paused)
  var planner = Planner.new(fleet, for_contests, with_extra, all, allowed), unserved = List<Size>()
  for place, setup in waiting {
    invariant every i, later in unserved { i <= later < place }
    invariant every earlier in 0..place {
      if needs_start(waiting[earlier], fleet, paused) { unserved.has(earlier) }
    }

    has_runner = planner.set_aside(setup, is_practice: place >= contestants)
    if not has_runner { unserved.push(place) }
  }

  planner.evict_stale()
  planner.evict_until_free(Room {}, kept: Map())  // The budget may have been lowered.

  // Once one student's runner doesn't fit, nothing else starts. Otherwise a stream of small runners
  // could keep a large one out forever.
  var is_blocked = false
  for at, place in unserved {
    invariant planner.plan.starts.size <= at
    invariant every setup in waiting {
      if needs_start(setup, fleet, paused) {
        planner.may_start(setup) or planner.plan.starts.has(setup) or planner.is_short()
      }
    }

    invariant every i in 0..at {
      if needs_start(waiting[unserved[i]], fleet, paused) {
        is_started_by(waiting[unserved[i]], i, planner.plan.starts)
          or (planner.plan.starts.size <= i and (is_blocked or planner.is_short()))
      }
    }

    invariant if at == 0 { not is_blocked and planner.free == fleet.free_room() }

    invariant if at > 0 and needs_start(waiting[unserved[0]], fleet, paused) {
      if has_room(fleet, waiting[unserved[0]]) {
        planner.plan.starts.first() == waiting[unserved[0]]
      }
    }

    setup = waiting[place]
    if not planner.may_start(setup) { continue }
    if place < contestants and not is_blocked { planner.take_from_practice(setup) }
    kept = if has_trial and place >= contestants { for_contests } else { Map() }
    is_blocked = is_blocked or not planner.start(setup, kept)
    if is_blocked or planner.is_short() { planner.delay(place, setup, is_blocked) }
  }

  planner.warm_up(Map(), for_contests, is_blocked)
  planner.warm_up(for_contests, with_extra, is_blocked)
  planner.warm_up(with_extra, all, is_blocked)
  planner.plan
}

fn starts_left(
  fleet: Fleet,
  waiting: [Setup],
  wanted: Counts,
  paused: Set<Setup>,
) -> Map<Setup, Int> {
  claim every setup: Setup { (result.get(setup) else 0) <= fleet.starts_left(setup) }
  claim every setup in waiting {
    if needs_start(setup, fleet, paused) { (result.get(setup) else 0) > 0 }
  }

  var left = Map.of(wanted.keys(), setup => (setup, fleet.starts_left(setup)))
  for at, setup in waiting {
    invariant every known, count in left { count == fleet.starts_left(known) }
    invariant every earlier in waiting[..at] { left.has(earlier) }

    if not left.has(setup) { left[setup] = fleet.starts_left(setup) }
  }

  left.retain((setup, _) => not paused.has(setup))
  left
}

fn Planner.new(
  fleet: Fleet,
  for_contests: Counts,
  with_extra: Counts,
  all: Counts,
  take allowed: Map<Setup, Int>,
) -> Planner {
  proved require every setup: Setup { (allowed.get(setup) else 0) <= fleet.starts_left(setup) }
  claim identical(result.fleet, fleet) and identical(result.starts_left, allowed)

  var spare = Map<Setup, Deque<RunnerId>>(), stopping = Room {}
  ids = fleet.runners.keys().sorted()
  prove every id: RunnerId { ids.count_of(id) <= 1 }
  for at, id in ids {
    invariant every other: RunnerId {
      times_listed(spare, other) <= min(ids[..at].count_of(other), max_evictions(fleet, other))
    }

    runner = fleet.runners[id]
    if runner.is_spare() { spare.get_or_insert(runner.setup, Deque()).push_back(id) }
    if runner.phase is :stopping { stopping = stopping.plus(Room.of(runner.setup)) }
  }

  free = fleet.free_room()
  Planner {
    for_contests,
    with_extra,
    all,
    spare,
    starts_left: allowed,
    free,
    free_soon: free.plus(stopping),
    fleet: proof_only(fleet),
  }
}

fn Planner.set_aside(edit self, setup: Setup, is_practice: Bool) -> Bool {
  edit ids = @spare.get(setup) else return false
  id = ids.pop_front() else return false
  if is_practice { @promised.push(Promised { id, room: Room.of(setup) }) }
  true
}

fn Planner.spare_count(self, setup: Setup) -> Int { @spare.get(setup)?.size else 0 }

// How many more spare runners a setup has than it should. It's negative if some are missing.
fn Planner.surplus(self, setup: Setup, wanted: Counts) -> Int {
  @spare_count(setup) - (wanted.get(setup) else 0)
}

// Returns what will be free once the spare runners beyond `kept` have gone too.
fn Planner.room_within_reach(self, kept: Counts) -> Room {
  claim result.holds(@free_soon)

  var room = @free_soon
  for setup, _ in @spare {
    room = room.plus(Room.of(setup, max(@surplus(setup, kept), 0)))
  }

  room
}

fn Planner.evict_newest(edit self, setup: Setup) {
  proved require @spare_count(setup) > 0

  id = @spare[setup].pop_back() else panic("only a setup with a spare runner is chosen")
  @plan.evictions.push(id)
  @free_soon = @free_soon.plus(Room.of(setup))
}

// Evicts runners that are starting for practice students, the latest first, if a contestant's
// runner can't fit otherwise and then would.
fn Planner.take_from_practice(edit self, setup: Setup) {
  while not @promised.is_empty() and not @can_make_room(setup, kept: Map()) {
    var at_most = @room_within_reach(kept: Map())
    for runner in @promised { at_most = at_most.plus(runner.room) }
    if not at_most.holds(Room.of(setup)) { return }
    latest = @promised.pop() else panic("the list isn't empty")
    @plan.evictions.push(latest.id)
    @free_soon = @free_soon.plus(latest.room)
  }
}

fn Planner.evict_stale(edit self) {
  for setup in @spare.keys() {
    while not @all.has(setup) and @spare_count(setup) > 0 { @evict_newest(setup) }
  }
}

// Takes from the setup with the largest surplus each time. The extra runners go after practice's,
// and a contest's last.
fn Planner.evict_until_free(edit self, needed: Room, kept: Counts) {
  while not @free_soon.holds(needed) {
    candidates = @spare.keys().filter(setup => @surplus(setup, kept) > 0)
    chosen = candidates.max_by(
      setup => (
        @surplus(setup, @for_contests) > 0,
        @surplus(setup, @with_extra) > 0,
        @surplus(setup, @all),
      )
    )
    @evict_newest(chosen else return)
  }
}

fn Planner.may_start(self, setup: Setup) -> Bool { (@starts_left.get(setup) else 0) > 0 }

fn Planner.is_short(self) -> Bool { not @free.holds(Room {}) }

fn Planner.hold_back(edit self, setup: Setup) {
  @plan.held_back[setup] = @free.minus(Room.of(setup)).shortage()
}

fn Planner.delay(edit self, place: Size, setup: Setup, is_blocked: Bool) {
  if is_blocked {
    @hold_back(setup)
    @free = @free.minus(Room.of(setup))  // The students behind can't have this.
  }

  @plan.delayed.push((place, @free.shortage()))
}

fn Planner.can_make_room(self, setup: Setup, kept: Counts) -> Bool {
  @room_within_reach(kept).holds(Room.of(setup))
}

// Starts a runner, or else holds the room for it until the runners in its way have stopped.
// Returns false, and evicts nothing, if evicting the spare ones beyond `kept` wouldn't be enough.
fn Planner.start(edit self, setup: Setup, kept: Counts) -> Bool {
  proved require @may_start(setup)
  claim before Planner.evict_newest(planner, evicted) {
    planner.spare_count(evicted) > count_for(kept, evicted)
  }

  claim @free == if result { (old @free).minus(Room.of(setup)) } else { old @free }
  claim every other: Setup {
    (result and other == setup) or @may_start(other) == (old self).may_start(other)
  }

  claim @plan.starts
    == if result and not @is_short() { old @plan.starts + [setup] } else { old @plan.starts }
  claim if (old @free).holds(Room.of(setup)) { result }

  if not @can_make_room(setup, kept) { return false }
  needed = Room.of(setup)
  @evict_until_free(needed, kept)
  @free_soon = @free_soon.minus(needed)
  @free = @free.minus(needed)
  @starts_left[setup] -= 1
  if @is_short() { @plan.held_back[setup] = @free.shortage() } else { @plan.starts.push(setup) }
  true
}

// Setups that have fewer than `wanted` take turns, apart from the runners in `planned`. They only
// evict those beyond `wanted`, since two of them would otherwise keep evicting each other's.
fn Planner.warm_up(edit self, planned: Counts, wanted: Counts, is_blocked: Bool) {
  claim before Planner.evict_newest(planner, setup) {
    planner.spare_count(setup) > count_for(wanted, setup)
  }

  claim (old @plan.starts).is_prefix_of(@plan.starts) and (old @free).holds(@free)
  claim if is_blocked or old @is_short() { @plan.starts == old @plan.starts }

  var short = wanted.keys().filter(setup => @surplus(setup, wanted) < 0)
  var turn = 0
  while not short.is_empty() {
    for setup in replace(edit short, []) {
      if not @may_start(setup) { continue }
      is_missing = turn >= max(@spare_count(setup), planned.get(setup) else 0)
      if is_missing and (is_blocked or not @start(setup, kept: wanted)) {
        @hold_back(setup)
      } else if turn + 1 < wanted[setup] {
        short.push(setup)
      }
    }

    turn += 1
  }
}
