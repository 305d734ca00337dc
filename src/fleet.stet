// The record of every runner that exists, and the only code that can change it. Other modules
// decide what to start, hand out and evict, and this one refuses whatever would break a rule.
import ./config { Limit, Megabytes, Percent, Setup }
import ./room { Room }

pub type RunnerId = Size
pub type Phase = starting | ready | in_use | stopping

pub data Runner {
  setup: Setup,
  phase: Phase,
  launched: Duration,           // the worker's uptime when it started the runner
  is_background: Bool = false,  // whether it has been handed to background work
}

// A spare runner is one that could still be given a submission.
pub fn Runner.is_spare(self) -> Bool { @phase is :starting | :ready }

// Permission to start a runner's process, to give it a submission, or to stop it. Only a Fleet
// makes these, and each can be used once, so the processes can't get ahead of the record.
pub unique type Reservation { pub readonly id: RunnerId, pub readonly setup: Setup }
pub unique type Lease { pub readonly id: RunnerId }
pub unique type Dismissal { pub readonly id: RunnerId }

pub type Fleet {
  pub readonly budget_mb: Megabytes,
  pub readonly max_runners: Size,  // as many as the limit on open files allows
  pub readonly background_percent: Percent,
  pub readonly max_starting: Limit,
  pub readonly used_mb: Int = 0,
  pub readonly background: Room = Room {},  // what background work holds
  pub readonly runners: Map<RunnerId, Runner> = Map(),
  // A ready runner that dies doesn't count here. history.stet compares the records of failures.
  start_failed_since_ready: Set<Setup> = Set(),
  next_id: RunnerId = 1,
  handed_out: ProofOnly<List<RunnerId>> = proof_only([]),
}
  // Every runner counts, whatever its phase.
  claim @used_mb == @runners.values().sum(runner => Int(runner.setup.memory_mb))

  // Memory only grows within the budget. It can be above a budget that was just lowered.
  claim every method { @used_mb <= @budget_mb or @used_mb <= old @used_mb }

  claim every method except [set_budget] { @budget_mb == old @budget_mb }

  // The open files hold every runner, whatever its phase.
  claim @runners.size <= @max_runners
  claim every method { @max_runners == old @max_runners }

  // No runner is started while its setup is at its limit. It can be above one that was lowered.
  claim every method {
    every setup: Setup {
      @starting_count(setup) <= max((old self).starting_count(setup), (old self).start_limit(setup))
    }
  }

  claim every method except [set_max_starting] { @max_starting == old @max_starting }

  // A setup's limit is one from a failed start until one of its runners is ready.
  claim every method except [time_out, remove, mark_ready] {
    identical(@start_failed_since_ready, old @start_failed_since_ready)
  }

  // A background runner counts from being handed out until its process ends.
  claim @background.mb == @runners.values()
    .sum(runner => if runner.is_background { Int(runner.setup.memory_mb) } else { 0 })
  claim @background.slots == @runners.values().count(runner => runner.is_background)
  claim every _, runner in @runners {
    if runner.is_background { runner.phase is :in_use | :stopping }
  }
  claim every method except [remove] {
    every id, runner in old @runners {
      if runner.is_background { @runners.get(id) is some(now) and now.is_background }
    }
  }

  // Background work only grows within its share, or to one runner.
  claim every method {
    (old @background).holds(@background)
      or @background.slots == 1
      or (@background.mb * 100 <= @budget_mb * @background_percent
        and @background.slots * 100 <= @max_runners * @background_percent)
  }

  claim every method except [set_background_percent] {
    @background_percent == old @background_percent
  }

  // An id is never reused, and a runner that was handed out is never spare again.
  claim every id, _ in @runners { id < @next_id }
  claim every id in @handed_out {
    id < @next_id and if @runners.get(id) is some(runner) { runner.phase is :in_use | :stopping }
  }
  claim every method {
    every id in old @handed_out { @handed_out.has(id) }
  }

  // A runner stays in use until its caller leaves or its process ends.
  claim every method except [abandon, remove] {
    every id, runner in old @runners {
      if runner.phase is :in_use { @runners.get(id) == runner }
    }
  }

  // A runner keeps its setup, and its memory, until its process ends.
  claim every method except [remove] {
    every id, runner in old @runners { @runners.get(id) is some(now) and now.setup == runner.setup }
  }

// Every runner is still there with its setup, and those that were in use still are.
pub spec fn keeps_runners(was: Fleet, now: Fleet) -> Bool {
  every id, runner in was.runners {
    now.runners.get(id) is some(kept)
      and kept.setup == runner.setup
      and if runner.phase is :in_use { kept.phase is :in_use }
  }
}

pub spec fn Fleet.ready_count(self, setup: Setup) -> Int {
  @runners.values().count(runner => runner.phase is :ready and runner.setup == setup)
}

spec fn Fleet.is_starting(self, id: RunnerId, setup: Setup) -> Bool {
  @runners.get(id) is some(runner) and runner.phase is :starting and runner.setup == setup
}

pub fn Fleet.spare_count(self, setup: Setup) -> Int {
  @runners.count((_, runner) => runner.is_spare() and runner.setup == setup)
}

fn Fleet.starting_count(self, setup: Setup) -> Int {
  @runners.count((_, runner) => runner.phase is :starting and runner.setup == setup)
}

fn Fleet.start_limit(self, setup: Setup) -> Limit {
  if @start_failed_since_ready.has(setup) { 1 } else { @max_starting }
}

// Returns how many more runners of this setup may be started for now.
pub fn Fleet.starts_left(self, setup: Setup) -> Int {
  max(@start_limit(setup) - @starting_count(setup), 0)
}

pub fn Fleet.new(
  budget_mb: Megabytes,
  max_runners: Size,
  background_percent: Percent = 100,
  max_starting: Limit = Int.max_value(),
) -> Fleet {
  Fleet { budget_mb, max_runners, background_percent, max_starting }
}

pub fn Fleet.set_budget(edit self, budget_mb: Megabytes) { @budget_mb = budget_mb }

pub fn Fleet.set_background_percent(edit self, percent: Percent) { @background_percent = percent }

pub fn Fleet.set_max_starting(edit self, limit: Limit) { @max_starting = limit }

pub fn Fleet.total_room(self) -> Room { Room { mb: @budget_mb, slots: @max_runners } }

pub fn Fleet.free_room(self) -> Room {
  @total_room().minus(Room { mb: @used_mb, slots: @runners.size })
}

pub fn Fleet.room_in_use(self) -> Room {
  var room = Room {}
  for _, runner in @runners {
    if runner.phase is :in_use { room = room.plus(Room.of(runner.setup)) }
  }

  room
}

pub fn Fleet.background_share(self) -> Room { @total_room().part(@background_percent) }

// Whether background work that has `held` may have a runner of this setup too.
pub fn Fleet.share_allows(self, held: Room, setup: Setup) -> Bool {
  held.slots == 0 or @background_share().holds(held.plus(Room.of(setup)))
}

pub fn Fleet.phase(self, id: RunnerId) -> Phase? { @runners.get(id)?.phase }

pub fn Fleet.has_ready(self, setup: Setup) -> Bool {
  claim result == (@ready_count(setup) > 0)

  @runners.any((_, runner) => runner.phase is :ready and runner.setup == setup)
}

// Reserves the memory and the open files for a new runner, if it fits and its setup is below its
// limit.
pub fn Fleet.start(edit self, setup: Setup, launched: Duration) -> Reservation? {
  claim (result is not none)
    == (old @used_mb + setup.memory_mb <= @budget_mb
      and old @runners.size < @max_runners
      and (old self).starts_left(setup) > 0)
  claim if result is some(new) {
    new.setup == setup
      and not (old @runners).has(new.id)
      and @runners.get(new.id) == Runner { setup, phase: :starting, launched }
  }

  if @used_mb + setup.memory_mb > @budget_mb or @runners.size >= @max_runners { return none }
  if @starts_left(setup) == 0 { return none }
  id = @next_id
  @next_id += 1
  @runners[id] = Runner { setup, phase: :starting, launched }
  @used_mb += setup.memory_mb
  Reservation { id, setup }
}

// Returns false for a runner that isn't starting, such as one that was evicted meanwhile.
pub fn Fleet.mark_ready(edit self, id: RunnerId) -> Bool {
  claim result == (old @phase(id) == :starting)
  claim every setup: Setup {
    @start_failed_since_ready.has(setup)
      == ((old @start_failed_since_ready).has(setup) and not (old self).is_starting(id, setup))
  }

  if @phase(id) != :starting { return false }
  @runners[id].phase = :ready
  _ = @start_failed_since_ready.swap_remove(@runners[id].setup)
  true
}

// Puts a runner in use, if it's ready and has the setup that the submission is due. For
// background work, the share has to allow it too.
pub fn Fleet.hand_out(edit self, id: RunnerId, due: Setup, is_background: Bool = false) -> Lease? {
  claim (result is not none)
    == ((old @runners).get(id) is some(was)
      and was.phase is :ready
      and was.setup == due
      and (not is_background or (old self).share_allows(old @background, due)))
  claim if result is some(lease) {
    lease.id == id and @phase(id) == :in_use and @runners[id].is_background == is_background
  }

  claim every setup: Setup {
    @ready_count(setup) == (old self).ready_count(setup) - Int(result is not none and setup == due)
  }

  // No runner is handed out twice.
  claim if result is not none {
    not (old @handed_out).has(id) and @handed_out == old @handed_out + [id]
  }

  runner = try @runners.get(id)
  if runner.phase is not :ready or runner.setup != due { return none }
  if is_background {
    if not @share_allows(@background, due) { return none }
    @runners[id].is_background = true
    @background = @background.plus(Room.of(due))
  }

  @runners[id].phase = :in_use
  @handed_out = proof_only(@handed_out + [id])
  Lease { id }
}

// Begins to stop a spare runner.
pub fn Fleet.evict(edit self, id: RunnerId) -> Dismissal? {
  claim (result is not none) == (old @phase(id) is some(:starting | :ready))
  claim if result is some(dismissal) { dismissal.id == id and @phase(id) == :stopping }

  runner = try @runners.get(id)
  if not runner.is_spare() { return none }
  @runners[id].phase = :stopping
  Dismissal { id }
}

// Begins to stop a runner that has taken too long to start.
pub fn Fleet.time_out(edit self, id: RunnerId) -> Dismissal? {
  claim (result is not none) == (old @phase(id) == :starting)
  claim every setup: Setup {
    @start_failed_since_ready.has(setup)
      == ((old @start_failed_since_ready).has(setup) or (old self).is_starting(id, setup))
  }

  if @phase(id) != :starting { return none }
  @start_failed_since_ready.add(@runners[id].setup)
  @evict(id)
}

// Begins to stop a runner whose caller no longer wants its result.
pub fn Fleet.abandon(edit self, id: RunnerId) -> Dismissal? {
  claim if result is some(dismissal) { dismissal.id == id and @phase(id) == :stopping }
  claim every other: RunnerId {
    other == id or @runners.get(other) == (old @runners).get(other)
  }

  if @phase(id) != :in_use { return none }
  @runners[id].phase = :stopping
  Dismissal { id }
}

// Frees the memory and the open files of a runner whose process has ended.
pub fn Fleet.remove(edit self, id: RunnerId) -> Runner? {
  claim result == (old @runners).get(id) and not @runners.has(id)
  claim every other: RunnerId {
    other == id or @runners.get(other) == (old @runners).get(other)
  }

  claim every setup: Setup {
    @start_failed_since_ready.has(setup)
      == ((old @start_failed_since_ready).has(setup) or (old self).is_starting(id, setup))
  }

  runner = try @runners.swap_remove(id)
  if runner.phase is :starting { @start_failed_since_ready.add(runner.setup) }
  @used_mb -= runner.setup.memory_mb
  if runner.is_background { @background = @background.minus(Room.of(runner.setup)) }
  runner
}
