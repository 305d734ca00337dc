// Shares out the room between contests' warm runners, trials, background work and practice's warm
// runners.
part of pool

data Allotment {
  // How many spare runners each setup should have, and how many of those are for contests.
  targets: Counts = Map(),
  for_contests: Counts = Map(),
  // The trial that gets its room as a student does, if there is one.
  overdue: Counts = Map(),
  // One runner for each other trial that has its turn, on top of the targets.
  for_trials: Counts = Map(),
  // How many of the background requests for each setup have their turn, counting from the first.
  for_background: Counts = Map(),
  // More runners for those setups, to stand in for the ones that students keep taking.
  stand_ins: Counts = Map(),
  // The setups whose targets have shrunk for background work, and what they lack.
  shrunk: Map<Setup, Shortage> = Map(),
}

pub fn Pool.targets(self, now: Now) -> Counts { @allot(now).targets }

fn Pool.allot(self, now: Now) -> Allotment {
  // Contests get their part of the whole pool, whatever background work there is.
  claim counts.includes(result.targets, result.for_contests)
  claim @is_closing
    or identical(result.for_contests, @fleet.total_room().divide(@wanted_for_contests(now)))

  if @is_closing { return Allotment {} }
  room = @fleet.total_room()
  for_contests = room.divide(@wanted_for_contests(now))
  for_practice = @wanted_for_practice(now)
  var left = room.minus(@fleet.background)
  var targets = left.divide_rest(for_contests, for_practice)
  TrialTurns { overdue, before_background, after_background } = @trial_turns(for_contests, now)
  var for_trials = combine(before_background, after_background)
  ahead = combine(for_contests, combine(overdue, before_background))
  for_background = @background_turns(ahead, targets, now)

  // A background request only gets a runner beyond its setup's target. So until it has, the targets
  // have to fit beside the students' submissions, the stand-ins that it needs and the trials too.
  var stand_ins = Map<Setup, Size>()
  if not for_background.is_empty() {
    left = @room_after_students(now).minus(Room.of_all(combine(overdue, for_background)))
    beside_contests = left.minus(Room.of_all(for_contests))
    StandIns { needed, optional } = @stand_ins_for(for_background, now)
    stand_ins = beside_contests.minus(Room.of_all(before_background)).divide(needed)
    for_trials =
      beside_contests.minus(Room.of_all(stand_ins)).divide_rest(before_background, after_background)
    left = left.minus(Room.of_all(combine(stand_ins, for_trials)))
    targets = left.divide_rest(for_contests, for_practice)
    stand_ins = combine(stand_ins, left.minus(Room.of_all(targets)).divide(optional))
  }

  var shrunk = Map<Setup, Shortage>()
  if left != room {
    unused = left.minus(Room.of_all(targets))
    for setup, usual in room.divide_rest(for_contests, for_practice) {
      if targets[setup] < usual { shrunk[setup] = unused.minus(Room.of(setup)).shortage() }
    }
  }

  Allotment { targets, for_contests, overdue, for_trials, for_background, stand_ins, shrunk }
}

// The `needed` ones let one request at a time run, and the rest let all that have their turn.
data StandIns { needed: Counts = Map(), optional: Counts = Map() }

// While students keep coming, as many of a setup's spare runners are still starting as they take in
// one startup time. It takes that many more to have any ready beyond the target.
fn Pool.stand_ins_for(self, turns: Counts, now: Now) -> StandIns {
  var taken = Map<Setup, Size>(), stand_ins = StandIns {}
  for need, demand in @demands {
    setup = @due(need) catch _ { continue }
    if turns.has(setup) {
      taken.get_or_insert(setup, 0) += demand.latest(now.uptime, @startup(setup))
    }
  }

  // The runners for the later turns stand in for the first one's too.
  for setup, count in taken {
    optional = min(count, turns[setup] - 1)
    stand_ins.optional[setup] = optional
    stand_ins.needed[setup] = count - optional
  }

  stand_ins
}

fn Pool.room_not_in_use(self) -> Room {
  var left = @fleet.total_room()
  for _, runner in @fleet.runners {
    if runner.phase is :in_use { left = left.minus(Room.of(runner.setup)) }
  }

  left
}

// Returns what's left by the runners in use, and by the students who are about to get one.
fn Pool.room_after_students(self, now: Now) -> Room {
  var left = @room_not_in_use(), stock = Map<Setup, Int>()
  for request in @queue[..@place_for(:practice)] {
    if @find_supply(request, edit stock, now) is some(setup) { left = left.minus(Room.of(setup)) }
  }

  left
}

// Turns stop at the first request that doesn't fit, so that small ones can't keep a large one out.
fn Pool.background_turns(self, ahead: Counts, targets: Counts, now: Now) -> Counts {
  if @place_for(:practice) == @queue.size { return Map() }
  var left = @room_after_students(now).minus(Room.of_all(ahead))
  var turns = Map<Setup, Size>(), held = @fleet.background
  for setup in @background_line(targets, now) {
    if not @fleet.share_allows(held, setup) or not left.holds(Room.of(setup)) { break }
    held = held.plus(Room.of(setup))
    left = left.minus(Room.of(setup))
    turns.get_or_insert(setup, 0) += 1
  }

  turns
}

// Returns the setup of each background request that can get a runner for now. Those for which the
// limit on starts leaves none beyond the target go last, so that they hold up no others. They still
// need a turn, since the target may only be reached once it has shrunk.
fn Pool.background_line(self, targets: Counts, now: Now) -> List<Setup> {
  var stock = Map<Setup, Int>(), first = List<Setup>(), last = List<Setup>()
  for request in @queue {
    setup = @find_supply(request, edit stock, now) else continue
    if request.class is not :background { continue }
    if stock[setup] >= (targets.get(setup) else 0) {
      first.push(setup)
    } else if not @is_paused(setup, now) {
      last.push(setup)
    }
  }

  first + last
}

// Returns the request's setup, unless it can't get a runner for now. It then takes no room from the
// others. `stock` has what the requests ahead have left of the runners that are spare or may start.
fn Pool.find_supply(self, request: Request, edit stock: Map<Setup, Int>, now: Now) -> Setup? {
  setup = try request.due(@config)
  if @reason_to_give_up(request, setup, now) is not none { return none }
  edit left = stock.get_or_insert_by(setup, () => {
    @fleet.spare_count(setup) + if @is_paused(setup, now) { 0 } else { @fleet.starts_left(setup) }
  })

  if left == 0 { return none }
  left -= 1
  setup
}
