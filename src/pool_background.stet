// Which background requests have their turn, and what it takes to get each a runner.
part of pool

// `by_setup` counts from each setup's first request, and `room_left` is for whatever comes after.
data BackgroundTurns { by_setup: Counts, room_left: Room }

// Returns none if no request has its turn. Turns stop at the first request that doesn't fit, so
// that small ones can't keep a large one out.
fn Pool.background_turns(
  self,
  for_contests: Counts,
  trials: TrialTurns,
  targets: Counts,
  now: Now,
) -> BackgroundTurns? {
  if @place_for(:practice) == @queue.size { return none }
  var left = @room_for_background(for_contests, trials, now)
  var by_setup = Map<Setup, Size>(), held = @fleet.background
  for setup in @background_line(targets, now) {
    if not @fleet.share_allows(held, setup) or not left.holds(Room.of(setup)) { break }
    held = held.plus(Room.of(setup))
    left = left.minus(Room.of(setup))
    by_setup.get_or_insert(setup, 0) += 1
  }

  if by_setup.is_empty() { none } else { BackgroundTurns { by_setup, room_left: left } }
}

// Returns the setup of each background request that can get a runner for now. Those for which the
// limit on starts leaves none beyond the target go last, so that they hold up no others. They still
// need a turn, since the target may only be reached once it has shrunk.
fn Pool.background_line(self, targets: Counts, now: Now) -> List<Setup> {
  var stock = Map<Setup, Int>(), first = List<Setup>(), last = List<Setup>()
  for request in @queue {
    setup = @find_supply(request, edit stock, now) else continue
    if request.class is not :background { continue }
    if stock[setup] >= (targets.get(setup) else 0) {
      first.push(setup)
    } else if not @is_paused(setup, now) {
      last.push(setup)
    }
  }

  first + last
}

// The `needed` ones let one request at a time run, and the rest let all that have their turn.
data StandIns { needed: Counts = Map(), optional: Counts = Map() }

// While students keep coming, as many of a setup's spare runners are still starting as they take in
// one startup time. It takes that many more to have any ready beyond the target.
fn Pool.stand_ins_for(self, turns: Counts, now: Now) -> StandIns {
  var taken = Map<Setup, Size>(), stand_ins = StandIns {}
  for need, demand in @demands {
    setup = @due(need) catch _ { continue }
    if turns.has(setup) {
      taken.get_or_insert(setup, 0) += demand.latest(now.uptime, @startup(setup))
    }
  }

  // The runners for the later turns stand in for the first one's too.
  for setup, count in taken {
    optional = min(count, turns[setup] - 1)
    stand_ins.optional[setup] = optional
    stand_ins.needed[setup] = count - optional
  }

  stand_ins
}
