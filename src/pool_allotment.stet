// Who gets memory and open files, in README.md's order:
//
//   1. waiting contestants
//   2. one overdue trial
//   3. waiting practice
//   4. contests' warm runners
//   5. new trials
//   6. background work, within its share
//   7. trials that have failed
//   8. practice's warm runners
//
// The first three stand in the plan's line, and evict spare runners if they have to. This file says
// how many runners the rest should have, and pool_room.stet says what room each may count on.
part of pool

data Allotment {
  overdue_trial: Setup? = none,
  // How many spare runners each setup should have, and how many of those are for contests.
  targets: Counts = Map(),
  for_contests: Counts = Map(),
  // One runner for each other trial that has its turn, on top of the targets.
  for_trials: Counts = Map(),
  // How many of the background requests for each setup have their turn, counting from the first.
  for_background: Counts = Map(),
  // More runners for those setups, to stand in for the ones that students keep taking.
  stand_ins: Counts = Map(),
  // The setups whose targets have shrunk for background work, and what they lack.
  shrunk: Map<Setup, Shortage> = Map(),
}

pub fn Pool.targets(self, now: Now) -> Counts { @allot(now).targets }

fn Pool.allot(self, now: Now) -> Allotment {
  // Contests get their part of the whole pool, whatever background work there is.
  claim counts.includes(result.targets, result.for_contests)
  claim @is_closing
    or identical(result.for_contests, @fleet.total_room().divide(@wanted_for_contests(now)))

  if @is_closing { return Allotment {} }
  for_contests = @fleet.total_room().divide(@wanted_for_contests(now))
  trials = @trial_turns(for_contests, now)
  wanted = @wanted_for_practice(now)

  // Unless a background request has its turn, practice only gives up what background work holds.
  var unused = @room_for_practice(for_contests)
  usual_targets = combine(for_contests, unused.grant(wanted))
  turns = @background_turns(for_contests, trials, usual_targets, now) else {
    has_background = @fleet.background.slots > 0
    return Allotment {
      overdue_trial: trials.overdue,
      targets: usual_targets,
      for_contests,
      for_trials: combine(trials.new, trials.failed),
      shrunk: if has_background {
        @shrunk(usual_targets, for_contests, wanted, unused)
      } else {
        Map()
      },
    }
  }

  // A background request only gets a runner beyond its setup's target. So until it has, all that
  // comes after it has to fit in the room that it leaves, or the target might never be reached.
  var left = copy turns.room_left
  stand_ins = @stand_ins_for(turns.by_setup, now)
  needed_stand_ins = left.grant(stand_ins.needed)
  for_failed_trials = left.grant(trials.failed)
  targets = combine(for_contests, left.grant(wanted))
  Allotment {
    overdue_trial: trials.overdue,
    targets,
    for_contests,
    for_trials: combine(trials.new, for_failed_trials),
    for_background: turns.by_setup,
    stand_ins: combine(needed_stand_ins, left.divide(stand_ins.optional)),
    shrunk: @shrunk(targets, for_contests, wanted, unused: left),
  }
}

// Finds the targets that would be higher with no background work. `unused` is the room they leave.
fn Pool.shrunk(
  self,
  targets: Counts,
  for_contests: Counts,
  wanted_for_practice: Counts,
  unused: Room,
) -> Map<Setup, Shortage> {
  var shrunk = Map<Setup, Shortage>()
  for setup, full in combine(for_contests, @room_beside(for_contests).divide(wanted_for_practice)) {
    if targets[setup] < full { shrunk[setup] = unused.minus(Room.of(setup)).shortage() }
  }

  shrunk
}
