import ./fleet { Phase }

const small = Setup { language: "python", version: "3", command: ["py"], memory_mb: 100 }
const large = Setup { language: "java", version: "21", command: ["java"], memory_mb: 300 }

// The runners' ids count from 1.
fn fleet_of(budget_mb: u16, runners: [(Setup, Phase)], free_slots: Size = 1000) -> Fleet {
  var fleet = Fleet.new(1_000_000, runners.size + free_slots)
  for (setup, phase) in runners {
    id = fleet.start(setup, 0s)?.id else panic("there's room")
    if phase is :ready | :in_use { expect fleet.mark_ready(id) }
    if phase is :in_use { expect fleet.hand_out(id, setup) is not none }
    if phase is :stopping { expect fleet.evict(id) is not none }
  }

  fleet.set_budget(budget_mb)
  fleet
}

fn counts(of_small: Size, of_large: Size) -> Counts {
  Map.of_pairs([(small, of_small), (large, of_large)])
}

fn for_memory(setups: [Setup]) -> Map<Setup, Shortage> {
  Map.of(setups, setup => (setup, Shortage.memory))
}

test "a waiting student gets a start, unless a runner is already on its way" {
  fleet = fleet_of(1000, [(small, :starting)])
  expect make(fleet, [small], counts(0, 0), Set()) == Plan {}
  expect make(fleet, [small, large, small], counts(0, 0), Set()) == Plan { starts: [large, small] }
}

test "setups take turns to warm up, and the one with fewer runners goes first" {
  expect make(fleet_of(1000, []), [], counts(3, 2), Set()).starts
    == [small, large, small, large, small]
  expect make(fleet_of(1000, [(small, :ready)]), [], counts(2, 1), Set()).starts == [large, small]
}

test "a waiting student evicts warm runners, and starts only once they have stopped" {
  warm = fleet_of(400, [(small, :ready), (small, :ready), (small, :ready)])
  expect make(warm, [large], counts(3, 0), Set())
    == Plan { evictions: [3, 2], held_back: for_memory([large, small]), delayed: [(0, :memory)] }

  stopping = fleet_of(400, [(small, :ready), (small, :stopping)])
  expect make(stopping, [large], counts(3, 0), Set())
    == Plan { held_back: for_memory([large, small]), delayed: [(0, :memory)] }
  expect make(fleet_of(400, [(small, :ready)]), [large], counts(3, 0), Set()).starts == [large]
}

test "nothing starts past a student whose runner doesn't fit, and nothing is evicted in vain" {
  fleet = fleet_of(400, [(small, :in_use), (small, :in_use), (small, :ready)])
  expect make(fleet, [large, small, small], counts(1, 0), Set())
    == Plan { held_back: for_memory([large, small]), delayed: [(0, :memory), (2, :memory)] }
}

test "warming up evicts only what's beyond a target" {
  fleet = fleet_of(400, [(small, :in_use), (large, :ready)])
  expect make(fleet, [], counts(1, 1), Set()) == Plan { held_back: for_memory([small]) }
  expect make(fleet, [], counts(1, 0), Set()).evictions == [2]
}

test "a student, or a contest that's warming up, evicts practice runners before a contest's" {
  fleet = fleet_of(400, [(small, :ready), (large, :ready)])
  expect make(fleet, [], counts(2, 1), Set(), counts(2, 0)).evictions == [2]
  expect make(fleet, [], counts(2, 1), Set(), counts(1, 0)).evictions == []
  other = Setup { ..small, version: "4" }
  expect make(fleet, [other], counts(1, 4), Set(), counts(1, 0)).evictions == [2]
}

test "a contestant evicts runners that are starting for practice, but only if that's what it takes" {
  fleet = fleet_of(400, [(small, :starting), (small, :starting), (small, :starting)])
  expect make(fleet, [large, small], counts(3, 0), Set(), contestants: 1).evictions == [3, 2]
  queue = [large, small, small]
  expect make(fleet, queue, counts(3, 0), Set(), contestants: 1).evictions == [2, 3]
  expect make(fleet, queue, counts(3, 0), Set(), contestants: each(0, 3)).evictions == []

  busy = fleet_of(300, [(small, :in_use), (small, :starting)])
  expect make(busy, queue, counts(0, 0), Set(), contestants: 1).evictions == []
  few_files = fleet_of(1000, [(small, :starting), (small, :starting)], free_slots: 0)
  expect make(few_files, queue, counts(0, 0), Set(), contestants: 1).evictions == [2]
}

test "runners start for students, then contests, then background work, and then practice" {
  other = Setup { ..small, version: "4" }
  plan =
    make(fleet_of(2000, []), [large], counts(2, 1), Set(), counts(1, 0), Map.of_pairs([(other, 1)]))
  expect plan.starts == [large, small, other, large, small]
}

test "a stale runner is evicted, unless it's in use or a student is waiting for it" {
  fleet = fleet_of(1000, [(small, :in_use), (small, :starting), (small, :starting)])
  expect make(fleet, [small], Map(), Set()) == Plan { evictions: [3] }
}

test "a lower budget evicts spare runners until the rest fit" {
  fleet = fleet_of(200, [(small, :in_use), (small, :ready), (small, :ready)])
  expect make(fleet, [], counts(0, 0), Set()) == Plan { evictions: [3] }
}

test "a paused setup isn't started, and holds nobody up" {
  expect make(fleet_of(300, []), [large, small], counts(0, 1), Set.of([large]))
    == Plan { starts: [small] }
}

type Budget = u16 where 300 <= it <= 1500
type Few = Int where 0 <= it <= 4

test "the fleet accepts every plan" (
  budget_mb: Budget,
  runners: List<(Bool, Phase)>,
  waiting: List<Bool>,
  of_small: Few,
  of_large: Few,
  reserved: [Few; 2],
  rejudges: [Few; 2],
  free_slots: Few?,
  max_starting: Few?,
) {
  for_contests = counts(min(reserved[0], of_small), min(reserved[1], of_large))
  existing = runners.map(((is_large, phase)) => (sized(is_large), phase))
  var fleet = fleet_of(budget_mb, existing, free_slots else 1000)
  if max_starting is some(limit) { fleet.set_max_starting(limit + 1) }
  turns = counts(rejudges[0], rejudges[1])
  plan = make(fleet, waiting.map(sized), counts(of_small, of_large), Set(), for_contests, turns)
  for id in plan.evictions { expect fleet.evict(id) is not none }
  for setup in plan.starts { expect fleet.start(setup, 0s) is not none }

  // A plan is complete, so a second one has nothing to add.
  again = make(fleet, waiting.map(sized), counts(of_small, of_large), Set(), for_contests, turns)
  expect again.starts.is_empty() and again.evictions.is_empty()
}

fn sized(is_large: Bool) -> Setup {
  if is_large { large } else { small }
}

test "a student who waits for their setup's limit evicts nothing, and isn't delayed for room" {
  var fleet = fleet_of(500, [(large, :ready), (small, :starting)])
  fleet.set_max_starting(2)
  expect make(fleet, [small, small, small], counts(3, 1), Set()) == Plan { starts: [small] }

  // Those below the limit still wait for room, and so do all behind them.
  fleet.set_budget(400)
  expect make(fleet, [small, small, small], counts(0, 0), Set()).delayed == [(1, :memory)]
  var busy = fleet_of(300, [(large, :in_use)])
  busy.set_max_starting(1)
  expect make(busy, [small, small], counts(0, 0), Set()).delayed == [(0, :memory), (1, :memory)]
}

test "neither an overdue trial nor a student behind it evicts a contest's runner" {
  trial = Setup { ..large, version: "22" }
  fleet = fleet_of(400, [(small, :ready), (small, :ready)])
  expect make(fleet, [trial], counts(2, 0), Set(), counts(1, 0), has_trial: true).evictions == [2]
  expect make(fleet, [trial], counts(2, 0), Set(), counts(2, 0), has_trial: true).evictions == []

  begun = fleet_of(600, [(small, :ready), (trial, :starting)])
  expect make(begun, [trial, large], counts(1, 0), Set(), counts(1, 0), has_trial: true).evictions
    == []
}
