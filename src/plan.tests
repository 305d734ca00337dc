import ./fleet { Phase }

const small = Setup { language: "python", version: "3", command: ["py"], memory_mb: 100 }
const large = Setup { language: "java", version: "21", command: ["java"], memory_mb: 300 }

// The runners' ids count from 1.
fn fleet_of(budget_mb: u16, runners: [(Setup, Phase)], free_slots: Size = 1000) -> Fleet {
  var fleet = Fleet.new(1_000_000, runners.size + free_slots)
  for (setup, phase) in runners {
    id = fleet.start(setup, 0s)?.id else panic("there's room")
    if phase is :ready | :in_use { expect fleet.mark_ready(id) }
    if phase is :in_use { expect fleet.hand_out(id, setup) is not none }
    if phase is :stopping { expect fleet.evict(id) is not none }
  }

  fleet.set_budget(budget_mb)
  fleet
}

fn counts(of_small: Size, of_large: Size) -> Counts {
  Map.of_pairs([(small, of_small), (large, of_large)])
}

fn for_memory(setups: [Setup]) -> Map<Setup, Shortage> {
  Map.of(setups, setup => (setup, Shortage.memory))
}

test "a waiting student gets a start, unless a runner is already on its way" {
  fleet = fleet_of(1000, [(small, :starting)])
  expect make(fleet, Line { practice: [small] }, counts(0, 0), Set()) == Plan {}
  expect make(fleet, Line { practice: [small, large, small] }, counts(0, 0), Set())
    == Plan { starts: [large, small] }
}

test "setups take turns to warm up, and the one with fewer runners goes first" {
  expect make(fleet_of(1000, []), Line {}, counts(3, 2), Set()).starts
    == [small, large, small, large, small]
  expect make(fleet_of(1000, [(small, :ready)]), Line {}, counts(2, 1), Set()).starts
    == [large, small]
}

test "a waiting student evicts warm runners, and starts only once they have stopped" {
  warm = fleet_of(400, [(small, :ready), (small, :ready), (small, :ready)])
  expect make(warm, Line { practice: [large] }, counts(3, 0), Set())
    == Plan { evictions: [3, 2], held_back: for_memory([large, small]), delayed: [(0, :memory)] }

  stopping = fleet_of(400, [(small, :ready), (small, :stopping)])
  expect make(stopping, Line { practice: [large] }, counts(3, 0), Set())
    == Plan { held_back: for_memory([large, small]), delayed: [(0, :memory)] }
  expect make(
    fleet_of(400, [(small, :ready)]),
    Line { practice: [large] },
    counts(3, 0),
    Set(),
  ).starts == [large]
}

test "nothing starts past a student whose runner doesn't fit, and nothing is evicted in vain" {
  fleet = fleet_of(400, [(small, :in_use), (small, :in_use), (small, :ready)])
  expect make(fleet, Line { practice: [large, small, small] }, counts(1, 0), Set())
    == Plan { held_back: for_memory([large, small]), delayed: [(0, :memory), (2, :memory)] }
}

test "warming up evicts only what's beyond a target" {
  fleet = fleet_of(400, [(small, :in_use), (large, :ready)])
  expect make(fleet, Line {}, counts(1, 1), Set()) == Plan { held_back: for_memory([small]) }
  expect make(fleet, Line {}, counts(1, 0), Set()).evictions == [2]
}

test "a student, or a contest that's warming up, evicts practice runners before a contest's" {
  fleet = fleet_of(400, [(small, :ready), (large, :ready)])
  expect make(fleet, Line {}, counts(2, 1), Set(), counts(2, 0)).evictions == [2]
  expect make(fleet, Line {}, counts(2, 1), Set(), counts(1, 0)).evictions == []
  other = Setup { ..small, version: "4" }
  expect make(fleet, Line { practice: [other] }, counts(1, 4), Set(), counts(1, 0)).evictions == [2]
}

test "a contestant evicts runners that are starting for practice, but only if that's what it takes" {
  fleet = fleet_of(400, [(small, :starting), (small, :starting), (small, :starting)])
  short_line = Line { contestants: [large], practice: [small] }
  expect make(fleet, short_line, counts(3, 0), Set()).evictions == [3, 2]
  queue = [large, small, small]
  line = Line { contestants: queue[..1], practice: queue[1..] }
  expect make(fleet, line, counts(3, 0), Set()).evictions == [2, 3]
  one_class = if each(true, false) { Line { practice: queue } } else { Line { contestants: queue } }
  expect make(fleet, one_class, counts(3, 0), Set()).evictions == []

  busy = fleet_of(300, [(small, :in_use), (small, :starting)])
  expect make(busy, line, counts(0, 0), Set()).evictions == []
  few_files = fleet_of(1000, [(small, :starting), (small, :starting)], free_slots: 0)
  expect make(few_files, line, counts(0, 0), Set()).evictions == [2]
}

test "runners start for students, then contests, then background work, and then practice" {
  other = Setup { ..small, version: "4" }
  plan = make(
    fleet_of(2000, []),
    Line { practice: [large] },
    counts(2, 1),
    Set(),
    counts(1, 0),
    Map.of_pairs([(other, 1)]),
  )
  expect plan.starts == [large, small, other, large, small]
}

test "a stale runner is evicted, unless it's in use or a student is waiting for it" {
  fleet = fleet_of(1000, [(small, :in_use), (small, :starting), (small, :starting)])
  expect make(fleet, Line { practice: [small] }, Map(), Set()) == Plan { evictions: [3] }
}

test "a lower budget evicts spare runners until the rest fit" {
  fleet = fleet_of(200, [(small, :in_use), (small, :ready), (small, :ready)])
  expect make(fleet, Line {}, counts(0, 0), Set()) == Plan { evictions: [3] }
}

test "a paused setup isn't started, and holds nobody up" {
  expect make(fleet_of(300, []), Line { practice: [large, small] }, counts(0, 1), Set.of([large]))
    == Plan { starts: [small] }
}

type Budget = u16 where 300 <= it <= 1500
type Few = Int where 0 <= it <= 4

test "the fleet accepts every plan" (
  budget_mb: Budget,
  runners: List<(Bool, Phase)>,
  waiting: List<Bool>,
  of_small: Few,
  of_large: Few,
  reserved: [Few; 2],
  rejudges: [Few; 2],
  free_slots: Few?,
  max_starting: Few?,
) {
  for_contests = counts(min(reserved[0], of_small), min(reserved[1], of_large))
  existing = runners.map(((is_large, phase)) => (sized(is_large), phase))
  var fleet = fleet_of(budget_mb, existing, free_slots else 1000)
  if max_starting is some(limit) { fleet.set_max_starting(limit + 1) }
  students = waiting.map(sized)
  line = Line { practice: students }
  turns = counts(rejudges[0], rejudges[1])
  plan = make(fleet, line, counts(of_small, of_large), Set(), for_contests, turns)
  for id in plan.evictions { expect fleet.evict(id) is not none }
  for setup in plan.starts { expect fleet.start(setup, 0s) is not none }

  // A plan is complete, so a second one has nothing to add.
  again = make(fleet, line, counts(of_small, of_large), Set(), for_contests, turns)
  expect again.starts.is_empty() and again.evictions.is_empty()
}

fn sized(is_large: Bool) -> Setup {
  if is_large { large } else { small }
}

test "a student who waits for their setup's limit evicts nothing, and isn't delayed for room" {
  var fleet = fleet_of(500, [(large, :ready), (small, :starting)])
  fleet.set_max_starting(2)
  expect make(fleet, Line { practice: [small, small, small] }, counts(3, 1), Set())
    == Plan { starts: [small] }

  // Those below the limit still wait for room, and so do all behind them.
  fleet.set_budget(400)
  expect make(fleet, Line { practice: [small, small, small] }, counts(0, 0), Set()).delayed
    == [(1, :memory)]
  var busy = fleet_of(300, [(large, :in_use)])
  busy.set_max_starting(1)
  expect make(busy, Line { practice: [small, small] }, counts(0, 0), Set()).delayed
    == [(0, :memory), (1, :memory)]
}

test "neither an overdue trial nor a student behind it evicts a contest's runner" {
  trial = Setup { ..large, version: "22" }
  alone = Line { overdue_trial: trial }
  fleet = fleet_of(400, [(small, :ready), (small, :ready)])
  expect make(fleet, alone, counts(2, 0), Set(), counts(1, 0)).evictions == [2]
  expect make(fleet, alone, counts(2, 0), Set(), counts(2, 0)).evictions == []

  begun = fleet_of(600, [(small, :ready), (trial, :starting)])
  followed = Line { overdue_trial: trial, practice: [large] }
  expect make(begun, followed, counts(1, 0), Set(), counts(1, 0)).evictions == []
}

test "a delay is under the student's place in the queue, which the overdue trial doesn't have" {
  trial = Setup { ..large, version: "22" }
  line = Line { contestants: [small], overdue_trial: trial, practice: [small] }
  expect make(fleet_of(300, []), line, Map(), Set())
    == Plan { starts: [small], held_back: for_memory([trial, small]), delayed: [(1, :memory)] }
}
