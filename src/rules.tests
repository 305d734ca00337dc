// Tries the rules on generated stories. The Bench itself checks, at every step, that no runner is
// used twice or evicted while in use, that each start fits the budget, the open files and its
// setup's limit, that no request is answered twice or served ahead of a higher class, that
// background work keeps to its share, and that a language switches just when its new setup has a
// runner ready.
import ./bench { Bench, contest, language, plenty, run_time, stop_time, two_languages }
import ./config { Config, Percent }
import ./pool { Class }

table Language | key: Str {
  python       | "python"
  java         | "java"
}

type Few = Int where 0 <= it <= 7
type FewRunners = Int where 1 <= it <= 7

type Step =
  | practice(Language)
  | compete
  | rejudge(Language)
  | rejudge_contest
  | pass(Few)
  | leave(Few)
  | crash(Few)
  | upgrade(Language)
  | set_budget(Few)
  | set_share(Percent)
  | set_max_starting(FewRunners)
  | set_min_ready(Language, Few)
  | clear_calendar

// Even one at a time, this many requests are all served within ten minutes.
type Story = List<Step> where it.size <= 40

// Every request that hadn't been answered before, and has now, ran on the version that it was due.
fn check_versions(bench: Bench, edit open: Map<Size, Language?>) {
  open.retain((id, practice) => {
    if bench.answers[id] is some(:ran(version, _)) {
      expect version
        == if practice is some(language) {
          bench.pool.config.languages[language.key].version
        } else {
          "3.12"
        }
    }

    bench.answers[id] is none
  })
}

// Its demand is forgotten too.
fn end_final(edit bench: Bench) {
  bench.uptime += 6m
  ends = bench.uptime + 1s
  bench.reconfigure(c => c.contests["final"] = contest(0s, ends, "python"))
}

test "whatever happens, each caller who stays is served on the right version" (
  story: Story,
  max_runners: FewRunners?,
) {
  var config = two_languages()
  config.wait_timeout_seconds = 10m
  config.background_wait_timeout_seconds = 20m
  config.contests["final"] = contest(0s, 1h, "python", per_minute: 60)
  var bench = Bench.new(config, max_runners else plenty), open = Map<Size, Language?>()
  for index, step in story {
    match step {
      :practice(language) => open[bench.ask(language.key)] = language
      :compete => open[bench.ask("python", "final")] = none
      :rejudge(language) => open[bench.rejudge(language.key)] = language
      :rejudge_contest => open[bench.rejudge("python", "final")] = none
      :pass(n) => for _ in 0..n * n {
        bench.pass(100ms)
        check_versions(bench, edit open)
      }
      :leave(n) => if n < bench.answers.size { bench.leave(bench.answers.size - 1 - n) }
      :crash(n) => if bench.processes.keys().get(n) is some(id) { bench.crash(id) }
      :upgrade(language) => bench.reconfigure(c => c.languages[language.key].version = "v{index}")
      :set_budget(n) => bench.reconfigure(c => c.memory_budget_mb = u32(300 + n * 100))
      :set_share(percent) => bench.reconfigure(c => c.background_percent = percent)
      :set_max_starting(limit) => bench.reconfigure(c => c.max_starting = limit)
      :set_min_ready(language, n) =>
        bench.reconfigure(c => c.languages[language.key].min_ready = u32(n))
      :clear_calendar => bench.reconfigure(c => c.contests.clear())
    }

    check_versions(bench, edit open)
  }

  var has_ended = false
  while not open.is_empty() {
    // The contest's warm runners may leave background work no room. So once nothing else is going
    // on, it ends.
    if not has_ended and bench.pool.queue[0].class is :background and bench.is_idle() {
      end_final(edit bench)
      has_ended = true
    }

    bench.pass(100ms)
    check_versions(bench, edit open)
  }

  expect bench.answers.all(answer => answer is some(:ran(_, _) | :withdrawn))

  // The contest puts off a trial that doesn't fit beside its warm runners.
  bench.pass(5s)
  kept = bench.target("3.12")
  spare_mb = bench.pool.config.memory_budget_mb - kept * 100
  if bench.pool.trials()
      .any(trial => trial.memory_mb > spare_mb or kept >= bench.capacity.runners) {
    end_final(edit bench)
  }

  // Left alone, the pool ends its trials, settles within the budget, and stops starting runners.
  deadline = bench.uptime + 65s
  while not bench.pool.trials().is_empty() {
    expect bench.uptime < deadline
    bench.pass(1s)
  }

  bench.pass(40s)
  launched = bench.launched.size
  bench.pass(5s)
  expect bench.launched.size == launched
  expect bench.pool.fleet.used_mb <= bench.pool.config.memory_budget_mb

  bench.pool.close()
  bench.pass(1s)
  expect bench.processes.is_empty() and bench.pool.fleet.used_mb == 0
}

// Returns how many spare runners a contest has, soon after `students` of its own took one each.
fn contest_spares(
  size: Few,
  per_minute: u8,
  students: Few,
  practice: [Few; 2],
  max_runners: Size,
) -> Int {
  var config = two_languages()
  config.memory_budget_mb = u32(300 + size * 100)
  config.contests["final"] = contest(0s, 1h, "python", per_minute)
  var bench = Bench.new(config, max_runners)
  bench.reinstall("python", "3.13")
  bench.reconfigure(c => {
    for at, language in Language.all { c.languages[language.key].min_ready = u32(practice[at]) }
  })

  bench.pass(10s)
  for _ in 0..min(students, bench.target("3.12")) {
    expect bench.submit("python", "final") == :ran("3.12", 0s)
  }

  bench.pass(stop_time + 100ms)
  spare = bench.processes.count((_, process) => {
    process.setup.version == "3.12" and process.serves is none and not process.is_stopping
  })

  min(spare, bench.target("3.12"))
}

test "whatever practice wants, a contest gets as many runners as it would alone" (
  size: Few,
  per_minute: u8,
  students: Few,
  practice: [Few; 2],
  max_runners: FewRunners?,
) {
  expect contest_spares(size, per_minute, students, practice, max_runners else plenty)
    == contest_spares(size, per_minute, students, [0, 0], max_runners else plenty)
}

type Rejudges = List<(Language?, Few)> where it.size <= 8

test "whatever is rejudged, a contest's warm runners stay ready, and the targets come back" (
  size: Few,
  per_minute: u8,
  percent: Percent,
  practice: [Few; 2],
  max_runners: FewRunners?,
  rejudges: Rejudges,
) {
  var config = Config {
    ..two_languages(),
    memory_budget_mb: u32(300 + size * 100),
    background_percent: percent,
    background_wait_timeout_seconds: 40s,
  }

  config.contests["final"] = contest(0s, 1h, "python", per_minute)
  var bench = Bench.new(config, max_runners else plenty)
  bench.reinstall("python", "3.13")
  bench.reconfigure(c => {
    for at, language in Language.all { c.languages[language.key].min_ready = u32(practice[at]) }
  })

  bench.pass(10s)
  targets = bench.pool.targets(bench.now())
  needed = bench.target("3.12")
  for (language, tenths) in rejudges {
    _ = if language is some(it) { bench.rejudge(it.key) } else { bench.rejudge("python", "final") }
    pass_with_ready(edit bench, tenths, needed)
  }

  while bench.answers.has(none) or not bench.is_idle() { pass_with_ready(edit bench, 1, needed) }
  expect bench.pool.targets(bench.now()) == targets

  // Practice's warm runners never keep it out.
  if needed * 100 + 300 <= config.memory_budget_mb and needed < bench.capacity.runners {
    expect bench.served.size == rejudges.size
  }
}

fn pass_with_ready(edit bench: Bench, tenths: Int, needed: Int) {
  for _ in 0..tenths {
    expect bench.ready("3.12") >= needed
    bench.pass(100ms)
  }
}

table Startup | word: Str {
  quick       | "300"
  slow        | "3500"
  crash       | "crash"
  hang        | "hang"
}

type Hundreds = Int where 1 <= it <= 3
data Upgrade { language: Language, startup: Startup, hundreds_mb: Hundreds }
type Upgrades = List<Upgrade> where it.size <= 4

test "whatever is upgraded under steady demand, what works takes over, and nobody is refused" (
  upgrades: Upgrades,
  size: Few,
  max_runners: FewRunners?,
  per_minute: u8?,
  asked_for: Language,
  is_background: Bool,
) {
  var config = Config {
    ..two_languages(),
    memory_budget_mb: u32(300 + size * 100),
    start_timeout_seconds: 4s,
    background_percent: 100,
  }

  for language in Language.all { config.languages[language.key].min_ready = 2 }
  if per_minute is some(rate) { config.contests["final"] = contest(0s, 10s, "python", rate) }
  var bench = Bench.new(config, max_runners else plenty)
  for second in 0..40 {
    if upgrades.get(second) is some(upgrade) {
      bench.reconfigure(c => {
        edit language = c.languages[upgrade.language.key]
        language.command = [upgrade.startup.word]
        language.memory_mb = u32(upgrade.hundreds_mb * 100)
      })
    }

    if bench.pool.queue.size < 3 {
      for _ in 0..3 { _ = bench.ask(asked_for.key, none, is_background) }
    }

    bench.pass(1s)
  }

  for setup in bench.pool.written.setups() {
    works = setup.command[0].to_int() is not none
    expect (bench.current[setup.language] == setup) == works
  }

  for id in 0..bench.answers.size { expect bench.await_answer(id) is :ran(_, _) }
}

// Each is of a language of its own. The first is of the students' language.
type Edits = List<(Startup, Hundreds)> where it.size <= 6

test "however many upgrades are broken, a student waits for one try at most, and for no retry" (
  edits: Edits,
  size: Few,
  students_mb: Hundreds,
  max_runners: FewRunners?,
) {
  var config = Config {
    memory_budget_mb: u32(300 + size * 50),
    languages: Map(),
    start_timeout_seconds: 8s,
  }

  for n in 0..6 {
    config.languages["{n}"] = language("1", "300", u32(students_mb * 100))
  }

  var bench = Bench.new(config, max_runners else plenty)
  bench.reconfigure(c => {
    for n, (startup, hundreds_mb) in edits {
      c.languages["{n}"] = language("2", startup.word, u32(hundreds_mb * 100))
    }
  })

  // It takes a stop to evict a trial's runner, and then the student's own has to start.
  for _ in 0..16 {
    have_all_failed = bench.pool.trials().all(setup => bench.failing.has(setup))
    own_turn = stop_time + 3500ms
    limit = if have_all_failed { own_turn } else { stop_time + 8s + own_turn }
    expect bench.submit("0") is :ran(_, waited) and waited <= limit
    bench.pass(2s)
  }
}

type Visitor = contestant | student | rejudge

test "whatever is upgraded, a contest's warm runners stay ready, and only its students take them" (
  upgrades: Upgrades,
  size: Few,
  max_runners: FewRunners?,
  per_minute: u8,
  visitors: [Visitor; 6],
) {
  var config = Config {
    ..two_languages(),
    memory_budget_mb: u32(300 + size * 100),
    start_timeout_seconds: 4s,
  }

  config.languages["c"] = language("c1", "300", 100)
  config.contests["final"] = contest(0s, 1h, "python", max(per_minute, 1))
  var bench = Bench.new(config, max_runners else plenty)
  bench.reinstall("python", "3.13")
  bench.pass(2s)
  needed = bench.target("3.12")
  spare_mb = config.memory_budget_mb - needed * 100
  has_room = spare_mb > 0 and needed < bench.capacity.runners
  bench.reconfigure(c => {
    for upgrade in upgrades {
      c.languages[upgrade.language.key] =
        language("2", upgrade.startup.word, u32(upgrade.hundreds_mb * 100))
    }
  })

  for visitor in visitors {
    pass_with_ready(edit bench, 25, needed)
    if visitor is :contestant {
      expect bench.submit("python", "final") == :ran("3.12", 0s)
      bench.pass(run_time + stop_time + 500ms)
    } else if has_room {
      // A trial that doesn't fit beside the contest's runners holds up nobody.
      is_free = bench.pool.trials().all(setup => setup.memory_mb > spare_mb)
      id = bench.ask("c", none, is_background: visitor is :rejudge)
      pass_with_ready(edit bench, 8, needed)
      if is_free { expect bench.answers[id] is some(:ran(_, _)) }
      while bench.answers[id] is none { pass_with_ready(edit bench, 1, needed) }
    }
  }
}

type Crowds = List<Few> where it.size <= 12

test "whatever is asked of a language that's known to hang, another stays warm beside one runner" (
  crowds: Crowds,
  size: Few,
  max_runners: FewRunners?,
  class: Class,
) {
  // There's room for python's two runners, warm and in use, and for java's as it stops and starts.
  var config = Config {
    ..two_languages(),
    memory_budget_mb: u32(800 + size * 100),
    start_timeout_seconds: 4s,
  }

  config.languages["python"].min_ready = 1
  config.languages["java"].command = ["hang"]
  config.contests["final"] = contest(0s, 1h, "java")
  config.contests["final"].submissions_per_minute["python"] = 0
  var bench = Bench.new(config, max_runners.map(n => n + 3) else plenty)
  named: Text? = if class is :contest { "final" } else { none }
  _ = bench.ask("java", named)
  _ = bench.submit("python", named)
  bench.pass(5s)
  for crowd in crowds {
    for _ in 0..crowd { _ = bench.ask("java", named, class is :background) }
    bench.pass(1500ms)
    expect bench.submit("python", named) == :ran("3.12", 0s)
  }
}

// The tenths of a second between students, beyond the first three. It's repeated.
type Rhythm = List<Few> where 1 <= it.size <= 4

test "however steady the students are, background work that has room gets done" (
  rhythm: Rhythm,
  startup: Hundreds,
  is_contest: Bool,
  is_kept_full: Bool,
  is_short_of_files: Bool,
  percent: Percent,
  requests: Hundreds,
) {
  // The pool holds 32 runners. A student's own target is at most 11, and 4 are running.
  var config = Config {
    memory_budget_mb: if is_short_of_files { 100_000 } else { 3200 },
    languages: Map(),
    background_percent: percent,
  }

  config.languages["py"] = language("1", "{startup}000", 100)
  config.languages["py"].min_ready = if is_kept_full { 99 } else { 0 }
  config.contests["final"] = contest(0s, 1h, "py")
  var bench = Bench.new(config, if is_short_of_files { 32 } else { plenty })
  named: Text? = if is_contest { "final" } else { none }
  var rejudges = List<Size>(), turn = 0

  // A small share takes them one at a time.
  while bench.uptime < 7s + (requests + 2) * (startup * 1s + run_time) {
    if bench.uptime >= 6s and rejudges.is_empty() {
      for _ in 0..requests { rejudges.push(bench.rejudge("py")) }
    }

    bench.ask_every((3 + rhythm[turn % rhythm.size]) * 100ms, 1, "py", named)
    turn += 1
  }

  for id in rejudges { expect bench.answers[id] is some(:ran(_, _)) }
}
