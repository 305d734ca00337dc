import ./bench { Bench, at, contest, language, plenty, two_languages }

test "a request waits for a runner to start, and each gets its own" {
  var bench = Bench.new(two_languages())
  expect bench.submit("java") == :ran("21", 3s)
  expect bench.submit("python") == :ran("3.12", 500ms)
  expect bench.submit("cobol") == :refused(:unknown_language)
}

test "requests take turns when there's only memory for one runner" {
  var config = Config { ..two_languages(), memory_budget_mb: 300 }
  config.languages["python"].memory_mb = 200
  var bench = Bench.new(config)
  for name in ["python", "java", "python"] { _ = bench.ask(name) }
  bench.pass(10s)
  expect bench.answers == [:ran("3.12", 500ms), :ran("21", 4500ms), :ran("3.12", 6s)]
}

test "a stream of small requests doesn't keep a large one out" {
  var bench = Bench.new(Config { ..two_languages(), memory_budget_mb: 300 })
  for turn in 0..100 {
    _ = bench.ask(if turn == 50 { "java" } else { "python" })
    bench.pass(600ms)
  }

  expect bench.answers[50] is some(:ran(_, waited)) and waited <= 5s
}

test "a setup that crashes is tried less and less often, and holds up no other" {
  var config = two_languages()
  config.languages["java"] = language("21", "crash", 1000)
  var bench = Bench.new(config)
  broken = bench.ask("java")
  expect bench.submit("python") == :ran("3.12", 600ms)
  expect bench.await_answer(broken) == :refused(:waited_too_long)
  expect bench.uptime == 120s and bench.launched.count(version => version == "21") == 8
}

test "a runner that never becomes ready is replaced" {
  var config = two_languages()
  config.languages["java"] = language("21", "hang", 300)
  var bench = Bench.new(config)
  _ = bench.ask("java")
  bench.pass(62s)
  expect bench.processes.keys() == [3]
}

test "a caller who leaves gives up their place, or their runner" {
  var bench = Bench.new(two_languages())
  first = bench.ask("python")
  second = bench.ask("python")
  bench.leave(first)
  expect bench.await_answer(second) == :ran("3.12", 500ms) and bench.answers[first] == :withdrawn
  bench.leave(second)
  expect bench.processes.count((_, process) => process.is_stopping) == 1
}

test "closing refuses the queue and evicts spare runners, but lets a submission finish" {
  var bench = Bench.new(two_languages())
  waiting = bench.ask("java")
  _ = bench.submit("python")
  bench.pool.close()
  bench.pass(900ms)
  expect bench.answers[waiting] == :refused(:shutting_down)
  expect bench.processes.values().map(process => process.setup.language) == ["python"]
  bench.pass(100ms)
  expect bench.processes.is_empty()
}

test "min_ready runners are kept warm, and one that's taken or dies is replaced" {
  var config = two_languages()
  config.languages["java"].min_ready = 2
  var bench = Bench.new(config)
  bench.pass(3s)
  expect bench.ready("21") == 2 and bench.ready("3.12") == 0
  expect bench.submit("java") == :ran("21", 0s)
  bench.crash(1)
  bench.pass(5s)
  expect bench.ready("21") == 2
}

test "the same demand keeps more runners of a language that's slower to start" {
  var bench = Bench.new(Config { ..two_languages(), memory_budget_mb: 10_000 })
  for _ in 0..60 {
    for name in ["python", "java"] { _ = bench.ask(name) }
    bench.pass(1s)
  }

  expect bench.answers[20..].all(answer => answer is some(:ran(_, waited)) and waited == 0s)
  bench.pass(6m)
  targets = bench.pool.targets(bench.now())
  expect targets.values() == [0, 0]
  expect bench.ready("21") == 4 and bench.ready("3.12") == 1
}

test "memory moves to the language that's now in demand" {
  var bench = Bench.new(two_languages())
  for _ in 0..10 { _ = bench.ask("python") }
  bench.pass(6m)
  expect bench.ready("3.12") == 10
  for _ in 0..3 { _ = bench.ask("java") }
  bench.pass(10s)
  expect bench.ready("21") == 3 and bench.ready("3.12") == 1
}

test "languages that want more than the budget settle down" {
  var config = two_languages()
  for name in ["python", "java"] { config.languages[name].min_ready = 50 }
  var bench = Bench.new(config)
  bench.pass(1m)
  expect bench.ready("21") == 2 and bench.ready("3.12") == 4 and bench.launched.size == 6
}

test "a new setup replaces idle runners, and leaves the one in use" {
  var config = two_languages()
  config.languages["python"].min_ready = 2
  var bench = Bench.new(config)
  bench.pass(1s)
  _ = bench.submit("python")
  bench.reconfigure(c => c.languages["python"].version = "3.13")
  bench.pass(500ms)
  expect bench.ready("3.12") == 0
  expect bench.submit("python") == :ran("3.13", 0s)
  kept = bench.processes.values().filter(process => not process.is_stopping)
  expect kept.filter(process => process.setup.version == "3.12").map(process => process.serves)
    == [0]
}

test "a new command or size makes a runner stale too, and a new min_ready doesn't" {
  var config = two_languages()
  config.languages["python"].min_ready = 1
  var bench = Bench.new(config)
  bench.pass(1s)
  change = each("command", "memory_mb", "min_ready")
  bench.reconfigure(c => match change {
    "command" => c.languages["python"].command.push("-O")
    "memory_mb" => c.languages["python"].memory_mb = 101
    else => c.languages["python"].min_ready = 2
  })

  bench.pass(500ms)
  expect bench.processes[1].is_stopping == (change != "min_ready")
}

test "a student who is waiting gets the mended setup, or is told that the language has gone" {
  var config = two_languages()
  config.languages["java"] = language("21", "crash", 300)
  var bench = Bench.new(config)
  java = bench.ask("java")
  bench.pass(10s)
  python = bench.ask("python")
  bench.reconfigure(c => c.languages = Map.of_pairs([("java", language("22", "3000", 300))]))
  expect bench.await_answer(java) == :ran("22", 13s)
  expect bench.answers[python] == :refused(:unknown_language)
}

test "a contest keeps its version while practice moves on" {
  var config = two_languages()
  config.contests["final"] = contest(1m, 10m, "python")
  var bench = Bench.new(config)
  expect bench.submit("python", "final") == :refused(:not_in_contest)
  bench.reconfigure(c => c.languages["python"].version = "3.13")
  bench.pass(1m)
  bench.reconfigure(c => c.languages["python"].version = "3.14")
  bench.pass(500ms)
  expect bench.submit("python") is :ran("3.14", _)
  expect bench.submit("python", "final") is :ran("3.13", _)
  expect bench.submit("java", "final") == :refused(:not_in_contest)
}

test "a contest's setup that no longer fits the budget is refused, and blocks nobody" {
  var config = two_languages()
  config.contests["final"] = contest(0s, 10m, "java")
  var bench = Bench.new(config)
  bench.reconfigure(c => {
    c.memory_budget_mb = 200
    c.languages["java"] = language("22", "3000", 200)
  })

  expect bench.submit("java", "final") == :refused(:over_budget)
  bench.pass(3s)
  expect bench.submit("java") == :ran("22", 0s)
}

test "the mix shifts ahead of a contest, and back after it" {
  var config = two_languages()
  config.languages["python"].min_ready = 10
  config.contests["final"] = contest(10m, 15m, "java", per_minute: 20)
  var bench = Bench.new(config)
  bench.pass(7m)
  expect bench.ready("3.12") == 10 and bench.ready("21") == 0
  bench.pass(3m)
  expect bench.ready("3.12") == 1 and bench.ready("21") == 3
  for _ in 0..3 { expect bench.submit("java", "final") == :ran("21", 0s) }
  bench.pass(6m)
  expect bench.ready("3.12") == 10 and bench.ready("21") == 0
}

test "a contest's runners that are taken are replaced at the cost of practice" {
  var config = Config { ..two_languages(), memory_budget_mb: 800 }
  config.languages["java"].min_ready = 10
  config.contests["final"] = contest(0s, 1h, "python", per_minute: 60)
  var bench = Bench.warmed(config)
  expect bench.ready("3.12") == 2 and bench.ready("21") == 2
  for _ in 0..2 { expect bench.submit("python", "final") == :ran("3.12", 0s) }
  bench.pass(1s)  // That's long enough to stop one runner and start another.
  expect bench.submit("python", "final") == :ran("3.12", 0s)
}

test "a contest's old version is kept warm beside the new one, until the contest ends" {
  var config = two_languages()
  config.languages["python"].min_ready = 1
  config.contests["final"] = contest(0s, 1m, "python", per_minute: 60)
  var bench = Bench.warmed(config)
  bench.reconfigure(c => c.languages["python"].version = "3.13")
  bench.pass(10s)
  expect bench.ready("3.12") >= 2 and bench.ready("3.13") == 1
  bench.pass(1m)
  expect bench.ready("3.12") == 0
}

test "a running contest stays warm when the calendar no longer lists it" {
  var config = two_languages()
  config.contests["final"] = contest(0s, 1h, "java", per_minute: 20)
  var bench = Bench.warmed(config)
  expect bench.submit("java", "final") == :ran("21", 0s)
  bench.reconfigure(c => {
    c.languages["java"].version = "22"
    c.contests.clear()
  })

  bench.pass(10s)
  expect bench.submit("java", "final") == :ran("21", 0s)
}

test "a round that follows another at once is warmed on the version that it will begin with" {
  var config = two_languages()
  config.contests["round"] = contest(0s, 1m, "java", per_minute: 20)
  var bench = Bench.new(config)
  bench.reconfigure(c => {
    c.languages["java"].version = "22"
    c.contests["round"] = contest(1m, 2m, "java", per_minute: 20)
  })

  bench.pass(1m)
  expect bench.submit("java", "round") == :ran("22", 0s)
}

test "a contest that's years away changes nothing" {
  var config = two_languages()
  config.contests["final"] = contest(1_000_000h, 1_000_001h, "java", per_minute: 4_000_000_000)
  var bench = Bench.new(config)
  bench.pass(1m)
  expect bench.launched.is_empty()
}

// One Java runner is wanted, and it's ready after 3 s.
fn with_java_warming(memory_budget_mb: config.Megabytes, max_runners: Size = plenty) -> Bench {
  var config = Config { ..two_languages(), memory_budget_mb }
  config.languages["java"].min_ready = 1
  Bench.new(config, max_runners)
}

test "a wait is put down to the runners that weren't there yet" {
  var bench = with_java_warming(10_000)
  _ = bench.submit("java")
  _ = bench.submit("python")
  bench.pass(6m)
  for _ in 0..2 { _ = bench.submit("java") }
  bench.pass(1m)
  bench.reconfigure(c => c.languages["java"].version = "22")
  bench.pass(3s)
  for _ in 0..2 { _ = bench.submit("java") }  // The first gets the trial's runner.
  expect bench.reasons == [:warming_up, :not_expected, :burst, :setup_changed]
}

test "a wait after an upgrade is rolled back is put down to that" {
  var bench = with_java_warming(10_000)
  bench.reconfigure(c => c.languages["java"].min_ready = 2)
  for version in ["22", "21"] {
    bench.pass(1m)
    bench.reconfigure(c => c.languages["java"].version = version)
  }

  bench.pass(3s)
  for _ in 0..2 { _ = bench.submit("java") }  // The first gets the trial's runner.
  expect bench.reasons == [:setup_changed]
}

type Version = Int where 21 <= it <= 23
type Tenths = Int where 0 <= it <= 50
type Changes = List<(Version, Tenths)> where it.size <= 8

test "with one student at a time and room to spare, only a change of setup is blamed for a wait" (
  changes: Changes,
) {
  var bench = with_java_warming(10_000)
  for (version, later) in changes {
    bench.pass(10s)
    bench.reconfigure(c => c.languages["java"].version = "{version}")
    bench.pass(later * 100ms)
    _ = bench.submit("java")
  }

  expect bench.reasons.all(reason => reason == :setup_changed)

  // Once the runners are back, a crowd is to blame for its own wait.
  bench.pass(10s)
  for _ in 0..bench.ready(bench.pool.config.languages["java"].version) { _ = bench.ask("java") }
  _ = bench.submit("java")
  expect bench.reasons.last() == :burst
}

test "a wait is put down to memory if its runner couldn't start, or started late" {
  var bench = with_java_warming(300)
  bench.pass(3s)
  _ = bench.submit("java")
  bench.pass(each(500ms, 2s))  // The first submission ends after 1 s.
  _ = bench.submit("java")
  expect bench.reasons == [:memory]
}

test "a wait is put down to the open files, unless memory is short too" {
  is_memory_short = each(false, true)
  var bench = with_java_warming(if is_memory_short { 599 } else { 600 }, max_runners: 1)
  bench.pass(3s)
  _ = bench.submit("java")
  bench.pass(each(500ms, 2s))  // The first submission ends after 1 s.
  _ = bench.submit("java")
  expect bench.reasons == [if is_memory_short { :memory } else { :open_files }]
}

test "memory is the reason for a student who lacks it once those ahead have theirs" {
  var bench = with_java_warming(900, max_runners: 1)
  bench.pass(3s)
  for _ in 0..5 { _ = bench.ask("java") }
  bench.pass(1m)
  expect bench.reasons == [:open_files, :open_files, :memory, :memory]
}

test "a student evicts a spare runner for its open files, and waits for it to stop" {
  var bench = with_java_warming(10_000, max_runners: 1)
  bench.pass(3s)
  expect bench.submit("python") == :ran("3.12", 1s) and bench.reasons == [:open_files]
}

test "a wait isn't put down to memory when only a later spare has no room" {
  var bench = Bench.new(Config { ..two_languages(), memory_budget_mb: 300 })
  _ = bench.submit("java")
  expect bench.reasons == [:not_expected]
}

test "a wait is put down to a start that failed during it" {
  var bench = with_java_warming(300)
  id = bench.ask("java")
  bench.crash(1)
  _ = bench.await_answer(id)
  expect bench.reasons == [:start_failed]
}

test "a wait isn't put down to a failure that's long past" {
  var bench = Bench.new(two_languages())
  _ = bench.submit("java")
  bench.pass(6m)
  bench.crash(bench.processes.keys()[0])
  bench.pass(1m)
  _ = bench.submit("java")
  expect bench.reasons == [:not_expected, :not_expected]
}

test "a large warm-up goes a few runners at a time, and a waiting student goes ahead of it" {
  var config = Config { ..two_languages(), memory_budget_mb: 100_000 }
  config.languages["python"].min_ready = 100
  var bench = Bench.new(config)
  expect bench.launched.size == 8 and bench.pool.has_more_to_start
  expect bench.submit("java") == :ran("21", 3s)
  expect bench.ready("3.12") == 100 and not bench.pool.has_more_to_start
}

fn after(uptime: Duration) -> Now { Now { date: at(uptime), uptime } }

const in_final = Need { language: "python", contest: "final" }

// The final has just begun on 3.12, and that isn't saved yet.
fn with_final_unsaved() -> Pool {
  var config = two_languages()
  config.contests["final"] = contest(0s, 1h, "python")
  var pool = Pool.new(config, Pins.new(), Capacity { callers: plenty, runners: plenty })
  pool.follow_calendar(after(0s))
  pool
}

fn edit_config(edit pool: Pool, uptime: Duration, change: fn(edit Config)) {
  var config = copy pool.written
  change(edit config)
  pool.reconfigure(config, after(uptime))
  pool.follow_calendar(after(uptime))
}

test "an upgrade doesn't move a contest whose save has failed" {
  var pool = with_final_unsaved()
  edit_config(edit pool, 1m, c => c.languages["python"].version = "3.13")
  expect pool.due(in_final) fails :contest_not_saved
  pool.note_pins_saved()
  expect pool.due(in_final).version == "3.12"
}

test "a later contest of the same name waits for its own save, even on the same setups" {
  var pool = with_final_unsaved()
  pool.note_pins_saved()
  edit_config(edit pool, 2h, c => c.contests["final"] = contest(2h, 3h, "python"))
  expect pool.due(in_final) fails :contest_not_saved
  pool.note_pins_saved()
  expect pool.due(in_final).version == "3.12"
}

test "a student who is waiting as their contest ends still gets its version" {
  var config = two_languages()
  config.contests["round"] = contest(0s, 10s, "java")
  var bench = Bench.new(config)
  is_followed = each(true, false)
  bench.reconfigure(c => {
    c.languages["java"].version = "22"
    c.contests.clear()
    if is_followed { c.contests["round"] = contest(10s, 20s, "java") }
  })

  bench.pass(9s)
  expect bench.submit("java", "round") == :ran("21", 3s)
  expect bench.submit("java", "round")
    == if is_followed { :ran("22", 0s) } else { :refused(:not_in_contest) }
}
