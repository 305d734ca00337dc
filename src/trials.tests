// How a trial meets the rest of the pool. The Bench itself checks, at every step, that a language
// switches just when its new setup has a runner ready.
import ./bench { Bench, contest, language, plenty }
import ./config { Config, Megabytes }

// Only py keeps runners without demand.
fn on_version_1(
  memory_budget_mb: Megabytes,
  min_ready: u32 = 1,
  names: [Str] = ["py"],
  each_mb: Megabytes = 100,
) -> Config {
  var config = Config { memory_budget_mb, languages: Map() }
  for name in names { config.languages[name] = language("1", "300", each_mb) }
  config.languages["py"].min_ready = min_ready
  config
}

fn upgrade(edit bench: Bench, startup: Str, memory_mb: Megabytes = 100) {
  bench.reconfigure(c => {
    c.languages["py"] = config.Language {
      ..c.languages["py"],
      version: "2",
      command: [startup],
      memory_mb,
    }
  })
}

fn tries(bench: Bench) -> Int { bench.launched.count(version => version == "2") }

test "a broken upgrade is tried after the usual pauses, and the good runners stay" {
  var bench = Bench.warmed(on_version_1(1000, min_ready: 2))
  startup = each("crash", "hang")
  upgrade(edit bench, startup)
  bench.pass(2m)
  expect tries(bench) == if startup == "crash" { 8 } else { 2 }
  expect bench.ready("1") == 2 and bench.launched.size == 2 + tries(bench)
  for _ in 0..3 { expect bench.submit("py") is :ran("1", _) }
  expect bench.reasons == [:burst]
}

test "other settings take effect during a trial, and don't disturb it" {
  var bench = Bench.warmed(on_version_1(1000, min_ready: 2))
  upgrade(edit bench, "3000")
  bench.pass(1s)
  bench.reconfigure(c => c.languages["py"].min_ready = 4)
  bench.pass(1900ms)
  expect bench.ready("1") == 4 and tries(bench) == 1
  bench.pass(100ms)
  expect bench.submit("py") == :ran("2", 0s)
}

test "a trial evicts one warm runner if they fill the memory or the open files" {
  runners: u16 = each(1, 10)
  (budget_mb, max_runners) = if each(true, false) {
    (runners * 100, plenty)
  } else {
    (9000, runners)
  }

  var bench = Bench.warmed(on_version_1(u32(budget_mb), min_ready: 10), max_runners)
  upgrade(edit bench, "300")
  bench.pass(700ms)
  expect bench.ready("1") == runners - 1
  bench.pass(100ms)
  expect bench.submit("py") == :ran("2", 0s)
}

test "a student evicts a trial's runner, but only if no other will do" {
  has_other = each(false, true)
  var bench = Bench.warmed(on_version_1(if has_other { 200 } else { 100 }, min_ready: 1))
  bench.reconfigure(c => c.languages["java"] = language("21", "300", 100))
  upgrade(edit bench, "hang")
  bench.pass(1s)
  expect bench.submit("java") == :ran("21", 800ms)
  bench.pass(2s)
  expect tries(bench) == if has_other { 1 } else { 2 }
}

test "a rejudge that fills the pool doesn't keep a trial out, and goes on beside it" {
  var bench = Bench.warmed(on_version_1(300, min_ready: 3))
  bench.reconfigure(c => c.background_percent = 100)
  for _ in 0..20 { _ = bench.rejudge("py") }
  upgrade(edit bench, "3000")
  bench.pass(4s)
  expect bench.answers[8..10] == [:ran("1", 3900ms), :ran("2", 4s)]
}

test "a broken upgrade leaves its room to background work between tries" {
  var bench = Bench.warmed(on_version_1(100, min_ready: 1))
  upgrade(edit bench, "crash")
  bench.pass(10s)
  id = bench.rejudge("py")
  expect bench.answers[id] == :ran("1", 0s)
}

test "an upgrade that hangs only keeps background work out for its first try" {
  var bench = Bench.warmed(on_version_1(100, min_ready: 1))
  upgrade(edit bench, "hang")
  for _ in 0..10 { _ = bench.rejudge("py") }
  bench.pass(80s)
  expect bench.served.size == 10 and tries(bench) == 2
  id = bench.rejudge("py")
  expect bench.await_answer(id) == :ran("1", 800ms)
}

test "students who keep the pool full only put off a trial until it's overdue" {
  budget_mb: u16 = each(100, 300)
  var bench = Bench.warmed(on_version_1(budget_mb, min_ready: 1))
  upgrade(edit bench, "5000", memory_mb: budget_mb)
  while bench.uptime < 77s {
    expect bench.uptime >= 75s or bench.pool.trials().size == 1
    while bench.pool.queue.size < 5 { _ = bench.ask("py") }
    bench.pass(100ms)
  }

  expect bench.pool.trials().is_empty() and bench.submit("py") is :ran("2", _)
  expect bench.served.size == bench.answers.size and bench.reasons.all(reason => reason == :memory)
}

// The final's three warm runners fill the pool.
fn full_of_contest() -> Bench {
  var bench = Bench.warmed(on_version_1(300, min_ready: 3))
  bench.reconfigure(c => c.contests["final"] = contest(0s, 1h, "py", per_minute: 600))
  bench
}

test "a trial waits for as long as a contest's warm runners fill the pool" {
  var bench = full_of_contest()
  works = each(true, false)
  upgrade(edit bench, if works { "300" } else { "crash" })
  bench.pass(3m)
  expect bench.ready("1") == 3 and bench.launched.size == 3
  bench.reconfigure(c => c.contests.clear())
  bench.pass(1s)
  expect bench.pool.trials().is_empty() == works and tries(bench) > 0
}

test "contestants go before a trial that's overdue" {
  var bench = Bench.warmed(on_version_1(300, min_ready: 3))
  bench.reconfigure(c => c.contests["final"] = contest(0s, 1h, "py"))
  upgrade(edit bench, "hang", memory_mb: 300)
  bench.pass(30s)
  _ = bench.submit("py")  // This evicts the first try, so the second is running when it's overdue.
  bench.pass(40s)
  expect tries(bench) == 2 and bench.submit("py", "final") == :ran("1", 800ms)

  // It doesn't fit beside their submissions, so their runners are kept warm.
  for _ in 0..20 {
    bench.pass(500ms)
    expect bench.submit("py", "final") == :ran("1", 0s)
  }
}

// A contest keeps one runner of c warm, and py's students have room for one runner beside it.
fn beside_contest(c_mb: Megabytes) -> Bench {
  var bench = Bench.warmed(on_version_1(1000, each_mb: 600))
  bench.reconfigure(c => {
    c.languages["c"] = language("c1", "300", c_mb)
    c.contests["final"] = contest(0s, 1h, "c", per_minute: 1)
  })

  bench.pass(1s)
  bench
}

test "an overdue trial that fits beside a contest goes ahead of practice, at no cost to the contest" {
  var bench = beside_contest(400)
  bench.reconfigure(c => c.languages["sh"] = language("sh1", "300", 400))
  upgrade(edit bench, "5000", memory_mb: 600)
  asked_for = each("py", "sh")
  var tenths = 0
  while not bench.pool.trials().is_empty() {
    expect bench.ready("c1") == 1 and tenths < 700
    if tenths % 30 == 0 { _ = bench.ask(asked_for) }
    bench.pass(100ms)
    tenths += 1
  }

  expect tenths > 600
}

test "a trial that doesn't fit beside a contest and the students holds up no background work" {
  var bench = beside_contest(100)
  bench.reconfigure(c => c.languages["sh"] = language("sh1", "300", 400))
  bench.run_time = 2m
  _ = bench.submit("sh")
  bench.run_time = 1s
  upgrade(edit bench, "5000", memory_mb: 600)
  for _ in 0..10 {
    bench.pass(10s)
    id = bench.rejudge("c")
    expect bench.await_answer(id) == :ran("c1", 300ms)
  }
}

test "a rejudge doesn't keep a trial out of the room that a contest leaves" {
  var bench = beside_contest(100)
  for _ in 0..20 { _ = bench.rejudge("py") }
  upgrade(edit bench, "300", memory_mb: 600)
  bench.pass(2s)
  expect bench.pool.trials().is_empty()
}

test "if the edit leaves the earlier setup too large for the budget, only the trial can run" {
  var bench = Bench.warmed(on_version_1(100, min_ready: 1))
  bench.reconfigure(c => {
    c.memory_budget_mb = 50
    c.languages["py"] = language("2", "300", 50)
  })

  expect bench.submit("py") == :refused(:over_budget)
  bench.pass(800ms)
  expect bench.submit("py") == :ran("2", 0s)
}

test "a contest that begins during a trial keeps the earlier setup, which is ready to go back to" {
  var bench = Bench.warmed(on_version_1(1000, min_ready: 0))
  upgrade(edit bench, "3000")
  bench.reconfigure(c => c.contests["final"] = contest(11s, 1h, "py", per_minute: 60))
  bench.pass(10s)
  expect bench.submit("py") == :ran("2", 0s) and bench.submit("py", "final") == :ran("1", 0s)
  bench.reconfigure(c => c.languages["py"] = language("1", "300", 100))
  expect bench.submit("py") == :ran("1", 0s)
}

test "failures after the switch don't switch it back" {
  var bench = Bench.warmed(on_version_1(1000, min_ready: 0))
  upgrade(edit bench, "300")
  bench.pass(300ms)
  bench.crash(1)
  expect bench.submit("py") == :ran("2", 1300ms)
}

test "closing stops a trial's runner, and starts no other" {
  var bench = Bench.warmed(on_version_1(1000, min_ready: 2))
  upgrade(edit bench, "hang")
  bench.pool.close()
  bench.pass(2m)
  expect bench.processes.is_empty() and tries(bench) == 1
}

test "five upgrades that hang leave room for another language's students" {
  names: [Str] = ["py", "java", "go", "rust", "c", "cs"]
  var bench = Bench.warmed(on_version_1(1000, names: names, each_mb: 400))
  bench.reconfigure(c => {
    for name in names[1..] { c.languages[name] = language("2", "hang", 400) }
  })

  bench.ask_every(10s, 30, "py")
  expect bench.ran_within(5s)
}

test "an upgrade that hangs only goes ahead of students until it has failed, and its mend takes over" {
  var bench = Bench.warmed(on_version_1(1000, each_mb: 600))
  upgrade(edit bench, "hang", memory_mb: 600)
  bench.ask_every(10s, 30, "py")
  expect bench.answers.all(answer => answer is some(:ran("1", _)))
  expect bench.ran_within(5s, first: 13) and tries(bench) > 20

  bench.reconfigure(c => c.languages["py"] = language("3", "300", 600))
  bench.pass(800ms)
  expect bench.submit("py") == :ran("3", 0s)
}

test "students who waited for an overdue trial go before the next, which still gets its turn" {
  var bench = Bench.warmed(on_version_1(1000, names: ["py", "java", "go"], each_mb: 600))
  bench.reconfigure(c => {
    c.languages["java"] = language("2", "hang", 600)
    c.languages["go"] = language("3", "20000", 600)
  })

  bench.ask_every(10s, 20, "py")
  expect bench.ran_within(62s) and bench.ran_within(5s, first: 16)
  expect bench.current["go"].version == "3"
}

test "students put off a trial that has failed, but not if it's taken back and made again" {
  var bench = Bench.warmed(on_version_1(1000, each_mb: 600))
  upgrade(edit bench, "20000", memory_mb: 600)
  bench.pass(1s)
  bench.crash(2)
  bench.ask_every(10s, 20, "py")
  expect bench.ran_within(5s) and bench.pool.trials().size == 1

  bench.reconfigure(c => c.languages["py"] = language("1", "300", 600))
  upgrade(edit bench, "20000", memory_mb: 600)
  bench.ask_every(10s, 9, "py")
  expect bench.pool.trials().is_empty()
}

test "an upgrade that doesn't fit beside a contest's warm runner waits, and holds up nobody" {
  var config = Config { memory_budget_mb: 1000, languages: Map() }
  config.languages["java"] = language("1", "2000", 600)
  config.languages["c"] = language("c1", "300", 10)
  config.contests["final"] = contest(0s, 200s, "java", per_minute: 20)
  var bench = Bench.warmed(config)
  startup = each("2000", "hang")
  bench.reconfigure(c => c.languages["java"] = language("2", startup, 600))
  bench.pass(1s)
  bench.ask_every(3s, 23, "java", "final")
  id = bench.rejudge("c")
  bench.ask_every(3s, 37, "java", "final")
  expect bench.answers.count(answer => answer == :ran("1", 0s)) == 60

  // It only waits for the submission that came with it.
  expect bench.answers[id] == :ran("c1", 1s) and tries(bench) == 0

  bench.pass(560s - bench.uptime)
  expect tries(bench) > 0 and bench.pool.trials().is_empty() == (startup == "2000")
}

test "with no contest, a large upgrade takes over from students' long submissions, and refuses none" {
  var bench = Bench.warmed(on_version_1(1000, names: ["py", "java"], each_mb: 100))
  bench.run_time = 4700ms
  bench.ask_every(1s, 10, "py")
  bench.reconfigure(c => c.languages["java"] = language("2", "300", 700))
  bench.ask_every(1s, 70, "py")
  expect bench.pool.trials().is_empty()
  bench.pass(10s)
  expect bench.ran_within(10s)
}

test "an edit that failed and is made again stays behind background work until it's overdue" {
  var bench = Bench.warmed(on_version_1(100, min_ready: 1))
  bench.reconfigure(c => c.start_timeout_seconds = 10s)
  had_failed = each(true, false)
  if had_failed {
    first_version = copy bench.pool.written
    upgrade(edit bench, "300")
    bench.pass(600ms)
    bench.crash(2)
    bench.reconfigure(c => c = first_version)
  }

  bench.pass(5s)
  for _ in 0..30 { _ = bench.rejudge("py") }
  bench.pass(2s)
  upgrade(edit bench, "300")
  if had_failed {
    bench.pass(10s)
    expect bench.current["py"].version == "1"
  }

  bench.pass(3s)
  expect bench.current["py"].version == "2"
}
