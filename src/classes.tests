// Who goes first, among contestants, practice and background work.
import ./bench { Bench, contest, py_and_java }
import ./config { Config, Megabytes }

fn during_final(memory_budget_mb: Megabytes, per_minute: u32, ends: Duration = 10h) -> Config {
  var config = py_and_java(memory_budget_mb, java_mb: 200)
  config.contests["final"] = contest(0s, ends, "py", per_minute)
  config
}

// Returns the order in which P1, C1, P2 and C2 run. They arrive from 10.1 s to 10.4 s.
fn order_if_final_ends(ends: Duration) -> Text {
  var bench = Bench.warmed(during_final(100, 60, ends))
  _ = bench.submit("py")
  for turn in 0..4 {
    bench.pass(100ms)
    _ = bench.ask("py", if turn % 2 == 1 { "final" } else { none })
  }

  bench.pass(10s)
  names: [Str] = ["P1", "C1", "P2", "C2"]
  bench.served[1..].map(id => names[id - 1]).join(" ")
}

test "contestants go before practice, if their contest hadn't ended when they arrived" {
  expect order_if_final_ends(each(1h, 10_500ms)) == "C1 C2 P1 P2"
  expect order_if_final_ends(10_400ms) == "C1 P1 P2 C2"
  expect order_if_final_ends(5s) == "P1 C1 P2 C2"
}

test "a contestant gets the memory of a runner that was starting for practice" {
  var bench = Bench.warmed(during_final(200, 0))
  practice = bench.ask("java")
  expect bench.submit("py", "final") == :ran("py1", 800ms)
  expect bench.await_answer(practice) is :ran(_, _) and bench.served == [1, 0]
}

fn all_ran(bench: Bench) -> Bool { bench.answers.all(answer => answer is some(:ran(_, _))) }

test "a rejudge fills its share, keeps no contestant waiting, and leaves the target alone" {
  var bench = Bench.warmed(during_final(2000, 60))
  before = bench.target("py1")
  named: Text? = if each(false, true) { "final" } else { none }
  for _ in 0..40 { _ = bench.rejudge("py", named) }
  for _ in 0..5 {
    expect bench.submit("py", "final") == :ran("py1", 0s)
    bench.pass(1s)
  }

  bench.pass(1s)
  expect all_ran(bench) and bench.most_background == 10 and bench.target("py1") == before

  // One found a runner beyond the target, left from when the startup time was only a guess.
  expect bench.reasons.size == 39 and bench.reasons.all(reason => reason == :background)
}

// Practice wants the whole budget of 1,000 MB for py.
fn full_of_practice(background_percent: config.Percent) -> Bench {
  var config = Config { ..py_and_java(1000, java_mb: 200), background_percent }
  config.languages["py"].min_ready = 10
  Bench.warmed(config)
}

test "one runner alone may exceed the share, and practice makes room only while that's needed" {
  var bench = full_of_practice(10)
  for _ in 0..2 { _ = bench.rejudge("java") }
  bench.pass(3s)
  expect bench.answers == [:ran("java1", 800ms), :ran("java1", 2100ms)]
  expect bench.target("py1") == 8 and bench.ready("py1") == 8
  bench.pass(400ms)
  expect bench.most_background == 1 and bench.ready("py1") == 10
}

test "background work comes before practice's warm runners while students are running too" {
  var bench = full_of_practice(50)
  for _ in 0..3 { _ = bench.submit("py") }
  for _ in 0..6 { _ = bench.rejudge("py") }
  expect bench.most_background == 5 and bench.ready("py1") == 2
}

test "a wait for a warm runner that gave way to background work isn't blamed on the forecast" {
  is_memory_short = each(true, false)
  var config = py_and_java(if is_memory_short { 1000 } else { 9000 })
  config.languages["py"].min_ready = 10
  var bench = Bench.warmed(config, max_runners: 10)
  for _ in 0..each(5, 20) { _ = bench.rejudge("py") }
  bench.pass(1100ms)  // The first five have ended, and their replacements are starting.
  for _ in 0..5 { _ = bench.submit("py") }
  expect bench.submit("py") == :ran("py1", 200ms)
  expect bench.reasons[0] == if is_memory_short { :memory } else { :open_files }
}

test "background work leaves practice's target ready if there's room for both" {
  var config = py_and_java(1000)
  config.languages["py"].min_ready = 2
  var bench = Bench.warmed(config)
  id = bench.rejudge("py")
  expect bench.ready("py1") == 2 and bench.await_answer(id) == :ran("py1", 300ms)
  expect bench.ready("py1") == 2
}

test "background work waits, for its own time, while a contest's warm runners fill the pool" {
  var bench = Bench.warmed(Config {
    ..during_final(200, 600),
    wait_timeout_seconds: 1s,
    background_wait_timeout_seconds: 2s,
  })

  id = bench.rejudge("py", "final")
  expect bench.await_answer(id) == :refused(:waited_too_long) and bench.uptime == 12s
  expect bench.ready("py1") == 2 and bench.launched.size == 2
}

test "if the share is lowered, those running finish, and the rest keep to the new one" {
  var bench = Bench.warmed(py_and_java(1000))
  for _ in 0..7 { _ = bench.rejudge("py") }
  bench.pass(300ms)
  bench.reconfigure(c => c.background_percent = 10)
  bench.pass(3s)
  expect bench.most_background == 5 and all_ran(bench)
  expect bench.answers[5..] == [:ran("py1", 1600ms), :ran("py1", 2900ms)]
}

test "background work gets the setup that it would without the mark" {
  var bench = Bench.warmed(during_final(1000, 60, ends: 5s))
  bench.reinstall("py", "py2")
  _ = bench.rejudge("py", "final")
  _ = bench.rejudge("py")
  _ = bench.rejudge("java", "final")
  bench.pass(1s)
  expect bench.answers == [:ran("py1", 300ms), :ran("py2", 300ms), :refused(:not_in_contest)]
}

test "small background work doesn't keep out a large runner, whoever it's for" {
  var bench = Bench.warmed(Config { ..py_and_java(200, java_mb: 200), background_percent: 100 })
  for _ in 0..2 {
    _ = bench.rejudge("py")
    bench.pass(600ms)
  }

  needed_by = each("background", "student", "contest")
  match needed_by {
    "background" => _ = bench.rejudge("java")
    "student" => _ = bench.ask("java")
    else => bench.reconfigure(c => c.contests["cup"] = contest(0s, 1h, "java", per_minute: 1))
  }

  for _ in 0..20 { _ = bench.rejudge("py") }
  bench.pass(1s)
  expect bench.launched == ["py1", "py1", "java1"]
}

test "background work whose setup crashes holds up no other, and its wait is put down to that" {
  var config = py_and_java(400, java_mb: 200)
  config.languages["java"].command = ["crash"]
  var bench = Bench.warmed(config)
  _ = bench.rejudge("java")
  id = bench.rejudge("py")
  expect bench.await_answer(id) == :ran("py1", 400ms) and bench.reasons == [:background]
  expect bench.pool.queue[0].reason == :start_failed
}

test "one failed start doesn't cost a rejudge of an old version its other runners" {
  var bench = Bench.warmed(during_final(1000, 0, ends: 5s))
  bench.reinstall("py", "py2")
  for _ in 0..3 { _ = bench.rejudge("py", "final") }
  bench.crash(1)
  bench.pass(300ms)
  expect bench.served == [0, 1]
}

test "waiting or running, background work holds at most half of the callers' places" {
  var bench = Bench.new(py_and_java(200), max_callers: each(5, 6))
  for _ in 0..3 { _ = bench.rejudge("py") }
  bench.pass(300ms)
  _ = bench.rejudge("py")
  expect bench.answers == [:ran("py1", 300ms), none, none, :refused(:background_full)]
  expect bench.submit("py") == :ran("py1", 300ms)

  match each("running", "waiting", "neither") {
    "running" => bench.leave(0)
    "waiting" => bench.leave(1)
    else => bench.pass(700ms)  // The first one ends.
  }

  for _ in 0..2 { _ = bench.rejudge("py") }
  expect bench.answers[5..] == [none, :refused(:background_full)]
}

// Returns a pool with room to spare, 10 s after students began to come steadily.
fn with_steady_students(startup: Str, period: Duration) -> Bench {
  var config = py_and_java(10_000, startup)
  config.languages["py"].min_ready = 2
  var bench = Bench.warmed(config)
  bench.ask_every(period, 10s / period, "py")
  bench
}

test "a background request runs beside steady students, who don't wait for it" {
  var bench = with_steady_students("2000", 1s)
  id = bench.rejudge("py")
  bench.ask_every(1s, 15, "py")
  expect bench.ran_within(6s, first: id) and bench.ran_within(0s, first: id + 1)
}

test "a rejudge runs to its end beside steady students" {
  var bench = with_steady_students("3000", 500ms)
  for _ in 0..100 { _ = bench.rejudge("py") }
  later = bench.answers.size
  bench.ask_every(500ms, 120, "py")
  expect all_ran(bench) and bench.ran_within(0s, first: later)
}
