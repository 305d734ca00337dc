// How many runners of one setup start at once.
import ./bench { Bench, contest, language, plenty, py_and_java }
import ./config { Config }

test "a rush whose runners compete for the CPUs is served, however large the pool is" {
  var config = py_and_java(each(1000, 16_000), "busy")
  config.languages["py"].min_ready = 2
  var bench = Bench.warmed(config)
  for _ in 0..150 { _ = bench.ask("py") }
  bench.pass(2m)
  expect bench.served.size == 150 and bench.timed_out_starts == 0
}

test "students wait for the limit in turn, hold up no other setup, and lack no room" {
  // The smaller pools hold the eight that are running or starting at once, and java's runner.
  budget_mb: u16 = each(10_000, 900)
  var config = Config { ..py_and_java(budget_mb, "2000"), max_starting: 4 }
  config.contests["final"] = contest(0s, 1h, "py")
  var bench = Bench.new(config, each(plenty, 9))
  java_is = each("practice", "behind contestants", "background")
  for _ in 0..10 {
    _ = bench.ask("py", if java_is == "behind contestants" { "final" } else { none })
  }

  id = bench.ask("java", none, is_background: java_is == "background")
  expect bench.await_answer(id) == :ran("java1", 300ms)
  bench.pass(6s)
  for at in 0..10 { expect bench.answers[at] == :ran("py1", 2s + at / 4 * 2s) }
  expect not bench.reasons.any(reason => reason is :memory | :open_files)
}

test "background work that waits for the limit leaves the rest of the share to another setup" {
  var bench = Bench.new(Config { ..py_and_java(1000, "2000"), max_starting: 4 })
  for _ in 0..10 { _ = bench.rejudge("py") }
  id = bench.rejudge("java")
  expect bench.await_answer(id) == :ran("java1", 300ms)
}

test "background work whose target is filled under the limit lets another setup's go first" {
  var config = Config { ..py_and_java(1000, "500"), max_starting: 2, background_percent: 1 }
  config.languages["py"].min_ready = 7
  config.languages["java"] = language("java1", "3000", 300)
  config.languages["java"].min_ready = 1
  var bench = Bench.new(config)
  for name in ["py", "java"] { _ = bench.rejudge(name) }
  bench.pass(10s)
  expect bench.served == [1, 0]
}

test "background work gets its turn at the limit, even if students leave its target no room" {
  var config = Config { ..py_and_java(1000, "300"), max_starting: 1 }
  for name in ["py", "java"] { config.languages[name].min_ready = 5 }
  var bench = Bench.warmed(config)
  bench.run_time = 1m
  for _ in 0..4 { _ = bench.submit("py") }
  _ = bench.rejudge("py")
  bench.pass(3s)
  expect bench.served.size == 5
}

test "lowering the limit stops no runner, and raising it starts more at once" {
  var config = Config { ..py_and_java(10_000, "2000"), max_starting: 4 }
  config.languages["py"].min_ready = 10
  var bench = Bench.new(config)
  bench.reconfigure(c => c.max_starting = 1)
  bench.pass(2s)
  expect bench.ready("py1") == 4 and bench.launched.size == 5
  bench.reconfigure(c => c.max_starting = 5)
  expect bench.launched.size == 9
}

test "a language that's known to hang has one runner starting, and leaves the others warm" {
  var config = py_and_java(1000, java_mb: 200)
  config.languages["py"].min_ready = 2
  named: Text? = each(none, some("final"))
  if named is some(name) {
    config.contests[name] = contest(0s, 1h, "py", per_minute: 12)
    config.contests[name].submissions_per_minute["java"] = 60
  }

  var bench = Bench.warmed(config)
  bench.stuck.add("java")
  for second in 0..300 {
    _ = bench.ask("java", named)
    if second % 5 == 0 {
      id = bench.ask("py", named)
      if second >= 75 { expect bench.answers[id] == :ran("py1", 0s) }
    }

    if second >= 75 { expect bench.starting(bench.current["java"]) <= 1 }
    bench.pass(1s)
  }

  bench.stuck.clear()
  bench.pass(100s)
  expect bench.submit("java", named) is :ran(_, _)
}

test "runners that die together cause one pause, and only lower the limit if they were starting" {
  var config = py_and_java(1000, "2000")
  config.languages["py"].min_ready = 4
  var bench = Bench.new(config)
  py = copy bench.current["py"]
  were_ready = each(true, false)
  bench.pass(if were_ready { 2s } else { 1s })
  for id in 1..=4 { bench.crash(id) }
  bench.pass(500ms)
  expect bench.starting(py) == 0
  bench.pass(1500ms)
  expect bench.starting(py) == if were_ready { 4 } else { 1 }
  bench.pass(2s)
  expect (bench.ready("py1"), bench.starting(py)) == if were_ready { (4, 0) } else { (1, 3) }
}
