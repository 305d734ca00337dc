import ./bench { Bench, language, two_languages }

test "a request waits for a runner to start, and each gets its own" {
  var bench = Bench.new(two_languages())
  expect bench.submit("java") == :ran("21", 3s)
  expect bench.submit("python") == :ran("3.12", 500ms)
  expect bench.submit("cobol") == :refused(:unknown_language)
}

test "requests take turns when there's only memory for one runner" {
  var bench = Bench.new(Config { ..two_languages(), memory_budget_mb: 300 })
  for name in ["python", "java", "python"] { _ = bench.ask(name) }
  bench.pass(10s)
  expect bench.answers == [:ran("3.12", 500ms), :ran("21", 4500ms), :ran("3.12", 6s)]
}

test "a stream of small requests doesn't keep a large one out" {
  var bench = Bench.new(Config { ..two_languages(), memory_budget_mb: 300 })
  for turn in 0..100 {
    _ = bench.ask(if turn == 50 { "java" } else { "python" })
    bench.pass(600ms)
  }

  expect bench.answers[50] is some(:ran(_, waited)) and waited <= 5s
}

test "a setup that crashes is tried less and less often, and holds up no other" {
  var config = two_languages()
  config.languages["java"] = language("21", "crash", 1000)
  var bench = Bench.new(config)
  broken = bench.ask("java")
  expect bench.submit("python") == :ran("3.12", 600ms)
  expect bench.await_answer(broken) == :refused(:waited_too_long)
  expect bench.uptime == 120s and bench.launches == 9
}

test "a runner that never becomes ready is replaced" {
  var config = two_languages()
  config.languages["java"] = language("21", "hang", 300)
  var bench = Bench.new(config)
  _ = bench.ask("java")
  bench.pass(62s)
  expect bench.processes.keys() == [2]
}

test "a caller who leaves gives up their place, or their runner" {
  var bench = Bench.new(two_languages())
  first = bench.ask("python")
  second = bench.ask("python")
  bench.leave(first)
  expect bench.await_answer(second) == :ran("3.12", 500ms) and bench.answers[first] == :withdrawn
  bench.leave(second)
  expect bench.processes.count((_, process) => process.is_stopping) == 1
}

test "closing refuses the queue and evicts spare runners, but lets a submission finish" {
  var bench = Bench.new(two_languages())
  waiting = bench.ask("java")
  _ = bench.submit("python")
  bench.pool.close()
  bench.pass(900ms)
  expect bench.answers[waiting] == :refused(:shutting_down)
  expect bench.processes.values().map(process => process.setup.language) == ["python"]
  bench.pass(100ms)
  expect bench.processes.is_empty()
}
