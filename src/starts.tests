// How many runners of one setup start at once.
import ./bench { Bench, language }
import ./config { Config, Megabytes }

// Each takes 100 MB. The version of py is "py1", and that of java is "java1".
fn py_and_java(memory_budget_mb: Megabytes, py_startup: Str) -> Config {
  var config = Config { memory_budget_mb, languages: Map() }
  config.languages["py"] = language("py1", py_startup, 100)
  config.languages["java"] = language("java1", "300", 100)
  config
}

test "a rush whose runners compete for the CPUs is served, however large the pool is" {
  var config = py_and_java(each(1000, 16_000), "busy")
  config.languages["py"].min_ready = 2
  var bench = Bench.new(config)
  bench.pass(10s)
  for _ in 0..150 { _ = bench.ask("py") }
  bench.pass(2m)
  expect bench.served.size == 150 and bench.timed_out_starts == 0
}
