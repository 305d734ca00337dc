// Who goes first, among contestants, practice and background work.
import ./bench { Bench, contest, language, plenty }
import ./config { Config, Megabytes }

// The version of py is "py1", and that of java is "java1".
fn py_and_java(memory_budget_mb: Megabytes) -> Config {
  languages: Map<Text, config.Language> =
    Map.of_pairs([("py", language("py1", "300", 100)), ("java", language("java1", "300", 200))])
  Config { memory_budget_mb, languages }
}

fn with_final(memory_budget_mb: Megabytes, per_minute: u32, ends: Duration = 10h) -> Config {
  var config = py_and_java(memory_budget_mb)
  config.contests["final"] = contest(0s, ends, "py", per_minute)
  config
}

// Returns a pool that has had 10 s to warm up.
fn warmed(config: Config, max_runners: Size = plenty) -> Bench {
  var bench = Bench.new(config, max_runners)
  bench.pass(10s)
  bench
}

// Returns the order in which P1, C1, P2 and C2 run. They arrive from 10.1 s to 10.4 s.
fn order_if_final_ends(ends: Duration) -> Text {
  var bench = warmed(with_final(100, 60, ends))
  _ = bench.submit("py")
  for turn in 0..4 {
    bench.pass(100ms)
    _ = bench.ask("py", if turn % 2 == 1 { "final" } else { none })
  }

  bench.pass(10s)
  names: [Str] = ["P1", "C1", "P2", "C2"]
  bench.served[1..].map(id => names[id - 1]).join(" ")
}

test "contestants go before practice, if their contest hadn't ended when they arrived" {
  expect order_if_final_ends(each(1h, 10_500ms)) == "C1 C2 P1 P2"
  expect order_if_final_ends(10_400ms) == "C1 P1 P2 C2"
  expect order_if_final_ends(5s) == "P1 C1 P2 C2"
}

test "a contestant gets the memory of a runner that was starting for practice" {
  var bench = warmed(with_final(200, 0))
  practice = bench.ask("java")
  expect bench.submit("py", "final") == :ran("py1", 800ms)
  expect bench.await_answer(practice) is :ran(_, _) and bench.served == [1, 0]
}
