const sample = `
  {
    "memory_budget_mb": 512,
    "run_timeout_seconds": 2.5,
    "contests": {"final": {
      "starts": "2027-03-01T09:00:00+01:00",
      "ends": "2027-03-01T10:00:00Z",
      "submissions_per_minute": {"python": 60}
    }},
    "languages": {"python": {"version": "3.12", "command": ["py", "-I"], "memory_mb": 128}}
  }
  `

fn problem_with(original: Str, replacement: Str) -> Text {
  _ = parse(sample.replace(original, replacement)) catch e { return e.message }
  "none"
}

test "a config gives each language's setup, and defaults for what it leaves out" {
  config = parse(sample)
  expect config.run_timeout_seconds == 2500ms and config.start_timeout_seconds == 60s
  expect config.setup("python")
    == Setup { language: "python", version: "3.12", command: ["py", "-I"], memory_mb: 128 }
  expect config.setup("java") is none
}

test "a mistake is refused, and named" {
  expect problem_with("128", "512") == "none"
  expect problem_with("128", "513") == "one python runner needs more than the whole memory budget"
  expect problem_with("128", "0").contains("memory_mb")
  expect problem_with("2.5", "0").contains("must be above 0")
  expect problem_with(`"py", "-I"`, "").contains("must name a program")
  expect problem_with("run_timeout", "run_timeot").contains("run_timeot")
  expect problem_with("T10", "T08").contains("has to end after it starts")
  expect problem_with(`"python": 60`, `"c": 60`) == "the contest final has the unknown language c"
}

fn problem_with_setting(name: Str, value: Str) -> Text {
  problem_with("512,", "512, \"{name}\": {value},")
}

test "the background's share is a whole percentage, and its time to wait is above 0" {
  config = parse(sample)
  expect config.background_percent == 50 and config.background_wait_timeout_seconds == 3600s
  for value in ["1", "100"] {
    expect problem_with_setting("background_percent", value) == "none"
  }

  for value in ["0", "101", "12.5"] {
    expect problem_with_setting("background_percent", value).contains("background_percent")
  }

  timeout = "background_wait_timeout_seconds"
  expect problem_with_setting(timeout, "0").contains(timeout)
}

test "the limit on starting runners is a whole number from 1 up" {
  expect parse(sample).max_starting == 32
  for value in ["1", "10000000000"] { expect problem_with_setting("max_starting", value) == "none" }
  for value in ["0", "-1", "2.5"] {
    expect problem_with_setting("max_starting", value).contains("max_starting")
  }
}
