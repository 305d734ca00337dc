import ./bench { at, contest, language, two_languages }

fn ahead_of_final() -> Config {
  Config { ..two_languages(), contests: Map.of_pairs([("final", contest(1h, 2h, "python"))]) }
}

// The final began on 3.12, and the config has since moved on to 3.13.
fn after_upgrade() -> (Pins, Config) {
  var pins = Pins.new(), config = ahead_of_final()
  pins.update(config, at(1h))
  config.languages["python"] = language("3.13", "500", 100)
  (pins, config)
}

fn Pins.version(self) -> Text? { @setup("final", "python")?.version }

test "a contest is pinned from its start, and only for its own languages" {
  var pins = Pins.new()
  pins.update(ahead_of_final(), at(1h - 1us))
  expect pins.version() is none
  pins.update(ahead_of_final(), at(1h))
  expect pins.version() == "3.12" and pins.setup("final", "java") is none
}

test "a contest that was never seen running has no version to keep" {
  var pins = Pins.new()
  pins.update(ahead_of_final(), at(2h))
  expect pins.version() is none
}

test "no edit to the calendar, and no jump of the clock, changes a running contest's version" {
  var (pins, config) = after_upgrade()
  match each("removed", "earlier", "postponed", "tomorrow", "extended", "unedited") {
    "removed" => config.contests.clear()
    "earlier" => config.contests["final"] = contest(0s, 2h, "python")
    "postponed" => config.contests["final"] = contest(100m, 3h, "python")
    "tomorrow" => config.contests["final"] = contest(25h, 26h, "python")
    "extended" => config.contests["final"] = contest(1h, 9h, "python")
    else => {}
  }

  pins.update(config, at(each(0s, 90m)))
  config.contests = ahead_of_final().contests
  pins.update(config, at(91m))
  expect pins.version() == "3.12"
}

test "a language that's added partway is pinned then" {
  var (pins, config) = after_upgrade()
  config.contests["final"].submissions_per_minute["java"] = 1
  pins.update(config, at(90m))
  expect pins.version() == "3.12" and pins.setup("final", "java")?.version == "21"
}

test "a version is kept after the end, until the contest leaves the calendar" {
  var (pins, config) = after_upgrade()
  pins.update(config, at(1000h))
  expect pins.version() == "3.12"
  config.contests.clear()
  pins.update(config, at(1000h))
  expect pins.by_contest.is_empty()
}

test "a later contest of the same name begins afresh" {
  var (pins, config) = after_upgrade()
  config.contests["final"] = contest(2h, 3h, "python")
  pins.update(config, at(2h))
  expect pins.version() == "3.13"
}

test "an extended contest keeps its version until its new end, even off the calendar" {
  var (pins, config) = after_upgrade()
  config.contests["final"] = contest(each(1h, 100m), 3h, "python")  // It may take a break first.
  pins.update(config, at(90m))
  config.contests.clear()
  pins.update(config, at(3h - 1us))
  expect pins.version() == "3.12"
  pins.update(config, at(3h))
  expect pins.version() is none
}

test "a contest that's cut short makes way for the next of its name" {
  var (pins, config) = after_upgrade()
  config.contests["final"] = contest(1h, 100m, "python")
  pins.update(config, at(90m))
  config.contests["final"] = contest(100m, 3h, "python")
  pins.update(config, at(100m))
  expect pins.version() == "3.13"
}

test "dates that are mistyped into the past don't end a running contest" {
  var (pins, config) = after_upgrade()
  config.contests["final"] = contest(1m, 2m, "python")
  pins.update(config, at(90m))
  config.contests = ahead_of_final().contests
  pins.update(config, at(91m))
  expect pins.version() == "3.12"
}
