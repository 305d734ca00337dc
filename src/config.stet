// What the operator writes in pool.json.
import json { Json }
import time

pub type Megabytes = u32 where it > 0
pub type Timeout = time.Seconds where it > 0s, "must be above 0"
pub type Lead = time.Seconds where it >= 0s, "can't be negative"
pub type Percent = Int where 1 <= it <= 100, "must be from 1 to 100"
pub type Limit = Int where it >= 1, "must be at least 1"
pub type Words = List<Text> where not it.is_empty(), "must name a program"

pub data Config {
  memory_budget_mb: Megabytes,
  languages: Map<Text, Language>,
  contests: Map<Text, Contest> = Map(),
  start_timeout_seconds: Timeout = 60s,
  max_starting: Limit = 32,
  wait_timeout_seconds: Timeout = 120s,
  run_timeout_seconds: Timeout = 30s,
  warm_ahead_seconds: Lead = 120s,
  max_output_mb: Megabytes = 16,
  background_percent: Percent = 50,
  background_wait_timeout_seconds: Timeout = 1h,
}

pub data Language { version: Text, command: Words, memory_mb: Megabytes, min_ready: u32 = 0 }

// `submissions_per_minute` lists the contest's languages, each with the rate to expect at its peak.
pub data Contest { starts: Moment, ends: Moment, submissions_per_minute: Map<Text, u32> }
  where starts < ends, "has to end after it starts"

pub fn Contest.is_running(self, date: Moment) -> Bool { @starts <= date < @ends }

pub Config is Json

// All that a runner is made from. Two runners can stand in for each other only if their setups are
// equal, so a change to any of these fields makes the old runners stale.
pub data Setup { language: Text, version: Text, command: Words, memory_mb: Megabytes }

pub data Invalid { message: Text }

pub Invalid is Shown {
  fn text(self) -> Text { "pool.json: {@message}" }
}

pub fn parse(source: [u8]) -> Config {
  config = json.decode_strict<Config>(source) catch e { fail Invalid { message: "{e}" } }
  for name, language in config.languages {
    if language.memory_mb > config.memory_budget_mb {
      fail Invalid { message: "one {name} runner needs more than the whole memory budget" }
    }
  }

  for name, contest in config.contests {
    for language, _ in contest.submissions_per_minute {
      if not config.languages.has(language) {
        fail Invalid { message: "the contest {name} has the unknown language {language}" }
      }
    }
  }

  config
}

pub fn Config.setup(self, language: Str) -> Setup? {
  claim (result is not none) == @languages.has(language)
  claim if result is some(setup) {
    @languages.get(language) is some(listed)
      and setup.language == language
      and setup.version == listed.version
      and setup.command == listed.command
      and setup.memory_mb == listed.memory_mb
  }

  Language { version, command, memory_mb, .. } = try @languages.get(language)
  Setup { language, version, command, memory_mb }
}

pub fn Config.set_setup(edit self, setup: Setup) {
  require @languages.has(setup.language)
  claim every name: Text {
    @setup(name) == if name == setup.language { setup } else { (old self).setup(name) }
  }

  edit language = @languages[setup.language]
  language.version = setup.version
  language.command = setup.command
  language.memory_mb = setup.memory_mb
}

pub fn Config.setups(self) -> List<Setup> { @languages.keys().filter_map(name => @setup(name)) }
