// The setups that each contest began with. A contest is known by its name.
import error
import io
import json { Json }
import ./config { Config, Contest, Setup }

// `began` tells apart two contests that have had the same name.
pub data Pin { began: Moment, ends: Moment, setups: Map<Text, Setup> = Map() }

pub type Pins { pub readonly by_contest: Map<Text, Pin> = Map() }

pub Pins is Json { is_saved = true }

pub fn Pins.new() -> Pins { Pins {} }

pub fn Pins.setup(self, contest: Str, language: Str) -> Setup? {
  @by_contest.get(contest)?.setups.get(language)
}

// Pins the contests that have begun, and forgets those that are over and off the calendar.
pub fn Pins.update(edit self, config: Config, date: Moment) {
  // No edit to the config changes a setup before its contest's end. Nor does one change it later,
  // while the calendar still has that contest.
  claim every name, pin in old @by_contest {
    if date < pin.ends or (config.contests.get(name) is some(listed) and listed.starts < pin.ends) {
      @by_contest.get(name) is some(now) and keeps(pin, now)
    }
  }

  // A contest begins with the setups that are current.
  claim every name, contest in config.contests {
    if contest.starts <= date < contest.ends and not (old @by_contest).has(name) {
      @by_contest.get(name) is some(pin) and is_current(pin, contest, config)
    }
  }

  @by_contest.retain((name, pin) => is_still_needed(pin, config.contests.get(name), date))
  for name, contest in config.contests {
    if contest.is_running(date) {
      @by_contest.get_or_insert(name, Pin { began: date, ends: contest.ends })
        .extend(contest, config)
    }
  }
}

spec fn keeps(was: Pin, now: Pin) -> Bool {
  every language, setup in was.setups { now.setups.get(language) == setup }
}

spec fn is_current(pin: Pin, contest: Contest, config: Config) -> Bool {
  every language, _ in contest.submissions_per_minute {
    pin.setups.get(language) == config.setup(language)
  }
}

// A pin outlasts its contest for the sake of rejudging. An entry that starts after the pinned one's
// end is a new contest with the same name, such as a weekly round.
fn is_still_needed(pin: Pin, listed: Contest?, date: Moment) -> Bool {
  date < pin.ends or (listed is some(contest) and contest.starts < pin.ends)
}

// Follows a change to the contest's end, and pins any of its languages that has no setup yet.
fn Pin.extend(edit self, contest: Contest, config: Config) {
  claim keeps(old self, self)
  claim if old @setups.is_empty() { is_current(self, contest, config) }

  @ends = contest.ends
  for language, _ in contest.submissions_per_minute {
    if not @setups.has(language) and config.setup(language) is some(current) {
      @setups[language] = current
    }
  }
}

// A file that can't be read is an error, since starting afresh could change a contest's version.
pub fn load(path: Path) -> Pins {
  saved = io.read(path) catch io.Error { reason: :missing, .. } { return Pins.new() }
  json.decode_saved<Pins>(saved) catch e { fail error.other("{path.display()} is damaged: {e}") }
}

pub fn Pins.save(self, path: Path) { io.save(path, json.encode(self) + "\n") }
