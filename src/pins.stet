// The setups that each contest began with. A contest is known by its name.
import error
import io
import json { Json }
import ./config { Config, Contest, Setup }

// `began` tells apart two contests that have had the same name.
pub data Pin { began: Moment, ends: Moment, setups: Map<Text, Setup> = Map() }

pub type Pins { pub readonly by_contest: Map<Text, Pin> = Map() }

pub Pins is Json { is_saved = true }

pub fn Pins.new() -> Pins { Pins {} }

pub fn Pins.setup(self, contest: Str, language: Str) -> Setup? {
  claim result
    == if @by_contest.get(contest) is some(pin) { pin.setups.get(language) } else { none }

  @by_contest.get(contest)?.setups.get(language)
}

// Pins the contests that have begun, and forgets those that are over and off the calendar.
pub fn Pins.update(edit self, config: Config, date: Moment) {
  claim keeps_contests(old self, self, config, date)

  // A contest begins with the setups that are current, even if an earlier one had its name.
  claim every name, contest in config.contests {
    if contest.starts <= date < contest.ends and not is_kept(old self, name, config, date) {
      @by_contest.get(name) is some(pin) and pin.began == date and is_current(pin, contest, config)
    }
  }

  // A running contest ends when the calendar says.
  claim every name, contest in config.contests {
    if contest.starts <= date < contest.ends { @by_contest.get(name)?.ends == contest.ends }
  }

  // Any other keeps its end, unless an entry that overlaps it extends it.
  claim every name, pin in @by_contest {
    is_running(config.contests.get(name), date)
      or ((old @by_contest).get(name) is some(was)
        and pin.ends == extended_end(was, config.contests.get(name)))
  }

  @by_contest.retain((name, pin) => is_still_needed(pin, config.contests.get(name), date))
  spec retained = @by_contest
  for name, contest in config.contests {
    invariant every other: Text {
      if _rest.has(other) or not config.contests.has(other) {
        identical(@by_contest.get(other), retained.get(other))
      }
    }

    invariant every other, listed in config.contests {
      _rest.has(other) or follows(retained.get(other), @by_contest.get(other), listed, config, date)
    }

    if contest.is_running(date) {
      @by_contest.get_or_insert(name, Pin { began: date, ends: contest.ends })
        .follow_entry(contest, config)
    } else if edit @by_contest.get(name) is some(pin) and contest.starts < pin.ends {
      // It may resume after a break. An earlier end isn't followed here, since dates that were
      // mistyped into the past would then make a new contest of the mended entry.
      pin.ends = max(pin.ends, contest.ends)
    }
  }
}

// No edit to the config changes a setup before its contest's end. Nor does one change it later,
// while the calendar still has that contest.
pub spec fn keeps_contests(was: Pins, now: Pins, config: Config, date: Moment) -> Bool {
  every name, pin in was.by_contest {
    if is_kept(was, name, config, date) {
      now.by_contest.get(name) is some(kept) and keeps(pin, kept)
    }
  }
}

spec fn is_kept(pins: Pins, name: Text, config: Config, date: Moment) -> Bool {
  pins.by_contest.get(name) is some(pin)
    and (date < pin.ends
      or (config.contests.get(name) is some(listed) and listed.starts < pin.ends))
}

// What one entry of the calendar does to its pin.
spec fn follows(before: Pin?, after: Pin?, listed: Contest, config: Config, date: Moment) -> Bool {
  now = after else return before is none and not is_running(listed, date)
  was = before
    else return is_running(listed, date)
      and (now.began, now.ends) == (date, listed.ends)
      and is_current(now, listed, config)

  keeps(was, now)
    and now.ends == if is_running(listed, date) { listed.ends } else { extended_end(was, listed) }
}

spec fn is_running(listed: Contest?, date: Moment) -> Bool {
  listed is some(contest) and contest.starts <= date < contest.ends
}

spec fn extended_end(pin: Pin, listed: Contest?) -> Moment {
  if listed is some(entry) and entry.starts < pin.ends < entry.ends { entry.ends } else { pin.ends }
}

spec fn keeps(was: Pin, now: Pin) -> Bool {
  now.began == was.began
    and every language, setup in was.setups { now.setups.get(language) == setup }
}

spec fn is_current(pin: Pin, contest: Contest, config: Config) -> Bool {
  every language, _ in contest.submissions_per_minute {
    pin.setups.get(language) == config.setup(language)
  }
}

// A pin outlasts its contest for the sake of rejudging. An entry that starts after the pinned one's
// end is a new contest with the same name, such as a weekly round.
fn is_still_needed(pin: Pin, listed: Contest?, date: Moment) -> Bool {
  date < pin.ends or (listed is some(contest) and contest.starts < pin.ends)
}

// Takes the entry's end, even if it's earlier, and pins any of its languages that has no setup yet.
fn Pin.follow_entry(edit self, contest: Contest, config: Config) {
  claim keeps(old self, self) and @ends == contest.ends
  claim if old @setups.is_empty() { is_current(self, contest, config) }

  @ends = contest.ends
  for language, _ in contest.submissions_per_minute {
    if not @setups.has(language) and config.setup(language) is some(current) {
      @setups[language] = current
    }
  }
}

// A file that can't be read is an error, since starting afresh could change a contest's version.
pub fn load(path: Path) -> Pins {
  saved = io.read(path) catch io.Error { reason: :missing, .. } { return Pins.new() }
  json.decode_saved<Pins>(saved) catch e { fail error.other("{path.display()} is damaged: {e}") }
}

pub fn Pins.save(self, path: Path) { io.save(path, json.encode(self) + "\n") }
