// How many spare runners contests and practice want of each setup, whether or not they fit.
part of pool

// This stands for the startup time of a language until one has been measured.
const guessed_startup = 1s

pub fn Pool.measured_startup(self, setup: Setup) -> Duration? { @histories.get(setup)?.startup() }

// Until a new setup has been measured, it's taken to be like the language's previous one.
fn Pool.startup(self, setup: Setup) -> Duration {
  @measured_startup(setup) else @earlier_startup(setup.language) else guessed_startup
}

fn Pool.earlier_startup(self, language: Str) -> Duration? {
  startups = @histories.filter_map((setup, history) => {
    if setup.language == language { history.startup() } else { none }
  })

  startups.last()
}

fn Pool.peak(self, need: Need, now: Now) -> Size { @demands.get(need)?.peak(now.uptime) else 0 }

fn Pool.wanted_for_practice(self, now: Now) -> Counts {
  Map.of(@config.setups(), setup => {
    min_ready = @config.languages[setup.language].min_ready
    (setup, max(@peak(Need { language: setup.language }, now), min_ready))
  })
}

fn Pool.wanted_for_contests(self, now: Now) -> Counts {
  var wanted = Map<Setup, Size>()
  for name in Set.of(@config.contests.keys() + @pins.by_contest.keys()) {
    for setup, count in @wanted_for_contest(name, now) { wanted.get_or_insert(setup, 0) += count }
  }

  wanted
}

// A contest that has begun has students whatever the calendar says. The calendar's rate is a floor,
// and a contest that turns out busier gets more.
fn Pool.wanted_for_contest(self, name: Str, now: Now) -> Counts {
  var wanted = Map<Setup, Size>()
  pin = @pins.by_contest.get(name)
  if pin is some(begun) {
    for language, setup in begun.setups {
      peak = @peak(Need { language, contest: name }, now)
      if now.date < begun.ends or peak > 0 { wanted[setup] = peak }
    }
  }

  contest = @config.contests.get(name) else return wanted
  is_pinned = pin is some(begun) and contest.starts < begun.ends  // Else it's the next of its name.
  for language, per_minute in contest.submissions_per_minute {
    pinned = if is_pinned { @pins.setup(name, language) } else { none }
    setup = pinned else @config.setup(language) else panic("the config has a contest's languages")
    startup = @startup(setup)
    if contest.starts - @config.warm_ahead_seconds - startup <= now.date < contest.ends {
      peak = @peak(Need { language, contest: name }, now)
      wanted[setup] = max(forecast.for_rate(per_minute, startup), peak)
    }
  }

  wanted
}

fn Pool.is_wanted(self, setup: Setup, now: Now) -> Bool {
  (@wanted_for_contests(now).get(setup) else 0) > 0
    or (@wanted_for_practice(now).get(setup) else 0) > 0
}
