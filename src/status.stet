// What the worker is doing right now.
import time
import unicode
import ./config { Megabytes, Setup }
import ./fleet { Phase }
import ./pool { Now, Pool }
import ./report

pub data Status {
  used_mb: Int,
  budget_mb: Megabytes,
  max_runners: Int,  // as many as the limit on open files allows
  queued: Int,
  waiting_contest: Int,
  waiting_practice: Int,
  waiting_background: Int,
  background_mb: Int,
  background_share_mb: Int,
  trials: List<Trial> = [],  // An older worker has none, and leaves this out.
  setups: List<SetupStatus>,
  config_problem: Text?,
}

pub data Trial { language: Text, version: Text, current_version: Text }

pub data SetupStatus {
  language: Text,
  version: Text,
  target: Int,
  ready: Int,
  starting: Int,
  in_use: Int,
  stopping: Int,
  startup_ms: time.Milliseconds?,  // none until a start has been measured
  contests: List<Text>,            // the running contests that keep this setup
}

pub fn of(pool: Pool, now: Now, config_problem: Text?) -> Status {
  targets = pool.targets(now)
  var setups = Set.of(targets.keys())
  for _, runner in pool.fleet.runners { setups.add(runner.setup) }
  rows = setups.map(setup => SetupStatus {
    language: setup.language,
    version: setup.version,
    target: targets.get(setup) else 0,
    ready: count(pool, setup, :ready),
    starting: count(pool, setup, :starting),
    in_use: count(pool, setup, :in_use),
    stopping: count(pool, setup, :stopping),
    startup_ms: pool.measured_startup(setup),
    contests: pool.pins.by_contest.filter_map((name, pin) => {
      if now.date < pin.ends and pin.setups.get(setup.language) == setup { name } else { none }
    }),
  })

  trials = pool.trials().map(setup => Trial {
    language: setup.language,
    version: setup.version,
    current_version: pool.config.languages[setup.language].version,
  })

  Status {
    used_mb: pool.fleet.used_mb,
    budget_mb: pool.fleet.budget_mb,
    max_runners: pool.fleet.max_runners,
    queued: pool.queue.size,
    waiting_contest: pool.queue.count(request => request.class is :contest),
    waiting_practice: pool.queue.count(request => request.class is :practice),
    waiting_background: pool.queue.count(request => request.class is :background),
    background_mb: pool.fleet.background.mb,
    background_share_mb: pool.fleet.background_share().mb,
    trials: trials.sorted_by(trial => trial.language[..]),
    setups: rows.sorted_by(row => (row.language[..], row.version[..])),
    config_problem,
  }
}

fn count(pool: Pool, setup: Setup, phase: Phase) -> Int {
  pool.fleet.runners.count((_, runner) => runner.phase == phase and runner.setup == setup)
}

pub fn Status.describe(self) -> Text {
  var rows: List<List<Text>> = [
    [
      "language", "version", "target", "ready", "starting", "in use", "stopping", "startup",
      "kept for",
    ],
  ]
  for row in @setups {
    names: List<Text> = [row.language, row.version]
    counts = [row.target, row.ready, row.starting, row.in_use, row.stopping].map(n => "{n}")
    startup = row.startup_ms.map(report.seconds) else "-"
    rows.push(names + counts + [startup, row.contests.join(", ")])
  }

  var text = "{@used_mb} of {@budget_mb} MB taken, {@queued} waiting.\n"
  allowed = @max_runners.with_noun("runner", "runners")
  text.add("The limit on open files allows {allowed}.\n")
  text.add("Waiting: {@waiting_contest} contest, {@waiting_practice} practice, ")
  text.add("{@waiting_background} background.\n")
  text.add("Background holds {@background_mb} of {@background_share_mb} MB.\n")
  for Trial { language, version, current_version } in @trials {
    text.add("{language} {version} is on trial, and {language} {current_version} still serves.\n")
  }

  text.add("\n")
  text.add(unicode.format_table(rows, [
    :left,
    :left,
    :right,
    :right,
    :right,
    :right,
    :right,
    :right,
  ]))
  if @config_problem is some(problem) { text.add("\nKeeping the last good config: {problem}\n") }
  text
}
