// Tries generated stories in which two contests begin, end and come round again, among upgrades,
// restarts and failed saves. A model says which version each submission has to run on.
import ./bench { Answer, Bench, at, contest, plenty, two_languages }
import ./config { Config }
import ./pool { RequestId }

type Name = weekly | cup
type Seconds = Int where 0 <= it <= 4

type Step =
  | pass(Seconds)
  | upgrade
  | reinstall
  | schedule(Name, starts_in: Seconds)
  | extend(Name, Seconds)
  | unlist(Name)
  | restart(downtime: Seconds)
  | set_disk(can_save: Bool)

type Story = List<Step> where it.size <= 24

// One holding of a contest.
data Round { number: Int, version: Text, ends: Moment }

type Season {
  bench: Bench,
  rounds: Map<Name, Round> = Map(),
  on_disk: Map<Name, Round> = Map(),
  round_count: Int = 0,
  promised: Map<RequestId, Text> = Map(),
}

// The model looks at the calendar whenever the worker does.
fn Season.follow_calendar(edit self) {
  date = at(@bench.uptime)
  config = copy @bench.pool.config
  for name in Name.all {
    listed = config.contests.get(name.name)
    if @rounds.get(name)?.ends is some(ends) {
      if listed is some(entry) and entry.starts < ends {
        @rounds[name].ends = max(ends, entry.ends)
      } else if date >= ends {
        _ = @rounds.swap_remove(name)
      }
    }

    if listed is some(entry) and entry.starts <= date < entry.ends {
      @round_count += 1
      version = config.languages["python"].version
      fresh = Round { number: @round_count, version, ends: entry.ends }
      @rounds.get_or_insert(name, fresh).ends = entry.ends
    }
  }

  if @bench.can_save { @on_disk = @rounds }
}

fn Season.compete(edit self, name: Name) {
  id = @bench.ask("python", name.name)
  match @rounds.get(name) {
    none => expect @bench.answers[id] == :refused(:not_in_contest)
    some(round) if @on_disk.get(name)?.number == round.number => @promised[id] = round.version
    some(_) => expect @bench.answers[id] == :refused(:contest_not_saved)
  }
}

fn Season.take_step(edit self, index: Int, step: Step) {
  match step {
    :pass(seconds) => for _ in 0..seconds * 10 {
      @bench.pass(100ms)
      @follow_calendar()
    }
    :upgrade => @bench.reconfigure(c => c.languages["python"].version = "v{index}")
    :reinstall => @bench.reinstall("python", "v{index}")
    :schedule(name, starts_in) => {
      starts = @bench.uptime + starts_in * 1s
      @bench.reconfigure(c => c.contests[name.name] = contest(starts, starts + 3s, "python", 60))
    }
    :extend(name, seconds) => @bench.reconfigure(c => {
      if edit c.contests.get(name.name) is some(entry) { entry.ends += seconds * 1s }
    })
    :unlist(name) => @bench.reconfigure(c => _ = c.contests.swap_remove(name.name))
    :restart(downtime) => {
      @bench.restart(downtime * 1s)
      @rounds = @on_disk  // Nothing has run in a round that wasn't saved.
    }
    :set_disk(can_save) => {
      @bench.can_save = can_save
      @bench.carry_out()
    }
  }

  @follow_calendar()
}

// A student submits to each contest after every step.
fn Season.after(story: [Step], memory_budget_mb: config.Megabytes) -> Season {
  var config = Config { ..two_languages(), memory_budget_mb, max_starting: plenty }
  _ = config.languages.swap_remove("java")
  config.contests["weekly"] = contest(1s, 4s, "python", per_minute: 60)
  config.contests["cup"] = contest(3s, 12s, "python", per_minute: 60)
  var season = Season { bench: Bench.new(config) }
  for index, step in story {
    season.take_step(index, step)
    for name in Name.all { season.compete(name) }
  }

  season
}

// There's only room for two runners, so some students are still waiting several steps later.
// Returns their answers.
fn play(story: [Step]) -> List<Answer?> {
  var season = Season.after(story, 200)
  for id, version in season.promised {
    answer = season.bench.await_answer(id)
    expect answer is :cut_off or (answer is :ran(ran_on, _) and ran_on == version)
  }

  season.bench.answers
}

test "whatever happens, all of a round's submissions run on the version that it began with" (
  story: Story,
) {
  _ = play(story)
}

test "whatever happened to the calendar, a student who could be foreseen finds a warm runner" (
  story: Story,
) {
  var season = Season.after(story + [:set_disk(true)], 100_000)
  for index in 0..8 {
    // This is longer than a start takes, and each contest has just had a student if it could.
    season.take_step(index, :pass(1))
    for name in Name.all {
      round = season.rounds.get(name) else continue
      expect season.bench.submit("python", name.name) == :ran(round.version, 0s)
    }
  }
}

test "two contests keep their own versions through a restart, and the next round moves on" {
  answers =
    play([:pass(1), :reinstall, :pass(2), :upgrade, :restart(0), :schedule(:weekly, 1), :pass(1)])

  versions = answers[8..].map(answer => if answer is some(:ran(version, _)) { version } else { "" })
  expect versions == ["3.12", "v1", "3.12", "v1", "v3", "v1"]
}
