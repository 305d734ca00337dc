// A Pool with imaginary runners, for tests. It keeps its own account of them from the pool's
// orders, and checks the rules against that at every step.
import ./config { Config, Contest, Language, Megabytes, Setup }
import ./fleet { RunnerId }
import ./open_files { Capacity }
import ./pins { Pins }
import ./pool { Need, Now, Pool, Reason, Refusal, RequestId }

const step = 100ms
pub const stop_time = 500ms
pub const run_time = 1s

// No test's budget holds more runners than this.
pub const plenty = 100_000

// A runner's command says how it warms up: in that many milliseconds, or "crash" or "hang". One
// that's "busy" needs a second on one of the machine's two CPUs.
pub fn language(version: Str, startup: Str, memory_mb: Megabytes) -> Language {
  Language { version, command: [startup], memory_mb }
}

pub fn two_languages() -> Config {
  Config {
    memory_budget_mb: 1000,
    languages: Map.of_pairs([
      ("python", language("3.12", "500", 100)),
      ("java", language("21", "3000", 300)),
    ]),
  }
}

// The version of py is "py1", and that of java is "java1".
pub fn py_and_java(
  memory_budget_mb: Megabytes,
  py_startup: Str = "300",
  java_mb: Megabytes = 100,
) -> Config {
  var config = Config { memory_budget_mb, languages: Map() }
  config.languages["py"] = language("py1", py_startup, 100)
  config.languages["java"] = language("java1", "300", java_mb)
  config
}

// Returns the date at that uptime.
pub fn at(uptime: Duration) -> Moment { Moment.epoch() + uptime }

pub fn contest(starts: Duration, ends: Duration, language: Str, per_minute: u32 = 0) -> Contest {
  Contest {
    starts: at(starts),
    ends: at(ends),
    submissions_per_minute: Map.of_pairs([(language, per_minute)]),
  }
}

pub type Answer = ran(version: Text, waited: Duration) | refused(Refusal) | withdrawn | cut_off

pub data Process {
  setup: Setup,
  ready_at: Duration? = none,
  ends_at: Duration? = none,
  cpu_needed: Duration = 0s,
  serves: RequestId? = none,
  is_background: Bool = false,
  is_stopping: Bool = false,
}

pub data Bench {
  pool: Pool,
  capacity: Capacity,
  current: Map<Text, Setup>,  // the setup that each language should be on
  uptime: Duration = 0s,
  processes: Map<RunnerId, Process> = Map(),
  answers: List<Answer?> = [],   // by request id
  reasons: List<Reason> = [],    // for each request that was served after a wait
  served: List<RequestId> = [],  // in the order that they got their runners
  launched: List<Text> = [],     // the version of each runner
  timed_out_starts: Int = 0,
  failing: Set<Setup> = Set(),    // those that have had a start fail since one was last ready
  run_time: Duration = run_time,  // of the submissions that begin from now on
  stuck: Set<Text> = Set(),       // the languages whose starts hang, whatever their command
  can_save: Bool = true,
  most_background: Int = 0,  // the most runners that it has held at once
}

pub fn Bench.new(config: Config, max_runners: Size = plenty, max_callers: Size = plenty) -> Bench {
  capacity = Capacity { callers: max_callers, runners: max_runners }
  var bench = Bench {
    pool: Pool.new(config, Pins.new(), capacity),
    capacity,
    current: setups_of(config),
  }

  bench.carry_out()
  bench
}

// Returns a pool that has had 10 s to warm up.
pub fn Bench.warmed(config: Config, max_runners: Size = plenty) -> Bench {
  var bench = Bench.new(config, max_runners)
  bench.pass(10s)
  bench
}

fn setups_of(config: Config) -> Map<Text, Setup> {
  Map.of(config.setups(), setup => (setup.language, setup))
}

pub fn Bench.now(self) -> Now { Now { date: at(@uptime), uptime: @uptime } }

pub fn Bench.ask(
  edit self,
  language: Str,
  contest: Text? = none,
  is_background: Bool = false,
) -> RequestId {
  id = @answers.size
  @answers.push(none)
  @pool.enqueue(id, Need { language, contest }, is_background, @now()) catch refusal {
    @answer(id, :refused(refusal))
  }

  @carry_out()
  id
}

pub fn Bench.rejudge(edit self, language: Str, contest: Text? = none) -> RequestId {
  @ask(language, contest, is_background: true)
}

// Asks, and lets time pass until there's an answer.
pub fn Bench.submit(edit self, language: Str, contest: Text? = none) -> Answer {
  id = @ask(language, contest)
  @await_answer(id)
}

pub fn Bench.await_answer(edit self, id: RequestId) -> Answer {
  loop {
    if @answers[id] is some(answer) { return answer }
    @pass(step)
  }
}

// A student comes at the start of each period.
pub fn Bench.ask_every(
  edit self,
  period: Duration,
  times: Int,
  language: Str,
  contest: Text? = none,
) {
  for _ in 0..times {
    _ = @ask(language, contest)
    @pass(period)
  }
}

// Whether every request from `first` on has run, after no longer a wait than that.
pub fn Bench.ran_within(self, wait: Duration, first: RequestId = 0) -> Bool {
  @answers[first..].all(answer => answer is some(:ran(_, waited)) and waited <= wait)
}

pub fn Bench.leave(edit self, id: RequestId) {
  if @pool.withdraw(id) is not none { @answer(id, :withdrawn) }
  for runner in @processes.keys() {
    if @processes[runner].serves == id and @pool.abandon(runner) is not none { @stop(runner) }
  }

  @carry_out()
}

pub fn Bench.reconfigure(edit self, change: fn(edit Config)) {
  var config = copy @pool.written
  change(edit config)
  @take_up(config)
  @carry_out()
}

// Changes a version with no trial, by removing the language and adding it again.
pub fn Bench.reinstall(edit self, language: Str, version: Str) {
  var without = copy @pool.written, config = copy @pool.written
  _ = without.languages.swap_remove(language)
  @take_up(without)
  config.languages[language].version = version
  @take_up(config)
  @carry_out()
}

fn Bench.take_up(edit self, config: Config) {
  @pool.reconfigure(config, @now())
  @current.retain((name, _) => config.languages.has(name))
  for setup in config.setups() { _ = @current.get_or_insert(setup.language, setup) }
  @switch_to_ready()
}

fn Bench.switch_to_ready(edit self) {
  for _, process in @processes {
    if @is_ready(process) and @pool.written.setup(process.setup.language) == process.setup {
      @current[process.setup.language] = process.setup
    }
  }
}

// Kills the worker and its runners. The next one has only the config and the pins that were saved.
pub fn Bench.restart(edit self, downtime: Duration) {
  @processes.clear()
  @failing.clear()
  for edit answer in @answers {
    if answer is none { answer = :cut_off }
  }

  @uptime += downtime
  @pool = Pool.new(@pool.written, @pool.saved_pins, @capacity)
  @current = setups_of(@pool.written)
  @carry_out()
}

// Kills a runner, whatever it's doing.
pub fn Bench.crash(edit self, id: RunnerId) { @end_process(id) }

// Every runner ends here, healthy or not. It's only a failed start if it wasn't ready yet.
fn Bench.end_process(edit self, id: RunnerId) {
  process = @processes.swap_remove(id) else panic("it's running")
  if @is_starting(process) { @failing.add(process.setup) }
  _ = @pool.note_ended(id, @now())
}

pub fn Bench.pass(edit self, time: Duration) {
  for _ in 0..time / step {
    @uptime += step
    @share_cpus()
    for id in @processes.keys() {
      if @processes[id].ready_at == @uptime {
        if not @processes[id].is_stopping { _ = @failing.swap_remove(@processes[id].setup) }
        @pool.note_ready(id, @now())
        @switch_to_ready()
      }

      if @processes[id].ends_at == @uptime { @end_process(id) }
    }

    @carry_out()
  }
}

fn Bench.share_cpus(edit self) {
  busy = @processes.filter_map((id, process) => {
    if process.cpu_needed > 0s and not process.is_stopping { id } else { none }
  })

  for id in busy {
    edit process = @processes[id]
    process.cpu_needed -= step * 2 / max(busy.size, 2)
    if process.cpu_needed <= 0s { process.ready_at = @uptime }
  }
}

// Counts the runners of that version that are warm and unused.
pub fn Bench.ready(self, version: Str) -> Int {
  @processes.count((_, process) => process.setup.version == version and @is_ready(process))
}

// Adds up the pool's targets for the setups that have that version.
pub fn Bench.target(self, version: Str) -> Int {
  @pool.targets(@now())
    .map((setup, count) => if setup.version == version { count } else { 0 })
    .sum()
}

pub fn Bench.starting(self, setup: Setup) -> Int {
  @processes.count((_, process) => process.setup == setup and @is_starting(process))
}

fn Bench.is_starting(self, process: Process) -> Bool {
  not (process.ready_at is some(at) and at <= @uptime) and not process.is_stopping
}

pub fn Bench.is_idle(self) -> Bool { @processes.all((_, process) => @is_ready(process)) }

fn Bench.is_ready(self, process: Process) -> Bool {
  process.ready_at is some(at)
    and at <= @uptime
    and process.serves is none
    and not process.is_stopping
}

fn Bench.answer(edit self, id: RequestId, answer: Answer) {
  expect @answers[id] is none  // No request is answered twice.
  @answers[id] = answer
}

fn Bench.stop(edit self, id: RunnerId) {
  @processes[id].is_stopping = true
  @processes[id].ends_at = @uptime + stop_time
}

fn Bench.note_background(edit self, id: RunnerId) {
  @processes[id].is_background = true
  held = @processes.values().filter(process => process.is_background)
  @most_background = max(@most_background, held.size)
  if held.size == 1 { return }
  percent = @pool.config.background_percent
  held_mb = held.sum(process => Int(process.setup.memory_mb))
  expect held_mb * 100 <= percent * @pool.config.memory_budget_mb
  expect held.size * 100 <= percent * @capacity.runners
}

pub fn Bench.carry_out(edit self) {
  expect setups_of(@pool.config) == @current
  @pool.follow_calendar(@now())
  if @can_save { @pool.note_pins_saved() }
  for order in @pool.decide(@now()) {
    match order {
      :launch(reservation) => {
        limit = if @failing.has(reservation.setup) { 1 } else { @pool.written.max_starting }
        expect @starting(reservation.setup) < limit
        is_stuck = @stuck.has(reservation.setup.language)
        startup = if is_stuck { "hang" } else { reservation.setup.command[0][..] }
        @launched.push(reservation.setup.version)
        @processes[reservation.id] = Process {
          setup: reservation.setup,
          ready_at: startup.to_int().map(ms => @uptime + ms * 1ms),
          ends_at: if startup == "crash" { @uptime + step } else { none },
          cpu_needed: if startup == "busy" { 1s } else { 0s },
        }

        used_mb = @processes.values().sum(process => Int(process.setup.memory_mb))
        expect used_mb <= @pool.config.memory_budget_mb and @processes.size <= @capacity.runners
      }
      :run(lease, request, setup) => {
        expect @is_ready(@processes[lease.id]) and @processes[lease.id].setup == setup
        expect setup.language == request.need.language
        expect not @pool.queue.any(other => {
          other.class.rank < request.class.rank
            and (other.contest_setup else @pool.config.setup(other.need.language)) == setup
        })

        @processes[lease.id].serves = request.id
        @processes[lease.id].ends_at = @uptime + @run_time
        if request.class is :background { @note_background(lease.id) }
        @served.push(request.id)
        if request.arrived < @uptime { @reasons.push(request.reason) }
        @answer(request.id, :ran(setup.version, @uptime - request.arrived))
      }
      :stop(dismissal) | :give_up_start(dismissal, _) => {
        expect @processes[dismissal.id].serves is none  // A runner in use is never evicted.
        if order is :give_up_start(_, _) {
          @timed_out_starts += 1
          @failing.add(@processes[dismissal.id].setup)
        }

        @stop(dismissal.id)
      }
      :refuse(request, refusal) => @answer(request.id, :refused(refusal))
    }
  }
}
