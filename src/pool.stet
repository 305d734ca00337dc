// The worker's state and decisions. It's told what has happened, and `decide` returns what to do
// about it. It uses no ports.
part pool_allotment, pool_background, pool_room, pool_specs, pool_trials

import ./config { Config, Setup }
import ./counts { Counts, combine }
import ./fleet { Dismissal, Fleet, Lease, Reservation, RunnerId }
import ./forecast { Demand }
import ./history { History }
import ./open_files { Capacity }
import ./pins { Pins }
import ./plan { Line, Plan }
import ./room { Room, Shortage }

// This stands for the startup time of a language until one has been measured.
const guessed_startup = 1s

// Starting a process holds up the worker for a millisecond or two, so a large warm-up is spread
// over several calls of `decide`, with students served in between.
const max_starts_at_once = 8

// The calendar goes by the date, and all else by the uptime, which never jumps.
pub data Now { date: Moment, uptime: Duration }

pub type RequestId = Size

// What a request needs a runner for.
pub data Need { language: Text, contest: Text? = none }

// A lower rank is served first.
pub table Class | rank: Int {
  contest       | 0
  practice      | 1
  background    | 2
}

// Why a student had to wait.
pub table Reason | explanation: Str {
  not_expected   | "no recent demand, so no runner was kept warm"
  warming_up     | "the language's first runners were still starting"
  setup_changed  | "the language's runners were being replaced"
  burst          | "more requests than forecast"
  memory         | "no room in the memory budget"
  start_failed   | "runners were failing to start, or dying unused"
  open_files     | "no room in the limit on open files"
  background     | "background work waits its turn"
}

table reason_for(shortage: Shortage) -> Reason {
  :memory     => :memory
  :open_files => :open_files
}

pub data Request {
  id: RequestId,
  need: Need,
  class: Class,
  arrived: Duration,
  reason: Reason,  // This only matters if the request isn't served at once.
  // It keeps this while it waits, since its contest may end, and another take the name.
  contest_setup: Setup?,
}

pub table Refusal   | message: Str {
  unknown_language  | "there's no such language"
  not_in_contest    | "no contest of that name has begun with that language"
  contest_not_saved | "the worker can't save which versions the contest uses"
  over_budget       | "its runner needs more than the whole memory budget"
  waited_too_long   | "no runner became ready in time"
  shutting_down     | "the worker is shutting down"
  background_full   | "background work already has half of the callers' places"
}

pub type Order =
  | launch(Reservation)
  | run(Lease, Request, Setup)
  | stop(Dismissal)
  | give_up_start(Dismissal, Setup)
  | refuse(Request, Refusal)

pub type Pool {
  pub readonly written: Config,  // as pool.json has it
  pub readonly config: Config,   // the same, but with each language's current setup
  pub readonly fleet: Fleet,
  pub readonly pins: Pins,
  pub readonly saved_pins: Pins,
  max_callers: Size,
  pub readonly queue: List<Request> = [],
  pub readonly is_closing: Bool = false,
  pub readonly has_more_to_start: Bool = false,
  histories: Map<Setup, History> = Map(),
  demands: Map<Need, Demand> = Map(),
  // The trial that went ahead of practice in the last round, and the uptime when one last did.
  overdue_trial: Setup? = none,
  last_overdue_at: Duration? = none,
}
  claim @fleet.budget_mb == @config.memory_budget_mb
  claim @fleet.background_percent == @config.background_percent
  claim @fleet.max_starting == @config.max_starting
  claim every method { @fleet.max_runners == old @fleet.max_runners }
  claim every method { @max_callers == old @max_callers }
  claim is_by_class(@queue)

  // Each of these changes in just one way.
  claim every method except [reconfigure] { identical(@written, old @written) }
  claim every method except [close] { @is_closing == old @is_closing }
  claim every method except [follow_calendar] { identical(@pins, old @pins) }
  claim every method except [note_pins_saved] { identical(@saved_pins, old @saved_pins) }
  claim every method except [enqueue, withdraw, decide, serve_queue, note_delays] {
    @queue == old @queue
  }

  claim every method except [reconfigure, note_ready, switch_if_on_trial] {
    identical(@config, old @config)
  }

  // A language only switches to the setup that pool.json asks for, and only if it has a ready
  // runner.
  claim every method {
    every language: Text {
      if (old @config).setup(language) is some(was) and @config.setup(language) is some(now) {
        now == was or (@written.setup(language) == now and @fleet.has_ready(now))
      }
    }
  }

  // Whatever the pool decides, a runner stays in use, and keeps its memory.
  claim every method except [abandon, note_ended] { fleet.keeps_runners(old @fleet, @fleet) }

pub fn Pool.new(config: Config, saved_pins: Pins, capacity: Capacity) -> Pool {
  claim identical(result.config, config) and identical(result.written, config)
  claim identical(result.pins, saved_pins) and identical(result.saved_pins, saved_pins)
  claim result.fleet.max_runners == capacity.runners and result.max_callers == capacity.callers

  Pool {
    written: config,
    config,
    fleet: Fleet.new(
      config.memory_budget_mb, capacity.runners, config.background_percent, config.max_starting,
    ),
    pins: saved_pins,
    saved_pins,
    max_callers: capacity.callers,
  }
}

pub fn Pool.follow_calendar(edit self, now: Now) {
  claim pins.keeps_contests(old @pins, @pins, @config, now.date)
  claim any Pins.update(updated, config, date) returned _ {
    identical(updated, @pins) and identical(config, @config) and date == now.date
  }

  @pins.update(@config, now.date)
}

pub fn Pool.note_pins_saved(edit self) {
  claim identical(@saved_pins, @pins)

  @saved_pins = @pins
}

pub fn Pool.reconfigure(edit self, written: Config, now: Now) {
  claim identical(@written, written)
  claim identical(@config, Config { ..written, languages: @config.languages })
  claim every language: Text {
    @config.setup(language) == setup_after_edit(old self, written, language)
  }

  for setup in written.setups() {
    if @written.setup(setup.language) is some(earlier) and earlier != setup {
      @histories.get_or_insert(setup, History.new()).note_edit(now.uptime)
    }
  }

  config = @without_untried(written)
  for setup in config.setups() {
    if @config.setup(setup.language) != setup and edit @histories.get(setup) is some(history) {
      history.note_made_current()
    }
  }

  @written = written
  @config = config
  @fleet.set_budget(config.memory_budget_mb)
  @fleet.set_background_percent(config.background_percent)
  @fleet.set_max_starting(config.max_starting)
}

// Fails if there's no setup for it to run on, or it's background work and there's no place for it.
pub fn Pool.enqueue(edit self, id: RequestId, need: Need, is_background: Bool, now: Now) {
  spec is_full = is_background and (old self).background_callers() * 2 >= old @max_callers
  claim succeeds == (((old self).due(need) succeeds) and not is_full)
  spec due_class = (old self).class_of(need, is_background, now)
  spec place = (old self).place_for(due_class)
  claim if succeeds {
    @queue.get(place) is some(request)
      and @queue == (old @queue)[..place] + [request] + (old @queue)[place..]
      and request.id == id
      and request.need == need
      and request.class == due_class
      and request.arrived == now.uptime
      and request.contest_setup == if need.contest is none { none } else { (old self).due(need) }
  } else {
    @queue == old @queue
  }

  // Background work never counts as demand.
  claim if is_background { identical(@demands, old @demands) }

  setup = @due(need)
  if is_background and @background_callers() >= @max_callers.ceil_div(2) {
    fail Refusal.background_full
  }

  class = @class_of(need, is_background, now)
  @queue.insert(@place_for(class), Request {
    id,
    need,
    class,
    arrived: now.uptime,
    reason: if is_background { :background } else { @why_none_ready(setup, now) },
    contest_setup: if need.contest is none { none } else { setup },
  })

  if is_background { return }
  startup = @startup(setup)
  @demands.get_or_insert(need, Demand.new()).note_arrival(now.uptime, startup)
}

fn Pool.background_callers(self) -> Int {
  @queue.count(request => request.class is :background)
    + @fleet.runners.count((_, runner) => runner.is_background and runner.phase is :in_use)
}

fn Pool.class_of(self, need: Need, is_background: Bool, now: Now) -> Class {
  if is_background { return :background }
  is_contest =
    need.contest is some(name) and @pins.by_contest.get(name) is some(pin) and now.date < pin.ends
  if is_contest { :contest } else { :practice }
}

// A request joins the queue behind its own class, and ahead of the lower ones.
fn Pool.place_for(self, class: Class) -> Size {
  claim result <= @queue.size
  claim every at, request in @queue { (at < result) == (request.class.rank <= class.rank) }

  @queue.partition_point(request => request.class.rank <= class.rank)
}

// This has to be asked before the request counts as demand.
fn Pool.why_none_ready(self, setup: Setup, now: Now) -> Reason {
  if @wanted(now).all(tier => (tier.get(setup) else 0) == 0) { return :not_expected }
  if @histories.get(setup) is some(history) and history.has_warmed_up {
    return history.held_back_by.map(reason_for) else :burst
  }

  if @earlier_startup(setup.language) is none { :warming_up } else { :setup_changed }
}

// Takes a request out of the queue, because its caller has gone.
pub fn Pool.withdraw(edit self, id: RequestId) -> Request? {
  claim if result is some(request) { request.id == id } else { times_queued(@queue, id) == 0 }
  claim every other: RequestId {
    times_queued(@queue, other) == times_queued(old @queue, other) - Int(result?.id == other)
  }

  @queue.remove(try @queue.find_where(request => request.id == id))
}

pub fn Pool.abandon(edit self, id: RunnerId) -> Dismissal? { @fleet.abandon(id) }

// From now on, requests are refused and spare runners are evicted. Those in use run to their end.
pub fn Pool.close(edit self) { @is_closing = true }

pub fn Pool.note_ready(edit self, id: RunnerId, now: Now) {
  claim every other: RunnerId {
    (@fleet.phase(other) == :in_use) == ((old @fleet).phase(other) == :in_use)
  }

  // A runner of the setup that pool.json asks for makes it current, with no further step.
  claim if (old @fleet).runners.get(id) is some(started) and started.phase is :starting {
    if @written.setup(started.setup.language) == started.setup {
      @config.setup(started.setup.language) == started.setup
    }
  }

  if not @fleet.mark_ready(id) { return }
  runner = @fleet.runners[id]
  @histories.get_or_insert(runner.setup, History.new()).note_ready(now.uptime - runner.launched)
  @switch_if_on_trial(runner.setup, now)
}

// Returns the runner's setup if it was spare, and so shouldn't have ended.
pub fn Pool.note_ended(edit self, id: RunnerId, now: Now) -> Setup? {
  runner = @fleet.remove(id) else panic("a process ends once")
  if not runner.is_spare() { return none }
  @histories.get_or_insert(runner.setup, History.new()).note_loss(now.uptime)
  runner.setup
}

// Returns the setup for a submission that arrives now.
pub fn Pool.due(self, need: Need) -> Setup {
  claim if succeeds {
    match need.contest {
      none => @config.setup(need.language) == result
      some(name) => {
        @pins.setup(name, need.language) == result
          and @saved_pins.setup(name, need.language) == result
          // What an earlier contest of the same name saved won't do.
          and @saved_pins.by_contest[name].began == @pins.by_contest[name].began
      }
    }
  }

  contest = need.contest else {
    return @config.setup(need.language) else fail Refusal.unknown_language
  }

  setup = @pins.setup(contest, need.language) else fail Refusal.not_in_contest

  // A setup that isn't on disk could be replaced after a restart, so nothing may run on it yet.
  is_saved = @saved_pins.setup(contest, need.language) == setup
    and @saved_pins.by_contest.get(contest)?.began == @pins.by_contest.get(contest)?.began
  if not is_saved { fail Refusal.contest_not_saved }
  setup
}

// Returns the setup that a request in the queue has to run on, or none if its language has gone.
fn Request.due(self, config: Config) -> Setup? {
  claim if @contest_setup is none {
    result == config.setup(@need.language)
  } else {
    result == @contest_setup
  }

  @contest_setup else config.setup(@need.language)
}

fn Request.wait_timeout(self, config: Config) -> Duration {
  if @class is :background {
    config.background_wait_timeout_seconds
  } else {
    config.wait_timeout_seconds
  }
}

pub fn Pool.decide(edit self, now: Now) -> List<Order> {
  // The fleet accepts all of every plan.
  claim Fleet.evict never returned none and Fleet.start never returned none

  // Each request either stays in the queue or gets one answer, and each runner goes to one request.
  claim is_each_once(old self, self, answers(result))
  claim every answer in answers(result) {
    (old @queue).has(answer.request) and is_right(answer, @fleet, @config, @is_closing, now)
  }

  claim every answer in answers(result) { is_in_turn(answer, @queue, @config) }

  // Background work leaves its setup's target ready, and the plan is told what contests need.
  claim before Pool.serve_queue(_, kept, _, _, _) {
    last Pool.allot returned allotment and identical(kept, allotment.targets)
  }

  claim before plan.make(_, line, _, _, kept, _) {
    last Pool.allot returned allotment
      and identical(kept, allotment.for_contests)
      and line.overdue_trial == allotment.overdue_trial
  }

  // A request stays as it came, and not past its time.
  claim every request in @queue {
    not must_give_up(request, @config, @is_closing, now)
      and any was in old @queue { request == Request { ..was, reason: request.reason } }
  }

  var orders = List<Order>()
  @stop_slow_starts(now, edit orders)
  Allotment {
    targets,
    for_contests,
    overdue_trial,
    for_trials,
    for_background,
    stand_ins,
    shrunk,
  } = @allot(now)

  @overdue_trial = overdue_trial
  if overdue_trial is not none { @last_overdue_at = now.uptime }
  var turns = copy for_background
  waiting = @serve_queue(targets, edit turns, now, edit orders)
  prove is_each_once(old self, self, answers(orders))
  spec served = @fleet

  contestants = @place_for(:contest)
  line = Line {
    contestants: waiting[..contestants],
    overdue_trial,
    practice: waiting[contestants..@place_for(:practice)],
  }

  extra = combine(for_trials, combine(turns, stand_ins))
  var proposal = plan.make(@fleet, line, targets, @paused(now), for_contests, extra)
  for setup, shortage in shrunk { proposal.held_back[setup] = shortage }
  @note_delays(proposal, waiting, now)
  @evict_all(proposal.evictions, edit orders)
  @has_more_to_start = proposal.starts.size > max_starts_at_once
  @start_all(proposal.starts.first_items(max_starts_at_once), now, edit orders)
  @note_settled_setups(proposal, now)
  prove fleet.keeps_runners(served, @fleet)
  orders
}

fn Pool.is_paused(self, setup: Setup, now: Now) -> Bool {
  @histories.get(setup)?.is_paused(now.uptime) else false
}

fn Pool.paused(self, now: Now) -> Set<Setup> {
  Set.of(@histories.keys().filter(setup => @is_paused(setup, now)))
}

fn Pool.evict_all(edit self, ids: [RunnerId], edit orders: List<Order>) {
  proved require every id: RunnerId { ids.count_of(id) <= plan.max_evictions(@fleet, id) }
  claim Fleet.evict never returned none
  claim @fleet.used_mb == old @fleet.used_mb and @fleet.runners.size == old @fleet.runners.size
  claim every setup: Setup { @fleet.starts_left(setup) >= (old @fleet).starts_left(setup) }
  claim answers(orders) == answers(old orders)

  for at, id in ids {
    invariant every other: RunnerId {
      ids[at..].count_of(other) <= plan.max_evictions(@fleet, other)
    }

    orders.push(:stop(@fleet.evict(id) else panic("a plan only evicts spare runners")))
  }
}

fn Pool.start_all(edit self, setups: [Setup], now: Now, edit orders: List<Order>) {
  proved require plan.fits(setups, @fleet)
  claim Fleet.start never returned none
  claim answers(orders) == answers(old orders)

  for at, setup in setups {
    invariant plan.fits(setups[at..], @fleet)

    orders.push(:launch(@fleet.start(setup, now.uptime) else panic("a plan's starts fit")))
  }
}

// What happens during a wait explains it better than how things stood at its start.
fn Pool.note_delays(edit self, proposal: Plan, waiting: [Setup], now: Now) {
  claim identical(@fleet, old @fleet) and @queue.size == old @queue.size
  claim every at, request in @queue {
    request == Request { ..(old @queue)[at], reason: request.reason }
  }

  claim every id: RequestId { times_queued(@queue, id) == times_queued(old @queue, id) }

  for setup, shortage in proposal.held_back {
    @histories.get_or_insert(setup, History.new()).note_held_back(shortage)
  }

  // Once a failed start or memory has held a student up, the open files aren't the reason.
  for (place, shortage) in proposal.delayed {
    edit request = @queue[place]
    has_waited_for_memory = request.reason is :memory and request.arrived < now.uptime
    if request.reason is not :start_failed and not has_waited_for_memory {
      request.reason = reason_for(shortage)
    }
  }

  for place, setup in waiting {
    if @histories.get(setup)?.has_loss_since_settled == true {
      @queue[place].reason = :start_failed
    }
  }
}

// Once a setup needs no more starts, its troubles mustn't be blamed for a later wait.
fn Pool.note_settled_setups(edit self, proposal: Plan, now: Now) {
  for setup in @histories.keys() {
    is_trying = proposal.starts.has(setup)
      or proposal.held_back.has(setup)
      or @histories[setup].is_paused(now.uptime)
      or @fleet.runners.any((_, runner) => runner.phase is :starting and runner.setup == setup)
    if not is_trying { @histories[setup].note_settled() }
  }
}

pub fn Pool.measured_startup(self, setup: Setup) -> Duration? { @histories.get(setup)?.startup() }

// Until a new setup has been measured, it's taken to be like the language's previous one.
fn Pool.startup(self, setup: Setup) -> Duration {
  @measured_startup(setup) else @earlier_startup(setup.language) else guessed_startup
}

fn Pool.earlier_startup(self, language: Str) -> Duration? {
  startups = @histories.filter_map((setup, history) => {
    if setup.language == language { history.startup() } else { none }
  })

  startups.last()
}

fn Pool.peak(self, need: Need, now: Now) -> Size { @demands.get(need)?.peak(now.uptime) else 0 }

fn Pool.wanted_for_practice(self, now: Now) -> Counts {
  Map.of(@config.setups(), setup => {
    min_ready = @config.languages[setup.language].min_ready
    (setup, max(@peak(Need { language: setup.language }, now), min_ready))
  })
}

fn Pool.wanted_for_contests(self, now: Now) -> Counts {
  var wanted = Map<Setup, Size>()
  for name in Set.of(@config.contests.keys() + @pins.by_contest.keys()) {
    for setup, count in @wanted_for_contest(name, now) { wanted.get_or_insert(setup, 0) += count }
  }

  wanted
}

// A contest that has begun has students whatever the calendar says. The calendar's rate is a floor,
// and a contest that turns out busier gets more.
fn Pool.wanted_for_contest(self, name: Str, now: Now) -> Counts {
  var wanted = Map<Setup, Size>()
  pin = @pins.by_contest.get(name)
  if pin is some(begun) {
    for language, setup in begun.setups {
      peak = @peak(Need { language, contest: name }, now)
      if now.date < begun.ends or peak > 0 { wanted[setup] = peak }
    }
  }

  contest = @config.contests.get(name) else return wanted
  is_pinned = pin is some(begun) and contest.starts < begun.ends  // Else it's the next of its name.
  for language, per_minute in contest.submissions_per_minute {
    pinned = if is_pinned { @pins.setup(name, language) } else { none }
    setup = pinned else @config.setup(language) else panic("the config has a contest's languages")
    startup = @startup(setup)
    if contest.starts - @config.warm_ahead_seconds - startup <= now.date < contest.ends {
      peak = @peak(Need { language, contest: name }, now)
      wanted[setup] = max(forecast.for_rate(per_minute, startup), peak)
    }
  }

  wanted
}

fn Pool.wanted(self, now: Now) -> List<Counts> {
  [@wanted_for_contests(now), @wanted_for_practice(now)]
}

fn Pool.stop_slow_starts(edit self, now: Now, edit orders: List<Order>) {
  claim answers(orders) == answers(old orders)

  for id in @fleet.runners.keys() {
    runner = @fleet.runners[id]
    if runner.phase is :starting and now.uptime - runner.launched >= @config.start_timeout_seconds {
      @histories.get_or_insert(runner.setup, History.new()).note_loss(now.uptime)
      dismissal = @fleet.time_out(id) else panic("it was just found starting")
      orders.push(:give_up_start(dismissal, @fleet.runners[id].setup))
    }
  }
}

// Answers each request that can be answered now, and returns the setups that the rest wait for.
// A background request that gets a runner uses up one of its setup's `turns`.
fn Pool.serve_queue(
  edit self,
  targets: Counts,
  edit turns: Counts,
  now: Now,
  edit orders: List<Order>,
) -> List<Setup> {
  proved require answers(orders).is_empty()
  claim before Fleet.hand_out(_, _, given, _) {
    last Request.due returned some(setup) and setup == given
  }

  claim before Fleet.hand_out(fleet, _, setup, is_background) {
    if is_background { fleet.ready_count(setup) > counts.count_for(targets, setup) }
  }

  claim every answer in answers(orders) {
    is_in_turn(answer, @queue, @config) and is_counted(answer, @fleet)
  }

  claim is_each_once(old self, self, answers(orders))
  claim every answer in answers(orders) {
    (old @queue).has(answer.request) and is_right(answer, @fleet, @config, @is_closing, now)
  }

  claim every request in @queue {
    (old @queue).has(request) and not must_give_up(request, @config, @is_closing, now)
  }

  var ready = @ready_runners(), waiting = List<Setup>()
  requests = replace(edit @queue, [])
  for at, request in requests {
    invariant every id: RequestId {
      times_queued(@queue, id) + times_answered(answers(orders), id)
        == times_queued(requests[..at], id)
    }

    invariant every id: RunnerId {
      times_leased(answers(orders), id) + Int((old @fleet).phase(id) == :in_use)
        <= Int(@fleet.phase(id) == :in_use)
    }

    invariant every answer in answers(orders) {
      requests.has(answer.request) and is_right(answer, @fleet, @config, @is_closing, now)
    }

    invariant every kept in @queue {
      requests.has(kept) and not must_give_up(kept, @config, @is_closing, now)
    }

    invariant every setup: Setup { (ready.get(setup)?.size else 0) == @fleet.ready_count(setup) }
    invariant every kept in @queue {
      if kept.class is not :background and kept.due(@config) is some(setup) {
        (ready.get(setup)?.size else 0) == 0
      }
    }

    invariant every answer in answers(orders) { requests[..at].has(answer.request) }
    invariant every answer in answers(orders) { is_in_turn(answer, @queue, @config) }
    invariant every answer in answers(orders) { is_counted(answer, @fleet) }

    setup = request.due(@config) else {
      orders.push(:refuse(request, :unknown_language))
      continue
    }

    is_background = request.class is :background
    may_take = not is_background
      or ((turns.get(setup) else 0) > 0
        and (ready.get(setup)?.size else 0) > (targets.get(setup) else 0)
        and @fleet.share_allows(@fleet.background, setup))
    if may_take
        and not @is_closing
        and edit ready.get(setup) is some(ids)
        and ids.pop() is some(id) {
      lease = @fleet.hand_out(id, setup, is_background) else panic("it was just found ready")
      if is_background { turns[setup] -= 1 }
      orders.push(:run(lease, request, setup))
    } else if @reason_to_give_up(request, setup, now) is some(refusal) {
      orders.push(:refuse(request, refusal))
    } else {
      waiting.push(setup)
      @queue.push(request)
    }
  }

  waiting
}

fn Pool.ready_runners(self) -> Map<Setup, List<RunnerId>> {
  claim every setup: Setup {
    (result.get(setup)?.size else 0) == @fleet.ready_count(setup)
  }

  var ready = Map<Setup, List<RunnerId>>()
  for id, runner in @fleet.runners {
    if runner.phase is :ready { ready.get_or_insert(runner.setup, []).push(id) }
  }

  ready
}

fn Pool.reason_to_give_up(self, request: Request, setup: Setup, now: Now) -> Refusal? {
  if @is_closing { return :shutting_down }
  if setup.memory_mb > @config.memory_budget_mb { return :over_budget }
  if now.uptime - request.arrived >= request.wait_timeout(@config) { return :waited_too_long }
  none
}
