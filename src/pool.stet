// The worker's state and decisions. It's told what has happened, and `decide` returns what to do
// about it. It uses no ports. This file has the state and the round, and each part has one subject.
part pool_queue, pool_reasons, pool_demand, pool_trials
part pool_allotment, pool_background, pool_room, pool_specs

import ./config { Config, Setup }
import ./counts { Counts, combine }
import ./fleet { Dismissal, Fleet, Lease, Reservation, RunnerId }
import ./forecast { Demand }
import ./history { History }
import ./open_files { Capacity }
import ./pins { Pins }
import ./plan { Line, Plan }
import ./room { Room, Shortage }

// Starting a process holds up the worker for a millisecond or two, so a large warm-up is spread
// over several calls of `decide`, with students served in between.
const max_starts_at_once = 8

// The calendar goes by the date, and all else by the uptime, which never jumps.
pub data Now { date: Moment, uptime: Duration }

pub type Order =
  | launch(Reservation)
  | run(Lease, Request, Setup)
  | stop(Dismissal)
  | give_up_start(Dismissal, Setup)
  | refuse(Request, Refusal)

pub type Pool {
  pub readonly written: Config,  // as pool.json has it
  pub readonly config: Config,   // the same, but with each language's current setup
  pub readonly fleet: Fleet,
  pub readonly pins: Pins,
  pub readonly saved_pins: Pins,
  max_callers: Size,
  pub readonly queue: List<Request> = [],
  pub readonly is_closing: Bool = false,
  pub readonly has_more_to_start: Bool = false,
  histories: Map<Setup, History> = Map(),
  demands: Map<Need, Demand> = Map(),
  // The trial that went ahead of practice in the last round, and the uptime when one last did.
  overdue_trial: Setup? = none,
  last_overdue_at: Duration? = none,
}
  claim @fleet.budget_mb == @config.memory_budget_mb
  claim @fleet.background_percent == @config.background_percent
  claim @fleet.max_starting == @config.max_starting
  claim every method { @fleet.max_runners == old @fleet.max_runners }
  claim every method { @max_callers == old @max_callers }
  claim is_by_class(@queue)

  // Each of these changes in just one way.
  claim every method except [reconfigure] { identical(@written, old @written) }
  claim every method except [close] { @is_closing == old @is_closing }
  claim every method except [follow_calendar] { identical(@pins, old @pins) }
  claim every method except [note_pins_saved] { identical(@saved_pins, old @saved_pins) }
  claim every method except [enqueue, withdraw, decide, serve_queue, note_delays] {
    @queue == old @queue
  }

  claim every method except [reconfigure, note_ready, switch_if_on_trial] {
    identical(@config, old @config)
  }

  // A language only switches to the setup that pool.json asks for, and only if it has a ready
  // runner.
  claim every method {
    every language: Text {
      if (old @config).setup(language) is some(was) and @config.setup(language) is some(now) {
        now == was or (@written.setup(language) == now and @fleet.has_ready(now))
      }
    }
  }

  // Whatever the pool decides, a runner stays in use, and keeps its memory.
  claim every method except [abandon, note_ended] { fleet.keeps_runners(old @fleet, @fleet) }

pub fn Pool.new(config: Config, saved_pins: Pins, capacity: Capacity) -> Pool {
  claim identical(result.config, config) and identical(result.written, config)
  claim identical(result.pins, saved_pins) and identical(result.saved_pins, saved_pins)
  claim result.fleet.max_runners == capacity.runners and result.max_callers == capacity.callers

  Pool {
    written: config,
    config,
    fleet: Fleet.new(
      config.memory_budget_mb, capacity.runners, config.background_percent, config.max_starting,
    ),
    pins: saved_pins,
    saved_pins,
    max_callers: capacity.callers,
  }
}

pub fn Pool.follow_calendar(edit self, now: Now) {
  claim pins.keeps_contests(old @pins, @pins, @config, now.date)
  claim any Pins.update(updated, config, date) returned _ {
    identical(updated, @pins) and identical(config, @config) and date == now.date
  }

  @pins.update(@config, now.date)
}

pub fn Pool.note_pins_saved(edit self) {
  claim identical(@saved_pins, @pins)

  @saved_pins = @pins
}

pub fn Pool.reconfigure(edit self, written: Config, now: Now) {
  claim identical(@written, written)
  claim identical(@config, Config { ..written, languages: @config.languages })
  claim every language: Text {
    @config.setup(language) == setup_after_edit(old self, written, language)
  }

  for setup in written.setups() {
    if @written.setup(setup.language) is some(earlier) and earlier != setup {
      @histories.get_or_insert(setup, History.new()).note_edit(now.uptime)
    }
  }

  config = @without_untried(written)
  for setup in config.setups() {
    if @config.setup(setup.language) != setup and edit @histories.get(setup) is some(history) {
      history.note_made_current()
    }
  }

  @written = written
  @config = config
  @fleet.set_budget(config.memory_budget_mb)
  @fleet.set_background_percent(config.background_percent)
  @fleet.set_max_starting(config.max_starting)
}

pub fn Pool.abandon(edit self, id: RunnerId) -> Dismissal? { @fleet.abandon(id) }

// From now on, requests are refused and spare runners are evicted. Those in use run to their end.
pub fn Pool.close(edit self) { @is_closing = true }

pub fn Pool.note_ready(edit self, id: RunnerId, now: Now) {
  claim every other: RunnerId {
    (@fleet.phase(other) == :in_use) == ((old @fleet).phase(other) == :in_use)
  }

  // A runner of the setup that pool.json asks for makes it current, with no further step.
  claim if (old @fleet).runners.get(id) is some(started) and started.phase is :starting {
    if @written.setup(started.setup.language) == started.setup {
      @config.setup(started.setup.language) == started.setup
    }
  }

  if not @fleet.mark_ready(id) { return }
  runner = @fleet.runners[id]
  @histories.get_or_insert(runner.setup, History.new()).note_ready(now.uptime - runner.launched)
  @switch_if_on_trial(runner.setup, now)
}

// Returns the runner's setup if it was spare, and so shouldn't have ended.
pub fn Pool.note_ended(edit self, id: RunnerId, now: Now) -> Setup? {
  runner = @fleet.remove(id) else panic("a process ends once")
  if not runner.is_spare() { return none }
  @histories.get_or_insert(runner.setup, History.new()).note_loss(now.uptime)
  runner.setup
}

pub fn Pool.decide(edit self, now: Now) -> List<Order> {
  // The fleet accepts all of every plan.
  claim Fleet.evict never returned none and Fleet.start never returned none

  // Each request either stays in the queue or gets one answer, and each runner goes to one request.
  claim is_each_once(old self, self, answers(result))
  claim every answer in answers(result) {
    (old @queue).has(answer.request) and is_right(answer, @fleet, @config, @is_closing, now)
  }

  claim every answer in answers(result) { is_in_turn(answer, @queue, @config) }

  // Background work leaves its setup's target ready, and the plan is told what contests need.
  claim before Pool.serve_queue(_, kept, _, _, _) {
    last Pool.allot returned allotment and identical(kept, allotment.targets)
  }

  claim before plan.make(_, line, _, _, kept, _) {
    last Pool.allot returned allotment
      and identical(kept, allotment.for_contests)
      and line.overdue_trial == allotment.overdue_trial
  }

  // A request stays as it came, and not past its time.
  claim every request in @queue {
    not must_give_up(request, @config, @is_closing, now)
      and any was in old @queue { request == Request { ..was, reason: request.reason } }
  }

  var orders = List<Order>()
  @stop_slow_starts(now, edit orders)
  allotted = @allot(now)
  @overdue_trial = allotted.overdue_trial
  if @overdue_trial is not none { @last_overdue_at = now.uptime }
  var turns = copy allotted.for_background
  waiting = @serve_queue(allotted.targets, edit turns, now, edit orders)
  prove is_each_once(old self, self, answers(orders))
  spec served = @fleet

  contestants = @place_for(:contest)
  line = Line {
    contestants: waiting[..contestants],
    overdue_trial: allotted.overdue_trial,
    practice: waiting[contestants..@place_for(:practice)],
  }

  extra = combine(allotted.for_trials, combine(turns, allotted.stand_ins))
  var proposal =
    plan.make(@fleet, line, allotted.targets, @paused(now), allotted.for_contests, extra)
  for setup, shortage in allotted.shrunk { proposal.held_back[setup] = shortage }
  @note_delays(proposal, waiting, now)
  @evict_all(proposal.evictions, edit orders)
  @has_more_to_start = proposal.starts.size > max_starts_at_once
  @start_all(proposal.starts.first_items(max_starts_at_once), now, edit orders)
  @note_settled_setups(proposal, now)
  prove fleet.keeps_runners(served, @fleet)
  orders
}

fn Pool.is_paused(self, setup: Setup, now: Now) -> Bool {
  @histories.get(setup)?.is_paused(now.uptime) else false
}

fn Pool.paused(self, now: Now) -> Set<Setup> {
  Set.of(@histories.keys().filter(setup => @is_paused(setup, now)))
}

fn Pool.evict_all(edit self, ids: [RunnerId], edit orders: List<Order>) {
  proved require every id: RunnerId { ids.count_of(id) <= plan.max_evictions(@fleet, id) }
  claim Fleet.evict never returned none
  claim @fleet.used_mb == old @fleet.used_mb and @fleet.runners.size == old @fleet.runners.size
  claim every setup: Setup { @fleet.starts_left(setup) >= (old @fleet).starts_left(setup) }
  claim answers(orders) == answers(old orders)

  for at, id in ids {
    invariant every other: RunnerId {
      ids[at..].count_of(other) <= plan.max_evictions(@fleet, other)
    }

    orders.push(:stop(@fleet.evict(id) else panic("a plan only evicts spare runners")))
  }
}

fn Pool.start_all(edit self, setups: [Setup], now: Now, edit orders: List<Order>) {
  proved require plan.fits(setups, @fleet)
  claim Fleet.start never returned none
  claim answers(orders) == answers(old orders)

  for at, setup in setups {
    invariant plan.fits(setups[at..], @fleet)

    orders.push(:launch(@fleet.start(setup, now.uptime) else panic("a plan's starts fit")))
  }
}

fn Pool.stop_slow_starts(edit self, now: Now, edit orders: List<Order>) {
  claim answers(orders) == answers(old orders)

  for id in @fleet.runners.keys() {
    runner = @fleet.runners[id]
    if runner.phase is :starting and now.uptime - runner.launched >= @config.start_timeout_seconds {
      @histories.get_or_insert(runner.setup, History.new()).note_loss(now.uptime)
      dismissal = @fleet.time_out(id) else panic("it was just found starting")
      orders.push(:give_up_start(dismissal, @fleet.runners[id].setup))
    }
  }
}
