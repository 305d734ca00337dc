// The requests that wait for a runner: how each joins the queue, which setup it's due, and how it
// leaves.
part of pool

pub type RequestId = Size

// What a request needs a runner for.
pub data Need { language: Text, contest: Text? = none }

// A lower rank is served first.
pub table Class | rank: Int {
  contest       | 0
  practice      | 1
  background    | 2
}

pub data Request {
  id: RequestId,
  need: Need,
  class: Class,
  arrived: Duration,
  reason: Reason,  // This only matters if the request isn't served at once.
  // It keeps this while it waits, since its contest may end, and another take the name.
  contest_setup: Setup?,
}

pub table Refusal   | message: Str {
  unknown_language  | "there's no such language"
  not_in_contest    | "no contest of that name has begun with that language"
  contest_not_saved | "the worker can't save which versions the contest uses"
  over_budget       | "its runner needs more than the whole memory budget"
  waited_too_long   | "no runner became ready in time"
  shutting_down     | "the worker is shutting down"
  background_full   | "background work already has half of the callers' places"
}

// Fails if there's no setup for it to run on, or it's background work and there's no place for it.
pub fn Pool.enqueue(edit self, id: RequestId, need: Need, is_background: Bool, now: Now) {
  spec is_full = is_background and (old self).background_callers() * 2 >= old @max_callers
  claim succeeds == (((old self).due(need) succeeds) and not is_full)
  spec due_class = (old self).class_of(need, is_background, now)
  spec place = (old self).place_for(due_class)
  claim if succeeds {
    @queue.get(place) is some(request)
      and @queue == (old @queue)[..place] + [request] + (old @queue)[place..]
      and request.id == id
      and request.need == need
      and request.class == due_class
      and request.arrived == now.uptime
      and request.contest_setup == if need.contest is none { none } else { (old self).due(need) }
  } else {
    @queue == old @queue
  }

  // Background work never counts as demand.
  claim if is_background { identical(@demands, old @demands) }

  setup = @due(need)
  if is_background and @background_callers() >= @max_callers.ceil_div(2) {
    fail Refusal.background_full
  }

  class = @class_of(need, is_background, now)
  @queue.insert(@place_for(class), Request {
    id,
    need,
    class,
    arrived: now.uptime,
    reason: if is_background { :background } else { @why_none_ready(setup, now) },
    contest_setup: if need.contest is none { none } else { setup },
  })

  if is_background { return }
  startup = @startup(setup)
  @demands.get_or_insert(need, Demand.new()).note_arrival(now.uptime, startup)
}

fn Pool.background_callers(self) -> Int {
  @queue.count(request => request.class is :background)
    + @fleet.runners.count((_, runner) => runner.is_background and runner.phase is :in_use)
}

fn Pool.class_of(self, need: Need, is_background: Bool, now: Now) -> Class {
  if is_background { return :background }
  is_contest =
    need.contest is some(name) and @pins.by_contest.get(name) is some(pin) and now.date < pin.ends
  if is_contest { :contest } else { :practice }
}

// A request joins the queue behind its own class, and ahead of the lower ones.
fn Pool.place_for(self, class: Class) -> Size {
  claim result <= @queue.size
  claim every at, request in @queue { (at < result) == (request.class.rank <= class.rank) }

  @queue.partition_point(request => request.class.rank <= class.rank)
}

// Takes a request out of the queue, because its caller has gone.
pub fn Pool.withdraw(edit self, id: RequestId) -> Request? {
  claim if result is some(request) { request.id == id } else { times_queued(@queue, id) == 0 }
  claim every other: RequestId {
    times_queued(@queue, other) == times_queued(old @queue, other) - Int(result?.id == other)
  }

  @queue.remove(try @queue.find_where(request => request.id == id))
}

// Returns the setup for a submission that arrives now.
pub fn Pool.due(self, need: Need) -> Setup {
  claim if succeeds {
    match need.contest {
      none => @config.setup(need.language) == result
      some(name) => {
        @pins.setup(name, need.language) == result
          and @saved_pins.setup(name, need.language) == result
          // What an earlier contest of the same name saved won't do.
          and @saved_pins.by_contest[name].began == @pins.by_contest[name].began
      }
    }
  }

  contest = need.contest else {
    return @config.setup(need.language) else fail Refusal.unknown_language
  }

  setup = @pins.setup(contest, need.language) else fail Refusal.not_in_contest

  // A setup that isn't on disk could be replaced after a restart, so nothing may run on it yet.
  is_saved = @saved_pins.setup(contest, need.language) == setup
    and @saved_pins.by_contest.get(contest)?.began == @pins.by_contest.get(contest)?.began
  if not is_saved { fail Refusal.contest_not_saved }
  setup
}

// Returns the setup that a request in the queue has to run on, or none if its language has gone.
fn Request.due(self, config: Config) -> Setup? {
  claim if @contest_setup is none {
    result == config.setup(@need.language)
  } else {
    result == @contest_setup
  }

  @contest_setup else config.setup(@need.language)
}

fn Request.wait_timeout(self, config: Config) -> Duration {
  if @class is :background {
    config.background_wait_timeout_seconds
  } else {
    config.wait_timeout_seconds
  }
}

// Answers each request that can be answered now, and returns the setups that the rest wait for.
// A background request that gets a runner uses up one of its setup's `turns`.
fn Pool.serve_queue(
  edit self,
  targets: Counts,
  edit turns: Counts,
  now: Now,
  edit orders: List<Order>,
) -> List<Setup> {
  proved require answers(orders).is_empty()
  claim before Fleet.hand_out(_, _, given, _) {
    last Request.due returned some(setup) and setup == given
  }

  claim before Fleet.hand_out(fleet, _, setup, is_background) {
    if is_background { fleet.ready_count(setup) > counts.count_for(targets, setup) }
  }

  claim every answer in answers(orders) {
    is_in_turn(answer, @queue, @config) and is_counted(answer, @fleet)
  }

  claim is_each_once(old self, self, answers(orders))
  claim every answer in answers(orders) {
    (old @queue).has(answer.request) and is_right(answer, @fleet, @config, @is_closing, now)
  }

  claim every request in @queue {
    (old @queue).has(request) and not must_give_up(request, @config, @is_closing, now)
  }

  var ready = @ready_runners(), waiting = List<Setup>()
  requests = replace(edit @queue, [])
  for at, request in requests {
    invariant every id: RequestId {
      times_queued(@queue, id) + times_answered(answers(orders), id)
        == times_queued(requests[..at], id)
    }

    invariant every id: RunnerId {
      times_leased(answers(orders), id) + Int((old @fleet).phase(id) == :in_use)
        <= Int(@fleet.phase(id) == :in_use)
    }

    invariant every answer in answers(orders) {
      requests.has(answer.request) and is_right(answer, @fleet, @config, @is_closing, now)
    }

    invariant every kept in @queue {
      requests.has(kept) and not must_give_up(kept, @config, @is_closing, now)
    }

    invariant every setup: Setup { (ready.get(setup)?.size else 0) == @fleet.ready_count(setup) }
    invariant every kept in @queue {
      if kept.class is not :background and kept.due(@config) is some(setup) {
        (ready.get(setup)?.size else 0) == 0
      }
    }

    invariant every answer in answers(orders) { requests[..at].has(answer.request) }
    invariant every answer in answers(orders) { is_in_turn(answer, @queue, @config) }
    invariant every answer in answers(orders) { is_counted(answer, @fleet) }

    setup = request.due(@config) else {
      orders.push(:refuse(request, :unknown_language))
      continue
    }

    is_background = request.class is :background
    may_take = not is_background
      or ((turns.get(setup) else 0) > 0
        and (ready.get(setup)?.size else 0) > (targets.get(setup) else 0)
        and @fleet.share_allows(@fleet.background, setup))
    if may_take
        and not @is_closing
        and edit ready.get(setup) is some(ids)
        and ids.pop() is some(id) {
      lease = @fleet.hand_out(id, setup, is_background) else panic("it was just found ready")
      if is_background { turns[setup] -= 1 }
      orders.push(:run(lease, request, setup))
    } else if @reason_to_give_up(request, setup, now) is some(refusal) {
      orders.push(:refuse(request, refusal))
    } else {
      waiting.push(setup)
      @queue.push(request)
    }
  }

  waiting
}

fn Pool.ready_runners(self) -> Map<Setup, List<RunnerId>> {
  claim every setup: Setup {
    (result.get(setup)?.size else 0) == @fleet.ready_count(setup)
  }

  var ready = Map<Setup, List<RunnerId>>()
  for id, runner in @fleet.runners {
    if runner.phase is :ready { ready.get_or_insert(runner.setup, []).push(id) }
  }

  ready
}

fn Pool.reason_to_give_up(self, request: Request, setup: Setup, now: Now) -> Refusal? {
  if @is_closing { return :shutting_down }
  if setup.memory_mb > @config.memory_budget_mb { return :over_budget }
  if now.uptime - request.arrived >= request.wait_timeout(@config) { return :waited_too_long }
  none
}
