// The terms that the pool's claims use.
part of pool

// What an order does with a request. One that's refused has no runner.
pub spec data Answer { request: Request, runner: RunnerId? }

pub spec fn answers(orders: [Order]) -> [Answer] { orders.flat_map(order => answers_in(order)) }

pub spec fn answers_in(order: Order) -> [Answer] {
  match order {
    :run(lease, request, _) => [Answer { request, runner: lease.id }]
    :refuse(request, _) => [Answer { request, runner: none }]
    :launch(_) | :stop(_) | :give_up_start(_, _) => []
  }
}

pub spec fn times_queued(queue: [Request], id: RequestId) -> Int {
  queue.count(request => request.id == id)
}

spec fn is_by_class(queue: [Request]) -> Bool {
  every later in 0..queue.size {
    every earlier in 0..later { queue[earlier].class.rank <= queue[later].class.rank }
  }
}

pub spec fn times_answered(given: [Answer], id: RequestId) -> Int {
  given.count(answer => answer.request.id == id)
}

pub spec fn times_leased(given: [Answer], id: RunnerId) -> Int {
  given.count(answer => answer.runner == id)
}

// No request is lost or answered twice. A runner goes to one of them at most, wasn't in use before,
// and is now.
pub spec fn is_each_once(was: Pool, now: Pool, given: [Answer]) -> Bool {
  (every id: RequestId {
    times_queued(now.queue, id) + times_answered(given, id) == times_queued(was.queue, id)
  })
    and every id: RunnerId {
      times_leased(given, id) + Int(was.fleet.phase(id) == :in_use)
        <= Int(now.fleet.phase(id) == :in_use)
    }
}

// A request gets a runner with the setup that it's due, and is only refused if it has to be.
spec fn is_right(answer: Answer, fleet: Fleet, config: Config, is_closing: Bool, now: Now) -> Bool {
  id = answer.runner else return must_give_up(answer.request, config, is_closing, now)
  fleet.runners.get(id) is some(runner) and answer.request.due(config) == runner.setup
}

// No request of a higher class is left waiting for the setup that this one got.
spec fn is_in_turn(answer: Answer, queue: [Request], config: Config) -> Bool {
  answer.runner is none or every other in queue {
    other.class.rank >= answer.request.class.rank or other.due(config) != answer.request.due(config)
  }
}

// A runner that goes to background work counts against its share.
spec fn is_counted(answer: Answer, fleet: Fleet) -> Bool {
  id = answer.runner else return true
  answer.request.class is not :background or fleet.runners.get(id)?.is_background == true
}

spec fn must_give_up(request: Request, config: Config, is_closing: Bool, now: Now) -> Bool {
  setup = request.due(config) else return true
  waited = now.uptime - request.arrived
  is_closing
    or setup.memory_mb > config.memory_budget_mb
    or (request.class is not :background and waited >= config.wait_timeout_seconds)
    or (request.class is :background and waited >= config.background_wait_timeout_seconds)
}

// A language that's removed or new has no trial.
spec fn setup_after_edit(was: Pool, written: Config, language: Text) -> Setup? {
  asked = try written.setup(language)
  current = was.config.setup(language) else return asked
  if was.fleet.has_ready(asked) { asked } else { current }
}
