// The event loop. It waits for callers, runners, signals and the clock together, tells the pool
// what happened, and carries out the pool's orders.
import children { Children }
import clock
import conns { Conns }
import exec
import sockets { SignalQueue }
import tasks
import ./callers { Callers, Commands, Events }
import ./config { Config, Setup }
import ./config_watch { ConfigWatch }
import ./fleet { Fleet, RunnerId }
import ./folder { Folder }
import ./input { Input }
import ./open_files { Capacity }
import ./pins { Pins }
import ./pool {
  Answer, Need, Now, Order, Pool, Request, RequestId, times_answered, times_leased, times_queued,
}
import ./processes { Outcome, Processes }
import ./protocol { Call, Refused, Run }
import ./socket { Socket }
import ./status
import ./waits { LogFile, WaitLog, Waits }

// The longest time between two rounds.
const tick = 250ms

// The longest that busy pipes put off a round.
const pipes_turn = 25ms

const retry_save_after = 5s

data Job { request: Request, setup: Setup, waited: Duration }

type Worker {
  folder: Folder,
  pool: Pool,
  processes: Processes,
  callers: Callers,
  config_watch: ConfigWatch,
  started: MonotonicTime,
  submissions: Map<RequestId, List<u8>> = Map(),  // for the requests in the pool's queue
  jobs: Map<RunnerId, Job> = Map(),
  next_save: Duration = 0s,
}

// Each caller who awaits a reply has exactly one answer to come, and nobody else has any. `pending`
// has those that the pool has given, and the worker has yet to carry out.
spec fn Worker.is_in_step(self, pending: [Answer]) -> Bool {
  @has_records_in_step(pending) and every id: RequestId {
    @answers_to_come(id, pending) == Int(@callers.awaiting_reply.has(id))
  }
}

spec fn Worker.answers_to_come(self, id: RequestId, pending: [Answer]) -> Int {
  times_queued(@pool.queue, id)
    + times_answered(pending, id)
    + @jobs.values().count(job => job.request.id == id)
}

// A submission is held until it leaves the queue, and each job has its own runner, which is in use.
spec fn Worker.has_records_in_step(self, pending: [Answer]) -> Bool {
  (every id: RequestId {
    times_queued(@pool.queue, id) + times_answered(pending, id) == Int(@submissions.has(id))
  })
    and every id: RunnerId {
      Int(@jobs.has(id)) + times_leased(pending, id) <= Int(@pool.fleet.phase(id) == :in_use)
    }
}

// Serves until a signal arrives, and then until the submissions that are running have finished.
pub fn serve(folder: Folder, config: Config, capacity: Capacity, signals: SignalQueue) {
  // There's one pool, which starts from the pins on disk, and takes no others to be saved.
  claim before Pool.new(_, saved, _) {
    not Pool.new called and last pins.load returned loaded and identical(loaded, saved)
  }

  claim never uses Pool.note_pins_saved except [Worker.save_pins]

  // Runners and callers each get their own part of the open files.
  claim before Pool.new(_, _, given) { given == capacity }
  claim before Socket.listen(_, max_connections) { max_connections == capacity.callers }

  // There's one record of the runners. It frees a runner's memory only when its process has ended,
  // and stops one that's in use only when its caller has hung up.
  claim never uses Fleet.new except [Pool.new]
  claim never uses Fleet.remove except [Worker.hear_runners]
  claim never uses Fleet.abandon except [Worker.cancel]
  claim never uses Worker.cancel except [Worker.hear_callers]

  // A runner only counts as ready, and so ends a trial, when its process says so.
  claim never uses Fleet.mark_ready except [Worker.hear_runners]

  // A request only comes from a call, and only gets a runner from its place in the queue.
  claim never uses Fleet.hand_out except [Pool.serve_queue]
  claim never uses Pool.enqueue except [Worker.answer]
  claim never uses Worker.answer except [Worker.hear_callers]

  // `reply` is only for a caller who hasn't had one.
  claim never uses Conns.send except [Socket.reply]

  // Calls and replies only pass between the threads by the steps whose claims say how.
  claim never uses Socket.find_event except [Socket.next]
  claim never uses Socket.next except [callers.pass_on_events]
  claim never uses Events except [
    callers.announce_listening,
    callers.pass_on_events,
    Callers.take_events,
    callers.wait_for_events,
    callers.announce_finished,
  ]
  claim never uses Callers.next except [Worker.hear_callers]
  claim never uses callers.send except [Callers.reply, Callers.stop_accepting]
  claim never uses Commands except [callers.send, callers.obey_commands, callers.wait_for_commands]
  claim never uses callers.obey except [callers.obey_commands]
  claim never uses Socket.reply except [callers.obey, Socket.turn_away, Socket.read_call]

  // A request is logged as it leaves the queue, and at no other time.
  claim never uses Pool.withdraw except [Worker.cancel]
  claim never uses Waits.add except [Worker.cancel, Worker.carry_out]
  claim if succeeds {
    after Worker.run_beside returned _ { LogFile.catch_up returned _ }
  }

  // A process is only started, used or stopped with the record's permit, or stopped for its limits.
  claim never uses exec.start except [Processes.launch]
  claim never uses Children.send except [Processes.feed]
  claim never uses Children.close except [Input.send_piece]
  claim never uses Input.new except [Processes.submit]
  claim never uses Children.stop except [Processes.stop, Processes.receive]
  claim never uses Children.set_time_limit except [Processes.submit]

  var worker = Worker {
    folder,
    pool: Pool.new(config, pins.load(folder.pins()), capacity),
    processes: Processes.new(folder.top),
    callers: Callers.new(),
    config_watch: ConfigWatch.new(folder.config()),
    started: Clock.monotonic(),
  }

  with Waits = WaitLog.new(), Commands = callers.new_commands(), Events = callers.new_events() {
    var log = LogFile.new(folder.waits())
    worker.run_beside(edit log, capacity.callers, signals)
    log.catch_up()
  }
}

// Runs the event loop, while another task writes the log, and another thread has the socket.
fn Worker.run_beside(edit self, edit log: LogFile, max_callers: Size, signals: SignalQueue) {
  proved require @is_in_step([])

  path = copy @folder.socket()
  tasks.cancel_when_with(
    edit log,
    () => tasks.cancel_when_with(
      edit self,
      () => callers.listen(path, max_callers),
      (edit worker) => worker.run(signals),
    ),
    (edit file) => file.keep_writing(),
  )
}

fn Worker.run(edit self, signals: SignalQueue) {
  proved require @is_in_step([])

  // Whatever else waited for the disk here would hold up the runners.
  claim never uses files except [files.read, exec.start, Worker.save_pins]

  // So would reading a call, or writing a reply.
  claim never uses Socket.wait
  claim never uses Socket.next
  claim never uses Socket.reply

  if not callers.wait_until_listening() { return }
  Log.line("ready for submissions")
  while not @is_finished() and not tasks.is_canceled() {
    @run_round()
    pause = if @pool.has_more_to_start { 1ms } else { tick }
    (_, signal) = tasks.race(() => @wait(), () => signals.next(wait: pause))
    if signal is not none {
      Log.line("shutting down")
      @pool.close()
      @callers.stop_accepting()
    }
  }
}

fn Worker.is_finished(self) -> Bool {
  @pool.is_closing and @pool.fleet.runners.is_empty() and @callers.is_finished
}

fn Worker.wait(edit self) {
  proved require @is_in_step([])
  claim @is_in_step([])

  edit news = @callers
  tasks.cancel_when_with(edit @processes, () => news.wait(), (edit all) => all.wait())
}

// All the news is taken in before anything is decided, so that a runner that's known to have died
// isn't handed out.
fn Worker.run_round(edit self) {
  proved require @is_in_step([])
  claim @is_in_step([])

  @attend_busy_runners()
  @follow_config(@now())
  now = @now()  // A save may have taken a while.
  @hear_callers(now)

  orders = @pool.decide(now)
  spec decided = orders
  for at, order in take orders {
    invariant @is_in_step(pool.answers(decided[at..]))

    @carry_out(order, now, proof_only(pool.answers(decided[at + 1..])))
  }
}

fn Worker.now(self) -> Now { Now { date: Clock.now(), uptime: clock.since(@started) } }

fn Worker.hear_callers(edit self, now: Now) {
  proved require @is_in_step([])
  claim @is_in_step([])
  claim before Worker.cancel(_, id, _) {
    last Callers.next returned some(:left(caller)) and caller == id
  }

  // Each call is answered once, as it is and for its own caller. The last `next` finds nothing.
  claim Worker.answer.calls.size + Worker.cancel.calls.size == Callers.next.calls.size - 1
  claim before Worker.answer(_, id, call, _) {
    last Callers.next returned some(:called(caller, heard)) and caller == id and heard == call
  }

  while @callers.next() is some(event) {
    invariant @is_in_step([])

    match take event {
      :called(id, call) => @answer(id, call, now)
      :left(id) => @cancel(id, now)
    }
  }
}

fn Worker.hear_runners(edit self, now: Now) {
  proved require @is_in_step([])
  claim @is_in_step([]) and identical(@pool.pins, old @pool.pins)
  claim before Fleet.remove(_, id) {
    last Processes.next returned some(:ended(ended, _)) and ended == id
  }

  claim before Fleet.mark_ready(_, id) {
    last Processes.next returned some(:ready(ready)) and ready == id
  }

  claim before Worker.finish(_, id, outcome, _) {
    last Processes.next returned some(:ended(ended, reported))
      and (ended, reported) == (id, outcome)
  }

  while @processes.next() is some(event) {
    invariant @is_in_step([])

    match take event {
      :ready(id) => @pool.note_ready(id, now)
      :ended(id, outcome) => @finish(id, outcome, now)
    }
  }
}

fn Worker.follow_config(edit self, now: Now) {
  proved require @is_in_step([])
  claim @is_in_step([])

  if @config_watch.poll(now.uptime) is some(config) and config != @pool.written {
    Log.line("using the new pool.json")
    @pool.reconfigure(config, now)
  }

  @pool.follow_calendar(now)
  if @pool.pins == @pool.saved_pins or now.uptime < @next_save { return }
  @save_pins() catch e {
    Log.line("can't save the contests' versions: {e}")
    @next_save = now.uptime + retry_save_after
  }
}

// Callers wait for the save, since theirs may be a contest that needs it. Runners can't: their time
// limits are running, so their input and output have to keep moving.
fn Worker.save_pins(edit self) {
  proved require @is_in_step([])
  claim @is_in_step([])
  claim before Pool.note_pins_saved(pool) {
    last Pins.save(saved, _) returned _ and identical(saved, pool.pins)
  }

  current = copy @pool.pins
  path = copy @folder.pins()
  (_, failure) = tasks.race(
    () => @attend_runners(),
    () => {
      current.save(path) catch e { return some(e) }
      none
    },
  )

  if failure is some(e) { fail e }
  @pool.note_pins_saved()
}

// Runs until the task is canceled.
fn Worker.attend_runners(edit self) {
  proved require @is_in_step([])
  claim @is_in_step([]) and identical(@pool.pins, old @pool.pins)

  while not tasks.is_canceled() {
    invariant @is_in_step([])

    @processes.wait()
    @hear_runners(@now())
  }
}

// A round that starts runners takes many milliseconds. If a submission could only move a pipeful in
// each round, a rush of other students would use up its time.
fn Worker.attend_busy_runners(edit self) {
  proved require @is_in_step([])
  claim @is_in_step([])

  began = Clock.monotonic()
  @hear_runners(@now())
  while @processes.is_busy() and clock.since(began) < pipes_turn and not tasks.is_canceled() {
    invariant @is_in_step([])

    tasks.limit_waits(processes.lull, () => @processes.wait())
    @hear_runners(@now())
  }
}

fn Worker.answer(edit self, id: RequestId, take call: Call, now: Now) {
  proved require @has_records_in_step([]) and @callers.awaiting_reply.has(id)
  proved require every other: RequestId {
    @answers_to_come(other, []) == Int(@callers.awaiting_reply.has(other) and other != id)
  }

  claim @is_in_step([])
  claim if @submissions.get(id) is some(kept) { call is :run(sent) and kept == sent.input }

  // It's queued for the language and the contest that the caller named, with their mark.
  claim before Pool.enqueue(_, queued, need, is_background, _) {
    queued == id
      and call is :run(sent)
      and (need.language, need.contest) == (sent.language, sent.contest)
      and is_background == sent.background
  }

  match take call {
    :run(submission) => {
      need = Need { language: submission.language, contest: submission.contest }
      @pool.enqueue(id, need, submission.background, now) catch reason {
        return @callers.reply(id, :refused(Refused { reason }))
      }

      @submissions[id] = take submission.input
    }
    :status => @callers.reply(id, :status(status.of(@pool, now, @config_watch.problem)))
  }
}

fn Worker.cancel(edit self, id: RequestId, now: Now) {
  proved require @has_records_in_step([]) and not @callers.awaiting_reply.has(id)
  proved require every other: RequestId {
    @answers_to_come(other, []) == Int(@callers.awaiting_reply.has(other) or other == id)
  }

  claim @is_in_step([])
  claim Waits.add.calls.size == times_queued(old @pool.queue, id)
  claim before Waits.add(request, was_served, _) { request.id == id and not was_served }
  claim Fleet.abandon never returned none
  claim before Fleet.abandon(_, runner) { (old @jobs).get(runner)?.request.id == id }

  if @pool.withdraw(id) is some(request) {
    _ = @leave_queue(request, now, was_served: false)
    return
  }

  runner = @jobs.keys().first_where(runner => @jobs[runner].request.id == id) else return
  _ = @jobs.swap_remove(runner)
  @processes.stop(@pool.abandon(runner) else panic("a job's runner is in use"))
}

fn Worker.finish(edit self, id: RunnerId, take outcome: Outcome, now: Now) {
  proved require @is_in_step([])
  claim @is_in_step([])
  claim before Callers.reply(_, caller, reply) {
    (old @jobs).get(id) is some(job)
      and job.request.id == caller
      and reply is :ran(run)
      and run.version == job.setup.version
      and Outcome { ending: run.ending, stdout: run.stdout, stderr: run.stderr } == outcome
  }

  Outcome { ending, stdout, stderr } = take outcome
  if @pool.note_ended(id, now) is some(setup) {
    Log.line(
      "an unused {setup.language} {setup.version} runner ended: {ending} {stderr.utf8_lossy()}"
    )
  }

  job = @jobs.swap_remove(id) else return
  run = Run { version: job.setup.version, waited_ms: job.waited, ending, stdout, stderr }
  @callers.reply(job.request.id, :ran(run))
}

fn Worker.carry_out(edit self, take order: Order, now: Now, later: ProofOnly<List<Answer>>) {
  proved require @is_in_step(pool.answers_in(order) + later)
  claim @is_in_step(later)
  claim Waits.add.calls.size == pool.answers_in(order).size
  claim before Waits.add(request, was_served, _) {
    every answer in pool.answers_in(order) {
      request == answer.request and was_served == (answer.runner is not none)
    }
  }

  // A runner gets the submission of the caller who will get its result.
  claim if order is :run(lease, request, setup) {
    @jobs.get(lease.id) is some(job) and job.request == request and job.setup == setup
  }

  claim Processes.submit.calls.size == Int(order is :run(_, _, _))
  claim before Processes.submit(_, given, input, _, _) {
    order is :run(lease, request, _)
      and given.id == lease.id
      and (old @submissions).get(request.id) is some(sent)
      and sent == input
  }

  match take order {
    :launch(reservation) => @processes.launch(reservation)
    :stop(dismissal) => @processes.stop(dismissal)
    :give_up_start(dismissal, setup) => {
      Log.line("a {setup.language} {setup.version} runner didn't print \"ready\" in time")
      @processes.stop(dismissal)
    }
    :run(lease, request, setup) => {
      input = @leave_queue(request, now, was_served: true)
      @jobs[lease.id] = Job { request, setup, waited: now.uptime - request.arrived }
      max_output_bytes = Int(@pool.config.max_output_mb) << 20
      @processes.submit(lease, input, @pool.config.run_timeout_seconds, max_output_bytes)
    }
    :refuse(request, reason) => {
      _ = @leave_queue(request, now, was_served: false)
      @callers.reply(request.id, :refused(Refused { reason }))
    }
  }
}

// Returns the request's submission.
fn Worker.leave_queue(edit self, request: Request, now: Now, was_served: Bool) -> List<u8> {
  proved require @submissions.has(request.id)

  Waits.add(request, was_served, now)
  @submissions.swap_remove(request.id) else panic("a request leaves the queue once")
}
