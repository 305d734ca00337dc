// The runners' processes. A runner warms up, prints the line "ready", reads one submission from its
// standard input, runs it, and exits.
import children { Children }
import clock
import exec
import json { Json }
import ./fleet { Dismissal, Lease, Reservation, RunnerId }
import ./input { Input }

pub type Ending = exited(Int) | killed(Int) | timed_out | too_much_output | failed(Text)
pub Ending is Json

// For a runner that never got a submission, `stderr` is the end of what it wrote while warming up.
pub data Outcome { ending: Ending, stdout: List<u8> = [], stderr: List<u8> = [] }

pub type Event = ready(RunnerId) | ended(RunnerId, Outcome)

// How long a runner has to clean up, between SIGTERM and SIGKILL.
const grace = 2s
const kept_startup_bytes = 500

// A runner that has just moved this many bytes is expected to move more, until there's a lull.
const bulk_bytes = 4096
pub const lull = 2ms

type Stage = warming | idle | running(max_output_bytes: Int) | over_limit

type Process { stage: Stage, stdout: List<u8> = [], stderr: List<u8> = [] }

pub type Processes {
  folder: Path,
  children: Children<RunnerId>,
  by_id: Map<RunnerId, Process>,
  inputs: Map<RunnerId, Input> = Map(),  // those that aren't all sent yet
  last_bulk: MonotonicTime? = none,
}
  // What's being sent to a runner stays its own submission.
  claim every id, input in @inputs { input.runner == id }
  claim every method except [submit] {
    every id, input in @inputs { (old @inputs).get(id)?.bytes == input.bytes }
  }

// Runners start in `folder`.
pub fn Processes.new(folder: Path) -> Processes {
  // One piece of a submission needs no room in the queue.
  Processes { folder, children: Children<RunnerId>.new(0), by_id: Map() }
}

// A start that fails is reported by `next`, like any other end.
pub fn Processes.launch(edit self, take reservation: Reservation) {
  // A runner that's slow to die, as in a stuck disk call, is waited for. No test can stage that.
  claim before Children<RunnerId>.add(_, id, _, timeout, stop) {
    id == reservation.id and timeout == forever and stop.grace == 2s and stop.after_kill == forever
  }

  claim before exec.start(command, _) {
    identical(
      command,
      exec.any_program(reservation.setup.command[0], reservation.setup.command[1..]),
    )
  }

  options = exec.Start {
    input: :pipe,
    output: :pipe,
    error: :pipe,
    folder: @folder,
    // A runner only counts as ended once all that it started is gone too.
    group: :tree(0s),
    // The worker's variables may hold the judge's secrets. This leaves only PATH.
    settings: [exec.unset("*")],
  }

  words = reservation.setup.command
  started = exec.start(exec.any_program(words[0], words[1..]), options)
  stop = exec.StopOptions { grace, after_kill: forever }
  if not @children.add(reservation.id, started, forever, stop) { panic("ids are never reused") }

  // The newline lets the first line match as any other does.
  @by_id[reservation.id] = Process { stage: :warming, stdout: ['\n'] }
}

pub fn Processes.submit(
  edit self,
  take lease: Lease,
  take submission: List<u8>,
  timeout: Duration,
  max_output_bytes: Int,
) {
  claim before Processes.feed(fed, id) {
    id == lease.id
      and fed.inputs.get(id) is some(input)
      and input.bytes == submission
      and input.sent == 0
  }

  claim Processes.feed called
  claim before Children<RunnerId>.set_time_limit(_, id, time) { id == lease.id and time == timeout }

  runner = lease.id
  @by_id[runner] = Process { stage: :running(max_output_bytes) }
  @inputs[runner] = Input.new(lease, submission)
  @feed(runner)
  @children.set_time_limit(runner, timeout)
}

// Sends pieces until one has to wait. A :writable event then says when to go on.
fn Processes.feed(edit self, id: RunnerId) {
  claim before Input.send_piece(input, _) {
    input.runner == id and input.bytes == (old @inputs).get(id)?.bytes
  }

  claim never uses Children.send except [Input.send_piece]
  claim last Input.send_piece returned false

  // What's left is kept for the next time.
  claim @inputs.has(id)
    or any Input.send_piece(input, _) returned _ { input.sent == input.bytes.size }

  edit input = @inputs[id]
  while input.send_piece(edit @children) {}
  if input.is_all_sent() { _ = @inputs.swap_remove(id) }
}

pub fn Processes.stop(edit self, take dismissal: Dismissal) {
  claim before Children<RunnerId>.stop(_, id) { id == dismissal.id }

  @children.stop(dismissal.id)
}

// Waits until `next` may have something, or the task is canceled.
pub fn Processes.wait(edit self) { @children.wait() }

// Whether a submission seems to be in the middle of a large read or write.
pub fn Processes.is_busy(self) -> Bool { @last_bulk is some(time) and clock.since(time) < lull }

pub fn Processes.next(edit self) -> Event? {
  claim if result is some(:ended(id, _)) {
    last Children<RunnerId>.next returned some(:exited(child, _)) and child == id
  }

  // Sending goes on whenever a runner has room again.
  claim after Children<RunnerId>.next returned some(:writable(id)) { Processes.feed(id: id) called }

  loop {
    match try @children.next() {
      :output(id, bytes) => if @receive(id, :output, bytes) { return :ready(id) }
      :error(id, bytes) => _ = @receive(id, :error, bytes)
      :writable(id) => {
        @last_bulk = Clock.monotonic()
        @feed(id)
      }
      :exited(id, result) => {
        _ = @inputs.swap_remove(id)
        process = @by_id.swap_remove(id) else panic("each child was launched here")
        return :ended(id, process.into_outcome(result.status))
      }
    }
  }
}

// Returns true if these bytes made the runner ready.
fn Processes.receive(edit self, id: RunnerId, stream: children.Stream, bytes: [u8]) -> Bool {
  claim before Children<RunnerId>.stop(_, stopped) {
    stopped == id
      and (old @by_id).get(id) is some(was)
      and was.stage is :running(limit)
      and was.stdout.size + was.stderr.size + bytes.size > limit
  }

  edit process = @by_id[id]
  used = process.stdout.size + process.stderr.size
  edit kept = if stream is :output { process.stdout } else { process.stderr }
  match process.stage {
    :warming | :idle => {
      kept.extend(bytes)
      is_ready = process.stage is :warming and stream is :output and kept.contains("\nready\n")
      kept = copy kept.last_items(kept_startup_bytes)
      if is_ready { process.stage = :idle }
      return is_ready
    }
    :running(max_output_bytes) => {
      if bytes.size >= bulk_bytes { @last_bulk = Clock.monotonic() }
      kept.extend(bytes.first_items(max_output_bytes - used))
      if used + bytes.size > max_output_bytes {
        process.stage = :over_limit
        @children.stop(id)
      }
    }
    :over_limit => {}
  }

  false
}

fn Process.into_outcome(take self, status: exec.ExitStatus) -> Outcome {
  ending: Ending = match status {
    _ if @stage is :over_limit => :too_much_output
    :exited(code) => :exited(code)
    :killed(signal) => :killed(signal)
    :timed_out => :timed_out
    :too_large => :too_much_output
    :canceled => :failed("it was stopped")
    :needs_terminal => :failed("it needed a terminal")
    :not_runnable => :failed("its command isn't a program")
    :failed(cause) => :failed("{cause}")
  }

  Outcome { ending, stdout: take @stdout, stderr: take @stderr }
}

pub Ending is Shown {
  fn text(self) -> Text {
    match self {
      :exited(code) => "exited with {code}"
      :killed(signal) => "was killed by signal {signal}"
      :timed_out => "ran out of time"
      :too_much_output => "wrote too much"
      :failed(cause) => "failed: {cause}"
    }
  }
}
