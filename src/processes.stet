// The runners' processes. A runner warms up, prints the line "ready", reads one submission from its
// standard input, runs it, and exits.
import children { Children }
import exec
import json { Json }
import ./fleet { Dismissal, Lease, Reservation, RunnerId }

pub type Ending = exited(Int) | killed(Int) | timed_out | too_much_output | failed(Text)
pub Ending is Json

// For a runner that never got a submission, `stderr` is the end of what it wrote while warming up.
pub data Outcome { ending: Ending, stdout: List<u8> = [], stderr: List<u8> = [] }

pub type Event = ready(RunnerId) | ended(RunnerId, Outcome)

// How long a runner has to clean up, between SIGTERM and SIGKILL.
const grace = 2s
const kept_startup_bytes = 500

type Stage = warming | idle | running(max_output_bytes: Int) | over_limit

type Process { stage: Stage, stdout: List<u8> = [], stderr: List<u8> = [] }

pub type Processes { folder: Path, children: Children<RunnerId>, by_id: Map<RunnerId, Process> }

// Runners start in `folder`.
pub fn Processes.new(folder: Path) -> Processes {
  // A submission is sent in one piece, which needs no room in the queue.
  Processes { folder, children: Children<RunnerId>.new(0), by_id: Map() }
}

// A start that fails is reported by `next`, like any other end.
pub fn Processes.launch(edit self, take reservation: Reservation) {
  // A runner that's slow to die, as in a stuck disk call, is waited for. No test can stage that.
  claim before Children<RunnerId>.add(_, id, _, timeout, stop) {
    id == reservation.id and timeout == forever and stop.grace == 2s and stop.after_kill == forever
  }

  claim before exec.start(command, _) {
    identical(
      command,
      exec.any_program(reservation.setup.command[0], reservation.setup.command[1..]),
    )
  }

  options = exec.Start {
    input: :pipe,
    output: :pipe,
    error: :pipe,
    folder: @folder,
    // A runner only counts as ended once all that it started is gone too.
    group: :tree(0s),
    // The worker's variables may hold the judge's secrets. This leaves only PATH.
    settings: [exec.unset("*")],
  }

  words = reservation.setup.command
  started = exec.start(exec.any_program(words[0], words[1..]), options)
  stop = exec.StopOptions { grace, after_kill: forever }
  if not @children.add(reservation.id, started, forever, stop) { panic("ids are never reused") }

  // The newline lets the first line match as any other does.
  @by_id[reservation.id] = Process { stage: :warming, stdout: ['\n'] }
}

pub fn Processes.submit(
  edit self,
  take lease: Lease,
  submission: [u8],
  timeout: Duration,
  max_output_bytes: Int,
) {
  claim before Children<RunnerId>.send(_, id, sent) { id == lease.id and sent == submission }
  claim before Children<RunnerId>.set_time_limit(_, id, time) { id == lease.id and time == timeout }

  @by_id[lease.id] = Process { stage: :running(max_output_bytes) }

  // If the runner has closed its input, its exit or its timeout will tell the caller.
  _ = @children.send(lease.id, submission)
  @children.close(lease.id)
  @children.set_time_limit(lease.id, timeout)
}

pub fn Processes.stop(edit self, take dismissal: Dismissal) {
  claim before Children<RunnerId>.stop(_, id) { id == dismissal.id }

  @children.stop(dismissal.id)
}

// Waits until `next` may have something, or the task is canceled.
pub fn Processes.wait(edit self) { @children.wait() }

pub fn Processes.next(edit self) -> Event? {
  claim if result is some(:ended(id, _)) {
    last Children<RunnerId>.next returned some(:exited(child, _)) and child == id
  }

  loop {
    match try @children.next() {
      :output(id, bytes) => if @receive(id, :output, bytes) { return :ready(id) }
      :error(id, bytes) => _ = @receive(id, :error, bytes)
      :writable(_) => {}
      :exited(id, result) => {
        process = @by_id.swap_remove(id) else panic("each child was launched here")
        return :ended(id, process.into_outcome(result.status))
      }
    }
  }
}

// Returns true if these bytes made the runner ready.
fn Processes.receive(edit self, id: RunnerId, stream: children.Stream, bytes: [u8]) -> Bool {
  claim before Children<RunnerId>.stop(_, stopped) {
    stopped == id
      and (old @by_id).get(id) is some(was)
      and was.stage is :running(limit)
      and was.stdout.size + was.stderr.size + bytes.size > limit
  }

  edit process = @by_id[id]
  used = process.stdout.size + process.stderr.size
  edit kept = if stream is :output { process.stdout } else { process.stderr }
  match process.stage {
    :warming | :idle => {
      kept.extend(bytes)
      is_ready = process.stage is :warming and stream is :output and kept.contains("\nready\n")
      kept = copy kept.last_items(kept_startup_bytes)
      if is_ready { process.stage = :idle }
      return is_ready
    }
    :running(max_output_bytes) => {
      kept.extend(bytes.first_items(max_output_bytes - used))
      if used + bytes.size > max_output_bytes {
        process.stage = :over_limit
        @children.stop(id)
      }
    }
    :over_limit => {}
  }

  false
}

fn Process.into_outcome(take self, status: exec.ExitStatus) -> Outcome {
  ending: Ending = match status {
    _ if @stage is :over_limit => :too_much_output
    :exited(code) => :exited(code)
    :killed(signal) => :killed(signal)
    :timed_out => :timed_out
    :too_large => :too_much_output
    :canceled => :failed("it was stopped")
    :needs_terminal => :failed("it needed a terminal")
    :not_runnable => :failed("its command isn't a program")
    :failed(cause) => :failed("{cause}")
  }

  Outcome { ending, stdout: take @stdout, stderr: take @stderr }
}

pub Ending is Shown {
  fn text(self) -> Text {
    match self {
      :exited(code) => "exited with {code}"
      :killed(signal) => "was killed by signal {signal}"
      :timed_out => "ran out of time"
      :too_much_output => "wrote too much"
      :failed(cause) => "failed: {cause}"
    }
  }
}
