import clock
import exec { FakeExec, FakeStreams, Script, ScriptStep, Scripts }
import sim
import ./config { Setup }
import ./fleet { Fleet }

with Exec, Scripts = FakeExec.new(), Net = FakeStreams.new()

const python = Setup { language: "python", version: "3", command: ["py", "-I"], memory_mb: 1 }

// Gives a runner a submission once it's ready, with 10 s to write up to 8 bytes.
fn run(steps: List<ScriptStep>, code: Int = 0, submission: [u8] = "print(1)") -> Outcome {
  Exec.register("py", Script { steps, code })
  var fleet = Fleet.new(1, max_runners: 1), processes = Processes.new(".")
  processes.launch(fleet.start(python, 0s) else panic("there's room"))
  loop {
    match processes.next() {
      some(:ready(id)) => {
        expect fleet.mark_ready(id)
        processes.submit(fleet.hand_out(id, python) else panic("it's ready"), submission, 10s, 8)
      }
      some(:ended(_, outcome)) => return outcome
      none => processes.wait()
    }
  }
}

test "a runner gets its submission once it's ready, and only later output is kept" {
  outcome = run(
    [
      :stderr("loading"),
      :stdout("not ready\nrea"),
      :sleep(1m),
      :stdout("dy\n"),
      :read_to_end,
      :stdout("ready\n"),
      :stderr("oh"),
    ],
    code: 3,
  )
  expect outcome == Outcome { ending: :exited(3), stdout: "ready\n".bytes, stderr: "oh".bytes }
  expect Exec.calls == [["py", "-I"]] and Exec.stdin_of(0) == "print(1)"
}

test "a submission arrives whole, wherever it ends in a piece" {
  size = max(each(0..4) * input.piece_bytes + each(-1, 0, 1), 0)
  submission = "abcdefg".repeat(size / 7 + 1)
  expect run([:stdout("ready\n"), :read_to_end], submission: submission[..size]).ending
    == :exited(0)
  expect Exec.stdin_of(0) == submission[..size]
}

test "a runner that doesn't read a large submission still ends or times out" {
  large = "x".repeat(1_000_000)
  expect run([:stdout("ready\n"), :sleep(1s)], 3, large).ending == :exited(3)
  expect run([:stdout("ready\n"), :sleep(11s)], 3, large).ending == :timed_out
}

test "a submission that takes too long or writes too much is stopped" {
  expect run([:stdout("ready\n"), :read_to_end, :stdout("so far"), :sleep(11s)])
    == Outcome { ending: :timed_out, stdout: "so far".bytes }
  expect run([:stdout("ready\n"), :read_to_end, :stdout("123456789"), :sleep(5s)])
    == Outcome { ending: :too_much_output, stdout: "12345678".bytes }
}

test "a runner that dies while warming up leaves the end of its errors" {
  outcome = run([:stdout("already\n"), :stderr("x".repeat(9000) + "no such module")], code: 1)
  expect outcome.ending == :exited(1) and Exec.stdin_of(0) == ""
  expect outcome.stderr.size == 500 and outcome.stderr.ends_with("no such module")
}

test "a runner that ignores SIGTERM is killed 2 s later, and only then has ended" {
  sim.set_max_delay(0ms)  // The time is then exact.
  Exec.register("py", Script { steps: [:sleep(24h)], ignores_signals: true })
  var fleet = Fleet.new(1, max_runners: 1), processes = Processes.new(".")
  processes.launch(fleet.start(python, 0s) else panic("there's room"))
  stopped = Clock.monotonic()
  processes.stop(fleet.evict(1) else panic("it's spare"))
  expect Exec.signals == [:term, :cont]  // SIGCONT lets a suspended runner act on it.
  while processes.next() is not some(:ended(1, _)) { processes.wait() }
  expect Exec.signals == [:term, :cont, :kill]
  expect 2s <= clock.since(stopped) <= 2001ms  // The wait ends just past its deadline.
}
