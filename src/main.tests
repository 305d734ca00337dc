// These tests run the real main on a simulated machine.
import clock
import exec { Script }
import sim
import tasks
import server/scenarios {
  CommandResult, HostProcess, becomes_true, consistently, move_clock, power_loss, run_command,
  set_disk_fault, start_command, wait, write_file,
}

with scenarios

const pool_json = `
  {
    "memory_budget_mb": 400,
    "contests": {"final": {
      "starts": "2027-03-01T09:05:00Z",
      "ends": "2027-03-01T12:00:00Z",
      "submissions_per_minute": {"python": 10}
    }},
    "languages": {
      "python": {"version": "3.12", "command": ["python3.12"], "memory_mb": 100},
      "java": {"version": "21", "command": ["java21"], "memory_mb": 300}
    }
  }
  `

// A runner that takes 2 s to warm up and 1 s to run, and then prints its program's name.
fn install(program: Str, code: Int = 0, run_time: Duration = 1s) {
  Exec.register(program, Script {
    steps: [:sleep(2s), :stdout("ready\n"), :read_to_end, :sleep(run_time), :stdout(program)],
    code,
  })
}

fn with_pool(scene: fn()) {
  for program in ["python3.12", "python3.13", "java21"] { install(program) }
  scenarios.run(main, autostart: false, files: [("judge/pool.json", pool_json)], scene)
}

fn warmpool(arguments: Str, input: Str = "") -> CommandResult {
  run_command("--pool judge {arguments}", input)
}

fn start_worker() -> HostProcess {
  worker = start_command("--pool judge serve")
  expect becomes_true(10s, () => worker.stderr().contains("ready for submissions"))
  worker
}

fn upgrade_python() {
  write_file("judge/pool.json", pool_json.replace("3.12", "3.13"))
}

test "check says what's wrong with a config" {
  with_pool(() => {
    expect warmpool("check") == CommandResult {}
    write_file("judge/pool.json", pool_json.replace("400", "200"))
    expect warmpool("check") == CommandResult {
      exit_code: 1,
      stderr: "warmpool: pool.json: one java runner needs more than the whole memory budget\n",
    }

    expect run_command("--pool elsewhere check").exit_code == 1
  })
}

test "run passes on the submission, and the runner's output and exit code" {
  with_pool(() => {
    install("java21", code: 3)
    _ = start_worker()
    expect warmpool("run python", "print(1)") == CommandResult { stdout: "python3.12" }
    expect Exec.stdin_of(0) == "print(1)"
    expect warmpool("run java") == CommandResult { exit_code: 3, stdout: "java21" }
    expect warmpool("run java --json").stdout
      .ends_with(`"ending":{"exited":3},"stdout":"amF2YTIx","stderr":""}` + "\n")
  })
}

test "run says why a submission didn't run to its end" {
  with_pool(() => {
    install("java21", run_time: 1h)
    expect warmpool("run java").exit_code == 125
    _ = start_worker()
    expect warmpool("run cobol")
      == CommandResult { exit_code: 125, stderr: "warmpool: there's no such language\n" }
    expect warmpool("run java")
      == CommandResult { exit_code: 124, stderr: "warmpool: the submission ran out of time\n" }
  })
}

test "students who submit at once each get a runner of their own" {
  with_pool(() => {
    _ = start_worker()
    languages: [Str] = ["python", "java", "python", "python", "java", "python"]
    results = simulate(
      only: [],
      () => tasks.map_index(6, i => warmpool("run {languages[i]}", "student {i}")),
    )
    inputs = List.filled_by(Exec.calls.size, n => Exec.stdin_of(n))
    for i, result in results {
      expect result.exit_code == 0 and result.stdout.starts_with(languages[i])
      expect inputs.count(input => input == "student {i}") == 1
    }
  })
}

test "a caller is told if the worker dies" {
  with_pool(() => {
    worker = start_worker()
    (result, _) = tasks.all(
      () => warmpool("run java"),
      () => {
        wait(1s)
        worker.signal(:kill)
      },
    )
    expect result == CommandResult { exit_code: 125, stderr: "warmpool: the worker went away\n" }
  })
}

test "an edit to pool.json takes effect, unless it's broken" {
  with_pool(() => {
    worker = start_worker()
    write_file("judge/pool.json", pool_json[..50])
    wait(5s)
    expect warmpool("run python").stdout == "python3.12"
    expect worker.stderr().count("keeping the last good config") == 1

    upgrade_python()
    wait(4s)
    expect warmpool("run python").stdout == "python3.13"
  })
}

test "a contest keeps its version through an upgrade and a power cut" {
  with_pool(() => {
    _ = start_worker()
    expect warmpool("run python --contest final").exit_code == 125
    move_clock(10m)
    wait(1s)
    upgrade_python()
    power_loss()
    _ = start_worker()
    expect warmpool("run python --contest final").stdout == "python3.12"
    expect warmpool("run python").stdout == "python3.13"
  })
}

test "whatever fails as a contest begins, all of its submissions run on one version" {
  with_pool(() => {
    move_clock(10m)
    first = simulate(() => {
      worker = start_command("--pool judge serve")
      wait(1s)
      result = warmpool("run python --contest final")
      worker.signal(:kill)
      result
    })

    power_loss()
    upgrade_python()
    _ = start_worker()
    second = warmpool("run python --contest final")
    expect second.exit_code == 0
    if first.exit_code == 0 { expect second.stdout == "python3.12" }
  })
}

test "a contest's submissions are refused until its version can be saved" {
  with_pool(() => {
    _ = start_worker()
    set_disk_fault(:full)
    move_clock(10m)
    expect warmpool("run python --contest final").stderr.contains("can't save")
    expect warmpool("run python").exit_code == 0
    set_disk_fault(:ok)
    wait(5s)
    expect warmpool("run python --contest final").exit_code == 0
  })
}

test "a worker won't start if it can't read the contests' versions" {
  with_pool(() => {
    write_file("judge/state/contests.json", "\{")
    result = warmpool("serve")
    expect result.exit_code == 1 and result.stderr.contains("damaged")
  })
}

test "the report counts each request once, across restarts and a full disk" {
  with_pool(() => {
    expect warmpool("report").stdout == "There were no requests.\n"
    expect run_command("--pool elsewhere report").exit_code == 1
    worker = start_worker()
    _ = warmpool("run cobol")
    _ = warmpool("run python")
    set_disk_fault(:full)
    _ = warmpool("run python")
    set_disk_fault(:ok)
    worker.signal(:term)
    expect worker.wait_for_exit(1m) == 0

    move_clock(24h)
    _ = start_worker()
    impatient = start_command("--pool judge run java", piped_input: "")
    wait(1s)
    impatient.signal(:kill)
    wait(1s)
    all = warmpool("report").stdout
    expect all.starts_with("2 of 3 requests had to wait (66.7%), and 1 never got a runner.")
    expect all.contains("no recent demand, so no runner was kept warm       2")
    expect warmpool("report --last 1h").stdout.starts_with("1 of 1 request had")
  })
}

test "status shows each version's runners, and a config that isn't in use" {
  sim.set_max_delay(0ms)  // The measured startup time is then exact.
  with_pool(() => {
    _ = start_worker()
    move_clock(10m)
    wait(5s)
    upgrade_python()
    wait(4s)
    write_file("judge/pool.json", pool_json.replace("400", "200"))
    wait(2s)
    expect warmpool("status").stdout == """
      300 of 400 MB taken, 0 waiting.
      The limit on open files allows 677 runners.
      Waiting: 0 contest, 0 practice, 0 background.
      Background holds 0 of 200 MB.

      language  version  target  ready  starting  in use  stopping  startup  kept for
      java      21            0      0         0       0         0        -
      python    3.12          2      2         0       0         0    2.00s  final
      python    3.13          0      1         0       0         0    2.00s

      Keeping the last good config: pool.json: one java runner needs more than the whole memory budget

      """
  })
}

test "status lists the trials by language, while callers who submit at once get the earlier setups" {
  with_pool(() => {
    Exec.register("slow", Script { steps: [:sleep(24h)] })
    _ = start_worker()
    edited = pool_json.replace("python3.12", "slow").replace("java21", "slow")
    write_file("judge/pool.json", edited.replace("3.12", "3.13"))
    wait(2s)
    expect warmpool("status").stdout.lines()[3..7] == [
      "Background holds 0 of 200 MB.",
      "java 21 is on trial, and java 21 still serves.",
      "python 3.13 is on trial, and python 3.12 still serves.",
      "",
    ]

    callers: [Str] = ["python", "java", "python --background"]
    printed = simulate(only: [], () => tasks.map(callers, words => warmpool("run {words}").stdout))
    expect printed == ["python3.12", "java21", "python3.12"]
  })
}

test "the log and the report say when runners don't start" {
  with_pool(() => {
    Exec.register("java21", Script { steps: [:sleep(24h)] })
    Exec.register("python3.12", Script { steps: [:stderr("no such module")], code: 1 })
    worker = start_worker()
    for language in ["java", "python"] {
      expect warmpool("run {language}")
        == CommandResult { exit_code: 125, stderr: "warmpool: no runner became ready in time\n" }
    }

    expect worker.stderr().contains(`a java 21 runner didn't print "ready" in time`)
    expect worker.stderr().contains("no such module")
    expect warmpool("report").stdout
      .contains("runners were failing to start, or dying unused       2")
  })
}

test "a runner that ignores SIGTERM keeps its memory until it's killed" {
  with_pool(() => {
    Exec.register("java21", Script {
      steps: [:stdout("ready\n"), :sleep(24h)],
      ignores_signals: true,
    })

    write_file("judge/pool.json", pool_json.replace("400", "300"))
    _ = start_worker()
    impatient = start_command("--pool judge run java", piped_input: "")
    wait(1s)
    next = start_command("--pool judge run python", piped_input: "")
    wait(1s)
    impatient.signal(:kill)
    expect consistently(1800ms, () => Exec.calls == [["java21"]])
    expect becomes_true(400ms, () => Exec.calls.has(["python3.12"]))
    expect next.wait_for_exit(5s) == 0
  })
}

test "whatever the disk does, the report counts each request once when it has recovered" {
  with_pool(() => {
    worker = start_worker()
    expect warmpool("run python").exit_code == 0
    simulate(only: [:error], () => {
      // The faults hit a caller's own output too, so what they print isn't checked.
      _ = tasks.map_index(3, _ => warmpool("run python", "print(1)"))
      _ = warmpool("run python", "print(1)")
    })

    worker.signal(:term)
    expect worker.wait_for_exit(1m) == 0

    // A caller who couldn't read their own input made no request.
    made = 5 - Stdin.read.calls.count(call => call.result is some(:failed(_)))
    report = warmpool("report").stdout
    expect report.contains(" of {made} request") and not report.contains("Left out")
  })
}

test "however their requests end, callers who overlap get one answer and one place in the report" {
  sim.set_max_delay(20ms)  // Longer pauses would change who is in the queue at each step.
  with_pool(() => {
    install("java21", run_time: 20s)
    worker = start_worker()
    simulate(only: [], () => {
      // There's only room for one Java runner.
      callers = List.filled_by(4, _ => {
        caller = start_command("--pool judge run java", piped_input: "")
        wait(1s)
        caller
      })

      [abandoning, staying, impatient, too_late] = callers else panic("there are four")
      abandoning.signal(:kill)
      impatient.signal(:kill)
      wait(5s)
      worker.signal(:term)
      expect too_late.wait_for_exit(1s) == 125 and too_late.stderr().contains("shutting down")
      expect staying.wait_for_exit(1m) == 0 and staying.stdout() == "java21"
    })

    expect worker.wait_for_exit(1m) == 0
    expect warmpool("report").stdout
      .starts_with("4 of 4 requests had to wait (100.0%), and 2 never got a runner.")
  })
}

test "an extended contest keeps its version off the calendar, and through a power cut" {
  with_pool(() => {
    _ = start_worker()
    move_clock(10m)
    wait(1s)
    write_file("judge/pool.json", pool_json.replace("T12", "T15"))
    wait(2s)
    power_loss()
    write_file("judge/pool.json", pool_json.replace("final", "other").replace("3.12", "3.13"))
    move_clock(5h)
    _ = start_worker()
    expect warmpool("run python --contest final").stdout == "python3.12"
    move_clock(1h)
    expect warmpool("run python --contest final").stderr.contains("no contest of that name")
  })
}

test "a caller who hangs up stops nobody else's runner" {
  with_pool(() => {
    install("python3.12", run_time: 20s)
    _ = start_worker()
    callers = List.filled_by(3, _ => start_command("--pool judge run python", piped_input: ""))
    wait(5s)
    leaving = each(0..3)
    callers[leaving].signal(:kill)
    for at, caller in callers {
      if at != leaving {
        expect caller.wait_for_exit(1m) == 0 and caller.stdout() == "python3.12"
      }
    }
  })
}

test "background work that a contest leaves no room for is in the status, and in its own report" {
  sim.set_max_delay(0ms)  // The time that it waits is then exact.
  with_pool(() => {
    timeouts = `400, "wait_timeout_seconds": 1, "background_wait_timeout_seconds": 2,`
    write_file("judge/pool.json", pool_json.replace("400,", timeouts).replace(": 10}", ": 600}"))
    move_clock(10m)
    _ = start_worker()
    wait(5s)
    rejudge =
      start_command("--pool judge run python --contest final --background --json", piped_input: "")
    wait(1900ms)
    status = warmpool("status").stdout
    expect status.contains("Waiting: 0 contest, 0 practice, 1 background.\n")
    expect status.contains("Background holds 0 of 200 MB.\n")
    expect rejudge.wait_for_exit(400ms) == 125 and rejudge.stdout().contains("waited_too_long")
    expect Exec.calls.size == 4 and Exec.signals.is_empty()
    wait(1s)
    expect warmpool("report").stdout == "There were no requests.\n"
    expect warmpool("report --background").stdout.contains("background work waits its turn       1")
  })
}

test "callers of all classes who submit at once each get their version, and are in one report" {
  with_pool(() => {
    move_clock(10m)
    worker = start_worker()
    wait(1s)
    upgrade_python()
    wait(4s)
    options: [Str] = ["", "--contest final", "--background", "--contest final --background"]
    results =
      simulate(only: [], () => tasks.map_index(7, i => warmpool("run python {options[i % 4]}")))
    for i, result in results {
      expect result
        == CommandResult { stdout: if i % 2 == 1 { "python3.12" } else { "python3.13" } }
    }

    worker.signal(:term)
    expect worker.wait_for_exit(1m) == 0
    expect warmpool("report").stdout.contains(" of 4 requests")
    expect warmpool("report --background").stdout.contains(" of 3 requests")
    expect warmpool("report --background --contest final").stdout.contains(" of 1 request ")
  })
}

test "a slow disk doesn't use up a submission's time" {
  with_pool(() => {
    write_file("judge/pool.json", pool_json.replace("400,", `400, "run_timeout_seconds": 2,`))
    _ = start_worker()
    set_disk_fault(:slow(3s))
    expect warmpool("run python") == CommandResult { stdout: "python3.12" }
  })
}

type Seconds = Int where 0 <= it <= 4

// Each submission needs 1 s of its 2 s, and is too large for a pipe, as is its output.
fn start_busy_worker() -> HostProcess {
  Exec.register("python3.12", Script {
    steps: [:stdout("ready\n"), :read_to_end, :sleep(1s), :stdout("x".repeat(200_000))],
  })

  config = pool_json.replace("400,", `400, "run_timeout_seconds": 2,`)
  write_file("judge/pool.json", config.replace("100}", `100, "min_ready": 3}`))
  worker = start_worker()
  wait(1s)
  worker
}

// Returns how long the student waited for the result, which has to be the right one.
fn submit_after(delay: Duration) -> Duration {
  wait(delay)
  sent = Clock.monotonic()
  result = warmpool("run python", "x".repeat(200_000))
  expect (result.exit_code, result.stdout.size) == (0, 200_000)
  clock.since(sent)
}

test "however slowly the log is written, students who find a warm runner aren't held up" (
  sync: Seconds,
  delays: [Seconds; 3],
) {
  sim.set_max_delay(0ms)  // Only the disk is slow.
  with_pool(() => {
    worker = start_busy_worker()
    set_disk_fault(:slow(sync * 1s))
    for time in tasks.map(delays, delay => submit_after(delay * 700ms)) { expect time < 1500ms }
    worker.signal(:term)
    expect worker.wait_for_exit(1m) == 0
    expect warmpool("report").stdout.starts_with("0 of 3 requests")
  })
}

test "however slowly a contest is saved, no submission's result changes" (
  sync: Seconds,
  begins: Seconds,
  delays: [Seconds; 3],
) {
  sim.set_max_delay(0ms)  // Only the disk is slow.
  with_pool(() => {
    _ = start_busy_worker()
    set_disk_fault(:slow(sync * 1s))
    _ = tasks.all(
      () => tasks.map(delays, delay => submit_after(delay * 700ms)),
      () => {
        wait(begins * 500ms)
        move_clock(10m)
        expect warmpool("run python --contest final").exit_code == 0
      },
    )
  })
}

test "however slowly a contest is saved, a submission that's over its time is stopped" (
  sync: Seconds,
  begins: Seconds,
) {
  sim.set_max_delay(0ms)  // Only the disk is slow.
  with_pool(() => {
    install("java21", run_time: 3s)
    write_file("judge/pool.json", pool_json.replace("400,", `400, "run_timeout_seconds": 2,`))
    _ = start_worker()
    student = start_command("--pool judge run java", piped_input: "")
    wait(2s + begins * 300ms)
    set_disk_fault(:slow(sync * 1s))
    move_clock(10m)
    expect student.wait_for_exit(1m) == 124
  })
}

const mixed_log = `
  {"at":"2027-01-04T09:00:00Z","language":"py","wait":{"ms":1000,"reason":"warming_up"}}
  {"at":"2027-01-04T09:00:00Z","language":"py","wait":{"ms":4000,"reason":"open_files"}}
  {"at":"2027-01-04T09:00:00Z","language":"c","wait":{"ms":500,"reason":"setup_changed"}}
  {"at":"2027-01-04T09:00:00Z","language":"py","wait":{"ms":2000,"reason":"open_files"}}
  {"at":"2027-01-04T09:00:00Z","language":"c"}
  {"at":"2027-01-04T09:00:00Z","language":"c"}
  {"at":"2027-01-04T09:00:00Z","language":"py","background":true,"contest":"final","was_served":false,"wait":{"ms":9000,"reason":"background"}}
  {"at":
  {"at":"2027-01-04T09:00:00Z","language":"py","background":true,"contest":"final","wait":{"ms":3000,"reason":"start_failed"}}
  {"at":"2027-01-04T09:00:00Z","language":"py","background":true,"contest":"cup"}
  `

test "both reports of one log rank their reasons, and say that a torn line is left out" {
  with_pool(() => {
    write_file("judge/state/waits.jsonl", mixed_log + "\n")
    students = """
      4 of 6 requests had to wait (66.7%).

      language  requests  waited   share  median  longest
      c                3       1   33.3%   0.50s    0.50s
      py               3       3  100.0%   2.00s    4.00s

      why                                               waited  median  longest
      no room in the limit on open files                     2   3.00s    4.00s
      the language's first runners were still starting       1   1.00s    1.00s
      the language's runners were being replaced             1   0.50s    0.50s

      Left out: 1 line that couldn't be read.

      """
    expect warmpool("report") == CommandResult { stdout: students }

    rejudge = """
      2 of 2 requests had to wait (100.0%), and 1 never got a runner.

      language  requests  waited   share  median  longest
      py               2       2  100.0%   6.00s    9.00s

      why                                             waited  median  longest
      background work waits its turn                       1   9.00s    9.00s
      runners were failing to start, or dying unused       1   3.00s    3.00s

      Left out: 1 line that couldn't be read.

      """
    expect warmpool("report --background --contest final") == CommandResult { stdout: rejudge }
  })
}

test "status and run say so if there's no worker" {
  with_pool(() => {
    (command, exit_code) = each(("status", 1), ("run python --background --json", 125))
    result = warmpool(command, "echo hi\n")
    expect result.exit_code == exit_code and result.stdout == ""
    expect result.stderr.contains("no worker is serving")
  })
}
