#!/usr/bin/env python3
"""Tries the built worker with real processes, sockets and signals."""
import subprocess
from harness import *

write_config(memory_budget_mb=30, max_output_mb=1, languages={"sh": shell_language()})

with worker() as process:
    assert subprocess.run(WARMPOOL + ["serve"]).returncode == 1, "a second worker started"

    # Callers who arrive together each get a process of their own, without the worker's variables.
    calls = [submit("echo $$ $KEY") for _ in range(20)]
    assert len({int(output(call)) for call in calls}) == 20

    assert reply(submit("", "cobol")) == {"type": "refused", "reason": "unknown_language"}
    assert reply(send("nonsense\n"))["type"] == "bad_call"
    assert reply(submit("yes"))["ending"] == "too_much_output"

    # What a submission leaves behind is gone by the time of its reply.
    assert not is_alive(int(output(submit("setsid sleep 100 & echo $!"))))

    # So is the runner of a caller who hangs up.
    call = submit("echo $$ > abandoned; sleep 100")
    pid = read_when_written("abandoned")
    call.close()
    wait_until(lambda: not is_alive(pid), 10)

    # A hang-up may cross with its reply.
    for n in range(300):
        with send('{"type":"status"}\n') if n % 2 else submit("echo gone"):
            time.sleep(n / 50_000)
    assert output(submit("echo here")) == "here\n"

    # SIGTERM lets a running submission finish, and turns away a caller who hasn't said anything.
    silent = send("")
    call = submit("echo > running; until [ -e go ]; do sleep 0.05; done; echo finished")
    read_when_written("running")
    process.terminate()
    assert reply(silent) == {"type": "refused", "reason": "shutting_down"}
    open("go", "w").close()
    assert output(call) == "finished\n"
    assert process.wait(30) == 0

# A worker that's killed takes its runners with it, so the next one has the whole budget.
with worker() as process:
    call = submit("echo $$ > orphan; sleep 100")
    pid = read_when_written("orphan")
    process.kill()
    wait_until(lambda: not is_alive(pid), 10)

# A silent caller who connects just as the signal arrives doesn't keep the worker from ending.
with worker() as process:
    with frozen(process):
        silent = send("")
        process.terminate()
    assert process.wait(30) == 0

# A runner that ignores SIGTERM is killed 2 s later, with what it started, and the next one waits.
write_config(memory_budget_mb=10, languages={"sh": shell_language()})
with worker():
    call = submit("trap '' TERM; setsid sleep 100 & echo $$ $! > stubborn; sleep 100")
    pids = read_when_written("stubborn")
    waiting = submit(f"for pid in {pids}; do kill -0 $pid && echo alive; done; true")
    hung_up = time.monotonic()
    call.close()
    assert output(waiting) == ""
    assert 2 <= time.monotonic() - hung_up < 20
