#!/usr/bin/env python3
"""The budget holds more runners than a limit of 1,024 open files does."""
from harness import *


def configure(min_ready=0, java_version="1", **more):
    languages = {
        "py": shell_language(memory_mb=32, warm_up="sleep 0.3", min_ready=min_ready),
        "java": shell_language(java_version, memory_mb=256, warm_up="sleep 0.3"),
    }
    write_config(memory_budget_mb=16384, languages=languages, **more)


def checked_report(process):
    """Stops the worker, in which no start may have failed, and clears its state."""
    stop(process)
    assert not logged("runner ended")
    printed = report()
    assert "failing to start" not in printed, printed
    clear_state()
    return printed


# After a rush, the worker still answers, runs other languages and follows pool.json.
configure()
with worker(1024) as process:
    calls = [submit("sleep 1", "py") for _ in range(300)]
    assert [output(call) for call in calls] == [""] * 300
    time.sleep(10)
    assert status()["queued"] == 0
    assert output(submit("echo $1", "java")) == "1\n"
    configure(java_version="2")
    wait_until(lambda: any(row["version"] == "2" for row in status()["setups"]))
    assert " of 301 requests" in checked_report(process)

# A contest is saved and warmed although practice wants all the room.
configure(min_ready=400)
with worker(1024) as process:
    allowed = status()["max_runners"]
    assert allowed >= 64
    wait_until(lambda: runners("ready") == allowed)
    configure(min_ready=400, contests=running_contest("final", java=60))
    wait_until(lambda: os.path.exists("state/contests.json"))
    time.sleep(5)
    ran = reply(submit("", "java", contest="final"))
    assert (ran["ending"], ran["waited_ms"]) == ({"exited": 0}, 0), ran
    checked_report(process)

# With every runner in use, one more student waits, and the report says why.
configure(min_ready=400)
with worker(1024) as process:
    wait_until(lambda: runners("ready") == allowed)
    calls = [submit("sleep 5", "py") for _ in range(allowed)]
    wait_until(lambda: runners("in_use") == allowed)
    calls.append(submit("", "py"))
    assert [output(call) for call in calls] == [""] * (allowed + 1)
    printed = checked_report(process)
    assert printed.startswith(f"1 of {allowed + 1} requests"), printed
    assert "no room in the limit on open files" in printed, printed
