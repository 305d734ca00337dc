#!/usr/bin/env python3
"""Floods of background work, with real processes and sockets."""
import select
from harness import *

languages = {"sh": shell_language(memory_mb=100, warm_up="sleep 0.3")}


def most_at_once():
    running = most = 0
    for change in open("running"):
        running += int(change)
        most = max(most, running)
    return most


run_alone()

# A rejudge fills its share, and no contestant waits. At this rate, the target is two even if a
# slow machine adds half a second to a start.
write_config(memory_budget_mb=2000, languages=languages, contests=running_contest("final", sh=40))
with worker() as process:
    wait_until(lambda: runners("ready") >= 2)
    target = runners("target")
    source = "echo 1 >> running; sleep 1; echo -1 >> running"
    calls = [submit(source, background=True) for _ in range(40)]
    for _ in range(5):
        assert output(submit("echo hi", contest="final")) == "hi\n"
        time.sleep(1)
    assert [output(call) for call in calls] == [""] * 40
    assert most_at_once() == 10 and runners("target") == target
    stop(process)
    students, background = report(), report("--background")
    assert students.startswith("0 of 5 requests had to wait (0.0%)."), students
    assert " of 40 requests" in background, background

# It only gets half of the 512 callers' places, so a student can still connect.
clear_state()
write_config(memory_budget_mb=1000, languages=languages)
with worker(1024) as process:
    calls = [submit("sleep 20", background=True) for _ in range(300)]

    def answered():
        return select.select(calls, [], [], 0)[0]

    wait_until(lambda: runners("in_use") == 5 and len(answered()) >= 44)
    assert reply(submit("", background="yes"))["type"] == "bad_call"
    assert output(submit("echo hi", background=False)) == "hi\n"
    assert [reply(call).get("reason") for call in answered()] == ["background_full"] * 44

    # Those that are running keep their runners if the share is lowered.
    write_config(memory_budget_mb=1000, languages=languages, background_percent=10)
    wait_until(lambda: status()["background_share_mb"] == 100)
    lines = subprocess.check_output(WARMPOOL + ["status"], text=True).splitlines()
    assert "Waiting: 0 contest, 0 practice, 251 background." in lines, lines
    assert "Background holds 500 of 100 MB." in lines, lines

    for call in calls:
        call.close()
    wait_until(lambda: status()["background_mb"] == 0)
    stop(process)
    students, background = report(), report("--background")
    assert " of 1 request " in students and " of 256 requests" in background, students + background
