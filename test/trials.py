#!/usr/bin/env python3
"""Upgrades of a running worker, with real processes."""
from harness import *

TYPO = {"command": ["pyhton"]}


def py(version, warm_up="sleep 0.3", **more):
    """Its runners note their process ids in state/, by version."""
    noting = f"echo $$ >> state/pids{version}; {warm_up}"
    return {"py": {**shell_language(version, 100, noting, min_ready=2), **more}}


@contextlib.contextmanager
def on_version_1(min_ready=2, **more):
    clear_state()
    write_config(memory_budget_mb=1000, languages=py("1", min_ready=min_ready), **more)
    with worker() as process:
        wait_until(lambda: runners("ready") == min_ready)
        yield process


def alive(version):
    return [pid for pid in read_when_written(f"state/pids{version}").split() if is_alive(pid)]


def trial_lines():
    lines = subprocess.check_output(WARMPOOL + ["status"], text=True).splitlines()
    return lines[4 : lines.index("")]


def run(**more):
    """Returns the version that a submission ran on, and how long it waited."""
    ran = reply(submit("echo $1", "py", **more))
    assert base64.b64decode(ran["stdout"]).decode() == ran["version"] + "\n", ran
    return ran["version"], ran["waited_ms"]


# The earlier setup serves for as long as the new one takes to start.
with on_version_1():
    edit_config(languages=py("2", "until [ -e go ]; do sleep 0.05; done"))
    assert run() == ("1", 0) and run(background=True)[0] == "1"
    assert trial_lines() == ["py 2 is on trial, and py 1 still serves."]
    assert status()["trials"] == [{"language": "py", "version": "2", "current_version": "1"}]
    assert len(alive("2")) == 1
    open("go", "w").close()
    wait_until(lambda: alive("1") == [])
    assert trial_lines() == [] and status()["trials"] == [] and run() == ("2", 0)

# A typo keeps nobody waiting, and its mend takes over.
with on_version_1():
    edit_config(languages=py("2", **TYPO))
    for _ in range(5):
        wait_until(lambda: runners("ready") >= 2)
        assert run() == ("1", 0)
    wait_until(lambda: logged("an unused py 2 runner ended") >= 2)
    wait_until(lambda: open("state/waits.jsonl").read().count("\n") == 5)
    printed = report()
    assert printed.startswith("0 of 5 requests had to wait (0.0%)."), printed
    edit_config(languages=py("2"))
    wait_until(lambda: trial_lines() == [])
    assert run() == ("2", 0)

# A language that nobody asks for is tried too, and keeps that runner.
with on_version_1(min_ready=0):
    edit_config(languages=py("2", min_ready=0))
    wait_until(lambda: trial_lines() == [])
    assert [(row["version"], row["ready"]) for row in status()["setups"]] == [("2", 1)]

# One that's installed late takes over with no further edit.
with on_version_1():
    edit_config(languages=py("2", "test -e installed || exit 1"))
    wait_until(lambda: logged("an unused py 2 runner ended") >= 2)
    assert run() == ("1", 0)
    open("installed", "w").close()
    wait_until(lambda: trial_lines() == [])
    assert run() == ("2", 0)

# Going back ends the trial, and keeps the same runners.
with on_version_1():
    before = alive("1")
    edit_config(languages=py("2", "sleep 100"))
    assert len(alive("2")) == 1
    edit_config(languages=py("1"))
    wait_until(lambda: alive("2") == [])
    assert trial_lines() == [] and alive("1") == before and runners("ready") == 2

# A further change replaces the trial.
with on_version_1():
    edit_config(languages=py("2", "sleep 100"))
    assert len(alive("2")) == 1
    edit_config(languages=py("3", "until [ -e go3 ]; do sleep 0.05; done"))
    assert trial_lines() == ["py 3 is on trial, and py 1 still serves."]
    open("go3", "w").close()
    wait_until(lambda: trial_lines() == [] and alive("2") == [])
    assert run() == ("3", 0)

# Removing the language ends its trial, and a new language has none.
with on_version_1():
    edit_config(languages=py("2", **TYPO))
    edit_config(languages={"java": shell_language("1", 100, "sleep 0.3")})
    assert trial_lines() == []
    assert reply(submit("", "py")) == {"type": "refused", "reason": "unknown_language"}
    assert output(submit("echo hi", "java")) == "hi\n"

# A restart takes the settings as they stand.
with on_version_1(wait_timeout_seconds=1):
    edit_config(languages=py("2", **TYPO))
with worker():
    assert trial_lines() == []
    assert reply(submit("", "py")) == {"type": "refused", "reason": "waited_too_long"}
