#!/usr/bin/env python3
"""Starts and trials that could crowd out students, with real processes and the default times.

It takes about ten minutes: `stet build && PROGRAM=$PWD/tmp/main slow/crowding.py [CASE...]`"""
import datetime
import multiprocessing
import sys
import tempfile

sys.dont_write_bytecode = True
sys.path.insert(0, f"{sys.path[0]}/../test")
from harness import *

HANG = 9999


def language(memory_mb, startup=0.3, version="1", **more):
    return shell_language(version, memory_mb, f"sleep {startup}", **more)


@contextlib.contextmanager
def pool(languages, memory_budget_mb=1000, **more):
    """Yields a function that changes some languages, and returns once that's taken up."""

    def upgrade(**changed):
        languages.update(changed)
        edit_config(languages=languages)

    write_config(memory_budget_mb=memory_budget_mb, languages=languages, **more)
    with worker():
        wait_until(lambda: runners("ready") >= runners("target"))
        yield upgrade


def every(period, times):
    began = time.monotonic()
    for turn in range(times):
        time.sleep(max(began + turn * period - time.monotonic(), 0))
        yield turn * period


def ask(name, **more):
    return submit("echo hi", name, **more)


def waits(calls, version="1"):
    """Returns the seconds that each waited. All have to run."""
    replies = [reply(call) for call in calls]
    assert all(ran.get("version") == version for ran in replies), replies
    return [ran["waited_ms"] / 1000 for ran in replies]


def final(seconds, **rates):
    contests = running_contest("final", **rates)
    ends = datetime.datetime.now(datetime.timezone.utc) + datetime.timedelta(seconds=seconds)
    contests["final"]["ends"] = ends.strftime("%Y-%m-%dT%H:%M:%SZ")
    return contests


def rush_on_two_cpus():
    os.sched_setaffinity(0, sorted(os.sched_getaffinity(0))[:2])
    spin = "python3 -c 'import time\nwhile time.process_time() < 1: pass'"
    with pool({"py": shell_language("1", 100, spin, min_ready=2)}, 16_000):
        calls = [ask("py") for _ in range(150)]
        while (now := status())["queued"]:
            assert now["setups"][0]["starting"] <= 32, now
            time.sleep(0.5)
        waits(calls)
        assert not logged("in time")


def five_upgrades_hang():
    others = ["java", "go", "rust", "c", "cs"]
    languages = {"py": language(400, min_ready=1), **{name: language(400) for name in others}}
    with pool(languages) as upgrade:
        upgrade(**{name: language(400, HANG, "2") for name in others})
        assert max(waits([ask("py") for _ in every(10, 30)])) <= 5


def upgrade_hangs_in_tight_pool():
    with pool({"py": language(600, min_ready=1)}) as upgrade:
        upgrade(py=language(600, HANG, "2", min_ready=1))
        assert max(waits([ask("py") for _ in every(10, 30)])[13:]) <= 5
        upgrade(py=language(600, version="3", min_ready=1))
        wait_until(lambda: status()["trials"] == [], 5)


def upgrade_in_contest(startup=2):
    languages = {"java": language(600, 2), "c": language(10)}
    with pool(languages, contests=final(193, java=20)) as upgrade:
        upgrade(java=language(600, startup, "2"))
        time.sleep(1)
        calls = []
        for second in every(3, 60):
            calls.append(ask("java", contest="final"))
            if second == 69:
                background = ask("c", background=True)
        assert max(waits(calls)) == 0 and max(waits([background])) <= 5
        if startup != HANG:
            wait_until(lambda: status()["trials"] == [], 370)


def upgrade_hangs_in_contest():
    upgrade_in_contest(HANG)


def language_hangs(**named):
    java = shell_language("1", 200, f"test -e broken && sleep {HANG}; sleep 0.3")
    contests = final(3600, py=12, java=60) if named else {}
    with pool({"py": language(100, min_ready=2), "java": java}, contests=contests):
        open("broken", "w").close()
        stuck, calls = [], []
        for second in every(1, 300):
            stuck.append(ask("java", **named))
            if second % 5 == 0:
                calls.append(ask("py", **named))
            starting = [row["starting"] for row in status()["setups"] if row["language"] == "java"]
            assert second < 75 or sum(starting) <= 1
        assert max(waits(calls)[15:]) == 0
        os.remove("broken")
        time.sleep(100)
        waits([ask("java", **named)])


def language_hangs_in_contest():
    language_hangs(contest="final")


def background_beside_students(startup=2, period=1, requests=1, seconds=15):
    with pool({"py": language(100, startup, min_ready=2)}, 10_000):
        calls = []
        for second in every(period, int(120 / period)):
            calls.append(ask("py"))
            if second == 10:
                background = [ask("py", background=True) for _ in range(requests)]
        waits(calls)
        assert max(waits(background)) <= seconds


def rejudge_beside_students():
    background_beside_students(startup=3, period=0.5, requests=100, seconds=60)


def large_upgrade_beside_students():
    with pool({"py": language(100), "java": language(700)}) as upgrade:
        calls = [submit("sleep 4.7", "py") for _ in every(1, 10)]
        upgrade(java=language(700, version="2"))
        calls += [submit("sleep 4.7", "py") for _ in every(1, 70)]
        assert status()["trials"] == []
        waits(calls)


def run(name):
    with tempfile.TemporaryDirectory() as folder, contextlib.redirect_stdout(None):
        os.chdir(folder)
        globals()[name]()
    print(name, "passed", flush=True)


CASES = [
    rush_on_two_cpus,
    five_upgrades_hang,
    upgrade_hangs_in_tight_pool,
    upgrade_in_contest,
    upgrade_hangs_in_contest,
    language_hangs,
    language_hangs_in_contest,
    background_beside_students,
    rejudge_beside_students,
    large_upgrade_beside_students,
]

names = sys.argv[1:] or [case.__name__ for case in CASES]
processes = [multiprocessing.get_context("fork").Process(target=run, args=[name]) for name in names]
for process in processes:
    process.start()
for process in processes:
    process.join()
sys.exit(any(process.exitcode for process in processes))
