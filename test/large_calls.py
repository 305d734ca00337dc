#!/usr/bin/env python3
"""Whatever the others send or get back, a running submission's input and output keep moving."""
import sys
from concurrent.futures import ThreadPoolExecutor
from harness import *

run_alone()
raise_own_limit()
CROWD_BYTES = 640_000_000

# Every 50 ms this echoes more than a pipe holds. It reports the longest that this took.
PROBE = """
import os, sys, time
print("ready", flush=True)
longest, piece = 0, sys.stdin.buffer.read(1)
while not os.path.exists("done"):
    assert piece, "the crowd outlasted the probe"
    began = time.monotonic()
    os.write(1, piece)
    piece = sys.stdin.buffer.read(100_000)
    longest = max(longest, time.monotonic() - began)
    time.sleep(0.05)
os.remove("done")
print(longest, file=sys.stderr)
"""


@contextlib.contextmanager
def closed_gate(name):
    with open(name, "w") as gate:
        fcntl.flock(gate, fcntl.LOCK_EX)
        yield lambda: fcntl.flock(gate, fcntl.LOCK_UN)


def longest_stall(callers, sent, written):
    """The crowd's calls all end at once. So do their runners' starts, and then their runs."""
    # Each crowd has its own, since the last one's idle runners may still write as they're killed.
    tally = f"written-{callers}-{sent}"
    script = (
        f"flock -s start true; echo ready; wc -c >&2; head -c {written} /dev/zero; "
        f"echo >> {tally}; flock -s end true"
    )
    languages = {
        "crowd": shell_language(command=["sh", "-c", script], min_ready=callers),
        "probe": shell_language(command=[sys.executable, "-c", PROBE]),
    }
    write_config(memory_budget_mb=16384, languages=languages, max_output_mb=64, max_starting=callers)
    open(tally, "w").close()
    with closed_gate("start") as let_start, closed_gate("end") as let_end, worker():
        wait_until(lambda: runners("starting") == callers)
        unfinished = call_for("x" * sent, "crowd").rstrip()
        probe = submit("x" * 60_000_000, "probe")
        wait_until(lambda: runners("in_use") == 1)

        with ThreadPoolExecutor(callers) as threads:
            calls = list(threads.map(send, [unfinished] * callers))
            for call in calls:
                call.sendall(b"\n")
            wait_until(lambda: status()["queued"] == callers)
            let_start()
            wait_until(lambda: os.path.getsize(tally) == callers)
            let_end()
            lines = list(threads.map(lambda call: call.makefile("rb", 1 << 20).readline(), calls))

        open("done", "w").close()
        measured = reply(probe)

    for ran in map(json.loads, lines):
        assert ran["ending"] == {"exited": 0} and int(base64.b64decode(ran["stderr"])) == sent
        assert base64.b64decode(ran["stdout"]) == bytes(written)
    return round(float(base64.b64decode(measured["stderr"])), 3)


stalls = {}
for callers in [10, 40, 160]:
    size = CROWD_BYTES // callers
    for crowd in [(callers, size, 0), (callers, 0, size)]:
        stalls[crowd] = longest_stall(*crowd)

print(stalls)
assert max(stalls.values()) < 0.2

# Small submissions keep the worker busy too, if there are enough of them.
languages = {
    "sh": shell_language(),
    "reader": shell_language(command=["sh", "-c", "echo ready; head -c1; flock -s go wc -c"]),
}
write_config(memory_budget_mb=2000, run_timeout_seconds=1, max_starting=200, languages=languages)
for source, language, expected in [
    ("x" * 16_000_001, "reader", "x16000000\n"),
    ("flock -s go head -c 16000000 /dev/zero", "sh", "\0" * 16_000_000),
]:
    with closed_gate("go") as let_go, worker():
        large = submit(source, language)
        wait_until(lambda: runners("in_use") == 1)
        calls = [submit("") for _ in range(2000)]
        let_go()
        ran = reply(large)
        assert ran["ending"] == {"exited": 0}, (language, ran["ending"])
        assert base64.b64decode(ran["stdout"]).decode() == expected
