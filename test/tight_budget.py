#!/usr/bin/env python3
"""A rush of students on a tight budget, and the largest submission."""
import subprocess
import sys
from harness import *

STUDENTS = int(sys.argv[1]) if len(sys.argv) > 1 else 600
BUDGET_MB = 200
SIZES = {"small": 10, "large": 70}

raise_own_limit()


def noting_language(name):
    """Its runners note their own birth and death, so the budget is checked from outside."""
    size = SIZES[name]
    script = (
        f"trap 'echo -{size} >> lives' EXIT; trap exit TERM; echo {size} >> lives; "
        'echo ready; eval "$(cat)"'
    )
    return {"version": "1", "command": ["sh", "-c", script], "memory_mb": size}


def peak_mb():
    taken = peak = 0
    for change in open("lives"):
        taken += int(change)
        peak = max(peak, taken)
    return peak


languages = {name: noting_language(name) for name in SIZES}
languages["count"] = {"version": "1", "command": ["sh", "-c", "echo ready; wc -c"], "memory_mb": 10}
write_config(memory_budget_mb=BUDGET_MB, languages=languages)

with worker() as process:
    began = time.monotonic()
    calls = [submit(f"echo {n}", "large" if n % 7 == 0 else "small") for n in range(STUDENTS)]
    assert [int(output(call)) for call in calls] == list(range(STUDENTS))
    print(f"{STUDENTS} students in {time.monotonic() - began:.1f} s, peak {peak_mb()} MB")
    assert peak_mb() <= BUDGET_MB

    def run(size):
        return subprocess.run(WARMPOOL + ["run", "count"], input=b"x" * size, capture_output=True)

    assert int(run(64 << 20).stdout) == 64 << 20
    assert run((64 << 20) + 1).returncode == 125
    assert len(output(submit(f"head -c {16 << 20} /dev/zero", "small"))) == 16 << 20

    stop(process)

printed = report()
print(printed)
assert f" of {STUDENTS + 2:,} requests had to wait" in printed

# Callers who pile up while the worker is busy all join the queue at once, where their wait is
# measured, and not one by one between its starts.
write_config(memory_budget_mb=2000, languages={"sh": shell_language(warm_up="sleep 100")})
with worker() as process:
    with frozen(process):
        calls = [submit("") for _ in range(100)]
        asked = send('{"type":"status"}\n')
    status = reply(asked)
    assert status["queued"] == 100 and status["used_mb"] <= 100, status
