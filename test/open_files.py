#!/usr/bin/env python3
"""However many students come, and whatever the limit on open files, they're all served."""
import itertools
import subprocess
from harness import *

raise_own_limit()
write_config(memory_budget_mb=50, wait_timeout_seconds=20, languages={"sh": shell_language()})
served = 0
for open_files, share in itertools.product([100, 256, 1024], [0.5, 0.9, 1.2]):
    students = int(open_files * share)
    with worker(open_files) as process:
        with frozen(process):
            calls = [submit(f"echo {n}") for n in range(students)]
        assert [int(output(call)) for call in calls] == list(range(students))
        process.terminate()
        assert process.wait(30) == 0

    assert "too many files" not in open("worker.log").read(), (open_files, students)
    served += students

report = subprocess.check_output(WARMPOOL + ["report"], text=True)
assert f" of {served:,} requests had to wait" in report
