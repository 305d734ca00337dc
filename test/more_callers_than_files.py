#!/usr/bin/env python3
"""However many students come, and whatever the limit on open files, they're all served."""
import itertools
from harness import *

raise_own_limit()
write_config(memory_budget_mb=50, wait_timeout_seconds=20, languages={"sh": shell_language()})
served = 0
for open_files, share in itertools.product([100, 256, 1024], [0.5, 0.9, 1.2]):
    students = int(open_files * share)
    with worker(open_files) as process:
        with frozen(process):
            calls = [submit(f"echo {n}") for n in range(students)]
        assert [int(output(call)) for call in calls] == list(range(students))
        stop(process)

    assert not logged("too many files"), (open_files, students)
    served += students

assert f" of {served:,} requests had to wait" in report()
