#!/usr/bin/env python3
"""A rush of students, on a machine that limits the worker's open files."""
from harness import *

write_config(memory_budget_mb=50, wait_timeout_seconds=20, languages={"sh": shell_language()})
with worker(open_files=100) as process:
    with frozen(process):
        calls = [submit(f"echo {n}") for n in range(120)]
    assert [int(output(call)) for call in calls] == list(range(120))
