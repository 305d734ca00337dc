#!/usr/bin/env python3
"""The limit on starting runners, with real processes."""
from harness import *

languages = {
    "py": shell_language(memory_mb=100, warm_up="sleep 2"),
    "java": shell_language(memory_mb=100, warm_up="sleep 0.3"),
}

write_config(memory_budget_mb=10_000, languages=languages, max_starting=0)
checked = subprocess.run(WARMPOOL + ["check"], capture_output=True, text=True)
assert checked.returncode == 1 and "max_starting" in checked.stderr, checked

# Ten students get their runners four at a time, and another language's doesn't wait for them.
run_alone()
write_config(memory_budget_mb=10_000, languages=languages, max_starting=4)
with worker() as process:
    with frozen(process):
        calls = [submit("echo hi", "py") for _ in range(10)]
    assert reply(submit("echo hi", "java"))["waited_ms"] < 1000
    turns = sorted(reply(call)["waited_ms"] // 2000 for call in calls)
    assert turns == [1] * 4 + [2] * 4 + [3] * 2, turns
    stop(process)

printed = report()
assert printed.startswith("11 of 11 requests") and "no room" not in printed, printed
