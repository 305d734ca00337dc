#!/usr/bin/env python3
"""One student's runaway output, on forty tests at once, changes nobody else's verdict."""
import itertools
from harness import *

run_alone()
for size_mb, has_slow_one in itertools.product([16, 32], [False, True]):
    count = 60 + has_slow_one
    language = shell_language(warm_up="sleep 0.3", min_ready=count)
    limits = {"run_timeout_seconds": 1, "max_output_mb": size_mb}
    write_config(memory_budget_mb=16384, languages={"sh": language}, **limits)
    with worker():
        wait_until(lambda: runners("ready") == count)
        runaways = [submit(f"head -c {size_mb}000000 /dev/zero") for _ in range(40)]
        calls = []
        for n in range(20):
            calls.append(submit("sleep 0.5; head -c 1000000 /dev/zero"))
            if has_slow_one and n == 5:
                slow = submit("sleep 3")
            time.sleep(0.05)

        results = [(ran["ending"], base64.b64decode(ran["stdout"])) for ran in map(reply, calls)]
        assert results == [({"exited": 0}, bytes(1_000_000))] * 20, [end for end, _ in results]
        if has_slow_one:
            assert reply(slow)["ending"] == "timed_out"
