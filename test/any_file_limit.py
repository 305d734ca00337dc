#!/usr/bin/env python3
"""Whatever its limit on open files and whatever is asked of it, the worker either won't start or
never runs out of them."""
import random
from harness import *

raise_own_limit()
draw = random.Random(1)


def serves_everyone(open_files, budget_mb, min_ready, students, is_slow_to_stop):
    """A contest begins and a language is upgraded in the middle of a rush."""
    print(locals())

    def configure(version, **more):
        warm_up = "trap '' TERM" if is_slow_to_stop else ":"
        languages = {
            "sh": shell_language(min_ready=min_ready),
            "other": shell_language(version, warm_up=warm_up, min_ready=min_ready),
        }
        write_config(memory_budget_mb=budget_mb, languages=languages, **more)

    configure("1")
    with worker(open_files) as process:
        with frozen(process):
            held = "until [ -e state/contests.json ]; do sleep 0.1; done"
            calls = [submit(f"{held}; echo {n}") for n in range(students)]
        configure("2", contests=running_contest("final", other=60))
        assert [int(output(call)) for call in calls] == list(range(students))
        # If the contest's warm runners fill the pool, the trial waits until it wants none.
        if status()["max_runners"] < 10:
            configure("2", contests=running_contest("final", other=0))
        wait_until(lambda: status()["trials"] == [], 60)
        assert output(submit("echo $1", "other", contest="final")) == "1\n"
        assert output(submit("echo $1", "other")) == "2\n"
        stop(process)

    assert not logged("files")
    printed = report()
    assert f" of {students + 2:,} requests" in printed, printed
    assert "failing to start" not in printed, printed
    clear_state()


for open_files in [draw.randrange(low, 2 * low) for low in [50, 50, 100, 200, 400]]:
    serves_everyone(
        open_files,
        budget_mb=draw.choice([open_files, 100_000]),
        min_ready=draw.choice([0, 5, 1000]),
        students=int(open_files * draw.uniform(0.3, 1.2)),
        is_slow_to_stop=draw.choice([False, True]),
    )


def starts(open_files):
    with subprocess.Popen(
        WARMPOOL + ["serve"], stderr=subprocess.PIPE, preexec_fn=lambda: limit_files(open_files)
    ) as process:
        message = process.stderr.readline().decode()
        if "ready for submissions" in message:
            process.kill()
            return True

    assert process.returncode == 1 and "open files" in message, (open_files, message)
    return False


# The lowest limit that it accepts is enough. Under six, the program can't even begin.
lowest = next(open_files for open_files in range(6, 50) if starts(open_files))
serves_everyone(lowest, budget_mb=100_000, min_ready=1000, students=20, is_slow_to_stop=False)
