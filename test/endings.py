#!/usr/bin/env python3
"""What `run` prints and exits with, for each way that a real submission can end."""
from harness import *


def run(source, *options):
    command = WARMPOOL + ["run", "py", *options]
    ran = subprocess.run(command, input=source, capture_output=True, text=True)
    return ran.returncode, ran.stdout, ran.stderr


languages = {"py": shell_language(memory_mb=100, warm_up="sleep 0.3")}
write_config(memory_budget_mb=1000, max_output_mb=1, languages=languages)
with worker():
    assert run("kill -9 $$") == (137, "", "warmpool: the submission was killed by signal 9\n")
    assert run("yes") == (124, "y\n" * (1 << 19), "warmpool: the submission wrote too much\n")

    # Only --json tells a submission's own 124 from a limit's.
    assert run("exit 124") == (124, "", "")
    code, printed, _ = run("exit 124", "--json")
    assert code == 0 and json.loads(printed)["ending"] == {"exited": 124}
