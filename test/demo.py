#!/usr/bin/env python3
"""Runs the demo pool, as README.md does."""
import shutil
from harness import *

demo = os.path.join(os.path.dirname(os.path.abspath(__file__)), "..", "demo")
for name in ["pool.json", "runner.py"]:
    shutil.copy(os.path.join(demo, name), ".")


def warmpool(*arguments, input=""):
    return subprocess.check_output(WARMPOOL + list(arguments), input=input, text=True)


def python_is_warm():
    setups = reply(send('{"type":"status"}\n'))["setups"]
    return any(setup["language"] == "python" and setup["ready"] > 0 for setup in setups)


assert warmpool("check") == ""
with worker():
    wait_until(python_is_warm)
    assert warmpool("run", "python", input="print(6 * 7)") == "42\n"
    assert warmpool("run", "shell", input="echo hello") == "hello\n"
    wait_until(lambda: warmpool("report").startswith("1 of 2 requests had to wait"))
    assert output(submit("print(42)", "python", contest="final")) == "42\n"
