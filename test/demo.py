#!/usr/bin/env python3
"""Runs the demo pool, as README.md does."""
import re
import textwrap
from harness import *

project = os.path.join(os.path.dirname(os.path.abspath(__file__)), "..")


def copy_demo(folder):
    os.makedirs(folder, exist_ok=True)
    for name in ["pool.json", "runner.py"]:
        shutil.copy(os.path.join(project, "demo", name), folder)


def warmpool(*arguments, input=""):
    return subprocess.check_output(WARMPOOL + list(arguments), input=input, text=True)


def python_is_warm():
    setups = reply(send('{"type":"status"}\n'))["setups"]
    return any(setup["language"] == "python" and setup["ready"] > 0 for setup in setups)


copy_demo(".")
assert warmpool("check") == ""
with worker():
    wait_until(python_is_warm)
    assert warmpool("run", "python", input="print(6 * 7)") == "42\n"
    assert warmpool("run", "shell", input="echo hello") == "hello\n"
    wait_until(lambda: warmpool("report").startswith("1 of 2 requests had to wait"))
    assert output(submit("print(42)", "python", contest="final")) == "42\n"

# The examples that start a worker run just as they're shown. They give it only a second to start.
run_alone()
copy_demo("demo")
os.mkdir("out")
os.symlink(os.environ["PROGRAM"], "out/warmpool")
blocks = re.findall(r"(?:^    .*\n)+", open(os.path.join(project, "README.md")).read(), re.M)
first, rejudge = [textwrap.dedent(block) for block in blocks if " serve &" in block]


def shell(example):
    return subprocess.check_output(["sh", "-c", example], text=True, timeout=60)


assert shell(first).startswith("42\nhello\n")
printed = [base64.b64decode(json.loads(line)["stdout"]) for line in shell(rejudge).splitlines()]
assert printed == [b"1\n", b"4\n", b"9\n"]
