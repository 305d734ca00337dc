"""What the scripts share: a real worker in the current folder, and calls on its socket."""
import base64
import contextlib
import fcntl
import json
import os
import resource
import shutil
import signal
import socket
import subprocess
import time

WARMPOOL = [os.environ["PROGRAM"], "--pool", "."]

# The scripts run side by side, apart from those that call `run_alone`.
turn = open(os.environ["PROGRAM"])
fcntl.flock(turn, fcntl.LOCK_SH)


def run_alone():
    """Keeps the other scripts off the CPUs, for one that measures time."""
    fcntl.flock(turn, fcntl.LOCK_UN)
    fcntl.flock(turn, fcntl.LOCK_EX)


def shell_language(version="1", memory_mb=10, warm_up=":", **more):
    """A language whose submissions are shell scripts, which find its version in $1."""
    script = f"{warm_up}; echo ready; exec sh -s {version}"
    return {"version": version, "command": ["sh", "-c", script], "memory_mb": memory_mb, **more}


def running_contest(name, **submissions_per_minute):
    dates = {"starts": "2000-01-01T00:00:00Z", "ends": "3000-01-01T00:00:00Z"}
    return {name: {**dates, "submissions_per_minute": submissions_per_minute}}


def write_config(**config):
    with open("pool.json", "w") as file:
        json.dump(config, file)


def edit_config(**changes):
    """Changes some settings, and returns once the running worker has taken that up."""
    edits = logged("using the new pool.json")
    write_config(**{**json.load(open("pool.json")), **changes})
    wait_until(lambda: logged("using the new pool.json") > edits)


def logged(words):
    """Counts the times that the latest worker has logged this."""
    return open("worker.log").read().count(words)


def raise_own_limit():
    """Lets this script open as many connections as the machine allows."""
    hard_limit = resource.getrlimit(resource.RLIMIT_NOFILE)[1]
    resource.setrlimit(resource.RLIMIT_NOFILE, (hard_limit, hard_limit))


def limit_files(open_files):
    if open_files:
        resource.setrlimit(resource.RLIMIT_NOFILE, (open_files, open_files))


def wait_until(condition, seconds=30):
    deadline = time.monotonic() + seconds
    while not condition():
        assert time.monotonic() < deadline, "gave up waiting"
        time.sleep(0.02)


@contextlib.contextmanager
def worker(open_files=None):
    with open("worker.log", "w") as log:
        process = subprocess.Popen(
            WARMPOOL + ["serve"],
            stderr=log,
            env={**os.environ, "KEY": "x"},
            preexec_fn=lambda: limit_files(open_files),
        )
    try:
        wait_until(lambda: logged("ready for submissions"))
        yield process
    finally:
        process.kill()
        process.wait()
        print(open("worker.log").read(), end="")


def stop(process):
    """Shuts the worker down cleanly, so that the report has every request."""
    process.terminate()
    assert process.wait(30) == 0


def report(*options):
    return subprocess.check_output(WARMPOOL + ["report", *options], text=True)


def clear_state():
    shutil.rmtree("state", ignore_errors=True)


@contextlib.contextmanager
def frozen(process):
    """Whatever happens meanwhile reaches the process all at once."""
    process.send_signal(signal.SIGSTOP)
    wait_until(lambda: state_of(process.pid) == "T")
    yield
    process.send_signal(signal.SIGCONT)


def send(line):
    connection = socket.socket(socket.AF_UNIX)
    connection.connect("state/socket")
    connection.settimeout(120)
    connection.sendall(line.encode())
    return connection


def call_for(source, language="sh", **more):
    encoded = base64.b64encode(source.encode()).decode()
    return json.dumps({"type": "run", "language": language, "input": encoded, **more}) + "\n"


def submit(source, language="sh", **more):
    return send(call_for(source, language, **more))


def reply(connection):
    with connection, connection.makefile() as lines:
        return json.loads(lines.readline())


def output(connection):
    ran = reply(connection)
    assert ran.get("ending") == {"exited": 0}, ran
    return base64.b64decode(ran["stdout"]).decode()


def status():
    connection = send('{"type":"status"}\n')
    connection.settimeout(30)
    return reply(connection)


def runners(phase):
    return sum(row[phase] for row in status()["setups"])


def state_of(pid):
    return open(f"/proc/{pid}/stat").read().split()[2]


def is_alive(pid):
    try:
        return state_of(pid) != "Z"
    except (FileNotFoundError, ProcessLookupError):
        return False


def read_when_written(name):
    wait_until(lambda: os.path.exists(name) and open(name).read().endswith("\n"))
    return open(name).read().strip()
