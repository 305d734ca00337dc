# Warm Judge Pool

`warmpool` keeps single-use code runners warmed up for a programming judge. It decides how many to
keep for each language from recent demand, measured startup times and the contest calendar, within a
memory budget. Each runner gets one submission and is then destroyed. It runs on Linux.

## Try it
The demo needs python3.

    stet release -o out/warmpool
    out/warmpool --pool demo serve &
    sleep 1
    echo 'print(6 * 7)' | out/warmpool --pool demo run python --contest final
    echo 'echo hello' | out/warmpool --pool demo run shell
    out/warmpool --pool demo status
    out/warmpool --pool demo report
    kill $!

Python is already warm. Nobody has asked for the shell lately, so the report shows a wait:

    1 of 2 requests had to wait (50.0%).

    language  requests  waited   share  median  longest
    python           1       0    0.0%       -        -
    shell            1       1  100.0%   1.01s    1.01s

    why                                           waited  median  longest
    no recent demand, so no runner was kept warm       1   1.01s    1.01s

| Command | What it does |
|-|-|
| `serve` | Runs the worker. At Ctrl-C or SIGTERM it refuses the queue, lets running submissions finish, and exits |
| `run LANGUAGE [--contest NAME] [--json]` | Runs standard input, up to 64 MiB, and passes on the runner's output and exit code. It exits with 124 if the time or output limit was reached, and with 125 if it got no result. `--json` prints the worker's reply instead, which tells those from the submission's own codes |
| `status` | Shows the memory that's taken, and each version's runners |
| `report [--last 24h] [--contest NAME]` | Shows how often students waited, for how long, and why. It needs no worker |
| `check` | Looks for mistakes in pool.json |

## Setting up a pool
A pool is a folder with a pool.json, like [the demo's](demo/pool.json). The worker takes up edits
within about a second, and keeps its own files in state/.

| Setting | Default | Meaning |
|-|-|-|
| `memory_budget_mb` | | The most that all runners may take together |
| `languages` | | For each name, a `version`, a `command` as a list of words, the `memory_mb` of one runner, and optionally `min_ready` runners to keep without demand. Changing any of the first three replaces the idle runners |
| `contests` | none | For each name, `starts`, `ends`, and the peak `submissions_per_minute` to expect for each of its languages |
| `warm_ahead_seconds` | 120 | How long before a contest its runners should be ready |
| `start_timeout_seconds` | 60 | How long a runner has to become ready |
| `wait_timeout_seconds` | 120 | How long a request may wait for a runner |
| `run_timeout_seconds` | 30 | How long a submission may run |
| `max_output_mb` | 16 | How much a submission may write |

A runner is any program that warms up, prints the line `ready`, reads a submission from standard
input, runs it and exits. It starts in the pool's folder, with no variable but PATH.

- **The pool is not a sandbox.** A runner has the worker's rights, so its command has to confine the
  student's code, keep it out of the pool's folder, and hold it to `memory_mb`.
- **Install a new version beside the old one,** and change `command`. A contest keeps the command
  that it began with, which can't help if the files behind that command are replaced.

A judge can also call the Unix socket state/socket itself. It sends one line, and keeps the
connection open both ways until the one-line reply. Input and output are in base64.

    {"type":"run","language":"python","contest":"final","input":"cHJpbnQoNDIp"}
    {"type":"ran","version":"3","waited_ms":0,"ending":{"exited":0},"stdout":"NDIK","stderr":""}

The other endings are `{"killed":SIGNAL}`, `"timed_out"`, `"too_much_output"` and `{"failed":WHY}`.
A request that gets no runner has a reply such as `{"type":"refused","reason":"waited_too_long"}`.

## What's proved
The worker keeps a record of its runners (src/fleet.stet), and starting, using or stopping one takes
a single-use permit from that record. For the record, it's proved that:

- No runner is handed out twice.
- A runner only starts if it fits in the budget, counting the declared memory of all that are
  starting, ready, in use or stopping.
- A runner in use is never evicted.
- A runner is only handed out if it has the setup that was looked up for the request: the saved one
  for a contest, and the current one otherwise.

It's also proved that a contest with a new name takes the setups that are current when the worker
first sees it running, and that no edit to pool.json changes a contest's setups before its end
(src/pins.stet).

## What's only tested
- That the record matches the real processes: a runner's memory is freed only once it has gone, and
  one in use is stopped only for its limits or because its caller left.
- That a contest's setups survive a restart or a power cut, and that a later contest of the same
  name begins afresh.
- The forecast, the order of the queue, the reasons for waits, the report and the socket.

The tests use generated stories, a simulated machine with faults, and real processes under load.
