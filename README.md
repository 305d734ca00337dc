# Warm Judge Pool

`warmpool` runs students' submissions for a programming judge, without making them wait for their
language to start. It runs on Linux.

Each submission gets its own *runner*, which is a process that has warmed up in advance and is
destroyed afterward. A *worker* keeps runners ready for each language, within a memory budget. It
decides how many from recent demand, measured startup times and the contest calendar.

## Run a submission
Build the program, which takes a few minutes:

    stet release -o out/warmpool

Then start a worker on the demo pool, which needs python3, and send it two submissions:

    out/warmpool --pool demo serve &
    sleep 1
    echo 'print(6 * 7)' | out/warmpool --pool demo run python --contest final
    echo 'echo hello' | out/warmpool --pool demo run shell
    out/warmpool --pool demo status
    out/warmpool --pool demo report
    kill $! && wait

They print `42` and `hello`. Python was already warm, but nobody had asked for the shell, so the
report shows one wait:

    1 of 2 requests had to wait (50.0%).

    language  requests  waited   share  median  longest
    python           1       0    0.0%       -        -
    shell            1       1  100.0%   1.01s    1.01s

    why                                           waited  median  longest
    no recent demand, so no runner was kept warm       1   1.01s    1.01s

| Command | What it does |
|-|-|
| `serve` | Runs the worker. At Ctrl-C or SIGTERM, it refuses those who are waiting, lets running submissions finish, and exits. |
| `run LANGUAGE [--contest NAME] [--background] [--json]` | Runs standard input, up to 64 MiB, and passes on its output and exit code. It exits with 124 at the time or output limit, and with 125 if it got no result. `--json` prints the worker's reply, which tells those from a submission's own codes. `--background` marks work that no student is waiting for. |
| `status` | Shows the runners, the room that they take, who is waiting, and any upgrades under way. |
| `report [--last 24h] [--contest NAME] [--background]` | Shows how often students waited, for how long, and why. `--background` shows background work instead. It needs no worker. |
| `check` | Looks for mistakes in the settings. |

A judge can also call the pool's Unix socket, state/socket. It sends a whole submission on one line,
and keeps the connection open both ways until the reply. Input and output are in base64.

    {"type":"run","language":"python","contest":"final","input":"cHJpbnQoNDIp"}
    {"type":"ran","version":"3","waited_ms":0,"ending":{"exited":0},"stdout":"NDIK","stderr":""}

The other endings are `{"killed":SIGNAL}`, `"timed_out"`, `"too_much_output"` and `{"failed":WHY}`.
A request that gets no runner has a reply such as `{"type":"refused","reason":"waited_too_long"}`.
Add `"background":true` to a call to mark background work.

## Set up a pool
A pool is a folder with its settings in pool.json, like [the demo's](demo/pool.json). The worker
takes up edits within about a second, and keeps its own files in state/.

A runner can be any program that warms up, prints the line `ready`, reads a submission from standard
input, runs it and exits. It starts in the pool's folder, with no variable but PATH.

The rest of this page uses these words:
- A *setup* is a language's version, command and memory. Outside contests, submissions run on their
  language's *current* setup.
- A *spare* runner is one that's starting or ready. To *evict* it is to stop it for its room, which
  is its memory and its open files.
- A setup's *target* is how many spare runners it should have.

| Setting | Default | Meaning |
|-|-|-|
| `memory_budget_mb` | | The most that all runners may take together |
| `languages` | | For each name, a `version`, a `command` as a list of words, the `memory_mb` of one runner, and optionally `min_ready` runners to keep without demand |
| `contests` | none | For each name, `starts`, `ends`, and the peak `submissions_per_minute` to expect for each of its languages |
| `warm_ahead_seconds` | 120 | How long before a contest its runners should be ready |
| `start_timeout_seconds` | 60 | How long a runner has to become ready |
| `max_starting` | 32 | How many runners of one setup may be starting at once, from 1 up |
| `wait_timeout_seconds` | 120 | How long a request may wait for a runner |
| `background_wait_timeout_seconds` | 3,600 | The same, for background work |
| `background_percent` | 50 | Background work's *share* of the budget and of the runners that the open files allow, from 1 to 100 |
| `run_timeout_seconds` | 30 | How long a submission may run, by the clock |
| `max_output_mb` | 16 | How much a submission may write |

- **The pool is not a sandbox.** A runner has the worker's rights, so its command has to confine the
  student's code, keep it out of the pool's folder, and hold it to `memory_mb`. The pool only counts
  the memory that's declared.
- **Keep state/ private,** since whoever can reach its socket can run code. The worker creates it
  that way, but only warns about an existing one.
- **Allow enough open files** (`ulimit -Hn`). A limit of 1,024 allows 512 callers and 80 runners,
  whatever the budget. Each further runner needs up to twelve more. Let the worker inherit none but
  its standard streams, since it doesn't count them.
- **Allow enough CPUs,** since submissions that compete for them use up each other's time.
- **Choose `max_starting` for the machine.** Keep it well under `start_timeout_seconds` × the CPUs ÷
  the CPU seconds of one warm-up, divided among the setups that may be rushed together, or a rush
  times out its own starts. Keep it above a setup's requests a second × its startup time, or
  students queue for starts, and background work gets none.

## Hold a contest
A contest takes the setups that are current when the worker first sees it running, and keeps them.

- **Try a setup before its contest,** which keeps even a broken one. To move the students to a
  mended one, give the contest a new name.
- **Give each round its own name, or move both dates in one save.** An entry that overlaps a contest
  and ends later extends it. The next round would then keep the old versions, and take submissions
  during the break.
- **Keep an extended contest on the calendar** while the worker logs that it can't save. The contest
  goes on, but a restart would otherwise lose the extension.

## Upgrade a language
Install the new version beside the old one, whose files a contest may still need, and change the
setup in pool.json. That begins a *trial*: the worker starts one runner of the new setup, and
switches the language once it's ready. Until then the earlier setup serves, failed starts are logged
and tried again, and `status` says:

    py 2 is on trial, and py 1 still serves.

A further change replaces the trial. Going back, or removing the language, ends it.

- **In a full pool, a trial takes longer.** After `start_timeout_seconds` with no outcome it's
  *overdue*, and students outside contests may have to wait for it.
- **Contests can put off any trial.** One that doesn't fit beside their warm runners and the
  students' submissions waits, and holds up nobody. That can outlast a contest by five minutes.
- **Students and background work can put off a trial that has failed,** since it never becomes
  overdue. To give it another chance, take the edit back and make it again. It then stays behind
  background work only until it's overdue.
- **Mend or undo a failing upgrade before a restart,** which takes pool.json as it stands. A new
  language has no trial either.
- **Shrink a language before you lower the budget below its old size.** If one edit does both, its
  submissions are refused with `over_budget` until the trial ends.

## Rejudge in the background
This starts a worker, makes three submissions, and runs each on the version that the contest began
with, up to 100 at a time:

    out/warmpool --pool demo serve &
    sleep 1
    mkdir -p submissions results
    for n in 1 2 3; do echo "print($n * $n)" > submissions/$n.py; done
    ls submissions | xargs -P 100 -I {} sh -c '
      out/warmpool --pool demo run python --contest final --background --json \
        < "submissions/$1" > "results/$1" || echo "send again: $1"' sh {}
    cat results/*
    kill $! && wait

- **Limit how many you send at once.** Background work may hold half of the callers' places, which
  is 256 at 1,024 open files. One more is refused with `background_full`. Waiting submissions take
  the worker's own memory, outside the budget.
- **Leave room for students.** Background work keeps to its share, but a crowd that needs more than
  the rest of the pool waits for its runners to end.
- **Expect to wait if a contest's warm runners fill the pool.** Steady students alone don't keep
  background work out, so long as there's room to spare.
- **Keep a contest that has ended on the calendar** until its rejudge is done.

## Who goes first
A request's *class* is fixed when it arrives. It's background if it's marked, contest if it names a
contest that hasn't ended, and otherwise practice. Ready runners go to contestants, then practice,
and then background work. Memory and open files go in this order:

1. waiting contestants
2. one overdue trial, so long as contests have their warm runners
3. waiting practice
4. contests' warm runners
5. new trials
6. background work, within its share
7. trials that have failed
8. practice's warm runners

A setup that's at its limit of starting runners is passed over. No running submission is stopped to
make room.

## Known limits
- An idle contest can put off a large upgrade while practice is steady.
- With thousands of contests on the calendar, a rush can time out others' submissions.
- A typo after `ready` passes its trial, and what a runner prints after `ready` can reach the
  student.
- A large reply that's unread for 30 s is cut off. Callers who send nothing keep their places.
- One failed start can take the blame for a whole queue in the report.
- Deleting state/contests.json loses contests' versions at the next restart.
- SIGHUP ends the worker at once.
- pool.json can't be a link out of the pool's folder.
- A language that hangs as it starts can fill the pool until its first start times out.

## What's proved, and what's only tested
What's proved holds for every input, within one run of the worker. The proofs say what the worker
does when it acts, and not that it gets around to acting. So it's only tested that a student gets a
runner in the end, that an upgrade takes over, and that background work gets done.

### Runners
It's proved that:
- No runner is handed out twice.
- A runner only starts if it fits in the budget and in the runners' part of the open files. Every
  runner counts until it's reported to have ended, even while it's starting or stopping.
- No runner starts while its setup has `max_starting` starting. Once a start is noted as failed,
  that limit is one until a runner is ready.
- A runner in use is never evicted. It's only stopped for its own limits, or if its caller hangs up.

It's only tested that a runner is noticed when it's ready, fails to start or ends, that all it
started ends with it, that the time and output limits work, and that the open files set aside for
runners, callers and the worker are enough.

### Versions
It's proved that:
- A submission runs on the setup that its contest had when it arrived, or else on its language's
  current one.
- A contest takes the setups that are current when the worker first sees it running, and no edit
  changes them before its end, even an extended one. Its submissions are only taken once those
  setups have been saved.
- An edit never switches a language to a setup that has no runner ready. The language switches as
  soon as its trial's runner is noted as ready.

It's only tested that the worker follows pool.json and the calendar as they change, and that saved
contests survive a restart or a power cut.

### Turns
It's proved that:
- Nobody is handed a runner while a higher class is left waiting for that setup.
- Background work is never handed a runner beyond its share, unless that's its only one. It only
  takes a ready runner if that leaves the target ready. It never counts as demand, or shrinks a
  contest's part of a target.
- A runner that a contest's target needs is never evicted to start one for a target, for background
  work or for a trial that isn't overdue. A waiting student may evict one. While an overdue trial
  has its turn, only a start of a setup that a contestant is waiting for may.
- Small runners can't jump ahead of a large one. If a waiting student's setup has no spare runner,
  and isn't paused after a failure, no more runners start before it in one go than there are places
  ahead of them. The first in line has theirs started as soon as it fits.

It's only tested that the targets are right, that each request gets the right class, that the line
for room has every waiting student in order, and that room otherwise goes in the order above. That
includes when a trial counts as overdue, and that evictions make enough room.

### Answers
It's proved that:
- No caller is sent two replies, and none is forgotten: whoever awaits a reply is waiting for a
  runner or has one.
- A runner is sent its own caller's submission, in order, and its input only ends after the last
  byte. The result that's reported for it goes to that caller unchanged. This trusts two queues that
  come with Stet.
- A waiting request is only refused if its language has gone, its runner is larger than the budget,
  its time is up or the worker is shutting down. In those cases it's never left waiting.

It's only tested that a valid request is accepted, that all of a submission is sent in the end, that
a runner's ending and output are reported faithfully, and that the reply crosses the socket.

### The report
It's proved that:
- A request that got a runner or waited for one gets one line for the log, with a reason if it
  waited. The worker keeps that line until a write succeeds.
- Each line that the report reads and selects counts once, in just one of the two reports. The
  counts by language add up to the total, and those by reason to the number that waited.

It's only tested that the lines reach the file once when the disk fails, that a wait is given the
right reason, and that the report's text and times are right.

### Checked as it runs
The worker ends, with its runners, if one of its remaining checks fails, such as that a process only
ends once or that a number doesn't overflow. No input is known to fail one.

## Work on the code
`stet prove --thorough` checks the proofs. `stet test --thorough --scripts` runs the tests, which
use generated stories, a simulated machine with faults, and real processes under load.
slow/crowding.py takes ten minutes, so it's run by hand. [NOTES.md](NOTES.md) has the finer rules.

src/worker.stet is the event loop. It asks src/pool.stet what to do, which shares out the room in
src/pool_allotment.stet, and has src/plan.stet choose the starts and evictions. src/fleet.stet keeps
the record of runners, and refuses whatever would break its rules.
