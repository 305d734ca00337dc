# Warm Judge Pool

`warmpool` keeps single-use code runners warmed up for a programming judge. It decides how many to
keep for each language from recent demand, measured startup times and the contest calendar, within a
memory budget. Each runner gets one submission and is then destroyed. It runs on Linux.

## Try it
The demo needs python3.

    stet release -o out/warmpool
    out/warmpool --pool demo serve &
    sleep 1
    echo 'print(6 * 7)' | out/warmpool --pool demo run python --contest final
    echo 'echo hello' | out/warmpool --pool demo run shell
    out/warmpool --pool demo status
    out/warmpool --pool demo report
    kill $!

Python is already warm. Nobody has asked for the shell lately, so the report shows a wait:

    1 of 2 requests had to wait (50.0%).

    language  requests  waited   share  median  longest
    python           1       0    0.0%       -        -
    shell            1       1  100.0%   1.01s    1.01s

    why                                           waited  median  longest
    no recent demand, so no runner was kept warm       1   1.01s    1.01s

| Command | What it does |
|-|-|
| `serve` | Runs the worker. At Ctrl-C or SIGTERM it refuses the queue, lets running submissions finish, and exits |
| `run LANGUAGE [--contest NAME] [--background] [--json]` | Runs standard input, up to 64 MiB, and passes on the runner's output and exit code. It exits with 124 if the time or output limit was reached, and with 125 if it got no result. `--json` prints the worker's reply instead, which tells those from the submission's own codes. `--background` marks work that no student is waiting for |
| `status` | Shows the memory that's taken, how many runners the limit on open files allows, who is waiting, what background work holds, the upgrades on trial, and each version's runners |
| `report [--last 24h] [--contest NAME] [--background]` | Shows how often students waited, for how long, and why. `--background` shows background requests instead. It needs no worker |
| `check` | Looks for mistakes in pool.json |

## Setting up a pool
A pool is a folder with a pool.json, like [the demo's](demo/pool.json). The worker takes up edits
within about a second, and keeps its own files in state/.

| Setting | Default | Meaning |
|-|-|-|
| `memory_budget_mb` | | The most that all runners may take together |
| `languages` | | For each name, a `version`, a `command` as a list of words, the `memory_mb` of one runner, and optionally `min_ready` runners to keep without demand. Changing any of the first three starts a [trial](#upgrading-a-language) |
| `contests` | none | For each name, `starts`, `ends`, and the peak `submissions_per_minute` to expect for each of its languages |
| `warm_ahead_seconds` | 120 | How long before a contest its runners should be ready |
| `start_timeout_seconds` | 60 | How long a runner has to become ready |
| `max_starting` | 32 | How many runners of one setup may be starting at once. It's a whole number from 1 up. Lowering it stops none |
| `wait_timeout_seconds` | 120 | How long a request may wait for a runner |
| `background_wait_timeout_seconds` | 3,600 | The same, for background work |
| `background_percent` | 50 | Background work's share of the budget, and of the runners that the open files allow, rounded down. It's a whole number from 1 to 100 |
| `run_timeout_seconds` | 30 | How long a submission may run |
| `max_output_mb` | 16 | How much a submission may write |

A runner is any program that warms up, prints the line `ready`, reads a submission from standard
input, runs it and exits. It starts in the pool's folder, with no variable but PATH.

- **The pool is not a sandbox.** A runner has the worker's rights, so its command has to confine the
  student's code, keep it out of the pool's folder, and hold it to `memory_mb`. The pool only counts
  the memory that's declared.
- **Install a new version beside the old one,** and change `command`. A contest keeps the command
  that it began with, which can't help if the files behind that command are replaced.
- **Try a setup before its contest.** A contest takes the setups that are current when the worker
  first sees it running, and keeps even a broken one. An upgrade that's still on trial then is too
  late. To move the students to a mended one, give the contest a new name.
- **Give each round its own name, or move both dates in one save.** An entry that overlaps a contest
  and ends later extends it. So if `ends` is moved first, the next round keeps the old versions, and
  takes submissions during the break.
- **Keep an extended contest on the calendar** while the worker logs that it can't save. The contest
  goes on, but its extension only survives a restart if it was saved or is still listed.
- **Keep state/ private,** since whoever can reach its socket can run code. The worker makes it so.
  If it already exists with loose permissions, that only gets a warning.
- **Allow enough open files** (`ulimit -Hn`). The worker divides the limit as it starts. It keeps 32
  for itself, callers get half of the limit, up to 10,000, and each runner takes six of the rest. So
  1,024 allows 512 callers and 80 runners, whatever the budget. Under 75, callers get fewer, to
  leave room for one runner. Under 39, `serve` exits with 1.
- **Start the worker with no open files but its standard streams.** Those that it inherits aren't
  counted. They come out of its own 32, of which it needs up to about 22, so with more than a few it
  can run out.
- **Allow enough CPUs.** `run_timeout_seconds` is clock time, so submissions that compete for the
  CPUs slow each other down. Their input and output share one of the worker's threads. Calls and
  replies have another, so large ones don't hold up a submission that's running.
- **Choose `max_starting` for the machine.** Runners that warm up together share the CPUs. Keep it
  well under `start_timeout_seconds` × the CPUs ÷ the CPU seconds of one warm-up, or a rush times out
  its own starts. With two CPUs and 1 s each that's 120, and 32 take 16 s. The limit is for each
  setup, so divide it by the number that may be rushed together. Keep it above a setup's requests a
  second × its startup time, or students queue for starts, and background work gets none.
- **A hang isn't known until its first start times out.** After a failed start, a setup only has one
  runner starting at a time, until one is ready. Before that, a language that hangs can fill the
  pool and hold up the others, for `start_timeout_seconds`.

A judge can also call the Unix socket state/socket itself. It sends one line, and keeps the
connection open both ways until the one-line reply. Input and output are in base64.

    {"type":"run","language":"python","contest":"final","input":"cHJpbnQoNDIp"}
    {"type":"ran","version":"3","waited_ms":0,"ending":{"exited":0},"stdout":"NDIK","stderr":""}

Add `"background":true` to mark background work.

The other endings are `{"killed":SIGNAL}`, `"timed_out"`, `"too_much_output"` and `{"failed":WHY}`.
A request that gets no runner has a reply such as `{"type":"refused","reason":"waited_too_long"}`.

A submission is sent whole, so a problem can't be interactive. It's never retried: if its runner
dies just as it's handed out, the reply has that runner's ending.

## Upgrading a language
A change to a language's `version`, `command` or `memory_mb` goes on trial. The worker starts one
runner of the new setup, and switches to it once that's ready. Until then the earlier setup serves
and is kept warm, failed starts are logged and tried again, and `status` says:

    py 2 is on trial, and py 1 still serves.

Its reply has `"trials":[{"language":"py","version":"2","current_version":"1"}]`. A further change
replaces the trial. Going back, or removing the language, ends it.

- **A restart takes pool.json as it stands,** with no trial, so mend or undo a failing upgrade
  first. A new language has no trial either.
- **A trial only shows that a runner starts.** Later failures don't switch the language back.
- **In a full pool, a trial takes longer.** It evicts practice's warm runners if it has to, but
  gives way to waiting students and contests' warm runners. After `start_timeout_seconds` with no
  outcome, it's overdue, and gets its room as the first practice student would. Students may then
  wait for it. Only one trial goes ahead at a time, and students who waited for it go before the
  next.
- **Contests can put off a trial,** even an overdue one. It never evicts the warm runners that a
  contest needs, or goes ahead of them. If it doesn't fit beside those and the students' submissions,
  it waits, and holds up nobody. That can outlast the contest by five minutes, as its warm runners
  do.
- **Students can put off a trial that has failed.** It's still retried, but never goes ahead of them
  again, nor of background work. To give it another chance in a busy pool, take the edit back, and
  then make it again.
- **Shrink a language before you lower the budget below its old size.** If one edit does both, its
  submissions are refused with `over_budget` until the trial ends.

## Who goes first
A request's class is fixed when it arrives. It's background if it's marked, else contest if it names
a contest that hasn't ended, and else practice.

Ready runners go to contestants, then practice, then background work. Memory and open files go to
waiting contestants, one overdue trial, waiting practice, contests' warm runners, new trials,
background work within its share, trials that have failed, and last practice's warm runners. But a
trial only goes ahead of practice while contests have their warm runners. A setup that's at its limit
of starting runners is passed over. Nothing that's running is stopped to make room.

## A large rejudge
This runs each file in submissions/ on the version that the contest began with, 100 at a time:

    mkdir -p results
    ls submissions | xargs -P 100 -I {} sh -c '
      out/warmpool --pool demo run python --contest final --background --json \
        < "submissions/$1" > "results/$1" || echo "send again: $1"' sh {}

- **Limit how many you send at once.** Waiting or running, background work holds at most half of the
  callers' places, rounded up, which is 256 at a limit of 1,024 open files. One more is refused at
  once with `background_full`, and is in neither report. The worker keeps each waiting submission in
  its own memory, outside the budget.
- **It runs within its share,** `background_percent`. A runner counts from being handed out until it
  has ended. One alone may exceed the share. If you lower the share, those running finish.
- **It may have to wait for a contest.** It never counts as demand, and only takes a ready runner if
  that leaves the setup's target ready. Practice's targets shrink while it needs their room, but
  contests' don't. If those fill the pool, it waits, and after `background_wait_timeout_seconds`
  it's refused with `waited_too_long`.
- **Steady students don't keep it out.** More runners are started meanwhile, to stand in for those
  that they take. That needs room, and starts to spare under `max_starting`.
- **Leave room for students.** A crowd that needs more than the rest of the pool waits for
  background runners to end. They all share the same CPUs too.
- **Keep a contest that has ended on the calendar** until its rejudge is done.

## What's proved
The proofs are about one run of the worker. They say what each of its steps does, and not that the
next step comes. So they don't say that a student gets a runner, or that an upgrade takes over.

In each round, the worker plans which runners to start, and which spare ones (starting or ready) to
evict. A setup is a language's version, command and memory, and its target is how many spare runners
it should have.

**Runners** (src/fleet.stet, src/plan.stet, and `serve` in src/worker.stet). The worker keeps one
record of its runners, and starting, using or evicting one takes a single-use permit from it.

- No runner is handed out twice.
- A runner only starts if it fits in the budget, counting the declared memory of all that are
  starting, ready, in use or stopping. It counts until its process is reported to have ended, and
  the worker waits for that however long it takes.
- There are never more runners, in all of those phases, than their part of the limit on open files
  holds at six each. The three parts fit in the limit.
- No runner is started while its setup is at its limit of starting runners. That's `max_starting`, or
  one from a start that the record notes as failed until one of its runners is ready.
- A runner in use is never evicted. It's only stopped if its own caller hangs up, or for its time or
  output limit.
- Every plan fits the budget, the open files and those limits, and evicts only spare runners, so the
  record never refuses one.

**Versions** (src/pins.stet, src/pool.stet, src/pool_trials.stet).

- An edit never switches a language to a setup that has no runner ready. A language that's new or
  removed takes effect at once.
- When a runner that's starting for a trial is noted as ready, its language switches in that step.
- A contest takes the setups that are current when the worker first sees it running, even if an
  earlier contest had its name.
- No edit to pool.json, and nothing else that the pool does, changes them before the contest's end.
  If it was extended, that's the new end, even if it then leaves the calendar.
- A contest's submission is only queued after a save of that very contest's setups has succeeded.
- A submission that names a contest runs on the setup that the contest had when the submission
  arrived. Any other runs on its language's current one. The runner was started with that setup's
  command.

**Classes** (src/pool.stet, src/pool_allotment.stet, src/fleet.stet, src/plan.stet).

- A request joins the queue behind its own class and ahead of the lower ones, and keeps its class.
  None is handed a runner while one of a higher class is left waiting for that setup.
- Background work is never handed a runner that takes it beyond its share, unless that's its only
  one.
- It only takes a ready runner if that leaves the setup's target ready. It never shrinks the part of
  a target that's for contests.
- It adds nothing to the demand. It isn't queued once it holds half of the callers' places, though
  counting those is only tested.

**Room** (src/plan.stet). Each plan is made from a waiting list. It's only tested that the list has
every waiting student and at most one overdue trial, in order, and no background work.

- Warming up a runner, or starting one for background work or a trial that isn't overdue, never
  evicts one that a contest's target needs. A start for a student on the list may.
- While an overdue trial is on the list, no start evicts one either, unless it's of a setup that a
  contestant is waiting for.
- The first on the list has a runner started as soon as it fits, and no more runners start before
  anyone else's than there are places ahead of them. This leaves out a setup that already has a
  spare runner, or is paused after failures.

**Answers** (src/pool.stet, src/worker.stet, src/callers.stet, src/socket.stet,
src/processes.stet, src/input.stet).

- No caller is sent two replies. After each round, every caller who awaits one is either in the
  queue once or has one runner, which has their submission. Its ending and output go to them as
  reported.
- Each step between the worker's two threads passes on every call and reply once, unchanged and
  under its own caller. A reply is only dropped if its caller no longer awaits one. The two queues
  themselves come with Stet, and are trusted.
- A runner is sent its own submission, in order, with no byte skipped or repeated. Its input is only
  ended after the last byte.
- A request in the queue is refused only if its language has gone, its runner is larger than the
  budget, its class's time is up or the worker is shutting down. In those cases it never stays
  there. That a valid request gets into the queue is only tested.

**The report** (src/waits.stet, src/report.stet).

- A request that got a runner or waited for one gets one line for the log as it leaves the queue,
  with a reason if it waited. A write drops those lines only if it succeeds.
- Each entry that the report reads, and that its options select, counts once in the total. The
  counts by language add up to that, and those by reason to the number that waited.
- A line says whether its request was background work, and so counts in just one of the two reports.

## What's only tested
- That a runner has really gone when it's reported to have ended, with all that it started, that one
  which ignores SIGTERM is killed 2 s later, that its ending and output are reported faithfully, and
  that the time and output limits work, even while the disk is slow, in a rush, or beside large
  calls and replies.
- That the worker follows pool.json and the calendar as they change, and that saved setups and ends
  survive a restart or a power cut.
- That a trial gets its one runner, even in a full pool or after failures, so that an upgrade which
  works takes over in the end. [REVIEWS.md](REVIEWS.md) has a case, bug 3, where even an idle contest
  puts that off.
- That a trial never goes ahead of a contest's target, and holds up nobody if that leaves it no
  room. That only one goes ahead of students at a time, and none that has failed.
- That a start which times out is noted as failed, and that a request which waits for the limit on
  starts holds up no other setup.
- That a runner is reported ready when it prints `ready`.
- That a reply comes in the end and reaches its caller: the order within a class, that ready runners
  are handed out, that evictions make room for a large one, the version or the reason that a reply
  names, and the socket.
- That the last piece of a submission reaches its runner in the end.
- That six files are enough for a runner and 32 for the worker, and that callers keep to their part.
- That the log's lines reach the file once when the disk fails, and read back.
- Which class a request is given, who gets memory and open files first, that background work gets
  its turn and gets done beside steady students, and how far practice's targets shrink for it.
- The forecast, that contests are warmed before practice, which reason a wait is given, and the
  report's text and times.

The tests use generated stories, a simulated machine with faults, and real processes under load. The
stories have rejudges, good and broken upgrades, restarts, failed saves, and two contests that
begin, end and come round again. slow/crowding.py takes ten minutes, so it's run by hand.

## What's checked as it runs
The worker panics, and so ends with its runners, if one of its remaining checks fails: for instance,
that a process ends once, that a call is heard once, that a runner which was just found ready still
is, that a contest's languages are in the config, or that a number doesn't overflow. No input is
known to fail one.
