# Reviews
Bugs 1, 2, 4, 5 and 7 have since been fixed. In bug 3, background work no longer waits with the
upgrade.

## 2027-01-08, at 00f6b40
I ran the built worker with real processes, and tried:
- good, failing and hanging upgrades, beside practice, contests and background work;
- three 200 s runs of random edits under eight callers, checking each answer and both reports;
- extreme settings and dates, bad calls, and input and output at their limits;
- submissions that stop themselves, ignore SIGTERM or leave children, and noisy warm-ups;
- SIGKILL and SIGTERM while busy, a second worker, links, a long path, and state files cut short.

I found three bugs, all in how a trial gets its room. I saw no panic or wrong version.

### Bugs
The budget is 1,000, and other settings are the defaults. A runner is
`sh -c 'sleep 0.3; echo ready; exec sh'`, unless it's given another time. One that hangs sleeps for
9,999 s.

**1. Upgrades that hang take down practice, even in a language that wasn't edited.**
- Input: py, java, go, rust, c and cs take 400 MB each, and py has a `min_ready` of 1. One edit
  changes all but py to a version 2 that hangs, as a mistake in a wrapper that they share would. A
  student then sends `echo hi` to py every 10 s, 30 times.
- Right: all 30 run. The ticket says that submissions go on running during a trial, and exists so
  that a broken upgrade doesn't make a student wait out the whole timeout.
- Seen: the first 7 ran. All 23 from 70 s on waited 120 s and were refused with `waited_too_long`.
  It hadn't recovered by the last, at 410 s. With four languages edited, 5 of 30 were refused. With
  all six, 29 of 36 were, while `status` said "py 2 is on trial, and py 1 still serves."

**2. A good upgrade during a contest can make every contestant wait, and still not take over.**
- Input: java takes 600 MB and 2 s to start. A running contest expects 20 java submissions a minute.
  java is changed to version 2, which works, and has the same size and time. A contestant then
  sends `echo hi` every 3 s, 60 times.
- Right: version 2 takes over (the ticket's second "must hold"), at the cost of a wait or two. Or,
  if contests come first, nobody waits. Without the edit, 0 of 60 waited.
- Seen: neither. All 40 from 60 s on waited for a whole start, 2 s each. Version 2 was started 41
  times, and only took over once the contestants had stopped. The log said nothing. A version 2
  that hangs did the same to the contest, and no failed start was logged in the 180 s.

**3. An idle contest keeps a good upgrade out for as long as practice is steady, and background work
waits with it.**
- Input: py takes 100 MB, java 700 and c 10. A running contest lists only c, at 1 a minute, and
  nobody submits to it. Students send `sleep 4.7` to py once a second for 300 s. At 10 s, java is
  changed to version 2, which works. At 12 s, one background `echo hi` is sent to py.
- Right: java switches, since "an upgrade that works takes over with no further step". It fits
  beside the contest's one warm runner. Without the contest, it switched 63 s after the edit.
- Seen: it only switched once the students had stopped, 291 s after the edit. The background
  request waited 289 s, with about 390 MB free and none of its share in use. README.md gives the
  exception for contests, but the ticket and rule 16 of NOTES.md have none, and a contest can last
  for days.

### For the owner to decide
I saw each of these. README.md or NOTES.md allows all but the last two.

Upgrades
- **One upgrade that hangs holds up practice again and again.** With py at 600 MB and a student
  every 10 s, 27 of 28 waited, for up to 51 s in every two minutes. With the typo `["pyhton"]`, a
  3 s start and a student every 5 s, 4 of 30 waited, as each try evicts the good runner.
- **A typo after `ready` passes its trial.** With `echo ready; exec pyhton`, py switched, and five
  students in a row got `ran` with `{"exited":127}`, which a judge would take for their own failure.
- **A mend waits behind the setup that it mends.** With a py that hangs and a student each second,
  a good version with a 2 s start took 47 s to take over.
- **A contest can be left on a broken setup,** and all its submissions time out. That happened when
  one edit mended a language and began the contest, and after a restart during a failing trial,
  which took practice down too.
- **Shrinking a language and the budget in one edit** refuses it with `over_budget` for as long as
  the trial fails, while `status` says that version 1 "still serves".

Contests and background work
- **An ended contest's versions are lost** if it's off the calendar for under 2 s. After it was put
  back, its rejudge got `not_in_contest`. So did an unsaved, unlisted extension after a restart.
- **Moving `ends` before `starts`** ran the next round on the old version, and during the break.
- **Background work can wait out a contest.** A 700 MB request that didn't fit beside a contest's
  warm runner kept a 10 MB one waiting until both were refused. In a pool with files for one
  runner, all 51 background requests were refused.

The machine
- **There's no sandbox.** A submission could list pool.json and state/lock, and a state/ with mode
  777 only got a warning.
- **Callers who connect and send nothing keep their places.** At 100 open files, 50 of them kept a
  student unanswered for the 40 s that I watched.
- **pool.json can't be a link to a file outside the pool.** `check` says that access is denied.

## 2027-01-08, at a15e427
I left trials to the review above. I ran the released worker with real processes, and tried:
- background work beside steady students, for up to an hour;
- runners whose warm-up uses the CPU, and current setups that begin to fail or hang;
- calendars of up to 2,000 contests, and warming up for two that overlap;
- 9,900 callers at once, who wait or all hang up, slow readers, and a `run` that waits 700 s;
- a log that fills up, is replaced, is damaged or has five million lines, and deleted state files;
- odd commands, what a runner inherits, `kill 0` in a submission, Ctrl-C and SIGHUP.

I found four more bugs, none of which needs an edit. I saw no panic, and no reply went astray.

### Bugs
Settings and runners are as above, unless they're given. Students send `echo hi`.

**4. Background work never finishes while students are steady, even in a pool that's 96% empty.**
- Input: the budget is 10,000. py takes 100 MB and 2 s to start, and has a `min_ready` of 2. There's
  no contest. A student comes every second. At 10 s, one background `echo hi` is sent.
- Right: it runs after about one start, as it does with a student every 3 s. It fits in its share,
  and README.md puts it ahead of practice's warm runners. There's room to leave the target ready.
- Seen: it was refused with `waited_too_long` after 3,600 s. Meanwhile `status` said "400 of 10000
  MB taken" and "Background holds 0 of 5000 MB."
- With a 3 s start and students for 120 s, either two a second or four a second at random, a rejudge
  of 100 stopped at 95 until they had gone. With two a second and a 10% share of 4,000, none of 20
  ran until then. Nor did one behind them, in a language that no student used.

**5. A rush in a large pool starts so many runners that they time out, and most students are
refused.**
- Input: the worker has two CPUs and a budget of 16,000. py takes 100 MB and has a `min_ready` of 2.
  Its warm-up uses 1 s of CPU time, in place of the sleep. 150 students come at once.
- Right: all run, since that's 75 s of work and they may wait 120 s. With a budget of 1,000, all did,
  within 78 s. README.md leaves submissions that compete for the CPUs to the operator, but these are
  the pool's own starts.
- Seen: 120 were refused with `waited_too_long`. A student every 10 s after that waited up to 22 s.
  In five minutes, 536 good runners "didn't print "ready" in time", and 117 were still starting,
  for a target of 7. With 200 students and 24,000 MB, 165 were refused, against none with 1,000 MB.

**6. With a long calendar, a rush makes other students' correct submissions time out.**
- Input: the budget is 10,000, and `run_timeout_seconds` is 1. There are 20 languages, and py takes
  10 MB and has a `min_ready` of 550. The calendar has 1,000 daily contests that have all ended,
  each listing the 20. Five `sleep 0.5; head -c 1000000 /dev/zero` are sent to py, and 0.3 s later
  500 students come at once.
- Right: all five exit with 0 (rule 9 of NOTES.md). They did in five tries of five with no calendar,
  and in three of three with 500 contests.
- Seen: all five were `timed_out` in three tries of five, and in four of five with 2,000 contests.
  There the rush took up to 2.4 s to answer, against 0.3 s, and `report` said that nobody waited.

**7. A language that hangs as it starts makes other languages' students wait for up to a minute.**
- Input: py takes 100 MB and has a `min_ready` of 2. java takes 200 MB, and its starts begin to hang,
  as they might on a stuck mount. For 300 s, a java student comes every second, and a py one every 5 s.
- Right: py stays warm, at least once java is known to be failing. If java exits with 1 instead of
  hanging, 0 of 60 py students wait. NOTES.md gives room in order of arrival, but no owner would
  want each retry of a broken language to take the whole pool.
- Seen: 48 of 60 waited, for 30 s at the median and 59 s at most. At 300 s, five hanging runners held
  the whole budget again. With both languages in a running contest, 47 of 60 py contestants waited.

### For the owner to decide
I saw each of these, and neither README.md nor NOTES.md gives them.

- **A reply that isn't read for 30 s is cut off, and nothing is logged.** A caller sent several
  submissions, and read the replies in order. The first ran out of time, so the second, with 1 MB of
  output, ended after 219,264 bytes, and its result was lost.
- **One failed start takes the blame for a whole queue.** Of 100 `sleep 5` sent at once to a pool
  that holds ten, 90 waited for memory. With one start that failed, which cost under a second, the
  report put all 90 down to failing runners, and didn't mention memory.
- **The worker doesn't notice that its state has been deleted.** Without state/contests.json, an
  upgrade and a clean restart moved a running contest to version 2. Without state/, it ran on
  unreachable and logged nothing, and a second worker filled the budget again beside it.
- **What a runner prints just after `ready` can go to the student.** With a banner 10 ms later,
  2,985 of 3,000 replies under load had it in their output, and the rest didn't.
- **SIGHUP ends the worker at once,** and a submission that's running gets no reply.
