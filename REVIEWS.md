# Reviews

## 2027-01-08, at 00f6b40
I ran the built worker with real processes, and tried:
- good, failing and hanging upgrades, beside practice, contests and background work;
- three 200 s runs of random edits under eight callers, checking each answer and both reports;
- extreme settings and dates, bad calls, and input and output at their limits;
- submissions that stop themselves, ignore SIGTERM or leave children, and noisy warm-ups;
- SIGKILL and SIGTERM while busy, a second worker, links, a long path, and state files cut short.

I found three bugs, all in how a trial gets its room. I saw no panic or wrong version.

### Bugs
The budget is 1,000, and other settings are the defaults. A runner is
`sh -c 'sleep 0.3; echo ready; exec sh'`, unless it's given another time. One that hangs sleeps for
9,999 s.

**1. Upgrades that hang take down practice, even in a language that wasn't edited.**
- Input: py, java, go, rust, c and cs take 400 MB each, and py has a `min_ready` of 1. One edit
  changes all but py to a version 2 that hangs, as a mistake in a wrapper that they share would. A
  student then sends `echo hi` to py every 10 s, 30 times.
- Right: all 30 run. The ticket says that submissions go on running during a trial, and exists so
  that a broken upgrade doesn't make a student wait out the whole timeout.
- Seen: the first 7 ran. All 23 from 70 s on waited 120 s and were refused with `waited_too_long`.
  It hadn't recovered by the last, at 410 s. With four languages edited, 5 of 30 were refused. With
  all six, 29 of 36 were, while `status` said "py 2 is on trial, and py 1 still serves."

**2. A good upgrade during a contest can make every contestant wait, and still not take over.**
- Input: java takes 600 MB and 2 s to start. A running contest expects 20 java submissions a minute.
  java is changed to version 2, which works, and has the same size and time. A contestant then
  sends `echo hi` every 3 s, 60 times.
- Right: version 2 takes over (the ticket's second "must hold"), at the cost of a wait or two. Or,
  if contests come first, nobody waits. Without the edit, 0 of 60 waited.
- Seen: neither. All 40 from 60 s on waited for a whole start, 2 s each. Version 2 was started 41
  times, and only took over once the contestants had stopped. The log said nothing. A version 2
  that hangs did the same to the contest, and no failed start was logged in the 180 s.

**3. An idle contest keeps a good upgrade out for as long as practice is steady, and background work
waits with it.**
- Input: py takes 100 MB, java 700 and c 10. A running contest lists only c, at 1 a minute, and
  nobody submits to it. Students send `sleep 4.7` to py once a second for 300 s. At 10 s, java is
  changed to version 2, which works. At 12 s, one background `echo hi` is sent to py.
- Right: java switches, since "an upgrade that works takes over with no further step". It fits
  beside the contest's one warm runner. Without the contest, it switched 63 s after the edit.
- Seen: it only switched once the students had stopped, 291 s after the edit. The background
  request waited 289 s, with about 390 MB free and none of its share in use. README.md gives the
  exception for contests, but the ticket and rule 16 of NOTES.md have none, and a contest can last
  for days.

### For the owner to decide
I saw each of these. README.md or NOTES.md allows all but the last two.

Upgrades
- **One upgrade that hangs holds up practice again and again.** With py at 600 MB and a student
  every 10 s, 27 of 28 waited, for up to 51 s in every two minutes. With the typo `["pyhton"]`, a
  3 s start and a student every 5 s, 4 of 30 waited, as each try evicts the good runner.
- **A typo after `ready` passes its trial.** With `echo ready; exec pyhton`, py switched, and five
  students in a row got `ran` with `{"exited":127}`, which a judge would take for their own failure.
- **A mend waits behind the setup that it mends.** With a py that hangs and a student each second,
  a good version with a 2 s start took 47 s to take over.
- **A contest can be left on a broken setup,** and all its submissions time out. That happened when
  one edit mended a language and began the contest, and after a restart during a failing trial,
  which took practice down too.
- **Shrinking a language and the budget in one edit** refuses it with `over_budget` for as long as
  the trial fails, while `status` says that version 1 "still serves".

Contests and background work
- **An ended contest's versions are lost** if it's off the calendar for under 2 s. After it was put
  back, its rejudge got `not_in_contest`. So did an unsaved, unlisted extension after a restart.
- **Moving `ends` before `starts`** ran the next round on the old version, and during the break.
- **Background work can wait out a contest.** A 700 MB request that didn't fit beside a contest's
  warm runner kept a 10 MB one waiting until both were refused. In a pool with files for one
  runner, all 51 background requests were refused.

The machine
- **There's no sandbox.** A submission could list pool.json and state/lock, and a state/ with mode
  777 only got a warning.
- **Callers who connect and send nothing keep their places.** At 100 open files, 50 of them kept a
  student unanswered for the 40 s that I watched.
- **pool.json can't be a link to a file outside the pool.** `check` says that access is denied.
