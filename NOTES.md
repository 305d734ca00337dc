# Notes

## Open questions
None.

## Rules that must always hold
1. No runner is ever handed out twice.
2. A runner is never started unless it fits in the memory budget and the limit on open files, counting all those that are starting, ready, in use or stopping. Nor is one started while its setup is at its limit of starting runners, which is `max_starting`, or one from a failed start until one of its runners is ready.
3. A runner in use is never evicted, for open files any more than for memory.
4. A contest keeps the language version that it began with, even across a restart. If it's extended, that holds until its new end. An extension only survives a restart if it was saved or is still on the calendar.
5. A submission only runs on the setup that it's due: its contest's, or else its language's current one.
6. Every request gets one answer, and a large language isn't kept waiting forever by smaller ones.
7. Each request that got a runner or waited for one counts once, in exactly one of the two reports, and each wait has a reason.
8. No rush leaves the worker unable to take the next request. It always has files left to take callers, read pool.json, save contests and write its log.
9. The worker's handling of other students' input and output doesn't use up a submission's time.
10. Background work is never handed a runner that takes it beyond its share, unless that's its only one. If it has room to spare, it gets done, however steady the students are.
11. Neither background work nor a trial ever takes or evicts a runner that a contest's target needs.
12. No request is handed a runner that a waiting request of a higher class could use.
13. A runner is sent its submission in order, and its input is only ended after the last byte.
14. Each call and reply passes between the worker's threads once, unchanged, and under its own caller.
15. An edit never switches a language to a setup that hasn't had a runner ready.
16. An upgrade that works takes over with no further step from the operator. Contests can put it off, and so can students and background work once it has failed.

## Other rules
Warm runners
- A language keeps as many spare runners as the most requests that arrived within one startup time in the last five minutes, and at least `min_ready`. The startup time is the slowest of its last eight. Both are measured afresh after a restart.
- A contest adds enough runners for its expected rate, or for its real demand if that's higher. Once the calendar no longer lists it or one of its languages, only the real demand counts. After its end, they last for five minutes from the last unmarked request that names it, and keep their place ahead of trials and background work.
- If the budget or the open files can't hold all the targets, languages take one runner each in turn. A contest's runner that's taken is replaced even if an idle practice runner has to go.
- Runners beyond the targets stay until their memory or their open files are needed.
- If the budget is lowered, spare runners are evicted, and nothing starts until it fits. Runners in use finish, even above the new budget.
- A start has failed if its runner ends or times out before it's ready. One that's evicted, or dies once it's ready, doesn't lower its setup's limit. Lowering `max_starting` stops none. A restart forgets failures.
- After a runner fails to start or dies unused, its setup isn't started for 1 s, doubling to 30 s. The pause is back to 1 s as soon as one becomes ready, even if that one dies too.
- A runner that's stopped gets SIGTERM, and SIGKILL 2 s later, along with all that it started. Killing the worker kills its runners.

Trials
- The rest of an edit that begins a trial, including `min_ready` and the budget, takes effect at once. An edit that leaves a trial's setup alone doesn't disturb it.
- Any ready runner of the new setup ends its trial. So going back to a setup that a contest has ready switches at once. Later failures don't switch a language back.
- Waiting students and contests' targets may evict a trial's runner, and that isn't a failure. A trial holds no room during a pause.
- A trial that hasn't failed is overdue `start_timeout_seconds` after the edit, or after the end of a pause that it began in. The first overdue one in pool.json goes ahead of practice. The others keep the place that they had, until the students who waited behind it have left the queue.
- While a contest has a target, an overdue trial only goes ahead if the targets and the waiting contestants have their runners, and it fits beside those, the runners in use and those that practice students are counting on. The students behind it don't evict a contest's runner either.
- If a failed edit is taken back and made again, the setup's earlier failure keeps the new trial behind background work until it's overdue, unless one of that setup's runners has been ready since.

Requests
- The worker divides the limit on open files as it starts. It keeps 32 for itself, callers get half of the limit, up to 10,000, and each runner takes six of the rest. Under 75, callers get fewer, to leave room for one runner. Under 39, `serve` exits with 1.
- A submission is never retried. If its runner dies just as it's handed out, the reply has that runner's ending.
- The time limit runs from handing a runner out until the worker sees it end. Running submissions take equal turns to have their pipes read and written.
- While submissions are reading or writing a lot, requests are taken and answered up to 25 ms later, and runners start more slowly.
- Within a class, waiting students get memory and open files in the order that they came. Unless an overdue trial is ahead of them, they may evict any spare runner that no other student is waiting for. While one's runner doesn't fit, no later runner starts.
- If that isn't enough for a contestant, they also evict runners that are starting for practice students, the latest first. Practice may still take a ready runner of a setup that no contestant is waiting for.
- A student who is waiting when their language switches gets the new setup, except in a contest. There they keep its setup even if it ends while they wait.
- A caller who hangs up loses their place, or has their runner stopped.
- Callers beyond their part of the open files wait to connect. While a contest's setups are being saved, no request is taken or served, though running submissions go on. The time before a request is taken isn't in the report.

Background work
- Its share is rounded down, and its half of the callers' places is rounded up. A runner counts against the share from being handed out until it has ended. If the share is lowered, those running finish.
- Requests get their turn in the order that they came. It comes when the runner fits in the share, and in the room that's left by the runners in use, the waiting students and the contests' targets. While one doesn't fit, no later one gets a runner, even a ready one.
- A request is passed over if its setup is paused after failures, or those ahead have used up its limit of starting runners, unless there's already a runner for it. If the limit only reaches as far as the setup's target, the request gets its turn after the others.
- A runner is only started for a request whose turn has come, and a student may take it. Its setup also gets a stand-in for each student who came in the last startup time, so that one can be ready beyond the target. Stand-ins aren't part of the target or the share.
- Practice's targets leave out the room that background work holds. While a request whose turn has come waits for its runner, they also leave out its room, that of the students' submissions, and that of the stand-ins that it takes to run one request at a time.
- A request holds its caller's place while it waits or runs, and gives it up when its runner ends or the caller hangs up. One that names a wrong language or contest is told that, and not `background_full`.

Contests
- A contest is known by its name. Its submissions are refused before it starts, and for languages that it has never listed. A language that's added partway keeps the setup that it has then, and one that's dropped partway is still accepted.
- Taking a running contest off the calendar doesn't end it early. After its end, submissions still run on its setups for as long as it's on the calendar, for rejudging.
- An earlier end only counts if the entry is still running when the worker sees it, so mistyped dates in the past don't end a contest.
- An entry that starts at or after the end of an earlier contest of the same name is a new contest.
- A contest's submissions are refused while its setups can't be saved, and the worker won't start if the saved ones can't be read.

Config and report
- A pool.json that's missing or wrong stops the worker from starting. A running worker logs it, shows it in `status`, and keeps the last good one.
- The number waiting in the first line of `status`, which is `queued` in its reply, is of all three classes. The reply lists each trial in `trials`, with its `language`, `version` and `current_version`.
- A request that's refused at once isn't in the report. One that's refused later, or whose caller leaves the queue, counts as a wait that never got a runner.
- A wait for room is put down to memory if, at any time during it, the free memory couldn't hold the student's runner after those of the students ahead. Otherwise it's put down to the open files. A wait because a target shrank for background work is a wait for room too.
- A wait for the limit on starts isn't one for room, and keeps its reason, such as more requests than forecast. A wait for the runners that replace the old ones after a switch is put down to the change of setup.
- The report's median and longest times are of the requests that waited.
- state/waits.jsonl grows by a line for each request, and may be moved or deleted at any time. A crash loses the lines that weren't written yet, normally those of the last half second. So does a shutdown while the disk is failing, and the worker then exits with 1.
