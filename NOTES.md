# Notes

## Open questions
- **Who holds a runner to its memory?** The spec gives a budget, but no way to measure a runner. The pool counts the `memory_mb` that each language declares. Enforcing that size, like sandboxing a student's code, is left to the runner's command.
- **What is "handing out"?** The judge sends a whole submission and gets back the runner's output and exit status. It never holds the process itself, so it can't reuse or leak one. That leaves out interactive problems.

## Rules that must always hold
1. No runner is ever handed out twice.
2. A runner is never started unless it fits in the memory budget, counting all those that are starting, ready, in use or stopping.
3. A runner in use is never evicted.
4. A contest keeps the language version that it began with, even across a restart.
5. A submission only runs on the setup that it's due: its contest's, or else its language's current one.
6. Every request gets one answer, and a large language isn't kept waiting forever by smaller ones.
7. The report counts each request once, and gives a reason for each wait.
