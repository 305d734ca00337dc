"""A runner for Python. It is not a sandbox, so only give it code that you trust."""
import resource
import sys

# The pool only counts a runner's memory_mb, so the runner holds itself to it.
resource.setrlimit(resource.RLIMIT_AS, (128 << 20, 128 << 20))

# Whatever is loaded before "ready" costs the student no time.
import collections, decimal, heapq, itertools, math, re

print("ready", flush=True)
exec(compile(sys.stdin.read(), "submission", "exec"), {"__name__": "__main__"})
