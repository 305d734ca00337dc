#!/bin/sh
# Tests the built program, $PROGRAM. It runs in an empty folder.
set -eu

echo '{"memory_budget_mb": 100, "languages": {}}' > pool.json
"$PROGRAM" --pool . check
"$PROGRAM" --help | grep -q usage
