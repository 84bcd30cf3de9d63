#!/bin/sh
# Tries the public calls at their largest sizes. It needs 17 GB of memory and a few minutes, so the
# gate doesn't run it. Run it from the project's top.

set -eu
stet build slow/largest.stet -o tmp/largest

# It has to be the call's own check that stops this, and not a lack of memory.
for call in rank first_few; do
  if tmp/largest $call 2>tmp/largest.log || ! grep -q "require.*max_rank" tmp/largest.log; then
    echo "FAILED: $call refuses 2^32 + 1 values"
    exit 1
  fi

  echo "passed: $call refuses 2^32 + 1 values"
done

tmp/largest
