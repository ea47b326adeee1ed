#!/bin/sh
# Runs the built program with its standard output on a full disk.
set -eu

project=$(cd "$(dirname "$0")/.." && pwd)
[ -c /dev/full ] || { echo "there's no /dev/full" > "$SKIP_FILE"; exit 0; }

code=0
"$PROGRAM" "$project/examples/rules.json" "$project/examples/family.json" \
  > /dev/full 2> complaint || code=$?
[ "$code" = 3 ] || { echo "expected exit 3, and got $code"; exit 1; }
grep 'the report is incomplete' complaint
