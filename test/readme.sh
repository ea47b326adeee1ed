#!/bin/sh
# Runs the commands of README.md's example, which have to print just what it shows.
set -eu

project=$(cd "$(dirname "$0")/.." && pwd)
mkdir tmp
ln -s "$PROGRAM" tmp/main
ln -s "$project/examples" examples

awk '/^```/ { inside = ($0 == "```console"); next } inside' "$project/README.md" > shown
sed -n 's/^\$ //p' shown | while read -r command; do
  printf '$ %s\n' "$command"
  code=0
  sh -c "$command" 2>&1 || code=$?
  printf '%s ' "$code" >> codes
done > printed

diff shown printed
[ "$(cat codes)" = "1 0 0 " ] || { echo "the exit codes were $(cat codes)"; exit 1; }
