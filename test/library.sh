#!/bin/sh
# Uses the library as another program would: adds it to a new project, and runs README.md's sample.
set -eu

project=$(cd "$(dirname "$0")/.." && pwd)
stet new caller tool empty
cd caller
stet add "$project/src" fund/timelines

cp "$project/examples/family.json" "$project/examples/rules.json" src/
awk '/^```/ { inside = ($0 == "```stet"); next } inside' "$project/README.md" > src/sample.stet
cat > src/main.stet <<'END'
import time { Date }
import ./sample

const family: [u8] = embed "family.json"
const rules: [u8] = embed "rules.json"

fn main() {
  for month in [6, 7, 10] {
    day = Date { year: 2026, month, day: 1 }
    Console.print(sample.pays_first(family.utf8_lossy(), rules.utf8_lossy(), day))
  }
}
END

stet run > printed
printf 'County Schools\n1 to ask\nLaborers Fund\n' | diff - printed
