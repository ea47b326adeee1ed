#!/bin/sh
# Runs the built program, with the example rules, on a member who has Medicare and 40 other plans,
# through 25 years in which her kidney failure is recorded month by month. The spec gives no limit.
set -eu

project=$(cd "$(dirname "$0")/.." && pwd)

# Her husband works under the later 20 plans, and she has retired under the rest.
awk 'BEGIN {
  printf "{\"people\": [{\"name\": \"Al\"}, {\"name\": \"Bo\"}], \"plans\": ["
  for (p = 0; p < 40; p++) {
    printf "{\"name\": \"P%d\", \"holder\": \"%s\", \"coordinates\": true,", p, (p < 20 ? "Al" : "Bo")
    printf "\"employment\": [{\"status\": \"%s\"}],", (p < 20 ? "retired" : "active")
    printf "\"employer_size\": [{\"size\": \"at_least_100\"}],"
    printf "\"covers\": [{\"member\": \"Al\", \"from\": \"%d-01-01\"}]},", 1950 + p
  }
  printf "{\"name\": \"Medicare\", \"holder\": \"Al\", \"kind\": \"medicare\","
  printf "\"covers\": [{\"member\": \"Al\", \"from\": \"1999-12-02\"}], \"entitlement\": ["
  from = "1999-12-02"
  for (month = 0; month < 300; month++) {
    next_month = sprintf("%d-%02d", 2000 + int(month / 12), month % 12 + 1)
    printf "{\"reason\": \"esrd\", \"from\": \"%s\", \"through\": \"%s-01\"},", from, next_month
    from = next_month "-02"
  }
  printf "{\"reason\": \"age\", \"from\": \"%s\"}]}],", from
  print "\"relationships\": [{\"person\": \"Al\", \"is\": \"spouse\", \"of\": \"Bo\"}]}"
}' > family.json

"$PROGRAM" "$project/examples/rules.json" family.json --from 2000-01-01 > report

expect_lines() {
  [ "$(grep -c -- "$2" report)" = "$1" ] || { echo "expected $1 lines with: $2"; exit 1; }
}

expect_lines 1 'The order changes on 2002-06-01, 2024-12-02\.$'
expect_lines 1 '2000-01-01 through 2002-05-31: P0, then .*, then P39, then Medicare$'
expect_lines 1 '2002-06-01 through 2024-12-01: Medicare, then P0, .*, then P39$'
expect_lines 1 'From 2024-12-02: P20, .*, then P39, then Medicare, then P0, .*, then P19$'
expect_lines 400 'by rule 7 (Either side of Medicare)$'
