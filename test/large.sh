#!/bin/sh
# Runs the built program on far more than a family would have: 12 people who each have 30 plans,
# through 25 years of monthly changes in employment. The spec gives no limit.
set -eu

echo '[{"name": "Active", "first": ["active"], "before": ["laid_off"]},
  {"name": "Longer", "earlier": "covered_since"}]' > rules.json

awk 'BEGIN {
  printf "{\"people\": ["
  for (m = 0; m < 12; m++) printf "%s{\"name\": \"M%d\"}", (m ? "," : ""), m
  printf "], \"plans\": ["
  for (p = 0; p < 30; p++) {
    printf "%s{\"name\": \"P%d\", \"holder\": \"M%d\", \"covers\": [", (p ? "," : ""), p, p % 12
    for (m = 0; m < 12; m++)
      printf "%s{\"member\": \"M%d\", \"from\": \"1999-01-%02d\"}", (m ? "," : ""), m, p + 1
    printf "], \"employment\": [{\"status\": \"active\", \"through\": \"1999-12-01\"}"
    from = "1999-12-02"
    for (month = 0; month < 300; month++) {
      next_month = sprintf("%d-%02d", 2000 + int(month / 12), month % 12 + 1)
      status = (p == 0 && int(month / 60) % 2) ? "laid_off" : "active"
      printf ",{\"status\": \"%s\", \"from\": \"%s\", \"through\": \"%s-01\"}", status, from, next_month
      from = next_month "-02"
    }
    printf "]}"
  }
  print "]}"
}' > family.json

"$PROGRAM" rules.json family.json --from 2000-01-01 --through 2024-12-01 > report

expect_for_everyone() {
  [ "$(grep -c -- "$1" report)" = 12 ] || { echo "expected 12 lines with: $1"; exit 1; }
}

expect_for_everyone 'The order changes on 2004-12-02, 2009-12-02, 2014-12-02, 2019-12-02\.$'
expect_for_everyone '2004-12-02 through 2009-12-01: P1, then P2, .*, then P29, then P0$'
expect_for_everyone '2019-12-02 through 2024-12-01: P0, then P1, .*, then P29$'
