#!/bin/sh
# Runs the built program on 12 people, born in different months, who each age out of 60 plans, one
# every other year up to the highest age. The spec gives no limit on people or plans.
set -eu

echo '[{"name": "Longer", "earlier": "covered_since"}]' > rules.json

# Prints the family, with each record ended by this field.
family_by() {
  awk -v field="$1" 'BEGIN {
    split("31 28 31 30 31 30 31 31 30 31 30 31", days_in)
    printf "{\"people\": ["
    for (m = 1; m <= 12; m++)
      printf "%s{\"name\": \"M%d\", \"born\": \"2000-%02d-29\"}", (m > 1 ? "," : ""), m, m
    printf "], \"plans\": ["
    for (age = 2; age <= 120; age += 2) {
      printf "%s{\"name\": \"P%d\", \"holder\": \"M1\", \"covers\": [", (age > 2 ? "," : ""), age
      from = sprintf("2001-%02d-%02d", 1 + int(age / 20), 1 + age % 20)
      for (m = 1; m <= 12; m++) {
        has_leap_day = (m == 2 && age % 4 == 0 && age != 100)
        last = sprintf("\"%d-%02d-%02d\"", 2000 + age, m, days_in[m] + has_leap_day)
        printf "%s{\"member\": \"M%d\", \"from\": \"%s\", ", (m > 1 ? "," : ""), m, from
        printf "\"%s\": %s}", field, (field == "through" ? last : age)
      }
      printf "]}"
    }
    print "]}"
  }'
}

for field in until_age through; do
  family_by $field > family.json
  "$PROGRAM" rules.json family.json --from 2002-01-01 > by_$field
done

cmp by_until_age by_through

expect_lines() {
  [ "$(grep -c -- "$2" by_until_age)" = "$1" ] || { echo "expected $1 lines with: $2"; exit 1; }
}

expect_lines 12 ': P120 only$'
expect_lines 1 '2118-03-01 through 2120-02-29: P120 only$'
expect_lines 1 'From 2121-01-01: no coverage$'
