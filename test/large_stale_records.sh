#!/bin/sh
# Runs the built program, with the example rules, on a family whose records are all kept month by
# month for 40 years, and hides one slip at a time among them. The spec gives no limit.
set -eu

project=$(cd "$(dirname "$0")/.." && pwd)

# Writes the family, given the month in which Dana marries Sam, the month in which Ray's reason for
# Medicare turns to age, and the day that he joined Fund. Sam is in the household from 2010.
family() {
  awk -v wedding="$1" -v of_age="$2" -v joined="$3" '
  function monthly(fields, first, end,   at, year, number, month, last, listed) {
    for (at = 0; at < 480; at++) {
      year = 1990 + int(at / 12)
      number = at % 12 + 1
      month = sprintf("%d-%02d", year, number)
      if (month < first || (end != "" && month >= end)) continue
      last = days_in[number] + (number == 2 && year % 4 == 0)
      listed = listed (listed == "" ? "" : ",") "{" fields ", `from`: `" month "-01`, "
      listed = listed "`through`: `" month "-" last "`}"
    }
    return listed
  }

  function plan(name, holder, more) {
    printf "{`name`: `%s`, `holder`: `%s`, `coordinates`: true, %s", name, holder, more
    print "`covers`: [" monthly("`member`: `Mia`") "]},"
  }

  BEGIN {
    split("31 28 31 30 31 30 31 31 30 31 30 31", days_in)
    print "{`people`: [{`name`: `Ray`, `born`: `1958-07-02`},"
    print "{`name`: `Dana`}, {`name`: `Sam`}, {`name`: `Mia`}], `plans`: ["
    plan("Fund", "Ray", "`held_since`: `" joined "`,")
    plan("School", "Dana")
    plan("Mill", "Sam")
    print "{`name`: `Medicare`, `holder`: `Ray`, `kind`: `medicare`,"
    print "`covers`: [" monthly("`member`: `Ray`") "], `entitlement`: ["
    print monthly("`reason`: `disability`", "", of_age) "," monthly("`reason`: `age`", of_age) "]}],"
    print "`relationships`: [" monthly("`person`: `Mia`, `is`: `child`, `of`: `Ray`") ","
    print monthly("`person`: `Mia`, `is`: `child`, `of`: `Dana`") ","
    print monthly("`person`: `Mia`, `is`: `stepchild`, `of`: `Sam`") ","
    print monthly("`person`: `Dana`, `is`: `spouse`, `of`: `Sam`", wedding) "],"
    custody = "`child`: `Mia`, `arrangement`: `sole_custody`, `household`: "
    print "`custody`: [" monthly(custody "[`Dana`]", "", "2010-01") ","
    print monthly(custody "[`Dana`, `Sam`]", "2010-01") "],"
    print "`court_orders`: [" monthly("`child`: `Mia`, `responsible`: []") "]}"
  }' | tr '`' '"' > family.json
}

expect_run() {
  code=0
  "$PROGRAM" "$project/examples/rules.json" family.json > printed 2>&1 || code=$?
  [ "$code" = "$1" ] && grep -q -- "$2" printed || { echo "expected exit $1 with: $2"; exit 1; }
}

family 2010-01 2023-07 1990-01-01
expect_run 0 '2010-01-01 through 2029-12-31: School, then Mill, then Fund$'

family 2009-11 2023-07 1990-01-01
expect_run 2 'stepparent "Sam", .* as of 2009-11-01$'

family 2010-01 2023-09 1990-01-01
expect_run 1 '2023-07-01 through 2023-08-31: Why does Ray have Medicare?$'

family 2010-01 2023-07 1990-01-02
expect_run 1 '1990-01-01 through 2029-12-31: When did the holder join Fund?$'
