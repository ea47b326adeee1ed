# Reviews

## 2027-01-07, after age limits
**No bug was found.**

What was tried:
- About 3,600 made-up families through the built command, against a separate model written from README.md and NOTES.md. They had age limits, leap-day births, Medicare, ties, circles and disputed facts, under the example rules or a shuffled part of them. Orders, deciding rules, questions, dates of change, refusals of age limits and exit codes all agreed.
- Odd ages, dates, names, rules and options, and fields that were null, repeated, misspelled or misplaced. Files that were cut short, doubled, in other encodings, or reached through a link or a pipe. A full disk.
- The library from another project, including writing records and rules as JSON and reading them back.
- Eight people with 40 years of records, over every date. That took 0.4 s with a record for each month, and 9 s with one for each week. A record for each day of 30 years took 6 minutes, which no clerk seems likely to have. With `--on`, each took under half a second.

### For the owner to decide
README.md or NOTES.md names each of these gaps, and each could still hurt. All use the example rules. The first four give no warning.

1. **Should a `held_since` be disputed if a dependent's unbroken coverage is older?** In examples/age_limit.json, leave out Shop, and give Dana the birth date 1972-07-02, so that she shares Ray's birthday. School's `held_since` is 2010-01-01. With Fund's as 2005-01-01, `--on 2026-01-01` gives Fund, School. Mistype it as 2025-01-01, and it gives School, Fund, with exit 0, though Fund has covered Mia without a break since 2005. The contradiction shows only if dates before 2025 are asked about. The order also flips if Fund has no `held_since` and covers Ray himself only from 2020-01-01, and then no dates show a contradiction. A holder who left and rejoined could really have such records.
2. **Should the reason for Medicare be checked against the holder's age?** In examples/medicare.json, make School `from_20_to_99`, and run `--on 2027-01-07`. For `age`, the order is School, Medicare, Fund. If the clerk never ended a `disability` record, Ray, who is 68, gets Medicare, Fund, School, with exit 0. `age` is also accepted for a Ray who is 41.
3. **Should a missing `kind` stay `private`?** In examples/medicare.json, leave out Medicare's `kind` and `entitlement`, and say that it coordinates and is `not_through_a_job`. On 2027-01-07, Fund goes from last to first, with exit 0.
4. **Should the report say when an age limit ends a plan?** In examples/age_limit.json, mistype Mia's birth as 1990-10-09. `--on 2026-01-01` gives Shop, School, with exit 0, and mentions neither Fund nor her birth date. The ticket asks for the same reasons as a written `through`, so this follows it.
5. **Should an `until_age` with no `born` refuse the whole family?** This is NOTES.md's open question. In examples/age_limit.json, leave out Mia's `born`, and give Fund's record `"through": "2010-12-31"` too. `--on 2027-01-07` exits with 2 and shows nobody's order, though that record can't matter on that day.
6. **Should a date be asked for if every answer that would be accepted gives the same order?** In examples/age_limit.json, leave out Shop. Dana is born on 1995-07-02, and Mia on 2020-10-09, when both plans start to cover her. Fund's `held_since` is 1990-01-01. `--on 2027-01-07` leaves the order open, and asks "When did the holder join School?" Fund is first for every date from Dana's birth through that day, and an earlier one is refused. NOTES.md says that a rule decides without a fact if every value of it gives the same answer, and the program counts refused dates as values. It costs one question, and never a wrong order.
