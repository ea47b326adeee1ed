# Reviews

## 2027-01-07, after age limits
**No bug was found.**

What was tried:
- About 3,600 made-up families through the built command, against a separate model written from README.md and NOTES.md. They had age limits, leap-day births, Medicare, ties, circles and disputed facts, under the example rules or a shuffled part of them. Orders, deciding rules, questions, dates of change, refusals of age limits and exit codes all agreed.
- Odd ages, dates, names, rules and options, and fields that were null, repeated, misspelled or misplaced. Files that were cut short, doubled, in other encodings, or reached through a link or a pipe. A full disk.
- The library from another project, including writing records and rules as JSON and reading them back.
- Eight people with 40 years of records, over every date. That took 0.4 s with a record for each month, and 9 s with one for each week. A record for each day of 30 years took 6 minutes, which no clerk seems likely to have. With `--on`, each took under half a second.

### For the owner to decide
README.md or NOTES.md names each of these gaps, and each could still hurt. All use the example rules. The first four give no warning.

1. **Should a `held_since` be disputed if a dependent's unbroken coverage is older?** In examples/age_limit.json, leave out Shop, and give Dana the birth date 1972-07-02, so that she shares Ray's birthday. School's `held_since` is 2010-01-01. With Fund's as 2005-01-01, `--on 2026-01-01` gives Fund, School. Mistype it as 2025-01-01, and it gives School, Fund, with exit 0, though Fund has covered Mia without a break since 2005. The contradiction shows only if dates before 2025 are asked about. The order also flips if Fund has no `held_since` and covers Ray himself only from 2020-01-01, and then no dates show a contradiction. A holder who left and rejoined could really have such records.
2. **Should the reason for Medicare be checked against the holder's age?** In examples/medicare.json, make School `from_20_to_99`, and run `--on 2027-01-07`. For `age`, the order is School, Medicare, Fund. If the clerk never ended a `disability` record, Ray, who is 68, gets Medicare, Fund, School, with exit 0. `age` is also accepted for a Ray who is 41.
3. **Should a missing `kind` stay `private`?** In examples/medicare.json, leave out Medicare's `kind` and `entitlement`, and say that it coordinates and is `not_through_a_job`. On 2027-01-07, Fund goes from last to first, with exit 0.
4. **Should the report say when an age limit ends a plan?** In examples/age_limit.json, mistype Mia's birth as 1990-10-09. `--on 2026-01-01` gives Shop, School, with exit 0, and mentions neither Fund nor her birth date. The ticket asks for the same reasons as a written `through`, so this follows it.
5. **Should an `until_age` with no `born` refuse the whole family?** This is NOTES.md's open question. In examples/age_limit.json, leave out Mia's `born`, and give Fund's record `"through": "2010-12-31"` too. `--on 2027-01-07` exits with 2 and shows nobody's order, though that record can't matter on that day.
6. **Should a date be asked for if every answer that would be accepted gives the same order?** In examples/age_limit.json, leave out Shop. Dana is born on 1995-07-02, and Mia on 2020-10-09, when both plans start to cover her. Fund's `held_since` is 1990-01-01. `--on 2027-01-07` leaves the order open, and asks "When did the holder join School?" Fund is first for every date from Dana's birth through that day, and an earlier one is refused. NOTES.md says that a rule decides without a fact if every value of it gives the same answer, and the program counts refused dates as values. It costs one question, and never a wrong order.

## 2027-01-08, where the last review didn't look
**No bug was found.**

What was tried:
- 2,000 made-up families through the built command, each under its own made-up rules. The sentences under about 91,000 decisions, 463 of them across Medicare, were just those worked out separately from the records. Who wins each pair is proved, and wasn't modeled again.
- The same families with `--on` for each date in their full reports, and with their records shuffled and doubled. Orders, reasons, questions and contradictions stayed the same, and each exit code fitted its report.
- Objects, lists and numbers in place of words, escaped field names, a million nested brackets, and long or non-Latin names in refusals. A pipe in and a pipe out that each stalled for two minutes.
- Proving and releasing another project that adds the library.
- Many plans, over every date. Eight people with 500 short jobs took 0.2 s, and with 60 that never end, 2 s. A thousand families in one file took 3 minutes, or 2 s with `--on`. That isn't counted as a bug, since a file is for one family.

### For the owner to decide
Each of these follows README.md and NOTES.md, and could still hurt. All are run with `--on 2027-01-08`, and all but the fourth use the example rules. The first five exit with 0.

1. **Should a child be refused in their own `responsible` or `household`?** In examples/family.json, Mia's order is Laborers Fund, County Schools, by the court order. Mistype its `responsible` as `["Mia"]`, and the order flips, with no mention of any court order. `"household": ["Mia"]` is accepted too, and makes both parents noncustodial.
2. **Should a custodial parent's spouse who isn't in `household` be asked about?** In examples/family.json, make `responsible` empty. From 2027-01-01, Sam is Dana's spouse, Mia is his stepchild, and his plan Mill covers her. It coordinates, and he's active. If `household` is left as `["Dana"]`, Mill pays last, and the report says that Sam isn't in that household. With Sam added, it pays before Laborers Fund. So a remarriage that isn't also entered under `custody` has the fund pay too soon.
3. **Should a short gap between `esrd` records be pointed out if Medicare's coverage has none?** In examples/medicare.json, make the reasons `esrd` from 2023-07-01 through 2025-12-31, and `esrd` from 2026-01-01. The order is Medicare, Fund, School. Mistype that `through` as 2025-12-30, and it's Fund, School, Medicare for thirty more months. The owner asked for a gap to start the count again, but a report that leaves out the gap's day never says when the count began.
4. **Should there be a warning if a family has Medicare and no rule names it?** Run examples/medicare.json with just rules 6 and 8 to 16, which were the example rules before Medicare. It asks whether Medicare has a coordination clause. Say that it does, and is `not_through_a_job`, and Fund pays first where today's rules have it last.
5. **Should a record be pointed out if it cancels another's age limit from the start?** In examples/age_limit.json, add `{"member": "Mia", "from": "2005-01-01"}` to Fund, as if the clerk had added the record with `until_age` and kept the old one. Fund stays in Mia's order forever. The ticket lets another record carry the coverage on, so this follows it.
6. **Should a parent's custody be asked for under their children's plans?** Ray and Jo are each recorded as Gran's child. Ray's Fund covers Gran from 2020-01-01, and Jo's Mill from 2022-01-01. Both coordinate, and both holders are active. The order is open, and asks for Gran's custody arrangement and court order, as well as how she's related to each. Any answer but `other_dependent` is a contradiction, and that one gives Fund, Mill with no other fact. It costs needless questions, and never a wrong order.
