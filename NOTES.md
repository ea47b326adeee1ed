# Notes

## Rules that must always hold
1. Every active plan appears exactly once in a completed order, and no other plan does.
2. A later rule never decides while an earlier one could apply but lacks a fact.
3. Circular precedence is reported for review, and never broken arbitrarily.
4. The clerk is only asked for facts that could settle an open order, and an open order always comes with a question.
5. The order that's shown for a date is the right one for that date: no change is missed, or shown a day early or late. That includes dates that no record gives, such as the end of the thirty months or of an age limit.
6. Nothing is guessed. A fact that's left out, or that two records disagree on, is unknown.
7. No order rests on a fact that other records rule out. That means:
   - coverage from before its member's recorded birth, or a `held_since` or an `esrd` record from before its holder's;
   - a reason for Medicare that doesn't fit the holder's recorded birth; or
   - a day of joining that's later than the start of anyone's unbroken coverage under that plan that day.
8. No completed order contradicts where the rules put Medicare against any plan, however the unknown facts turn out.
9. No record covers anyone after the month in which they reach its `until_age`, and the limit takes no earlier day away. So it gets the same orders, reasons and dates of change as writing that last day in `through`.
10. Records and rules are refused just for the reasons that README.md and this page give. Every accepted rule could decide some pair of plans, and no rule that could is refused as one that can never apply.

## Other rules that a user would notice
Neither SPEC.md nor README.md gives these.

### Deciding and asking
- A rule decides without a fact if every value of it gives the same answer, and is passed over if no value would make it apply. Otherwise the pair waits, even if a later rule would put the same plan first.
- A waiting pair asks at once for every fact that could change what its rule says about it, and for nothing that only later rules need. It asks even if every answer would end in a circle or a tie, since whoever reviews the order needs to know which rules decided. Nothing is asked about days that already have a circle or a tie.
- No pair's order is inferred from other pairs, except by an `across_medicare` rule. If A is before B and B is before C, but A and C wait for a fact, the order stays open.
- One list of rules governs every plan. Medicare and Medicaid have no place but the one that those rules give them.

### What the records mean
- A marriage needs recording only once. Other relationships hold only in the direction that's given, and none is inferred from others. If one record marries two people and another relates them in any other way, or each is the other's child or stepchild, both directions are a contradiction, and are unknown.
- Age ends only a coverage record that has an `until_age`. No plan has a limit by default.
- Days on which another reason contradicts `esrd` still count toward the thirty months.
- An empty list, or `"different_holders": false`, counts as left out. So any plan may have `"entitlement": []`, and an `across_medicare` rule may have `"when": []`.

### The report
- A decision by a rule that names any kind shows both plans' kinds, with the reason for Medicare if it's known, even if the rule says just `medicare`.
- A contradiction is reported if it touches the dates shown, even if no order depends on it. A reason for Medicare that's contradicted both by another record and by the holder's age is listed once, for all of those days that touch.
- A new reason for the same order starts a new period, but isn't listed as a change of order. Nor is a new question, or going from waiting to tied, or back.

### Refusals
- Names are matched exactly. An unknown field, and dates in the wrong order, are refused.
- The refusal of a word, such as a `status`, an `is` or a trait, says where it is, and lists all of the words allowed there and no others.
- An `until_age` of `null` is refused, and doesn't count as left out. So is one with a point or an exponent, such as `26.0`.
- Two Medicare plans of one holder are refused even if their dates don't overlap.
- A rule that could put each of two plans before the other is refused. Only `first`, `before` and `earlier` count in judging that, and `when` doesn't. `"first": ["medicare"]` with no `before` or `earlier` is refused in that way too, though nobody holds two Medicare plans.
- An `across_medicare` rule is accepted even if the rest of its list could never put Medicare between two plans.
- A refusal names only one mistake.
  - A family is checked for its names, dates before a birth, Medicare plans, age limits, court orders, a child alone in a `household` and a stepparent left out of one, in that order.
  - Of several stepparents who are left out, one with the earliest day is named. A `from` of 0000-01-01 counts as left out, so it puts no date in that message.
  - Of several rules that can never apply, or several plans whose kind no rule names, the first is named.
