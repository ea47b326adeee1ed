# Notes

## Open questions about the spec
- **Should an unknown fact still count as having values that the clerk can no longer record?** The ticket keeps every other answer as it is, so it does, as an unknown date already did. Take the rule `"first": ["holder", "spouse", "responsible"], "before": ["child"]`, and Mia's own plan against her father's. Her court order is asked for, though only her own name in it could make the rule apply. Likewise, an unknown reason for Medicare counts as any of the four, whatever the holder's age. That can cost a question, and never a wrong order. The other choice is to decide without asking.

## Rules that must always hold
1. Every active plan appears exactly once in a completed order, and no other plan does.
2. A later rule never decides while an earlier one could apply but lacks a fact.
3. Circular precedence is reported for review, and never broken arbitrarily.
4. I'm only asked for facts that could settle an open order, and an open order always comes with a question.
5. The order that's shown for a date is the right one for that date: no change is missed, or shown a day early or late. That includes dates that no record gives, such as the end of the thirty months or of an age limit.
6. Nothing is guessed. A fact that's left out, or that two records disagree on, is unknown.
7. Every accepted rule could decide some pair of plans, and no rule that could is refused as one that can never apply.
8. No order rests on coverage from before its member's recorded birth, or on a `held_since` or an `esrd` record from before its holder's.
9. No completed order contradicts where the rules put Medicare against any plan, however the unknown facts turn out.
10. No record covers anyone after the month in which they reach its `until_age`, and the limit takes no earlier day away.
11. Giving an `until_age` gets the same orders, reasons and dates of change as writing that last day in `through`.
12. No order rests on a reason for Medicare that the holder's recorded birth rules out.
13. No order rests on a day of joining that's later than the start of anyone's unbroken coverage under that plan that day.
14. Records and rules are refused just for the reasons that README.md and this page give.

## Other rules that a user would notice
- A rule decides without a fact if every value of it gives the same answer, and is passed over if no value would make it apply.
- A pair waits for an earlier rule's fact even if a later rule would put the same plan first.
- A pair asks at once for all that its rule lacks, and for nothing that only later rules need.
- "Could settle" is judged for each pair: a fact is asked for if its answer could change what the rule that the pair is waiting on says about it. A pair that's waiting on an `across_medicare` rule needs just what its two plans' pairs with Medicare need.
- No pair's order is inferred from other pairs, except by an `across_medicare` rule. If A is before B and B is before C, but A and C wait for a fact, the order stays open.
- A fact is still asked for when every answer would end in a circle or a tie, since whoever reviews the order needs to know which rules decided. Nothing is asked about days that already have a circle or a tie.
- Two plans that no rule separates are tied. A tie goes to review, and the order isn't completed.
- One list of rules governs every plan. Medicare and Medicaid have no place but the one that those rules give them.
- A decision by a rule that names any kind shows both plans' kinds, with the reason for Medicare if it's known, even if the rule says just `medicare`.
- Two Medicare plans of one holder are refused even if their dates don't overlap.
- Days on which another reason contradicts `esrd` still count toward the thirty months.
- An empty list, or `"different_holders": false`, counts as left out. So any plan may have `"entitlement": []`, and an `across_medicare` rule may have `"when": []`.
- Two marriages at once, and sole custody while the parents are married, are taken as given.
- A marriage needs recording only once. Other relationships hold only in the direction that's given, and none is inferred from others.
- Two people's records must fit in both directions. If one record marries them and another relates them in any other way, or each is the other's child or stepchild, both directions are a contradiction, and are unknown.
- Coverage records that touch or overlap count as unbroken. A gap of one day starts the length of coverage again.
- If several stepparents are left out of households, only one with the earliest day is named. A `from` of 0000-01-01 counts as left out, so it puts no date in that message.
- A reason for Medicare that's contradicted both by another record and by the holder's age is listed once, for all of those days that touch.
- Employment belongs to a plan, so continuation coverage for just one dependent is entered as a plan of its own.
- Age ends only a coverage record that has an `until_age`. No plan has a limit by default.
- An `until_age` of `null` is refused, and doesn't count as left out. So is one with a point or an exponent, such as `26.0`.
- A contradiction is reported if it touches the dates shown, even if no order depends on it.
- A new reason for the same order starts a new period, but isn't listed as a change of order. Nor is a new question, or going from waiting to tied, or back.
- Names are matched exactly. A person or a plan that's listed twice, a person who isn't listed, an unknown field, and dates in the wrong order are refused, as is a rule that could put each of two plans before the other. Only `first`, `before` and `earlier` count in judging that, and `when` doesn't.
- `"first": ["medicare"]` with no `before` or `earlier` is refused in that way too, though nobody holds two Medicare plans.
- An `across_medicare` rule is accepted even if the rest of its list could never put Medicare between two plans.
- If several rules can never apply, or several plans have a kind that no rule names, only the first is named.
- The refusal of a word, such as a `status`, an `is` or a trait, says where it is, and lists all of the words allowed there and no others.
