# Notes

## Open questions about the spec
- **Should a fact be asked for if every answer would end in a circle or a tie?** Say that Ray's plan is before Dana's by birthday, Dana's is before Gran's by length of coverage, and Gran's would be before Ray's whatever his employment. His employment is still asked for, and the circle is shown only once it's answered. So that question can't complete the order, but showing the circle sooner would have a later rule decide while an earlier one lacks a fact. The alternative is a new kind of review, for an order that no answers could complete.
- **What if no rule separates two plans?** Many plans then share the cost equally, but the spec doesn't say so. The pair is reported as a tie, for review, and the order isn't completed.
- **May a pair's order be inferred from other pairs?** No. If A is before B and B is before C, but A and C wait for a fact, the order stays open, since the answer could make a circle.
- **What does "could settle an open order" cover?** A fact is asked for if its answer could change what the rule that a pair is waiting on says about that pair. The answer may still lead to a further question, a tie or a circle. Nothing is asked about days that already have a tie or a circle, since no answer would complete their order.
- **Do all of a family's plans follow the same rules?** One ordered list is assumed to govern every pair.
- **Which unlikely records count as contradictions?** Two marriages at once, coverage before birth, and sole custody while the parents are recorded as married are all taken as given. The alternative is to report them, and treat those facts as unknown.
- **Should a rule that can never apply be refused?** One with `"when": ["child"]` and `"first": ["spouse"]` is accepted and always passed over, so a slip in it lets a later rule decide unnoticed.
- **Is it a change of order when a pair goes from waiting to tied, or back?** It starts a period, but isn't among the dates of change, since there's no order on either side.

## Rules that must always hold
1. Every active plan appears exactly once in a completed order, and no other plan does.
2. A later rule never decides while an earlier one could apply but lacks a fact.
3. Circular precedence is reported for review, and never broken arbitrarily.
4. I'm only asked for facts that could settle an open order, and an open order always comes with a question.
5. The order that's shown for a date is the right one for that date: no change is missed, or shown a day early or late.
6. Nothing is guessed. A fact that's left out, or that two records disagree on, is unknown.

## Other rules that a user would notice
- A rule decides without a fact if every value of it gives the same answer, and is passed over if no value would make it apply.
- A pair waits for an earlier rule's fact even if a later rule would put the same plan first.
- A pair asks at once for all that its rule lacks, and for nothing that only later rules need.
- A marriage needs recording only once. Other relationships hold only in the direction that's given, and none is inferred from others.
- Two people's records must fit in both directions. If one record marries them and another relates them in any other way, or each is the other's child or stepchild, both directions are a contradiction, and are unknown.
- Coverage records that touch or overlap count as unbroken. A gap of one day starts the length of coverage again.
- A plan's `held_since` is used if it's given. Otherwise it's the start of the holder's own unbroken coverage, and is unknown if they aren't covered that day.
- A `held_since` is a contradiction, and so unknown, on any earlier day when the plan covers someone, and throughout any unbroken coverage of the holder that began before it. For a holder who left and rejoined, leave it out and list each spell of their coverage.
- Employment belongs to a plan, so continuation coverage for just one dependent is entered as a plan of its own.
- Nobody ages out of coverage or custody by their birth date. Only the records' dates end them.
- A contradiction is reported if it touches the dates shown, even if no order depends on it.
- A new reason for the same order starts a new period, but isn't listed as a change of order. Nor is a new question.
- Names are matched exactly. A person or a plan that's listed twice, a person who isn't listed, an unknown field, and dates in the wrong order are refused, as is a rule that could put each of two plans before the other.
