# Notes

## Open questions about the spec
- **What if no rule separates two plans?** Many plans then share the cost equally, but the spec doesn't say so. The pair is reported as a tie, for review, and the order isn't completed.
- **May a pair's order be inferred from other pairs?** No. If A is before B and B is before C, but A and C wait for a fact, the order stays open, since the answer could make a circle.
- **What does "could settle an open order" cover?** A fact is asked for if its answer could change what the rule that a pair is waiting on says about that pair. The answer may still lead to a further question, a tie or a circle. Nothing is asked about days that already have a tie or a circle, since no answer would complete their order.
- **Do all of a family's plans follow the same rules?** One ordered list is assumed to govern every pair.

## Rules that must always hold
1. Every active plan appears exactly once in a completed order, and no other plan does.
2. A later rule never decides while an earlier one could apply but lacks a fact.
3. Circular precedence is reported for review, and never broken arbitrarily.
4. I'm only asked for facts that could settle an open order, and an open order always comes with a question.
5. The order that's shown for a date is the right one for that date: no change is missed, or shown a day early or late.
6. Nothing is guessed. A fact that's left out, or that two records disagree on, is unknown.

## Other rules that a user would notice
- A rule decides without a fact if every value of it gives the same answer, and is passed over if no value would make it apply.
- A pair waits for an earlier rule's fact even if a later rule would put the same plan first.
- A pair asks at once for all that its rule lacks, and for nothing that only later rules need.
- A marriage needs recording only once. Other relationships hold only in the direction that's given, and none is inferred from others.
- Two people's records must fit in both directions. If one record marries them and another relates them in any other way, or each is the other's child or stepchild, both directions are a contradiction, and are unknown.
- Coverage records that touch or overlap count as unbroken. A gap of one day starts the length of coverage again.
- A plan's `held_since` is used if it's given. Otherwise it's the start of the holder's own unbroken coverage, and is unknown if they aren't covered that day.
- A `held_since` is a contradiction, and so unknown, on any earlier day when the plan covers someone, and throughout any unbroken coverage of the holder that began before it. For a holder who left and rejoined, leave it out and list each spell of their coverage.
- Employment belongs to a plan, so continuation coverage for just one dependent is entered as a plan of its own.
- Nobody ages out of coverage or custody by their birth date. Only the records' dates end them.
- A contradiction is reported if it touches the dates shown, even if no order depends on it.
- A new reason for the same order starts a new period, but isn't listed as a change of order. Nor is a new question, or a pair that goes from waiting to tied or back.
- Names are matched exactly. A repeated or unlisted name, an unknown field, and dates in the wrong order are refused, as is a rule that could put each of two plans before the other.
