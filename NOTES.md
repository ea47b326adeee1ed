# Notes

## Open questions about the spec
- **What if no rule separates two plans?** Many plans then share the cost equally, but the spec doesn't say so. The pair is reported as a tie, for review, and the order isn't completed.
- **May a pair's order be inferred from other pairs?** No. If A is before B and B is before C, but A and C wait for a fact, the order stays open, since the answer could make a circle.
- **What does "could settle an open order" cover?** A fact is asked for if its answer could change what the rule that a pair is waiting on says about that pair. The answer may still lead to a further question, a tie or a circle. Nothing is asked about days that already have a tie or a circle, since no answer would complete their order.
- **Do all of a family's plans follow the same rules?** One ordered list is assumed to govern every pair.

## Rules that must always hold
1. Every active plan appears exactly once in a completed order, and no other plan does.
2. A later rule never decides while an earlier one could apply but lacks a fact.
3. Circular precedence is reported for review, and never broken arbitrarily.
4. I'm only asked for facts that could settle an open order, and an open order always comes with a question.
5. The order that's shown for a date is the right one for that date: no change is missed, or shown a day early or late.
6. Nothing is guessed. A fact that's left out, or that two records disagree on, is unknown.
