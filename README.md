# Which Plan Pays First

A library, with a small command, that orders a family's overlapping health plans by the coordination rules that you supply. For each family member it shows the order, the rule and the facts behind each precedence, the dates when the order changes, and any contradiction or unanswered question.

## The command
`stet build` writes the program to tmp/main.

    tmp/main examples/rules.json examples/family.json                    # every date
    tmp/main examples/rules.json examples/family.json --from 2026-01-01  # there's also --through
    tmp/main examples/rules.json examples/circle.json --on 2027-01-07    # a circle, on one day

The second ends like this, with the facts under each decision left out:

    Mia
      The order changes on 2026-07-01, 2026-10-01.
      2026-01-01 through 2026-06-30: County Schools, then Laborers Fund
        County Schools before Laborers Fund, by rule 4 (Birthday rule)
      2026-07-01 through 2026-09-30: OPEN, no order yet for Laborers Fund, County Schools
        Question: Has a court made anyone responsible for Mia's coverage, and whom?
        Laborers Fund and County Schools: rule 3 (Court order) could apply, but lacks a fact
      From 2026-10-01: Laborers Fund, then County Schools
        Laborers Fund before County Schools, by rule 3 (Court order)

To answer a question, add the fact to the family's file and run it again. Here, to say that there was no court order yet, add `{"child": "Mia", "responsible": [], "through": "2026-09-30"}` to `court_orders`.

It exits with 0 if every order shown is completed, 1 if there's a question, a tie, a circle or a contradiction, 2 for bad input, and 3 if the report couldn't be written.

## The family
examples/family.json shows the format. A record's `from` and `through` dates are both included, and one that's left out is open-ended. **A fact that's left out is unknown,** and is asked for only if an order is waiting on it.

| List | Each record has |
|-|-|
| `people` | `name`, and `born` if it's known |
| `plans` | `name`, `holder`, `covers`, and if they're known, `coordinates` (whether it has a coordination clause), `held_since` and `employment` |
| a plan's `covers` | `member`, `from` (required here) and `through`. List the holder too, if they're covered |
| a plan's `employment` | `status`, which is an employment trait below, and dates |
| `relationships` | `person`, `is` (`spouse`, `child`, `stepchild` or `other_dependent`), `of`, and dates |
| `custody` | `child`, `arrangement` (`parents_together`, `joint_custody` or `sole_custody`) and dates. Sole custody has a `household`: the custodial parent, and any other holder in that home |
| `court_orders` | `child`, `responsible` (a list of people, which is empty if there's no order) and dates |

## The rules
The rules are a list, tried in order on each pair of plans. examples/rules.json has a common set, as an illustration: check it against your fund's own documents. A rule has a `name`, and puts one plan before another if all of its other parts hold.

| Part | It holds if |
|-|-|
| `when` | both plans have these traits |
| `first`, `before` | the plan that pays first has the traits in `first`, and the other has those in `before` |
| `earlier` | the first plan has the earlier `birthday` (the holder's month and day), `held_since` (when the holder joined) or `covered_since` (when the member's unbroken coverage began) |
| `different_holders` | it's left out or false, or the plans have different holders |

In a list, traits of one topic are alternatives, so `["child", "stepchild", "joint_custody"]` means a child or a stepchild, in joint custody.

| Topic | Traits |
|-|-|
| Coordination clause | `coordinates`, `does_not_coordinate` |
| The member's relationship to the holder | `holder`, `spouse`, `child`, `stepchild`, `other_dependent` |
| The holder's employment | `active`, `laid_off`, `retired`, `continuation`, `not_through_a_job` |
| Custody | `parents_together`, `joint_custody`, or under sole custody, whether the holder is `custodial` or `noncustodial` |
| Court order | `no_court_order`, or whether the holder is `responsible` or `not_responsible` |

## The library
Everything in src/ but main.stet is the library, which reads no files and prints nothing. `timelines.order_on` gives one day's order, `timelines.of` a member's periods, and `reports.of` the whole family's, with its contradictions and its text. `families.Family.of` takes records that you've built without JSON.

```stet
import time { Date }
import ./families
import ./rules
import ./timelines

pub fn pays_first(family_json: Str, rules_json: Str, day: Date) -> Text {
  order = timelines.order_on(families.read(family_json), rules.read(rules_json), "Mia", day)
  match order.outcome {
    :completed(plans) => plans.first() else "no coverage"
    :open(questions) => "{questions.size} to ask"
    :review(circles, ties) => "{circles.size} circles and {ties.size} ties to review"
  }
}
```

## What's proved, and what's only tested
Proved, for one member on one day:
- A completed order has every active plan exactly once, and no other plan.
- In a completed order, a rule has decided every pair, and the order goes along with each. So an order with circular precedence is never completed.
- A later rule never decides while an earlier one could apply. However a pair's unknown facts turn out, no rule that was passed over applies, and the deciding rule still puts the same plan first. src/meaning.stet says what it means for a rule to apply. Gathering those facts from the records is only tested.

Only tested:
- A pair waits only if a missing fact could change what its rule says, and asks for exactly those facts. This is compared with brute force, on the example rules and on made-up ones.
- Circles and ties are reported for review, and an order with neither is completed once every pair is decided. This is tried for every way of ruling on four plans.
- Periods, dates of change, length of coverage and contradictions, which are checked a day at a time on made-up families.
- Reading and refusing input, the facts shown for a decision, and the report's text.
