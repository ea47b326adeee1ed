# Which Plan Pays First

When several health plans cover one person, coordination rules say which of them pays first. This program works that out for a health fund's clerk, who supplies a family's records and the fund's rules. It shows each person's order of plans, the rule and the facts behind it, and the dates when it changes. If it lacks a fact that it needs, it asks. It's a library, with a small command that drives it.

This page and the reports use these words:
- A **member** is a person in the family. Each member has their own order, of the plans that cover them.
- A plan's **holder** is the member in whose name it's held, usually through their job. It may cover other members too.
- The rules compare two plans at a time. An order is **completed** when they've decided every pair, and the decisions fit in one line.
- An order is **open** when a pair is waiting for a fact. The report asks for that fact.
- A **circle** is a set of decisions that fit in no line, as when A pays before B, B before C, and C before A. A **tie** is a pair that no rule separates. Either one sends the order to a person for **review**, and the program never breaks it.
- A **contradiction** is a fact that two records disagree on, or that other records rule out. The report lists it, and the fact is unknown on those days.

An example comes first. After it are the formats of [the family](#the-family) and [the rules](#the-rules), the [limits](#limits), [the library](#the-library), and [what's proved and what's only tested](#whats-proved-and-whats-only-tested).

## An example
In examples/family.json, Ray and Dana each hold a plan that covers their daughter Mia. Their marriage ended in June 2026, and Mia lives with Dana. Run `stet build`, which writes the program to tmp/main, and then ask about a day that August:

```console
$ tmp/main examples/rules.json examples/family.json --on 2026-08-01
Ray
  2026-08-01: Laborers Fund only

Dana
  2026-08-01: County Schools only

Mia
  2026-08-01: OPEN, no order yet for Laborers Fund, County Schools
    Question: Has a court made anyone responsible for Mia's coverage, and whom?
    Laborers Fund and County Schools: rule 9 (Court order) could apply, but lacks a fact
```

Mia's order is open. The file has a court order from 2026-10-01, but doesn't say whether there was one before that.

To answer a question, add the fact to the family's file, or mend the records that contradict each other about it, and run the command again. Suppose that there was no court order yet. You say so with a record in `court_orders` that makes nobody responsible. Any editor will do, and here `sed` adds it to a copy:

```console
$ sed 's/"court_orders": \[/&{"child": "Mia", "responsible": [], "through": "2026-09-30"},/' examples/family.json > tmp/answered.json
$ tmp/main examples/rules.json tmp/answered.json --on 2026-08-01
Ray
  2026-08-01: Laborers Fund only

Dana
  2026-08-01: County Schools only

Mia
  2026-08-01: County Schools, then Laborers Fund
    County Schools before Laborers Fund, by rule 12 (Custodial household)
      Mia is Dana's child.
      Mia is Ray's child.
      Dana is in Mia's custodial household.
      Ray isn't in Mia's custodial household.
```

## The command
The command takes the rules' file and then the family's. It shows every date, unless you give `--on DATE` for one day, or `--from DATE`, `--through DATE` or both. If a member's order changes within those dates, the report lists each date of change and each period. To see a circle, run it on examples/circle.json.

It exits with 0 if every order shown is completed, 1 if there's a question, a tie, a circle or a contradiction, 2 for bad input, and 3 if the report couldn't be written. A closed pipe ends it quietly, by the usual signal.

## The family
examples/family.json shows the format. A record's `from` and `through` dates are both included, and one that's left out is open-ended. **A fact that's left out is unknown,** and is asked for only if an order is waiting on it.

| List | Each record has |
|-|-|
| `people` | `name`, and `born` if it's known |
| `plans` | `name`, `holder`, `covers`, `kind` (`private`, `medicare` or `medicaid`), and if they're known, `coordinates` (whether it has a coordination clause), `held_since`, `employment`, `employer_size` and `entitlement` |
| a plan's `covers` | `member`, `from` (required here), `through` and `until_age`. List the holder too, if they're covered |
| a plan's `employment` | `status`, which is an employment trait below, and dates |
| a plan's `employer_size` | `size` (`under_20`, `from_20_to_99` or `at_least_100`) and dates |
| a Medicare plan's `entitlement` | `reason` (`age`, `disability` or `esrd`, which is kidney failure) and dates. An `esrd` record needs its `from` |
| `relationships` | `person`, `is` (`spouse`, `child`, `stepchild` or `other_dependent`), `of`, and dates |
| `custody` | `child`, `arrangement` (`parents_together`, `joint_custody` or `sole_custody`) and dates. Sole custody has a `household`: the custodial parent, and any other holder in that home |
| `court_orders` | `child`, `responsible` (a list of people, which is empty if there's no order) and dates |

Each person and each plan is listed once, and everyone who is mentioned has to be in `people`. A member's coverage under a plan is **unbroken** while its records touch or overlap. A gap of one day starts its length again.

**Coverage from before its member's `born` is refused** as bad input, whatever dates are asked about, and so is a `held_since` or an `esrd` record from before its holder's. The message gives the plan, the person and both dates. The day of birth itself is accepted.

### Households and court orders
These are refused as bad input, whatever dates are asked about:
- **A sole-custody record whose `household` leaves out a stepparent who's married into it.** That's any plan's holder who, on one of the record's days, is recorded as both the child's stepparent and the spouse of someone in that household. The message gives the child, both spouses and, if any of those records has a `from`, the first such day. Such a stepparent belongs in `household`, wherever they live. So on a remarriage, end the custody record, and start another that has both spouses.
- **A court order whose `responsible` includes its child, or a `household` with nobody but its child.** The message gives the child and that field. A child may be listed in a `household` along with someone else.

The first needs both the marriage and the `stepchild` record, since neither is inferred. It counts them even if other records dispute them, and even if the stepparent's plan doesn't cover the child.

### When the holder joined
**A `held_since` is a contradiction throughout anyone's unbroken coverage under that plan that began before it,** and is unknown on those days. If it's left out, the start of the holder's own unbroken coverage stands in, but only on days when they're covered and nobody's unbroken coverage under that plan began earlier. Otherwise it's unknown, but no contradiction.

For a holder who left and rejoined, leave it out and list each spell of their coverage. If a dependent stayed covered in between, it may be asked for, and can't be later than the start of that coverage.

### Age limits
examples/age_limit.json shows one. A record in a plan's `covers` may have an `until_age`, a whole number from 1 through 120. It then covers its member **through the last day of the calendar month in which they reach that age**, just as if that day were written in `through`. So for Mia, born on 2000-10-09, `{"member": "Mia", "from": "2005-01-01", "until_age": 26}` ends on 2026-10-31.
- If the record also has a `through`, the earlier of the two days is its last.
- Someone born on February 29 reaches each age in February. A month beyond the year 9999 ends nothing.
- It works for any member and any kind of plan, and ends only its own record. Another record may carry the coverage on, as for a disabled child, and records that touch or overlap are unbroken.
- It ends no relationship, custody arrangement or court order.

These are refused as bad input, whatever dates are asked about:
- A limit whose month ends before the record's `from`. The message gives the plan, the member and both dates.
- **A limit for a member whose `born` is left out,** since its last day would be a guess. The message gives the plan and the member. Add `born`, or give a `through` in place of the age.
- Any other value, or an `until_age` in another sort of record. The message gives the place.

### Medicare and Medicaid
examples/medicare.json shows these. A `kind` that's left out is `private`, and is never asked for. A Medicare plan covers only its holder, nobody holds two, and no other plan has an `entitlement`. Records that break any of those are refused.

Kidney failure is **early** through the last day of its 30th calendar month, and **late** afterwards. The first month is the one in which the unbroken run of `esrd` records begins. Records that touch or overlap are unbroken, and a day's gap starts the count again. Coverage dates and other reasons don't move it.

**The reason has to fit the holder's age.** Medicare by age begins on the first of the month of the 65th birthday, or a month earlier for someone born on a first. On days when Medicare covers the holder, an `age` record before then is a contradiction, and so is a `disability` record from then on. The reason is unknown on those days, and `born` stays known. `esrd` fits any age.

**The rules have to name the kind.** A family with a Medicare plan is refused, whatever dates are asked about, if no rule has `medicare` or one of its four traits. `across_medicare` doesn't count. A Medicaid plan is refused if no rule has `medicaid`. The message gives the plan.

## The rules
The rules are a list, tried in order on each pair of plans. examples/rules.json has a common set, as an illustration: check it against your fund's own documents. A rule has a `name`, and puts one plan before another if all of its other parts hold.

| Part | It holds if |
|-|-|
| `when` | both plans have these traits |
| `first`, `before` | the plan that pays first has the traits in `first`, and the other has those in `before` |
| `earlier` | the first plan has the earlier `birthday` (the holder's month and day), `held_since` (when the holder joined) or `covered_since` (when the member's unbroken coverage began) |
| `different_holders` | it's left out or false, or the plans have different holders |

In a list, traits of one topic are alternatives, so `["child", "stepchild", "joint_custody"]` means a child or a stepchild, in joint custody.

| Topic | Traits |
|-|-|
| Coordination clause | `coordinates`, `does_not_coordinate` |
| The member's relationship to the holder | `holder`, `spouse`, `child`, `stepchild`, `other_dependent` |
| The holder's employment | `active`, `laid_off`, `retired`, `continuation`, `not_through_a_job` |
| Custody | `parents_together`, `joint_custody`, or under sole custody, whether the holder is `custodial` or `noncustodial` |
| Court order | `no_court_order`, or whether the holder is `responsible` or `not_responsible` |
| The employer's size | `under_20`, `from_20_to_99`, `at_least_100` |
| The kind of plan | `private`, `medicaid`, `medicare_age`, `medicare_disability`, `medicare_early_esrd`, `medicare_late_esrd` |

A Medicare plan whose reason is unknown could be any of the last four kinds. In a rule, `medicare` stands for all four, so it needs no reason.

**Either side of Medicare.** Medicare can fall between two plans that the other rules order the other way. So a rule may have `"across_medicare": true`, with a name and no other part. It's tried at its place in the list, on two plans that aren't Medicare, on days when Medicare covers the member.
- If the whole list puts one plan before Medicare, and Medicare before the other, it puts the first before the other, and names those two rules.
- If, in either direction, each of those two pairs is decided that way or is waiting, and at least one is waiting, this pair waits too, for just the facts that they need.
- Otherwise it's passed over. Any circle that remains goes to review.

**A rule that can never apply is refused** as bad input, by name, whatever the family. That's a rule whose parts no two plans of one member could all meet, because:
- `when` shares no trait with `first`, or with `before`, in a topic that both mention;
- the member would need two custody arrangements at once, or both a court order and none;
- it needs two Medicare plans, or one that isn't the member's own;
- it needs members to be `responsible` for themselves, under a plan that they hold; or
- the member must hold both plans, as they always do Medicare, yet the rule needs two holders: by `different_holders`, an earlier `birthday`, one holder in the custodial household and one outside it, or one responsible and one not.

A rule with a useless alternative is accepted if another alternative can apply. So is a rule that earlier rules always get ahead of.

## Limits
A clerk could meet any of these.

**Some slips change an order with no warning.**
- A plan with no `kind` is private, even if it's named Medicare.
- A leftover record with no `until_age` carries the coverage on, though another record has the limit. Put the limit in the record that's already there.
- A gap of one day between `esrd` records starts the thirty months again, even if Medicare's coverage has no gap.
- If `born` is left out, no date and no reason for Medicare is checked against it, and it isn't asked for on that account.
- A `held_since` that's too early is noticed only if it's before the holder's birth.
- A `held_since` that's too late is noticed only while someone's older coverage lasts, and each person's counts by itself. Once all of it has ended or had a day's gap, the date is used, and a report of just those days gives no warning.
- Nothing notices a stepparent who stays in `household` after a divorce, or one adult's name typed for another's.
- Two marriages at once, and sole custody while the parents are married, are taken as given.
- One mention of Medicare or Medicaid, in any rule's `when`, `first` or `before`, is enough. Nothing checks that the rules provide for each reason, or put the plan in the right place.

**The report doesn't explain every date.**
- It doesn't say that an age limit ended a plan. The plan just leaves the order, so a mistyped `born` can be hard to spot.
- It doesn't say when the thirty months began.

**A question can be needless,** though that never causes a wrong order.
- An unknown fact counts as having any value, even one that can't be recorded. So a court order may be asked for though only the child's own name in it could matter, or a `held_since` though every acceptable date gives the same order. Likewise, an unknown household counts as any household, and an unknown reason for Medicare as any reason, whatever the holder's age.
- A parent who's covered under her children's plans can be asked about her own custody and court order. Record her as each child's `other_dependent`, and those questions go away.

**The clerk has to record the one fact that governs.**
- Two different reasons for Medicare on one day are a contradiction.
- No birthday changes that reason. If it changes at 65, end one record and start another. A `disability` record with no end shows as a contradiction in any report that reaches that day, even years ahead.
- A plan has one employer's size, so a fund of several employers records the size that governs.
- Employment belongs to a plan, so continuation coverage for just one dependent is entered as a plan of its own.

## The library
Everything in src/ but main.stet is the library, which reads no files and prints nothing. Another project adds it with `stet add DIR/src fund/timelines`, where DIR is this folder. `timelines.order_on` gives one day's order, `timelines.of` a member's periods, and `reports.of` the whole family's, with its contradictions and its text. `families.Family.of` takes records that you've built without JSON. In the family's `plans`, each `until_age` has been replaced by the `through` that it comes to. If an `across_medicare` rule decided a pair, the pair's `crossing` has the positions of the two rules behind it.

`rules.read` and those three entry points fail with `rules.NeverApplies` if a rule can never apply. The three also fail with `rules.UnnamedKind` if no rule names the family's Medicare or Medicaid. `Family.of` fails with `:covered_before_birth`, `:held_before_birth`, `:esrd_before_birth`, `:shared_medicare`, `:second_medicare`, `:age_without_birth`, `:aged_out_before_start`, `:responsible_for_self`, `:alone_in_household` or `:stepparent_left_out`. So those are refused without JSON too.

```stet
import time { Date }
import fund/timelines
import fund/timelines/families
import fund/timelines/rules

pub fn pays_first(family_json: Str, rules_json: Str, day: Date) -> Text {
  order = timelines.order_on(families.read(family_json), rules.read(rules_json), "Mia", day)
  match order.outcome {
    :completed(plans) => plans.first() else "no coverage"
    :open(questions) => "{questions.size} to ask"
    :review(circles, ties) => "{circles.size} circles and {ties.size} ties to review"
  }
}
```

## What's proved, and what's only tested
The proofs start from the records and rules, once they've been read, and end at what `timelines.order_on`, `timelines.of` and `reports.of` return. These are proved for any family, any rules and every day that's asked about.

- **The facts.** An order rests on exactly what the records say of that day, with length of coverage and the thirty months counted as above.
  - A fact that's left out or contradicted is unknown. But a missing `held_since` is the start of the holder's own unbroken coverage, if they're covered that day and nobody's is older.
  - No plan is ranked by a day of joining or of coverage that hasn't come yet, or that's before that person's recorded birth.
  - Nor is it ranked by a day of joining that's later than the start of anyone's unbroken coverage under it that day, or by a reason for Medicare that the holder's recorded birth rules out.
- **Age limits.** No record covers anyone after the month in which they reach its `until_age`, and the limit takes no earlier day away. Giving the age is just like writing that month's last day in `through`, unless `through` is already earlier. So it gets the same orders, reasons and dates of change.
- **Each pair of plans.** A later rule never decides while an earlier one could apply.
  - However the unknown facts turn out, no rule that was passed over applies, and the deciding rule still puts the same plan first.
  - A pair is tied only if no rule could apply.
  - A decision comes with exactly the known facts that its rule reads of the two plans.
- **Either side of Medicare.** What's said of each pair holds for an `across_medicare` rule too.
  - When it decides, the two rules that it names are the ones that put those plans on their sides.
  - When it waits, the decisions so far leave room for Medicare between the plans, and it needs just what their pairs with Medicare need.
  - No completed order contradicts where the rules put Medicare against any plan, however the unknown facts turn out.
- **A completed order** has every active plan exactly once, and no other. The rules put each plan in it before all that follow, however the unknown facts turn out. An order is always completed once every pair is decided and there's no circle.
- **Circles and ties.** An order goes to review just when it has a circle or a tie. Every tie and every plan in a circle is then listed. Two plans are listed in one circle only if each comes before the other, directly or by way of other plans.
- **Questions.** An open order asks at least one. It asks for all that its waiting pairs need, once each, and for nothing else. Except under an `across_medicare` rule, a pair needs a fact just if, for some values of the other unknown facts, the answer could change whether the rule that it's waiting on applies.
- **Dates.** A report has a timeline for each member. Each day is in exactly one of its periods, and that period's order is right for that day, even where no record gives the date, as when kidney failure turns late.
  - A date is listed as a change just if the plans, or who pays first in some pair, differ from the day before. The first day that's asked about is never listed, even if the order changes then.
  - After that first day, a completed order starts, ends or changes only on a listed date.
- **Contradictions.** `reports.of` lists every fact that's disputed or ruled out on the days asked about, and each is so on all the days given. The other two calls treat those facts as unknown, and don't list them.
  - A fact is disputed if two records answer it differently, or if two people's relationships to each other don't fit together. So a marriage is known from both sides or from neither, and no two people are each known as the other's child.
  - A `held_since` is ruled out throughout anyone's unbroken coverage that began before it, and on no other day.
  - A reason for Medicare is ruled out on days when Medicare covers the holder and it doesn't fit their age.
- **Refused families.** `Family.of` refuses records just when:
  - a name is repeated, or isn't listed;
  - coverage, a `held_since` or an `esrd` record is from before that person's recorded birth;
  - a Medicare plan covers anyone but its holder, or someone holds two;
  - an `until_age` has no birth date to count from, or ends before its record's `from`;
  - a child is in their own `responsible`, or alone in their `household`; or
  - a `household` leaves out a stepparent who holds a plan and is married into it.
- **Unnamed kinds.** Given accepted rules and a listed member, the three calls refuse just when the family has Medicare or Medicaid and no rule names it.
- **Refused rules.** A rule is refused as one that can never apply just if it couldn't decide any pair of plans, even as the only rule. An `across_medicare` rule is never refused for that. No accepted rule can put each of two plans before the other.

The proofs stop short in these ways:
- They rely on definitions, which aren't proved themselves. src/recorded.stet says what a record means, src/soundness.stet which records are acceptable, and src/claims/orders.stet what makes an order right. src/meaning.stet says what a rule means, what an unknown fact could be and which pairs of plans a member could have. The tables of each trait's topic, and of the trait for each `status`, `size` and `is`, are shared by those files and the code, and are only tested.
- Those definitions let an unknown fact have values that can't be recorded, so the proofs allow the needless questions under [Limits](#limits).
- A question is proved to matter to the rule that its pair is waiting on, but not to lead to a completed order. With three plans or more, every answer may end in a circle or a tie.
- They're about calls that return. That none crashes or runs forever is only tested.
- What makes one record or rule valid, such as dates that are in order or an `esrd` record's `from`, is checked at run time as it's read or built.

These are only tested:
- Reading JSON (where a missing `kind` becomes `private`) and the command's options, which of several mistakes is named, the refusals' messages and the names and dates in them, the report's text, `Report.is_settled` and the exit code.
- That a circle or a contradiction is listed just once, the order in which contradictions are listed, and that the order of the records decides nothing.
- That an `across_medicare` rule still waits, as described above, when its pairs with Medicare are waiting but no answer could put Medicare between the plans.
- That answering only what's asked ends in the order that knowing everything would give.

The proved rules are also tested against models that use none of those definitions:
- Facts, age limits, households, contradictions and timelines, a day at a time on made-up families.
- Decisions and questions, by brute force on two to five plans, with and without Medicare.
- A rule's refusal, by searching for a family that it would decide.
- Whether an order is completed, open or for review, for every way of ruling on four plans.
