// What the clerk supplies about a family. checks.stet checks the records against each other.
pub module

import format { Flat }
import json { Json }
import time { Date }
import ./mistakes
import ./names { Name }
import ./recorded
import ./spans { Span, first_day, last_day }
import ./traits { Trait }

pub data Records {
  people: List<Person>,
  plans: List<Plan>,
  relationships: List<Relationship> = [],
  custody: List<Custody> = [],
  court_orders: List<CourtOrder> = [],
}

pub Records is Json

pub data Person { name: Name, born: Date? = none }

pub type Kind = private | medicare | medicaid

pub data Plan {
  name: Name,
  holder: Name,
  kind: Kind = :private,
  coordinates: Bool? = none,  // whether it has a coordination clause
  held_since: Date? = none,
  employment: List<Employment> = [],
  employer_size: List<EmployerSize> = [],
  entitlement: List<Entitlement> = [],
  covers: List<Coverage>,
} where kind == :medicare or entitlement.size == 0, "only a Medicare plan may have `entitlement`"

pub type Age = Int where 1 <= it <= 120

// Unlike other records, this needs its first day, which rules compare. An `until_age` ends it with
// the month in which its member reaches that age, unless `through` is sooner.
pub data Coverage { member: Name, from: Date, through: Date = last_day, until_age: Age? = none }
  where from <= through, "`through` is before `from`"

// A null `until_age` is refused, since skipping it would extend the record forever.
pub Coverage is Json { null_is_none = false }

pub table Status    | as_trait: Trait {
  active            | :active
  laid_off          | :laid_off
  retired           | :retired
  continuation      | :continuation
  not_through_a_job | :not_through_a_job
}

// How the holder stands with the employer or union behind a plan.
pub data Employment { status: Status, days: Flat<Span> }

pub table Headcount | as_trait: Trait {
  under_20          | :under_20
  from_20_to_99     | :from_20_to_99
  at_least_100      | :at_least_100
}

// How many people work for the employer behind a plan.
pub data EmployerSize { size: Headcount, days: Flat<Span> }

pub type Reason = age | disability | esrd  // `esrd` is kidney failure

// Why the holder has Medicare. Kidney failure needs its first day, to count its months from.
pub data Entitlement { reason: Reason, from: Date? = none, through: Date = last_day }
  where reason != :esrd or from is not none, "an `esrd` record needs its `from`",
    (from else first_day) <= through, "`through` is before `from`"

// As in any other record, `from` can't be null.
pub Entitlement is Json { null_is_none = false }

// The days of each record that gives this reason.
pub fn days_with(listed: [Entitlement], reason: Reason) -> List<Span> {
  claim every day: Date {
    spans.any_has(result, day) == recorded.has_reason(listed, reason, day)
  }

  listed.filter_map(it => {
    if it.reason == reason {
      Span { from: it.from else first_day, through: it.through }
    } else {
      none
    }
  })
}

pub table Kinship | as_trait: Trait {
  spouse          | :spouse
  child           | :child
  stepchild       | :stepchild
  other_dependent | :other_dependent
}

// Says that `person` is the spouse, child, stepchild or other dependent of `of`.
pub data Relationship { person: Name, kind: Kinship, of: Name, days: Flat<Span> }
  where person != of,
    "a person must be the spouse, child, stepchild or other_dependent of someone else"

pub Relationship is Json { kind as "is" }

pub type Arrangement = parents_together | joint_custody | sole_custody

// `household` is the custodial parent, and any other holder in that parent's home.
pub data Custody {
  child: Name,
  arrangement: Arrangement,
  household: List<Name> = [],
  days: Flat<Span>,
}
  where (arrangement == :sole_custody) == (household.size > 0),
    "sole_custody needs a `household`, and other arrangements have none"

// Who a court has made responsible for a child's coverage. An empty list says that it hasn't.
pub data CourtOrder { child: Name, responsible: List<Name>, days: Flat<Span> }

// Why `Family.of` refuses some records.
pub type Mistake = mistakes.Mistake

// An unknown field is refused, since skipping a misspelled `through` would extend a record forever.
pub fn read(source: [u8]) -> Records fails json.Error { json.decode_strict<Records>(source) }
