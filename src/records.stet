// What the clerk supplies about a family, and the checks on it.
pub module

import format { Flat }
import json { Json }
import time { Date }
import ./names { Name }
import ./recorded
import ./spans { Span, first_day, last_day }
import ./traits { Trait }

pub data Records {
  people: List<Person>,
  plans: List<Plan>,
  relationships: List<Relationship> = [],
  custody: List<Custody> = [],
  court_orders: List<CourtOrder> = [],
}

pub Records is Json

pub data Person { name: Name, born: Date? = none }

pub type Kind = private | medicare | medicaid

pub data Plan {
  name: Name,
  holder: Name,
  kind: Kind = :private,
  coordinates: Bool? = none,  // whether it has a coordination clause
  held_since: Date? = none,
  employment: List<Employment> = [],
  employer_size: List<EmployerSize> = [],
  entitlement: List<Entitlement> = [],
  covers: List<Coverage>,
} where kind == :medicare or entitlement.size == 0, "only a Medicare plan may have `entitlement`"

pub type Age = Int where 1 <= it <= 120

// Unlike other records, this needs its first day, which rules compare. An `until_age` ends it with
// the month in which its member reaches that age, unless `through` is sooner.
pub data Coverage { member: Name, from: Date, through: Date = last_day, until_age: Age? = none }
  where from <= through, "`through` is before `from`"

// A null `until_age` is refused, since skipping it would extend the record forever.
pub Coverage is Json { null_is_none = false }

pub table Status    | as_trait: Trait {
  active            | :active
  laid_off          | :laid_off
  retired           | :retired
  continuation      | :continuation
  not_through_a_job | :not_through_a_job
}

// How the holder stands with the employer or union behind a plan.
pub data Employment { status: Status, days: Flat<Span> }

pub table Headcount | as_trait: Trait {
  under_20          | :under_20
  from_20_to_99     | :from_20_to_99
  at_least_100      | :at_least_100
}

// How many people work for the employer behind a plan.
pub data EmployerSize { size: Headcount, days: Flat<Span> }

pub type Reason = age | disability | esrd  // `esrd` is kidney failure

// Why the holder has Medicare. Kidney failure needs its first day, to count its months from.
pub data Entitlement { reason: Reason, from: Date? = none, through: Date = last_day }
  where reason != :esrd or from is not none, "an `esrd` record needs its `from`",
    (from else first_day) <= through, "`through` is before `from`"

// As in any other record, `from` can't be null.
pub Entitlement is Json { null_is_none = false }

// The days of each record that gives this reason.
pub fn days_with(listed: [Entitlement], reason: Reason) -> List<Span> {
  claim every day: Date {
    spans.any_has(result, day) == recorded.has_reason(listed, reason, day)
  }

  listed.filter_map(it => {
    if it.reason == reason {
      Span { from: it.from else first_day, through: it.through }
    } else {
      none
    }
  })
}

pub table Kinship | as_trait: Trait {
  spouse          | :spouse
  child           | :child
  stepchild       | :stepchild
  other_dependent | :other_dependent
}

// Says that `person` is the spouse, child, stepchild or other dependent of `of`.
pub data Relationship { person: Name, kind: Kinship, of: Name, days: Flat<Span> }
  where person != of,
    "a person must be the spouse, child, stepchild or other_dependent of someone else"

pub Relationship is Json { kind as "is" }

pub type Arrangement = parents_together | joint_custody | sole_custody

// `household` is the custodial parent, and any other holder in that parent's home.
pub data Custody {
  child: Name,
  arrangement: Arrangement,
  household: List<Name> = [],
  days: Flat<Span>,
}
  where (arrangement == :sole_custody) == (household.size > 0),
    "sole_custody needs a `household`, and other arrangements have none"

// Who a court has made responsible for a child's coverage. An empty list says that it hasn't.
pub data CourtOrder { child: Name, responsible: List<Name>, days: Flat<Span> }

pub type Mistake =
  | repeated_person(Name)
  | repeated_plan(Name)
  | unknown_person(Name)
  | covered_before_birth(plan: Name, member: Name, from: Date, born: Date)
  | held_before_birth(plan: Name, holder: Name, since: Date, born: Date)
  | esrd_before_birth(plan: Name, holder: Name, from: Date, born: Date)
  | shared_medicare(plan: Name, member: Name)
  | second_medicare(plan: Name, holder: Name)
  | age_without_birth(plan: Name, member: Name)
  | aged_out_before_start(plan: Name, member: Name, from: Date, limit: Date)
  | responsible_for_self(child: Name)
  | alone_in_household(child: Name)
  | stepparent_left_out(child: Name, stepparent: Name, spouse: Name, from: Date?)

pub Mistake is Shown {
  fn text(self) -> Text {
    match self {
      :repeated_person(name) => "\"{name}\" is listed twice in `people`"
      :repeated_plan(name) => "\"{name}\" is listed twice in `plans`"
      :unknown_person(name) => "\"{name}\" isn't listed in `people`"
      :covered_before_birth(plan, member, from, born) =>
        "\"{plan}\" covers \"{member}\" from {from}, before their birth on {born}"
      :held_before_birth(plan, holder, since, born) =>
        "\"{plan}\" is held by \"{holder}\" since {since}, before their birth on {born}"
      :esrd_before_birth(plan, holder, from, born) =>
        "\"{plan}\" has `esrd` for \"{holder}\" from {from}, before their birth on {born}"
      :shared_medicare(plan, member) =>
        "\"{plan}\" covers \"{member}\", but a Medicare plan covers only its holder"
      :second_medicare(plan, holder) =>
        "\"{plan}\" is a second Medicare plan for \"{holder}\", and nobody holds two"
      :age_without_birth(plan, member) =>
        "\"{plan}\" covers \"{member}\" with an `until_age`, which needs their `born` in `people`"
      :aged_out_before_start(plan, member, from, limit) =>
        "\"{plan}\" covers \"{member}\" from {from}, but its `until_age` ends that on {limit}"
      :responsible_for_self(child) =>
        "a court order for \"{child}\" has that child in `responsible`"
      :alone_in_household(child) => "a `household` of \"{child}\" has nobody but that child"
      :stepparent_left_out(
        child, stepparent, spouse, from,
      ) => "a `household` of \"{child}\" leaves out their stepparent \"{stepparent}\", "
        + "who holds a plan and is married to \"{spouse}\""
        + if from is some(day) { " as of {day}" } else { "" }
    }
  }
}

// An unknown field is refused, since skipping a misspelled `through` would extend a record forever.
pub fn read(source: [u8]) -> Records fails json.Error { json.decode_strict<Records>(source) }

pub spec fn have_different_names(plans: [Plan]) -> Bool {
  every j in 0..plans.size {
    every i in 0..j { plans[i].name != plans[j].name }
  }
}

pub spec fn Records.mentions(self, name: Name) -> Bool {
  (any plan in @plans {
    plan.holder == name or any coverage in plan.covers { coverage.member == name }
  })
    or (any link in @relationships { link.person == name or link.of == name })
    or (any custody in @custody { custody.child == name or custody.household.has(name) })
    or any order in @court_orders { order.child == name or order.responsible.has(name) }
}

pub spec fn Records.has_sound_names(self) -> Bool {
  have_different_names(@plans)
    and @people.all_distinct(person => person.name)
    and every name: Name {
      if @mentions(name) {
        any person in @people { person.name == name }
      }
    }
}

pub spec fn Records.covers_nobody_before_birth(self) -> Bool {
  every plan in @plans {
    every coverage in plan.covers {
      every person in @people {
        if person.name == coverage.member and person.born is some(born) { born <= coverage.from }
      }
    }
  }
}

pub spec fn Records.has_nobody_join_before_birth(self) -> Bool {
  every plan in @plans {
    every person in @people {
      if person.name == plan.holder
          and person.born is some(born)
          and plan.held_since is some(joined) {
        born <= joined
      }
    }
  }
}

pub spec fn Records.has_no_esrd_before_birth(self) -> Bool {
  every plan in @plans {
    every person in @people {
      if person.name == plan.holder and person.born is some(born) {
        every record in plan.entitlement {
          if record.reason == :esrd and record.from is some(from) { born <= from }
        }
      }
    }
  }
}

pub spec fn Records.has_sound_age_limits(self) -> Bool {
  every plan in @plans {
    every coverage in plan.covers { recorded.has_sound_limit(@people, coverage) }
  }
}

// Whether a Medicare plan is always the member's own, and their only one.
pub spec fn Records.has_sound_medicare(self) -> Bool {
  every at, plan in @plans {
    if plan.kind == :medicare {
      (every coverage in plan.covers { coverage.member == plan.holder })
        and every other in @plans[..at] { other.kind != :medicare or other.holder != plan.holder }
    }
  }
}

pub spec fn Records.has_no_child_in_own_care(self) -> Bool {
  (every order in @court_orders {
    every person in order.responsible { person != order.child }
  })
    and every custody in @custody {
      if custody.arrangement == :sole_custody {
        any person in custody.household { person != custody.child }
      }
    }
}

pub spec fn Records.leaves_out_no_stepparent(self) -> Bool {
  opaque
  every custody in @custody {
    every holder: Name {
      every day: Date {
        not recorded.leaves_out_stepparent(custody, self, holder, day)
      }
    }
  }
}

// Fails unless each name stands for exactly one person or plan.
pub fn Records.check_names(self) fails Mistake {
  claim succeeds == @has_sound_names()

  people = @people.map(person => person.name)
  if first_repeated(people) is some(name) { fail Mistake.repeated_person(name) }
  if first_repeated(@plans.map(plan => plan.name)) is some(name) {
    fail Mistake.repeated_plan(name)
  }

  for name in @people_mentioned() {
    if not people.has(name) { fail Mistake.unknown_person(name) }
  }
}

fn first_repeated(listed: [Name]) -> Name? {
  claim (result is none) == listed.all_distinct(name => name)

  for at, name in listed {
    if listed[..at].has(name) { return name }
  }

  none
}

fn Records.people_mentioned(self) -> List<Name> {
  claim every name: Name { result.has(name) == @mentions(name) }

  in_plans = @plans.flat_map(plan => followed_by(plan.holder, plan.covers.map(it => it.member)))
  in_links = @relationships.flat_map(link => followed_by(link.person, [link.of]))
  in_custody = @custody.flat_map(custody => followed_by(custody.child, custody.household))
  in_orders = @court_orders.flat_map(order => followed_by(order.child, order.responsible))
  in_plans + in_links + in_custody + in_orders
}

fn followed_by(first: Name, others: [Name]) -> List<Name> {
  claim every name: Name { result.has(name) == (name == first or others.has(name)) }

  [first] + others
}

// Fails if a plan covers someone, or is held by them, from before they were born, which would make
// it seem the older. Kidney failure from before then would end the thirty months too soon.
pub fn Records.check_births(self) fails Mistake {
  claim succeeds
    == (@covers_nobody_before_birth()
      and @has_nobody_join_before_birth()
      and @has_no_esrd_before_birth())

  for person in @people {
    born = person.born else continue
    for plan in @plans {
      if plan.covers.first_where(it => it.member == person.name and it.from < born) is some(early) {
        fail Mistake.covered_before_birth(plan.name, person.name, early.from, born)
      }

      if plan.holder != person.name { continue }
      if plan.held_since is some(joined) and joined < born {
        fail Mistake.held_before_birth(plan.name, person.name, joined, born)
      }

      for record in plan.entitlement {
        if record.reason == :esrd and record.from is some(from) and from < born {
          fail Mistake.esrd_before_birth(plan.name, person.name, from, born)
        }
      }
    }
  }
}

// Fails if a Medicare plan covers anyone but its holder, or someone holds two, on whatever dates.
pub fn Records.check_medicare(self) fails Mistake {
  claim succeeds == @has_sound_medicare()

  for at, plan in @plans {
    if plan.kind != :medicare { continue }
    if plan.covers.first_where(it => it.member != plan.holder) is some(other) {
      fail Mistake.shared_medicare(plan.name, other.member)
    }

    if @plans[..at].any(it => it.kind == :medicare and it.holder == plan.holder) {
      fail Mistake.second_medicare(plan.name, plan.holder)
    }
  }
}

// Fails if a child's name stands where a parent's should, on whatever dates.
pub fn Records.check_children(self) fails Mistake {
  claim succeeds == @has_no_child_in_own_care()

  for order in @court_orders {
    if order.responsible.has(order.child) { fail Mistake.responsible_for_self(order.child) }
  }

  for custody in @custody {
    if custody.arrangement == :sole_custody and custody.household.all(it => it == custody.child) {
      fail Mistake.alone_in_household(custody.child)
    }
  }
}
