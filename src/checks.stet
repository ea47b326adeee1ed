// Every check of a family's records against each other. None depends on the dates asked about.
import ./age_limits
import ./mistakes { Mistake }
import ./names { Name }
import ./records { Coverage, Records }
import ./soundness
import ./spans { first_day }
import ./stepparents { Omission }

// Only the first mistake is named, so the order of these checks decides the message.
pub fn check_all(supplied: Records) fails Mistake {
  claim succeeds == soundness.is_sound(supplied)

  check_names(supplied)
  check_nothing_precedes_birth(supplied)
  check_medicare_holders(supplied)
  check_age_limits(supplied)
  check_no_child_is_in_own_care(supplied)
  check_no_stepparent_is_left_out(supplied)
}

// Fails unless each name stands for exactly one person or plan.
fn check_names(supplied: Records) fails Mistake {
  claim succeeds == soundness.has_sound_names(supplied)

  people = supplied.people.map(person => person.name)
  if first_repeated(people) is some(name) { fail Mistake.repeated_person(name) }
  if first_repeated(supplied.plans.map(plan => plan.name)) is some(name) {
    fail Mistake.repeated_plan(name)
  }

  for name in people_mentioned(supplied) {
    if not people.has(name) { fail Mistake.unknown_person(name) }
  }
}

fn first_repeated(listed: [Name]) -> Name? {
  claim (result is none) == listed.all_distinct(name => name)

  for at, name in listed {
    if listed[..at].has(name) { return name }
  }

  none
}

fn people_mentioned(supplied: Records) -> List<Name> {
  claim every name: Name { result.has(name) == soundness.mentions(supplied, name) }

  in_plans =
    supplied.plans.flat_map(plan => followed_by(plan.holder, plan.covers.map(it => it.member)))
  in_links = supplied.relationships.flat_map(link => followed_by(link.person, [link.of]))
  in_custody = supplied.custody.flat_map(custody => followed_by(custody.child, custody.household))
  in_orders = supplied.court_orders.flat_map(order => followed_by(order.child, order.responsible))
  in_plans + in_links + in_custody + in_orders
}

fn followed_by(first: Name, others: [Name]) -> List<Name> {
  claim every name: Name { result.has(name) == (name == first or others.has(name)) }

  [first] + others
}

// Fails if a plan covers someone, or is held by them, from before they were born, which would make
// it seem the older. Kidney failure from before then would end the thirty months too soon.
fn check_nothing_precedes_birth(supplied: Records) fails Mistake {
  claim succeeds
    == (soundness.covers_nobody_before_birth(supplied)
      and soundness.has_nobody_join_before_birth(supplied)
      and soundness.has_no_esrd_before_birth(supplied))

  for person in supplied.people {
    born = person.born else continue
    for plan in supplied.plans {
      if plan.covers.first_where(it => it.member == person.name and it.from < born) is some(early) {
        fail Mistake.covered_before_birth(plan.name, person.name, early.from, born)
      }

      if plan.holder != person.name { continue }
      if plan.held_since is some(joined) and joined < born {
        fail Mistake.held_before_birth(plan.name, person.name, joined, born)
      }

      for record in plan.entitlement {
        if record.reason == :esrd and record.from is some(from) and from < born {
          fail Mistake.esrd_before_birth(plan.name, person.name, from, born)
        }
      }
    }
  }
}

// Fails if a Medicare plan covers anyone but its holder, or someone holds two, on whatever dates.
fn check_medicare_holders(supplied: Records) fails Mistake {
  claim succeeds == soundness.has_sound_medicare(supplied)

  for at, plan in supplied.plans {
    if plan.kind != :medicare { continue }
    if plan.covers.first_where(it => it.member != plan.holder) is some(other) {
      fail Mistake.shared_medicare(plan.name, other.member)
    }

    if supplied.plans[..at].any(it => it.kind == :medicare and it.holder == plan.holder) {
      fail Mistake.second_medicare(plan.name, plan.holder)
    }
  }
}

// Fails if an `until_age` has no birth date to count from, or would leave its record no days.
fn check_age_limits(supplied: Records) fails Mistake {
  proved require supplied.people.all_distinct(person => person.name)
  claim succeeds == soundness.has_sound_age_limits(supplied)

  for plan in supplied.plans {
    for coverage in plan.covers {
      Coverage { member, from, .. } = coverage
      limit = age_limits.last_day_allowed(coverage, supplied.people)
        else fail Mistake.age_without_birth(plan.name, member)
      if limit < from {
        fail Mistake.aged_out_before_start(plan.name, member, from, limit)
      }
    }
  }
}

// Fails if a court order makes a child responsible for themselves, or a household has only them.
fn check_no_child_is_in_own_care(supplied: Records) fails Mistake {
  claim succeeds == soundness.has_no_child_in_own_care(supplied)

  for order in supplied.court_orders {
    if order.responsible.has(order.child) { fail Mistake.responsible_for_self(order.child) }
  }

  for custody in supplied.custody {
    if custody.arrangement == :sole_custody and custody.household.all(it => it == custody.child) {
      fail Mistake.alone_in_household(custody.child)
    }
  }
}

// A stepparent who holds a plan and is married into a custodial household belongs in it. If they
// were left out, their plan would count as noncustodial, and the other parent's would pay too soon.
fn check_no_stepparent_is_left_out(supplied: Records) fails Mistake {
  claim succeeds == soundness.leaves_out_no_stepparent(supplied)

  Omission { child, stepparent, spouse, from } = stepparents.earliest_omission(supplied) else return
  fail Mistake.stepparent_left_out(
    child,
    stepparent,
    spouse,
    if from == first_day { none } else { from },
  )
}
