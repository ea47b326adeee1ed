// Finds a stepparent who holds a plan and is married into a custodial household, but is left out.
import time { Date }
import ./names { Name }
import ./recorded { is_recorded_as, leaves_out_stepparent }
import ./records { Custody, Records, Relationship }
import ./soundness
import ./spans { Span }

pub data Omission { child: Name, stepparent: Name, spouse: Name, from: Date }

pub fn earliest_omission(supplied: Records) -> Omission? {
  claim (result is none) == soundness.leaves_out_no_stepparent(supplied)

  supplied.custody.filter_map(custody => first_omission(custody, supplied)).min_by(it => it.from)
}

fn first_omission(custody: Custody, supplied: Records) -> Omission? {
  claim if result is some(it) {
    leaves_out_stepparent(custody, supplied, it.stepparent, it.from)
  }

  claim every holder: Name {
    every day: Date {
      if leaves_out_stepparent(custody, supplied, holder, day) {
        result is some(it) and it.from <= day
      }
    }
  }

  supplied.relationships
    .filter_map(link => omission_by(link, custody, supplied))
    .min_by(it => it.from)
}

// The first omission of the stepparent that this record gives the child, if it gives them one.
fn omission_by(link: Relationship, custody: Custody, supplied: Records) -> Omission? {
  if link.kind != :stepchild or link.person != custody.child { return none }
  days = try link.days.value.overlap(custody.days.value)
  stepparent = link.of
  if custody.household.has(stepparent) { return none }
  if not supplied.plans.any(plan => plan.holder == stepparent) { return none }

  found = custody.household.filter_map(spouse => {
    from = try first_day_married(supplied.relationships, stepparent, spouse, days)
    Omission { child: custody.child, stepparent, spouse, from }
  })

  found.min_by(it => it.from)
}

// The first of these days on which a record marries the two, from either side.
fn first_day_married(links: [Relationship], one: Name, other: Name, days: Span) -> Date? {
  claim if result is some(first) {
    days.has(first) and is_recorded_as(links, one, :spouse, other, first)
  }

  claim every day: Date {
    if days.has(day) and is_recorded_as(links, one, :spouse, other, day) {
      result is some(first) and first <= day
    }
  }

  starts = links.filter_map(link => {
    joins_them =
      (link.person == one and link.of == other) or (link.person == other and link.of == one)
    if link.kind == :spouse and joins_them { link.days.value.overlap(days)?.from } else { none }
  })

  starts.min_by(day => day)
}
