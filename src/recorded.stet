// What a family's records say about one day. Only claims use this, to say what the code has to
// find in them. It deliberately shares no logic with that code.
import time { Date }
import ./names { Name }
import ./profiles { Fact, Profile }
import ./records {
  CourtOrder, Coverage, Custody, EmployerSize, Employment, Entitlement, Person, Plan, Reason,
  Records, Relationship,
}
import ./spans { Span }
import ./traits { Trait }

// Whether the day is after the calendar month in which someone who was born then reaches that age.
pub spec fn is_past_age(age: Int, born: Date, day: Date) -> Bool {
  day.year > born.year + age or (day.year == born.year + age and day.month > born.month)
}

// Whether the day is after the month in which the record's member reaches its `until_age`.
pub spec fn has_aged_out(people: [Person], coverage: Coverage, day: Date) -> Bool {
  coverage.until_age is some(age) and any person in people {
    person.name == coverage.member and person.born is some(born) and is_past_age(age, born, day)
  }
}

// Whether any `until_age` has a birth to count from, and leaves the record its first day.
pub spec fn has_sound_limit(people: [Person], coverage: Coverage) -> Bool {
  has_birth = any person in people { person.name == coverage.member and person.born is not none }
  coverage.until_age is none or (has_birth and not has_aged_out(people, coverage, coverage.from))
}

// Whether `dated` says by its dates alone just what `given` does by its dates and its age limit.
pub spec fn writes_out_coverage(dated: Coverage, given: Coverage, people: [Person]) -> Bool {
  dated.member == given.member
    and dated.from == given.from
    and dated.until_age is none
    and every day: Date {
      (dated.through < day) == (given.through < day or has_aged_out(people, given, day))
    }
}

pub spec fn writes_out_plan(dated: Plan, given: Plan, people: [Person]) -> Bool {
  dated == Plan { ..given, covers: dated.covers }
    and dated.covers.size == given.covers.size
    and every at, coverage in given.covers {
      writes_out_coverage(dated.covers[at], coverage, people)
    }
}

// Whether `dated` is `given` with each age limit written out, and nothing else changed. The rest of
// this file is about such records, which are all that a Family holds.
pub spec fn writes_out(dated: Records, given: Records) -> Bool {
  dated == Records { ..given, plans: dated.plans }
    and dated.plans.size == given.plans.size
    and every at, plan in given.plans { writes_out_plan(dated.plans[at], plan, given.people) }
}

// Whether the plan has a record of covering the member on that day.
pub spec fn is_active(plan: Plan, member: Name, day: Date) -> Bool {
  any coverage in plan.covers {
    coverage.member == member and not (day < coverage.from) and not (coverage.through < day)
  }
}

// Whether the plan covers the person from `start` through `day`, and didn't on the day before.
pub spec fn is_start_of_coverage(start: Date, plan: Plan, person: Name, day: Date) -> Bool {
  start <= day
    and (every other: Date {
      if start <= other and other <= day { is_active(plan, person, other) }
    })
    and if spans.day_before(start) is some(before) { not is_active(plan, person, before) }
}

// Whether nobody's unbroken coverage on that day began before `joined`.
pub spec fn precedes_all_coverage(joined: Date, plan: Plan, day: Date) -> Bool {
  opaque
  every person: Name {
    every start: Date {
      if is_start_of_coverage(start, plan, person, day) { joined <= start }
    }
  }
}

// Whether the plan's coverage on that day is older than its `held_since` allows.
pub spec fn belies_held_since(plan: Plan, day: Date) -> Bool {
  plan.held_since is some(joined) and not precedes_all_coverage(joined, plan, day)
}

// The day of joining is the plan's `held_since`, or else the start of its holder's own coverage.
// It's none if there's neither, or if anyone's coverage is older.
pub spec fn is_day_of_joining(known: Date?, plan: Plan, day: Date) -> Bool {
  opaque
  if plan.held_since is some(given) { return known == if_believable(given, plan, day) }
  if not is_active(plan, plan.holder, day) { return known is none }
  any start: Date {
    is_start_of_coverage(start, plan, plan.holder, day) and known == if_believable(start, plan, day)
  }
}

pub spec fn if_believable(joined: Date, plan: Plan, day: Date) -> Date? {
  if precedes_all_coverage(joined, plan, day) { joined } else { none }
}

// Whether a record gives this reason for Medicare on that day.
pub spec fn has_reason(listed: [Entitlement], reason: Reason, day: Date) -> Bool {
  any record in listed {
    record.reason == reason
      and not (record.from is some(from) and day < from)
      and not (record.through < day)
  }
}

// Whether Medicare by age has begun, which it does with the month of the 65th birthday, or with the
// month before for someone who was born on a first.
pub spec fn is_of_medicare_age(born: Date, day: Date) -> Bool {
  months_past = (day.year - (born.year + 65)) * 12 + day.month - born.month
  months_past >= 0 or (months_past == -1 and born.day == 1)
}

pub spec fn has_reason_of_wrong_age(listed: [Entitlement], born: Date, day: Date) -> Bool {
  has_reason(listed, if is_of_medicare_age(born, day) { :disability } else { :age }, day)
}

// Whether the plan covers its holder on that day for a reason that their recorded birth rules out.
pub spec fn belies_reason(plan: Plan, people: [Person], day: Date) -> Bool {
  opaque
  is_active(plan, plan.holder, day) and any person in people {
    person.name == plan.holder
      and person.born is some(born)
      and has_reason_of_wrong_age(plan.entitlement, born, day)
  }
}

// Whether kidney failure is recorded from `start` through `day`, and wasn't on the day before.
pub spec fn is_start_of_kidney_failure(start: Date, listed: [Entitlement], day: Date) -> Bool {
  start <= day
    and (every other: Date {
      if start <= other and other <= day { has_reason(listed, :esrd, other) }
    })
    and if spans.day_before(start) is some(before) { not has_reason(listed, :esrd, before) }
}

// Which calendar month the day is in, if the month of `start` is the first.
pub spec fn month_of_run(start: Date, day: Date) -> Int {
  (day.year - start.year) * 12 + day.month - start.month + 1
}

pub spec fn is_early_kidney_failure(listed: [Entitlement], day: Date) -> Bool {
  opaque
  any start: Date {
    is_start_of_kidney_failure(start, listed, day) and month_of_run(start, day) <= 30
  }
}

pub spec fn is_late_kidney_failure(listed: [Entitlement], day: Date) -> Bool {
  opaque
  any start: Date {
    is_start_of_kidney_failure(start, listed, day) and month_of_run(start, day) > 30
  }
}

// That on this day, a fact gives this trait to any plan of this holder.
pub data Assertion { fact: Fact, day: Date, holder: Name, gives: Trait }

pub spec fn is_about(it: Assertion, fact: Fact, days: Span) -> Bool {
  it.fact == fact and not (it.day < days.from) and not (days.through < it.day)
}

pub spec fn job_says(plan: Name, job: Employment, it: Assertion) -> Bool {
  is_about(it, :employment(plan), job.days.value) and it.gives == job.status.as_trait
}

pub spec fn size_says(plan: Name, employer: EmployerSize, it: Assertion) -> Bool {
  is_about(it, :employer_size(plan), employer.days.value) and it.gives == employer.size.as_trait
}

pub spec fn entitlement_says(plan: Plan, it: Assertion) -> Bool {
  it.fact == :entitlement(plan.holder) and match it.gives {
    :medicare_age => has_reason(plan.entitlement, :age, it.day)
    :medicare_disability => has_reason(plan.entitlement, :disability, it.day)
    :medicare_early_esrd => is_early_kidney_failure(plan.entitlement, it.day)
    :medicare_late_esrd => is_late_kidney_failure(plan.entitlement, it.day)
    else => false
  }
}

pub spec fn plan_says(plan: Plan, it: Assertion) -> Bool {
  (any job in plan.employment { job_says(plan.name, job, it) })
    or entitlement_says(plan, it)
    or any employer in plan.employer_size { size_says(plan.name, employer, it) }
}

// Only a marriage holds in both directions.
pub spec fn link_says(link: Relationship, it: Assertion) -> Bool {
  is_forward = is_about(it, :relationship(link.person, link.of), link.days.value)
  is_backward = is_about(it, :relationship(link.of, link.person), link.days.value)
  it.gives == link.kind.as_trait and (is_forward or (is_backward and link.kind == :spouse))
}

// Whether a record says that on this day, `person` is this to `of`, whatever other records say.
pub spec fn is_recorded_as(
  links: [Relationship],
  person: Name,
  gives: Trait,
  of: Name,
  day: Date,
) -> Bool {
  any link in links {
    link_says(link, Assertion { fact: :relationship(person, of), day, holder: of, gives })
  }
}

// Whether the record would make this holder's plans noncustodial on that day, though they're the
// child's stepparent and are married into the household.
pub spec fn leaves_out_stepparent(
  custody: Custody,
  supplied: Records,
  holder: Name,
  day: Date,
) -> Bool {
  custody.days.value.has(day)
    and not custody.household.has(holder)
    and (any plan in supplied.plans { plan.holder == holder })
    and is_recorded_as(supplied.relationships, custody.child, :stepchild, holder, day)
    and any spouse in custody.household {
      is_recorded_as(supplied.relationships, holder, :spouse, spouse, day)
    }
}

pub spec fn custody_says(custody: Custody, it: Assertion) -> Bool {
  is_about(it, :custody(custody.child), custody.days.value) and match it.gives {
    :parents_together => custody.arrangement == :parents_together
    :joint_custody => custody.arrangement == :joint_custody
    :custodial => custody.arrangement == :sole_custody and custody.household.has(it.holder)
    :noncustodial => custody.arrangement == :sole_custody and not custody.household.has(it.holder)
    else => false
  }
}

pub spec fn court_says(order: CourtOrder, it: Assertion) -> Bool {
  is_about(it, :court_order(order.child), order.days.value) and match it.gives {
    :no_court_order => order.responsible.size == 0
    :responsible => order.responsible.has(it.holder)
    :not_responsible => order.responsible.size > 0 and not order.responsible.has(it.holder)
    else => false
  }
}

pub spec fn says(supplied: Records, it: Assertion) -> Bool {
  (any plan in supplied.plans { plan_says(plan, it) })
    or (any link in supplied.relationships { link_says(link, it) })
    or (any custody in supplied.custody { custody_says(custody, it) })
    or any order in supplied.court_orders { court_says(order, it) }
}

// Whether what one of that day's records says of the fact can't be true along with another record.
pub spec fn is_disputed(supplied: Records, fact: Fact, day: Date) -> Bool {
  any one: Assertion {
    one.fact == fact
      and one.day == day
      and says(supplied, one)
      and any other: Assertion { are_at_odds(one, other) and says(supplied, other) }
  }
}

pub spec fn are_at_odds(one: Assertion, other: Assertion) -> Bool {
  are_different_answers = one.fact == other.fact and one.gives != other.gives
  are_impossible_relatives = one.fact is :relationship(member, holder)
    and other.fact == :relationship(holder, member)
    and not can_be_mutual(one.gives, other.gives)
  one.day == other.day
    and one.holder == other.holder
    and (are_different_answers or are_impossible_relatives)
}

// Whether someone can be this to a person who is that to them.
pub spec fn can_be_mutual(one: Trait, other: Trait) -> Bool {
  match (one, other) {
    (:spouse, :spouse) => true
    (:spouse, _) | (_, :spouse) => false
    (:child | :stepchild, :child | :stepchild) => false
    else => true
  }
}

// Whether records of another sort show that what's recorded of the fact can't be true on that day.
pub spec fn is_ruled_out(supplied: Records, fact: Fact, day: Date) -> Bool {
  any plan in supplied.plans { plan_rules_out(plan, supplied.people, fact, day) }
}

pub spec fn plan_rules_out(plan: Plan, people: [Person], fact: Fact, day: Date) -> Bool {
  (fact == :held_since(plan.name) and belies_held_since(plan, day))
    or (fact == :entitlement(plan.holder) and belies_reason(plan, people, day))
}

pub spec fn is_contradicted(supplied: Records, fact: Fact, day: Date) -> Bool {
  is_disputed(supplied, fact, day) or is_ruled_out(supplied, fact, day)
}

// A trait is known if a record says so and none contradicts it, and otherwise it's none.
pub spec fn is_known_as(
  known: Trait?,
  supplied: Records,
  fact: Fact,
  holder: Name,
  day: Date,
) -> Bool {
  if is_contradicted(supplied, fact, day) { return known is none }
  match known {
    some(gives) => says(supplied, Assertion { fact, day, holder, gives })
    none => every gives: Trait { not says(supplied, Assertion { fact, day, holder, gives }) }
  }
}

// Nobody is known to be married to a person who isn't known to be married to them, or to be the
// child of their own child.
pub proof fn known_relationships_fit_together(
  supplied: Records,
  one: Name,
  other: Name,
  day: Date,
  forward: Trait?,
  backward: Trait?,
) {
  require is_known_as(forward, supplied, :relationship(one, other), other, day)
  require is_known_as(backward, supplied, :relationship(other, one), one, day)
  claim (forward == :spouse) == (backward == :spouse)
  claim not (forward is some(:child | :stepchild) and backward is some(:child | :stepchild))

  // The same argument covers both directions.
  a_known_trait_binds_its_converse(supplied, one, other, day, forward, backward)
  a_known_trait_binds_its_converse(supplied, other, one, day, backward, forward)
}

proof fn a_known_trait_binds_its_converse(
  supplied: Records,
  one: Name,
  other: Name,
  day: Date,
  forward: Trait?,
  backward: Trait?,
) {
  require is_known_as(forward, supplied, :relationship(one, other), other, day)
  require is_known_as(backward, supplied, :relationship(other, one), one, day)
  claim if forward is some(gives) {
    if backward is some(converse) { can_be_mutual(gives, converse) } else { gives != :spouse }
  }

  if forward is some(gives) {
    prove every it: Assertion {
      if it.fact == :relationship(other, one) and it.day == day and says(supplied, it) {
        can_be_mutual(gives, it.gives)
      }
    } by {
      // A relationship's record says the same whoever holds the plan.
      prove says(supplied, Assertion { ..it, holder: other })
    }
  }
}

// Whether the profile has exactly what the records say of the plan, for that member on that day.
pub spec fn describes(
  profile: Profile,
  supplied: Records,
  plan: Plan,
  member: Name,
  day: Date,
) -> Bool {
  holder = plan.holder
  has_coordination = match profile.coordination {
    some(:coordinates) => plan.coordinates == true
    some(:does_not_coordinate) => plan.coordinates == false
    some(_) => false
    none => plan.coordinates is none
  }

  has_kind = match (plan.kind, profile.kind) {
    (:private, found) => found == :private
    (:medicaid, found) => found == :medicaid
    (:medicare, :medicare) => is_known_as(none, supplied, :entitlement(holder), holder, day)
    (:medicare, found) => is_known_as(found, supplied, :entitlement(holder), holder, day)
  }

  has_relationship = if member == holder {
    profile.relationship == :holder
  } else {
    is_known_as(profile.relationship, supplied, :relationship(member, holder), holder, day)
  }

  profile.plan == plan.name
    and profile.holder == holder
    and is_start_of_coverage(profile.covered_since, plan, member, day)
    and has_kind
    and is_day_of_joining(profile.held_since, plan, day)
    and has_coordination
    and has_relationship
    and is_known_as(profile.employment, supplied, :employment(plan.name), holder, day)
    and is_known_as(profile.custody, supplied, :custody(member), holder, day)
    and is_known_as(profile.court_order, supplied, :court_order(member), holder, day)
    and is_known_as(profile.employer_size, supplied, :employer_size(plan.name), holder, day)
    and any person in supplied.people {
      person.name == holder and person.born == profile.holder_born
    }
}

// The plans that cover the member on that day, in the order in which they're listed.
pub spec fn covering(supplied: Records, member: Name, day: Date) -> [Plan] {
  supplied.plans.filter(plan => is_active(plan, member, day))
}

// Whether these are the profiles of those plans.
pub spec fn are_the_profiles(
  active: [Profile],
  supplied: Records,
  member: Name,
  day: Date,
) -> Bool {
  plans = covering(supplied, member, day)
  active.size == plans.size
    and every at, plan in plans { describes(active[at], supplied, plan, member, day) }
}

// Whether the records say of one day just what they say of the other.
pub spec fn say_the_same(supplied: Records, one: Date, other: Date) -> Bool {
  opaque
  (every it: Assertion {
    if it.day == one {
      says(supplied, it) == says(supplied, Assertion { ..it, day: other })
    }
  })
    and (every fact: Fact {
      is_ruled_out(supplied, fact, one) == is_ruled_out(supplied, fact, other)
    })
    and every plan in supplied.plans {
      every person: Name {
        is_active(plan, person, one) == is_active(plan, person, other)
      }
    }
}
