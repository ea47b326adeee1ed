// Why a timeline is right on every day, though it works out only a few.
part of timelines

proof fn one_days_profiles_belong_together(
  active: [Profile],
  supplied: Records,
  member: Name,
  day: Date,
) {
  require recorded.are_the_profiles(active, supplied, member, day)
  require records.have_different_names(supplied.plans),
    supplied.people.all_distinct(person => person.name)
  claim orders.belong_together(active)

  spec plans = recorded.covering(supplied, member, day)
  prove plans.all_distinct(plan => plan.name)
  prove every i, one in active {
    every j, other in active { meaning.know_the_same(one, other) }
  } by {
    prove recorded.describes(one, supplied, plans[i], member, day)
    prove recorded.describes(other, supplied, plans[j], member, day)
    shared_facts_are_known_to_both(supplied, member, day, one, other.holder)
    shared_facts_are_known_to_both(supplied, member, day, other, one.holder)
  }
}

proof fn shared_facts_are_known_to_both(
  supplied: Records,
  member: Name,
  day: Date,
  one: Profile,
  other: Name,
) {
  require recorded.is_known_as(one.custody, supplied, :custody(member), one.holder, day)
  require recorded.is_known_as(one.court_order, supplied, :court_order(member), one.holder, day)
  claim one.custody is none
    or not recorded.is_known_as(none, supplied, :custody(member), other, day)
  claim one.court_order is none
    or not recorded.is_known_as(none, supplied, :court_order(member), other, day)

  if one.custody is some(gives) {
    speaks_of_every_holder(
      supplied,
      Assertion { fact: :custody(member), day, holder: one.holder, gives },
      other,
    )
  }

  if one.court_order is some(gives) {
    speaks_of_every_holder(
      supplied,
      Assertion { fact: :court_order(member), day, holder: one.holder, gives },
      other,
    )
  }
}

// A record that gives a trait to one holder's plans gives some trait to any other's.
proof fn speaks_of_every_holder(supplied: Records, it: Assertion, holder: Name) {
  require recorded.says(supplied, it)
  claim any gives: Trait { recorded.says(supplied, Assertion { ..it, holder, gives }) }

  prove recorded.says(supplied, Assertion { ..it, holder })
    or recorded.says(supplied, Assertion { ..it, holder, gives: opposite(it.gives) })
}

spec fn opposite(it: Trait) -> Trait {
  match it {
    :custodial => :noncustodial
    :noncustodial => :custodial
    :responsible => :not_responsible
    :not_responsible => :responsible
    else => it
  }
}
