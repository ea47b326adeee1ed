// Why a timeline is right on every day, though it works out only a few.
part of timelines

proof fn one_days_profiles_belong_together(
  active: [Profile],
  supplied: Records,
  member: Name,
  day: Date,
) {
  require recorded.are_the_profiles(active, supplied, member, day)
  require soundness.have_different_names(supplied.plans),
    supplied.people.all_distinct(person => person.name)
  claim orders.belong_together(active)

  spec plans = recorded.covering(supplied, member, day)
  prove every i, one in active {
    every j, other in active { meaning.know_the_same(one, other) }
  } by {
    prove recorded.describes(one, supplied, plans[i], member, day)
    prove recorded.describes(other, supplied, plans[j], member, day)
    shared_facts_are_known_to_both(supplied, member, day, one, other.holder)
    shared_facts_are_known_to_both(supplied, member, day, other, one.holder)
  }
}

proof fn shared_facts_are_known_to_both(
  supplied: Records,
  member: Name,
  day: Date,
  one: Profile,
  other: Name,
) {
  require recorded.is_known_as(one.custody, supplied, :custody(member), one.holder, day)
  require recorded.is_known_as(one.court_order, supplied, :court_order(member), one.holder, day)
  claim one.custody is none
    or not recorded.is_known_as(none, supplied, :custody(member), other, day)
  claim one.court_order is none
    or not recorded.is_known_as(none, supplied, :court_order(member), other, day)
}

proof fn stays_known(
  from: Date,
  day: Date,
  supplied: Records,
  fact: Fact,
  holder: Name,
  known: Trait?,
) {
  require recorded.say_the_same(supplied, from, day)
  claim recorded.is_known_as(known, supplied, fact, holder, from)
    == recorded.is_known_as(known, supplied, fact, holder, day)

  prove every it: Assertion {
    if it.day == day {
      recorded.says(supplied, it) == recorded.says(supplied, Assertion { ..it, day: from })
    }
  }
}

spec fn is_steady(supplied: Records, from: Date, through: Date) -> Bool {
  from <= through and every day: Date {
    if from <= day and day <= through { recorded.say_the_same(supplied, from, day) }
  }
}

proof fn stays_the_day_of_joining(from: Date, day: Date, plan: Plan, known: Date?) {
  require from <= day, recorded.is_day_of_joining(known, plan, from)
  require every it: Date {
    every person: Name {
      if from <= it and it <= day {
        recorded.is_active(plan, person, it) == recorded.is_active(plan, person, from)
      }
    }
  }

  claim recorded.is_day_of_joining(known, plan, day)

  prove every joined: Date {
    recorded.precedes_all_coverage(joined, plan, from)
      == recorded.precedes_all_coverage(joined, plan, day)
  }
}

proof fn stays_described(
  from: Date,
  day: Date,
  profile: Profile,
  supplied: Records,
  plan: Plan,
  member: Name,
) {
  require is_steady(supplied, from, day), supplied.plans.has(plan)
  require recorded.describes(profile, supplied, plan, member, from)
  claim recorded.describes(profile, supplied, plan, member, day)

  spec holder = plan.holder
  stays_known(from, day, supplied, :relationship(member, holder), holder, profile.relationship)
  stays_known(from, day, supplied, :employment(plan.name), holder, profile.employment)
  stays_known(from, day, supplied, :custody(member), holder, profile.custody)
  stays_known(from, day, supplied, :court_order(member), holder, profile.court_order)
  stays_known(from, day, supplied, :employer_size(plan.name), holder, profile.employer_size)
  stays_known(from, day, supplied, :entitlement(holder), holder, profile.kind)
  stays_known(from, day, supplied, :entitlement(holder), holder, none)

  stays_the_day_of_joining(from, day, plan, profile.held_since)
}

// An order stays right for as long as the records say the same.
proof fn stays_right(
  from: Date,
  day: Date,
  order: Order,
  supplied: Records,
  rules: [Rule],
  member: Name,
) {
  require is_steady(supplied, from, day), is_right_on(from, order, supplied, rules, member)
  claim is_right_on(day, order, supplied, rules, member)

  spec plans = recorded.covering(supplied, member, from)

  // This step spares the prover a long search.
  prove every plan in supplied.plans {
    recorded.is_active(plan, member, day) == recorded.is_active(plan, member, from)
  }

  prove recorded.covering(supplied, member, day) == plans
  prove every active: List<Profile> {
    if recorded.are_the_profiles(active, supplied, member, from) {
      recorded.are_the_profiles(active, supplied, member, day)
    }
  } by {
    prove every at, plan in plans {
      recorded.describes(active[at], supplied, plan, member, day)
    } by {
      stays_described(from, day, active[at], supplied, plan, member)
    }
  }
}

spec fn is_whole(order: Order) -> Bool {
  orders.is_called_for(order.outcome, order.plans, order.pairs) and every j in 0..order.plans.size {
    every i in 0..j {
      any pair in order.pairs { pair.left == order.plans[i] and pair.right == order.plans[j] }
    }
  }
}

proof fn ranks_every_pair(period: Period, supplied: Records, rules: [Rule], member: Name) {
  require is_right_throughout(period, supplied, rules, member)
  claim is_whole(period.order)

  prove every active: List<Profile> {
    if orders.follows_the_rules(period.order, rules, member, active) { is_whole(period.order) }
  }
}

proof fn completes_alike(one: Order, other: Order) {
  require is_whole(one), is_whole(other), rank_alike(one, other)
  claim if one.outcome is :completed(_) { one.outcome == other.outcome }

  prove orders.links_of(one.pairs) == orders.links_of(other.pairs)

  if one.outcome is :completed(line) {
    if other.outcome is :open(questions) { prove orders.is_needed(other.pairs, questions[0]) }
    if other.outcome is :completed(other_line) {
      orders.only_one_line_obeys(line, other_line, other.plans, other.pairs)
    }
  }
}
