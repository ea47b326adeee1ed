// Why `doubts` lists exactly the facts whose answers could change what a rule says. For each one,
// the proof makes up a world in which the rule applies, and then spoils it by that fact alone.
part of pairs

// Whether an answer to the question could give a plan this trait, which the rule wouldn't accept.
spec fn is_raised_by(
  candidate: Trait,
  fact: Fact,
  rule: Rule,
  member: Name,
  first: Profile,
  second: Profile,
) -> Bool {
  (could_give(fact, member, first, candidate) and not rule.accepts_first(candidate))
    or (could_give(fact, member, second, candidate) and not rule.accepts_second(candidate))
}

spec fn could_give(fact: Fact, member: Name, profile: Profile, candidate: Trait) -> Bool {
  profile.could_have(candidate) and fact == profile.trait_fact(candidate.topic, member)
}

spec fn is_a_missing_date(fact: Fact, rule: Rule, first: Profile, second: Profile) -> Bool {
  rule.earlier is some(kind)
    and (first.missing_date(kind) == fact or second.missing_date(kind) == fact)
}

spec fn is_a_doubt(fact: Fact, rule: Rule, member: Name, first: Profile, second: Profile) -> Bool {
  is_a_missing_date(fact, rule, first, second)
    or any candidate in Trait.all { is_raised_by(candidate, fact, rule, member, first, second) }
}

spec fn holds_up(fact: Fact, rule: Rule, member: Name, first: Profile, second: Profile) -> Bool {
  could_put_first(rule, first, second) and is_a_doubt(fact, rule, member, first, second)
}

spec fn are_a_match(one: Trait, other: Trait, rule: Rule, first: Profile, second: Profile) -> Bool {
  first.could_have(one)
    and rule.accepts_first(one)
    and second.could_have(other)
    and rule.accepts_second(other)
    and go_together(one, other, first.holder == second.holder)
}

// Traits that the two plans could have, and that the rule would accept.
spec fn favorable_traits(
  topic: Topic,
  rule: Rule,
  first: Profile,
  second: Profile,
) -> (Trait, Trait) {
  opaque

  claim if could_match(rule, topic, first, second) {
    result.0.topic == topic
      and result.1.topic == topic
      and are_a_match(result.0, result.1, rule, first, second)
  }

  one = topic.traits().first_where(it => any other in topic.traits() {
    are_a_match(it, other, rule, first, second)
  }) else :holder

  (one, topic.traits().first_where(it => are_a_match(one, it, rule, first, second)) else :holder)
}

// A world in which the rule applies.
spec fn favorable_world(rule: Rule, first: Profile, second: Profile) -> World {
  opaque

  require know_the_same(first, second), could_put_first(rule, first, second)
  claim is_possible(result.first, result.second, first, second)
  claim puts_first(rule, result.first, result.second)

  coordination = favorable_traits(:coordination, rule, first, second)
  relationship = favorable_traits(:relationship, rule, first, second)
  employment = favorable_traits(:employment, rule, first, second)
  custody = favorable_traits(:custody, rule, first, second)
  court_order = favorable_traits(:court_order, rule, first, second)
  employer_size = favorable_traits(:employer_size, rule, first, second)
  plan_kind = favorable_traits(:kind, rule, first, second)
  one = Truth {
    holder: first.holder,
    coordination: coordination.0,
    relationship: relationship.0,
    employment: employment.0,
    custody: custody.0,
    court_order: court_order.0,
    employer_size: employer_size.0,
    kind: plan_kind.0,
    holder_born: first.holder_born else first_day,
    held_since: first.held_since else first_day,
    covered_since: first.covered_since,
  }

  other = Truth {
    holder: second.holder,
    coordination: coordination.1,
    relationship: relationship.1,
    employment: employment.1,
    custody: custody.1,
    court_order: court_order.1,
    employer_size: employer_size.1,
    kind: plan_kind.1,
    holder_born: second.holder_born
      else if first.holder == second.holder { first_day } else { last_day },
    held_since: second.held_since else last_day,
    covered_since: second.covered_since,
  }

  prove every topic: Topic { could_match(rule, topic, first, second) }
  prove every topic: Topic {
    trait_of(one, topic).topic == topic
      and trait_of(other, topic).topic == topic
      and are_a_match(trait_of(one, topic), trait_of(other, topic), rule, first, second)
  } by {
    cases topic
  }

  proof matches_are_possible(rule, first, second, one, other)
  prove every topic: Topic {
    rule.accepts_first(trait_of(one, topic)) and rule.accepts_second(trait_of(other, topic))
  }

  prove if rule.earlier is some(kind) { is_earlier(kind, one, other) }
  proof applies_by_topic(rule, first, second, one, other)
  World { first: one, second: other }
}

proof fn matches_are_possible(
  rule: Rule,
  first: Profile,
  second: Profile,
  one: Truth,
  other: Truth,
) {
  require every topic: Topic {
    trait_of(one, topic).topic == topic
      and trait_of(other, topic).topic == topic
      and are_a_match(trait_of(one, topic), trait_of(other, topic), rule, first, second)
  }

  require has_the_dates(one, first), has_the_dates(other, second)
  require one.holder != other.holder or one.holder_born == other.holder_born
  claim is_possible(one, other, first, second)

  // The same argument covers both plans.
  possible_traits_fill_in(one, first)
  possible_traits_fill_in(other, second)
}

spec fn has_the_dates(truth: Truth, known: Profile) -> Bool {
  truth.holder == known.holder
    and (known.holder_born is none or known.holder_born == truth.holder_born)
    and (known.held_since is none or known.held_since == truth.held_since)
    and known.covered_since == truth.covered_since
}

proof fn possible_traits_fill_in(truth: Truth, known: Profile) {
  require has_the_dates(truth, known)
  require every topic: Topic {
    trait_of(truth, topic).topic == topic and known.could_have(trait_of(truth, topic))
  }

  claim meaning.fills_in(truth, known)
}

proof fn applies_by_topic(rule: Rule, first: Profile, second: Profile, one: Truth, other: Truth) {
  require is_possible(one, other, first, second)
  claim puts_first(rule, one, other)
    == (not rule.across_medicare
      and (not rule.different_holders or first.holder != second.holder)
      and (if rule.earlier is some(kind) { is_earlier(kind, one, other) })
      and every topic: Topic {
        rule.accepts_first(trait_of(one, topic)) and rule.accepts_second(trait_of(other, topic))
      })

  prove every topic: Topic {
    trait_of(one, topic).topic == topic and trait_of(other, topic).topic == topic
  }
}

spec fn with_trait(truth: Truth, it: Trait) -> Truth {
  match it.topic {
    :coordination => Truth { ..truth, coordination: it }
    :relationship => Truth { ..truth, relationship: it }
    :employment => Truth { ..truth, employment: it }
    :custody => Truth { ..truth, custody: it }
    :court_order => Truth { ..truth, court_order: it }
    :employer_size => Truth { ..truth, employer_size: it }
    :kind => Truth { ..truth, kind: it }
  }
}

// The world after the first plan's unknown trait turns out otherwise. The same answer may give the
// second plan that trait too.
spec fn answered(world: World, it: Trait, member: Name, first: Profile, second: Profile) -> World {
  opaque

  require know_the_same(first, second), is_possible(world.first, world.second, first, second)
  require first.could_have(it), first.known_trait(it.topic) != it
  claim trait_of(result.first, it.topic) == it
  claim is_possible(result.first, result.second, first, second) by { cases it.topic }
  claim meaning.differ_only_in(
    first.trait_fact(it.topic, member),
    member,
    first.plan,
    world.first,
    result.first,
  )
  claim meaning.differ_only_in(
    first.trait_fact(it.topic, member),
    member,
    second.plan,
    world.second,
    result.second,
  )

  is_shared = it.topic is :custody | :court_order
    or (it.topic == :relationship and first.holder == second.holder)
  World {
    first: with_trait(world.first, it),
    second: if is_shared { with_trait(world.second, it) } else { world.second },
  }
}

spec fn swapped(world: World) -> World { World { first: world.second, second: world.first } }

spec fn with_date_of(truth: Truth, other: Truth, kind: DateKind) -> Truth {
  if kind == :birthday {
    Truth { ..truth, holder_born: other.holder_born }
  } else {
    Truth { ..truth, held_since: other.held_since }
  }
}

proof fn a_trait_could_settle(
  candidate: Trait,
  fact: Fact,
  rule: Rule,
  member: Name,
  first: Profile,
  second: Profile,
) {
  require know_the_same(first, second), could_put_first(rule, first, second)
  require is_raised_by(candidate, fact, rule, member, first, second)
  claim could_settle(fact, rule, member, first, second)

  spec yes = favorable_world(rule, first, second)
  applies_by_topic(rule, first, second, yes.first, yes.second)

  // Whichever plan the answer gives the trait to, the rule no longer applies.
  if could_give(fact, member, first, candidate) and not rule.accepts_first(candidate) {
    spec no = answered(yes, candidate, member, first, second)
    applies_by_topic(rule, first, second, no.first, no.second)
    prove turns_on(fact, rule, member, first, second, yes, no)
  } else {
    spec no = swapped(answered(swapped(yes), candidate, member, second, first))
    applies_by_topic(rule, first, second, no.first, no.second)
    prove turns_on(fact, rule, member, first, second, yes, no)
  }
}

// The missing date could turn out to be the same as the other plan's.
proof fn a_date_could_settle(
  fact: Fact,
  rule: Rule,
  member: Name,
  first: Profile,
  second: Profile,
) {
  require know_the_same(first, second), could_put_first(rule, first, second)
  require is_a_missing_date(fact, rule, first, second)
  claim could_settle(fact, rule, member, first, second)

  spec yes = favorable_world(rule, first, second)
  if rule.earlier is some(kind) {
    spec no = if first.missing_date(kind) == fact {
      World { ..yes, first: with_date_of(yes.first, yes.second, kind) }
    } else {
      World { ..yes, second: with_date_of(yes.second, yes.first, kind) }
    }

    prove turns_on(fact, rule, member, first, second, yes, no)
  }
}

proof fn no_doubt_is_missed(
  fact: Fact,
  rule: Rule,
  member: Name,
  first: Profile,
  second: Profile,
  yes: World,
  no: World,
) {
  require turns_on(fact, rule, member, first, second, yes, no)
  claim holds_up(fact, rule, member, first, second)

  never_missed(rule, first, second, yes.first, yes.second)
  applies_by_topic(rule, first, second, no.first, no.second)
  if not is_a_doubt(fact, rule, member, first, second) {
    prove every topic: Topic { rule.accepts_first(trait_of(no.first, topic)) } by {
      prove rule.accepts_first(trait_of(yes.first, topic))
      prove not is_raised_by(trait_of(no.first, topic), fact, rule, member, first, second)
    }

    prove every topic: Topic { rule.accepts_second(trait_of(no.second, topic)) } by {
      prove rule.accepts_second(trait_of(yes.second, topic))
      prove not is_raised_by(trait_of(no.second, topic), fact, rule, member, first, second)
    }
  }
}

proof fn doubts_are_exact(fact: Fact, rule: Rule, member: Name, first: Profile, second: Profile) {
  require know_the_same(first, second)
  claim holds_up(fact, rule, member, first, second)
    == could_settle(fact, rule, member, first, second)

  prove every yes: World {
    every no: World {
      if turns_on(fact, rule, member, first, second, yes, no) {
        holds_up(fact, rule, member, first, second)
      }
    }
  } by {
    no_doubt_is_missed(fact, rule, member, first, second, yes, no)
  }

  if could_put_first(rule, first, second) {
    if is_a_missing_date(fact, rule, first, second) {
      a_date_could_settle(fact, rule, member, first, second)
    }

    if Trait.all.first_where(it => is_raised_by(it, fact, rule, member, first, second))
        is some(candidate) {
      a_trait_could_settle(candidate, fact, rule, member, first, second)
    }
  }
}
