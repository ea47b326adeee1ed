// Why `can_ever_apply` is true of just the rules that could decide some pair of plans.
part of applicability

spec fn pairs_up(rule: Rule, owners: Owners, has_same_holder: Bool) -> Bool {
  every_topic_pairs_up(
    candidate_traits(rule.when, rule.first, owners.0),
    candidate_traits(rule.when, rule.before, owners.1),
    has_same_holder,
  )
}

spec fn suit(one: Trait, other: Trait, rule: Rule, owners: Owners, has_same_holder: Bool) -> Bool {
  rule.accepts_first(one)
    and rule.accepts_second(other)
    and owners.0.could_have(one)
    and owners.1.could_have(other)
    and traits_are_compatible(one, other, has_same_holder)
}

spec fn suitable_traits(
  topic: Topic,
  rule: Rule,
  owners: Owners,
  has_same_holder: Bool,
) -> (Trait, Trait) {
  opaque

  claim if pairs_up(rule, owners, has_same_holder) {
    result.0.topic == topic
      and result.1.topic == topic
      and suit(result.0, result.1, rule, owners, has_same_holder)
  }

  for_first = candidate_traits(rule.when, rule.first, owners.0)
  for_second = candidate_traits(rule.when, rule.before, owners.1)
  paired_traits(topic, for_first, for_second, has_same_holder)
}

spec fn paired_traits(
  topic: Topic,
  for_first: List<Trait>,
  for_second: List<Trait>,
  has_same_holder: Bool,
) -> (Trait, Trait) {
  opaque

  claim if every_topic_pairs_up(for_first, for_second, has_same_holder) {
    result.0.topic == topic
      and result.1.topic == topic
      and for_first.has(result.0)
      and for_second.has(result.1)
      and traits_are_compatible(result.0, result.1, has_same_holder)
  }

  prove Topic.all.has(topic)

  one = for_first.first_where(
    it => it.topic == topic
      and any other in for_second { traits_are_compatible(it, other, has_same_holder) }
  ) else :holder
  (one, for_second.first_where(it => traits_are_compatible(one, it, has_same_holder)) else :holder)
}

// Makes up two plans that the rule decides.
proof fn a_pairing_is_decided(rule: Rule, owners: Owners, has_same_holder: Bool) {
  require not rule.across_medicare,
    possible_owners.has(owners),
    pairs_up(rule, owners, has_same_holder)
  require not (has_same_holder and (rule.different_holders or rule.earlier == :birthday))
  claim meaning.could_decide(rule)

  spec coordination = suitable_traits(:coordination, rule, owners, has_same_holder)
  spec relationship = suitable_traits(:relationship, rule, owners, has_same_holder)
  spec employment = suitable_traits(:employment, rule, owners, has_same_holder)
  spec custody = suitable_traits(:custody, rule, owners, has_same_holder)
  spec court_order = suitable_traits(:court_order, rule, owners, has_same_holder)
  spec employer_size = suitable_traits(:employer_size, rule, owners, has_same_holder)
  spec kind = suitable_traits(:kind, rule, owners, has_same_holder)
  spec first = Truth {
    holder: "A",
    coordination: coordination.0,
    relationship: relationship.0,
    employment: employment.0,
    custody: custody.0,
    court_order: court_order.0,
    employer_size: employer_size.0,
    kind: kind.0,
    holder_born: first_day,
    held_since: first_day,
    covered_since: first_day,
  }

  spec second = Truth {
    holder: if has_same_holder { "A" } else { "B" },
    coordination: coordination.1,
    relationship: relationship.1,
    employment: employment.1,
    custody: custody.1,
    court_order: court_order.1,
    employer_size: employer_size.1,
    kind: kind.1,
    holder_born: if has_same_holder { first_day } else { last_day },
    held_since: last_day,
    covered_since: last_day,
  }

  accepted_traits_fit(rule, first, second)
}

proof fn accepted_traits_fit(rule: Rule, first: Truth, second: Truth) {
  require meaning.is_conceivable(first, second)
  require every topic: Topic {
    rule.accepts_first(trait_of(first, topic)) and rule.accepts_second(trait_of(second, topic))
  }

  claim meaning.fits(first, rule.when) and meaning.fits(first, rule.first)
  claim meaning.fits(second, rule.when) and meaning.fits(second, rule.before)
}

spec fn decides(rule: Rule, it: World) -> Bool {
  meaning.is_conceivable(it.first, it.second) and meaning.puts_first(rule, it.first, it.second)
}

spec fn ownership_of(truth: Truth) -> Ownership {
  if meaning.is_medicare(truth) { return :own_medicare }
  if truth.relationship == :holder { :own_other } else { :someone_elses }
}

spec fn owners_in(world: World) -> Owners {
  (ownership_of(world.first), ownership_of(world.second))
}

proof fn a_decided_pair_pairs_up(rule: Rule, world: World) {
  require decides(rule, world)
  claim pairs_up(rule, owners_in(world), world.first.holder == world.second.holder)

  spec owners = owners_in(world)
  spec has_same_holder = world.first.holder == world.second.holder
  spec for_first = candidate_traits(rule.when, rule.first, owners.0)
  spec for_second = candidate_traits(rule.when, rule.before, owners.1)
  prove every topic in Topic.all {
    any one in for_first {
      one.topic == topic
        and any other in for_second { traits_are_compatible(one, other, has_same_holder) }
    }
  } by {
    spec mine = trait_of(world.first, topic)
    spec theirs = trait_of(world.second, topic)
    prove suit(mine, theirs, rule, owners, has_same_holder)
  }
}

spec fn pairs_up_somehow(rule: Rule, owners: Owners) -> Bool {
  allows_one_holder = not rule.different_holders and rule.earlier != :birthday
  pairs_up(rule, owners, false) or (allows_one_holder and pairs_up(rule, owners, true))
}

proof fn pairing_is_exact(rule: Rule) {
  claim meaning.could_decide(rule)
    == (rule.across_medicare or any owners in possible_owners { pairs_up_somehow(rule, owners) })

  if rule.across_medicare { return }
  if possible_owners.first_where(it => pairs_up_somehow(rule, it)) is some(owners) {
    a_pairing_is_decided(rule, owners, has_same_holder: not pairs_up(rule, owners, false))
  }

  prove every it: World {
    if decides(rule, it) { pairs_up_somehow(rule, owners_in(it)) }
  } by {
    a_decided_pair_pairs_up(rule, it)
  }
}

pub proof fn an_accepted_rule_takes_sides(rule: Rule) {
  require meaning.could_decide(rule)
  claim rule.across_medicare
    or rule.earlier is not none
    or Topic.all.any(it => separates(rule.first, rule.before, it))

  pairing_is_exact(rule)
}
