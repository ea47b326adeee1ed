// Why `compare` is right however the unknown facts turn out.
part of pairs

// Whether the rule would still apply if either plan turned out to have this trait.
spec fn is_harmless(rule: Rule, first: Profile, second: Profile, candidate: Trait) -> Bool {
  (not first.could_have(candidate) or rule.accepts_first(candidate))
    and (not second.could_have(candidate) or rule.accepts_second(candidate))
}

spec fn leaves_no_doubt(rule: Rule, first: Profile, second: Profile) -> Bool {
  (every candidate in Trait.all { is_harmless(rule, first, second, candidate) })
    and if rule.earlier is some(kind) {
      first.known_date(kind) is not none and second.known_date(kind) is not none
    }
}

spec fn is_certain(rule: Rule, first: Profile, second: Profile) -> Bool {
  could_put_first(rule, first, second) and leaves_no_doubt(rule, first, second)
}

spec fn is_ruled_out(rule: Rule, left: Profile, right: Profile) -> Bool {
  not could_put_first(rule, left, right) and not could_put_first(rule, right, left)
}

proof fn truth_matches(
  rule: Rule,
  topic: Topic,
  first: Profile,
  second: Profile,
  one: Truth,
  other: Truth,
) {
  require is_possible(one, other, first, second), puts_first(rule, one, other)
  claim could_match(rule, topic, first, second)

  spec mine = trait_of(one, topic)
  spec theirs = trait_of(other, topic)
  prove mine.topic == topic and theirs.topic == topic
  prove first.could_have(mine) and second.could_have(theirs)
  prove rule.accepts_first(mine) and rule.accepts_second(theirs)
  prove go_together(mine, theirs, first.holder == second.holder)
}

// A rule that does apply is never passed over.
proof fn never_missed(rule: Rule, first: Profile, second: Profile, one: Truth, other: Truth) {
  require is_possible(one, other, first, second)
  claim if puts_first(rule, one, other) { could_put_first(rule, first, second) }

  if puts_first(rule, one, other) {
    prove every topic in Topic.all { could_match(rule, topic, first, second) } by {
      truth_matches(rule, topic, first, second, one, other)
    }
  }
}

proof fn none_missed(passed: [Rule], left: Profile, right: Profile, one: Truth, other: Truth) {
  require is_possible(one, other, left, right)
  require every rule in passed { is_ruled_out(rule, left, right) }
  claim none_applies(passed, one, other)

  prove every rule in passed {
    not puts_first(rule, one, other) and not puts_first(rule, other, one)
  } by {
    never_missed(rule, left, right, one, other)
    never_missed(rule, right, left, other, one)  // A rule could apply in either direction.
  }
}

// A rule that could apply, and leaves no doubt, does apply.
proof fn never_guessed(rule: Rule, first: Profile, second: Profile, one: Truth, other: Truth) {
  require is_possible(one, other, first, second)
  claim if is_certain(rule, first, second) { puts_first(rule, one, other) }

  if is_certain(rule, first, second) {
    prove every topic: Topic {
      trait_of(one, topic).topic == topic and rule.accepts_first(trait_of(one, topic))
    }

    prove every topic: Topic {
      trait_of(other, topic).topic == topic and rule.accepts_second(trait_of(other, topic))
    } by {
      prove is_harmless(rule, first, second, trait_of(other, topic))
    }

    prove if rule.earlier is some(kind) { is_earlier(kind, one, other) }
  }
}

pub proof fn rules_rightly(
  rules: [Rule],
  member: Name,
  left: Profile,
  right: Profile,
  ruling: Ruling,
) {
  require compare(rules, member, left, right) returns _
  require compare(rules, member, left, right) == ruling
  claim if know_the_same(left, right) { is_right(ruling, rules, member, left, right) }

  prove every it: World {
    if is_possible(it.first, it.second, left, right) { stands(ruling, rules, it.first, it.second) }
  } by {
    no_answer_overturns_a_ruling(rules, member, left, right, it.first, it.second)
  }

  if know_the_same(left, right) and ruling is :waiting(at, needs) {
    prove every fact: Fact {
      needs.has(fact)
        == (could_settle(fact, rules[at], member, left, right)
          or could_settle(fact, rules[at], member, right, left))
    } by {
      asks_just_what_could_settle(rules, member, left, right, fact)
    }
  }
}
