// Compares two of a member's plans, by trying the rules in order. An `across_medicare` rule needs a
// third plan, so it's passed over here, and tried by either_side.stet.
part proofs/pairs, proofs/questions

import ./applicability
import ./meaning {
  Truth, World, could_settle, know_the_same, turns_on, is_earlier, is_possible, none_applies,
  puts_first, trait_of,
}
import ./names { Name }
import ./profiles { Fact, Profile, go_together }
import ./rules { Rule }
import ./spans { first_day, last_day }
import ./traits { DateKind, Topic, Trait }

pub type Side = left | right

// `rule` is a position in the list of rules.
pub type Ruling =
  | decided(rule: Size, first: Side)
  | waiting(rule: Size, needs: List<Fact>)  // that rule could apply, but lacks these facts
  | tied                                    // no rule applies, whatever the unknown facts are

// How many rules were passed over on the way to this ruling.
pub fn rules_passed(ruling: Ruling, rules: [Rule]) -> Size {
  match ruling {
    :decided(at, _) | :waiting(at, _) => at
    :tied => rules.size
  }
}

pub fn compare(rules: [Rule], member: Name, left: Profile, right: Profile) -> Ruling {
  claim match result {
    :decided(at, :left) => at < rules.size and is_certain(rules[at], left, right)
    :decided(at, :right) => at < rules.size and is_certain(rules[at], right, left)
    :waiting(at, needs) => at < rules.size and not needs.is_empty()
    :tied => true
  }

  claim every rule in rules[..rules_passed(result, rules)] { is_ruled_out(rule, left, right) }
  claim if result is :waiting(at, needs) {
    every fact: Fact {
      needs.has(fact)
        == (holds_up(fact, rules[at], member, left, right)
          or holds_up(fact, rules[at], member, right, left))
    }
  }

  for at, rule in rules {
    var needs = List<Fact>()
    if could_put_first(rule, left, right) {
      needs = doubts(rule, member, left, right)
      if needs.is_empty() { return :decided(at, :left) }
    }

    if could_put_first(rule, right, left) {
      more = doubts(rule, member, right, left)
      if more.is_empty() { return :decided(at, :right) }
      spec for_left = needs
      for count, fact in more {
        invariant every it: Fact { needs.has(it) == (for_left.has(it) or more[..count].has(it)) }

        needs.push_unique(fact)
      }
    }

    if not needs.is_empty() { return :waiting(at, needs) }
  }

  :tied
}

// However the unknown facts turn out, no rule that was passed over applies, and a deciding rule
// says what it was found to say.
pub proof fn no_answer_overturns_a_ruling(
  rules: [Rule],
  member: Name,
  left: Profile,
  right: Profile,
  one: Truth,
  other: Truth,
) {
  require is_possible(one, other, left, right)
  claim match compare(rules, member, left, right) {
    :decided(at, :left) =>
      none_applies(rules[..at], one, other) and puts_first(rules[at], one, other)
    :decided(at, :right) =>
      none_applies(rules[..at], one, other) and puts_first(rules[at], other, one)
    :waiting(at, _) => none_applies(rules[..at], one, other)
    :tied => none_applies(rules, one, other)
  }

  spec ruling = compare(rules, member, left, right)
  none_missed(rules[..rules_passed(ruling, rules)], left, right, one, other)

  // The same argument covers whichever plan was put first.
  if ruling is :decided(at, _) {
    never_guessed(rules[at], left, right, one, other)
    never_guessed(rules[at], right, left, other, one)
  }
}

// A pair that waits asks for a fact just if its answer could change what that rule says.
pub proof fn asks_just_what_could_settle(
  rules: [Rule],
  member: Name,
  left: Profile,
  right: Profile,
  fact: Fact,
) {
  require know_the_same(left, right)
  claim if compare(rules, member, left, right) is :waiting(at, needs) {
    needs.has(fact)
      == (could_settle(fact, rules[at], member, left, right)
        or could_settle(fact, rules[at], member, right, left))
  }

  // The same argument covers both directions.
  if compare(rules, member, left, right) is :waiting(at, _) {
    doubts_are_exact(fact, rules[at], member, left, right)
    doubts_are_exact(fact, rules[at], member, right, left)
  }
}

// No rule that's accepted can put each of two plans before the other, so it doesn't matter which
// direction `compare` tries first.
pub proof fn no_rule_cuts_both_ways(
  rule: Rule,
  left: Profile,
  right: Profile,
  one: Truth,
  other: Truth,
) {
  require meaning.could_decide(rule), is_possible(one, other, left, right)
  claim not (puts_first(rule, one, other) and puts_first(rule, other, one))

  applicability.an_accepted_rule_takes_sides(rule)
  applies_by_topic(rule, left, right, one, other)
  applies_by_topic(rule, right, left, other, one)
}

// Whether the ruling would stand if this were the truth.
pub spec fn stands(ruling: Ruling, rules: [Rule], left: Truth, right: Truth) -> Bool {
  match ruling {
    :decided(at, side) => at < rules.size
      and none_applies(rules[..at], left, right)
      and if side == :left {
        puts_first(rules[at], left, right)
      } else {
        puts_first(rules[at], right, left)
      }
    :waiting(at, _) => at < rules.size and none_applies(rules[..at], left, right)
    :tied => none_applies(rules, left, right)
  }
}

// Whether no answer could overturn the ruling, and it asks for just what could settle its rule.
pub spec fn is_right(
  ruling: Ruling,
  rules: [Rule],
  member: Name,
  left: Profile,
  right: Profile,
) -> Bool {
  opaque
  (every it: World {
    if is_possible(it.first, it.second, left, right) { stands(ruling, rules, it.first, it.second) }
  })
    and if ruling is :waiting(at, needs) {
      at < rules.size and needs.size > 0 and every fact: Fact {
        needs.has(fact)
          == (could_settle(fact, rules[at], member, left, right)
            or could_settle(fact, rules[at], member, right, left))
      }
    }
}

// Whether some values of the unknown facts would make the rule put `first` before `second`. No fact
// is read by two parts of a rule, so each part can be judged alone.
fn could_put_first(rule: Rule, first: Profile, second: Profile) -> Bool {
  if rule.across_medicare { return false }
  if rule.different_holders and first.holder == second.holder { return false }
  if rule.earlier is some(kind) and not could_be_earlier(kind, first, second) { return false }
  Topic.all.all(topic => could_match(rule, topic, first, second))
}

fn could_match(rule: Rule, topic: Topic, first: Profile, second: Profile) -> Bool {
  has_same_holder = first.holder == second.holder
  topic.traits().any(one => {
    first.could_have(one) and rule.accepts_first(one) and topic.traits().any(other => {
      go_together(one, other, has_same_holder)
        and second.could_have(other)
        and rule.accepts_second(other)
    })
  })
}

fn could_be_earlier(kind: DateKind, first: Profile, second: Profile) -> Bool {
  if kind == :birthday and first.holder == second.holder { return false }
  one = first.known_date(kind) else first_day
  other = second.known_date(kind) else last_day
  if kind == :birthday { (one.month, one.day) < (other.month, other.day) } else { one < other }
}

// The unknown facts that could keep the rule from putting `first` before `second`.
fn doubts(rule: Rule, member: Name, first: Profile, second: Profile) -> List<Fact> {
  claim if result.is_empty() { leaves_no_doubt(rule, first, second) }
  claim every fact: Fact {
    result.has(fact) == is_a_doubt(fact, rule, member, first, second)
  }

  var facts = List<Fact>()
  for at, candidate in Trait.all {
    invariant every fact: Fact {
      facts.has(fact)
        == any done in Trait.all[..at] { is_raised_by(done, fact, rule, member, first, second) }
    }

    if first.could_have(candidate) and not rule.accepts_first(candidate) {
      facts.push_unique(first.trait_fact(candidate.topic, member))
    }

    if second.could_have(candidate) and not rule.accepts_second(candidate) {
      facts.push_unique(second.trait_fact(candidate.topic, member))
    }
  }

  if rule.earlier is some(kind) {
    if first.missing_date(kind) is some(fact) { facts.push_unique(fact) }
    if second.missing_date(kind) is some(fact) { facts.push_unique(fact) }
  }

  facts
}
