// What a rule means when every fact is known. Only claims use this, to say what the code may
// conclude while some are missing. It deliberately shares no logic with that code.
import time { Date }
import ./names { Name }
import ./profiles { Fact, Profile }
import ./records { Kind, Plan }
import ./rules { Rule }
import ./traits { DateKind, Topic, Trait }

// All that's true of a plan for one member on one day, whether or not the clerk knows it.
pub data Truth {
  holder: Text,
  coordination: Trait,
  relationship: Trait,
  employment: Trait,
  custody: Trait,
  court_order: Trait,
  employer_size: Trait,
  kind: Trait,
  holder_born: Date,
  held_since: Date,
  covered_since: Date,
}

pub spec fn trait_of(truth: Truth, topic: Topic) -> Trait {
  match topic {
    :coordination => truth.coordination
    :relationship => truth.relationship
    :employment => truth.employment
    :custody => truth.custody
    :court_order => truth.court_order
    :employer_size => truth.employer_size
    :kind => truth.kind
  }
}

pub spec fn is_medicare(truth: Truth) -> Bool {
  truth.kind is :medicare_age | :medicare_disability | :medicare_early_esrd | :medicare_late_esrd
}

pub spec fn has_a_kind(truth: Truth) -> Bool {
  is_medicare(truth) or truth.kind is :private | :medicaid
}

spec fn agrees(known: Trait?, actual: Trait, topic: Topic) -> Bool {
  actual.topic == topic and if known is some(it) { actual == it } else { actual != :holder }
}

// Whether the truth is one way of filling in what the profile lacks.
pub spec fn fills_in(truth: Truth, known: Profile) -> Bool {
  truth.holder == known.holder
    and has_a_kind(truth)
    and (known.kind == truth.kind or (known.kind == :medicare and is_medicare(truth)))
    and agrees(known.coordination, truth.coordination, :coordination)
    and agrees(known.relationship, truth.relationship, :relationship)
    and agrees(known.employment, truth.employment, :employment)
    and agrees(known.custody, truth.custody, :custody)
    and agrees(known.court_order, truth.court_order, :court_order)
    and agrees(known.employer_size, truth.employer_size, :employer_size)
    and (known.holder_born is none or known.holder_born == truth.holder_born)
    and (known.held_since is none or known.held_since == truth.held_since)
    and known.covered_since == truth.covered_since
}

// Whether both can be true of one member's plans on one day.
pub spec fn coexist(one: Truth, other: Truth) -> Bool {
  (one.custody == :parents_together) == (other.custody == :parents_together)
    and (one.custody == :joint_custody) == (other.custody == :joint_custody)
    and (one.court_order == :no_court_order) == (other.court_order == :no_court_order)
    and if one.holder == other.holder {
      one.holder_born == other.holder_born
        and one.relationship == other.relationship
        and one.custody == other.custody
        and one.court_order == other.court_order
    }
}

pub spec fn is_possible(one: Truth, other: Truth, known: Profile, other_known: Profile) -> Bool {
  fills_in(one, known) and fills_in(other, other_known) and coexist(one, other)
}

// For each trait that's listed, the plan has it or another listed one of the same topic. The word
// `medicare` lists all four of its traits.
pub spec fn fits(truth: Truth, listed: [Trait]) -> Bool {
  every wanted in listed {
    listed.has(trait_of(truth, wanted.topic))
      or (wanted.topic == :kind and is_medicare(truth) and listed.has(:medicare))
  }
}

pub spec fn is_earlier(kind: DateKind, one: Truth, other: Truth) -> Bool {
  match kind {
    :birthday => one.holder_born.month * 100 + one.holder_born.day
      < other.holder_born.month * 100 + other.holder_born.day
    :held_since => one.held_since < other.held_since
    :covered_since => one.covered_since < other.covered_since
  }
}

// Whether the rule puts `first` ahead by what's true of these two plans alone.
pub spec fn puts_first(rule: Rule, first: Truth, second: Truth) -> Bool {
  not rule.across_medicare
    and fits(first, rule.when)
    and fits(second, rule.when)
    and fits(first, rule.first)
    and fits(second, rule.before)
    and (not rule.different_holders or first.holder != second.holder)
    and if rule.earlier is some(kind) { is_earlier(kind, first, second) }
}

// Whether one member could have two such plans, in some family.
pub spec fn is_conceivable(one: Truth, other: Truth) -> Bool {
  coexist(one, other)
    and (every topic: Topic {
      trait_of(one, topic).topic == topic and trait_of(other, topic).topic == topic
    })
    and has_a_kind(one)
    and has_a_kind(other)
    and not (is_medicare(one) and is_medicare(other))
    and (if is_medicare(one) { one.relationship == :holder })
    and (if is_medicare(other) { other.relationship == :holder })
    and not (one.relationship == :holder and one.court_order == :responsible)
    and not (other.relationship == :holder and other.court_order == :responsible)
    and if one.relationship == :holder and other.relationship == :holder {
      one.holder == other.holder
    }
}

// Whether the rule could decide some pair of plans, in some family. An `across_medicare` rule has
// no parts to get in each other's way, so it's taken to.
pub spec fn could_decide(rule: Rule) -> Bool {
  opaque
  rule.across_medicare or any it: World {
    is_conceivable(it.first, it.second) and puts_first(rule, it.first, it.second)
  }
}

pub spec fn could_each_decide(listed: [Rule]) -> Bool {
  every rule in listed { could_decide(rule) }
}

pub spec fn have_word(listed: [Rule], word: Trait) -> Bool {
  any rule in listed {
    rule.when.has(word) or rule.first.has(word) or rule.before.has(word)
  }
}

// Whether the rules were written with this kind of plan in mind.
pub spec fn provide_for(listed: [Rule], kind: Kind) -> Bool {
  match kind {
    :private => true
    :medicaid => have_word(listed, :medicaid)
    :medicare => have_word(listed, :medicare)
      or have_word(listed, :medicare_age)
      or have_word(listed, :medicare_disability)
      or have_word(listed, :medicare_early_esrd)
      or have_word(listed, :medicare_late_esrd)
  }
}

pub spec fn provide_for_each(listed: [Rule], plans: [Plan]) -> Bool {
  opaque
  every plan in plans { provide_for(listed, plan.kind) }
}

pub spec fn none_applies(listed: [Rule], one: Truth, other: Truth) -> Bool {
  every rule in listed {
    not puts_first(rule, one, other) and not puts_first(rule, other, one)
  }
}

// Whether the first rule that applies to the two plans puts this one ahead. This is all there is to
// a pair that has Medicare in it. For any pair, see `comes_first`.
pub spec fn pays_first(listed: [Rule], first: Truth, second: Truth) -> Bool {
  any at, rule in listed {
    puts_first(rule, first, second) and none_applies(listed[..at], first, second)
  }
}

// The truth about both plans of a pair, and about the member's Medicare if it covers them that day.
pub data Scene { first: Truth, second: Truth, medicare: Truth? }

pub spec fn reversed(scene: Scene) -> Scene {
  Scene { ..scene, first: scene.second, second: scene.first }
}

pub spec fn is_possible_scene(
  scene: Scene,
  first: Profile,
  second: Profile,
  medicare: Profile?,
) -> Bool {
  is_possible(scene.first, scene.second, first, second) and match (scene.medicare, medicare) {
    (some(truth), some(known)) => is_possible(scene.first, truth, first, known)
      and is_possible(scene.second, truth, second, known)
    (none, none) => true
    else => false
  }
}

// Whether the whole list puts the first plan before Medicare, and Medicare before the second.
pub spec fn has_medicare_between(listed: [Rule], scene: Scene) -> Bool {
  scene.medicare is some(medicare)
    and not is_medicare(scene.first)
    and not is_medicare(scene.second)
    and pays_first(listed, scene.first, medicare)
    and pays_first(listed, medicare, scene.second)
}

// Whether this rule of the list, of either sort, puts the first plan ahead.
pub spec fn applies(rule: Rule, listed: [Rule], scene: Scene) -> Bool {
  if rule.across_medicare {
    has_medicare_between(listed, scene)
  } else {
    puts_first(rule, scene.first, scene.second)
  }
}

// Whether none of the list's first few rules applies, in either direction.
pub spec fn passes(count: Int, listed: [Rule], scene: Scene) -> Bool {
  0 <= count <= listed.size and every rule in listed[..count] {
    not applies(rule, listed, scene) and not applies(rule, listed, reversed(scene))
  }
}

// Whether the first rule that applies, of either sort, puts the first plan ahead.
pub spec fn comes_first(listed: [Rule], scene: Scene) -> Bool {
  any at, rule in listed { applies(rule, listed, scene) and passes(at, listed, scene) }
}

// Whether two profiles agree on which of the facts that they share are known.
pub spec fn know_the_same(one: Profile, other: Profile) -> Bool {
  (one.custody is none) == (other.custody is none)
    and (one.court_order is none) == (other.court_order is none)
    and if one.holder == other.holder {
      one.relationship == other.relationship and one.holder_born == other.holder_born
    }
}

// Whether all that differs between two truths about a plan is the answer to this one question.
pub spec fn differ_only_in(fact: Fact, member: Name, plan: Name, one: Truth, other: Truth) -> Bool {
  (one.coordination == other.coordination or fact == :coordination(plan))
    and (one.employment == other.employment or fact == :employment(plan))
    and (one.employer_size == other.employer_size or fact == :employer_size(plan))
    and (one.held_since == other.held_since or fact == :held_since(plan))
    and (one.custody == other.custody or fact == :custody(member))
    and (one.court_order == other.court_order or fact == :court_order(member))
    and (one.kind == other.kind or (fact is :entitlement(person) and person == one.holder))
    and (one.holder_born == other.holder_born or (fact is :birthday(whose) and whose == one.holder))
    and (one.relationship == other.relationship
      or (fact is :relationship(who, of) and who == member and of == one.holder))
}

// The truth about both plans of a pair.
pub data World { first: Truth, second: Truth }

// Whether the rule puts `first` ahead in one world and not in the other, though both agree with all
// that's known, and they differ only in this fact.
pub spec fn turns_on(
  fact: Fact,
  rule: Rule,
  member: Name,
  first: Profile,
  second: Profile,
  yes: World,
  no: World,
) -> Bool {
  is_possible(yes.first, yes.second, first, second)
    and is_possible(no.first, no.second, first, second)
    and differ_only_in(fact, member, first.plan, yes.first, no.first)
    and differ_only_in(fact, member, second.plan, yes.second, no.second)
    and puts_first(rule, yes.first, yes.second)
    and not puts_first(rule, no.first, no.second)
}

// Whether the answer to this question alone could settle if the rule puts `first` ahead.
pub spec fn could_settle(
  fact: Fact,
  rule: Rule,
  member: Name,
  first: Profile,
  second: Profile,
) -> Bool {
  opaque
  any yes: World {
    any no: World { turns_on(fact, rule, member, first, second, yes, no) }
  }
}
