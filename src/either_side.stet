// Compares two of a member's plans by all of the rules, including one that keeps each plan on its
// own side of Medicare.
part proofs/either_side

import ./meaning {
  Scene, Truth, World, applies, has_medicare_between, is_possible, is_possible_scene, know_the_same,
  passes, pays_first, puts_first, reversed,
}
import ./names { Name }
import ./pairs { Ruling }
import ./profiles { Fact, Profile }
import ./rules { Rule }

// The positions of the rules that put one plan before Medicare, and Medicare before the other.
pub data Crossing { before_medicare: Size, after_medicare: Size }

// It has a crossing just if an `across_medicare` rule has decided.
pub data Verdict { ruling: Ruling, crossing: Crossing? = none }

// `medicare` is the member's Medicare, if it covers them that day.
pub fn compare(
  rules: [Rule],
  member: Name,
  left: Profile,
  right: Profile,
  medicare: Profile?,
) -> Verdict {
  claim asks_if_waiting(result.ruling)
  claim if can_compare(rules, left, right, medicare) {
    is_right(result, rules, member, left, right, medicare)
  }

  direct = Verdict { ruling: pairs.compare(rules, member, left, right) }
  proof pairs.rules_rightly(rules, member, left, right, direct.ruling)
  proof without_the_rule(direct.ruling, rules, member, left, right, medicare)
  between = medicare else return direct
  if left.is_medicare() or right.is_medicare() { return direct }

  // Such rules all say the same, so only the first that was reached has to be tried.
  passed = rules[..pairs.rules_passed(direct.ruling, rules)]
  at = passed.find_where(rule => rule.across_medicare) else return direct
  for_left = pairs.compare(rules, member, left, between)
  for_right = pairs.compare(rules, member, right, between)
  spec alone = direct.ruling
  verdict = across(at, for_left, for_right) else direct
  prove if can_compare(rules, left, right, medicare) {
    is_right(verdict, rules, member, left, right, medicare)
  } by {
    pairs.rules_rightly(rules, member, left, between, for_left)
    pairs.rules_rightly(rules, member, right, between, for_right)
    with_the_rule(
      verdict,
      alone,
      at,
      Placings { left: for_left, right: for_right },
      rules,
      member,
      left,
      right,
      between,
    )
  }

  verdict
}

// What the rule at this position says, given the ruling on each plan with Medicare to its right.
// It's none if the rule is passed over.
fn across(at: Size, for_left: Ruling, for_right: Ruling) -> Verdict? {
  claim if result is some(verdict) and asks_if_waiting(for_left) and asks_if_waiting(for_right) {
    asks_if_waiting(verdict.ruling)
  }

  claim (result is not none) == may_be_either_side(Placings { left: for_left, right: for_right })
  claim if result is some(verdict) {
    follows_from(verdict, Placings { left: for_left, right: for_right })
      and verdict.ruling is :decided(rule, _) | :waiting(rule, _)
      and rule == at
  }

  match (for_left, for_right) {
    (:decided(before_medicare, :left), :decided(after_medicare, :right)) => Verdict {
      ruling: :decided(at, :left),
      crossing: Crossing { before_medicare, after_medicare },
    }
    (:decided(after_medicare, :right), :decided(before_medicare, :left)) => Verdict {
      ruling: :decided(at, :right),
      crossing: Crossing { before_medicare, after_medicare },
    }
    (:waiting(_, needs), :decided(_, _)) | (:decided(_, _), :waiting(_, needs)) => Verdict {
      ruling: :waiting(at, needs),
    }
    (:waiting(_, needs), :waiting(_, more)) => Verdict {
      ruling: :waiting(at, needs + more.filter(fact => not needs.has(fact))),
    }
    (:decided(_, _), :decided(_, _)) | (:tied, _) | (_, :tied) => none
  }
}

pub spec fn asks_if_waiting(ruling: Ruling) -> Bool {
  if ruling is :waiting(_, needs) { needs.size > 0 }
}

// Whether the rules were accepted, and the profiles are of one member on one day.
pub spec fn can_compare(rules: [Rule], left: Profile, right: Profile, medicare: Profile?) -> Bool {
  meaning.could_each_decide(rules)
    and know_the_same(left, right)
    and if medicare is some(between) {
      know_the_same(left, between) and know_the_same(right, between)
    }
}

// Whether the ruling would stand if this were the truth.
pub spec fn stands(ruling: Ruling, rules: [Rule], scene: Scene) -> Bool {
  match ruling {
    :decided(at, side) => at < rules.size
      and passes(at, rules, scene)
      and applies(rules[at], rules, if side == :left { scene } else { reversed(scene) })
    :waiting(at, _) => at < rules.size and passes(at, rules, scene)
    :tied => passes(rules.size, rules, scene)
  }
}

// The rulings on the two plans of a pair, each with Medicare to its right.
pub data Placings { left: Ruling, right: Ruling }

// Whether a plan's pair with Medicare is decided for this side, or is waiting.
spec fn may_go_to(side: pairs.Side, placing: Ruling) -> Bool {
  placing is :waiting(_, _) or (placing is :decided(_, first) and first == side)
}

spec fn may_be_either_side(it: Placings) -> Bool {
  (may_go_to(:left, it.left) and may_go_to(:right, it.right))
    or (may_go_to(:left, it.right) and may_go_to(:right, it.left))
}

spec fn waits_for(fact: Fact, placing: Ruling) -> Bool {
  placing is :waiting(_, needs) and needs.has(fact)
}

// Whether it's what an `across_medicare` rule has to say of plans that are placed like this.
pub spec fn follows_from(verdict: Verdict, placings: Placings) -> Bool {
  (left, right) = (placings.left, placings.right)
  match (verdict.ruling, verdict.crossing) {
    (:decided(_, :left), some(by)) =>
      left == :decided(by.before_medicare, :left) and right == :decided(by.after_medicare, :right)
    (:decided(_, :right), some(by)) =>
      right == :decided(by.before_medicare, :left) and left == :decided(by.after_medicare, :right)
    (:waiting(_, needs), none) => (left is :waiting(_, _) or right is :waiting(_, _))
      and may_be_either_side(placings)
      and every fact: Fact {
        needs.has(fact) == (waits_for(fact, left) or waits_for(fact, right))
      }
    else => false
  }
}

spec fn is_across(ruling: Ruling, rules: [Rule]) -> Bool {
  rules.get(pairs.rules_passed(ruling, rules)) is some(rule) and rule.across_medicare
}

// Whether no answer could overturn the verdict. One by an `across_medicare` rule also has to follow
// from the right rulings with Medicare, and any other has to be right for the two plans alone.
pub spec fn is_right(
  verdict: Verdict,
  rules: [Rule],
  member: Name,
  left: Profile,
  right: Profile,
  medicare: Profile?,
) -> Bool {
  opaque
  (every scene: Scene {
    if is_possible_scene(scene, left, right, medicare) { stands(verdict.ruling, rules, scene) }
  })
    and if is_across(verdict.ruling, rules) {
      medicare is some(between)
        and not left.is_medicare()
        and not right.is_medicare()
        and any it: Placings {
          pairs.is_right(it.left, rules, member, left, between)
            and pairs.is_right(it.right, rules, member, right, between)
            and follows_from(verdict, it)
        }
    } else {
      verdict.crossing is none and pairs.is_right(verdict.ruling, rules, member, left, right)
    }
}
