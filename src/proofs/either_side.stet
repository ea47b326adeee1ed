// Why a verdict stands however the unknown facts of all three plans turn out.
part of either_side

// No accepted rules have each of two plans pay before the other.
pub proof fn only_one_pays_first(
  rules: [Rule],
  left: Profile,
  right: Profile,
  one: Truth,
  other: Truth,
) {
  require meaning.could_each_decide(rules), is_possible(one, other, left, right)
  claim not (pays_first(rules, one, other) and pays_first(rules, other, one))

  prove every rule in rules {
    not (puts_first(rule, one, other) and puts_first(rule, other, one))
  } by {
    pairs.no_rule_cuts_both_ways(rule, left, right, one, other)
  }
}

// A right ruling on a plan and Medicare says who pays first, if it says anything.
proof fn a_placing_holds(
  placing: Ruling,
  rules: [Rule],
  member: Name,
  plan: Profile,
  medicare: Profile,
  one: Truth,
  other: Truth,
) {
  require meaning.could_each_decide(rules), is_possible(one, other, plan, medicare)
  require pairs.is_right(placing, rules, member, plan, medicare)
  claim if pays_first(rules, one, other) { may_go_to(:left, placing) }
  claim if pays_first(rules, other, one) { may_go_to(:right, placing) }
  claim if placing is :decided(_, :left) { pays_first(rules, one, other) }
  claim if placing is :decided(_, :right) { pays_first(rules, other, one) }

  spec world = World { first: one, second: other }
  prove pairs.stands(placing, rules, world.first, world.second)
  only_one_pays_first(rules, plan, medicare, one, other)
}

spec fn has_none_across(listed: [Rule]) -> Bool {
  every rule in listed { not rule.across_medicare }
}

spec fn has_nothing_between(rules: [Rule], scene: Scene) -> Bool {
  not has_medicare_between(rules, scene) and not has_medicare_between(rules, reversed(scene))
}

// A ruling on the two plans alone stands if no `across_medicare` rule gets ahead of it.
proof fn a_direct_ruling_stands(
  direct: Ruling,
  rules: [Rule],
  member: Name,
  left: Profile,
  right: Profile,
  scene: Scene,
) {
  require pairs.is_right(direct, rules, member, left, right),
    is_possible(scene.first, scene.second, left, right)
  require pairs.rules_passed(direct, rules) <= rules.size
  claim meaning.none_applies(rules[..pairs.rules_passed(direct, rules)], scene.first, scene.second)
  claim if has_none_across(rules[..pairs.rules_passed(direct, rules)])
      or has_nothing_between(rules, scene) {
    stands(direct, rules, scene)
  }
}

proof fn without_the_rule(
  direct: Ruling,
  rules: [Rule],
  member: Name,
  left: Profile,
  right: Profile,
  medicare: Profile?,
) {
  require pairs.rules_passed(direct, rules) <= rules.size, not is_across(direct, rules)

  spec is_not_tried = medicare is none
    or left.is_medicare()
    or right.is_medicare()
    or has_none_across(rules[..pairs.rules_passed(direct, rules)])
  claim if pairs.is_right(direct, rules, member, left, right) and is_not_tried {
    is_right(Verdict { ruling: direct }, rules, member, left, right, medicare)
  }
}

proof fn with_the_rule(
  verdict: Verdict,
  direct: Ruling,
  at: Size,
  placings: Placings,
  rules: [Rule],
  member: Name,
  left: Profile,
  right: Profile,
  medicare: Profile,
) {
  require meaning.could_each_decide(rules), not left.is_medicare(), not right.is_medicare()
  require pairs.is_right(direct, rules, member, left, right), not is_across(direct, rules)
  require pairs.is_right(placings.left, rules, member, left, medicare)
  require pairs.is_right(placings.right, rules, member, right, medicare)
  require at < pairs.rules_passed(direct, rules) <= rules.size
  require rules[at].across_medicare, has_none_across(rules[..at])
  require if may_be_either_side(placings) {
    follows_from(verdict, placings) and pairs.rules_passed(verdict.ruling, rules) == at
  } else {
    verdict == Verdict { ruling: direct }
  }

  claim is_right(verdict, rules, member, left, right, medicare)

  prove every scene: Scene {
    if is_possible_scene(scene, left, right, medicare) { stands(verdict.ruling, rules, scene) }
  } by {
    a_direct_ruling_stands(direct, rules, member, left, right, scene)
    if scene.medicare is some(truth) {
      a_placing_holds(placings.left, rules, member, left, medicare, scene.first, truth)
      a_placing_holds(placings.right, rules, member, right, medicare, scene.second, truth)
    }

    // If the rule was passed over, no answer could have put Medicare between the two plans.
    prove may_be_either_side(placings) or has_nothing_between(rules, scene)
  }
}
