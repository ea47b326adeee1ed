// Why a completed order can't hold a circle, and why one without a circle is completed.
part of orders

spec fn is_between(pair: Pair, one: Name, other: Name) -> Bool {
  (pair.left == one and pair.right == other) or (pair.left == other and pair.right == one)
}

spec fn has_no_rematch(compared: [Pair]) -> Bool {
  every j in 0..compared.size {
    every i in 0..j {
      not is_between(compared[i], compared[j].left, compared[j].right)
    }
  }
}

spec fn asks_if_waiting(pair: Pair) -> Bool { either_side.asks_if_waiting(pair.ruling) }

// Whether each two of the plans were compared exactly once, and nothing else was.
spec fn is_round_robin(plans: [Name], compared: [Pair]) -> Bool {
  plans.all_distinct(plan => plan)
    and has_no_rematch(compared)
    and (every pair in compared {
      plans.has(pair.left) and plans.has(pair.right) and asks_if_waiting(pair)
    })
    and every j in 0..plans.size {
      every i in 0..j {
        any pair in compared { is_between(pair, plans[i], plans[j]) }
      }
    }
}

spec fn are_all_decided(compared: [Pair]) -> Bool {
  every pair in compared { pair.ruling is :decided(_, _) }
}

spec fn beats(compared: [Pair], first: Name, second: Name) -> Bool {
  any pair in compared { pair.precedence() == (first, second) }
}

// How many pairs put the plan second.
spec fn losses(compared: [Pair], plan: Name) -> Int {
  compared.count(pair => pair.precedence() is some((_, second)) and second == plan)
}

proof fn links_are_wins(compared: [Pair]) {
  claim every first: Name {
    every second: Name {
      links_of(compared).has((first, second)) == beats(compared, first, second)
    }
  }
}

proof fn losses_count_plans(plans: [Name], compared: [Pair], plan: Name) {
  require plans.all_distinct(it => it), has_no_rematch(compared)
  require every pair in compared { plans.has(pair.left) and plans.has(pair.right) }
  claim losses(compared, plan) == plans.count(other => beats(compared, other, plan))

  if compared.last() is some(last) {
    spec earlier = compared[..compared.size - 1]
    losses_count_plans(plans, earlier, plan)
    if last.precedence() is some((first, second))
        and second == plan
        and plans.find(first) is some(at) {
      count_differs_at(
        plans,
        at,
        other => beats(compared, other, plan),
        other => beats(earlier, other, plan),
      )
    } else {
      count_same(plans, other => beats(compared, other, plan), other => beats(earlier, other, plan))
    }
  }
}

// Whatever beats the first plan beats the second too, or the three would make a circle.
proof fn wins_carry_over(plans: [Name], compared: [Pair], other: Name, first: Name, second: Name) {
  require is_round_robin(plans, compared), are_all_decided(compared), not has_circle(compared)
  require beats(compared, other, first), beats(compared, first, second)
  claim beats(compared, other, second)

  circles.short_circles_count(links_of(compared), other, first, second)
  prove any pair in compared { is_between(pair, other, second) }
}

proof fn the_first_has_fewer_losses(plans: [Name], compared: [Pair], first: Name, second: Name) {
  require is_round_robin(plans, compared), are_all_decided(compared), not has_circle(compared)
  require beats(compared, first, second)
  claim losses(compared, first) < losses(compared, second)

  links_are_wins(compared)
  circles.short_circles_count(links_of(compared), first, first, first)
  prove every other in plans {
    if beats(compared, other, first) { beats(compared, other, second) }
  } by {
    wins_carry_over(plans, compared, other, first, second)
  }

  losses_count_plans(plans, compared, first)
  losses_count_plans(plans, compared, second)
}

proof fn places_rise_along(
  path: circles.Path,
  links: [Link],
  places: Map<Name, Int>,
  from: Name,
  to: Name,
) {
  require circles.joins(path, links, from, to)
  require every link in links { place(places, link.0) < place(places, link.1) }
  claim place(places, from) < place(places, to)
  decreases path.plans.size

  spec shorter = path.plans[..path.plans.size - 1]
  if shorter.size >= 2 {
    places_rise_along(
      circles.Path { plans: shorter },
      links,
      places,
      from,
      shorter[shorter.size - 1],
    )
  }
}

proof fn rising_places_rule_out_circles(compared: [Pair], places: Map<Name, Int>) {
  require every pair in compared {
    pair.precedence() is some((first, second)) and place(places, first) < place(places, second)
  }

  claim not has_circle(compared)

  prove every plan: Name {
    every path: circles.Path { not circles.joins(path, links_of(compared), plan, plan) }
  } by {
    if circles.joins(path, links_of(compared), plan, plan) {
      places_rise_along(path, links_of(compared), places, plan, plan)
    }
  }
}

spec fn compares(
  pair: Pair,
  rules: [Rule],
  member: Name,
  left: Profile,
  right: Profile,
  medicare: Profile?,
) -> Bool {
  pair.left == left.plan
    and pair.right == right.plan
    and if either_side.can_compare(rules, left, right, medicare) {
      is_right_for(pair, rules, member, left, right, medicare)
    }
}

spec fn is_a_comparison(pair: Pair, rules: [Rule], member: Name, active: [Profile]) -> Bool {
  any j in 0..active.size {
    any i in 0..j {
      compares(pair, rules, member, active[i], active[j], medicare_among(active))
    }
  }
}

proof fn an_obeyed_pair_is_safe(
  line: [Name],
  pair: Pair,
  rules: [Rule],
  member: Name,
  left: Profile,
  right: Profile,
  medicare: Profile?,
) {
  require is_right_for(pair, rules, member, left, right, medicare),
    obeys(line, pair.left, pair.right, pair.ruling)
  require line.has(left.plan), line.has(right.plan)
  claim is_safe_either_way(line, rules, left, right, medicare)

  if pair.ruling is :decided(_, :right) {
    prove every scene: Scene {
      if meaning.is_possible_scene(scene, right, left, medicare) {
        meaning.comes_first(rules, scene)
      }
    } by {
      prove meaning.is_possible_scene(meaning.reversed(scene), left, right, medicare)
    }
  }
}

spec fn is_safe_either_way(
  line: [Name],
  rules: [Rule],
  one: Profile,
  other: Profile,
  medicare: Profile?,
) -> Bool {
  (if is_ahead(line, one.plan, other.plan) { surely_pays_first(rules, one, other, medicare) })
    and if is_ahead(line, other.plan, one.plan) { surely_pays_first(rules, other, one, medicare) }
}

proof fn right_pairs_make_a_right_order(
  order: Order,
  rules: [Rule],
  member: Name,
  active: [Profile],
) {
  require meaning.could_each_decide(rules)
  require belong_together(active), order.plans == active.map(profile => profile.plan)
  require every pair in order.pairs { is_a_comparison(pair, rules, member, active) }
  require every j in 0..active.size {
    every i in 0..j {
      any pair in order.pairs { pair.left == active[i].plan and pair.right == active[j].plan }
    }
  }

  require is_called_for(order.outcome, order.plans, order.pairs)
  claim follows_the_rules(order, rules, member, active)

  prove every j in 0..active.size {
    every i in 0..j {
      any pair in order.pairs {
        is_right_for(pair, rules, member, active[i], active[j], medicare_among(active))
      }
    }
  }

  if order.outcome is :completed(line) {
    prove every profile in active { line.has(profile.plan) }
    prove every j in 0..active.size {
      every i in 0..j {
        is_safe_either_way(line, rules, active[i], active[j], medicare_among(active))
      }
    } by {
      if order.pairs.first_where(
        it => is_right_for(it, rules, member, active[i], active[j], medicare_among(active))
      ) is some(pair) {
        an_obeyed_pair_is_safe(
          line,
          pair,
          rules,
          member,
          active[i],
          active[j],
          medicare_among(active),
        )
      }
    }
  }
}

pub proof fn only_one_line_obeys(line: [Name], other: [Name], plans: [Name], compared: [Pair]) {
  require is_permutation(line, plans), is_permutation(other, plans)
  require every pair in compared {
    obeys(line, pair.left, pair.right, pair.ruling)
      and obeys(other, pair.left, pair.right, pair.ruling)
  }

  require every j in 0..plans.size {
    every i in 0..j {
      any pair in compared { pair.left == plans[i] and pair.right == plans[j] }
    }
  }

  claim line == other

  // Both lines are sorted by who beats whom, and only one order of the plans is.
  is_sorted_by_wins(line, plans, compared)
  is_sorted_by_wins(other, plans, compared)
  permutation_sorted(line, other, (a, b) => beats(compared, a, b))
}

proof fn is_sorted_by_wins(line: [Name], plans: [Name], compared: [Pair]) {
  require is_permutation(line, plans)
  require every pair in compared { obeys(line, pair.left, pair.right, pair.ruling) }
  require every j in 0..plans.size {
    every i in 0..j {
      any pair in compared { pair.left == plans[i] and pair.right == plans[j] }
    }
  }

  claim every j in 0..line.size {
    every i in 0..j {
      beats(compared, line[i], line[j]) and not beats(compared, line[j], line[i])
    }
  }
}
