// What it means for an order to be right. Only claims use this.
part of orders

// Whether the line has `first` ahead of `second`, wherever it has both.
pub spec fn is_ahead(line: [Name], first: Name, second: Name) -> Bool {
  every i, one in line {
    every j, other in line {
      if one == first and other == second { i < j }
    }
  }
}

// Whether a rule has decided the pair, and the line goes along with it.
pub spec fn obeys(line: [Name], left: Name, right: Name, ruling: Ruling) -> Bool {
  match ruling {
    :decided(_, :left) => is_ahead(line, left, right)
    :decided(_, :right) => is_ahead(line, right, left)
    :waiting(_, _) | :tied => false
  }
}

pub spec fn links_of(compared: [Pair]) -> [Link] { compared.filter_map(pair => pair.precedence()) }

pub spec fn has_circle(compared: [Pair]) -> Bool {
  any plan: Name { circles.leads(links_of(compared), plan, plan) }
}

pub spec fn is_needed(compared: [Pair], fact: Fact) -> Bool {
  any pair in compared { pair.ruling is :waiting(_, needs) and needs.has(fact) }
}

// Whether the outcome is the one that the rulings call for. No rulings fit two of these cases, so
// if every pair is decided and there's no circle, the order has to be completed.
pub spec fn is_called_for(outcome: Outcome, plans: [Name], compared: [Pair]) -> Bool {
  tied = compared.filter(pair => pair.ruling is :tied)
  needs_review = has_circle(compared) or tied.size > 0
  match outcome {
    :completed(line) => not needs_review
      and is_permutation(line, plans)
      and every pair in compared { obeys(line, pair.left, pair.right, pair.ruling) }
    :open(questions) => not needs_review
      and questions.size > 0
      and questions.all_distinct(fact => fact)
      and every fact: Fact { questions.has(fact) == is_needed(compared, fact) }
    :review(groups, ties) =>
      needs_review and ties == tied and circles.are_the_circles(groups, links_of(compared))
  }
}

// Whether the pair has the right ruling on these two plans, and shows just the facts of theirs that
// its deciding rule read.
pub spec fn is_right_for(
  pair: Pair,
  rules: [Rule],
  member: Name,
  left: Profile,
  right: Profile,
  medicare: Profile?,
) -> Bool {
  pair.left == left.plan
    and pair.right == right.plan
    and either_side.is_right(
      Verdict { ruling: pair.ruling, crossing: pair.crossing },
      rules,
      member,
      left,
      right,
      medicare,
    )
    and is_explained(pair, rules, left, right)
}

pub spec fn is_explained(pair: Pair, rules: [Rule], left: Profile, right: Profile) -> Bool {
  opaque
  :decided(at, _) = pair.ruling else return pair.grounds.size == 0
  at < rules.size and every it: Ground {
    pair.grounds.has(it)
      == (grounds.is_read_of(it, rules[at], left) or grounds.is_read_of(it, rules[at], right))
  }
}

// Whether the rules have this plan pay first, however the unknown facts turn out.
pub spec fn surely_pays_first(
  rules: [Rule],
  first: Profile,
  second: Profile,
  medicare: Profile?,
) -> Bool {
  opaque
  every scene: Scene {
    if meaning.is_possible_scene(scene, first, second, medicare) {
      meaning.comes_first(rules, scene)
    }
  }
}

// The member's Medicare, if it's one of these plans.
pub spec fn medicare_among(active: [Profile]) -> Profile? {
  active.first_where(it => it.is_medicare())
}

// Whether no plan is billed ahead of one that the rules might have pay before it.
pub spec fn is_safe_to_bill(line: [Name], rules: [Rule], active: [Profile]) -> Bool {
  every first in active {
    every second in active {
      if is_ahead(line, first.plan, second.plan) {
        surely_pays_first(rules, first, second, medicare_among(active))
      }
    }
  }
}

// Whether this is the order that the rules give to these plans.
pub spec fn follows_the_rules(
  order: Order,
  rules: [Rule],
  member: Name,
  active: [Profile],
) -> Bool {
  opaque
  order.plans == active.map(profile => profile.plan)
    and (every j in 0..active.size {
      every i in 0..j {
        any pair in order.pairs {
          is_right_for(pair, rules, member, active[i], active[j], medicare_among(active))
        }
      }
    })
    and (every pair in order.pairs {
      any j in 0..active.size {
        any i in 0..j {
          is_right_for(pair, rules, member, active[i], active[j], medicare_among(active))
        }
      }
    })
    and is_called_for(order.outcome, order.plans, order.pairs)
    and if order.outcome is :completed(line) { is_safe_to_bill(line, rules, active) }
}

// Whether these could be the profiles of one member's different plans on one day.
pub spec fn belong_together(active: [Profile]) -> Bool {
  active.all_distinct(profile => profile.plan) and every one in active {
    every other in active { meaning.know_the_same(one, other) }
  }
}

// Whether each of the first `count` plans has been compared with every plan that's listed after it.
pub spec fn has_each_ruling(
  compared: [Pair],
  rules: [Rule],
  member: Name,
  active: [Profile],
  count: Int,
) -> Bool {
  every j in 0..active.size {
    every i in 0..min(j, count) {
      has_ruling(
        compared,
        active[i].plan,
        active[j].plan,
        either_side.compare(rules, member, active[i], active[j], medicare_among(active)).ruling,
      )
    }
  }
}

pub spec fn has_ruling(compared: [Pair], left: Name, right: Name, ruling: Ruling) -> Bool {
  any pair in compared {
    pair.left == left and pair.right == right and pair.ruling == ruling
  }
}

// However the unknown facts turn out, a completed order has each plan on the side of Medicare where
// the rules put it, and they don't put it on the other.
internal proof fn no_order_contradicts_medicares_place(
  order: Order,
  rules: [Rule],
  member: Name,
  active: [Profile],
  first: Profile,
  second: Profile,
  truth: World,
) {
  require meaning.could_each_decide(rules), follows_the_rules(order, rules, member, active)
  require active.has(first), active.has(second), first.is_medicare() or second.is_medicare()
  require meaning.is_possible(truth.first, truth.second, first, second)
  claim if order.outcome is :completed(line) and is_ahead(line, first.plan, second.plan) {
    meaning.pays_first(rules, truth.first, truth.second)
      and not meaning.pays_first(rules, truth.second, truth.first)
  }

  either_side.only_one_pays_first(rules, first, second, truth.first, truth.second)
  if order.outcome is :completed(line)
      and is_ahead(line, first.plan, second.plan)
      and active.find(first) is some(i)
      and active.find(second) is some(j) {
    prove line.has(first.plan) and line.has(second.plan)
    prove i != j
    spec left = active[min(i, j)]
    spec right = active[max(i, j)]
    if order.pairs.first_where(
      it => is_right_for(it, rules, member, left, right, medicare_among(active))
    ) is some(pair) {
      prove obeys(line, pair.left, pair.right, pair.ruling)
      prove pairs.is_right(pair.ruling, rules, member, left, right)
      spec world = if i < j { truth } else { World { first: truth.second, second: truth.first } }
      prove pairs.stands(pair.ruling, rules, world.first, world.second)
    }
  }
}
