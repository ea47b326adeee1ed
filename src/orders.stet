// Assembles one member's order for one day from the ruling on each pair of their plans.
pub module

part proofs/orders

import ./circles { Link }
import ./either_side { Verdict }
import ./grounds { Ground }
import ./meaning { Scene, World }
import ./names { Name }
import ./pairs
import ./profiles { Fact, Profile }
import ./rules { Rule }

pub type Ruling = pairs.Ruling
pub type Side = pairs.Side
pub type Crossing = either_side.Crossing

// `grounds` has the facts that the deciding rule read, and is empty if no rule has decided. An
// `across_medicare` rule reads none, and `crossing` has the two rules that its decision rests on.
pub data Pair {
  left: Name,
  right: Name,
  ruling: Ruling,
  grounds: List<Ground> = [],
  crossing: Crossing? = none,
}

pub type Outcome =
  | completed(line: List<Name>)  // the plans, starting with the one that pays first
  | open(questions: List<Fact>)
  // No answer could complete the order, so nothing is asked. Each circle is a group of plans in
  // which each comes both before and after the others.
  | review(circles: List<List<Name>>, ties: List<Pair>)

pub data Order { plans: List<Name>, pairs: List<Pair>, outcome: Outcome }

// The plan that pays first and then the other, if a rule has decided.
pub fn Pair.precedence(self) -> (Name, Name)? {
  match @ruling {
    :decided(_, :left) => (@left, @right)
    :decided(_, :right) => (@right, @left)
    :waiting(_, _) | :tied => none
  }
}

// Whether the line has `first` ahead of `second`, wherever it has both.
pub spec fn is_ahead(line: [Name], first: Name, second: Name) -> Bool {
  every i, one in line {
    every j, other in line {
      if one == first and other == second { i < j }
    }
  }
}

// Whether a rule has decided the pair, and the line goes along with it.
pub spec fn obeys(line: [Name], left: Name, right: Name, ruling: Ruling) -> Bool {
  match ruling {
    :decided(_, :left) => is_ahead(line, left, right)
    :decided(_, :right) => is_ahead(line, right, left)
    :waiting(_, _) | :tied => false
  }
}

pub spec fn links_of(compared: [Pair]) -> [Link] { compared.filter_map(pair => pair.precedence()) }

pub spec fn has_circle(compared: [Pair]) -> Bool {
  any plan: Name { circles.leads(links_of(compared), plan, plan) }
}

pub spec fn is_needed(compared: [Pair], fact: Fact) -> Bool {
  any pair in compared { pair.ruling is :waiting(_, needs) and needs.has(fact) }
}

// Whether the outcome is the one that the rulings call for. No rulings fit two of these cases, so
// if every pair is decided and there's no circle, the order has to be completed.
pub spec fn is_called_for(outcome: Outcome, plans: [Name], compared: [Pair]) -> Bool {
  tied = compared.filter(pair => pair.ruling is :tied)
  needs_review = has_circle(compared) or tied.size > 0
  match outcome {
    :completed(line) => not needs_review
      and is_permutation(line, plans)
      and every pair in compared { obeys(line, pair.left, pair.right, pair.ruling) }
    :open(questions) => not needs_review
      and questions.size > 0
      and questions.all_distinct(fact => fact)
      and every fact: Fact { questions.has(fact) == is_needed(compared, fact) }
    :review(groups, ties) =>
      needs_review and ties == tied and circles.are_the_circles(groups, links_of(compared))
  }
}

// Whether the pair has the right ruling on these two plans, and shows just the facts of theirs that
// its deciding rule read.
pub spec fn is_right_for(
  pair: Pair,
  rules: [Rule],
  member: Name,
  left: Profile,
  right: Profile,
  medicare: Profile?,
) -> Bool {
  pair.left == left.plan
    and pair.right == right.plan
    and either_side.is_right(
      Verdict { ruling: pair.ruling, crossing: pair.crossing },
      rules,
      member,
      left,
      right,
      medicare,
    )
    and is_explained(pair, rules, left, right)
}

pub spec fn is_explained(pair: Pair, rules: [Rule], left: Profile, right: Profile) -> Bool {
  opaque
  :decided(at, _) = pair.ruling else return pair.grounds.size == 0
  at < rules.size and every it: Ground {
    pair.grounds.has(it)
      == (grounds.is_read_of(it, rules[at], left) or grounds.is_read_of(it, rules[at], right))
  }
}

// Whether the rules have this plan pay first, however the unknown facts turn out.
pub spec fn surely_pays_first(
  rules: [Rule],
  first: Profile,
  second: Profile,
  medicare: Profile?,
) -> Bool {
  opaque
  every scene: Scene {
    if meaning.is_possible_scene(scene, first, second, medicare) {
      meaning.comes_first(rules, scene)
    }
  }
}

// The member's Medicare, if it's one of these plans.
pub spec fn medicare_among(active: [Profile]) -> Profile? {
  active.first_where(it => it.is_medicare())
}

// Whether no plan is billed ahead of one that the rules might have pay before it.
pub spec fn is_safe_to_bill(line: [Name], rules: [Rule], active: [Profile]) -> Bool {
  every first in active {
    every second in active {
      if is_ahead(line, first.plan, second.plan) {
        surely_pays_first(rules, first, second, medicare_among(active))
      }
    }
  }
}

// Whether this is the order that the rules give to these plans.
pub spec fn follows_the_rules(
  order: Order,
  rules: [Rule],
  member: Name,
  active: [Profile],
) -> Bool {
  opaque
  order.plans == active.map(profile => profile.plan)
    and (every j in 0..active.size {
      every i in 0..j {
        any pair in order.pairs {
          is_right_for(pair, rules, member, active[i], active[j], medicare_among(active))
        }
      }
    })
    and (every pair in order.pairs {
      any j in 0..active.size {
        any i in 0..j {
          is_right_for(pair, rules, member, active[i], active[j], medicare_among(active))
        }
      }
    })
    and is_called_for(order.outcome, order.plans, order.pairs)
    and if order.outcome is :completed(line) { is_safe_to_bill(line, rules, active) }
}

// Whether these could be the profiles of one member's different plans on one day.
pub spec fn belong_together(active: [Profile]) -> Bool {
  active.all_distinct(profile => profile.plan) and every one in active {
    every other in active { meaning.know_the_same(one, other) }
  }
}

// `active` has a profile for each plan that covers the member.
internal fn settle(rules: [Rule], member: Name, active: [Profile]) -> Order {
  proved require active.all_distinct(profile => profile.plan)
  claim if meaning.could_each_decide(rules) and belong_together(active) {
    follows_the_rules(result, rules, member, active)
  }

  // Unlike that claim, these hold for any rules and profiles.
  claim result.plans == active.map(profile => profile.plan)
  claim has_each_ruling(result.pairs, rules, member, active, active.size)
  claim is_called_for(result.outcome, result.plans, result.pairs)

  claim if active.all_distinct(profile => profile.plan) {
    is_called_for(result.outcome, result.plans, result.pairs)
  }

  plans = active.map(profile => profile.plan)
  compared = compare_all(rules, member, active)
  order = Order { plans, pairs: compared, outcome: assemble(plans, compared) }
  prove if meaning.could_each_decide(rules) and belong_together(active) {
    follows_the_rules(order, rules, member, active)
  } by {
    right_pairs_make_a_right_order(order, rules, member, active)
  }

  order
}

// However the unknown facts turn out, a completed order has each plan on the side of Medicare where
// the rules put it, and they don't put it on the other.
internal proof fn no_order_contradicts_medicares_place(
  order: Order,
  rules: [Rule],
  member: Name,
  active: [Profile],
  first: Profile,
  second: Profile,
  truth: World,
) {
  require meaning.could_each_decide(rules), follows_the_rules(order, rules, member, active)
  require active.has(first), active.has(second), first.is_medicare() or second.is_medicare()
  require meaning.is_possible(truth.first, truth.second, first, second)
  claim if order.outcome is :completed(line) and is_ahead(line, first.plan, second.plan) {
    meaning.pays_first(rules, truth.first, truth.second)
      and not meaning.pays_first(rules, truth.second, truth.first)
  }

  either_side.only_one_pays_first(rules, first, second, truth.first, truth.second)
  if order.outcome is :completed(line)
      and is_ahead(line, first.plan, second.plan)
      and active.find(first) is some(i)
      and active.find(second) is some(j) {
    prove line.has(first.plan) and line.has(second.plan)
    prove i != j
    spec left = active[min(i, j)]
    spec right = active[max(i, j)]
    if order.pairs.first_where(
      it => is_right_for(it, rules, member, left, right, medicare_among(active))
    ) is some(pair) {
      prove obeys(line, pair.left, pair.right, pair.ruling)
      prove pairs.is_right(pair.ruling, rules, member, left, right)
      spec world = if i < j { truth } else { World { first: truth.second, second: truth.first } }
      prove pairs.stands(pair.ruling, rules, world.first, world.second)
    }
  }
}

// Whether each of the first `count` plans has been compared with every plan that's listed after it.
pub spec fn has_each_ruling(
  compared: [Pair],
  rules: [Rule],
  member: Name,
  active: [Profile],
  count: Int,
) -> Bool {
  every j in 0..active.size {
    every i in 0..min(j, count) {
      has_ruling(
        compared,
        active[i].plan,
        active[j].plan,
        either_side.compare(rules, member, active[i], active[j], medicare_among(active)).ruling,
      )
    }
  }
}

pub spec fn has_ruling(compared: [Pair], left: Name, right: Name, ruling: Ruling) -> Bool {
  any pair in compared {
    pair.left == left and pair.right == right and pair.ruling == ruling
  }
}

fn compare_all(rules: [Rule], member: Name, active: [Profile]) -> List<Pair> {
  proved require active.all_distinct(profile => profile.plan)
  claim has_each_ruling(result, rules, member, active, active.size) and has_no_rematch(result)
  claim every pair in result {
    is_a_comparison(pair, rules, member, active) and asks_if_waiting(pair)
  }

  medicare: Profile? = active.first_where(it => it.is_medicare())
  var compared = List<Pair>()
  for at, left in active {
    invariant every pair in compared {
      is_a_comparison(pair, rules, member, active) and asks_if_waiting(pair)
    }

    invariant every pair in compared {
      any i in 0..at { pair.left == active[i].plan }
    }

    invariant has_each_ruling(compared, rules, member, active, at) and has_no_rematch(compared)

    compared += active[at + 1..].map(right => explained_pair(rules, member, left, right, medicare))
  }

  compared
}

fn explained_pair(
  rules: [Rule],
  member: Name,
  left: Profile,
  right: Profile,
  medicare: Profile?,
) -> Pair {
  claim result.left == left.plan and result.right == right.plan
  claim result.ruling == either_side.compare(rules, member, left, right, medicare).ruling
  claim asks_if_waiting(result)
  claim if either_side.can_compare(rules, left, right, medicare) {
    is_right_for(result, rules, member, left, right, medicare)
  }

  Verdict { ruling, crossing } = either_side.compare(rules, member, left, right, medicare)
  found: List<Ground> = match ruling {
    :decided(at, :left) => grounds.of(rules[at], left, right)
    :decided(at, :right) => grounds.of(rules[at], right, left)
    :waiting(_, _) | :tied => []
  }

  Pair { left: left.plan, right: right.plan, ruling, grounds: found, crossing }
}

fn assemble(plans: [Name], compared: [Pair]) -> Outcome {
  proved require is_round_robin(plans, compared)
  claim is_called_for(result, plans, compared)

  if line_up(plans, compared) is some(line) { return :completed(line) }
  groups = circles.find(plans, compared.filter_map(pair => pair.precedence()))
  prove if groups.size > 0 {
    circles.share_a_circle(links_of(compared), groups[0][0], groups[0][0])
  }

  ties = compared.filter(pair => pair.ruling is :tied)
  if not groups.is_empty() or not ties.is_empty() { return :review(groups, ties) }
  :open(questions_for(compared))
}

fn questions_for(compared: [Pair]) -> List<Fact> {
  claim result.all_distinct(fact => fact)
  claim every fact: Fact { result.has(fact) == is_needed(compared, fact) }
  claim every pair in compared {
    if pair.ruling is :waiting(_, needs) and needs.size > 0 { result.has(needs[0]) }
  }

  var questions = Set<Fact>()
  for at, pair in compared {
    invariant every fact: Fact { questions.has(fact) == is_needed(compared[..at], fact) }

    if pair.ruling is :waiting(_, needs) { questions.extend(needs) }
  }

  questions.keys()
}

// The order that every pair has decided on, if there is one. In such an order, a plan's place is
// the number of plans that pay before it.
fn line_up(plans: [Name], compared: [Pair]) -> List<Name>? {
  proved require is_round_robin(plans, compared)
  claim (result is not none) == (are_all_decided(compared) and not has_circle(compared))
  claim if result is some(line) { is_called_for(:completed(line), plans, compared) }

  places = try count_places(compared)
  for pair in compared {
    (first, second) = try pair.precedence()
    prove if not has_circle(compared) { losses(compared, first) < losses(compared, second) } by {
      the_first_has_fewer_losses(plans, compared, first, second)
    }

    if place(places, first) >= place(places, second) { return none }
  }

  proof rising_places_rule_out_circles(compared, places)
  plans.sorted_by(plan => place(places, plan))
}

// How many plans pay before each, or none unless every pair is decided.
fn count_places(compared: [Pair]) -> Map<Name, Int>? {
  claim (result is not none) == are_all_decided(compared)
  claim if result is some(places) {
    every plan: Name { place(places, plan) == losses(compared, plan) }
  }

  var places = Map<Name, Int>()
  for pair in compared {
    (_, second) = try pair.precedence()
    places.increment(second)
  }

  places
}

// A plan that never comes second has no entry.
fn place(places: Map<Name, Int>, plan: Name) -> Int { places.get(plan) else 0 }
