// Assembles one member's order for one day from the ruling on each pair of their plans.
// claims/orders.stet defines the terms that the claims here use.
pub module

part claims/orders, proofs/orders

import ./circles { Link }
import ./either_side { Verdict }
import ./grounds { Ground }
import ./meaning { Scene, World }
import ./names { Name }
import ./pairs
import ./profiles { Fact, Profile }
import ./rules { Rule }

pub type Ruling = pairs.Ruling
pub type Side = pairs.Side
pub type Crossing = either_side.Crossing

// `grounds` has the facts that the deciding rule read, and is empty if no rule has decided. An
// `across_medicare` rule reads none, and `crossing` has the two rules that its decision rests on.
pub data Pair {
  left: Name,
  right: Name,
  ruling: Ruling,
  grounds: List<Ground> = [],
  crossing: Crossing? = none,
}

pub type Outcome =
  | completed(line: List<Name>)  // the plans, starting with the one that pays first
  | open(questions: List<Fact>)
  // No answer could complete the order, so nothing is asked. Each circle is a group of plans in
  // which each comes both before and after the others.
  | review(circles: List<List<Name>>, ties: List<Pair>)

pub data Order { plans: List<Name>, pairs: List<Pair>, outcome: Outcome }

// The plan that pays first and then the other, if a rule has decided.
pub fn Pair.precedence(self) -> (Name, Name)? {
  match @ruling {
    :decided(_, :left) => (@left, @right)
    :decided(_, :right) => (@right, @left)
    :waiting(_, _) | :tied => none
  }
}

// `active` has a profile for each plan that covers the member.
internal fn settle(rules: [Rule], member: Name, active: [Profile]) -> Order {
  proved require active.all_distinct(profile => profile.plan)

  // The last claim says more, but only these three hold for any rules and profiles.
  claim result.plans == active.map(profile => profile.plan)
  claim has_each_ruling(result.pairs, rules, member, active, active.size)
  claim is_called_for(result.outcome, result.plans, result.pairs)

  claim if meaning.could_each_decide(rules) and belong_together(active) {
    follows_the_rules(result, rules, member, active)
  } by {
    right_pairs_make_a_right_order(result, rules, member, active)
  }

  plans = active.map(profile => profile.plan)
  compared = compare_all(rules, member, active)
  Order { plans, pairs: compared, outcome: assemble(plans, compared) }
}

fn compare_all(rules: [Rule], member: Name, active: [Profile]) -> List<Pair> {
  proved require active.all_distinct(profile => profile.plan)
  claim has_each_ruling(result, rules, member, active, active.size) and has_no_rematch(result)
  claim every pair in result {
    is_a_comparison(pair, rules, member, active) and asks_if_waiting(pair)
  }

  medicare: Profile? = active.first_where(it => it.is_medicare())
  var compared = List<Pair>()
  for at, left in active {
    invariant every pair in compared {
      is_a_comparison(pair, rules, member, active) and asks_if_waiting(pair)
    }

    invariant every pair in compared {
      any i in 0..at { pair.left == active[i].plan }
    }

    invariant has_each_ruling(compared, rules, member, active, at) and has_no_rematch(compared)

    compared += active[at + 1..].map(right => explained_pair(rules, member, left, right, medicare))
  }

  compared
}

fn explained_pair(
  rules: [Rule],
  member: Name,
  left: Profile,
  right: Profile,
  medicare: Profile?,
) -> Pair {
  claim result.left == left.plan and result.right == right.plan
  claim result.ruling == either_side.compare(rules, member, left, right, medicare).ruling
  claim asks_if_waiting(result)
  claim if either_side.can_compare(rules, left, right, medicare) {
    is_right_for(result, rules, member, left, right, medicare)
  }

  Verdict { ruling, crossing } = either_side.compare(rules, member, left, right, medicare)
  found: List<Ground> = match ruling {
    :decided(at, :left) => grounds.of(rules[at], left, right)
    :decided(at, :right) => grounds.of(rules[at], right, left)
    :waiting(_, _) | :tied => []
  }

  Pair { left: left.plan, right: right.plan, ruling, grounds: found, crossing }
}

fn assemble(plans: [Name], compared: [Pair]) -> Outcome {
  proved require is_round_robin(plans, compared)
  claim is_called_for(result, plans, compared)

  if line_up(plans, compared) is some(line) { return :completed(line) }
  groups = circles.find(plans, compared.filter_map(pair => pair.precedence()))
  prove if groups.size > 0 {
    circles.share_a_circle(links_of(compared), groups[0][0], groups[0][0])
  }

  ties = compared.filter(pair => pair.ruling is :tied)
  if not groups.is_empty() or not ties.is_empty() { return :review(groups, ties) }
  prove every pair in compared {
    if pair.ruling is :waiting(_, needs) { is_needed(compared, needs[0]) }
  }

  :open(questions_for(compared))
}

fn questions_for(compared: [Pair]) -> List<Fact> {
  claim result.all_distinct(fact => fact)
  claim every fact: Fact { result.has(fact) == is_needed(compared, fact) }

  var questions = Set<Fact>()
  for at, pair in compared {
    invariant every fact: Fact { questions.has(fact) == is_needed(compared[..at], fact) }

    if pair.ruling is :waiting(_, needs) { questions.extend(needs) }
  }

  questions.keys()
}

// The order that every pair has decided on, if there is one. In such an order, a plan's place is
// the number of plans that pay before it.
fn line_up(plans: [Name], compared: [Pair]) -> List<Name>? {
  proved require is_round_robin(plans, compared)
  claim (result is not none) == (are_all_decided(compared) and not has_circle(compared))
  claim if result is some(line) { is_called_for(:completed(line), plans, compared) }

  places = try count_places(compared)
  for pair in compared {
    (first, second) = try pair.precedence()
    prove if not has_circle(compared) { losses(compared, first) < losses(compared, second) } by {
      the_first_has_fewer_losses(plans, compared, first, second)
    }

    if place(places, first) >= place(places, second) { return none }
  }

  proof rising_places_rule_out_circles(compared, places)
  plans.sorted_by(plan => place(places, plan))
}

// How many plans pay before each, or none unless every pair is decided.
fn count_places(compared: [Pair]) -> Map<Name, Int>? {
  claim (result is not none) == are_all_decided(compared)
  claim if result is some(places) {
    every plan: Name { place(places, plan) == losses(compared, plan) }
  }

  var places = Map<Name, Int>()
  for pair in compared {
    (_, second) = try pair.precedence()
    places.increment(second)
  }

  places
}

// A plan that never comes second has no entry.
fn place(places: Map<Name, Int>, plan: Name) -> Int { places.get(plan) else 0 }
