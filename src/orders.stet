// Assembles one member's order for one day from the ruling on each pair of their plans.
import graph
import ./grounds { Ground }
import ./names { Name }
import ./pairs { Ruling }
import ./profiles { Fact, Profile }
import ./rules { Rule }

// `grounds` has the facts that the deciding rule read, and is empty if no rule has decided.
pub data Pair { left: Name, right: Name, ruling: Ruling, grounds: List<Ground> = [] }

pub type Outcome =
  | completed(line: List<Name>)  // the plans, starting with the one that pays first
  | open(questions: List<Fact>)
  // No answer could complete the order, so nothing is asked. Each circle is a group of plans in
  // which each comes both before and after the others.
  | review(circles: List<List<Name>>, ties: List<Pair>)

pub data Order { plans: List<Name>, pairs: List<Pair>, outcome: Outcome }

// The plan that pays first and then the other, if a rule has decided.
pub fn Pair.precedence(self) -> (Name, Name)? {
  match @ruling {
    :decided(_, :left) => (@left, @right)
    :decided(_, :right) => (@right, @left)
    :waiting(_, _) | :tied => none
  }
}

// `active` has a profile for each plan that covers the member, and no two have the same plan.
pub fn settle(rules: [Rule], member: Name, active: [Profile]) -> Order {
  plans = active.map(profile => profile.plan)
  compared = compare_all(rules, member, active)
  Order { plans, pairs: compared, outcome: assemble(plans, compared) }
}

fn compare_all(rules: [Rule], member: Name, active: [Profile]) -> List<Pair> {
  var compared = List<Pair>()
  for at, left in active {
    for right in active[at + 1..] { compared.push(explained_pair(rules, member, left, right)) }
  }

  compared
}

fn explained_pair(rules: [Rule], member: Name, left: Profile, right: Profile) -> Pair {
  ruling = pairs.compare(rules, member, left, right)
  found: List<Ground> = match ruling {
    :decided(at, :left) => grounds.of(rules[at], left, right)
    :decided(at, :right) => grounds.of(rules[at], right, left)
    :waiting(_, _) | :tied => []
  }

  Pair { left: left.plan, right: right.plan, ruling, grounds: found }
}

fn assemble(plans: [Name], compared: [Pair]) -> Outcome {
  if line_up(plans, compared) is some(line) { return :completed(line) }
  circles = find_circles(plans, compared)
  ties = compared.filter(pair => pair.ruling is :tied)
  if not circles.is_empty() or not ties.is_empty() { return :review(circles, ties) }

  var questions = Set<Fact>()
  for pair in compared {
    if pair.ruling is :waiting(_, needs) { questions.extend(needs) }
  }

  :open(questions.keys())
}

// The order that every pair has decided on, if there is one. In such an order, a plan's place is
// the number of plans that pay before it.
fn line_up(plans: [Name], compared: [Pair]) -> List<Name>? {
  var places = Map<Name, Int>()
  for pair in compared {
    (_, second) = try pair.precedence()
    places.increment(second)
  }

  for pair in compared {
    (first, second) = try pair.precedence()
    if place(places, first) >= place(places, second) { return none }
  }

  plans.sorted_by(plan => place(places, plan))
}

// A plan that never comes second has no entry.
fn place(places: Map<Name, Int>, plan: Name) -> Int { places.get(plan) else 0 }

fn find_circles(plans: [Name], compared: [Pair]) -> List<List<Name>> {
  edges = compared.filter_map(pair => pair.precedence())
  groups = graph.strongly_connected_components(plans, edges)
  groups.filter(group => group.size > 1).map(group => group.sorted()).sorted()
}
