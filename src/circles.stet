// Finds circular precedence among a member's plans.
part proofs/circles

import ./names { Name }

// A plan, and one that it was ruled to pay before.
pub type Link = (Name, Name)

pub spec data Path { plans: List<Name> }

// Whether the path gets from one plan to the other by following one link or more.
pub spec fn joins(path: Path, links: [Link], from: Name, to: Name) -> Bool {
  plans = path.plans
  plans.size >= 2
    and plans[0] == from
    and plans[plans.size - 1] == to
    and every at in 1..plans.size { links.has((plans[at - 1], plans[at])) }
}

pub spec fn leads(links: [Link], from: Name, to: Name) -> Bool {
  opaque
  any path: Path { joins(path, links, from, to) }
}

pub spec fn share_a_circle(links: [Link], one: Name, other: Name) -> Bool {
  leads(links, one, other) and leads(links, other, one)
}

// Whether every plan that leads back to itself is in a group, and each group has just the plans
// that share a circle with any one of them.
pub spec fn are_the_circles(groups: [List<Name>], links: [Link]) -> Bool {
  (every plan: Name {
    if leads(links, plan, plan) {
      any group in groups { group.has(plan) }
    }
  }) and every group in groups { is_a_circle(group, links) }
}

pub spec fn is_a_circle(group: [Name], links: [Link]) -> Bool {
  group.size > 0 and every one in group {
    every other: Name { group.has(other) == share_a_circle(links, one, other) }
  }
}

// Whether no plan is listed twice, and each link is between two of them.
pub spec fn are_among(links: [Link], plans: [Name]) -> Bool {
  plans.all_distinct(plan => plan)
    and every link in links { plans.has(link.0) and plans.has(link.1) }
}

// The groups of plans in which each comes both before and after the others, in order of name. The
// graph package could find these too, but nothing is proved of its answer.
pub fn find(plans: [Name], links: [Link]) -> List<List<Name>> {
  claim if are_among(links, plans) { are_the_circles(result, links) }

  reach = reach_of(plans, links)
  var groups = List<List<Name>>()
  for at in 0..plans.size {
    invariant if are_among(links, plans) {
      every done in 0..at {
        if reach[done][done] {
          any group in groups { group.has(plans[done]) }
        }
      }
    }

    invariant if are_among(links, plans) {
      every group in groups { is_a_circle(group, links) }
    }

    if not reach[at][at] { continue }
    group = group_of(plans, reach, at)
    prove if are_among(links, plans) { is_a_circle(group, links) } by {
      group_is_a_circle(group, plans, links, reach, at)
    }

    groups.push_unique(group)
  }

  proof stays_among(plans, links)
  groups.sorted()
}

// For each two positions in the list of plans, whether the first leads to the second.
type Reach = List<List<Bool>>

fn group_of(plans: [Name], reach: Reach, one: Size) -> List<Name> {
  proved require is_square(reach, plans.size) and one < plans.size
  claim is_group_of(result, plans, reach, one)

  var group = List<Name>()
  for other, plan in plans {
    if reach[one][other] and reach[other][one] { group.push(plan) }
  }

  group.sorted()
}

// This is Warshall's algorithm.
fn reach_of(plans: [Name], links: [Link]) -> Reach {
  claim is_square(result, plans.size)
  claim if are_among(links, plans) { is_exact(result, plans, links) }

  var reach = direct_reach(plans, links)
  for via in 0..plans.size {
    // The table has every path by way of the plans so far.
    invariant is_square(reach, plans.size) and is_closed(reach, via)

    // It keeps the links, and has nothing that they don't lead to.
    invariant if are_among(links, plans) {
      has_links(reach, plans, links) and is_sound(reach, plans, links)
    }

    spec before = reach
    extend_through(edit reach, via)
    prove if are_among(links, plans) { is_sound(reach, plans, links) } by {
      stays_sound(before, reach, via, plans, links)
    }
  }

  prove if are_among(links, plans) { is_exact(reach, plans, links) } by {
    misses_no_path(reach, plans, links)
  }

  reach
}

fn direct_reach(plans: [Name], links: [Link]) -> Reach {
  claim is_square(result, plans.size)
  claim if are_among(links, plans) {
    has_links(result, plans, links) and is_sound(result, plans, links)
  }

  var reach = List.filled(plans.size, List.filled(plans.size, false))
  for at, (first, second) in links {
    invariant if are_among(links, plans) {
      has_links(reach, plans, links[..at]) and is_sound(reach, plans, links)
    }

    from = plans.find(first) else panic("a link is between two of the plans")
    to = plans.find(second) else panic("a link is between two of the plans")
    proof a_link_leads(links, first, second)
    reach[from][to] = true
  }

  reach
}

// Whatever leads to `via` also leads to all that it does.
fn extend_through(edit reach: Reach, via: Size) {
  proved require is_square(reach, reach.size) and via < reach.size
  claim is_extended(old reach, reach, via)

  onward = copy reach[via]
  for at in 0..reach.size {
    invariant is_square(reach, onward.size) and reach[at..] == (old reach)[at..]

    if reach[at][via] { include(edit reach[at], onward) }
  }
}

fn include(edit row: [Bool], more: [Bool]) {
  require row.size == more.size
  claim every at in 0..row.size { row[at] == ((old row)[at] or more[at]) }

  for at in 0..row.size { row[at] = row[at] or more[at] }
}
