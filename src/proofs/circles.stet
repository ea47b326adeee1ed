// Why the table of what leads where has every path, and nothing else.
part of circles

spec fn is_square(reach: [List<Bool>], size: Int) -> Bool {
  reach.size == size and every row in reach { row.size == size }
}

spec fn is_marked(reach: [List<Bool>], from: Int, to: Int) -> Bool {
  0 <= from < reach.size and 0 <= to < reach[from].size and reach[from][to]
}

spec fn has_links(reach: [List<Bool>], plans: [Name], links: [Link]) -> Bool {
  every i, from in plans {
    every j, to in plans {
      if links.has((from, to)) { is_marked(reach, i, j) }
    }
  }
}

spec fn is_sound(reach: [List<Bool>], plans: [Name], links: [Link]) -> Bool {
  every i, from in plans {
    every j, to in plans {
      if is_marked(reach, i, j) { leads(links, from, to) }
    }
  }
}

spec fn is_exact(reach: [List<Bool>], plans: [Name], links: [Link]) -> Bool {
  every i, from in plans {
    every j, to in plans { is_marked(reach, i, j) == leads(links, from, to) }
  }
}

// Whether going by way of one of the first `count` plans would add nothing.
spec fn is_closed(reach: [List<Bool>], count: Int) -> Bool {
  every via in 0..count {
    every i in 0..reach.size {
      every j in 0..reach.size {
        if is_marked(reach, i, via) and is_marked(reach, via, j) { is_marked(reach, i, j) }
      }
    }
  }
}

spec fn is_extended(before: [List<Bool>], after: [List<Bool>], via: Int) -> Bool {
  is_square(after, before.size) and every i in 0..before.size {
    every j in 0..before.size {
      is_marked(after, i, j)
        == (is_marked(before, i, j) or (is_marked(before, i, via) and is_marked(before, via, j)))
    }
  }
}

spec fn is_group_of(group: [Name], plans: [Name], reach: [List<Bool>], one: Int) -> Bool {
  every name: Name {
    group.has(name) == any at, plan in plans {
      plan == name and is_marked(reach, one, at) and is_marked(reach, at, one)
    }
  }
}

proof fn a_link_leads(links: [Link], from: Name, to: Name) {
  require links.has((from, to))
  claim leads(links, from, to)

  prove joins(Path { plans: [from, to] }, links, from, to)
}

proof fn paths_join(links: [Link], from: Name, via: Name, to: Name) {
  claim if leads(links, from, via) and leads(links, via, to) { leads(links, from, to) }

  prove every one: Path {
    every other: Path {
      if joins(one, links, from, via) and joins(other, links, via, to) { leads(links, from, to) }
    }
  } by {
    prove joins(Path { plans: one.plans + other.plans[1..] }, links, from, to)
  }
}

proof fn stays_among(plans: [Name], links: [Link]) {
  claim every from: Name {
    every to: Name {
      if are_among(links, plans) and leads(links, from, to) { plans.has(from) and plans.has(to) }
    }
  }
}

proof fn stays_sound(
  before: [List<Bool>],
  after: [List<Bool>],
  via: Int,
  plans: [Name],
  links: [Link],
) {
  require 0 <= via < plans.size, before.size == plans.size
  require is_extended(before, after, via), is_sound(before, plans, links)
  claim is_sound(after, plans, links)

  prove every i, from in plans {
    every j, to in plans {
      if is_marked(after, i, j) { leads(links, from, to) }
    }
  } by {
    paths_join(links, from, plans[via], to)
  }
}

proof fn follows_path(
  reach: [List<Bool>],
  plans: [Name],
  links: [Link],
  path: Path,
  i: Int,
  j: Int,
) {
  require are_among(links, plans), has_links(reach, plans, links)
  require reach.size == plans.size, is_closed(reach, plans.size)
  require 0 <= i < plans.size, 0 <= j < plans.size, joins(path, links, plans[i], plans[j])
  claim is_marked(reach, i, j)
  decreases path.plans.size

  spec shorter = path.plans[..path.plans.size - 1]
  if shorter.size >= 2 and plans.find(shorter[shorter.size - 1]) is some(via) {
    follows_path(reach, plans, links, Path { plans: shorter }, i, via)
  }
}

proof fn misses_no_path(reach: [List<Bool>], plans: [Name], links: [Link]) {
  require are_among(links, plans), has_links(reach, plans, links), is_sound(reach, plans, links)
  require reach.size == plans.size, is_closed(reach, plans.size)
  claim is_exact(reach, plans, links)

  prove every i, from in plans {
    every j, to in plans {
      if leads(links, from, to) { is_marked(reach, i, j) }
    }
  } by {
    prove every path: Path {
      if joins(path, links, from, to) { is_marked(reach, i, j) }
    } by {
      follows_path(reach, plans, links, path, i, j)
    }
  }
}

proof fn group_is_a_circle(
  group: [Name],
  plans: [Name],
  links: [Link],
  reach: [List<Bool>],
  at: Int,
) {
  require are_among(links, plans), is_exact(reach, plans, links)
  require 0 <= at < plans.size, is_marked(reach, at, at), is_group_of(group, plans, reach, at)
  claim is_a_circle(group, links)

  spec hub = plans[at]
  prove every other: Name { group.has(other) == share_a_circle(links, hub, other) }

  // Any two plans of the group are joined by way of the hub, and so is any plan that circles one.
  prove every one in group {
    every other: Name { group.has(other) == share_a_circle(links, one, other) }
  } by {
    // Each of those two facts needs a path in both directions.
    paths_join(links, one, hub, other)
    paths_join(links, other, hub, one)
    paths_join(links, hub, one, other)
    paths_join(links, other, one, hub)
  }
}

// Two links that end where they began are a circle, and so are three.
pub proof fn short_circles_count(links: [Link], a: Name, b: Name, c: Name) {
  claim if links.has((a, b)) and links.has((b, c)) and (c == a or links.has((c, a))) {
    leads(links, a, a)
  }

  // Each link is a path, and those join end to end.
  if links.has((a, b)) and links.has((b, c)) {
    a_link_leads(links, a, b)
    a_link_leads(links, b, c)
    if links.has((c, a)) { a_link_leads(links, c, a) }
    paths_join(links, a, b, c)
    paths_join(links, a, c, a)
  }
}
