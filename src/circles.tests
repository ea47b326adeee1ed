import graph

type Position = Int where 0 <= it < 8

const eight: List<Name> = ["H", "B", "F", "A", "C", "G", "E", "D"]

test "the circles are the graph package's, once each and in order" (
  drawn: List<(Position, Position)>,
) {
  links = drawn.filter(((from, to)) => from != to).map(((from, to)) => (eight[from], eight[to]))
  groups = graph.strongly_connected_components(eight, links).filter(group => group.size > 1)
  expect find(eight, links) == groups.map(group => group.sorted()).sorted()
}

test "circles that share a plan are one group, and a plan that only follows them is left out" {
  links: List<Link> = [
    ("A", "B"),
    ("B", "C"),
    ("C", "A"),
    ("C", "D"),
    ("D", "E"),
    ("E", "C"),
    ("E", "F"),
  ]
  expect find(eight, links) == [["A", "B", "C", "D", "E"]]
}
