type Index = Int where 0 <= it < 6
type Guard = open | only_a | except_a | only_b
data Edge { from: Index, to: Index, guard: Guard }

table filter_for(guard: Guard) -> Filter {
  :open     => :all
  :only_a   => :only(Set.of(["a"]))
  :except_a => :except(Set.of(["a"]))
  :only_b   => :only(Set.of(["b"]))
}

// The claim says that no member is ruled out wrongly. This also tests that the rest are ruled out.
test "the search agrees with spreading a member forward" (edges: List<Edge>, sources: List<Index>) {
  var points = List.filled_by(6, at => Point { is_source: sources.has(at), ways_in: [] })
  for edge in edges {
    points[edge.to].ways_in.push(Way { from: edge.from, filter: filter_for(edge.guard) })
  }

  var reached = List.filled_by(6, at => sources.has(at))
  for _ in 0..6 {
    for edge in edges {
      if reached[edge.from] and edge.guard is :open | :only_a { reached[edge.to] = true }
    }
  }

  expect can_arrive(points, "a") == reached[0]
}
