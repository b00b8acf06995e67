// Why counting joins decides whether a graph is connected. Each piece has one leader, which is its
// least vertex, and an edge between two pieces takes one leader away.
part of pieces

spec fn leader(edges: [(i128, i128)], vertex: i128) -> i128 {
  claim result <= vertex

  (a, b) = edges.last() else return vertex
  rest = edges[..edges.size - 1]
  (own, first, second) = (leader(rest, vertex), leader(rest, a), leader(rest, b))
  if own == max(first, second) { min(first, second) } else { own }
}

spec fn joins_in(edges: [(i128, i128)]) -> Int {
  (a, b) = edges.last() else return 0
  rest = edges[..edges.size - 1]
  joins_in(rest) + Int(leader(rest, a) != leader(rest, b))
}

spec fn leaders_up_to(edges: [(i128, i128)], last: i128) -> Int {
  claim result >= 0

  if last < 1 {
    0
  } else {
    leaders_up_to(edges, last - 1) + Int(leader(edges, last) == last)
  }
}

// The sets are the graph's pieces. A vertex or a number that isn't in use yet stands alone.
spec fn mirrors(numbers: Map<i128, Size>, sets: UnionFind, edges: [(i128, i128)]) -> Bool {
  (every number: Int {
    if number >= numbers.size { sets.smallest_in_set(number) == number }
  })
    and (every vertex: i128 {
      if not numbers.has(vertex) { leader(edges, vertex) == vertex }
    })
    and every vertex, number in numbers {
      sets.smallest_in_set(number) < numbers.size and every other: i128 {
        (leader(edges, other) == leader(edges, vertex))
          == (numbers.get(other) is some(it)
            and sets.smallest_in_set(it) == sets.smallest_in_set(number))
      }
    }
}

proof fn joined_by_leader(edges: [(i128, i128)], from: i128, to: i128) {
  about are_joined(edges, from, to)
  claim are_joined(edges, from, to) == (leader(edges, from) == leader(edges, to))

  if edges.last() is some((a, b)) {
    rest = edges[..edges.size - 1]
    joined_by_leader(rest, from, to)
    joined_by_leader(rest, from, a)
    joined_by_leader(rest, from, b)
    joined_by_leader(rest, a, to)
    joined_by_leader(rest, b, to)
  }
}

proof fn leader_leads_itself(edges: [(i128, i128)], vertices: i128, vertex: i128) {
  require are_within(edges, vertices), vertex >= 1
  claim leader(edges, vertex) >= 1 and leader(edges, leader(edges, vertex)) == leader(edges, vertex)

  if edges.last() is some((a, b)) {
    rest = edges[..edges.size - 1]
    leader_leads_itself(rest, vertices, vertex)
    leader_leads_itself(rest, vertices, a)
    leader_leads_itself(rest, vertices, b)
  }
}

proof fn one_leader_goes(edges: [(i128, i128)], vertices: i128, last: i128) {
  require are_within(edges, vertices), edges.size > 0

  spec rest = edges[..edges.size - 1]
  spec edge = edges[edges.size - 1]
  spec first = leader(rest, edge.0)
  spec second = leader(rest, edge.1)
  claim leaders_up_to(edges, last)
    == leaders_up_to(rest, last) - Int(first != second and max(first, second) <= last)

  // Whichever end loses its leader, that leader was being counted.
  leader_leads_itself(rest, vertices, edge.0)
  leader_leads_itself(rest, vertices, edge.1)
  if last >= 1 { one_leader_goes(edges, vertices, last - 1) }
}

proof fn leaders_by_joins(edges: [(i128, i128)], vertices: i128) {
  require are_within(edges, vertices), vertices >= 0
  decreases edges.size + vertices
  claim leaders_up_to(edges, vertices) == vertices - joins_in(edges)

  if edges.size > 0 {
    leaders_by_joins(edges[..edges.size - 1], vertices)
    one_leader_goes(edges, vertices, vertices)
  } else if vertices > 0 {
    leaders_by_joins(edges, vertices - 1)
  }
}

proof fn connected_by_leaders(edges: [(i128, i128)], vertices: i128, last: i128) {
  require are_within(edges, vertices), last >= 1
  claim leaders_up_to(edges, last) >= 1
  claim (leaders_up_to(edges, last) == 1) == every vertex in 1..=last { leader(edges, vertex) == 1 }

  leader_leads_itself(edges, vertices, last)
  if last > 1 { connected_by_leaders(edges, vertices, last - 1) }
}

proof fn connected_by_joins(edges: [(i128, i128)], vertices: i128) {
  require are_within(edges, vertices), vertices >= 1
  claim is_connected(edges, vertices) == (joins_in(edges) == vertices - 1)

  leaders_by_joins(edges, vertices)
  connected_by_leaders(edges, vertices, vertices)
}
