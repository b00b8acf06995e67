// A graph's connected components, as its edges are added.
part proofs/pieces

import graph { UnionFind }

// Whether a path leads from one vertex to the other. It avoids the last edge, or crosses it once.
pub spec fn are_joined(edges: [(i128, i128)], from: i128, to: i128) -> Bool {
  (a, b) = edges.last() else return from == to
  rest = edges[..edges.size - 1]
  are_joined(rest, from, to)
    or (are_joined(rest, from, a) and are_joined(rest, b, to))
    or (are_joined(rest, from, b) and are_joined(rest, a, to))
}

pub spec fn join_alike(edges: [(i128, i128)], others: [(i128, i128)]) -> Bool {
  every from: i128 {
    every to: i128 { are_joined(edges, from, to) == are_joined(others, from, to) }
  }
}

pub spec fn are_within(edges: [(i128, i128)], vertices: i128) -> Bool {
  every edge in edges { 1 <= edge.0 <= vertices and 1 <= edge.1 <= vertices }
}

pub spec fn is_connected(edges: [(i128, i128)], vertices: i128) -> Bool {
  vertices >= 1 and every vertex in 1..=vertices { are_joined(edges, 1, vertex) }
}

// Vertices are numbered as they appear, so that the memory follows the number of edges, and not the
// largest label.
pub type Pieces {
  numbers: Map<i128, Size> = Map(),
  sets: UnionFind = UnionFind(),
  joins: Size = 0,
  pub readonly edges: ProofOnly<List<(i128, i128)>> = proof_only([]),
}
  claim mirrors(@numbers, @sets, @edges)
  claim @joins == joins_in(@edges)

pub fn Pieces.new() -> Pieces {
  claim result.edges.size == 0

  Pieces {}
}

// Returns false if the two were already connected.
pub fn Pieces.join(edit self, a: i128, b: i128) -> Bool {
  claim result == not are_joined(old @edges, a, b)
  claim @edges == old @edges + [(a, b)]
  claim if not result { join_alike(@edges, old @edges) }

  (first, second) = (@number_of(a), @number_of(b))
  were_apart = @sets.union(first, second)
  if were_apart { @joins += 1 }
  @edges = proof_only(@edges + [(a, b)])
  were_apart
}

// How many pieces the vertices from 1 to `vertices` are in.
pub fn Pieces.count(self, vertices: i128) -> i128 {
  claim if vertices >= 1 and are_within(@edges, vertices) {
    (result == 1) == is_connected(@edges, vertices)
  } by {
    connected_by_joins(@edges, vertices)
  }

  vertices - @joins
}

fn Pieces.number_of(edit self, vertex: i128) -> Size {
  claim @edges == old @edges and @numbers.get(vertex) == result
  claim every other, number in old @numbers { @numbers.get(other) == number }

  next = @numbers.size
  @numbers.get_or_insert(vertex, next)
}
