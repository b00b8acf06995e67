// Structural promises. Each is judged one entry at a time, so that it's broken at the first entry
// that rules it out.
import ./pieces { Pieces }

pub table Shape | usage: Str {
  distinct      | "distinct(A) or distinct(X, Y)"
  permutation   | "permutation(P)"
  increasing    | "increasing(A)"
  nondecreasing | "nondecreasing(A)"
  simple        | "simple(N, U, V)"
  connected     | "connected(N, U, V)"
  tree          | "tree(N, U, V)"
}

// A graph's first argument is its number of vertices. Any other is part of an entry.
pub fn Shape.is_graph(self) -> Bool { self is :simple | :connected | :tree }

pub table takes(shape: Shape, arguments: Size) -> Bool {
  :distinct                      | 1..=2            => true
  :permutation or :increasing or :nondecreasing | 1 => true
  :simple or :connected or :tree | 3                => true
  _                              | _                => false
}

// What each promise means. In a list of single values, the second of each entry is 0.
pub spec fn holds(shape: Shape, size: i128, entries: [(i128, i128)]) -> Bool {
  holds_so_far(shape, size, entries)
    and (if shape is :permutation {
      every entry in entries { entry.0 <= entries.size }
    })
    and if shape is :connected | :tree { pieces.is_connected(entries, size) }
}

// The part of a promise that no later entry could mend.
pub spec fn holds_so_far(shape: Shape, size: i128, entries: [(i128, i128)]) -> Bool {
  every at in 0..entries.size {
    may_follow(shape, size, entries[..at], entries[at].0, entries[at].1)
  }
}

pub spec fn may_follow(
  shape: Shape,
  size: i128,
  earlier: [(i128, i128)],
  a: i128,
  b: i128,
) -> Bool {
  is_edge = 1 <= a <= size and 1 <= b <= size
  is_new = every it in earlier { it.0 != a or it.1 != b }
  match shape {
    :distinct => is_new
    :permutation => 1 <= a <= size and is_new
    :increasing => every it in earlier { it.0 < a }
    :nondecreasing => every it in earlier { it.0 <= a }
    :simple => is_edge and a != b and is_new and every it in earlier { it.0 != b or it.1 != a }
    :connected => is_edge
    :tree => is_edge and not pieces.are_joined(earlier, a, b)
  }
}

// A list that keeps its promise is never refused part of the way through.
pub proof fn no_entry_is_refused_early(
  shape: Shape,
  size: i128,
  entries: [(i128, i128)],
  count: Size,
) {
  require holds(shape, size, entries), count <= entries.size
  claim holds_so_far(shape, size, entries[..count])
}

// A permutation leaves no number out.
pub proof fn permutation_has_each_number(size: i128, entries: [(i128, i128)], number: i128) {
  require holds(:permutation, size, entries), every entry in entries { entry.1 == 0 }
  require 1 <= number <= entries.size
  claim any entry in entries { entry.0 == number }

  if every entry in entries { entry.0 != number } {
    pigeonhole_in_range(entries + [(number, 0)], entry => entry.0, 1, entries.size + 1)
  }
}

// Why a promise is broken.
pub data Breach { reason: Text }

// Watches one list. `size` is a graph's number of vertices, or else the size of the loop,
// which has fewer entries than that if they're an option's. It comes from the file, so nothing is
// allocated by it.
pub type Watcher {
  pub readonly shape: Shape,
  pub readonly size: i128,
  pub readonly entries: ProofOnly<List<(i128, i128)>> = proof_only([]),
  count: Size = 0,
  previous: i128? = none,
  seen: Set<(i128, i128)> = Set(),
  pieces: Pieces = Pieces(),
}
  claim holds_so_far(@shape, @size, @entries)
  claim @count == @entries.size
  claim @previous == @entries.last()?.0
  claim if @shape is :increasing | :nondecreasing and @previous is some(last) {
    every entry in @entries { entry.0 <= last }
  }
  claim if @shape is :distinct | :permutation {
    every entry: (i128, i128) { @seen.has(entry) == @entries.has(entry) }
  }
  claim if @shape is :simple {
    every edge: (i128, i128) {
      @seen.has(edge)
        == (edge.0 < edge.1 and (@entries.has(edge) or @entries.has((edge.1, edge.0))))
    }
  }
  claim if @shape is :connected | :tree {
    pieces.are_within(@pieces.edges, @size) and pieces.join_alike(@pieces.edges, @entries)
  }

pub fn Watcher.new(shape: Shape, size: i128) -> Watcher {
  claim result.shape == shape and result.size == size and result.entries.size == 0

  Watcher { shape, size }
}

// `b` is the other end of an edge, or the second of a pair. It's 0 in a list of single values.
pub fn Watcher.add(edit self, a: i128, b: i128) {
  claim @shape == old @shape and @size == old @size
  claim succeeds == may_follow(@shape, @size, old @entries, a, b)
  claim if succeeds { @entries == old @entries + [(a, b)] }

  if @shape.is_graph() {
    @demand_in_range(a)
    @demand_in_range(b)
  }

  match @shape {
    :distinct => if not @seen.add((a, b)) { fail Breach { reason: "this repeats an earlier one" } }
    :permutation => {
      @demand_in_range(a)
      if not @seen.add((a, b)) { fail Breach { reason: "{a} appears twice" } }
    }
    :increasing => if @previous is some(last) and a <= last { fail out_of_order(last, a) }
    :nondecreasing => if @previous is some(last) and a < last { fail out_of_order(last, a) }
    :simple => {
      if a == b { fail Breach { reason: "vertex {a} is joined to itself" } }
      if not @seen.add((min(a, b), max(a, b))) {
        fail Breach { reason: "vertices {a} and {b} are joined twice" }
      }
    }
    :connected => _ = @pieces.join(a, b)
    :tree => if not @pieces.join(a, b) { fail Breach { reason: "the edge {a} {b} closes a cycle" } }
  }

  @count += 1
  @previous = a
  @entries = proof_only(@entries + [(a, b)])
}

// Judges what only the whole list can show.
pub fn Watcher.finish(self) {
  claim succeeds == holds(@shape, @size, @entries)

  if @shape is :permutation and @seen.any(entry => entry.0 > @count) {
    fail Breach { reason: "a value is above its length, which is {@count}" }
  }

  if @shape is :connected | :tree {
    if @size < 1 { fail Breach { reason: "it has no vertices" } }
    count = @pieces.count(@size)
    if count != 1 { fail Breach { reason: "it's in {count} pieces" } }
  }
}

pub fn Watcher.demand_in_range(self, value: i128) {
  if value < 1 or value > @size {
    fail Breach { reason: "{value} isn't between 1 and {@size}" }
  }
}

fn out_of_order(last: i128, next: i128) -> Breach { Breach { reason: "{next} comes after {last}" } }
