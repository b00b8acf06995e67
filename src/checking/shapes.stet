// Structural promises. Each is judged one entry at a time, so that it's broken at the first entry
// that rules it out.
import ./pieces { Pieces }

pub table Shape | usage: Str {
  distinct      | "distinct(A) or distinct(X, Y)"
  permutation   | "permutation(P)"
  increasing    | "increasing(A)"
  nondecreasing | "nondecreasing(A)"
  simple        | "simple(N, U, V)"
  connected     | "connected(N, U, V)"
  tree          | "tree(N, U, V)"
}

// A graph's first argument is its number of vertices. Any other is part of an entry.
pub fn Shape.is_graph(self) -> Bool { self is :simple | :connected | :tree }

pub table takes(shape: Shape, arguments: Size) -> Bool {
  :distinct                      | 1..=2            => true
  :permutation or :increasing or :nondecreasing | 1 => true
  :simple or :connected or :tree | 3                => true
  _                              | _                => false
}

// Why a promise is broken.
pub data Breach { reason: Text }

// Watches one list. `size` is a graph's number of vertices, or else the list's length. It comes
// from the file, so nothing is allocated by it.
pub type Watcher {
  shape: Shape,
  size: Int,
  previous: Int? = none,
  seen: Set<(Int, Int)> = Set(),
  pieces: Pieces = Pieces(),
}

pub fn Watcher.new(shape: Shape, size: Int) -> Watcher { Watcher { shape, size } }

// `b` is the other end of an edge, or the second of a pair. It's 0 in a list of single values.
pub fn Watcher.add(edit self, a: Int, b: Int) {
  if @shape.is_graph() {
    @demand_in_range(a)
    @demand_in_range(b)
  }

  match @shape {
    :distinct => if not @seen.add((a, b)) { fail Breach { reason: "this repeats an earlier one" } }
    :permutation => {
      @demand_in_range(a)
      if not @seen.add((a, b)) { fail Breach { reason: "{a} appears twice" } }
    }
    :increasing => if @previous is some(last) and a <= last { fail out_of_order(last, a) }
    :nondecreasing => if @previous is some(last) and a < last { fail out_of_order(last, a) }
    :simple => {
      if a == b { fail Breach { reason: "vertex {a} is joined to itself" } }
      if not @seen.add((min(a, b), max(a, b))) {
        fail Breach { reason: "vertices {a} and {b} are joined twice" }
      }
    }
    :connected => _ = @pieces.join(a, b)
    :tree => if not @pieces.join(a, b) { fail Breach { reason: "the edge {a} {b} closes a cycle" } }
  }

  @previous = a
}

// Judges what only the whole list can show.
pub fn Watcher.finish(self) {
  if @shape is :connected | :tree {
    if @size < 1 { fail Breach { reason: "it has no vertices" } }
    count = @pieces.count(@size)
    if count != 1 { fail Breach { reason: "it's in {count} pieces" } }
  }
}

pub fn Watcher.demand_in_range(self, value: Int) {
  if value < 1 or value > @size {
    fail Breach { reason: "{value} isn't between 1 and {@size}" }
  }
}

fn out_of_order(last: Int, next: Int) -> Breach { Breach { reason: "{next} comes after {last}" } }
