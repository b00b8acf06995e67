// Returns the position of the entry that breaks the promise, or the list's size if its end does.
fn broken_at(shape: Shape, size: Int, entries: [(Int, Int)]) -> Int? {
  var watcher = Watcher(shape, size)
  for at, (a, b) in entries {
    watcher.add(a, b) catch _ { return at }
  }

  watcher.finish() catch _ { return entries.size }
  none
}

// The slow definitions, which share nothing with Watcher.
fn is_connected(size: Int, edges: [(Int, Int)]) -> Bool {
  var reached: List<Int> = [1]
  for _ in 0..size {
    for (a, b) in edges {
      if reached.has(a) or reached.has(b) { reached.extend([a, b]) }
    }
  }

  size >= 1 and every vertex in 1..=size { reached.has(vertex) }
}

fn is_simple(edges: [(Int, Int)]) -> Bool {
  edges.all(((a, b)) => a != b and edges.count(edge => edge == (a, b) or edge == (b, a)) == 1)
}

test "every graph of up to four vertices and four edges is judged by the definitions" {
  size = each(1..=4)
  pairs = size * size
  for count in 0..=4 {
    for code in 0..pairs.pow(count) {
      edges = List
        .filled_by(count, at => code / pairs.pow(at) % pairs)
        .map(it => (it / size + 1, it % size + 1))
      expect (broken_at(:simple, size, edges) is none) == is_simple(edges)
      expect (broken_at(:connected, size, edges) is none) == is_connected(size, edges)
      expect (broken_at(:tree, size, edges) is none)
        == (is_connected(size, edges) and count == size - 1)
    }
  }
}

test "every list of up to four small values is judged by the definitions" {
  size = each(0..=4)
  for code in 0..6.pow(size) {
    values = List.filled_by(size, at => code / 6.pow(at) % 6)
    entries = values.map(value => (value, 0))
    is_distinct = values.all(value => values.count(it => it == value) == 1)
    expect (broken_at(:distinct, size, entries) is none) == is_distinct
    expect (broken_at(:nondecreasing, size, entries) is none) == values.is_sorted()
    expect (broken_at(:increasing, size, entries) is none) == (values.is_sorted() and is_distinct)
    expect (broken_at(:permutation, size, entries) is none)
      == (values.sorted() == List.filled_by(size, at => at + 1))
  }
}

test "a promise is broken at the first entry that rules it out" {
  expect broken_at(:tree, 5, [(1, 2), (2, 3), (3, 1), (4, 5)]) == 2
  expect broken_at(:simple, 3, [(1, 2), (2, 1), (3, 3)]) == 1
  expect broken_at(:distinct, 3, [(1, 2), (2, 1), (1, 2)]) == 2
  expect broken_at(:connected, 2, [(1, each(0, 3)), (1, 2)]) == 0
}

test "an absurd number of vertices costs nothing" {
  expect broken_at(:connected, Int.max_value(), [(1, Int.max_value())]) == 1
  expect broken_at(:tree, each(0, Int.min_value()), []) == 0
}
