// Compares the checker with a validator that's written by hand for one problem, and shares no code
// with it.
import ./checker
import ./plan

const roads = """
  line N M
  repeat M
    line U V
  end
  1 <= N <= 4
  0 <= M <= 4
  1 <= U, V <= N
  connected(N, U, V)
  subtask small
    N <= 2
  end
  subtask tree
    tree(N, U, V)
  end
  """

type Answer = fault(line: Int, column: Int) | subtasks(List<Text>)

data BadColumn { column: Int }

// Every number in this problem is one digit.
fn digit_at(line: Str, at: Size, low: Int, high: Int) -> Int {
  word = line[at..].cut(' ').0
  for value in low..=high {
    if word == "{value}" { return value }
  }

  fail BadColumn { column: at + 1 }
}

fn pair_in(line: Str, second_low: Int, high: Int) -> (Int, Int) {
  first = digit_at(line, 0, 1, high)
  if line.size == 1 { fail BadColumn { column: 2 } }
  second = digit_at(line, 2, second_low, high)
  if line.size > 3 { fail BadColumn { column: 4 } }
  (first, second)
}

fn by_hand(file: Str) -> Answer {
  lines = file.split('\n').list()
  var n = 0, m = 0, colors = [0, 1, 2, 3, 4]
  for row, line in lines {
    if row > m {
      if row == lines.size - 1 and line.is_empty() { break }
      return :fault(row + 1, 1)
    }

    (a, b) = (if row == 0 { pair_in(line, 0, 4) } else { pair_in(line, 1, n) }) catch e {
      return :fault(row + 1, e.column)
    }

    if row == lines.size - 1 { return :fault(row + 1, 4) }
    if row == 0 {
      (n, m) = (a, b)
    } else {
      (from, to) = (colors[a], colors[b])
      for edit color in colors {
        if color == from { color = to }
      }
    }

    if row == m and colors[1..=n].any(color => color != colors[1]) { return :fault(row + 1, 4) }
  }

  var subtasks = List<Text>()
  if n <= 2 { subtasks.push("small") }
  if m == n - 1 { subtasks.push("tree") }
  :subtasks(subtasks)
}

fn by_checker(format: plan.Plan, file: Str) -> Answer? {
  match checker.check_file(format, file) {
    :accepted(found) => :subtasks(found.subtasks)
    :rejected(found) => :fault(found.line, found.column)
    :undecided(_) => none
  }
}

type Vertex = Int where 1 <= it <= 4

test "the checker agrees on any small graph, and after any one slip in typing it" (
  n: Vertex,
  edges: List<(Vertex, Vertex)>,
) {
  format = plan.compile(roads)
  kept = edges.first_items(5)
  file = "{n} {kept.size}\n" + kept.map(((u, v)) => "{u % n + 1} {v % n + 1}\n").join("")
  expect by_checker(format, file) == by_hand(file)
  for at in 0..=file.size {
    for typed in ["", " ", "\n", "0", "1", "3", "5", "-"] {
      for resume in at..=min(at + 1, file.size) {
        damaged = "{file[..at]}{typed}{file[resume..]}"
        expect (damaged, by_checker(format, damaged)) == (damaged, some(by_hand(damaged)))
      }
    }
  }
}
