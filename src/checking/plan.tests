test "a list is a loop over one value, and a constant size is worked out once" {
  expect compile("line A[min(2 * 3, 10)]").steps is [
    :line([
      :repeat(Loop { size: :constant(6), start: 1, turn: 2, end: 4, .. }, [
        :value(Field { name: "A", point: 3, .. }),
      ]),
    ]),
  ]
}

test "a size depends only on single values that come before it" {
  expect compile("line N\nrepeat N as i\nline K A[K + i - N]\nend").steps.size == 2
  expect compile("line A[N] N") fails Mistake { offset: 7, .. }
  expect compile("line A[A]") fails Mistake { offset: 7, .. }
  expect compile("line A[i as i]") fails Mistake { offset: 7, .. }
  expect compile("line A[3] B[A]") fails Mistake { offset: 12, .. }
  expect compile("line A[3] N B[A + N]") fails Mistake { offset: 14, .. }
  expect compile("repeat 2\nline K\nend\nline B[K]") fails Mistake { offset: 27, .. }
}

test "a name is declared once" {
  expect compile("line N N") fails Mistake { offset: 7, message: "the name N is already in use" }
  expect compile("line N A[N as N]") fails Mistake { offset: 14, .. }
}

test "a size that can never be worked out is refused" {
  expect compile("line A[1 / 0]") fails Mistake { offset: 7, .. }
  expect compile("line A[10^40]") fails Mistake { offset: 7, .. }
  expect compile("line A[min(1)]") fails Mistake { offset: 7, .. }
  expect compile("line A[gcd(1, 2)]") fails Mistake { offset: 7, .. }
}

test "a fixed number may pass 128 bits only where a limit can use it" {
  expect compile("line N\n-10^40 <= N * 2^200 <= max(10^40 + 1, 5)").conditions.size == 2
  wrong = each("N <= 10^40 / 2", "N <= 2^10^40", "sum(A * 10^40) <= 1", "distinct(A + 10^40)")
  expect compile("line N A[N]\n{wrong}") fails Mistake { .. }
}

test "a limit compares values that are current together" {
  expect compile("line N A[N]\n1 <= A, N <= 5").conditions.map(it => it.text)
    == ["1 <= A", "1 <= N", "A <= 5", "N <= 5"]
  expect compile("line A[2] B[2]\nA <= B") fails Mistake { offset: 15, .. }
  expect compile("line N\nM <= 5") fails Mistake { offset: 7, .. }
}

test "subtasks have their own names, and a format's size is bounded" {
  expect compile("subtask a\nend\nsubtask a\nend") fails Mistake { offset: 22, .. }
  expect compile("subtask {"가".repeat(40)}\nend").subtasks.size == 1
  expect compile("subtask {"가".repeat(41)}\nend") fails Mistake { offset: 8, .. }
  subtasks = List.filled_by(101, i => "subtask {i}\nend\n")
  expect compile(subtasks[..100].join("")).subtasks.size == 100
  expect compile(subtasks.join("")) fails Mistake { .. }
  expect compile("line N\n" + "N < 1\n".repeat(1_000)).conditions.size == 1_000
  expect compile("line N\n" + "N < 1\n".repeat(1_001)) fails Mistake { .. }
}

test "only a list that has ended can be summed or indexed" {
  expect compile("line A[2] B[sum(A)] C[A[1]]").sum_count == 1
  expect compile("line N\nsum(N) <= 5") fails Mistake { offset: 11, .. }
  expect compile("line N\nN[1] <= 5") fails Mistake { offset: 7, .. }
  expect compile("repeat 2\nline K A[sum(K)]\nend") fails Mistake { offset: 22, .. }
  expect compile("line A[2 as i]\nA[i - 1] < A") fails Mistake { offset: 15, .. }
}

test "a promise is about a list, and has the arguments that its shape takes" {
  layout = "line N\nrepeat N\nline U V\nend\nline K\n"
  expect compile(layout + "tree(N, U, V)\ndistinct(U, V)").conditions.size == 2
  wrong = each(
    "planar(N, U, V)",
    "tree(U, V)",
    "tree(K, U, V)",
    "tree(U, U, V)",
    "distinct(N)",
    "distinct(U, K)",
  )
  expect compile(layout + wrong) fails Mistake { .. }
}

// A stored verdict has the positions of the limits that it reached. If this order changes, old
// verdicts will name the wrong extremes until every test has been rechecked.
test "conditions keep the positions that stored verdicts know them by" {
  source = """
    line N A[N]
    subtask small
      N <= 2
    end
    distinct(A)
    1 <= N, A <= min(8, 9)
    """
  expect compile(source).conditions.map(it => it.text)
    == ["distinct(A)", "1 <= N", "1 <= A", "N <= 8", "N <= 9", "A <= 8", "A <= 9", "N <= 2"]
}

test "implied extremes come after every written condition, and keep their positions too" {
  source = "line N K M\n9 >= N > M >= K > 0\nsubtask a\nN <= 2\nend"
  expect compile(source).conditions[4..].map(it => it.text)
    == ["N <= 2", "2 <= N", "1 <= M", "M <= 8", "K <= 8"]
}

fn implied_in(source: Str) -> List<Text> {
  compile(source).conditions.filter(it => it.extreme?.is_implied == true).map(it => it.text)
}

test "a circle implies nothing where it tightens for ever, and nor does a bound past 128 bits" {
  expect implied_in("line A B\nA <= B <= A <= 9") == ["B <= 9"]
  expect implied_in("line A B C D E\nC <= A < B < A <= D <= E <= 10^30")
    == ["D <= 1{"0".repeat(30)}"]
  expect implied_in("line A B\nA < B <= {each("(-2)^127", "10^40")}") == []
}

test "the longest chain implies extremes that don't count as conditions, and can be a circle" {
  layout = List.filled_by(999, at => "line A{at}\n").join("")
  chain = List.filled_by(998, at => "A{at} < A{at + 1}\n").join("") + "A998 <= 5000\n"
  found = implied_in(layout + chain + "0 <= A0")
  expect (found.size, found[0], found[found.size - 1]) == (1_996, "A0 <= 4002", "998 <= A998")
  expect implied_in(layout + chain + "A998 < A0") == []
}

test "a word isn't a number, and a number isn't a word" {
  wrong = each(
    "S == 5",
    "S <= S",
    "S + 1 == N",
    "-S == N",
    "min(S, S) == N",
    "sum(W) == 1",
    "A[S] == 1",
    "W[1] < 5",
    "increasing(W)",
    "permutation(W)",
    "tree(S, A, A)",
    "line B[S]",
    "line B:int",
    "line B:word[2]",
    "len(N) == 1",
    "len(A[1]) == 1",
    "len(S[1]) == 1",
    "len(S, S) == 1",
    "len(len(S)) == 1",
    `len("a") == 1`,
    `N == "5"`,
    `N != S`,
    `S < "a"`,
    `"a" == "a"`,
    `distinct(W, "a")`,
    `distinct(S)`,
    `count(N, "1") == 1`,
    `count(S, S) == 1`,
    `count(S, "z-a") == 1`,
    `count(S, "a")`,
    `chars(S, "z-a")`,
    `chars(N, "0-9")`,
    `chars("a", "a")`,
    `chars(S, S)`,
    `chars(S, W, "a")`,
    `chars(S, "a") == 1`,
  )
  expect compile("line S:word N A[N] W[N]:word\n{wrong}") fails Mistake { offset: 29..=99, .. }
}

test "a word's length implies extremes as a bare name does, and an element's doesn't" {
  expect implied_in("line S:word K\n1 <= K <= len( S )\nlen(S) <= 5") == ["K <= 5", "1 <= len(S)"]
  expect implied_in("line K W[2 as i]:word\n1 <= K <= len(W[{each("i", "1")}]) <= 5") == []
}

const two_options = """
  line N P[N]
  repeat N as i
    line T
    choose
      line 1 X A[X] S:word
      line 2 R W:word
    end
    line Y
  end
  """

test "an option's value is used only within its line, and its sum anywhere" {
  fine = "X <= T + i + P[X] + A[1] + sum(A) + X[i]\nsum(X) <= sum(R)\nline B[sum(len(S))]"
  expect compile("{two_options}\n{fine}").conditions.size == 2
  wrong = each(
    "X <= R",
    "X <= Y",
    "X <= sum(X)",
    "sum(X + R) <= 5",
    "sum(A) <= R",
    "A[1] <= Y",
    "A[R] == 1",
    "P[X] == P[R]",
    "X[1] == 1",
    "X[i - 1] == 1",
    "len(S[1]) == 1",
    `chars(S[1], "a")`,
    `count(S, "a") == Y`,
    "S == W",
    "distinct(X, R)",
    "tree(N, X, Y)",
    "tree(X, T, Y)",
  )
  expect compile("{two_options}\n{wrong}") fails Mistake { .. }
}

test "an option's value isn't the size of anything outside it" {
  later = each("line 2\nend\nline C[A]", "line 2 C[A]\nend", "end\nrepeat A + 1\nend")
  expect compile("choose\nline 1 A\n{later}") fails Mistake { offset: 25..=35, .. }
}
