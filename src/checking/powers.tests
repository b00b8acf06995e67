// Draws limits whose powers pass 128 bits, and compares the checker with the validator in
// reference.tests, which writes such numbers out.
import random { Rng }
import ./comparison { Comparison }
import ./syntax { Relation }

// Their powers and products fall on both sides of 128 bits, and some cancel each other.
const numbers = [0, 1, -1, 2, 2, -2, 3, 10, -1_000, 1 << 62, Int.max_value(), Int.min_value()]

// The validator writes out a power with any of the first, and has a stand-in for the second.
const exact_exponents: List<Int> = [
  0, 1, 2, 3, 4, 63, 126, 127, 128, 189, 252, 256, 385, 640, 1_000,
]

const vast_exponents: List<Int> = [1_001, 1_000_000, 1_000_000_000_000_000_000, Int.max_value()]

// A file has a base K, an exponent N, and three other numbers.
type Drawer { rng: Rng, exponents: List<Int> }

fn Drawer.number(edit self) -> Int { numbers[@rng.below(numbers.size)] }

fn Drawer.exponent(edit self) -> Int { @exponents[@rng.below(@exponents.size)] }

fn Drawer.one_of(edit self, choices: [Text]) -> Text { choices[@rng.below(choices.size)] }

// An expression with that many powers, and that many other numbers.
fn Drawer.side(edit self, powers: Size, others: Size) -> Text {
  var parts = List<Text>()
  for _ in 0..powers {
    fixed = "{@exponent()}"
    parts.push("{@one_of(["K", "K", "2", "(-2)", "A"])}^{@one_of(["N", "N", fixed])}")
  }

  for _ in 0..others { parts.push(@one_of(["A", "A", "B", "C", "1", "7"])) }
  while parts.size > 1 {
    (a, b) = (parts.remove(@rng.below(parts.size)), parts.remove(@rng.below(parts.size)))
    joined = match @rng.below(4) {
      0 => "{@one_of(["min", "max"])}({a}, {b})"
      else => "({a} {@one_of(["+", "-", "*", "*"])} {b})"
    }

    parts.push(@one_of(["", "", "-"]) + joined)
  }

  @one_of(["", "", "-"]) + parts[0]
}

// Compares the checker with the validator on some files, under a limit between the sides.
fn Drawer.compare(edit self, one: Str, other: Str, may_give_up: Bool) {
  sign = @one_of(Relation.all.map(it => copy it.symbol))
  limit = @one_of(["{one} {sign} {other}", "{other} {sign} {one}"])
  source = "line A K B N C\n" + @one_of([limit, "subtask a\n{limit}\nend"])
  both = Comparison(source)
  for _ in 0..10 {
    file = "{@number()} {@number()} {@number()} {@exponent()} {@number()}\n"
    expect both.agreed_answer(file, may_give_up) is :accepted(_, _, _) | :rejected(_, _, _)
  }
}

test "a limit between one power's side and a 64-bit number gets the exact answer" {
  set_time_limit(120s)
  var drawer = Drawer { rng: random.new(1), exponents: exact_exponents + vast_exponents }
  for round in 0..3_000 {
    (one, other) = (drawer.side(1, round % 7), drawer.one_of(["A", "C", "0", "1", "10^6", "B / 2"]))
    drawer.compare(one, other, may_give_up: false)
  }
}

test "a limit with several powers gets the exact answer or none" {
  set_time_limit(120s)
  var drawer = Drawer { rng: random.new(2), exponents: exact_exponents }
  for round in 0..3_000 {
    (one, other) = (drawer.side(1 + round % 2, round % 3), drawer.side(1, round % 5 / 3))

    // A bare min or max would make two limits, and one may be left open while the other is broken.
    drawer.compare("0 + {one}", "0 + {other}", may_give_up: true)
  }
}
