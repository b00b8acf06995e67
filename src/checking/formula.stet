// The arithmetic of sizes and bounds. It's exact or it fails, and never wraps.
import ./syntax { Operator }

// An expression whose names have been looked up. Each Size is a position in a list of Memory's.
pub type Formula =
  | constant(i128)
  | value(Size)
  | element(Size, Formula)
  | sum(Size)
  | binary(Operator, Formula, Formula)

// What formulas can see of the file so far. `values` has the latest value of each name, and `lists`
// has all the values of those that a formula indexes.
pub data Memory { values: List<Int>, lists: List<List<Int>> = [], sums: List<Sum> = [] }

pub type Sum = total(i128) | unknown(Trouble)

pub table Trouble   | description: Str {
  overflow          | "a result doesn't fit in 128 bits"
  zero_divisor      | "it divides by zero"
  negative_exponent | "it has a negative exponent"
  missing_element   | "an index is outside its list"
}

// A formula's exact value. It's none if any part has no value, or one that needs over 128 bits.
pub spec fn Formula.value_in(self, memory: Memory) -> Int? {
  match self {
    :constant(number) => Int(number)
    :value(point) => memory.values.get(point)
    :element(point, index) => (try memory.lists.get(point)).get((try index.value_in(memory)) - 1)
    :sum(at) => if memory.sums.get(at) is some(:total(total)) { Int(total) } else { none }
    :binary(operator, left, right) => {
      answer = try answer_of(operator, try left.value_in(memory), try right.value_in(memory))
      if fits(answer) { answer } else { none }
    }
  }
}

// Its value in mathematics, where numbers have no limit. It's none if any part has no value.
pub spec fn Formula.true_value_in(self, memory: Memory) -> Int? {
  claim if @value_in(memory) is some(value) { result == value }

  :binary(operator, left, right) = self else return @value_in(memory)
  answer_of(operator, try left.true_value_in(memory), try right.true_value_in(memory))
}

pub fn Formula.evaluate(self, memory: Memory) -> i128 {
  claim if @value_in(memory) is some(value) { succeeds and result == value } else { fails }

  match self {
    :constant(number) => number
    :value(point) => memory.values[point]
    :element(point, index) => {
      number = index.evaluate(memory)
      if number < 1 or number > memory.lists[point].size { fail Trouble.missing_element }
      memory.lists[point][Int(number) - 1]
    }
    :sum(at) => match memory.sums[at] {
      :total(total) => total
      :unknown(trouble) => fail trouble
    }
    :binary(operator, left, right) => apply(operator, left.evaluate(memory), right.evaluate(memory))
  }
}

pub fn Memory.add_to_sum(edit self, at: Size, term: Formula) {
  claim @values == old @values and @lists == old @lists
  claim @sums == (old @sums).with_item_at(at, @sums[at])

  // A total is exact, or else it's unknown from then on.
  claim if (old @sums)[at] is :total(so_far)
      and term.value_in(old self) is some(value)
      and fits(so_far + value) {
    @sums[at] is :total(total) and total == so_far + value
  } else {
    @sums[at] is :unknown(_)
  }

  :total(so_far) = @sums[at] else return
  @sums[at] = Sum.total(apply(:add, so_far, term.evaluate(self))) catch trouble {
    :unknown(trouble)
  }
}

// An operation's answer in mathematics, where numbers have no limit. It's none if there isn't one.
spec fn answer_of(operator: Operator, a: Int, b: Int) -> Int? {
  match operator {
    :add => a + b
    :subtract => a - b
    :multiply => a * b
    :divide => if b == 0 { none } else { rounded_down(a, b) }
    :remainder => if b == 0 { none } else { a - b * rounded_down(a, b) }
    :power => if b < 0 { none } else { a.power(b) }
    :least => if a <= b { a } else { b }
    :greatest => if a >= b { a } else { b }
  }
}

spec fn rounded_down(a: Int, b: Int) -> Int {
  require b != 0
  claim if b > 0 { result * b <= a < (result + 1) * b } else { result * b >= a > (result + 1) * b }

  if a % b != 0 and (a < 0) != (b < 0) { a / b - 1 } else { a / b }
}

spec fn fits(number: Int) -> Bool { -(1 << 127) <= number < 1 << 127 }

// Division rounds down, so that `A % 2 == 1` is true of negative odd numbers too.
pub fn apply(operator: Operator, a: i128, b: i128) -> i128 {
  // It gives the exact answer, and fails only if there's none that fits in 128 bits.
  claim succeeds == (answer_of(operator, a, b) is some(answer) and fits(answer))
  claim if succeeds {
    answer_of(operator, a, b) is some(answer) and result == answer
  }

  if operator is :divide | :remainder and b == 0 { fail Trouble.zero_divisor }
  if operator is :power and b < 0 { fail Trouble.negative_exponent }

  exact: i128? = match operator {
    :add => a.checked_add(b)
    :subtract => a.checked_sub(b)
    :multiply => a.checked_mul(b)
    // Dividing the least number by -1 overflows.
    :divide => if b == -1 { a.checked_mul(b) } else { a.floor_div(b) }
    :remainder => if b == -1 { 0 } else { a.floor_mod(b) }
    :power => power(a, b)
    :least => min(a, b)
    :greatest => max(a, b)
  }

  exact else fail Trouble.overflow
}

fn power(base: i128, exponent: i128) -> i128? {
  spec answer = Int(base).power(exponent)
  claim if fits(answer) { result is some(found) and found == answer } else { result is none }

  var product: i128 = 1, square = base, rest = exponent
  while rest > 0 {
    invariant answer == product * Int(square).power(rest)
    invariant product != 0 or square == 0

    proof halve_exponent(product, square, rest)
    if rest % 2 == 1 { product = try product.checked_mul(square) }
    rest /= 2
    if rest > 0 { square = try square.checked_mul(square) }
  }

  product
}

// One step of `power` keeps its answer, and overflows only if that answer does.
proof fn halve_exponent(product: Int, square: Int, rest: Int) {
  require rest > 0, fits(product)

  spec answer = product * square.power(rest)
  spec next = if rest % 2 == 1 { product * square } else { product }
  claim answer == next * (square * square).power(rest / 2)
  claim if fits(answer) { fits(next) }
  claim if fits(answer) and product != 0 and rest > 1 { fits(square * square) }

  power_of_product(square, square, rest / 2)
  power_of_sum(square, rest / 2, rest / 2)
  if square != 0 {
    factor_fits(next, (square * square).power(rest / 2))
    if product != 0 and rest > 1 {
      square_fits(square, next * (square * square).power(rest / 2 - 1))
    }
  }
}

proof fn factor_fits(factor: Int, other: Int) {
  require other >= 1
  claim if fits(factor * other) { fits(factor) }

  prove if factor >= 0 { factor * (other - 1) >= 0 } else { factor * (other - 1) <= 0 }
}

// -2^127 fits and 2^127 doesn't, but that isn't a square: its root is just above `root`.
proof fn square_fits(number: Int, other: Int) {
  require other != 0
  claim if fits(number * number * other) { fits(number * number) }

  spec square = number * number
  prove if other > 0 { square * (other - 1) >= 0 } else { square * (other + 1) <= 0 }
  spec root = 2 * 6_521_908_912_666_391_106
  prove if -root <= number <= root { square < 1 << 127 } else { square > 1 << 127 }
}
