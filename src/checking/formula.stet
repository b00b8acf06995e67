// The arithmetic of sizes and bounds. It's exact or it fails, and never wraps.
import ./syntax { Operator }

// An expression whose names have been looked up. Each Size is a position in a list of Memory's.
pub type Formula =
  | constant(i128)
  | value(Size)
  | element(Size, Formula)
  | sum(Size)
  | binary(Operator, Formula, Formula)

// What formulas can see of the file so far. `values` has the latest value of each name, and `lists`
// has all the values of those that a formula indexes.
pub data Memory { values: List<Int>, lists: List<List<Int>> = [], sums: List<Sum> = [] }

pub type Sum = total(i128) | unknown(Trouble)

pub table Trouble   | description: Str {
  overflow          | "a result doesn't fit in 128 bits"
  zero_divisor      | "it divides by zero"
  negative_exponent | "it has a negative exponent"
  missing_element   | "an index is outside its list"
  wide_argument     | "an argument doesn't fit in 64 bits"
}

pub fn Formula.evaluate(self, memory: Memory) -> i128 {
  match self {
    :constant(number) => number
    :value(point) => memory.values[point]
    :element(point, index) => {
      number = index.evaluate(memory)
      if number < 1 or number > memory.lists[point].size { fail Trouble.missing_element }
      memory.lists[point][Int(number) - 1]
    }
    :sum(slot) => match memory.sums[slot] {
      :total(total) => total
      :unknown(trouble) => fail trouble
    }
    :binary(operator, left, right) => apply(operator, left.evaluate(memory), right.evaluate(memory))
  }
}

pub fn Formula.evaluate_argument(self, memory: Memory) -> Int {
  Int.of(@evaluate(memory)) else fail Trouble.wide_argument
}

pub fn Memory.add_to_sum(edit self, slot: Size, term: Formula) {
  :total(so_far) = @sums[slot] else return
  @sums[slot] = Sum.total(apply(:add, so_far, term.evaluate(self))) catch trouble {
    :unknown(trouble)
  }
}

// Division rounds down, so that `A % 2 == 1` is true of negative odd numbers too.
pub fn apply(operator: Operator, a: i128, b: i128) -> i128 {
  if operator is :divide | :remainder and b == 0 { fail Trouble.zero_divisor }
  if operator is :power and b < 0 { fail Trouble.negative_exponent }

  exact: i128? = match operator {
    :add => a.checked_add(b)
    :subtract => a.checked_sub(b)
    :multiply => a.checked_mul(b)
    // Dividing the least number by -1 overflows.
    :divide => if b == -1 { a.checked_mul(b) } else { a.floor_div(b) }
    :remainder => if b == -1 { 0 } else { a.floor_mod(b) }
    :power => power(a, b)
    :least => min(a, b)
    :greatest => max(a, b)
  }

  exact else fail Trouble.overflow
}

fn power(base: i128, exponent: i128) -> i128? {
  var product: i128 = 1, square = base, rest = exponent
  while rest > 0 {
    if rest % 2 == 1 { product = try product.checked_mul(square) }
    rest /= 2
    if rest > 0 { square = try square.checked_mul(square) }
  }

  product
}
