test "a formula reads the latest values" {
  formula = Formula.binary(:subtract, :value(1), :constant(1))
  expect formula.evaluate(Memory { values: [7, 5] }) == 4
}

test "division rounds down" {
  expect apply(:divide, -7, 2) == -4
  expect apply(:remainder, -7, 2) == 1
}

test "a quotient and a remainder make up the dividend" (a: Int, b: Int) {
  if b != 0 {
    expect apply(:divide, a, b) * b + apply(:remainder, a, b) == a
  }
}

test "a power is repeated multiplication" {
  for base in -12..=12 {
    var expected: i128 = 1
    for exponent in 0..30 {
      expect apply(:power, base, exponent) == expected
      expected *= base
    }
  }

  expect apply(:power, -2, 127) == i128.min_value()
  expect apply(:power, -1, i128.max_value()) == -1
}

test "what has no exact answer fails" {
  expect apply(each(Operator.divide, Operator.remainder), 1, 0) fails :zero_divisor
  expect apply(:power, 2, -1) fails :negative_exponent
  expect apply(:power, 2, 127) fails :overflow
  expect apply(:add, i128.max_value(), 1) fails :overflow
  expect apply(:subtract, 0, i128.min_value()) fails :overflow
  expect apply(:multiply, i128.max_value(), 2) fails :overflow
  expect apply(:divide, i128.min_value(), -1) fails :overflow
  expect apply(:remainder, i128.min_value(), -1) == 0
}
