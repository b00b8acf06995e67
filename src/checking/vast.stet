// Arithmetic past 128 bits, for judging limits. A power may be too large ever to write out, so it
// can be known by a bound. An operation fails where bounds don't settle its answer's sign.
import big { Integer }
import ./formula { Formula, Memory, Trouble }
import ./syntax { Operator }

// Either `number` itself, or else some number that's at least as far from zero, on the same side.
pub type Vast { number: Integer, is_exact: Bool }

// A bound is never within 1 of zero, where it couldn't say whether a strict limit is reached.
spec fn Vast.stands_for(self, value: Int) -> Bool {
  number = @number.value()
  if @is_exact { value == number } else { value >= number > 1 or value <= number < -1 }
}

fn Vast.new(number: i128) -> Vast { Vast { number: Integer.from_i128(number), is_exact: true } }

// Whether what goes into it may pass 128 bits.
pub table can_join(operator: Operator) -> Bool {
  :add or :subtract or :multiply or :least or :greatest => true
  :divide or :remainder or :power                       => false
}

// How far a limit's left side is above its right, up to 2 either way. That's enough to say whether
// it's met, and with anything to spare.
pub fn lead(left: Formula, right: Formula, memory: Memory) -> Int {
  claim if succeeds {
    left.true_value_in(memory) is some(one)
      and right.true_value_in(memory) is some(other)
      and result == max(-2, min(one - other, 2))
  }

  (a, b) = evaluate_sides(left, right, memory)
  gap = a.minus(b).number
  if gap.to_int() is some(near) and -1 <= near <= 1 { near } else { 2 * gap.sign() }
}

pub fn evaluate_sides(left: Formula, right: Formula, memory: Memory) -> (Vast, Vast) {
  // If there's just one power, the other terms can't cancel this many bits, even multiplied
  // together.
  bits = 128 * (count_terms(left) + count_terms(right))
  (evaluate(left, memory, bits), evaluate(right, memory, bits))
}

// About how long a limit's numbers can get, in units of 128 bits.
pub fn length(left: Formula, right: Formula) -> Int {
  (count_terms(left) + count_terms(right)) * max(count_powers(left) + count_powers(right), 1)
}

// How many numbers a side joins. A power counts as one.
fn count_terms(side: Formula) -> Size {
  :binary(operator, left, right) = side else return 1
  if can_join(operator) { count_terms(left) + count_terms(right) } else { 1 }
}

fn count_powers(side: Formula) -> Size {
  :binary(operator, left, right) = side else return 0
  if can_join(operator) {
    count_powers(left) + count_powers(right)
  } else {
    Int(operator is :power)
  }
}

// A power of up to `bits` bits is exact.
fn evaluate(side: Formula, memory: Memory, bits: Size) -> Vast {
  require bits > 0
  claim if succeeds {
    side.true_value_in(memory) is some(value) and result.stands_for(value)
  }

  :binary(operator, left, right) = side else return Vast(side.evaluate(memory))
  match operator {
    :divide | :remainder => Vast(side.evaluate(memory))
    :power => power(left.evaluate(memory), right.evaluate(memory), bits)
    :add => evaluate(left, memory, bits).plus(evaluate(right, memory, bits))
    :subtract => evaluate(left, memory, bits).minus(evaluate(right, memory, bits))
    :multiply => evaluate(left, memory, bits).times(evaluate(right, memory, bits))
    :least | :greatest => {
      (a, b) = (evaluate(left, memory, bits), evaluate(right, memory, bits))
      if a.minus(b).number.negative == (operator is :least) { a } else { b }
    }
  }
}

fn power(base: i128, exponent: i128, bits: Size) -> Vast {
  require bits > 0
  claim if exponent < 0 { fails } else { succeeds and result.stands_for(Int(base).power(exponent)) }

  if exponent < 0 { fail Trouble.negative_exponent }
  proof sign_of_power(base, exponent)
  if -1 <= base <= 1 { return Vast(formula.apply(:power, base, exponent)) }

  number = Integer.from_i128(base)
  bits_per_factor = number.magnitude.bit_length() - 1
  if exponent < bits and exponent * bits_per_factor < bits {
    proof powers_agree(base, exponent)
    return Vast { number: number.pow(Size(exponent)), is_exact: true }
  }

  proof power_is_past(number.magnitude.value(), bits_per_factor, exponent, bits)
  sign = if base < 0 and exponent % 2 == 1 { -1 } else { 1 }
  Vast { number: Integer.from_int(sign).shl(bits), is_exact: false }
}

proof fn powers_agree(base: Int, exponent: Int) {
  require exponent >= 0
  claim big.power(base, exponent) == base.power(exponent)

  if exponent > 0 { powers_agree(base, exponent - 1) }
}

proof fn sign_of_power(base: Int, exponent: Int) {
  require exponent >= 0
  claim base.power(exponent)
    == if exponent % 2 == 1 { -(-base).power(exponent) } else { (-base).power(exponent) }
  claim if -1 <= base <= 1 { -1 <= base.power(exponent) <= 1 }

  if exponent > 0 { sign_of_power(base, exponent - 1) }
}

proof fn power_is_past(base: Int, bits_per_factor: Int, exponent: Int, bits: Int) {
  require bits_per_factor > 0, base >= Int(2).power(bits_per_factor)
  require exponent >= 0, exponent * bits_per_factor >= bits > 0
  claim base.power(exponent) >= Int(2).power(bits) > 1

  power_grows_with_base(Int(2).power(bits_per_factor), base, exponent)
  power_of_power(2, bits_per_factor, exponent)
  power_grows_with_exponent(2, bits, bits_per_factor * exponent)
}

fn Vast.plus(self, other: Vast) -> Vast {
  sum = @number.add(other.number)
  if not (@still_bounds(sum) and other.still_bounds(sum)) { fail Trouble.overflow }
  Vast { number: sum, is_exact: @is_exact and other.is_exact }
}

// A bound says nothing of a sum in which it has been cancelled.
fn Vast.still_bounds(self, sum: Integer) -> Bool {
  @is_exact or (sum.negative == @number.negative and sum.to_int() is not some(-1..=1))
}

fn Vast.minus(self, other: Vast) -> Vast {
  @plus(Vast { number: other.number.neg(), is_exact: other.is_exact })
}

fn Vast.times(self, other: Vast) -> Vast {
  product = @number.mul(other.number)
  Vast { is_exact: product.is_zero() or (@is_exact and other.is_exact), number: product }
}

// As in "1000", "at least 1000" or "over 10^38".
pub fn Vast.describe(self) -> Text {
  number = @number.to_i128()
    else return if @number.negative { "under -10^38" } else { "over 10^38" }
  if @is_exact { "{number}" } else if number < 0 { "at most {number}" } else { "at least {number}" }
}
