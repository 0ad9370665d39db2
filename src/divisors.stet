// Facts about divisors and remainders, for the other modules' proofs. Nothing here runs.
//
// A proof's numbers have no limit, so those that go to `gcd` or `trailing_zeros` are required to
// fit in an Int.

pub spec fn divides(divisor: Int, number: Int) -> Bool { divisor > 0 and number % divisor == 0 }

pub proof fn divides_product(divisor: Int, number: Int, factor: Int) {
  require divides(divisor, number)
  claim divides(divisor, number * factor)
}

pub proof fn divides_sum(divisor: Int, a: Int, b: Int) {
  require divides(divisor, a), divides(divisor, b)
  claim divides(divisor, a + b) and divides(divisor, a - b)
}

pub proof fn divides_in_turn(small: Int, middle: Int, large: Int) {
  require divides(small, middle), divides(middle, large)
  claim divides(small, large)
}

pub proof fn common_factor_cancels(divisor: Int, number: Int, factor: Int) {
  require factor > 0
  claim divides(divisor * factor, number * factor) == divides(divisor, number)
}

pub proof fn cofactors_swap(a: Int, b: Int, number: Int) {
  require divides(b, number), divides(a, number / b)
  claim divides(a, number) and divides(b, number / a)

  prove number == number / b / a * b * a
}

pub proof fn same_remainder(divisor: Int, a: Int, b: Int) {
  require divisor > 0, a >= 0, b >= 0
  claim divides(divisor, a - b) == (a % divisor == b % divisor)
}

pub proof fn wraps_once(a: Int, b: Int, modulus: Int) {
  require 0 <= a < modulus, 0 <= b <= modulus
  claim (a + b) % modulus == if a + b < modulus { a + b } else { a + b - modulus }
}

pub proof fn steps_commute(from: Int, a: Int, b: Int, modulus: Int) {
  require from >= 0, a >= 0, b >= 0, modulus > 0
  claim ((from + a) % modulus + b) % modulus == ((from + b) % modulus + a) % modulus
}

pub spec fn step_back(from: Int, distance: Int, modulus: Int) -> Int {
  opaque

  require 0 <= from < modulus, 0 <= distance < modulus
  claim 0 <= result < modulus and (result + distance) % modulus == from

  if from >= distance { from - distance } else { from - distance + modulus }
}

pub proof fn multiples_add(a: Int, b: Int, factor: Int, modulus: Int) {
  require a >= 0, b >= 0, factor >= 0, modulus > 0
  claim (a + b) % modulus * factor % modulus
    == (a * factor % modulus + b * factor % modulus) % modulus
}

pub proof fn divides_gcd_multiple(divisor: Int, a: Int, b: Int, factor: Int) {
  require 0 < a <= Int.max_value(), 0 <= b <= Int.max_value()
  require divides(divisor, a * factor), divides(divisor, b * factor)
  claim divides(divisor, a.gcd(b) * factor)
  decreases b

  // This follows Euclid's algorithm.
  if b > 0 { divides_gcd_multiple(divisor, b, a % b, factor) }
}

pub proof fn gcd_leaves_no_common_factor(a: Int, b: Int, factor: Int) {
  require 0 < a <= Int.max_value(), 0 <= b <= Int.max_value(), factor > 1
  claim not (divides(factor, a / a.gcd(b)) and divides(factor, b / a.gcd(b)))

  common = a.gcd(b)
  if divides(factor, a / common) and divides(factor, b / common) {
    divides_gcd_multiple(factor * common, a, b, 1)
  }
}

// The highest power of two that divides the number.
pub spec fn even_part(number: Int) -> Int {
  opaque

  require 1 <= number <= Int.max_value()
  claim divides(result, number) and number / result % 2 == 1

  1 << number.trailing_zeros()
}
