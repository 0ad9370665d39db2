// An exact model of the voltage of any circuit, for cores that are too large to search.
//
// A voltage is a polynomial in x, where multiplying by x turns it by 1 / (3 * slots) of a turn.
// Two polynomials are the same voltage exactly when they differ by a multiple of the cyclotomic
// polynomial of order 3 * slots, so each is kept as its remainder after dividing by that.

// The coefficients, from the constant term up.
type Polynomial = List<Int>

// The divisor's leading coefficient has to be 1, and it has to leave no remainder.
fn quotient(dividend: [Int], divisor: [Int]) -> Polynomial {
  var rest = copy dividend, found = List.filled(dividend.size - divisor.size + 1, 0)
  for power in reverse 0..found.size {
    found[power] = rest[power + divisor.size - 1]
    for at, term in divisor { rest[power + at] -= found[power] * term }
  }

  expect rest.all(term => term == 0)
  found
}

// x^order - 1 is the product of the cyclotomic polynomials of the order's divisors.
fn cyclotomic(order: Int) -> Polynomial {
  var found = List.filled(order + 1, 0)
  found[0] = -1
  found[order] = 1
  for divisor in 1..order {
    if order % divisor == 0 { found = quotient(found, cyclotomic(divisor)) }
  }

  found
}

expect cyclotomic(3) == [1, 1, 1]
expect cyclotomic(12) == [1, 0, -1, 0, 1]

// Returns the voltages of length 1, at each of a turn's `order` equal steps.
fn unit_voltages(order: Int) -> List<Polynomial> {
  modulus = cyclotomic(order)
  var units = List<Polynomial>(), unit = List.filled(modulus.size - 1, 0)
  unit[0] = 1
  for _ in 0..order {
    units.push(unit)
    unit.insert(0, 0)
    top = unit.pop() else panic("a term was just inserted")
    for at, edit term in unit { term -= top * modulus[at] }
  }

  units
}

// Returns how many of the voltages are independent, by Gaussian elimination in whole numbers.
fn rank(voltages: [Polynomial]) -> Int {
  var by_lowest_power = Map<Int, Polynomial>()
  for voltage in voltages {
    var rest = copy voltage
    for power in 0..rest.size {
      factor = rest[power]
      if factor == 0 { continue }
      pivot = by_lowest_power.get(power) else {
        by_lowest_power[power] = rest
        break
      }

      for at, edit term in rest { term = term * pivot[power] - factor * pivot[at] }
    }
  }

  by_lowest_power.size
}

expect rank([[2, 4, 0], [3, 6, 0], [0, 1, 1], [2, 5, 1]]) == 2

// Whether any circuit has a voltage that isn't 0, and is a third of a turn after another's. A
// circuit may pass through any slots, any number of times, either way. `angles` has the angles at
// which there are slots, with `slots` steps to a turn.
pub fn can_be_third_apart(slots: Int, angles: [Int]) -> Bool {
  units = unit_voltages(3 * slots)
  sides = angles.map(angle => copy units[3 * angle])
  turned = angles.map(angle => copy units[(3 * angle + slots) % (3 * slots)])

  // The sums of these and the sums of those have more than 0 in common just if the ranks overlap.
  rank(sides + turned) < rank(sides) + rank(turned)
}

// No two of these slots are a third of a turn apart, but their difference is that far from one.
expect can_be_third_apart(6, [0, 1])
expect not can_be_third_apart(6, [0, 3])
