// The numbers in the register, and how uncertainty accumulates. Each is in its gauge's unit.

// These are exact, so that rounding never decides whether a lens is within its limits.
pub type Quantity = Decimal(6)

// What a client sends has at most 15 digits, which a JSON reader that uses floats keeps exactly.
pub type Reading = Quantity where -100_000_000 <= it <= 100_000_000
pub type StatedError = Quantity where 0 < it <= 100_000_000

// The uncertainty of a whole chain.
pub type Uncertainty = Quantity where it > 0

spec fn square(n: Int) -> Int { n * n }

// Returns the uncertainty of a gauge, from its master's and that of the check itself.
pub fn accumulate(master: Uncertainty, own: StatedError) -> Uncertainty {
  // It's the root of the sum of their squares, rounded up.
  claim square(result.units - 1) < square(master.units) + square(own.units) <= square(result.units)

  // A gauge never looks as good as its master, or better than its check.
  claim result > master and result >= own

  sum_of_squares = i128(master.units) * master.units + i128(own.units) * own.units
  var too_small = max(master.units, own.units), enough = master.units + own.units
  while enough - too_small > 1 {
    // The two close in on the root, since an i128 has no isqrt.
    invariant square(too_small) < sum_of_squares <= square(enough)

    middle = too_small + (enough - too_small) / 2
    if i128(middle) * middle < sum_of_squares { too_small = middle } else { enough = middle }
  }

  Quantity.units(enough)
}

expect accumulate(0.003, 0.004) == 0.005
expect accumulate(1, 1) == 1.414214
expect accumulate(100_000_000, 0.000001) == 100_000_000.000001
expect accumulate(100_000_000, 100_000_000) == 141_421_356.23731
