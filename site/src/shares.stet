import ./cells { Units }

// Shares whole units in proportion to the weights.
pub fn share(total: Units, weights: [Units]) -> List<Units> {
  require weights.sum() > 0
  claim result.size == weights.size
  claim result.sum() == total

  // Each share is less than one unit away from its exact proportion.
  claim every i in 0..weights.size {
    -weights.sum() < result[i] * weights.sum() - total * weights[i] < weights.sum()
  }

  whole: Int = weights.sum()
  var shares = List<Units>(), owed: i128 = 0
  for index, weight in weights {
    invariant 0 <= owed < whole and shares.size == index
    invariant shares.sum() * whole + owed == total * weights[..index].sum()
    invariant every i in 0..index { -whole < shares[i] * whole - total * weights[i] < whole }

    // The fraction of a unit that one share can't take is owed to the next.
    owed += i128(total) * weight
    shares.push(Int(owed / whole))
    owed %= whole
  }

  shares
}

expect share(10, [1, 1, 1]) == [3, 3, 4]
expect share(1, [5, 0, 5]) == [0, 0, 1]
expect share(0, [2, 7]) == [0, 0]

expect share(9_000_000_000_000, [2_000_000_000, 1_000_000_000])
  == [6_000_000_000_000, 3_000_000_000_000]
