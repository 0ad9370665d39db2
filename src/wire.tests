expect share(200, 4) == [50, 50, 50, 50]
expect share(100, 3) == [34, 33, 33]
expect share(103, 5) == [21, 21, 20, 21, 20]
expect share(90, 4) == [23, 22, 23, 22]
expect share(3, 3) == [1, 1, 1]
expect share(1_000_000, 1) == [1_000_000]

// The model deals one turn at a time, to the first coil that's short of its part of the total.
fn dealt_by_hand(turns: Int, coil_count: Int) -> List<Int> {
  var shares = List.filled(coil_count, 0), at = 0
  for dealt in 0..turns {
    if dealt * coil_count >= (at + 1) * turns { at += 1 }
    shares[at] += 1
  }

  shares
}

test "the shares match dealing the turns by hand, for every remainder up to 48 coils" {
  coil_count = each(1..=48)
  for turns in coil_count..=3 * coil_count {
    expect share(turns, coil_count) == dealt_by_hand(turns, coil_count)
  }
}

test "the shares match dealing the turns by hand, for the most coils with few turns or many" {
  turns = each(666, 667, 1_000_000)
  expect share(turns, 666) == dealt_by_hand(turns, 666)
}
