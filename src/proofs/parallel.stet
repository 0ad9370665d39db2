// Why groups are wound alike just if their number divides the turns.
part of parallel

proof fn repeats_add_up(shares: [Int], length: Int, runs: Int) {
  require length > 0, runs >= 1, runs * length <= shares.size
  require every at, turns in shares { turns == shares[at % length] }
  claim shares[..runs * length].sum() == runs * shares[..length].sum()
  decreases runs

  if runs > 1 {
    repeats_add_up(shares, length, runs - 1)
    prove shares[(runs - 1) * length..runs * length] == shares[..length]
  }
}

proof fn rounding_starts_again(turns: TurnCount, split: Split, count: Int, group: Int, at: Int) {
  require 1 <= count <= 2000, split.groups * split.coils_per_group == count
  require turns % split.groups == 0, 0 <= group < split.groups, 0 <= at <= split.coils_per_group
  claim ((group * split.coils_per_group + at) * turns).ceil_div(count)
    == group * (turns / split.groups) + (at * turns).ceil_div(count)

  prove group * split.coils_per_group * turns == group * (turns / split.groups) * count
}

proof fn shares_repeat(shares: [Int], turns: TurnCount, split: Split, at: Int) {
  require split.groups * split.coils_per_group == shares.size, 0 <= at < shares.size <= 2000
  require turns % split.groups == 0
  require every k in 1..=shares.size { shares[..k].sum() == (k * turns).ceil_div(shares.size) }
  claim shares[at] == shares[at % split.coils_per_group]

  (group, twin) = (at / split.coils_per_group, at % split.coils_per_group)
  rounding_starts_again(turns, split, shares.size, group, twin)
  rounding_starts_again(turns, split, shares.size, group, twin + 1)
}
