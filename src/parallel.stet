// The ways to split each phase into groups that can be connected in parallel.
part proofs/parallel

import ./coil { Coil, exact_voltage_angle }
import ./request { Core, TurnCount }
import ./winding { Phase, Winding }

// A phase's coils are cut, in order, into `groups` runs of `coils_per_group`.
pub data Split { groups: Int, coils_per_group: Int } where groups >= 1

// The splits that the coils' layout allows, from the fewest groups to the most. The first that's
// offered has all the coils in series. Those that are ruled out have unequal turns of wire.
pub data Splits { offered: List<Split>, ruled_out: List<Split> }

// The groups use all the coils, and each is the first group moved around the core by an equal
// share of it, with the same voltage in each coil. Equal voltages aren't enough: a group that
// lay differently would have another inductance, and wouldn't take its share of the load.
spec fn are_identical(core: Core, coils: [Coil], split: Split) -> Bool {
  split.groups * split.coils_per_group == coils.size
    and core.slots % split.groups == 0
    and every at, coil in coils {
      twin = coils[at % split.coils_per_group]
      distance = at / split.coils_per_group * (core.slots / split.groups)
      coil.start == (twin.start + distance) % core.slots
        and exact_voltage_angle(core, coil) == exact_voltage_angle(core, twin)
    }
}

fn can_split(core: Core, coils: [Coil], split: Split) -> Bool {
  claim result == are_identical(core, coils, split)

  if split.groups * split.coils_per_group != coils.size { return false }
  if core.slots % split.groups != 0 { return false }
  for at, coil in coils {
    group = at / split.coils_per_group
    twin = coils[at % split.coils_per_group]
    if coil.start != twin.moved(core, group * (core.slots / split.groups)).start { return false }

    if coil.voltage_angle(core) != twin.voltage_angle(core) { return false }
  }

  true
}

// Each group has the same turns of wire as the first, coil for coil. A group with more turns would
// have a higher voltage, and would drive a current around the others.
spec fn are_wound_alike(winding: Winding, split: Split) -> Bool {
  if winding.coil_turns is some(shares) {
    split.coils_per_group > 0
      and every at, turns in shares { turns == shares[at % split.coils_per_group] }
  }
}

spec fn lie_alike(winding: Winding, split: Split) -> Bool {
  every phase in Phase.all { are_identical(winding.core(), winding.coils(phase), split) }
}

spec fn is_safe(winding: Winding, split: Split) -> Bool {
  are_wound_alike(winding, split) and lie_alike(winding, split)
}

// Each number of groups comes once, and the fewest come first.
spec fn are_in_order(splits: [Split]) -> Bool {
  every at in 1..splits.size { splits[at - 1].groups < splits[at].groups }
}

pub fn splits(winding: Winding) -> Splits {
  // Only electrically identical groups are offered in parallel.
  claim every split in result.offered { is_safe(winding, split) }

  // No such split is left out.
  claim every groups in 1..=winding.coils(:a).size {
    split = Split { groups, coils_per_group: winding.coils(:a).size / groups }
    if is_safe(winding, split) { result.offered.has(split) }
  }

  // Each split that the layout allows is either offered or ruled out, and never both.
  claim every groups in 1..=winding.coils(:a).size {
    split = Split { groups, coils_per_group: winding.coils(:a).size / groups }
    if lie_alike(winding, split) { result.ruled_out.has(split) != result.offered.has(split) }
  }

  // The turns aren't blamed for any other.
  claim every split in result.ruled_out {
    lie_alike(winding, split) and not are_wound_alike(winding, split)
  }

  claim are_in_order(result.offered) and are_in_order(result.ruled_out)
  claim never panics

  coil_count = winding.coils(:a).size
  var offered = List<Split>(), ruled_out = List<Split>()
  for groups in 1..=coil_count {
    split = Split { groups, coils_per_group: coil_count / groups }
    if Phase.all.all(phase => can_split(winding.core(), winding.coils(phase), split)) {
      proof equal_groups_divide_turns(winding, split)
      if winding.turns_repeat(groups) { offered.push(split) } else { ruled_out.push(split) }
    }
  }

  Splits { offered, ruled_out }
}

// The turns rule a split out just if they can't be divided equally among its groups.
pub proof fn equal_groups_divide_turns(winding: Winding, split: Split) {
  require split.groups * split.coils_per_group == winding.coils(:a).size
  claim if winding.core().turns is some(turns) {
    are_wound_alike(winding, split) == (turns % split.groups == 0)
  }

  if winding.coil_turns is some(shares) and winding.core().turns is some(turns) {
    if are_wound_alike(winding, split) {
      repeats_add_up(shares, split.coils_per_group, split.groups)
    }

    if turns % split.groups == 0 {
      prove every at in 0..shares.size { shares[at] == shares[at % split.coils_per_group] } by {
        shares_repeat(shares, turns, split, at)
      }
    }
  }
}
