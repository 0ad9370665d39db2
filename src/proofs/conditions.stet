// Why a balanced winding can't do without any of the conditions.
part of conditions

// Every voltage angle is a multiple of 3 * gcd(slots, pole pairs), and so is a whole turn.
proof fn third_turn_is_needed(stator: Stator, later: Coil, earlier: Coil) {
  require exact_voltage_angle(stator, later)
    == (exact_voltage_angle(stator, earlier) + 2 * stator.slots) % (6 * stator.slots)
  claim has_third_turn(stator.core())
}

// In one layer, stepping by the span meets a coil's start and its end by turns.
proof fn starts_alternate(stator: Stator, coils: [Coil], steps: Int) {
  require stator.layers == 1, fill_core(stator, coils), steps >= 0
  claim starts_in(coils, steps * stator.span % stator.slots)
    == if steps % 2 == 0 { starts_in(coils, 0) } else { 1 - starts_in(coils, 0) }
  decreases steps

  if steps > 0 {
    slot = (steps - 1) * stator.span % stator.slots
    starts_alternate(stator, coils, steps - 1)
    balance.ends_follow_starts(stator, coils, slot)
    prove (slot + stator.span) % stator.slots == steps * stator.span % stator.slots
  }
}

// So it takes an even number of steps to come back to slot 0.
proof fn pairing_is_needed(stator: Stator, coils: [Coil]) {
  require stator.layers == 1, fill_core(stator, coils)
  claim stator.slots % 2 == 0 and slots_pair_off(stator)

  common = stator.slots.gcd(stator.span)
  steps = stator.slots / common
  divisors.common_factor_cancels(common, stator.span, steps)
  starts_alternate(stator, coils, steps)
}
