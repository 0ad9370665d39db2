// Why a balanced winding can't do without any of the conditions.
part of conditions

// Every voltage angle is a multiple of 3 * gcd(slots, pole pairs), and so is a whole turn.
proof fn third_turn_is_needed(core: Core, later: Coil, earlier: Coil) {
  require exact_voltage_angle(core, later)
    == (exact_voltage_angle(core, earlier) + 2 * core.slots) % (6 * core.slots)
  claim has_third_turn(core)
}

// In one layer, stepping by the span meets a coil's start and its end by turns.
proof fn starts_alternate(spanned: SpannedCore, coils: [Coil], steps: Int) {
  require spanned.core.layers == 1, fill_core(spanned, coils), steps >= 0
  claim starts_in(coils, steps * spanned.span % spanned.core.slots)
    == if steps % 2 == 0 { starts_in(coils, 0) } else { 1 - starts_in(coils, 0) }
  decreases steps

  if steps > 0 {
    slot = (steps - 1) * spanned.span % spanned.core.slots
    starts_alternate(spanned, coils, steps - 1)
    balance.ends_follow_starts(spanned, coils, slot)
    prove (slot + spanned.span) % spanned.core.slots == steps * spanned.span % spanned.core.slots
  }
}

// So it takes an even number of steps to come back to slot 0.
proof fn pairing_is_needed(spanned: SpannedCore, coils: [Coil]) {
  require spanned.core.layers == 1, fill_core(spanned, coils)
  claim spanned.core.slots % 2 == 0 and slots_pair_off(spanned)

  common = spanned.core.slots.gcd(spanned.span)
  steps = spanned.core.slots / common
  divisors.common_factor_cancels(common, spanned.span, steps)
  starts_alternate(spanned, coils, steps)
}
