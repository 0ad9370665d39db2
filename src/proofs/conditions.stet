// Why a balanced winding can't do without any of the conditions.
part of conditions

// Every voltage angle is a multiple of 3 * gcd(slots, pole pairs), and so is a whole turn.
proof fn third_turn_is_needed(stator: Stator, later: Coil, earlier: Coil) {
  require exact_voltage_angle(stator, later)
    == (exact_voltage_angle(stator, earlier) + 2 * stator.slots) % (6 * stator.slots)
  claim has_third_turn(stator)

  unit = 3 * stator.slots.gcd(stator.poles / 2)
  (to, from) = (exact_voltage_angle(stator, later), exact_voltage_angle(stator, earlier))
  angles_are_multiples(stator, later, stator.slots.gcd(stator.poles / 2))
  angles_are_multiples(stator, earlier, stator.slots.gcd(stator.poles / 2))
  divisors.wraps_once(from, 2 * stator.slots, 6 * stator.slots)
  divisors.divides_sum(unit, to, from)
  divisors.divides_sum(unit, 3 * stator.slots, to - from)
}

proof fn angles_are_multiples(stator: Stator, coil: Coil, common: Int) {
  require divides(common, stator.slots), divides(common, stator.poles / 2)
  claim divides(3 * common, exact_voltage_angle(stator, coil))
    and divides(3 * common, 3 * stator.slots)

  half_steps = 2 * (coil.start * (stator.poles / 2))
    + if coil.direction is :reverse { stator.slots } else { 0 }
  divisors.divides_product(common, stator.poles / 2, 2 * coil.start)
  prove divides(common, half_steps)
  divisors.common_factor_cancels(common, half_steps, 3)
  divisors.common_factor_cancels(common, stator.slots, 3)
  divisors.common_factor_cancels(common, 2 * stator.slots, 3)
  divisors.divides_remainder(3 * common, 3 * half_steps, 6 * stator.slots)
}

// In one layer, stepping by the span meets a coil's start and its end by turns.
proof fn starts_alternate(stator: Stator, coils: [Coil], steps: Int) {
  require stator.layers == 1, fill_core(stator, coils), steps >= 0
  claim starts_in(coils, steps * stator.span % stator.slots)
    == if steps % 2 == 0 { starts_in(coils, 0) } else { 1 - starts_in(coils, 0) }
  decreases steps

  if steps > 0 {
    slot = (steps - 1) * stator.span % stator.slots
    starts_alternate(stator, coils, steps - 1)
    balance.ends_follow_starts(stator, coils, slot)
    prove (slot + stator.span) % stator.slots == steps * stator.span % stator.slots
    prove sides_in(stator, coils, (slot + stator.span) % stator.slots) == 1
  }
}

// So it takes an even number of steps to come back to slot 0.
proof fn pairing_is_needed(stator: Stator, coils: [Coil]) {
  require stator.layers == 1, fill_core(stator, coils)
  claim stator.slots % 2 == 0 and slots_pair_off(stator)

  common = stator.slots.gcd(stator.span)
  steps = stator.slots / common
  divisors.common_factor_cancels(common, stator.span, steps)
  starts_alternate(stator, coils, steps)
  divisors.common_factor_cancels(2, steps, common)
}
