// Why the three phases fill every slot, and repeat together.
part of winding

// Each slot that the pattern starts a coil in, counted from `offset`, has one of these coils.
spec fn follow_pattern(pattern: Pattern, offset: Size, coils: [Coil]) -> Bool {
  are_on_core(pattern.stator, coils) and every slot in 0..pattern.stator.slots {
    starts_in(coils, slot) == Int(pattern.starts_coil((slot + offset) % pattern.stator.slots))
  }
}

proof fn pattern_fills_slot(pattern: Pattern, offset: Size, coils: [Coil], slot: Int) {
  require follow_pattern(pattern, offset, coils), 0 <= slot < pattern.stator.slots
  claim sides_in(pattern.stator, coils, slot) == pattern.stator.layers

  Stator { slots, span, .. } = pattern.stator
  back = step_back(slot, span, slots)
  start = (back + offset) % slots
  balance.ends_follow_starts(pattern.stator, coils, back)
  divisors.steps_commute(back, span, offset, slots)
  starts_fill_slots(pattern, start)
  starts_repeat(pattern, start + span, (start + span) % slots)
}

proof fn phases_share_slot(
  pattern: Pattern,
  lead: Coil,
  a: [Coil],
  b: [Coil],
  c: [Coil],
  shift: Size,
  slot: Int,
) {
  require deal.is_first_phase(pattern, lead, a),
    pattern.is_phase_shift(shift),
    are_on_core(pattern.stator, a)
  require start_after(pattern.stator, b, a, shift), start_after(pattern.stator, c, b, shift)
  require 0 <= slot < pattern.stator.slots
  claim starts_in(a + b + c, slot)
    == Int(pattern.starts_coil((slot + lead.start) % pattern.stator.slots))

  stator = pattern.stator
  second = step_back(slot, shift, stator.slots)
  first = step_back(second, shift, stator.slots)
  balance.starts_move_along(stator, c, b, shift, second)
  balance.starts_move_along(stator, b, a, shift, second)
  balance.starts_move_along(stator, b, a, shift, first)
  deal.first_phase_takes_one_of_three(pattern, lead, a, shift, first)
}

proof fn phases_fill_core(pattern: Pattern, a: [Coil], b: [Coil], c: [Coil], shift: Size) {
  require any lead: Coil { deal.is_first_phase(pattern, lead, a) }
  require pattern.is_phase_shift(shift), are_on_core(pattern.stator, a)
  require start_after(pattern.stator, b, a, shift), start_after(pattern.stator, c, b, shift)
  claim fill_core(pattern.stator, a + b + c) and start_apart(pattern.stator, a + b + c)

  stator = pattern.stator
  prove are_on_core(stator, a + b + c)
  prove every lead: Coil {
    if deal.is_first_phase(pattern, lead, a) {
      fill_core(stator, a + b + c) and start_apart(stator, a + b + c)
    }
  } by {
    prove every slot in 0..stator.slots {
      starts_in(a + b + c, slot) == Int(pattern.starts_coil((slot + lead.start) % stator.slots))
    } by {
      phases_share_slot(pattern, lead, a, b, c, shift, slot)
    }

    prove every slot in 0..stator.slots { sides_in(stator, a + b + c, slot) == stator.layers } by {
      pattern_fills_slot(pattern, lead.start, a + b + c, slot)
    }
  }
}

proof fn phases_repeat_alike(
  stator: Stator,
  later: [Coil],
  earlier: [Coil],
  shift: Size,
  distance: Size,
) {
  require shift < stator.slots,
    are_on_core(stator, earlier),
    later == earlier.map(coil => coil.moved(stator, shift))
  claim repeat_after(stator, later, distance) == repeat_after(stator, earlier, distance)

  balance.copies_repeat_alike(stator, later, earlier, shift, false, distance)
}
