// Why the three phases fill every slot, and repeat together.
part of winding

// Each slot that the pattern starts a coil in, counted from `offset`, has one of these coils.
spec fn follow_pattern(pattern: Pattern, offset: Size, coils: [Coil]) -> Bool {
  are_on_core(pattern.core(), coils) and every slot in 0..pattern.core().slots {
    starts_in(coils, slot) == Int(pattern.starts_coil((slot + offset) % pattern.core().slots))
  }
}

proof fn pattern_fills_slot(pattern: Pattern, offset: Size, coils: [Coil], slot: Int) {
  require follow_pattern(pattern, offset, coils), 0 <= slot < pattern.core().slots
  claim sides_in(pattern.spanned, coils, slot) == pattern.core().layers

  (slots, span) = (pattern.core().slots, pattern.spanned.span)
  back = step_back(slot, span, slots)
  start = (back + offset) % slots
  balance.ends_follow_starts(pattern.spanned, coils, back)
  divisors.steps_commute(back, span, offset, slots)
  starts_fill_slots(pattern, start)
  starts_repeat(pattern, start + span, (start + span) % slots)
}

proof fn phases_share_slot(
  pattern: Pattern,
  lead: Coil,
  a: [Coil],
  b: [Coil],
  c: [Coil],
  shift: Size,
  slot: Int,
) {
  require deal.is_first_phase(pattern, lead, a),
    pattern.is_phase_shift(shift),
    are_on_core(pattern.core(), a)
  require start_after(pattern.core(), b, a, shift), start_after(pattern.core(), c, b, shift)
  require 0 <= slot < pattern.core().slots
  claim starts_in(a + b + c, slot)
    == Int(pattern.starts_coil((slot + lead.start) % pattern.core().slots))

  core = pattern.core()
  second = step_back(slot, shift, core.slots)
  first = step_back(second, shift, core.slots)
  balance.starts_move_along(core, c, b, shift, second)
  balance.starts_move_along(core, b, a, shift, second)
  balance.starts_move_along(core, b, a, shift, first)
  deal.first_phase_takes_one_of_three(pattern, lead, a, shift, first)
}

proof fn phases_fill_core(pattern: Pattern, a: [Coil], b: [Coil], c: [Coil], shift: Size) {
  require any lead: Coil { deal.is_first_phase(pattern, lead, a) }
  require pattern.is_phase_shift(shift), are_on_core(pattern.core(), a)
  require start_after(pattern.core(), b, a, shift), start_after(pattern.core(), c, b, shift)
  claim fill_core(pattern.spanned, a + b + c) and start_apart(pattern.core(), a + b + c)

  core = pattern.core()
  prove are_on_core(core, a + b + c)
  prove every lead: Coil {
    if deal.is_first_phase(pattern, lead, a) {
      fill_core(pattern.spanned, a + b + c) and start_apart(core, a + b + c)
    }
  } by {
    prove every slot in 0..core.slots {
      starts_in(a + b + c, slot) == Int(pattern.starts_coil((slot + lead.start) % core.slots))
    } by {
      phases_share_slot(pattern, lead, a, b, c, shift, slot)
    }

    prove every slot in 0..core.slots {
      sides_in(pattern.spanned, a + b + c, slot) == core.layers
    } by {
      pattern_fills_slot(pattern, lead.start, a + b + c, slot)
    }
  }
}

proof fn phases_repeat_alike(
  core: Core,
  later: [Coil],
  earlier: [Coil],
  shift: Size,
  distance: Size,
) {
  require shift < core.slots,
    are_on_core(core, earlier),
    later == earlier.map(coil => coil.moved(core, shift))
  claim repeat_after(core, later, distance) == repeat_after(core, earlier, distance)

  // A later phase is a copy of the earlier one, with no coil reversed.
  balance.copies_repeat_alike(core, later, earlier, shift, false, distance)
}
