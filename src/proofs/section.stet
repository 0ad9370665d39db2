// Why phase A repeats after a section, and no sooner.
part of deal

// A move that adds a little to each angle would, done often enough, take a coil out of its belt.
proof fn repeats_keep_angles(pattern: Pattern, distance: Size, coil: Coil) {
  spec belt = belt_coils(pattern, pattern.core().slots)

  require repeat_after(pattern.core(), belt, distance), belt.has(coil)
  require 6 * pattern.core().angle(distance) < pattern.core().slots

  claim pattern.core().angle(distance) == 0

  decreases pattern.core().slots - exact_voltage_angle(pattern.core(), coil)

  moves_add_angles(pattern.core(), coil, distance)
  if pattern.core().angle(distance) > 0 {
    repeats_keep_angles(pattern, distance, coil.moved(pattern.core(), distance))
  }
}

proof fn moves_add_angles(core: Core, coil: Coil, distance: Size) {
  claim exact_voltage_angle(core, coil.moved(core, distance))
    == (exact_voltage_angle(core, coil) + 6 * core.angle(distance)) % (6 * core.slots)
}

proof fn repeats_keep_belt_starts(pattern: Pattern, distance: Size, slot: Size) {
  require repeat_after(pattern.core(), belt_coils(pattern, pattern.core().slots), distance),
    slot < pattern.core().slots
  claim if pattern.starts_coil(slot) and faces_first_belt(pattern.core(), slot) {
    pattern.starts_coil((slot + distance) % pattern.core().slots)
  }

  one_direction_is_in_first_belt(pattern, slot)
  one_direction_is_in_first_belt(pattern, (slot + distance) % pattern.core().slots)
}

// Any starting slot is at most two phase shifts from one of phase A's, so it repeats as they do.
proof fn repeats_keep_starts(pattern: Pattern, distance: Size, slot: Size) {
  require repeat_after(pattern.core(), belt_coils(pattern, pattern.core().slots), distance),
    slot < pattern.core().slots
  claim if pattern.starts_coil(slot) {
    pattern.starts_coil((slot + distance) % pattern.core().slots)
  }

  (slots, shift) = (pattern.core().slots, pattern.phase_shift())
  second = (slot + shift) % slots
  one_of_three_faces_first_belt(pattern.core(), slot, shift)
  repeats_keep_belt_starts(pattern, distance, slot)
  repeats_keep_belt_starts(pattern, distance, second)
  repeats_keep_belt_starts(pattern, distance, (second + shift) % slots)  // The third of the three.
  moves_keep_starts(pattern, slot, shift)
  divisors.steps_commute(slot, shift, distance, slots)
  divisors.steps_commute(second, shift, distance, slots)
}

proof fn belt_repeats_by_sections(pattern: Pattern, distance: Size) {
  require distance <= pattern.core().slots
  claim repeat_after(pattern.core(), belt_coils(pattern, pattern.core().slots), distance)
    == divides(pattern.section_slots(), distance)

  core = pattern.core()
  belt = belt_coils(pattern, core.slots)
  if divides(pattern.section_slots(), distance) {
    prove every coil in belt { belt.has(coil.moved(core, distance)) } by {
      sections_are_alike(pattern, coil, distance)
    }
  }

  if repeat_after(core, belt, distance) {
    first = Coil { start: 0, direction: :forward }
    prove is_in_first_belt(pattern, first)
    prove belt.has(first) and belt.has(first.moved(core, distance))
    moves_add_angles(core, first, distance)
    repeats_keep_angles(pattern, distance, first)
    prove every slot in 0..core.slots {
      if pattern.starts_coil(slot) { pattern.starts_coil((slot + distance) % core.slots) }
    } by {
      repeats_keep_starts(pattern, distance, slot)
    }

    only_sections_repeat(pattern, distance)
  }
}

proof fn first_phase_repeats_by_sections(
  pattern: Pattern,
  lead: Coil,
  coils: [Coil],
  distance: Size,
) {
  require is_first_phase(pattern, lead, coils), distance <= pattern.core().slots
  claim repeat_after(pattern.core(), coils, distance) == divides(pattern.section_slots(), distance)

  core = pattern.core()
  belt = belt_coils(pattern, core.slots)
  unsorted = dealt(pattern, lead, core.slots)
  is_reversed = lead.direction is :reverse
  prove repeat_after(core, coils, distance) == repeat_after(core, unsorted, distance)
  renumbering_moves_starts(pattern, lead)

  // Renumbering reverses all the coils, or none.
  prove every at, coil in unsorted { (belt[at].direction != coil.direction) == is_reversed }

  balance.copies_repeat_alike(core, belt, unsorted, lead.start, is_reversed, distance)
  belt_repeats_by_sections(pattern, distance)
}

proof fn section_is_shortest(pattern: Pattern, lead: Coil, coils: [Coil]) {
  require is_first_phase(pattern, lead, coils)
  claim every distance in 1..=pattern.section_slots() {
    repeat_after(pattern.core(), coils, distance) == (distance == pattern.section_slots())
  } by {
    first_phase_repeats_by_sections(pattern, lead, coils, distance)
  }
}
