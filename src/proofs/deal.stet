// Why dealing one section, and repeating it, deals the whole core.
part of deal

proof fn sections_are_in_step(stator: Stator, coil: Coil, distance: Int) {
  require 0 <= distance <= stator.slots,
    coil.start < stator.slots,
    divides(stator.slots, distance * (stator.poles / 2))
  claim exact_voltage_angle(stator, coil.moved(stator, distance))
    == exact_voltage_angle(stator, coil)

  // The move adds whole turns to the slot's angle.
  pairs = stator.poles / 2
  start = (coil.start + distance) % stator.slots
  prove start * pairs % stator.slots == coil.start * pairs % stator.slots
}

proof fn moves_keep_starts(pattern: Pattern, slot: Size, distance: Size) {
  require divides(pattern.period(), distance)
  claim pattern.starts_coil((slot + distance) % pattern.stator.slots) == pattern.starts_coil(slot)

  slots = pattern.stator.slots
  laps = (slot + distance) / slots
  divisors.divides_product(pattern.period(), slots, laps)
  divisors.divides_sum(pattern.period(), distance, slots * laps)
  starts_repeat(pattern, (slot + distance) % slots, slot)
}

proof fn sections_are_alike(pattern: Pattern, coil: Coil, distance: Int) {
  require 0 <= distance <= pattern.stator.slots,
    coil.start < pattern.stator.slots,
    divides(pattern.section_slots(), distance)
  claim is_in_first_belt(pattern, coil.moved(pattern.stator, distance))
    == is_in_first_belt(pattern, coil)

  (stator, section) = (pattern.stator, pattern.section_slots())
  divisors.divides_product(stator.slots, section * (stator.poles / 2), distance / section)
  sections_are_in_step(stator, coil, distance)
  divisors.divides_in_turn(pattern.period(), section, distance)
  moves_keep_starts(pattern, coil.start, distance)
  unfold is_in_first_belt(pattern, coil)
  unfold is_in_first_belt(pattern, coil.moved(stator, distance))
}

proof fn belt_repeats(pattern: Pattern, done: Int, more: Int) {
  require done >= 0,
    more >= 0,
    done + more <= pattern.stator.slots,
    divides(pattern.section_slots(), done)
  claim belt_coils(pattern, done + more)
    == belt_coils(pattern, done)
      + belt_coils(pattern, more).map(coil => coil.moved(pattern.stator, done))
  decreases more

  if more > 0 {
    belt_repeats(pattern, done, more - 1)
    sections_are_alike(pattern, Coil { start: more - 1, direction: :forward }, done)
    sections_are_alike(pattern, Coil { start: more - 1, direction: :reverse }, done)
  }
}

// Phase A's coils from the slots before `end`, in the order that they're dealt.
spec fn dealt(pattern: Pattern, lead: Coil, end: Size) -> [Coil] {
  opaque

  belt_coils(pattern, end).map(coil => relative_to(pattern.stator, coil, lead))
}

// The coils that one section adds to those.
spec fn dealt_in_section(pattern: Pattern, lead: Coil, section: Int, slots: Int) -> [Coil] {
  opaque

  require 0 <= section < pattern.section_count()
  require slots == pattern.section_slots()
  claim 0 <= section * slots and (section + 1) * slots <= pattern.stator.slots
  claim dealt(pattern, lead, (section + 1) * slots)
    == dealt(pattern, lead, section * slots) + result
  claim result.size == belt_coils(pattern, slots).size
    and every at, coil in belt_coils(pattern, slots) {
      result[at] == relative_to(pattern.stator, coil.moved(pattern.stator, section * slots), lead)
    }

  scaling_keeps_order(section, pattern.section_count(), slots)
  belt_repeats(pattern, section * slots, slots)
  unfold dealt(pattern, lead, section * slots)
  unfold dealt(pattern, lead, (section + 1) * slots)
  belt_coils(pattern, slots)
    .map(coil => coil.moved(pattern.stator, section * slots))
    .map(coil => relative_to(pattern.stator, coil, lead))
}

proof fn one_belt_is_near_zero(pattern: Pattern, lead: Coil, coils: [Coil]) {
  require is_first_phase(pattern, lead, coils)
  claim every coil in coils { is_near_zero(pattern.stator, coil) }

  stator = pattern.stator
  prove every coil in belt_coils(pattern, stator.slots) {
    is_near_zero(stator, relative_to(stator, coil, lead))
  }

  unfold dealt(pattern, lead, stator.slots)
}
