// Why dealing one section, and repeating it, gives phase A its share of the whole core.
part of deal

proof fn sections_are_in_step(core: Core, coil: Coil, distance: Int) {
  require 0 <= distance <= core.slots,
    coil.start < core.slots,
    divides(core.slots, distance * (core.poles / 2))
  claim exact_voltage_angle(core, coil.moved(core, distance)) == exact_voltage_angle(core, coil)

  // The move adds whole turns to the slot's angle.
  pairs = core.poles / 2
  start = (coil.start + distance) % core.slots
  prove start * pairs % core.slots == coil.start * pairs % core.slots
}

proof fn moves_keep_starts(pattern: Pattern, slot: Size, distance: Size) {
  require divides(pattern.period(), distance)
  claim pattern.starts_coil((slot + distance) % pattern.core().slots) == pattern.starts_coil(slot)

  slots = pattern.core().slots
  starts_repeat(pattern, (slot + distance) % slots, slot)
}

proof fn sections_are_alike(pattern: Pattern, coil: Coil, distance: Int) {
  require 0 <= distance <= pattern.core().slots,
    coil.start < pattern.core().slots,
    divides(pattern.section_slots(), distance)
  claim is_in_first_belt(pattern, coil.moved(pattern.core(), distance))
    == is_in_first_belt(pattern, coil)

  (core, section) = (pattern.core(), pattern.section_slots())
  sections_are_in_step(core, coil, distance)
  moves_keep_starts(pattern, coil.start, distance)
}

proof fn belt_repeats(pattern: Pattern, done: Int, more: Int) {
  require done >= 0,
    more >= 0,
    done + more <= pattern.core().slots,
    divides(pattern.section_slots(), done)
  claim belt_coils(pattern, done + more)
    == belt_coils(pattern, done)
      + belt_coils(pattern, more).map(coil => coil.moved(pattern.core(), done))
  decreases more

  if more > 0 {
    belt_repeats(pattern, done, more - 1)
    sections_are_alike(pattern, Coil { start: more - 1, direction: :forward }, done)
    sections_are_alike(pattern, Coil { start: more - 1, direction: :reverse }, done)
  }
}

// Phase A's coils from the slots before `end`, in the order that they're dealt.
spec fn dealt(pattern: Pattern, lead: Coil, end: Size) -> [Coil] {
  opaque

  belt_coils(pattern, end).map(coil => relative_to(pattern.core(), coil, lead))
}

// The coils that one section adds to those.
spec fn dealt_in_section(pattern: Pattern, lead: Coil, section: Int, slots: Int) -> [Coil] {
  opaque

  require 0 <= section < pattern.section_count()
  require slots == pattern.section_slots()
  claim 0 <= section * slots and (section + 1) * slots <= pattern.core().slots
  claim dealt(pattern, lead, (section + 1) * slots)
    == dealt(pattern, lead, section * slots) + result
  claim result.size == belt_coils(pattern, slots).size
    and every at, coil in belt_coils(pattern, slots) {
      result[at] == relative_to(pattern.core(), coil.moved(pattern.core(), section * slots), lead)
    }

  scaling_keeps_order(section, pattern.section_count(), slots)
  belt_repeats(pattern, section * slots, slots)
  unfold dealt(pattern, lead, section * slots)
  unfold dealt(pattern, lead, (section + 1) * slots)
  belt_coils(pattern, slots)
    .map(coil => coil.moved(pattern.core(), section * slots))
    .map(coil => relative_to(pattern.core(), coil, lead))
}

proof fn belt_stays_narrow(one: Int, other: Int, lead: Int, belt: Int) {
  require 0 <= one < belt, 0 <= other < belt, 0 <= lead < belt

  spec turn = 6 * belt
  spec apart = ((one - lead).floor_mod(turn) - (other - lead).floor_mod(turn)).floor_mod(turn)
  claim apart < belt or apart > 5 * belt
}

proof fn one_belt_pulls_together(pattern: Pattern, lead: Coil, coils: [Coil]) {
  require is_first_phase(pattern, lead, coils)
  claim coils.has(Coil { start: 0, direction: :forward })
  claim every one in coils {
    every other in coils { pull_together(pattern.core(), one, other) }
  }

  core = pattern.core()
  belt = belt_coils(pattern, core.slots)
  prove every one in belt {
    every other in belt {
      pull_together(core, relative_to(core, one, lead), relative_to(core, other, lead))
    }
  } by {
    belt_stays_narrow(
      exact_voltage_angle(core, one),
      exact_voltage_angle(core, other),
      exact_voltage_angle(core, lead),
      core.slots,
    )
  }
}

// Whether a coil in this slot would lie in the first belt, in one direction or the other.
spec fn faces_first_belt(core: Core, slot: Int) -> Bool {
  opaque

  angle = 6 * (slot * (core.poles / 2) % core.slots)
  angle < core.slots or 3 * core.slots <= angle < 4 * core.slots
}

proof fn one_of_three_faces_first_belt(core: Core, slot: Int, shift: Int) {
  require slot >= 0, shift >= 0, 3 * (shift * (core.poles / 2) % core.slots) == core.slots

  spec second = (slot + shift) % core.slots
  spec third = (second + shift) % core.slots
  claim Int(faces_first_belt(core, slot))
      + Int(faces_first_belt(core, second))
      + Int(faces_first_belt(core, third))
    == 1

  next = (slot + shift) % core.slots
  divisors.multiples_add(slot, shift, core.poles / 2, core.slots)
  divisors.multiples_add(next, shift, core.poles / 2, core.slots)

  // Each shift adds a third of a turn, which passes a whole turn at most once.
  divisors.wraps_once(slot * (core.poles / 2) % core.slots, core.slots / 3, core.slots)
  divisors.wraps_once(next * (core.poles / 2) % core.slots, core.slots / 3, core.slots)
}

proof fn one_direction_is_in_first_belt(pattern: Pattern, start: Size) {
  claim (is_in_first_belt(pattern, Coil { start, direction: :forward })
      or is_in_first_belt(pattern, Coil { start, direction: :reverse }))
    == (pattern.starts_coil(start) and faces_first_belt(pattern.core(), start))

  core = pattern.core()
  (forward, backward) = (Coil { start, direction: :forward }, Coil { start, direction: :reverse })
  prove faces_first_belt(core, start)
    == (forward.voltage_angle(core) < core.slots or backward.voltage_angle(core) < core.slots)
}

proof fn belt_starts(pattern: Pattern, end: Size, slot: Size) {
  claim starts_in(belt_coils(pattern, end), slot)
    == Int(slot < end and pattern.starts_coil(slot) and faces_first_belt(pattern.core(), slot))
  decreases end

  one_direction_is_in_first_belt(pattern, slot)
  if end > 0 { belt_starts(pattern, end - 1, slot) }
}

proof fn renumbering_moves_starts(pattern: Pattern, lead: Coil) {
  require lead.start < pattern.core().slots

  spec coils = dealt(pattern, lead, pattern.core().slots)
  claim are_on_core(pattern.core(), coils)
  claim start_after(pattern.core(), belt_coils(pattern, pattern.core().slots), coils, lead.start)

  core = pattern.core()
  prove every coil in belt_coils(pattern, core.slots) {
    start = relative_to(core, coil, lead).start
    start < core.slots and coil.start == (start + lead.start) % core.slots
  }
}

proof fn first_phase_starts(pattern: Pattern, lead: Coil, coils: [Coil], slot: Int) {
  require is_first_phase(pattern, lead, coils), 0 <= slot < pattern.core().slots

  spec original = (slot + lead.start) % pattern.core().slots
  claim starts_in(coils, slot)
    == Int(pattern.starts_coil(original) and faces_first_belt(pattern.core(), original))

  core = pattern.core()
  unsorted = dealt(pattern, lead, core.slots)
  renumbering_moves_starts(pattern, lead)
  balance.starts_move_along(core, belt_coils(pattern, core.slots), unsorted, lead.start, slot)
  belt_starts(pattern, core.slots, (slot + lead.start) % core.slots)
}

// Of three starting slots that are a phase shift apart, phase A takes exactly one.
pub proof fn first_phase_takes_one_of_three(
  pattern: Pattern,
  lead: Coil,
  coils: [Coil],
  shift: Size,
  slot: Int,
) {
  require is_first_phase(pattern, lead, coils),
    pattern.is_phase_shift(shift),
    0 <= slot < pattern.core().slots

  spec second = (slot + shift) % pattern.core().slots
  spec third = (second + shift) % pattern.core().slots
  claim starts_in(coils, slot) + starts_in(coils, second) + starts_in(coils, third)
    == Int(pattern.starts_coil((third + lead.start) % pattern.core().slots))

  slots = pattern.core().slots
  next = (slot + shift) % slots
  original = (slot + lead.start) % slots

  first_phase_starts(pattern, lead, coils, slot)
  first_phase_starts(pattern, lead, coils, next)                    // The same for the second slot,
  first_phase_starts(pattern, lead, coils, (next + shift) % slots)  // and for the third.

  // Before they were renumbered, the three slots were a phase shift apart too.
  divisors.steps_commute(slot, shift, lead.start, slots)
  divisors.steps_commute(next, shift, lead.start, slots)
  moves_keep_starts(pattern, original, shift)
  one_of_three_faces_first_belt(pattern.core(), original, shift)
}
