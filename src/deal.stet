// Picks the coils of phase A. The other two phases are copies of it, further around the core.
part proofs/deal, proofs/section

import ./balance { are_on_core, repeat_after, start_after, starts_in }
import ./coil { Coil, Direction, exact_voltage_angle, pull_together }
import ./divisors { divides }
import ./pattern { Pattern, only_sections_repeat, starts_repeat }
import ./request { Core }

spec fn is_in_first_belt(pattern: Pattern, coil: Coil) -> Bool {
  opaque

  claim if result {
    exact_voltage_angle(pattern.core(), coil) < pattern.core().slots
  }

  pattern.starts_coil(coil.start)
    and exact_voltage_angle(pattern.core(), coil) < pattern.core().slots
}

// The coils in the first belt that start before slot `end`, in order.
spec fn belt_coils(pattern: Pattern, end: Size) -> [Coil] {
  claim every coil: Coil {
    result.has(coil) == (coil.start < end and is_in_first_belt(pattern, coil))
  }

  if end == 0 { return [] }
  forward = Coil { start: end - 1, direction: :forward }
  backward = Coil { start: end - 1, direction: :reverse }
  before = belt_coils(pattern, end - 1)
  if is_in_first_belt(pattern, forward) { return before + [forward] }
  if is_in_first_belt(pattern, backward) { before + [backward] } else { before }
}

// Returns the coils of one section whose voltage falls in the first belt, in either direction.
fn first_belt(pattern: Pattern) -> List<Coil> {
  claim every coil in result {
    exact_voltage_angle(pattern.core(), coil) < pattern.core().slots
  }

  claim result == belt_coils(pattern, pattern.section_slots())
  claim not result.is_empty()

  prove is_in_first_belt(pattern, Coil { start: 0, direction: :forward })
  var coils = List<Coil>()
  for start in 0..pattern.section_slots() {
    invariant coils == belt_coils(pattern, start)

    proof unfold is_in_first_belt(pattern, Coil { start, direction: :forward })
    proof unfold is_in_first_belt(pattern, Coil { start, direction: :reverse })
    if not pattern.starts_coil(start) { continue }
    for direction in Direction.all {
      coil = Coil { start, direction }
      if coil.voltage_angle(pattern.core()) < pattern.core().slots { coils.push(coil) }
    }
  }

  coils
}

// Returns the coil that follows the widest gap. A phase that begins there doesn't split a run of
// neighboring coils between its two ends, or between two parallel groups.
fn lead_coil(coils: [Coil], section_slots: Size) -> Coil {
  require not coils.is_empty()
  claim coils.has(result)

  var lead = coils[0], widest = coils[0].start + section_slots - coils[coils.size - 1].start
  for at in 1..coils.size {
    gap = coils[at].start - coils[at - 1].start
    if gap > widest {
      lead = coils[at]
      widest = gap
    }
  }

  lead
}

// Returns the coil as it is once the slots are renumbered, and the phase's leads are swapped if
// need be, so that `lead` is a forward coil in slot 0.
fn relative_to(core: Core, coil: Coil, lead: Coil) -> Coil {
  claim exact_voltage_angle(core, result)
    == (exact_voltage_angle(core, coil) - exact_voltage_angle(core, lead)).floor_mod(6 * core.slots)

  Coil {
    start: (coil.start - lead.start).floor_mod(core.slots),
    direction: if coil.direction == lead.direction { :forward } else { :reverse },
  }
}

// The coils are those in the first belt, all around the core, as they are relative to `lead`.
pub spec fn is_first_phase(pattern: Pattern, lead: Coil, coils: [Coil]) -> Bool {
  belt_coils(pattern, pattern.core().slots).has(lead)
    and is_permutation(coils, dealt(pattern, lead, pattern.core().slots))
}

// Returns phase A's coils in order around the core. The first is a forward coil in slot 0.
pub fn first_phase(pattern: Pattern) -> List<Coil> {
  claim result.has(Coil { start: 0, direction: :forward })
  claim every one in result {
    every other in result { pull_together(pattern.core(), one, other) }
  }

  claim are_on_core(pattern.core(), result)
  claim any lead: Coil { is_first_phase(pattern, lead, result) }
  claim every distance in 1..=pattern.section_slots() {
    repeat_after(pattern.core(), result, distance) == (distance == pattern.section_slots())
  }

  claim never panics

  core = pattern.core()
  section_slots = pattern.section_slots()
  belt = first_belt(pattern)
  lead = lead_coil(belt, section_slots)

  var coils = List<Coil>()
  for section in 0..pattern.section_count() {
    invariant section * section_slots <= core.slots
    invariant coils == dealt(pattern, lead, section * section_slots)

    spec before = coils
    spec added = dealt_in_section(pattern, lead, section, section_slots)
    for at, coil in belt {
      invariant coils == before + added[..at]

      coils.push(relative_to(core, coil.moved(core, section * section_slots), lead))
    }
  }

  coils.sort_by_int(coil => coil.start)
  proof renumbering_moves_starts(pattern, lead)
  proof one_belt_pulls_together(pattern, lead, coils)
  proof section_is_shortest(pattern, lead, coils)
  coils
}
