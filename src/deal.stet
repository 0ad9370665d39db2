// Picks the coils of phase A. The other two phases are copies of it, further around the core.
import ./coil { Coil, Direction, exact_voltage_angle, is_near_zero }
import ./pattern { Pattern }
import ./stator { Stator }

// Returns the coils of one section whose voltage falls in the first belt, in either direction.
fn first_belt(pattern: Pattern) -> List<Coil> {
  claim every coil in result {
    exact_voltage_angle(pattern.stator, coil) < pattern.stator.slots
  }

  var coils = List<Coil>()
  for start in 0..pattern.section_slots() {
    if not pattern.starts_coil(start) { continue }
    for direction in Direction.all {
      coil = Coil { start, direction }
      if coil.voltage_angle(pattern.stator) < pattern.stator.slots { coils.push(coil) }
    }
  }

  coils
}

// Returns the coil that follows the widest gap. A phase that begins there doesn't split a run of
// neighboring coils between its two ends, or between two parallel groups.
fn lead_coil(coils: [Coil], section_slots: Size) -> Coil {
  require not coils.is_empty()
  claim coils.has(result)

  var lead = coils[0], widest = coils[0].start + section_slots - coils[coils.size - 1].start
  for at in 1..coils.size {
    gap = coils[at].start - coils[at - 1].start
    if gap > widest {
      lead = coils[at]
      widest = gap
    }
  }

  lead
}

// Returns the coil as it is once the slots are renumbered, and the phase's leads are swapped if
// need be, so that `lead` is a forward coil in slot 0.
fn relative_to(stator: Stator, coil: Coil, lead: Coil) -> Coil {
  claim exact_voltage_angle(stator, result)
    == (exact_voltage_angle(stator, coil) - exact_voltage_angle(stator, lead)).floor_mod(
      6 * stator.slots
    )

  Coil {
    start: (coil.start - lead.start).floor_mod(stator.slots),
    direction: if coil.direction == lead.direction { :forward } else { :reverse },
  }
}

proof fn sections_are_in_step(stator: Stator, coil: Coil, section: Int, section_slots: Int) {
  require section >= 0, section_slots >= 0, section_slots * (stator.poles / 2) % stator.slots == 0
  claim exact_voltage_angle(stator, Coil {
    ..coil,
    start: (coil.start + section * section_slots) % stator.slots,
  }) == exact_voltage_angle(stator, coil)

  // The move adds whole turns to the slot's angle.
  pairs = stator.poles / 2
  start = (coil.start + section * section_slots) % stator.slots
  prove start * pairs % stator.slots == coil.start * pairs % stator.slots
}

// Returns phase A's coils in order around the core. The first is a forward coil in slot 0.
pub fn first_phase(pattern: Pattern) -> List<Coil> {
  claim every coil in result { is_near_zero(pattern.stator, coil) }

  stator = pattern.stator
  section_slots = pattern.section_slots()
  belt = first_belt(pattern)
  lead = lead_coil(belt, section_slots)

  var coils = List<Coil>()
  for section in 0..pattern.section_count() {
    invariant every done in coils { is_near_zero(stator, done) }

    for coil in belt {
      proof sections_are_in_step(stator, coil, section, section_slots)
      coils.push(relative_to(stator, coil.moved(stator, section * section_slots), lead))
    }
  }

  coils.sort_by_int(coil => coil.start)
  coils
}
