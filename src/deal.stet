// Picks the coils of phase A. The other two phases are copies of it, further around the core.
import ./coil { Coil, Direction }
import ./pattern { Pattern }

// Returns the coils of one section whose voltage falls in the first belt, in either direction.
fn first_belt(pattern: Pattern) -> List<Coil> {
  var coils = List<Coil>()
  for start in 0..pattern.section_slots() {
    if not pattern.starts_coil(start) { continue }
    for direction in Direction.all {
      coil = Coil { start, direction }
      if coil.voltage_angle(pattern.stator) < pattern.stator.slots { coils.push(coil) }
    }
  }

  coils
}

// Returns the coil that follows the widest gap. A phase that begins there doesn't split a run of
// neighboring coils between its two ends, or between two parallel groups.
fn lead_coil(coils: [Coil], section_slots: Size) -> Coil {
  require not coils.is_empty()

  var lead = coils[0], widest = coils[0].start + section_slots - coils[coils.size - 1].start
  for at in 1..coils.size {
    gap = coils[at].start - coils[at - 1].start
    if gap > widest {
      lead = coils[at]
      widest = gap
    }
  }

  lead
}

// Returns phase A's coils in order around the core. The slots are renumbered so that the first is
// a forward coil in slot 0.
pub fn first_phase(pattern: Pattern) -> List<Coil> {
  section_slots = pattern.section_slots()
  belt = first_belt(pattern)
  lead = lead_coil(belt, section_slots)

  var coils = List<Coil>()
  for section in 0..pattern.section_count() {
    for coil in belt {
      coils.push(Coil {
        start: (coil.start + section * section_slots - lead.start).floor_mod(pattern.stator.slots),
        direction: if coil.direction == lead.direction { :forward } else { :reverse },
      })
    }
  }

  coils.sort_by_int(coil => coil.start)
  coils
}
