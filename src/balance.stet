// What it means for coils to make a balanced winding. Claims use these words, and nothing here
// runs.
import ./coil { Coil, exact_voltage_angle }
import ./request { Core, SpannedCore }

// Each coil of `later` is a third of a turn after the coil that has its position in `earlier`.
pub spec fn is_third_after(core: Core, later: [Coil], earlier: [Coil]) -> Bool {
  later.size == earlier.size and every at, coil in earlier {
    exact_voltage_angle(core, later[at])
      == (exact_voltage_angle(core, coil) + 2 * core.slots) % (6 * core.slots)
  }
}

pub spec fn are_on_core(core: Core, coils: [Coil]) -> Bool {
  every coil in coils { coil.start < core.slots }
}

pub spec fn starts_in(coils: [Coil], slot: Int) -> Int { coils.count(coil => coil.start == slot) }

pub spec fn ends_in(spanned: SpannedCore, coils: [Coil], slot: Int) -> Int {
  coils.count(coil => (coil.start + spanned.span) % spanned.core.slots == slot)
}

pub spec fn sides_in(spanned: SpannedCore, coils: [Coil], slot: Int) -> Int {
  starts_in(coils, slot) + ends_in(spanned, coils, slot)
}

// Every slot holds exactly the requested number of coil sides.
pub spec fn fill_core(spanned: SpannedCore, coils: [Coil]) -> Bool {
  are_on_core(spanned.core, coils) and every slot in 0..spanned.core.slots {
    sides_in(spanned, coils, slot) == spanned.core.layers
  }
}

// With two layers, a coil starts in the top of its slot, and a slot has only one top.
pub spec fn start_apart(core: Core, coils: [Coil]) -> Bool {
  every slot in 0..core.slots { starts_in(coils, slot) <= 1 }
}

// The coil's two sides lie at different angles, so they don't cancel.
pub spec fn sides_differ(spanned: SpannedCore, coil: Coil) -> Bool {
  Core { slots, poles, .. } = spanned.core
  end = (coil.start + spanned.span) % slots
  coil.start * (poles / 2) % slots != end * (poles / 2) % slots
}

// Three phases fill the core, and are a third of a turn apart, coil for coil. This allows any
// starting slots and directions, and not only the ones that this program would choose.
pub spec fn is_balanced(spanned: SpannedCore, a: [Coil], b: [Coil], c: [Coil]) -> Bool {
  fill_core(spanned, a + b + c)
    and is_third_after(spanned.core, b, a)
    and is_third_after(spanned.core, c, b)
    and any coil in a { sides_differ(spanned, coil) }
}

pub proof fn only_whole_turns_cancel(spanned: SpannedCore, coil: Coil) {
  claim sides_differ(spanned, coil)
    == (spanned.span * (spanned.core.poles / 2) % spanned.core.slots != 0)
}

pub proof fn ends_follow_starts(spanned: SpannedCore, coils: [Coil], slot: Int) {
  require are_on_core(spanned.core, coils), 0 <= slot < spanned.core.slots
  claim ends_in(spanned, coils, (slot + spanned.span) % spanned.core.slots)
    == starts_in(coils, slot)
}

// Counts the coil sides in the slots before `end`. Over the whole core, that's two for each coil.
pub proof fn sides_add_up(spanned: SpannedCore, coils: [Coil], end: Int) {
  require fill_core(spanned, coils), 0 <= end <= spanned.core.slots
  claim coils.count(coil => coil.start < end)
      + coils.count(coil => (coil.start + spanned.span) % spanned.core.slots < end)
    == end * spanned.core.layers
  decreases end

  if end > 0 {
    sides_add_up(spanned, coils, end - 1)
    prove sides_in(spanned, coils, end - 1) == spanned.core.layers
  }
}

// Each coil of `later` starts `distance` slots after the one that has its position in `earlier`.
pub spec fn start_after(core: Core, later: [Coil], earlier: [Coil], distance: Int) -> Bool {
  later.size == earlier.size
    and every at, coil in earlier { later[at].start == (coil.start + distance) % core.slots }
}

pub proof fn starts_move_along(
  core: Core,
  later: [Coil],
  earlier: [Coil],
  distance: Int,
  slot: Int,
) {
  require 0 <= distance < core.slots, 0 <= slot < core.slots
  require are_on_core(core, earlier), start_after(core, later, earlier, distance)
  claim starts_in(later, (slot + distance) % core.slots) == starts_in(earlier, slot)
  decreases earlier.size

  if earlier.size > 0 {
    last = earlier.size - 1
    starts_move_along(core, later[..last], earlier[..last], distance, slot)
  }
}

// Each coil has a twin, with the same direction, `distance` slots further around the core.
pub spec fn repeat_after(core: Core, coils: [Coil], distance: Size) -> Bool {
  every coil in coils {
    coils.has(Coil { ..coil, start: (coil.start + distance) % core.slots })
  }
}

// Moving all the coils, and perhaps reversing them all, doesn't change when they repeat.
pub proof fn copies_repeat_alike(
  core: Core,
  later: [Coil],
  earlier: [Coil],
  shift: Size,
  is_reversed: Bool,
  distance: Size,
) {
  require shift < core.slots, are_on_core(core, earlier), start_after(core, later, earlier, shift)
  require every at, coil in earlier { (later[at].direction != coil.direction) == is_reversed }
  claim repeat_after(core, later, distance) == repeat_after(core, earlier, distance)

  prove every at, coil in earlier {
    every other, twin in earlier {
      (twin == coil.moved(core, distance)) == (later[other] == later[at].moved(core, distance))
    }
  }
}
