// What it means for coils to make a balanced winding. Claims use these words, and nothing here
// runs.
import ./coil { Coil, exact_voltage_angle }
import ./stator { Stator }

// Each coil of `later` is a third of a turn after the coil that has its position in `earlier`.
pub spec fn is_third_after(stator: Stator, later: [Coil], earlier: [Coil]) -> Bool {
  later.size == earlier.size and every at, coil in earlier {
    exact_voltage_angle(stator, later[at])
      == (exact_voltage_angle(stator, coil) + 2 * stator.slots) % (6 * stator.slots)
  }
}

pub spec fn are_on_core(stator: Stator, coils: [Coil]) -> Bool {
  every coil in coils { coil.start < stator.slots }
}

pub spec fn starts_in(coils: [Coil], slot: Int) -> Int { coils.count(coil => coil.start == slot) }

pub spec fn ends_in(stator: Stator, coils: [Coil], slot: Int) -> Int {
  coils.count(coil => (coil.start + stator.span) % stator.slots == slot)
}

pub spec fn sides_in(stator: Stator, coils: [Coil], slot: Int) -> Int {
  starts_in(coils, slot) + ends_in(stator, coils, slot)
}

// Every slot holds exactly the requested number of coil sides.
pub spec fn fill_core(stator: Stator, coils: [Coil]) -> Bool {
  are_on_core(stator, coils)
    and every slot in 0..stator.slots { sides_in(stator, coils, slot) == stator.layers }
}

// With two layers, a coil starts in the top of its slot, and a slot has only one top.
pub spec fn start_apart(stator: Stator, coils: [Coil]) -> Bool {
  every slot in 0..stator.slots { starts_in(coils, slot) <= 1 }
}

// The coil's two sides lie at different angles, so they don't cancel.
pub spec fn sides_differ(stator: Stator, coil: Coil) -> Bool {
  end = (coil.start + stator.span) % stator.slots
  coil.start * (stator.poles / 2) % stator.slots != end * (stator.poles / 2) % stator.slots
}

// Three phases fill the core, and are a third of a turn apart, coil for coil. This allows any
// starting slots and directions, and not only the ones that this program would choose.
pub spec fn is_balanced(stator: Stator, a: [Coil], b: [Coil], c: [Coil]) -> Bool {
  fill_core(stator, a + b + c)
    and is_third_after(stator, b, a)
    and is_third_after(stator, c, b)
    and any coil in a { sides_differ(stator, coil) }
}

pub proof fn only_whole_turns_cancel(stator: Stator, coil: Coil) {
  claim sides_differ(stator, coil) == (stator.span * (stator.poles / 2) % stator.slots != 0)
}

pub proof fn ends_follow_starts(stator: Stator, coils: [Coil], slot: Int) {
  require are_on_core(stator, coils), 0 <= slot < stator.slots
  claim ends_in(stator, coils, (slot + stator.span) % stator.slots) == starts_in(coils, slot)
}

// Counts the coil sides in the slots before `end`. Over the whole core, that's two for each coil.
pub proof fn sides_add_up(stator: Stator, coils: [Coil], end: Int) {
  require fill_core(stator, coils), 0 <= end <= stator.slots
  claim coils.count(coil => coil.start < end)
      + coils.count(coil => (coil.start + stator.span) % stator.slots < end)
    == end * stator.layers
  decreases end

  if end > 0 {
    sides_add_up(stator, coils, end - 1)
    prove sides_in(stator, coils, end - 1) == stator.layers
  }
}

// Each coil of `later` starts `distance` slots after the one that has its position in `earlier`.
pub spec fn start_after(stator: Stator, later: [Coil], earlier: [Coil], distance: Int) -> Bool {
  later.size == earlier.size
    and every at, coil in earlier { later[at].start == (coil.start + distance) % stator.slots }
}

pub proof fn starts_move_along(
  stator: Stator,
  later: [Coil],
  earlier: [Coil],
  distance: Int,
  slot: Int,
) {
  require 0 <= distance < stator.slots, 0 <= slot < stator.slots
  require are_on_core(stator, earlier), start_after(stator, later, earlier, distance)
  claim starts_in(later, (slot + distance) % stator.slots) == starts_in(earlier, slot)
  decreases earlier.size

  if earlier.size > 0 {
    last = earlier.size - 1
    starts_move_along(stator, later[..last], earlier[..last], distance, slot)
  }
}

// Each coil has a twin, with the same direction, `distance` slots further around the core.
pub spec fn repeat_after(stator: Stator, coils: [Coil], distance: Size) -> Bool {
  every coil in coils {
    coils.has(Coil { ..coil, start: (coil.start + distance) % stator.slots })
  }
}

// Moving all the coils, and perhaps reversing them all, doesn't change when they repeat.
pub proof fn copies_repeat_alike(
  stator: Stator,
  later: [Coil],
  earlier: [Coil],
  shift: Size,
  is_reversed: Bool,
  distance: Size,
) {
  require shift < stator.slots,
    are_on_core(stator, earlier),
    start_after(stator, later, earlier, shift)
  require every at, coil in earlier { (later[at].direction != coil.direction) == is_reversed }
  claim repeat_after(stator, later, distance) == repeat_after(stator, earlier, distance)

  prove every at, coil in earlier {
    every other, twin in earlier {
      (twin == coil.moved(stator, distance)) == (later[other] == later[at].moved(stator, distance))
    }
  }
}
