// The divisibility conditions that decide whether a balanced winding exists.
part proofs/conditions

import ./balance { fill_core, is_balanced, sides_differ, sides_in, starts_in }
import ./coil { Coil, exact_voltage_angle }
import ./divisors { divides }
import ./stator { Core, Stator }

// No change of span can mend these.
pub type CoreRefusal =
  // The slots lie at slots / gcd(slots, pole pairs) different angles. Unless 3 divides that number,
  // no set of coils is a third of a turn from another.
  | no_third_turn
  // In a single layer, each coil has two slots to itself.
  | odd_slots

pub type Refusal =
  | any_span(CoreRefusal)
  // Stepping around the core by the span visits slots / gcd(slots, span) slots before it returns.
  // In a single layer, the coils have to pair those off.
  | unpaired_slots
  // Both sides of a coil lie at the same angle, so their voltages cancel.
  | no_voltage

spec fn has_third_turn(core: Core) -> Bool {
  core.slots % (3 * core.slots.gcd(core.poles / 2)) == 0
}

spec fn slots_pair_off(stator: Stator) -> Bool {
  stator.slots % (2 * stator.slots.gcd(stator.span)) == 0
}

spec fn has_voltage(stator: Stator) -> Bool { stator.span * (stator.poles / 2) % stator.slots != 0 }

pub spec fn are_met(stator: Stator) -> Bool {
  has_third_turn(stator.core())
    and has_voltage(stator)
    and (stator.layers == 2 or slots_pair_off(stator))
}

// Returns the first condition that fails whatever the span.
pub fn core_refusal(core: Core) -> CoreRefusal? {
  // The condition that's named really fails, and a core that isn't refused can take a span of 1.
  claim match result {
    some(:no_third_turn) => not has_third_turn(core)
    some(:odd_slots) => has_third_turn(core) and core.layers == 1 and core.slots % 2 != 0
    none => core.slots > 1 and are_met(core.with_span(1))
  }

  claim never panics

  if core.slots % (3 * core.slots.gcd(core.pole_pairs())) != 0 { return :no_third_turn }
  if core.layers == 1 and core.slots % 2 != 0 { return :odd_slots }
  none
}

// Returns the first condition that fails. Those that no change of span can mend come first.
pub fn refusal(stator: Stator) -> Refusal? {
  // The condition that's named really fails, and a request that meets them all isn't refused.
  claim match result {
    some(:any_span(:no_third_turn)) => not has_third_turn(stator.core())
    some(:any_span(:odd_slots)) => stator.layers == 1 and stator.slots % 2 != 0
    some(:unpaired_slots) => stator.layers == 1 and not slots_pair_off(stator)
    some(:no_voltage) => not has_voltage(stator)
    none => are_met(stator)
  }

  // The conditions before it hold, so its advice about the layers or the span isn't futile.
  claim if not has_third_turn(stator.core()) { result == :any_span(:no_third_turn) }
  claim if result == :unpaired_slots { stator.slots % 2 == 0 }
  claim if result == :no_voltage { stator.layers == 2 or slots_pair_off(stator) }

  claim never panics

  if core_refusal(stator.core()) is some(reason) { return :any_span(reason) }
  if stator.layers == 1 and stator.slots % (2 * stator.slots.gcd(stator.span)) != 0 {
    return :unpaired_slots
  }

  if stator.angle(stator.span) == 0 { return :no_voltage }
  none
}

// A core is only turned away if no balanced winding exists, with the span that was given or, if
// it was left out, with any span at all.
pub proof fn windable_cores_are_accepted(stator: Stator, a: [Coil], b: [Coil], c: [Coil]) {
  require is_balanced(stator, a, b, c)
  claim refusal(stator) is none
  claim core_refusal(stator.core()) is none

  third_turn_is_needed(stator, b[0], a[0])
  if stator.layers == 1 { pairing_is_needed(stator, a + b + c) }
  prove every coil in a { sides_differ(stator, coil) == has_voltage(stator) }
}
