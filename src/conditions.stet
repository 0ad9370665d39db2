// The divisibility conditions that decide whether a balanced winding exists.
part proofs/conditions

import ./balance { fill_core, is_balanced, sides_differ, starts_in }
import ./coil { Coil, exact_voltage_angle }
import ./divisors
import ./request { Core, Span, SpannedCore }

// No change of span can mend the first two. The others hold the span that's at fault.
pub type Refusal =
  // The slots lie at slots / gcd(slots, pole pairs) different angles. Unless 3 divides that number,
  // no set of coils is a third of a turn from another.
  | no_third_turn
  // In a single layer, each coil has two slots to itself.
  | odd_slot_count
  // Stepping around the core by the span visits slots / gcd(slots, span) slots before it returns.
  // In a single layer, the coils have to pair those off.
  | unpaired_slots(Span)
  // Both sides of a coil lie at the same angle, so their voltages cancel.
  | no_voltage(Span)

spec fn has_third_turn(core: Core) -> Bool {
  core.slots % (3 * core.slots.gcd(core.poles / 2)) == 0
}

spec fn slots_pair_off(spanned: SpannedCore) -> Bool {
  spanned.core.slots % (2 * spanned.core.slots.gcd(spanned.span)) == 0
}

spec fn has_voltage(spanned: SpannedCore) -> Bool {
  spanned.span * (spanned.core.poles / 2) % spanned.core.slots != 0
}

pub spec fn are_met(spanned: SpannedCore) -> Bool {
  has_third_turn(spanned.core)
    and has_voltage(spanned)
    and (spanned.core.layers == 2 or slots_pair_off(spanned))
}

// Returns the first condition that fails whatever the span.
pub fn core_refusal(core: Core) -> Refusal? {
  // The condition that's named really fails, and a core that isn't refused can take a span of 1.
  claim match result {
    some(:no_third_turn) => not has_third_turn(core)
    some(:odd_slot_count) => has_third_turn(core) and core.layers == 1 and core.slots % 2 != 0
    some(:unpaired_slots(_) | :no_voltage(_)) => false
    none => core.slots > 1 and are_met(core.with_span(1))
  }

  claim never panics

  if core.slots % (3 * core.slots.gcd(core.pole_pairs())) != 0 { return :no_third_turn }
  if core.layers == 1 and core.slots % 2 != 0 { return :odd_slot_count }
  none
}

// Returns the first condition that fails. Those that no change of span can mend come first.
pub fn refusal(spanned: SpannedCore) -> Refusal? {
  // The condition that's named really fails, and a request that meets them all isn't refused.
  claim match result {
    some(:no_third_turn) => not has_third_turn(spanned.core)
    some(:odd_slot_count) => spanned.core.layers == 1 and spanned.core.slots % 2 != 0
    some(:unpaired_slots(span)) =>
      span == spanned.span and spanned.core.layers == 1 and not slots_pair_off(spanned)
    some(:no_voltage(span)) => span == spanned.span and not has_voltage(spanned)
    none => are_met(spanned)
  }

  // The conditions before it hold, so its advice about the layers or the span isn't futile.
  claim if not has_third_turn(spanned.core) { result == :no_third_turn }
  claim if result is some(:unpaired_slots(_)) { spanned.core.slots % 2 == 0 }
  claim if result is some(:no_voltage(_)) { spanned.core.layers == 2 or slots_pair_off(spanned) }

  claim never panics

  SpannedCore { core, span } = spanned
  if core_refusal(core) is some(reason) { return reason }
  if core.layers == 1 and core.slots % (2 * core.slots.gcd(span)) != 0 {
    return :unpaired_slots(span)
  }

  if core.angle(span) == 0 { return :no_voltage(span) }
  none
}

// A core is only turned away if no balanced winding exists, with the span that was given or, if
// it was left out, with any span at all.
pub proof fn windable_cores_are_accepted(spanned: SpannedCore, a: [Coil], b: [Coil], c: [Coil]) {
  require is_balanced(spanned, a, b, c)
  claim refusal(spanned) is none
  claim core_refusal(spanned.core) is none

  third_turn_is_needed(spanned.core, b[0], a[0])
  if spanned.core.layers == 1 { pairing_is_needed(spanned, a + b + c) }
  prove every coil in a { sides_differ(spanned, coil) == has_voltage(spanned) }
}
