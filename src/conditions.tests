import ./exact_voltages { can_be_third_apart }
import ./phasors { Phasor, coil_voltage }

expect refusal(Core { slots: 36, poles: 4, layers: 2 }.with_span(7)) is none
expect refusal(Core { slots: 12, poles: 10, layers: 1 }.with_span(1)) is none
expect refusal(Core { slots: 32, poles: 4, layers: 2 }.with_span(7)) == :no_third_turn
expect refusal(Core { slots: 24, poles: 6, layers: 2 }.with_span(4)) == :no_third_turn
expect refusal(Core { slots: 9, poles: 8, layers: 1 }.with_span(1)) == :odd_slot_count
expect refusal(Core { slots: 36, poles: 4, layers: 1 }.with_span(8)) == :unpaired_slots(8)
expect refusal(Core { slots: 36, poles: 4, layers: 2 }.with_span(18)) == :no_voltage(18)

expect core_refusal(Core { slots: 1, poles: 2, layers: 1 }) == :no_third_turn
expect core_refusal(Core { slots: 9, poles: 4, layers: 1 }) == :odd_slot_count
expect core_refusal(Core { slots: 9, poles: 4, layers: 2 }) is none

test "up to 72 slots, a core is refused exactly when each of its spans is" {
  slots = each(1..=72)
  for poles in 2..=2 * slots by 2 {
    for layers in 1..=2 {
      core = Core { slots, poles, layers }
      has_span = any span in 1..slots { refusal(core.with_span(span)) is none }
      expect (core, core_refusal(core) is none) == (core, has_span)
    }
  }
}

// Returns every set of slots at which coils can start so that all of the slots are filled.
fn fillings(spanned: SpannedCore) -> List<List<Int>> {
  all_slots = List.filled_by(spanned.core.slots, slot => Int(slot))
  var found = List<List<Int>>()
  for chosen in 0..(1 << spanned.core.slots) {
    starts = all_slots.filter(slot => ((chosen >> slot) & 1) == 1)
    sides = starts + starts.map(start => (start + spanned.span) % spanned.core.slots)
    if all_slots.all(slot => sides.count(side => side == slot) == spanned.core.layers) {
      found.push(starts)
    }
  }

  found
}

// Some coils in series. `coils` has a bit for each.
data Circuit { coils: Int = 0, size: Int = 0, voltage: Phasor = Phasor {} }

// Returns every way to connect a third of the coils in series, each in either direction.
fn possible_phases(spanned: SpannedCore, starts: [Int]) -> List<Circuit> {
  var circuits: List<Circuit> = [Circuit {}]
  for start in starts {
    coil = coil_voltage(spanned.core, start, start + spanned.span)
    for circuit in circuits.filter(circuit => 3 * circuit.size < starts.size) {
      for voltage in [circuit.voltage.plus(coil), circuit.voltage.minus(coil)] {
        circuits.push(Circuit {
          coils: circuit.coils | (1 << start),
          size: circuit.size + 1,
          voltage,
        })
      }
    }
  }

  circuits.filter(circuit => 3 * circuit.size == starts.size and not circuit.voltage.is_zero())
}

fn rounded(voltage: Phasor) -> (Int?, Int?) {
  ((voltage.x * 1e6).round().to_int(), (voltage.y * 1e6).round().to_int())
}

fn can_be_balanced(spanned: SpannedCore, starts: [Int]) -> Bool {
  phases = possible_phases(spanned, starts)
  by_voltage = phases.group_by(phase => rounded(phase.voltage))
  for a in phases {
    choices_for_b = by_voltage.get(rounded(a.voltage.turned(1.0 / 3.0))) else continue
    choices_for_c = by_voltage.get(rounded(a.voltage.turned(2.0 / 3.0))) else continue
    for b in choices_for_b {
      if (a.coils & b.coils) == 0 and choices_for_c.any(c => (c.coils & (a.coils | b.coils)) == 0) {
        return true
      }
    }
  }

  false
}

test "a small core is refused exactly when a search of every winding finds no balanced one" {
  set_time_limit(120s)
  slots = each(2..=12)
  for span in 1..slots {
    for layers in 1..=2 {
      filled = fillings(Core { slots, poles: 2, layers }.with_span(span))
      for poles in 2..=2 * slots by 2 {
        spanned = Core { slots, poles, layers }.with_span(span)
        exists = filled.any(starts => can_be_balanced(spanned, starts))
        expect (spanned, refusal(spanned) is none) == (spanned, exists)
      }
    }
  }
}

// Lays coils end to end from each slot that's still empty, until one has nowhere to end.
fn can_fill_one_layer(slots: Int, span: Int) -> Bool {
  var is_filled = List.filled(slots, false)
  for first in 0..slots {
    var start = first
    while not is_filled[start] {
      end = (start + span) % slots
      if is_filled[end] { return false }
      is_filled[start] = true
      is_filled[end] = true
      start = (end + span) % slots
    }
  }

  true
}

test "laying coils end to end fills one layer whenever a search can" {
  slots = each(2..=12)
  for span in 1..slots {
    found = fillings(Core { slots, poles: 2, layers: 1 }.with_span(span))
    expect can_fill_one_layer(slots, span) == not found.is_empty()
  }
}

// The proof is about phases that match coil for coil. This covers those that only match in total.
test "up to 144 slots, a core is refused exactly when no circuits at all could balance it" {
  set_time_limit(120s)
  slots = each(2..=144)
  can_fill = List.filled_by(slots, span => can_fill_one_layer(slots, span))
  var by_angles = Map<List<Int>, Bool>()
  for pairs in 1..=slots {
    angles = Set.of(List.filled_by(slots, slot => slot * pairs % slots)).keys().sorted()
    has_thirds = by_angles.get_or_insert_by(angles, () => can_be_third_apart(slots, angles))
    for span in 1..slots {
      for layers in 1..=2 {
        spanned = Core { slots, poles: 2 * pairs, layers }.with_span(span)
        is_possible = has_thirds
          and (layers == 2 or can_fill[span])
          and not coil_voltage(spanned.core, 0, span).is_zero()
        expect (spanned, refusal(spanned) is none) == (spanned, is_possible)
      }
    }
  }
}
