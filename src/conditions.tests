import ./exact_voltages { can_be_third_apart }
import ./phasors { Phasor, coil_voltage }

expect refusal(Stator { slots: 36, poles: 4, span: 7, layers: 2 }) is none
expect refusal(Stator { slots: 12, poles: 10, span: 1, layers: 1 }) is none
expect refusal(Stator { slots: 32, poles: 4, span: 7, layers: 2 }) == :any_span(:no_third_turn)
expect refusal(Stator { slots: 24, poles: 6, span: 4, layers: 2 }) == :any_span(:no_third_turn)
expect refusal(Stator { slots: 9, poles: 8, span: 1, layers: 1 }) == :any_span(:odd_slots)
expect refusal(Stator { slots: 36, poles: 4, span: 8, layers: 1 }) == :unpaired_slots
expect refusal(Stator { slots: 36, poles: 4, span: 18, layers: 2 }) == :no_voltage

expect core_refusal(Core { slots: 1, poles: 2, layers: 1 }) == :no_third_turn
expect core_refusal(Core { slots: 9, poles: 4, layers: 1 }) == :odd_slots
expect core_refusal(Core { slots: 9, poles: 4, layers: 2 }) is none

test "up to 72 slots, a core is refused exactly when each of its spans is" {
  slots = each(1..=72)
  for poles in 2..=2 * slots by 2 {
    for layers in 1..=2 {
      core = Core { slots, poles, layers }
      has_span = any span in 1..slots { refusal(core.with_span(span)) is none }
      expect (core, core_refusal(core) is none) == (core, has_span)
    }
  }
}

// Returns every set of slots at which coils can start so that all of the slots are filled.
fn fillings(stator: Stator) -> List<List<Int>> {
  all_slots = List.filled_by(stator.slots, slot => Int(slot))
  var found = List<List<Int>>()
  for chosen in 0..(1 << stator.slots) {
    starts = all_slots.filter(slot => ((chosen >> slot) & 1) == 1)
    sides = starts + starts.map(start => (start + stator.span) % stator.slots)
    if all_slots.all(slot => sides.count(side => side == slot) == stator.layers) {
      found.push(starts)
    }
  }

  found
}

// Some coils in series. `coils` has a bit for each.
data Circuit { coils: Int = 0, size: Int = 0, voltage: Phasor = Phasor {} }

// Returns every way to connect a third of the coils in series, each in either direction.
fn possible_phases(stator: Stator, starts: [Int]) -> List<Circuit> {
  var circuits: List<Circuit> = [Circuit {}]
  for start in starts {
    coil = coil_voltage(stator, start, start + stator.span)
    for circuit in circuits.filter(circuit => 3 * circuit.size < starts.size) {
      for voltage in [circuit.voltage.plus(coil), circuit.voltage.minus(coil)] {
        circuits.push(Circuit {
          coils: circuit.coils | (1 << start),
          size: circuit.size + 1,
          voltage,
        })
      }
    }
  }

  circuits.filter(circuit => 3 * circuit.size == starts.size and not circuit.voltage.is_zero())
}

fn rounded(voltage: Phasor) -> (Int?, Int?) {
  ((voltage.x * 1e6).round().to_int(), (voltage.y * 1e6).round().to_int())
}

fn can_be_balanced(stator: Stator, starts: [Int]) -> Bool {
  phases = possible_phases(stator, starts)
  by_voltage = phases.group_by(phase => rounded(phase.voltage))
  for a in phases {
    choices_for_b = by_voltage.get(rounded(a.voltage.turned(1.0 / 3.0))) else continue
    choices_for_c = by_voltage.get(rounded(a.voltage.turned(2.0 / 3.0))) else continue
    for b in choices_for_b {
      if (a.coils & b.coils) == 0 and choices_for_c.any(c => (c.coils & (a.coils | b.coils)) == 0) {
        return true
      }
    }
  }

  false
}

test "a small core is refused exactly when a search of every winding finds no balanced one" {
  set_time_limit(120s)
  slots = each(2..=12)
  for span in 1..slots {
    for layers in 1..=2 {
      filled = fillings(Stator { slots, poles: 2, span, layers })
      for poles in 2..=2 * slots by 2 {
        stator = Stator { slots, poles, span, layers }
        exists = filled.any(starts => can_be_balanced(stator, starts))
        expect (stator, refusal(stator) is none) == (stator, exists)
      }
    }
  }
}

// Lays coils end to end from each slot that's still empty, until one has nowhere to end.
fn can_fill_one_layer(slots: Int, span: Int) -> Bool {
  var is_filled = List.filled(slots, false)
  for first in 0..slots {
    var start = first
    while not is_filled[start] {
      end = (start + span) % slots
      if is_filled[end] { return false }
      is_filled[start] = true
      is_filled[end] = true
      start = (end + span) % slots
    }
  }

  true
}

test "laying coils end to end fills one layer whenever a search can" {
  slots = each(2..=12)
  for span in 1..slots {
    found = fillings(Stator { slots, poles: 2, span, layers: 1 })
    expect can_fill_one_layer(slots, span) == not found.is_empty()
  }
}

// The proof is about phases that match coil for coil. This covers those that only match in total.
test "up to 144 slots, a core is refused exactly when no circuits at all could balance it" {
  set_time_limit(120s)
  slots = each(2..=144)
  can_fill = List.filled_by(slots, span => can_fill_one_layer(slots, span))
  var by_angles = Map<List<Int>, Bool>()
  for pairs in 1..=slots {
    angles = Set.of(List.filled_by(slots, slot => slot * pairs % slots)).keys().sorted()
    has_thirds = by_angles.get_or_insert_by(angles, () => can_be_third_apart(slots, angles))
    for span in 1..slots {
      for layers in 1..=2 {
        stator = Stator { slots, poles: 2 * pairs, span, layers }
        is_possible = has_thirds
          and (layers == 2 or can_fill[span])
          and not coil_voltage(stator, 0, span).is_zero()
        expect (stator, refusal(stator) is none) == (stator, is_possible)
      }
    }
  }
}
