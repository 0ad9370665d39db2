import math { tau }
import ./layout
import ./request { Core, SpannedCore }
import ./samples { windable }
import ./winding { Winding }
import ./wiring { coil_voltages, phase_voltage, signed_starts }

fn phase_a(slots: Int, poles: Int, span: Int, layers: Int) -> List<Int> {
  signed_starts(first_phase(Pattern.usual(Core { slots, poles, layers }.with_span(span))))
}

expect phase_a(36, 4, 7, 2) == [1, 2, 3, -10, -11, -12, 19, 20, 21, -28, -29, -30]
expect phase_a(36, 4, 9, 1) == [1, 2, 3, 19, 20, 21]
expect phase_a(24, 4, 5, 1) == [1, -7, 13, -19]
expect phase_a(12, 10, 1, 2) == [1, -2, -7, 8]
expect phase_a(9, 8, 1, 2) == [1, -2, 3]
expect phase_a(3, 2, 1, 2) == [1]

// The phase's voltage, as a share of what it would be if all of its coil sides were in step.
fn winding_factor(winding: Winding) -> F64 {
  phase_voltage(winding, :a).length() / F64(2 * winding.coils(:a).size)
}

table Textbook | slots: Int | poles: Int | span: Int | layers: Int | factor: Str {
  full_pitch   | 36         | 4          | 9         | 2           | "0.960"
  short_pitch  | 36         | 4          | 7         | 2           | "0.902"
  five_sixths  | 24         | 4          | 5         | 2           | "0.933"
  lap          | 48         | 4          | 12        | 1           | "0.958"
  chain        | 24         | 4          | 5         | 1           | "0.966"
  three_two    | 3          | 2          | 1         | 2           | "0.866"
  nine_eight   | 9          | 8          | 1         | 2           | "0.945"
  twelve_ten   | 12         | 10         | 1         | 2           | "0.933"
  every_other  | 12         | 10         | 1         | 1           | "0.966"
  fifteen      | 15         | 14         | 1         | 2           | "0.951"
  twenty_four  | 24         | 22         | 1         | 2           | "0.949"
}

test "well-known windings have their usual winding factors" {
  row = each(Textbook.all)
  spanned = Core { slots: row.slots, poles: row.poles, layers: row.layers }.with_span(row.span)
  expect winding_factor(layout.choose(spanned)).to_fixed(3) == row.factor
}

test "a phase has a third of the coils, and none of them works against the first" {
  for spanned in windable(each(1..=16) * 3) {
    coils = coil_voltages(layout.choose(spanned), :a)
    expect 6 * coils.size == spanned.core.slots * spanned.core.layers
    expect not coils[0].is_zero()

    // Two arrows of one length are less than 60 degrees apart if their difference is shorter.
    expect coils.all(voltage => voltage.minus(coils[0]).length() < coils[0].length() - 1e-9)
  }
}

// Returns the most that a coil can add to a phase, if phase A's voltage is at `axis` turns, and the
// coil may join any phase in either direction. The coil's own voltage counts as 1.
fn best_share(core: Core, start: Int, axis: F64) -> F64 {
  belts = 6.0 * (F64(start * core.poles) / F64(2 * core.slots) - axis)
  (tau * (belts - belts.round()) / 6.0).cos()
}

// Stepping by the span divides the slots into rings, and each ring can be paired off in two ways.
fn best_single_layer_total(spanned: SpannedCore, axis: F64) -> F64 {
  rings = spanned.core.slots.gcd(spanned.span)
  var total = 0.0
  for ring in 0..rings {
    var ways = [0.0, 0.0]
    for step in 0..spanned.core.slots / rings {
      ways[step % 2] += best_share(spanned.core, ring + step * spanned.span, axis)
    }

    total += max(ways[0], ways[1])
  }

  total
}

test "no other way to wind one layer has a higher voltage" {
  set_time_limit(120s)
  slots = each(1..=8) * 6
  for spanned in windable(slots).filter(spanned => spanned.core.layers == 1) {
    winding = layout.choose(spanned)
    ours = winding_factor(winding) * F64(slots) / coil_voltages(winding, :a)[0].length()
    for axis in 0..2 * slots {
      expect best_single_layer_total(spanned, F64(axis) / F64(12 * slots)) < ours + 1e-9
    }
  }
}
