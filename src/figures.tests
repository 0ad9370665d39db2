// A model of the winding factor and the harmonics, for the tests. It follows their definitions
// side by side and step by step, and uses none of the program's arithmetic.
import math { tau }
import ./phasors { Phasor, coil_voltage }
import ./request { Core }

// `phase` is 0 for A. Slots may be numbered from 0 or from 1.
pub data WiredCoil { phase: Int, slot_in: Int, slot_out: Int }

pub fn factor_in_thousandths(core: Core, coils: [WiredCoil], phase: Int) -> Int {
  var total = Phasor {}, sides = 0
  for coil in coils.filter(coil => coil.phase == phase) {
    total = total.plus(coil_voltage(core, coil.slot_in, coil.slot_out))
    sides += 2
  }

  // Rounding to more places first puts an exact half back where it belongs.
  (1000.0 * total.length() / F64(sides)).round_to(8).round().to_int() else panic("not a number")
}

// Returns none if they would print as more than 999.99%.
pub fn harmonics_in_hundredths(core: Core, coils: [WiredCoil]) -> Int? {
  var currents = List.filled(core.slots, 0)
  for coil in coils {
    current = if coil.phase == 0 { 2 } else { -1 }
    currents[coil.slot_in % core.slots] += current
    currents[coil.slot_out % core.slots] -= current
  }

  var totals = List<Int>()
  for current in currents { totals.push((totals.last() else 0) + current) }
  mean = F64(totals.sum()) / F64(core.slots)

  // Over one step, a wave's integral is the difference between its ends, over its frequency.
  var mean_square = 0.0, integral = Phasor {}
  for slot, total in totals {
    height = F64(total) - mean
    ends = coil_voltage(core, slot + 1, slot)
    mean_square += height * height / F64(core.slots)
    integral = integral.plus(Phasor { x: height * ends.x, y: height * ends.y })
  }

  amplitude = 2.0 * integral.length() / F64(core.poles / 2) / tau
  hundredths = (10_000.0 * (mean_square / (amplitude * amplitude / 2.0) - 1.0)).round()
  if hundredths > 99_999.0 { return none }
  some(hundredths.to_int() else panic("not a number"))
}
