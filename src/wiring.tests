// A winding's coils, in the forms that the tests' models and examples use.
import ./coil { Coil }
import ./figures { WiredCoil }
import ./phasors { Phasor, coil_voltage }
import ./winding { Phase, Winding }

// Writes each coil as its starting slot, counted from 1, with a minus sign if it's reversed.
pub fn signed_starts(coils: [Coil]) -> List<Int> {
  coils.map(coil => if coil.direction is :forward { coil.start + 1 } else { -(coil.start + 1) })
}

// Turns each coil's direction into its in and out slots. The models wrap those around the core.
pub fn wired_coils(winding: Winding, phase: Phase) -> List<WiredCoil> {
  winding.coils(phase).map(coil => {
    (start, end) = (coil.start, coil.start + winding.spanned.span)
    (slot_in, slot_out) = if coil.direction is :forward { (start, end) } else { (end, start) }
    WiredCoil { phase: Int(phase), slot_in, slot_out }
  })
}

pub fn coil_voltages(winding: Winding, phase: Phase) -> List<Phasor> {
  wired_coils(winding, phase).map(coil => coil_voltage(winding.core(), coil.slot_in, coil.slot_out))
}

pub fn phase_voltage(winding: Winding, phase: Phase) -> Phasor {
  var total = Phasor {}
  for voltage in coil_voltages(winding, phase) { total = total.plus(voltage) }
  total
}
