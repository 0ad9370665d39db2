// A model of voltages for the tests, as arrows in the plane. It's in floating point, and uses none
// of the program's arithmetic.
import math { tau }
import ./request { Core }

pub data Phasor { x: F64 = 0.0, y: F64 = 0.0 }

pub fn Phasor.plus(self, other: Phasor) -> Phasor { Phasor { x: @x + other.x, y: @y + other.y } }
pub fn Phasor.minus(self, other: Phasor) -> Phasor { Phasor { x: @x - other.x, y: @y - other.y } }
pub fn Phasor.times(self, factor: F64) -> Phasor { Phasor { x: @x * factor, y: @y * factor } }
pub fn Phasor.length(self) -> F64 { (@x * @x + @y * @y).sqrt() }
pub fn Phasor.is_zero(self) -> Bool { @length() < 1e-7 }

pub fn Phasor.turned(self, turns: F64) -> Phasor {
  (sin, cos) = ((tau * turns).sin(), (tau * turns).cos())
  Phasor { x: @x * cos - @y * sin, y: @x * sin + @y * cos }
}

fn slot_voltage(core: Core, slot: Int) -> Phasor {
  // Two more poles a slot add a whole turn to each step, and a float can't hold a huge count.
  poles = core.poles % (2 * core.slots)
  Phasor { x: 1.0 }.turned(F64(slot) * F64(poles) / 2.0 / F64(core.slots))
}

pub fn coil_voltage(core: Core, slot_in: Int, slot_out: Int) -> Phasor {
  slot_voltage(core, slot_in).minus(slot_voltage(core, slot_out))
}
