// One coil, and the angle of its voltage.
import ./stator { Stator }

// A forward coil's current goes in at its starting slot, and comes back one span further on.
pub type Direction = forward | reverse

pub data Coil { start: Size, direction: Direction }

pub fn Coil.end(self, stator: Stator) -> Size {
  claim result < stator.slots and (result - @start).floor_mod(stator.slots) == stator.span

  (@start + stator.span) % stator.slots
}

// Returns the same coil, `distance` slots further around the core.
pub fn Coil.moved(self, stator: Stator, distance: Size) -> Coil {
  Coil { ..self, start: (@start + distance) % stator.slots }
}

// The angle of a coil's voltage, measured from that of a forward coil in slot 0. All coils have one
// span, so their voltages differ only in this. Reversing a coil adds half a turn.
//
// It's in sixths of a step, so a turn is 6 * slots, a third is 2 * slots, and a belt is `slots`.
pub spec fn exact_voltage_angle(stator: Stator, coil: Coil) -> Int {
  reversal = if coil.direction is :reverse { 3 * stator.slots } else { 0 }
  (6 * (coil.start * (stator.poles / 2)) + reversal) % (6 * stator.slots)
}

pub fn Coil.voltage_angle(self, stator: Stator) -> Int {
  claim result == exact_voltage_angle(stator, self)

  half_turns = match @direction {
    :forward => 0
    :reverse => 1
  }

  (6 * stator.angle(@start) + half_turns * 3 * stator.slots) % (6 * stator.slots)
}

// Whether two coils' voltages are less than a sixth of a turn apart, either way.
pub spec fn pull_together(stator: Stator, one: Coil, other: Coil) -> Bool {
  difference = exact_voltage_angle(stator, one) - exact_voltage_angle(stator, other)
  angle = difference.floor_mod(6 * stator.slots)
  angle < stator.slots or angle > 5 * stator.slots
}
