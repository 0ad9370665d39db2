// One coil, and the angle of its voltage.
import ./request { Core, SpannedCore }

// A forward coil's current goes in at its starting slot, and comes back one span further on.
pub type Direction = forward | reverse

pub data Coil { start: Size, direction: Direction }

pub fn Coil.end(self, spanned: SpannedCore) -> Size {
  claim result < spanned.core.slots
    and (result - @start).floor_mod(spanned.core.slots) == spanned.span

  (@start + spanned.span) % spanned.core.slots
}

// Returns the same coil, `distance` slots further around the core.
pub fn Coil.moved(self, core: Core, distance: Size) -> Coil {
  Coil { ..self, start: (@start + distance) % core.slots }
}

// The angle of a coil's voltage, measured from that of a forward coil in slot 0. All coils have one
// span, so their voltages differ only in this. Reversing a coil adds half a turn.
//
// It's in sixths of a step, so a turn is 6 * slots, a third is 2 * slots, and a belt is `slots`.
pub spec fn exact_voltage_angle(core: Core, coil: Coil) -> Int {
  reversal = if coil.direction is :reverse { 3 * core.slots } else { 0 }
  (6 * (coil.start * (core.poles / 2)) + reversal) % (6 * core.slots)
}

pub fn Coil.voltage_angle(self, core: Core) -> Int {
  claim result == exact_voltage_angle(core, self)

  half_turns = match @direction {
    :forward => 0
    :reverse => 1
  }

  (6 * core.angle(@start) + half_turns * 3 * core.slots) % (6 * core.slots)
}

// Whether two coils' voltages are less than a sixth of a turn apart, either way.
pub spec fn pull_together(core: Core, one: Coil, other: Coil) -> Bool {
  difference = exact_voltage_angle(core, one) - exact_voltage_angle(core, other)
  angle = difference.floor_mod(6 * core.slots)
  angle < core.slots or angle > 5 * core.slots
}
