// What the technician asks for, and the electrical angle of each slot.
//
// Slots are numbered from 0 here, and from 1 in the report. An angle is a whole number of *steps*,
// and an electrical turn has as many steps as the core has slots, so no angle is ever rounded.

// The owner chose this limit. It keeps a mistyped count from using up the time and memory.
pub type SlotCount = Int where 1 <= it <= 2000, "has to be from 1 to 2000"
pub type PoleCount = Int where it >= 2 and it % 2 == 0, "has to be even, and at least 2"
pub type Span = Int where it >= 1, "has to be at least 1"
pub type LayerCount = Int where 1 <= it <= 2, "has to be 1 or 2"
pub type TurnCount = Int where 1 <= it <= 1_000_000, "has to be from 1 to 1000000"

// A phase has slots x layers / 6 coils, and none may be left empty.
pub fn has_enough_turns(slots: SlotCount, layers: LayerCount, turns: TurnCount?) -> Bool {
  given = turns else return true
  6 * given >= slots * layers
}

// All of a request but its span. `turns` is the turns of wire in one phase, all its coils together.
pub data Core { slots: SlotCount, poles: PoleCount, layers: LayerCount, turns: TurnCount? = none }
  where has_enough_turns(slots, layers, turns)

// A core with the span of its coils, which was either typed or is being tried.
pub data SpannedCore { core: Core, span: Span } where span < core.slots

pub fn Core.with_span(self, span: Span) -> SpannedCore {
  require span < @slots
  claim result.core == self and result.span == span

  SpannedCore { core: self, span }
}

// This is also the number of electrical turns in one trip around the core.
pub fn Core.pole_pairs(self) -> Int { @poles / 2 }

// Returns the angle, in steps and without its whole turns, between two slots that are `distance`
// apart. It's also the angle of the slot that has that number.
pub fn Core.angle(self, distance: Size) -> Size {
  claim result == distance * (@poles / 2) % @slots

  Int(i128(distance) * @pole_pairs() % @slots)
}
