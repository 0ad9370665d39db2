// The stripped core, with the coils that are asked for, and the electrical angle of each slot.
//
// Slots are numbered from 0 here, and from 1 in the report. An angle is a whole number of *steps*,
// and an electrical turn has as many steps as the core has slots, so no angle is ever rounded.

// The owner chose this limit. It keeps a mistyped count from using up the time and memory.
pub type SlotCount = Int where 1 <= it <= 2000, "has to be from 1 to 2000"
pub type PoleCount = Int where it >= 2 and it % 2 == 0, "has to be even, and at least 2"
pub type Span = Int where it >= 1, "has to be at least 1"
pub type LayerCount = Int where 1 <= it <= 2, "has to be 1 or 2"
pub type TurnCount = Int where 1 <= it <= 1_000_000, "has to be from 1 to 1000000"

// What the technician knows before a span has been picked. `turns` is the turns of wire in one
// phase, all its coils together. A phase has slots x layers / 6 coils, and none may be left empty.
pub data Core { slots: SlotCount, poles: PoleCount, layers: LayerCount, turns: TurnCount? = none }
  where if turns is some(given) { 6 * given >= slots * layers }

pub data Stator {
  slots: SlotCount,
  poles: PoleCount,
  span: Span,
  layers: LayerCount,
  turns: TurnCount? = none,
} where span < slots, if turns is some(given) { 6 * given >= slots * layers }

pub fn Core.with_span(self, span: Span) -> Stator {
  require span < @slots
  claim result.core() == self and result.span == span

  Stator { slots: @slots, poles: @poles, span, layers: @layers, turns: @turns }
}

pub fn Stator.core(self) -> Core {
  claim result.slots == @slots and result.poles == @poles and result.layers == @layers
  claim result.turns == @turns

  Core { slots: @slots, poles: @poles, layers: @layers, turns: @turns }
}

pub fn Core.pole_pairs(self) -> Int { @poles / 2 }

// This is also the number of electrical turns in one trip around the core.
pub fn Stator.pole_pairs(self) -> Int { @poles / 2 }

// Returns the angle, in steps and without its whole turns, between two slots that are `distance`
// apart. It's also the angle of the slot that has that number.
pub fn Stator.angle(self, distance: Size) -> Size {
  claim result == distance * (@poles / 2) % @slots

  Int(i128(distance) * @pole_pairs() % @slots)
}
