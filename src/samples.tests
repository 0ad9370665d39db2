// Inputs that several modules' tests share.
import ./conditions
import ./request { Core, LayerCount, SpannedCore }

// Returns every request for this core with up to two poles a slot. The angles start again after
// that, so more poles give the same coils and winding factors, though the harmonics go on growing.
pub fn requests(slots: Int) -> List<SpannedCore> {
  var found = List<SpannedCore>()
  for poles in 2..=2 * slots by 2 {
    for span in 1..slots {
      for layers in 1..=2 { found.push(Core { slots, poles, layers }.with_span(span)) }
    }
  }

  found
}

pub fn windable(slots: Int) -> List<SpannedCore> {
  requests(slots).filter(spanned => conditions.refusal(spanned) is none)
}

pub fn with_turns(spanned: SpannedCore, turns: Int?) -> SpannedCore {
  Core { ..spanned.core, turns }.with_span(spanned.span)
}

// The random numbers that a test makes a request from. Small ones are the likeliest.
pub data Draw { size: u16, pairs: u16, reach: u16, layers: LayerCount }

// Returns a multiple of `step` up to `most`, and often one of the smallest.
pub fn Draw.slots_up_to(self, most: Int, step: Int = 3) -> Int {
  step * (1 + Int(@size) % (most / step))
}

// Returns any multiple of `step` within the slot limit, and often one of the largest.
pub fn Draw.many_slots(self, step: Int = 3) -> Int { 1998 + step - @slots_up_to(1998, step) }

pub fn Draw.poles(self) -> Int { 2 * (1 + Int(@pairs)) }

// With far more poles than these, the harmonics would mostly be over the limit.
pub fn Draw.few_poles(self) -> Int { 2 * (1 + Int(@pairs) % 256) }

pub fn Draw.span(self, slots: Int) -> Int { 1 + Int(@reach) % (slots - 1) }

pub fn Draw.odd_span(self, slots: Int) -> Int { 1 + 2 * (Int(@reach) % (slots / 2)) }

// Returns a request for this core with the drawn span and layers, unless it would be refused.
pub fn Draw.windable(self, slots: Int, poles: Int, turns: Int? = none) -> SpannedCore? {
  spanned = Core { slots, poles, layers: @layers, turns }.with_span(@span(slots))
  if conditions.refusal(spanned) is none { spanned } else { none }
}
