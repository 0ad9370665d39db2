// Which slots the coils start in, and the section after which that repeats.
part proofs/pattern

import ./conditions
import ./divisors { divides, even_part }
import ./request { Core, SpannedCore }

type Starts =
  // Two layers: a coil starts in the top of each slot.
  | every_slot
  // One layer: coils start in a block of slots, and end in the next block of the same width.
  | slot_blocks(width: Int)
  // One layer: the same, but the slots are taken in order of their place in a belt.
  | belt_blocks(width: Int)

pub type Pattern { pub readonly spanned: SpannedCore, starts: Starts }
  claim conditions.are_met(@spanned) and suits(@spanned, @starts)

pub fn Pattern.core(self) -> Core { @spanned.core }

// A turn has six *belts*, one for each phase in each direction. A slot's angle falls at one of a
// few evenly spaced places in its belt, and this is the spacing, in sixths of a step.
fn place_spacing(core: Core) -> Int { core.slots.gcd(6 * core.angle(1)) }

// This is the numerator of the familiar "slots per pole per phase".
fn places_per_belt(core: Core) -> Int {
  claim 1 <= result <= core.slots and result * place_spacing(core) == core.slots

  core.slots / place_spacing(core)
}

fn place_in_belt(core: Core, slot: Size) -> Int {
  6 * core.angle(slot) % core.slots / place_spacing(core)
}

// In one layer, a span has to lead from each starting slot to one that isn't, so it has to be an
// odd number of blocks. Many patterns do that, and this picks one with the highest voltage.
fn single_layer_starts(spanned: SpannedCore) -> Starts {
  proved require conditions.are_met(spanned) and spanned.core.layers == 1
  claim suits(spanned, result)

  SpannedCore { core, span } = spanned
  places = places_per_belt(core)
  common = span.gcd(places)

  // If the coils need only half of a belt's places, use the ones that are closest together.
  if places / common % 2 == 0 {
    proof belt_blocks_suit(span, places)
    return :belt_blocks(common)
  }

  // Otherwise, every pattern uses all the places. These blocks are the widest that keep all of the
  // core's symmetry, which lays a phase's coils side by side, as a winder expects.
  twos = 1 << span.trailing_zeros()
  proof {
    odd = (span / twos).gcd(places)
    prove twos == even_part(span)
    divisors.divides_in_turn(odd, places, core.slots)
    slot_blocks_suit(core.slots, span, odd)
    divisors.common_factor_cancels(odd, places, 2 * twos)
  }

  :slot_blocks(twos * (span / twos).gcd(places))
}

// The usual layout. Of the patterns that fill the core, it has one with the highest voltage.
pub fn Pattern.usual(spanned: SpannedCore) -> Pattern {
  require conditions.refusal(spanned) is none
  claim result.spanned == spanned
  claim never panics

  Pattern {
    spanned,
    starts: if spanned.core.layers == 2 { :every_slot } else { single_layer_starts(spanned) },
  }
}

// One layer with an odd span can always be wound this way too. The slots are odd as the report
// numbers them, so here they're 0, 2, 4 and so on.
pub fn Pattern.odd_slots(spanned: SpannedCore) -> Pattern {
  require conditions.refusal(spanned) is none, spanned.core.layers == 1, spanned.span % 2 == 1
  claim result.spanned == spanned
  claim every slot: Size { result.starts_coil(slot) == (slot % 2 == 0) }
  claim never panics

  Pattern { spanned, starts: :slot_blocks(1) }
}

pub fn Pattern.starts_coil(self, slot: Size) -> Bool {
  match @starts {
    :every_slot => true
    :slot_blocks(width) => slot / width % 2 == 0
    :belt_blocks(width) => place_in_belt(@core(), slot) / width % 2 == 0
  }
}

// A slot gets one side from each coil that starts there, and one from each that starts a span back.
pub proof fn starts_fill_slots(pattern: Pattern, slot: Size) {
  require slot + pattern.spanned.span <= Size.largest()  // `starts_coil` takes a Size.
  claim Int(pattern.starts_coil(slot)) + Int(pattern.starts_coil(slot + pattern.spanned.span))
    == pattern.core().layers

  SpannedCore { core, span } = pattern.spanned
  if pattern.starts is :slot_blocks(width) { blocks_alternate(slot, slot + span, width) }
  if pattern.starts is :belt_blocks(width) {
    places_are_evenly_stepped(core, slot)
    place_step_is_odd(core)
    places_alternate(slot, span, place_step(core), places_per_belt(core), width)
  }
}

// Moving a multiple of this many slots leads from a starting slot to another.
pub fn Pattern.period(self) -> Int {
  claim divides(result, @core().slots)

  match @starts {
    :every_slot => 1
    :slot_blocks(width) => 2 * width
    :belt_blocks(_) => places_per_belt(@core())
  }
}

pub proof fn starts_repeat(pattern: Pattern, slot: Size, other: Size) {
  require divides(pattern.period(), slot - other)
  claim pattern.starts_coil(slot) == pattern.starts_coil(other)

  if pattern.starts is :slot_blocks(width) { blocks_repeat(slot, other, width) }
  if pattern.starts is :belt_blocks(_) { places_repeat(pattern.core(), slot, other) }
}

// Returns how many times the winding repeats around the core. The angles repeat
// gcd(slots, pole pairs) times, but one layer's starting slots may repeat less often.
pub fn Pattern.section_count(self) -> Int {
  claim divides(result, @core().slots) and divides(result, @core().poles / 2)
  claim divides(result, @core().slots / @period())

  @core().slots.gcd(@core().pole_pairs()).gcd(@core().slots / @period())
}

pub fn Pattern.section_slots(self) -> Size {
  // A section is a whole number of electrical turns.
  claim result * (@core().poles / 2) % @core().slots == 0
  claim result > 0 and result * @section_count() == @core().slots
  claim divides(@period(), result)

  proof divisors.cofactors_swap(@section_count(), @period(), @core().slots)
  @core().slots / @section_count()
}

// A move that keeps each slot's angle, and each starting slot, is a whole number of sections.
pub proof fn only_sections_repeat(pattern: Pattern, distance: Size) {
  require pattern.core().angle(distance) == 0
  require every slot in 0..pattern.core().slots {
    if pattern.starts_coil(slot) {
      pattern.starts_coil((slot + distance) % pattern.core().slots)
    }
  }

  claim divides(pattern.section_slots(), distance)

  core = pattern.core()
  if pattern.starts is :slot_blocks(width) {
    prove width < core.slots and pattern.starts_coil(0) and pattern.starts_coil(width - 1)
    blocks_repeat_no_sooner(width, core.slots, distance)
  }

  whole_turns_keep_places(core, distance)
  section_divides(core.slots, core.poles / 2, pattern.period(), distance)
}

// Moving this far adds a third of a turn, and leads from a starting slot to another.
pub spec fn Pattern.is_phase_shift(self, distance: Size) -> Bool {
  3 * @core().angle(distance) == @core().slots
    and distance < @core().slots
    and divides(@period(), distance)
}

// Returns how many slots lie between a coil and its twin in the next phase.
pub fn Pattern.phase_shift(self) -> Size {
  claim @is_phase_shift(result)
  claim never panics

  spec known = known_phase_shift(self)
  for distance in 0..@section_slots() by @period() {
    invariant distance <= known and divides(@period(), distance)

    proof divisors.divides_sum(@period(), known, distance)
    if 3 * @core().angle(distance) == @core().slots { return distance }
  }

  panic("a core that meets the conditions has slots that are a third of a turn apart")
}
