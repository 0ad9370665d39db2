// Why a pattern fills every slot, repeats, and has a phase shift.
//
// A proof's numbers have no limit, so a lemma that uses `gcd` or `trailing_zeros` has to require
// that they fit in an Int.
part of pattern

// A span is an odd number of blocks, and the blocks pair off.
spec fn suits(spanned: SpannedCore, starts: Starts) -> Bool {
  match starts {
    :every_slot => spanned.core.layers == 2
    :slot_blocks(width) => spanned.core.layers == 1
      and divides(2 * width, spanned.core.slots)
      and divides(2 * width, common_period(spanned))
      and spanned.span % (2 * width) == width
    :belt_blocks(width) => spanned.core.layers == 1
      and divides(2 * width, places_per_belt(spanned.core))
      and spanned.span % (2 * width) == width
  }
}

proof fn belt_blocks_suit(span: Int, places: Int) {
  require 1 <= span <= Int.max_value(), 1 <= places <= Int.max_value()

  spec width = span.gcd(places)

  require places / width % 2 == 0

  claim divides(2 * width, places) and span % (2 * width) == width

  prove divides(2 * width, places)
  prove not divides(2 * width, width)
}

proof fn slot_blocks_suit(slots: Int, span: Int, odd: Int) {
  require 1 <= span < slots <= Int.max_value(), divides(2 * slots.gcd(span), slots)
  require divides(odd, span / even_part(span)), divides(odd, slots)

  spec width = even_part(span) * odd
  claim divides(2 * width, slots) and span % (2 * width) == width

  prove odd % 2 == 1
  doubling_divides(slots, span, odd, span.trailing_zeros())
}

// If the slots pair off, they have more factors of two than the span has.
proof fn doubling_divides(slots: Int, span: Int, base: Int, times: Int) {
  require 1 <= span < slots <= Int.max_value(), divides(2 * slots.gcd(span), slots)
  require times >= 0, divides(base, slots), divides((1 << times) * base, span)
  claim divides(2 * ((1 << times) * base), slots)
  decreases times

  if times > 0 { doubling_divides(slots, span, base, times - 1) }
}

// Each slot's place in its belt is this many after the last slot's.
spec fn place_step(core: Core) -> Int {
  opaque

  claim result >= 0 and result * place_spacing(core) == 6 * core.angle(1)

  6 * core.angle(1) / place_spacing(core)
}

proof fn scaled_remainder(number: Int, divisor: Int, factor: Int) {
  require number >= 0, divisor > 0, factor > 0
  claim number * factor % (divisor * factor) / factor == number % divisor
}

proof fn places_are_evenly_stepped(core: Core, slot: Size) {
  claim place_in_belt(core, slot) == slot * place_step(core) % places_per_belt(core)

  prove 6 * core.angle(slot) % core.slots == slot * (6 * core.angle(1)) % core.slots

  scaled_remainder(slot * place_step(core), places_per_belt(core), place_spacing(core))
}

proof fn place_step_is_odd(core: Core) {
  require divides(2, places_per_belt(core))
  claim place_step(core) % 2 == 1

  divisors.gcd_leaves_no_common_factor(core.slots, 6 * core.angle(1), 2)
}

proof fn block_parity(number: Int, width: Int) {
  require number >= 0, width > 0
  claim (number / width % 2 == 0) == (number % (2 * width) < width)
}

proof fn blocks_alternate(a: Int, b: Int, width: Int) {
  require a >= 0, b >= 0, divides(2 * width, b - a - width)
  claim (a / width % 2 == 0) != (b / width % 2 == 0)

  divisors.same_remainder(2 * width, b, a + width)
}

proof fn places_alternate(slot: Int, span: Int, step: Int, places: Int, width: Int) {
  require slot >= 0,
    span >= 0,
    places > 0,
    step % 2 == 1,
    divides(2 * width, places),
    span % (2 * width) == width
  claim (slot * step % places / width % 2 == 0) != ((slot + span) * step % places / width % 2 == 0)

  blocks_alternate(slot * step % places, (slot + span) * step % places, width)
}

proof fn blocks_repeat(a: Int, b: Int, width: Int) {
  require a >= 0, b >= 0, divides(2 * width, a - b)
  claim (a / width % 2 == 0) == (b / width % 2 == 0)

  divisors.same_remainder(2 * width, a, b)
}

proof fn places_repeat(core: Core, slot: Size, other: Size) {
  require divides(places_per_belt(core), slot - other)
  claim place_in_belt(core, slot) == place_in_belt(core, other)

  step = place_step(core)

  // A slot's place is its number times the step, less any whole belts.
  places_are_evenly_stepped(core, slot)
  divisors.same_remainder(places_per_belt(core), slot * step, other * step)
}

// If the first condition holds, 3 doesn't divide `place_step`.
proof fn spacing_has_a_spare_three(slots: Int, pairs: Int) {
  require 1 <= 6 * slots <= Int.max_value(),
    1 <= pairs <= Int.max_value(),
    divides(3 * slots.gcd(pairs), slots)
  claim not divides(3, 6 * (pairs % slots) / slots.gcd(6 * (pairs % slots)))

  common = slots.gcd(pairs)
  angle = pairs % slots
  spacing = slots.gcd(6 * angle)
  divisors.common_factor_cancels(common, 2 * angle, 3)  // So 3 * common divides 6 * angle.
  divisors.divides_gcd_multiple(3 * common, slots, 6 * angle, 1)  // So it divides the spacing.
  if divides(3, 6 * angle / spacing) {
    prove divides(spacing, 2 * angle)  // The 3 cancels.
    divisors.divides_gcd_multiple(spacing, slots, pairs, 2)
    divisors.divides_in_turn(3 * common, spacing, 2 * common)  // Then 3 would divide 2.
  }
}

proof fn three_divides_no_power_of_two(exponent: Int) {
  require exponent >= 0
  claim not divides(3, 1 << exponent)

  if exponent > 0 { three_divides_no_power_of_two(exponent - 1) }
}

// One third or two thirds of a turn, taken once or twice, make one third.
proof fn thirds_make_one_third(angle: Int, thirds: Int, turn: Int) {
  require turn > 0, thirds >= 0, not divides(3, thirds), 3 * angle == thirds * turn
  claim 3 * (thirds % 3 * angle % turn) == turn

  turns = thirds % 3 * thirds / 3
  prove thirds % 3 * thirds == 3 * turns + 1
}

// Every pattern repeats after this many slots.
spec fn common_period(spanned: SpannedCore) -> Int {
  2 * even_part(spanned.span) * places_per_belt(spanned.core)
}

// A distance that's a third of a turn, though it may go around the core many times.
spec fn long_phase_shift(spanned: SpannedCore) -> Int {
  opaque

  require conditions.are_met(spanned)
  claim result >= 0 and divides(common_period(spanned), result)
  claim 3 * (result * spanned.core.angle(1) % spanned.core.slots) == spanned.core.slots

  SpannedCore { core, span } = spanned
  thirds = even_part(span) * place_step(core)
  prove not divides(3, place_step(core)) by {
    unfold place_step(core)
    spacing_has_a_spare_three(core.slots, core.poles / 2)
  }

  prove not divides(3, even_part(span)) by {
    unfold even_part(span)
    three_divides_no_power_of_two(span.trailing_zeros())
  }

  prove not divides(3, thirds)
  prove 3 * (common_period(spanned) * core.angle(1)) == thirds * core.slots
  thirds_make_one_third(common_period(spanned) * core.angle(1), thirds, core.slots)
  thirds % 3 * common_period(spanned)
}

proof fn sections_keep_angles(distance: Int, section: Int, pairs: Int, slots: Int) {
  require distance >= 0, section > 0, pairs >= 0, divides(slots, section * pairs)
  claim distance % section * pairs % slots == distance * (pairs % slots) % slots
}

// A distance at which the search in `phase_shift` would stop.
spec fn known_phase_shift(pattern: Pattern) -> Int {
  opaque

  claim 0 <= result < pattern.section_slots() and divides(pattern.period(), result)
  claim 3 * (result * (pattern.core().poles / 2) % pattern.core().slots) == pattern.core().slots

  core = pattern.core()
  (shift, section) = (long_phase_shift(pattern.spanned), pattern.section_slots())
  divisors.divides_in_turn(pattern.period(), common_period(pattern.spanned), shift)
  divisors.divides_product(pattern.period(), section, shift / section)
  divisors.divides_sum(pattern.period(), shift, section * (shift / section))
  sections_keep_angles(shift, section, core.poles / 2, core.slots)
  shift % section
}

// If both ends of the first block land in starting blocks, the move is a whole number of periods.
proof fn blocks_repeat_no_sooner(width: Int, slots: Int, distance: Int) {
  require distance >= 0, slots > 0, divides(2 * width, slots)
  require distance % slots / width % 2 == 0, (width - 1 + distance) % slots / width % 2 == 0
  claim divides(2 * width, distance)

  last = width - 1 + distance
  blocks_repeat(distance, distance % slots, width)
  blocks_repeat(last, last % slots, width)
  block_parity(distance, width)
}

proof fn whole_turns_keep_places(core: Core, distance: Size) {
  require core.angle(distance) == 0
  claim divides(places_per_belt(core), distance)

  divisors.divides_gcd_multiple(core.slots, core.slots, 6 * core.angle(1), distance)
  divisors.common_factor_cancels(places_per_belt(core), distance, place_spacing(core))
}

// The section is the least common multiple of the period, and of the slots that angles repeat in.
proof fn section_divides(slots: Int, pairs: Int, period: Int, distance: Int) {
  require 1 <= slots <= Int.max_value(), 1 <= pairs <= Int.max_value()
  require divides(period, slots), divides(period, distance), divides(slots, distance * pairs)
  claim divides(slots / slots.gcd(pairs).gcd(slots / period), distance)

  count = slots.gcd(pairs).gcd(slots / period)
  divisors.divides_gcd_multiple(slots, slots, pairs, distance)  // First for the angles alone.
  divisors.divides_gcd_multiple(slots, slots.gcd(pairs), slots / period, distance)
  divisors.common_factor_cancels(slots / count, distance, count)
}
