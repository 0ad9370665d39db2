// Why a pattern fills every slot.
part of pattern

// A span is an odd number of blocks, and the blocks pair off.
spec fn suits(stator: Stator, starts: Starts) -> Bool {
  match starts {
    :every_slot => stator.layers == 2
    :slot_blocks(width) =>
      stator.layers == 1 and divides(2 * width, stator.slots) and stator.span % (2 * width) == width
    :belt_blocks(width) => stator.layers == 1
      and divides(2 * width, places_per_belt(stator))
      and stator.span % (2 * width) == width
  }
}

proof fn odd_blocks(span: Int, width: Int) {
  require span > 0, divides(width, span), not divides(2 * width, span)
  claim span % (2 * width) == width
}

proof fn belt_blocks_suit(span: Int, places: Int) {
  require 1 <= span <= 1 << 48, 1 <= places <= 1 << 48

  width = span.gcd(places)

  require places / width % 2 == 0

  claim divides(2 * width, places) and span % (2 * width) == width

  prove divides(2 * width, places)
  prove not divides(2 * width, width)
  odd_blocks(span, width)
}

proof fn slot_blocks_suit(slots: Int, span: Int, odd: Int) {
  require 1 <= span < slots <= 1 << 48, divides(2 * slots.gcd(span), slots)
  require divides(odd, span / even_part(span)), divides(odd, slots)

  width = even_part(span) * odd
  claim divides(2 * width, slots) and span % (2 * width) == width

  twos = even_part(span)
  common = slots.gcd(span)
  prove odd % 2 == 1
  divisors.common_factor_cancels(odd, span / twos, twos)
  divisors.common_factor_cancels(2 * odd, span / twos, twos)
  odd_blocks(span, width)
  unfold even_part(span)
  doubling_divides(slots, span, odd, span.trailing_zeros())
}

proof fn double_divides(slots: Int, span: Int, divisor: Int) {
  require 1 <= span < slots <= 1 << 48, divides(2 * slots.gcd(span), slots)
  require divides(divisor, slots), divides(divisor, span)
  claim divides(2 * divisor, slots)

  divisors.common_factor_cancels(divisor, slots.gcd(span), 2)
  divisors.divides_in_turn(2 * divisor, 2 * slots.gcd(span), slots)
}

// If the slots pair off, they have more factors of two than the span has.
proof fn doubling_divides(slots: Int, span: Int, base: Int, times: Int) {
  require 1 <= span < slots <= 1 << 48, divides(2 * slots.gcd(span), slots)
  require times >= 0, divides(base, slots), divides((1 << times) * base, span)
  claim divides(2 * ((1 << times) * base), slots)
  decreases times

  if times > 0 {
    half = (1 << (times - 1)) * base
    prove (1 << times) * base == 2 * half
    divisors.divides_in_turn(half, 2 * half, span)
    doubling_divides(slots, span, base, times - 1)
  }

  double_divides(slots, span, (1 << times) * base)
}

// Each slot's place in its belt is this many after the last slot's.
spec fn place_step(stator: Stator) -> Int {
  opaque

  claim result >= 0 and result * place_spacing(stator) == 6 * stator.angle(1)

  6 * stator.angle(1) / place_spacing(stator)
}

proof fn scaled_remainder(number: Int, divisor: Int, factor: Int) {
  require number >= 0, divisor > 0, factor > 0
  claim number * factor % (divisor * factor) / factor == number % divisor
}

proof fn places_are_evenly_stepped(stator: Stator, slot: Size) {
  claim place_in_belt(stator, slot) == slot * place_step(stator) % places_per_belt(stator)

  prove 6 * stator.angle(slot) % stator.slots == slot * (6 * stator.angle(1)) % stator.slots

  scaled_remainder(slot * place_step(stator), places_per_belt(stator), place_spacing(stator))
}

proof fn place_step_is_odd(stator: Stator) {
  require divides(2, places_per_belt(stator))
  claim place_step(stator) % 2 == 1

  unfold place_step(stator)
  divisors.gcd_leaves_no_common_factor(stator.slots, 6 * stator.angle(1), 2)
}

proof fn block_parity(number: Int, width: Int) {
  require number >= 0, width > 0
  claim (number / width % 2 == 0) == (number % (2 * width) < width)
}

proof fn blocks_alternate(a: Int, b: Int, width: Int) {
  require a >= 0, b >= 0, divides(2 * width, b - a - width)
  claim (a / width % 2 == 0) != (b / width % 2 == 0)

  divisors.same_remainder(2 * width, b, a + width)
  block_parity(a + width, width)
  block_parity(b, width)
}

proof fn places_alternate(slot: Int, span: Int, step: Int, places: Int, width: Int) {
  require slot >= 0,
    span >= 0,
    places > 0,
    step % 2 == 1,
    divides(2 * width, places),
    span % (2 * width) == width
  claim (slot * step % places / width % 2 == 0) != ((slot + span) * step % places / width % 2 == 0)

  prove divides(2 * width, span * step - width)

  laps = (slot + span) * step / places - slot * step / places
  divisors.divides_product(2 * width, places, laps)
  divisors.divides_sum(2 * width, span * step - width, places * laps)
  blocks_alternate(slot * step % places, (slot + span) * step % places, width)
}
