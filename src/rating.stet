// The two figures that say how good a winding is, rounded as they're printed.
import math { pi }
import ./winding { Phase, Winding }

pub type Harmonics =
  | hundredths(Size)  // of a percent
  | over_limit        // more than 999.99%

// All that are over the limit are equal.
pub spec fn are_lower(these: Harmonics, those: Harmonics) -> Bool {
  these is :hundredths(few)
    and (those is :over_limit or (those is :hundredths(many) and few < many))
}

// Lower harmonics have a lower rank.
pub fn Harmonics.rank(self) -> Int {
  match self {
    :hundredths(hundredths) => hundredths
    :over_limit => Int.max_value()
  }
}

// The winding factor is in thousandths.
pub data Rating { factor: u16, harmonics: Harmonics }

// Returns the sine of `angle / half_turn` half turns, by its series. Unlike F64.sin, this folds the
// angle before anything is rounded, and has a range that a proof can use.
fn sine(angle: Size, half_turn: u16) -> F64 {
  require half_turn > 0
  claim result.abs() <= 2.0

  rest = angle % half_turn
  radians = pi * F64(min(rest, half_turn - rest)) / F64(half_turn)
  var series = 1.0
  for term in reverse 1..12 {
    invariant 0.0 <= series <= 1.0

    series = 1.0 - series * radians * radians / F64(2 * term * (2 * term + 1))
  }

  if angle / half_turn % 2 == 0 { radians * series } else { -radians * series }
}

// All coils have one span, so the sum of their sides is one coil's two sides (the pitch factor)
// times the spread of the coils (the distribution factor). Adding the sides up one by one would
// lose digits where they nearly cancel.
fn winding_factor(winding: Winding) -> F64 {
  claim 0.0 <= result <= 20.0

  core = winding.core()
  coils = winding.coils(:a)
  half_turn = u16(6 * core.slots)
  var x = 0.0, y = 0.0
  for at, coil in coils {
    invariant x.abs() <= 3.0 * F64(at) and y.abs() <= 3.0 * F64(at)

    // A voltage's angle is doubled, so that a quarter of a turn is a whole number too.
    angle = 2 * coil.voltage_angle(core)
    x += sine(angle + half_turn / 2, half_turn)
    y += sine(angle, half_turn)
  }

  pitch = sine(core.angle(winding.spanned.span), u16(core.slots)).abs()
  (mean_x, mean_y) = (x / F64(coils.size), y / F64(coils.size))
  pitch * (mean_x * mean_x + mean_y * mean_y).sqrt()
}

table current(phase: Phase) -> F64 {
  :a       => 2.0
  :b or :c => -1.0
}

// Returns the mean square of the running total of the slots' currents, less its mean. Up to the
// last division, these are whole numbers that a float holds exactly.
fn staircase_mean_square(winding: Winding) -> F64 {
  core = winding.core()
  var slot_currents = List.filled(core.slots, 0.0)
  for phase in Phase.all {
    for coil in winding.coils(phase) {
      at_start = if coil.direction is :forward { current(phase) } else { -current(phase) }
      slot_currents[coil.start] += at_start
      slot_currents[coil.end(winding.spanned)] -= at_start
    }
  }

  var height = 0.0, sum = 0.0, sum_of_squares = 0.0
  for slot_current in slot_currents {
    height += slot_current
    sum += height
    sum_of_squares += height * height
  }

  steps = F64(core.slots)
  (steps * sum_of_squares - sum * sum) / (steps * steps)
}

// Returns the harmonics as a share of the main wave. `factor` is the winding factor, unrounded.
fn harmonic_share(winding: Winding, factor: F64) -> F64 {
  // The phases are balanced, so the slots' currents, as arrows, add up to 2A - B - C = 3A.
  arrows = 3.0 * factor * 2.0 * F64(winding.coils(:a).size)
  amplitude = arrows / (pi * F64(winding.core().pole_pairs()))
  staircase_mean_square(winding) / (amplitude * amplitude / 2.0) - 1.0
}

// A factor can be exactly halfway between two thousandths, as 1/16 is, and its float may fall just
// short of that. This is far more than that error, and far less than any other factor's distance
// from a half, which is at least 7e-7 up to 2000 slots. The harmonics have a factor of pi squared,
// so they're never exactly halfway.
const half_tolerance = 1e-9

fn to_thousandths(factor: F64) -> u16 {
  require 0.0 <= factor <= 20.0
  claim never panics

  rounded = (1000.0 * factor + half_tolerance).round()
  u16(rounded.to_int() else panic("a winding factor is from 0 to 1"))
}

fn to_harmonics(share: F64) -> Harmonics {
  match (10_000.0 * share).round().to_int(0, 99_999) {
    some(hundredths) => :hundredths(hundredths)
    none => :over_limit
  }
}

pub fn rate(winding: Winding) -> Rating {
  claim never panics
  claim terminates

  factor = winding_factor(winding)
  Rating {
    factor: to_thousandths(factor),
    harmonics: to_harmonics(harmonic_share(winding, factor)),
  }
}
