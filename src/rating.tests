import ./figures { factor_in_thousandths, harmonics_in_hundredths }
import ./layout
import ./request { Core, SpannedCore }
import ./samples { Draw, windable }
import ./wiring { wired_coils }

fn rated(slots: Int, poles: Int, span: Int, layers: Int) -> (Int, Int?) {
  figures_of(layout.choose(Core { slots, poles, layers }.with_span(span)))
}

// Returns the factor and the harmonics as the model in figures.tests gives them.
pub fn figures_of(winding: Winding) -> (Int, Int?) {
  rating = rate(winding)
  match rating.harmonics {
    :hundredths(hundredths) => (Int(rating.factor), some(hundredths))
    :over_limit => (Int(rating.factor), none)
  }
}

expect rated(36, 4, 7, 2) == (902, 111)
expect rated(12, 4, 3, 2) == (1000, 966)
expect rated(18, 4, 1, 1) == (328, 12614)
expect rated(3, 8, 1, 2) == (866, none)

// These have the same coils, but the main wave is another of the staircase's components.
expect rated(3, 2, 1, 2) == (866, 4622)
expect rated(3, Int.max_value() - 5, 1, 2) == (866, none)

expect to_harmonics(9.999949) == :hundredths(99_999)
expect to_harmonics(9.999951) == :over_limit

test "the sine agrees with the library's" (angle: u16, half_turn: u16) {
  if half_turn == 0 { return }
  radians = pi * F64(Int(angle) % (2 * Int(half_turn))) / F64(half_turn)
  expect (sine(angle, half_turn) - radians.sin()).abs() < 2e-15
}

// 1/16, 1/80 and 1/400 are the only factors that are exactly halfway.
test "a factor that's exactly halfway rounds up" {
  (slots, thousandths) = each((48, 63), (240, 13), (1200, 3))
  expect rated(slots, 2, each(1, slots - 1), 2).0 == thousandths
}

// A search of every request, in 80-bit floats, found these to be the nearest to a half.
test "a figure that's nearly halfway rounds to the nearer side" {
  expect rated(1836, 2, 123, 2).0 == 200      // 199.5000007
  expect rated(1032, 2, 176, 2).0 == 487      // 487.4999992
  expect rated(1662, 10, 373, 1).0 == 357     // 357.4999989
  expect rated(1641, 674, 694, 2).1 == 24472  // 24472.499999999
  expect rated(1971, 490, 534, 2).1 == 2104   // 2104.499999994
  expect rated(1689, 814, 135, 2).1 == 24284  // 24283.500000007
  expect rated(1182, 4, 121, 1).1 == 15       // 14.500000017
  expect rated(1278, 124, 497, 1).1 == 9016   // 9015.5000004, with a coil in every odd slot
}

fn expect_as_defined(spanned: SpannedCore) {
  winding = layout.choose(spanned)
  coils = Phase.all.flat_map(phase => wired_coils(winding, phase))
  (factor, harmonics) = figures_of(winding)
  expect (spanned, harmonics) == (spanned, harmonics_in_hundredths(spanned.core, coils))
  for phase in 0..3 {
    expect (spanned, factor) == (spanned, factor_in_thousandths(spanned.core, coils, phase))
  }
}

test "both figures are as defined, for every request of up to 48 slots" {
  set_time_limit(120s)
  for spanned in windable(each(1..=16) * 3) { expect_as_defined(spanned) }
}

test "both figures are as defined, for a core of any size" (draw: Draw) {
  spanned = draw.windable(draw.many_slots(), draw.few_poles()) else return
  expect_as_defined(spanned)
}
