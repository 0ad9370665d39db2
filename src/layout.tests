import ./figures { WiredCoil, factor_in_thousandths, harmonics_in_hundredths }
import ./rating { figures_of }
import ./request { Core }
import ./samples { Draw, windable }
import ./winding { Phase }

// The figures are those of the usual layout, and then of a coil in every odd slot.
test "the choice between one layer's two layouts goes by the printed figures" {
  (slots, poles, span, uses_odd_slots) = each(
    (180, 2, 27, true),     // 0.96% and 0.58%, with factors of 0.4341 and 0.4336
    (36, 2, 15, false),     // 0.52% and 0.42%, with factors of 0.956 and 0.927
    (1980, 2, 987, false),  // 0.22% for both
    (18, 10, 3, true),      // over 999.99% and 781.79%
    (18, 14, 3, false),     // over 999.99% for both
  )
  winding = choose(Core { slots, poles, layers: 1 }.with_span(span))
  expect Phase.all.all(phase => winding.coils(phase).all(coil => coil.start % 2 == 0))
    == uses_odd_slots
}

// Starts a coil in every odd slot, and gives each to the phase whose sixth of a turn it lies in.
fn coils_in_odd_slots(spanned: SpannedCore) -> List<WiredCoil> {
  List.filled_by(spanned.core.slots / 2, at => {
    (start, end) = (2 * at, 2 * at + spanned.span)
    sixth = 6 * (start * (spanned.core.poles / 2) % spanned.core.slots) / spanned.core.slots
    (slot_in, slot_out) = if sixth % 2 == 0 { (start, end) } else { (end, start) }
    WiredCoil { phase: 2 * sixth % 3, slot_in, slot_out }
  })
}

// Whether that layout has this factor, with lower harmonics.
fn odd_slots_beat(spanned: SpannedCore, factor: Int, harmonics: Int?) -> Bool {
  coils = coils_in_odd_slots(spanned)
  theirs = harmonics_in_hundredths(spanned.core, coils) else return false
  factor_in_thousandths(spanned.core, coils, 0) == factor and theirs < (harmonics else 100_000)
}

fn expect_no_needless_harmonics(spanned: SpannedCore) {
  (factor, harmonics) = figures_of(choose(spanned))
  expect (spanned, odd_slots_beat(spanned, factor, harmonics)) == (spanned, false)
}

test "a coil in every odd slot never has the same factor with lower harmonics, up to 72 slots" {
  for spanned in windable(each(1..=12) * 6) {
    if spanned.core.layers == 1 and spanned.span % 2 == 1 { expect_no_needless_harmonics(spanned) }
  }
}

test "a coil in every odd slot never has the same factor with lower harmonics, in any core" (
  draw: Draw,
) {
  slots = draw.many_slots(step: 6)
  spanned = Core { slots, poles: draw.few_poles(), layers: 1 }.with_span(draw.odd_span(slots))
  if conditions.refusal(spanned) is none { expect_no_needless_harmonics(spanned) }
}
