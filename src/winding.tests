import ./samples { Draw, windable, with_turns }
import ./wiring { phase_voltage, signed_starts }

test "lays out the usual winding for 12 slots and 10 poles" {
  winding = Winding(Core { slots: 12, poles: 10, layers: 2 }.with_span(1))
  expect signed_starts(winding.coils(:a)) == [1, -2, -7, 8]
  expect signed_starts(winding.coils(:b)) == [9, -10, -3, 4]
  expect signed_starts(winding.coils(:c)) == [5, -6, -11, 12]
}

// The figures are those of the usual layout, and then of a coil in every odd slot.
test "the choice between one layer's two layouts goes by the printed figures" {
  (slots, poles, span, uses_odd_slots) = each(
    (180, 2, 27, true),     // 0.96% and 0.58%, with factors of 0.4341 and 0.4336
    (36, 2, 15, false),     // 0.52% and 0.42%, with factors of 0.956 and 0.927
    (1980, 2, 987, false),  // 0.22% for both
    (18, 10, 3, true),      // over 999.99% and 781.79%
    (18, 14, 3, false),     // over 999.99% for both
  )
  winding = Winding(Core { slots, poles, layers: 1 }.with_span(span))
  expect Phase.all.all(phase => winding.coils(phase).all(coil => coil.start % 2 == 0))
    == uses_odd_slots
}

test "the check of the slots rejects a missing coil, a spare one and a misplaced one" {
  spanned = Core { slots: 6, poles: 2, layers: 1 }.with_span(3)
  (starts, is_filled) = each(
    (copy [0, 2, 4][..], true),
    (copy [0, 2][..], false),
    (copy [0, 1, 2, 4][..], false),
    (copy [0, 2, 3][..], false),
  )
  expect fills_every_slot(spanned, starts.map(start => Coil { start, direction: :forward }))
    == is_filled
}

fn expect_balanced(spanned: SpannedCore) {
  winding = Winding(spanned)
  a = phase_voltage(winding, :a)
  expect not a.is_zero()
  expect phase_voltage(winding, :b).minus(a.turned(1.0 / 3.0)).is_zero()
  expect phase_voltage(winding, :c).minus(a.turned(2.0 / 3.0)).is_zero()
}

test "each request that isn't refused gets three equal voltages, a third of a turn apart" {
  set_time_limit(120s)
  for spanned in windable(each(1..=32) * 3) { expect_balanced(spanned) }
}

test "a large core gets three equal voltages, a third of a turn apart" (draw: Draw) {
  spanned = draw.windable(draw.slots_up_to(1998, step: 6), draw.few_poles()) else return
  expect_balanced(spanned)
}

test "a winding has turns in its coils only if they were asked for" {
  spanned = Core { slots: 18, poles: 4, layers: 1 }.with_span(5)
  expect Winding(spanned).coil_turns is none
  expect Winding(with_turns(spanned, 100)).coil_turns is some([34, 33, 33])
}
