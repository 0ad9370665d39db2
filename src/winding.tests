import ./layout
import ./samples { Draw, windable, with_turns }
import ./wiring { phase_voltage, signed_starts }

test "lays out the usual winding for 12 slots and 10 poles" {
  winding = layout.choose(Core { slots: 12, poles: 10, layers: 2 }.with_span(1))
  expect signed_starts(winding.coils(:a)) == [1, -2, -7, 8]
  expect signed_starts(winding.coils(:b)) == [9, -10, -3, 4]
  expect signed_starts(winding.coils(:c)) == [5, -6, -11, 12]
}

fn fills_every_slot(spanned: SpannedCore, coils: [Coil]) -> Bool {
  var sides = List.filled(spanned.core.slots, 0)
  for coil in coils {
    sides[coil.start] += 1
    sides[coil.end(spanned)] += 1
  }

  sides.all(count => count == spanned.core.layers)
}

test "the check of the slots rejects a missing coil, a spare one and a misplaced one" {
  spanned = Core { slots: 6, poles: 2, layers: 1 }.with_span(3)
  (starts, is_filled) = each(
    (copy [0, 2, 4][..], true),
    (copy [0, 2][..], false),
    (copy [0, 1, 2, 4][..], false),
    (copy [0, 2, 3][..], false),
  )
  expect fills_every_slot(spanned, starts.map(start => Coil { start, direction: :forward }))
    == is_filled
}

fn expect_filled_and_balanced(spanned: SpannedCore) {
  winding = layout.choose(spanned)
  expect fills_every_slot(spanned, Phase.all.flat_map(phase => copy winding.coils(phase)))

  a = phase_voltage(winding, :a)
  expect not a.is_zero()
  expect phase_voltage(winding, :b).minus(a.turned(1.0 / 3.0)).is_zero()
  expect phase_voltage(winding, :c).minus(a.turned(2.0 / 3.0)).is_zero()
}

test "each winding up to 96 slots fills them, with three equal voltages a third of a turn apart" {
  set_time_limit(120s)
  for spanned in windable(each(1..=32) * 3) { expect_filled_and_balanced(spanned) }
}

test "a large winding fills its slots, with three equal voltages a third of a turn apart" (
  draw: Draw,
) {
  spanned = draw.windable(draw.slots_up_to(1998, step: 6), draw.few_poles()) else return
  expect_filled_and_balanced(spanned)
}

test "a winding has turns in its coils only if they were asked for" {
  spanned = Core { slots: 18, poles: 4, layers: 1 }.with_span(5)
  expect layout.choose(spanned).coil_turns is none
  expect layout.choose(with_turns(spanned, 100)).coil_turns is some([34, 33, 33])
}
