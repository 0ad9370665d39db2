test "the slots of a 12-slot, 10-pole core are five twelfths of a turn apart" {
  spanned = Core { slots: 12, poles: 10, layers: 2 }.with_span(1)
  expect List.filled_by(12, slot => Int(spanned.core.angle(slot)))
    == [0, 5, 10, 3, 8, 1, 6, 11, 4, 9, 2, 7]
}

test "an angle is exact where its product doesn't fit in 64 bits" {
  // The pole pairs are one short of a multiple of the slots, so each slot is a step further back.
  spanned = Core { slots: 2000, poles: 2 * ((2000 << 51) - 1), layers: 2 }.with_span(1)
  expect spanned.core.angle(1997) == 3
}
