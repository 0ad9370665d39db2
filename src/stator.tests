test "the slots of a 12-slot, 10-pole core are five twelfths of a turn apart" {
  stator = Stator { slots: 12, poles: 10, span: 1, layers: 2 }
  expect List.filled_by(12, slot => Int(stator.angle(slot)))
    == [0, 5, 10, 3, 8, 1, 6, 11, 4, 9, 2, 7]
}

test "an angle is exact where its product doesn't fit in 64 bits" {
  // The pole pairs are one short of a multiple of the slots, so each slot is a step further back.
  stator = Stator { slots: 2000, poles: 2 * ((2000 << 51) - 1), span: 1, layers: 2 }
  expect stator.angle(1997) == 3
}
